// A lesson on how some chambers were built: the scenes that it shows, and its script.
import time { Date }
import ./life { Life }
import ./shell { Shell, Thirds }

// Chamber 1 closes at hatching, so there's nothing to show before it.
pub data Chambers { first: Int, last: Int } where 2 <= first <= last

// An animal that's too heavy has been `burdened` by a new tag or `weakened` by a lean season, or
// has `outgrown` its lift.
pub table Step | half_seconds: Int {
  growing      | 1
  burdened     | 8
  weakened     | 8
  outgrown     | 8
  moving       | 1
  sealed       | 8
}

// What one frame shows.
pub type Scene { pub readonly step: Step, pub readonly shell: Shell }
  // The load is over the limit just while the animal is too heavy or moving.
  claim (@shell.load() > @shell.limit()) == (@step is :burdened | :weakened | :outgrown | :moving)

  // A sealed animal is as weightless as its caption says.
  claim if @step == :sealed { @shell.load() == 0 }

// What the script says about one frame. The load is a percentage of the limit.
pub data Line { step: Step, date: Date, load: Int, caption: Text }

// Reads "33" or "32-34", for an animal that has so many chambers.
pub fn Chambers.parse(text: Str, count: Int) -> Chambers? {
  claim if result is some(chambers) { 2 <= chambers.first <= chambers.last <= count }

  (from, to) = text.cut('-')
  first = try from.parse_digits(10)
  last = try (to else from).parse_digits(10)
  if 2 <= first <= last <= count { Chambers { first, last } } else { none }
}

pub fn Scene.line(self) -> Line {
  claim result.step == @step and result.date == @shell.today

  // The load is rounded up, so it's never shown as 100% when it's over the limit.
  claim (result.load - 1) * @shell.limit() < 100 * @shell.load() <= result.load * @shell.limit()
  claim (result.load > 100) == (@step is :burdened | :weakened | :outgrown | :moving)
  claim if @step == :sealed { result.load == 0 }

  load = (100 * @shell.load()).ceil_div(@shell.limit())
  caption = match @step {
    :growing => "The animal grows, and adds a ring."
    :burdened => "Too heavy: the tag weighs the animal down."
    :weakened => "Too heavy: a lean season has weakened the animal."
    :outgrown => "Too heavy: the animal has outgrown its lift."
    :moving => "The animal moves forward."
    :sealed => "Chamber {@shell.chambers.size} is sealed. The animal is weightless."
  }

  Line { step: @step, date: @shell.today, load, caption }
}

// Each scene holds a whole shell, so they're passed on as they come, and not kept.
pub fn each_scene<E>(life: Life, chambers: Chambers, show: fn(Scene) fails E) {
  var shell = life.hatchling()
  while shell.chambers.size < chambers.first - 1 {
    invariant shell.chambers.size < chambers.first - 1 or shell.load() == 0

    life.live_week(edit shell) catch _ { panic("the adult lived through this week") }
  }

  show(Scene { step: :sealed, shell })
  while shell.chambers.size < chambers.last {
    for scene in live_week(life, edit shell) { show(scene) }
  }
}

fn live_week(life: Life, edit shell: Shell) -> List<Scene> {
  // A week has one scene, or five if it has a wall. The last shows the shell as the week leaves it.
  claim result.size == if shell.chambers.size > old shell.chambers.size { 5 } else { 1 }
  claim result[result.size - 1].shell == shell
  claim result[result.size - 1].step == if result.size == 5 { :sealed } else { :growing }

  // Before that, the animal is too heavy, and then moves to the wall's place by thirds. It already
  // has the week's date, ring, size and tag, but not its chamber.
  claim if result.size == 5 {
    result[0].step is :burdened | :weakened | :outgrown
      and every at in 1..4 { result[at].step == :moving }
  }

  claim every at in 0..result.size - 1 {
    result[at].shell.gap == (shell.sealed - old shell.sealed) * at / 3
  }

  claim every at in 0..result.size - 1 {
    result[at].shell.today == shell.today
      and result[at].shell.rim == shell.rim
      and result[at].shell.animal == shell.animal
      and result[at].shell.tag_weight == shell.tag_weight
      and result[at].shell.chambers == old shell.chambers
  }

  // A tag is blamed just when it has gone on this week, and the rest of the load would have been
  // borne.
  claim (result[0].step == :burdened)
    == (result.size == 5
      and old shell.tag_weight == 0
      and shell.tag_weight > 0
      and result[0].shell.load() - shell.tag_weight <= shell.limit())

  // Otherwise a lean season is blamed just when it has begun this week, and a rich one would have
  // been borne.
  claim (result[0].step == :weakened)
    == (result.size == 5
      and result[0].step != :burdened
      and old shell.season == :rich
      and shell.season == :lean
      and 100 * result[0].shell.load() <= 11 * shell.animal)

  earlier = copy shell
  life.live_week(edit shell) catch _ { panic("the adult lived through this week") }
  if shell.chambers.size == earlier.chambers.size { return [Scene { step: :growing, shell }] }

  (date, season, tag_weight) = (shell.today, shell.season, shell.tag_weight)
  heavy = earlier.before_wall(date, season, 0, tag_weight)

  // The week grows alike both times, so the animal is heading for the very place that the wall has.
  prove heavy.rim == shell.rim
  prove shell.sealed - earlier.sealed == heavy.load() * 9 / 8

  [
    Scene { step: why_too_heavy(heavy, earlier), shell: heavy },
    Scene { step: :moving, shell: earlier.before_wall(date, season, 1, tag_weight) },
    Scene { step: :moving, shell: earlier.before_wall(date, season, 2, tag_weight) },
    Scene { step: :moving, shell: earlier.before_wall(date, season, 3, tag_weight) },
    Scene { step: :sealed, shell },
  ]
}

// `earlier` is the shell as the week before left it.
fn why_too_heavy(heavy: Shell, earlier: Shell) -> Step {
  has_new_tag = heavy.tag_weight > earlier.tag_weight
  if has_new_tag and heavy.load() - heavy.tag_weight <= heavy.limit() { return :burdened }
  has_turned_lean = earlier.season == :rich and heavy.season == :lean
  if has_turned_lean and heavy.load() <= heavy.limit_in(:rich) { :weakened } else { :outgrown }
}

pub fn script(life: Life, chambers: Chambers) -> List<Line> {
  var lines = List<Line>()
  each_scene(life, chambers, scene => lines.push(scene.line()))
  lines
}
