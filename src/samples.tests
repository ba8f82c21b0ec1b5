// The shells that the tests look at, which include the usual one, each corner of the options'
// ranges and one with a tag, and where their parts should be drawn.
import time { Date }
import ./calendar { Calendar, Season }
import ./coil { Coil, Tightness, Widening }
import ./frame
import ./life { Life }
import ./picture { Curve, Picture }
import ./shell { Shell, Thirds }
import ./svg { Point }
import ./tag { Tag }

pub table Sample  | widening: Widening | tightness: Tightness | calendar: Str {
  usual           | 3.0                | 70                   | "rich:8m,lean:4m"
  touching        | 2.0                | 50                   | "rich:1w"
  slender_open    | 1.2                | 0                    | "lean:1w"
  slender_tight   | 1.2                | 100                  | "lean:3w,rich:9w"
  narrow_chambers | 4.0                | 49                   | "rich:1w"
  wide_open       | 10.0               | 0                    | "rich:1w,lean:1w"
  wide_tight      | 10.0               | 100                  | "lean:5m,rich:7m"
  tagged          | 3.0                | 100                  | "rich:1w"
}

// The tagged animal gets all that it can carry on the day of its 30th wall, so that it moves almost
// to the rim.
fn Sample.life(self, coil: Coil) -> Life {
  life = life_of(coil, @calendar)
  if self != :tagged { return life }
  adult = life.adult() catch _ { panic("it grows up in time") }
  date = adult.chambers[29].closed
  Life { ..life, tag: Tag { date, weight: heaviest_tag(adult, date) } }
}

// A shell at some age, and the frame that's drawn of it.
pub data Stage { coil: Coil, shell: Shell, adult: Shell, picture: Picture }

pub fn life_of(coil: Coil, seasons: Str) -> Life {
  calendar = Calendar.parse(seasons) else panic("that's a calendar")
  Life { calendar, hatched: Date { year: 2020, month: 3, day: 1 }, heaviness: coil.heaviness() }
}

type SeasonWeeks = Int where 1 <= it <= 30
pub type Seasons = [(Season, SeasonWeeks); 3]

pub fn calendar_of(seasons: Seasons) -> Text {
  seasons.map(((season, weeks)) => "{season.name}:{weeks}w").join(",")
}

type Percent = Int where 0 <= it <= 100

// A tag that the animal can carry. `age` is a share of the days since it reached 1 ml, and
// `weight` is a share of all that it has room to float on that day.
pub data DrawnTag { age: Percent, weight: Percent }

pub fn DrawnTag.on(self, life: Life) -> Tag {
  adult = life.adult() catch _ { panic("it grows up in time") }
  first = 7 * adult.weighings.count(weighing => weighing.animal < 1_000_000)
  day = first + (7 * adult.rings.size - 1 - first) * @age / 100
  date = life.hatched.plus_days(day) else panic("that's within a lifetime")
  Tag { date, weight: 1000 + (heaviest_tag(adult, date) - 1000) * @weight / 100 }
}

// The chambers can take half of the animal's volume, and lift 444 thousandths of it beyond their
// walls. The flesh takes 50 of those, the tube 1.5 times its heaviness, and 1 is left for rounding.
fn heaviest_tag(adult: Shell, date: Date) -> Int {
  animal = adult.weighings[adult.rings.count(ring => ring.date < date)].animal
  animal * (444 - 50 - 3 * adult.heaviness / 2 - 1) / 1000
}

// A week that the animal doesn't live to gives the adult.
pub fn shell_at(life: Life, week: Int) -> Shell {
  var shell = life.hatchling()
  while shell.rings.size < week and not shell.is_adult() {
    life.live_week(edit shell) catch _ { panic("the adult lived through this week") }
  }

  shell
}

// With `moved`, it's partway through the week, before that week's wall.
pub fn Stage.at(coil: Coil, life: Life, week: Int, moved: Thirds? = none) -> Stage {
  adult = life.adult() catch _ { panic("it grows up in time") }
  var shell = shell_at(life, week)
  if moved is some(thirds) {
    shell =
      shell_at(life, week - 1).before_wall(shell.today, shell.season, thirds, shell.tag_weight)
  }

  picture = picture.read(frame.draw(shell, adult, coil).xml())
  Stage { coil, shell, adult, picture }
}

fn week_of_wall(adult: Shell, number: Int) -> Int {
  adult.rings.count(ring => ring.date <= adult.chambers[number - 1].closed)
}

// The five frames of the week in which a chamber closes, from too heavy to sealed.
pub fn Sample.wall_week(self, number: Int) -> List<Stage> {
  coil = Coil { widening: @widening, tightness: @tightness }
  life = @life(coil)
  week = week_of_wall(life.adult() catch _ { panic("it grows up in time") }, number)
  List.filled_by(5, at => Stage.at(coil, life, week, Thirds.of(at)))
}

// The hatchling, the weeks on each side of the second wall and the move to it, the 200th week and
// the first of the next season, the animal that's too heavy before its last wall, and the adult.
pub fn Sample.stages(self) -> List<Stage> {
  coil = Coil { widening: @widening, tightness: @tightness }
  life = @life(coil)
  adult = life.adult() catch _ { panic("it grows up in time") }
  wall = week_of_wall(adult, 2)
  turn = adult.rings[200..].find_where(ring => ring.season != adult.rings[199].season) else 0
  [
    Stage.at(coil, life, 0),
    Stage.at(coil, life, wall - 1),
    Stage.at(coil, life, wall, moved: 3),
    Stage.at(coil, life, wall),
    Stage.at(coil, life, 200),
    Stage.at(coil, life, 201 + turn),
    Stage.at(coil, life, week_of_wall(adult, adult.chambers.size), moved: 0),
    Stage.at(coil, life, adult.rings.size),
  ]
}

// Says where the model's places are, from the spiral alone and not by the code that draws them.
// `inner` is the whorl's inner edge, as a fraction of its outer radius.
pub data Whorl { coil: Coil, inner: F64 }

// `across` is from 0 at the inner edge to 1 at the outer one. The spot is on a line that bows
// toward the opening by `bow` of the whorl's height.
pub fn Whorl.spot(self, place: F64, across: F64, bow: F64) -> Point {
  out = @inner + (1.0 - @inner) * across
  forward = (1.0 - @inner) * bow * 4.0 * across * (1.0 - across)
  svg.polar(@coil.radius(place) * out.hypot(forward), @coil.angle(place) - forward.atan2(out))
}

// A frame's numbers are rounded to a ten-thousandth of the radius.
pub fn Whorl.is_same_spot(self, place: Int, a: Point, b: Point) -> Bool {
  a.distance(b) <= 0.0003 * @coil.radius(F64(max(place, 1)))
}

// Whether a side crosses the whorl at a place, from `low` to `high`.
pub fn Whorl.is_side_at(
  self,
  side: Side,
  place: Int,
  bow: F64,
  low: F64 = 0.0,
  high: F64 = 1.0,
) -> Bool {
  drawn = F64(max(place, 1))  // The spiral is drawn from 1, since it never gets to 0.
  @is_same_spot(place, side.low, @spot(drawn, low, bow))
    and @is_same_spot(place, side.middle, @spot(drawn, (low + high) / 2.0, bow))
    and @is_same_spot(place, side.high, @spot(drawn, high, bow))
}

// One end of a strip along the whorl, from its inner corner to its outer one.
pub data Side { low: Point, middle: Point, high: Point }

// A strip's outline goes out across its start, along the whorl, in across its end, and back.
pub fn start_of(outline: [Curve]) -> Side {
  Side { low: outline[0].from, middle: outline[0].middle(), high: outline[0].to }
}

pub fn end_of(outline: [Curve]) -> Side {
  curve = outline[outline.size / 2]
  Side { low: curve.to, middle: curve.middle(), high: curve.from }
}

// The place that's a share of the way around from one to another.
pub fn place_between(start: Int, end: Int, share: F64) -> F64 {
  F64(max(start, 1)).pow(1.0 - share) * F64(end).pow(share)
}
