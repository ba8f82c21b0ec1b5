// The model of the shell and its animal, a week at a time. It knows nothing of the coil: the shell
// is a tube, and a place in it is the volume between there and the tip.
//
// Volumes are in nanoliters. Weights are in micrograms, under water, so that one nanoliter of gas
// lifts one microgram.
import time { Date }
import ./calendar { Season }
import ./pigment { Band }

const hatchling_animal = 14_000
const adult_animal = 700_000_000
pub const hatchling_volume = 21_000

// What a ring weighs, for each 1,000 of the volume that it adds. If it were much more, the chambers
// that it takes to float would leave no room for the animal.
pub type Heaviness = Int where 230 <= it <= 260

pub data Ring {
  date: Date,
  season: Season,
  start: Size,
  end: Size,
  weight: Size,
  bands: List<Band>,
}

// A chamber is full of gas, and its wall stands at `end`.
pub data Chamber {
  number: Size,
  closed: Date,
  season: Season,
  start: Size,
  end: Size,
  wall_weight: Size,
}

// The load is the weight that the chambers don't lift. The animal holds it up by swimming.
pub data Weighing { load: Int, limit: Int, animal: Size }

// How much of the way the animal has gone to the place of its next wall.
pub type Thirds = Int where 0 <= it <= 3

// With its tag, the animal would need so large a chamber that it wouldn't fit in front of the wall.
pub data NoRoom { date: Date }

pub type Shell {
  pub readonly heaviness: Heaviness,
  pub readonly today: Date,
  pub readonly season: Season,
  pub readonly rings: List<Ring> = [],
  pub readonly chambers: List<Chamber> = [],
  // There's one for each ring, taken before any wall of that week.
  pub readonly weighings: List<Weighing> = [],
  pub readonly animal: Size = hatchling_animal,
  // The rim and the last wall are at these places. The living space is between them.
  pub readonly rim: Size = hatchling_volume,
  pub readonly sealed: Size = 0,
  // How far the animal's back is from the last wall, which it only leaves to build the next.
  pub readonly gap: Size = 0,
  // This is 0 until a tag goes on.
  pub readonly tag_weight: Size = 0,
  tube_weight: Size,
  wall_weight: Size = 0,
}
  // The living space is never smaller than the animal.
  claim @rim - @sealed >= @animal

  // The animal never moves so far that it's out of the shell.
  claim @sealed + @gap + @animal <= @rim

  // Chambers are numbered from 1, and each closed on a later date than the one before.
  claim every at, chamber in @chambers { chamber.number == at + 1 and chamber.closed <= @today }
  claim every at in 1..@chambers.size { @chambers[at - 1].closed < @chambers[at].closed }

  // Rings run from the hatchling's shell to the rim, and chambers from the tip to the last wall,
  // with no gap or overlap.
  claim @rim == if @rings.last() is some(ring) { ring.end } else { hatchling_volume }
  claim every at, ring in @rings {
    ring.start < ring.end
      and ring.start == if at == 0 { hatchling_volume } else { @rings[at - 1].end }
  }
  claim @sealed == if @chambers.last() is some(chamber) { chamber.end } else { 0 }
  claim every at, chamber in @chambers {
    chamber.start < chamber.end and chamber.start == if at == 0 { 0 } else { @chambers[at - 1].end }
  }

  // Each ring's pigment carries on from the ring before.
  claim every at in 1..@rings.size { pigment.carries_on(@rings[at - 1].bands, @rings[at].bands) }

  // Every ring and wall is weighed.
  claim @tube_weight == hatchling_volume * @heaviness / 1000 + @rings.sum(ring => ring.weight)
  claim @wall_weight == @chambers.sum(chamber => chamber.wall_weight)

  // The chambers never lift more than there is to lift.
  claim @sealed <= @tube_weight + @wall_weight + @animal / 20 + @tag_weight

  // These proportions are why a wall always leaves room for an animal that has no tag.
  claim @animal >= hatchling_animal and 2 * @rim >= 3 * @animal
  claim 1000 * @tube_weight <= 260 * @rim and 9 * @wall_weight <= @sealed

  // What's already laid down never changes.
  claim every method {
    @rings.size >= old @rings.size
      and @rings[..old @rings.size] == old @rings
      and @chambers.size >= old @chambers.size
      and @chambers[..old @chambers.size] == old @chambers
  }

  // Whatever adds a wall, the animal would be over its limit without it.
  claim every method {
    if @chambers.size > old @chambers.size {
      @tube_weight + @animal / 20 + @tag_weight + old @wall_weight - old @sealed
        > weight_limit(@animal, @season)
    }
  }

  // The shell stays as dense as it began.
  claim every method { @heaviness == old @heaviness }

  // A tag stays on.
  claim every method {
    if old @tag_weight > 0 { @tag_weight == old @tag_weight }
  }

// A hungry animal grows more slowly, and can hold up less. Both are percentages of its volume.
table weekly_growth(season: Season) -> Int {
  :rich => 3
  :lean => 1
}

table strength(season: Season) -> Int {
  :rich => 11
  :lean => 7
}

// The weight limit, as README.md gives it.
spec fn weight_limit(animal: Int, season: Season) -> Int {
  if season == :rich { animal * 11 / 100 } else { animal * 7 / 100 }
}

// The load with a week's new ring and flesh, and any tag, but only the earlier chambers.
spec fn trial_load(now: Shell, earlier: Shell) -> Int {
  now.tube_weight + now.animal / 20 + now.tag_weight + earlier.wall_weight - earlier.sealed
}

// A hatchling has no chamber to lift it, so it's over the limit, and seals its first at once.
pub fn Shell.hatch(date: Date, season: Season, heaviness: Heaviness) -> Shell {
  claim result.chambers.size == 1 and result.chambers[0].closed == date
  claim result.tube_weight + result.animal / 20 > weight_limit(result.animal, season)
  claim result.sealed == result.tube_weight + result.wall_weight + result.animal / 20
  claim result.chambers[0].wall_weight == result.sealed / 9
  claim result.today == date and result.season == season and result.chambers[0].season == season
  claim result.animal == 14_000 and result.heaviness == heaviness and result.rings.is_empty()
  claim result.tag_weight == 0

  tube_weight = hatchling_volume * heaviness / 1000
  var shell = Shell { heaviness, today: date, season, tube_weight }
  shell.wall_if_too_heavy()
  shell
}

pub fn Shell.is_adult(self) -> Bool { @animal >= adult_animal }

// Flesh is only a twentieth denser than the sea.
pub fn Shell.weight(self) -> Int { @tube_weight + @wall_weight + @animal / 20 + @tag_weight }

pub fn Shell.load(self) -> Int { @weight() - @sealed }

pub fn Shell.limit(self) -> Int { @limit_in(@season) }

pub fn Shell.limit_in(self, season: Season) -> Int { @animal * strength(season) / 100 }

// Lives the week that ends on `date`, carrying a tag of that weight. If it fails, the shell is left
// partway through the week.
pub fn Shell.grow(edit self, date: Date, season: Season, tag_weight: Size = 0) {
  require date > @today, not @is_adult(), @gap == 0, @tag_weight == 0 or tag_weight == @tag_weight

  claim @rings.size == old @rings.size + 1 and @animal > old @animal
  claim @today == date and @season == season and @gap == 0 and @tag_weight == tag_weight

  // The animal grows by 3% or 1%. The week's ring adds half as much room again as that, and weighs
  // in proportion to it.
  claim @animal == old @animal * (if season == :rich { 103 } else { 101 }) / 100
  claim @rings.last() is some(ring)
    and ring.date == date
    and ring.season == season
    and 0 <= 2 * (ring.end - ring.start) - 3 * (@animal - old @animal) <= 1
    and ring.weight == (ring.end - ring.start) * @heaviness / 1000
  claim 0 <= 2 * (@rim - old @rim) - 3 * (@animal - old @animal) <= 1
  claim @tube_weight == old @tube_weight + (@rim - old @rim) * @heaviness / 1000

  // The week fails just when it needs a wall that would leave too little room. That takes a tag.
  claim fails
    == (trial_load(self, old self) > weight_limit(@animal, season)
      and @rim - (old @sealed + trial_load(self, old self) * 9 / 8) < @animal)
  claim if tag_weight == 0 { succeeds }

  // Otherwise a wall is added just when the load is over the limit, and the chamber behind it is
  // dated that day.
  claim if succeeds and trial_load(self, old self) > weight_limit(@animal, season) {
    @chambers.size == old @chambers.size + 1 and @chambers[old @chambers.size].closed == date
  } else {
    @chambers == old @chambers
  }

  // A new chamber has the week's season, and leaves the animal weightless. Its wall weighs a ninth
  // of what it lifts.
  claim if @chambers.get(old @chambers.size) is some(chamber) {
    chamber.season == season
      and @sealed == @tube_weight + @wall_weight + @animal / 20 + tag_weight
      and chamber.wall_weight == (chamber.end - chamber.start) / 9
  }

  claim if @chambers.size > old @chambers.size {
    @sealed - old @sealed == trial_load(self, old self) * 9 / 8
  }

  // The weighing that's kept for the chart is the one that decided on the wall.
  claim @weighings.size == old @weighings.size + 1
    and @weighings[..old @weighings.size] == old @weighings
  claim @weighings.last() is some(weighing)
    and weighing.load == trial_load(self, old self)
    and weighing.limit == weight_limit(@animal, season)
    and weighing.animal == @animal

  // The animal neither sinks nor bobs up to the surface.
  claim if succeeds {
    0
      <= @tube_weight + @wall_weight + @animal / 20 + tag_weight - @sealed
      <= weight_limit(@animal, season)
  }

  @add_ring(date, season, tag_weight)
  if @load() > @limit() and not @has_room_for_chamber() { fail NoRoom { date } }
  @wall_if_too_heavy()
}

// The shell partway through the week that `grow` would live: it has the week's ring, but no wall.
pub fn Shell.before_wall(
  self,
  date: Date,
  season: Season,
  moved: Thirds,
  tag_weight: Size = 0,
) -> Shell {
  require date > @today, not @is_adult(), @tag_weight == 0 or tag_weight == @tag_weight

  // What's laid down stays, and gains a ring.
  claim result.rings.size == @rings.size + 1 and result.rings[..@rings.size] == @rings
  claim result.chambers == @chambers and result.sealed == @sealed

  // It has grown just as it would in `grow`, and gone its share of the way to that wall's place.
  claim result.today == date and result.season == season and result.tag_weight == tag_weight
  claim result.animal == @animal * (if season == :rich { 103 } else { 101 }) / 100
  claim 0 <= 2 * (result.rim - @rim) - 3 * (result.animal - @animal) <= 1
  claim result.wall_weight == @wall_weight
    and result.tube_weight == @tube_weight + (result.rim - @rim) * @heaviness / 1000
  claim result.gap == result.load() * 9 / 8 * moved / 3

  var shell = copy self
  shell.add_ring(date, season, tag_weight)
  if not shell.has_room_for_chamber() { panic("`grow` has built this week's wall") }
  shell.gap = shell.next_chamber_volume() * moved / 3
  shell
}

// The rim gains half as much again as the animal does, which leaves room for the next chamber.
fn Shell.add_ring(edit self, date: Date, season: Season, tag_weight: Size) {
  require date > @today, @tag_weight == 0 or tag_weight == @tag_weight

  growth = @animal * weekly_growth(season) / 100
  room = (3 * growth).ceil_div(2)
  weight = room * @heaviness / 1000
  bands = pigment.next_bands(@rings.last()?.bands else [], season, @rings.size)
  @rings.push(Ring { date, season, start: @rim, end: @rim + room, weight, bands })
  @today = date
  @season = season
  @animal += growth
  @rim += room
  @tube_weight += weight
  @tag_weight = tag_weight
  @weighings.push(Weighing { load: @load(), limit: @limit(), animal: @animal })
}

// The animal moves forward just far enough that the new chamber lifts the load and its own wall.
fn Shell.next_chamber_volume(self) -> Int { @load() + @load() / 8 }

fn Shell.has_room_for_chamber(self) -> Bool { @sealed + @next_chamber_volume() + @animal <= @rim }

fn Shell.wall_if_too_heavy(edit self) {
  proved require every chamber in @chambers { chamber.closed < @today }
  proved require @load() <= @limit() or @has_room_for_chamber()

  load = @load()
  if load <= @limit() { return }
  volume = @next_chamber_volume()
  wall_weight = volume - load
  end = @sealed + volume
  @chambers.push(Chamber {
    number: @chambers.size + 1,
    closed: @today,
    season: @season,
    start: @sealed,
    end,
    wall_weight,
  })

  @sealed = end
  @gap = 0
  @wall_weight += wall_weight
}
