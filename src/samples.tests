// The shells that the tests look at, which include the usual one and each corner of the options'
// ranges, and where their parts should be drawn.
import time { Date }
import ./calendar { Calendar }
import ./coil { Coil, Tightness, Widening }
import ./frame
import ./life { Life }
import ./picture { Curve, Picture }
import ./shell { Shell }
import ./svg { Point }

pub table Sample  | widening: Widening | tightness: Tightness | calendar: Str {
  usual           | 3.0                | 70                   | "rich:8m,lean:4m"
  touching        | 2.0                | 50                   | "rich:1w"
  slender_open    | 1.2                | 0                    | "lean:1w"
  slender_tight   | 1.2                | 100                  | "lean:3w,rich:9w"
  narrow_chambers | 4.0                | 49                   | "rich:1w"
  wide_open       | 10.0               | 0                    | "rich:1w,lean:1w"
  wide_tight      | 10.0               | 100                  | "lean:5m,rich:7m"
}

// A shell at some age, and the frame that's drawn of it.
pub data Stage { coil: Coil, shell: Shell, adult: Shell, picture: Picture }

pub fn life_of(coil: Coil, seasons: Str) -> Life {
  calendar = Calendar.parse(seasons) else panic("that's a calendar")
  Life { calendar, hatched: Date { year: 2020, month: 3, day: 1 }, heaviness: coil.heaviness() }
}

// A week that the animal doesn't live to gives the adult.
pub fn Stage.at(coil: Coil, life: Life, week: Int) -> Stage {
  adult = life.adult() catch _ { panic("it grows up in time") }
  var shell = life.hatchling()
  while shell.rings.size < week and not shell.is_adult() {
    life.live_week(edit shell) catch _ { panic("the adult lived through this week") }
  }

  picture = picture.read(frame.draw(shell, adult, coil).xml())
  Stage { coil, shell, adult, picture }
}

// The hatchling, the weeks on each side of the second wall, the 200th week and the first of the
// next season, and the adult.
pub fn Sample.stages(self) -> List<Stage> {
  coil = Coil { widening: @widening, tightness: @tightness }
  life = life_of(coil, @calendar)
  adult = life.adult() catch _ { panic("it grows up in time") }
  wall = adult.rings.count(ring => ring.date <= adult.chambers[1].closed)
  turn = adult.rings[200..].find_where(ring => ring.season != adult.rings[199].season) else 0
  weeks = [0, wall - 1, wall, 200, 201 + turn, adult.rings.size]
  weeks.map(week => Stage.at(coil, life, week))
}

// Says where the model's places are, from the spiral alone and not by the code that draws them.
// `inner` is the whorl's inner edge, as a fraction of its outer radius.
pub data Whorl { coil: Coil, inner: F64 }

// `across` is from 0 at the inner edge to 1 at the outer one. The spot is on a line that bows
// toward the opening by `bow` of the whorl's height.
pub fn Whorl.spot(self, place: F64, across: F64, bow: F64) -> Point {
  out = @inner + (1.0 - @inner) * across
  forward = (1.0 - @inner) * bow * 4.0 * across * (1.0 - across)
  svg.polar(@coil.radius(place) * out.hypot(forward), @coil.angle(place) - forward.atan2(out))
}

// A frame's numbers are rounded to a ten-thousandth of the radius.
pub fn Whorl.is_same_spot(self, place: Int, a: Point, b: Point) -> Bool {
  a.distance(b) <= 0.0003 * @coil.radius(F64(max(place, 1)))
}

// Whether a side crosses the whorl at a place, from `low` to `high`.
pub fn Whorl.is_side_at(
  self,
  side: Side,
  place: Int,
  bow: F64,
  low: F64 = 0.0,
  high: F64 = 1.0,
) -> Bool {
  drawn = F64(max(place, 1))  // The spiral is drawn from 1, since it never gets to 0.
  @is_same_spot(place, side.low, @spot(drawn, low, bow))
    and @is_same_spot(place, side.middle, @spot(drawn, (low + high) / 2.0, bow))
    and @is_same_spot(place, side.high, @spot(drawn, high, bow))
}

// One end of a strip along the whorl, from its inner corner to its outer one.
pub data Side { low: Point, middle: Point, high: Point }

// A strip's outline goes out across its start, along the whorl, in across its end, and back.
pub fn start_of(outline: [Curve]) -> Side {
  Side { low: outline[0].from, middle: outline[0].middle(), high: outline[0].to }
}

pub fn end_of(outline: [Curve]) -> Side {
  curve = outline[outline.size / 2]
  Side { low: curve.to, middle: curve.middle(), high: curve.from }
}

// The place that's a share of the way around from one to another.
pub fn place_between(start: Int, end: Int, share: F64) -> F64 {
  F64(max(start, 1)).pow(1.0 - share) * F64(end).pow(share)
}
