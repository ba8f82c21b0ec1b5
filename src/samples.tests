// The shells that the tests look at: the usual one, and each corner of the options' ranges.
import time { Date }
import ./calendar { Calendar }
import ./coil { Coil, Tightness, Widening }
import ./frame
import ./life { Life }
import ./picture { Picture }
import ./shell { Shell }

pub table Sample | widening: Widening | tightness: Tightness | calendar: Str {
  usual          | 3.0                | 70                   | "rich:8m,lean:4m"
  touching       | 2.0                | 50                   | "rich:1w"
  slender_open   | 1.2                | 0                    | "lean:1w"
  slender_tight  | 1.2                | 100                  | "lean:3w,rich:9w"
  wide_open      | 10.0               | 0                    | "rich:1w,lean:1w"
  wide_tight     | 10.0               | 100                  | "lean:5m,rich:7m"
}

// A shell at some age, and the frame that's drawn of it.
pub data Stage { coil: Coil, shell: Shell, adult: Shell, picture: Picture }

// The hatchling, the weeks on each side of the second wall, the 200th week and the first of the
// next season, and the adult.
pub fn Sample.stages(self) -> List<Stage> {
  coil = Coil { widening: @widening, tightness: @tightness }
  calendar = Calendar.parse(@calendar) else panic("that's a calendar")
  life = Life {
    calendar,
    hatched: Date { year: 2020, month: 3, day: 1 },
    heaviness: coil.heaviness(),
  }

  adult = life.adult() catch _ { panic("it grows up in time") }
  wall = adult.rings.count(ring => ring.date <= adult.chambers[1].closed)
  turn = adult.rings[200..].find_where(ring => ring.season != adult.rings[199].season) else 0
  var shell = life.hatchling(), stages = List<Stage>()
  for week in [0, wall - 1, wall, 200, 201 + turn, adult.rings.size] {
    while shell.rings.size < week {
      life.live_week(edit shell) catch _ { panic("the adult lived through this week") }
    }

    picture = picture.read(frame.draw(shell, adult, coil).xml())
    stages.push(Stage { coil, shell, adult, picture })
  }

  stages
}
