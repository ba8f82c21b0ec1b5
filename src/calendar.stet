// The educator's calendar of rich and lean seasons, such as "rich:8m,lean:4m". It starts on the day
// that the animal hatches, and repeats.
import time { Date }

pub type Season = rich | lean

// A season lasts at least a week, so each one leaves at least one weekly ring.
type Count = Int where it >= 1
type Length = weeks(Count) | months(Count)
data Stretch { season: Season, length: Length }

pub type Calendar { stretches: List<Stretch> } where not stretches.is_empty()

pub fn Calendar.parse(text: Str) -> Calendar? {
  var stretches = List<Stretch>()
  for entry in text.split(',') { stretches.push(try parse_stretch(entry.trim())) }
  if stretches.is_empty() { none } else { Calendar { stretches } }
}

fn parse_stretch(entry: Str) -> Stretch? {
  (name, length) = entry.cut(':')
  Stretch { season: try Season.from_name(name), length: try parse_length(try length) }
}

fn parse_length(text: Str) -> Length? {
  if text.strip_suffix("w") is some(digits) { return :weeks(try parse_count(digits)) }
  :months(try parse_count(try text.strip_suffix("m")))
}

fn parse_count(digits: Str) -> Count? { Count.of(try digits.parse_digits(10)) }

pub fn Calendar.season_on(self, date: Date, hatched: Date) -> Season {
  require date >= hatched

  var elapsed = Elapsed {}
  loop {
    for stretch in @stretches {
      // A season that would end after the last possible date never ends.
      elapsed = elapsed.plus(stretch.length) else return stretch.season
      next_begins = elapsed.after(hatched) else return stretch.season
      if date < next_begins { return stretch.season }
    }
  }
}

// Months are always counted from the hatching date. If they were counted from the last season's
// end, a February would pull every later season back to the 28th.
data Elapsed { months: Int = 0, weeks: Int = 0 }

fn Elapsed.plus(self, length: Length) -> Elapsed? {
  match length {
    :weeks(count) => Elapsed { ..self, weeks: try @weeks.checked_add(count) }
    :months(count) => Elapsed { ..self, months: try @months.checked_add(count) }
  }
}

fn Elapsed.after(self, start: Date) -> Date? {
  (try start.plus_months(@months)).plus_days(try @weeks.checked_mul(7))
}
