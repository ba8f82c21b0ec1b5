// Takes a shell through the calendar, from hatching until it's an adult.
import time { Date }
import ./calendar { Calendar }
import ./shell { Heaviness, Ring, Shell }
import ./tag { Micrograms, Tag }

pub data Life { calendar: Calendar, hatched: Date, heaviness: Heaviness, tag: Tag? = none }

// The animal would still be growing after the last possible date.
pub type OutOfDates {}

pub fn Life.hatchling(self) -> Shell {
  Shell.hatch(@hatched, @calendar.season_on(@hatched, @hatched), @heaviness)
}

// A week goes by its last day, for both its date and its season.
pub fn Life.live_week(self, edit shell: Shell) {
  // The tag is carried in just the weeks that end on or after its date.
  claim if succeeds {
    shell.tag_weight == if @tag is some(tag) and shell.today >= tag.date { tag.weight } else { 0 }
  }

  date = @hatched.plus_days(7 * shell.rings.size + 6) else fail OutOfDates {}
  tag_weight = if @tag is some(tag) and date >= tag.date { tag.weight } else { 0 }
  shell.grow(date, @calendar.season_on(date, @hatched), tag_weight)
}

pub fn Life.adult(self) -> Shell {
  // It stops growing in the week that it reaches 700 ml.
  claim before Shell.grow(growing, _, _, _) { growing.animal < 700_000_000 }
  claim if succeeds {
    700_000_000 <= result.animal < 721_000_000 and result.heaviness == @heaviness
  }

  // No week is skipped or lived twice.
  claim if succeeds {
    every week, ring in result.rings { @hatched.plus_days(7 * week + 6) == ring.date }
  }

  var shell = @hatchling()
  while not shell.is_adult() { @live_week(edit shell) }
  shell
}

// The same weight, on the earliest later day from which the animal could carry it and still build
// so many chambers. `untagged` is the adult that it becomes without a tag. A date that works may be
// followed by one that doesn't, so each week is tried in turn.
pub fn Life.later_tag(self, refused: Tag, untagged: Shell, chambers: Int) -> Tag? {
  claim if result is some(tag) { tag.date > refused.date and tag.weight == refused.weight }

  var shell = @hatchling()
  for week, ring in untagged.rings {
    first_day = ring.date.plus_days(-6) else panic("the animal lived through that day")
    if first_day > refused.date
        and chambers_with_tag(copy shell, untagged.rings[week..], refused.weight) is some(count)
        and count >= chambers {
      return Tag { date: first_day, weight: refused.weight }
    }

    shell.grow(ring.date, ring.season) catch _ { panic("without a tag, there's always room") }
  }

  none
}

// How many chambers the shell ends with if it carries the weight through the weeks of these rings,
// or none if it runs out of room. A tag never changes a ring, and asking the calendar for each
// season again would be too slow.
fn chambers_with_tag(take shell: Shell, rings: [Ring], weight: Micrograms) -> Int? {
  for ring in rings {
    shell.grow(ring.date, ring.season, weight) catch _ { return none }
  }

  shell.chambers.size
}

// Raises the same animal with its tag and without, side by side. This is only here to be proved.
pub fn Life.grows_as_without_tag(self) -> Bool {
  claim if succeeds { result }

  tag = @tag else return true
  untagged = Life { ..self, tag: none }
  var carrying = @hatchling(), without = untagged.hatchling()
  loop {
    invariant carrying.rings == without.rings and carrying.today == without.today
    invariant carrying.animal == without.animal and carrying.heaviness == without.heaviness
    invariant if carrying.today < tag.date { carrying == without }

    // Until the tag goes on, it's the very same shell.
    if carrying.today < tag.date and carrying != without { return false }

    // It always has the same rings, and is grown on the same day.
    if carrying.rings != without.rings or carrying.today != without.today { return false }
    if carrying.is_adult() or without.is_adult() {
      return carrying.is_adult() == without.is_adult()
    }

    @live_week(edit carrying)
    untagged.live_week(edit without)
  }
}
