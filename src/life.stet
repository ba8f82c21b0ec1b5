// Takes a shell through the calendar, from hatching until it's an adult.
import time { Date }
import ./calendar { Calendar }
import ./shell { Heaviness, Shell }
import ./tag { Tag }

pub data Life { calendar: Calendar, hatched: Date, heaviness: Heaviness, tag: Tag? = none }

// The animal would still be growing after the last possible date.
pub type OutOfDates {}

pub fn Life.hatchling(self) -> Shell {
  Shell.hatch(@hatched, @calendar.season_on(@hatched, @hatched), @heaviness)
}

// A week goes by its last day, for both its date and its season.
pub fn Life.live_week(self, edit shell: Shell) {
  // The tag is carried in just the weeks that end on or after its date.
  claim if succeeds {
    shell.tag_weight == if @tag is some(tag) and shell.today >= tag.date { tag.weight } else { 0 }
  }

  date = @hatched.plus_days(7 * shell.rings.size + 6) else fail OutOfDates {}
  tag_weight = if @tag is some(tag) and date >= tag.date { tag.weight } else { 0 }
  shell.grow(date, @calendar.season_on(date, @hatched), tag_weight)
}

pub fn Life.adult(self) -> Shell {
  // It stops growing in the week that it reaches 700 ml.
  claim before Shell.grow(growing, _, _, _) { growing.animal < 700_000_000 }
  claim if succeeds {
    700_000_000 <= result.animal < 721_000_000 and result.heaviness == @heaviness
  }

  // No week is skipped or lived twice.
  claim if succeeds {
    every week, ring in result.rings { @hatched.plus_days(7 * week + 6) == ring.date }
  }

  var shell = @hatchling()
  while not shell.is_adult() { @live_week(edit shell) }
  shell
}
