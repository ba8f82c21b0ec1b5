fn day(text: Str) -> Date { Date.parse(text) else panic("that's a date") }

fn season(calendar: Str, hatched: Str, date: Str) -> Season {
  parsed = Calendar.parse(calendar) else panic("that's a calendar")
  parsed.season_on(day(date), day(hatched))
}

test season {
  "rich:8m,lean:4m", "2020-03-01", "2020-03-01"  => :rich
  "rich:8m,lean:4m", "2020-03-01", "2020-10-31"  => :rich
  "rich:8m,lean:4m", "2020-03-01", "2020-11-01"  => :lean
  "rich:8m,lean:4m", "2020-03-01", "2031-02-28"  => :lean
  "rich:8m,lean:4m", "2020-03-01", "2031-03-01"  => :rich
  "lean:1w, rich:1m", "2020-03-01", "2020-03-07" => :lean
  "lean:1w, rich:1m", "2020-03-01", "2020-04-07" => :rich
  "lean:1w, rich:1m", "2020-03-01", "2020-04-08" => :lean
}

test "a short month doesn't shift the later seasons" {
  expect season("rich:1m,lean:1m", "2021-01-31", "2021-02-28") == :lean
  expect season("rich:1m,lean:1m", "2021-01-31", "2021-03-30") == :lean
  expect season("rich:1m,lean:1m", "2021-01-31", "2021-03-31") == :rich
}

test "a season too long for any date never ends" {
  unit = each("w", "m")
  expect season("rich:1{unit},lean:{Int.max_value()}{unit}", "2020-03-01", "9999-12-31") == :lean
  expect season("lean:{Int.max_value()}{unit},rich:1w", "2020-03-01", "9999-12-31") == :lean
}

test "a mistaken calendar is refused" {
  text = each("", "rich", "rich:", "rich:8", "rich:m", "rich:0w", "rich:-1m", "wet:2m", "rich:1m,")
  expect Calendar.parse(text) is none
}

type FewWeeks = Int where 1 <= it <= 6

test "seasons in weeks match a list of days" (entries: List<(Season, FewWeeks)>, offset: u8) {
  if entries.is_empty() { return }
  text = entries.map(((season, weeks)) => "{season.name}:{weeks}w").join(",")
  days = entries.flat_map(((season, weeks)) => List.filled(7 * weeks, season))
  date = day("2020-02-20").plus_days(offset) else panic("that's within a year")
  expect season(text, "2020-02-20", "{date}") == days[offset % days.size]
}
