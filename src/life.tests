fn life(calendar: Str, hatched: Str) -> Life {
  Life {
    calendar: Calendar.parse(calendar) else panic("that's a calendar"),
    hatched: Date.parse(hatched) else panic("that's a date"),
    heaviness: 250,
  }
}

test "each week leaves a ring with its last day's date and season" {
  rings = life("rich:1w,lean:2w", "2020-02-20").adult().rings
  expect rings[..4].map(ring => "{ring.date} {ring.season.name}")
    == ["2020-02-26 rich", "2020-03-04 lean", "2020-03-11 lean", "2020-03-18 rich"]
}

test "a life has to end by the last possible date" {
  expect life("rich:1w", "9990-01-01").adult().is_adult()
  expect life("lean:1w", "9990-01-01").adult() fails OutOfDates {}
}
