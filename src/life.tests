import ./coil { Coil, Tightness }
import ./samples
import ./shell { NoRoom }

fn life(calendar: Str, hatched: Str) -> Life {
  Life {
    calendar: Calendar.parse(calendar) else panic("that's a calendar"),
    hatched: Date.parse(hatched) else panic("that's a date"),
    heaviness: 250,
  }
}

test "each week leaves a ring with its last day's date and season" {
  rings = life("rich:1w,lean:2w", "2020-02-20").adult().rings
  expect rings[..4].map(ring => "{ring.date} {ring.season.name}")
    == ["2020-02-26 rich", "2020-03-04 lean", "2020-03-11 lean", "2020-03-18 rich"]
}

test "a life has to end by the last possible date" {
  expect life("rich:1w", "9990-01-01").adult().is_adult()
  expect life("lean:1w", "9990-01-01").adult() fails OutOfDates {}
}

fn day(text: Str) -> Date { Date.parse(text) else panic("that's a date") }

test "a tag goes on in the first week that ends on or after its date, and stays on" {
  (date, first_week) = each(
    ("2028-05-28", "2028-06-03"),
    ("2028-06-03", "2028-06-03"),
    ("2028-06-04", "2028-06-10"),
    ("2029-02-10", "2029-02-10"),
  )
  tagged = Life {
    ..life("rich:8m,lean:4m", "2020-03-01"),
    tag: Tag { date: day(date), weight: 5_000_000 },
  }

  var shell = tagged.hatchling()
  while not shell.is_adult() {
    tagged.live_week(edit shell)
    expect shell.tag_weight == if shell.today >= day(first_week) { 5_000_000 } else { 0 }
  }
}

test "a tag that's borne at first can still leave no room for a later wall" {
  tag = Tag { date: day("2028-04-08"), weight: 20_000_000 }
  tagged = Life { ..life("rich:8m,lean:4m", "2020-03-01"), tag }
  var shell = tagged.hatchling()
  while shell.today < tag.date { tagged.live_week(edit shell) }
  expect tagged.adult() fails NoRoom { .. }
}

test "a tag changes nothing until it goes on, and never a ring or the day of growing up" (
  tightness: Tightness,
  seasons: samples.Seasons,
  drawn: samples.DrawnTag,
) {
  plain = samples.life_of(Coil { widening: 3.0, tightness }, samples.calendar_of(seasons))
  tag = drawn.on(plain)
  tagged = Life { ..plain, tag }
  var without = plain.hatchling(), carrying = tagged.hatchling()
  while not without.is_adult() {
    expect not carrying.is_adult()
    if without.today < tag.date { expect carrying == without }
    plain.live_week(edit without)
    tagged.live_week(edit carrying)
  }

  expect carrying.is_adult() and carrying.today == without.today and carrying.rings == without.rings
}
