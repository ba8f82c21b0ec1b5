fn day(number: Int) -> Date {
  Date { year: 2020, month: 1, day: 1 }.plus_days(number) else panic("that's within a lifetime")
}

// Repeats the seasons, one for each week, until the animal is an adult.
fn raise(seasons: [Season], heaviness: Heaviness) -> Shell {
  var shell = Shell.hatch(day(0), seasons[0], heaviness)
  while not shell.is_adult() {
    week = shell.rings.size
    shell.grow(day(7 * (week + 1)), seasons[week % seasons.size])
  }

  shell
}

test "a hatchling seals its first chamber, and then waits until it's too heavy" {
  // The tube weighs 5,250 and the flesh 700, and the wall adds an eighth of that.
  var shell = Shell.hatch(day(0), :rich, 250)
  expect shell.chambers
    == [Chamber { number: 1, closed: day(0), season: :rich, start: 0, end: 6693, wall_weight: 743 }]

  for week in 1..=10 { shell.grow(day(7 * week), :rich) }
  expect shell.chambers.size == 1
  shell.grow(day(77), :rich)
  expect shell.chambers.map(chamber => chamber.closed) == [day(0), day(77)]
}

test "a lean season can tip a load that was bearable over the limit" {
  var shell = Shell.hatch(day(0), :rich, 250)
  for week in 1..=7 { shell.grow(day(7 * week), :rich) }
  season = each(Season.all)
  shell.grow(day(56), season)
  expect shell.chambers.size == if season == :lean { 2 } else { 1 }
}

test "a hungry life is longer, and has more chambers" {
  fed = raise([:rich], 250)
  hungry = raise([:lean], 250)
  expect hungry.rings.size > 2 * fed.rings.size
  expect hungry.chambers.size > fed.chambers.size
}

type Seasons = List<Season> where it.size > 0

test "the weighings tell which weeks have walls" (seasons: Seasons, heaviness: Heaviness) {
  shell = raise(seasons, heaviness)
  expect shell.weighings.size == shell.rings.size
  for week, weighing in shell.weighings {
    walls = shell.chambers.count(chamber => chamber.closed == shell.rings[week].date)
    expect walls == if weighing.load > weighing.limit { 1 } else { 0 }
  }
}

test "a tag counts in the load, and can bring on a wall that lifts it too" {
  var shell = Shell.hatch(day(0), :rich, 230)
  for week in 1..=10 { shell.grow(day(7 * week), :lean) }
  var tagged = copy shell
  shell.grow(day(77), :lean)
  tagged.grow(day(77), :lean, 600)
  expect tagged.weighings[10].load == shell.weighings[10].load + 600
  expect shell.chambers.size == 1 and tagged.chambers.size == 2 and tagged.load() == 0
}

test "a wall may leave the animal just its own volume, and no less" {
  var shell = Shell.hatch(day(0), :rich, 230)
  for week in 1..=11 { shell.grow(day(7 * week), :rich) }
  var overloaded = copy shell
  shell.grow(day(84), :rich, 996)
  expect shell.chambers.size == 2 and shell.rim - shell.sealed == shell.animal
  expect overloaded.grow(day(84), :rich, 997) fails NoRoom { .. }
}
