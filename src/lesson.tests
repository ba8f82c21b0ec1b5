import ./coil { Coil, Tightness }
import ./samples
import ./tag { Tag }

test "one chamber or a range is read, from 2 to the animal's last" {
  (text, first, last) = each(("33", 33, 33), ("33-33", 33, 33), ("32-34", 32, 34), ("2-37", 2, 37))
  expect Chambers.parse(text, 37) == Chambers { first, last }
}

test "anything else isn't" {
  text = each(
    "",
    "0",
    "1",
    "38",
    "1-3",
    "36-38",
    "34-32",
    "-3",
    "3-",
    "-",
    "3--4",
    "3-4-5",
    "3,4",
    "+3",
    " 3",
    "3.0",
    "all",
    "2-99999999999999999999",
  )
  expect Chambers.parse(text, 37) is none
}

// The ticket's rules, worked out plainly from what the adult has kept of its life.
fn plain_script(adult: Shell, chambers: Chambers, tag: Tag?) -> List<Text> {
  opening = adult.chambers[chambers.first - 2]
  var lines: List<Text> = [sealed_line(opening.closed, opening.number)]
  for week, ring in adult.rings {
    if not (opening.closed < ring.date <= adult.chambers[chambers.last - 1].closed) { continue }
    weighing = adult.weighings[week]
    var percent = 0
    while percent * weighing.limit < 100 * weighing.load { percent += 1 }
    start = "{ring.date} {percent}"
    if adult.chambers.first_where(chamber => chamber.closed == ring.date) is some(chamber) {
      is_first_lean = ring.season == :lean and adult.rings[week - 1].season == :rich
      is_tags_fault = tag is some(new)
        and week == adult.rings.count(earlier => earlier.date < new.date)
        and weighing.load - new.weight <= weighing.limit
      lines.push(
        if is_tags_fault {
          "{start} Too heavy: the tag weighs the animal down."
        } else if is_first_lean and 100 * weighing.load <= 11 * weighing.animal {
          "{start} Too heavy: a lean season has weakened the animal."
        } else {
          "{start} Too heavy: the animal has outgrown its lift."
        }
      )

      for _ in 0..3 { lines.push("{start} The animal moves forward.") }
      lines.push(sealed_line(ring.date, chamber.number))
    } else {
      lines.push("{start} The animal grows, and adds a ring.")
    }
  }

  lines
}

fn sealed_line(date: Date, number: Int) -> Text {
  "{date} 0 Chamber {number} is sealed. The animal is weightless."
}

test "the script is the plain one, for any calendar and chambers" (
  tightness: Tightness,
  seasons: samples.Seasons,
  ends: (u8, u8),
) {
  life = samples.life_of(Coil { widening: 3.0, tightness }, samples.calendar_of(seasons))
  adult = life.adult()
  (a, b) = (Int(ends.0) % (adult.chambers.size - 1), Int(ends.1) % (adult.chambers.size - 1))
  chambers = Chambers { first: 2 + min(a, b), last: 2 + max(a, b) }
  expect script(life, chambers).map(line => "{line.date} {line.load} {line.caption}")
    == plain_script(adult, chambers, none)
}

fn expect_plain_script_from_tag(plain: Life, tag: Tag) {
  life = Life { ..plain, tag }
  adult = life.adult()
  first = adult.chambers.count(chamber => chamber.closed < tag.date)
  chambers = Chambers { first, last: adult.chambers.size }
  expect script(life, chambers).map(line => "{line.date} {line.load} {line.caption}")
    == plain_script(adult, chambers, tag)
}

test "the script is the plain one, for any tag that can be carried" (
  tightness: Tightness,
  seasons: samples.Seasons,
  drawn: samples.DrawnTag,
) {
  life = samples.life_of(Coil { widening: 3.0, tightness }, samples.calendar_of(seasons))
  expect_plain_script_from_tag(life, drawn.on(life))
}

// These weeks have every cause of a wall, and each turn of the seasons.
test "the script is the plain one, whichever week of a year the tag goes on" {
  life = samples.life_of(Coil { widening: 3.0, tightness: 100 }, "rich:8m,lean:4m")
  date = life.hatched.plus_days(7 * each(400..453)) else panic("that's within a lifetime")
  expect_plain_script_from_tag(life, Tag { date, weight: each(1_000_000, 8_000_000) })
}

test "a growing or sealed scene has the very shell that the usual film has for its week" {
  plain = samples.life_of(Coil { widening: 3.0, tightness: 70 }, "rich:8m,lean:4m")
  tag = Tag { date: Date { year: 2028, month: 6, day: 1 }, weight: 6_500_000 }
  life = each(plain, Life { ..plain, tag })
  var usual = life.hatchling()
  each_scene(life, Chambers { first: 2, last: 37 }, scene => {
    if scene.step is :growing | :sealed {
      expect scene.shell == usual
      life.live_week(edit usual)
    }
  })

  expect usual.chambers.size == 37
}
