// These tests run the real main on a simulated machine.
import file_details
import io
import sim
import server/scenarios {
  CommandResult, becomes_true, check_concurrent, main_host, read_file, remove_file, run_command,
  start_command, write_file,
}
import ./coil { Tightness }
import ./frame as drawing
import ./playback
import ./player as playing
import ./samples

fn with_tool(scene: fn()) { scenarios.run(main, autostart: false, scene) }

test "the chambers are listed in order, with their dates" with scenarios {
  with_tool(() => {
    result = run_command("out --frames 1 --calendar lean:1w,rich:99m --hatched 2001-05-06")
    expect result.exit_code == 0
    lines = result.stdout.lines()
    expect lines[0] == "chamber  closed      season  volume (ml)"
    expect lines[1] == "      1  2001-05-06  lean          0.007"
    expect lines[1..].map(line => line[..7].trim().to_int() else panic("that's a number"))
      == List.filled_by(lines.size - 1, at => at + 1)
  })
}

table Mistake  | arguments: Str         | message: Str {
  calendar     | "--calendar wet:3m"    | "--calendar must be like"
  no_such_day  | "--hatched 2021-02-29" | "--hatched"
  late_day     | "--hatched 9999-01-01" | "--hatched is too late"
  no_widening  | "--widening 1"         | "must be from 1.2 to 10"
  not_a_number | "--widening nan"       | "--widening"
  too_tight    | "--tightness 101"      | "--tightness"
  no_frames    | "--frames 0"           | "--frames"
}

test "a mistaken option is refused" with scenarios {
  mistake = each(Mistake.all)
  with_tool(() => {
    result = run_command("out {mistake.arguments}")
    expect result.exit_code == 2 and result.stdout == ""
    expect result.stderr.contains(mistake.message)
    expect read_file("out/frame-0001.svg") is none
  })
}

fn frame(number: Int) -> Text {
  read_file("out/frame-{number.zero_pad(4)}.svg") else panic("frame {number} is missing")
}

// Each piece of shell is drawn on a line of its own.
fn drawings(frame: Str, class: Str) -> List<Text> {
  frame.lines().filter(line => line.contains("class='{class}'")).map(line => "{line}")
}

test "what one frame shows of the shell is the same in the next" with scenarios {
  shape = each("", "--widening 1.2 --tightness 0", "--widening 10 --tightness 100")
  with_tool(() => {
    expect run_command("out --frames 4 {shape}").exit_code == 0
    for number in 1..4 {
      for class in ["ring", "edge", "chamber", "wall"] {
        earlier = drawings(frame(number), class)
        later = drawings(frame(number + 1), class)
        expect later.size > earlier.size and later[..earlier.size] == earlier
      }
    }
  })
}

test "the cutaway has each listed chamber, and dates the large ones" with scenarios {
  with_tool(() => {
    listed = run_command("out --frames 1").stdout
    rows = listed.lines()[1..].map(line => line.words().list())
    expect drawings(frame(1), "chamber").size == rows.size
    labels = drawings(frame(1), "label")
    for row in rows.last_items(5) {
      expect labels.count(label => label.contains(">{row[0]}<") and label.contains(row[1])) == 1
    }
  })
}

// What's written in the cutaway or beside it, a label to a line.
fn cutaway_writing(frame: Str) -> List<Text> {
  drawings(frame, "label") + drawings(frame, "callout")
}

test "the cutaway dates the newest chamber, however narrow it is" with scenarios {
  (options, number, date) = each(
    ("--widening 1.2 --tightness 0", "38", "2028-10-28"),
    ("--widening 6 --calendar lean:12m", "58", "2040-12-01"),
  )
  with_tool(() => {
    listed = run_command("out --frames 2 {options}").stdout
    expect listed.lines().last() is some(row) and row.trim().starts_with("{number}  {date}")
    for at, words in [">chamber 1 · closed 2020-03-01<", ">chamber {number} · closed {date}<"] {
      expect cutaway_writing(frame(at + 1)).count(label => label.contains(words)) == 1
    }
  })
}

test "each of the usual film's frames dates its newest chamber, inside it if it fits"
    with scenarios {
  with_tool(() => {
    rows = run_command("out").stdout.lines()[1..].map(line => line.words().map(word => "{word}"))
    var beside = 0
    for number in 1..=120 {
      picture = frame(number)
      date = rows[drawings(picture, "entry").size - 1][1]
      expect cutaway_writing(picture).count(label => label.contains(date)) == 1
      beside += drawings(picture, "callout").size
    }

    expect beside == 35
  })
}

test "each frame dates just the chambers that have closed by its day" with scenarios {
  calendar = each("rich:8m,lean:4m", "lean:1w")
  with_tool(() => {
    listed = run_command("out --frames 4 --calendar {calendar}").stdout
    rows = listed.lines()[1..].map(line => line.words().list())
    for number in 1..=4 {
      picture = frame(number)
      today = (picture.cut_text("<title>A shell on ").1 else panic("it has a title"))[..10]
      closed = rows.filter(row => row[1] <= today)
      entries = drawings(picture, "entry")
      expect entries.size == closed.size and drawings(picture, "chamber").size == closed.size
      for at, row in closed {
        expect entries[at].contains(">{row[0]}<") and entries[at].contains(">{row[1]}<")
      }
    }
  })
}

test "a shorter film removes the old one's last frames, and nothing else" with scenarios {
  others = ["out/notes.txt", "out/frame-9.svg", "out/frame-0009.svg.bak"]
  with_tool(() => {
    expect run_command("out --frames 3").stderr == "Saved 3 frames in out\n"
    for other in others { write_file(other, "mine") }
    expect run_command("out --frames 2").exit_code == 0
    expect frame(2).contains("2029-02-10") and read_file("out/frame-0003.svg") is none
    player = read_file("out/timelapse.svg") else panic("the player is missing")
    expect player.contains("frame-0002.svg") and not player.contains("frame-0003.svg")
    for other in others { expect read_file(other) == "mine" }
  })
}

test "someone else's picture isn't removed for having a frame's name" with scenarios {
  with_tool(() => {
    write_file("out/frame-2024.svg", "<svg><title>A picture frame</title></svg>")
    expect run_command("out --frames 1").exit_code == 0
    expect read_file("out/frame-2024.svg") == "<svg><title>A picture frame</title></svg>"
  })
}

const jellyfish = "<svg xmlns=\"http://www.w3.org/2000/svg\"><title>Our jellyfish</title></svg>\n"

fn refusal(path: Str) -> CommandResult {
  CommandResult {
    exit_code: 1,
    stderr: "shell-rooms: {path} wasn't made by this tool, so move it or choose another folder\n",
  }
}

test "someone else's player and first frame aren't replaced" with scenarios {
  paths = ["out/timelapse.svg", "out/frame-0001.svg"]
  with_tool(() => {
    for path in paths { write_file(path, jellyfish) }
    expect run_command("out --frames 1") == refusal("out/timelapse.svg")
    for path in paths { expect read_file(path) == jellyfish }
  })
}

test "a run is refused for the lowest frame that it needs, and not for one past its last"
    with scenarios {
  with_tool(() => {
    write_file("out/frame-0002.svg", "")
    write_file("out/frame-0003.svg", jellyfish)
    expect run_command("out --frames 3") == refusal("out/frame-0002.svg")
    expect run_command("out --frames 1").exit_code == 0
    before = film_in("out")
    expect before[1] == "" and before[2] == jellyfish
    expect run_command("out --frames 2") == refusal("out/frame-0002.svg")
    expect film_in("out") == before
  })
}

// Something that the tool didn't make, or can't tell that it made.
type Stranger =
  | empty
  | notes
  | picture
  | lookalike
  | folder
  | pipe
  | link_to_frame
  | link_to_player
  | broken_link
  | unreadable_picture
  | unreadable_copy
  | unreadable_folder

fn Stranger.put(self, name: Str) {
  path: Path = "out/{name}"
  match self {
    :empty => io.save(path, "")
    :notes => io.save(path, "mine ".repeat(100))
    :picture => io.save(path, `<svg xmlns="http://www.w3.org/2000/svg" viewBox="0 0 1600 1000"/>`)
    :lookalike => io.save(path, lookalike(name))
    :folder => io.make_folders(path)
    :pipe => file_details.make_pipe(path, 0o644)
    :link_to_frame => file_details.make_symlink("frame-0001.svg", path)
    :link_to_player => file_details.make_symlink("timelapse.svg", path)
    :broken_link => file_details.make_symlink("gone.svg", path)
    :unreadable_picture => io.save(path, jellyfish)
    :unreadable_copy =>
      io.save(path, if name == "timelapse.svg" { playing.opening } else { drawing.opening })
    :unreadable_folder => io.make_folders(path)
  }

  if self is :unreadable_picture | :unreadable_copy | :unreadable_folder {
    file_details.chmod(path, 0)
  }
}

// It's like the tool's own file of that name as far as the title.
fn lookalike(name: Str) -> Text {
  style = if name == "timelapse.svg" { ` style="background: #061521"` } else { "" }
  `<svg xmlns="http://www.w3.org/2000/svg" viewBox="0 0 1600 1000"`
    + "{style}>\n<title>A shell of my own</title>\n</svg>\n"
}

fn entries(folder: Path = "out") -> List<io.Entry> {
  main_host().run_function(() => io.list(folder) catch _ { panic("the folder can be listed") })
}

fn entry(name: Str) -> io.Entry? { entries().first_where(found => found.name == name) }

test "whatever the tool didn't make is left alone by a film that doesn't need its name"
    with scenarios {
  stranger = each(Stranger.all)
  name = each("frame-0000.svg", "frame-0002.svg", "frame-0500.svg", "frame-20270109.svg", "a.svg")
  with_tool(() => {
    expect run_command("out --frames 1").exit_code == 0
    main_host().run_function(() => stranger.put(name) catch e { panic("{e}") })
    before = entry(name) else panic("it was just put there")
    expect run_command("out --frames 1").exit_code == 0
    expect entry(name)?.stat == before.stat
  })
}

// The names that a film may need, in the order that they're reported.
const film_names = ["timelapse.svg", "frame-0001.svg", "frame-0002.svg", "frame-0003.svg"]

type FilmName = Int where 0 <= it <= 3
type ShortFilm = Int where 1 <= it <= 3

// A file that's changed or replaced has another stat.
fn expect_spared(old_count: ShortFilm?, strangers: [(FilmName, Stranger)], count: ShortFilm) {
  with_tool(() => {
    if old_count is some(frames) {
      expect run_command("out --frames {frames} --calendar rich:1w").exit_code == 0
    }

    main_host().run_function(() => {
      {
        io.make_folders("out")
        for (at, stranger) in strangers {
          io.remove("out/{film_names[at]}")
          stranger.put(film_names[at])
        }
      } catch e {
        panic("{e}")
      }
    })

    before = entries()
    theirs = before.filter(found => strangers.any(((at, _)) => film_names[at] == found.name))
    result = run_command("out --frames {count} --calendar rich:1w --widening 8")
    if strangers.map(((at, _)) => at).min() is some(first) and first <= count {
      expect result == refusal("out/{film_names[first]}") and entries() == before
    } else {
      expect result.exit_code == 0 and frame(count).contains("8 times wider")
      expect entries().size == count + 1 + theirs.size
      for found in theirs { expect entry(found.name) == found }
    }
  })
}

test "anything else that has a film's name stops the run, and the old film stays" with scenarios {
  expect_spared(2, [(each(0..=3), each(Stranger.all))], 3)
}

test "anything else that has an old frame's name stays, and the film is replaced" with scenarios {
  expect_spared(3, [(each(2, 3), each(Stranger.all))], 1)
}

test "a run is refused just when a name that it needs is taken, and spares the rest" (
  old_count: ShortFilm?,
  strangers: [(FilmName, Stranger)],
  count: ShortFilm,
) with scenarios {
  expect_spared(old_count, strangers, count)
}

test "a refusal gives the folder as it was typed, with one slash after it" with scenarios {
  folder = each("große:films", "große:films/")
  with_tool(() => {
    write_file("große:films/timelapse.svg", jellyfish)
    expect run_command(folder) == refusal("große:films/timelapse.svg")
  })
}

test "a name that's taken in other letters, or by a file that can't be read, is refused"
    with scenarios {
  (file, mode) = each(("TimeLapse.SVG", 0o644), ("timelapse.svg", 0))
  with_tool(() => {
    main_host().edit_disk(disk => { disk.ignores_case = true })
    write_file("out/{file}", jellyfish)
    main_host().run_function(() => file_details.chmod("out/{file}", mode) catch e { panic("{e}") })
    before = entries()
    expect run_command("out") == refusal("out/timelapse.svg") and entries() == before
  })
}

test "a file that can't be read doesn't cost the film, if its name isn't needed" with scenarios {
  with_tool(() => {
    expect run_command("out --frames 3").exit_code == 0
    write_file("out/frame-0500.svg", jellyfish)
    main_host()
      .run_function(() => file_details.chmod("out/frame-0500.svg", 0) catch e { panic("{e}") })
    before = entry("frame-0500.svg")
    expect run_command("out --frames 3 --widening 8").exit_code == 0
    expect run_command("fresh --frames 3 --widening 8").exit_code == 0
    expect film_in("out") == film_in("fresh") and entry("frame-0500.svg") == before
  })
}

test "a frame that's been renamed to other letters is still replaced" with scenarios {
  with_tool(() => {
    main_host().edit_disk(disk => { disk.ignores_case = true })
    write_file("out/Frame-0001.svg", drawing.opening)
    expect run_command("out --frames 1").exit_code == 0 and frame(1).contains("2029-02-10")
  })
}

// These beginnings are written out, so that films that are already saved stay the tool's.
test "a file that begins as the tool's own is replaced, whatever follows" with scenarios {
  top = `<svg xmlns="http://www.w3.org/2000/svg" viewBox="0 0 1600 1000"`
  old_frame = top + ">\n<title>A shell on 1990-06-01</title>retouched"
  old_player = top + " style=\"background: #061521\">\n<title>A shell adds rooms</title>retouched"
  with_tool(() => {
    write_file("out/timelapse.svg", old_frame)
    write_file("out/frame-0001.svg", old_player)
    expect run_command("out --frames 1") == refusal("out/timelapse.svg")
    write_file("out/timelapse.svg", old_player)
    expect run_command("out --frames 1") == refusal("out/frame-0001.svg")
    write_file("out/frame-0001.svg", old_frame)
    expect run_command("out --frames 1").exit_code == 0
    expect run_command("fresh --frames 1").exit_code == 0 and film_in("out") == film_in("fresh")
  })
}

test "a file that arrives while the film is being saved isn't replaced" with scenarios {
  path = each("out/frame-0001.svg", "out/timelapse.svg")
  with_tool(() => {
    operation = each(1..=80)
    (result, was_free) = sim.pause_at_file_operation(
      operation,
      1m,
      () => run_command("out --frames 1 --calendar rich:1w"),
      _ => {
        if read_file(path) is not none { return false }
        write_file(path, jellyfish)
        true
      },
    )

    if operation == 80 { expect was_free is none }  // So no operation was left out.
    if was_free == true {
      expect read_file(path) == jellyfish and result.exit_code == 1 and result.stdout == ""
    } else {
      expect result.exit_code == 0
    }
  })
}

test "a folder that can't be made is reported" with scenarios {
  with_tool(() => {
    write_file("out", "a file")
    result = run_command("out")
    expect result.exit_code == 1 and result.stdout == ""
    expect result.stderr.starts_with("shell-rooms: couldn't save the frames: ")
  })
}

// README.md's model, worked out plainly, for seasons that each last `weeks` and begin with a rich
// one. Volumes are in nanoliters, weights are in micrograms, and `heaviness` is in thousandths.
fn plain_list(hatched: Date, weeks: Int, heaviness: Int, tag: Tag? = none) -> List<Text> {
  var animal = 14_000, room = 21_000, shell_weight = 21 * heaviness, lift = 0, rows = List<Text>()
  for week in 0..2000 {
    day = max(7 * week - 1, 0)
    (season, growth, limit) = if day / (7 * weeks) % 2 == 0 {
      ("rich", 3, 11)
    } else {
      ("lean", 1, 7)
    }

    if week > 0 {
      gain = animal * growth / 100
      animal += gain
      room += gain + gain.ceil_div(2)
      shell_weight += (gain + gain.ceil_div(2)) * heaviness / 1000
    }

    date = hatched.plus_days(day) else panic("that's within a lifetime")
    carried = if tag is some(worn) and worn.date <= date { worn.weight } else { 0 }
    load = shell_weight + animal / 20 + carried - lift
    if 100 * load > limit * animal {
      volume = load * 9 / 8
      lift += volume
      shell_weight += volume - load
      if room - lift < animal { return ["no room on {date}"] }
      rows.push("{rows.size + 1} {date} {season} {(F64(volume) / 1e6).to_fixed(3)}")
    }

    if animal >= 700_000_000 { break }
  }

  rows
}

test "the list is the plain model's, which tightness changes and widening doesn't" with scenarios {
  (tightness, heaviness) = each((0, 260), (50, 260), (70, 248), (75, 245), (100, 230))
  (widening, weeks) = each((1.2, 1), (10.0, 1), (3.0, 17))
  with_tool(() => {
    shape = "--widening {widening} --tightness {tightness}"
    calendar = "--calendar rich:{weeks}w,lean:{weeks}w --hatched 1999-12-31"
    listed = run_command("out --frames 1 {shape} {calendar}").stdout
    expect listed.lines()[1..].map(line => line.words().list().join(" "))
      == plain_list(Date { year: 1999, month: 12, day: 31 }, weeks, heaviness)
  })
}

// From a milligram to 100 g, with as many small weights as large ones.
type Digits = Int where 1 <= it <= 100
type Zeros = Int where 0 <= it <= 3
type TagDay = Int where 1 <= it <= 3500

test "a tag gives the plain model's list, or is refused if that has no room for a wall" (
  tightness: Tightness,
  day: TagDay,
  digits: Digits,
  zeros: Zeros,
) with scenarios {
  hatched = Date { year: 1999, month: 12, day: 31 }
  date = hatched.plus_days(day) else panic("that's within a lifetime")
  milligrams = digits * 10.pow(zeros)
  heaviness = Coil { widening: 3.0, tightness }.heaviness()
  expected = plain_list(hatched, 17, heaviness, Tag { date, weight: 1000 * milligrams })
  with_tool(() => {
    animal = "--tightness {tightness} --calendar rich:17w,lean:17w --hatched {hatched}"
    grams = "{milligrams / 1000}.{(milligrams % 1000).zero_pad(3)}"
    result = run_command("out --frames 1 {animal} --tag {date}:{grams}")
    if expected[0].strip_prefix("no room on ") is some(when) {
      expect result.exit_code == 2 and result.stderr.contains("--tag is too heavy: on {when},")
    } else {
      expect result.stdout.lines()[1..].map(line => line.words().list().join(" ")) == expected
    }
  })
}

type LateChamber = Int where 33 <= it <= 43

test "a refusal suggests the first later tag that the plain model takes, and that's accepted" (
  tightness: Tightness,
  day: TagDay,
  digits: Digits,
  zeros: Zeros,
  chamber: LateChamber?,
) with scenarios {
  hatched = Date { year: 1999, month: 12, day: 31 }
  heaviness = Coil { widening: 3.0, tightness }.heaviness()
  weight = 1000 * digits * 10.pow(zeros)
  given = Tag { date: hatched.plus_days(day) else panic("that's within a lifetime"), weight }
  if not plain_list(hatched, 17, heaviness, given)[0].starts_with("no room") { return }

  // This animal grows for 547 weeks. Their days are alike to the model, so the first of each is
  // tried.
  expected = List
    .filled_by(547, week => 7 * week)
    .filter(later => later > day)
    .map(later => Tag {
      date: hatched.plus_days(later) else panic("that's within a lifetime"),
      weight,
    })
    .first_where(later => plain_list(hatched, 17, heaviness, later).size >= (chamber else 2))
  with_tool(() => {
    film = if chamber is some(number) { "--chambers {number}" } else { "--frames 1" }
    command = "out {film} --tightness {tightness} --calendar rich:17w,lean:17w --hatched {hatched}"
    grams = "{F64(weight) / 1e6}"
    refused = run_command("{command} --tag {given.date}:{grams}").stderr
    if expected is some(later) {
      expect refused.contains("no room for the animal, so try {later.date}:{grams} (see")
      expect run_command("{command} --tag {later.date}:{grams}").exit_code == 0
    } else {
      expect refused.contains("no room for the animal, {lighter} (see")
    }
  })
}

// The other modules' tests look at what `frame.draw` makes. This ties that to the saved files.
test "each saved frame is the picture of its week, for the options that were given" with scenarios {
  (options, coil, calendar, hatched) = each(
    ("", Coil { widening: 3.0, tightness: 70 }, "rich:8m,lean:4m", "2020-03-01"),
    (
      "--widening 2.2 --tightness 10 --calendar lean:3w,rich:5m --hatched 1990-06-01",
      Coil { widening: 2.2, tightness: 10 },
      "lean:3w,rich:5m",
      "1990-06-01",
    ),
  )
  life = Life {
    calendar: Calendar.parse(calendar) else panic("that's a calendar"),
    hatched: Date.parse(hatched) else panic("that's a date"),
    heaviness: coil.heaviness(),
  }

  adult = life.adult()
  var halfway = life.hatchling()
  for _ in 0..adult.rings.size / 2 { life.live_week(edit halfway) }
  expected = [life.hatchling(), halfway, adult].map(shell => drawing.draw(shell, adult, coil).xml())
  with_tool(() => {
    expect run_command("out --frames 3 {options}").exit_code == 0
    for at, picture in expected { expect frame(at + 1) == picture }
    player = read_file("out/timelapse.svg") else panic("the player is missing")
    for at in 0..3 {
      expect player.contains("href='./frame-000{at + 1}.svg' x='{1600 * at}'")
    }
  })
}

test "the saved player shows three frames until 8, 16 and 20 seconds, and starts again"
    with scenarios {
  with_tool(() => {
    expect run_command("out --frames 3").exit_code == 0
    player = playback.read(read_file("out/timelapse.svg") else panic("the player is missing"))
    for (seconds, number) in [
      (0.0, 1),
      (7.99, 1),
      (8.0, 2),
      (15.99, 2),
      (16.0, 3),
      (19.99, 3),
      (20.0, 1),
    ] {
      expect player.showing(seconds) == "./frame-000{number}.svg"
    }
  })
}

test "a run that runs out of room doesn't leave a film of two shells" with scenarios {
  with_tool(() => {
    expect run_command("out --frames 2").exit_code == 0

    // There's room for the hatchling's frame, but not for the adult's.
    main_host().edit_disk(disk => { disk.max_file_size = 100_000 })
    expect run_command("out --frames 2 --widening 8").exit_code == 1
    expect frame(1).contains("8 times wider")
    expect read_file("out/frame-0002.svg") is none and read_file("out/timelapse.svg") is none
  })
}

// The frames in a folder, and then its player.
fn film_in(folder: Str) -> List<Text?> {
  ["frame-0001.svg", "frame-0002.svg", "frame-0003.svg", "timelapse.svg"].map(
    name => read_file("{folder}/{name}")
  )
}

// Whether any of these files is one of that film's.
fn has_part(files: [Text?], film: [Text?]) -> Bool {
  for at, file in files {
    if file is not none and file == film[at] { return true }
  }

  false
}

test "whatever fails, two films aren't mixed, and only a whole one has a player" with scenarios {
  (old_count, new_count) = each((2, 3), (3, 2))
  options = "--frames {new_count} --calendar rich:1w --widening 8"
  with_tool(() => {
    expect run_command("out --frames {old_count} --calendar rich:1w").exit_code == 0
    expect run_command("fresh {options}").exit_code == 0
    (earlier, later) = (film_in("out"), film_in("fresh"))
    result = simulate(() => run_command("out {options}"))
    left = film_in("out")
    expect not (has_part(left, earlier) and has_part(left, later))
    if left[3] is not none { expect left == earlier or left == later }
    if result.exit_code == 0 { expect left == later }

    expect run_command("out {options}").exit_code == 0
    expect film_in("out") == later
  })
}

test "a run that starts while another is saving doesn't mix its shell in" with scenarios {
  with_tool(() => {
    main_host().set_disk_fault(:slow(1s))
    first = start_command("out --frames 3 --calendar rich:1w")
    expect becomes_true(1m, () => read_file("out/frame-0001.svg") is not none)
    second = start_command("out --frames 1 --calendar rich:1w --widening 8")
    expect first.wait_for_exit(1m) == 0 and second.wait_for_exit(1m) == 0
    expect frame(1).contains("8 times wider")
    expect film_in("out").map(file => file is not none) == [true, false, false, true]
  })
}

test "two runs at once leave what one after the other would" with scenarios {
  (first, second) = each((2, 1), (1, 2))
  with_tool(() => {
    check_concurrent(
      "out --frames {first} --calendar rich:1w",
      "out --frames {second} --calendar rich:1w --widening 8",
    )
  })
}

fn move_folder(from: Path, to: Path) {
  main_host().run_function(() => io.rename(from, to) catch e { panic("{e}") })
}

test "a run whose folder is moved aside doesn't mix its shell into the next one's" with scenarios {
  with_tool(() => {
    main_host().set_disk_fault(:slow(1s))
    first = start_command("out --frames 9 --calendar rich:1w")
    expect becomes_true(1m, () => read_file("out/frame-0001.svg") is not none)
    move_folder("out", "kept")
    second = start_command("out --frames 1 --calendar rich:1w --widening 8")
    expect first.wait_for_exit(5m) is not none and second.wait_for_exit(5m) == 0
    expect frame(1).contains("8 times wider")
    expect entries().map(found => found.name) == ["frame-0001.svg", "timelapse.svg"]
  })
}

test "whenever its folder is swapped for another, a run keeps to just one of them" with scenarios {
  options = "--frames 2 --calendar rich:1w"
  with_tool(() => {
    expect run_command("fresh {options}").exit_code == 0
    expect run_command("out --frames 3 --calendar rich:1w --widening 2").exit_code == 0
    expect run_command("other --frames 1 --calendar rich:1w --widening 8").exit_code == 0
    (first, second) = (entries("out"), entries("other"))
    operation = each(1..=120)
    (result, swap) = sim.pause_at_file_operation(
      operation,
      1m,
      () => run_command("out {options}"),
      _ => {
        move_folder("out", "kept")
        move_folder("other", "out")
      },
    )

    if operation == 120 { expect swap is none }  // So no operation was left out.
    if swap is none { return }

    // It may have been swapped before the run came to it.
    used = if entries("kept") == first { "out" } else { "kept" }
    if used == "kept" { expect entries("out") == second }
    expect result.exit_code == 0 and film_in(used) == film_in("fresh")
  })
}

test "a run stops if its frames are removed partway" with scenarios {
  with_tool(() => {
    main_host().set_disk_fault(:slow(1s))
    saving = start_command("out --frames 3 --calendar rich:1w")
    expect becomes_true(1m, () => read_file("out/frame-0001.svg") is not none)
    remove_file("out/frame-0001.svg")
    expect saving.wait_for_exit(1m) == 1 and read_file("out/timelapse.svg") is none
  })
}

test "whenever a frame is removed before the last is saved, the run stops" with scenarios {
  name = each("frame-0001.svg", "frame-0002.svg")
  with_tool(() => {
    operation = each(1..=100)
    (result, was_lost) = sim.pause_at_file_operation(
      operation,
      1m,
      () => run_command("out --frames 3 --calendar rich:1w"),
      _ => {
        if read_file("out/{name}") is none or read_file("out/frame-0003.svg") is not none {
          return false
        }

        remove_file("out/{name}")
        true
      },
    )

    if operation == 100 { expect was_lost is none }  // So no operation was left out.
    if was_lost == true {
      why = "out/{name} was removed or changed before the film was finished"
      expect result.stderr == "shell-rooms: couldn't save the frames: {why}\n"
      expect result.exit_code == 1 and result.stdout == "" and entry("timelapse.svg") is none
    } else {
      expect result.exit_code == 0
    }
  })
}

// `change` is made to the first frame, once that's saved and before the last is.
fn expect_stopped_by(change: fn() fails io.Error) {
  with_tool(() => {
    expect run_command("other --frames 2 --calendar rich:1w --widening 8").exit_code == 0
    main_host().set_disk_fault(:slow(1s))
    saving = start_command("out --frames 9 --calendar rich:1w")
    expect becomes_true(1m, () => read_file("out/frame-0001.svg") is not none)
    main_host().run_function(() => change() catch e { panic("{e}") })
    expect read_file("out/frame-0009.svg") is none
    expect saving.wait_for_exit(5m) == 1 and entry("timelapse.svg") is none
  })
}

test "a run stops if anything else takes the place of one of its frames" with scenarios {
  stranger = each(Stranger.all)
  expect_stopped_by(() => {
    io.remove("out/frame-0001.svg")
    stranger.put("frame-0001.svg")
  })
}

test "a run stops if another film's frame is copied over one of its own" with scenarios {
  expect_stopped_by(
    () => io.open_to_write("out/frame-0001.svg").write_at(0, io.read("other/frame-0001.svg"))
  )
}

test "a disk that has no locks can still be saved to" with scenarios {
  with_tool(() => {
    main_host().edit_disk(disk => { disk.has_flock = false })
    expect run_command("out --frames 1").exit_code == 0
    expect frame(1).contains("2029-02-10")
  })
}

const range_message = "--chambers must be from 2 to 37, like 30 or 30-32"
const clash_message = "--frames can't be used with --chambers"
const tag_message = "--tag must be DATE:GRAMS, with a date from 2020-03-02 to 2029-02-10, and from"

test "a wrong lesson or tag is refused, and changes nothing" with scenarios {
  (arguments, message) = each(
    ("--chambers 36-38", range_message),
    ("--chambers 34-32", range_message),
    ("--chambers 1", range_message),
    ("--chambers -3", range_message),
    ("--chambers=", range_message),
    ("--chambers 1-3 --calendar rich:1w", "--chambers must be from 2 to 34, like 30 or 30-32"),
    ("--chambers 32 --calendar rich:1w --tightness 100", "from 2 to 31, like 30 or 30-31"),
    ("--chambers 33 --frames 120", clash_message),
    ("--frames 0 --chambers 33", clash_message),
    ("--frames=many --chambers=99", clash_message),
    ("--tag 2029-02-11:1", tag_message),
    ("--tag 2020-03-01:1", tag_message),
    ("--tag 2028-06-01:0.0005", tag_message),
    ("--tag=", tag_message),
    ("--tag", "--tag needs a value"),
    ("--tag 2028-06-01:1 --calendar rich:1w --hatched 2000-01-01", "2000-01-02 to 2007-01-12"),
    ("--tag 2028-06-01:1 --tag=2028-06-01:1", "--tag can only be given once"),
    ("--tag 2020-03-02:100", "--tag is too heavy: on 2020-03-07,"),
    ("--tag 2029-02-10:16 --chambers 2", "--tag is too heavy: on 2029-02-10,"),
    ("--tag 2029-02-10:15 --chambers 39", "--chambers must be from 2 to 38"),
  )
  with_tool(() => {
    expect run_command("out --frames 1").exit_code == 0
    before = entries()
    for folder in ["out", "fresh"] {
      result = run_command("{folder} {arguments}")
      expect result.exit_code == 2 and result.stdout == "" and result.stderr.contains(message)
    }

    expect entries() == before
    expect not main_host().run_function(() => io.exists("fresh") catch e { panic("{e}") })
  })
}

const lighter = "and no later date would do, so try a lighter tag"

test "a tag that's too heavy gets the earliest date that would do, if there is one" with scenarios {
  (options, advice) = each(
    ("--tag 2029-02-10:16", lighter),
    ("--tag 2028-06-01:16", lighter),
    ("--tag 2020-06-01:0.001", "so try 2021-01-03:0.001"),
    ("--tag 2026-09-05:1.000", "so try 2026-09-06:1"),
    ("--tag 2020-06-01:0.001 --tightness 40 --chambers 2", "so try 2022-04-03:0.001"),
    ("--tag 2020-03-02:30 --calendar lean:1w", "so try 2040-12-02:30"),
    // With 1 g from 2026-09-06, or 5 g from any date, the animal has no chamber 38.
    ("--tag 2026-09-05:1 --chambers 38", "so try 2026-11-08:1"),
    ("--tag 2026-09-05:5 --chambers 38", lighter),
    ("--tag 2026-09-05:1 --chambers last", "so try 2026-09-06:1"),
  )
  with_tool(() => {
    result = run_command("out {options}")
    expect result.exit_code == 2 and result.stdout == ""
    expect result.stderr.contains("would leave no room for the animal, {advice} (see --help)\n")
  })
}

test "a film says that the tag is carried from its week on" with scenarios {
  with_tool(() => {
    expect run_command("out --frames 12 --tag 2028-04-08:6.500").exit_code == 0
    for number in 1..=12 {
      picture = frame(number)
      today = (picture.cut_text("<title>A shell on ").1 else panic("it has a title"))[..10]
      expect picture.count(">carrying a 6.5 g tag<") == if today >= "2028-04-08" { 1 } else { 0 }
      expect picture.contains("carrying") == (number >= 11)
    }
  })
}

test "a folder that ends in /. is the folder that it names, and is made if need be" with scenarios {
  (typed, folder) =
    each(("out/.", "out"), ("./.", "."), ("new/lesson/./.", "new/lesson"), ("out//.", "out"))
  with_tool(() => {
    plain = run_command("fresh --frames 2")
    result = run_command("{typed} --frames 2")
    expect result.stderr == "Saved 2 frames in {typed}\n"
    expect result.exit_code == 0 and result.stdout == plain.stdout
    expect film_in(folder) == film_in("fresh")

    write_file("{folder}/frame-0003.svg", jellyfish)
    expect run_command("{typed} --frames 2").exit_code == 0
    expect run_command("{typed} --frames 3") == refusal("{typed}/frame-0003.svg")
  })
}

test "a folder may be named like an option" with scenarios {
  with_tool(() => {
    expect run_command("--chambers 2 -- --frames").exit_code == 0
  })
}

test "a lesson needs the names of its own frames, and no others" with scenarios {
  with_tool(() => {
    write_file("out/frame-0015.svg", jellyfish)
    expect run_command("out --chambers 33").stderr == "Saved 14 frames in out\n"
    before = entries()
    expect run_command("out --chambers 34") == refusal("out/frame-0015.svg")
    expect entries() == before and frame(15) == jellyfish
  })
}

test "either kind of film replaces the other" with scenarios {
  with_tool(() => {
    for options in ["--frames 20", "--chambers 2", "--frames 2"] {
      saved = run_command("out {options}").stderr
      expect saved == "Saved {entries().size - 1} frames in out\n"
      expect run_command("fresh{entries().size} {options}").exit_code == 0
      expect film_in("out") == film_in("fresh{entries().size}")
    }
  })
}

// A frame without a lesson's words, and then those words.
fn lift_words(picture: Str) -> (Text, List<Text>) {
  (above, some(rest)) = picture.cut_text("<g class='lesson'") else panic("it has a lesson's words")
  (words, some(below)) = rest.cut_text("</g>") else panic("their group ends")
  lines = words.split_text("</text>").map(text => "{text.cut_last('>').1 else ""}")
  ("{above}{below}", lines.filter(line => line != ""))
}

test "a lesson's frames are those of its script, and of the usual film if their week is over"
    with scenarios {
  (options, coil, calendar, tag) = each<(Str, Coil, Str, Tag?)>(
    ("--chambers 33", Coil { widening: 3.0, tightness: 70 }, "rich:8m,lean:4m", none),
    (
      "--chambers 35-36 --tag 2028-06-03:6.5",
      Coil { widening: 3.0, tightness: 70 },
      "rich:8m,lean:4m",
      some(Tag { date: Date { year: 2028, month: 6, day: 3 }, weight: 6_500_000 }),
    ),
    (
      "--chambers 2-4 --widening 2.2 --tightness 10 --calendar lean:3w,rich:5m",
      Coil { widening: 2.2, tightness: 10 },
      "lean:3w,rich:5m",
      none,
    ),
  )
  life = Life { ..samples.life_of(coil, calendar), tag }
  adult = life.adult()
  with_tool(() => {
    script = run_command("out {options}").stdout.lines()[1..].map(line => "{line}")
    expect script.size >= 14 and entries().size == script.size + 1
    var moved = 0
    for at, line in script {
      (date, load, caption) = (line[7..17], line[19..23].trim(), line[25..])
      (picture, words) = lift_words(frame(at + 1))
      expect words == [caption, "load {load} of the limit"]
      expect picture.contains("<title>A shell on {date}<") and picture.contains(">{date}</text>")

      week = adult.rings.count(ring => "{ring.date}" <= date)
      var shell = samples.shell_at(life, week)
      if caption.starts_with("Too heavy") or caption == "The animal moves forward." {
        shell = samples.shell_at(life, week - 1)
          .before_wall(shell.today, shell.season, moved, shell.tag_weight)
        moved = (moved + 1) % 4
      }

      expect picture == drawing.draw(shell, adult, coil).xml()
    }
  })
}

test "a lesson's player holds a too-heavy or sealed frame for 4 seconds, and others for a half"
    with scenarios {
  (chambers, held, period) = each(
    ("33", [1, 10, 14], 17.5),
    ("2", [1, 12, 16], 18.5),
    ("35 --tag 2028-06-03:6.5", [1, 10, 14], 17.5),
  )
  with_tool(() => {
    count = run_command("out --chambers {chambers}").stdout.lines().size - 1
    player = playback.read(read_file("out/timelapse.svg") else panic("the player is missing"))
    var from = 0.0
    for number in 1..=count {
      until = from + if held.has(number) { 4.0 } else { 0.5 }
      for seconds in [from + 0.001, until - 0.001, period + from + 0.001] {
        expect player.showing(seconds) == "./frame-{number.zero_pad(4)}.svg"
      }

      from = until
    }

    expect from == period
  })
}
