// shell-rooms FOLDER [OPTIONS]
//
// Grows a shell, saves a time-lapse of it in FOLDER, and prints the date on which each chamber
// closed. With --chambers, it saves a lesson on those chambers instead, and prints its script.
import cli
import io
import system
import time { Date }
import ./calendar { Calendar }
import ./coil { Coil, Tightness, Widening }
import ./film { Film, FrameCount }
import ./lesson { Chambers, Line }
import ./life { Life }
import ./shell { NoRoom, Shell }
import ./tag { Tag }

const name: Literal = "shell-rooms"

// Nothing is removed without a look inside it, or moved unless this run saved it.
claim before io.Folder.remove(folder, removed, _) { film.is_own(folder, removed) returned true }

claim before io.Folder.rename_new(folder, moved, _, _, _) {
  io.Folder.save_new(folder, moved) returned _
}

// A path is only followed once, so a run keeps to its own folder, whatever takes that name.
claim before io.Folder.open_or_create(_) { not io.Folder.open_or_create called }

// The other calls here can't leave that folder, or replace or change a file.
claim never uses files except [
  io.Folder.open_or_create,
  io.Folder.lock,
  io.Folder.stat,
  io.Folder.list_names,
  io.Folder.open,
  io.Folder.read,
  io.File.read_exact,
  io.Folder.sync,
  io.Folder.remove,
  io.Folder.save_new,
  io.Folder.rename_new,
]

// Grows a coiled shell, saves SVG frames of it, and lists its chambers.
data Options {
  // where to save the frames, in place of any that this tool saved there
  folder: cli.File,
  // how many times wider the shell gets in each turn, from 1.2 to 10
  widening: Widening = 3.0,
  // 0 is an open coil, at 50 the whorls touch, and at 100 each hides the last
  tightness: Tightness = 70,
  // seasons that repeat from the hatching date, in weeks (w) or months (m)
  calendar: Text = "rich:8m,lean:4m",
  // the day that the animal hatches
  hatched: Date = Date { year: 2020, month: 3, day: 1 },
  // how many frames to save, up to one for each week
  frames: FrameCount = 120,
  // save a lesson on how these chambers were built, like 33 or 32-34, and print its script
  chambers: Text?,
  // strap on a tracking tag, with its date and its weight in water, like 2028-06-01:6.5
  tag: Text?,
}

Options is cli.Cli {
  folder as "FOLDER",
  calendar as "--calendar SEASONS",
  chambers as "--chambers RANGE",
  hatched as "--hatched DATE",
  tag as "--tag DATE:GRAMS",
  widening as "--widening TIMES"
}

fn chamber_list(shell: Shell) -> Text {
  var list = "chamber  closed      season  volume (ml)\n"
  for chamber in shell.chambers {
    number = "{chamber.number}".pad_start(7)
    milliliters = (F64(chamber.end - chamber.start) / 1e6).to_fixed(3).pad_start(13)
    list.add("{number}  {chamber.closed}  {chamber.season.name}  {milliliters}\n")
  }

  list
}

fn script_text(script: [Line]) -> Text {
  var text = "frame  date        load  caption\n"
  for at, line in script {
    number = "{at + 1}".pad_start(5)
    load = "{line.load}%".pad_start(4)
    text.add("{number}  {line.date}  {load}  {line.caption}\n")
  }

  text
}

// Options can't tell this of a value that's wrong, that's the default, or that a later one
// replaces.
fn times_given(option: Str) -> Int {
  var count = 0
  for argument in Env.args() {
    if argument == "--" { break }
    if argument.cut('=').0 == option { count += 1 }
  }

  count
}

// A well-fed, tight coil has only 31 chambers, and the example shouldn't be one that's refused.
fn wrong_chambers(count: Int) -> cli.Error {
  cli.invalid(name, "--chambers must be from 2 to {count}, like 30 or 30-{min(count, 32)}")
}

// Gives the animal its tag, and returns the adult that it then becomes. `untagged` is the adult
// without one, whose last day a tag doesn't change.
fn put_tag_on(edit life: Life, text: Str, untagged: Shell, range: Str?) -> Shell {
  if times_given("--tag") > 1 { fail cli.invalid(name, "--tag can only be given once") }
  grown = untagged.today
  given = Tag.parse(text, life.hatched, grown) else fail wrong_tag(life.hatched, grown)
  life.tag = given
  life.adult() catch e {
    NoRoom(full) = e else panic("it grew up in time without the tag")

    // A tag's date can change how many chambers there are, and a lesson needs its last.
    needed = Chambers.parse(range else "", Int.max_value())?.last else 0
    fail too_heavy_tag(full.date, life.later_tag(given, untagged, needed))
  }
}

fn wrong_tag(hatched: Date, grown: Date) -> cli.Error {
  first = hatched.plus_days(1) else panic("the animal lived through that day")
  cli.invalid(
    name,
    "--tag must be DATE:GRAMS, with a date from {first} to {grown}, and from 0.001 to 100 grams with up to three decimals",
  )
}

fn too_heavy_tag(date: Date, instead: Tag?) -> cli.Error {
  advice: LogLine = if instead is some(later) {
    "so try {later.date}:{system.unquoted_line(tag.grams(later.weight))}"
  } else {
    "and no later date would do, so try a lighter tag"
  }

  cli.invalid(
    name,
    "--tag is too heavy: on {date}, a chamber that could float it would leave no room for the animal, {advice}",
  )
}

fn path_as_typed(folder: Str, file: Str) -> LogLine {
  system.unquoted_line("{folder.trim_suffix("/")}/{file}")
}

fn name_taken(folder: Str, file: Str) -> LogLine {
  path = path_as_typed(folder, file)
  "{name}: {path} wasn't made by this tool, so move it or choose another folder"
}

fn frame_lost(folder: Str, file: Str) -> LogLine {
  path = path_as_typed(folder, file)
  "{name}: couldn't save the frames: {path} was removed or changed before the film was finished"
}

fn main() -> u8 {
  // The shell that's filmed weighs what its coil should.
  claim before film.save(_, filmed, grown, shape, _) {
    filmed.heaviness == shape.heaviness() and grown.heaviness == shape.heaviness()
  }

  if times_given("--frames") > 0 and times_given("--chambers") > 0 {
    return cli.report(cli.invalid(name, "--frames can't be used with --chambers"))
  }

  options = cli.read<Options>(name) catch e { return cli.report(e) }
  calendar = Calendar.parse(options.calendar)
    else return cli.report(cli.invalid(name, "--calendar must be like rich:8m,lean:6w"))
  coil = Coil { widening: options.widening, tightness: options.tightness }
  var life = Life { calendar, hatched: options.hatched, heaviness: coil.heaviness() }
  var adult = life.adult() catch _ {
    return cli.report(cli.invalid(name, "--hatched is too late to grow up by the year 9999"))
  }

  if options.tag is some(text) {
    adult = put_tag_on(edit life, text, adult, options.chambers) catch e { return cli.report(e) }
  }

  wanted: Film = if options.chambers is some(text) {
    count = adult.chambers.size
    :lesson(Chambers.parse(text, count) else return cli.report(wrong_chambers(count)))
  } else {
    :time_lapse(options.frames)
  }

  saved = film.save(options.folder.path(), life, adult, coil, wanted) catch e {
    return match e {
      film.NameTaken(taken) => io.report(1, name_taken(options.folder.text(), taken.name))
      film.FrameLost(lost) => io.report(1, frame_lost(options.folder.text(), lost.name))
      io.Error(problem) => io.report(1, "{name}: couldn't save the frames: {problem}")
    }
  }

  printed = match wanted {
    :time_lapse(_) => chamber_list(adult)
    :lesson(chambers) => script_text(lesson.script(life, chambers))
  }

  Console.print(printed.trim_end())
  io.print_error("Saved {saved.with_noun("frame", "frames")} in {options.folder.text()}")
  0
}
