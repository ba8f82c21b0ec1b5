// Chooses a film's frames, and saves them in a folder.
import io { Folder }
import markup
import xxh
import ./coil { Coil }
import ./frame
import ./lesson { Chambers }
import ./life { Life }
import ./player
import ./shell { Shell }

pub type FrameCount = Int where it >= 1

pub type Film = time_lapse(FrameCount) | lesson(Chambers)

// Something that this tool didn't make has a name that the film needs.
pub data NameTaken { name: Text }

// Another program removed or changed this frame after it was saved.
pub data FrameLost { name: Text }

const player_name = "timelapse.svg"

// Spreads the frames evenly from hatching to the last week, with no week shown twice.
pub fn frame_weeks(wanted: FrameCount, last_week: Size) -> List<Int> {
  claim result.size == min(wanted, last_week + 1) and result[result.size - 1] == last_week
  claim if result.size > 1 { result[0] == 0 }
  claim every at in 1..result.size { result[at - 1] < result[at] }

  gaps = min(wanted - 1, last_week)
  if gaps == 0 { return [last_week] }
  List.filled_by(gaps + 1, at => at * last_week / gaps)
}

fn frame_name(number: Int) -> Text { "frame-{number.zero_pad(4)}.svg" }

fn frame_names(count: Int) -> List<Text> { List.filled_by(count, at => frame_name(at + 1)) }

fn is_frame_name(name: Str) -> Bool {
  digits = name.trim_prefix("frame-").trim_suffix(".svg")
  digits.to_int() is some(number) and number >= 1 and frame_name(number) == name
}

// What the tool's own file of this name begins with.
fn opening_of(name: Str) -> Str {
  if name == player_name { player.opening } else { frame.opening }
}

// A link isn't the tool's, whatever it leads to, and nor is a file that we may not read. If the
// disk fails, there's no telling whose it is, and passing over an old frame would mix two films.
fn is_own(folder: Folder, name: Str) -> Bool {
  begins_with(folder, name, opening_of(name)) catch io.Error { reason: :denied, .. } { false }
}

fn begins_with(folder: Folder, name: Str, opening: Str) -> Bool {
  folder.stat(name)?.kind == :file
    and folder.open(name).read_exact(0, opening.size) is some(start)
    and start == opening.bytes
}

// Fails at the first name that's taken. Each is looked up, and not sought in a listing, since a
// disk may ignore case.
fn check_names(folder: Folder, names: [Text]) {
  for name in names {
    if folder.stat(name) is not none and not is_own(folder, name) { fail NameTaken { name } }
  }
}

fn remove_own(folder: Folder, names: [Text]) {
  for name in names {
    if is_own(folder, name) { folder.remove(name, durable: false) }
  }

  folder.sync()
}

// The player goes first and comes back last, so it's only there for a whole film.
fn remove_film(folder: Folder, needed: [Text]) {
  remove_own(folder, [player_name])

  // On a disk that ignores case, a needed name may be listed in other letters.
  remove_own(folder, folder.list_names().filter(name => is_frame_name(name)) + needed)
}

// Fails if anything has taken the name since it was checked.
fn save_new(folder: Folder, name: Str, contents: Str) {
  folder.save_new(name, contents) catch io.Error { reason: :busy, .. } {
    // On a disk that has no locks, what a killed save leaves would keep the name busy for good.
    draft = ".{name}.{Random.below(1_000_000_000)}"
    folder.save_new(draft, contents)
    folder.rename_new(draft, name)
  }
}

// Fails at the first frame that's not as it was saved. It goes by what's in them, since a frame of
// another film has the same name and opening.
fn check_frames(folder: Folder, checksums: [u64]) {
  for at, checksum in checksums {
    name = frame_name(at + 1)
    is_intact = is_own(folder, name) and xxh.xxh64(folder.read(name)) == checksum
    if not is_intact { fail FrameLost { name } }
  }
}

// Keeps other runs out until the lock is dropped. A disk that has no locks is used without one.
fn wait_for_turn(folder: Folder) -> io.Lock? {
  folder.lock() catch io.Error { reason: :unsupported, .. } { return none }
}

// Returns how many frames were saved. If the folder is moved meanwhile, the film goes with it.
pub fn save(path: Path, life: Life, adult: Shell, coil: Coil, film: Film) -> Int {
  // A refused run removes and saves nothing.
  claim before Folder.remove(folder, _, _) { check_names(folder) returned _ }
  claim before Folder.save_new(folder, _, _, _, _) { check_names(folder) returned _ }

  // The old frames are gone before a new one is saved, so two shells are never mixed.
  claim before Folder.save_new(folder, _, _, _, _) { remove_film(folder) returned _ }

  (names, playing) = film.plan(life, adult)
  folder = Folder.open_or_create(path)
  _lock = wait_for_turn(folder)
  check_names(folder, [player_name] + names)
  remove_film(folder, names)
  var checksums = List<u64>()
  film.each_frame(life, adult, coil, picture => {
    contents = picture.xml()
    save_new(folder, names[checksums.size], contents)
    checksums.push(xxh.xxh64(contents))
  })

  check_frames(folder, checksums)
  save_new(folder, player_name, playing.xml())
  checksums.size
}

// The names of the film's frames, and the player for them.
fn Film.plan(self, life: Life, adult: Shell) -> (List<Text>, Html) {
  match self {
    :time_lapse(wanted) => {
      names = frame_names(frame_weeks(wanted, adult.rings.size).size)
      (names, player.draw(names))
    }
    :lesson(chambers) => {
      script = lesson.script(life, chambers)
      names = frame_names(script.size)
      paced = List.filled_by(script.size, at => (names[at], script[at].step.half_seconds))
      (names, player.draw_paced(paced))
    }
  }
}

fn Film.each_frame(self, life: Life, adult: Shell, coil: Coil, add: fn(Html) fails io.Error) {
  match self {
    :time_lapse(wanted) => {
      var shell = life.hatchling()
      for week in frame_weeks(wanted, adult.rings.size) {
        while shell.rings.size < week {
          life.live_week(edit shell) catch _ { panic("the adult lived through this week") }
        }

        add(frame.draw(shell, adult, coil))
      }
    }
    :lesson(chambers) =>
      lesson.each_scene(life, chambers, scene => add(frame.draw_scene(scene, adult, coil)))
  }
}

test frame_weeks {
  1, 400             => [400]
  4, 400             => [0, 133, 266, 400]
  Int.max_value(), 3 => [0, 1, 2, 3]
}
