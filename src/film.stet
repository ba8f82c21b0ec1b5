// Chooses the weeks that get a frame, and saves the frames in a folder.
import io
import ./coil { Coil }
import ./frame
import ./life { Life }
import ./player
import ./shell { Shell }

pub type FrameCount = Int where it >= 1

// Spreads the frames evenly from hatching to the last week, with no week shown twice.
pub fn frame_weeks(wanted: FrameCount, last_week: Size) -> List<Int> {
  claim result.size == min(wanted, last_week + 1) and result[result.size - 1] == last_week
  claim if result.size > 1 { result[0] == 0 }
  claim every at in 1..result.size { result[at - 1] < result[at] }

  gaps = min(wanted - 1, last_week)
  if gaps == 0 { return [last_week] }
  List.filled_by(gaps + 1, at => at * last_week / gaps)
}

fn frame_name(number: Int) -> Text { "frame-{number.zero_pad(4)}.svg" }

fn is_frame_name(name: Str) -> Bool {
  digits = name.trim_prefix("frame-").trim_suffix(".svg")
  digits.to_int() is some(number) and number >= 1 and frame_name(number) == name
}

fn holds_frame(path: Path) -> Bool {
  io.open(path).read_exact(0, frame.opening.size) is some(start) and start == frame.opening.bytes
}

fn remove_frames(folder: Path) {
  // Nothing is removed for its name alone.
  claim before io.remove(removed, _) { holds_frame(removed) returned true }

  for entry in io.list(folder) {
    path: Path = "{folder}/{entry.name}"
    if is_frame_name(entry.name) and entry.stat.kind == :file and holds_frame(path) {
      io.remove(path, durable: false)
    }
  }

  io.sync(folder)
}

// Keeps other runs out until the lock is dropped. A disk that has no locks is used without one.
fn wait_for_turn(folder: Path) -> io.Lock? {
  io.lock("{folder}/") catch io.Error { reason: :unsupported, .. } { return none }
}

// Returns how many frames were saved.
pub fn save(folder: Path, life: Life, adult: Shell, coil: Coil, wanted: FrameCount) -> Int {
  // The old frames are gone before a new one is saved, so two shells are never mixed.
  claim before io.save(_, _, _) { remove_frames(folder) returned _ }

  weeks = frame_weeks(wanted, adult.rings.size)
  io.make_folders(folder)
  _lock = wait_for_turn(folder)

  // The player goes first and comes back last, so it's only there for a whole film.
  player_path: Path = "{folder}/timelapse.svg"
  io.remove(player_path)
  remove_frames(folder)
  var shell = life.hatchling()
  for at, week in weeks {
    while shell.rings.size < week {
      life.live_week(edit shell) catch _ { panic("the adult lived through this week") }
    }

    io.save("{folder}/{frame_name(at + 1)}", frame.draw(shell, adult, coil).xml())
  }

  names = List.filled_by(weeks.size, at => frame_name(at + 1))
  io.save(player_path, player.draw(names).xml())
  weeks.size
}

test frame_weeks {
  1, 400             => [400]
  4, 400             => [0, 133, 266, 400]
  Int.max_value(), 3 => [0, 1, 2, 3]
}
