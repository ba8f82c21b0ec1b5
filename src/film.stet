// Chooses the weeks that get a frame, and saves the frames in a folder.
import io
import ./coil { Coil }
import ./frame
import ./life { Life }
import ./player
import ./shell { Shell }

pub type FrameCount = Int where it >= 1

// Spreads the frames evenly from hatching to the last week, with no week shown twice.
pub fn frame_weeks(wanted: FrameCount, last_week: Size) -> List<Int> {
  claim result.size == min(wanted, last_week + 1) and result[result.size - 1] == last_week
  claim if result.size > 1 { result[0] == 0 }
  claim every at in 1..result.size { result[at - 1] < result[at] }

  gaps = min(wanted - 1, last_week)
  if gaps == 0 { return [last_week] }
  List.filled_by(gaps + 1, at => at * last_week / gaps)
}

fn frame_name(number: Int) -> Text { "frame-{number.zero_pad(4)}.svg" }

// The opposite of `frame_name`.
fn frame_number(name: Str) -> Int? {
  number = try (try (try name.strip_prefix("frame-")).strip_suffix(".svg")).to_int()
  if frame_name(number) == name { number } else { none }
}

fn holds_frame(path: Path) -> Bool {
  io.open(path).read_exact(0, frame.opening.size) is some(start) and start == frame.opening.bytes
}

// Returns how many frames were saved.
pub fn save(folder: Path, life: Life, adult: Shell, coil: Coil, wanted: FrameCount) -> Int {
  // Nothing is removed for its name alone.
  claim before io.remove(removed, _) { holds_frame(removed) returned true }

  weeks = frame_weeks(wanted, adult.rings.size)
  io.make_folders(folder)
  var shell = life.hatchling()
  for at, week in weeks {
    while shell.rings.size < week {
      life.live_week(edit shell) catch _ { panic("the adult lived through this week") }
    }

    io.save("{folder}/{frame_name(at + 1)}", frame.draw(shell, adult, coil).xml(), durable: false)
  }

  names = List.filled_by(weeks.size, at => frame_name(at + 1))
  io.save("{folder}/timelapse.svg", player.draw(names).xml(), durable: false)

  // A longer film's last frames would make this one end with another shell.
  for entry in io.list(folder) {
    path: Path = "{folder}/{entry.name}"
    is_extra = frame_number(entry.name) is some(number) and number > weeks.size
    if is_extra and entry.stat.kind == :file and holds_frame(path) {
      io.remove(path, durable: false)
    }
  }

  weeks.size
}

test frame_weeks {
  1, 400             => [400]
  4, 400             => [0, 133, 266, 400]
  Int.max_value(), 3 => [0, 1, 2, 3]
}
