// These tests run the real main on a simulated machine.
import server/scenarios { read_file, run_command, write_file }

fn with_tool(scene: fn()) { scenarios.run(main, autostart: false, scene) }

test "the chambers are listed in order, with their dates" with scenarios {
  with_tool(() => {
    result = run_command("out --frames 1 --calendar lean:1w,rich:99m --hatched 2001-05-06")
    expect result.exit_code == 0
    lines = result.stdout.lines()
    expect lines[0] == "chamber  closed      season  volume (ml)"
    expect lines[1] == "      1  2001-05-06  lean          0.007"
    expect lines[1..].map(line => line[..7].trim().to_int() else panic("that's a number"))
      == List.filled_by(lines.size - 1, at => at + 1)
  })
}

table Mistake  | arguments: Str         | message: Str {
  calendar     | "--calendar wet:3m"    | "--calendar must be like"
  no_such_day  | "--hatched 2021-02-29" | "--hatched"
  late_day     | "--hatched 9999-01-01" | "--hatched is too late"
  no_widening  | "--widening 1"         | "must be from 1.2 to 10"
  not_a_number | "--widening nan"       | "--widening"
  too_tight    | "--tightness 101"      | "--tightness"
  no_frames    | "--frames 0"           | "--frames"
}

test "a mistaken option is refused" with scenarios {
  mistake = each(Mistake.all)
  with_tool(() => {
    result = run_command("out {mistake.arguments}")
    expect result.exit_code == 2 and result.stdout == ""
    expect result.stderr.contains(mistake.message)
    expect read_file("out/frame-0001.svg") is none
  })
}

fn frame(number: Int) -> Text {
  read_file("out/frame-{number.zero_pad(4)}.svg") else panic("frame {number} is missing")
}

// Each piece of shell is drawn on a line of its own.
fn drawings(frame: Str, class: Str) -> List<Text> {
  frame.lines().filter(line => line.contains("class='{class}'")).map(line => "{line}")
}

test "what one frame shows of the shell is the same in the next" with scenarios {
  shape = each("", "--widening 1.2 --tightness 0", "--widening 10 --tightness 100")
  with_tool(() => {
    expect run_command("out --frames 4 {shape}").exit_code == 0
    for number in 1..4 {
      for class in ["ring", "edge", "chamber", "wall"] {
        earlier = drawings(frame(number), class)
        later = drawings(frame(number + 1), class)
        expect later.size > earlier.size and later[..earlier.size] == earlier
      }
    }
  })
}

test "the cutaway has each listed chamber, and dates the large ones" with scenarios {
  with_tool(() => {
    listed = run_command("out --frames 1").stdout
    rows = listed.lines()[1..].map(line => line.words().list())
    expect drawings(frame(1), "chamber").size == rows.size
    labels = drawings(frame(1), "label")
    for row in rows.last_items(5) {
      expect labels.count(label => label.contains(">{row[0]}<") and label.contains(row[1])) == 1
    }
  })
}

test "each frame dates just the chambers that have closed by its day" with scenarios {
  calendar = each("rich:8m,lean:4m", "lean:1w")
  with_tool(() => {
    listed = run_command("out --frames 4 --calendar {calendar}").stdout
    rows = listed.lines()[1..].map(line => line.words().list())
    for number in 1..=4 {
      picture = frame(number)
      today = (picture.cut_text("<title>A shell on ").1 else panic("it has a title"))[..10]
      closed = rows.filter(row => row[1] <= today)
      entries = drawings(picture, "entry")
      expect entries.size == closed.size and drawings(picture, "chamber").size == closed.size
      for at, row in closed {
        expect entries[at].contains(">{row[0]}<") and entries[at].contains(">{row[1]}<")
      }
    }
  })
}

test "a shorter film removes the old one's last frames, and nothing else" with scenarios {
  others = ["out/notes.txt", "out/frame-9.svg", "out/frame-0009.svg.bak"]
  with_tool(() => {
    expect run_command("out --frames 3").stderr == "Saved 3 frames in out\n"
    for other in others { write_file(other, "mine") }
    expect run_command("out --frames 2").exit_code == 0
    expect frame(2).contains("2029-02-10") and read_file("out/frame-0003.svg") is none
    player = read_file("out/timelapse.svg") else panic("the player is missing")
    expect player.contains("frame-0002.svg") and not player.contains("frame-0003.svg")
    for other in others { expect read_file(other) == "mine" }
  })
}

test "a folder that can't be made is reported" with scenarios {
  with_tool(() => {
    write_file("out", "a file")
    result = run_command("out")
    expect result.exit_code == 1 and result.stdout == ""
    expect result.stderr.contains("couldn't save the frames")
  })
}
