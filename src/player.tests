import ./playback

// The longest film has 1,089 frames.
test "all frames but the last share 16 seconds, the last rests for 4, and then it repeats" {
  count = each(1, 2, 3, 7, 120, 1089)
  names = List.filled_by(count, at => "{at}.svg")
  film = playback.read(draw(names).xml())
  for at, name in names {
    (from, until) = if count == 1 {
      (0.0, 20.0)
    } else if at == count - 1 {
      (16.0, 20.0)
    } else {
      (16.0 * F64(at) / F64(count - 1), 16.0 * F64(at + 1) / F64(count - 1))
    }

    for start in [0.0, 20.0, 2000.0] {
      for seconds in [from + 0.001, (from + until) / 2.0, until - 0.001] {
        expect film.showing(start + seconds) == "./{name}"
      }
    }
  }
}

// The longest lesson has about 1,300 frames.
test "a paced film shows each frame for its own time, and then repeats" {
  count = each(1, 2, 14, 1320)
  frames = List.filled_by(count, at => ("{at}.svg", if at % 13 is 0 | 9 { 8 } else { 1 }))
  player = draw_paced(frames).xml()
  expect player.starts_with(opening)
  film = playback.read(player)
  for lap in [0, 1, 100] {
    var from = F64(lap * frames.sum(frame => frame.1)) / 2.0
    for (name, half_seconds) in frames {
      until = from + F64(half_seconds) / 2.0
      for seconds in [from + 0.001, (from + until) / 2.0, until - 0.001] {
        expect film.showing(seconds) == "./{name}"
      }

      from = until
    }
  }
}
