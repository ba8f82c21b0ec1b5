import time { Date }
import ./calendar { Calendar }
import ./life { Life }

fn life(coil: Coil) -> Life {
  calendar = Calendar.parse("rich:1w") else panic("that's a calendar")
  Life { calendar, hatched: Date { year: 2020, month: 1, day: 1 }, heaviness: coil.heaviness() }
}

test "the shell stays in the panel, and is seen to grow" {
  coil = Coil { widening: each(1.2, 3.0, 10.0), tightness: each(0, 100) }
  animal = life(coil)
  adult = animal.adult()
  var shell = animal.hatchling(), last_size = 0.0
  while not shell.is_adult() {
    animal.live_week(edit shell)
    if shell.rings.size % 20 != 1 and not shell.is_adult() { continue }
    camera = Camera.on(shell, adult, coil)
    for ring in shell.rings {
      edge = svg.polar(coil.radius(F64(ring.end)), coil.angle(F64(ring.end)))
      reach = max((edge.x - camera.center.x).abs(), (edge.y - camera.center.y).abs())
      expect reach * camera.zoom <= panel_size / 2.0 + 1.0
    }

    size = camera.zoom * coil.radius(F64(shell.rim))
    expect size > last_size
    expect 50.0 <= F64(camera.ruler()) * camera.zoom <= panel_size / 4.0
    last_size = size
  }
}
