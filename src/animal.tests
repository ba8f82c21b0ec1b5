import math { pi, tau }
import time { Date }
import ./calendar { Season }
import ./coil { Tightness }
import ./picture

test "the rim leaves the animal behind, and a wall brings it forward again" {
  var date = Date { year: 2020, month: 1, day: 1 }
  var shell = Shell.hatch(date, :rich, each(230, 260))
  while not shell.is_adult() {
    (room_ahead, walls) = (shell.rim - front(shell), shell.chambers.size)
    date = date.plus_days(7) else panic("that's within a lifetime")
    shell.grow(date, :rich)
    expect (shell.rim - front(shell) < room_ahead) == (shell.chambers.size > walls)
  }
}

fn next_week(edit shell: Shell, season: Season) {
  shell.grow(shell.today.plus_days(7) else panic("that's within a lifetime"), season)
}

// Points all along the outlines of the head and tentacles, in millimeters from the coil's axis.
fn head_points(shell: Shell, coil: Coil) -> List<Point> {
  panel = picture.read("""
    <svg xmlns="http://www.w3.org/2000/svg" viewBox="0 0 1600 1000"><rect/>
    <g transform="scale(1)">{draw_head(shell, coil).xml()}</g><g transform="scale(1)"></g>
    </svg>
    """).outside
  curves = panel.pieces[0].shapes.flat_map(shape => shape.outlines.join([]))
  curves.flat_map(curve => List.filled_by(9, step => curve.at(F64(step) / 8.0)))
}

// Only an open coil has an inner wall. In the others, the whorl before hides what's behind it.
fn expect_head_within_walls(shell: Shell, coil: Coil) {
  neck = F64(shell.sealed + shell.gap + shell.animal)
  for point in head_points(shell, coil) {
    ahead = (coil.angle(neck) - point.y.atan2(point.x) + pi).floor_mod(tau) - pi
    if ahead > coil.turn(neck, F64(shell.rim)) { continue }
    out = point.x.hypot(point.y) / (coil.radius(neck) * coil.growth(ahead))
    expect out < 1.0
    if coil.tightness < 50 { expect out > coil.inner_edge() }
  }
}

test "a slender coil's tentacles don't stick through its side" {
  coil = Coil { widening: 1.7, tightness: 100 }
  var shell = Shell.hatch(Date { year: 2020, month: 3, day: 1 }, :rich, coil.heaviness())
  for _ in 0..335 { next_week(edit shell, :rich) }
  expect_head_within_walls(shell, coil)
}

// A shell is the same shape at every size, and 100 weeks has two sways and at least five walls.
fn expect_head_stays_within_walls(coil: Coil, season: Season) {
  var shell = Shell.hatch(Date { year: 2020, month: 3, day: 1 }, season, coil.heaviness())
  for _ in 0..100 {
    expect_head_within_walls(shell, coil)
    before = copy shell
    next_week(edit shell, season)
    if shell.chambers.size == before.chambers.size { continue }
    for moved in 0..=3 {
      expect_head_within_walls(before.before_wall(shell.today, season, moved), coil)
    }
  }
}

// The widening in hundredths, so that drawn values spread over its range.
type Hundredths = Int where 120 <= it <= 1000

test "the head only leaves the shell by its opening" (
  widening: Hundredths,
  tightness: Tightness,
  season: Season,
) {
  expect_head_stays_within_walls(Coil { widening: F64(widening) / 100.0, tightness }, season)
}

test "the head clears the walls where they come closest" {
  coil = Coil { widening: each(1.2, 1.7, 2.0, 6.0, 10.0), tightness: each(0, 50, 100) }
  expect_head_stays_within_walls(coil, each(Season.all))
}
