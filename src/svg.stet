// Points and outlines, for SVG paths.

pub data Point { x: F64, y: F64 }

pub fn polar(radius: F64, angle: F64) -> Point {
  Point { x: radius * angle.cos(), y: radius * angle.sin() }
}

pub fn Point.distance(self, other: Point) -> F64 { (@x - other.x).hypot(@y - other.y) }

pub fn number(value: F64) -> Text { "{value.round_to(1) + 0.0}" }  // Adding 0 turns -0 into 0.

pub fn Point.text(self) -> Text { "{number(@x)} {number(@y)}" }

pub type Outline { pub readonly data: Text }

pub fn Outline.new() -> Outline { Outline { data: "" } }

// Follows a curve from `at(0)` to `at(1)`, as so many parabolas. Each curve but the first has to
// begin where the last one ended.
pub fn Outline.follow(edit self, pieces: Int, at: fn(F64) -> Point) {
  var from = at(0.0)
  if @data.is_empty() { @data.add("M{from.text()}") }
  for piece in 0..pieces {
    middle = at((F64(piece) + 0.5) / F64(pieces))
    to = at(F64(piece + 1) / F64(pieces))
    control = Point {
      x: 2.0 * middle.x - (from.x + to.x) / 2.0,
      y: 2.0 * middle.y - (from.y + to.y) / 2.0,
    }

    @data.add("Q{control.text()} {to.text()}")
    from = to
  }
}

pub fn between(from: F64, to: F64, share: F64) -> F64 { from + (to - from) * share }

test "an outline passes through its curve's middle" {
  var outline = Outline()
  outline.follow(1, share => Point { x: 10.0 * share, y: 40.0 * share * (1.0 - share) })
  outline.follow(2, share => Point { x: 10.0 - 10.0 * share, y: -0.01 })
  expect outline.data == "M0 0Q5 20 10 0Q7.5 0 5 0Q2.5 0 0 0"
}
