// A stretch of the coil, such as a ring or a chamber, in coordinates of its own. Its outer radius
// is 1,000 where it starts, so line widths and gradients grow with the shell.
import markup
import ./coil { Coil }
import ./svg { Outline, Point, between }

// The spiral has no true beginning, so it's drawn from a place that's too small to see.
pub const tip = 1

pub type Segment {
  coil: Coil,
  start: F64,
  turn: F64,
  // The inner edge, as a fraction of the outer radius.
  inner: F64,
}

// Part of the way across a whorl, which is from 0 at its inner edge to 1 at its outer one.
pub data Span { low: F64, high: F64 }

pub const whole = Span { low: 0.0, high: 1.0 }

pub fn Segment.new(coil: Coil, start: Int, end: Int, inner: F64) -> Segment {
  from = F64(max(start, tip))
  Segment { coil, start: from, turn: coil.turn(from, F64(end)), inner }
}

// `along` is from 0 at the start to 1 at the end. A line across the whorl bows toward the opening
// by `bow` of the whorl's height.
pub fn Segment.point(self, along: F64, across: F64, bow: F64 = 0.0) -> Point {
  turn = @turn * along
  radius = 1000.0 * @coil.growth(turn)
  out = radius * between(@inner, 1.0, across)
  forward = radius * (1.0 - @inner) * bow * 4.0 * across * (1.0 - across)
  Point { x: out * turn.cos() - forward * turn.sin(), y: -out * turn.sin() - forward * turn.cos() }
}

// The outline of a strip that covers `from` at the start, and `to` at the end. Both ends bow alike,
// unless `end_bow` is given.
pub fn Segment.strip(self, from: Span, to: Span, bow: F64, end_bow: F64? = none) -> Text {
  last_bow = end_bow else bow
  var outline = Outline()
  outline.follow(1, share => @point(0.0, between(from.low, from.high, share), bow))
  outline.follow(@pieces(), along => {
    @point(along, between(from.high, to.high, along), between(bow, last_bow, along))
  })

  outline.follow(1, share => @point(1.0, between(to.high, to.low, share), last_bow))
  outline.follow(@pieces(), back => {
    @point(1.0 - back, between(to.low, from.low, back), between(last_bow, bow, back))
  })

  outline.data
}

pub fn Segment.line_across(self, along: F64, bow: F64) -> Text {
  var outline = Outline()
  outline.follow(1, across => @point(along, across, bow))
  outline.data
}

// A parabola is close enough to a spiral for a third of a radian.
fn Segment.pieces(self) -> Int { (3.0 * @turn).ceil().to_int() else panic("a turn is finite") }

// The millimeters in one of its units.
pub fn Segment.scale(self) -> F64 { @coil.radius(@start) / 1000.0 }

// The rotation that sets text at so many degrees to the segment's middle radius, right way up.
pub fn Segment.upright(self, degrees: F64) -> F64 {
  placed = @coil.angle(@start).to_degrees()
  on_screen = placed - (@turn / 2.0).to_degrees() + degrees
  ((on_screen + 90.0).floor_mod(180.0) - 90.0 - placed).floor_mod(360.0)
}

// Where `place` puts one of the segment's points.
pub fn Segment.on_shell(self, point: Point) -> Point {
  svg.polar(@scale() * point.x.hypot(point.y), @coil.angle(@start) + point.y.atan2(point.x))
}

// Puts the segment's drawing in its place on the shell, whose units are millimeters.
pub fn Segment.place(self, drawing: Html) -> Html {
  degrees = @coil.angle(@start).to_degrees().floor_mod(360.0).to_fixed(3)
  "<g transform='rotate({degrees}) scale({@scale().to_fixed(8)})'>{drawing}</g>\n"
}
