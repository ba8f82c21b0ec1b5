// Points a square panel at the shell. A hatchling is a speck beside an adult, so the camera pulls
// back as the shell grows, but slowly enough that it's seen to grow.
import markup
import math { tau }
import ./animal
import ./coil { Coil }
import ./shell { Shell }
import ./svg { Point }

pub const panel_size = 580.0

// `center` is in millimeters from the coil's axis, and `zoom` is in pixels for each millimeter.
pub data Camera { center: Point, zoom: F64 }

pub fn Camera.on(shell: Shell, adult: Shell, coil: Coil) -> Camera {
  (low, high) = bounds(shell, coil)
  share = (F64(shell.rim) / F64(adult.rim)).pow(0.07)
  Camera {
    center: Point { x: (low.x + high.x) / 2.0, y: (low.y + high.y) / 2.0 },
    zoom: share * panel_size / (coil.radius(F64(shell.rim)) * breadth(coil)),
  }
}

// The points that have to be in view, if the rim's radius is 1 and it's in the direction `angle`.
fn silhouette(coil: Coil, angle: F64) -> List<Point> {
  var points = List.filled_by(120, step => {
    back = tau * F64(step) / 120.0
    svg.polar(coil.growth(-back), angle + back)
  })

  // The tentacles reach farthest when the animal is at the rim.
  forward = animal.reach * (1.0 - coil.floor())
  for across in [0.3, 1.0] {
    out = svg.between(coil.floor(), 1.0, across)
    points.push(svg.polar(out.hypot(forward), angle - forward.atan2(out)))
  }

  points
}

// The most room that the silhouette needs, whichever way it's turned.
fn breadth(coil: Coil) -> F64 {
  points = silhouette(coil, 0.0)
  var widest = 0.0
  for a in points {
    for b in points { widest = max(widest, a.distance(b)) }
  }

  widest
}

fn bounds(shell: Shell, coil: Coil) -> (Point, Point) {
  radius = coil.radius(F64(shell.rim))
  var low = Point { x: 0.0, y: 0.0 }, high = low
  for point in silhouette(coil, coil.angle(F64(shell.rim))) {
    low = Point { x: min(low.x, radius * point.x), y: min(low.y, radius * point.y) }
    high = Point { x: max(high.x, radius * point.x), y: max(high.y, radius * point.y) }
  }

  (low, high)
}

// The pixel that shows a point of the shell, on the panel whose middle is at `middle`.
pub fn Camera.pixel(self, point: Point, middle: Point) -> Point {
  Point { x: middle.x + @zoom * (point.x - @center.x), y: middle.y + @zoom * (point.y - @center.y) }
}

// Shows a drawing in millimeters on the panel whose middle is at `middle`.
pub fn Camera.show(self, drawing: Html, middle: Point) -> Html {
  axis = @pixel(Point { x: 0.0, y: 0.0 }, middle)
  "<g transform='translate({axis.text()}) scale({@zoom.to_fixed(4)})'>\n{drawing}</g>\n"
}

// The longest round length, in millimeters, that takes at most a quarter of the panel.
pub fn Camera.ruler(self) -> Int {
  [1, 2, 5, 10, 20, 50, 100].last_where(length => F64(length) * @zoom <= panel_size / 4.0)
    else panic("a millimeter is shorter than that, even beside a hatchling")
}
