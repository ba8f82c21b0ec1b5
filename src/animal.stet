// The animal. Its body lies against the last wall and takes just its volume, so the rim grows ahead
// of it until it moves forward. The head and tentacles are decoration, and aren't in that volume.
import markup
import ./coil { Coil }
import ./segment { Segment, Span, whole }
import ./shell { Shell }
import ./svg { Outline, Point, between }

// The head faces along x, and y is from 0 at the whorl's inner side to 100 at its outer side.
const head: Html = embed "head.html"
const tentacles = 15

// How far the tentacles can reach past the body, as a fraction of the whorl's height.
pub const reach = 1.0

pub fn front(shell: Shell) -> Int {
  // The body ends inside the shell.
  claim shell.sealed < result <= shell.rim

  shell.sealed + shell.gap + shell.animal
}

pub fn draw_body(shell: Shell, coil: Coil, back_bow: F64, front_bow: F64) -> Html {
  // The stretch of the coil that it's drawn in holds just its volume, and is all living space.
  claim before Segment.new(_, start, end, _) {
    end - start == shell.animal and shell.sealed <= start and end <= shell.rim
  }

  body = Segment(coil, shell.sealed + shell.gap, front(shell), coil.floor())

  // Ever narrower pale layers make it look round.
  layers = List.filled_by(9, layer => {
    margin = 0.05 * F64(layer + 1)
    span = Span { low: margin, high: 1.0 - margin }
    drawing: Html = "<path class='sheen' d='{body.strip(span, span, back_bow, front_bow)}'/>"
    drawing
  })

  body.place("<path class='body' d='{body.strip(whole, whole, back_bow, front_bow)}'/>{layers}")
}

pub fn draw_head(shell: Shell, coil: Coil) -> Html {
  neck = Segment(coil, front(shell), front(shell), coil.floor())
  inner = svg.number(1000.0 * coil.floor())
  scale = (10.0 * (1.0 - coil.floor())).to_fixed(3)
  arms = List.filled_by(tentacles, number => draw_tentacle(number, shell.rings.size))
  neck.place("<g transform='translate({inner}) rotate(-90) scale({scale})'>{arms}{head}</g>")
}

// The tentacles fan out and taper, and sway from week to week.
fn draw_tentacle(number: Int, week: Int) -> Html {
  // Stepping by 7 mixes the ones in front with the ones behind.
  fan = F64(number * 7 % tentacles) / F64(tentacles - 1)
  phase = 2.4 * F64(number) + 0.13 * F64(week)
  length = 100.0 * reach - 56.0 + 10.0 * (1.7 * F64(number)).sin()
  var outline = Outline()
  outline.follow(3, along => tentacle_side(fan, phase, length, along, -1.0))
  outline.follow(3, along => tentacle_side(fan, phase, length, 1.0 - along, 1.0))
  color = if number < tentacles / 2 { "#cf8f76" } else { "#f7cdb2" }
  "<path class='tentacle' d='{outline.data}' fill='{color}'/>"
}

fn tentacle_side(fan: F64, phase: F64, length: F64, along: F64, side: F64) -> Point {
  // They lean inward, since a slender coil's outer wall curves across their path.
  middle = between(38.0, 74.0, fan) + between(-14.0, 10.0, fan) * along * along
  sway = 5.0 * along * (phase + 4.5 * along).sin()
  Point { x: 46.0 + length * along, y: middle + sway + side * 3.4 * (1.0 - along * along) }
}
