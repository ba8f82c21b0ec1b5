// The shell cut down its middle. A ring's or a chamber's drawing depends only on it and the coil.
import markup
import ./animal
import ./calendar { Season }
import ./coil { Coil }
import ./outside { shell_color }
import ./segment { Segment, Span, whole }
import ./shell { Chamber, Shell, hatchling_volume }
import ./svg { Point }

// A wall is a dish that fits the animal's back, so it bows away from the opening.
const wall_bow = -0.24

// The tube that drains each new chamber runs through all of them.
const siphuncle = Span { low: 0.86, high: 0.875 }

// Labels that would be fewer pixels high than this are left to the list of chambers.
const smallest_label = 7.5

pub table chamber_color(season: Season) -> Literal {
  :rich => "#a9e2e4"
  :lean => "#b9b0dd"
}

// `zoom` is in pixels for each millimeter.
pub fn draw(shell: Shell, coil: Coil, zoom: F64) -> Html {
  chambers = shell.chambers.map(chamber => draw_chamber(chamber, coil))
  hatchling = draw_cut_edge(0, hatchling_volume, :rich, coil)
  rings = shell.rings.map(ring => draw_cut_edge(ring.start, ring.end, ring.season, coil))

  // If the newest chamber is dated beside the cutaway, it's left clear for the line from there.
  cleared = if holds_date(newest(shell), coil, zoom) { 0 } else { 1 }
  labeled = shell.chambers[..shell.chambers.size - cleared]
  labels = labeled.filter_map(chamber => draw_label(chamber, coil, zoom))
  head = animal.draw_head(shell, coil)
  body = animal.draw_body(shell, coil, wall_bow, outside.lip_bow)
  "{shading(coil)}\n{draw_lining(shell, coil)}{head}{body}{chambers}{hatchling}{rings}{labels}"
}

// Makes a chamber look hollow.
fn shading(coil: Coil) -> Html {
  inner = svg.number(1000.0 * coil.floor())
  """
    <radialGradient id="hollow" gradientUnits="userSpaceOnUse" cx="0" cy="0" r="1120" fr="{inner}">
    <stop offset="0" stop-color="#123c5c" stop-opacity=".65"/>
    <stop offset=".4" stop-color="#fff" stop-opacity=".15"/>
    <stop offset=".6" stop-color="#fff" stop-opacity=".15"/>
    <stop offset="1" stop-color="#123c5c" stop-opacity=".55"/>
    </radialGradient>
    """
}

// The whole tube's lining, of which the chambers leave only the living space showing.
fn draw_lining(shell: Shell, coil: Coil) -> Html {
  tube = Segment(coil, 0, shell.rim, coil.floor())
  tube.place("<path class='lining' d='{tube.strip(whole, whole, outside.lip_bow)}'/>")
}

fn draw_chamber(chamber: Chamber, coil: Coil) -> Html {
  room = Segment(coil, chamber.start, chamber.end, coil.floor())
  outline = room.strip(whole, whole, wall_bow)
  gas: Html = "<path class='chamber' d='{outline}' fill='{chamber_color(chamber.season)}'/>"

  // The shading fits a short stretch of the coil, and the first chamber is the whole tip.
  depth: Html = if chamber.number == 1 { "" } else { "<path d='{outline}' fill='url(#hollow)'/>" }
  thread: Html = "<path class='siphuncle' d='{room.strip(siphuncle, siphuncle, wall_bow)}'/>"

  // The wall stands just behind the chamber's end, where the next chamber won't cover it.
  thickness = 0.035 * (1.0 - coil.floor())
  back = (F64(chamber.end) * coil.growth(-thickness).powi(3)).to_int() else panic("it's a place")
  wall = Segment(coil, back, chamber.end, coil.floor())
  dish = wall.place("<path class='wall' d='{wall.strip(whole, whole, wall_bow)}'/>")
  "{room.place("{gas}{depth}{thread}")}{dish}"
}

// Only an open coil has an inner wall. The others rest on the whorl before.
fn draw_cut_edge(start: Int, end: Int, season: Season, coil: Coil) -> Html {
  piece = Segment(coil, start, end, coil.floor())
  outer = Span { low: 0.96, high: 1.0 }
  inner = Span { low: 0.0, high: 0.04 }
  var outline = piece.strip(outer, outer, 0.0)
  if coil.is_open() { outline += piece.strip(inner, inner, 0.0) }
  color = shell_color(season)
  piece.place("<path class='edge' d='{outline}' fill='{color}' stroke='{color}'/>")
}

pub fn newest(shell: Shell) -> Chamber {
  shell.chambers.last() else panic("even a hatchling has a chamber")
}

// The point that halves a chamber's volume, in millimeters from the coil's axis.
pub fn middle_of(chamber: Chamber, coil: Coil) -> Point {
  half = Segment(coil, (chamber.start + chamber.end) / 2, chamber.end, coil.floor())
  half.on_shell(half.point(0.0, 0.5, wall_bow))
}

// A chamber's height across the whorl, and its length along it.
fn sides(room: Segment) -> (F64, F64) {
  height = room.point(0.5, 0.0).distance(room.point(0.5, 1.0))
  (height, room.point(0.25, 0.5).distance(room.point(0.75, 0.5)) * 2.0)
}

// A date is straight, and has to fit between two curved walls that close in toward the axis.
fn dated_size(room: Segment) -> F64 {
  (height, length) = sides(room)
  min(max(height, length) / 9.5, min(height, length) / 4.2)
}

// Whether a chamber's label has its date.
pub fn holds_date(chamber: Chamber, coil: Coil, zoom: F64) -> Bool {
  room = Segment(coil, chamber.start, chamber.end, coil.floor())
  chamber.number > 1 and dated_size(room) * (zoom * room.scale()) >= smallest_label
}

// The number and the closing date, or just the number, along the chamber's longer side.
fn draw_label(chamber: Chamber, coil: Coil, zoom: F64) -> Html? {
  // The first chamber is the whole coiled tip, with no open space to write in.
  if chamber.number == 1 { return none }
  room = Segment(coil, chamber.start, chamber.end, coil.floor())
  (height, length) = sides(room)
  pixels = zoom * room.scale()
  number_size = min(height, length) / 2.2

  number = "{chamber.number}"
  text: Html = if holds_date(chamber, coil, zoom) {
    """
      <g font-size="{svg.number(dated_size(room))}"><text y="-.15em" font-weight="bold">{number}</text><text y=".95em">{chamber.closed.text()}</text></g>
      """
  } else if number_size * pixels >= smallest_label {
    size = min(number_size, 1.5 * smallest_label / pixels)
    "<text font-size='{svg.number(size)}' y='.35em' font-weight='bold'>{number}</text>"
  } else {
    return none
  }

  middle = room.point(0.5, 0.47, wall_bow)
  degrees = svg.number(room.upright(if height > length { 0.0 } else { 90.0 }))
  room.place("<g class='label' transform='translate({middle.text()}) rotate({degrees})'>{text}</g>")
}
