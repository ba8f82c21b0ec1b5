// The shell from outside. A ring's drawing depends only on that ring and the coil.
import markup
import ./animal
import ./calendar { Season }
import ./coil { Coil }
import ./pigment { Spot, outer_edge }
import ./segment { Segment, Span, whole }
import ./shell { Ring, Shell, hatchling_volume }
import ./svg

// The rim bows forward in the middle of the whorl.
pub const lip_bow = 0.07

pub table shell_color(season: Season) -> Literal {
  :rich => "#fbf0dc"
  :lean => "#d9d3c6"
}

table pigment_color(season: Season) -> Literal {
  :rich => "#b4481c"
  :lean => "#9c7a68"
}

pub fn draw(shell: Shell, coil: Coil) -> Html {
  rings = shell.rings.map(ring => draw_ring(ring, coil))
  head = animal.draw_head(shell, coil)
  "{shading(coil)}\n{head}{backing(shell, coil)}{draw_hatchling(coil)}{rings}"
}

// Without this, the sea would show through the smoothed edges where two rings meet.
fn backing(shell: Shell, coil: Coil) -> Html {
  all = Segment(coil, 0, shell.rim, coil.inner_edge())
  all.place("<path class='backing' d='{all.strip(whole, whole, lip_bow)}'/>")
}

// Makes a whorl look round, with a gleam along it and shadow at both edges.
fn shading(coil: Coil) -> Html {
  inner = svg.number(1000.0 * coil.inner_edge())
  """
    <radialGradient id="round" gradientUnits="userSpaceOnUse" cx="0" cy="0" r="1000" fr="{inner}">
    <stop offset="0" stop-color="#24120a" stop-opacity=".8"/>
    <stop offset=".1" stop-color="#4a2a18" stop-opacity=".3"/>
    <stop offset=".28" stop-color="#8a6a50" stop-opacity="0"/>
    <stop offset=".45" stop-color="#fff" stop-opacity=".22"/>
    <stop offset=".66" stop-color="#8a6a50" stop-opacity="0"/>
    <stop offset=".88" stop-color="#4a2a18" stop-opacity=".24"/>
    <stop offset="1" stop-color="#24120a" stop-opacity=".62"/>
    </radialGradient>
    """
}

// The shell that formed in the egg has no rings. It's drawn in slices so that the shading fits.
fn draw_hatchling(coil: Coil) -> Html {
  var slices = List<Html>(), start = segment.tip
  while start < hatchling_volume {
    end = min(start + start.ceil_div(12), hatchling_volume)
    slice = Segment(coil, start, end, coil.inner_edge())
    outline = slice.strip(whole, whole, lip_bow)
    slices.push(
      slice.place("<path d='{outline}' fill='#f1dcc4'/><path d='{outline}' fill='url(#round)'/>")
    )
    start = end
  }

  Html.join(slices)
}

fn draw_ring(ring: Ring, coil: Coil) -> Html {
  piece = Segment(coil, ring.start, ring.end, coil.inner_edge())
  outline = piece.strip(whole, whole, lip_bow)
  base: Html = "<path class='ring' d='{outline}' fill='{shell_color(ring.season)}'/>"
  bands = ring.bands.map(band => piece.strip(on_shell(band.from), on_shell(band.to), lip_bow))
  color: Html = "<path d='{bands.join("")}' fill='{pigment_color(ring.season)}'/>"
  shade: Html = "<path d='{outline}' fill='url(#round)'/>"
  seam: Html = "<path class='seam' d='{piece.line_across(0.0, lip_bow)}'/>"
  piece.place("{base}{color}{shade}{seam}")
}

// Cuts off the part that hangs over an edge.
fn on_shell(spot: Spot) -> Span {
  Span {
    low: F64(spot.low.clamp(0, outer_edge)) / F64(outer_edge),
    high: F64(spot.high.clamp(0, outer_edge)) / F64(outer_edge),
  }
}
