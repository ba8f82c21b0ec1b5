// Lays out one frame of a film.
import markup
import ./camera { Camera }
import ./chart
import ./coil { Coil }
import ./cutaway
import ./ledger
import ./lesson { Line, Scene }
import ./outside
import ./shell { Shell }
import ./svg { Point }
import ./tag

const style: Html = embed "style.html"
const outside_middle = Point { x: 330.0, y: 440.0 }
const cutaway_middle = Point { x: 950.0, y: 440.0 }

// Every frame begins like this, which tells it from someone else's picture.
pub const opening =
  "<svg xmlns=\"http://www.w3.org/2000/svg\" viewBox=\"0 0 1600 1000\">\n<title>A shell on "

// The adult only sets the scales, so that they hold still from frame to frame.
pub fn draw(shell: Shell, adult: Shell, coil: Coil, words: Html = "") -> Html {
  camera = Camera.on(shell, adult, coil)
  """
    <svg xmlns="http://www.w3.org/2000/svg" viewBox="0 0 1600 1000">
    <title>A shell on {shell.today.text()}</title>
    {style}
    <linearGradient id="sea" x2="0" y2="1"><stop stop-color="#10394f"/><stop offset="1" stop-color="#061521"/></linearGradient>
    <rect width="1600" height="1000" fill="url(#sea)"/>
    {heading(shell, coil)}{words}{tag_words(shell)}
    <text class="heading" x="40" y="138">OUTSIDE</text>
    {camera.show(outside.draw(shell, coil), outside_middle)}
    <text class="heading" x="660" y="138">CUTAWAY</text>
    {camera.show(cutaway.draw(shell, coil, camera.zoom), cutaway_middle)}
    {callout(shell, coil, camera)}{ruler(camera)}
    {readout(shell)}
    {chart.draw(shell, adult)}
    {ledger.draw(shell, adult)}
    </svg>

    """
}

pub fn draw_scene(scene: Scene, adult: Shell, coil: Coil) -> Html {
  draw(scene.shell, adult, coil, lesson_words(scene.line()))
}

// They go between the title and the date. Their styles aren't in style.html, which the usual film
// has too. The load has the color of the chart's line for it, or of the limit's once it's over.
fn lesson_words(line: Line) -> Html {
  color = if line.load > 100 { "#ff7d6e" } else { "#ffd27a" }
  "<g class='lesson' font-size='25' text-anchor='middle'><text x='710' y='58' fill='#fff'>{line.caption}</text><text x='710' y='94' fill='{color}'>load {line.load}% of the limit</text></g>"
}

// They're on the line of the outside's heading, which no shell reaches.
fn tag_words(shell: Shell) -> Html {
  if shell.tag_weight == 0 { return "" }
  "<text class='tag' x='330' y='138' font-size='20' text-anchor='middle' fill='#fff'>carrying a {tag.grams(shell.tag_weight)} g tag</text>"
}

fn heading(shell: Shell, coil: Coil) -> Html {
  widening = "{coil.widening}"
  """
    <text class="title" x="40" y="62">A shell adds rooms</text>
    <text class="note" x="40" y="92">{widening} times wider each turn · tightness {coil.tightness}</text>
    <text class="title" x="1250" y="62" text-anchor="end">{shell.today.text()}</text>
    <text class="note" x="1250" y="92" text-anchor="end">{shell.season.name} season · {shell.rings.size.with_noun("ring", "rings")}</text>
    """
}

// Dates the newest chamber, if it has no room for that itself. The words are on the heading's line,
// which no shell reaches.
fn callout(shell: Shell, coil: Coil, camera: Camera) -> Html {
  chamber = cutaway.newest(shell)
  if cutaway.holds_date(chamber, coil, camera.zoom) { return "" }
  end = camera.pixel(cutaway.middle_of(chamber, coil), cutaway_middle)

  // A dark edge lets the line be seen on pale chambers too.
  course = "M1140 144L{end.text()}"
  line: Html = """
    <path d="{course}" fill="none" stroke="#0b2b3d" stroke-opacity=".6" stroke-width="3"/><path d="{course}" fill="none" stroke="#ffd27a" stroke-width="1.2"/>
    """
  dot: Html = "<circle cx='{svg.number(end.x)}' cy='{svg.number(end.y)}' r='2' fill='#0b2b3d'/>"
  words = "chamber {chamber.number} · closed {chamber.closed.text()}"
  "<g class='callout'>{line}{dot}<text class='newest' x='1250' y='138' text-anchor='end'>{words}</text></g>\n"
}

fn ruler(camera: Camera) -> Html {
  length = camera.ruler()
  """
    <path class="ruler" d="M40 738v6h{svg.number(F64(length) * camera.zoom)}v-6"/>
    <text class="note" x="40" y="730">{length} mm</text>
    """
}

fn readout(shell: Shell) -> Html {
  volumes =
    "animal {millions(shell.animal)} ml · living space {millions(shell.rim - shell.sealed)} ml"
  weights = "weight in water {millions(shell.weight())} g · lift {millions(shell.sealed)} g"
  "<text class='note' x='1250' y='762' text-anchor='end'>{volumes} · {weights}</text>"
}

// Turns nanoliters into milliliters, or micrograms into grams.
fn millions(amount: Int) -> Text {
  places = if amount < 1_000_000 { 4 } else if amount < 100_000_000 { 2 } else { 0 }
  (F64(amount) / 1e6).to_fixed(places)
}

test millions {
  14_000      => "0.0140"
  2_345_678   => "2.35"
  700_400_000 => "700"
}
