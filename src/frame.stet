// Lays out one frame of the time-lapse.
import markup
import ./camera { Camera }
import ./chart
import ./coil { Coil }
import ./cutaway
import ./ledger
import ./outside
import ./shell { Shell }
import ./svg { Point }

const style: Html = embed "style.html"
const outside_middle = Point { x: 330.0, y: 440.0 }
const cutaway_middle = Point { x: 950.0, y: 440.0 }

// Every frame begins like this, which tells it from someone else's picture.
pub const opening =
  "<svg xmlns=\"http://www.w3.org/2000/svg\" viewBox=\"0 0 1600 1000\">\n<title>A shell on "

// The adult only sets the scales, so that they hold still from frame to frame.
pub fn draw(shell: Shell, adult: Shell, coil: Coil) -> Html {
  camera = Camera.on(shell, adult, coil)
  """
    <svg xmlns="http://www.w3.org/2000/svg" viewBox="0 0 1600 1000">
    <title>A shell on {shell.today.text()}</title>
    {style}
    <linearGradient id="sea" x2="0" y2="1"><stop stop-color="#10394f"/><stop offset="1" stop-color="#061521"/></linearGradient>
    <rect width="1600" height="1000" fill="url(#sea)"/>
    {heading(shell, coil)}
    <text class="heading" x="40" y="138">OUTSIDE</text>
    {camera.show(outside.draw(shell, coil), outside_middle)}
    <text class="heading" x="660" y="138">CUTAWAY</text>
    {camera.show(cutaway.draw(shell, coil, camera.zoom), cutaway_middle)}
    {ruler(camera)}
    {readout(shell)}
    {chart.draw(shell, adult)}
    {ledger.draw(shell, adult)}
    </svg>

    """
}

fn heading(shell: Shell, coil: Coil) -> Html {
  widening = "{coil.widening}"
  """
    <text class="title" x="40" y="62">A shell adds rooms</text>
    <text class="note" x="40" y="92">{widening} times wider each turn · tightness {coil.tightness}</text>
    <text class="title" x="1250" y="62" text-anchor="end">{shell.today.text()}</text>
    <text class="note" x="1250" y="92" text-anchor="end">{shell.season.name} season · {shell.rings.size.with_noun("ring", "rings")}</text>
    """
}

fn ruler(camera: Camera) -> Html {
  length = camera.ruler()
  """
    <path class="ruler" d="M40 738v6h{svg.number(F64(length) * camera.zoom)}v-6"/>
    <text class="note" x="40" y="730">{length} mm</text>
    """
}

fn readout(shell: Shell) -> Html {
  volumes =
    "animal {millions(shell.animal)} ml · living space {millions(shell.rim - shell.sealed)} ml"
  weights = "weight in water {millions(shell.weight())} g · lift {millions(shell.sealed)} g"
  "<text class='note' x='1250' y='762' text-anchor='end'>{volumes} · {weights}</text>"
}

// Turns nanoliters into milliliters, or micrograms into grams.
fn millions(amount: Int) -> Text {
  places = if amount < 1_000_000 { 4 } else if amount < 100_000_000 { 2 } else { 0 }
  (F64(amount) / 1e6).to_fixed(places)
}

test millions {
  14_000      => "0.0140"
  2_345_678   => "2.35"
  700_400_000 => "700"
}
