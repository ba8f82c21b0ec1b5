// Lays out one frame of the time-lapse.
import markup
import ./camera { Camera }
import ./chart
import ./coil { Coil }
import ./cutaway
import ./outside
import ./shell { Shell }
import ./svg { Point }

const style: Html = embed "style.html"
const outside_middle = Point { x: 330.0, y: 440.0 }
const cutaway_middle = Point { x: 950.0, y: 440.0 }

// The adult only sets the scales, so that they hold still from frame to frame.
pub fn draw(shell: Shell, adult: Shell, coil: Coil) -> Html {
  camera = Camera.on(shell, adult, coil)
  """
    <svg xmlns="http://www.w3.org/2000/svg" viewBox="0 0 1600 1000">
    <title>A shell on {shell.today.text()}</title>
    {style}
    <linearGradient id="sea" x2="0" y2="1"><stop stop-color="#10394f"/><stop offset="1" stop-color="#061521"/></linearGradient>
    <rect width="1600" height="1000" fill="url(#sea)"/>
    {heading(shell, coil)}
    <text class="heading" x="40" y="138">OUTSIDE</text>
    {camera.show(outside.draw(shell, coil), outside_middle)}
    <text class="heading" x="660" y="138">CUTAWAY</text>
    {camera.show(cutaway.draw(shell, coil, camera.zoom), cutaway_middle)}
    {ruler(camera)}
    {chart.draw(shell, adult)}
    </svg>

    """
}

fn heading(shell: Shell, coil: Coil) -> Html {
  widening = "{coil.widening}"
  """
    <text class="title" x="40" y="62">A shell adds rooms</text>
    <text class="note" x="40" y="92">{widening} times wider each turn · tightness {coil.tightness}</text>
    <text class="title" x="1250" y="62" text-anchor="end">{shell.today.text()}</text>
    <text class="note" x="1250" y="92" text-anchor="end">{shell.season.name} season · {shell.rings.size.with_noun("ring", "rings")}</text>
    """
}

fn ruler(camera: Camera) -> Html {
  length = camera.ruler()
  """
    <path class="ruler" d="M40 738v6h{svg.number(F64(length) * camera.zoom)}v-6"/>
    <text class="note" x="40" y="730">{length} mm</text>
    """
}
