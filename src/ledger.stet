// The list beside the pictures, which dates every chamber, however small it's drawn.
import markup
import ./calendar { Season }
import ./cutaway { chamber_color }
import ./shell { Shell }
import ./svg

const left = 1296
const column_width = 146
const top = 172.0
const height = 750.0

pub fn draw(shell: Shell, adult: Shell) -> Html {
  rows = adult.chambers.size.ceil_div(2)
  row_height = min(height / F64(rows), 32.0)
  var entries = List<Html>()
  for at, chamber in shell.chambers {
    x = left + column_width * (at / rows)
    y = svg.number(top + row_height * F64(at % rows))
    class = if at == shell.chambers.size - 1 { "newest" } else { "note" }
    entries.push("""
      <g class='entry' transform="translate({x} {y})">{tag(chamber.season)}<text class="label" x="14" font-size="14" font-weight="bold">{chamber.number}</text><text class="{class}" x="36">{chamber.closed.text()}</text></g>

      """)
  }

  """
    <rect x="1276" width="324" height="1000" fill="#020b12" fill-opacity=".35"/>
    <text class="title" x="{left}" y="62">{shell.chambers.size.with_noun("chamber", "chambers")}</text>
    <text class="heading" x="{left}" y="138">CLOSING DATES</text>
    {entries}{key(:rich, left)}{key(:lean, left + column_width)}
    """
}

fn tag(season: Season) -> Html {
  "<rect y='-15' width='28' height='20' rx='5' fill='{chamber_color(season)}'/>"
}

fn key(season: Season, x: Int) -> Html {
  "<g transform='translate({x} 968)'>{tag(season)}<text class='note' x='36'>{season.name} season</text></g>"
}
