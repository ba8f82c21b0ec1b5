// An SVG that plays the frames beside it in a loop, when it's opened in a browser. They're laid
// side by side, and pulled past the window a frame at a time, like a strip of film.
import markup

// The last fifth of the loop rests on the adult.
const keyframes: Html =
  "<style>@keyframes roll \{ 80%, 100% \{ transform: translateX(var(--end)) } }</style>"

// The loop starts again just as the strip would run out.
const steady_keyframes: Html =
  "<style>@keyframes roll \{ 100% \{ transform: translateX(var(--end)) } }</style>"

// Holds the strip on frame 1 until every frame has loaded, and the page has then been drawn once,
// which can take seconds more. It's the script that holds it, so a browser without scripts still
// plays the film.
const wait: Html = embed "wait.html"

// Every player begins like this, which tells it from someone else's picture.
pub const opening = """
  <svg xmlns="http://www.w3.org/2000/svg" viewBox="0 0 1600 1000" style="background: #061521">
  <title>A shell adds rooms</title>
  """

pub fn draw(frame_names: [Text]) -> Html {
  require not frame_names.is_empty()

  moves = frame_names.size - 1
  strip: Html = """
    <g style="--end: {-1600 * moves}px; animation: roll 20s steps({max(moves, 1)}) infinite">
    {images(frame_names)}</g>
    """
  window(keyframes, strip)
}

// Each frame comes with the half seconds that it's shown for. The strip moves once in each, so a
// frame that's held is on it several times.
pub fn draw_paced(frames: [(Text, Int)]) -> Html {
  names = frames.flat_map(((name, half_seconds)) => List.filled(half_seconds, name))
  strip: Html = """
    <g style="--end: {-1600 * names.size}px; animation: roll {F64(names.size) / 2.0}s steps({names.size}) infinite">
    {images(names)}</g>
    """
  window(steady_keyframes, strip)
}

fn images(frame_names: [Text]) -> List<Html> {
  var row = List<Html>()
  for at, name in frame_names {
    row.push("<image href='./{name}' x='{1600 * at}' width='1600' height='1000'/>\n")
  }

  row
}

fn window(sheet: Html, strip: Html) -> Html {
  """
    <svg xmlns="http://www.w3.org/2000/svg" viewBox="0 0 1600 1000" style="background: #061521">
    <title>A shell adds rooms</title>
    {sheet}
    {wait}<svg width="1600" height="1000">
    {strip}</svg></svg>

    """
}

test "the strip takes one step for each frame, and ends on the last" {
  player = draw(["a.svg", "b.svg", "c.svg"]).xml()
  expect player.contains("href='./c.svg' x='3200'")
  expect player.contains("--end: -3200px") and player.contains("steps(2)")
}
