// Plays timelapse.svg by the rules of SVG and CSS, so that tests can ask what a viewer sees at any
// moment. It shares no code with the player, and fails at anything that it doesn't know, since that
// might change what's shown. Its clock starts when the film does. It can't run the script that
// waits for the frames until then, so test/opening.py tries that in a browser.
import ./picture { Element, number }

data Rectangle { x: F64, y: F64, width: F64, height: F64 }

// The strip moves left or right by `shift` pixels in so many `steps`, which take `moving` seconds.
// Then it holds still until the `period` is over, and starts again.
data Animation { shift: F64, steps: F64, moving: F64, period: F64 }

pub type Playback { images: List<(Text, Rectangle)>, animation: Animation }

// Every frame has this shape, so it only shows whole and unscaled in a rectangle of this size.
const window = Rectangle { x: 0.0, y: 0.0, width: 1600.0, height: 1000.0 }

pub fn read(player: Str) -> Playback {
  root = picture.parse_elements(player)
  expect_element(root, "svg", "xmlns viewbox style")
  expect root.tag.get("xmlns") == "http://www.w3.org/2000/svg"
  expect root.tag.get("viewbox") == "0 0 1600 1000" and style_of(root).keys() == ["background"]
  [title, sheet, hold, script, inner] =
    root.children else panic("a player has a title, two styles, a script and a window")
  expect_element(title, "title", "")
  expect_element(sheet, "style", "")
  expect_element(hold, "style", "")
  expect hold.text == ".loading g \{ animation-play-state: paused !important }"
  expect_element(script, "script", "")

  // An inner svg hides what's outside it, which would otherwise show in a wide browser.
  expect_element(inner, "svg", "x y width height")
  expect rectangle_of(inner) == window
  [strip] = inner.children else panic("the window has one strip")
  expect_element(strip, "g", "style")
  var images = List<(Text, Rectangle)>()
  for image in strip.children {
    expect_element(image, "image", "href x y width height")
    images.push((image.tag.get("href") else panic("an image has a file"), rectangle_of(image)))
  }

  Playback { images, animation: animation_of(style_of(strip), sheet.text) }
}

// The file that fills the window at that time, if one does and no part of another shows.
pub fn Playback.showing(self, seconds: F64) -> Text? {
  progress = min(seconds.floor_mod(@animation.period) / @animation.moving, 1.0)
  offset = @animation.shift * (progress * @animation.steps).floor() / @animation.steps
  [(file, place)] =
    @images.filter(((_, at)) => -at.width < at.x + offset < window.width) else return none
  if (Rectangle { ..place, x: place.x + offset }) == window { file } else { none }
}

fn animation_of(style: Map<Text, Text>, sheet: Str) -> Animation {
  expect style.keys().all(name => name == "animation" or name.starts_with("--"))
  [name, period, steps, "infinite"] = (style.get("animation") else "").words().list()
    else panic("the tests can only follow an animation that runs forward for good")
  (defined, from, move) = match sheet.words().list() {
    ["@keyframes", rule, "\{", start, "100%", "\{", "transform:", to, "}", "}"] => (rule, start, to)
    ["@keyframes", rule, "\{", "100%", "\{", "transform:", to, "}", "}"] => (rule, "100%,", to)
    else => panic("the tests can't follow {sheet}")
  }

  expect name == defined
  shift = style.get(between("translateX(var(", move, "))")) else panic("{move} has no value")
  seconds = number(between("", period, "s"))
  Animation {
    shift: number(between("", shift, "px")),
    steps: number(between("steps(", steps, ")")),
    moving: seconds * number(between("", from, "%,")) / 100.0,
    period: seconds,
  }
}

fn between(prefix: Str, text: Str, suffix: Str) -> Text {
  text.strip_prefix(prefix)?.strip_suffix(suffix) else panic("the tests can't follow {text}")
}

fn expect_element(element: Element, name: Str, known_attributes: Str) {
  expect element.tag.name == name
  for (attribute, _) in element.tag.attributes { expect known_attributes.words().has(attribute) }
}

fn style_of(element: Element) -> Map<Text, Text> {
  var style = Map<Text, Text>()
  for declaration in (element.tag.get("style") else "").split(';') {
    (name, some(value)) = declaration.cut(':') else panic("{declaration} has no value")
    style[name.trim()] = value.trim()
  }

  style
}

fn rectangle_of(element: Element) -> Rectangle {
  [x, y, width, height] = ["x", "y", "width", "height"].map(
    name => number(element.tag.get(name) else "0")
  ) else panic("that's four")
  Rectangle { x, y, width, height }
}
