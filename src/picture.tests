// Reads a frame back from its SVG, so that tests can look at what a viewer would see: where each
// shape lands, and how it's painted once styles and gradients are applied. It shares no code with
// the drawing, and panics at any SVG that it doesn't know, since that might change the look.
import html { Tag }
import math { tau }
import ./svg { Point }

// A parabola. A straight line is one too.
pub data Curve { from: Point, control: Point, to: Point }

// Takes (1, 0) to `origin` + `x_axis`, and (0, 1) to `origin` + `y_axis`.
pub data Transform {
  x_axis: Point = Point { x: 1.0, y: 0.0 },
  y_axis: Point = Point { x: 0.0, y: 1.0 },
  origin: Point = Point { x: 0.0, y: 0.0 },
}

// `paint` has each property that applies, with a gradient spelled out in place of its name. Text
// has no outlines, and is written at the origin of its `transform`.
pub data Shape {
  class: Text,
  paint: Map<Text, Text>,
  transform: Transform,
  outlines: List<List<Curve>>,
  text: Text,
  // The corners of a box that holds it.
  low: Point,
  high: Point,
}

// Shapes that are placed together, such as a ring and its bands. Its kind is its first class.
pub data Piece { kind: Text, shapes: List<Shape> }

// A panel's pieces are in millimeters from the coil's axis, and in the order that they're painted.
pub data Panel { camera: Transform, pieces: List<Piece> }

// `over` is all else that's drawn on the sea, in pixels.
pub data Picture { outside: Panel, cutaway: Panel, over: List<Piece> }

pub data Element { tag: Tag, text: Text = "", children: List<Element> = [] }
data Styles { rules: List<(Text, Text)> = [], gradients: Map<Text, Text> = Map() }

// What an element gets from the groups around it.
data Context {
  class: Text = "",
  paint: Map<Text, Text> = Map(),
  transform: Transform = Transform {},
}

const geometry = "class transform d x y dx cx cy r rx ry width height"
const properties = """
  fill fill-opacity stroke stroke-opacity stroke-width stroke-linecap stroke-linejoin
  font font-family font-size font-weight letter-spacing text-anchor
  """

pub fn read(frame: Str) -> Picture {
  root = parse_elements(frame)
  expect root.tag.attributes.size == 2 and root.tag.get("viewbox") == "0 0 1600 1000"
  var styles = Styles {}, panels = List<Panel>(), others = List<Piece>()
  styles.collect(root)
  for child in root.children {
    if child.tag.name == "g" and (child.tag.get("transform") else "").contains("scale") {
      expect not others.is_empty()  // The sea is drawn first.
      context = styles.enter(child.tag, Context {})
      inside = Context { ..context, transform: Transform {} }
      pieces = child.children.filter_map(element => styles.piece(element, inside))
      panels.push(Panel { camera: context.transform, pieces })
    } else if styles.piece(child, Context {}) is some(piece) {
      others.push(piece)
    }
  }

  [outside, cutaway] = panels else panic("a frame has two panels")
  Picture { outside, cutaway, over: others[1..] }
}

pub fn of_kind(pieces: [Piece], kind: Str) -> List<Piece> {
  pieces.filter(piece => piece.kind == kind)
}

pub fn number(text: Str) -> F64 { text.to_float() else panic("{text} isn't a number") }

// The topmost shape that covers a point and can't be seen through, and which piece it's in.
pub data Sight { at: Int, kind: Text, shape: Shape }

pub fn Panel.sight(self, point: Point) -> Sight? {
  for at, piece in reverse @pieces {
    if piece.shapes.last_where(shape => shape.covers(point) and shape.is_solid()) is some(shape) {
      return Sight { at, kind: piece.kind, shape }
    }
  }

  none
}

pub fn Shape.fill(self) -> Str { @paint.get("fill") else "#000" }

// Shading is a gradient that shows what's under it at each of its stops.
fn Shape.is_solid(self) -> Bool {
  stops = @fill().split_text("stop-color").list()[1..]
  is_shading =
    stops.size > 0 and stops.all(stop => stop.contains("opacity=.") or stop.contains("opacity=0"))
  @fill() != "none" and not is_shading and number(@paint.get("fill-opacity") else "1") >= 0.9
}

// Counts how often the outlines wind around the point, as SVG's default fill rule does.
pub fn Shape.covers(self, point: Point) -> Bool {
  if not (@low.x <= point.x <= @high.x and @low.y <= point.y <= @high.y) { return false }
  var winding = 0
  for outline in @outlines {
    for curve in outline { winding += curve.crossings(point) }
    end = outline[outline.size - 1].to
    winding += Curve { from: end, control: end, to: outline[0].from }.crossings(point)
  }

  winding != 0
}

// How many more times it goes down than up, on the right of the point. It's halved until that's
// plain from its ends.
fn Curve.crossings(self, point: Point, halvings: Int = 30) -> Int {
  corners = [@from, @control, @to]
  if corners.all(corner => corner.y <= point.y) or corners.all(corner => corner.y > point.y) {
    return 0
  }

  if corners.all(corner => corner.x <= point.x) { return 0 }
  if corners.all(corner => corner.x > point.x) or halvings == 0 {
    return (if @to.y > point.y { 1 } else { 0 }) - (if @from.y > point.y { 1 } else { 0 })
  }

  (first, second) = (halfway(@from, @control), halfway(@control, @to))
  middle = @middle()
  Curve { from: @from, control: first, to: middle }.crossings(point, halvings - 1)
    + Curve { from: middle, control: second, to: @to }.crossings(point, halvings - 1)
}

pub fn Curve.middle(self) -> Point { halfway(halfway(@from, @control), halfway(@control, @to)) }

pub fn Curve.at(self, share: F64) -> Point {
  (from, control, to) = ((1.0 - share).powi(2), 2.0 * share * (1.0 - share), share.powi(2))
  Point {
    x: from * @from.x + control * @control.x + to * @to.x,
    y: from * @from.y + control * @control.y + to * @to.y,
  }
}

fn halfway(a: Point, b: Point) -> Point { Point { x: (a.x + b.x) / 2.0, y: (a.y + b.y) / 2.0 } }

pub fn parse_elements(source: Str) -> Element {
  var open: List<Element> = [Element { tag: Tag { name: "file" } }]
  for token in html.tokens(source) {
    match token {
      :start(tag) if tag.is_self_closing => open[open.size - 1].children.push(Element { tag })
      :start(tag) => open.push(Element { tag })
      :text(text) => open[open.size - 1].text.add(text)
      :end(name) => {
        closed = open.pop() else panic("an element is open")
        expect closed.tag.name == name
        open[open.size - 1].children.push(closed)
      }
      :comment(_) => {}
    }
  }

  expect open.size == 1 and open[0].children.size == 1
  open[0].children[0]
}

// A style or a gradient applies to the whole frame, wherever it's written.
fn Styles.collect(edit self, element: Element) {
  if element.tag.name == "style" {
    for rule in element.text.split('}') {
      if rule.is_blank() { continue }
      (selector, some(declarations)) = rule.trim().cut('{') else panic("{rule} isn't a rule")
      class = selector.strip_prefix(".")
      expect selector.trim() == "text"
        or class is some(name) and name.trim().bytes.all(b => b.is_letter())
      @rules.push((selector.trim(), declarations))
    }
  } else if element.tag.name.ends_with("gradient") {
    name = "url(#{element.tag.get("id") else panic("a gradient has a name")})"
    expect not @gradients.has(name)
    attributes = element.tag.attributes + element.children.flat_map(stop => stop.tag.attributes)
    @gradients[name] = attributes.map(((key, value)) => "{key}={value}").join(" ")
  } else {
    for child in element.children { @collect(child) }
  }
}

// A rule overrides an attribute, which overrides what's inherited.
fn Styles.enter(self, tag: Tag, outer: Context) -> Context {
  var paint = copy outer.paint
  for (name, value) in tag.attributes {
    if not geometry.words().has(name) { @set(edit paint, name, value) }
  }

  for wanted in [tag.name, ".{tag.get("class") else ""}"] {
    for (selector, declarations) in @rules {
      if selector != wanted { continue }
      for declaration in declarations.split(';') {
        (name, some(value)) = declaration.cut(':') else panic("{declaration} has no value")
        @set(edit paint, name.trim(), value.trim())
      }
    }
  }

  transform = outer.transform.then(tag.get("transform") else "")
  Context { class: tag.get("class") else outer.class, paint, transform }
}

fn Styles.set(self, edit paint: Map<Text, Text>, name: Str, value: Str) {
  if not properties.words().has(name) { panic("the tests can't tell what {name} looks like") }
  paint[name] = if value.starts_with("url") {
    @gradients.get(value) else panic("{value} isn't defined")
  } else {
    value
  }
}

fn Styles.piece(self, element: Element, context: Context) -> Piece? {
  shapes = @shapes(element, context)
  Piece { kind: (try shapes.first()).class, shapes }
}

fn Styles.shapes(self, element: Element, outer: Context) -> List<Shape> {
  tag = element.tag
  if tag.name is "title" | "style" | "lineargradient" | "radialgradient" { return [] }
  context = @enter(tag, outer)
  if tag.name == "g" {
    return element.children.flat_map(child => @shapes(child, context))
  }

  var transform = context.transform
  if tag.name == "text" {
    // An offset in ems only moves a label within its own height.
    y = if (tag.get("y") else "").ends_with("em") { 0.0 } else { measure(tag, "y") }
    transform.origin = transform.apply(Point { x: measure(tag, "x"), y })
  }

  outlines = parse_path(path_of(tag), transform)
  text = element.text + element.children.map(span => span.text).join("")
  points = outlines.join([]).flat_map(curve => [curve.from, curve.control, curve.to])
  (low, high) = bounds(points) else (transform.origin, transform.origin)
  [Shape { class: context.class, paint: context.paint, transform, outlines, text, low, high }]
}

pub fn bounds(points: [Point]) -> (Point, Point)? {
  (xs, ys) = (points.map(point => point.x), points.map(point => point.y))
  (Point { x: try xs.min(), y: try ys.min() }, Point { x: try xs.max(), y: try ys.max() })
}

fn measure(tag: Tag, name: Str) -> F64 { number(tag.get(name) else "0") }

fn path_of(tag: Tag) -> Text {
  match tag.name {
    "text" => ""
    "path" => tag.get("d") else panic("a path has data")
    "rect" => {
      (width, height) = (measure(tag, "width"), measure(tag, "height"))
      "M{measure(tag, "x")} {measure(tag, "y")}h{width}v{height}h{-width}Z"
    }
    "circle" | "ellipse" => {
      (wide, high) = if tag.name == "circle" { ("r", "r") } else { ("rx", "ry") }
      "M"
        + List
          .filled_by(16, step => {
            angle = tau * F64(step) / 16.0
            x = measure(tag, "cx") + measure(tag, wide) * angle.cos()
            y = measure(tag, "cy") + measure(tag, high) * angle.sin()
            "{x} {y}"
          })
          .join("L")
    }
    else => panic("the tests can't tell what a {tag.name} looks like")
  }
}

fn parse_path(path: Str, transform: Transform) -> List<List<Curve>> {
  var outlines = List<List<Curve>>(), pen = Point { x: 0.0, y: 0.0 }, start = pen, at = 0
  while at < path.size {
    end = path.bytes[at + 1..].find_where(b => b.is_letter()).map(size => at + 1 + size)
      else path.size
    (to, control) = match (path[at], path[at + 1..end].words().map(word => number(word))) {
      ('M' | 'L', [x, y]) => (Point { x, y }, pen)
      ('Q', [a, b, x, y]) => (Point { x, y }, Point { x: a, y: b })
      ('H', [x]) => (Point { ..pen, x }, pen)
      ('V', [y]) => (Point { ..pen, y }, pen)
      ('h', [step]) => (Point { ..pen, x: pen.x + step }, pen)
      ('v', [step]) => (Point { ..pen, y: pen.y + step }, pen)
      ('Z', []) => (start, pen)
      else => panic("the tests can't follow {path[at..end]}")
    }

    if path[at] == 'M' {
      outlines.push([])
      start = to
    } else {
      outlines[outlines.size - 1].push(Curve {
        from: transform.apply(pen),
        control: transform.apply(control),
        to: transform.apply(to),
      })
    }

    pen = to
    at = end
  }

  outlines
}

pub fn Transform.apply(self, point: Point) -> Point {
  Point {
    x: @origin.x + point.x * @x_axis.x + point.y * @y_axis.x,
    y: @origin.y + point.x * @x_axis.y + point.y * @y_axis.y,
  }
}

// Adds the steps of a `transform` attribute.
fn Transform.then(self, steps: Str) -> Transform {
  (step, some(rest)) = steps.trim().cut(')') else return self
  (name, some(arguments)) = step.cut('(') else panic("{step} has no arguments")
  linear = Transform { x_axis: @x_axis, y_axis: @y_axis }
  next = match (name, arguments.words().map(word => number(word))) {
    ("translate", [x]) => Transform { ..self, origin: @apply(Point { x, y: 0.0 }) }
    ("translate", [x, y]) => Transform { ..self, origin: @apply(Point { x, y }) }
    ("scale", [by]) => Transform {
      x_axis: linear.apply(Point { x: by, y: 0.0 }),
      y_axis: linear.apply(Point { x: 0.0, y: by }),
      origin: @origin,
    }
    ("rotate", [degrees]) => {
      (cos, sin) = (degrees.to_radians().cos(), degrees.to_radians().sin())
      Transform {
        x_axis: linear.apply(Point { x: cos, y: sin }),
        y_axis: linear.apply(Point { x: -sin, y: cos }),
        origin: @origin,
      }
    }
    ("rotate", [degrees, x, y]) =>
      @then("translate({x} {y}) rotate({degrees}) translate({-x} {-y})")
    else => panic("the tests can't follow {step}")
  }

  next.then(rest)
}

test "a shape is placed by its groups, and painted by its rules and gradients" {
  picture = read("""
    <svg xmlns="http://www.w3.org/2000/svg" viewBox="0 0 1600 1000">
    <rect width="1600" height="1000"/>
    <g transform="scale(2)"><g transform="translate(5 1) scale(3)" stroke="#111" fill="#222">
    <path class="tile" d="M1 1h1" fill="#333"/></g></g>
    <g transform="scale(2)"><radialGradient id="glow"><stop stop-color="#abc"/></radialGradient></g>
    <style>.tile \{ fill: url(#glow) }</style>
    </svg>
    """)
  tile = picture.outside.pieces[0].shapes[0]
  expect tile.outlines[0].map(curve => (curve.from.text(), curve.to.text())) == [("8 4", "11 4")]
  expect tile.paint.get("stroke") == "#111" and (tile.paint.get("fill") else "").contains("#abc")
}

test "what's seen at a point is the topmost solid shape there" {
  panel = read("""
    <svg xmlns="http://www.w3.org/2000/svg" viewBox="0 0 1600 1000">
    <rect width="1600" height="1000"/>
    <g transform="scale(2)"><rect class="floor" width="10" height="10"/>
    <path class="arch" d="M0 0Q5 10 10 0"/><rect class="glass" width="10" height="10" fill-opacity=".5"/></g>
    <g transform="scale(2)"></g>
    </svg>
    """).outside
  expect [4.99, 5.01, 10.01].map(y => panel.sight(Point { x: 5.0, y })?.kind else "sea")
    == ["arch", "floor", "sea"]
}
