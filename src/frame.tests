import time { Date }
import ./coil { Tightness }
import ./lesson { Chambers }
import ./life { Life }
import ./picture { Panel, Picture, Shape, of_kind }
import ./samples { Sample, Stage }
import ./tag { Tag }

// These follow the animal or the camera. Anything else in a panel counts as shell.
const moving = ["tentacle", "body", "label"]

// These run the whole length of the shell, so they grow, but keep their color.
const stretching = ["backing", "lining"]

fn expect_kept(earlier: Panel, later: Panel) {
  for kind in Set.of(earlier.pieces.map(piece => piece.kind)) {
    (before, after) = (of_kind(earlier.pieces, kind), of_kind(later.pieces, kind))
    if stretching.has(kind) {
      expect after.size == 1 and after[0].shapes[0].paint == before[0].shapes[0].paint
    } else if not moving.has(kind) {
      for at, piece in before { expect after[at] == piece }
    }
  }
}

test "old shell keeps its shape and its paint, with every style and gradient applied" {
  stages = each(Sample.all).stages()
  for at in 1..stages.size {
    expect_kept(stages[at - 1].picture.outside, stages[at].picture.outside)
    expect_kept(stages[at - 1].picture.cutaway, stages[at].picture.cutaway)
  }
}

test "a wall's week has one date, ring and camera, and no new chamber until it's sealed" {
  number = each(2, 30)
  frames = each(Sample.all).wall_week(number).map(stage => stage.picture)
  sealed = frames[4]
  for at, frame in frames {
    expect frame.outside.camera == sealed.outside.camera
    expect frame.cutaway.camera == sealed.cutaway.camera
    expect of_kind(frame.outside.pieces, "ring") == of_kind(sealed.outside.pieces, "ring")
    titles = of_kind(frame.over, "title")
    expect titles[1] == of_kind(sealed.over, "title")[1]

    count = if at < 4 { number - 1 } else { number }
    expect titles[2].shapes[0].text.trim_suffix("s") == "{count} chamber"
    for kind in ["chamber", "wall", "entry"] {
      expect of_kind(frame.cutaway.pieces + frame.over, kind).size == count
    }

    labels = of_kind(frame.cutaway.pieces, "label")
    expect labels.all(label => picture.number(label.shapes[0].text) <= F64(count))
    expect_newest_dated(frame)
    if at < 4 { expect frame.over == frames[0].over }
  }
}

test "the camera never turns, flips or stretches the shell" {
  for stage in each(Sample.all).stages() {
    for camera in [stage.picture.outside.camera, stage.picture.cutaway.camera] {
      expect camera.x_axis.y == 0.0 and camera.y_axis.x == 0.0
      expect camera.x_axis.x == camera.y_axis.y and camera.x_axis.x > 0.0
    }
  }
}

// Outlines are left out of what a test sees, which is only fair while they're hairlines.
test "no outline in a panel is wide enough to hide anything" {
  for stage in each(Sample.all).stages() {
    for piece in stage.picture.outside.pieces + stage.picture.cutaway.pieces {
      expect piece.shapes.all(
        shape => picture.number(shape.paint.get("stroke-width") else "1") <= 3.0
      )
    }
  }
}

// The corners of the room that a panel's drawing takes in the frame.
fn extent(panel: Panel) -> (Point, Point) {
  curves = panel.pieces.flat_map(piece => piece.shapes.flat_map(shape => shape.outlines.join([])))
  points =
    curves.flat_map(curve => [curve.to, curve.middle()]).map(point => panel.camera.apply(point))
  picture.bounds(points) else panic("even a hatchling is drawn")
}

test "the two panels are in view, side by side, and only a callout is drawn over them" {
  for stage in each(Sample.all).stages() {
    (left, right) = (extent(stage.picture.outside), extent(stage.picture.cutaway))
    expect 0.0 < left.0.x and left.1.x < right.0.x and right.1.x < 1600.0
    for (low, high) in [left, right] {
      expect 0.0 < low.y and high.y < 1000.0 and low.distance(high) > 100.0
      for piece in stage.picture.over.filter(piece => piece.kind != "callout") {
        for shape in piece.shapes.filter(shape => shape.outlines.any(outline => outline.size > 0)) {
          expect shape.high.x < low.x
            or shape.low.x > high.x
            or shape.high.y < low.y
            or shape.low.y > high.y
        }
      }
    }
  }
}

fn font_size(words: Shape) -> F64 {
  size = words.paint.get("font-size") else words.paint.get("font") else panic("text has a size")
  picture.number(size.cut_text("px").0)
}

// The corners of the room that a line of text may take. Its letters average under 0.6 em, or 1 em
// in a heading's spaced capitals.
fn room_for(words: Shape) -> (Point, Point) {
  (size, at) = (font_size(words), words.transform.origin)
  width = F64(words.text.char_count()) * size * if words.class == "heading" { 1.0 } else { 0.6 }
  left = at.x
    - width * match words.paint.get("text-anchor") else "start" {
      "end" => 1.0
      "middle" => 0.5
      else => 0.0
    }

  (Point { x: left, y: at.y - size }, Point { x: left + width, y: at.y + size / 4.0 })
}

fn are_apart(a: (Point, Point), b: (Point, Point)) -> Bool {
  a.1.x < b.0.x or b.1.x < a.0.x or a.1.y < b.0.y or b.1.y < a.0.y
}

// This looks only at the picture: the newest chamber is the last one drawn, and the last one
// listed.
fn expect_newest_dated(frame: Picture) {
  [_, number, date] = (of_kind(frame.over, "entry").last() else panic("there's a chamber")).shapes
    else panic("an entry has three parts")
  room = (of_kind(frame.cutaway.pieces, "chamber").last() else panic("there's a chamber")).shapes[0]
  labels = of_kind(frame.cutaway.pieces, "label")
  inside = labels.filter(label => label.shapes.any(line => line.text == date.text))
  beside = of_kind(frame.over, "callout")
  expect inside.size + beside.size == 1
  if inside is [label] {
    expect label.shapes.map(line => line.text) == [number.text, date.text]
    (place, size) = (label.shapes[0].transform, font_size(label.shapes[0]))
    for (x, y) in [(-2.56, 0.95), (0.0, 0.95), (2.56, 0.95), (0.0, -0.9)] {
      expect frame.cutaway.sight(place.apply(Point { x: x * size, y: y * size }))?.shape == room
    }

    return
  }

  [edge, line, dot, words] = beside[0].shapes else panic("a callout has four parts")
  expect words.text == "chamber {number.text} · closed {date.text}"
  expect font_size(words) >= font_size(date) and words.fill() == date.fill()

  // The words are in the frame, on the cutaway's side, and clear of everything else.
  (low, high) = room_for(words)
  expect extent(frame.outside).1.x < low.x and high.x < 1600.0 and 0.0 < low.y and high.y < 1000.0
  expect are_apart((low, high), extent(frame.cutaway))
  for shape in frame.over.flat_map(piece => piece.shapes) {
    if beside[0].shapes.has(shape) { continue }
    taken = if shape.text.is_empty() { (shape.low, shape.high) } else { room_for(shape) }
    expect are_apart((low, high), taken)
  }

  // The line runs from just under them to a dot in the chamber.
  [[path]] = line.outlines else panic("the line has one stretch")
  expect low.x < path.from.x < high.x and high.y <= path.from.y < high.y + 5.0
  expect path.from.y < path.to.y and dot.covers(path.to) and dot.low.distance(dot.high) < 8.0
  expect 1.0 <= picture.number(line.paint.get("stroke-width") else "1") <= 2.0
  expect line.paint.get("stroke") == words.fill() and dot.fill() == "#0b2b3d"
  expect edge.outlines == line.outlines and edge.paint.get("stroke") == dot.fill()
  expect edge.paint.get("stroke-width") == "3"
  camera = frame.cutaway.camera
  for point in [path.to] + dot.outlines[0].map(curve => curve.to) {
    spot = Point {
      x: (point.x - camera.origin.x) / camera.x_axis.x,
      y: (point.y - camera.origin.y) / camera.y_axis.y,
    }

    expect frame.cutaway.sight(spot)?.shape == room
  }
}

test "the cutaway gives the newest chamber's number and date once, as the list does" {
  for stage in each(Sample.all).stages() { expect_newest_dated(stage.picture) }
}

// The widening is in hundredths, so that drawn values spread over its range.
type Hundredths = Int where 120 <= it <= 1000
type SeasonWeeks = Int where 1 <= it <= 60
type Week = Int where 0 <= it <= 600

test "the newest chamber is dated for any coil, calendar and age" (
  widening: Hundredths,
  tightness: Tightness,
  lean: SeasonWeeks,
  rich: SeasonWeeks,
  week: Week,
) {
  set_time_limit(120s)
  coil = Coil { widening: F64(widening) / 100.0, tightness }
  life = samples.life_of(coil, "lean:{lean}w,rich:{rich}w")
  expect_newest_dated(Stage.at(coil, life, week).picture)
}

// The same, but by each letter's width in ems, rounded up from Helvetica's and Georgia's.
fn tight_room_for(words: Shape) -> (Point, Point) {
  if words.class == "heading" { return room_for(words) }
  ems = words.text.char_list().sum(letter => match letter {
    'i' | 'l' | 'j' | ' ' | '.' | ',' | ':' | 't' | 'f' => 0.3
    'r' | '-' | '·' => 0.42
    '0'..='9' => 0.62
    'A'..='Z' | 'w' => 0.78
    'm' | '%' | '—' | '●' => 1.0
    else => 0.57
  })

  (low, high) = room_for(words)
  (x, share) = (words.transform.origin.x, ems / (0.6 * F64(words.text.char_count())))
  (Point { ..low, x: x + (low.x - x) * share }, Point { ..high, x: x + (high.x - x) * share })
}

// The words are in the frame, and clear of all else.
fn expect_clear(frame: Picture, words: Shape) {
  room = tight_room_for(words)
  expect 0.0 < room.0.x and room.1.x < 1600.0 and 0.0 < room.0.y and room.1.y < 1000.0
  expect are_apart(room, extent(frame.outside)) and are_apart(room, extent(frame.cutaway))
  for other in frame.over.flat_map(piece => piece.shapes) {
    if other == words { continue }
    taken = if other.text.is_empty() { (other.low, other.high) } else { tight_room_for(other) }
    expect are_apart(room, taken)
  }
}

fn expect_lesson_words(frame: Picture, line: Line) {
  [words] = of_kind(frame.over, "lesson") else panic("a lesson's words are given once")
  expect words.shapes.map(shape => shape.text) == [line.caption, "load {line.load}% of the limit"]
  date = of_kind(frame.over, "entry")[0].shapes[2]
  for shape in words.shapes {
    expect font_size(shape) >= 1.5 * font_size(date)
    expect shape.fill() is "#fff" | "#ffd27a" | "#ff7d6e"
    expect_clear(frame, shape)
  }
}

test "a lesson's caption and load are large, in the frame, and clear of all else" {
  // The first widening makes the longest heading.
  (coil, number) = each(
    (Coil { widening: 1.2000000000000002, tightness: 100 }, 2),
    (Coil { widening: 3.0, tightness: 70 }, 33),
    (Coil { widening: 3.0, tightness: 70 }, 36),
    (Coil { widening: 1.2, tightness: 0 }, 38),
    (Coil { widening: 10.0, tightness: 0 }, 38),
  )
  life = samples.life_of(coil, "rich:8m,lean:4m")
  adult = life.adult()
  var steps = Set<Text>()
  lesson.each_scene(life, Chambers { first: number, last: number }, scene => {
    if steps.has(scene.step.name) { return }
    steps.add(scene.step.name)
    expect_lesson_words(picture.read(draw_scene(scene, adult, coil).xml()), scene.line())
  })

  expect steps.size == 4
}

fn expect_tag_words(frame: Picture, grams: Str) {
  [words] = of_kind(frame.over, "tag").flat_map(piece => piece.shapes)
    else panic("a tag's words are given once")
  expect words.text == "carrying a {grams} g tag" and words.fill() == "#fff"
  expect font_size(words) >= font_size(of_kind(frame.over, "entry")[0].shapes[2])
  expect_clear(frame, words)
}

test "a lesson's frames say that the tag is carried from its week on, clear of all else" {
  // The first widening makes the longest heading, and this weight the longest words.
  coil = Coil { widening: each(1.2000000000000002, 3.0, 10.0), tightness: 100 }
  tag = Tag { date: Date { year: 2028, month: 8, day: 1 }, weight: 12_345_000 }
  life = Life { ..samples.life_of(coil, "rich:8m,lean:4m"), tag }
  adult = life.adult()
  number = adult.chambers.count(chamber => chamber.closed < tag.date) + 1
  var tagged = 0
  lesson.each_scene(life, Chambers { first: number, last: number }, scene => {
    drawing = draw_scene(scene, adult, coil).xml()
    if scene.shell.today < tag.date {
      expect not drawing.contains("carrying")
    } else {
      frame = picture.read(drawing)
      expect_tag_words(frame, "12.345")
      expect_lesson_words(frame, scene.line())
      tagged += 1
    }
  })

  expect tagged == 5
}

test "a tag's words are clear of any coil, and its newest chamber is dated" (
  widening: Hundredths,
  tightness: Tightness,
  seasons: samples.Seasons,
  drawn: samples.DrawnTag,
) {
  set_time_limit(120s)
  coil = Coil { widening: F64(widening) / 100.0, tightness }
  plain = samples.life_of(coil, samples.calendar_of(seasons))
  carried = drawn.on(plain)
  life = Life { ..plain, tag: carried }
  week = life.adult().rings.count(ring => ring.date < carried.date) + 1
  frame = Stage.at(coil, life, week).picture
  expect_tag_words(frame, tag.grams(carried.weight))
  expect_newest_dated(frame)
}

// The one line of text that contains these words.
fn caption(frame: Picture, words: Str) -> Text {
  lines = frame.over.flat_map(piece => piece.shapes).filter(shape => shape.text.contains(words))
  expect lines.size == 1
  lines[0].text
}

test "the heading gives the coil, and the frame's own date, season and rings" {
  for stage in each(Sample.all).stages() {
    (coil, shell) = (stage.coil, stage.shell)
    expect caption(stage.picture, "wider")
      == "{coil.widening} times wider each turn · tightness {coil.tightness}"
    expect caption(stage.picture, "season ·").trim_suffix("s")
      == "{shell.season.name} season · {shell.rings.size.with_commas()} ring"
    titles = of_kind(stage.picture.over, "title").map(title => title.shapes[0].text)
    expect titles[1] == "{shell.today}"
  }
}

test "the readout gives the animal, its living space, its weight and its lift" {
  for stage in each(Sample.all).stages() {
    shell = stage.shell
    lift = shell.chambers.sum(chamber => chamber.end - chamber.start)
    tube = 21_000 + shell.rings.sum(ring => ring.end - ring.start)
    weight = 21 * shell.heaviness
      + shell.rings.sum(ring => ring.weight)
      + shell.chambers.sum(chamber => chamber.wall_weight)
      + shell.animal / 20
      + shell.tag_weight
    expected = [
      ("animal", Int(shell.animal), "ml"),
      ("living space", tube - lift, "ml"),
      ("weight in water", weight, "g"),
      ("lift", lift, "g"),
    ]
    parts = caption(stage.picture, "living space").split_text(" · ").list()
    expect parts.size == 4
    var shown = List<F64>()
    for at, (name, amount, unit) in expected {
      digits = parts[at].trim_prefix("{name} ").trim_suffix(" {unit}")
      shown.push(picture.number(digits))
      places = (digits.cut('.').1 else "").size
      expect shown[at].is_near(F64(amount) / 1e6, 0.501 / 10.0.powi(places))
      expect (shown[at] * 1e6 / F64(amount)).is_near(1.0, 0.01)
    }

    expect shown[0] <= shown[1]
  }
}

test "the ruler is to the scale of both panels" {
  for stage in each(Sample.all).stages() {
    ruler = of_kind(stage.picture.over, "ruler")[0].shapes[0]
    millimeters = picture.number(caption(stage.picture, " mm").trim_suffix(" mm"))
    for panel in [stage.picture.outside, stage.picture.cutaway] {
      expect (ruler.high.x - ruler.low.x).is_near(millimeters * panel.camera.x_axis.x, 0.06)
    }
  }
}

test "each panel is under its own heading" {
  frame = Sample.usual.stages()[0].picture
  [outside, cutaway, ..] =
    of_kind(frame.over, "heading").map(piece => piece.shapes[0]) else panic("there are two")
  expect outside.text == "OUTSIDE" and outside.low.x < extent(frame.outside).0.x
  expect cutaway.text == "CUTAWAY"
    and extent(frame.outside).1.x < cutaway.low.x < extent(frame.cutaway).0.x
}

test "all text and lines have a color" {
  stage = Sample.usual.stages().last() else panic("there's an adult")
  for shape in stage.picture.over.flat_map(piece => piece.shapes) {
    color = if shape.fill() == "none" { shape.paint.get("stroke") } else { shape.paint.get("fill") }
    expect (color else "none").starts_with("#")
  }
}
