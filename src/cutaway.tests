import ./picture { Shape, of_kind }
import ./samples { Sample, Stage, Whorl, end_of, place_between, start_of }
import ./svg { Point }

fn whorl_of(stage: Stage) -> Whorl { Whorl { coil: stage.coil, inner: stage.coil.floor() } }

// The first shape of each piece of a kind.
fn drawn(stage: Stage, kind: Str) -> List<Shape> {
  of_kind(stage.picture.cutaway.pieces, kind).map(piece => piece.shapes[0])
}

fn seen(stage: Stage, point: Point) -> Shape {
  (stage.picture.cutaway.sight(point) else panic("that's sea")).shape
}

// The place at which a point on the whorl's outer edge is, by the volume behind it.
fn place_of(stage: Stage, point: Point) -> F64 {
  (point.x.hypot(point.y) / stage.coil.radius(1.0)).powi(3)
}

test "each chamber is drawn where the model has it, and can be seen in its season's color" {
  for stage in each(Sample.all).stages() {
    (whorl, rooms) = (whorl_of(stage), drawn(stage, "chamber"))
    expect rooms.size == stage.shell.chambers.size
    for at, chamber in stage.shell.chambers {
      [outline] = rooms[at].outlines else panic("a chamber has one outline")
      expect whorl.is_side_at(start_of(outline), chamber.start, wall_bow)
      expect whorl.is_side_at(end_of(outline), chamber.end, wall_bow)
      expect rooms[at].fill() == if chamber.season == :rich { "#a9e2e4" } else { "#b9b0dd" }
      for along in [0.02, 0.4, 0.8] {
        for across in [0.1, 0.5, 0.92] {
          place = place_between(chamber.start, chamber.end, along)
          expect seen(stage, whorl.spot(place, across, wall_bow)) == rooms[at]
        }
      }
    }
  }
}

// These are see-through, so `seen` looks past them.
test "a chamber's shading and its thin siphuncle lie on top of its gas" {
  for stage in each(Sample.all).stages() {
    whorl = whorl_of(stage)
    for at, room in of_kind(stage.picture.cutaway.pieces, "chamber") {
      chamber = stage.shell.chambers[at]
      [gas, .., thread] = room.shapes else panic("a chamber has gas and a siphuncle")
      expect room.shapes.size == if at == 0 { 2 } else { 3 }
      if at > 0 {
        expect room.shapes[1].outlines == gas.outlines and room.shapes[1].fill().contains("hollow")
      }

      expect thread.class == "siphuncle"
      expect whorl.is_side_at(start_of(thread.outlines[0]), chamber.start, wall_bow, 0.86, 0.875)
      expect whorl.is_side_at(end_of(thread.outlines[0]), chamber.end, wall_bow, 0.86, 0.875)
    }
  }
}

test "each wall can be seen at the end of its own chamber, and covers no other" {
  for stage in each(Sample.all).stages() {
    (whorl, walls) = (whorl_of(stage), drawn(stage, "wall"))
    expect walls.size == stage.shell.chambers.size
    for at, chamber in stage.shell.chambers {
      [outline] = walls[at].outlines else panic("a wall has one outline")
      (back, front) = (start_of(outline), end_of(outline))
      expect whorl.is_side_at(front, chamber.end, wall_bow)
      expect place_between(chamber.start, chamber.end, 0.8)
        < place_of(stage, back.high)
        < F64(chamber.end)
      middle = Point {
        x: (back.middle.x + front.middle.x) / 2.0,
        y: (back.middle.y + front.middle.y) / 2.0,
      }

      expect seen(stage, middle) == walls[at] and walls[at].fill() == "#fffaf0"
    }
  }
}

test "the animal lies against the last wall unless it's moving, takes its volume, and can be seen" {
  for stage in each(Sample.all).stages() {
    (whorl, shell) = (whorl_of(stage), stage.shell)
    [body] = drawn(stage, "body") else panic("there's one animal")
    if shell.load() <= shell.limit() { expect shell.gap == 0 }
    back = shell.sealed + shell.gap
    front = back + shell.animal
    expect whorl.is_side_at(start_of(body.outlines[0]), back, wall_bow)
    expect whorl.is_side_at(end_of(body.outlines[0]), front, outside.lip_bow)
    for along in [0.02, 0.5, 0.98] {
      bow = svg.between(wall_bow, outside.lip_bow, along)
      expect seen(stage, whorl.spot(place_between(back, front, along), 0.5, bow)) == body
    }
  }
}

test "the animal moves by thirds to its new wall's place, and leaves living space behind it" {
  stages = each(Sample.all).wall_week(each(2, 30))
  sealed = stages[4]
  (whorl, chamber) = (whorl_of(sealed), newest(sealed.shell))
  for thirds, stage in stages[..4] {
    back = chamber.start + (chamber.end - chamber.start) * thirds / 3
    front = back + sealed.shell.animal
    body = drawn(stage, "body")[0].outlines[0]
    expect whorl.is_side_at(start_of(body), back, wall_bow)
    expect whorl.is_side_at(end_of(body), front, outside.lip_bow)
    [head] = of_kind(stage.picture.cutaway.pieces, "tentacle") else panic("there's one head")
    expect of_kind(stage.picture.outside.pieces, "tentacle") == [head]
    expect whorl.is_same_spot(front, head.shapes[0].transform.origin, end_of(body).low)
    if thirds == 0 { continue }
    for along in [0.05, 0.5, 0.95] {
      for across in [0.1, 0.5, 0.87] {
        gap = seen(stage, whorl.spot(place_between(chamber.start, back, along), across, wall_bow))
        expect gap.class == "lining" and gap.fill() == "#4d4458"
      }
    }
  }
}

// This looks only at the picture, and not at the model's volumes.
test "no part of the body is drawn behind the last wall or past the rim" {
  for stage in each(Sample.all).stages() {
    wall = drawn(stage, "wall").last() else panic("even a hatchling has a wall")
    edge = drawn(stage, "edge").last() else panic("even a hatchling has a shell")
    sealed = place_of(stage, end_of(wall.outlines[0]).high)
    rim = place_of(stage, end_of(edge.outlines[0]).high)
    for layer in of_kind(stage.picture.cutaway.pieces, "body").flat_map(body => body.shapes) {
      // The layers that shade it stop short of the outer edge, so each is measured at its middle.
      whorl = whorl_of(stage)
      back = place_of(stage, start_of(layer.outlines[0]).middle)
        / place_of(stage, whorl.spot(1.0, 0.5, wall_bow))
      front = place_of(stage, end_of(layer.outlines[0]).middle)
        / place_of(stage, whorl.spot(1.0, 0.5, outside.lip_bow))
      expect 0.999 * sealed < back < front < rim
    }
  }
}

test "the head is on the front of the body, in both panels" {
  for stage in each(Sample.all).stages() {
    [head] = of_kind(stage.picture.cutaway.pieces, "tentacle") else panic("there's one head")
    expect of_kind(stage.picture.outside.pieces, "tentacle") == [head]
    neck = end_of(drawn(stage, "body")[0].outlines[0])
    expect head.shapes.any(shape => shape.covers(neck.middle))
    front = stage.shell.sealed + stage.shell.gap + stage.shell.animal
    ahead = stage.picture.cutaway.sight(whorl_of(stage).spot(F64(front), 0.5, 0.3))
    expect ahead?.kind == "tentacle"
  }
}

test "the cut edge runs from the tip to the rim, with an inner side only in an open coil" {
  for stage in each(Sample.all).stages() {
    (whorl, edges) = (whorl_of(stage), drawn(stage, "edge"))
    sides = [(0.96, 1.0), (0.0, 0.04)].first_items(if stage.coil.tightness < 50 { 2 } else { 1 })
    var stretches = stage.shell.rings.map(ring => (Int(ring.start), Int(ring.end), ring.season))
    stretches.insert(0, (0, hatchling_volume, :rich))
    expect edges.size == stretches.size
    for at, (start, end, season) in stretches {
      expect edges[at].outlines.size == sides.size
      expect edges[at].fill() == if season == :rich { "#fbf0dc" } else { "#d9d3c6" }
      for number, (low, high) in sides {
        expect whorl.is_side_at(start_of(edges[at].outlines[number]), start, 0.0, low, high)
        expect whorl.is_side_at(end_of(edges[at].outlines[number]), end, 0.0, low, high)
        middle = whorl.spot(place_between(start, end, 0.5), (low + high) / 2.0, 0.0)
        expect seen(stage, middle) == edges[at]
      }
    }
  }
}

test "the lining fills the shell as far as the rim" {
  for stage in each(Sample.all).stages() {
    [lining] = drawn(stage, "lining") else panic("there's one lining")
    expect whorl_of(stage).is_side_at(end_of(lining.outlines[0]), stage.shell.rim, outside.lip_bow)
  }
}

test "a label is on top of the chamber that it names, upright, and has its date or none" {
  for stage in each(Sample.all).stages() {
    (panel, rooms) = (stage.picture.cutaway, drawn(stage, "chamber"))
    var labeled = Set<Int>()
    for at, label in panel.pieces {
      if label.kind != "label" { continue }
      place = label.shapes[0].transform
      sight = panel.sight(place.origin) else panic("that's sea")
      number = 1 + (rooms.find(sight.shape) else panic("a label is on a {sight.kind}"))
      expect sight.at < at
        and not labeled.has(number)
        and place.x_axis.x > -0.002 * place.x_axis.y.abs()
      labeled.add(number)
      lines = label.shapes.map(line => line.text).join(" ")
      expect lines == "{number}" or lines == "{number} {stage.shell.chambers[number - 1].closed}"
    }
  }
}

test "a label is large enough to read, and fits in its chamber" {
  for stage in each(Sample.all).stages() {
    panel = stage.picture.cutaway
    for label in of_kind(panel.pieces, "label") {
      (place, paint) = (label.shapes[0].transform, label.shapes[0].paint)
      size = picture.number(paint.get("font-size") else panic("a label has a size"))
      expect size * place.x_axis.x.hypot(place.x_axis.y) * panel.camera.x_axis.x > 7.4
      expect label.shapes.all(line => line.fill() == "#0b2b3d")
        and paint.get("text-anchor") == "middle"

      // The bottom corners of the text, in ems. A digit is 0.56 wide, and a hyphen 0.33.
      (x, y) = if label.shapes.size == 2 {
        (2.56, 0.95)
      } else {
        (0.28 * F64(label.shapes[0].text.size), 0.35)
      }

      room = seen(stage, place.origin)
      for corner in [
        Point { x: -x * size, y: y * size },
        Point { x: x * size, y: y * size },
        Point { x: 0.0, y: -y * size },
      ] {
        expect room.covers(place.apply(corner))
      }
    }
  }
}
