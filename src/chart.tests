import time { Date }
import ./calendar { Calendar }
import ./life { Life }
import ./picture { Shape, of_kind }
import ./samples { Sample, Stage }

test "the chart marks each wall since hatching, and no load goes off the top" {
  text = each("rich:1w", "lean:1w", "rich:8m,lean:4m", "rich:1w,lean:1w")
  calendar = Calendar.parse(text) else panic("that's a calendar")
  hatched = Date { year: 2020, month: 3, day: 1 }
  adult = Life { calendar, hatched, heaviness: each(230, 260) }.adult()
  expect draw(adult, adult).text().count("class='closing'") == adult.chambers.size - 1
  expect top_percent(adult.weighings) == 13
  for weighing in adult.weighings {
    expect bottom - height <= level(weighing.load, weighing, 13) <= bottom
  }
}

fn drawn(stage: Stage, kind: Str) -> List<Shape> {
  of_kind(stage.picture.over, kind).map(piece => piece.shapes[0])
}

// Where a line is as each week ends, before it goes straight up or down.
fn week_ends(line: Shape) -> List<Point> {
  line.outlines.join([]).filter(curve => curve.to.x > curve.from.x).map(curve => curve.to)
}

// Reads a height off the chart's own scale, whose labels sit 4 pixels below their levels.
fn percent_at(stage: Stage, y: F64) -> F64 {
  labels = drawn(stage, "small")
  [zero, ten] = ["0%", "10%"].map(text => {
    (labels.first_where(label => label.text == text) else panic("the scale has {text}")).low.y - 4.0
  }) else panic("that's two labels")

  10.0 * (y - zero) / (ten - zero)
}

test "the lines give each week's load and limit, on a stripe of its season" {
  sample = each(Sample.all)

  // Heights are rounded to a tenth of a pixel, which stands for more on the tagged animal's scale.
  coarseness = if sample == :tagged { 20.0 / 13.0 } else { 1.0 }
  for stage in sample.stages() {
    (loads, limits) = (week_ends(drawn(stage, "load")[0]), week_ends(drawn(stage, "limit")[0]))
    stripes = drawn(stage, "season")
    expect loads.size == stage.shell.rings.size and limits.size == loads.size
    for week, weighing in stage.shell.weighings {
      (limit, color) = if stage.shell.rings[week].season == :rich {
        (11.0, "#a9e2e4")
      } else {
        (7.0, "#b9b0dd")
      }

      load = 100.0 * F64(weighing.load) / F64(weighing.animal)
      expect percent_at(stage, loads[week].y).is_near(load, 0.006 * coarseness)
      expect percent_at(stage, limits[week].y).is_near(limit, 0.011 * coarseness)
        and limits[week].x == loads[week].x
      during = Point { x: loads[week].x - 0.5, y: 900.0 }
      expect stripes.filter(stripe => stripe.covers(during)).map(stripe => stripe.fill()).join(" ")
        == color
    }
  }
}

test "a tag that takes the load above the chart's top gives the whole life a larger scale" {
  (sample, scale) = each((Sample.usual, "0% 5% 10%"), (Sample.tagged, "0% 5% 10% 15% 20%"))
  stages = sample.stages()
  for stage in stages {
    labels = drawn(stage, "small").filter(label => label.text.ends_with("%"))
    expect labels.map(label => label.text).join(" ") == scale
    expect labels == drawn(stages[0], "small").first_items(labels.size)
    for at, label in labels { expect percent_at(stage, label.low.y - 4.0) == 5.0 * F64(at) }
    stripe = drawn(stage, "season")[0]
    for peak in week_ends(drawn(stage, "load")[0]) {
      expect stripe.low.y <= peak.y <= stripe.high.y
    }
  }
}

// This looks only at the picture. A load that's barely over the limit can be drawn level with it.
test "the load drops to nothing, with a dot, just where it has crossed the limit" {
  for stage in each(Sample.all).stages() {
    line = drawn(stage, "load")[0]
    limits = week_ends(drawn(stage, "limit")[0])
    drops = line.outlines.join([]).filter(curve => curve.to.x == curve.from.x)
    dots = drawn(stage, "closing")
    expect dots.size == drops.size
      and dots.size == of_kind(stage.picture.cutaway.pieces, "wall").size - 1
    for at, drop in drops {
      expect dots[at].covers(drop.from) and percent_at(stage, drop.to.y) == 0.0
    }

    // Before a week's wall is built, the line ends over the limit.
    is_too_heavy = stage.shell.load() > stage.shell.limit()
    for week, peak in week_ends(line) {
      has_wall = drops.any(drop => drop.from == peak)
      if is_too_heavy and week == limits.size - 1 {
        expect not has_wall and peak.y <= limits[week].y
      } else {
        expect if has_wall { peak.y <= limits[week].y } else { peak.y >= limits[week].y }
      }
    }
  }
}

test "the seasons' stripes are behind the lines and dots" {
  stage = Sample.usual.stages().last() else panic("there's an adult")
  var layers = stage.picture.over.map(piece => piece.kind)
  layers.retain(kind => kind is "season" | "limit" | "load" | "closing")
  layers.dedup()
  expect layers == ["season", "limit", "load", "closing"]
}

test "a year is marked where its first week begins" {
  stage = Sample.usual.stages().last() else panic("there's an adult")
  ends = week_ends(drawn(stage, "load")[0])
  years = drawn(stage, "small").filter(label => not label.text.ends_with("%"))
  expect years.map(label => label.text) == List.filled_by(9, at => "{2021 + at}")
  for at, label in years {
    weeks_before = stage.shell.rings.count(ring => ring.date.year < 2021 + at)
    expect label.low.x == ends[weeks_before - 1].x
  }
}
