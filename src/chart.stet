// The load against the weight limit, week by week. Both are percentages of the weight of the water
// that the animal displaces, so that a hatchling and an adult fit on one scale.
import markup
import ./cutaway { chamber_color }
import ./shell { Shell, Weighing }
import ./svg { Point }

const left = 80.0
const width = 1170.0
const bottom = 950.0
const height = 130.0

// Only a tag can take the load above this.
const usual_top = 13

pub fn draw(shell: Shell, adult: Shell) -> Html {
  week_width = width / F64(adult.rings.size)
  top = top_percent(adult.weighings)
  var load = "M{left} {bottom}", limit = "", walls = List<Html>()
  for week, weighing in shell.weighings {
    x = left + week_width * F64(week + 1)
    peak = Point { x, y: level(weighing.load, weighing, top) }
    load.add("L{peak.text()}")
    if shell.chambers.any(chamber => chamber.closed == shell.rings[week].date) {
      load.add("V{bottom}")
      walls.push("<circle class='closing' cx='{svg.number(x)}' cy='{svg.number(peak.y)}' r='3.5'/>")
    }

    y = svg.number(level(weighing.limit, weighing, top))
    limit.add(if week == 0 { "M{left} {y}" } else { "V{y}" })
    limit.add("H{svg.number(x)}")
  }

  """
    <text class="heading" x="40" y="802">WEIGHT AGAINST BUOYANCY</text>
    <text class="note" x="1250" y="802" text-anchor="end"><tspan fill="#ffd27a">— weight that the chambers don't lift, as a share of the animal's volume</tspan><tspan dx="20" fill="#ff7d6e">— limit</tspan><tspan dx="20" fill="#fff">● new wall</tspan></text>
    {seasons(adult, week_width)}{percents(top)}{years(adult, week_width)}
    <path class="limit" d="{limit}"/>
    <path class="load" d="{load}"/>
    {walls}
    """
}

// One scale holds a whole life's loads.
fn top_percent(weighings: [Weighing]) -> Int {
  claim every weighing in weighings { 100 * weighing.load <= result * weighing.animal }
  claim (result == 13)
    == every weighing in weighings { 100 * weighing.load <= 13 * weighing.animal }

  var top = usual_top
  for weighing in weighings {
    percent = (100 * weighing.load).ceil_div(weighing.animal)
    if percent > top { top = percent.round_up(5) }
  }

  top
}

fn level(weight: Int, weighing: Weighing, top: Int) -> F64 {
  height_of(100.0 * F64(weight) / F64(weighing.animal), top)
}

fn height_of(percent: F64, top: Int) -> F64 { bottom - height * percent / F64(top) }

// The whole calendar is shown from the first frame, so that viewers can see a lean season coming.
fn seasons(adult: Shell, week_width: F64) -> List<Html> {
  var stripes = List<Html>(), x = left
  for rings in adult.rings.chunks_by(ring => ring.season) {
    length = week_width * F64(rings.size)
    outline = "M{svg.number(x)} {bottom}v{-height}h{svg.number(length)}v{height}"
    stripes.push("<path class='season' d='{outline}' fill='{chamber_color(rings[0].season)}'/>")
    x += length
  }

  stripes
}

fn percents(top: Int) -> List<Html> {
  var labels = List<Html>()
  for percent in 0..=top by 5 {
    y = svg.number(height_of(F64(percent), top) + 4.0)
    labels.push("<text class='small' x='72' y='{y}' text-anchor='end'>{percent}%</text>")
  }

  labels
}

fn years(adult: Shell, week_width: F64) -> List<Html> {
  var labels = List<Html>()
  for week in 1..adult.rings.size {
    year = adult.rings[week].date.year
    if year == adult.rings[week - 1].date.year { continue }
    x = svg.number(left + week_width * F64(week))
    labels.push("<path class='ruler' d='M{x} 950v6'/>")
    labels.push("<text class='small' x='{x}' y='972' text-anchor='middle'>{year}</text>")
  }

  labels
}

test "the scale only grows for a load that's above its top" {
  (load, top) = each((0, 13), (1300, 13), (1301, 15), (1500, 15), (1501, 20))
  loads = [1100, load, 700]
  expect top_percent(loads.map(each_load => Weighing { load: each_load, limit: 0, animal: 10_000 }))
    == top
}
