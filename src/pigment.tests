type Seasons = List<Season> where it.size > 0

test "bands keep coming, run out, and never cross" (seasons: Seasons) {
  var bands = List<Band>()
  for week in 0..400 {
    bands = next_bands(bands, seasons[week % seasons.size], week)
    expect 1 <= bands.size <= 6
    for at in 1..bands.size { expect bands[at - 1].to.high < bands[at].to.low }
  }
}

test "a band gets a third as far in a lean week" {
  spot = Spot { low: 800, high: 900 }
  before = [Band { from: spot, to: spot, taper: 4 }]
  rich = next_bands(before, :rich, 7)[0].to
  lean = next_bands(before, :lean, 7)[0].to
  expect lean.low < 800 and 800 - rich.low == 3 * (800 - lean.low)
  expect (rich.high - rich.low, lean.high - lean.low) == (88, 96)
}
