import ./picture { of_kind }
import ./samples { Sample }

test "the list has each chamber's number, date and color, in a spot of its own in the frame" {
  for stage in each(Sample.all).stages() {
    entries = of_kind(stage.picture.over, "entry")
    expect entries.size == stage.shell.chambers.size
    for at, chamber in stage.shell.chambers {
      [tag, number, date] = entries[at].shapes else panic("an entry has three parts")
      expect number.text == "{at + 1}" and date.text == "{chamber.closed}"
      expect tag.fill() == if chamber.season == :rich { "#a9e2e4" } else { "#b9b0dd" }

      // A date is under 100 pixels wide, and the key to the colors is below 950.
      expect tag.high.x < date.low.x < 1500.0 and 138.0 < tag.low.y and tag.high.y < 950.0
      for earlier in entries[..at] {
        expect earlier.shapes[0].high.y <= tag.low.y or earlier.shapes[2].low.x + 100.0 <= tag.low.x
      }
    }

    count = of_kind(stage.picture.over, "title")[2].shapes[0].text
    expect count.trim_suffix("s") == "{entries.size} chamber"
  }
}

test "the key names each season beside its color" {
  stage = Sample.usual.stages()[0]
  keys = stage.picture.over.last_items(2).map(key => "{key.shapes[0].fill()} {key.shapes[1].text}")
  expect keys == ["#a9e2e4 rich season", "#b9b0dd lean season"]
}
