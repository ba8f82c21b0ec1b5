import time { Date }
import ./calendar { Calendar }
import ./life { Life }

test "the chart marks each wall since hatching, and no load goes off the top" {
  text = each("rich:1w", "lean:1w", "rich:8m,lean:4m", "rich:1w,lean:1w")
  calendar = Calendar.parse(text) else panic("that's a calendar")
  hatched = Date { year: 2020, month: 3, day: 1 }
  adult = Life { calendar, hatched, heaviness: each(230, 260) }.adult()
  expect draw(adult, adult).text().count("class='closing'") == adult.chambers.size - 1
  for weighing in adult.weighings {
    expect bottom - height <= level(weighing.load, weighing) <= bottom
  }
}
