const hatched = Date { year: 2020, month: 3, day: 1 }
const grown = Date { year: 2029, month: 2, day: 10 }

test "a weight is read exactly, from 0.001 to 100 g" {
  (text, weight) = each(
    ("0.001", 1000),
    ("2", 2_000_000),
    ("6.5", 6_500_000),
    ("06.500", 6_500_000),
    ("1.005", 1_005_000),
    ("100", 100_000_000),
    ("100.000", 100_000_000),
  )
  expect Tag.parse("2028-06-01:{text}", hatched, grown)
    == Tag { date: Date { year: 2028, month: 6, day: 1 }, weight }
}

test "any other weight isn't" {
  out_of_range = ["0", "0.000", "100.001", "101", "9999999999999", "99999999999999999999"]
  misspelled = [
    "", ".", ".5", "6.", "0.0005", "6.5000", "1.2.3", "6,5", "1e1", "1_0", "6.5g", "nan",
  ]
  decorated = ["+1", "-1", "1.-5", " 1", "1 ", "1:2", "1.é", "٣"]
  for texts in [out_of_range[..], misspelled[..], decorated[..]] {
    for text in texts {
      expect Tag.parse("2028-06-01:{text}", hatched, grown) is none
    }
  }
}

test "a date is after the hatching day, and no later than the last day" {
  for text in ["2020-03-02:1", "2029-02-10:1"] {
    expect Tag.parse(text, hatched, grown) is not none
  }

  for text in [
    "2020-03-01:1", "2029-02-11:1", "2027-02-29:1", "2028-6-1:1", "2028-06-01", ":1", "",
  ] {
    expect Tag.parse(text, hatched, grown) is none
  }
}

type Milligrams = Int where 1 <= it <= 100_000

test "a weight that's written can be read back" (milligrams: Milligrams) {
  expect parse_weight(grams(1000 * milligrams)) == 1000 * milligrams
}
