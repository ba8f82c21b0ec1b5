// A tracking tag. It lifts nothing, and only adds to the animal's weight in water.
import time { Date }

// From 0.001 to 100 g.
pub type Micrograms = Int where 1000 <= it <= 100_000_000

type Grams = Decimal(6)

pub data Tag { date: Date, weight: Micrograms }

// Reads "2028-06-01:6.5", for an animal that hatches and is grown on these days.
pub fn Tag.parse(text: Str, hatched: Date, grown: Date) -> Tag? {
  claim if result is some(tag) { hatched < tag.date <= grown }

  (day, weight) = text.cut(':')
  date = try Date.parse(day)
  if hatched < date <= grown { Tag { date, weight: try parse_weight(try weight) } } else { none }
}

// Grams are plain digits, with up to three decimals.
fn parse_weight(text: Str) -> Micrograms? {
  (whole, fraction) = text.cut('.')
  decimals = fraction else "0"
  if whole.is_empty() or not (1 <= decimals.size <= 3) { return none }
  Micrograms.of(try "{whole}{decimals.pad_end(6, '0')}".parse_digits(10))
}

// Writes a tag's weight in grams, with no needless zeros.
pub fn grams(weight: Micrograms) -> Text { Grams.units(weight).text().without_trailing_zeros() }

test grams {
  1000        => "0.001"
  6_500_000   => "6.5"
  10_000_000  => "10"
  12_045_000  => "12.045"
  100_000_000 => "100"
}
