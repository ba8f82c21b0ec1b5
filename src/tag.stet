// A tracking tag. It lifts nothing, and only adds to the animal's weight in water.
import time { Date }

// From 0.001 to 100 g.
pub type Micrograms = Int where 1000 <= it <= 100_000_000

type Grams = Decimal(6)

pub data Tag { date: Date, weight: Micrograms }

// Writes a tag's weight in grams, with no needless zeros.
pub fn grams(weight: Micrograms) -> Text { Grams.units(weight).text().without_trailing_zeros() }

test grams {
  1000        => "0.001"
  6_500_000   => "6.5"
  10_000_000  => "10"
  12_045_000  => "12.045"
  100_000_000 => "100"
}
