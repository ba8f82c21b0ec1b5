// A tracking tag. It lifts nothing, and only adds to the animal's weight in water.
import time { Date }

// From 0.001 to 100 g.
pub type Micrograms = Int where 1000 <= it <= 100_000_000

pub data Tag { date: Date, weight: Micrograms }
