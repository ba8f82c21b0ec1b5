// Bands of pigment. Each slides in over the whorl's outer edge, and wanders inward from ring to
// ring, narrowing until it runs out.
import random
import ./calendar { Season }

// A place across the whorl is from 0 at the inner edge to this at the outer one. A band may hang
// over either edge.
pub const outer_edge = 1000

pub data Spot { low: Int, high: Int }

// One ring's part of a band, which covers `from` at the ring's start and `to` at its end. It
// narrows by `taper` in each step.
pub data Band { from: Spot, to: Spot, taper: Int }

const gap = 130

// The bands of the ring that follows one with these. `week` only varies the pattern.
pub fn next_bands(bands: [Band], season: Season, week: Int) -> List<Band> {
  claim carries_on(bands, result)

  // A lean ring is a third as long, so a band gets a third as far.
  steps = if season == :rich { 3 } else { 1 }
  var rng = random.new(week)
  drift = rng.between(6, 36)
  var next =
    bands.filter(band => shows(band.to)).map(band => carry(band.to, band.taper, drift, steps))
  if bands.all(band => band.to.high <= outer_edge - gap) {
    waiting = Spot { low: outer_edge, high: outer_edge + rng.between(150, 230) }
    next.push(carry(waiting, rng.between(3, 5), drift, steps))
  }

  next
}

fn shows(spot: Spot) -> Bool { spot.high > max(spot.low, 0) }

fn carry(from: Spot, taper: Int, drift: Int, steps: Int) -> Band {
  low = from.low - drift * steps
  Band { from, to: Spot { low, high: max(from.high - (drift + taper) * steps, low) }, taper }
}

// No band breaks off while it's on the shell, and none appears from nowhere.
pub spec fn carries_on(before: [Band], after: [Band]) -> Bool {
  (every earlier in before {
    if earlier.to.low < earlier.to.high and earlier.to.high > 0 {
      any later in after { later.from == earlier.to }
    }
  })
    and (every later in after {
      later.from.low >= 1000 or any earlier in before { later.from == earlier.to }
    })
}
