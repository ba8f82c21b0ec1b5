// Winds the model's tube into a logarithmic spiral. A place in the tube has one radius and one
// angle, whatever the shell's age, so nothing that's laid down can move.
import math { pi, tau }
import ./shell { Heaviness }

// How many times wider the shell gets in each turn.
pub type Widening = F64 where 1.2 <= it <= 10, "must be from 1.2 to 10"

// At 50 the whorls just touch. Below that they stand apart, and above it each wraps the last.
pub type Tightness = Int where 0 <= it <= 100

pub data Coil { widening: Widening, tightness: Tightness }

// The spiral is turned so that an adult's opening is low down, and faces right.
const adult_rim = 1.05e9
const adult_angle = 1.15

// Where a whorl's inner edge is, seen from outside, as a fraction of its outer radius.
pub fn Coil.inner_edge(self) -> F64 {
  touching = 1.0 / @widening
  looseness = F64(50 - @tightness) / 50.0
  touching + looseness * if looseness > 0.0 { 0.5 * (1.0 - touching) } else { 0.85 * touching }
}

// The same for the space inside it, which stops at the whorl that it wraps.
pub fn Coil.floor(self) -> F64 { max(@inner_edge(), 1.0 / @widening) }

pub fn Coil.is_open(self) -> Bool { @tightness < 50 }

// A whorl that wraps the last one borrows its wall, and so saves weight.
pub fn Coil.heaviness(self) -> Heaviness { 260 - max(@tightness - 50, 0) * 30 / 50 }

// How many times wider the shell is after it has turned so many more radians.
pub fn Coil.growth(self, turn: F64) -> F64 { @widening.pow(turn / tau) }

// The radians from one place to another. A volume goes with the cube of the width.
pub fn Coil.turn(self, from: F64, to: F64) -> F64 {
  tau * (to / from).ln() / (3.0 * @widening.ln())
}

// The direction of a place from the axis, in SVG's clockwise radians. The shell grows the other
// way.
pub fn Coil.angle(self, place: F64) -> F64 { adult_angle - @turn(adult_rim, place) }

// The outer radius at a place, in millimeters, if the tube is round. A nanoliter is a thousandth
// of a cubic millimeter.
pub fn Coil.radius(self, place: F64) -> F64 {
  height = 1.0 - @floor()
  opening = pi / 4.0 * height * height
  middle = 1.0 - height / 2.0
  unit_volume = opening * middle * tau / (3.0 * @widening.ln())
  (place / 1000.0 / unit_volume).cbrt()
}
