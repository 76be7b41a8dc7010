import ./phasor { Phasor }

pub type End = front | back

// A weight on the drum. Angles on the drum grow against its rotation, so a weight at 90 degrees
// passes any fixed point a quarter of a turn after one at 0.
pub data Weight { end: End, angle: F64, grams: F64 }

const max_grams = 1e6

// A trial or stocked weight may be anything from a microgram to a tonne. The limits keep the
// arithmetic from overflowing.
pub fn is_grams_in_range(grams: F64) -> Bool { 1e-6 <= grams <= max_grams }

pub fn Weight.is_in_range(self) -> Bool { is_grams_in_range(@grams) and @angle.is_finite() }

// An ideal correction may weigh nothing, and a prediction never divides by a mass.
pub fn Weight.is_predictable(self) -> Bool { 0.0 <= @grams <= max_grams and @angle.is_finite() }

// What some weights add up to at each end, in grams.
pub data Unbalance { front: Phasor = Phasor {}, back: Phasor = Phasor {} }

pub fn Unbalance.of(weights: [Weight]) -> Unbalance {
  var total = Unbalance {}
  for weight in weights {
    edit sum = if weight.end == :front { total.front } else { total.back }
    sum = sum.plus(Phasor.polar(weight.grams, weight.angle))
  }

  total
}
