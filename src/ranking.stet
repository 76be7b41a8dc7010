// Judges a plan by what it's predicted to leave, for suggestions and reworks alike.

import ./wobble { Reading, Wobble, overall, wobbles_of }

// Tests that the drum is quieter overall than in the spin, and no reading rises to above the
// target.
pub fn is_improvement(predicted: [Wobble], spin: [Reading], target: F64) -> Bool {
  require predicted.size == spin.size

  spares_each_reading = every at, after in predicted {
    after.strength <= spin[at].wobble.strength or after.strength <= target
  }

  spares_each_reading and overall(predicted) < overall(wobbles_of(spin))
}

pub fn is_within_target(predicted: [Wobble], spin: [Reading], target: F64) -> Bool {
  require predicted.size == spin.size

  every at, after in predicted { after.strength + spin[at].uncertainty <= target }
}
