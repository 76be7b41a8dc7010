// Decides whether a plain spin and its trials differ by enough to learn from.

import math
import ./phasor { Phasor, difference, norm, project }
import ./problem { Problem }
import ./wobble { Reading, phasors_of }

// A difference counts if it's this many times what the errors in the readings could explain.
const margin = 3.0

// No spin is trusted beyond this, so a difference that counts can be squared without underflow.
const min_doubt = 1e-30

// However well the rig repeats, a reading is in doubt by this fraction. Otherwise the rounding in
// these sums could pass for a difference.
pub const sum_rounding = 1e-12

// A spin's readings, and how far from the truth they may be, taken together.
type Estimate { wobbles: List<Phasor>, doubt: F64 }
  claim not @doubt < 0.0

// No two of the spins have the same strengths and angles, whatever their speeds and uncertainties.
pub spec fn none_repeats(plain: [Reading], first: [Reading], second: [Reading]) -> Bool {
  not repeats(first, plain) and not repeats(second, plain) and not repeats(first, second)
}

pub spec fn repeats(a: [Reading], b: [Reading]) -> Bool {
  a.size == b.size and every at, reading in a { identical(reading.wobble, b[at].wobble) }
}

// Each pair of spins differs, and each trial shows something that the other doesn't.
pub spec fn are_distinct(
  plain: [Reading],
  first: [Reading],
  second: [Reading],
  repeatability: F64,
) -> Bool {
  if first.size != plain.size or second.size != plain.size { return false }

  base = estimate(plain, plain, repeatability)
  one = estimate(first, plain, repeatability)
  two = estimate(second, plain, repeatability)
  differ(one, base)
    and differ(two, base)
    and differ(one, two)
    and shows_more(base, one, two)
    and shows_more(base, two, one)
}

pub fn check_distinct(plain: [Reading], first: [Reading], second: [Reading], repeatability: F64)
    fails Problem {
  require first.size == plain.size, second.size == plain.size
  claim succeeds == are_distinct(plain, first, second, repeatability)
  claim if succeeds { none_repeats(plain, first, second) }

  base = estimate(plain, plain, repeatability)
  one = estimate(first, plain, repeatability)
  two = estimate(second, plain, repeatability)

  if not differ(one, base) { fail :trial_too_weak(:first_trial) }
  if not differ(two, base) { fail :trial_too_weak(:second_trial) }
  if not (differ(one, two) and shows_more(base, one, two) and shows_more(base, two, one)) {
    fail :trials_too_similar
  }
}

// Tests a lone trial as `check_distinct` does each of two.
pub fn differs_from_plain(trial: [Reading], plain: [Reading], repeatability: F64) -> Bool {
  require trial.size == plain.size
  claim if result { not repeats(trial, plain) }

  differ(estimate(trial, plain, repeatability), estimate(plain, plain, repeatability))
}

fn estimate(readings: [Reading], plain: [Reading], repeatability: F64) -> Estimate {
  require readings.size == plain.size

  variance = math.sum_of_pairs(readings, plain, (reading, base) => {
    // An unbalance's force goes with the square of the speed, so 1% faster is 2% stronger.
    ratio = max(reading.rpm, base.rpm) / min(reading.rpm, base.rpm)
    drift = max(repeatability, sum_rounding) + (ratio * ratio - 1.0)
    (reading.uncertainty + drift * reading.wobble.strength).powi(2)
  })

  Estimate { wobbles: phasors_of(readings), doubt: variance.sqrt() + min_doubt }
}

fn differ(a: Estimate, b: Estimate) -> Bool {
  require a.wobbles.size == b.wobbles.size
  claim if result { not identical(a.wobbles, b.wobbles) }

  norm(difference(a.wobbles, b.wobbles)) > margin * (a.doubt + b.doubt)
}

// Tests that `trial` did something that `other` couldn't have, with its weights scaled and turned.
// If it didn't, the two spins may differ plenty and still not say which end is out of balance.
fn shows_more(base: Estimate, trial: Estimate, other: Estimate) -> Bool {
  require trial.wobbles.size == base.wobbles.size, other.wobbles.size == base.wobbles.size

  change = difference(trial.wobbles, base.wobbles)
  shared = project(change, difference(other.wobbles, base.wobbles))

  // The rest is `trial - factor * other - (1 - factor) * base`, and each term brings its own doubt.
  doubt = trial.doubt
    + shared.factor.length() * other.doubt
    + Phasor { re: 1.0 }.minus(shared.factor).length() * base.doubt

  norm(shared.rest) > margin * doubt
}
