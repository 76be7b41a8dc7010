// How weights affect a drum's vibration, and so what any weights would do to a spin.
//
// The other jobs that need a calibration's private fields are each in a part of this module.

part adjustment, correction, learning, spin_checks

import math
import ./phasor { Phasor, difference, norm, project }
import ./problem { Problem, Spin, SpinItem }
import ./similarity
import ./weight { Unbalance, Weight }
import ./wobble { Reading, Wobble, phasors_of, wobbles_of }

// A spin with trial weights on the drum. `weights` has all that the plain spin didn't, including
// any that were left on from the other trial.
pub data Trial { weights: [Weight], readings: [Reading] }

// Each is a fraction, which is above 0 and below 1.
pub data Tolerances {
  // How far a reading's speed may be from that of the calibration's plain spin.
  speed: F64 = 0.02,
  // How much a reading may change when the same spin is run again, apart from its noise.
  repeatability: F64 = 0.01,
}

export fn default_tolerances() -> Tolerances { Tolerances {} }

// What one gram at 0 degrees, at each end, adds to one reading.
type Influence { rpm: F64, front: Phasor, back: Phasor }

// How weights affect one model of drum on one rig. It can be used for any number of those drums.
pub type Calibration { influences: List<Influence>, tolerances: Tolerances }

pub spec fn Calibration.reading_count(self) -> Int { @influences.size }

// Predicts each of a drum's readings once `weights` have been added to it. A weight's mass may be
// anything from 0 up to a tonne.
export fn Calibration.predict(self, plain: [Reading], weights: [Weight]) -> List<Wobble>
    fails Problem {
  claim succeeds
    == (@accepts(plain)
      and every weight in weights { 0.0 <= weight.grams <= 1e6 and weight.angle.is_finite() })

  claim if succeeds { identical(result, @wobbles_with(plain, weights)) }

  @check_spin(:plain, plain)
  if weights.find_where(weight => not weight.is_predictable()) is some(at) { fail :bad_weight(at) }
  @wobbles_with(plain, weights)
}

// Returns what the weights add to each reading.
pub fn Calibration.effects(self, weights: [Weight]) -> List<Phasor> {
  added = Unbalance.of(weights)
  @influences.map(each => each.front.times(added.front).plus(each.back.times(added.back)))
}

// Returns how much the weights could do to the readings, if none of them cancelled another.
pub fn Calibration.gross_effect(self, weights: [Weight]) -> F64 {
  math.sum_of(weights, weight => norm(@effects([weight])))
}

pub fn Calibration.wobbles_with(self, spin: [Reading], weights: [Weight]) -> List<Wobble> {
  require spin.size == @influences.size

  if weights.is_empty() { return wobbles_of(spin) }

  effects = @effects(weights)
  List.filled_by(spin.size, at => {
    before = spin[at].wobble
    after = before.phasor().plus(effects[at])

    // Converting back could round up, and make a reading that wasn't affected look worse.
    if after == before.phasor() { before } else { Wobble.of(after) }
  })
}
