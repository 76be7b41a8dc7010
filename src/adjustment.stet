// Scales and turns a calibration, to suit a drum that responds differently.

part of calibration

// A calibration for one drum. Each effect of a weight is `ratio` times as strong as in the
// calibration that it came from, and has `angle` added to its own. That's from 0 up to 360.
pub data Adjustment { calibration: Calibration, ratio: F64, angle: F64 }

// At both ends and on every reading, a gram's effect is the original's, scaled and turned.
spec fn Calibration.is_scaled_and_turned(
  self,
  original: Calibration,
  ratio: F64,
  angle: F64,
) -> Bool {
  @influences.size == original.influences.size and every at, was in original.influences {
    identical(@influences[at].front, was.front.times(Phasor.polar(ratio, angle)))
      and identical(@influences[at].back, was.back.times(Phasor.polar(ratio, angle)))
  }
}

// A weight that fell off or went in the wrong place usually leaves more of a misfit than this.
const max_misfit = 0.15

// Makes a new calibration for a drum that responds differently, from its plain spin and one trial,
// such as a suggestion's weights and their check spin. The ratio and the angle are those that
// predict the trial best, by least squares, with every reading counting equally. The trial is
// refused if even they miss it by over 0.15 times its distance from the plain spin.
export fn Calibration.adjust(self, plain: [Reading], trial: Trial) -> Adjustment fails Problem {
  claim if succeeds {
    result.calibration.is_scaled_and_turned(self, result.ratio, result.angle)
  }

  // The new calibration accepts the same spins, and judges a trial by the same tolerances.
  claim if succeeds {
    every later: List<Reading> { result.calibration.accepts(later) == @accepts(later) }
  }

  claim if succeeds { identical(result.calibration.tolerances, @tolerances) }

  // It refuses bad input and a trial that gives nothing to go by or fits badly, and nothing else.
  claim succeeds
    == (@accepts(plain)
      and @accepts(trial.readings)
      and are_in_range(trial.weights)
      and @has_effect(trial.weights)
      and similarity.differs_from_plain(trial.readings, plain, @tolerances.repeatability)
      and @best_factor(plain, trial) is some(best)
      and @adjusted_by(best).calibration.misfit(plain, trial) <= 0.15)

  // A repeated spin is never taken for a trial, and the station is never given a ratio of 0.
  claim if succeeds { not similarity.repeats(trial.readings, plain) }
  claim if succeeds { result.ratio > 0.0 }

  // The calibration that the station is given accounts for what the trial did.
  claim if succeeds { result.calibration.misfit(plain, trial) <= 0.15 }

  @check_spin(:plain, plain)
  @check_spin(:trial, trial.readings)
  check_trial_weights(:trial, trial.weights)
  if not @has_effect(trial.weights) { fail :trial_weights_cancel }
  if not similarity.differs_from_plain(trial.readings, plain, @tolerances.repeatability) {
    fail :trial_too_weak(:trial)
  }

  factor = @best_factor(plain, trial) else fail :trial_does_not_fit
  adjustment = @adjusted_by(factor)
  if not adjustment.calibration.misfit(plain, trial) <= max_misfit { fail :trial_fits_badly }
  adjustment
}

fn Calibration.adjusted_by(self, factor: Phasor) -> Adjustment {
  // Converting `factor` rounds it, so the effects come from the figures that the station is given.
  (ratio, angle) = (factor.length(), factor.degrees())
  Adjustment { calibration: @times(Phasor.polar(ratio, angle)), ratio, angle }
}

// Weights that cancel out leave a rounding error, and a ratio to that would mean nothing.
fn Calibration.has_effect(self, weights: [Weight]) -> Bool {
  norm(@effects(weights)) > similarity.sum_rounding * @gross_effect(weights)
}

// Returns the multiple of the weights' effects that's closest to the change that they made. It's
// none if that's 0 to within rounding, since no drum could then be corrected.
fn Calibration.best_factor(self, plain: [Reading], trial: Trial) -> Phasor? {
  require plain.size == @influences.size, trial.readings.size == @influences.size
  claim if result is some(factor) { factor.length() > 0.0 }

  (before, after) = (phasors_of(plain), phasors_of(trial.readings))
  effects = @effects(trial.weights)
  factor = project(difference(after, before), effects).factor
  explained = factor.length() * norm(effects)
  if explained > similarity.sum_rounding * (norm(before) + norm(after)) { factor } else { none }
}

// Returns how far the trial spin is from its prediction, over how far it is from the plain spin.
fn Calibration.misfit(self, plain: [Reading], trial: Trial) -> F64 {
  require plain.size == @influences.size, trial.readings.size == @influences.size

  change = difference(phasors_of(trial.readings), phasors_of(plain))
  norm(difference(change, @effects(trial.weights))) / norm(change)
}

fn Calibration.times(self, factor: Phasor) -> Calibration {
  claim every later: List<Reading> { result.accepts(later) == @accepts(later) }

  influences = @influences.map(each => {
    Influence { rpm: each.rpm, front: each.front.times(factor), back: each.back.times(factor) }
  })

  Calibration { influences, tolerances: @tolerances }
}
