// Learns how weights affect a drum's vibration, by the method of influence coefficients. At a given
// speed the vibration is linear in the unbalance, so two trials say what any weights would do.

import math
import ./phasor { Phasor, difference, norm, project }
import ./problem { Problem, Spin, SpinItem }
import ./similarity
import ./weight { Unbalance, Weight }
import ./wobble { Reading, Wobble, phasors_of, wobbles_of }

// A spin with trial weights on the drum. `weights` has all that the plain spin didn't, including
// any that were left on from the other trial.
pub data Trial { weights: [Weight], readings: [Reading] }

// Each is a fraction, which is above 0 and below 1.
pub data Tolerances {
  // How far a reading's speed may be from that of the calibration's plain spin.
  speed: F64 = 0.02,
  // How much a reading may change when the same spin is run again, apart from its noise.
  repeatability: F64 = 0.01,
}

export fn default_tolerances() -> Tolerances { Tolerances {} }

// What one gram at 0 degrees, at each end, adds to one reading.
type Influence { rpm: F64, front: Phasor, back: Phasor }

// How weights affect one model of drum on one rig. It can be used for any number of those drums.
pub type Calibration { influences: List<Influence>, tolerances: Tolerances }

// The spin has a usable reading for each of the plain spin's, at the same speed.
spec fn matches(readings: [Reading], plain: [Reading], tolerance: F64) -> Bool {
  readings.size == plain.size and every at, reading in readings {
    reading.is_in_range() and is_at_speed(reading, plain[at].rpm, tolerance)
  }
}

spec fn are_in_range(weights: [Weight]) -> Bool {
  every weight in weights { weight.is_in_range() }
}

spec fn is_well_formed(
  plain: [Reading],
  first: Trial,
  second: Trial,
  tolerances: Tolerances,
) -> Bool {
  0.0 < tolerances.speed < 1.0
    and 0.0 < tolerances.repeatability < 1.0
    and plain.size >= 2
    and matches(plain, plain, tolerances.speed)
    and matches(first.readings, plain, tolerances.speed)
    and matches(second.readings, plain, tolerances.speed)
    and are_in_range(first.weights)
    and are_in_range(second.weights)
}

// Learns from three spins of the same drum. A spin has a reading for each sensor at each speed, in
// an order that you choose and then keep for every spin.
export fn Calibration.learn(
  plain: [Reading],
  first: Trial,
  second: Trial,
  tolerances: Tolerances,
) -> Calibration fails Problem {
  // It refuses bad input and trials that are too similar, and nothing else.
  claim succeeds
    == (is_well_formed(plain, first, second, tolerances)
      and are_independent(first.weights, second.weights)
      and similarity.are_distinct(plain, first.readings, second.readings, tolerances.repeatability))

  claim if succeeds {
    similarity.none_repeats(plain, first.readings, second.readings)
  }

  // A later spin is held to the plain spin's speeds, and to the same tolerance as the trials were.
  claim if succeeds {
    every later: List<Reading> {
      result.accepts(later) == matches(later, plain, tolerances.speed)
    }
  }

  claim if succeeds { identical(result.tolerances, tolerances) }

  if not (0.0 < tolerances.speed < 1.0 and 0.0 < tolerances.repeatability < 1.0) {
    fail :bad_tolerances
  }

  if plain.size < 2 { fail :too_few_readings }

  speeds = plain.map(reading => reading.rpm)
  check_readings(:plain, plain, speeds, tolerances.speed)
  check_readings(:first_trial, first.readings, speeds, tolerances.speed)
  check_readings(:second_trial, second.readings, speeds, tolerances.speed)
  check_trial_weights(:first_trial, first.weights)
  check_trial_weights(:second_trial, second.weights)
  if not are_independent(first.weights, second.weights) { fail :trial_weights_too_similar }
  similarity.check_distinct(plain, first.readings, second.readings, tolerances.repeatability)

  // Each reading gives two equations, of the form `change = front * u.front + back * u.back`.
  (u1, u2) = (Unbalance.of(first.weights), Unbalance.of(second.weights))
  divisor = determinant(u1, u2)
  influences = List.filled_by(plain.size, at => {
    change1 = first.readings[at].wobble.phasor().minus(plain[at].wobble.phasor())
    change2 = second.readings[at].wobble.phasor().minus(plain[at].wobble.phasor())
    Influence {
      rpm: plain[at].rpm,
      front: change1.times(u2.back).minus(change2.times(u1.back)).over(divisor),
      back: change2.times(u1.front).minus(change1.times(u2.front)).over(divisor),
    }
  })

  Calibration { influences, tolerances }
}

fn check_readings(spin: Spin, readings: [Reading], speeds: [F64], tolerance: F64) fails Problem {
  claim succeeds
    == (readings.size == speeds.size and every at, reading in readings {
      reading.is_in_range() and is_at_speed(reading, speeds[at], tolerance)
    })

  if readings.size != speeds.size { fail :wrong_reading_count(spin) }
  for index, reading in readings {
    if not reading.is_in_range() { fail :bad_reading(SpinItem { spin, index }) }
    if not is_at_speed(reading, speeds[index], tolerance) {
      fail :wrong_speed(SpinItem { spin, index })
    }
  }
}

fn is_at_speed(reading: Reading, rpm: F64, tolerance: F64) -> Bool {
  (reading.rpm - rpm).abs() <= tolerance * rpm
}

fn check_trial_weights(spin: Spin, weights: [Weight]) fails Problem {
  if weights.find_where(weight => not weight.is_in_range()) is some(index) {
    fail :bad_trial_weight(SpinItem { spin, index })
  }
}

fn determinant(a: Unbalance, b: Unbalance) -> Phasor {
  a.front.times(b.back).minus(a.back.times(b.front))
}

// Two trials score 1 if each has one weight and they're at different ends. They score 0 if they
// share their weight between the ends in the same way, or if one's weights cancel out. Errors in
// the readings grow as the score falls, so this allows them to grow about tenfold.
const min_independence = 0.1

fn are_independent(first: [Weight], second: [Weight]) -> Bool {
  determinant(Unbalance.of(first), Unbalance.of(second)).length()
    > min_independence * total_grams(first) * total_grams(second)
}

fn total_grams(weights: [Weight]) -> F64 { math.sum_of(weights, weight => weight.grams) }

// Predicts each of a drum's readings once `weights` have been added to it. A weight's mass may be
// anything from 0 up to a tonne.
export fn Calibration.predict(self, plain: [Reading], weights: [Weight]) -> List<Wobble>
    fails Problem {
  claim succeeds
    == (@accepts(plain)
      and every weight in weights { 0.0 <= weight.grams <= 1e6 and weight.angle.is_finite() })

  claim if succeeds { identical(result, @wobbles_with(plain, weights)) }

  @check_spin(:plain, plain)
  if weights.find_where(weight => not weight.is_predictable()) is some(at) { fail :bad_weight(at) }
  @wobbles_with(plain, weights)
}

// One weight for each end, of any mass and at any angle.
pub data Correction { front: Weight, back: Weight }

// Returns the correction that leaves the least vibration over all the readings, by least squares.
// It takes no account of slots or stock, so it shows how far out of balance the drum is.
export fn Calibration.ideal_correction(self, plain: [Reading]) -> Correction fails Problem {
  claim succeeds == @accepts(plain)

  @check_spin(:plain, plain)
  unwanted = plain.map(reading => reading.wobble.phasor().scaled(-1.0))
  front_effect = @influences.map(influence => influence.front)

  // The back's weight comes from the part of its effect that the front can't mimic. The front's
  // then allows for the part that it can.
  back_effect = project(@influences.map(influence => influence.back), front_effect)
  back = project(unwanted, back_effect.rest).factor
  front = project(unwanted, front_effect).factor.minus(back.times(back_effect.factor))

  Correction {
    front: Weight { end: :front, angle: front.degrees(), grams: front.length() },
    back: Weight { end: :back, angle: back.degrees(), grams: back.length() },
  }
}

// A calibration for one drum. Each effect of a weight is `ratio` times as strong as in the
// calibration that it came from, and has `angle` added to its own. That's from 0 up to 360.
pub data Adjustment { calibration: Calibration, ratio: F64, angle: F64 }

// At both ends and on every reading, a gram's effect is the original's, scaled and turned.
spec fn Calibration.is_scaled_and_turned(
  self,
  original: Calibration,
  ratio: F64,
  angle: F64,
) -> Bool {
  @influences.size == original.influences.size and every at, was in original.influences {
    identical(@influences[at].front, was.front.times(Phasor.polar(ratio, angle)))
      and identical(@influences[at].back, was.back.times(Phasor.polar(ratio, angle)))
  }
}

// A weight that fell off or went in the wrong place usually leaves more of a misfit than this.
const max_misfit = 0.15

// Makes a new calibration for a drum that responds differently, from its plain spin and one trial,
// such as a suggestion's weights and their check spin. The ratio and the angle are those that
// predict the trial best, by least squares, with every reading counting equally. The trial is
// refused if even they miss it by over 0.15 times its distance from the plain spin.
export fn Calibration.adjust(self, plain: [Reading], trial: Trial) -> Adjustment fails Problem {
  claim if succeeds {
    result.calibration.is_scaled_and_turned(self, result.ratio, result.angle)
  }

  // The new calibration accepts the same spins, and judges a trial by the same tolerances.
  claim if succeeds {
    every later: List<Reading> { result.calibration.accepts(later) == @accepts(later) }
  }

  claim if succeeds { identical(result.calibration.tolerances, @tolerances) }

  // It refuses bad input and a trial that gives nothing to go by or fits badly, and nothing else.
  claim succeeds
    == (@accepts(plain)
      and @accepts(trial.readings)
      and are_in_range(trial.weights)
      and @has_effect(trial.weights)
      and similarity.differs_from_plain(trial.readings, plain, @tolerances.repeatability)
      and @best_factor(plain, trial) is some(best)
      and @adjusted_by(best).calibration.misfit(plain, trial) <= 0.15)

  // A repeated spin is never taken for a trial, and the station is never given a ratio of 0.
  claim if succeeds { not similarity.repeats(trial.readings, plain) }
  claim if succeeds { result.ratio > 0.0 }

  // The calibration that the station is given accounts for what the trial did.
  claim if succeeds { result.calibration.misfit(plain, trial) <= 0.15 }

  @check_spin(:plain, plain)
  @check_spin(:trial, trial.readings)
  check_trial_weights(:trial, trial.weights)
  if not @has_effect(trial.weights) { fail :trial_weights_cancel }
  if not similarity.differs_from_plain(trial.readings, plain, @tolerances.repeatability) {
    fail :trial_too_weak(:trial)
  }

  factor = @best_factor(plain, trial) else fail :trial_does_not_fit
  adjustment = @adjusted_by(factor)
  if not adjustment.calibration.misfit(plain, trial) <= max_misfit { fail :trial_fits_badly }
  adjustment
}

fn Calibration.adjusted_by(self, factor: Phasor) -> Adjustment {
  // Converting `factor` rounds it, so the effects come from the figures that the station is given.
  (ratio, angle) = (factor.length(), factor.degrees())
  Adjustment { calibration: @times(Phasor.polar(ratio, angle)), ratio, angle }
}

// Weights that cancel out leave a rounding error, and a ratio to that would mean nothing.
fn Calibration.has_effect(self, weights: [Weight]) -> Bool {
  norm(@effects(weights)) > similarity.sum_rounding * @gross_effect(weights)
}

// Returns how much the weights could do to the readings, if none of them cancelled another.
pub fn Calibration.gross_effect(self, weights: [Weight]) -> F64 {
  math.sum_of(weights, weight => norm(@effects([weight])))
}

// Returns the multiple of the weights' effects that's closest to the change that they made. It's
// none if that's 0 to within rounding, since no drum could then be corrected.
fn Calibration.best_factor(self, plain: [Reading], trial: Trial) -> Phasor? {
  require plain.size == @influences.size, trial.readings.size == @influences.size
  claim if result is some(factor) { factor.length() > 0.0 }

  (before, after) = (phasors_of(plain), phasors_of(trial.readings))
  effects = @effects(trial.weights)
  factor = project(difference(after, before), effects).factor
  explained = factor.length() * norm(effects)
  if explained > similarity.sum_rounding * (norm(before) + norm(after)) { factor } else { none }
}

// Returns how far the trial spin is from its prediction, over how far it is from the plain spin.
fn Calibration.misfit(self, plain: [Reading], trial: Trial) -> F64 {
  require plain.size == @influences.size, trial.readings.size == @influences.size

  change = difference(phasors_of(trial.readings), phasors_of(plain))
  norm(difference(change, @effects(trial.weights))) / norm(change)
}

fn Calibration.times(self, factor: Phasor) -> Calibration {
  claim every later: List<Reading> { result.accepts(later) == @accepts(later) }

  influences = @influences.map(each => {
    Influence { rpm: each.rpm, front: each.front.times(factor), back: each.back.times(factor) }
  })

  Calibration { influences, tolerances: @tolerances }
}

pub spec fn Calibration.reading_count(self) -> Int { @influences.size }

// The spin has a usable reading for each of the calibration's, at the same speed.
pub spec fn Calibration.accepts(self, readings: [Reading]) -> Bool {
  readings.size == @influences.size and every at, influence in @influences {
    readings[at].is_in_range() and is_at_speed(readings[at], influence.rpm, @tolerances.speed)
  }
}

// `spin` is what a refusal calls these readings.
pub fn Calibration.check_spin(self, spin: Spin, readings: [Reading]) fails Problem {
  claim succeeds == @accepts(readings)

  check_readings(spin, readings, @influences.map(influence => influence.rpm), @tolerances.speed)
}

// Returns what the weights add to each reading.
pub fn Calibration.effects(self, weights: [Weight]) -> List<Phasor> {
  added = Unbalance.of(weights)
  @influences.map(each => each.front.times(added.front).plus(each.back.times(added.back)))
}

pub fn Calibration.wobbles_with(self, spin: [Reading], weights: [Weight]) -> List<Wobble> {
  require spin.size == @influences.size

  if weights.is_empty() { return wobbles_of(spin) }

  effects = @effects(weights)
  List.filled_by(spin.size, at => {
    before = spin[at].wobble
    after = before.phasor().plus(effects[at])

    // Converting back could round up, and make a reading that wasn't affected look worse.
    if after == before.phasor() { before } else { Wobble.of(after) }
  })
}
