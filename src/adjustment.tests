// Tests `Calibration.adjust`, and the calls that take the calibration that it makes.

import random
import ./drums {
  Drum, Probe, Response, are_alike, back, eight_slot_job, fit, front, loose, random_drum, silent,
  spin, take_off, two_reading_calibration,
}
import ./job { Bin, Job }
import ./rework { rework }
import ./suggestion { suggest }

// Adjusts a calibration in which a gram adds 0.1, at its own angle, to its own end's reading.
fn adjusted(plain: [Reading], weights: [Weight], readings: [Reading]) -> Adjustment {
  two_reading_calibration().adjust(plain, Trial { weights, readings })
}

fn Adjustment.is_by(self, ratio: F64, angle: F64) -> Bool {
  apart = (@angle - angle + 180.0).floor_mod(360.0) - 180.0
  @ratio.is_near(ratio, 1e-9) and 0.0 <= @angle < 360.0 and apart.abs() < 1e-9
}

test "the new calibration has stronger effects, and the old one is as it was" {
  (original, plain) = (two_reading_calibration(), spin((1.0, 0.0)))
  trial = Trial { weights: [front(10.0, 180.0)], readings: spin((0.5, 180.0)) }
  answer = original.adjust(plain, trial)
  expect answer.is_by(1.5, 0.0)

  weights = [back(10.0, 90.0)]
  expect are_alike(answer.calibration.predict(plain, weights), spin((1.0, 0.0), (1.5, 90.0)))
  expect are_alike(original.predict(plain, weights), spin((1.0, 0.0), (1.0, 90.0)))

  ideal = answer.calibration.ideal_correction(plain)
  expect ideal.front.grams.is_near(20.0 / 3.0, 1e-9) and ideal.front.angle.is_near(180.0, 1e-9)
  expect ideal.back.grams.is_near(0.0, 1e-9)
}

test "both ends' effects are turned, and adjusting again from the same spins changes nothing" {
  trial = Trial { weights: [front(10.0, 0.0)], readings: spin((2.0, 330.0)) }
  answer = two_reading_calibration().adjust(silent(), trial)
  expect answer.is_by(2.0, 330.0)

  predicted = answer.calibration.predict(silent(), [back(5.0, 90.0)])
  expect are_alike(predicted, spin((0.0, 0.0), (1.0, 60.0)))
  expect answer.calibration.adjust(silent(), trial).is_by(1.0, 0.0)
}

test "readings that disagree count equally, whatever their uncertainties" {
  weights = [front(10.0, 0.0), back(20.0, 0.0)]
  var readings = spin((1.4, 0.0), (2.3, 0.0))
  readings[0].uncertainty = each(0.0, 0.1)
  answer = adjusted(silent(), weights, readings)
  expect answer.is_by(1.2, 0.0)
  expect are_alike(answer.calibration.predict(silent(), weights), spin((1.2, 0.0), (2.4, 0.0)))
}

test "a small change that no ratio could explain is left out" {
  weights = [front(10.0, 0.0)]
  answer = adjusted(silent(), weights, spin((0.8, 0.0), (0.12, 90.0)))
  expect answer.is_by(0.8, 0.0)
  expect are_alike(answer.calibration.predict(silent(), weights), spin((0.8, 0.0)))
}

test "a rework allows for how the drum responds" {
  latest = spin((1.0, 180.0))
  answer = adjusted(spin((1.0, 0.0)), [front(10.0, 180.0)], latest)
  expect answer.is_by(2.0, 0.0)

  job = Job { ..eight_slot_job(), stock: [Bin { grams: 5.0, count: 1 }] }
  on = [loose(10.0, 2)]
  expect rework(two_reading_calibration(), latest, job, 3, on).steps == [take_off(10.0, 2)]

  planned = rework(answer.calibration, latest, job, 3, on)
  expect planned.steps == [fit(5.0, 0, bin: 0)] and are_alike(planned.predicted, silent())
}

test "the new calibration keeps the old one's speeds" {
  answer = adjusted(silent(1015.0), [front(10.0, 0.0)], spin((2.0, 330.0), rpm: 1015.0))
  expect answer.is_by(2.0, 330.0)
  _ = answer.calibration.predict(silent(985.0), [])
  expect answer.calibration.predict(silent(1030.0), []) fails :wrong_speed(_)
}

test "the trial is held to the calibration's speeds, and not the plain spin's" {
  (plain, weights) = (silent(1015.0), [front(10.0, 0.0)])
  expect adjusted(plain, weights, spin((2.0, 330.0), rpm: 985.0)).is_by(2.0, 330.0)
  expect adjusted(plain, weights, spin((2.0, 330.0), rpm: 1030.0)) fails :wrong_speed(_)
}

test "a difference in speed between the two spins goes into the ratio" {
  // The drum is just like the calibration's. At 1000 rpm, it would read 10 and then 18.
  (plain, readings) = (spin((9.604, 0.0), rpm: 980.0), spin((18.7272, 0.0), rpm: 1020.0))
  expect adjusted(plain, [front(80.0, 0.0)], readings).is_by(1.1404, 0.0)
}

test "a bad weight is refused" {
  bad = each(front(0.0, 0.0), front(2e6, 0.0), back(F64.nan(), 0.0), back(5.0, F64.infinity()))
  readings = spin((2.0, 330.0))
  expect adjusted(silent(), [bad], readings) fails :bad_trial_weight(SpinItem {
    spin: :trial,
    index: 0,
  })

  expect adjusted(silent(), [back(5.0, 0.0), bad], readings) fails :bad_trial_weight(SpinItem {
    spin: :trial,
    index: 1,
  })
}

test "a bad trial spin is refused, before its weights" {
  weights = [front(each(10.0, 0.0), 0.0)]
  expect adjusted(silent(), weights, spin((2.0, 330.0), rpm: 1030.0)) fails :wrong_speed(SpinItem {
    spin: :trial,
    index: 0,
  })

  three = spin((2.0, 330.0)) + silent()[..1]
  expect adjusted(silent(), weights, three) fails :wrong_reading_count(:trial)

  broken = spin((2.0, 330.0), (F64.nan(), 0.0))
  expect adjusted(silent(), weights, broken) fails :bad_reading(SpinItem { spin: :trial, index: 1 })
}

test "a bad plain spin is refused, before the trial" {
  (weights, readings) = ([front(each(10.0, 0.0), 0.0)], spin((2.0, 330.0))[..each(2, 1)])
  expect adjusted(silent(1030.0), weights, readings) fails :wrong_speed(SpinItem {
    spin: :plain,
    index: 0,
  })

  expect adjusted([], weights, readings) fails :wrong_reading_count(:plain)
  expect adjusted(spin((-1.0, 0.0)), weights, readings) fails :bad_reading(SpinItem {
    spin: :plain,
    index: 0,
  })
}

test "a trial with no weights, or whose weights cancel out, is refused" {
  angle = each(0.0, 7.2, 90.0)
  weights = each(
    List<Weight>(),
    [front(10.0, angle), front(10.0, angle + 180.0)],
    [back(1e6, angle), back(1e6, angle + 120.0), back(1e6, angle + 240.0)],
  )

  readings = each(silent(), spin((1.0, 30.0), (1.0, 0.0)))
  expect adjusted(silent(), weights, readings) fails :trial_weights_cancel
}

test "weights that nearly cancel out will do, as a suggestion's may" {
  left = each(1.0, 1e-3)
  weights = [front(50.0, 0.0), front(50.0 - left, 180.0)]
  answer = adjusted(silent(), weights, spin((0.2 * left, 40.0)))
  expect answer.is_by(2.0, 40.0)
}

test "a spin that's repeated is refused, and so is a dead sensor" {
  plain = each(spin((1.0, 20.0), (2.0, 300.0)), silent())
  expect adjusted(plain, [front(10.0, 0.0)], plain) fails :trial_too_weak(:trial)
}

test "a trial has to differ from the plain spin by three times the noise in both" {
  var plain = silent(), readings = spin((9.01, 0.0))
  (plain[0].uncertainty, readings[0].uncertainty) = (1.0, 1.91)  // Repeatability adds 0.09.
  expect adjusted(plain, [front(10.0, 0.0)], readings).is_by(9.01, 0.0)
  readings[0].wobble.strength = 8.99
  expect adjusted(plain, [front(10.0, 0.0)], readings) fails :trial_too_weak(:trial)
}

test "a faster spin doesn't pass for the effect of a weight that fell off" {
  (plain, weights) = (spin((10.0, 0.0), rpm: 985.0), [front(10.0, 0.0)])
  expect adjusted(plain, weights, spin((10.7, 0.0), rpm: 985.0)).is_by(0.7, 0.0)
  expect adjusted(plain, weights, spin((10.7, 0.0), rpm: 1019.0)) fails :trial_too_weak(:trial)
}

test "the tolerances that were learned last through any number of adjustments" {
  weights = [front(10.0, 0.0)]
  tolerances = Tolerances { speed: 0.05, repeatability: 0.1 }
  var current = two_reading_calibration(tolerances: tolerances)

  // With each spin in doubt by 10%, a reading of 7 has to rise to over 13.
  plain = spin((7.0, 0.0), rpm: 1049.0)
  weak = Trial { weights, readings: spin((12.99, 0.0), rpm: 1049.0) }
  strong = Trial { weights, readings: spin((13.01, 0.0), rpm: 1049.0) }
  for _ in 0..3 {
    expect current.adjust(plain, weak) fails :trial_too_weak(:trial)
    expect current.adjust(silent(1051.0), strong) fails :wrong_speed(_)
    current = current.adjust(plain, strong).calibration
  }
}

test "a trial that would give a ratio of 0 is refused" {
  (plain, angle) = (each(0.0, 0.3), each(0.0, 77.0))
  wrong_end = spin((plain, angle), (1.0, 0.0))
  expect adjusted(spin((plain, angle)), [front(10.0, 0.0)], wrong_end) fails :trial_does_not_fit

  // One reading calls for a ratio of 1 at this angle, and the other for the opposite.
  (weights, opposed) =
    ([front(10.0, 0.0), back(10.0, 0.0)], spin((1.0, angle), (1.0, angle + 180.0)))
  expect adjusted(silent(), weights, opposed) fails :trial_does_not_fit
}

test "a trial whose weight was on the wrong end is refused" {
  readings = spin((0.95, 0.0), (1.0, 180.0))
  expect adjusted(spin((1.0, 0.0)), [front(10.0, 180.0)], readings) fails :trial_fits_badly
  expect Problem.trial_fits_badly.message().contains("check its weights")
}

test "a trial whose misfit is over 0.15 is refused, whatever its uncertainty" {
  (one, two) = ([front(10.0, 0.0)].list(), [front(10.0, 0.0), back(20.0, 0.0)].list())
  (weights, certain) = each(
    (one, spin((0.8, 0.0), (0.125, 90.0))),
    (one, spin((0.8, 0.0), (0.3, 90.0))),
    (one, spin((1e-6, 50.0), (1.0, 0.0))),
    (two, spin((2.0, 0.0), (2.0, 0.0))),
  )

  var readings = certain
  readings[1].uncertainty = each(0.0, 0.2)
  expect adjusted(silent(), weights, readings) fails :trial_fits_badly
}

test "a trial that's too like the plain spin keeps that reason, however badly it fits" {
  (plain, readings) = (spin((10.0, 0.0)), spin((10.01, 0.0), (0.1, 0.0)))
  expect adjusted(plain, [front(10.0, 0.0)], readings) fails :trial_too_weak(:trial)
}

// Returns a drum whose every response is scaled and turned. Its flaws make up for that, so its
// plain spin is the same.
fn differing(drum: Drum, ratio: F64, angle: F64) -> Drum {
  responses = drum.responses.map(each => {
    Response {
      ..each,
      front: changed(each.front, ratio, angle),
      back: changed(each.back, ratio, angle),
    }
  })

  flaws =
    drum.flaws.map(flaw => Weight { ..flaw, grams: flaw.grams / ratio, angle: flaw.angle - angle })
  Drum { responses, flaws }
}

fn changed(unit: Wobble, ratio: F64, angle: F64) -> Wobble {
  Wobble { strength: ratio * unit.strength, angle: unit.angle + angle }
}

fn random_weights(edit rng: random.Rng) -> List<Weight> {
  List.filled_by(1 + rng.below(4), _ => {
    (grams, angle) = (30.0 + 30.0 * rng.float(), 360.0 * rng.float())
    if rng.below(2) == 0 { front(grams, angle) } else { back(grams, angle) }
  })
}

test "it finds how a drum differs, and then predicts it for any weights" {
  var rng = random.new(each(0..100))
  usual = random_drum(edit rng)
  (ratio, angle) = (F64.pow(10.0, 2.0 * rng.float() - 1.0), 360.0 * rng.float())
  drum = differing(usual, ratio, angle)
  weights = [front(40.0, 360.0 * rng.float()), back(25.0, 360.0 * rng.float())]
  answer = usual.calibration().adjust(drum.spin(), Trial { weights, readings: drum.spin(weights) })
  expect answer.is_by(ratio, angle)

  others = random_weights(edit rng)
  expect are_alike(answer.calibration.predict(drum.spin(), others), drum.spin(others))
}

// Returns the sum of the squared distances between two spins' readings, by the law of cosines.
fn squared_distance(one: [Reading], other: [Reading]) -> F64 {
  var total = 0.0
  for at, reading in one {
    (a, b) = (reading.wobble, other[at].wobble)
    cosine = (a.angle - b.angle).to_radians().cos()
    total += a.strength.powi(2) + b.strength.powi(2) - 2.0 * a.strength * b.strength * cosine
  }

  total
}

// Returns the closest pair's misfit, without finding the pair. It's the sine of the angle between
// the change that was measured and the nearest that any pair predicts.
fn least_misfit(drum: Drum, weights: [Weight], readings: [Reading]) -> F64 {
  change = squared_distance(drum.spin(), readings)
  effect = squared_distance(drum.spin(), drum.spin(weights))
  overlaps = [0.0, 90.0].map(angle => {
    (change + effect - squared_distance(differing(drum, 1.0, angle).spin(weights), readings)) / 2.0
  })

  (1.0 - overlaps.sum(overlap => overlap * overlap) / (change * effect)).sqrt()
}

test "when no pair fits exactly, it scales and turns by the closest, unless that fits badly" {
  var rng = random.new(each(0..100))
  usual = random_drum(edit rng)
  weights = random_weights(edit rng)

  // The trial's readings are another model's, or else this one's with errors of up to `spread`.
  spread = each(none, 0.03, 0.15, 0.3)
  similar = differing(usual, 0.8 + rng.float(), 360.0 * rng.float())
  var readings = (if spread is none { random_drum(edit rng) } else { similar }).spin(weights)
  for edit reading in readings {
    reading.uncertainty = 0.1 * rng.float()
    reading.wobble.strength *= 1.0 + (spread else 0.0) * (2.0 * rng.float() - 1.0)
  }

  (plain, trial) = (usual.spin(), Trial { weights, readings })
  if least_misfit(usual, weights, readings) > 0.15 {
    expect usual.calibration().adjust(plain, trial) fails :trial_fits_badly
    return
  }

  answer = usual.calibration().adjust(plain, trial)
  least = squared_distance(differing(usual, answer.ratio, answer.angle).spin(weights), readings)
  for (scale, turn) in [(1.001, 0.0), (0.999, 0.0), (1.0, 0.1), (1.0, -0.1)] {
    nearby = differing(usual, answer.ratio * scale, answer.angle + turn)
    expect least < squared_distance(nearby.spin(weights), readings)
  }

  others = random_weights(edit rng)
  expected = differing(usual, answer.ratio, answer.angle).spin(others)
  expect are_alike(answer.calibration.predict(plain, others), expected)
}

test "whatever is adjusted at the ends of the ranges, however often, gives finite answers" {
  var current = two_reading_calibration(
    Probe { grams: each(1e-6, 1e6), near: each(1e-29, 1e30) },
    Probe { grams: each(1e-6, 1e6), near: each(1e-29, 1e30) },
  )

  // These two trials push the effects as high and as low as they can go.
  high = Trial {
    weights: [front(1e-6, 0.0), front(1.00000000001e-6, 180.0)],
    readings: spin((1e30, 10.0)),
  }

  low = Trial { weights: [back(1e6, 0.0)], readings: spin((0.0, 0.0), (1e-29, 10.0)) }
  order = each([high, high], [low, low], [high, low])
  for round in 0..20 {
    answer = current.adjust(silent(), order[round % 2])
    expect 0.0 < answer.ratio < F64.infinity() and 0.0 <= answer.angle < 360.0
    current = answer.calibration
    for strength in [0.0, 1e-300, 1e30] {
      plain = spin((strength, 0.0), (strength, 45.0))
      ideal = current.ideal_correction(plain)
      expect [ideal.front, ideal.back].all(
        each => each.grams.is_finite() and each.angle.is_finite()
      )
      predicted = current.predict(plain, [front(1e6, 0.0), back(1e6, 0.0)])
      expect predicted.all(each => each.strength.is_finite() and each.angle.is_finite())
    }
  }

  plain = spin((1e30, 0.0), (1.0, 45.0))
  expect suggest(current, plain, eight_slot_job()).overall_after.is_finite()
  expect rework(current, plain, eight_slot_job(), 3, [loose(1e6, 0), loose(1e6, 4)]).overall_after
    .is_finite()
}
