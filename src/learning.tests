import random
import ./drums { Drum, are_alike, back, front, random_drum, seeded_drum, silent, simple_drum }
import ./trials { Spins, good_spins, second_weights, spins_of, with_noise }

test "the first trial's weight may stay on, and a trial may load both ends" {
  drum = seeded_drum(each(0..10))
  first = each([front(60.0, 30.0), front(5.0, 0.0)], [front(60.0, 30.0), back(60.0, 20.0)])
  calibration = drum.learn(first, [front(60.0, 30.0), back(60.0, 200.0)])
  weights = [front(12.0, 77.0), back(30.0, 300.0)]
  expect are_alike(calibration.predict(drum.spin(), weights), drum.spin(weights))
}

test "trial weights that can't separate the ends are refused" {
  drum = seeded_drum(1)
  one = [front(50.0, 0.0)]
  expect drum.learn(one, one) fails :trial_weights_too_similar
  expect drum.learn(one, [front(80.0, 120.0)]) fails :trial_weights_too_similar
  expect drum.learn(one, []) fails :trial_weights_too_similar
  expect drum.learn(one, [back(50.0, 0.0), back(50.0, 180.0)]) fails :trial_weights_too_similar
  expect drum.learn(one, [front(50.0, 0.0), back(1.0, 0.0)]) fails :trial_weights_too_similar
}

test "trial weights have to be more than a tenth as independent as a weight at each end" {
  drum = simple_drum([])
  (angle, grams) = (each(0.0, 77.0), each(1.0, 50.0))
  one = [front(grams, angle)]

  // A share of the other trial's 100 grams is at the back, or is left there after cancelling.
  (alike, unlike) = each(
    ([front(90.01, 0.0), back(9.99, 40.0)], [front(89.99, 0.0), back(10.01, 40.0)]),
    ([back(54.99, 0.0), back(45.01, 180.0)], [back(55.01, 0.0), back(44.99, 180.0)]),
  )

  expect drum.learn(one, alike) fails :trial_weights_too_similar
  expect drum.learn(alike, one) fails :trial_weights_too_similar
  _ = drum.learn(one, unlike)
  _ = drum.learn(unlike, one)
}

test "with any trial weights that are accepted, 1% too much on the drum costs at most 10%" {
  var rng = random.new(3), accepted = 0
  drum = simple_drum([])
  for _ in 0..1000 {
    (share, angle) = (rng.float(), 360.0 * rng.float())
    one = [front(100.0 * share, 0.0), back(100.0 * (1.0 - share), angle)]
    two = [front(50.0, 0.0), back(50.0, angle + 30.0 * rng.float())]

    // The first trial's spin has a stray gram that the station doesn't know about.
    stray = Weight { ..one[rng.below(2)], grams: 1.0, angle: 360.0 * rng.float() }
    first = Trial { weights: one, readings: drum.spin(one + [stray]) }
    second = Trial { weights: two, readings: drum.spin(two) }
    tolerances = Tolerances { repeatability: 1e-6 }
    calibration = Calibration.learn(drum.spin(), first, second, tolerances) catch _ { continue }
    accepted += 1

    for weight in [front(1.0, 0.0), back(1.0, 0.0)] {
      real = drum.spin([weight]).map(reading => reading.wobble.phasor())
      expect norm(difference(calibration.effects([weight]), real)) <= 0.1
    }
  }

  expect 100 < accepted < 950
}

test "whatever is learned at the ends of the ranges gives finite answers" {
  (at_front, at_back) = (each(1e-29, 1.0, 1e30), each(1e-29, 1.0, 1e30))
  (one, two) = ([front(each(1e-6, 1e6), 0.0)], [back(each(1e-6, 1e6), 0.0)])
  first = Trial { weights: one, readings: simple_drum([front(at_front, 0.0)]).spin() }
  second = Trial { weights: two, readings: simple_drum([back(at_back, 0.0)]).spin() }
  calibration = Calibration.learn(simple_drum([]).spin(), first, second, Tolerances {})

  plain = simple_drum([front(each(0.0, 1e30), 0.0), back(each(1e-300, 1e30), 0.0)]).spin()
  ideal = calibration.ideal_correction(plain)
  expect [ideal.front, ideal.back].all(each => each.grams.is_finite() and 0.0 <= each.angle < 360.0)
  predicted = calibration.predict(plain, [front(1e6, 1e308), back(1e-6, -1e308)])
  expect predicted.all(each => each.strength.is_finite() and each.angle.is_finite())
}

test "bad tolerances are refused" {
  bad = each(0.0, 1.0, F64.nan())
  expect good_spins().learn(Tolerances { speed: bad }) fails :bad_tolerances
  expect good_spins().learn(Tolerances { repeatability: bad }) fails :bad_tolerances
}

test "learning checks the tolerances, the readings, the weights, and last how alike the trials are" {
  (speed, rpm, weight, message) = each(
    (0.0, 1030.0, front(0.0, 0.0), "a tolerance is out of range"),
    (0.02, 1030.0, front(0.0, 0.0), "reading 0 of the second trial is at the wrong speed"),
    (0.02, 1000.0, front(0.0, 0.0), "weight 0 of the first trial is out of range"),
    (
      0.02,
      1000.0,
      back(10.0, 0.0),
      "the trials' weights are too similar: try one at each end in turn",
    ),
    (
      0.02,
      1000.0,
      front(10.0, 0.0),
      "the first trial is too like the plain spin: try a heavier weight",
    ),
  )

  first = Trial { weights: [weight], readings: silent() }
  second = Trial { weights: [back(10.0, 0.0)], readings: silent(rpm) }
  expect Calibration.learn(silent(), first, second, Tolerances { speed }) fails problem
    and problem.message() == message
}

test "a spin that's repeated is refused" {
  Spins { plain, first, second } = good_spins()
  expect Spins { plain, first: plain, second }.learn() fails :trial_too_weak(:first_trial)
  expect Spins { plain, first, second: plain }.learn() fails :trial_too_weak(:second_trial)
  expect Spins { plain, first, second: first }.learn() fails :trials_too_similar
}

test "a dead sensor is refused" {
  dead = simple_drum([]).spin()
  expect Spins { plain: dead, first: dead, second: dead }.learn() fails :trial_too_weak(_)
}

test "a trial has to change the readings by three times the doubt in both spins" {
  // The plain spin reads 100 and the trial 100 + grams, and each is in doubt by 1%.
  drum = simple_drum([front(100.0, 0.0)])
  expect drum.learn([front(6.1, 0.0)], second_weights) fails :trial_too_weak(:first_trial)
  _ = drum.learn([front(6.3, 0.0)], second_weights)
}

test "a change that noise or poor repeatability could explain is refused" {
  var spins = good_spins()
  expect spins.learn(Tolerances { repeatability: 0.3 }) fails :trial_too_weak(_)
  for edit reading in spins.second { reading.uncertainty = 2.0 }
  expect spins.learn() fails :trial_too_weak(:second_trial)
}

test "a faster spin doesn't pass for the effect of a weight that fell off" {
  var spins = good_spins()
  spins.first = spins.plain
  for edit reading in spins.first {
    reading.rpm *= 1.1
    reading.wobble.strength *= 1.21
  }

  expect spins.learn(Tolerances { speed: 0.2 }) fails :trial_too_weak(:first_trial)
}

test "ends that affect every reading in nearly the same proportion are refused" {
  var drum = seeded_drum(each(0..20))
  for edit response in drum.responses {
    response.back = Wobble {
      strength: 0.8 * response.front.strength,
      angle: response.front.angle + 70.0,
    }
  }

  drum.responses[5].back.angle += each(0.0, 2.0)
  expect drum.calibration() fails :trials_too_similar
}

test "ends that act alike are refused even if the rig is said to repeat all but exactly" {
  var drum = seeded_drum(1)
  for edit response in drum.responses { response.back = response.front }
  spins = spins_of(drum)
  expect spins.learn(Tolerances { repeatability: 1e-20 }) fails :trials_too_similar
}

test "no tolerance lets ends that act alike pass for different, in any unit" {
  var rng = random.new(each(0..100))
  var drum = random_drum(edit rng)
  (unit, scale, turn) =
    (F64.pow(10.0, 40.0 * rng.float() - 20.0), 3.0 * rng.float(), 360.0 * rng.float())
  for edit response in drum.responses {
    response.front.strength *= unit
    response.back = Wobble {
      strength: scale * response.front.strength,
      angle: response.front.angle + turn,
    }
  }

  spins = spins_of(drum)
  repeatability = each(1e-9, 1e-14, 1e-16, 1e-300)
  expect spins.learn(Tolerances { repeatability }) fails :trials_too_similar
}

test "no errors within the uncertainties let ends that act alike pass for different" {
  var rng = random.new(5)
  for _ in 0..1000 {
    var drum = random_drum(edit rng)
    (scale, turn) = (3.0 * rng.float(), 360.0 * rng.float())
    for edit response in drum.responses {
      response.back = Wobble {
        strength: scale * response.front.strength,
        angle: response.front.angle + turn,
      }
    }

    // One spin is far noisier than the others, and its errors are twice what it admits to.
    var spins = spins_of(drum)
    edit noisy = match rng.below(3) {
      0 => spins.plain
      1 => spins.first
      else => spins.second
    }

    noisy = with_noise(noisy, 0.3, edit rng)
    for edit reading in noisy { reading.uncertainty /= 2.0 }
    tolerances = Tolerances { repeatability: 1e-6 }
    expect spins.learn(tolerances) fails :trials_too_similar | :trial_too_weak(_)
  }
}

test "whatever noisy spins are accepted predict better than no knowledge would" {
  var rng = random.new(7), accepted = 0
  for _ in 0..1000 {
    drum = random_drum(edit rng)
    noise = 0.5 * rng.float()
    (one, two) = ([front(40.0 * rng.float(), 0.0)], [back(40.0 * rng.float(), 0.0)])
    plain = with_noise(drum.spin(), noise, edit rng)
    first = Trial { weights: one, readings: with_noise(drum.spin(one), noise, edit rng) }
    second = Trial { weights: two, readings: with_noise(drum.spin(two), noise, edit rng) }
    calibration = Calibration.learn(plain, first, second, Tolerances {}) catch _ { continue }
    accepted += 1

    weights = [front(30.0, 360.0 * rng.float()), back(30.0, 360.0 * rng.float())]
    real = Drum { ..drum, flaws: weights }.spin().map(reading => reading.wobble.phasor())
    expect norm(difference(calibration.effects(weights), real)) < norm(real) / 3.0
  }

  expect 100 < accepted < 900
}
