import ./drums { back, front, seeded_drum, simple_drum }
import ./trials { first_weights, good_spins }

test "spins have to have the same readings, at the same speeds" {
  var spins = good_spins()
  spins.second[3].rpm *= 1.019
  _ = spins.learn()
  expect spins.learn(Tolerances { speed: 0.01 }) fails :wrong_speed(SpinItem {
    spin: :second_trial,
    index: 3,
  })

  spins.first.truncate(5)
  expect spins.learn() fails :wrong_reading_count(:first_trial)
  spins.plain.truncate(each(0, 1))
  expect spins.learn() fails :too_few_readings
}

test "a later spin has to match the calibration" {
  var plain = good_spins().plain
  calibration = good_spins().learn()
  expect calibration.predict(plain[1..], []) fails :wrong_reading_count(:plain)
  expect calibration.ideal_correction(plain[1..]) fails :wrong_reading_count(:plain)
  plain[2].rpm *= 0.97
  expect calibration.predict(plain, []) fails :wrong_speed(SpinItem { spin: :plain, index: 2 })
}

test "by default a later spin may be 2% faster or slower, and no more" {
  calibration = good_spins().learn(default_tolerances())
  (at, sign) = (each(0..6), each(1.0, -1.0))
  var plain = good_spins().plain
  rpm = plain[at].rpm
  plain[at].rpm = rpm * (1.0 + sign * 0.01999)
  _ = calibration.predict(plain, [])
  plain[at].rpm = rpm * (1.0 + sign * 0.02001)
  expect calibration.predict(plain, []) fails :wrong_speed(SpinItem { spin: :plain, index: at })
}

test "trial weights go from a microgram to a tonne" {
  drum = simple_drum([])
  (limit, beyond) = each((1e-6, 0.9999e-6), (1e6, 1.0001e6))
  _ = drum.learn([front(limit, 0.0)], [back(limit, 0.0)])
  expect drum.learn([front(beyond, 0.0)], [back(limit, 0.0)]) fails :bad_trial_weight(SpinItem {
    spin: :first_trial,
    index: 0,
  })
}

test "strengths and uncertainties go up to 1e30" {
  calibration = simple_drum([]).calibration()
  var plain = simple_drum([]).spin()
  edit figure = if each(true, false) { plain[1].wobble.strength } else { plain[1].uncertainty }
  size = each(1e30, 1.0001e30)
  figure = size
  if size == 1e30 {
    _ = calibration.predict(plain, [])
  } else {
    expect calibration.predict(plain, []) fails :bad_reading(SpinItem { spin: :plain, index: 1 })
  }
}

test "a bad reading is refused" {
  var spins = good_spins()
  bad = each(F64.nan(), F64.infinity(), -F64.infinity())
  edit reading = spins.first[4]
  match each(0..4) {
    0 => reading.rpm = each(bad, 0.0)
    1 => reading.wobble.strength = each(bad, -1.0, 1e200)
    2 => reading.wobble.angle = bad
    else => reading.uncertainty = each(bad, -1.0)
  }

  expect spins.learn() fails :bad_reading(SpinItem { spin: :first_trial, index: 4 })
}

test "a bad weight is refused, and so is a trial weight of 0" {
  drum = seeded_drum(1)
  bad = each(back(0.0, 0.0), back(-5.0, 0.0), back(F64.nan(), 0.0), back(5.0, F64.infinity()))
  weights = [back(50.0, 0.0), bad]
  if bad.grams == 0.0 {
    _ = drum.calibration().predict(drum.spin(), weights)
  } else {
    expect drum.calibration().predict(drum.spin(), weights) fails :bad_weight(1)
  }

  spins = good_spins()
  first = Trial { weights: first_weights, readings: spins.first }
  second = Trial { weights, readings: spins.second }
  expect Calibration.learn(spins.plain, first, second, Tolerances {}) fails :bad_trial_weight(
    SpinItem { spin: :second_trial, index: 1 }
  )
}
