import ./drums { are_alike, back, front, seeded_drum, simple_drum }

type Spins { plain: List<Reading>, first: List<Reading>, second: List<Reading> }

const first_weights: List<Weight> = [Weight { end: :front, angle: 0.0, grams: 50.0 }]
const second_weights: List<Weight> = [Weight { end: :back, angle: 90.0, grams: 50.0 }]

fn good_spins() -> Spins {
  drum = seeded_drum(1)
  Spins { plain: drum.spin(), first: drum.spin(first_weights), second: drum.spin(second_weights) }
}

fn Spins.learn(self, tolerances: Tolerances = Tolerances {}) -> Calibration {
  first = Trial { weights: first_weights, readings: @first }
  Calibration.learn(@plain, first, Trial { weights: second_weights, readings: @second }, tolerances)
}

test "a prediction is what the drum then does" {
  drum = seeded_drum(each(0..50))
  weights = [front(12.0, 77.0), back(30.0, 300.0), back(5.0, -15.0)]
  expect are_alike(drum.calibration().predict(drum.spin(), weights), drum.spin(weights))
}

test "the first trial's weight may stay on, and a trial may load both ends" {
  drum = seeded_drum(each(0..10))
  first = each([front(60.0, 30.0), front(5.0, 0.0)], [front(60.0, 30.0), back(60.0, 20.0)])
  calibration = drum.learn(first, [front(60.0, 30.0), back(60.0, 200.0)])
  weights = [front(12.0, 77.0), back(30.0, 300.0)]
  expect are_alike(calibration.predict(drum.spin(), weights), drum.spin(weights))
}

test "a calibration serves another drum of the same model" {
  var drum = seeded_drum(3)
  calibration = drum.calibration()
  drum.flaws = [front(9.0, 1.0), back(70.0, 2.0)]
  weights = [back(20.0, 180.0)]
  expect are_alike(calibration.predict(drum.spin(), weights), drum.spin(weights))
}

test "a reading that the weights don't affect is predicted as it was measured" {
  drum = simple_drum([front(10.0, F64(each(0..40)) * 9.1), back(20.0, 5.0)])
  plain = drum.spin()
  expect drum.calibration().predict(plain, []) == plain.map(reading => reading.wobble)
  expect drum.calibration().predict(plain, [back(5.0, 0.0)])[0] == plain[0].wobble
}

test "trial weights that can't separate the ends are refused" {
  drum = seeded_drum(1)
  one = [front(50.0, 0.0)]
  expect drum.learn(one, one) fails :trial_weights_too_similar
  expect drum.learn(one, [front(80.0, 120.0)]) fails :trial_weights_too_similar
  expect drum.learn(one, []) fails :trial_weights_too_similar
  expect drum.learn(one, [back(50.0, 0.0), back(50.0, 180.0)]) fails :trial_weights_too_similar
  expect drum.learn(one, [front(50.0, 0.0), back(1.0, 0.0)]) fails :trial_weights_too_similar
}

test "spins have to have the same readings, at the same speeds" {
  var spins = good_spins()
  spins.second[3].rpm *= 1.019
  _ = spins.learn()
  expect spins.learn(Tolerances { speed: 0.01 }) fails :wrong_speed(SpinItem {
    spin: :second_trial,
    index: 3,
  })

  spins.first.truncate(5)
  expect spins.learn() fails :wrong_reading_count(:first_trial)
  spins.plain.truncate(each(0, 1))
  expect spins.learn() fails :too_few_readings
}

test "a later spin has to match the calibration" {
  var plain = good_spins().plain
  calibration = good_spins().learn()
  expect calibration.predict(plain[1..], []) fails :wrong_reading_count(:plain)
  plain[2].rpm *= 0.97
  expect calibration.predict(plain, []) fails :wrong_speed(SpinItem { spin: :plain, index: 2 })
}

test "a bad reading is refused" {
  var spins = good_spins()
  bad = each(F64.nan(), F64.infinity(), -F64.infinity())
  edit reading = spins.first[4]
  match each(0..4) {
    0 => reading.rpm = each(bad, 0.0)
    1 => reading.wobble.strength = each(bad, -1.0, 1e200)
    2 => reading.wobble.angle = bad
    else => reading.uncertainty = each(bad, -1.0)
  }

  expect spins.learn() fails :bad_reading(SpinItem { spin: :first_trial, index: 4 })
}

test "a bad weight is refused" {
  drum = seeded_drum(1)
  bad = each(back(0.0, 0.0), back(-5.0, 0.0), back(F64.nan(), 0.0), back(5.0, F64.infinity()))
  weights = [back(50.0, 0.0), bad]
  expect drum.calibration().predict(drum.spin(), weights) fails :bad_weight(1)

  spins = good_spins()
  first = Trial { weights: first_weights, readings: spins.first }
  second = Trial { weights, readings: spins.second }
  expect Calibration.learn(spins.plain, first, second, Tolerances {}) fails :bad_trial_weight(
    SpinItem { spin: :second_trial, index: 1 }
  )
}

test "bad tolerances are refused" {
  bad = each(0.0, 1.0, F64.nan())
  expect good_spins().learn(Tolerances { speed: bad }) fails :bad_tolerances
}
