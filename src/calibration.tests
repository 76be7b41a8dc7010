import ./drums { are_alike, back, front, seeded_drum, simple_drum }

test "a prediction is what the drum then does" {
  drum = seeded_drum(each(0..50))
  weights = [front(12.0, 77.0), back(30.0, 300.0), back(5.0, -15.0)]
  expect are_alike(drum.calibration().predict(drum.spin(), weights), drum.spin(weights))
}

test "a calibration serves another drum of the same model" {
  var drum = seeded_drum(3)
  calibration = drum.calibration()
  drum.flaws = [front(9.0, 1.0), back(70.0, 2.0)]
  weights = [back(20.0, 180.0)]
  expect are_alike(calibration.predict(drum.spin(), weights), drum.spin(weights))
}

test "a reading that the weights don't affect is predicted as it was measured" {
  drum = simple_drum([front(10.0, F64(each(0..40)) * 9.1), back(20.0, 5.0)])
  plain = drum.spin()
  expect drum.calibration().predict(plain, []) == plain.map(reading => reading.wobble)
  expect drum.calibration().predict(plain, [back(5.0, 0.0)])[0] == plain[0].wobble
}

test "a prediction's masses go from nothing to a tonne" {
  drum = seeded_drum(1)
  (limit, beyond) = each((0.0, -1e-300), (1e6, 1.0001e6))
  _ = drum.calibration().predict(drum.spin(), [front(limit, 0.0)])
  expect drum.calibration().predict(drum.spin(), [front(beyond, 0.0)]) fails :bad_weight(0)
}

test "whole turns in an angle make no difference, however many" {
  drum = seeded_drum(1)
  weight = front(20.0, 40.0 + 360.0 * each(1.0, -1.0, 1e12, -1e12))
  expect are_alike(
    drum.calibration().predict(drum.spin(), [weight]),
    drum.spin([front(20.0, 40.0)]),
  )
}
