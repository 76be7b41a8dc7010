import random
import ./drums { Drum, back, front, random_drum, seeded_drum, spin, two_reading_calibration }
import ./trials { with_noise }

test "the ideal correction is opposite the drum's flaws" {
  drum = Drum { ..seeded_drum(each(0..20)), flaws: [front(33.0, 10.0), back(21.0, 250.0)] }
  ideal = drum.calibration().ideal_correction(drum.spin())
  expect ideal.front.grams.is_near(33.0, 1e-9) and ideal.front.angle.is_near(190.0, 1e-9)
  expect ideal.back.grams.is_near(21.0, 1e-9) and ideal.back.angle.is_near(70.0, 1e-9)
  expect ideal.front.end == :front and ideal.back.end == :back
}

test "when the speeds disagree, no weights near the ideal ones do better" {
  var rng = random.new(each(0..20))
  drum = random_drum(edit rng)
  (calibration, plain) = (drum.calibration(), with_noise(drum.spin(), 1.0, edit rng))
  ideal = calibration.ideal_correction(plain)
  nudge =
    each(front(0.001, each(0.0, 90.0, 180.0, 270.0)), back(0.001, each(0.0, 90.0, 180.0, 270.0)))
  best = calibration.predict(plain, [ideal.front, ideal.back])
  nudged = calibration.predict(plain, [ideal.front, ideal.back, nudge])
  expect norm(best.map(each => each.phasor())) < norm(nudged.map(each => each.phasor()))
}

test "a balanced drum's ideal correction weighs nothing" {
  drum = Drum { ..seeded_drum(1), flaws: [] }
  ideal = drum.calibration().ideal_correction(drum.spin())
  expect ideal.front.grams == 0.0 and ideal.back.grams == 0.0
}

test "the ideal correction can be predicted when one end needs nothing" {
  (calibration, plain) = (two_reading_calibration(), spin((1.0, 0.0)))
  ideal = calibration.ideal_correction(plain)
  expect ideal.front.grams.is_near(10.0, 1e-9) and ideal.front.angle.is_near(180.0, 1e-9)
  expect ideal.back.grams == 0.0
  expect calibration.predict(plain, [ideal.front, ideal.back]).all(each => each.strength < 1e-12)
  _ = calibration.predict(plain, [front(1e-9, 0.0)])
  expect calibration.predict(plain, [front(-1.0, 0.0)]) fails :bad_weight(0)
}

test "an ideal correction is predicted to cancel the flaws, however slight either is" {
  (at_front, at_back) = (each(0.0, 1e-300, 1e-9, 25.0), each(0.0, 1e-300, 1e-9, 25.0))
  var drum = seeded_drum(each(0..10))
  calibration = drum.calibration()
  drum.flaws = [front(at_front, 10.0), back(at_back, 250.0)]
  ideal = calibration.ideal_correction(drum.spin())
  predicted = calibration.predict(drum.spin(), [ideal.front, ideal.back])
  expect predicted.all(each => each.strength <= 1e-12 * (at_front + at_back))
}
