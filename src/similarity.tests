// Finds the line between spins that are accepted and those that aren't. Each figure is worked out
// by hand from NOTES.md: a difference has to be more than three times what could explain it.

import ./drums { back, seeded_drum, silent, spin }

// These scale a figure to just either side of the line.
const under = 0.9999
const over = 1.0001

test "a trial has to differ from the plain spin by three times the noise in both" {
  (plain, other) = (spin((0.0, 0.0), front_uncertainty: 1.0), spin((0.0, 0.0), (1000.0, 0.0)))
  (weak, strong) = (
    spin((9.0 * under, 0.0), front_uncertainty: 2.0),
    spin((9.0 * over, 0.0), front_uncertainty: 2.0),
  )
  expect check_distinct(plain, weak, other, 0.0) fails :trial_too_weak(:first_trial)
  expect check_distinct(plain, other, weak, 0.0) fails :trial_too_weak(:second_trial)
  check_distinct(plain, strong, other, 0.0)
  check_distinct(plain, other, strong, 0.0)
}

test "noise and repeatability add up within a reading, and in squares across readings" {
  // The trial's readings are in doubt by 0.2 + 1% of 10, and by 0.4. That's 0.5 together.
  plain = spin((10.0, 0.0))
  other = spin((1000.0, 0.0))
  var trial = spin((10.0, 0.0), front_uncertainty: 0.2)
  line = 3.0 * (0.5 + 0.1)
  trial[1].uncertainty = 0.4 - 0.01 * line

  trial[1].wobble.strength = line * under
  expect check_distinct(plain, trial, other, 0.01) fails :trial_too_weak(:first_trial)
  trial[1].wobble.strength = line * over
  check_distinct(plain, trial, other, 0.01)
}

test "a trial has to add three times the doubt that all three spins leave about it" {
  // The trial does `factor` times what the other does, and a little more in the second reading. So
  // the other's doubt of 2 counts `factor` times, and the plain spin's 4 counts `1 - factor` times.
  (factor, doubt) = each((0.5, 1.0 + 1.0 + 2.0), (3.0, 1.0 + 6.0 + 8.0), (-2.0, 1.0 + 4.0 + 12.0))
  (plain, other) =
    (spin((0.0, 0.0), front_uncertainty: 4.0), spin((1e6, 0.0), front_uncertainty: 2.0))
  shared = (factor.abs() * 1e6, if factor < 0.0 { 180.0 } else { 0.0 })
  alike = spin(shared, (3.0 * doubt * under, 0.0), front_uncertainty: 1.0)
  unlike = spin(shared, (3.0 * doubt * over, 0.0), front_uncertainty: 1.0)

  expect check_distinct(plain, alike, other, 0.0) fails :trials_too_similar
  expect check_distinct(plain, other, alike, 0.0) fails :trials_too_similar
  check_distinct(plain, unlike, other, 0.0)
  check_distinct(plain, other, unlike, 0.0)
}

test "it isn't enough for just one of the trials to add to the other" {
  // No multiple of the noisy trial comes near the clean one, but the reverse is within 3.
  (plain, clean, noisy) =
    (silent(), spin((100.0, 0.0)), spin((4.0, 0.0), (2.9, 0.0), front_uncertainty: 1.0))
  expect check_distinct(plain, clean, noisy, 0.0) fails :trials_too_similar
  expect check_distinct(plain, noisy, clean, 0.0) fails :trials_too_similar
}

test "a difference too small to square isn't trusted, even if the spins claim to be exact" {
  (plain, first, second) = (silent(), spin((1e-155, 0.0)), spin((0.0, 0.0), (1.0, 0.0)))
  expect check_distinct(plain, first, second, 0.01) fails :trial_too_weak(:first_trial)
}

test "a trial has to differ by three times what a difference in speed could explain" {
  // A spin that's 2% faster or slower than the other is in doubt by 1.02 squared, less 1.
  rpm = each(1000.0 * 1.02, 1000.0 / 1.02)
  line = 3.0 * 0.0404 * 100.0
  (trial, other) = (spin((100.0, 0.0), rpm: rpm), spin((0.0, 0.0), (1e6, 0.0)))
  expect check_distinct(spin((100.0 - line * under, 0.0)), trial, other, 0.0) fails :trial_too_weak(
    :first_trial
  )
  check_distinct(spin((100.0 - line * over, 0.0)), trial, other, 0.0)
}

test "no difference in speed passes for the effect of a weight that fell off" {
  drum = seeded_drum(1)
  ratio = each(0.01, 0.3, 0.4, 0.5, 0.8, 0.98, 1.02, 1.5, 1.99)
  var trial = drum.spin()
  for edit reading in trial {
    reading.rpm *= ratio
    reading.wobble.strength *= ratio * ratio
  }

  other = drum.spin([back(50.0, 90.0)])
  expect check_distinct(drum.spin(), trial, other, 0.01) fails :trial_too_weak(:first_trial)
}
