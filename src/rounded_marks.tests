import random
import ./calibration { Calibration, Tolerances, Trial }
import ./drums { back, front, two_reading_calibration }
import ./signals { Recording, error, record, wave }
import ./similarity
import ./wobble { Reading }

test "marks that fall between samples are taken at their word" {
  expect shared_error(each([2.3, 52.6, 102.9], [2.0, 52.5, 103.0])) == 0.0
}

test "marks count as rounded if each is within a hundredth of whole samples from the first" {
  (first, at, sign) = (each(0.0, 0.7, 2.3, 1e6), each(0..4), each(1.0, -1.0))
  var marks = List.filled_by(4, turn => 1.0 + first + F64(50 * turn))
  marks[at] += sign * 0.01
  expect shared_error(marks) == 0.5
  marks[at] += sign * 1e-6
  expect shared_error(marks) == 0.0
}

test "marks are compared with the first, and not with their neighbors" {
  expect shared_error([0.0, 50.006, 100.012]) == 0.0
  expect shared_error([0.0, 50.009, 99.991]) == 0.5
}

test "if the lengths repeat every few turns, the error is half a sample over that many" {
  (turns, shift) = (each(1, 2, 3, 7), each(0.0, 0.5, 0.7))
  marks = List.filled_by(4 * turns + 1, at => F64(50 * at + at / turns) + shift)
  expect shared_error(marks).is_near(0.5 / F64(turns), 1e-9)
}

test "marks that stray too far for a steady speed share no error" {
  expect shared_error([0.0, 52.0, 100.0, 148.0, 200.0]) == 0.0
}

// Tries every length of turn, through every mark.
fn most_in_step(marks: [Int]) -> Int {
  var most = 0
  for length in 46..=54 {
    for from, mark in marks {
      var count = 0
      for at, other in marks {
        if other == mark + length * (at - from) { count += 1 }
      }

      most = max(most, count)
    }
  }

  most
}

test "the error is the full half sample just when three quarters of the marks are in step" {
  // Each mark is early, on time or late, in every combination.
  (size, shift) = (each(3..=9), each(0.0, 0.7))
  for slips in 0..Int.pow(3, size) {
    marks = List.filled_by(size, at => 50 * at + slips / Int.pow(3, at) % 3)
    error = shared_error(marks.map(mark => F64(mark) + shift))
    expect error <= 0.5 and (error == 0.5) == (F64(most_in_step(marks)) >= 0.75 * F64(size))
  }
}

test "marks may be rounded to whole samples" {
  var recording = record(200, 8.37, angle => wave(1.0, 40.0, angle))
  for edit mark in recording.marks { mark = mark.round() }
  expect error(recording.measured(), 1.0, 40.0) < 0.03
}

test "the uncertainty covers what rounding the marks does, at any speed" {
  // A station may report the nearest sample, or the middle of the gap in which it saw the mark.
  (turns, shift) = (each(2, 5, 40), each(0.0, 0.5))
  var rng = random.new(1)
  for _ in 0..300 {
    // The errors don't average out if a few turns make nearly a whole number of samples.
    parts = rng.between(1, 5)
    period = F64(rng.between(10 * parts, 60 * parts)) / F64(parts) + rng.float().powi(8)
    peak = 360.0 * rng.float()
    var recording = record(turns, period, angle => wave(3.0, peak, angle), lead: 2.0 + rng.float())
    for edit mark in recording.marks { mark = (mark - shift).round() + shift }
    reading = recording.measured()
    expect error(reading, 3.0, peak) <= reading.uncertainty
  }
}

test "rounded marks cost little certainty where their errors average out" {
  // Half a sample would be 7% of the strength.
  (period, speedup) = each((42.87, 0.0), (43.0, 0.0001), (43.0, -0.0001))
  var recording = record(70, period, angle => wave(1.0, 40.0, angle), speedup)
  for edit mark in recording.marks { mark = mark.round() }
  reading = recording.measured()
  expect error(reading, 1.0, 40.0) <= reading.uncertainty < 0.02
}

// Reads two sensors by these marks, on a drum that really first passes its mark at `lead`.
fn marked_spin(
  marks: [F64],
  lead: F64,
  at_front: F64,
  at_back: F64 = 1.0,
  period: F64 = 50.0,
  peak: F64 = 0.0,
) -> List<Reading> {
  [at_front, at_back].map(strength => {
    exact = record(marks.size - 1, period, angle => wave(strength, peak, angle), lead: lead)
    Recording { ..exact, marks }.measured()
  })
}

test "marks that round the other way don't pass for the effect of a forgotten trial weight" {
  down = List.filled_by(61, turn => F64(2 + 50 * turn))
  up = down.map(mark => mark + 1.0)
  plain = marked_spin(down, 2.4, 5.0, peak: 40.0)
  forgotten = Trial { weights: [front(50.0, 0.0)], readings: marked_spin(up, 2.6, 5.0, peak: 40.0) }
  second = Trial {
    weights: [back(50.0, 0.0)],
    readings: marked_spin(down, 2.4, 5.0, 9.0, peak: 40.0),
  }

  tolerances = Tolerances {}
  expect Calibration.learn(plain, forgotten, second, tolerances) fails :trial_too_weak(:first_trial)
}

// The first trial's drum passes its mark at `trial_lead`, and the others' at `lead`.
fn expect_only_a_real_trial_to_count(marks: [F64], lead: F64, trial_lead: F64) {
  plain = marked_spin(marks, lead, 10.0)
  forgotten = Trial { weights: [front(10.0, 0.0)], readings: marked_spin(marks, trial_lead, 10.0) }
  real = Trial { weights: [front(10.0, 0.0)], readings: marked_spin(marks, trial_lead, 20.0) }
  second = Trial { weights: [back(10.0, 0.0)], readings: marked_spin(marks, lead, 10.0, 11.0) }
  tolerances = Tolerances {}
  expect Calibration.learn(plain, forgotten, second, tolerances) fails :trial_too_weak(:first_trial)
  expect two_reading_calibration(rpm: 1200.0).adjust(plain, forgotten) fails :trial_too_weak(:trial)
  _ = Calibration.learn(plain, real, second, tolerances)
}

test "a forgotten trial weight is refused if marks were kept in seconds, or had a delay taken off" {
  marks = each(
    List.filled_by(60, turn => F64(1 + 50 * turn) / 1000.0 * 1000.0),
    List.filled_by(60, turn => 0.7 + F64(50 * turn)),
  )

  expect_only_a_real_trial_to_count(marks, 0.05, 0.95)
  reading = marked_spin(marks, 0.05, 10.0)[0]
  expect reading.wobble.strength.is_near(10.0, 0.005) and reading.uncertainty.is_near(0.63, 0.005)
}

test "a forgotten trial weight is refused if one mark is late and another early" {
  var marks = List.filled_by(60, turn => F64(2 + 50 * turn))
  (marks[20], marks[40]) = (1003.0, 2001.0)
  expect_only_a_real_trial_to_count(marks, 1.55, 2.45)
  expect 0.62 < marked_spin(marks, 1.55, 10.0)[0].uncertainty < 0.7
}

test "marks that slip cost little certainty if turns aren't a whole number of samples" {
  var marks = List.filled_by(60, turn => 2.04 + 50.3 * F64(turn))
  expect marked_spin(marks, 2.04, 10.0, period: 50.3)[0].uncertainty < 0.001

  for edit mark in marks { mark = mark.round() }
  marks[20] += 1.0
  marks[40] -= 1.0
  expect marked_spin(marks, 2.04, 10.0, period: 50.3)[0].uncertainty.is_near(0.08, 0.005)
}

// Spins one drum twice, with each mark noticed at the next sample and then passed through `report`.
// The second spin mustn't pass for a trial.
fn expect_the_same_drum(
  turns: Int,
  period: F64,
  edit rng: random.Rng,
  report: fn(List<F64>) -> List<F64>,
) {
  spins = List.filled_by(2, _ => {
    var recording = record(turns, period, angle => wave(10.0, 40.0, angle), lead: 3.0 + rng.float())
    recording.marks = report(recording.marks.map(mark => mark.ceil()))
    List.filled(2, recording.measured())
  })

  expect not similarity.differs_from_plain(spins[1], spins[0], 1e-12)
}

test "rounding never passes for a trial, whatever the station then does to its marks" {
  var rng = random.new(each(0..400)), noise = random.new(1)
  parts = rng.between(1, 4)
  period = F64(rng.between(10 * parts, 60 * parts)) / F64(parts) + rng.float().powi(8)

  // It takes off a delay, and keeps the marks in seconds, perhaps to just a few decimal places.
  (delay, rate, blur) = (2.0 * rng.float(), 1000.0 + 44_000.0 * rng.float(), each(0.0, 0.009))
  expect_the_same_drum(rng.between(2, 60), period, edit rng, marks => {
    marks.map(mark => (mark - delay + blur * noise.float()) / rate * rate)
  })
}

test "rounding never passes for a trial, though up to a quarter of the marks slip" {
  var rng = random.new(each(0..400)), noise = random.new(1)
  (period, delay) = (F64(rng.between(30, 100)), each(0.0, 0.3))
  expect_the_same_drum(rng.between(3, 60), period, edit rng, marks => {
    var slips = List.filled(marks.size, 0.0)
    for at in 0..noise.below(marks.size / 4 + 1) { slips[at] = F64(2 * noise.below(2) - 1) }
    noise.shuffle(edit slips)
    List.filled_by(marks.size, at => marks[at] + slips[at] - delay)
  })
}
