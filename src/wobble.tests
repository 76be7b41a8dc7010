import random
import ./signals { error, record, sparse_harmonic, wave }

test "a clean wobble is measured exactly, whatever the sensor's offset" {
  period = each(3.01, 4.0, 7.3, 42.857, 500.0)
  peak = each(0.5, 90.0, 200.0, 359.0)
  reading = record(5, period, angle => 2048.0 + wave(3.0, peak, angle)).measured()
  expect reading.wobble.strength.is_near(3.0, 1e-9) and reading.wobble.angle.is_near(peak, 1e-7)
  expect reading.rpm.is_near(60_000.0 / period, 1e-6)

  // Exact marks that are whole samples apart look rounded, and get half a sample's allowance.
  allowance = if period == period.round() { 3.0 * tau * 0.5 / period } else { 0.0 }
  expect reading.uncertainty.is_near(allowance, 1e-9)
}

test "a peak a quarter of a turn after the mark is at 90 degrees" {
  reading = measure([0.0, 1.0, 0.0, -1.0, 0.0, 1.0, 0.0, -1.0], 40.0, [0.0, 4.0, 8.0])
  expect error(reading, 1.0, 90.0) < 1e-12 and reading.rpm == 600.0
}

test "harmonics and a motor's hum are left out" {
  reading = record(60, 83.7, angle => {
    wave(1.0, 70.0, angle)
      + wave(2.0, 10.0, 2.0 * angle)
      + wave(1.0, 0.0, 3.0 * angle)
      + wave(3.0, 0.0, 11.37 * angle)
  }).measured()

  expect error(reading, 1.0, 70.0) < 0.005
}

test "at 4.6 samples a turn, 13% of a harmonic reads as wobble, within the uncertainty" {
  reading = sparse_harmonic().measured()
  expect reading.wobble.strength.is_near(0.127, 0.0005)
    and reading.uncertainty.is_near(0.158, 0.0005)
}

test "the angle follows the marks while the speed drifts" {
  reading = record(100, 60.0, angle => wave(1.0, 123.0, angle), speedup: 0.001).measured()
  expect error(reading, 1.0, 123.0) < 0.001
}

test "an offset that drifts doesn't hide a wobble" {
  reading = record(30, 100.0, angle => wave(0.3, 90.0, angle) + angle / tau).measured()
  expect error(reading, 0.3, 90.0) < 1e-9
}

test "no steady drift changes a reading, whatever else the sensor shows" {
  var rng = random.new(each(0..200))
  (turns, period) = (rng.between(2, 30), 3.1 + 100.0 * rng.float().powi(3))
  (peak, drift) = (360.0 * rng.float(), 10.0 * rng.normal())
  var recording =
    record(turns, period, angle => wave(1.0, peak, angle) + rng.normal(), speedup: 0.001)
  still = recording.measured()
  for at, edit sample in recording.samples { sample += drift * F64(at) / period }
  drifting = recording.measured()
  expect error(drifting, still.wobble.strength, still.wobble.angle) < 1e-9
  expect drifting.uncertainty.is_near(still.uncertainty, 1e-9)
}

test "the uncertainty covers what a settling sensor does, however fast it settles" {
  (turns, time_constant) = (each(2, 5, 30), each(1.0, 3.0, 10.0, 30.0, 300.0))
  reading = record(turns, 83.7, angle => {
    wave(0.3, 90.0, angle) + 20.0 * (-angle / tau / time_constant).exp()
  }).measured()

  expect error(reading, 0.3, 90.0) <= reading.uncertainty
}

test "the uncertainty covers the true wobble about 99 times in 100" {
  turns = each(2, 5, 40)
  var rng = random.new(1), misses = 0
  for _ in 0..2000 {
    reading = record(turns, 16.4, angle => wave(1.0, 40.0, angle) + rng.normal()).measured()
    if error(reading, 1.0, 40.0) > reading.uncertainty { misses += 1 }
  }

  expect 8 <= misses <= 35
}

test "a dead sensor is refused, and doesn't pass for a balanced drum" {
  level = each(0.0, 2.5, 7.0)
  expect record(3, 10.0, _ => level).measured() fails :flat_turn(0)
}

test "a sensor that sticks for one turn is refused" {
  turn = each(0..6)
  recording = record(6, 20.0, angle => {
    if (angle / tau).floor() == F64(turn) { 2.5 } else { 2.5 + angle.cos() }
  })

  expect recording.measured() fails :flat_turn(at) and at == turn
}

test "a sensor that sticks for nearly two turns is refused, though neither is flat throughout" {
  recording = record(3, 100.0, angle => if 0.05 < angle / tau < 1.95 { 0.0 } else { angle.cos() })
  expect recording.measured() fails :flat_turn(0)
}

test "a sensor that sticks is refused once that lasts a turn, wherever it starts" {
  // The turns have 20 samples each, from sample 3 on.
  start = each(0..=60)
  var recording = record(4, 20.0, angle => angle.cos())
  for at in 0..19 { recording.samples[3 + start + at] = 0.1 }
  _ = recording.measured()
  recording.samples[3 + start + 19] = 0.1
  expect recording.measured() fails :flat_turn(at) and at == start / 20
}

test "a balanced drum has no wobble, however faintly its sensor hums" {
  hum = each(1.0, 1e-9)
  reading = record(3, 10.0, angle => 7.0 + wave(hum, 0.0, 2.0 * angle)).measured()
  expect reading.wobble.strength < 1e-14 and reading.uncertainty < 1e-14
}

test "a sensor may be clipped or stuck outside the marks" {
  var recording = record(5, 20.0, angle => angle.cos())
  recording.samples = List.filled(100, 9.0) + recording.samples + List.filled(100, -9.0)
  for edit mark in recording.marks { mark += 100.0 }
  expect error(recording.measured(), 1.0, 0.0) < 1e-9
}

test "a missed or a doubled mark is refused" {
  var missed = record(10, 50.0, angle => angle.cos())
  var doubled = copy missed
  _ = missed.marks.remove(4)
  doubled.marks.insert(7, doubled.marks[6] + 20.0)
  expect missed.measured() fails :uneven_turn(3)
  expect doubled.measured() fails :uneven_turn(6)
}

// Measures a clean wobble whose turns have these lengths.
fn measure_turns(lengths: [F64]) -> Reading {
  var marks: List<F64> = [0.0], samples = List<F64>()
  for at, length in lengths {
    marks.push(marks[at] + length)
    while F64(samples.size) < marks[at + 1] {
      samples.push((tau * (F64(samples.size) - marks[at]) / length).cos())
    }
  }

  measure(samples, 1000.0, marks)
}

test "a turn may differ from the median turn by 10% and one sample, and no more" {
  (median, allowed) = each((10.0, 2.0), (100.0, 11.0), (1000.0, 101.0))
  (odd, sign) = (each(0..5), each(1.0, -1.0))
  var lengths = List.filled(5, median)
  lengths[odd] = median + sign * allowed
  expect error(measure_turns(lengths), 1.0, 0.0) < 1e-9
  lengths[odd] += sign * 0.01
  expect measure_turns(lengths) fails :uneven_turn(at) and at == odd
}

test "turns are compared with their median, and not with their mean or their neighbors" {
  _ = measure_turns([111.0, 89.0, 100.0, 111.0, 89.0])
  expect measure_turns([100.0, 100.0, 100.0, 110.0, 112.0]) fails :uneven_turn(4)
  expect measure_turns([100.0, 100.0, 100.0, 90.0, 88.0]) fails :uneven_turn(4)
}

test "the speed is the average over all the turns" {
  expect measure_turns([95.0, 96.0, 98.0, 104.0, 107.0]).rpm == 600.0
}

test "a recording of two turns is refused if it has a mark too few or too many" {
  first = each(10..100)
  expect measure_turns(each([100.0, 200.0], [200.0, 100.0])) fails :uneven_turn(_)
  expect measure_turns([100.0, F64(first), F64(100 - first)]) fails
}

test "a drum that's still spinning up is refused" {
  expect record(30, 100.0, angle => angle.cos(), speedup: 0.02).measured() fails :uneven_turn(0)
}

test "bad marks are refused" {
  samples = [0.0; 30]
  expect measure(samples, 1.0, []) fails :too_few_marks
  expect measure(samples, 1.0, [0.0, 10.0]) fails :too_few_marks
  expect measure(samples, 1.0, [-0.1, 10.0, 20.0]) fails :bad_mark(0)
  expect measure(samples, 1.0, [0.0, 10.0, each(10.0, 5.0, 30.1, F64.nan())]) fails :bad_mark(2)
  expect measure([], 1.0, [0.0, 10.0, 20.0]) fails :bad_mark(1)
  expect measure(samples, 1.0, [0.0, 2.9, 5.8]) fails :too_few_samples(0)
}

test "bad numbers are refused" {
  var samples = [0.0; 30]
  marks = [0.0, 10.0, 20.0]
  bad = each(F64.nan(), F64.infinity(), 1e200, -1e200)
  expect measure(samples, each(bad, 0.0), marks) fails :bad_sample_rate
  samples[17] = bad
  expect measure(samples, 1.0, marks) fails :bad_sample(17)
}

test "samples and sample rates go up to 1e20, and no further" {
  (marks, over) = ([0.0, 4.0, 8.0], 1.000001e20)
  var samples = [1e20, 0.0, -1e20, 0.0, 1e20, 0.0, -1e20, 0.0, 0.0]
  reading = measure(samples, 1e20, marks)
  expect reading.is_in_range() and error(reading, 1e20, 0.0) < 1e6
  expect measure(samples, over, marks) fails :bad_sample_rate

  // This one is outside the marks.
  samples[8] = each(over, -over)
  expect measure(samples, 1.0, marks) fails :bad_sample(8)
}

test "any recording is refused or gives finite numbers" (samples: [F64; 12], rate: F64, at: F64) {
  reading = measure(samples, rate, [0.0, each(at, 6.0), 12.0]) catch _ { return }
  expect reading.rpm.is_finite() and reading.uncertainty.is_finite()
  expect reading.wobble.strength.is_finite() and 0.0 <= reading.wobble.angle < 360.0
}
