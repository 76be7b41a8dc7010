import random
import ./calibration { Calibration, Tolerances, Trial }
import ./drums { back, front, two_reading_calibration }
import ./similarity

type Recording { samples: List<F64>, marks: List<F64> }

// Records a drum that starts at `period` samples a turn, and gains `speedup` of that speed with
// each such period. `signal` is given the radians that the drum has turned since its first mark.
fn record(
  turns: Int,
  period: F64,
  signal: fn(F64) -> F64,
  speedup: F64 = 0.0,
  lead: F64 = 2.3,
) -> Recording {
  marks = List.filled_by(turns + 1, turn => {
    lead + period * 2.0 * F64(turn) / (1.0 + (1.0 + 2.0 * speedup * F64(turn)).sqrt())
  })

  var samples = List<F64>()
  while F64(samples.size) < marks[turns] + 5.0 {
    time = (F64(samples.size) - lead) / period
    samples.push(signal(tau * (time + speedup * time * time / 2.0)))
  }

  Recording { samples, marks }
}

fn Recording.measured(self) -> Reading { measure(@samples, 1000.0, @marks) }

fn wave(strength: F64, peak: F64, angle: F64) -> F64 {
  strength * (angle - peak.to_radians()).cos()
}

fn error(reading: Reading, strength: F64, angle: F64) -> F64 {
  reading.wobble.phasor().minus(Phasor.polar(strength, angle)).length()
}

test "a clean wobble is measured exactly, whatever the sensor's offset" {
  period = each(3.01, 4.0, 7.3, 42.857, 500.0)
  peak = each(0.5, 90.0, 200.0, 359.0)
  reading = record(5, period, angle => 2048.0 + wave(3.0, peak, angle)).measured()
  expect reading.wobble.strength.is_near(3.0, 1e-9) and reading.wobble.angle.is_near(peak, 1e-7)
  expect reading.rpm.is_near(60_000.0 / period, 1e-6)

  // Exact marks that are whole samples apart look rounded, and get half a sample's allowance.
  allowance = if period == period.round() { 3.0 * tau * 0.5 / period } else { 0.0 }
  expect reading.uncertainty.is_near(allowance, 1e-9)
}

test "a peak a quarter of a turn after the mark is at 90 degrees" {
  reading = measure([0.0, 1.0, 0.0, -1.0, 0.0, 1.0, 0.0, -1.0], 40.0, [0.0, 4.0, 8.0])
  expect error(reading, 1.0, 90.0) < 1e-12 and reading.rpm == 600.0
}

test "harmonics and a motor's hum are left out" {
  reading = record(60, 83.7, angle => {
    wave(1.0, 70.0, angle)
      + wave(2.0, 10.0, 2.0 * angle)
      + wave(1.0, 0.0, 3.0 * angle)
      + wave(3.0, 0.0, 11.37 * angle)
  }).measured()

  expect error(reading, 1.0, 70.0) < 0.005
}

test "the angle follows the marks while the speed drifts" {
  reading = record(100, 60.0, angle => wave(1.0, 123.0, angle), speedup: 0.001).measured()
  expect error(reading, 1.0, 123.0) < 0.001
}

test "an offset that drifts doesn't hide a wobble" {
  reading = record(30, 100.0, angle => wave(0.3, 90.0, angle) + angle / tau).measured()
  expect error(reading, 0.3, 90.0) < 1e-9
}

test "no steady drift changes a reading, whatever else the sensor shows" {
  var rng = random.new(each(0..200))
  (turns, period) = (rng.between(2, 30), 3.1 + 100.0 * rng.float().powi(3))
  (peak, drift) = (360.0 * rng.float(), 10.0 * rng.normal())
  var recording =
    record(turns, period, angle => wave(1.0, peak, angle) + rng.normal(), speedup: 0.001)
  still = recording.measured()
  for at, edit sample in recording.samples { sample += drift * F64(at) / period }
  drifting = recording.measured()
  expect error(drifting, still.wobble.strength, still.wobble.angle) < 1e-9
  expect drifting.uncertainty.is_near(still.uncertainty, 1e-9)
}

test "the uncertainty covers what a settling sensor does, however fast it settles" {
  (turns, time_constant) = (each(2, 5, 30), each(1.0, 3.0, 10.0, 30.0, 300.0))
  reading = record(turns, 83.7, angle => {
    wave(0.3, 90.0, angle) + 20.0 * (-angle / tau / time_constant).exp()
  }).measured()

  expect error(reading, 0.3, 90.0) <= reading.uncertainty
}

test "the uncertainty covers the true wobble about 99 times in 100" {
  turns = each(2, 5, 40)
  var rng = random.new(1), misses = 0
  for _ in 0..2000 {
    reading = record(turns, 16.4, angle => wave(1.0, 40.0, angle) + rng.normal()).measured()
    if error(reading, 1.0, 40.0) > reading.uncertainty { misses += 1 }
  }

  expect 8 <= misses <= 35
}

test "a dead sensor is refused, and doesn't pass for a balanced drum" {
  level = each(0.0, 2.5, 7.0)
  expect record(3, 10.0, _ => level).measured() fails :flat_turn(0)
}

test "a sensor that sticks for one turn is refused" {
  turn = each(0..6)
  recording = record(6, 20.0, angle => {
    if (angle / tau).floor() == F64(turn) { 2.5 } else { 2.5 + angle.cos() }
  })

  expect recording.measured() fails :flat_turn(at) and at == turn
}

test "a sensor that sticks for nearly two turns is refused, though neither is flat throughout" {
  recording = record(3, 100.0, angle => if 0.05 < angle / tau < 1.95 { 0.0 } else { angle.cos() })
  expect recording.measured() fails :flat_turn(0)
}

test "a sensor that sticks is refused once that lasts a turn, wherever it starts" {
  // The turns have 20 samples each, from sample 3 on.
  start = each(0..=60)
  var recording = record(4, 20.0, angle => angle.cos())
  for at in 0..19 { recording.samples[3 + start + at] = 0.1 }
  _ = recording.measured()
  recording.samples[3 + start + 19] = 0.1
  expect recording.measured() fails :flat_turn(at) and at == start / 20
}

test "a balanced drum has no wobble, however faintly its sensor hums" {
  hum = each(1.0, 1e-9)
  reading = record(3, 10.0, angle => 7.0 + wave(hum, 0.0, 2.0 * angle)).measured()
  expect reading.wobble.strength < 1e-14 and reading.uncertainty < 1e-14
}

test "a wobble that's clipped is refused, at either end of the sensor's range" {
  period = each(12.0, 16.4, 20.0, 50.0, 83.7, 400.0)
  (low, high) = each((-0.5, 0.5), (-2.0, 0.5), (-0.5, 2.0), (-0.001, 0.001))
  expect record(20, period, angle => angle.cos().clamp(low, high)).measured() fails :clipped
}

test "clipping is refused before it costs a wobble 1% of its strength" {
  // The converter has 2,000 steps from zero to the wobble's peak.
  (period, limit, noise) = (each(41.3, 171.4), 2000 - 20 * each(0..15), each(0.0, 1.0, 20.0))
  var rng = random.new(1)
  recording = record(30, period, angle => {
    (2000.0 * angle.cos() + noise * rng.normal()).round().clamp(-F64(limit), F64(limit))
  })

  reading = recording.measured() catch :clipped { return }
  expect error(reading, 2000.0, 0.0) < 20.0
}

test "a hum that's clipped is refused, even if each of its peaks is a single sample" {
  (period, limit) = (each(10.3, 20.0, 41.3), each(2.0, 8.0))
  var rng = random.new(1)
  recording = record(30, period, angle => {
    (angle.cos() + wave(9.0, 0.0, 4.37 * angle) + 0.01 * rng.normal()).clamp(-limit, limit)
  })

  expect recording.measured() fails :clipped
}

test "a clean wave that hits the same peak on every turn isn't taken for clipping" {
  (period, multiple, start) = (each(4..50), each(1.0, 2.0, 3.0), each(0.0, 0.5))
  samples =
    List.filled_by(40 * period, at => (multiple * tau * (start + F64(at)) / F64(period)).cos())
  _ = measure(samples, 1000.0, List.filled_by(41, turn => F64(turn * period)))
}

test "a peak that's only flattened by a converter's steps isn't taken for clipping" {
  (period, strength) = (each(8.0, 20.0, 41.3, 400.0), each(3.0, 10.49, 100.3, 2000.0))
  (noise, harmonic) = (each(0.0, 0.1, 1.0), each(0.0, 0.5))
  var rng = random.new(1)
  var recording = record(30, period, angle => {
    signal = wave(strength, 40.0, angle) + wave(harmonic * strength, 10.0, 2.0 * angle)
    2048.0 + signal + noise * rng.normal()
  })

  smooth = recording.measured().wobble
  for edit sample in recording.samples { sample = sample.round() }
  expect error(recording.measured(), smooth.strength, smooth.angle) < 0.5
}

test "a sensor may be clipped or stuck outside the marks" {
  var recording = record(5, 20.0, angle => angle.cos())
  recording.samples = List.filled(100, 9.0) + recording.samples + List.filled(100, -9.0)
  for edit mark in recording.marks { mark += 100.0 }
  expect error(recording.measured(), 1.0, 0.0) < 1e-9
}

test "marks may be rounded to whole samples" {
  var recording = record(200, 8.37, angle => wave(1.0, 40.0, angle))
  for edit mark in recording.marks { mark = mark.round() }
  expect error(recording.measured(), 1.0, 40.0) < 0.03
}

test "the uncertainty covers what rounding the marks does, at any speed" {
  // A station may report the nearest sample, or the middle of the gap in which it saw the mark.
  (turns, shift) = (each(2, 5, 40), each(0.0, 0.5))
  var rng = random.new(1)
  for _ in 0..300 {
    // The errors don't average out if a few turns make nearly a whole number of samples.
    parts = rng.between(1, 5)
    period = F64(rng.between(10 * parts, 60 * parts)) / F64(parts) + rng.float().powi(8)
    peak = 360.0 * rng.float()
    var recording = record(turns, period, angle => wave(3.0, peak, angle), lead: 2.0 + rng.float())
    for edit mark in recording.marks { mark = (mark - shift).round() + shift }
    reading = recording.measured()
    expect error(reading, 3.0, peak) <= reading.uncertainty
  }
}

test "rounded marks cost little certainty where their errors average out" {
  // Half a sample would be 7% of the strength.
  (period, speedup) = each((42.87, 0.0), (43.0, 0.0001), (43.0, -0.0001))
  var recording = record(70, period, angle => wave(1.0, 40.0, angle), speedup)
  for edit mark in recording.marks { mark = mark.round() }
  reading = recording.measured()
  expect error(reading, 1.0, 40.0) <= reading.uncertainty < 0.02
}

// Reads two sensors at exactly 50 samples a turn, with the marks rounded to whole samples.
fn rounded_spin(at_front: F64, at_back: F64, lead: F64) -> List<Reading> {
  [at_front, at_back].map(strength => {
    var recording = record(60, 50.0, angle => wave(strength, 40.0, angle), lead: lead)
    for edit mark in recording.marks { mark = mark.round() }
    recording.measured()
  })
}

test "marks that round the other way don't pass for the effect of a forgotten trial weight" {
  plain = rounded_spin(5.0, 1.0, 2.4)
  forgotten = Trial { weights: [front(50.0, 0.0)], readings: rounded_spin(5.0, 1.0, 2.6) }
  second = Trial { weights: [back(50.0, 0.0)], readings: rounded_spin(5.0, 9.0, 2.4) }
  tolerances = Tolerances {}
  expect Calibration.learn(plain, forgotten, second, tolerances) fails :trial_too_weak(:first_trial)
}

// Reads two sensors for 3,000 samples, on a drum that first passes its mark at `lead`.
fn marked_spin(
  marks: [F64],
  lead: F64,
  at_front: F64,
  at_back: F64 = 1.0,
  period: F64 = 50.0,
) -> List<Reading> {
  [at_front, at_back].map(strength => {
    samples = List.filled_by(3000, at => strength * (tau * (F64(at) - lead) / period).cos())
    measure(samples, 1000.0, marks)
  })
}

// The first trial's drum passes its mark at `trial_lead`, and the others' at `lead`.
fn expect_only_a_real_trial_to_count(marks: [F64], lead: F64, trial_lead: F64) {
  plain = marked_spin(marks, lead, 10.0)
  forgotten = Trial { weights: [front(10.0, 0.0)], readings: marked_spin(marks, trial_lead, 10.0) }
  real = Trial { weights: [front(10.0, 0.0)], readings: marked_spin(marks, trial_lead, 20.0) }
  second = Trial { weights: [back(10.0, 0.0)], readings: marked_spin(marks, lead, 10.0, 11.0) }
  tolerances = Tolerances {}
  expect Calibration.learn(plain, forgotten, second, tolerances) fails :trial_too_weak(:first_trial)
  expect two_reading_calibration(rpm: 1200.0).adjust(plain, forgotten) fails :trial_too_weak(:trial)
  _ = Calibration.learn(plain, real, second, tolerances)
}

test "a forgotten trial weight is refused if marks were kept in seconds, or had a delay taken off" {
  marks = each(
    List.filled_by(60, turn => F64(1 + 50 * turn) / 1000.0 * 1000.0),
    List.filled_by(60, turn => 0.7 + F64(50 * turn)),
  )

  expect_only_a_real_trial_to_count(marks, 0.05, 0.95)
  reading = marked_spin(marks, 0.05, 10.0)[0]
  expect reading.wobble.strength.is_near(10.0, 0.005) and reading.uncertainty.is_near(0.63, 0.005)
}

test "a forgotten trial weight is refused if one mark is late and another early" {
  var marks = List.filled_by(60, turn => F64(2 + 50 * turn))
  (marks[20], marks[40]) = (1003.0, 2001.0)
  expect_only_a_real_trial_to_count(marks, 1.55, 2.45)
  expect 0.62 < marked_spin(marks, 1.55, 10.0)[0].uncertainty < 0.7
}

test "marks that slip cost little certainty if turns aren't a whole number of samples" {
  var marks = List.filled_by(60, turn => 2.04 + 50.3 * F64(turn))
  expect marked_spin(marks, 2.04, 10.0, period: 50.3)[0].uncertainty < 0.001

  for edit mark in marks { mark = mark.round() }
  marks[20] += 1.0
  marks[40] -= 1.0
  expect marked_spin(marks, 2.04, 10.0, period: 50.3)[0].uncertainty.is_near(0.08, 0.005)
}

// Spins one drum twice, with each mark noticed at the next sample and then passed through `report`.
// The second spin mustn't pass for a trial.
fn expect_the_same_drum(
  turns: Int,
  period: F64,
  edit rng: random.Rng,
  report: fn(List<F64>) -> List<F64>,
) {
  spins = List.filled_by(2, _ => {
    var recording = record(turns, period, angle => wave(10.0, 40.0, angle), lead: 3.0 + rng.float())
    recording.marks = report(recording.marks.map(mark => mark.ceil()))
    List.filled(2, recording.measured())
  })

  expect not similarity.differs_from_plain(spins[1], spins[0], 1e-12)
}

test "rounding never passes for a trial, whatever the station then does to its marks" {
  var rng = random.new(each(0..400)), noise = random.new(1)
  parts = rng.between(1, 4)
  period = F64(rng.between(10 * parts, 60 * parts)) / F64(parts) + rng.float().powi(8)

  // It takes off a delay, and keeps the marks in seconds, perhaps to just a few decimal places.
  (delay, rate, blur) = (2.0 * rng.float(), 1000.0 + 44_000.0 * rng.float(), each(0.0, 0.009))
  expect_the_same_drum(rng.between(2, 60), period, edit rng, marks => {
    marks.map(mark => (mark - delay + blur * noise.float()) / rate * rate)
  })
}

test "rounding never passes for a trial, though up to a quarter of the marks slip" {
  var rng = random.new(each(0..400)), noise = random.new(1)
  (period, delay) = (F64(rng.between(30, 100)), each(0.0, 0.3))
  expect_the_same_drum(rng.between(3, 60), period, edit rng, marks => {
    var slips = List.filled(marks.size, 0.0)
    for at in 0..noise.below(marks.size / 4 + 1) { slips[at] = F64(2 * noise.below(2) - 1) }
    noise.shuffle(edit slips)
    List.filled_by(marks.size, at => marks[at] + slips[at] - delay)
  })
}

test "a missed or a doubled mark is refused" {
  var missed = record(10, 50.0, angle => angle.cos())
  var doubled = copy missed
  _ = missed.marks.remove(4)
  doubled.marks.insert(7, doubled.marks[6] + 20.0)
  expect missed.measured() fails :uneven_turn(3)
  expect doubled.measured() fails :uneven_turn(6)
}

// Measures a clean wobble whose turns have these lengths.
fn measure_turns(lengths: [F64]) -> Reading {
  var marks: List<F64> = [0.0], samples = List<F64>()
  for at, length in lengths {
    marks.push(marks[at] + length)
    while F64(samples.size) < marks[at + 1] {
      samples.push((tau * (F64(samples.size) - marks[at]) / length).cos())
    }
  }

  measure(samples, 1000.0, marks)
}

test "a turn may differ from the median turn by 10% and one sample, and no more" {
  (median, allowed) = each((10.0, 2.0), (100.0, 11.0), (1000.0, 101.0))
  (odd, sign) = (each(0..5), each(1.0, -1.0))
  var lengths = List.filled(5, median)
  lengths[odd] = median + sign * allowed
  expect error(measure_turns(lengths), 1.0, 0.0) < 1e-9
  lengths[odd] += sign * 0.01
  expect measure_turns(lengths) fails :uneven_turn(at) and at == odd
}

test "turns are compared with their median, and not with their mean or their neighbors" {
  _ = measure_turns([111.0, 89.0, 100.0, 111.0, 89.0])
  expect measure_turns([100.0, 100.0, 100.0, 110.0, 112.0]) fails :uneven_turn(4)
  expect measure_turns([100.0, 100.0, 100.0, 90.0, 88.0]) fails :uneven_turn(4)
}

test "the speed is the average over all the turns" {
  expect measure_turns([95.0, 96.0, 98.0, 104.0, 107.0]).rpm == 600.0
}

test "a recording of two turns is refused if it has a mark too few or too many" {
  first = each(10..100)
  expect measure_turns(each([100.0, 200.0], [200.0, 100.0])) fails :uneven_turn(_)
  expect measure_turns([100.0, F64(first), F64(100 - first)]) fails
}

test "a drum that's still spinning up is refused" {
  expect record(30, 100.0, angle => angle.cos(), speedup: 0.02).measured() fails :uneven_turn(0)
}

test "bad marks are refused" {
  samples = [0.0; 30]
  expect measure(samples, 1.0, []) fails :too_few_marks
  expect measure(samples, 1.0, [0.0, 10.0]) fails :too_few_marks
  expect measure(samples, 1.0, [-0.1, 10.0, 20.0]) fails :bad_mark(0)
  expect measure(samples, 1.0, [0.0, 10.0, each(10.0, 5.0, 30.1, F64.nan())]) fails :bad_mark(2)
  expect measure([], 1.0, [0.0, 10.0, 20.0]) fails :bad_mark(1)
  expect measure(samples, 1.0, [0.0, 2.9, 5.8]) fails :too_few_samples(0)
}

test "bad numbers are refused" {
  var samples = [0.0; 30]
  marks = [0.0, 10.0, 20.0]
  bad = each(F64.nan(), F64.infinity(), 1e200, -1e200)
  expect measure(samples, each(bad, 0.0), marks) fails :bad_sample_rate
  samples[17] = bad
  expect measure(samples, 1.0, marks) fails :bad_sample(17)
}

test "samples and sample rates go up to 1e20, and no further" {
  (marks, over) = ([0.0, 4.0, 8.0], 1.000001e20)
  var samples = [1e20, 0.0, -1e20, 0.0, 1e20, 0.0, -1e20, 0.0, 0.0]
  reading = measure(samples, 1e20, marks)
  expect reading.is_in_range() and error(reading, 1e20, 0.0) < 1e6
  expect measure(samples, over, marks) fails :bad_sample_rate

  // This one is outside the marks.
  samples[8] = each(over, -over)
  expect measure(samples, 1.0, marks) fails :bad_sample(8)
}

test "any recording is refused or gives finite numbers" (samples: [F64; 12], rate: F64, at: F64) {
  reading = measure(samples, rate, [0.0, each(at, 6.0), 12.0]) catch _ { return }
  expect reading.rpm.is_finite() and reading.uncertainty.is_finite()
  expect reading.wobble.strength.is_finite() and 0.0 <= reading.wobble.angle < 360.0
}

// Records ten turns of 50 samples, and one more sample that's in no turn.
fn ten_turns(sample: fn(Int) -> F64) -> Recording {
  marks = List.filled_by(11, turn => F64(50 * turn))
  Recording { samples: List.filled_by(501, at => sample(at)), marks }
}

fn Recording.within(self, limits: Limits) -> Reading {
  measure_with_limits(@samples, 1000.0, @marks, limits)
}

fn hiss(at: Int) -> F64 { F64(at % 7 - 3) }

fn cosine(at: Int) -> F64 { (tau * F64(at) / 50.0).cos() }

test "an unplugged sensor's hiss is refused if it's below the floor" {
  recording = ten_turns(hiss)
  expect recording.within(Limits { floor: 10.0 }) fails :below_floor(0)
  expect recording.measured().wobble.strength.is_near(0.024, 0.0005)
  expect recording.within(each(Limits { floor: 1.0 }, Limits {})) == recording.measured()
}

test "a plug that's loose for one turn is refused, at that turn" {
  var recording = ten_turns(at => 100.0 + 20.0 * cosine(at))
  expect recording.within(Limits { floor: 14.0 }).wobble.strength.is_near(20.0, 1e-9)
  expect recording.within(Limits { floor: 14.2 }) fails :below_floor(0)

  for at in 150..200 { recording.samples[at] = 100.0 + hiss(at) }
  expect recording.within(Limits {}).wobble.strength.is_near(18.0, 0.05)
  expect recording.within(Limits { floor: 10.0 }) fails :below_floor(3)
}

test "a spread that equals the floor is enough, whatever the sensor's offset" {
  // The mean of these numbers is 0, and their root mean square is 2.
  pattern = [1.0, -1.0, 3.0, -3.0, 0.0]
  offset = each(0.0, -2048.0, 1e12)
  recording = ten_turns(at => offset + pattern[at % 5])
  expect recording.within(Limits { floor: 2.0 }) == recording.measured()
  expect recording.within(Limits { floor: F64.nextafter(2.0, 3.0) }) fails :below_floor(0)
}

// Returns the spread by another route than the library's: from the differences between samples.
fn spread_by_pairs(samples: [F64]) -> F64 {
  var total = 0.0
  for at, a in samples {
    for b in samples[..at] { total += (a - b) * (a - b) }
  }

  total.sqrt() / F64(samples.size)
}

test "the first turn that's below the floor is named, whatever the other turns show" {
  var rng = random.new(each(0..100))
  (turns, period) = (rng.between(2, 12), 3.1 + 60.0 * rng.float())
  var recording = record(turns, period, _ => 1000.0 * rng.normal())

  // Each turn has an offset and a loudness of its own.
  var spreads = List<F64>()
  for turn in 0..turns {
    (offset, loudness) = (100.0 * rng.normal(), 0.1 + rng.float())
    var inside = List<F64>()
    for at, edit sample in recording.samples {
      if not recording.marks[turn] <= F64(at) < recording.marks[turn + 1] { continue }
      sample = offset + loudness * rng.normal()
      inside.push(sample)
    }

    spreads.push(spread_by_pairs(inside))
  }

  for floor in spreads.flat_map(each => [0.999999 * each, 1.000001 * each]) {
    if spreads.find_where(each => each < floor) is some(first) {
      expect recording.within(Limits { floor }) fails :below_floor(at) and at == first
    } else {
      expect recording.within(Limits { floor }) == recording.measured()
    }
  }
}

test "a floor that's negative or not finite is refused" {
  floor = each(-1.0, -1e-300, F64.nan(), F64.infinity(), -F64.infinity())
  expect ten_turns(hiss).within(Limits { floor }) fails :bad_floor
}

test "a recording that's refused without limits keeps its reason, whatever they are" {
  limits = Limits { floor: each(0.0, 10.0, -1.0), low: -0.1, high: each(0.1, -0.1) }
  expect ten_turns(at => if at / 50 == 4 { 0.5 } else { hiss(at) }).within(limits) fails :flat_turn(
    4
  )
  expect ten_turns(at => cosine(at).clamp(-0.5, 0.5)).within(limits) fails :clipped
  expect ten_turns(at => if at == 500 { F64.nan() } else { hiss(at) })
    .within(limits) fails :bad_sample(500)

  var missed = ten_turns(hiss)
  _ = missed.marks.remove(4)
  expect missed.within(limits) fails :uneven_turn(3)
}

const twelve_bits = Limits { low: -2048.0, high: 2047.0 }

test "a wobble that a 12-bit converter cuts off is refused, if its range is stated" {
  recording = ten_turns(at => (3000.0 * cosine(at)).round().clamp(-2048.0, 2047.0))
  expect recording.within(Limits {}).wobble.strength.is_near(2386.0, 0.5)
  expect recording.within(twelve_bits) fails :clipped
}

test "a peak that just reaches the range is refused, and one that's a step short isn't" {
  expect ten_turns(at => (2047.0 * cosine(at)).round()).within(twelve_bits) fails :clipped

  var recording = ten_turns(at => (2046.0 * cosine(at)).round())
  expect recording.within(twelve_bits).wobble.strength.is_near(2045.86, 0.005)
  recording.samples[500] = 2047.0
  expect recording.within(twelve_bits).wobble.strength.is_near(2045.86, 0.005)
}

test "one sample at or beyond either end is refused, wherever it is in a turn" {
  var recording = record(3, each(7.0, 7.3), angle => angle.cos(), lead: each(2.0, 2.3))
  at = each(0..recording.samples.size)
  recording.samples[at] = each(-2048.0, -5000.0, 2047.0, 5000.0)
  limits = Limits { ..twelve_bits, floor: each(0.0, 0.5) }
  if recording.marks[0] <= F64(at) < recording.marks[3] {
    expect recording.within(limits) fails :clipped
  } else {
    expect recording.within(limits) == recording.measured()
  }
}

test "a range may be open at one end" {
  recording = ten_turns(hiss)
  expect recording.within(each(Limits { low: -3.0 }, Limits { high: 3.0 })) fails :clipped
  expect recording.within(each(Limits { low: -3.1 }, Limits { high: 3.1 })) == recording.measured()
}

test "a range is refused unless its ends are numbers, and in order" {
  (nan, infinity) = (F64.nan(), F64.infinity())
  (low, high) = each((5.0, 5.0), (9.0, -9.0), (nan, 9.0), (-9.0, nan), (infinity, infinity))
  expect ten_turns(hiss).within(Limits { low, high }) fails :bad_range
}

test "the first turn that breaks a limit gives the reason, and within a turn the floor comes first" {
  (quiet, loud) = (each(0..3), each(0..3))
  var recording = ten_turns(at => if at / 50 == quiet { hiss(at) } else { 20.0 * cosine(at) })
  recording.samples[50 * loud + 9] = 25.0
  limits = Limits { floor: 10.0, high: 25.0 }
  if quiet <= loud {
    expect recording.within(limits) fails :below_floor(at) and at == quiet
  } else {
    expect recording.within(limits) fails :clipped
  }
}
