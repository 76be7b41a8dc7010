// Extracts the once-per-turn vibration from a recording.

import math { tau }
import ./clipping { is_clipped }
import ./limits { Limits, spread }
import ./phasor { Phasor }
import ./problem { Problem }
import ./recording
import ./rounded_marks

// A once-per-turn vibration. `strength` is its peak, in the samples' unit. `angle` is how many
// degrees the drum has turned past its mark when that peak comes.
pub data Wobble { strength: F64, angle: F64 }

// What one sensor showed at one speed. The true wobble is within `uncertainty` of this one 99 times
// in 100, to judge by how much the turns differed and by whether the marks were rounded.
pub data Reading { rpm: F64, wobble: Wobble, uncertainty: F64 }

pub fn Wobble.of(phasor: Phasor) -> Wobble {
  Wobble { strength: phasor.length(), angle: phasor.degrees() }
}

pub fn Wobble.phasor(self) -> Phasor { Phasor.polar(@strength, @angle) }

pub fn wobbles_of(readings: [Reading]) -> List<Wobble> { readings.map(reading => reading.wobble) }

pub fn phasors_of(readings: [Reading]) -> List<Phasor> {
  readings.map(reading => reading.wobble.phasor())
}

// Returns the overall figure, which is the root mean square of the strengths.
pub fn overall(wobbles: [Wobble]) -> F64 {
  (math.sum_of(wobbles, wobble => wobble.strength * wobble.strength) / F64(wobbles.size)).sqrt()
}

pub fn Reading.is_in_range(self) -> Bool {
  0.0 < @rpm <= F64.max_value()
    and 0.0 <= @wobble.strength <= max_strength
    and @wobble.angle.is_finite()
    and 0.0 <= @uncertainty <= max_strength
}

// These are far beyond any sensor, and keep sums of squares from overflowing.
const max_sample = 1e20
const max_sample_rate = 1e20
const max_strength = 1e30

// A turn's fit has three unknowns, and it takes two turns to see any noise.
const min_samples_per_turn = 3.0
const min_marks = 3

// A turn may differ from the median turn by this fraction. A missed or doubled mark is well beyond
// it.
export const max_turn_variation = 0.1

// Measures one sensor's wobble at one steady speed. `samples` are evenly spaced in time, at
// `sample_rate` per second. `marks` are the moments when the drum passed its mark, as positions in
// `samples`, so 12.5 is halfway between samples 12 and 13. Only whole turns are used.
export fn measure(samples: [F64], sample_rate: F64, marks: [F64]) -> Reading fails Problem {
  claim if succeeds { recording.has_usable_numbers(samples, sample_rate) }
  claim if succeeds {
    recording.has_whole_turns(samples, marks) and recording.is_steady(marks)
  }

  claim if succeeds { recording.are_in_order(marks) }
  claim if succeeds { not recording.has_missed_mark(marks) }
  claim if succeeds { not recording.has_stuck_stretch(samples, marks) }

  // A recording that has none of those faults is measured, unless it looks clipped.
  claim if recording.is_sound(samples, sample_rate, marks) {
    fails == is_clipped(recording.between(samples, marks[0], marks[marks.size - 1]))
  }

  if not 0.0 < sample_rate <= max_sample_rate { fail :bad_sample_rate }
  if samples.find_where(x => not x.abs() <= max_sample) is some(at) { fail :bad_sample(at) }

  turns = find_turns(samples, marks)

  // A dead or stuck sensor would pass for a drum that's perfectly balanced.
  used = samples_between(samples, marks, 0, marks.size - 1)
  shortest = turns.min_by(turn => turn.samples.size) else panic("there are at least two turns")
  if find_stuck(used, shortest.samples.size) is some(start) {
    fail :flat_turn(marks.count(mark => mark <= marks[0].ceil() + F64(start)) - 1)
  }

  if is_clipped(used) { fail :clipped }

  wobbles = fit_turns(turns)
  count = F64(turns.size)

  var total = Phasor {}
  for wobble in wobbles { total = total.plus(wobble) }
  mean = total.scaled(1.0 / count)

  duration = math.sum_of(turns, turn => turn.length)
  radians_out = tau * rounded_marks.shared_error(marks) * count / duration

  Reading {
    rpm: 60.0 * sample_rate * count / duration,
    wobble: Wobble.of(mean),
    uncertainty: uncertainty_of(mean, wobbles) + mean.length() * radians_out,
  }
}

// Measures as `measure` does, but also refuses a recording that's outside the sensor's limits.
export fn measure_with_limits(
  samples: [F64],
  sample_rate: F64,
  marks: [F64],
  limits: Limits,
) -> Reading fails Problem {
  claim if succeeds { stays_above(limits.floor, samples, marks) }
  claim if succeeds {
    recording.stays_between(limits.low, limits.high, samples, marks)
  }

  // Limits change no reading, and refuse only what breaks them.
  claim if succeeds { identical(result, measure(samples, sample_rate, marks)) }
  claim if measure(samples, sample_rate, marks) returns _ {
    succeeds
      == (0.0 <= limits.floor <= F64.max_value()
        and limits.low < limits.high
        and stays_above(limits.floor, samples, marks)
        and recording.stays_between(limits.low, limits.high, samples, marks))
  }

  // This comes first, so that a recording that's refused without limits keeps its reason.
  reading = measure(samples, sample_rate, marks)
  limits.check()

  for at in 1..marks.size {
    turn = samples_between(samples, marks, at - 1, at)
    if limits.is_below_floor(turn) { fail :below_floor(at - 1) }
    if limits.reaches_range(turn) { fail :clipped }
  }

  reading
}

// No turn's spread is below the floor.
spec fn stays_above(floor: F64, samples: [F64], marks: [F64]) -> Bool {
  floor == 0.0 or every at in 1..marks.size {
    spread(recording.between(samples, marks[at - 1], marks[at])) >= floor
  }
}

// The samples from one mark to the next. `start` is the first of those marks, and `length` is the
// time between them. Both are counted in samples.
type Turn { samples: [F64], start: F64, length: F64 }

spec fn follow_marks(turns: [Turn], samples: [F64], marks: [F64]) -> Bool {
  turns.size < marks.size and every at in 1..turns.size + 1 {
    identical(turns[at - 1].length, marks[at] - marks[at - 1])
      and identical(turns[at - 1].samples, recording.between(samples, marks[at - 1], marks[at]))
  }
}

fn find_turns(samples: [F64], marks: [F64]) -> List<Turn> fails Problem {
  claim if succeeds { recording.has_whole_turns(samples, marks) }
  claim if succeeds { recording.is_steady(marks) }
  claim if succeeds {
    recording.are_in_order(marks) and marks[0] < marks[marks.size - 1]
  }

  claim if succeeds { not recording.has_missed_mark(marks) }
  claim if succeeds {
    result.size == marks.size - 1 and follow_marks(result, samples, marks)
  }

  claim if recording.has_whole_turns(samples, marks) and recording.is_very_steady(marks) {
    succeeds
  }

  if marks.size < min_marks { fail :too_few_marks }
  if marks[0] < 0.0 { fail :bad_mark(0) }

  var turns = List<Turn>()
  for at in 1..marks.size {
    invariant turns.size == at - 1 and follow_marks(turns, samples, marks)
    invariant if at > 1 { marks[0] < marks[at - 1] }
    invariant every done in 1..at { marks[done - 1] < marks[done] }
    invariant every turn in turns { 0.0 <= turn.length <= 1e18 }

    (start, end) = (marks[at - 1], marks[at])
    within = samples_between(samples, marks, at - 1, at)
    if end <= start { fail :bad_mark(at) }
    turns.push(Turn { samples: within, start, length: end - start })
  }

  median = turns.sorted_by(turn => turn.length)[turns.size / 2].length
  prove any turn in turns { identical(turn.length, median) }
  prove if recording.is_very_steady(marks) { recording.are_close_to(marks, median) }
  for at, turn in turns {
    if turn.length < min_samples_per_turn { fail :too_few_samples(at) }

    // The extra sample is for a station that rounds its marks to whole samples.
    if (turn.length - median).abs() > max_turn_variation * median + 1.0 { fail :uneven_turn(at) }
  }

  prove recording.are_close_to(marks, median)
  prove every a in turns {
    every b in turns { a.length < 2.0 * b.length }
  } by {
    recording.no_room_for_a_missed_mark(a.length, b.length, median)
  }

  turns
}

// Returns the samples from one of the marks up to a later one.
fn samples_between(samples: [F64], marks: [F64], from: Size, to: Size) -> [F64] fails Problem {
  require from < to < marks.size
  claim if succeeds {
    identical(result, recording.between(samples, marks[from], marks[to]))
  }

  claim if marks[from] < marks[to] {
    succeeds
      == (recording.is_inside(marks[from], samples) and recording.is_inside(marks[to], samples))
  }

  first = marks[from].ceil().to_int(0, samples.size) else fail :bad_mark(from)
  past = marks[to].ceil().to_int(first, samples.size) else fail :bad_mark(to)
  samples[first..past]
}

// Returns where the samples first stay the same for `length` in a row.
fn find_stuck(samples: [F64], length: Size) -> Size? {
  claim (result is not none) == recording.stays_the_same(samples, length)
  claim if result is some(start) { recording.is_stuck_from(samples, start, length) }

  var start = 0
  for at, sample in samples {
    invariant start == 0 or samples[start] != samples[start - 1]
    invariant every i in start + 1..at { samples[i] == samples[i - 1] }

    if at > 0 and sample != samples[at - 1] { start = at }
    if at + 1 - start >= length { return start }
  }

  none
}

// Returns each turn's wobble. Within one turn a drifting offset looks like a wobble too, so the
// drift is found from how the offset moves between the first turn and the last, and taken out.
fn fit_turns(turns: [Turn]) -> List<Phasor> {
  require turns.size >= 2

  fits = turns.map(fit_turn)
  (first, last) = (fits[0], fits[fits.size - 1])
  drift = (last.offset - first.offset) / (last.middle - first.middle)
  fits.map(fit => fit.wobble.minus(fit.wobble_of_drift.scaled(drift)))
}

// `offset` is the one at the position `middle`. `wobble_of_drift` is what a drift of 1 with each
// sample would add to `wobble`.
type Fit { middle: F64, offset: F64, wobble: Phasor, wobble_of_drift: Phasor }

// Fits `offset + a cos(angle) + b sin(angle)` to a turn by least squares, and its wobble is a + bi.
// A Fourier sum would let the offset leak in, since a turn is seldom a whole number of samples.
fn fit_turn(turn: Turn) -> Fit {
  count = F64(turn.samples.size)
  mean = math.sum(turn.samples) / count
  (lead, half) = (turn.start.ceil() - turn.start, (count - 1.0) / 2.0)

  // Each is a sum of products of c (the cosine), s (the sine), x (the sample) and t (the time).
  var c = 0.0, s = 0.0, cc = 0.0, cs = 0.0, ss = 0.0, xc = 0.0, xs = 0.0, tc = 0.0, ts = 0.0
  for at, sample in turn.samples {
    angle = tau * (lead + F64(at)) / turn.length
    (cosine, sine, x, t) = (angle.cos(), angle.sin(), sample - mean, F64(at) - half)
    c += cosine
    s += sine
    cc += cosine * cosine
    cs += cosine * sine
    ss += sine * sine
    xc += x * cosine
    xs += x * sine
    tc += t * cosine
    ts += t * sine
  }

  // Taking out the means of the cosine and the sine leaves two equations.
  cc -= c * c / count
  cs -= c * s / count
  ss -= s * s / count
  scale = 1.0 / (cc * ss - cs * cs)
  wobble = Phasor { re: xc * ss - xs * cs, im: xs * cc - xc * cs }.scaled(scale)

  Fit {
    middle: turn.start.ceil() + half,
    offset: mean - (wobble.re * c + wobble.im * s) / count,
    wobble,
    wobble_of_drift: Phasor { re: tc * ss - ts * cs, im: ts * cc - tc * cs }.scaled(scale),
  }
}

// Returns the radius of the mean's 99% confidence circle. The squared error over the squared
// standard error has an F distribution with 2 and 2(n - 1) degrees of freedom, whose tail has a
// closed form. So a few turns that happen to agree don't pass for a precise reading.
fn uncertainty_of(mean: Phasor, wobbles: [Phasor]) -> F64 {
  count = F64(wobbles.size)
  scatter = math.sum_of(wobbles, wobble => wobble.minus(mean).length_squared())
  (scatter / count * (F64.ln(100.0) / (count - 1.0)).expm1()).sqrt()
}
