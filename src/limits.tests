import math { tau }
import random
import ./signals { Recording, record, sparse_harmonic }

// Records ten turns of 50 samples, and one more sample that's in no turn.
fn ten_turns(sample: fn(Int) -> F64) -> Recording {
  marks = List.filled_by(11, turn => F64(50 * turn))
  Recording { samples: List.filled_by(501, at => sample(at)), marks }
}

fn hiss(at: Int) -> F64 { F64(at % 7 - 3) }

fn cosine(at: Int) -> F64 { (tau * F64(at) / 50.0).cos() }

test "an unplugged sensor's hiss is refused if it's below the floor" {
  recording = ten_turns(hiss)
  expect recording.within(Limits { floor: 10.0 }) fails :below_floor(0)
  expect recording.measured().wobble.strength.is_near(0.024, 0.0005)
  expect recording.within(each(Limits { floor: 1.0 }, Limits {})) == recording.measured()
}

test "a plug that's loose for one turn is refused, at that turn" {
  var recording = ten_turns(at => 100.0 + 20.0 * cosine(at))
  expect recording.within(Limits { floor: 14.0 }).wobble.strength.is_near(20.0, 1e-9)
  expect recording.within(Limits { floor: 14.2 }) fails :below_floor(0)

  for at in 150..200 { recording.samples[at] = 100.0 + hiss(at) }
  expect recording.within(Limits {}).wobble.strength.is_near(18.0, 0.05)
  expect recording.within(Limits { floor: 10.0 }) fails :below_floor(3)
}

test "a spread that equals the floor is enough, whatever the sensor's offset" {
  // The mean of these numbers is 0, and their root mean square is 2.
  pattern = [1.0, -1.0, 3.0, -3.0, 0.0]
  offset = each(0.0, -2048.0, 1e12)
  recording = ten_turns(at => offset + pattern[at % 5])
  expect recording.within(Limits { floor: 2.0 }) == recording.measured()
  expect recording.within(Limits { floor: F64.nextafter(2.0, 3.0) }) fails :below_floor(0)
}

// Returns the spread by another route than the library's: from the differences between samples.
fn spread_by_pairs(samples: [F64]) -> F64 {
  var total = 0.0
  for at, a in samples {
    for b in samples[..at] { total += (a - b) * (a - b) }
  }

  total.sqrt() / F64(samples.size)
}

test "the first turn that's below the floor is named, whatever the other turns show" {
  var rng = random.new(each(0..100))
  (turns, period) = (rng.between(2, 12), 3.1 + 60.0 * rng.float())
  var recording = record(turns, period, _ => 1000.0 * rng.normal())

  // Each turn has an offset and a loudness of its own.
  var spreads = List<F64>()
  for turn in 0..turns {
    (offset, loudness) = (100.0 * rng.normal(), 0.1 + rng.float())
    var inside = List<F64>()
    for at, edit sample in recording.samples {
      if not recording.marks[turn] <= F64(at) < recording.marks[turn + 1] { continue }
      sample = offset + loudness * rng.normal()
      inside.push(sample)
    }

    spreads.push(spread_by_pairs(inside))
  }

  for floor in spreads.flat_map(each => [0.999999 * each, 1.000001 * each]) {
    if spreads.find_where(each => each < floor) is some(first) {
      expect recording.within(Limits { floor }) fails :below_floor(at) and at == first
    } else {
      expect recording.within(Limits { floor }) == recording.measured()
    }
  }
}

test "a floor that's negative or not finite is refused" {
  floor = each(-1.0, -1e-300, F64.nan(), F64.infinity(), -F64.infinity())
  expect ten_turns(hiss).within(Limits { floor }) fails :bad_floor
}

test "a recording that's refused without limits keeps its reason, whatever they are" {
  limits = Limits { floor: each(0.0, 10.0, -1.0), low: -0.1, high: each(0.1, -0.1) }
  expect ten_turns(at => if at / 50 == 4 { 0.5 } else { hiss(at) }).within(limits) fails :flat_turn(
    4
  )
  expect ten_turns(at => cosine(at).clamp(-0.5, 0.5)).within(limits) fails :clipped
  expect ten_turns(at => if at == 500 { F64.nan() } else { hiss(at) })
    .within(limits) fails :bad_sample(500)

  var missed = ten_turns(hiss)
  _ = missed.marks.remove(4)
  expect missed.within(limits) fails :uneven_turn(3)
}

const twelve_bits = Limits { low: -2048.0, high: 2047.0 }

test "a wobble that a 12-bit converter cuts off is refused, if its range is stated" {
  recording = ten_turns(at => (3000.0 * cosine(at)).round().clamp(-2048.0, 2047.0))
  expect recording.within(Limits {}).wobble.strength.is_near(2386.0, 0.5)
  expect recording.within(twelve_bits) fails :clipped
}

test "a peak that just reaches the range is refused, and one that's a step short isn't" {
  expect ten_turns(at => (2047.0 * cosine(at)).round()).within(twelve_bits) fails :clipped

  var recording = ten_turns(at => (2046.0 * cosine(at)).round())
  expect recording.within(twelve_bits).wobble.strength.is_near(2045.86, 0.005)
  recording.samples[500] = 2047.0
  expect recording.within(twelve_bits).wobble.strength.is_near(2045.86, 0.005)
}

test "one sample at or beyond either end is refused, wherever it is in a turn" {
  var recording = record(3, each(7.0, 7.3), angle => angle.cos(), lead: each(2.0, 2.3))
  at = each(0..recording.samples.size)
  recording.samples[at] = each(-2048.0, -5000.0, 2047.0, 5000.0)
  limits = Limits { ..twelve_bits, floor: each(0.0, 0.5) }
  if recording.marks[0] <= F64(at) < recording.marks[3] {
    expect recording.within(limits) fails :clipped
  } else {
    expect recording.within(limits) == recording.measured()
  }
}

test "a range may be open at one end" {
  recording = ten_turns(hiss)
  expect recording.within(each(Limits { low: -3.0 }, Limits { high: 3.0 })) fails :clipped
  expect recording.within(each(Limits { low: -3.1 }, Limits { high: 3.1 })) == recording.measured()
}

test "a range is refused unless its ends are numbers, and in order" {
  (nan, infinity) = (F64.nan(), F64.infinity())
  (low, high) = each((5.0, 5.0), (9.0, -9.0), (nan, 9.0), (-9.0, nan), (infinity, infinity))
  expect ten_turns(hiss).within(Limits { low, high }) fails :bad_range
}

test "a bad floor is refused before a bad range, and that before any turn" {
  (floor, message) = each(
    (-1.0, "the sensor's floor is negative or isn't finite"),
    (10.0, "the sensor's range needs two numbers, with its low end below its high end"),
  )

  limits = Limits { floor, low: 5.0, high: 5.0 }
  expect sparse_harmonic().within(limits) fails problem and problem.message() == message
}

test "the first turn that breaks a limit gives the reason, and within a turn the floor comes first" {
  (quiet, loud) = (each(0..3), each(0..3))
  var recording = ten_turns(at => if at / 50 == quiet { hiss(at) } else { 20.0 * cosine(at) })
  recording.samples[50 * loud + 9] = 25.0
  limits = Limits { floor: 10.0, high: 25.0 }
  if quiet <= loud {
    expect recording.within(limits) fails :below_floor(at) and at == quiet
  } else {
    expect recording.within(limits) fails :clipped
  }
}
