import math { tau }
import random
import ./signals { error, record, wave }
import ./wobble { measure }

// Returns one sample at each whole number from 0 up to `past`.
fn ramp(past: Size) -> List<F64> { List.filled_by(past, at => F64(at)) }

test "an extreme has to be commoner than the next eight values together" {
  // The next eight values come twice each, and the ninth is commoner than any.
  others = List.filled(50, 91.0) + ramp(100) + ramp(100).reversed()
  sign = each(1.0, -1.0)
  expect not is_clipped((others + List.filled(16, 100.0)).map(sample => sign * sample))
  expect is_clipped((others + List.filled(17, 100.0)).map(sample => sign * sample))
}

test "a peak that's repeated among values that differ only by rounding isn't a pile" {
  blurred = List.filled_by(20, turn => [1.0, 1e-15 * F64(turn), -1.0]).flat_map(turn => turn)
  noisy = List.filled_by(20, turn => [1.0, 1e-6 * F64(turn), -1.0]).flat_map(turn => turn)
  expect not is_clipped(blurred) and is_clipped(noisy)
}

test "a wave that has nothing but its extremes is clipped if it stays there for three samples" {
  expect not is_clipped([1.0, 1.0, -1.0, -1.0, 1.0, 1.0, -1.0, -1.0])
  expect is_clipped([1.0, 1.0, 1.0, -1.0, -1.0, -1.0])
}

test "a wobble that's clipped is refused, at either end of the sensor's range" {
  period = each(12.0, 16.4, 20.0, 50.0, 83.7, 400.0)
  (low, high) = each((-0.5, 0.5), (-2.0, 0.5), (-0.5, 2.0), (-0.001, 0.001))
  expect record(20, period, angle => angle.cos().clamp(low, high)).measured() fails :clipped
}

test "clipping is refused before it costs a wobble 1% of its strength" {
  // The converter has 2,000 steps from zero to the wobble's peak.
  (period, limit, noise) = (each(41.3, 171.4), 2000 - 20 * each(0..15), each(0.0, 1.0, 20.0))
  var rng = random.new(1)
  recording = record(30, period, angle => {
    (2000.0 * angle.cos() + noise * rng.normal()).round().clamp(-F64(limit), F64(limit))
  })

  reading = recording.measured() catch :clipped { return }
  expect error(reading, 2000.0, 0.0) < 20.0
}

test "a hum that's clipped is refused, even if each of its peaks is a single sample" {
  (period, limit) = (each(10.3, 20.0, 41.3), each(2.0, 8.0))
  var rng = random.new(1)
  recording = record(30, period, angle => {
    (angle.cos() + wave(9.0, 0.0, 4.37 * angle) + 0.01 * rng.normal()).clamp(-limit, limit)
  })

  expect recording.measured() fails :clipped
}

test "a clean wave that hits the same peak on every turn isn't taken for clipping" {
  (period, multiple, start) = (each(4..50), each(1.0, 2.0, 3.0), each(0.0, 0.5))
  samples =
    List.filled_by(40 * period, at => (multiple * tau * (start + F64(at)) / F64(period)).cos())
  _ = measure(samples, 1000.0, List.filled_by(41, turn => F64(turn * period)))
}

test "a peak that's only flattened by a converter's steps isn't taken for clipping" {
  (period, strength) = (each(8.0, 20.0, 41.3, 400.0), each(3.0, 10.49, 100.3, 2000.0))
  (noise, harmonic) = (each(0.0, 0.1, 1.0), each(0.0, 0.5))
  var rng = random.new(1)
  var recording = record(30, period, angle => {
    signal = wave(strength, 40.0, angle) + wave(harmonic * strength, 10.0, 2.0 * angle)
    2048.0 + signal + noise * rng.normal()
  })

  smooth = recording.measured().wobble
  for edit sample in recording.samples { sample = sample.round() }
  expect error(recording.measured(), smooth.strength, smooth.angle) < 0.5
}
