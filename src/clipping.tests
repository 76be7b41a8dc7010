// Returns one sample at each whole number from 0 up to `past`.
fn ramp(past: Size) -> List<F64> { List.filled_by(past, at => F64(at)) }

test "an extreme has to be commoner than the next eight values together" {
  // The next eight values come twice each, and the ninth is commoner than any.
  others = List.filled(50, 91.0) + ramp(100) + ramp(100).reversed()
  sign = each(1.0, -1.0)
  expect not is_clipped((others + List.filled(16, 100.0)).map(sample => sign * sample))
  expect is_clipped((others + List.filled(17, 100.0)).map(sample => sign * sample))
}

test "a peak that's repeated among values that differ only by rounding isn't a pile" {
  blurred = List.filled_by(20, turn => [1.0, 1e-15 * F64(turn), -1.0]).flat_map(turn => turn)
  noisy = List.filled_by(20, turn => [1.0, 1e-6 * F64(turn), -1.0]).flat_map(turn => turn)
  expect not is_clipped(blurred) and is_clipped(noisy)
}

test "a wave that has nothing but its extremes is clipped if it stays there for three samples" {
  expect not is_clipped([1.0, 1.0, -1.0, -1.0, 1.0, 1.0, -1.0, -1.0])
  expect is_clipped([1.0, 1.0, 1.0, -1.0, -1.0, -1.0])
}
