// Tests that no weight is fitted for a gain that's only rounding.

import random
import ./drums { fixed, plenty, random_drum, rings, spin, two_reading_calibration }
import ./job { Bin, Job }
import ./rework { rework }
import ./suggestion { suggest }

test "weights that are too heavy to help are never fitted, however quiet the drum is" {
  set_time_limit(120s)
  var rng = random.new(each(0..100))
  drum = random_drum(edit rng)
  (calibration, usual) = each(
    (drum.calibration(), drum.spin()),
    (two_reading_calibration(), spin((rng.float(), 360.0 * rng.float()))),
  )

  scale = F64.pow(10.0, -15.0 * rng.float())
  var plain = usual
  for edit reading in plain { reading.wobble.strength *= scale }

  // In these slots, heavy weights either cancel out or leave at least one weight's worth.
  slots = rings([2, 3, 4, 6][rng.below(4)])
  heavy = Bin { grams: F64.pow(10.0, 3.0 + 3.0 * rng.float()), count: 99 }
  light = Bin { grams: max(5.0 * scale, 1e-6), count: u32(rng.below(3)) }
  job = Job { slots, stock: [heavy, light], max_weights: 4, target: 0.0 }

  suggested = suggest(calibration, plain, job)
  expect suggested.placements
    == suggest(calibration, plain, Job {
      ..job,
      stock: [Bin { ..heavy, count: 0 }, light],
    }).placements

  on = [fixed(3.0, 0)][..rng.below(2)]
  expect rework(calibration, plain, job, 3, on).steps.all(step => not step.draws_on(0))
}

test "no weight is added just to round a prediction down to the target" {
  // One weight leaves the front at the target, to within rounding, and no plan does better.
  (per_end, tenths, angle) = (each(4, 6), each(0..5), each(0.0, 180.0))
  target = F64(tenths) / 10.0
  plain = spin((1.0 + target, angle))
  job = Job { slots: rings(per_end), stock: plenty([10.0]), max_weights: 4, target }
  expect suggest(two_reading_calibration(), plain, job).placements.size == 1
  expect rework(two_reading_calibration(), plain, job, 3, [fixed(3.0, per_end)]).steps.size == 1
}

test "a slight gain from a light weight counts, however heavy the rest of the stock is" {
  job = Job { slots: rings(2), stock: plenty([1e6, 1e-6]), max_weights: 1, target: 0.0 }
  suggested = suggest(two_reading_calibration(), spin((0.003, 0.0), (1.0, 90.0)), job)
  expect suggested.placements.map(each => (each.slot, each.bin)) == [(1, 1)]
}
