// Tests that a plan depends on what's in stock, and not on how that's shared among bins.

import ./calibration { Calibration, Tolerances, Trial }
import ./drums { back, fixed, front, rings, spin }
import ./job { Bin, Job }
import ./rework { rework }
import ./suggestion { suggest }

test "a size that's kept in several bins gets the same plan as in one" {
  // A gram adds 0.1 to its own end's reading, and 0.03 to the other's.
  calibration = Calibration.learn(
    spin((0.0, 0.0)),
    Trial { weights: [front(10.0, 0.0)], readings: spin((1.0, 0.0), (0.3, 0.0)) },
    Trial { weights: [back(10.0, 0.0)], readings: spin((0.3, 0.0), (1.0, 0.0)) },
    Tolerances {},
  )

  (plain, sizes) = (spin((7.0, 80.0), (9.0, 320.0)), [5.0, 10.0, 20.0, 40.0])
  split = sizes.flat_map(grams => List.filled(4, Bin { grams, count: 3 }))
  job = Job { slots: rings(24), stock: split, max_weights: 6, target: 0.3 }
  suggested = suggest(calibration, plain, job)
  expect suggested.placements.map(each => (each.weight, each.bin)) == [
    (front(40.0, 255.0), 12),
    (front(40.0, 285.0), 12),
    (front(20.0, 300.0), 8),
    (back(40.0, 105.0), 12),
    (back(40.0, 135.0), 13),
    (back(40.0, 150.0), 13),
  ]

  expect suggested.predicted[0].strength.is_near(0.05, 0.005)
  expect suggested.predicted[1].strength.is_near(0.15, 0.005) and suggested.meets_target

  [several, one] = [split, sizes.map(grams => Bin { grams, count: 12 })].map(stock => {
    rework(calibration, plain, Job { ..job, stock, max_weights: 7 }, 6, [fixed(5.0, 0)])
  }) else panic("there are two")

  expect several.meets_target and several.weights == one.weights
}
