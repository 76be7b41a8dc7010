// Tests which plan wins a tie, in suggestions and in reworks, and what counts as one. A gain that's
// only rounding does, however quiet the drum is, and a real one doesn't, however slight.

import random
import ./drums {
  eight_slot_job, fit, fixed, front, has_strengths, loose, move, plenty, random_drum, rings,
  simple_drum, spin, two_reading_calibration,
}
import ./job { Bin, Job, Slot }
import ./rework { rework }
import ./step { Step }
import ./suggestion { Suggestion, suggest }
import ./wobble { Reading }

// Expects a suggestion of just this fit, and the same from a rework of a drum with a fixed weight.
fn expect_one_fit(plain: [Reading], job: Job, expected: Step) -> Suggestion {
  suggested = suggest(two_reading_calibration(), plain, job)
  expect suggested.placements.map(Step.of) == [expected]

  roomier = Job { ..job, max_weights: job.max_weights + 1 }
  planned = rework(two_reading_calibration(), plain, roomier, job.max_weights, [fixed(3.0, 4)])
  expect planned.steps == [expected] and planned.predicted == suggested.predicted
  expect planned.meets_target == suggested.meets_target
  suggested
}

test "of two slots that tie, the one that's listed first wins" {
  (angles, winner) = each(([0.0, 90.0, 180.0, 270.0], 2), ([270.0, 180.0, 90.0, 0.0], 0))
  slots = angles.map(angle => Slot { end: :front, angle, is_allowed: true }) + rings(4)[4..]
  job = Job { slots, stock: [Bin { grams: 10.0, count: 1 }], max_weights: 1, target: 0.1 }
  suggested = expect_one_fit(spin((1.0, 45.0)), job, fit(10.0, winner, bin: 0))
  expect suggested.predicted[0].strength.is_near(0.765, 0.0005)
  expect suggested.predicted[1].strength == 0.0 and not suggested.meets_target
}

test "of two sizes that tie, the one that's listed first wins, even if that bin is empty" {
  stock = [
    Bin { grams: 10.0, count: 0 },
    Bin { grams: 5.0, count: 1 },
    Bin { grams: 10.0, count: 1 },
  ]
  (from, expected) = each((1, fit(5.0, 2, bin: 0)), (0, fit(10.0, 2, bin: 2)))
  job = Job { ..eight_slot_job(), stock: stock[from..], max_weights: 1 }
  suggested = expect_one_fit(spin((0.75, 0.0)), job, expected)
  expect has_strengths(suggested.predicted, 0.25, 0.0)
}

test "a prediction that's a rounding error over the target misses it, and gets no more weights" {
  (target, is_met) = each((0.3, false), (0.300001, true))
  job = Job { slots: rings(4), stock: [Bin { grams: 10.0, count: 99 }], max_weights: 4, target }
  suggested = expect_one_fit(spin((1.3, 0.0)), job, fit(10.0, 2, bin: 0))
  expect has_strengths(suggested.predicted, 0.3, 0.0) and suggested.meets_target == is_met
}

test "a very quiet drum isn't told to take weights that cancel out" {
  job = Job {
    slots: rings(4),
    stock: [Bin { grams: 50.0, count: 99 }],
    max_weights: 6,
    target: 0.0,
  }

  plain = spin((each(0.003, 0.0003, 0.000003), 0.0))
  expect suggest(two_reading_calibration(), plain, job).placements == []
  expect rework(two_reading_calibration(), plain, job, 6, []).steps == []
}

test "a very quiet drum still gets a light weight that helps, and no others" {
  stock = [Bin { grams: 50.0, count: 99 }, Bin { grams: 0.02, count: 1 }]
  job = Job { slots: rings(4), stock, max_weights: 6, target: 0.0 }
  suggestion = suggest(two_reading_calibration(), spin((0.003, 0.0)), job)
  expect suggestion.placements.map(each => each.weight) == [front(0.02, 180.0)]

  expect has_strengths(suggestion.predicted, 0.001, 0.0)
}

test "steps that cancel out aren't a gain, however quiet the drum is" {
  latest = spin((each(0.0, 1e-16, 1e-9, 1e-4), each(0.0, 45.0, 90.0, 200.0, 270.0)))
  job = Job { slots: rings(4), stock: plenty([10.0]), max_weights: 4, target: 0.0 }
  on = [loose(10.0, 0), loose(10.0, 2)]
  expect rework(two_reading_calibration(), latest, job, u32.max_value(), on).steps == []
}

test "weights that are too heavy to help are never fitted, however quiet the drum is" {
  set_time_limit(120s)
  var rng = random.new(each(0..100))
  drum = random_drum(edit rng)
  (calibration, usual) = each(
    (drum.calibration(), drum.spin()),
    (two_reading_calibration(), spin((rng.float(), 360.0 * rng.float()))),
  )

  scale = F64.pow(10.0, -15.0 * rng.float())
  var plain = usual
  for edit reading in plain { reading.wobble.strength *= scale }

  // In these slots, heavy weights either cancel out or leave at least one weight's worth.
  slots = rings([2, 3, 4, 6][rng.below(4)])
  heavy = Bin { grams: F64.pow(10.0, 3.0 + 3.0 * rng.float()), count: 99 }
  light = Bin { grams: max(5.0 * scale, 1e-6), count: u32(rng.below(3)) }
  job = Job { slots, stock: [heavy, light], max_weights: 4, target: 0.0 }

  suggested = suggest(calibration, plain, job)
  expect suggested.placements
    == suggest(calibration, plain, Job {
      ..job,
      stock: [Bin { ..heavy, count: 0 }, light],
    }).placements

  on = [fixed(3.0, 0)][..rng.below(2)]
  expect rework(calibration, plain, job, 3, on).steps.all(step => not step.draws_on(0))
}

test "no weight is added just to round a prediction down to the target" {
  // One weight leaves the front at the target, to within rounding, and no plan does better.
  (per_end, tenths, angle) = (each(4, 6), each(0..5), each(0.0, 180.0))
  target = F64(tenths) / 10.0
  plain = spin((1.0 + target, angle))
  job = Job { slots: rings(per_end), stock: plenty([10.0]), max_weights: 4, target }
  expect suggest(two_reading_calibration(), plain, job).placements.size == 1
  expect rework(two_reading_calibration(), plain, job, 3, [fixed(3.0, per_end)]).steps.size == 1
}

test "a weight that helps only a little is still suggested" {
  drum = simple_drum([front(100.0, 0.0)])
  job = Job { slots: rings(2), stock: plenty([1e-6]), max_weights: 1, target: 0.0 }
  suggested = suggest(drum.calibration(), drum.spin(), job)
  expect suggested.placements.map(each => each.weight) == [front(1e-6, 180.0)]
}

test "a step that helps only a little is still taken" {
  job = Job { slots: rings(4), stock: [], max_weights: 3, target: 0.0 }
  on = [loose(1e-6, 0), loose(1e6, 4)]
  expect rework(two_reading_calibration(), spin((10.0, 0.0)), job, 3, on).steps
    == [move(1e-6, 0, 2)]
}

test "a slight gain from a light weight counts, however heavy the rest of the stock is" {
  job = Job { slots: rings(2), stock: plenty([1e6, 1e-6]), max_weights: 1, target: 0.0 }
  suggested = suggest(two_reading_calibration(), spin((0.003, 0.0), (1.0, 90.0)), job)
  expect suggested.placements.map(each => (each.slot, each.bin)) == [(1, 1)]
}
