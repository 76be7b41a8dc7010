import ./drums {
  eight_slot_job, fit, fixed, has_strengths, loose, move, plenty, rings, seeded_drum, spin,
  take_off, two_reading_calibration, wobble,
}
import ./job { Bin }
import ./problem { SpinItem }

// Reworks a drum on which a gram adds 0.1, at its own angle, to its own end's reading.
fn reworked(
  weights: [Mounted],
  latest: [Reading],
  job: Job = eight_slot_job(),
  max_steps: u32 = 3,
  blocked: [Int] = [],
) -> Rework {
  var slots = copy job.slots
  for at in blocked { slots[at].is_allowed = false }
  rework(two_reading_calibration(), latest, Job { ..job, slots }, max_steps, weights)
}

fn permitting(max_weights: u32) -> Job { Job { ..eight_slot_job(), max_weights } }

fn no_stock() -> Job { Job { ..eight_slot_job(), stock: [] } }

test "taking a weight off beats fitting one opposite, even from a slot that isn't allowed" {
  answer = reworked([loose(10.0, 0)], spin((1.0, 0.0)), blocked: [0][..each(0, 1)])
  expect answer.steps == [take_off(10.0, 0)] and answer.weights == []
  expect has_strengths(answer.predicted, 0.0, 0.0) and answer.meets_target
}

test "a fixed weight stays, and counts against the limit" {
  answer = reworked([fixed(10.0, 0)], spin((1.0, 0.0)))
  expect answer.steps == [fit(10.0, 2, bin: 0)]
  expect answer.weights == [fixed(10.0, 0), loose(10.0, 2)]

  full = reworked([fixed(10.0, 0)], spin((1.0, 0.0)), permitting(1))
  expect full.steps == [] and has_strengths(full.predicted, 1.0, 0.0) and not full.meets_target
}

test "a weight of any size can move to the other end, if the slot is allowed" {
  latest = spin((0.7, 0.0), (0.7, 270.0))
  answer = reworked([loose(7.0, 0)], latest)
  expect answer.steps == [move(7.0, 0, 5)] and has_strengths(answer.predicted, 0.0, 0.0)
  expect answer.overall_before.is_near(0.7, 1e-9) and answer.overall_after.is_near(0.0, 1e-9)

  blocked = reworked([loose(7.0, 0)], latest, blocked: [5])
  expect blocked.steps == [take_off(7.0, 0)] and has_strengths(blocked.predicted, 0.0, 0.7)
  expect not blocked.meets_target
}

test "a weight that's too heavy is offset, or replaced if there's no room for another" {
  answer = reworked([loose(10.0, 2)], spin((0.5, 180.0)))
  expect answer.steps == [fit(5.0, 0, bin: 1)] and has_strengths(answer.predicted, 0.0, 0.0)

  replaced = reworked([loose(10.0, 2)], spin((0.5, 180.0)), permitting(1))
  expect replaced.steps == [take_off(10.0, 2), fit(5.0, 2, bin: 1)]
    and has_strengths(replaced.predicted, 0.0, 0.0)
}

test "a weight stays if taking it off would only turn the wobble around" {
  (max_steps, blocked) = each((u32(1), 0), (u32(3), 1))
  answer = reworked([loose(10.0, 2)], spin((0.5, 180.0)), permitting(1), max_steps, [2][..blocked])
  expect answer.steps == [] and answer.weights == [loose(10.0, 2)]
}

test "a move comes after the one that empties its slot" {
  answer = reworked([loose(10.0, 0), loose(3.0, 4)], spin((1.0, 0.0), (0.4, 180.0)), no_stock())
  expect answer.steps == [move(3.0, 4, 6), move(10.0, 0, 4)]
    and has_strengths(answer.predicted, 0.0, 0.0)
}

test "two weights can't trade places" {
  latest = spin((0.7, 0.0), (0.7, 180.0))
  answer =
    reworked([loose(10.0, 0), loose(3.0, 4)], latest, no_stock(), blocked: [1, 2, 3, 5, 6, 7])
  expect answer.steps == [take_off(3.0, 4), move(10.0, 0, 4)]
  expect has_strengths(answer.predicted, 0.3, 0.0) and not answer.meets_target
}

test "the target counts the latest spin's uncertainty" {
  var latest = spin((0.08, 0.0))
  certain = reworked([loose(1.0, 0)], latest)
  expect certain.steps == [] and certain.meets_target

  latest[0].uncertainty = 0.05
  doubtful = reworked([loose(1.0, 0)], latest)
  expect doubtful.steps == [take_off(1.0, 0)] and has_strengths(doubtful.predicted, 0.02, 0.0)
  expect doubtful.meets_target
}

test "with no steps to take, the weights are still listed in slot order" {
  (max_steps, target, is_met) = each((u32(0), 0.1, false), (u32(3), F64.infinity(), true))
  job = Job { ..eight_slot_job(), stock: [Bin { grams: 10.0, count: 1 }], target }
  answer =
    reworked([loose(7.0, 6), fixed(3.0, 1), loose(10.0, 0)], spin((1.0, 0.0)), job, max_steps)
  expect answer.steps == [] and answer.weights == [loose(10.0, 0), fixed(3.0, 1), loose(7.0, 6)]
  expect has_strengths(answer.predicted, 1.0, 0.0) and answer.meets_target == is_met
}

test "a drum with nothing on gets as many weights as there are steps" {
  latest = spin((1.0, 0.0), (0.5, 90.0))
  expect reworked([], latest).steps == [fit(10.0, 2, bin: 0), fit(5.0, 7, bin: 1)]

  one = reworked([], latest, max_steps: 1)
  expect one.steps == [fit(10.0, 2, bin: 0)]
    and has_strengths(one.predicted, 0.0, 0.5)
    and not one.meets_target

  idle = reworked([], latest, max_steps: 0)
  expect idle.steps == [] and has_strengths(idle.predicted, 1.0, 0.5) and not idle.meets_target
}

test "with nothing on and enough steps, it's the suggestion" {
  drum = seeded_drum(each(0..3))
  stock = plenty([5.0, 20.0, 50.0])
  job = Job { slots: rings(12), stock, max_weights: 3, target: each(0.0, 2.0) }
  suggested = suggest(drum.calibration(), drum.spin(), job)
  answer = rework(drum.calibration(), drum.spin(), job, each(3, u32.max_value()), [])
  expect answer.steps
    == suggested.placements.map(each => fit(each.weight.grams, each.slot, each.bin))
  expect answer.predicted == suggested.predicted and answer.meets_target == suggested.meets_target
  expect answer.overall_after == suggested.overall_after
}

test "a bad weight is refused, and named" {
  (first, latest) = (loose(10.0, 0), spin((1.0, 0.0)))
  expect reworked([first, loose(10.0, each(8, -1))], latest) fails :weight_in_unknown_slot(1)
  expect reworked([first, loose(10.0, 0)], latest) fails :weight_in_full_slot(1)
  expect reworked([first, loose(0.0, 1)], latest) fails :bad_weight_mass(1)
}

test "too many weights are refused, but a bad spin or job keeps its own reason" {
  four = [0, 1, 2, 3].map(slot => loose(10.0, slot))
  var latest = spin((1.0, 0.0))
  expect reworked(four, latest) fails :too_many_weights

  bad_job = Job { ..eight_slot_job(), target: -1.0 }
  expect reworked(four + [loose(0.0, 9)], latest, bad_job) fails :bad_target

  for edit reading in latest { reading.rpm = 1030.0 }
  job = each(eight_slot_job(), bad_job)
  expect reworked(four, latest, job) fails :wrong_speed(SpinItem { spin: :plain, index: 0 })
}

test "a target that heavy steps only just meet beats a quieter plan that misses it" {
  // A weight that's half a gram lighter takes the front to about 0.55. 5 g would silence the back.
  weights = [loose(1e5, 1)]
  blocked = [0, 2, 3]
  latest = spin((0.6, 80.0 + F64(each(0..20))), (0.5, 0.0))
  lighter = Bin { grams: 1e5 - 0.5, count: 1 }
  replaced = reworked(weights, latest, Job { ..eight_slot_job(), stock: [lighter] }, 2, blocked)

  stock = [lighter, Bin { grams: 5.0, count: 1 }]
  job = Job { ..eight_slot_job(), stock, target: replaced.predicted[0].strength }
  answer = reworked(weights, latest, job, 2, blocked)
  expect answer.steps == [take_off(1e5, 1), fit(lighter.grams, 1, bin: 0)] and answer.meets_target
}

test "any weights are refused or get finite numbers" (weights: List<Mounted>, first: Wobble) {
  latest = spin(each((first.strength, first.angle), (1.0, 0.0)))
  answer = reworked(weights, latest) catch _ { return }
  expect answer.overall_after <= answer.overall_before < F64.infinity()
  expect answer.predicted.all(each => each.strength.is_finite() and each.angle.is_finite())
}
