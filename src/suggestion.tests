import ./drums {
  Drum, Response, are_alike, back, front, has_strengths, plenty, rings, seeded_drum, simple_drum,
  spin, two_reading_calibration, wobble,
}
import ./job { Bin, Slot }
import ./problem { SpinItem }

fn Drum.suggestion(
  self,
  slots: [Slot],
  stock: [Bin],
  max_weights: u32,
  target: F64 = 0.0,
) -> Suggestion {
  suggest(@calibration(), @spin(), Job { slots, stock, max_weights, target })
}

fn Suggestion.weights(self) -> List<Weight> { weights_of(@placements) }

test "a flaw that one weight cancels gets just that weight" {
  drum = Drum { ..seeded_drum(each(0..4)), flaws: [front(20.0, 30.0), back(5.0, 270.0)] }
  suggestion = drum.suggestion(rings(12), plenty([5.0, 10.0, 20.0]), 4)
  expect suggestion.placements == [
    Placement { slot: 7, bin: 2, weight: front(20.0, 210.0) },
    Placement { slot: 15, bin: 0, weight: back(5.0, 90.0) },
  ]

  expect suggestion.overall_after < 1e-9
}

test "a weight is split around a slot that isn't allowed" {
  var slots = rings(6)
  slots[3].is_allowed = false
  suggestion = simple_drum([front(10.0, 0.0)]).suggestion(slots, plenty([10.0]), 4, target: 1e-9)
  expect suggestion.weights() == [front(10.0, 120.0), front(10.0, 240.0)]
    and suggestion.meets_target
}

test "the last weight in stock goes where it does the most good" {
  drum = simple_drum([front(8.0, 0.0), back(11.0, 0.0)])
  suggestion = drum.suggestion(rings(4), [Bin { grams: 10.0, count: 1 }], 4)
  expect suggestion.weights() == [back(10.0, 180.0)] and not suggestion.meets_target
  expect suggestion.overall_before.is_near(F64.sqrt((64.0 + 121.0) / 2.0), 1e-9)
  expect suggestion.overall_after.is_near(F64.sqrt((64.0 + 1.0) / 2.0), 1e-9)
}

test "two weights that are each too heavy can work together" {
  drum = simple_drum([front(5.0, 15.0)])
  expect drum.suggestion(rings(24), plenty([20.0]), 1).weights() == []
  expect drum.suggestion(rings(24), plenty([20.0]), 2).overall_after < 0.5
}

test "nothing is suggested when nothing would help" {
  drum = simple_drum([front(1.0, 33.0), back(2.0, 71.0)])
  suggestion = match each(0..5) {
    0 => drum.suggestion(rings(4), plenty([50.0]), 8)
    1 => drum.suggestion([], plenty([1.0]), 8)
    2 => drum.suggestion(rings(4), [], 8)
    3 => drum.suggestion(rings(4), plenty([1.0]), 0)
    else => drum.suggestion(rings(4), plenty([1.0]), 8, target: each(2.5, F64.infinity()))
  }

  expect suggestion.placements == [] and suggestion.overall_after == suggestion.overall_before
  expect suggestion.predicted == drum.spin().map(reading => reading.wobble)
}

test "no more weights are added once the target is met" {
  drum = simple_drum([front(23.0, 0.0)])
  suggestion = drum.suggestion(rings(36), plenty([3.0, 20.0]), 4, target: 3.5)
  expect suggestion.weights() == [front(20.0, 180.0)] and suggestion.meets_target
}

test "a plan that meets the target beats a quieter one that doesn't" {
  // The weight leaves 10 and 0 if it goes at the back, and 9 and 5 if it goes at the front.
  var drum = simple_drum([front(50.0, 0.0), back(5.0, 0.0)])
  drum.responses[0].front = wobble(0.2, 0.0)
  expect drum.suggestion(rings(2), plenty([5.0]), 1).weights() == [back(5.0, 180.0)]
  expect drum.suggestion(rings(2), plenty([5.0]), 1, target: 9.5).weights() == [front(5.0, 180.0)]
}

test "a plan that meets the target beats a quieter one that misses it by a rounding error" {
  // The weight leaves a hair over 10 and 0 if it goes at the back, and 9 and 5 at the front.
  var drum = simple_drum([front(50.0, 0.0), back(5.0, 0.0)])
  drum.responses[0].front = wobble(0.2, 0.0)
  var plain = drum.spin()
  plain[0].wobble.strength = 10.000000000000002

  job = Job { slots: rings(2), stock: plenty([5.0]), max_weights: 1, target: 10.0 }
  suggestion = suggest(drum.calibration(), plain, job)
  expect suggestion.weights() == [front(5.0, 180.0)] and suggestion.meets_target
}

const three_slots: [Slot; 3] = [
  Slot { end: :front, angle: 120.0, is_allowed: true },
  Slot { end: :front, angle: 180.0, is_allowed: true },
  Slot { end: :front, angle: 240.0, is_allowed: true },
]

const three_weights: [Bin; 2] = [Bin { grams: 10.0, count: 1 }, Bin { grams: 2.0, count: 2 }]

fn small_job(target: F64) -> Job {
  Job { slots: three_slots, stock: three_weights, max_weights: 3, target }
}

test "a reading of 0.1, give or take 50, doesn't meet a target of 0.3" {
  plain = spin((0.1, 0.0), (0.1, 0.0), front_uncertainty: 50.0)
  suggestion = suggest(two_reading_calibration(), plain, Job { ..small_job(0.3), stock: [] })
  expect suggestion.weights() == [] and has_strengths(suggestion.predicted, 0.1, 0.1)
  expect suggestion.overall_before.is_near(0.1, 1e-9)
    and suggestion.overall_after.is_near(0.1, 1e-9)
  expect not suggestion.meets_target
}

test "a strength and an uncertainty that add up to the target meet it" {
  plain = spin((0.25, 0.0), (0.1, 0.0), front_uncertainty: 0.25)
  suggestion = suggest(two_reading_calibration(), plain, small_job(0.5))
  expect suggestion.weights() == [] and suggestion.meets_target
}

test "more weights are fitted where it takes more to leave room for the uncertainty" {
  (calibration, job) = (two_reading_calibration(), small_job(0.3))
  plain = spin((1.25, 0.0), front_uncertainty: 0.1)
  three = suggest(calibration, plain, job)
  expect three.weights() == [front(2.0, 120.0), front(10.0, 180.0), front(2.0, 240.0)]
  expect has_strengths(three.predicted, 0.05, 0.0) and three.meets_target

  one = suggest(calibration, plain, Job { ..job, max_weights: 1 })
  expect one.weights() == [front(10.0, 180.0)]
    and has_strengths(one.predicted, 0.25, 0.0)
    and not one.meets_target

  certain = suggest(calibration, spin((1.25, 0.0)), job)
  expect certain.weights() == [front(10.0, 180.0)] and certain.meets_target
}

test "one speed isn't made worse for the sake of the others, unless it stays within the target" {
  var drum = simple_drum([front(20.0, 0.0)])
  drum.responses.push(Response { rpm: 600.0, front: wobble(0.1, 0.0), back: wobble(0.0, 0.0) })
  var plain = drum.spin()
  plain[2].wobble.strength = 0.6

  // 10 grams leave the slow reading at 0.4, and 20 grams at 1.4.
  job = Job { slots: rings(2), stock: plenty([10.0, 20.0]), max_weights: 1, target: 0.0 }
  expect suggest(drum.calibration(), plain, job).weights() == [front(10.0, 180.0)]
  expect suggest(drum.calibration(), plain, Job { ..job, target: 1.5 }).weights()
    == [front(20.0, 180.0)]
}

test "a drum of a real size ends up quiet, and as predicted" {
  drum = seeded_drum(each(0..3))
  suggestion = drum.suggestion(rings(24), plenty([2.0, 5.0, 10.0, 20.0, 30.0, 50.0]), 4)
  expect are_alike(suggestion.predicted, drum.spin(suggestion.weights()))

  // An exhaustive search can do no better than 3.2% on the last of these drums.
  expect suggestion.overall_after < 0.033 * suggestion.overall_before
}

test "a bad spin or job is refused" {
  drum = seeded_drum(1)
  var plain = drum.spin()
  job = Job { slots: rings(2), stock: plenty([10.0]), max_weights: 1, target: 0.0 }
  expect suggest(drum.calibration(), plain, Job { ..job, stock: plenty([-1.0]) }) fails :bad_bin(0)
  plain[1].wobble.strength = F64.nan()
  expect suggest(drum.calibration(), plain, job) fails :bad_reading(SpinItem {
    spin: :plain,
    index: 1,
  })
}

test "the answer is the same in any unit, up to the ends of the ranges" {
  (unit, gram) = (each(1e-25, 1.0, 1e28), each(1e-6, 1.0, 1e4))
  var drum = Drum { ..seeded_drum(1), flaws: [front(20.0 * gram, 30.0), back(5.0 * gram, 270.0)] }
  for edit response in drum.responses {
    response.front.strength *= unit / gram
    response.back.strength *= unit / gram
  }

  calibration = drum.learn([front(50.0 * gram, 0.0)], [back(50.0 * gram, 0.0)])
  job = Job {
    slots: rings(12),
    stock: plenty([5.0 * gram, 20.0 * gram]),
    max_weights: 3,
    target: 0.0,
  }

  weights = suggest(calibration, drum.spin(), job).weights()
  expect weights == [front(20.0 * gram, 210.0), back(5.0 * gram, 90.0)]
  expect (calibration.ideal_correction(drum.spin()).front.grams / gram).is_near(20.0, 1e-9)
}

test "any spin is refused or gets finite numbers" (first: Wobble, second: Wobble, grams: F64) {
  drum = simple_drum([])
  var plain = drum.spin()
  (plain[0].wobble, plain[1].wobble) = (first, second)
  job = Job { slots: rings(3), stock: plenty([each(grams, 1.0)]), max_weights: 3, target: 0.0 }
  suggestion = suggest(drum.calibration(), plain, job) catch _ { return }
  expect suggestion.overall_after <= suggestion.overall_before < F64.infinity()
  expect suggestion.predicted.all(each => each.strength.is_finite() and each.angle.is_finite())
}

test "with a third of the slots blocked, the beam comes close to a search of every plan" {
  set_time_limit(120s)
  drum = seeded_drum(each(0..8))
  var slots = rings(18)
  for at, edit slot in slots { slot.is_allowed = at % 18 >= 6 }

  job = Job { slots, stock: plenty([5.0, 15.0, 40.0]), max_weights: 4, target: 0.0 }
  found = suggest(drum.calibration(), drum.spin(), job)

  // There are 54,648 plans of three weights, so this beam drops none that it could build on.
  best = Search { calibration: drum.calibration(), plain: drum.spin(), job }.run(60_000)
  expect found.overall_after - best.overall_after <= 0.01 * found.overall_before
}

// The next two pull `excess_penalty` in opposite directions.

test "the search doesn't crowd around quiet plans that are ruled out" {
  set_time_limit(120s)

  // Something masks the flaws in one reading, so the plans that cancel them would raise it.
  drum = seeded_drum(12)
  var plain = drum.spin()
  plain[0].wobble.strength *= 0.1

  // The best plan that's known leaves 60.3%, and a search with no penalty leaves 66%.
  stock = plenty([2.0, 5.0, 10.0, 20.0, 30.0, 50.0])
  job = Job { slots: rings(24), stock, max_weights: 6, target: 0.0 }
  suggestion = suggest(drum.calibration(), plain, job)
  expect suggestion.overall_after < 0.61 * suggestion.overall_before
}

test "the search builds on a plan that's ruled out, if one more weight would mend it" {
  set_time_limit(120s)

  // The third reading is nearly silent, and only stays so while the two ends get the same weights.
  var drum = simple_drum([front(40.0, 0.0), back(12.0, 0.0)])
  drum.responses.push(Response { rpm: 600.0, front: wobble(1.0, 0.0), back: wobble(1.0, 180.0) })
  var plain = drum.spin()
  plain[2].wobble.strength = 0.1

  job = Job { slots: rings(24), stock: plenty([1.0, 2.0, 5.0]), max_weights: 6, target: 0.0 }
  expect suggest(drum.calibration(), plain, job).weights()
    == [165.0, 180.0, 195.0].map(angle => front(5.0, angle))
      + [165.0, 180.0, 195.0].map(angle => back(5.0, angle))
}
