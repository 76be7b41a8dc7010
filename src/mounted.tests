import ./drums { eight_slot_job, fixed, loose }

test "a weight's slot has to be in the job" {
  slot = each(8, -1, Int.max_value(), Int.min_value())
  weights = [loose(10.0, 0), loose(10.0, slot)]
  expect check(weights, eight_slot_job()) fails :weight_in_unknown_slot(1)
}

test "two weights can't share a slot" {
  weights = [loose(10.0, 7), loose(10.0, 0), fixed(5.0, 7)]
  expect check(weights, eight_slot_job()) fails :weight_in_full_slot(2)
}

test "a weight on the drum goes from a microgram to a tonne" {
  check([loose(1e-6, 7), fixed(1e6, 0)], eight_slot_job())
  grams = each(0.9999e-6, 1.0001e6, 0.0, -1.0, F64.nan(), F64.infinity())
  expect check([loose(10.0, 0), fixed(grams, 1)], eight_slot_job()) fails :bad_weight_mass(1)
}

test "the job's limit counts fixed weights too" {
  three = [fixed(10.0, 0), fixed(10.0, 1), loose(10.0, 2)]
  check(three, eight_slot_job())
  expect check(three[..] + [loose(10.0, 3)], eight_slot_job()) fails :too_many_weights
}

test "the first bad weight is refused, for its slot before its mass, and before the count" {
  job = Job { ..eight_slot_job(), max_weights: 0 }
  expect check([loose(0.0, 0), loose(10.0, 8)], job) fails :bad_weight_mass(0)
  expect check([loose(0.0, 8)], job) fails :weight_in_unknown_slot(0)
  expect check([loose(1.0, 0), loose(0.0, 0), loose(1.0, 8)], job) fails :weight_in_full_slot(1)
}

test "a refusal says which weight, and why" {
  expect Problem.weight_in_unknown_slot(1).message()
    == "weight 1 is in a slot that isn't in the job"
  expect Problem.weight_in_full_slot(2).message()
    == "weight 2 is in the same slot as an earlier one"
  expect Problem.bad_weight_mass(3).message() == "the mass of weight 3 is out of range"
}
