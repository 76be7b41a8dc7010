import ./drums { back, eight_slot_job, fit, fixed, front, loose, move, take_off }

const on_drum: [Mounted; 3] = [loose(3.0, 4), fixed(10.0, 1), loose(7.0, 0)]

fn bench() -> Bench { Bench { job: eight_slot_job(), weights: on_drum } }

test "only a loose weight that's there can be taken off or moved" {
  expect bench().allows_all([take_off(7.0, 0), move(3.0, 4, 5)])
  (grams, slot) = each((10.0, 1), (7.0, 2), (8.0, 0), (7.0, 8))
  expect not bench().allows([], each(take_off(grams, slot), move(grams, slot, 5)))
}

test "a weight only goes into a slot that's empty by then" {
  expect bench().allows_all([move(3.0, 4, 6), move(7.0, 0, 4), fit(5.0, 0, bin: 1)])
  expect not bench().allows_all([move(7.0, 0, 4), move(3.0, 4, 6)])
  expect not bench().allows([move(3.0, 4, 6)], each(move(7.0, 0, 6), fit(5.0, 6, bin: 1)))
  expect not bench().allows([], each(move(7.0, 0, 0), move(7.0, 0, 1), move(7.0, 0, 8)))
}

test "a weight may leave a slot that isn't allowed, and none may enter it" {
  var slots = copy eight_slot_job().slots
  slots[0].is_allowed = false
  blocked = Bench { ..bench(), job: Job { ..eight_slot_job(), slots } }
  leave = each(take_off(7.0, 0), move(7.0, 0, 2))
  expect blocked.allows([], leave)
  expect not blocked.allows([leave], each(move(3.0, 4, 0), fit(5.0, 0, bin: 1)))
}

test "no weight is handled twice" {
  expect not bench().allows([take_off(7.0, 0)], move(7.0, 0, 2))
  expect not bench().allows([move(7.0, 0, 2)], each(take_off(7.0, 2), move(7.0, 2, 3)))
  expect not bench().allows([fit(5.0, 2, bin: 1)], each(take_off(5.0, 2), move(5.0, 2, 3)))
}

test "a fit needs a weight in its bin, and scrap doesn't join the stock" {
  expect not bench().allows([], each(fit(5.0, 2, bin: 0), fit(5.0, 2, bin: 2)))
  with_ten = Bench { ..bench(), weights: [loose(10.0, 0)] }
  expect with_ten.allows_all([move(10.0, 0, 1), fit(10.0, 2, bin: 0), fit(5.0, 3, bin: 1)])
  expect not with_ten.allows([take_off(10.0, 0), fit(10.0, 2, bin: 0)], fit(10.0, 3, bin: 0))
}

test "the steps leave weights in slot order, and change the slots that they name" {
  steps = [take_off(3.0, 4), move(7.0, 0, 6), fit(5.0, 0, bin: 1)]
  expect bench().weights_after([]) == [loose(7.0, 0), fixed(10.0, 1), loose(3.0, 4)]
  expect bench().weights_after(steps) == [loose(5.0, 0), fixed(10.0, 1), loose(7.0, 6)]
  expect bench().changes(steps)
    == [back(-3.0, 0.0), front(-7.0, 0.0), back(7.0, 180.0), front(5.0, 0.0)]
}

test "the choices leave out fixed weights, and swapping a weight for its like" {
  job = Job { ..eight_slot_job(), slots: eight_slot_job().slots[..3] }
  expect Bench { job, weights: [loose(5.0, 2), fixed(3.0, 1), loose(7.0, 0)] }.choices() == [
    take_off(7.0, 0),
    take_off(5.0, 2),
    move(7.0, 0, 2),
    move(5.0, 2, 0),
    fit(10.0, 0, bin: 0),
    fit(5.0, 0, bin: 1),
    fit(10.0, 2, bin: 0),
  ]
}

test "a move waits for its slot to be emptied, and so weights can't go round in a ring" {
  chain = Bench { ..bench(), weights: [loose(1.0, 0), loose(2.0, 1), loose(3.0, 2)] }
  (first, second, refill) = (move(1.0, 0, 1), move(2.0, 1, 2), fit(5.0, 0, bin: 1))
  expect chain.in_working_order([first, second, move(3.0, 2, 3), refill])
    == some([move(3.0, 2, 3), second, first, refill].list())
  expect chain.in_working_order([first, second, move(3.0, 2, 0)]) is none
}
