import ./drums { plenty, spin, two_reading_calibration }
import ./rework { rework }
import ./suggestion { suggest }

const slots: [Slot; 4] = [
  Slot { end: :front, angle: 0.0, is_allowed: true },
  Slot { end: :front, angle: 180.0, is_allowed: false },
  Slot { end: :back, angle: 0.0, is_allowed: true },
  Slot { end: :back, angle: 180.0, is_allowed: true },
]

const stock: [Bin; 3] = [
  Bin { grams: 5.0, count: 1 },
  Bin { grams: 10.0, count: 0 },
  Bin { grams: 20.0, count: 9 },
]

fn job() -> Job { Job { slots, stock, max_weights: 2, target: 0.0 } }

test "the choices pair each allowed slot with each bin that isn't empty" {
  choices = job().choices()
  expect choices.map(each => (each.slot, each.bin))
    == [(0, 0), (0, 2), (2, 0), (2, 2), (3, 0), (3, 2)]
  expect choices[5].weight == Weight { end: :back, angle: 180.0, grams: 20.0 }
}

test "a weight needs a free slot, one left in its bin and room in the count" {
  [front_5, front_20, back_5, back_20, _, other_back_20] = job().choices() else panic("six choices")
  expect job().can_add([front_5], back_20) and job().can_add([front_20], back_20)
  expect not job().can_add([front_5], front_20)
  expect not job().can_add([front_5], back_5)
  expect not job().can_add([front_5, back_20], other_back_20)
}

test "a slot that's listed twice is refused" {
  job().check()
  again = Slot { end: :back, angle: each(180.0, -180.0, 540.0), is_allowed: each(true, false) }
  expect Job { ..job(), slots: slots[..] + [again] }.check() fails :repeated_slot(4)
}

test "a slot is listed twice even if rounding makes its angles differ" {
  (angle, again) = each(
    (7.2, 367.2),
    (7.2, -352.8),
    (0.0, -1e-13),
    (360.0 / 7.0, F64(F32(360.0 / 7.0))),
    (359.9996, 0.0005),
    (0.0005, 359.9996),
  )

  pair = [Slot { ..slots[0], angle }, Slot { ..slots[0], angle: again }]
  expect Job { ..job(), slots: pair }.check() fails :repeated_slot(1)
}

test "slots that are more than a thousandth of a degree apart are different" {
  (angle, other) = each((7.2, 7.2011), (7.2, 367.1989), (0.0, -0.0011), (0.0, 180.0))
  Job { ..job(), slots: [Slot { ..slots[0], angle }, Slot { ..slots[0], angle: other }] }.check()
}

test "stocked weights go from a microgram to a tonne" {
  (limit, beyond) = each((1e-6, 0.9999e-6), (1e6, 1.0001e6))
  Job { ..job(), stock: [Bin { grams: limit, count: 1 }] }.check()
  expect Job { ..job(), stock: [Bin { grams: beyond, count: 1 }] }.check() fails :bad_bin(0)
}

test "bad numbers are refused" {
  expect Job { ..job(), target: each(-1.0, F64.nan()) }.check() fails :bad_target

  bad = each(F64.nan(), F64.infinity())
  expect Job {
    ..job(),
    stock: [stock[0], Bin { grams: each(bad, 0.0, -5.0), count: 1 }],
  }.check() fails :bad_bin(1)

  expect Job { ..job(), slots: [Slot { ..slots[0], angle: bad }] }.check() fails :bad_slot(0)
}

test "a job is refused for its target, then its bins, and then its first bad slot" {
  (target, bins, from, message) = each(
    (-1.0, 2, 0, "the target is out of range"),
    (0.1, 2, 0, "the mass of bin 1 is out of range"),
    (0.1, 1, 0, "slot 1 is in the same place as an earlier one"),
    (0.1, 1, 1, "the angle of slot 1 is out of range"),
  )

  places = [0.0, 0.0, F64.nan()].map(angle => Slot { ..slots[0], angle })
  sizes = plenty([10.0, 0.0])
  bad = Job { slots: places[from..], stock: sizes[..bins], max_weights: 3, target }
  (calibration, plain) = (two_reading_calibration(), spin((1.0, 0.0)))
  expect suggest(calibration, plain, bad) fails problem and problem.message() == message
  expect rework(calibration, plain, bad, 3, []) fails problem and problem.message() == message
}
