// Tests that a plan depends on what's in stock, and not on how that's shared among bins.

import random
import ./drums {
  Probe, back, fixed, front, loose, random_drum, rings, spin, two_reading_calibration,
}
import ./job { Bin, Job }
import ./rework { rework }
import ./step { Fit, Step }
import ./suggestion { suggest }

test "each mass is pooled where it first appears, even if that bin is empty" {
  (ten, hair_more) = (10.0, F64.nextafter(10.0, 11.0))
  listed = [(20.0, 0), (ten, 2), (hair_more, 1), (20.0, 3), (ten, 4)]
  pools = pooled(listed.map(((grams, count)) => Bin { grams, count: u32(count) }))
  expect pools.map(pool => (pool.grams, Int(pool.count))) == [(20.0, 3), (ten, 6), (hair_more, 1)]
}

test "a size that's kept in several bins gets the same plan as in one" {
  // A gram adds 0.1 to its own end's reading, and 0.03 to the other's.
  calibration = two_reading_calibration(Probe { far: 0.3 }, Probe { far: 0.3 })
  (plain, sizes) = (spin((7.0, 80.0), (9.0, 320.0)), [5.0, 10.0, 20.0, 40.0])
  split = sizes.flat_map(grams => List.filled(4, Bin { grams, count: 3 }))
  job = Job { slots: rings(24), stock: split, max_weights: 6, target: 0.3 }
  suggested = suggest(calibration, plain, job)
  expect suggested.placements.map(each => (each.weight, each.bin)) == [
    (front(40.0, 255.0), 12),
    (front(40.0, 285.0), 12),
    (front(20.0, 300.0), 8),
    (back(40.0, 105.0), 12),
    (back(40.0, 135.0), 13),
    (back(40.0, 150.0), 13),
  ]

  expect suggested.predicted[0].strength.is_near(0.05, 0.005)
  expect suggested.predicted[1].strength.is_near(0.15, 0.005) and suggested.meets_target

  [several, one] = [split, sizes.map(grams => Bin { grams, count: 12 })].map(stock => {
    rework(calibration, plain, Job { ..job, stock, max_weights: 7 }, 6, [fixed(5.0, 0)])
  }) else panic("there are two")

  expect several.meets_target and several.weights == one.weights
}

// Shares each size among bins, some of them empty. They're mixed up, but the sizes first appear in
// the same order.
fn split_up(whole: [Bin], edit rng: random.Rng) -> List<Bin> {
  var bins = List<Bin>()
  for size in whole {
    var left = size.count
    loop {
      count = if rng.chance(0.3) { left } else { min(left, u32(rng.below(3))) }
      bins.push(Bin { grams: size.grams, count })
      left -= count
      if left == 0 and rng.chance(0.7) { break }
    }
  }

  // Any bin but the first of its size may be listed later.
  for at in reverse 1..bins.size {
    if bins[at].grams != bins[at - 1].grams or rng.chance(0.5) { continue }
    bin = bins.remove(at)
    bins.insert(at + rng.below(bins.size - at + 1), bin)
  }

  bins
}

// Returns the steps with each new weight taken from the first bin that still has one.
fn taken_from(stock: [Bin], steps: [Step]) -> List<Step> {
  var left = copy stock
  steps.map(step => {
    :fit(fit) = step else return step
    bin = left.find_where(each => each.grams == fit.grams and each.count > 0) else panic("ran out")
    left[bin].count -= 1
    :fit(Fit { ..fit, bin })
  })
}

test "however the stock is split, the plan is the same, and earlier bins are used up first" {
  set_time_limit(120s)
  var rng = random.new(each(0..200))

  // The second drum's round figures make many plans tie.
  drum = random_drum(edit rng)
  (calibration, plain) = each(
    (drum.calibration(), drum.spin()),
    (two_reading_calibration(), spin((F64(rng.below(5)), 0.0), (F64(rng.below(5)), 90.0))),
  )

  var whole = [5.0, 10.0, 20.0].map(grams => Bin { grams, count: u32(rng.below(5)) })
  rng.shuffle(edit whole)
  job = Job { slots: rings(4), stock: whole, max_weights: 4, target: F64(rng.below(2)) }
  split = Job { ..job, stock: split_up(whole, edit rng) }

  (one, several) = (suggest(calibration, plain, job), suggest(calibration, plain, split))
  expect several.placements.map(Step.of) == taken_from(split.stock, one.placements.map(Step.of))
  expect several.predicted == one.predicted and several.meets_target == one.meets_target

  on = [loose(10.0, rng.below(4)), fixed(5.0, 4)][..rng.below(3)]
  (first, second) =
    (rework(calibration, plain, job, 3, on), rework(calibration, plain, split, 3, on))
  expect second.steps == taken_from(split.stock, first.steps) and second.weights == first.weights
  expect second.predicted == first.predicted and second.meets_target == first.meets_target
}

test "bins may hold more in all than one could" {
  count = each(u32.max_value(), u32(1 << 31))
  stock = List.filled(2, Bin { grams: 10.0, count })
  job = Job { slots: rings(4), stock, max_weights: u32.max_value(), target: 0.1 }
  suggested = suggest(two_reading_calibration(), spin((1.0, 0.0), (1.0, 0.0)), job)
  expect suggested.placements.map(each => (each.slot, each.bin)) == [(2, 0), (6, 0)]
}
