// Compares suggestions with a model that tries every plan, and spins the made-up drum with each.

import random
import ./drums { Drum, are_alike, loudness, random_drum }
import ./job { Bin, Job, Slot }
import ./suggestion { suggest }
import ./weight { End, Weight }
import ./wobble { Reading, Wobble }

// What's in each slot: the index of a bin, or nothing.
type Filling = List<Int?>

fn all_fillings(job: Job) -> List<Filling> {
  var fillings: List<Filling> = [[]]
  for _ in job.slots {
    var longer = List<Filling>()
    for filling in fillings {
      longer.push(filling + [none])
      for bin in 0..job.stock.size { longer.push(filling + [some(bin)]) }
    }

    fillings = longer
  }

  fillings.filter(filling => is_permitted(job, filling))
}

fn is_permitted(job: Job, filling: Filling) -> Bool {
  for at, slot in job.slots {
    if filling[at] is not none and not slot.is_allowed { return false }
  }

  for at, bin in job.stock {
    if filling.count(each => each == at) > bin.count { return false }
  }

  filling.count(each => each is not none) <= job.max_weights
}

fn weights_in(job: Job, filling: Filling) -> List<Weight> {
  var weights = List<Weight>()
  for at, slot in job.slots {
    if filling[at] is some(bin) {
      weights.push(Weight { end: slot.end, angle: slot.angle, grams: job.stock[bin].grams })
    }
  }

  weights
}

type Outcome { meets_target: Bool, count: Int, loudness: F64 }

// Returns the drum's plain spin, with some of its readings in doubt by up to `most`.
fn doubtful_spin(drum: Drum, most: F64, edit rng: random.Rng) -> List<Reading> {
  var plain = drum.spin()
  for edit reading in plain {
    if rng.chance(0.7) { reading.uncertainty = most * rng.float() }
  }

  plain
}

// Returns the most that any reading could be, given the doubt in the plain spin.
fn worst_case(after: [Wobble], plain: [Reading]) -> F64 {
  var worst = 0.0
  for at, reading in plain { worst = max(worst, after[at].strength + reading.uncertainty) }
  worst
}

fn best_outcome(drum: Drum, before: [Reading], job: Job) -> Outcome {
  var outcomes = List<Outcome>()
  for filling in all_fillings(job) {
    weights = weights_in(job, filling)
    after = drum.spin(weights)
    var is_worse = loudness(after) > loudness(before)
    for at, reading in after {
      if reading.wobble.strength > max(before[at].wobble.strength, job.target) { is_worse = true }
    }

    if is_worse { continue }
    meets_target = worst_case(after.map(reading => reading.wobble), before) <= job.target
    outcomes.push(Outcome { meets_target, count: weights.size, loudness: loudness(after) })
  }

  passing = outcomes.filter(each => each.meets_target).min_by(each => (each.count, each.loudness))
  passing
    else outcomes.min_by(each => each.loudness)
    else panic("adding nothing is always possible")
}

test "on a small drum, the suggestion is the best that the rules permit" {
  var rng = random.new(each(0..300))
  var drum = random_drum(edit rng)

  // On some drums the two flaws nearly cancel in one reading, which rules out many plans.
  if rng.chance(0.3) {
    edit response = drum.responses[0]
    response.back = response.front
    drum.flaws[1].grams = 0.8 * drum.flaws[0].grams
    drum.flaws[1].angle = drum.flaws[0].angle + 180.0
  }

  slots = List.filled_by(rng.between(2, 7), _ => {
    end = if rng.chance(0.5) { End.front } else { :back }
    Slot { end, angle: 360.0 * rng.float(), is_allowed: rng.chance(0.85) }
  })

  stock = List.filled_by(3, _ => Bin { grams: 1.0 + 30.0 * rng.float(), count: u32(rng.below(3)) })
  target = if rng.chance(0.3) { 0.0 } else { 6.0 * rng.float() }
  job = Job { slots, stock, max_weights: u32(rng.between(1, 6)), target }
  plain = doubtful_spin(drum, each(0.0, 2.0), edit rng)
  suggestion = suggest(drum.calibration(), plain, job)

  var filling: Filling = List.filled(slots.size, none)
  for placement in suggestion.placements {
    expect filling[placement.slot] is none
    filling[placement.slot] = placement.bin
  }

  weights = weights_in(job, filling)
  expect is_permitted(job, filling)
  expect suggestion.placements.map(placement => placement.weight) == weights
  expect are_alike(suggestion.predicted, drum.spin(weights))

  best = best_outcome(drum, plain, job)
  expect suggestion.overall_before.is_near(loudness(drum.spin()), 1e-9)
  expect suggestion.overall_after.is_near(best.loudness, 1e-9)
  expect suggestion.meets_target == best.meets_target and weights.size == best.count
}

test "a target on the line is met if any plan's prediction meets it" {
  var rng = random.new(each(0..100))
  drum = random_drum(edit rng)
  calibration = drum.calibration()
  slots = List.filled_by(4, at => {
    Slot { end: End.all[at % 2], angle: 360.0 * rng.float(), is_allowed: true }
  })

  stock = List.filled_by(2, _ => Bin { grams: 1.0 + 15.0 * rng.float(), count: 4 })
  job = Job { slots, stock, max_weights: u32(rng.between(1, 5)), target: 0.0 }

  // The largest doubt dwarfs the strengths, so that adding the two rounds off many digits.
  plain = doubtful_spin(drum, each(0.0, 2.0, 1e9), edit rng)

  // Each helpful plan's worst case is a target that can just be met.
  var peaks = List<F64>()
  for filling in all_fillings(job) {
    weights = weights_in(job, filling)
    if loudness(drum.spin(weights)) > loudness(plain) { continue }
    peaks.push(worst_case(calibration.predict(plain, weights), plain))
  }

  for peak in peaks {
    for target in [peak, peak.nextafter(0.0)] {
      suggestion = suggest(calibration, plain, Job { ..job, target })
      expect suggestion.meets_target == peaks.any(other => other <= target)
    }
  }
}
