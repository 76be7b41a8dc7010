// Compares reworks with a model that tries every plan, and spins the made-up drum after each.

import random
import ./drums { Drum, are_alike, loose, loudness, random_drum, rings }
import ./job { Bin, Job, Slot }
import ./mounted { Mounted }
import ./rework { Rework, rework }
import ./step { Step }
import ./weight { Weight }
import ./wobble { Reading }

// A drum on the bench. `drum` is without the `weights`, and `latest` is its spin with them.
type Case {
  drum: Drum,
  slots: List<Slot>,
  stock: List<Bin>,
  weights: List<Mounted>,
  max_weights: u32,
  max_steps: u32,
  target: F64,
  latest: List<Reading> = [],
}

// Evenly spaced slots and round masses make many plans tie.
fn random_case(edit rng: random.Rng) -> Case {
  is_regular = rng.chance(0.5)
  var slots = rings(rng.between(2, 5))
  for edit slot in slots {
    slot.is_allowed = rng.chance(0.85)
    if not is_regular { slot.angle = 360.0 * rng.float() }
  }

  masses = List.filled_by(6, _ => {
    if is_regular { 5.0 * F64(rng.between(1, 4)) } else { 1.0 + 20.0 * rng.float() }
  })

  var places = List.filled_by(slots.size, at => at)
  rng.shuffle(edit places)
  weights = List.filled_by(rng.below(5), at => {
    Mounted { slot: places[at], grams: masses[at], is_fixed: rng.chance(0.2) }
  })

  var case = Case {
    drum: random_drum(edit rng),
    slots,
    stock: masses[4..].map(grams => Bin { grams, count: u32(rng.below(3)) }),
    weights,
    max_weights: u32(weights.size + rng.below(3)),
    max_steps: u32(rng.below(6)),
    target: if rng.chance(0.3) { 0.0 } else { 2.0 * rng.float() },
  }

  for edit flaw in case.drum.flaws { flaw.grams *= 0.3 }
  case.latest = case.spin(weights)
  for edit reading in case.latest {
    if rng.chance(0.3) { reading.uncertainty = 0.5 * rng.float() }
  }

  case
}

fn Case.spin(self, on: [Mounted]) -> List<Reading> {
  @drum.spin(on.map(each => {
    Weight { end: @slots[each.slot].end, angle: @slots[each.slot].angle, grams: each.grams }
  }))
}

fn Case.rework(self) -> Rework {
  job = Job { slots: @slots, stock: @stock, max_weights: @max_weights, target: @target }
  rework(@drum.calibration(), @latest, job, @max_steps, @weights)
}

// `moves` has each move's two slots.
type Plan { on: List<Mounted> = [], moves: List<(Int, Int)> = [], steps: Int = 0, fits: Int = 0 }

// Each weight stays, goes or moves, and then each weight in stock is fitted or isn't.
fn Case.all_plans(self) -> List<Plan> {
  var plans = [Plan {}].list()
  for weight in @weights {
    plans = plans
      .flat_map(plan => {
        var fates = [Plan { ..plan, on: plan.on + [weight] }].list()
        if weight.is_fixed { return fates }
        fates.push(Plan { ..plan, steps: plan.steps + 1 })
        for to, slot in @slots {
          if to == weight.slot or not slot.is_allowed { continue }
          (on, moves) = (plan.on + [loose(weight.grams, to)], plan.moves + [(weight.slot, to)])
          fates.push(Plan { on, moves, steps: plan.steps + 1 })
        }

        fates
      })
      .filter(plan => @is_possible(plan))
  }

  for bin in @stock {
    for _ in 0..bin.count {
      for plan in copy plans {
        if plan.steps == @max_steps or plan.on.size == @max_weights { continue }
        for to, slot in @slots {
          on = plan.on + [loose(bin.grams, to)]
          longer = Plan { ..plan, on, steps: plan.steps + 1, fits: plan.fits + 1 }
          if slot.is_allowed and @is_possible(longer) { plans.push(longer) }
        }
      }
    }
  }

  plans
}

fn Case.is_possible(self, plan: Plan) -> Bool {
  for (start, _) in plan.moves {
    var at = start
    for _ in plan.moves {
      at = plan.moves.first_where(move => move.0 == at)?.1 else break
      if at == start { return false }
    }
  }

  plan.steps <= @max_steps
    and plan.on.all(weight => plan.on.count(other => other.slot == weight.slot) == 1)
}

type Outcome { meets_target: Bool, steps: Int, fits: Int, loudness: F64 }

fn Case.best_outcome(self) -> Outcome {
  var outcomes = List<Outcome>()
  for plan in @all_plans() {
    after = @spin(plan.on)
    var is_worse = loudness(after) > loudness(@latest), meets_target = true
    for at, before in @latest {
      strength = after[at].wobble.strength
      if strength > max(before.wobble.strength, @target) { is_worse = true }
      if strength + before.uncertainty > @target { meets_target = false }
    }

    if is_worse { continue }
    outcomes.push(Outcome {
      meets_target,
      steps: plan.steps,
      fits: plan.fits,
      loudness: loudness(after),
    })
  }

  least = outcomes.map(each => each.loudness).min() else panic("doing nothing is always possible")
  passing = outcomes.filter(each => each.meets_target)
  rivals = if passing.is_empty() {
    outcomes.filter(each => each.loudness < least + 1e-11)
  } else {
    passing
  }

  rivals.min_by(each => (each.steps, each.fits, each.loudness)) else panic("one is the quietest")
}

// Follows the steps as an operator would, and returns the weights that are then on.
fn Case.carry_out(self, steps: [Step]) -> List<Mounted> {
  var untouched = copy @weights, placed = List<Mounted>(), stock = copy @stock
  var order = List<(Int, Int)>()
  for step in steps {
    (from, to, grams) = match step {
      :take_off(it) => (it.slot, -1, it.grams)
      :move(it) => (it.from, it.to, it.grams)
      :fit(it) => (-1, it.slot, it.grams)
    }

    order.push(if to < 0 { (0, from) } else if from < 0 { (2, to) } else { (1, 0) })
    if to >= 0 {
      expect @slots[to].is_allowed and (untouched + placed).all(weight => weight.slot != to)
      placed.push(loose(grams, to))
    }

    if step is :fit(fit) {
      expect stock[fit.bin].grams == grams and stock[fit.bin].count > 0
      stock[fit.bin].count -= 1
    } else {
      expect untouched.has(loose(grams, from))
      untouched.retain(weight => weight.slot != from)
    }
  }

  expect order.is_sorted()
  (untouched + placed).sorted_by(weight => weight.slot)
}

test "on a small drum, the rework is the best that the rules permit" {
  set_time_limit(120s)
  var rng = random.new(each(0..500))
  case = random_case(edit rng)
  answer = case.rework()
  expect answer.weights == case.carry_out(answer.steps) and answer.weights.size <= case.max_weights
  expect are_alike(answer.predicted, case.spin(answer.weights))
  expect answer.overall_before.is_near(loudness(case.latest), 1e-9)

  best = case.best_outcome()
  expect answer.overall_after.is_near(best.loudness, 1e-9)
  expect answer.meets_target == best.meets_target and answer.steps.size == best.steps
  expect answer.steps.count(step => step is :fit(_)) == best.fits
}

test "a target that a rework only just meets is still met" {
  set_time_limit(120s)
  var rng = random.new(each(0..200))
  var case = Case { ..random_case(edit rng), target: 0.0 }

  // The larger doubt dwarfs the strengths, so that adding the two rounds off many digits.
  doubt = each(0.0, 1e9)
  for edit reading in case.latest { reading.uncertainty = doubt }
  case.target = doubt + (case.rework().predicted.map(each => each.strength).max() else 0.0)
  expect case.rework().meets_target
}
