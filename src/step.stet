// The steps of a rework, and which of them an operator can carry out.

import ./job { Job, Placement }
import ./mounted { Mounted }
import ./weight { Weight }

// A weight to scrap. In every step, a slot or a bin is an index into the job's arrays.
pub data TakeOff { slot: Size, grams: F64 }

pub data Move { from: Size, to: Size, grams: F64 }

// A new weight from stock.
pub data Fit { slot: Size, bin: Size, grams: F64 }

pub type Step = take_off(TakeOff) | move(Move) | fit(Fit)

pub fn Step.of(placement: Placement) -> Step {
  :fit(Fit { slot: placement.slot, bin: placement.bin, grams: placement.weight.grams })
}

// Returns the slot that the weight leaves.
pub fn Step.source(self) -> Size? {
  match self {
    :take_off(step) => step.slot
    :move(step) => step.from
    :fit(_) => none
  }
}

// Returns the slot that the weight enters.
pub fn Step.destination(self) -> Size? {
  match self {
    :take_off(_) => none
    :move(step) => step.to
    :fit(step) => step.slot
  }
}

pub fn Step.grams(self) -> F64 {
  match self {
    :take_off(step) => step.grams
    :move(step) => step.grams
    :fit(step) => step.grams
  }
}

pub fn Step.draws_on(self, bin: Size) -> Bool { self is :fit(step) and step.bin == bin }

// A drum as the operator finds it, with the job's slots and stock.
pub data Bench { job: Job, weights: [Mounted] }

// What a slot holds once the operator has done these steps, one after another.
pub spec fn Bench.holder(self, slot: Int, done: [Step]) -> Mounted? {
  claim if result is some(weight) {
    weight.slot == slot
      and (any first in @weights { identical(first, weight) } or any step in done {
        step.destination() == slot and identical(step.grams(), weight.grams)
      })
  }

  last = done.last() else return try @weights.first_where(weight => weight.slot == slot)
  before = @holder(slot, done[..done.size - 1])
  match last {
    :take_off(step) => if step.slot == slot { none } else { before }
    :move(step) if step.to == slot => Mounted { slot, grams: step.grams, is_fixed: false }
    :move(step) => if step.from == slot { none } else { before }
    :fit(step) if step.slot == slot => Mounted { slot, grams: step.grams, is_fixed: false }
    :fit(_) => before
  }
}

// The slot holds a weight of this mass, which isn't fixed and hasn't been handled.
spec fn Bench.can_lift(self, done: [Step], slot: Size, grams: F64) -> Bool {
  slot < @job.slots.size
    and @holder(slot, done) is some(weight)
    and weight.grams == grams
    and not weight.is_fixed
    and every step in done { step.destination() != slot }
}

spec fn Bench.can_fill(self, done: [Step], slot: Size) -> Bool {
  slot < @job.slots.size and @job.slots[slot].is_allowed and @holder(slot, done) is none
}

spec fn Bench.can_do(self, done: [Step], next: Step) -> Bool {
  match next {
    :take_off(step) => @can_lift(done, step.slot, step.grams)
    :move(step) => @can_lift(done, step.from, step.grams) and @can_fill(done, step.to)
    :fit(step) => @can_fill(done, step.slot)
      and step.bin < @job.stock.size
      and @job.stock[step.bin].grams == step.grams
      and done.count(other => other.draws_on(step.bin)) < @job.stock[step.bin].count
  }
}

// The operator can do the steps in the order that they're listed.
pub spec fn Bench.can_carry_out(self, steps: [Step]) -> Bool {
  every at in 0..steps.size { @can_do(steps[..at], steps[at]) }
}

// `listed` has just what the slots hold after the steps, in slot order.
pub spec fn Bench.leaves(self, steps: [Step], listed: [Mounted]) -> Bool {
  every weight in listed {
    0 <= weight.slot < @job.slots.size and identical(@holder(weight.slot, steps), some(weight))
  }
    and every slot in 0..@job.slots.size {
      @holder(slot, steps) is none or any weight in listed { weight.slot == slot }
    }
    and every i in 0..listed.size {
      every j in 0..i { listed[j].slot < listed[i].slot }
    }
}

pub spec fn Bench.has_slots_for(self, step: Step) -> Bool {
  match step {
    :take_off(it) => it.slot < @job.slots.size
    :move(it) => it.from < @job.slots.size and it.to < @job.slots.size
    :fit(it) => it.slot < @job.slots.size
  }
}

// A weight that enters a slot adds its mass there, and one that leaves takes it away.
pub spec fn Bench.changes_of(self, step: Step) -> [Weight] {
  match step {
    :take_off(it) => @mass_in(it.slot, -it.grams)
    :move(it) => @mass_in(it.from, -it.grams) + @mass_in(it.to, it.grams)
    :fit(it) => @mass_in(it.slot, it.grams)
  }
}

spec fn Bench.mass_in(self, slot: Size, grams: F64) -> [Weight] {
  place = @job.slots.get(slot) else return []
  [Weight { end: place.end, angle: place.angle, grams }]
}

// Steps that can be carried out leave each fixed weight as it was.
pub proof fn keeps_fixed(bench: Bench, steps: [Step], weight: Mounted) {
  require mounted.are_valid(bench.weights, bench.job), bench.can_carry_out(steps)
  require weight.is_fixed, any first in bench.weights { identical(first, weight) }
  claim identical(bench.holder(weight.slot, steps), some(weight))

  if not steps.is_empty() { keeps_fixed(bench, steps[..steps.size - 1], weight) }
}

// Steps that can be carried out take no more from a bin than it holds.
pub proof fn keeps_to_stock(bench: Bench, steps: [Step], bin: Size) {
  require bench.can_carry_out(steps), bin < bench.job.stock.size
  claim steps.count(step => step.draws_on(bin)) <= bench.job.stock[bin].count

  if not steps.is_empty() { keeps_to_stock(bench, steps[..steps.size - 1], bin) }
}

// A suggestion's placements can be carried out as fits, and add just their own weights.
pub proof fn fits_an_empty_drum(bench: Bench, plan: [Placement]) {
  spec steps = plan.map(Step.of)

  require bench.weights.is_empty(), bench.job.is_valid(), bench.job.permits(plan)

  claim bench.can_carry_out(steps)
  claim identical(
    steps.flat_map(step => bench.changes_of(step)),
    plan.map(placement => placement.weight),
  )

  if not plan.is_empty() { fits_an_empty_drum(bench, plan[..plan.size - 1]) }
}

// Returns what a slot holds after these steps.
fn Bench.weight_in(self, slot: Int, done: [Step]) -> Mounted? {
  claim identical(result, @holder(slot, done))

  for step in reverse done {
    if step.destination() == slot {
      return Mounted { slot, grams: step.grams(), is_fixed: false }
    }

    if step.source() == slot { return none }
  }

  try @weights.first_where(weight => weight.slot == slot)
}

// Tests that a step can come next. The job's limit on weights only applies after the last one.
pub fn Bench.allows(self, done: [Step], next: Step) -> Bool {
  claim result == @can_do(done, next)

  if next.source() is some(slot) {
    weight = @weight_in(slot, done) else return false
    if slot >= @job.slots.size or weight.is_fixed or weight.grams != next.grams() { return false }
    if done.any(step => step.destination() == slot) { return false }
  }

  if next.destination() is some(slot) {
    place = @job.slots.get(slot) else return false
    if not place.is_allowed or @weight_in(slot, done) is not none { return false }
  }

  :fit(fit) = next else return true
  bin = @job.stock.get(fit.bin) else return false
  bin.grams == fit.grams and done.count(step => step.draws_on(fit.bin)) < bin.count
}

pub fn Bench.allows_all(self, steps: [Step]) -> Bool {
  claim result == @can_carry_out(steps)

  every at in 0..steps.size { @allows(steps[..at], steps[at]) }
}

// Tests that the steps leave no more weights on than the job permits.
pub fn Bench.has_room_for(self, steps: [Step]) -> Bool {
  @weights.size + steps.count(step => step is :fit(_))
    <= @job.max_weights + steps.count(step => step is :take_off(_))
}

// Returns every step that's worth trying: take-offs, then moves, then fits, each in slot order.
pub fn Bench.choices(self) -> List<Step> {
  proved require mounted.are_valid(@weights, @job)
  claim every choice in result { @has_slots_for(choice) }

  loose = @weights.filter(weight => not weight.is_fixed).sorted_by(weight => weight.slot)
  var choices = List<Step>()
  for weight in loose {
    choices.push(:take_off(TakeOff { slot: weight.slot, grams: weight.grams }))
  }

  for weight in loose {
    for to, place in @job.slots {
      if not (place.is_allowed and @could_use(to, weight.grams)) { continue }
      choices.push(:move(Move { from: weight.slot, to, grams: weight.grams }))
    }
  }

  for choice in @job.choices() {
    if not @could_use(choice.slot, choice.weight.grams) { continue }
    choices.push(Step.of(choice))
  }

  choices
}

// A plan that replaces a weight with one of the same mass does the work of a shorter plan, in which
// the first weight stays and the second takes over its step.
fn Bench.could_use(self, slot: Size, grams: F64) -> Bool {
  not @weights.any(weight => weight.slot == slot and (weight.is_fixed or weight.grams == grams))
}

// Puts steps in an order that can be carried out, if there is one. Each comes as early as it can
// after those that were before it, so steps in the order of the `choices` keep their three groups.
pub fn Bench.in_working_order(self, take steps: List<Step>) -> List<Step>? {
  for at in 0..steps.size {
    skipped = try steps[at..].find_where(step => @allows(steps[..at], step))
    for later in reverse at..at + skipped { steps.swap(later, later + 1) }
  }

  steps
}

// Returns the weights that are on after these steps, in the order of their slots.
pub fn Bench.weights_after(self, steps: [Step]) -> List<Mounted> {
  claim @leaves(steps, result)

  var weights = List<Mounted>()
  for slot in 0..@job.slots.size {
    if @weight_in(slot, steps) is some(weight) { weights.push(weight) }
  }

  weights
}

// Returns what the steps add to the drum. A weight that leaves a slot adds a negative mass there.
pub fn Bench.changes(self, steps: [Step]) -> List<Weight> {
  proved require every step in steps { @has_slots_for(step) }
  claim identical(result, steps.flat_map(step => @changes_of(step)))

  var changes = List<Weight>()
  for step in steps {
    if step.source() is some(slot) { changes.push(@weight_at(slot, -step.grams())) }
    if step.destination() is some(slot) { changes.push(@weight_at(slot, step.grams())) }
  }

  changes
}

fn Bench.weight_at(self, slot: Size, grams: F64) -> Weight {
  require slot < @job.slots.size

  Weight { end: @job.slots[slot].end, angle: @job.slots[slot].angle, grams }
}
