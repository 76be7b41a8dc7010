// The steps of a rework, and which of them an operator can carry out.

import ./job { Job, Placement }
import ./mounted { Mounted }
import ./weight { Weight }

// A weight to scrap. In every step, a slot or a bin is an index into the job's arrays.
pub data TakeOff { slot: Size, grams: F64 }

pub data Move { from: Size, to: Size, grams: F64 }

// A new weight from stock.
pub data Fit { slot: Size, bin: Size, grams: F64 }

pub type Step = take_off(TakeOff) | move(Move) | fit(Fit)

pub fn Step.of(placement: Placement) -> Step {
  :fit(Fit { slot: placement.slot, bin: placement.bin, grams: placement.weight.grams })
}

// Returns the slot that the weight leaves.
pub fn Step.source(self) -> Size? {
  match self {
    :take_off(step) => step.slot
    :move(step) => step.from
    :fit(_) => none
  }
}

// Returns the slot that the weight enters.
pub fn Step.destination(self) -> Size? {
  match self {
    :take_off(_) => none
    :move(step) => step.to
    :fit(step) => step.slot
  }
}

pub fn Step.grams(self) -> F64 {
  match self {
    :take_off(step) => step.grams
    :move(step) => step.grams
    :fit(step) => step.grams
  }
}

// A drum as the operator finds it, with the job's slots and stock.
pub data Bench { job: Job, weights: [Mounted] }

// Returns what a slot holds after these steps.
fn Bench.weight_in(self, slot: Int, done: [Step]) -> Mounted? {
  for step in reverse done {
    if step.destination() == slot {
      return Mounted { slot, grams: step.grams(), is_fixed: false }
    }

    if step.source() == slot { return none }
  }

  try @weights.first_where(weight => weight.slot == slot)
}

// Tests that a step can come next. The job's limit on weights only applies after the last one.
pub fn Bench.allows(self, done: [Step], next: Step) -> Bool {
  if next.source() is some(slot) {
    weight = @weight_in(slot, done) else return false
    if slot >= @job.slots.size or weight.is_fixed or weight.grams != next.grams() { return false }
    if done.any(step => step.destination() == slot) { return false }
  }

  if next.destination() is some(slot) {
    place = @job.slots.get(slot) else return false
    if not place.is_allowed or @weight_in(slot, done) is not none { return false }
  }

  :fit(fit) = next else return true
  bin = @job.stock.get(fit.bin) else return false
  bin.grams == fit.grams
    and done.count(step => step is :fit(other) and other.bin == fit.bin) < bin.count
}

pub fn Bench.allows_all(self, steps: [Step]) -> Bool {
  every at in 0..steps.size { @allows(steps[..at], steps[at]) }
}

// Tests that the steps leave no more weights on than the job permits.
pub fn Bench.has_room_for(self, steps: [Step]) -> Bool {
  @weights.size + steps.count(step => step is :fit(_))
    <= @job.max_weights + steps.count(step => step is :take_off(_))
}

// Returns every step that's worth trying: take-offs, then moves, then fits, each in slot order.
pub fn Bench.choices(self) -> List<Step> {
  loose = @weights.filter(weight => not weight.is_fixed).sorted_by(weight => weight.slot)
  var choices = List<Step>()
  for weight in loose {
    choices.push(:take_off(TakeOff { slot: weight.slot, grams: weight.grams }))
  }

  for weight in loose {
    for to, place in @job.slots {
      if not (place.is_allowed and @could_use(to, weight.grams)) { continue }
      choices.push(:move(Move { from: weight.slot, to, grams: weight.grams }))
    }
  }

  for choice in @job.choices() {
    if not @could_use(choice.slot, choice.weight.grams) { continue }
    choices.push(Step.of(choice))
  }

  choices
}

// A plan that replaces a weight with one of the same mass does the work of a shorter plan, in which
// the first weight stays and the second takes over its step.
fn Bench.could_use(self, slot: Size, grams: F64) -> Bool {
  not @weights.any(weight => weight.slot == slot and (weight.is_fixed or weight.grams == grams))
}

// Puts steps in an order that can be carried out, if there is one. Each comes as early as it can
// after those that were before it, so steps in the order of the `choices` keep their three groups.
pub fn Bench.in_working_order(self, take steps: List<Step>) -> List<Step>? {
  for at in 0..steps.size {
    skipped = try steps[at..].find_where(step => @allows(steps[..at], step))
    for later in reverse at..at + skipped { steps.swap(later, later + 1) }
  }

  steps
}

// Returns the weights that are on after these steps, in the order of their slots.
pub fn Bench.weights_after(self, steps: [Step]) -> List<Mounted> {
  var weights = List<Mounted>()
  for slot in 0..@job.slots.size {
    if @weight_in(slot, steps) is some(weight) { weights.push(weight) }
  }

  weights
}

// Returns what the steps add to the drum. A weight that leaves a slot adds a negative mass there.
pub fn Bench.changes(self, steps: [Step]) -> List<Weight> {
  var changes = List<Weight>()
  for step in steps {
    if step.source() is some(slot) { changes.push(@weight_at(slot, -step.grams())) }
    if step.destination() is some(slot) { changes.push(@weight_at(slot, step.grams())) }
  }

  changes
}

fn Bench.weight_at(self, slot: Size, grams: F64) -> Weight {
  Weight { end: @job.slots[slot].end, angle: @job.slots[slot].angle, grams }
}
