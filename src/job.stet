// What the station has to work with, and which weights that lets it fit.

import ./problem { Problem }
import ./weight { End, Weight, is_grams_in_range }

// A place for one weight. Its angle is measured as a Weight's is.
pub data Slot { end: End, angle: F64, is_allowed: Bool }

// The weights of one size that are on hand. Both ends draw on the same bins. A size may be
// kept in several, and earlier ones are then used up first.
pub data Bin { grams: F64, count: u32 }

pub data Job {
  slots: [Slot],
  stock: [Bin],
  // The most weights to fit, at both ends together. In a rework, it's the most that may be on.
  max_weights: u32,
  // A strength that's quiet enough. No more weights are added once every reading's strength plus
  // its uncertainty is within it. A strength may rise only if it stays within it, so with 0, none
  // ever does.
  target: F64,
}

// One weight to fit. `slot` and `bin` are indexes into the job's arrays, and `weight` is what they
// say.
pub data Placement { slot: Size, bin: Size, weight: Weight }

// The placement is a stocked weight in an allowed slot.
pub spec fn Job.offers(self, placement: Placement) -> Bool {
  placement.slot < @slots.size
    and placement.bin < @stock.size
    and @slots[placement.slot].is_allowed
    and placement.weight.end == @slots[placement.slot].end
    and identical(placement.weight.angle, @slots[placement.slot].angle)
    and identical(placement.weight.grams, @stock[placement.bin].grams)
}

// The station can really fit all of these weights at once.
pub spec fn Job.permits(self, plan: [Placement]) -> Bool {
  plan.size <= @max_weights
    and every placement in plan { @offers(placement) }
    and every i in 0..plan.size {
      every j in 0..i { plan[j].slot < plan[i].slot }
    }
    and every bin in 0..@stock.size { plan.count(each => each.bin == bin) <= @stock[bin].count }
}

pub spec fn Job.is_valid(self) -> Bool {
  @target >= 0.0
    and every bin in @stock { is_grams_in_range(bin.grams) }
    and every slot in @slots { slot.angle.is_finite() }
    and every i in 0..@slots.size {
      every j in 0..i { not is_same_place(@slots[j], @slots[i]) }
    }
}

pub fn Job.check(self) fails Problem {
  claim succeeds == @is_valid()

  if not @target >= 0.0 { fail :bad_target }
  if @stock.find_where(bin => not is_grams_in_range(bin.grams)) is some(at) { fail :bad_bin(at) }
  for at, slot in @slots {
    if not slot.angle.is_finite() { fail :bad_slot(at) }

    // A slot that's listed twice could get two weights, or be both allowed and not.
    if @slots[..at].any(other => is_same_place(other, slot)) { fail :repeated_slot(at) }
  }
}

// One angle can be written in ways that round differently, such as 7.2 and 367.2. This many degrees
// covers that, even from single precision, and is far less than a real slot's width.
const angle_rounding = 0.001

pub fn is_same_place(a: Slot, b: Slot) -> Bool {
  claim if a.end == b.end and a.angle == b.angle { result }
  claim if a.end != b.end { not result }

  if a.end != b.end { return false }
  if a.angle == b.angle { return true }
  apart = (a.angle.floor_mod(360.0) - b.angle.floor_mod(360.0)).abs()
  apart <= angle_rounding or apart >= 360.0 - angle_rounding
}

// Returns every way to fit a single weight.
pub fn Job.choices(self) -> List<Placement> {
  claim every choice in result { @offers(choice) }

  var choices = List<Placement>()
  for slot, place in @slots {
    if not place.is_allowed { continue }
    for bin, stocked in @stock {
      if stocked.count == 0 { continue }
      weight = Weight { end: place.end, angle: place.angle, grams: stocked.grams }
      choices.push(Placement { slot, bin, weight })
    }
  }

  choices
}

// Tests that one of the `choices` can join those that are already fitted.
pub fn Job.can_add(self, fitted: [Placement], next: Placement) -> Bool {
  require next.bin < @stock.size

  fitted.size < @max_weights
    and fitted.all(other => other.slot != next.slot)
    and fitted.count(other => other.bin == next.bin) < @stock[next.bin].count
}

// Returns the plan with one more weight, keeping them in the order of their slots.
pub fn Job.extended(self, plan: [Placement], next: Placement) -> List<Placement> {
  proved require @permits(plan) and @offers(next) and @can_add(plan, next)
  claim @permits(result) and result.size == plan.size + 1

  at = plan.find_where(other => other.slot > next.slot) else plan.size
  plan[..at] + [next] + plan[at..]
}
