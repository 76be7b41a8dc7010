// What the station has to work with, and which weights that lets it fit.

import ./problem { Problem }
import ./weight { End, Weight, is_grams_in_range }

// A place for one weight. Its angle is measured as a Weight's is.
pub data Slot { end: End, angle: F64, is_allowed: Bool }

// The weights of one size that are on hand. Both ends draw on the same bins.
pub data Bin { grams: F64, count: u32 }

pub data Job {
  slots: [Slot],
  stock: [Bin],
  // The most weights to fit, at both ends together.
  max_weights: u32,
  // A strength that's quiet enough. No more weights are added once every reading is within it, and
  // a reading may rise only if it stays within it. With 0, no reading ever rises.
  target: F64,
}

// One weight to fit. `slot` and `bin` are indexes into the job's arrays, and `weight` is what they
// say.
pub data Placement { slot: Size, bin: Size, weight: Weight }

pub fn Job.check(self) fails Problem {
  if not @target >= 0.0 { fail :bad_target }
  if @stock.find_where(bin => not is_grams_in_range(bin.grams)) is some(at) { fail :bad_bin(at) }
  for at, slot in @slots {
    if not slot.angle.is_finite() { fail :bad_slot(at) }

    // A slot that's listed twice could get two weights, or be both allowed and not.
    if @slots[..at].any(other => is_same_place(other, slot)) { fail :repeated_slot(at) }
  }
}

fn is_same_place(a: Slot, b: Slot) -> Bool {
  a.end == b.end and a.angle.floor_mod(360.0) == b.angle.floor_mod(360.0)
}

// Returns every way to fit a single weight.
pub fn Job.choices(self) -> List<Placement> {
  var choices = List<Placement>()
  for slot, place in @slots {
    if not place.is_allowed { continue }
    for bin, stocked in @stock {
      if stocked.count == 0 { continue }
      weight = Weight { end: place.end, angle: place.angle, grams: stocked.grams }
      choices.push(Placement { slot, bin, weight })
    }
  }

  choices
}

// Tests that one of the `choices` can join those that are already fitted.
pub fn Job.can_add(self, fitted: [Placement], next: Placement) -> Bool {
  require next.bin < @stock.size

  fitted.size < @max_weights
    and fitted.all(other => other.slot != next.slot)
    and fitted.count(other => other.bin == next.bin) < @stock[next.bin].count
}
