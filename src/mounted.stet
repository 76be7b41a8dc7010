// The weights that are already on a drum.

import ./job { Job }
import ./problem { Problem }
import ./weight { is_grams_in_range }

// A weight that's on the drum. `slot` is an index into the job's slots, and `grams` needn't be a
// stocked size. A fixed weight is never moved or taken off.
pub data Mounted { slot: Int, grams: F64, is_fixed: Bool }

// Each weight has one of the job's slots to itself, and the job permits that many.
pub spec fn are_valid(weights: [Mounted], job: Job) -> Bool {
  weights.size <= job.max_weights
    and every weight in weights {
      0 <= weight.slot < job.slots.size and is_grams_in_range(weight.grams)
    }
    and every i in 0..weights.size {
      every j in 0..i { weights[j].slot != weights[i].slot }
    }
}

pub fn check(weights: [Mounted], job: Job) fails Problem {
  claim succeeds == are_valid(weights, job)

  for at, weight in weights {
    if not 0 <= weight.slot < job.slots.size { fail :weight_in_unknown_slot(at) }
    if weights[..at].any(other => other.slot == weight.slot) { fail :weight_in_full_slot(at) }
    if not is_grams_in_range(weight.grams) { fail :bad_weight_mass(at) }
  }

  if weights.size > job.max_weights { fail :too_many_weights }
}
