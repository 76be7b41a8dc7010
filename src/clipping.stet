// Notices when a sensor ran into the end of its range, which makes a wobble read too weak.
//
// The station may not say what that range is, so this looks for samples that pile up at the
// recording's highest or lowest value.

// Rounding to a converter's steps flattens a peak too. But a sine wave spends at least twice as
// long on the next eight steps as on its top one, and a clipped one spends less.
const nearby_values = 8

// Two samples in a row can be equal just by lying on either side of a peak.
const min_run = 3

// Values that differ by less than this fraction of the recording's range may be rounding errors.
const sample_rounding = 1e-9

pub fn is_clipped(samples: [F64]) -> Bool {
  var low = F64.infinity(), high = -F64.infinity()
  for sample in samples {
    if sample < low { low = sample }
    if sample > high { high = sample }
  }

  piles_up_at(high, low, samples) or piles_up_at(low, high, samples)
}

fn piles_up_at(extreme: F64, opposite: F64, samples: [F64]) -> Bool {
  pile = samples.count(sample => sample == extreme)
  if pile < min_run { return false }

  // A clean wave that's sampled in step with the drum hits the same peak on every turn. So unless
  // the top is flat as well, it takes eight values that really differ to make a pile stand out.
  reach = if stays_at(extreme, samples) {
    nearby_reach(extreme, samples, 0.0) else F64.infinity()
  } else {
    nearby_reach(extreme, samples, sample_rounding * (extreme - opposite).abs()) else return false
  }

  // The opposite extreme doesn't count as nearby, since a badly clipped wave has little else.
  pile > samples.count(sample => sample != opposite and 0.0 < (sample - extreme).abs() <= reach)
}

fn stays_at(value: F64, samples: [F64]) -> Bool {
  var run = 0
  for sample in samples {
    run = if sample == value { run + 1 } else { 0 }
    if run >= min_run { return true }
  }

  false
}

// Returns how far from the extreme the nearby values go, or none if there aren't that many. Values
// that are within `blur` of each other count as one.
fn nearby_reach(extreme: F64, samples: [F64], blur: F64) -> F64? {
  var gaps = List<F64>(), reach = F64.infinity()
  for sample in samples {
    gap = (sample - extreme).abs()
    if not blur < gap < reach or gaps.any(other => (other - gap).abs() <= blur) { continue }
    gaps.insert(gaps.count(other => other < gap), gap)
    gaps.truncate(nearby_values)
    if gaps.size == nearby_values { reach = gaps[nearby_values - 1] }
  }

  gaps.get(nearby_values - 1)
}
