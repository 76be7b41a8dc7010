// What a station knows about a sensor, and its samples alone can't show.

import math
import ./problem { Problem }

// Each is in the samples' unit.
pub data Limits {
  // The least spread that the live sensor shows in a turn, on any spinning drum. With 0, any will
  // do. A turn's spread is the root mean square of its samples about their own mean.
  floor: F64 = 0.0,
  // The lowest and highest samples that the converter gives. Either may be infinite.
  low: F64 = -F64.infinity(),
  high: F64 = F64.infinity(),
}

// Returns limits that rule nothing out. Start from these, and set those that you know.
export fn no_limits() -> Limits { Limits {} }

pub fn Limits.check(self) fails Problem {
  if not 0.0 <= @floor <= F64.max_value() { fail :bad_floor }
  if not @low < @high { fail :bad_range }
}

pub fn Limits.is_below_floor(self, turn: [F64]) -> Bool {
  @floor > 0.0 and not spread(turn) >= @floor
}

pub fn Limits.reaches_range(self, turn: [F64]) -> Bool {
  turn.any(sample => not @low < sample < @high)
}

pub fn spread(samples: [F64]) -> F64 {
  count = F64(samples.size)
  mean = math.sum(samples) / count
  (math.sum_of(samples, sample => (sample - mean) * (sample - mean)) / count).sqrt()
}
