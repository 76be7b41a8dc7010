// Made-up recordings for the tests of measuring.

import math { tau }
import ./limits { Limits }
import ./phasor { Phasor }
import ./wobble { Reading, measure, measure_with_limits }

pub data Recording { samples: List<F64>, marks: List<F64> }

// Records a drum that starts at `period` samples a turn, and gains `speedup` of that speed with
// each such period. `signal` is given the radians that the drum has turned since its first mark.
pub fn record(
  turns: Int,
  period: F64,
  signal: fn(F64) -> F64,
  speedup: F64 = 0.0,
  lead: F64 = 2.3,
) -> Recording {
  marks = List.filled_by(turns + 1, turn => {
    lead + period * 2.0 * F64(turn) / (1.0 + (1.0 + 2.0 * speedup * F64(turn)).sqrt())
  })

  var samples = List<F64>()
  while F64(samples.size) < marks[turns] + 5.0 {
    time = (F64(samples.size) - lead) / period
    samples.push(signal(tau * (time + speedup * time * time / 2.0)))
  }

  Recording { samples, marks }
}

pub fn Recording.measured(self) -> Reading { measure(@samples, 1000.0, @marks) }

pub fn Recording.within(self, limits: Limits) -> Reading {
  measure_with_limits(@samples, 1000.0, @marks, limits)
}

// A second harmonic of strength 1 and no wobble, at 4.6 samples a turn.
pub fn sparse_harmonic() -> Recording {
  Recording {
    samples: List.filled_by(140, at => (2.0 * tau * F64(at) / 4.6).cos()),
    marks: List.filled_by(31, turn => 4.6 * F64(turn)),
  }
}

pub fn wave(strength: F64, peak: F64, angle: F64) -> F64 {
  strength * (angle - peak.to_radians()).cos()
}

pub fn error(reading: Reading, strength: F64, angle: F64) -> F64 {
  reading.wobble.phasor().minus(Phasor.polar(strength, angle)).length()
}
