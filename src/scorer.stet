// Estimates quickly what a plan would leave. It works in powers, which are squared strengths, to
// avoid square roots.

import ./phasor { Phasor }
import ./wobble { Reading }

// Powers that differ by less than this fraction count as equal. That covers the rounding in a
// score, but not what heavy weights leave when they cancel out.
pub const power_rounding = 1e-12

// Without a penalty, the search would crowd around the quietest plans even when they're all ruled
// out for making one reading worse. A much larger one shuts out plans that one more weight would
// mend.
const excess_penalty = 3.0

// `power` is the total of all the readings', and `excess` is the part that's above their ceilings.
pub data Score { power: F64, excess: F64, meets_target: Bool }

// Returns how promising a plan is to build on. Lower is better.
pub fn Score.rank(self) -> F64 { @power + excess_penalty * @excess }

// A reading may end up with no more power than its `ceiling`, and meets the target with no more
// than its `goal`.
type Bounds { ceiling: F64, goal: F64 }

fn Bounds.new(reading: Reading, target: F64, residue: F64) -> Bounds {
  // The allowance for rounding is a share of the whole target, however little room is left.
  room = target * (1.0 + power_rounding) - reading.uncertainty + residue
  Bounds {
    ceiling: (max(reading.wobble.strength, target) + residue).powi(2) * (1.0 + power_rounding),
    goal: if room < 0.0 { -F64.infinity() } else { room * room },
  }
}

pub type Scorer { bounds: List<Bounds> }

pub spec fn Scorer.reading_count(self) -> Int { @bounds.size }

// Scores give each reading the benefit of the doubt, by the `residue` that weights may leave when
// they cancel out.
pub fn Scorer.new(spin: [Reading], target: F64, residue: F64 = 0.0) -> Scorer {
  Scorer { bounds: spin.map(reading => Bounds(reading, target, residue)) }
}

// Scores what remains when a weight's `effect` is added to the vibration that a plan has `left`.
pub fn Scorer.score(self, left: [Phasor], effect: [Phasor]) -> Score {
  require left.size == @bounds.size, effect.size == @bounds.size

  var score = Score { power: 0.0, excess: 0.0, meets_target: true }
  for at, bounds in @bounds {
    power = left[at].plus(effect[at]).length_squared()
    score.power += power
    if power > bounds.ceiling { score.excess += power - bounds.ceiling }
    if power > bounds.goal { score.meets_target = false }
  }

  score
}
