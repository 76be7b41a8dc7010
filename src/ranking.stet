// Decides which plan is the better, for suggestions and reworks alike.
//
// A search only offers its `Contest` a plan that passes `is_improvement`. The plan takes the lead
// if it `beats` the leader, and is a real gain on the best plan with fewer steps. The two searches
// differ only in how they allow for rounding, and each has a `Yardstick` for that at the end.

import math
import ./calibration { Calibration }
import ./phasor { Phasor, norm }
import ./scorer { Score, power_rounding }
import ./weight { Weight }
import ./wobble { Reading, Wobble, overall, phasors_of, wobbles_of }

// Tests that the drum is quieter overall, and that no reading rises to above the target.
pub fn is_improvement(predicted: [Wobble], spin: [Reading], target: F64) -> Bool {
  require predicted.size == spin.size

  spares_each_reading = every at, after in predicted {
    after.strength <= spin[at].wobble.strength or after.strength <= target
  }

  spares_each_reading and overall(predicted) < overall(wobbles_of(spin))
}

pub fn is_within_target(predicted: [Wobble], spin: [Reading], target: F64) -> Bool {
  require predicted.size == spin.size

  every at, after in predicted { after.strength + spin[at].uncertainty <= target }
}

// The work that a plan takes. Fewer steps are less, and then fewer fits. In a suggestion, each
// weight is both a step and a fit.
pub data Effort { steps: Int, fits: Int }

Effort is Ordered

// A plan that a search has worked out in full. `changes` is what it adds to the drum.
pub data Entry {
  effort: Effort,
  changes: List<Weight>,
  predicted: List<Wobble>,
  meets_target: Bool,
}

// `loudness` is in a yardstick's unit.
type Standing { meets_target: Bool, effort: Effort, loudness: F64 }

// A plan that meets the target beats one that doesn't. Of two that meet it, the less effort wins.
// Otherwise the quieter wins, and a tie goes to the less effort, or else stays with `other`.
fn Standing.beats(self, other: Standing, yardstick: any Yardstick) -> Bool {
  if @meets_target != other.meets_target { return @meets_target }
  if @meets_target and @effort != other.effort { return @effort < other.effort }
  if yardstick.is_quieter(other.loudness, @loudness) { return false }
  yardstick.is_quieter(@loudness, other.loudness) or @effort < other.effort
}

// Tests that a longer plan is quieter than a shorter one by more than the residue. That's overall,
// or in any reading if it meets the target. Without this, weights that cancel out could win, by
// rounding a prediction down to the target or by leaving a residue that happens to help.
fn is_real_gain(longer: Entry, shorter: Entry, residue: F64) -> Bool {
  require longer.predicted.size == shorter.predicted.size

  if not longer.meets_target {
    return overall(longer.predicted) < overall(shorter.predicted) - residue
  }

  any at, after in longer.predicted { after.strength < shorter.predicted[at].strength - residue }
}

// Keeps the best answer that a search has offered. Plans have to come shortest first.
pub type Contest<Answer: Owned, Measure: Yardstick> {
  pub readonly readings: Size,
  yardstick: Measure,
  pub readonly leader: Answer,
  standing: Standing,
  // The leader's entry, and that of the best plan with fewer steps.
  leading: Entry,
  shorter: Entry,
} where leading.predicted.size == readings and shorter.predicted.size == readings

// `idle` is the answer that does nothing, which leads until another beats it.
pub fn Contest.new(
  take idle: Answer,
  spin: [Reading],
  target: F64,
  take yardstick: Measure,
) -> Contest<Answer, Measure> {
  (effort, predicted) = (Effort { steps: 0, fits: 0 }, wobbles_of(spin))
  meets_target = is_within_target(predicted, spin, target)
  score = Score { power: power_of(spin), excess: 0.0, meets_target }
  standing = Standing { meets_target, effort, loudness: yardstick.loudness(score, predicted) }
  entry = Entry { effort, changes: [], predicted, meets_target }
  Contest { readings: spin.size, yardstick, leader: idle, standing, leading: entry, shorter: entry }
}

// Tests whether a plan with this score is worth working out in full.
pub fn Contest.may_win(self, score: Score, effort: Effort) -> Bool {
  if score.excess > 0.0 { return false }

  loudness = @yardstick.least_loudness(score)
  Standing { meets_target: score.meets_target, effort, loudness }.beats(@standing, @yardstick)
}

// Makes the answer the leader, if its plan is the better.
pub fn Contest.offer(edit self, take answer: Answer, take entry: Entry, score: Score) {
  require entry.predicted.size == @readings
  claim identical(@leader, answer) or identical(@leader, old @leader)

  // The score allows for rounding, so only the entry can say whether the target is really met.
  loudness = @yardstick.loudness(score, entry.predicted)
  standing = Standing { meets_target: entry.meets_target, effort: entry.effort, loudness }
  if not standing.beats(@standing, @yardstick) { return }

  is_longer = entry.effort.steps > @leading.effort.steps
  shorter = if is_longer { @leading } else { @shorter }
  if not is_real_gain(entry, shorter, @yardstick.residue_between(entry, shorter)) { return }

  if is_longer { @shorter = @leading }
  @leader = answer
  @standing = standing
  @leading = entry
}

// How a search measures loudness, and allows for rounding in it. Without the claims, the proofs of
// both searches would have to assume them.
trait Yardstick {
  loudness(self, score: Score, predicted: [Wobble]) -> F64
    claim never panics

  // Returns the least that `loudness` could be, to judge by the score alone.
  least_loudness(self, score: Score) -> F64
    claim never panics

  // Two plans tie if neither is quieter by this test.
  is_quieter(self, loudness: F64, other: F64) -> Bool
    claim never panics

  // Returns the residue that `is_real_gain` allows for between these plans.
  residue_between(self, longer: Entry, shorter: Entry) -> F64
    claim never panics
}

// Weights that cancel out leave a residue, which is a rounding error that's in proportion to them
// and not to the spin. It's taken to be this fraction of the larger of those.
const cancellation_rounding = 1e-13

// A suggestion's plans of one length all take the same effort, so a tie never changes the leader.
// It's enough to compare their scores' powers, and ask for a `min_gain`.
pub type SuggestionYardstick { calibration: read Calibration, overall_before: F64, min_gain: F64 }

pub fn SuggestionYardstick.new(calibration: Calibration, plain: [Reading]) -> SuggestionYardstick {
  min_gain = power_of(plain) * power_rounding
  SuggestionYardstick { calibration, overall_before: overall(wobbles_of(plain)), min_gain }
}

pub SuggestionYardstick is Yardstick {
  fn loudness(self, score: Score, _predicted: [Wobble]) -> F64 { score.power }

  fn least_loudness(self, score: Score) -> F64 { score.power }

  fn is_quieter(self, loudness: F64, other: F64) -> Bool { loudness < other - @min_gain }

  // Only the two plans' own weights count, so heavy stock doesn't hide a light weight's gain.
  fn residue_between(self, longer: Entry, shorter: Entry) -> F64 {
    gross = @calibration.gross_effect(longer.changes + shorter.changes)
    cancellation_rounding * max(@overall_before, gross)
  }
}

// In a rework, a plan with fewer fits wins a tie, so even one that's louder by a residue may take
// the lead. A score's power is too rough for that, so this compares the overall figures themselves.
// The residue has to be known before any plan is scored, so it's that of the largest step there is.
pub type ReworkYardstick { readings: Size, pub readonly residue: F64 }

// `effects` has what each possible step would add to the readings.
pub fn ReworkYardstick.new(latest: [Reading], effects: [List<Phasor>]) -> ReworkYardstick {
  residue = cancellation_rounding * max(norm(phasors_of(latest)), effects.map(norm).max() else 0.0)
  ReworkYardstick { readings: latest.size, residue }
}

pub ReworkYardstick is Yardstick {
  fn loudness(self, _score: Score, predicted: [Wobble]) -> F64 { overall(predicted) }

  fn least_loudness(self, score: Score) -> F64 { (score.power / F64(@readings)).sqrt() - @residue }

  fn is_quieter(self, loudness: F64, other: F64) -> Bool { other - loudness > @residue }

  fn residue_between(self, _longer: Entry, _shorter: Entry) -> F64 { @residue }
}

fn power_of(spin: [Reading]) -> F64 {
  math.sum_of(spin, reading => reading.wobble.strength.powi(2))
}
