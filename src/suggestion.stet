// Chooses stocked weights for a drum's slots.
//
// Rounding the ideal correction goes wrong when slots are blocked or bins run out, and there are
// too many plans to try them all. So this is a beam search. Each round tries every way of adding
// one weight to the most promising plans of the round before.

import math
import ./calibration { Calibration }
import ./job { Job, Placement }
import ./problem { Problem }
import ./shortlist { Shortlist }
import ./weight { Weight }
import ./wobble { Reading, Wobble }
import ./scorer { Scorer }

pub data Suggestion {
  // The weights to fit, in the order of their slots.
  placements: List<Placement>,
  // What each reading should be with those weights on.
  predicted: List<Wobble>,
  // The root mean square of the readings' strengths, without the weights and with them.
  overall_before: F64,
  overall_after: F64,
  // Whether every predicted strength is within the job's target.
  meets_target: Bool,
}

// How many plans each round keeps. The time taken is in proportion to it.
const beam_width = 5000

// Suggests weights for the drum whose plain spin this is: the fewest that it finds to meet the
// job's target, or else those that leave the least vibration overall. If none would help, it
// suggests none.
export fn suggest(calibration: Calibration, plain: [Reading], job: Job) -> Suggestion
    fails Problem {
  claim if succeeds { job.permits(result.placements) }

  calibration.check_plain_spin(plain)
  job.check()
  Search { calibration, plain, job }.run(beam_width)
}

type Search { calibration: read Calibration, plain: [Reading], job: Job }

fn Search.run(self, width: Size) -> Suggestion {
  claim @job.permits(result.placements)

  choices = @job.choices()
  effects = choices.map(choice => @calibration.effects([choice.weight]))
  var best = @assess([])
  var scorer = Scorer(@plain, @job.target)
  var plans: List<List<Placement>> = [[]]

  while not plans.is_empty() and not best.meets_target {
    invariant @job.permits(best.placements)
    invariant every plan in plans { @job.permits(plan) }

    var shortlist = Shortlist(width)
    for plan in plans {
      invariant @job.permits(best.placements)
      invariant every kept in shortlist.plans() { @job.permits(kept) }

      left = @calibration.wobbles_with(@plain, weights_of(plan)).map(wobble => wobble.phasor())
      for at, choice in choices {
        invariant @job.permits(best.placements)
        invariant every kept in shortlist.plans() { @job.permits(kept) }

        score = scorer.score(left, effects[at])
        may_win = scorer.beats_record(score)
        if not (may_win or shortlist.wants(score.rank())) { continue }
        if not @job.can_add(plan, choice) { continue }

        longer = @job.extended(plan, choice)
        if may_win and @assess_if_helpful(longer) is some(better) {
          best = better
          scorer.record = score
        }

        if shortlist.wants(score.rank()) { shortlist.offer(longer, score.rank()) }
      }
    }

    plans = shortlist.into_plans()
  }

  best
}

fn weights_of(plan: [Placement]) -> List<Weight> { plan.map(placement => placement.weight) }

// A score is only an estimate, so a plan has to pass on the very numbers that the station will see.
fn Search.assess_if_helpful(self, plan: [Placement]) -> Suggestion? {
  suggestion = @assess(plan)
  for at, after in suggestion.predicted {
    if not (after.strength <= @plain[at].wobble.strength or after.strength <= @job.target) {
      return none
    }
  }

  if suggestion.overall_after < suggestion.overall_before { suggestion } else { none }
}

fn Search.assess(self, plan: [Placement]) -> Suggestion {
  predicted = @calibration.wobbles_with(@plain, weights_of(plan))
  Suggestion {
    placements: plan,
    predicted,
    overall_before: overall(@plain.map(reading => reading.wobble)),
    overall_after: overall(predicted),
    meets_target: predicted.all(wobble => wobble.strength <= @job.target),
  }
}

fn overall(wobbles: [Wobble]) -> F64 {
  (math.sum_of(wobbles, wobble => wobble.strength * wobble.strength) / F64(wobbles.size)).sqrt()
}
