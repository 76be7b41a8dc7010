// Chooses stocked weights for a drum's slots.
//
// Rounding the ideal correction goes wrong when slots are blocked or bins run out, and there are
// too many plans to try them all. So this is a beam search. Each round tries every way of adding
// one weight to the most promising plans of the round before.

import ./calibration { Calibration }
import ./job { Job, Placement, is_same_place }
import ./phasor { Phasor }
import ./problem { Problem }
import ./ranking { Contest, Effort, Entry, SuggestionYardstick, is_improvement, is_within_target }
import ./scorer { Scorer }
import ./shortlist { Shortlist }
import ./stock { are_same_weights, drawn_placements, pooled }
import ./weight { Weight }
import ./wobble { Reading, Wobble, overall, wobbles_of }

pub data Suggestion {
  // The weights to fit, in the order of their slots.
  placements: List<Placement>,
  // What each reading should be with those weights on.
  predicted: List<Wobble>,
  // The root mean square of the readings' strengths, without the weights and with them.
  overall_before: F64,
  overall_after: F64,
  // Whether every predicted strength, plus that reading's uncertainty in the plain spin, is within
  // the job's target. Errors in the calibration aren't counted.
  meets_target: Bool,
}

// The suggestion's figures are those of its own weights. This doesn't call `weights_of`, since a
// slip there would then change the claim too.
spec fn describes(
  suggestion: Suggestion,
  calibration: Calibration,
  plain: [Reading],
  target: F64,
) -> Bool {
  plain.size == calibration.reading_count()
    and identical(
      suggestion.predicted,
      calibration.wobbles_with(plain, suggestion.placements.map(placement => placement.weight)),
    )
    and identical(suggestion.overall_before, overall(wobbles_of(plain)))
    and identical(suggestion.overall_after, overall(suggestion.predicted))
    and suggestion.meets_target == every at, wobble in suggestion.predicted {
      wobble.strength + plain[at].uncertainty <= target
    }
}

// Either it adds nothing and nothing changes, or the drum is quieter overall and no reading rises
// above the target.
spec fn is_no_worse(suggestion: Suggestion, plain: [Reading], target: F64) -> Bool {
  if suggestion.predicted.size != plain.size { return false }
  if suggestion.placements.is_empty() { return identical(suggestion.predicted, wobbles_of(plain)) }

  suggestion.overall_after < suggestion.overall_before and every at, after in suggestion.predicted {
    after.strength <= plain[at].wobble.strength or after.strength <= target
  }
}

// How many plans each round keeps. The time taken is in proportion to it.
const beam_width = 5000

// Suggests weights for the drum whose plain spin this is: the fewest that it finds to meet the
// job's target, or else those that leave the least vibration overall. If none would help, it
// suggests none.
export fn suggest(calibration: Calibration, plain: [Reading], job: Job) -> Suggestion
    fails Problem {
  // The station can fit the weights, and no two of them are in the same place.
  claim if succeeds { job.permits(result.placements) }
  claim if succeeds {
    every i in 0..result.placements.size {
      every j in 0..i {
        not is_same_place(
          job.slots[result.placements[j].slot],
          job.slots[result.placements[i].slot],
        )
      }
    }
  }

  claim if succeeds { describes(result, calibration, plain, job.target) }
  claim if succeeds { is_no_worse(result, plain, job.target) }

  // It only refuses bad input.
  claim succeeds == (calibration.accepts(plain) and job.is_valid())

  calibration.check_spin(:plain, plain)
  job.check()

  Search { calibration, plain, job }.run_pooled()
}

// Splitting a size among bins never changes a suggestion.
pub proof fn splitting_changes_no_suggestion(
  calibration: Calibration,
  plain: [Reading],
  job: Job,
  split: Job,
) {
  require job.is_valid(), split.is_valid(), identical(split, Job { ..job, stock: split.stock })
  require identical(pooled(split.stock), pooled(job.stock))
  claim if suggest(calibration, plain, job) returns one {
    suggest(calibration, plain, split) returns other
      and are_same_weights(one.placements, other.placements)
      and identical(one.predicted, other.predicted)
  }
}

type Search { calibration: read Calibration, plain: [Reading], job: Job }
  claim @plain.size == @calibration.reading_count()

spec fn Search.is_sound(self, suggestion: Suggestion) -> Bool {
  @job.permits(suggestion.placements)
    and describes(suggestion, @calibration, @plain, @job.target)
    and is_no_worse(suggestion, @plain, @job.target)
}

// Searches as if each mass were in one bin, and then names the station's own bins.
fn Search.run_pooled(self) -> Suggestion {
  proved require @job.is_valid()
  claim @is_sound(result)

  pools = pooled(@job.stock)
  planned = Search { ..self, job: Job { ..@job, stock: pools } }.run(beam_width)
  Suggestion { ..planned, placements: drawn_placements(@job, planned.placements) }
}

type Plan = List<Placement>
type PlanId = List<(Size, Size)>

fn Search.run(self, width: Size) -> Suggestion {
  claim @is_sound(result)

  choices = @job.choices()
  effects = choices.map(choice => @calibration.effects([choice.weight]))
  scorer = Scorer(@plain, @job.target)
  yardstick = SuggestionYardstick(@calibration, @plain)
  var contest = Contest(@assess([]), @plain, @job.target, yardstick)
  var plans: List<Plan> = [[]]

  while not plans.is_empty() and not contest.leader.meets_target {
    invariant @is_sound(contest.leader)
    invariant every plan in plans { @job.permits(plan) }

    var shortlist = Shortlist<Plan, PlanId>.new(width)
    for plan in plans {
      invariant @is_sound(contest.leader)
      invariant every kept in shortlist.plans() { @job.permits(kept) }

      @build_on(plan, choices, effects, scorer, edit contest, edit shortlist)
    }

    plans = shortlist.into_plans()
  }

  contest.leader
}

// Tries the plan with each of the choices added, as an answer and as a plan for the next round.
fn Search.build_on(
  self,
  plan: [Placement],
  choices: [Placement],
  effects: [List<Phasor>],
  scorer: Scorer,
  edit contest: Contest<Suggestion, SuggestionYardstick>,
  edit shortlist: Shortlist<Plan, PlanId>,
) {
  require effects.size == choices.size
  proved require every effect in effects { effect.size == @plain.size }
  proved require scorer.reading_count() == @plain.size and contest.readings == @plain.size
  proved require every choice in choices { @job.offers(choice) }
  proved require @is_sound(contest.leader) and @job.permits(plan)
  proved require every kept in shortlist.plans() { @job.permits(kept) }
  claim @is_sound(contest.leader) and every kept in shortlist.plans() { @job.permits(kept) }

  left = @calibration.wobbles_with(@plain, weights_of(plan)).map(wobble => wobble.phasor())
  effort = Effort { steps: plan.size + 1, fits: plan.size + 1 }
  for at, choice in choices {
    score = scorer.score(left, effects[at])
    may_win = contest.may_win(score, effort)
    is_promising = shortlist.wants(score.rank())
    if not (may_win or is_promising) or not @job.can_add(plan, choice) { continue }

    longer = @job.extended(plan, choice)
    if may_win and @assess_if_helpful(longer) is some(helpful) {
      entry = Entry {
        effort,
        changes: weights_of(longer),
        predicted: helpful.predicted,
        meets_target: helpful.meets_target,
      }

      contest.offer(helpful, entry, score)
    }

    if is_promising { shortlist.offer(longer, id_of(longer), score.rank()) }
  }
}

// A plan's weights are in the order of their slots, so it has just one id.
fn id_of(plan: [Placement]) -> PlanId { plan.map(placement => (placement.slot, placement.bin)) }

fn weights_of(plan: [Placement]) -> List<Weight> { plan.map(placement => placement.weight) }

// A score is only an estimate, so a plan has to pass on the very numbers that the station will see.
fn Search.assess_if_helpful(self, plan: [Placement]) -> Suggestion? {
  proved require @job.permits(plan) and not plan.is_empty()
  claim if result is some(helpful) { @is_sound(helpful) }

  suggestion = @assess(plan)
  if is_improvement(suggestion.predicted, @plain, @job.target) { suggestion } else { none }
}

fn Search.assess(self, plan: [Placement]) -> Suggestion {
  claim identical(result.placements, plan) and describes(result, @calibration, @plain, @job.target)

  predicted = @calibration.wobbles_with(@plain, weights_of(plan))
  Suggestion {
    placements: plan,
    predicted,
    overall_before: overall(wobbles_of(@plain)),
    overall_after: overall(predicted),
    meets_target: is_within_target(predicted, @plain, @job.target),
  }
}
