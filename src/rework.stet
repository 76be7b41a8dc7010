// Plans how to take off, move and fit weights on a drum that already has some.
//
// Like a suggestion, it comes from a beam search, in which each round's plans are one step longer.

import ./calibration { Calibration }
import ./job { Job }
import ./mounted { Mounted }
import ./phasor { Phasor }
import ./problem { Problem }
import ./ranking { Contest, Effort, Entry, ReworkYardstick, is_improvement, is_within_target }
import ./scorer { Scorer }
import ./shortlist { Shortlist }
import ./step { Bench, Step, fits_an_empty_drum, keeps_fixed, keeps_to_stock }
import ./stock { are_same_steps, bins_change_nothing, drawn_steps, pooled }
import ./suggestion { suggest }
import ./wobble { Reading, Wobble, overall, wobbles_of }

pub data Rework {
  // What to do, in this order. Take-offs come first, then moves, then fits.
  steps: List<Step>,
  // The weights that are then on, in the order of their slots. The next rework takes these.
  weights: List<Mounted>,
  // What each reading should be after the last step.
  predicted: List<Wobble>,
  // The root mean square of the readings' strengths, in the latest spin and after the last step.
  overall_before: F64,
  overall_after: F64,
  // Whether every predicted strength, plus that reading's uncertainty in the latest spin, is within
  // the job's target. Errors in the calibration aren't counted.
  meets_target: Bool,
}

// The rework's figures are those of its own steps.
spec fn describes(
  answer: Rework,
  calibration: Calibration,
  latest: [Reading],
  bench: Bench,
) -> Bool {
  latest.size == calibration.reading_count()
    and every step in answer.steps { bench.has_slots_for(step) }
    and identical(answer.predicted, calibration.wobbles_with(latest, bench.changes(answer.steps)))
    and identical(answer.overall_before, overall(wobbles_of(latest)))
    and identical(answer.overall_after, overall(answer.predicted))
    and answer.meets_target == every at, wobble in answer.predicted {
      wobble.strength + latest[at].uncertainty <= bench.job.target
    }
}

// Either there are no steps and nothing changes, or the drum is quieter overall and no reading
// rises above the target.
spec fn is_no_worse(answer: Rework, latest: [Reading], target: F64) -> Bool {
  if answer.predicted.size != latest.size { return false }
  if answer.steps.is_empty() { return identical(answer.predicted, wobbles_of(latest)) }

  answer.overall_after < answer.overall_before and every at, after in answer.predicted {
    after.strength <= latest[at].wobble.strength or after.strength <= target
  }
}

// How many plans each round keeps. The time taken is in proportion to it. It's more than a
// suggestion needs, since a good rework is often loud until its last step.
const beam_width = 20_000

// Plans up to `max_steps` steps for a drum that had these `weights` on in its `latest` spin: the
// fewest that it finds to meet the job's target, or else those that leave the least vibration
// overall. If none would help, there are none. The job's stock is what's left in the bins, and its
// `max_weights` counts all the weights that are on at the end.
export fn rework(
  calibration: Calibration,
  latest: [Reading],
  job: Job,
  max_steps: u32,
  weights: [Mounted],
) -> Rework fails Problem {
  spec bench = Bench { job, weights }

  claim if succeeds {
    bench.can_carry_out(result.steps) and result.steps.size <= max_steps
  }

  claim if succeeds { bench.leaves(result.steps, result.weights) }
  claim if succeeds { result.weights.size <= job.max_weights }
  claim if succeeds { describes(result, calibration, latest, bench) }
  claim if succeeds { is_no_worse(result, latest, job.target) }

  // No fixed weight is disturbed, no bin runs out, and the next rework accepts what's left on.
  claim if succeeds {
    every weight in weights {
      if weight.is_fixed {
        any kept in result.weights { identical(kept, weight) }
      }
    }
  } by {
    if weight.is_fixed { keeps_fixed(bench, result.steps, weight) }
  }

  claim if succeeds {
    every bin in 0..job.stock.size {
      result.steps.count(step => step.draws_on(bin)) <= job.stock[bin].count
    }
  } by {
    keeps_to_stock(bench, result.steps, bin)
  }

  claim if succeeds { mounted.are_valid(result.weights, job) }

  // With nothing on and enough steps, it's the suggestion.
  claim if succeeds and weights.is_empty() and max_steps >= job.max_weights {
    suggest(calibration, latest, job) returns suggested
      and identical(result.steps, suggested.placements.map(Step.of))
      and identical(result.predicted, suggested.predicted)
      and result.meets_target == suggested.meets_target
  }

  // It only refuses bad input.
  claim succeeds
    == (calibration.accepts(latest) and job.is_valid() and mounted.are_valid(weights, job))

  // A refusal calls it the plain spin, as a suggestion's does.
  calibration.check_spin(:plain, latest)
  job.check()
  mounted.check(weights, job)

  search = Search { calibration, latest, bench: Bench { job, weights }, max_steps }
  if not weights.is_empty() { return search.run_pooled() }

  suggested =
    suggest(calibration, latest, Job { ..job, max_weights: min(job.max_weights, max_steps) })
  proof fits_an_empty_drum(bench, suggested.placements)
  answer = search.assess(suggested.placements.map(Step.of))
  proof pigeonhole(
    answer.weights,
    weight => weight.slot,
    suggested.placements.map(placement => Int(placement.slot)),
  )
  answer
}

// Splitting a size among bins never changes a rework.
pub proof fn splitting_changes_no_rework(
  calibration: Calibration,
  latest: [Reading],
  job: Job,
  split: Job,
  max_steps: u32,
  weights: [Mounted],
) {
  require job.is_valid(), split.is_valid(), identical(split, Job { ..job, stock: split.stock })
  require identical(pooled(split.stock), pooled(job.stock))
  claim if rework(calibration, latest, job, max_steps, weights) returns one
      and rework(calibration, latest, split, max_steps, weights) returns other {
    are_same_steps(one.steps, other.steps) and identical(one.predicted, other.predicted)
  }

  most = min(job.max_weights, max_steps)
  suggestion.splitting_changes_no_suggestion(
    calibration,
    latest,
    Job { ..job, max_weights: most },
    Job { ..split, max_weights: most },
  )
  if rework(calibration, latest, job, max_steps, weights) returns one
      and rework(calibration, latest, split, max_steps, weights) returns other {
    prove are_same_steps(one.steps, other.steps) by { cases weights.is_empty() }
    bins_change_nothing(
      Bench { job, weights },
      Bench { job: split, weights },
      one.steps,
      other.steps,
    )
  }
}

type Search { calibration: read Calibration, latest: [Reading], bench: Bench, max_steps: u32 }
  claim @latest.size == @calibration.reading_count()
  claim mounted.are_valid(@bench.weights, @bench.job)

spec fn Search.is_sound(self, answer: Rework) -> Bool {
  @bench.can_carry_out(answer.steps)
    and answer.steps.size <= @max_steps
    and @bench.leaves(answer.steps, answer.weights)
    and answer.weights.size <= @bench.job.max_weights
    and describes(answer, @calibration, @latest, @bench)
    and is_no_worse(answer, @latest, @bench.job.target)
}

// Searches as if each mass were in one bin, and then names the station's own bins.
fn Search.run_pooled(self) -> Rework {
  proved require @bench.job.is_valid()
  claim @is_sound(result)

  pools = pooled(@bench.job.stock)
  bench = Bench { ..@bench, job: Job { ..@bench.job, stock: pools } }
  planned = Search { ..self, bench }.run(beam_width)
  steps = drawn_steps(@bench, planned.steps)
  proof bins_change_nothing(@bench, bench, steps, planned.steps)
  answer = @assess(steps)
  proof pigeonhole(
    answer.weights,
    weight => weight.slot,
    planned.weights.map(weight => weight.slot),
  )
  answer
}

// A plan's steps, as indexes into the bench's choices, in ascending order.
type Plan = List<Size>

spec fn is_among(plan: [Size], choices: [Step]) -> Bool {
  every at in plan { at < choices.size }
}

fn Search.run(self, width: Size) -> Rework {
  claim @is_sound(result)

  choices = @bench.choices()
  effects = choices.map(choice => @calibration.effects(@bench.changes([choice])))
  yardstick = ReworkYardstick(@latest, effects)
  scorer = Scorer(@latest, @bench.job.target, yardstick.residue)
  var contest = Contest(@leave_alone(), @latest, @bench.job.target, yardstick)
  var plans: List<Plan> = [[]]

  for _ in 0..@max_steps {
    invariant every plan in plans { is_among(plan, choices) }

    if plans.is_empty() or contest.leader.meets_target { break }

    var shortlist = Shortlist<Plan, Plan>.new(width)
    for plan in plans {
      invariant every kept in shortlist.plans() { is_among(kept, choices) }

      @build_on(plan, choices, effects, scorer, edit contest, edit shortlist)
    }

    plans = shortlist.into_plans()
  }

  contest.leader
}

// Tries the plan with each of the choices added, as an answer and as a plan for the next round.
// It's inline because a frame of its own would raise the stack that balance.h asks a station for.
inline fn Search.build_on(
  self,
  plan: [Size],
  choices: [Step],
  effects: [List<Phasor>],
  scorer: Scorer,
  edit contest: Contest<Rework, ReworkYardstick>,
  edit shortlist: Shortlist<Plan, Plan>,
) {
  require effects.size == choices.size
  proved require every effect in effects { effect.size == @latest.size }
  proved require scorer.reading_count() == @latest.size and contest.readings == @latest.size
  proved require every choice in choices { @bench.has_slots_for(choice) }
  proved require @is_sound(contest.leader) and is_among(plan, choices)
  proved require every kept in shortlist.plans() { is_among(kept, choices) }
  claim @is_sound(contest.leader) and every kept in shortlist.plans() { is_among(kept, choices) }

  done = plan.map(at => choices[at])
  left = @predict(done).map(wobble => wobble.phasor())
  (length, fits_done) = (plan.size + 1, count_fits(done))
  for at, choice in choices {
    effort = Effort { steps: length, fits: fits_done + count_fits([choice]) }
    score = scorer.score(left, effects[at])
    may_win = contest.may_win(score, effort)
    is_promising = length < @max_steps and shortlist.wants(score.rank())
    if not (may_win or is_promising) { continue }

    longer = (plan + [at]).sorted()
    steps = @bench.in_working_order(longer.map(each => choices[each])) else continue
    if not @bench.has_room_for(steps) { continue }

    if may_win and @assess_if_helpful(steps) is some(helpful) {
      entry = Entry {
        effort,
        changes: @bench.changes(steps),
        predicted: helpful.predicted,
        meets_target: helpful.meets_target,
      }

      contest.offer(helpful, entry, score)
    }

    if is_promising { shortlist.offer(longer, longer, score.rank()) }
  }
}

fn count_fits(steps: [Step]) -> Int { steps.count(step => step is :fit(_)) }

// A score is only an estimate, so a plan has to pass on the very numbers that the station will see.
fn Search.assess_if_helpful(self, steps: [Step]) -> Rework? {
  claim if result is some(helpful) { @is_sound(helpful) }

  if steps.size > @max_steps or not @bench.allows_all(steps) { return none }

  answer = @assess(steps)
  if answer.weights.size > @bench.job.max_weights { return none }
  if is_improvement(answer.predicted, @latest, @bench.job.target) { answer } else { none }
}

fn Search.leave_alone(self) -> Rework {
  claim @is_sound(result)

  answer = @assess([])
  proof pigeonhole(answer.weights, weight => weight.slot, @bench.weights.map(weight => weight.slot))
  answer
}

fn Search.assess(self, steps: [Step]) -> Rework {
  proved require every step in steps { @bench.has_slots_for(step) }
  claim identical(result.steps, steps) and @bench.leaves(steps, result.weights)
  claim describes(result, @calibration, @latest, @bench)

  predicted = @predict(steps)
  Rework {
    steps,
    weights: @bench.weights_after(steps),
    predicted,
    overall_before: overall(wobbles_of(@latest)),
    overall_after: overall(predicted),
    meets_target: is_within_target(predicted, @latest, @bench.job.target),
  }
}

fn Search.predict(self, steps: [Step]) -> List<Wobble> {
  proved require every step in steps { @bench.has_slots_for(step) }

  @calibration.wobbles_with(@latest, @bench.changes(steps))
}
