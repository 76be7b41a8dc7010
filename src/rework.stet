// Plans how to take off, move and fit weights on a drum that already has some.
//
// Like a suggestion, it comes from a beam search, in which each round's plans are one step longer.

import ./calibration { Calibration }
import ./job { Job }
import ./mounted { Mounted }
import ./phasor { Phasor, norm }
import ./problem { Problem }
import ./ranking { is_improvement, is_within_target }
import ./scorer { Scorer }
import ./shortlist { Shortlist }
import ./standing { Standing }
import ./step { Bench, Step, fits_an_empty_drum, keeps_fixed, keeps_to_stock }
import ./stock { are_same_steps, bins_change_nothing, drawn_steps, pooled }
import ./suggestion { cancellation_rounding, is_real_gain, suggest }
import ./wobble { Reading, Wobble, overall, wobbles_of }

pub data Rework {
  // What to do, in this order. Take-offs come first, then moves, then fits.
  steps: List<Step>,
  // The weights that are then on, in the order of their slots. The next rework takes these.
  weights: List<Mounted>,
  // What each reading should be after the last step.
  predicted: List<Wobble>,
  // The root mean square of the readings' strengths, in the latest spin and after the last step.
  overall_before: F64,
  overall_after: F64,
  // Whether every predicted strength, plus that reading's uncertainty in the latest spin, is within
  // the job's target. Errors in the calibration aren't counted.
  meets_target: Bool,
}

// The rework's figures are those of its own steps.
spec fn describes(
  answer: Rework,
  calibration: Calibration,
  latest: [Reading],
  bench: Bench,
) -> Bool {
  latest.size == calibration.reading_count()
    and every step in answer.steps { bench.has_slots_for(step) }
    and identical(answer.predicted, calibration.wobbles_with(latest, bench.changes(answer.steps)))
    and identical(answer.overall_before, overall(wobbles_of(latest)))
    and identical(answer.overall_after, overall(answer.predicted))
    and answer.meets_target == every at, wobble in answer.predicted {
      wobble.strength + latest[at].uncertainty <= bench.job.target
    }
}

// Either there are no steps and nothing changes, or the drum is quieter overall and no reading
// rises above the target.
spec fn is_no_worse(answer: Rework, latest: [Reading], target: F64) -> Bool {
  if answer.predicted.size != latest.size { return false }
  if answer.steps.is_empty() { return identical(answer.predicted, wobbles_of(latest)) }

  answer.overall_after < answer.overall_before and every at, after in answer.predicted {
    after.strength <= latest[at].wobble.strength or after.strength <= target
  }
}

// How many plans each round keeps. The time taken is in proportion to it. It's more than a
// suggestion needs, since a good rework is often loud until its last step.
const beam_width = 20_000

// Plans up to `max_steps` steps for a drum that had these `weights` on in its `latest` spin: the
// fewest that it finds to meet the job's target, or else those that leave the least vibration
// overall. If none would help, there are none. The job's stock is what's left in the bins, and its
// `max_weights` counts all the weights that are on at the end.
export fn rework(
  calibration: Calibration,
  latest: [Reading],
  job: Job,
  max_steps: u32,
  weights: [Mounted],
) -> Rework fails Problem {
  spec bench = Bench { job, weights }

  claim if succeeds {
    bench.can_carry_out(result.steps) and result.steps.size <= max_steps
  }

  claim if succeeds { bench.leaves(result.steps, result.weights) }
  claim if succeeds { result.weights.size <= job.max_weights }
  claim if succeeds { describes(result, calibration, latest, bench) }
  claim if succeeds { is_no_worse(result, latest, job.target) }

  // No fixed weight is disturbed, no bin runs out, and the next rework accepts what's left on.
  claim if succeeds {
    every weight in weights {
      if weight.is_fixed {
        any kept in result.weights { identical(kept, weight) }
      }
    }
  } by {
    if weight.is_fixed { keeps_fixed(bench, result.steps, weight) }
  }

  claim if succeeds {
    every bin in 0..job.stock.size {
      result.steps.count(step => step.draws_on(bin)) <= job.stock[bin].count
    }
  } by {
    keeps_to_stock(bench, result.steps, bin)
  }

  claim if succeeds { mounted.are_valid(result.weights, job) }

  // With nothing on and enough steps, it's the suggestion.
  claim if succeeds and weights.is_empty() and max_steps >= job.max_weights {
    suggest(calibration, latest, job) returns suggested
      and identical(result.steps, suggested.placements.map(Step.of))
      and identical(result.predicted, suggested.predicted)
      and result.meets_target == suggested.meets_target
  }

  // It only refuses bad input.
  claim succeeds
    == (calibration.accepts(latest) and job.is_valid() and mounted.are_valid(weights, job))

  calibration.check_plain_spin(latest)
  job.check()
  mounted.check(weights, job)

  search = Search { calibration, latest, bench: Bench { job, weights }, max_steps }
  if not weights.is_empty() { return search.run_pooled() }

  suggested =
    suggest(calibration, latest, Job { ..job, max_weights: min(job.max_weights, max_steps) })
  proof fits_an_empty_drum(bench, suggested.placements)
  answer = search.assess(suggested.placements.map(Step.of))
  proof pigeonhole(
    answer.weights,
    weight => weight.slot,
    suggested.placements.map(placement => Int(placement.slot)),
  )
  answer
}

// Splitting a size among bins never changes a rework.
pub proof fn splitting_changes_no_rework(
  calibration: Calibration,
  latest: [Reading],
  job: Job,
  split: Job,
  max_steps: u32,
  weights: [Mounted],
) {
  require job.is_valid(), split.is_valid(), identical(split, Job { ..job, stock: split.stock })
  require identical(pooled(split.stock), pooled(job.stock))
  claim if rework(calibration, latest, job, max_steps, weights) returns one
      and rework(calibration, latest, split, max_steps, weights) returns other {
    are_same_steps(one.steps, other.steps) and identical(one.predicted, other.predicted)
  }

  most = min(job.max_weights, max_steps)
  suggestion.splitting_changes_no_suggestion(
    calibration,
    latest,
    Job { ..job, max_weights: most },
    Job { ..split, max_weights: most },
  )
  if rework(calibration, latest, job, max_steps, weights) returns one
      and rework(calibration, latest, split, max_steps, weights) returns other {
    prove are_same_steps(one.steps, other.steps) by { cases weights.is_empty() }
    bins_change_nothing(
      Bench { job, weights },
      Bench { job: split, weights },
      one.steps,
      other.steps,
    )
  }
}

type Search { calibration: read Calibration, latest: [Reading], bench: Bench, max_steps: u32 }
  claim @latest.size == @calibration.reading_count()
  claim mounted.are_valid(@bench.weights, @bench.job)

spec fn Search.is_sound(self, answer: Rework) -> Bool {
  @bench.can_carry_out(answer.steps)
    and answer.steps.size <= @max_steps
    and @bench.leaves(answer.steps, answer.weights)
    and answer.weights.size <= @bench.job.max_weights
    and describes(answer, @calibration, @latest, @bench)
    and is_no_worse(answer, @latest, @bench.job.target)
}

// Searches as if each mass were in one bin, and then names the station's own bins.
fn Search.run_pooled(self) -> Rework {
  proved require @bench.job.is_valid()
  claim @is_sound(result)

  pools = pooled(@bench.job.stock)
  bench = Bench { ..@bench, job: Job { ..@bench.job, stock: pools } }
  planned = Search { ..self, bench }.run(beam_width)
  steps = drawn_steps(@bench, planned.steps)
  proof bins_change_nothing(@bench, bench, steps, planned.steps)
  answer = @assess(steps)
  proof pigeonhole(
    answer.weights,
    weight => weight.slot,
    planned.weights.map(weight => weight.slot),
  )
  answer
}

// A plan's steps, as indexes into the bench's choices, in ascending order.
type Plan = List<Size>

fn Search.run(self, width: Size) -> Rework {
  claim @is_sound(result)

  choices = @bench.choices()
  effects = choices.map(choice => @calibration.effects(@bench.changes([choice])))
  spin = @latest.map(reading => reading.wobble.phasor())
  residue = cancellation_rounding * max(norm(spin), effects.map(norm).max() else 0.0)
  scorer = Scorer(@latest, @bench.job.target, residue)
  var best = @leave_alone()
  var plans: List<Plan> = [[]]

  for length in 1..=Int(@max_steps) {
    invariant @is_sound(best)
    invariant every plan in plans {
      every at in plan { at < choices.size }
    }

    if plans.is_empty() or best.meets_target { break }

    shorter = copy best.predicted
    var record = best.standing()
    var shortlist = Shortlist<Plan, Plan>.new(width)
    for plan in plans {
      invariant @is_sound(best)
      invariant every kept in shortlist.plans() {
        every each in kept { each < choices.size }
      }

      done = plan.map(at => choices[at])
      left = @predict(done).map(wobble => wobble.phasor())
      fits_done = count_fits(done)
      for at, choice in choices {
        invariant @is_sound(best)
        invariant every kept in shortlist.plans() {
          every each in kept { each < choices.size }
        }

        score = scorer.score(left, effects[at])
        may_win = score.excess == 0.0
          and Standing {
            meets_target: score.meets_target,
            steps: length,
            fits: fits_done + count_fits([choice]),
            overall: (score.power / F64(@latest.size)).sqrt() - residue,
          }.beats(record, residue)

        is_promising = length < @max_steps and shortlist.wants(score.rank())
        if not (may_win or is_promising) { continue }

        longer = (plan[..] + [at]).sorted()
        steps = @bench.in_working_order(longer.map(each => choices[each])) else continue
        if not @bench.has_room_for(steps) { continue }
        if is_promising { shortlist.offer(longer, longer, score.rank()) }
        if may_win
            and @assess_if_helpful(steps) is some(helpful)
            and helpful.standing().beats(record, residue)
            and is_real_gain(helpful.predicted, shorter, helpful.meets_target, residue) {
          record = helpful.standing()
          best = helpful
        }
      }
    }

    plans = shortlist.into_plans()
  }

  best
}

fn count_fits(steps: [Step]) -> Int { steps.count(step => step is :fit(_)) }

fn Rework.standing(self) -> Standing {
  Standing {
    meets_target: @meets_target,
    steps: @steps.size,
    fits: count_fits(@steps),
    overall: @overall_after,
  }
}

// A score is only an estimate, so a plan has to pass on the very numbers that the station will see.
fn Search.assess_if_helpful(self, steps: [Step]) -> Rework? {
  claim if result is some(helpful) { @is_sound(helpful) }

  if steps.size > @max_steps or not @bench.allows_all(steps) { return none }

  answer = @assess(steps)
  if answer.weights.size > @bench.job.max_weights { return none }
  if is_improvement(answer.predicted, @latest, @bench.job.target) { answer } else { none }
}

fn Search.leave_alone(self) -> Rework {
  claim @is_sound(result)

  answer = @assess([])
  proof pigeonhole(answer.weights, weight => weight.slot, @bench.weights.map(weight => weight.slot))
  answer
}

fn Search.assess(self, steps: [Step]) -> Rework {
  proved require every step in steps { @bench.has_slots_for(step) }
  claim identical(result.steps, steps) and @bench.leaves(steps, result.weights)
  claim describes(result, @calibration, @latest, @bench)

  predicted = @predict(steps)
  Rework {
    steps,
    weights: @bench.weights_after(steps),
    predicted,
    overall_before: overall(wobbles_of(@latest)),
    overall_after: overall(predicted),
    meets_target: is_within_target(predicted, @latest, @bench.job.target),
  }
}

fn Search.predict(self, steps: [Step]) -> List<Wobble> {
  proved require every step in steps { @bench.has_slots_for(step) }

  @calibration.wobbles_with(@latest, @bench.changes(steps))
}
