// Lets a search treat all the bins of one mass as a single bin.
//
// A search can only keep so many plans, and those that differ just in their bins would crowd out
// the rest. So it runs on the pooled stock, and its weights are then drawn from the station's bins.

import ./job { Bin, Job, Placement }
import ./step { Bench, Fit, Step }

// How many weights of this mass the bins hold in all.
spec fn total(stock: [Bin], grams: F64) -> Int {
  stock.sum(bin => if bin.grams == grams { Int(bin.count) } else { 0 })
}

// Each mass is listed once, with all that there is of it, or as many as any job could use.
spec fn is_pooled(pools: [Bin], stock: [Bin]) -> Bool {
  every i in 0..pools.size {
    every j in 0..i { pools[j].grams != pools[i].grams }
  }
    and every bin in stock {
      any pool in pools { pool.grams == bin.grams }
    }
    and every pool in pools {
      any bin in stock { identical(bin.grams, pool.grams) }
        and pool.count == min(total(stock, pool.grams), Int(u32.max_value()))
    }
}

// Lists each mass once, where it first appears, with its total count.
pub fn pooled(stock: [Bin]) -> List<Bin> {
  proved require every bin in stock { bin.grams > 0.0 }
  claim is_pooled(result, stock)

  var pools = List<Bin>()
  for bin in stock {
    if pools.find_where(pool => pool.grams == bin.grams) is some(same) {
      // A job can't permit more weights than a u32 holds, so no plan needs the rest.
      pools[same].count = pools[same].count.saturating_add(bin.count)
    } else {
      pools.push(bin)
    }
  }

  pools
}

// How many a bin gives, if `taken` of its mass are wanted and earlier bins are used up first.
spec fn share(stock: [Bin], index: Size, taken: Int) -> Int {
  bin = stock.get(index) else return 0
  min(max(taken - total(stock[..index], bin.grams), 0), Int(bin.count))
}

// Returns the bin that a weight of this mass comes from, once `taken` of that mass have gone.
fn bin_for(stock: [Bin], grams: F64, taken: Size) -> Size {
  proved require taken < total(stock, grams)
  claim result < stock.size and stock[result].grams == grams
  claim share(stock, result, taken + 1) == share(stock, result, taken) + 1

  var left: Int = taken
  for at, bin in stock {
    invariant 0 <= left and left == taken - total(stock[..at], grams)

    if bin.grams != grams { continue }
    if left < bin.count { return at }
    left -= bin.count
  }

  panic("the bins hold more than were taken")
}

// Takes a plan that was made for the pooled stock, and names the job's own bins in it.
pub fn drawn_placements(job: Job, plan: [Placement]) -> List<Placement> {
  proved require job.is_valid() and Job { ..job, stock: pooled(job.stock) }.permits(plan)
  claim job.permits(result) and are_same_weights(result, plan)

  var drawn = List<Placement>()
  for at, placement in plan {
    invariant are_same_weights(drawn, plan[..at]) and every each in drawn { job.offers(each) }
    invariant every index, bin in job.stock {
      drawn.count(each => each.bin == index)
        <= share(job.stock, index, plan[..at].count(each => each.weight.grams == bin.grams))
    }

    grams = placement.weight.grams
    taken = plan[..at].count(each => each.weight.grams == grams)
    proof count_same(
      plan[..at],
      each => each.weight.grams == grams,
      each => each.bin == placement.bin,
    )
    drawn.push(Placement { ..placement, bin: bin_for(job.stock, grams, taken) })
  }

  drawn
}

// Does the same for a rework's steps.
pub fn drawn_steps(bench: Bench, steps: [Step]) -> List<Step> {
  spec pools = pooled(bench.job.stock)
  spec planned = Bench { ..bench, job: Job { ..bench.job, stock: pools } }

  proved require bench.job.is_valid() and planned.can_carry_out(steps)
  claim bench.can_carry_out(result) and are_same_steps(result, steps)

  var drawn = List<Step>()
  for at, step in steps {
    invariant are_same_steps(drawn, steps[..at]) and bench.can_carry_out(drawn)
    invariant every index, bin in bench.job.stock {
      drawn.count(each => each.draws_on(index))
        <= share(bench.job.stock, index, steps[..at].count(each => is_fit_of(each, bin.grams)))
    }

    proof bins_change_nothing(bench, planned, drawn, steps[..at])
    if step is :fit(fit) {
      taken = steps[..at].count(each => is_fit_of(each, fit.grams))
      proof count_same(
        steps[..at],
        each => is_fit_of(each, fit.grams),
        each => each.draws_on(fit.bin),
      )
      drawn.push(:fit(Fit { ..fit, bin: bin_for(bench.job.stock, fit.grams, taken) }))
    } else {
      drawn.push(step)
    }
  }

  drawn
}

fn is_fit_of(step: Step, grams: F64) -> Bool { step is :fit(fit) and fit.grams == grams }

// The plans differ at most in their bins.
pub spec fn are_same_weights(a: [Placement], b: [Placement]) -> Bool {
  a.size == b.size and every at, each in a {
    each.slot == b[at].slot and identical(each.weight, b[at].weight)
  }
}

pub spec fn are_same_steps(a: [Step], b: [Step]) -> Bool {
  a.size == b.size and every at, step in a {
    step.source() == b[at].source()
      and step.destination() == b[at].destination()
      and identical(step.grams(), b[at].grams())
  }
}

// Such steps do the same to a drum, whatever the stock.
pub proof fn bins_change_nothing(one: Bench, other: Bench, a: [Step], b: [Step]) {
  require identical(one.weights, other.weights), identical(one.job.slots, other.job.slots)
  require are_same_steps(a, b)
  claim every slot: Int { identical(one.holder(slot, a), other.holder(slot, b)) }
  claim identical(
    a.flat_map(step => one.changes_of(step)),
    b.flat_map(step => other.changes_of(step)),
  )

  if not a.is_empty() {
    bins_change_nothing(one, other, a[..a.size - 1], b[..b.size - 1])
  }
}
