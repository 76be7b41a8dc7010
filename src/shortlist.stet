// Keeps the most promising few of the plans that it's offered.

import ./job { Placement }

type Entry { rank: F64, plan: List<Placement> }

pub type Shortlist {
  width: Size,
  entries: List<Entry> = [],
  // A plan can be reached by adding its weights in any order, and its copies would crowd out
  // others.
  seen: Set<List<(Size, Size)>> = Set(),
  cutoff: F64 = F64.infinity(),
}

pub fn Shortlist.new(width: Size) -> Shortlist { Shortlist { width } }

pub spec fn Shortlist.plans(self) -> [List<Placement>] { @entries.map(entry => entry.plan) }

// Tests whether a plan of this rank could make the list. Lower ranks are better.
pub fn Shortlist.wants(self, rank: F64) -> Bool { rank < @cutoff }

// The plan's weights have to be in the order of their slots.
pub fn Shortlist.offer(edit self, take plan: List<Placement>, rank: F64) {
  claim every kept in @plans() {
    identical(kept, plan) or any earlier in (old self).plans() { identical(kept, earlier) }
  }

  key = plan.map(placement => (placement.slot, placement.bin))
  if @seen.has(key) { return }
  @seen.add(key)
  @entries.push(Entry { rank, plan })
  if @entries.size >= 2 * @width { @trim() }
}

// Returns the best plans, best first.
pub fn Shortlist.into_plans(take self) -> List<List<Placement>> {
  @trim()
  @entries.map(entry => entry.plan)
}

fn Shortlist.trim(edit self) {
  @entries.sort_by(entry => entry.rank)
  if @entries.get(@width) is some(first_dropped) { @cutoff = first_dropped.rank }
  @entries.truncate(@width)
}
