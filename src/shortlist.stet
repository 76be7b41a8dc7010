// Keeps the most promising few of the plans that it's offered.

type Entry<Plan: Owned> { rank: F64, plan: Plan }

pub type Shortlist<Plan: Owned + Copy, Id: Key + Owned + Copy> {
  width: Size,
  entries: List<Entry<Plan>> = [],
  // A plan can be reached by adding its weights in any order, and its copies would crowd out
  // others.
  seen: Set<Id> = Set(),
  cutoff: F64 = F64.infinity(),
}

pub fn Shortlist.new(width: Size) -> Shortlist<Plan, Id> { Shortlist { width } }

pub spec fn Shortlist.plans(self) -> [Plan] { @entries.map(entry => entry.plan) }

// Tests whether a plan of this rank could make the list. Lower ranks are better.
pub fn Shortlist.wants(self, rank: F64) -> Bool { rank < @cutoff }

// A plan is ignored if one with the same id has been offered.
pub fn Shortlist.offer(edit self, take plan: Plan, id: Id, rank: F64) {
  claim every kept in @plans() {
    identical(kept, plan) or any earlier in (old self).plans() { identical(kept, earlier) }
  }

  if not @seen.add(id) { return }
  @entries.push(Entry { rank, plan })
  if @entries.size >= 2 * @width { @trim() }
}

// Returns the best plans, best first.
pub fn Shortlist.into_plans(take self) -> List<Plan> {
  @trim()
  @entries.map(entry => entry.plan)
}

fn Shortlist.trim(edit self) {
  @entries.sort_by(entry => entry.rank)
  if @entries.get(@width) is some(first_dropped) { @cutoff = first_dropped.rank }
  @entries.truncate(@width)
}
