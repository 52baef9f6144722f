// The budget of warm-up copies.
//
// An order to stop warming can be late or lost, so the budget never relies on one. A worker warms
// only while it holds an unexpired permit, and a slot is reused only when its last permit expires.
import ./inputs { TaskId }
import ./policy { Tick, WorkerId }

// One worker's copy of one task.
pub data Slot { task: TaskId, worker: WorkerId }

// Allows a copy to warm at the ticks before `until`. Only a Budget can make one.
pub type Permit { pub readonly slot: Slot, pub readonly until: Tick }

pub type Budget {
  pub readonly limit: Size,
  pub readonly now: Tick = 0,
  held_until: Map<Slot, Tick> = Map(),
  issued: ProofOnly<List<Permit>> = proof_only([]),
}
  // Every permit that was ever issued has either expired, or is for one of at most `limit` copies.
  claim @held_until.size <= @limit
  claim every permit in @issued {
    permit.until <= @now or (@held_until.get(permit.slot) else 0) >= permit.until
  }

pub spec fn Budget.has_issued(self, permit: Permit) -> Bool { @issued.has(permit) }

// It has issued a permit that lets this copy warm at this tick.
pub spec fn Budget.allows(self, task: TaskId, worker: WorkerId, now: Int) -> Bool {
  any permit in @issued { permit.slot == Slot { task, worker } and now < permit.until }
}

// This is what the `earlier` budget has become: it has the same limit, and forgets no permit.
pub spec fn Budget.continues(self, earlier: Budget) -> Bool {
  @limit == earlier.limit and every permit: Permit {
    if earlier.has_issued(permit) { @has_issued(permit) }
  }
}

pub fn Budget.new(limit: Size) -> Budget { Budget { limit } }

// Frees the slots whose permits have all expired.
pub fn Budget.advance(edit self, now: Tick) {
  require now >= @now
  claim @limit == old @limit and @issued == old @issued and @now == now
  claim every _, until in @held_until { until > now }

  @now = now
  @held_until.retain((_, until) => until > now)
}

pub fn Budget.has_room(self) -> Bool { @held_until.size < @limit }

// Issues a permit for the next `ticks` ticks, if the copy already has a slot or one is free.
pub fn Budget.permit(edit self, slot: Slot, ticks: Size) -> Permit? {
  claim (result is not none) == ((old @held_until).has(slot) or (old @held_until).size < @limit)
  claim @limit == old @limit
  claim if result is some(permit) {
    permit.slot == slot and permit.until == @now + ticks and @issued == old @issued + [permit]
  } else {
    @issued == old @issued
  }

  if not @held_until.has(slot) and not @has_room() { return none }

  permit = Permit { slot, until: @now + ticks }
  @held_until[slot] = max(@held_until.get(slot) else 0, permit.until)
  @issued = proof_only(@issued + [permit])
  permit
}

// Copies that each hold an unexpired permit from this budget are no more than its limit.
pub proof fn permits_are_limited(budget: Budget, copies: [(TaskId, WorkerId)], now: Tick) {
  require budget.now <= now, copies.all_distinct(each => each)
  require every each in copies { budget.allows(each.0, each.1, now) }
  claim copies.size <= budget.limit

  pigeonhole(copies, each => Slot { task: each.0, worker: each.1 }, budget.held_until.keys())
}
