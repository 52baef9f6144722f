// The budget of warm-up copies.
//
// An order to stop warming can be late or lost, so the budget never relies on one. A worker warms
// only while it holds an unexpired permit, and a slot is reused only when its last permit expires.
// In the same way, the permits that a lower limit has no room for are made to expire as it begins.
import ./inputs { TaskId }
import ./policy { Tick, WorkerId }
import ./timetable { Timetable }

// One worker's copy of one task.
pub data Slot { task: TaskId, worker: WorkerId }

// Allows a copy to warm at the ticks before `until`. Only a Budget can make one.
pub type Permit { pub readonly slot: Slot, pub readonly until: Tick }

pub type Budget {
  pub readonly timetable: Timetable,
  pub readonly now: Tick = 0,
  held_until: Map<Slot, Tick> = Map(),
  taken_at_change: List<Size>,  // For each change to come, the slots that will still be taken then.
  issued: ProofOnly<List<Permit>> = proof_only([]),
}
  // The slots that are taken fit the present limit, and each that is to come.
  claim @held_until.size <= @timetable.limit_at(@now)
  claim @taken_at_change.size == @timetable.changes.size
  claim every i, change in @timetable.changes {
    if change.at > @now {
      taken_at(@held_until, change.at) == @taken_at_change[i] <= change.limit
    }
  }

  // Every permit that was ever issued has either expired, or is for one of those slots.
  claim every permit in @issued {
    permit.until <= @now or (@held_until.get(permit.slot) else 0) >= permit.until
  }

spec fn taken_at(held_until: Map<Slot, Tick>, tick: Int) -> Int {
  held_until.values().count(until => until > tick)
}

pub spec fn Budget.has_issued(self, permit: Permit) -> Bool { @issued.has(permit) }

// It has issued a permit that lets this copy warm at this tick.
pub spec fn Budget.allows(self, task: TaskId, worker: WorkerId, now: Int) -> Bool {
  any permit in @issued { permit.slot == Slot { task, worker } and now < permit.until }
}

// This is what the `earlier` budget has become: it has the same limits, and forgets no permit.
pub spec fn Budget.continues(self, earlier: Budget) -> Bool {
  @timetable == earlier.timetable and every permit: Permit {
    if earlier.has_issued(permit) { @has_issued(permit) }
  }
}

pub fn Budget.new(timetable: Timetable) -> Budget {
  Budget { timetable, taken_at_change: List.filled(timetable.changes.size, 0) }
}

// Frees the slots whose permits have all expired.
pub fn Budget.advance(edit self, now: Tick) {
  require now >= @now
  claim @timetable == old @timetable and @issued == old @issued and @now == now
  claim every _, until in @held_until { until > now }

  @now = now
  @held_until.retain((_, until) => until > now)
}

pub fn Budget.has_room(self) -> Bool { @held_until.size < @timetable.limit_at(@now) }

pub fn Budget.holds(self, slot: Slot) -> Bool { @held_until.has(slot) }

// Issues a permit for the next `ticks` ticks, if the copy already has a slot or one is free. It
// ends sooner if it meets a lower limit whose slots have all gone to copies that asked before.
pub fn Budget.permit(edit self, slot: Slot, ticks: Size) -> Permit? {
  claim (result is not none)
    == ((old @held_until).has(slot) or (old @held_until).size < @timetable.limit_at(@now))
  claim @timetable == old @timetable
  claim if result is some(permit) {
    permit.slot == slot and permit.until <= @now + ticks and @issued == old @issued + [permit]
  } else {
    @issued == old @issued
  }

  // A permit is cut short only where other copies fill a lower limit.
  claim if result is some(permit) and permit.until < @now + ticks {
    permit.until > @now
      and @timetable.limit_at(permit.until) < @held_until.size
      and taken_at(@held_until, permit.until) == @timetable.limit_at(permit.until)
  }

  if not @holds(slot) and not @has_room() { return none }

  // The slot is already counted at the changes before `held`.
  held = @held_until.get(slot) else 0
  var until = @now + ticks
  first = @timetable.changes_by(max(@now, held - 1))
  for i in first..@timetable.changes.size {
    invariant until == @now + ticks and @taken_at_change.size == @timetable.changes.size
    invariant every j, change in @timetable.changes {
      @taken_at_change[j] == (old @taken_at_change)[j] + Int(first <= j < i)
        and if first <= j < i { change.at < until and @taken_at_change[j] <= change.limit }
    }

    change = @timetable.changes[i]
    if change.at >= until or @taken_at_change[i] >= change.limit {
      until = min(until, change.at)
      break
    }

    @taken_at_change[i] += 1
  }

  permit = Permit { slot, until }
  @held_until[slot] = max(held, until)
  prove every tick: Tick {
    taken_at(@held_until, tick) == taken_at(old @held_until, tick) + Int(held <= tick < until)
  }

  @issued = proof_only(@issued + [permit])
  permit
}

// Copies that each hold an unexpired permit from this budget are no more than that tick's limit.
pub proof fn permits_are_limited(budget: Budget, copies: [(TaskId, WorkerId)], now: Tick) {
  require budget.now <= now, copies.all_distinct(each => each)
  require every each in copies { budget.allows(each.0, each.1, now) }
  claim copies.size <= budget.timetable.limit_at(now)

  taken = budget.held_until.entry_list().filter(entry => entry.value > now).map(entry => entry.key)
  pigeonhole(copies, each => Slot { task: each.0, worker: each.1 }, taken)
}
