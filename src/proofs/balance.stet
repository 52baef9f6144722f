// Why `distance` is the fewest moves to even load: it's 0 just when the load is even, no move
// lowers it by more than one, and while it's above 0 some move does lower it.
part of balance

pub spec fn is_even(loads: [Size]) -> Bool {
  every a in loads {
    every b in loads { a - b <= 1 }
  }
}

// `after` is `before` with one more task on worker `to`.
pub spec fn is_placed(before: [Size], after: [Size], to: Int) -> Bool {
  0 <= to < before.size
    and after.size == before.size
    and every id in 0..before.size { after[id] == before[id] + Int(id == to) }
}

// `after` is `before` with one task moved from worker `from` to worker `to`.
pub spec fn is_moved(before: [Size], after: [Size], from: Int, to: Int) -> Bool {
  0 <= from < before.size
    and 0 <= to < before.size
    and from != to
    and after.size == before.size
    and every id in 0..before.size { after[id] == before[id] + Int(id == to) - Int(id == from) }
}

pub proof fn none_are_needed_just_when_even(loads: [Size], stranded: Size) {
  claim distance(loads, stranded) >= 0
  claim (distance(loads, stranded) == 0) == (stranded == 0 and is_even(loads))

  // An even load has only these two levels.
  if loads.size > 0 {
    over_and_under(loads, low_share(loads, stranded))
    over_and_under(loads, low_share(loads, stranded) + 1)
  }
}

// A move gains at most one, and does so just when it's from a giver to a taker.
pub proof fn gain_of_a_move(before: [Size], after: [Size], stranded: Int, from: Int, to: Int) {
  require stranded >= 0, is_moved(before, after, from, to)

  spec gain = distance(before, stranded) - distance(after, stranded)
  claim gain <= 1
  claim (gain == 1)
    == (before[from] > giving_level(before, stranded)
      and before[to] < taking_level(before, stranded))

  // Such a move makes no new giver.
  claim if gain == 1 {
    giving_level(after, stranded) >= max(giving_level(before, stranded), after[to])
  }

  low = low_share(before, stranded)
  high = high_share(before, stranded)
  between = before.with_item_at(from, after[from])
  prove after == between.with_item_at(to, after[to])
  prove after.sum() == before.sum()
  prove over(after, high) == over(before, high) - Int(before[from] > high) + Int(before[to] >= high)
  prove under(after, low) == under(before, low) + Int(before[from] <= low) - Int(before[to] < low)
  share_bounds(before, stranded)
}

// So does placing a stranded task, just when it goes to a taker.
pub proof fn gain_of_a_placement(before: [Size], after: [Size], stranded: Int, to: Int) {
  require stranded > 0, is_placed(before, after, to)

  spec gain = distance(before, stranded) - distance(after, stranded - 1)
  claim gain <= 1
  claim (gain == 1) == (before[to] < taking_level(before, stranded))
  claim if gain == 1 {
    giving_level(after, stranded - 1) >= max(giving_level(before, stranded), after[to])
  }

  // The shares stay as they were, and only the one worker's excess or shortfall changes.
  low = low_share(before, stranded)
  high = high_share(before, stranded)
  prove after == before.with_item_at(to, after[to])
  prove after.sum() == before.sum() + 1
  prove over(after, high) == over(before, high) + Int(before[to] >= high)
  prove under(after, low) == under(before, low) - Int(before[to] < low)
  share_bounds(before, stranded)
}

// Until the load is even there is a taker, and a stranded task or a giver.
pub proof fn some_move_gains(loads: [Size], stranded: Int) {
  require stranded >= 0, loads.size > 0, distance(loads, stranded) > 0

  claim any load in loads { load < taking_level(loads, stranded) }
  claim stranded > 0 or any load in loads { load > giving_level(loads, stranded) }

  share_bounds(loads, stranded)
}

// A giver has a task to give, and is never a taker too.
pub proof fn givers_do_not_take(loads: [Size], stranded: Int) {
  require stranded >= 0
  claim giving_level(loads, stranded) >= 0
  claim taking_level(loads, stranded) <= giving_level(loads, stranded) + 1
}

proof fn share_bounds(loads: [Size], stranded: Int) {
  require stranded >= 0, loads.size > 0

  spec low = low_share(loads, stranded)
  spec high = high_share(loads, stranded)
  spec tasks = loads.sum() + stranded
  claim 0 <= low <= high <= low + 1
  claim low * loads.size <= tasks <= high * loads.size
  claim tasks < (low + 1) * loads.size and (high - 1) * loads.size < tasks
}

proof fn over_and_under(loads: [Size], level: Int) {
  claim over(loads, level) - under(loads, level) == loads.sum() - level * loads.size
  claim over(loads, level) >= 0 and under(loads, level) >= 0
  claim (over(loads, level) > 0) == any load in loads { load > level }
  claim (under(loads, level) > 0) == any load in loads { load < level }
}
