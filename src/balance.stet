// How far the workers' loads are from even, and which moves bring them closer.
part proofs/balance

pub data Balance {
  moves_needed: Size,  // the fewest moves after which no two loads differ by more than one
  give_above: Size,
  take_below: Size,
}

// `loads` has the number of tasks on each worker. `stranded` tasks are on none, and have to move.
pub fn Balance.of(loads: [Size], stranded: Size = 0) -> Balance {
  claim result.moves_needed == distance(loads, stranded)
  claim result.give_above == giving_level(loads, stranded)
  claim result.take_below == taking_level(loads, stranded)

  if loads.is_empty() {
    return Balance { moves_needed: stranded, give_above: 0, take_below: 0 }
  }

  // When the load is even, each worker has either `low` or `high` tasks.
  tasks = loads.sum() + stranded
  low = tasks / loads.size
  high = tasks.ceil_div(loads.size)
  excess = stranded + loads.sum(load => max(load - high, 0))
  shortfall = loads.sum(load => max(low - load, 0))

  // A move can lower each of those by one, and helps only if it lowers whichever is largest.
  Balance {
    moves_needed: max(excess, shortfall),
    give_above: if excess >= shortfall { high } else { low },
    take_below: if shortfall >= excess { low } else { high },
  }
}

// A move lowers `moves_needed` exactly when it's from a worker that can give to one that can take.
pub fn Balance.can_give(self, load: Size) -> Bool { load > @give_above }

pub fn Balance.can_take(self, load: Size) -> Bool { load < @take_below }

// The terms that the claims use. proofs/balance.stet shows that `distance` is the fewest moves.
pub spec fn distance(loads: [Size], stranded: Int) -> Int {
  max(excess_of(loads, stranded), shortfall_of(loads, stranded))
}

pub spec fn giving_level(loads: [Size], stranded: Int) -> Int {
  is_excess_largest = excess_of(loads, stranded) >= shortfall_of(loads, stranded)
  if is_excess_largest { high_share(loads, stranded) } else { low_share(loads, stranded) }
}

pub spec fn taking_level(loads: [Size], stranded: Int) -> Int {
  is_shortfall_largest = shortfall_of(loads, stranded) >= excess_of(loads, stranded)
  if is_shortfall_largest { low_share(loads, stranded) } else { high_share(loads, stranded) }
}

spec fn excess_of(loads: [Size], stranded: Int) -> Int {
  stranded + over(loads, high_share(loads, stranded))
}

spec fn shortfall_of(loads: [Size], stranded: Int) -> Int {
  under(loads, low_share(loads, stranded))
}

spec fn low_share(loads: [Size], stranded: Int) -> Int {
  if loads.is_empty() { 0 } else { (loads.sum() + stranded) / loads.size }
}

spec fn high_share(loads: [Size], stranded: Int) -> Int {
  if loads.is_empty() { 0 } else { (loads.sum() + stranded).ceil_div(loads.size) }
}

spec fn over(loads: [Size], level: Int) -> Int { loads.sum(load => max(load - level, 0)) }

spec fn under(loads: [Size], level: Int) -> Int { loads.sum(load => max(level - load, 0)) }
