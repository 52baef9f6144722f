// How far the workers' loads are from even, and which moves bring them closer.

pub data Balance {
  moves_needed: Size,  // the fewest moves after which no two loads differ by more than one
  give_above: Size,
  take_below: Size,
}

// `loads` has the number of tasks on each worker. `stranded` tasks are on none, and have to move.
pub fn Balance.of(loads: [Size], stranded: Size = 0) -> Balance {
  if loads.is_empty() {
    return Balance { moves_needed: stranded, give_above: 0, take_below: 0 }
  }

  // When the load is even, each worker has either `low` or `high` tasks.
  tasks = loads.sum() + stranded
  low = tasks / loads.size
  high = tasks.ceil_div(loads.size)
  excess = stranded + loads.sum(load => max(load - high, 0))
  shortfall = loads.sum(load => max(low - load, 0))

  // A move can lower each of those by one, and helps only if it lowers whichever is largest.
  Balance {
    moves_needed: max(excess, shortfall),
    give_above: if excess >= shortfall { high } else { low },
    take_below: if shortfall >= excess { low } else { high },
  }
}

// A move lowers `moves_needed` exactly when it's from a worker that can give to one that can take.
pub fn Balance.can_give(self, load: Size) -> Bool { load > @give_above }

pub fn Balance.can_take(self, load: Size) -> Bool { load < @take_below }
