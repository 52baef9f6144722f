part of plan

// When every task is where the log says, and the load isn't even, there is a useful move,
// unless no worker is staying.
pub proof fn uneven_load_has_a_move(plan: Plan, view: View) {
  require plan.moves.is_empty(), plan.moves_needed() > 0, plan.loads.size > 0
  require every task, runner in plan.runners { view.tasks.get(task)?.owner == runner }
  claim any move: Move { plan.is_current(view, move) and plan.is_gain(move) }

  loads = plan.loads.values()
  stranded = plan.stranded
  some_move_gains(loads, stranded)

  // Some task of any giver can go to any taker.
  giver = plan.loads.entry_list().first_where(each => each.value > giving_level(loads, stranded))
  found = if stranded > 0 {
    plan.runners.entry_list().first_where(runs => not plan.loads.has(runs.value))
  } else {
    plan.runners.entry_list().first_where(runs => runs.value == giver?.key)
  }

  taker = plan.loads.entry_list().first_where(each => each.value < taking_level(loads, stranded))
  prove found is not none and taker is not none
  if found is some(runs) and taker is some(to) {
    move = Move { task: runs.key, epoch: view.tasks[runs.key].epoch, to: to.key }
    prove plan.is_current(view, move) and plan.is_gain(move)
  }
}

// `after` is `before` with this move recorded.
spec fn is_recorded(before: Plan, after: Plan, move: Move) -> Bool {
  before.runners.get(move.task) is some(from)
    and after.stranded == before.stranded - Int(not before.loads.has(from))
    and after.loads.keys() == before.loads.keys()
    and every worker, load in before.loads {
      after.loads.get(worker) == load + Int(worker == move.to) - Int(worker == from)
    }
}

// A move from a giver to a taker saves one move, and makes no new giver.
proof fn gain_is_one_move(before: Plan, after: Plan, move: Move) {
  require before.is_gain(move), is_recorded(before, after, move)
  claim after.moves_needed() == before.moves_needed() - 1
  claim every worker: WorkerId {
    if after.is_giver(worker) { before.is_giver(worker) }
  }

  loads = before.loads.values()
  to = before.loads.keys().find(move.to) else 0
  givers_do_not_take(loads, before.stranded)
  if before.loads.keys().find(before.runners[move.task]) is some(from) {
    prove is_moved(loads, after.loads.values(), from, to)
    gain_of_a_move(loads, after.loads.values(), before.stranded, from, to)
  } else {
    prove is_placed(loads, after.loads.values(), to)
    gain_of_a_placement(loads, after.loads.values(), before.stranded, to)
  }
}

// One more move takes a task from where its runner is counted, and gives it to the move's worker.
proof fn counts_follow_a_move(
  plan: Plan,
  move: Move,
  loads: Map<WorkerId, Size>,
  moves: Map<TaskId, Move>,
) {
  require plan.runners.has(move.task), not plan.moves.has(move.task), plan.loads.has(move.to)
  require moves.get(move.task) == move
  require every task: TaskId { task == move.task or moves.get(task) == plan.moves.get(task) }
  require every worker: WorkerId { loads.has(worker) == plan.loads.has(worker) }

  spec from = plan.runners[move.task]
  claim tasks_bound_outside(loads, plan.runners, moves) == plan.stranded - Int(not loads.has(from))
  claim every worker, load in plan.loads {
    tasks_bound_for(worker, plan.runners, moves)
      == load + Int(worker == move.to) - Int(worker == from)
  } by {
    one_more_move(plan.runners, plan.moves, moves, move, worker)
  }

  count_differs_at(
    plan.runners.entry_list(),
    plan.runners.keys().find(move.task) else 0,
    runs => not plan.loads.has(plan.moves.get(runs.key)?.to else runs.value),
    runs => not loads.has(moves.get(runs.key)?.to else runs.value),
  )
}

proof fn one_more_move(
  runners: Map<TaskId, WorkerId>,
  before: Map<TaskId, Move>,
  after: Map<TaskId, Move>,
  move: Move,
  worker: WorkerId,
) {
  require runners.has(move.task), not before.has(move.task), after.get(move.task) == move
  require every task: TaskId { task == move.task or after.get(task) == before.get(task) }
  claim tasks_bound_for(worker, runners, after)
    == tasks_bound_for(worker, runners, before)
      + Int(worker == move.to)
      - Int(worker == runners[move.task])

  count_differs_at(
    runners.entry_list(),
    runners.keys().find(move.task) else 0,
    runs => (before.get(runs.key)?.to else runs.value) == worker,
    runs => (after.get(runs.key)?.to else runs.value) == worker,
  )
}
