part of plan

// When every task is where the log says, and the load isn't even, there is a useful move,
// unless no worker is staying.
pub proof fn uneven_load_has_a_move(plan: Plan, view: View) {
  require plan.moves.is_empty(), plan.moves_needed() > 0, plan.loads.size > 0
  require every task, runner in plan.runners { view.tasks.get(task)?.owner == runner }
  claim any move: Move { plan.is_current(view, move) and plan.is_gain(move) }

  loads = plan.loads.values()
  stranded = plan.stranded()
  some_move_gains(loads, stranded)

  // Some task of any giver can go to any taker.
  giver = if stranded > 0 {
    plan.drained_loads.entry_list().first_where(each => each.value > 0)
  } else {
    plan.loads.entry_list().first_where(each => each.value > giving_level(loads, stranded))
  }

  taker = plan.loads.entry_list().first_where(each => each.value < taking_level(loads, stranded))
  prove giver is not none and taker is not none
  if giver is some(from) and taker is some(to) {
    prove plan.is_giver(from.key) and tasks_bound_for(from.key, plan.runners, plan.moves) > 0
    found = plan.runners.entry_list().first_where(runs => runs.value == from.key)
    prove found is not none
    if found is some(runs) {
      move = Move { task: runs.key, epoch: view.tasks[runs.key].epoch, to: to.key }
      prove plan.is_current(view, move) and plan.is_gain(move)
    }
  }
}

proof fn one_more_move(
  runners: Map<TaskId, WorkerId>,
  before: Map<TaskId, Move>,
  after: Map<TaskId, Move>,
  move: Move,
  worker: WorkerId,
) {
  require runners.has(move.task), not before.has(move.task), after.get(move.task) == move
  require every task: TaskId { task == move.task or after.get(task) == before.get(task) }
  claim tasks_bound_for(worker, runners, after)
    == tasks_bound_for(worker, runners, before)
      + Int(worker == move.to)
      - Int(worker == runners[move.task])

  count_differs_at(
    runners.entry_list(),
    runners.keys().find(move.task) else 0,
    runs => (before.get(runs.key)?.to else runs.value) == worker,
    runs => (after.get(runs.key)?.to else runs.value) == worker,
  )
}
