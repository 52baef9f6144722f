import random
import ./view { view_of }

fn plan_of(view: View) -> Plan { Plan.new(view, slack: 50) }

// A slow model, which tries every task on every worker.
fn Plan.cheapest_of_all(self, view: View) -> Move? {
  var useful = List<Move>()
  for task, status in view.tasks {
    for to, _ in view.positions {
      move = Move { task, epoch: status.epoch, to }
      if @is_useful(view, move) { useful.push(move) }
    }
  }

  urgent = useful.filter(move => view.drained.has(view.tasks[move.task].owner))
  if not urgent.is_empty() { useful = urgent }
  useful.min_by(move => (view.lag(move.task, move.to), @loads[move.to], move.task, move.to))
}

fn all_moves(view: View) -> List<(TaskId, WorkerId)> {
  var plan = plan_of(view)
  var candidates = plan.candidates(view)
  while plan.cheapest_move(view, edit candidates) is some(move) {
    expect plan.is_useful(view, move)
    expect move == plan.cheapest_of_all(view)
    plan.add(move)
  }

  expect plan.cheapest_of_all(view) is none
  plan.moves.values().map(move => (move.task, move.to))
}

test "an even load is left alone, and a new worker gets just its share" {
  expect all_moves(view_of([0, 0, 1, 1, 1], alive: [0, 1])) == []
  expect all_moves(view_of([0, 0, 0, 1, 1, 1], alive: [0, 1, 2])) == [(0, 2), (3, 2)]
}

test "tasks go back to the disk that has them before any is warmed from nothing" {
  var view = view_of([0, 0, 0, 0, 0, 0], alive: [0, 1, 2])
  view.positions[2] = Map.of_pairs([(0, 700), (4, 900)])
  expect all_moves(view) == [(4, 2), (0, 2), (1, 1), (2, 1)]
}

test "each move is the cheapest, even with ties, and dead or draining workers" (seed: Int) {
  var rng = random.new(seed)
  workers = rng.between(1, 6)
  ids: List<WorkerId> = List.filled_by(workers, id => id)
  owners: List<WorkerId> =
    List.filled_by(rng.between(1, 24), _ => min(rng.below(workers), rng.below(workers)))
  var view = view_of(owners, alive: ids.filter(_ => rng.chance(0.9)))
  for task, edit status in view.tasks {
    status.end = rng.below(4)
    if rng.chance(0.1) { status.health = :silent }
    for _, edit held in view.positions {
      if rng.chance(0.3) { held[task] = rng.below(5) }
    }
  }

  _ = all_moves(view)

  for id in ids {
    if rng.chance(0.3) { view.drained[id] = :draining }
  }

  expect all_moves(view).all(((_, to)) => not view.drained.has(to))
}

test "a move is dropped once it has happened, or its worker has gone, or it wouldn't help" {
  view = view_of([0, 0, 0, 1], alive: [0, 1])
  plan = plan_of(view)
  expect plan.is_useful(view, Move { task: 0, epoch: 0, to: 1 })
  expect not plan.is_useful(view, Move { task: 0, epoch: 1, to: 1 })
  expect not plan.is_useful(view, Move { task: 0, epoch: 0, to: 2 })
  expect not plan.is_useful(view, Move { task: 3, epoch: 0, to: 0 })
}

test "a task stays with an owner that only the coordinator can't hear" {
  view = view_of([9, 9], alive: [0])
  expect plan_of(view).runners.is_empty() and all_moves(view) == []
}

test "with no worker alive there is nothing to plan" {
  var view = view_of([9], alive: [])
  view.tasks[0].health = :silent
  expect plan_of(view).runners.is_empty() and all_moves(view) == []
}

test "a draining worker's tasks are shared among the others, and it takes none" {
  expect all_moves(view_of([0, 0, 0, 1], alive: [0, 1, 2], draining: [0]))
    == [(0, 2), (1, 1), (2, 2)]
  expect all_moves(view_of([0, 0, 0], alive: [0, 1], draining: [1])) == []
  expect all_moves(view_of([0, 0, 1], alive: [0, 1], draining: [0, 1])) == []
}

test "a move off a draining worker comes before a cheaper one" {
  var view = view_of([0, 0, 0, 0, 0, 1], alive: [0, 1, 2], draining: [1])
  view.positions[2][3] = 1000
  expect all_moves(view) == [(5, 2), (3, 2), (0, 2)]
}

test "a draining worker's task doesn't go to a copy on a worker that has its share" {
  var view = view_of([0, 1], alive: [0, 1, 2], draining: [1])
  view.positions[0][1] = 1000
  expect all_moves(view) == [(1, 2)]
}

test "a move is dropped once its worker drains, or a draining worker's tasks will fill the gap" {
  move = Move { task: 0, epoch: 0, to: 1 }
  for (draining, is_useful) in [(0, true), (1, false), (2, false)] {
    view = view_of([0, 0, 0, 1, 2, 2], alive: [0, 1, 2], draining: [draining])
    expect plan_of(view).is_useful(view, move) == is_useful
  }
}
