// The coordinator's plan for one round. It starts from who should run each task now, and adds moves
// toward even load. It rests on old reports, so it's only a proposal, and the log may refuse it.
part proofs/plan

import ./balance {
  Balance, distance, gain_of_a_move, gain_of_a_placement, is_placed, givers_do_not_take,
  giving_level, is_moved, some_move_gains, taking_level,
}
import ./bids { Epoch }
import ./inputs { TaskId }
import ./policy { WorkerId }
import ./recovery { choose_runners, is_left_alone }
import ./view { View }

// A planned move, which is one toward even load, away from the task's owner in this epoch.
pub data Move { task: TaskId, epoch: Epoch, to: WorkerId }

pub type Plan {
  pub readonly runners: Map<TaskId, WorkerId> = Map(),
  pub readonly moves: Map<TaskId, Move> = Map(),
  // These two are as they will be when the whole plan is carried out.
  loads: Map<WorkerId, Size>,  // only of the staying workers
  stranded: Size,  // how many tasks are on the others, each of which is one move from even
}
  claim every task, move in @moves { move.task == task and @runners.has(task) }
  // A load is the number of tasks that the worker will have.
  claim every worker, load in @loads { load == tasks_bound_for(worker, @runners, @moves) }
  claim @stranded == tasks_bound_outside(@loads, @runners, @moves)

spec fn tasks_bound_for(
  worker: WorkerId,
  runners: Map<TaskId, WorkerId>,
  moves: Map<TaskId, Move>,
) -> Int {
  runners.entry_list().count(runs => (moves.get(runs.key)?.to else runs.value) == worker)
}

spec fn tasks_bound_outside(
  loads: Map<WorkerId, Size>,
  runners: Map<TaskId, WorkerId>,
  moves: Map<TaskId, Move>,
) -> Int {
  runners.entry_list().count(runs => not loads.has(moves.get(runs.key)?.to else runs.value))
}

// The fewest moves that would still be needed once the plan is carried out.
pub spec fn Plan.moves_needed(self) -> Int { distance(@loads.values(), @stranded) }

// The move is of a task that isn't moving yet, from a worker that can give to one that can take.
pub spec fn Plan.is_gain(self, move: Move) -> Bool {
  not @moves.has(move.task)
    and @runners.get(move.task) is some(from)
    and @is_giver(from)
    and @loads.get(move.to) is some(to_load)
    and to_load < taking_level(@loads.values(), @stranded)
}

// A runner that has no load is drained, and can give all its tasks.
spec fn Plan.is_giver(self, runner: WorkerId) -> Bool {
  if @loads.get(runner) is some(load) {
    load > giving_level(@loads.values(), @stranded)
  } else {
    true
  }
}

// The move is from the task's owner, in the epoch that the log last reported.
spec fn Plan.is_current(self, view: View, move: Move) -> Bool {
  view.tasks.get(move.task) is some(status)
    and status.epoch == move.epoch
    and @runners.get(move.task) == status.owner
}

// It has a load for each staying worker that seems alive, and any other runner is drained.
spec fn Plan.has_workers_of(self, view: View) -> Bool {
  (every worker: WorkerId {
    @loads.has(worker) == (view.positions.has(worker) and view.standing(worker) is :staying)
  }) and every _, runner in @runners { view.includes(runner) }
}

// Starts a plan with no moves. `slack` is the policy's `takeover_slack`.
pub fn Plan.new(view: View, slack: Size) -> Plan {
  claim result.moves.is_empty()
  claim result.has_workers_of(view)
  claim every task in 0..view.tasks.size { is_left_alone(view, result.runners, task) }

  runners = choose_runners(view, slack)
  staying = view.positions.keys().filter(worker => not view.is_drained(worker))
  var loads: Map<WorkerId, Size> = Map.of(staying, worker => (worker, 0)), stranded = 0
  for at, runner in runners.values() {
    invariant every worker: WorkerId { loads.has(worker) == staying.has(worker) }
    invariant every worker, load in loads {
      load == runners.values()[..at].count(each => each == worker)
    }

    invariant stranded == runners.values()[..at].count(each => not staying.has(each))

    if edit loads.get(runner) is some(load) { load += 1 } else { stranded += 1 }
  }

  Plan { runners, loads, stranded }
}

fn Plan.balance(self) -> Balance { Balance.of(@loads.values(), @stranded) }

// Whether the move is still possible, and would bring the load closer to even.
pub fn Plan.is_useful(self, view: View, move: Move) -> Bool {
  claim result == (@is_current(view, move) and @is_gain(move))

  balance = @balance()
  move.epoch == view.tasks[move.task].epoch
    and @can_leave(view, balance, move.task)
    and @can_receive(balance, move.to)
}

// Records the moves whose bids are open, since those may have won, whether or not they still help.
// Returns those that do.
pub fn Plan.record_open_bids(edit self, view: View) -> Set<Move> {
  var useful = Set<Move>()
  for task, bid in view.bids {
    if bid.order.purpose is not :planned_move { continue }
    move = Move { task, epoch: bid.order.epoch, to: bid.bidder }
    if @is_with_owner(view, move.task) and @loads.has(move.to) {
      if @is_useful(view, move) { useful.add(move) }
      @record(move)
    }
  }

  useful
}

fn Plan.is_with_owner(self, view: View, task: TaskId) -> Bool {
  @runners.get(task) == view.tasks[task].owner and not @moves.has(task)
}

fn Plan.can_leave(self, view: View, balance: Balance, task: TaskId) -> Bool {
  if not @is_with_owner(view, task) { return false }
  load = @loads.get(view.tasks[task].owner) else return true  // The owner is drained.
  balance.can_give(load)
}

fn Plan.can_receive(self, balance: Balance, worker: WorkerId) -> Bool {
  @loads.get(worker) is some(load) and balance.can_take(load)
}

// The tasks that a plan may yet move, sorted once for a whole round, with the first to go last. As
// the plan grows, no worker becomes a giver or a taker, so the lists only have to shrink.
pub type Candidates {
  from_nothing: List<TaskId>,
  from_copy: Map<WorkerId, List<TaskId>>,  // for each taker, the tasks that it has a copy of
}

// The candidates miss no task that it would be useful to move.
pub spec fn Plan.is_covered_by(self, view: View, candidates: Candidates) -> Bool {
  every task in 0..view.tasks.size {
    if @is_spare(view, task) { candidates.from_nothing.has(task) }
  }
}

// The task is with its owner, which can give one up.
spec fn Plan.is_spare(self, view: View, task: TaskId) -> Bool {
  not @moves.has(task)
    and view.tasks.get(task) is some(status)
    and @runners.get(task) == status.owner
    and @is_giver(status.owner)
}

pub fn Plan.candidates(self, view: View) -> Candidates {
  claim @is_covered_by(view, result)

  balance = @balance()
  all_tasks: List<TaskId> = List.filled_by(view.tasks.size, task => task)
  spare = all_tasks.filter(task => @can_leave(view, balance, task))
  from_nothing = spare.sorted_by(task => (view.is_on_drained(task), -view.tasks[task].end, -task))

  from_copy = Map.of(@takers(balance), worker => {
    held = view.positions[worker].keys().filter(task => @can_leave(view, balance, task))
    (worker, held.sorted_by(task => (view.is_on_drained(task), -view.lag(task, worker), -task)))
  })

  Candidates { from_nothing, from_copy }
}

fn Plan.takers(self, balance: Balance) -> List<WorkerId> {
  @loads.keys().filter(worker => @can_receive(balance, worker))
}

// The useful move with the least to replay, off a drained worker if there's such a move. So state
// that's left on a disk is used first.
pub fn Plan.cheapest_move(self, view: View, edit candidates: Candidates) -> Move? {
  proved require @is_covered_by(view, candidates)
  claim @is_covered_by(view, candidates)
  claim if result is some(move) { @is_current(view, move) and @is_gain(move) }

  // It finds a move whenever there's a useful one.
  claim if result is none {
    every move: Move { not (@is_current(view, move) and @is_gain(move)) }
  }

  balance = @balance()
  takers = @takers(balance)
  prove every worker, load in @loads {
    if load < taking_level(@loads.values(), @stranded) { takers.has(worker) }
  }

  // Any taker is as good as another for a task that it has no copy of.
  emptiest = try takers.min_by(worker => (@loads[worker], worker))
  shortest = try @next_to_leave(view, balance, edit candidates.from_nothing)
  var options: List<(TaskId, WorkerId)> = [(shortest, emptiest)]
  for worker in takers {
    invariant options.size > 0
    invariant every option in options { @is_spare(view, option.0) and takers.has(option.1) }

    task = @next_to_leave(view, balance, edit candidates.from_copy[worker]) else continue
    options.push((task, worker))
  }

  (task, to) = try options.min_by(((task, to)) => {
    (not view.is_on_drained(task), view.lag(task, to), @loads[to], task, to)
  })

  Move { task, epoch: view.tasks[task].epoch, to }
}

// Returns the last of these tasks that can leave its owner, and drops those after it.
fn Plan.next_to_leave(self, view: View, balance: Balance, edit tasks: List<TaskId>) -> TaskId? {
  while tasks.last() is some(task) {
    if @can_leave(view, balance, task) { return task }
    tasks.pop()
  }

  none
}

pub fn Plan.add(edit self, move: Move) {
  proved require @is_gain(move)

  // Each move in a plan brings the load one move closer to even.
  claim @moves_needed() == (old self).moves_needed() - 1

  // It makes no task spare that wasn't, so a candidate that was dropped isn't needed again.
  claim every view: View, task: TaskId {
    if @is_spare(view, task) { (old self).is_spare(view, task) }
  }

  @record(move)
  proof gain_is_one_move(old self, self, move)
}

// Puts the move in the plan, whether or not it helps.
fn Plan.record(edit self, move: Move) {
  proved require @runners.has(move.task) and not @moves.has(move.task) and @loads.has(move.to)

  if edit @loads.get(@runners[move.task]) is some(load) { load -= 1 } else { @stranded -= 1 }
  @loads[move.to] += 1
  @moves[move.task] = move
  proof counts_follow_a_move(old self, move, @loads, @moves)
}
