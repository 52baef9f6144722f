// The coordinator's choices in one round: who should run each task now, and which moves to prepare.
// They rest on old reports, so they are only proposals, and the log may refuse them.
import ./balance { Balance }
import ./inputs { TaskId }
import ./partition { Epoch, Status }
import ./policy { WorkerId }

// What the newest reports say. Only workers that seem to be alive are listed.
pub data View { tasks: List<Status>, positions: Map<WorkerId, Map<TaskId, Size>> }

// How many records this worker would have to replay to run the task.
pub fn View.lag(self, task: TaskId, worker: WorkerId) -> Size {
  position = @positions[worker].get(task) else 0  // With no copy, it starts from nothing.

  // The worker's report may be newer than the log's.
  max(@tasks[task].end - position, 0)
}

// The worker with the best copy of a task that is being rebuilt, if that's ahead of the owner.
fn View.better_copy(self, task: TaskId, max_lag: Size) -> WorkerId? {
  status = @tasks[task]
  :rebuilding(reach) = status.health else return none

  // A task that has just moved within the allowed lag mustn't go straight back to its old owner.
  if status.end - reach <= max_lag { return none }

  best = try @positions.keys().min_by(worker => (@lag(task, worker), worker))
  if @lag(task, best) < status.end - reach { best } else { none }
}

// A move away from the task's owner in this epoch.
pub data Move { task: TaskId, epoch: Epoch, to: WorkerId }

pub type Plan {
  pub readonly runners: Map<TaskId, WorkerId> = Map(),
  pub readonly moves: Map<TaskId, Move> = Map(),
  loads: Map<WorkerId, Size>,  // These are as they will be when the whole plan is carried out.
}

// Leaves each task where it is, unless its owner has gone silent, or is rebuilding state that
// another worker has on its disk.
pub fn Plan.new(view: View, max_lag: Size) -> Plan {
  var plan = Plan { loads: Map.of(view.positions.keys(), worker => (worker, 0)) }
  var backlogs = copy plan.loads  // This has the records that each worker has yet to restore.
  var orphans = List<TaskId>()
  for task, status in view.tasks {
    if status.health is :silent {
      orphans.push(task)
      continue
    }

    runner = view.better_copy(task, max_lag) else status.owner
    if not view.positions.has(runner) { continue }
    plan.run(task, runner)
    if status.health is :rebuilding(_) { backlogs[runner] += view.lag(task, runner) }
  }

  // Each goes to the worker that could resume it soonest, even if that leaves the load uneven.
  for task in orphans {
    workers = view.positions.keys()
    heir = workers.min_by(worker => {
      (backlogs[worker] + view.lag(task, worker), plan.loads[worker], worker)
    }) else break

    plan.run(task, heir)
    backlogs[heir] += view.lag(task, heir)
  }

  plan
}

fn Plan.run(edit self, task: TaskId, worker: WorkerId) {
  @runners[task] = worker
  @loads[worker] += 1
}

// Whether the move is still possible, and would bring the load closer to even.
pub fn Plan.is_useful(self, view: View, move: Move) -> Bool {
  balance = Balance.of(@loads.values())
  move.epoch == view.tasks[move.task].epoch
    and @can_leave(view, balance, move.task)
    and @can_receive(balance, move.to)
}

fn Plan.can_leave(self, view: View, balance: Balance, task: TaskId) -> Bool {
  owner = view.tasks[task].owner
  @runners.get(task) == owner and not @moves.has(task) and balance.can_give(@loads[owner])
}

fn Plan.can_receive(self, balance: Balance, worker: WorkerId) -> Bool {
  @loads.get(worker) is some(load) and balance.can_take(load)
}

// The useful move with the least to replay. So state that's left on a disk is used first.
pub fn Plan.cheapest_move(self, view: View) -> Move? {
  balance = Balance.of(@loads.values())
  takers = @loads.keys().filter(worker => @can_receive(balance, worker))
  emptiest = try takers.min_by(worker => (@loads[worker], worker))

  // Any taker is as good as another for a task that it has no copy of.
  var options = List.filled_by(view.tasks.size, task => (task, emptiest))
  for worker in takers {
    for task, _ in view.positions[worker] { options.push((task, worker)) }
  }

  options.retain(((task, _)) => @can_leave(view, balance, task))
  (task, to) = try options.min_by(((task, to)) => (view.lag(task, to), @loads[to], task, to))
  Move { task, epoch: view.tasks[task].epoch, to }
}

pub fn Plan.add(edit self, move: Move) {
  @loads[@runners[move.task]] -= 1
  @loads[move.to] += 1
  @moves[move.task] = move
}
