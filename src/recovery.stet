// Chooses who should run each task now. A task stays with its owner unless it's down, and then it
// goes where it would resume soonest, even if that leaves the load uneven. None of this needs the
// budget.
import ./inputs { TaskId }
import ./policy { WorkerId }
import ./view { View }

// A task is left out if the view doesn't include its owner, and it has nowhere else to go. `slack`
// is the policy's `takeover_slack`.
pub fn choose_runners(view: View, slack: Size) -> Map<TaskId, WorkerId> {
  claim every task in 0..view.tasks.size { is_left_alone(view, result, task) }
  claim every _, runner in result { view.includes(runner) }

  // The rebuilds that are under way come first, so that the orphans can go around them.
  var backlogs = Backlogs.of(view, slack), runners = Map<TaskId, WorkerId>()
  for task, status in view.tasks {
    invariant every done, _ in runners { done < task and not view.is_orphan(done) }
    invariant every done in 0..task { is_left_alone(view, runners, done) }

    if view.is_orphan(task) { continue }
    runner = backlogs.place_rebuild(view, task) else status.owner
    if view.includes(runner) { runners[task] = runner }
  }

  backlogs.place_orphans(view, edit runners)
  runners
}

// A healthy task is given to nobody but its owner, and nor is one that's rebuilt after a planned
// move.
pub spec fn is_left_alone(view: View, runners: Map<TaskId, WorkerId>, task: TaskId) -> Bool {
  if view.tasks.get(task) is some(status)
      and (status.health is :running
        or (status.health is :rebuilding(_) and status.purpose is :planned_move)) {
    runners.get(task) == if view.includes(status.owner) { some(status.owner) } else { none }
  } else {
    true
  }
}

// For each worker, how many records it has to replay for all that it's rebuilding.
type Backlogs {
  records: Map<WorkerId, Size>,
  slack: Size,  // how many a worker can replay in the time that a takeover needs
  nearly_done: Set<TaskId> = Set(),  // These will have resumed by then.
  holders: Map<TaskId, List<WorkerId>> = Map(),  // for each rebuild, the workers with a copy
}

fn Backlogs.of(view: View, slack: Size) -> Backlogs {
  var rebuilds = List<(Size, TaskId, WorkerId)>()
  for task in 0..view.tasks.size {
    if view.rebuilder(task) is some(worker) {
      rebuilds.push((view.lag(task, worker), task, worker))
    }
  }

  // This is the order that workers replay in.
  rebuilds.sort()
  var backlogs = Backlogs { records: Map.of(view.positions.keys(), worker => (worker, 0)), slack }
  for (_, task, worker) in rebuilds {
    backlogs.add(view, task, worker)
    if backlogs.records[worker] <= slack { backlogs.nearly_done.add(task) }
    backlogs.holders[task] = []
  }

  for worker, held in view.positions {
    for task, _ in held {
      if edit backlogs.holders.get(task) is some(holders) { holders.push(worker) }
    }
  }

  backlogs
}

// What the worker would have to replay if it were given the task as well.
fn Backlogs.with_task(self, view: View, task: TaskId, worker: WorkerId) -> Size {
  @records[worker] + view.lag(task, worker)
}

fn Backlogs.add(edit self, view: View, task: TaskId, worker: WorkerId) {
  @records.get_or_insert(worker, 0) += view.lag(task, worker)
}

// Of the copies that are further on than the one on `from`, the one whose worker would have the
// least to replay, if that's less than `from` has now.
fn Backlogs.quicker_copy(self, view: View, task: TaskId, from: WorkerId) -> WorkerId? {
  lag = view.lag(task, from)
  ahead = @holders[task].filter(worker => view.lag(task, worker) < lag)
  best = try ahead.min_by(worker => {
    (@with_task(view, task, worker), view.is_drained(worker), worker)
  })

  if @with_task(view, task, best) < @records[from] { best } else { none }
}

// The same for a rebuild that's under way, which goes on while a takeover is arranged. Without
// allowing for that, two copies could keep overtaking each other.
fn Backlogs.takeover_copy(self, view: View, task: TaskId, from: WorkerId) -> WorkerId? {
  if @nearly_done.has(task) { return none }

  best = try @quicker_copy(view, task, from)
  if @slack + view.lag(task, best) < @records[from] { best } else { none }
}

// Chooses who should go on with a task's recovery, and counts it there. It's none if none is under
// way.
fn Backlogs.place_rebuild(edit self, view: View, task: TaskId) -> WorkerId? {
  // A rebuild moves only to a copy that's further on, whose worker then has less to replay than the
  // other had.
  claim if result is some(to) and view.rebuilder(task) is some(from) and to != from {
    view.lag(task, to) < view.lag(task, from) and @records[to] < (old @records)[from]
  }

  from = try view.rebuilder(task)
  better = match view.tasks[task].health {
    :silent => @quicker_copy(view, task, from)
    :rebuilding(_) if view.purpose(task) is :recovery => @takeover_copy(view, task, from)
    :rebuilding(_) | :running => return none
  }

  to = better else return from
  @records[from] -= view.lag(task, from)
  @add(view, task, to)
  to
}

// Gives each orphan to the worker that would have the least to replay, and counts it there.
fn Backlogs.place_orphans(edit self, view: View, edit runners: Map<TaskId, WorkerId>) {
  // So no task is placed twice.
  proved require every task, _ in runners { task < view.tasks.size and not view.is_orphan(task) }
  claim every task in 0..view.tasks.size {
    view.is_orphan(task) or runners.get(task) == (old runners).get(task)
  }

  orphans = view.orphans()
  if orphans.is_empty() { return }

  var loads = Map<WorkerId, Size>()
  for _, runner in runners { loads.get_or_insert(runner, 0) += 1 }

  workers = view.positions.keys()
  for task in orphans {
    heir = workers.min_by(worker => {
      (@with_task(view, task, worker), view.is_drained(worker), loads.get(worker) else 0, worker)
    }) else return

    runners[task] = heir
    loads.get_or_insert(heir, 0) += 1
    @add(view, task, heir)
  }
}
