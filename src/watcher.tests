// Watches a whole cluster from outside, and checks it at every tick. The rules are numbered as in
// NOTES.md.
import ./cluster { Cluster, Handover, Scenario, Step }
import ./inputs { TaskId, input_at, key_count }
import ./policy { Tick, WorkerId }

pub type Watcher {
  pub cluster: Cluster,
  pub lets_drains_win_fresh_tasks: Bool = false,  // This loosens the check of rule 9.
  pub readonly now: Tick = 0,                     // the tick to run next
  pub readonly handovers: List<Handover> = [],
  pub readonly downtime: Size = 0,
  pub readonly replayed: Size = 0,
  pub readonly warmed: Size = 0,
  budget: Size,
  sums: List<List<[Int; key_count]>>,  // For each task, the totals after each number of inputs.
  moved_at_end: List<Size>,            // For each task, the size of its log when it last moved.
  down_at: Map<TaskId, Tick> = Map(),  // when each task was last down
  drained: Set<WorkerId> = Set(),
  gone: Set<WorkerId> = Set(),  // the drained workers that have left
}

pub fn Watcher.new(scenario: Scenario) -> Watcher {
  Watcher {
    cluster: Cluster.new(scenario),
    budget: scenario.policy.budget,
    sums: List.filled(scenario.tasks, [[0; key_count]]),
    moved_at_end: List.filled(scenario.tasks, 0),
  }
}

// How things stood at the start of a tick.
data Before { positions: List<Map<TaskId, Size>>, was_running: List<Bool>, was_ready: List<Bool> }

pub fn Watcher.step(edit self) {
  tasks = @cluster.scenario.tasks
  before = Before {
    positions: positions_in(@cluster),
    was_running: List.filled_by(tasks, task => @now == 0 or @is_running(task)),
    was_ready: List.filled_by(tasks, task => @is_ready(task)),
  }

  step = @cluster.step()
  @note_step(step)

  for moved in step.handovers {
    @expect_within_allowed_lag(moved, before)
    @expect_no_healthy_task_for_a_drain(moved, before, step.at)
  }

  @expect_full_replay_before_resuming(before)
  @expect_within_budget(step)
  @expect_exact_totals()
  @expect_only_arrived_inputs()
  @expect_leavers_to_stay_away(step, before)
  @expect_idle_drains_to_end(step)

  // The checks above look back at these, so they're brought up to date last.
  @gone.extend(step.leavers)
  @note_downtime(step.at)
}

pub fn Watcher.run(edit self, ticks: Size) {
  for _ in 0..ticks { @step() }
}

// Runs until no task has moved for this many ticks.
pub fn Watcher.run_to_lull(edit self, ticks: Size) {
  // Even load never needs more moves than there are tasks.
  for _ in 0..=@cluster.scenario.tasks {
    moves = @handovers.size
    @run(ticks)
    if @handovers.size == moves { return }
  }

  panic("tasks keep moving")
}

fn Watcher.note_step(edit self, step: Step) {
  @now += 1
  @handovers.extend(step.handovers)
  @replayed += step.warmed + step.rebuilt
  @warmed += step.warmed
  for moved in step.handovers { @moved_at_end[moved.task] = @log_end(moved.task) }
  for event in step.events {
    if event.kind is :budget(limit) { @budget = limit }
    if event.kind is :on(id, :drain) { @drained.add(id) }
    if event.kind is :on(id, :undrain) {
      _ = @drained.swap_remove(id)
      _ = @gone.swap_remove(id)
    }
  }
}

fn Watcher.note_downtime(edit self, at: Tick) {
  for task in 0..@cluster.scenario.tasks {
    if @is_running(task) { continue }
    @downtime += 1
    @down_at[task] = at
  }
}

// ---- The rules, at every tick

// Rule 1. A copy that crashes while its bid is on the way may still win.
fn Watcher.expect_within_allowed_lag(self, moved: Handover, before: Before) {
  if not @was_healthy(moved, before) or @has_just_crashed(moved.to) { return }

  position = before.positions[moved.to].get(moved.task) else 0
  expect @log_end(moved.task) - position <= @cluster.scenario.policy.max_lag
}

// Rule 2. A task that resumes, after a move or a crash, has replayed all that the log holds right
// now. One that's running has replayed all that the log held when it moved.
fn Watcher.expect_full_replay_before_resuming(self, before: Before) {
  for task, each in @cluster.partitions {
    if @is_ready(task) and not before.was_ready[task] {
      expect @cluster.workers[each.owner].replicas[task].totals.position == @log_end(task)
    }

    if @cluster.running_copy(task) is some(held) {
      expect held.totals.position >= @moved_at_end[task]
    }
  }
}

// Rule 3.
fn Watcher.expect_within_budget(self, step: Step) {
  expect @cluster.warming_copies().size <= @budget
  if @budget == 0 { expect step.warmed == 0 }
}

// Rule 4.
fn Watcher.expect_exact_totals(edit self) {
  for task in 0..@cluster.scenario.tasks {
    totals = @cluster.running_copy(task)?.totals else continue
    expect totals.by_key == @plain_totals(task, totals.position)
  }
}

// Rule 7.
fn Watcher.expect_only_arrived_inputs(self) {
  arrived = @cluster.scenario.history + @cluster.scenario.input_rate * @now
  expect @cluster.partitions.all(each => each.changes.end() <= arrived)
}

// Rule 8. A worker that has left also replays nothing, and a crash costs it nothing.
fn Watcher.expect_leavers_to_stay_away(self, step: Step, before: Before) {
  after = positions_in(@cluster)
  for id in @gone {
    expect @owns_nothing(id) and step.handovers.all(moved => moved.to != id)
    is_wiped = step.events.any(event => event.kind == :on(id, :wipe))
    expect after[id] == if is_wiped { Map() } else { before.positions[id] }
  }
}

// A draining worker leaves as soon as it owns no task, and no other does.
fn Watcher.expect_idle_drains_to_end(self, step: Step) {
  idle = @drained.filter(id => @owns_nothing(id))
  expect step.leavers == idle.difference(@gone).keys().sorted()
}

// Rule 9. Unless it's loosened, this asks more than the rule does, since it takes a task that has
// only just resumed for healthy. A long search can find a run where that matters.
fn Watcher.expect_no_healthy_task_for_a_drain(self, moved: Handover, before: Before, at: Tick) {
  if @lets_drains_win_fresh_tasks and @is_fresh(moved, at) { return }
  expect not (@was_healthy(moved, before) and @drained.has(moved.to))
}

// ---- Rule 6, once the faults have stopped

pub fn Watcher.expect_settled(self) {
  expect @is_even()
  expect @cluster.warming_copies().is_empty()
  @expect_running()
}

// Every task runs, and no input has waited more than two round trips to be committed.
pub fn Watcher.expect_running(self) {
  scenario = @cluster.scenario
  for task, each in @cluster.partitions {
    expect @is_running(task)
    waiting = each.arrived - each.changes.end()
    expect waiting <= 2 * scenario.policy.round_trip() * scenario.input_rate
  }
}

// An unfinished drain counts as uneven.
pub fn Watcher.is_even(self) -> Bool {
  if @cluster.machines.any(machine => machine.standing is :draining) { return false }
  loads = @cluster.loads().filter_map(load => load)
  loads.all(a => loads.all(b => a - b <= 1))
}

pub fn Watcher.is_all_running(self) -> Bool {
  @cluster.partitions.all(each => @is_running(each.changes.task))
}

// ---- What the checks look at

// For each worker, how far each of its copies has got.
pub fn positions_in(cluster: Cluster) -> List<Map<TaskId, Size>> {
  cluster.workers.map(each => {
    Map.of_pairs(each.replicas.map((task, held) => (task, held.totals.position)))
  })
}

fn Watcher.log_end(self, task: TaskId) -> Size { @cluster.partitions[task].changes.end() }

fn Watcher.owns_nothing(self, id: WorkerId) -> Bool {
  @cluster.partitions.all(each => each.owner != id)
}

fn Watcher.is_running(self, task: TaskId) -> Bool { @cluster.running_copy(task) is not none }

// Whether the task's owner was ready to process input in the last tick, even if it was cut off.
fn Watcher.is_ready(self, task: TaskId) -> Bool {
  owner = @cluster.partitions[task].owner
  @cluster.workers[owner].replicas.get(task)?.role(max(@now - 1, 0)) == :running
}

// Unless messages are lost, a task that was really running always counts as healthy. One that has
// just come back on the network may not have been heard yet.
fn Watcher.was_healthy(self, moved: Handover, before: Before) -> Bool {
  scenario = @cluster.scenario
  is_reliable = scenario.faults.loss == 0
    and not scenario.script.events.any(event => event.kind is :on(_, :heal))
  moved.health is :running or (is_reliable and before.was_running[moved.task])
}

// A task that has just resumed isn't healthy until its first commit reaches the log. That may have
// to wait for a reply.
fn Watcher.is_fresh(self, moved: Handover, at: Tick) -> Bool {
  rules = @cluster.scenario.policy
  moved.health is :rebuilding(_)
    and @down_at.get(moved.task) is some(tick)
    and at - tick <= rules.round_trip() + rules.max_delay
}

// Whether the worker crashed too recently for all that it had sent to have arrived.
fn Watcher.has_just_crashed(self, id: WorkerId) -> Bool {
  @cluster.scenario.script.events.any(event => {
    event.kind is :on(worker, :crash | :wipe)
      and worker == id
      and 0 < @now - event.at <= @cluster.scenario.policy.max_delay
  })
}

fn Watcher.plain_totals(edit self, task: TaskId, count: Size) -> [Int; key_count] {
  edit sums = @sums[task]
  while sums.size <= count {
    input = input_at(task, sums.size - 1)
    var next = sums[sums.size - 1]
    next[input.key] += input.amount
    sums.push(next)
  }

  sums[count]
}
