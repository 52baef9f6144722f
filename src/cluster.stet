// The simulated cluster. Its nodes are the workers, the coordinator and the log server, and they
// learn about each other only through the network.
import ./budget { Budget, permits_are_limited }
import ./coordinator { Coordinator, LogReport }
import ./events { Event, Machine, Script }
import ./inputs { TaskId }
import ./network { Faults, Network }
import ./partition { Health, Partition, Reply, Request }
import ./policy { Policy, Standing, Tick, WorkerId }
import ./replica { Replica }
import ./timetable { Timetable }
import ./totals { Totals }
import ./worker { LagReport, Orders, Worker }

pub data Scenario {
  script: Script,
  tasks: Size,
  history: Size,     // inputs that each task has processed before tick 0
  input_rate: Size,  // inputs that arrive for each task in a tick
  policy: Policy,
  faults: Faults = Faults {},
  seed: Int = 1,
}

// The run to compare with, which has no budget for an event to change.
pub fn Scenario.without_warming(self) -> Scenario {
  Scenario { ..self, script: @script.without_budgets(), policy: @policy.without_warming() }
}

// The budget that the last such event up to this tick gave, or else the one at the start.
spec fn budget_at(first: Size, events: [Event], tick: Int) -> Size {
  last = events.last() else return first
  if last.kind is :budget(limit) and last.at <= tick { return limit }
  budget_at(first, events[..events.size - 1], tick)
}

spec fn Scenario.budget_at(self, tick: Int) -> Size {
  budget_at(@policy.budget, @script.events, tick)
}

fn Scenario.timetable(self) -> Timetable {
  claim every tick: Tick { result.limit_at(tick) == @budget_at(tick) }

  var timetable = Timetable.new(@policy.budget)
  for event in @script.events {
    if event.kind is :budget(limit) { timetable.set_from(event.at, limit) }
  }

  timetable
}

pub type Message =
  | request(Request)
  | reply(to: WorkerId, Reply)
  | lag_report(LagReport)
  | log_report(LogReport)
  | orders(to: WorkerId, Orders)

// The worker that sends or receives the message.
fn Message.worker(self) -> WorkerId? {
  match self {
    :request(request) => request.worker
    :lag_report(report) => report.worker
    :reply(to, _) | :orders(to, _) => to
    :log_report(_) => none
  }
}

spec fn Message.is_paid_by(self, budget: Budget) -> Bool {
  if self is :orders(_, orders) { orders.are_paid_by(budget) } else { true }
}

// It speaks of none but the first `arrived` inputs.
spec fn Message.is_within(self, arrived: Int) -> Bool {
  match self {
    :request(request) => request.is_within(arrived)
    :reply(_, reply) => reply.status.arrived <= arrived
    else => true
  }
}

// A change of owner, with the task's health just before it.
pub data Handover { task: TaskId, from: WorkerId, to: WorkerId, lag: Size, health: Health }

spec fn Handover.keeps_to(self, max_lag: Size) -> Bool {
  @health is not :running or @lag <= max_lag
}

spec fn Handover.respects_drains(self, machines: [Machine]) -> Bool {
  @health is not :running or machines.get(@to)?.standing == :staying
}

// What happened in one tick.
pub data Step {
  at: Tick,
  events: List<Event> = [],
  handovers: List<Handover> = [],
  leavers: List<WorkerId> = [],
  warmed: Size = 0,
  rebuilt: Size = 0,
}

pub type Cluster {
  pub readonly scenario: Scenario,
  pub readonly partitions: List<Partition>,
  pub readonly workers: List<Worker>,
  pub readonly machines: List<Machine>,
  pub readonly network: Network<Message>,
  coordinator: Coordinator,
  now: Tick = 0,
  events_done: Size = 0,
}
  claim every method { identical(@scenario, old @scenario) }
  claim every method except [step] { @arrived() == (old self).arrived() }
  claim every id, each in @workers { each.id == id }

  // A worker that has left owns no task.
  claim every each in @partitions { @standing(each.owner) is not :left }

  // Every permit, in a worker's hands or on its way, is from the coordinator's one budget.
  claim every tick: Tick {
    @coordinator.budget.timetable.limit_at(tick) == @scenario.budget_at(tick)
  }
  claim @coordinator.budget.now <= @now
  claim every each in @workers { each.is_paid_by(@coordinator.budget) }
  claim every _, messages in @network.due {
    every message in messages { message.is_paid_by(@coordinator.budget) }
  }

  // No worker and no message is ahead of the input.
  claim every each in @partitions { each.arrived == @arrived() }
  claim every each in @workers { each.is_within(@arrived()) }
  claim every _, messages in @network.due {
    every message in messages { message.is_within(@arrived()) }
  }

// A worker that has yet to join will start out staying.
spec fn Cluster.standing(self, id: WorkerId) -> Standing {
  @machines.get(id)?.standing else :staying
}

// Inputs arrive for all tasks at the same rate.
spec fn Cluster.arrived(self) -> Size { @partitions.first()?.arrived else 0 }

// The tasks start out running, and dealt evenly among the first workers.
pub fn Cluster.new(scenario: Scenario) -> Cluster {
  claim identical(result.scenario, scenario)
  claim every each in result.partitions { each.arrived == scenario.history }

  count = scenario.script.workers
  partitions =
    List.filled_by(scenario.tasks, task => { Partition.new(task, task % count, scenario.history) })

  var replicas = List.filled(count, List<Replica>())
  for task, each in partitions {
    invariant every id, held in replicas {
      every one in held { one.worker == id and one.order.permit is none }
    }

    invariant every held in replicas {
      every one in held { task > 0 and one.is_within(scenario.history) }
    }

    var totals = Totals.new(task)
    totals.replay(each.changes, scenario.history)
    replicas[each.owner].push(Replica.of_owner(totals, each.status(scenario.policy, 0)))
  }

  Cluster {
    scenario,
    partitions,
    workers: List.filled_by(count, id => Worker.new(id, replicas[id])),
    machines: List.filled(count, Machine {}),
    coordinator: Coordinator.new(scenario.timetable()),
    network: Network<Message>.new(scenario.seed, scenario.policy.max_delay, scenario.faults),
  }
}

// Runs one tick.
pub fn Cluster.step(edit self) -> Step {
  claim @partitions.is_empty() or @arrived() == (old self).arrived() + @scenario.input_rate

  // A healthy task moves only within the scenario's allowed lag, and no move goes unlisted.
  claim every moved in result.handovers { moved.keeps_to(@scenario.policy.max_lag) }
  claim every task, each in @partitions {
    each.owner == (old @partitions).get(task)?.owner
      or result.handovers.any(moved => moved.task == task)
  }

  // A healthy task moves only to a staying worker.
  claim every moved in result.handovers { moved.respects_drains(@machines) }

  // A draining worker leaves as soon as it owns no task.
  claim every id: WorkerId { not @is_done(id) }

  // The whole cluster never has more warm-up copies than that tick's budget.
  claim if @warming_copies() returns copies { copies.size <= @scenario.budget_at(old @now) }

  // Copies check their permits against the same tick that they are counted at.
  claim before Replica.replay(_, _, tick) { tick == old @now }
  claim @now == old @now + 1

  var step = Step { at: @now }
  while @scenario.script.events.get(@events_done) is some(event) and event.at == @now {
    step.events.push(event)
    @events_done += 1
  }

  for event in step.events { @apply(event) }
  for edit each in @partitions { each.add_inputs(@scenario.input_rate) }

  for message in @network.deliver(@now) {
    if @is_connected(message) { @deliver(message, edit step) }
  }

  for id in 0..@workers.size {
    if @machines[id].is_running() { @run_worker(id, edit step) }
  }

  if @now % @scenario.policy.report_every == 0 { @run_round() }
  step.leavers = @see_off()
  @now += 1
  prove @coordinator.budget.now < @now
  step
}

fn Cluster.apply(edit self, event: Event) {
  match event.kind {
    :join => {
      @workers.push(Worker.new(@workers.size, []))
      @machines.push(Machine {})
    }
    :on(id, action) => {
      @machines[id] = @machines[id].after(action) else panic("a Script's events make sense")
      match action {
        :crash => @workers[id].crash()
        :wipe => @workers[id].lose_disk()
        :restart | :cut | :heal | :drain | :undrain => {}
      }
    }
    :budget(_) => {}  // The coordinator has it in its timetable.
  }
}

fn Cluster.is_connected(self, message: Message) -> Bool {
  id = message.worker() else return true
  @machines[id].is_connected
}

fn Cluster.send(edit self, take message: Message) {
  proved require message.is_paid_by(@coordinator.budget) and message.is_within(@arrived())

  if @is_connected(message) { @network.send(message, @now) }
}

// What a worker sent before it crashed still arrives.
fn Cluster.deliver(edit self, message: Message, edit step: Step) {
  proved require message.is_paid_by(@coordinator.budget) and message.is_within(@arrived())
  claim @coordinator.budget.continues(old @coordinator.budget)

  match message {
    :request(request) => @serve(request, edit step)
    :reply(to, reply) => if @machines[to].is_running() { @workers[to].receive(reply) }
    :orders(to, orders) => if @machines[to].is_running() { @workers[to].obey(orders) }
    :lag_report(report) => @coordinator.read_lag_report(report)
    :log_report(report) => @coordinator.read_log_report(report)
  }
}

fn Cluster.serve(edit self, request: Request, edit step: Step) {
  proved require request.is_within(@arrived())

  // A move is listed with the real lag, and the health that the log saw just before it.
  claim if (old @partitions).get(request.task) is some(was)
      and @partitions.get(request.task)?.owner != was.owner {
    step.handovers.last() is some(moved)
      and step.handovers == (old step.handovers) + [moved]
      and moved.task == request.task
      and moved.to == @partitions.get(request.task)?.owner
      and moved.respects_drains(@machines)
      and moved.health == was.status(@scenario.policy, @now).health
      and request.ask is :fetch(_, _, some(bid))
      and moved.lag == was.changes.end() - bid.position
      and moved.keeps_to(@scenario.policy.max_lag)
  } else {
    step.handovers == old step.handovers
  }

  before = @partitions[request.task].status(@scenario.policy, @now)
  sender = @machines[request.worker].standing
  reply = @partitions[request.task].handle(request, sender, @scenario.policy, @now)
  if reply.status.owner != before.owner {
    :fetch(_, _, some(bid)) = request.ask else panic("only a bid moves a task")
    step.handovers.push(Handover {
      task: request.task,
      from: before.owner,
      to: request.worker,
      lag: before.end - bid.position,
      health: before.health,
    })
  }

  @send(:reply(request.worker, reply))
}

fn Cluster.run_worker(edit self, id: WorkerId, edit step: Step) {
  work = @workers[id].step(@scenario.policy, @now)
  step.warmed += work.warmed
  step.rebuilt += work.rebuilt
  for request in work.requests { @send(:request(request)) }
  if work.report is some(report) { @send(:lag_report(report)) }
}

fn Cluster.run_round(edit self) {
  tasks = @partitions.map(each => each.status(@scenario.policy, @now))
  @send(:log_report(LogReport { sent_at: @now, tasks }))
  for id, orders in @coordinator.round(@drained(), @scenario.policy, @now) {
    @send(:orders(id, orders))
  }
}

// Stops the workers that have finished draining, and returns them.
fn Cluster.see_off(edit self) -> List<WorkerId> {
  claim @machines.size == (old @machines).size
  claim every id: WorkerId { result.has(id) == (old self).is_done(id) }
  claim every id: WorkerId {
    @standing(id) == if result.has(id) { :left } else { (old self).standing(id) }
  }

  leavers = @leavers()
  for at, id in leavers {
    invariant every other: WorkerId {
      @standing(other) == if leavers[..at].has(other) { :left } else { (old self).standing(other) }
    }

    @workers[id].shut_down()
    @machines[id].standing = :left
  }

  leavers
}

// The worker is draining, and owns no task.
spec fn Cluster.is_done(self, id: WorkerId) -> Bool {
  @standing(id) is :draining and every each in @partitions { each.owner != id }
}

fn Cluster.leavers(self) -> List<WorkerId> {
  claim every id: WorkerId { result.has(id) == @is_done(id) }

  if not @machines.any(machine => machine.standing is :draining) { return [] }

  counts = @task_counts()
  ids: List<WorkerId> = List.filled_by(@machines.size, id => id)
  ids.filter(id => @machines[id].standing is :draining and counts[id] == 0)
}

// The workers that aren't staying.
pub fn Cluster.drained(self) -> Map<WorkerId, Standing> {
  var drained = Map<WorkerId, Standing>()
  for id, machine in @machines {
    if machine.standing is not :staying { drained[id] = machine.standing }
  }

  drained
}

// The copy that's processing the task's input, or none while the task is down.
pub fn Cluster.running_copy(self, task: TaskId) -> read Replica? {
  owner = @partitions[task].owner
  held = try @workers[owner].replicas.get(task)
  if @machines[owner].is_working() and held.role(@now - 1) is :running { held } else { none }
}

// The copies that their workers were warming in the last tick, whatever the coordinator believes.
pub fn Cluster.warming_copies(self) -> List<(TaskId, WorkerId)> {
  require @now > 0
  claim if @coordinator.budget.now < @now { result.size <= @scenario.budget_at(@now - 1) }

  // It misses none.
  claim every id, each in @workers {
    every task, held in each.replicas {
      if held.role(@now - 1) is :warming { result.has((task, id)) }
    }
  }

  var found = List<(TaskId, WorkerId)>()
  for id, each in @workers {
    for task, held in each.replicas {
      invariant every one in found { one.1 < id or (one.1 == id and not _rest.has(one.0)) }

      // Each holds a permit, which is what limits their number below.
      invariant every one in found { @coordinator.budget.allows(one.0, one.1, @now - 1) }

      if held.role(@now - 1) is :warming { found.push((task, id)) }
    }
  }

  prove if @coordinator.budget.now < @now { found.size <= @scenario.budget_at(@now - 1) } by {
    permits_are_limited(@coordinator.budget, found, @now - 1)
  }

  found
}

// How many tasks each worker owns, or none for a worker that is down, is cut off or has left.
pub fn Cluster.loads(self) -> List<Size?> {
  counts = @task_counts()
  List.filled_by(counts.size, id => if @machines[id].is_working() { counts[id] } else { none })
}

fn Cluster.task_counts(self) -> List<Size> {
  claim every id, count in result { count == @partitions.count(each => each.owner == id) }

  var counts: List<Size> = List.filled(@workers.size, 0)
  for each in @partitions { counts[each.owner] += 1 }
  counts
}
