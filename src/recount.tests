// A second count of what the command prints, written from NOTES.md.
//
// It uses none of the observer's or the balance's code, and ignores what a step says that it did.
// It works out owners and health from the requests on the wire, and replay from how far each copy
// has got. It does believe each copy about its own role.
import ./cluster { Cluster, Scenario }
import ./events { Event }
import ./inputs { TaskId }
import ./partition { Request }
import ./policy { Tick, WorkerId }
import ./replica { Role }

data Task {
  owner: WorkerId,
  end: Size,
  epoch: Size = 0,
  heard_at: Tick = 0,
  reach: Size? = none,  // This is none unless the owner's newest request was a fetch.
  down_for: Size = 0,
}

data Seen { position: Size, role: Role }

pub type Recount {
  cluster: Cluster,
  tasks: List<Task>,
  worker_count: Size,
  stopped: Set<WorkerId> = Set(),
  cut_off: Set<WorkerId> = Set(),
  draining_since: Map<WorkerId, Tick> = Map(),
  gone: Set<WorkerId> = Set(),
  drain_times: List<Size> = [],
  healthy_lags: List<Size> = [],
  takeovers: Size = 0,
  outages: List<Size> = [],  // These have ended.
  warmed: Size = 0,
  rebuilt: Size = 0,
  most_warming: Size = 0,
  even_from: Tick = 0,
  pub readonly story: List<Text> = [],     // just the moves, the leavers and the resumes
  pub readonly progress: List<Text> = [],  // a row for every tick, without its bar
}

pub fn Recount.of(scenario: Scenario) -> Recount {
  workers = scenario.script.workers
  var recount = Recount {
    cluster: Cluster.new(scenario),
    tasks: List.filled_by(scenario.tasks, id => Task {
      owner: id % workers,
      end: scenario.history,
    }),
    worker_count: workers,
  }

  for now in 0..scenario.script.ticks { recount.tick(now) }
  recount
}

fn Recount.tick(edit self, now: Tick) {
  for event in @cluster.scenario.script.events.filter(each => each.at == now) { @note(event) }
  for message in copy @cluster.network.due.get(now) else [] {
    if message is :request(request) and not @cut_off.has(request.worker) { @overhear(request, now) }
  }

  last_roles = @see_off(now)
  before = @copies(max(now - 1, 0))
  _ = @cluster.step()
  after = @copies(now)
  for key, seen in after {
    // A running copy gets on by processing input, and any other by replaying.
    was = before.get(key) else continue
    if was.role is :running { continue }
    gain = max(seen.position - was.position, 0)
    role = last_roles.get(key) else seen.role
    if role is :warming { @warmed += gain } else { @rebuilt += gain }
  }

  for id in 0..@tasks.size { @time_outage(id, after, now) }

  warming = after.count((_, seen) => seen.role is :warming)
  @most_warming = max(@most_warming, warming)
  moves = @moves_from_even()
  if moves > 0 { @even_from = now + 1 }

  loads = List.filled_by(@worker_count, id => @shown_load(id))
  down = @tasks.count(task => task.down_for > 0)
  replayed = (@warmed + @rebuilt).with_commas()
  distance = if moves == 0 { "even" } else { "{moves}" }
  @progress.push("{now} {loads.join(" ")} {warming} {down} {replayed} {distance}")
}

fn Recount.note(edit self, event: Event) {
  match event.kind {
    :join => @worker_count += 1
    :on(id, :crash | :wipe) => _ = @stopped.add(id)
    :on(id, :restart) => _ = @stopped.swap_remove(id)
    :on(id, :cut) => _ = @cut_off.add(id)
    :on(id, :heal) => _ = @cut_off.swap_remove(id)
    :on(id, :drain) => @draining_since[id] = event.at
    :on(id, :undrain) => {
      _ = @draining_since.swap_remove(id)
      _ = @gone.swap_remove(id)
    }
    :budget(_) => {}
  }
}

// Notes who leaves at the end of this tick. Their copies then forget the roles that they replayed
// in, so this returns those, by giving a twin of each leaver its last messages.
fn Recount.see_off(edit self, now: Tick) -> Map<(TaskId, WorkerId), Role> {
  var roles = Map<(TaskId, WorkerId), Role>()
  for id in 0..@worker_count {
    if @load(id) > 0 { continue }
    since = @draining_since.swap_remove(id) else continue
    @gone.add(id)
    @drain_times.push(now - since)
    @story.push("{now} worker {id} leaves, {(now - since).with_noun("tick")} after its drain began")

    var twin = copy @cluster.workers.get(id) else continue
    for message in @cluster.network.due.get(now) else [] {
      if @cut_off.has(id) { break }
      if message is :reply(to, reply) and to == id { twin.receive(reply) }
      if message is :orders(to, orders) and to == id { twin.obey(orders) }
    }

    for task, held in twin.replicas { roles[(task, id)] = held.role(now) }
  }

  roles
}

fn Recount.shown_load(self, id: WorkerId) -> Text {
  if not @works(id) { return "-" }
  if @draining_since.has(id) { "({@load(id)})" } else { "{@load(id)}" }
}

fn Recount.works(self, id: WorkerId) -> Bool {
  not @stopped.has(id) and not @cut_off.has(id) and not @gone.has(id)
}

fn Recount.load(self, id: WorkerId) -> Size { @tasks.count(task => task.owner == id) }

fn Recount.is_silent(self, id: TaskId, now: Tick) -> Bool {
  rules = @cluster.scenario.policy
  now - @tasks[id].heard_at > max(4 * rules.report_every, 8 * rules.max_delay)
}

fn Recount.copies(self, now: Tick) -> Map<(TaskId, WorkerId), Seen> {
  var copies = Map<(TaskId, WorkerId), Seen>()
  for id, worker in @cluster.workers {
    for task, held in worker.replicas {
      copies[(task, id)] = Seen { position: held.totals.position, role: held.role(now) }
    }
  }

  copies
}

// Follows a request that reaches the log.
fn Recount.overhear(edit self, request: Request, now: Tick) {
  is_silent = @is_silent(request.task, now)
  edit task = @tasks[request.task]
  if request.worker != task.owner {
    :fetch(_, _, some(bid)) = request.ask else return
    lag = task.end - bid.position
    is_ahead = task.reach is some(reach) and bid.position > reach
    may_move = is_silent or is_ahead or lag <= @cluster.scenario.policy.max_lag
    if bid.epoch != task.epoch or not may_move or @gone.has(request.worker) { return }

    is_healthy = not is_silent and task.reach is none
    if is_healthy and @draining_since.has(request.worker) { return }
    if is_healthy { @healthy_lags.push(lag) } else { @takeovers += 1 }
    verb = if is_healthy {
      "moves"
    } else if is_silent {
      "fails over"
    } else {
      "is taken over mid-rebuild"
    }

    route = "from worker {task.owner} to {request.worker}"
    @story.push("{now} task {request.task} {verb} {route}, {lag.with_commas()} behind")
    task = Task { ..task, owner: request.worker, epoch: task.epoch + 1, heard_at: 0 }
  }

  if request.sent_at >= task.heard_at {
    if request.ask is :commit(changes) and changes.start == task.end { task.end = changes.end() }
    task.heard_at = request.sent_at
    task.reach = if request.ask is :fetch(start, count, _) { start + count } else { none }
  }
}

// A task is down while its owner is stopped, cut off, silent or still replaying.
fn Recount.time_outage(edit self, id: TaskId, copies: Map<(TaskId, WorkerId), Seen>, now: Tick) {
  is_heard = @works(@tasks[id].owner) and not @is_silent(id, now)
  edit task = @tasks[id]
  if not is_heard or copies.get((id, task.owner))?.role != :running {
    task.down_for += 1
  } else if task.down_for > 0 {
    outage = task.down_for.with_noun("tick")
    @story.push("{now} task {id} resumes on worker {task.owner}, after {outage} down")
    @outages.push(replace(edit task.down_for, 0))
  }
}

// Gives the emptiest worker a task that has no working, staying owner, or else one from the
// fullest.
fn Recount.moves_from_even(self) -> Size {
  var loads = List<Size>(), moves = 0
  for id in 0..@worker_count {
    if @works(id) and not @draining_since.has(id) { loads.push(@load(id)) }
  }

  if loads.is_empty() { return @tasks.size }
  loop {
    loads.sort()
    if loads.sum() == @tasks.size {
      if loads[loads.size - 1] - loads[0] <= 1 { return moves }
      loads[loads.size - 1] -= 1
    }

    loads[0] += 1
    moves += 1
  }
}

// The summary's labels and numbers.
pub fn Recount.summary(self) -> List<(Text, Size?)> {
  scenario = @cluster.scenario
  ticks = scenario.script.ticks
  outages = @outages + @tasks.map(task => task.down_for)
  processed = @tasks.sum(task => task.end - scenario.history)
  running = @copies(ticks - 1).count((key, seen) => {
    seen.role is :running and @tasks[key.0].owner == key.1 and @works(key.1)
  })

  var rows: List<(Text, Size?)> = [
    ("downtime, in ticks summed over tasks", outages.sum()),
    ("longest outage, in ticks", outages.max()),
    ("records replayed in the background", @warmed),
    ("records replayed while down", @rebuilt),
    ("moves of healthy tasks", @healthy_lags.size),
    ("largest lag at such a move", @healthy_lags.max()),
    ("takeovers of tasks that were down", @takeovers),
    ("most warm-up copies at once", @most_warming),
    ("load even from tick", if @even_from < ticks { @even_from } else { none }),
    ("inputs processed", processed),
    ("inputs still waiting", scenario.tasks * scenario.input_rate * ticks - processed),
    ("totals checked and found right", @outages.size + running),
  ]

  if scenario.script.events.any(event => event.kind is :on(_, :drain)) {
    rows.push(("drains finished", @drain_times.size))
    rows.push(("longest finished drain, in ticks", @drain_times.max()))
    rows.push(("workers still draining", @draining_since.size))
  }

  rows
}
