// Tests of whole clusters. Those that use a Watcher also check its rules at every tick.
import random
import ./balance { Balance }
import ./events { Action }
import ./samples {
  Between, ample_lag, draining_scenario, each_scenario, failover, scenario_of, script_of,
  with_budgets, with_events,
}
import ./watcher { Watcher, positions_in }

fn settle(scenario: Scenario) -> Watcher {
  var watcher = Watcher.new(scenario)
  watcher.run(400)
  watcher.expect_settled()
  watcher
}

// Runs through the scenario's faults, and then for long enough on a perfect network to recover.
fn recover(scenario: Scenario) -> Watcher {
  var watcher = Watcher.new(scenario)
  watcher.run(300)
  watcher.cluster.network.set_faults(Faults {})
  watcher.run(1200)
  watcher
}

// ---- Moves toward even load

test "when nothing happens, nothing moves or stops" {
  watcher = settle(scenario_of(""))
  expect watcher.handovers.is_empty() and watcher.downtime == 0 and watcher.replayed == 0
}

test "a new worker gets its share, and each task stops for at most a round trip" {
  watcher = settle(Scenario { ..scenario_of("join@5"), seed: each(1..4) })
  expect watcher.handovers.map(moved => moved.to) == [2, 2]
  expect 2 <= watcher.downtime <= 2 * 6
}

test "with no budget, or no copy that can catch up, healthy tasks stay where they are" {
  var scenario = scenario_of(each("join@0", "drain:0@0"))
  if each(true, false) { scenario.policy.budget = 0 } else { scenario.policy.replay_rate = 1 }
  var watcher = Watcher.new(scenario)
  watcher.run(300)
  expect watcher.handovers.is_empty() and watcher.downtime == 0
}

// The lag that the log would find in each of this copy's requests that arrive in the next tick, if
// they were bids. `positions` has how far the copy had got at each earlier tick.
fn Cluster.arriving_lags(self, task: TaskId, id: WorkerId, positions: [Size]) -> List<Int> {
  var end = @partitions[task].changes.end(), lags = List<Int>()
  for message in @network.due.get(@now) else [] {
    if message is :request(request) and request.task == task {
      if request.worker == id { lags.push(end - positions[request.sent_at]) }
      if request.ask is :commit(changes) { end = max(end, changes.end()) }
    }
  }

  lags
}

test "a copy whose real lag keeps within the allowed lag soon gets its task" (
  seed: Int,
  report_every: Between<1, 12>,
) {
  set_time_limit(120s)

  // The restart shifts the owner's commits against the reports.
  var rng = random.new(seed)
  (task, taker) = each((0, 1), (1, 0))
  events = "crash:{task}@0 restart:{task}@0 drain:{task}@{rng.between(20, 40)}"

  // Replay may be too slow ever to gain on the log.
  var cluster = Cluster.new(Scenario {
    script: script_of(events),
    tasks: 2,
    history: rng.below(20),
    input_rate: 2,
    policy: Policy {
      max_lag: rng.below(each(12, 120)),
      replay_rate: each(2, 3, 40),
      report_every,
      max_delay: each(1, rng.between(2, 4)),
    },
    seed,
  })

  // That's time for a report, a round, an order and a bid, and for each to wait for its turn.
  patience = 3 * report_every + 4 * cluster.scenario.policy.round_trip()
  var positions = List<Size>(), within_since: Tick? = none
  while cluster.now < 300 and cluster.partitions[task].owner != taker {
    for lag in cluster.arriving_lags(task, taker, positions) {
      is_within = lag <= cluster.scenario.policy.max_lag
      within_since = if is_within { within_since else cluster.now } else { none }
    }

    expect cluster.now - (within_since else cluster.now) <= patience
    _ = cluster.step()
    positions.push(positions_in(cluster)[taker].get(task) else 0)
  }
}

fn Cluster.moves_from_even(self) -> Size {
  staying =
    List.filled_by(@machines.size, id => id).filter(id => @machines[id].standing is :staying)
  loads = staying.map(id => @task_counts()[id])
  Balance.of(loads, stranded: @partitions.size - loads.sum()).moves_needed
}

test "once the last change of workers is known, every move brings the load closer to even" (
  seed: Int,
  max_delay: Between<1, 6>,
  report_every: Between<1, 6>,
) {
  set_time_limit(120s)

  // Each change comes while the bids for the last may be on their way.
  var rng = random.new(seed), events = List<Event>(), at = 0, is_drained = false
  for _ in 0..rng.between(2, 5) {
    at += rng.below(2 * report_every + max_delay)
    action: Action = if is_drained { :undrain } else { :drain }
    is_join = rng.chance(0.5)
    events.push(Event { at, kind: if is_join { :join } else { :on(1, action) } })
    if not is_join { is_drained = not is_drained }
  }

  // No move needs warming, so many are on their way at once.
  var watcher = Watcher.new(Scenario {
    script: Script.new(2, 1000, events),
    tasks: rng.between(6, 24),
    history: 10,
    input_rate: 0,
    policy: Policy { report_every, max_delay }.without_warming(),
    seed,
  })

  // Here a bid can follow so closely on a move that the log has yet to hear of the resume.
  watcher.lets_drains_win_fresh_tasks = true

  // By then the coordinator has heard of the change, and of how the bids that it called off ended,
  // and those that it ordered meanwhile have arrived.
  watcher.run(at + 4 * report_every + 6 * max_delay)
  needed = watcher.cluster.moves_from_even()
  before = watcher.handovers.size
  watcher.run(150)
  expect watcher.handovers.size - before == needed
  watcher.expect_settled()
}

test "a task that was moved at once stays, unless its new owner loses what it has replayed" {
  at = each(none, some(each(8..=20)), some(150))
  wipe = at.map(tick => "wipe:2@{tick} restart:2@{tick + 1}") else ""
  var scenario = Scenario { ..scenario_of("join@0 {wipe}"), tasks: 3 }.without_warming()
  scenario.policy.max_delay = 1
  var watcher = Watcher.new(scenario)
  watcher.run((at else 100) + 25)
  routes = watcher.handovers.map(moved => (moved.from, moved.to))
  if at is none { expect routes == [(0, 2)] } else { expect routes[..2] == [(0, 2), (2, 0)] }
}

// ---- Crashes and recovery

test "a worker that restarts at once keeps its tasks, and replays only since its checkpoint" {
  watcher = settle(scenario_of("crash:0@29 restart:0@31"))
  expect watcher.handovers.is_empty()
  expect 0 < watcher.replayed <= 3 * (10 + 6)
}

test "a dead or cut-off worker's tasks are rebuilt elsewhere" {
  watcher = settle(scenario_of(each("crash:0@20", "wipe:0@20", "cut:0@20")))
  expect watcher.cluster.loads() == [none, 6]
}

test "a worker that comes back warms from its disk, if it still has one" {
  rebuilt = settle(scenario_of("crash:0@5")).replayed
  expect settle(scenario_of("crash:0@5 restart:0@220")).replayed - rebuilt < 3 * 400
  var wiped = Watcher.new(scenario_of("wipe:0@5 restart:0@220"))
  wiped.run(600)
  wiped.expect_settled()
  expect wiped.replayed - rebuilt > 3 * 2000
}

test "a worker that comes back mid-rebuild takes its tasks back, even with no budget" {
  var scenario = Scenario { ..scenario_of("crash:0@20 restart:0@70"), history: 5000 }
  scenario.policy.budget = 0
  watcher = settle(scenario)
  expect watcher.handovers.map(moved => moved.to) == [1, 1, 1, 0, 0, 0]
  expect watcher.replayed < 5000
}

test "a crashed worker's task goes to the disk that it was moved away from" {
  watcher = settle(scenario_of("join@0 crash:2@250"))
  [first, second, third, fourth] = watcher.handovers else panic("two moves and two failovers")
  for failover in [third, fourth] {
    expect [first, second].any(moved => moved.task == failover.task and moved.from == failover.to)
    expect failover.health == :silent and failover.lag < 250
  }
}

test "however crashes and reports fall, no worker gets two more rebuilds than another" (
  seed: Int,
  survivors: Between<2, 5>,
  share: Between<1, 4>,
  max_delay: Between<1, 6>,
  report_every: Between<1, 6>,
  second_crash: Between<0, 20>?,
) {
  set_time_limit(120s)
  crashes = [some(0), second_crash].filter_map(after => after)
  events: List<Event> =
    List.filled_by(crashes.size, id => { Event { at: 20 + crashes[id], kind: :on(id, :crash) } })

  // Nobody has a copy, and replay is too slow for any rebuild to get far.
  workers = crashes.size + survivors
  var watcher = Watcher.new(Scenario {
    script: Script.new(workers, 200, events),
    tasks: workers * share,
    history: 1000,
    input_rate: 0,
    policy: Policy { budget: 0, replay_rate: 1, report_every, max_delay },
    seed,
  })

  watcher.run(200)
  rebuilds = List.filled_by(survivors, n => {
    watcher.handovers.count(moved => moved.to == crashes.size + n)
  })

  expect rebuilds.sum() == crashes.size * share
  expect rebuilds.all(a => rebuilds.all(b => a - b <= 1))
}

// The tick from which every task is running again.
fn end_of_outage(scenario: Scenario) -> Tick {
  var watcher = Watcher.new(scenario)
  watcher.run(100)
  while not watcher.is_all_running() {
    expect watcher.now < 2000
    watcher.step()
  }

  watcher.now
}

// Time for reports, a round, an order, a bid and the first records.
fn Policy.handover_time(self) -> Size { 2 * @report_every + 3 * @round_trip() }

test "with no budget and any allowed lag, tasks that are down soon reach a good copy" (seed: Int) {
  set_time_limit(120s)
  var scenario = failover(seed, "restart:0@100")

  // There may also be many rebuilds that are each short.
  if each(false, true) {
    scenario.tasks = 40
    scenario.history = 25
    scenario.policy.replay_rate = 3
    scenario.script = script_of("crash:0@5 restart:0@100")
  }

  // Worker 0 has to replay no more than what came between its checkpoint at tick 0 and its crash.
  records = scenario.tasks / scenario.script.workers * scenario.script.events[0].at
  rules = scenario.policy
  expect end_of_outage(scenario) <= 100 + records / rules.replay_rate + 2 * rules.handover_time()
}

test "however old its copies are, a worker that returns doesn't make the outage longer" (
  seed: Int,
  input_rate: Between<1, 15>,
) {
  set_time_limit(120s)
  alone = Scenario { ..failover(seed, ""), input_rate }
  helped = Scenario { ..failover(seed, "restart:0@70"), input_rate }
  expect end_of_outage(helped) <= end_of_outage(alone) + alone.policy.handover_time()
}

// ---- Drains

test "a draining worker hands on its tasks, and each stops for at most a round trip" {
  watcher = settle(Scenario { ..scenario_of("drain:0@5"), seed: each(1..4) })
  expect watcher.cluster.loads() == [none, 6]
  expect watcher.handovers.map(moved => (moved.to, moved.health))
    == List.filled(3, (1, Health.running))
  expect 3 <= watcher.downtime <= 3 * 6
}

test "a drain outlasts other events, and only an undrain brings a worker back" {
  (events, is_back) = each(
    ("drain:0@5 crash:0@6 restart:0@7", false),
    ("drain:0@5 wipe:0@6 restart:0@250", false),
    ("cut:0@4 drain:0@5 heal:0@250", false),
    ("drain:0@5 crash:0@300 restart:0@301", false),
    ("drain:0@5 crash:0@300 undrain:0@301", false),
    ("drain:0@5 crash:0@300 undrain:0@301 restart:0@302", true),
    ("drain:0@5 undrain:0@300", true),
    ("drain:0@5 undrain:0@100", true),
  )

  var watcher = Watcher.new(scenario_of(events))
  watcher.run(600)
  watcher.expect_settled()
  expect watcher.cluster.loads() == if is_back { [some(3), some(3)] } else { [none, some(6)] }
}

test "a stopped or cut-off worker leaves once its tasks have failed over" {
  watcher = settle(scenario_of(each("drain:0@5 crash:0@6", "cut:0@4 drain:0@5")))
  expect watcher.cluster.machines[0].standing == :left
}

test "drains move the drained workers' tasks once each, and no others" (
  seed: Int,
  delay: Between<2, 8>,
  leaving: Between<1, 3>,
) {
  set_time_limit(120s)
  events: List<Event> = List.filled_by(leaving, id => Event { at: 30, kind: :on(id, :drain) })
  var scenario = Scenario {
    ..scenario_of(""),
    script: Script.new(5, 1000, events),
    tasks: 10,
    history: 100,
    seed,
  }

  scenario.faults.duplicates = 30
  scenario.policy = Policy { max_lag: ample_lag(1, delay), report_every: 2, max_delay: delay }
  if each(false, true) { scenario.policy = scenario.policy.without_warming() }
  watcher = settle(scenario)
  expect watcher.handovers.size == 2 * leaving
  expect watcher.handovers.all(moved => moved.from < leaving)
}

// ---- The budget

test "with no budget nothing warms, and every task still recovers" (
  seed: Int,
  max_lag: Between<0, 12>?,
) {
  set_time_limit(120s)
  var scenario = each_scenario(seed, calm_from: 300, ticks: 1500)
  scenario.policy.budget = 0
  scenario.policy.max_lag = max_lag else scenario.policy.max_lag
  var watcher = recover(scenario)
  watcher.expect_running()

  moves = watcher.handovers.size
  watcher.run(100)
  expect watcher.handovers.size == moves and watcher.warmed == 0
}

test "the rules hold however the budget changes, and the last one decides how it ends" (
  seed: Int,
  last: Between<0, 3>,
) {
  set_time_limit(120s)
  watcher = recover(with_budgets(each_scenario(seed, calm_from: 300, ticks: 1500), 300, last))
  if last > 0 { watcher.expect_settled() } else { watcher.expect_running() }
}

test "from its very tick, a lower budget stops all but the first choices, which keep their state" {
  at = each(30..35)
  limit = each(0..3)
  var scenario = scenario_of("join@0 join@0 join@0 budget:{limit}@{at} budget:3@100")
  scenario.policy.budget = 3
  scenario.tasks = 10
  scenario.history = 5000
  var watcher = Watcher.new(scenario)
  watcher.run(at)

  // Among equal moves, the lowest task is chosen first.
  chosen = watcher.cluster.warming_copies().sorted()
  before = positions_in(watcher.cluster)
  expect chosen.size == 3
  for _ in at..100 {
    watcher.step()
    expect watcher.cluster.warming_copies().sorted() == chosen[..limit]
  }

  for (task, id) in chosen[limit..] {
    expect positions_in(watcher.cluster)[id][task] == before[id][task] > 0
  }

  watcher.run(10)
  expect watcher.cluster.warming_copies().sorted() == chosen
}

test "a lower budget stops a copy that no order can reach" {
  var watcher = Watcher.new(scenario_of("join@0 cut:2@29 budget:0@30"))
  watcher.run(30)
  expect watcher.cluster.warming_copies().size == 1
  watcher.step()
  expect watcher.cluster.warming_copies().is_empty()
}

test "tasks that are down recover just as soon, whenever the budget goes to 0" {
  events = each("crash:0@20", "crash:0@20 restart:0@70", "wipe:0@20 restart:0@22")
  downtimes = ["", "budget:0@{each(0, 20, 45, 50, 75, 100)}"].map(change => {
    var watcher = Watcher.new(scenario_of("{events} {change}"))
    watcher.run(200)
    watcher.downtime
  })

  expect downtimes[1] <= downtimes[0]
}

// What happens in each of the first ticks, apart from the events themselves.
fn course_of(scenario: Scenario, ticks: Size) -> List<(Step, List<(TaskId, WorkerId)>)> {
  var cluster = Cluster.new(scenario)
  List.filled_by(ticks, _ => (Step { ..cluster.step(), events: [] }, cluster.warming_copies()))
}

test "a budget event changes nothing before its tick" (
  seed: Int,
  at: Between<0, 299>,
  limit: Between<0, 3>,
) {
  set_time_limit(120s)
  scenario = each_scenario(seed, calm_from: 300, ticks: 400)
  changed = with_events(scenario, [Event { at, kind: :budget(limit) }])
  expect course_of(changed, at) == course_of(scenario, at)
}

test "a budget event that's undone at its own tick changes nothing" (
  seed: Int,
  at: Between<0, 299>,
  limit: Between<0, 3>,
) {
  set_time_limit(120s)
  scenario = each_scenario(seed, calm_from: 300, ticks: 400)
  events = [Event { at, kind: :budget(limit) }, Event { at, kind: :budget(scenario.policy.budget) }]

  expect course_of(with_events(scenario, events), 400) == course_of(scenario, 400)
}

// ---- Random faults and bad networks

test "the rules hold through any faults, and the cluster settles once they stop" (seed: Int) {
  set_time_limit(120s)
  recover(each_scenario(seed, calm_from: 300, ticks: 1500)).expect_settled()
}

test "the rules hold when workers restart before their last messages arrive" (
  seed: Int,
  delay: Between<2, 8>,
  gap: Between<0, 3>,
) {
  set_time_limit(120s)
  restarts = List.filled_by(12, n => "crash:{n % 2}@{n * 29} restart:{n % 2}@{n * 29 + gap}")
  var scenario = Scenario { ..scenario_of("join@0 {restarts.join(" ")}"), history: 100, seed }
  scenario.faults.duplicates = 30
  scenario.policy.max_delay = delay
  scenario.policy.max_lag = ample_lag(scenario.input_rate, delay)
  scenario.policy.report_every = 1
  scenario.policy.checkpoint_every = 1
  var watcher = Watcher.new(scenario)
  watcher.run(600)
  watcher.expect_settled()
}

test "a tight lag may keep the load uneven, but stops no task" (
  seed: Int,
  max_lag: Between<0, 12>,
) {
  set_time_limit(120s)
  var scenario = each_scenario(seed, calm_from: 300, ticks: 1500)
  scenario.policy.max_lag = max_lag
  var watcher = recover(scenario)
  ample = ample_lag(scenario.input_rate, scenario.policy.max_delay)
  if max_lag >= ample { return watcher.expect_settled() }

  // A lucky bid can still win at any time, so wait for a lull that outlasts a change of copies.
  watcher.run_to_lull(200)
  watcher.expect_running()

  // If the load is uneven, it's only the lag that's in the way: a copy is right behind the log.
  expect watcher.is_even() or watcher.cluster.warming_copies().any(((task, id)) => {
    watcher.cluster.partitions[task].changes.end() - positions_in(watcher.cluster)[id][task]
      <= ample
  })
}

test "the load becomes even on a network that stays bad" (seed: Int, loss: Between<5, 30>) {
  set_time_limit(120s)
  var scenario = each_scenario(seed, calm_from: 300, ticks: 3000)
  scenario.faults.loss = loss
  var watcher = Watcher.new(scenario)
  watcher.run(301)

  // A run of losses can unsettle it again, so this asks for a spell of two timeouts.
  var calm = 0
  while calm < 2 * scenario.policy.timeout() {
    expect watcher.now < scenario.script.ticks
    watcher.step()
    calm = if watcher.is_even() and watcher.is_all_running() { calm + 1 } else { 0 }
  }
}

// A long search found this run. The rules allow what it does, and the stricter check doesn't.
test "a draining worker may win a task that has resumed, before the log has heard so" {
  var watcher = Watcher.new(draining_scenario(-5709591, calm_from: 300, ticks: 1500))
  watcher.lets_drains_win_fresh_tasks = true
  watcher.run(167)
  expect watcher.cluster.running_copy(1) is not none
  watcher.step()
  expect watcher.cluster.machines[4].standing == :draining
  expect watcher.handovers.last()
    == Handover { task: 1, from: 2, to: 4, lag: 0, health: :rebuilding(957) }

  watcher.run(1500 - watcher.now)
  watcher.expect_settled()
}
