// Scenarios, fixed and random, for the tests of whole clusters and of the command.
import random
import ./cluster { Scenario }
import ./events { Action, Event, Machine, Script }
import ./network { Faults }
import ./policy { Count, Policy, Tick }

// The range that a test's parameter is drawn from, with both its ends.
pub type Between<low, high> = Int where low <= it <= high

// The events are written as on the command line.
pub fn script_of(words: Str, workers: Size = 2) -> Script {
  events = words.words().map(word => Event.read(word) else panic("not an event"))
  Script.new(workers, 1000, events) catch e { panic("{e.event} can't happen") }
}

// Two workers with three tasks each, and a budget of one.
pub fn scenario_of(words: Str) -> Scenario {
  Scenario {
    script: script_of(words),
    tasks: 6,
    history: 2000,
    input_rate: 1,
    policy: Policy { max_lag: 20, budget: 1, replay_rate: 40, checkpoint_every: 10 },
  }
}

// Worker 0 crashes at tick 20, and its tasks have failed over by tick 70. Nothing may warm.
pub fn failover(seed: Int, events: Str) -> Scenario {
  var rng = random.new(seed)
  workers = rng.between(2, 6)
  Scenario {
    script: script_of("crash:0@20 {events}", workers),
    tasks: workers * rng.between(1, 5),
    history: rng.between(100, 600),
    input_rate: 1,
    policy: Policy {
      max_lag: [0, 50, 1_000_000][rng.below(3)],
      budget: 0,
      replay_rate: 5,
      report_every: rng.between(1, 5),
      checkpoint_every: 1000,
      max_delay: rng.between(1, 3),
    },
    seed,
  }
}

// Random events up to `ticks`, which leave at least worker 0 working.
fn random_events(edit rng: random.Rng, workers: Size, ticks: Tick) -> List<Event> {
  var machines = List.filled(workers, Machine {}), events = List<Event>(), at = 0
  actions: List<Action> = if rng.chance(0.5) {
    [:crash, :wipe, :restart, :cut, :heal]
  } else {
    [:crash, :wipe, :restart, :restart]
  }

  while at < ticks {
    id = rng.below(machines.size)
    action = actions[rng.below(actions.size)]
    if machines.size < 5 and rng.chance(0.2) {
      machines.push(Machine {})
      events.push(Event { at, kind: :join })
    } else if machines[id].after(action) is some(after) {
      machines[id] = after
      events.push(Event { at, kind: :on(id, action) })
    }

    at += rng.below(if rng.chance(0.5) { 4 } else { 40 })
  }

  if not machines[0].is_up { events.push(Event { at: ticks, kind: :on(0, :restart) }) }
  if not machines[0].is_connected { events.push(Event { at: ticks, kind: :on(0, :heal) }) }
  events
}

// An allowed lag that a copy which keeps up with the log is sure to get within.
pub fn ample_lag(input_rate: Size, max_delay: Size) -> Size { input_rate * 4 * max_delay }

// A run of `ticks` ticks, whose events stop at `calm_from`. It has a budget, and an ample lag.
fn random_scenario(seed: Int, calm_from: Tick, ticks: Size) -> Scenario {
  var rng = random.new(seed)
  workers = rng.between(1, 3)
  max_delay = rng.between(1, 4)
  input_rate = rng.between(0, 2)
  Scenario {
    script: Script.new(workers, ticks, random_events(edit rng, workers, calm_from)),
    tasks: rng.between(1, 7),
    history: rng.between(0, 1500),
    input_rate,
    policy: Policy {
      max_lag: ample_lag(input_rate, max_delay)
        + rng.below(if rng.chance(0.8) { 20 } else { 2000 }),
      budget: rng.between(1, 3),
      replay_rate: rng.between(20, 60),
      report_every: rng.between(1, 6),
      checkpoint_every: rng.between(1, 60),
      max_delay,
    },
    faults: Faults { loss: [0, 0, 10, 50][rng.below(4)], duplicates: [0, 30][rng.below(2)] },
    seed,
  }
}

// Adds drains and undrains up to `calm_from`, which leave at least worker 0 staying.
fn with_drains(scenario: Scenario, calm_from: Tick) -> Scenario {
  script = scenario.script
  var rng = random.new(~scenario.seed), events = List<Event>(), drained = Set<Size>()
  var at = rng.below(20)
  while at < calm_from {
    id = rng.below(
      script.workers + script.events.count(event => event.kind is :join and event.at <= at)
    )
    action: Action = if drained.has(id) { :undrain } else { :drain }
    if action is :drain { drained.add(id) } else { _ = drained.swap_remove(id) }
    events.push(Event { at, kind: :on(id, action) })
    at += rng.below(if rng.chance(0.4) { 4 } else { 80 })
  }

  if drained.has(0) { events.push(Event { at: calm_from, kind: :on(0, :undrain) }) }

  with_events(scenario, events)
}

// Adds budget events up to `calm_from`, some at one tick, which leave the budget at `last`.
pub fn with_budgets(scenario: Scenario, calm_from: Tick, last: Count) -> Scenario {
  var rng = random.new(scenario.seed ^ 1), events = List<Event>(), at = rng.below(20)
  while at < calm_from {
    events.push(Event { at, kind: :budget(rng.below(5)) })
    at += rng.below(if rng.chance(0.5) { 4 } else { 60 })
  }

  with_events(scenario, events + [Event { at: calm_from, kind: :budget(last) }])
}

pub fn with_events(scenario: Scenario, more: [Event]) -> Scenario {
  script = scenario.script
  Scenario {
    ..scenario,
    script: Script.new(script.workers, script.ticks, script.events + more) catch e {
      panic("{e.event} can't happen")
    },
  }
}

pub fn draining_scenario(seed: Int, calm_from: Tick, ticks: Size) -> Scenario {
  with_drains(random_scenario(seed, calm_from, ticks), calm_from)
}

// A random scenario, which is tried both without drains and with them.
pub fn each_scenario(seed: Int, calm_from: Tick, ticks: Size) -> Scenario {
  scenario = random_scenario(seed, calm_from, ticks)
  if each(false, true) { with_drains(scenario, calm_from) } else { scenario }
}
