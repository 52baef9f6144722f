import ./events { Event, Script }
import ./network { Faults }
import ./policy { Policy }
import ./samples { each_scenario, with_budgets }

// With no new input, and every message taking one tick, the numbers can be worked out by hand.
fn outcome_of(events: [Event], faults: Faults = Faults {}) -> Outcome {
  run(Scenario {
    script: Script.new(1, 120, events) catch e { panic("{e.event} can't happen") },
    tasks: 2,
    history: 1000,
    input_rate: 0,
    policy: Policy { max_lag: 0, replay_rate: 50, report_every: 1, max_delay: 1 },
    faults,
  })
}

test "a quiet run is even from the start, and has no story" {
  outcome = outcome_of([])
  expect outcome.story.is_empty() and outcome.even_since == 0 and outcome.downtime == 0
  expect outcome.samples.map(sample => sample.at) == List.filled_by(12, n => n * 10) + [119]
  expect outcome.totals_checked == 2
}

test "a warm move replays the history once, and costs one tick of downtime" {
  outcome = outcome_of([Event { at: 10, kind: :join }])
  [(10, :joins(1)), (12, :warms(0, 1, 1000)), (moved_at, :moves(moved)), ..] = outcome.story else {
    panic("the story begins otherwise")
  }

  expect moved == Handover { task: 0, from: 0, to: 1, lag: 0, health: :running }
  expect outcome.story[3..] == [(moved_at, :evens_out), (moved_at + 1, :resumes(0, 1, 1))]
  expect outcome.warmed == 1000 and outcome.rebuilt == 0 and outcome.most_warming == 1
  expect outcome.downtime == 1 and outcome.even_since == moved_at and outcome.totals_checked == 3
}

test "a task whose messages are all lost is down once the timeout has passed" {
  expect outcome_of([], Faults { loss: 100 }).longest_outage == 120 - 9
}

test "an outage that never ends is counted up to the end" {
  outcome = outcome_of([Event { at: 100, kind: :on(0, :crash) }])
  expect outcome.downtime == 2 * 20 and outcome.longest_outage == 20
  expect outcome.even_since is none and outcome.totals_checked == 0
  expect outcome.samples.last()
    == Sample { at: 119, loads: [none], moves_needed: 2, warming: 0, down: 2, replayed: 0 }
}

data Snapshot { step: Step, warming: List<(TaskId, WorkerId)> }

// Whether the copy's worker crashed or left at this tick, or was handed the task.
fn Snapshot.ends_warm_up(self, task: TaskId, worker: WorkerId) -> Bool {
  @step.events.any(event => event.kind is :on(id, :crash | :wipe) and id == worker)
    or @step.leavers.has(worker)
    or @step.handovers.any(moved => moved.task == task and moved.to == worker)
}

// Looks back from the last of these ticks for an earlier part of the same warm-up.
fn is_continued(recent: [Snapshot], task: TaskId, worker: WorkerId) -> Bool {
  for at in reverse 1..recent.size {
    if recent[at].ends_warm_up(task, worker) { return false }
    if recent[at - 1].warming.has((task, worker)) { return true }
  }

  false
}

test "the story lists each warm-up once, as it begins" (seed: Int) {
  set_time_limit(120s)
  var scenario = each_scenario(seed, calm_from: 300, ticks: 400)
  if each(false, true) { scenario = with_budgets(scenario, 300, last: 1) }
  var world = Cluster.new(scenario), past = List<Snapshot>(), begun = List<(Tick, Happening)>()
  for now in 0..scenario.script.ticks {
    step = world.step()
    warming = world.warming_copies().filter(((task, id)) => world.partitions[task].owner != id)
    past.push(Snapshot { step, warming })
    for (task, id) in warming {
      if is_continued(past.last_items(scenario.policy.timeout() + 1), task, id) { continue }
      lag = world.partitions[task].changes.end() - world.workers[id].replicas[task].totals.position
      begun.push((now, :warms(task, id, lag)))
    }
  }

  expect run(scenario).story.filter(((_, happening)) => happening is :warms(_, _, _)) == begun
}
