// Turns the outcome of a run into text.
import unicode { format_table }
import ./cluster { Handover, Scenario }
import ./observer { Happening, Outcome, Sample }
import ./policy { WorkerId }

const bar_width = 20

pub fn heading(scenario: Scenario) -> Text {
  workers = scenario.script.workers.with_noun("worker")
  tasks = scenario.tasks.with_noun("task")
  history = scenario.history.with_noun("record")
  rate = scenario.input_rate.with_commas()
  lag = scenario.policy.max_lag.with_commas()
  budget = scenario.policy.budget.with_commas()
  timeout = ticks(scenario.policy.timeout())
  """
    {workers} and {tasks}. Each task starts with {history}, and gets {rate} more a tick.
    Allowed lag {lag}, warm-up budget {budget}. A worker is given up after {timeout} of silence.

    """
}

fn ticks(count: Size) -> Text { count.with_noun("tick") }

pub fn story(outcome: Outcome) -> Text {
  if outcome.story.is_empty() { return "Nothing happened.\n" }

  var rows: List<List<Text>> = [["tick", "what happened"]]
  for (at, happening) in outcome.story { rows.push(["{at}", describe(happening)]) }
  format_table(rows, [:right])
}

fn describe(happening: Happening) -> Text {
  match happening {
    :joins(worker) => "worker {worker} joins"
    :undergoes(worker, action) => "worker {worker} {action.story}"
    :budget_becomes(limit) => "the budget becomes {limit.with_commas()}"
    :warms(task, worker, lag) => "task {task} warms on worker {worker}, {lag.with_commas()} behind"
    :moves(handover) => describe_handover(handover)
    :leaves(worker, after) => "worker {worker} leaves, {ticks(after)} after its drain began"
    :resumes(task, worker, outage) =>
      "task {task} resumes on worker {worker}, after {ticks(outage)} down"
    :evens_out => "the load is even"
  }
}

fn describe_handover(handover: Handover) -> Text {
  verb = match handover.health {
    :running => "moves"
    :rebuilding(_) => "is taken over mid-rebuild"
    :silent => "fails over"
  }

  route = "from worker {handover.from} to {handover.to}"
  "task {handover.task} {verb} {route}, {handover.lag.with_commas()} behind"
}

pub fn progress(samples: [Sample]) -> Text {
  var rows: List<List<Text>> = [
    ["tick", "tasks per worker", "warming", "down", "replayed", "moves from even"],
  ]

  // A bar has one mark for each move, unless that would make the longest too wide.
  scale = max(samples.map(sample => sample.moves_needed).max() else 0, bar_width)
  for sample in samples {
    loads = List.filled_by(sample.loads.size, worker => describe_load(sample, worker))
    bar = "#".repeat((sample.moves_needed * bar_width).ceil_div(scale))
    rows.push([
      "{sample.at}",
      loads.join(" "),
      sample.warming.with_commas(),
      sample.down.with_commas(),
      sample.replayed.with_commas(),
      if sample.moves_needed == 0 { "even" } else { "{bar} {sample.moves_needed.with_commas()}" },
    ])
  }

  format_table(rows, [:right, :left, :right, :right, :right])
}

fn describe_load(sample: Sample, worker: WorkerId) -> Text {
  count = sample.loads[worker] else return "-"
  if sample.drained.has(worker) { "({count})" } else { "{count}" }
}

table Measure    | label: Str {
  downtime       | "downtime, in ticks summed over tasks"
  longest_outage | "longest outage, in ticks"
  warmed         | "records replayed in the background"
  rebuilt        | "records replayed while down"
  healthy_moves  | "moves of healthy tasks"
  largest_lag    | "largest lag at such a move"
  other_moves    | "takeovers of tasks that were down"
  most_warming   | "most warm-up copies at once"
  even_since     | "load even from tick"
  processed      | "inputs processed"
  waiting        | "inputs still waiting"
  totals_checked | "totals checked and found right"
  drains         | "drains finished"
  longest_drain  | "longest finished drain, in ticks"
  still_draining | "workers still draining"
}

fn measure(outcome: Outcome, which: Measure) -> Size? {
  healthy = outcome.handovers.filter(handover => handover.health is :running)
  match which {
    :downtime => outcome.downtime
    :longest_outage => outcome.longest_outage
    :warmed => outcome.warmed
    :rebuilt => outcome.rebuilt
    :healthy_moves => healthy.size
    :largest_lag => healthy.map(handover => handover.lag).max()
    :other_moves => outcome.handovers.size - healthy.size
    :most_warming => outcome.most_warming
    :even_since => outcome.even_since
    :processed => outcome.processed
    :waiting => outcome.waiting
    :totals_checked => outcome.totals_checked
    :drains => outcome.finished_drains.size
    :longest_drain => outcome.finished_drains.max()
    :still_draining => outcome.still_draining
  }
}

fn cell(outcome: Outcome, which: Measure) -> Text {
  if measure(outcome, which) is some(number) { number.with_commas() } else { "-" }
}

pub fn summary(warm: Outcome, cold: Outcome, has_drain: Bool) -> Text {
  var rows: List<List<Text>> = [["", "warm first", "move at once"]]
  for which in Measure.all {
    if which is :drains | :longest_drain | :still_draining and not has_drain { continue }
    rows.push([which.label, cell(warm, which), cell(cold, which)])
  }

  format_table(rows, [:left, :right, :right])
}
