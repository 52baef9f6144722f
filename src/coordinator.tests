import ./partition { Health }

const rules = Policy { max_lag: 10 }

// Worker 0 has four tasks of 100 records each, and worker 1 is new.
type Bench {
  coordinator: Coordinator = Coordinator.new(Timetable.new(1)),
  tasks: List<Status>,
  newcomer: Map<TaskId, Size>? = some(Map()),  // This is none while it's down.
  drained: Map<WorkerId, Standing> = Map(),
  now: Tick = 0,
}

fn Bench.new() -> Bench {
  Bench {
    tasks: List.filled(4, Status { owner: 0, epoch: 0, health: :running, end: 100, arrived: 100 }),
  }
}

// Runs a round, and describes the orders for worker 1.
fn Bench.round(edit self) -> Text {
  @now += rules.report_every
  @coordinator.read_log_report(LogReport { sent_at: @now, tasks: @tasks })
  @coordinator.read_lag_report(LagReport { worker: 0, sent_at: @now, positions: Map() })
  if @newcomer is some(positions) {
    @coordinator.read_lag_report(LagReport { worker: 1, sent_at: @now, positions })
  }

  all_orders = @coordinator.round(@drained, rules, @now)
  orders = all_orders.get(1) else return "dead"
  var words = List<Text>()
  for task, order in orders.by_task {
    if order.permit is not none { words.push("warm {task}") }
    if order.bid is not none { words.push("bid {task}") }
  }

  words.join(", ")
}

test "a copy is told to bid once it's reported to be within the allowed lag" {
  var bench = Bench.new()
  expect bench.round() == "warm 0"
  bench.newcomer = Map.of_pairs([(0, 89)])
  expect bench.round() == "warm 0"
  bench.newcomer = Map.of_pairs([(0, 90)])
  expect bench.round() == "warm 0, bid 0"
}

test "the next warm-up waits until the last one's permit has expired" {
  var bench = Bench.new()
  expect bench.round() == "warm 0"
  bench.tasks[0] = Status { ..bench.tasks[0], owner: 1, epoch: 1 }
  expect bench.round() == "bid 0"
  expect bench.round() == "bid 0"
  expect bench.round() == "bid 0, warm 1"
}

fn Bench.with_budget(first: Size, changes: [(Tick, Size)]) -> Bench {
  var timetable = Timetable.new(first)
  for (at, limit) in changes { timetable.set_from(at, limit) }
  Bench { ..Bench.new(), coordinator: Coordinator.new(timetable) }
}

test "a higher budget is first used in the round at or after its tick" {
  var bench = Bench.with_budget(1, [(each(6..=10), 2)])
  expect bench.round() == "warm 0"
  expect bench.round() == "warm 0, warm 1"
}

test "under a lower budget the first choice goes on, even if another copy is further on" {
  var bench = Bench.with_budget(2, [(each(11..=15), 1)])
  bench.newcomer = Map.of_pairs([(3, 10)])
  expect bench.round() == "warm 3, warm 0"
  bench.newcomer = Map.of_pairs([(3, 10), (0, 80)])
  expect bench.round() == "warm 3, warm 0"
  expect bench.round() == "warm 3"
}

test "a move that has lost its slot competes for the next like any other" {
  var bench = Bench.with_budget(1, [(7, 0), (each(8..=10), 1)])
  expect bench.round() == "warm 0"
  bench.newcomer = Map.of_pairs([(0, 10), (2, 50)])
  expect bench.round() == "warm 2"
}

test "a worker's warm-up is called off as soon as it drains" {
  var bench = Bench.new()
  expect bench.round() == "warm 0"
  bench.drained[1] = :draining
  expect bench.round() == ""
}

test "a bid that no longer helps is called off, but counts until the log has reported on it" {
  var bench = Bench.with_budget(9, [])
  bench.tasks[3].owner = 1
  bench.newcomer = Map.of_pairs([(0, 100)])
  expect bench.round() == "bid 3, warm 0, bid 0"

  // If task 0 has moved too, worker 1 has three tasks, and one should go back.
  bench.tasks[2] = Status { ..bench.tasks[2], owner: 1, epoch: 1 }
  expect bench.round() == "bid 2, bid 3"
  expect bench.coordinator.moves == [Move { task: 2, epoch: 1, to: 0 }]

  // This round's report is late enough to show that it hasn't.
  expect bench.round() == "bid 2, bid 3"
  expect bench.coordinator.moves.is_empty()
}

test "a worker that stops reporting is given up after the timeout" {
  var bench = Bench.new()
  expect bench.round() == "warm 0"
  bench.newcomer = none
  for _ in 0..4 { expect bench.round() == "warm 0" }
  expect bench.round() == "dead"
}

test "a report that was overtaken is ignored" {
  var bench = Bench.new()
  _ = bench.round()
  bench.coordinator.read_log_report(LogReport { sent_at: 4, tasks: [] })
  positions: Map<TaskId, Size> = Map.of_pairs([(0, 100)])
  bench.coordinator.read_lag_report(LagReport { worker: 1, sent_at: 4, positions })
  view = bench.coordinator.view(Map(), rules, 5) else panic("the log has reported")
  expect view.lag(0, 1) == 100
}

test "it gives no orders before the log has reported" {
  var coordinator = Coordinator.new(Timetable.new(1))
  coordinator.read_lag_report(LagReport { worker: 0, sent_at: 0, positions: Map() })
  expect coordinator.round(Map(), rules, 5).is_empty()
}

// Worker 0 has two tasks, worker 1 is draining and has a third, and worker 2 is new.
fn drain_bench() -> Coordinator {
  var coordinator = Coordinator.new(Timetable.new(9))
  tasks = [0, 0, 1].map(owner => Status { owner, epoch: 0, health: :running, end: 9, arrived: 9 })
  coordinator.read_log_report(LogReport { sent_at: 0, tasks })
  coordinator.read_lag_report(LagReport { worker: 1, sent_at: 0, positions: Map() })
  coordinator
}

// Runs a round in which workers 0 and 2 have just reported.
fn Coordinator.round_with(edit self, standing: Standing, now: Tick) -> Map<WorkerId, Orders> {
  for worker in [0, 2] {
    @read_lag_report(LagReport { worker, sent_at: now, positions: Map() })
  }

  @round(Map.of_pairs([(1, standing)]), rules, now)
}

test "a leaver's last move counts as under way, however late the log's next report is" {
  var coordinator = drain_bench()
  expect coordinator.round_with(:draining, 5)[2].by_task.keys() == [2]
  for now in 10..100 by 5 {
    orders = coordinator.round_with(:left, now)
    expect orders[2].by_task.keys() == [2] and not orders.has(1)
  }
}

test "a task that is down doesn't go to a worker that has left, even with the best copy" {
  var coordinator = drain_bench()
  health: Health = each(:silent, :rebuilding(0))
  tasks: List<Status> = [Status { owner: 0, epoch: 0, health, end: 9000, arrived: 9000 }]
  coordinator.read_log_report(LogReport { sent_at: 1, tasks })
  coordinator.read_lag_report(LagReport {
    worker: 1,
    sent_at: 1,
    positions: Map.of_pairs([(0, 9000)]),
  })

  expect coordinator.round_with(:draining, 5)[1].by_task.has(0)
  expect coordinator.round_with(:left, 10)[0].by_task.has(0)
}
