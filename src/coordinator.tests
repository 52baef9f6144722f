import ./partition { Health }

const rules = Policy { max_lag: 10 }

type Bench {
  coordinator: Coordinator,
  tasks: List<Status>,
  // What each worker reports. One that's down has no entry.
  copies: Map<WorkerId, Map<TaskId, Size>>,
  drained: Map<WorkerId, Standing> = Map(),
  is_log_heard: Bool = true,
  now: Tick = 0,
}

// Each task has 100 records. Unless `owners` says otherwise, worker 0 has four and worker 1 is new.
fn Bench.new(
  budget: Size = 1,
  changes: [(Tick, Size)] = [],
  owners: [WorkerId] = [0, 0, 0, 0],
  workers: Size = 2,
) -> Bench {
  var timetable = Timetable.new(budget)
  for (at, limit) in changes { timetable.set_from(at, limit) }
  ids: List<WorkerId> = List.filled_by(workers, id => id)
  Bench {
    coordinator: Coordinator.new(timetable),
    tasks: owners.map(owner => Status {
      owner,
      epoch: 0,
      health: :running,
      end: 100,
      arrived: 100,
    }),
    copies: Map.of(ids, id => (id, Map<TaskId, Size>())),
  }
}

// Delivers new reports, and runs a round.
fn Bench.orders(edit self) -> Map<WorkerId, Orders> {
  @now += rules.report_every
  if @is_log_heard {
    @coordinator.read_log_report(LogReport { sent_at: @now, tasks: @tasks })
  }

  for worker, positions in @copies {
    @coordinator.read_lag_report(LagReport { worker, sent_at: @now, positions })
  }

  @coordinator.round(@drained, rules, @now)
}

// The same, but it describes the orders for worker 1.
fn Bench.round(edit self) -> Text {
  all_orders = @orders()
  orders = all_orders.get(1) else return "dead"
  var words = List<Text>()
  for task, order in orders.by_task {
    if order.permit is not none { words.push("warm {task}") }
    if order.bid is not none { words.push("bid {task}") }
  }

  words.join(", ")
}

test "a copy is told to bid once it's reported to be within the allowed lag" {
  var bench = Bench.new()
  expect bench.round() == "warm 0"
  bench.copies[1] = Map.of_pairs([(0, 89)])
  expect bench.round() == "warm 0"
  bench.copies[1] = Map.of_pairs([(0, 90)])
  expect bench.round() == "warm 0, bid 0"
}

test "the next warm-up waits until the last one's permit has expired" {
  var bench = Bench.new()
  expect bench.round() == "warm 0"
  bench.tasks[0] = Status { ..bench.tasks[0], owner: 1, epoch: 1 }
  expect bench.round() == "bid 0"
  expect bench.round() == "bid 0"
  expect bench.round() == "bid 0, warm 1"
}

test "a higher budget is first used in the round at or after its tick" {
  var bench = Bench.new(budget: 1, changes: [(each(6..=10), 2)])
  expect bench.round() == "warm 0"
  expect bench.round() == "warm 0, warm 1"
}

test "under a lower budget the first choice goes on, even if another copy is further on" {
  var bench = Bench.new(budget: 2, changes: [(each(11..=15), 1)])
  bench.copies[1] = Map.of_pairs([(3, 10)])
  expect bench.round() == "warm 3, warm 0"
  bench.copies[1] = Map.of_pairs([(3, 10), (0, 80)])
  expect bench.round() == "warm 3, warm 0"
  expect bench.round() == "warm 3"
}

test "a move that has lost its slot competes for the next like any other" {
  var bench = Bench.new(budget: 1, changes: [(7, 0), (each(8..=10), 1)])
  expect bench.round() == "warm 0"
  bench.copies[1] = Map.of_pairs([(0, 10), (2, 50)])
  expect bench.round() == "warm 2"
}

test "a worker's warm-up is called off as soon as it drains" {
  var bench = Bench.new()
  expect bench.round() == "warm 0"
  bench.drained[1] = :draining
  expect bench.round() == ""
}

test "a bid that no longer helps is called off, but counts until the log has reported on it" {
  var bench = Bench.new(budget: 9)
  bench.tasks[3].owner = 1
  bench.copies[1] = Map.of_pairs([(0, 100)])
  expect bench.round() == "bid 3, warm 0, bid 0"

  // If task 0 has moved too, worker 1 has three tasks, and one should go back.
  bench.tasks[2] = Status { ..bench.tasks[2], owner: 1, epoch: 1 }
  expect bench.round() == "bid 2, bid 3"
  expect bench.coordinator.moves == [Move { task: 2, epoch: 1, to: 0 }]

  // This round's report is late enough to show that it hasn't.
  expect bench.round() == "bid 2, bid 3"
  expect bench.coordinator.moves.is_empty()
}

test "a worker that stops reporting is given up after the timeout" {
  var bench = Bench.new()
  expect bench.round() == "warm 0"
  _ = bench.copies.swap_remove(1)
  for _ in 0..4 { expect bench.round() == "warm 0" }
  expect bench.round() == "dead"
}

test "a report that was overtaken is ignored" {
  var bench = Bench.new()
  _ = bench.round()
  bench.coordinator.read_log_report(LogReport { sent_at: 4, tasks: [] })
  positions: Map<TaskId, Size> = Map.of_pairs([(0, 100)])
  bench.coordinator.read_lag_report(LagReport { worker: 1, sent_at: 4, positions })
  view = bench.coordinator.view(Map(), rules, 5) else panic("the log has reported")
  expect view.lag(0, 1) == 100
}

test "it gives no orders before the log has reported" {
  var bench = Bench.new()
  bench.is_log_heard = false
  expect bench.orders().is_empty()
}

test "a leaver's last move counts as under way, however late the log's next report is" {
  // Worker 1 has one task to hand on, and worker 2 is new.
  var bench = Bench.new(budget: 9, owners: [0, 0, 1], workers: 3)
  for edit status in bench.tasks { status.end = 9 }  // So the move is told to bid at once.
  bench.drained[1] = :draining
  expect bench.orders()[2].by_task.keys() == [2]

  bench.drained[1] = :left
  _ = bench.copies.swap_remove(1)
  bench.is_log_heard = false
  while bench.now < 100 {
    orders = bench.orders()
    expect orders[2].by_task.keys() == [2] and not orders.has(1)
  }
}

test "a task that is down doesn't go to a worker that has left, even with the best copy" {
  var bench = Bench.new(budget: 9, workers: 3)
  health: Health = each(:silent, :rebuilding(0))
  bench.tasks = [Status { owner: 0, epoch: 0, health, end: 9000, arrived: 9000 }]
  bench.copies[1][0] = 9000
  bench.drained[1] = :draining
  expect bench.orders()[1].by_task.has(0)
  bench.drained[1] = :left
  expect bench.orders()[0].by_task.has(0)
}
