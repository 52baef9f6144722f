import ./bids { BidOrder }
import ./budget { Slot }
import ./partition { Partition }
import ./timetable { Timetable }

const rules = Policy { replay_rate: 10, report_every: 1, checkpoint_every: 4 }

fn warm(task: TaskId) -> (TaskId, Order) {
  var budget = Budget.new(Timetable.new(1))
  (task, Order { permit: budget.permit(Slot { task, worker: 1 }, 99) })
}

// Worker 1 owns task 0 and has to rebuild it, and has been told to warm tasks 1 and 2.
type Bench { worker: Worker, logs: List<Partition>, now: Tick = 0 }

fn Bench.new() -> Bench {
  var worker = Worker.new(1, [])
  by_task = Map.of_pairs([warm(1), warm(2), (0, Order { bid: BidOrder { epoch: 0 } })])
  worker.obey(Orders { sent_at: 0, by_task })
  Bench {
    worker,
    logs: [Partition.new(0, 1, 15), Partition.new(1, 0, 90), Partition.new(2, 0, 12)],
  }
}

fn Bench.step(edit self) -> Work {
  work = @worker.step(rules, @now)
  for request in work.requests {
    @worker.receive(@logs[request.task].handle(request, :staying, rules, @now))
  }

  @now += 1
  work
}

fn Bench.positions(self) -> List<Size> {
  List.filled_by(3, task => @worker.replicas[task].totals.position)
}

test "a task that is down replays first, and then the warm-up that is nearest its end" {
  var bench = Bench.new()
  _ = bench.step()
  _ = bench.step()
  expect bench.positions() == [0, 0, 10]

  // The first reply told it that it owns task 0, and the second brought records.
  expect bench.step().rebuilt == 10
  work = bench.step()
  expect work.rebuilt == 5 and work.warmed == 5
  expect bench.positions() == [15, 3, 12]
}

test "orders that were overtaken are ignored" {
  var bench = Bench.new()
  bench.worker.obey(Orders { sent_at: 10, by_task: Map() })
  bench.worker.obey(Orders { sent_at: 5, by_task: Map.of_pairs([warm(1)]) })
  expect bench.step().requests.is_empty()
}

test "after a crash it reports what is on its disk, unless that was lost too" {
  var bench = Bench.new()
  for _ in 0..7 { _ = bench.step() }
  expect bench.positions() == [15, 33, 12]

  bench.worker.crash()
  expect bench.step().report?.positions == Map.of_pairs([(0, 15), (1, 13), (2, 12)])

  bench.worker.lose_disk()
  expect bench.step().report?.positions.size == 0
}

test "a worker that shuts down keeps all that it has replayed, and forgets its orders" {
  var bench = Bench.new()
  for _ in 0..7 { _ = bench.step() }
  bench.worker.shut_down()
  work = bench.step()
  expect work.report?.positions == Map.of_pairs([(0, 15), (1, 33), (2, 12)])
  expect work.requests.is_empty()
}
