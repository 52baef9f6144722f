import ./bids { Purpose }
import ./partition { Partition }
import ./timetable { Timetable }

const rules = Policy { max_lag: 10, replay_rate: 5 }

// Worker 0 runs the task, which has 100 records, and worker 1 has an empty copy.
type Bench { log: Partition, owner: Replica, newcomer: Replica }

fn Bench.new() -> Bench {
  log = Partition.new(0, 0, 100)
  var totals = Totals.new(0)
  totals.replay(log.changes, 100)
  owner = Replica.of_owner(totals, log.status(rules, 0))
  Bench { log, owner, newcomer: Replica.from_disk(1, Totals.new(0)) }
}

fn exchange(edit replica: Replica, edit log: Partition, now: Tick) {
  if replica.request(rules, now) is some(request) {
    replica.receive(log.handle(request, :staying, rules, now))
  }
}

fn permit_until(until: Tick) -> Permit? {
  var budget = Budget.new(Timetable.new(1))
  budget.permit(Slot { task: 0, worker: 1 }, until)
}

test "a copy warms only until its permit expires" {
  var bench = Bench.new()
  expect bench.newcomer.request(rules, 0) is none
  bench.newcomer.obey(Order { permit: permit_until(3) })
  exchange(edit bench.newcomer, edit bench.log, 1)
  expect bench.newcomer.replay(5, now: 2) == 5
  expect bench.newcomer.replay(5, now: 3) == 0
  expect bench.newcomer.role(3) == :idle
}

test "a warm-up keeps up once it has replayed all that it knows of, until that news is old" {
  var bench = Bench.new()
  bench.newcomer.obey(Order { permit: permit_until(99) })
  for now in 1..=2 {
    exchange(edit bench.newcomer, edit bench.log, now)
    expect not bench.newcomer.keeps_up(rules, now)
    _ = bench.newcomer.replay(100, now)
  }

  expect bench.newcomer.keeps_up(rules, 13) and not bench.newcomer.keeps_up(rules, 14)
}

test "a new owner resumes only after the last record, and the old one then stops" {
  var bench = Bench.new()
  bench.newcomer.obey(Order {
    permit: permit_until(99),
    bid: BidOrder { epoch: 0, purpose: :planned_move },
  })

  exchange(edit bench.newcomer, edit bench.log, 1)
  expect bench.newcomer.replay(100, now: 1) == 60
  exchange(edit bench.newcomer, edit bench.log, 2)
  expect bench.newcomer.role(2) == :warming
  expect bench.newcomer.replay(30, now: 2) == 30
  exchange(edit bench.newcomer, edit bench.log, 3)
  expect bench.newcomer.replay(9, now: 3) == 9
  expect bench.newcomer.role(3) == :rebuilding
  expect bench.newcomer.replay(9, now: 4) == 1
  expect bench.newcomer.role(4) == :running
  expect bench.newcomer.totals.by_key == bench.owner.totals.by_key

  exchange(edit bench.owner, edit bench.log, 4)
  expect bench.owner.role(4) == :idle
}

test "a commit whose reply is lost is sent again, and counts once" {
  var bench = Bench.new()
  bench.log.add_inputs(7)
  exchange(edit bench.owner, edit bench.log, 0)
  request = bench.owner.request(rules, 1) else panic("it has input to commit")
  _ = bench.log.handle(request, :staying, rules, 2)
  expect bench.owner.request(rules, 6) is none
  expect bench.owner.totals.position == 100

  exchange(edit bench.owner, edit bench.log, 7)
  expect bench.owner.totals.position == 107 and bench.log.changes.end() == 107
  expect bench.owner.role(7) == :running
}

test "after a crash the owner replays only what came after its checkpoint" {
  var bench = Bench.new()
  bench.log.add_inputs(7)
  for now in 0..2 { exchange(edit bench.owner, edit bench.log, now) }
  bench.owner.save()
  bench.log.add_inputs(3)
  for now in 2..4 { exchange(edit bench.owner, edit bench.log, now) }
  bench.owner.crash()
  expect bench.owner.totals.position == 107 and bench.owner.role(4) == :idle

  bench.owner.obey(Order { bid: BidOrder { epoch: 0 } })
  for now in 4..6 { exchange(edit bench.owner, edit bench.log, now) }
  expect bench.owner.replay(100, now: 6) == 3
  expect bench.owner.role(6) == :running
}

test "a commit from before a crash doesn't leave the restarted owner running behind the log" {
  var bench = Bench.new()
  bench.log.add_inputs(7)
  exchange(edit bench.owner, edit bench.log, 0)
  slow_commit = bench.owner.request(rules, 1) else panic("it has input to commit")
  bench.owner.crash()
  bench.owner.obey(Order { bid: BidOrder { epoch: 0 } })
  exchange(edit bench.owner, edit bench.log, 2)
  _ = bench.log.handle(slow_commit, :staying, rules, 4)
  expect bench.owner.role(4) == :running
  expect bench.owner.totals.position == bench.log.changes.end()

  // The inputs of that commit are still processed, once.
  exchange(edit bench.owner, edit bench.log, 5)
  expect bench.owner.totals.position == 107 and bench.log.changes.end() == 107
}

test "the log tells a planned move from a takeover, until the new owner restarts" {
  purpose: Purpose = each(:recovery, :planned_move)
  var bench = Bench.new()
  bench.newcomer.obey(Order { permit: permit_until(99) })
  for now in 1..=2 {
    exchange(edit bench.newcomer, edit bench.log, now)
    _ = bench.newcomer.replay(100, now)
  }

  permit = if purpose is :planned_move { permit_until(99) } else { none }
  order = Order { permit, bid: BidOrder { epoch: 0, purpose } }
  bench.newcomer.obey(order)
  for now in 3..=4 {
    exchange(edit bench.newcomer, edit bench.log, now)
    expect bench.log.owner == 1 and bench.log.status(rules, now).purpose == purpose
  }

  // It makes no difference that the old order comes again.
  bench.newcomer.crash()
  bench.newcomer.obey(order)
  exchange(edit bench.newcomer, edit bench.log, 5)
  expect bench.log.status(rules, 5).purpose == :recovery
}

test "an owner gives way to a copy that is further on, and stops until it's told to go on" {
  var bench = Bench.new()
  bench.newcomer.obey(Order { bid: BidOrder { epoch: 0 } })
  for now in 25..=26 { exchange(edit bench.newcomer, edit bench.log, now) }
  expect bench.newcomer.replay(5, now: 26) == 5

  bench.newcomer.obey(Order { give_way_to: 5 })
  exchange(edit bench.newcomer, edit bench.log, 27)
  expect bench.log.status(rules, 27).health == :rebuilding(65)

  bench.newcomer.obey(Order { give_way_to: 6 })
  exchange(edit bench.newcomer, edit bench.log, 28)
  expect bench.log.status(rules, 28).health == :rebuilding(5)
  expect bench.newcomer.replay(5, now: 28) == 0

  bench.newcomer.obey(Order {})
  exchange(edit bench.newcomer, edit bench.log, 29)
  expect bench.newcomer.replay(5, now: 29) == 5
}
