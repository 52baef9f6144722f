const rules = Policy { max_lag: 10 }

// Worker 0 owns this task, which has 100 records.
fn sample() -> Partition { Partition.new(0, 0, 100) }

fn Partition.ask(edit self, worker: WorkerId, take ask: Ask, now: Tick) -> Reply {
  @handle(Request { task: 0, worker, sent_at: now, ask }, :staying, rules, now)
}

// Returns the owner after the bid.
fn Partition.bid(edit self, worker: WorkerId, epoch: Epoch, position: Size, now: Tick) -> WorkerId {
  @ask(worker, :fetch(position, 0, Bid { epoch, position }), now).status.owner
}

// Returns the end of the log after the commit.
fn Partition.commit(edit self, worker: WorkerId, start: Size, end: Size, now: Tick) -> Size {
  @add_inputs(max(end - @arrived, 0))  // No worker commits inputs before they arrive.
  @ask(worker, :commit(Totals.new(0).process(end).between(start, end)), now).status.end
}

test "a healthy task moves at the allowed lag, and not one record beyond it" {
  var partition = sample()
  expect partition.bid(1, epoch: 0, position: 89, now: 1) == 0
  expect partition.bid(1, epoch: 0, position: 90, now: 1) == 1
}

test "a bid is measured against the log as it is when the bid arrives" {
  var partition = sample()
  expect partition.commit(0, 100, 111, now: 1) == 111
  expect partition.bid(1, epoch: 0, position: 100, now: 1) == 0
}

test "any copy can take a task whose owner has been silent beyond the timeout" {
  var partition = sample()
  expect partition.commit(0, 100, 100, now: 10) == 100
  expect partition.bid(1, epoch: 0, position: 0, now: 34) == 0
  expect partition.bid(1, epoch: 0, position: 0, now: 35) == 1
  expect partition.status(rules, 35).health == :rebuilding(0)
}

test "a task that is being rebuilt can go to a copy beyond all that its owner has asked for" {
  var partition = sample()
  _ = partition.ask(0, :fetch(20, 30, none), 1)
  expect partition.bid(1, epoch: 0, position: 50, now: 2) == 0
  expect partition.bid(1, epoch: 0, position: 51, now: 2) == 1
}

test "a late request from the owner doesn't hide a newer one" {
  var partition = sample()
  expect partition.commit(0, 100, 100, now: 10) == 100
  _ = partition.handle(
    Request { task: 0, worker: 0, sent_at: 8, ask: :fetch(0, 0, none) },
    :staying,
    rules,
    11,
  )
  expect partition.status(rules, 34).health == :running
}

test "of two bids for one epoch, only the first wins" {
  var partition = sample()
  expect partition.bid(1, epoch: 0, position: 100, now: 1) == 1
  expect partition.bid(2, epoch: 0, position: 100, now: 1) == 1
  expect partition.bid(1, epoch: 1, position: 100, now: 2) == 1
  expect partition.epoch == 1
}

test "after a move the old owner can't commit, and nor can a new one that is behind" {
  var partition = sample()
  expect partition.bid(1, epoch: 0, position: 95, now: 1) == 1
  expect partition.commit(0, 100, 105, now: 2) == 100
  expect partition.commit(1, 95, 105, now: 2) == 100
  expect partition.commit(1, 100, 105, now: 3) == 105
  expect partition.commit(1, 100, 105, now: 4) == 105
}

test "a fetch stops at its count or at the end of the log" {
  var partition = sample()
  expect partition.ask(1, :fetch(20, 30, none), 1).changes.end() == 50
  expect partition.ask(1, :fetch(90, 30, none), 1).changes.end() == 100
}

test "a new owner is timed from its bid, however long the old one had been silent" {
  var partition = sample()
  expect partition.bid(1, epoch: 0, position: 40, now: 500) == 1
  expect partition.bid(2, epoch: 1, position: 40, now: 524) == 1
  expect partition.bid(2, epoch: 1, position: 40, now: 525) == 2
}

// Whether worker 1 wins a task of this health, with a bid from this position.
fn wins(bidder: Standing, health: Health, position: Size) -> Bool {
  var partition = sample()
  if health is :rebuilding(reach) { _ = partition.ask(0, :fetch(0, reach, none), 1) }
  now = if health is :silent { 99 } else { 2 }
  ask: Ask = :fetch(position, 0, Bid { epoch: 0, position })
  partition.handle(
    Request { task: 0, worker: 1, sent_at: now, ask },
    bidder,
    rules,
    now,
  ).status.owner == 1
}

test "a draining worker can't win a healthy task, even with no lag" {
  expect wins(:staying, :running, 100)
  expect not wins(:draining, :running, 100)
}

test "a draining worker can win a task that is down, just as a staying one can" {
  bidder: Standing = each(:staying, :draining)
  expect wins(bidder, :silent, 0)
  expect wins(bidder, :rebuilding(50), 51) and not wins(bidder, :rebuilding(50), 50)
  expect wins(bidder, :rebuilding(100), 90) and not wins(bidder, :rebuilding(100), 89)
}

test "a worker that has left wins nothing" {
  expect not wins(:left, each(:running, :rebuilding(50), :silent), 100)
}

test "a planned bid that wins a silent owner's task is a failover" {
  (now, purpose) = each((24, Purpose.planned_move), (25, Purpose.recovery))
  var partition = sample()
  bid = Bid { epoch: 0, position: 100, purpose: :planned_move }
  status = partition.ask(1, :fetch(100, 0, bid), now).status
  expect status.owner == 1 and status.purpose == purpose
}
