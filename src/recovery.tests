import ./bids { BidOrder, OpenBid, Purpose }
import ./view { view_of }

fn runners_of(view: View) -> Map<TaskId, WorkerId> { choose_runners(view, slack: 50) }

test "a silent owner's task goes to the best copy, even on a busier worker" {
  var view = view_of([0, 0, 9], alive: [0, 1])
  view.tasks[2].health = :silent
  expect runners_of(view)[2] == 1
  view.positions[0][2] = 400
  expect runners_of(view)[2] == 0
}

test "tasks that have to be rebuilt are spread out, so that they rebuild side by side" {
  var view = view_of([9, 9, 0, 0, 0], alive: [0, 1])
  for task in 0..2 { view.tasks[task].health = :silent }
  runners = runners_of(view)
  expect runners[0] == 1 and runners[1] == 0
}

fn order_bid(edit view: View, task: TaskId, to: WorkerId, purpose: Purpose = :recovery) {
  view.bids[task] = OpenBid { bidder: to, order: BidOrder { epoch: 0, purpose }, ordered_at: 0 }
}

test "a failover that was ordered stands, and counts against its worker" {
  var view = view_of([9, 9], alive: [0, 1])
  for task in 0..2 { view.tasks[task].health = :silent }
  order_bid(edit view, 1, to: 0)
  runners = runners_of(view)
  expect runners[0] == 1 and runners[1] == 0
}

test "a failover that was ordered gives way to an owner that is back with its disk" {
  var view = view_of([1], alive: [0, 1])
  view.tasks[0].health = :silent
  order_bid(edit view, 0, to: 0)
  expect runners_of(view)[0] == 0
  view.positions[1][0] = 1
  expect runners_of(view)[0] == 1
}

// Worker 0 is rebuilding this many tasks from nothing, and workers 1 and 2 are idle.
fn rebuilding(tasks: Size) -> View {
  var view = view_of(List.filled(tasks, 0), alive: [0, 1, 2])
  for edit status in view.tasks { status.health = :rebuilding(2000) }
  view
}

test "a rebuild is given up for a copy that is further on, unless that saves next to nothing" {
  var view = rebuilding(1)
  view.positions[0][0] = 400
  view.positions[1][0] = 450
  expect runners_of(view).values() == [0]
  view.positions[1][0] = 451
  expect runners_of(view).values() == [1]

  view.positions[1][0] = 1000
  view.positions[0][0] = 950
  expect runners_of(view).values() == [0]
}

test "a rebuild that will be over before a takeover could happen stays, even on a busy worker" {
  var view = rebuilding(3)
  view.positions[0] = Map.of_pairs([(0, 970), (1, 980), (2, 0)])
  view.positions[1] = Map.of_pairs([(0, 1000), (1, 1000)])
  expect runners_of(view).values() == [0, 0, 0]
  view.positions[0][0] = 969
  expect runners_of(view).values() == [1, 0, 0]
}

test "tasks are taken over by number, while that leaves less to replay than the owner has" {
  var view = rebuilding(4)
  for task in 0..4 { view.positions[1][task] = 100 }
  expect runners_of(view).values() == [1, 1, 0, 0]

  // Each goes where there's least to replay, and not to the best copy.
  for task in 0..4 { view.positions[2][task] = 60 }
  expect runners_of(view).values() == [1, 2, 1, 0]
}

test "an idle worker with no better copy takes over nothing" {
  expect runners_of(rebuilding(4)).values() == [0, 0, 0, 0]
}

test "a takeover that was ordered counts, until the owner has caught up with its copy" {
  var view = rebuilding(2)
  for task in 0..2 { view.positions[1][task] = 100 }
  order_bid(edit view, 1, to: 1)
  expect runners_of(view).values() == [0, 1]
  view.positions[0][1] = 100
  expect runners_of(view).values() == [1, 0]
}

test "a takeover doesn't undo a planned move, even one that the log has yet to report" {
  var view = rebuilding(1)
  view.positions[1][0] = 1000
  expect runners_of(view).values() == [1]
  if each(false, true) {
    view.tasks[0].purpose = :planned_move
  } else {
    order_bid(edit view, 0, to: 2, purpose: :planned_move)
  }

  expect runners_of(view).values() == [0]
}

test "a task stays with an owner that only the log can't hear" {
  var view = view_of([0, 0], alive: [0, 1])
  for task in 0..2 {
    view.tasks[task].health = :silent
    view.positions[0][task] = 1000
  }

  expect runners_of(view).values() == [0, 0]
}

test "a task that is down goes to a draining worker only if that has less to replay" {
  var view = view_of([9, 1], alive: [0, 1], draining: [0])
  view.tasks[0].health = each(:silent, :rebuilding(0))
  view.positions[0][0] = 400
  view.positions[1][0] = 400
  expect runners_of(view)[0] == 1
  view.positions[0][0] = 401
  expect runners_of(view)[0] == 0
}

test "between two draining workers, a task that is down goes to the emptier" {
  var view = view_of([9, 0], alive: [0, 1], draining: [0, 1])
  view.tasks[0].health = :silent
  expect runners_of(view)[0] == 1
}
