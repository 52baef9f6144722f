// Turns one round's plan into orders for the workers.
import ./bids { BidOrder, OpenBid }
import ./budget { Budget, Permit }
import ./inputs { TaskId }
import ./plan { Move }
import ./policy { Tick, WorkerId }
import ./replica { Order }
import ./view { View }
import ./worker { Orders }

pub data Round {
  now: Tick,
  orders: Map<WorkerId, Orders>,  // for each worker that seems to be alive
  bids: Map<TaskId, OpenBid>,     // those of earlier rounds too, if they're still open
}

pub spec fn Round.is_paid_by(self, budget: Budget) -> Bool {
  every _, orders in @orders { orders.are_paid_by(budget) }
}

pub fn Round.new(view: View, now: Tick) -> Round {
  orders = Map.of(view.positions.keys(), id => (id, Orders { sent_at: now, by_task: Map() }))
  Round { now, orders, bids: view.bids }
}

// Tells a worker to run the task, which is a failover or a takeover unless it's the owner. An owner
// is told to bid too, which is how it finds its tasks again after a restart.
pub fn Round.order_to_run(edit self, view: View, task: TaskId, runner: WorkerId) {
  @give(view, runner, task, Order { bid: recovery_bid(view, task) })
}

// Tells the owner to pause its rebuild, if the log would otherwise refuse the runner's takeover.
pub fn Round.order_to_give_way(
  edit self,
  view: View,
  task: TaskId,
  runner: WorkerId,
  max_lag: Size,
) {
  owner = view.tasks[task].owner
  if runner == owner or not @orders.has(owner) { return }

  position = view.blocked_at(task, runner, max_lag) else return
  @give(view, owner, task, Order { bid: recovery_bid(view, task), give_way_to: position })
}

// Tells a copy to warm for a planned move, and to bid as well if it's ready.
pub fn Round.order_to_warm(edit self, view: View, move: Move, permit: Permit, is_ready: Bool) {
  var order = Order { permit }
  if is_ready {
    order.bid = BidOrder { epoch: move.epoch, purpose: :planned_move }
  }

  @give(view, move.to, move.task, order)
}

fn recovery_bid(view: View, task: TaskId) -> BidOrder {
  BidOrder { epoch: view.tasks[task].epoch, purpose: :recovery }
}

// Every order goes through here, so that no bid is forgotten. One from an owner that the log can
// hear would change nothing, and so isn't open.
fn Round.give(edit self, view: View, worker: WorkerId, task: TaskId, take order: Order) {
  status = view.tasks[task]
  if order.bid is some(bid) and (worker != status.owner or status.health is :silent) {
    @bids[task] = OpenBid { bidder: worker, order: bid, ordered_at: @now }
  }

  @orders[worker].by_task[task] = order
}
