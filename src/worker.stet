// A worker keeps a copy of each task that it has ever run or warmed, and shares its replay rate
// among them.
import ./budget { Budget }
import ./inputs { TaskId }
import ./partition { Reply, Request }
import ./policy { Policy, Tick, WorkerId }
import ./replica { Order, Replica, Role }
import ./totals { Totals }

// All that the coordinator wants of one worker. These replace any older orders.
pub data Orders { sent_at: Tick, by_task: Map<TaskId, Order> }

pub spec fn Orders.are_paid_by(self, budget: Budget) -> Bool {
  every _, order in @by_task { order.is_paid_by(budget) }
}

// How far each of a worker's copies has got, including those that are only left on its disk.
pub data LagReport {
  worker: WorkerId,
  sent_at: Tick,
  positions: Map<TaskId, Size>,
  keeping_up: Set<TaskId> = Set(),  // the warm-ups whose bids may win
}

// What a worker did in one tick.
pub data Work {
  requests: List<Request> = [],
  report: LagReport? = none,
  warmed: Size = 0,   // records replayed by warm-up copies
  rebuilt: Size = 0,  // records replayed by owners, while their tasks waited
}

pub type Worker {
  pub readonly id: WorkerId,
  pub readonly replicas: Map<TaskId, Replica>,
  orders_sent_at: Tick = 0,
}
  claim every task, each in @replicas { each.worker == @id and each.totals.task == task }
  claim every method { @id == old @id }

  // It gets permits only from orders.
  claim every method except [obey] {
    every budget: Budget {
      if (old self).is_paid_by(budget) { @is_paid_by(budget) }
    }
  }

  // It learns of inputs only from replies.
  claim every method except [receive] {
    every arrived: Size {
      if (old self).is_within(arrived) { @is_within(arrived) }
    }
  }

pub spec fn Worker.is_within(self, arrived: Int) -> Bool {
  every _, each in @replicas { each.is_within(arrived) }
}

pub spec fn Worker.is_paid_by(self, budget: Budget) -> Bool {
  every _, each in @replicas { each.order.is_paid_by(budget) }
}

pub fn Worker.new(id: WorkerId, replicas: [Replica]) -> Worker {
  proved require every each in replicas { each.worker == id and each.order.permit is none }
  claim result.id == id and every budget: Budget { result.is_paid_by(budget) }

  claim every arrived: Size {
    if every each in replicas { each.is_within(arrived) } { result.is_within(arrived) }
  }

  Worker { id, replicas: Map.of(replicas, each => (each.totals.task, each)) }
}

pub fn Worker.crash(edit self) {
  for _, edit each in @replicas { each.crash() }
  @orders_sent_at = 0
}

// It stops as in a crash, but saves every copy first.
pub fn Worker.shut_down(edit self) {
  for _, edit each in @replicas { each.save() }
  @crash()
}

pub fn Worker.lose_disk(edit self) { self = Worker.new(@id, []) }

pub fn Worker.obey(edit self, orders: Orders) {
  claim every budget: Budget {
    if (old self).is_paid_by(budget) and orders.are_paid_by(budget) { @is_paid_by(budget) }
  }

  if orders.sent_at < @orders_sent_at { return }

  @orders_sent_at = orders.sent_at
  for _, edit each in @replicas { each.obey(Order {}) }
  for task, order in orders.by_task {
    @replicas.get_or_insert(task, Replica.from_disk(@id, Totals.new(task))).obey(order)
  }
}

pub fn Worker.receive(edit self, take reply: Reply) {
  claim every arrived: Size {
    if (old self).is_within(arrived) and reply.status.arrived <= arrived { @is_within(arrived) }
  }

  // The copy is missing if the disk was lost after it asked.
  if edit @replicas.get(reply.changes.task) is some(asker) { asker.receive(reply) }
}

pub fn Worker.step(edit self, policy: Policy, now: Tick) -> Work {
  claim result.warmed + result.rebuilt <= policy.replay_rate
  claim every arrived: Size {
    if (old self).is_within(arrived) {
      every request in result.requests { request.is_within(arrived) }
    }
  }

  // A task that is down comes before any warm-up.
  rebuilt = @replay(:rebuilding, policy.replay_rate, now)
  warmed = @replay(:warming, policy.replay_rate - rebuilt, now)

  var work = Work { warmed, rebuilt }
  for _, edit each in @replicas {
    if each.request(policy, now) is some(request) { work.requests.push(request) }
    if now % policy.checkpoint_every == 0 { each.save() }
  }

  if now % policy.report_every == 0 { work.report = @report(policy, now) }
  work
}

// Replays at most `limit` records among the copies with this role, and returns how many. The copy
// that's nearest to the end goes first, so that each finishes as early as it can.
fn Worker.replay(edit self, role: Role, limit: Size, now: Tick) -> Size {
  queue = @replicas.filter_map((task, each) => {
    if each.role(now) == role { (try each.lag(), task) } else { none }
  })

  var count = 0
  for (_, task) in queue.sorted() { count += @replicas[task].replay(limit - count, now) }
  count
}

fn Worker.report(self, policy: Policy, now: Tick) -> LagReport {
  positions = Map.of_pairs(@replicas.map((task, each) => (task, each.totals.position)))
  keeping_up = Set.of(@replicas.filter_map((task, each) => {
    if each.keeps_up(policy, now) { task } else { none }
  }))

  LagReport { worker: @id, sent_at: now, positions, keeping_up }
}
