// One worker's copy of one task, and its conversation with the log. It has one request open at a
// time, and asks again when the reply comes or can no longer come.
import ./bids { Bid, BidOrder }
import ./budget { Budget, Permit, Slot }
import ./partition { Ask, Reply, Request, Status }
import ./policy { Policy, Tick, WorkerId }
import ./totals { Changes, Totals }

pub type Role =
  | idle        // It only keeps the state that it has.
  | warming     // It replays the log while another worker runs the task.
  | rebuilding  // It owns the task, and has to replay the rest before it can resume.
  | running     // It processes input.

// What the coordinator wants of a copy: to warm, to bid for the task or to give way, or none of
// those.
pub data Order {
  permit: Permit? = none,
  bid: BidOrder? = none,
  give_way_to: Size? = none,  // the position of a copy that is to take over this one's rebuild
}

pub spec fn Order.is_paid_by(self, budget: Budget) -> Bool {
  if @permit is some(permit) { budget.has_issued(permit) } else { true }
}

// How far behind a copy was when a reply came, and when it had asked for that.
data Reading { asked_at: Tick, lag: Int }

pub type Replica {
  pub readonly worker: WorkerId,
  pub readonly totals: Totals,
  checkpoint: Totals,  // This is on disk, and is all that survives a crash.
  fetched: Changes,    // This includes the records that have come and are yet to be replayed.
  pub readonly order: Order = Order {},
  status: Status? = none,
  reading: Reading? = none,
  session: Tick? = none,  // when it first asked, since its worker last started
  asked_at: Tick? = none,
  uncommitted: Changes? = none,
}
  claim @totals.position <= @fetched.end() and @checkpoint.task == @totals.task

  // A commit in hand goes from where this copy is to the last input that it has been told of.
  claim if @uncommitted is some(changes) {
    @status is some(status)
      and status.owner == @worker
      and status.end <= @totals.position
      and changes.start == @totals.position
      and changes.end() == status.arrived
  }

  claim every method { @worker == old @worker and @totals.task == old @totals.task }
  claim every method except [obey, crash] { @order == old @order }

  // Only the log can tell a copy who the owner is, and a crash makes it forget.
  claim every method except [receive] { @status == old @status or @status is none }

// It has been told of none but the first `arrived` inputs.
pub spec fn Replica.is_within(self, arrived: Int) -> Bool {
  if @status is some(status) { status.arrived <= arrived } else { true }
}

pub fn Replica.from_disk(worker: WorkerId, take checkpoint: Totals) -> Replica {
  fetched = Changes.empty(checkpoint.task, checkpoint.position)
  Replica { worker, totals: checkpoint, checkpoint, fetched }
}

// A copy that's already running when the simulation starts.
pub fn Replica.of_owner(take totals: Totals, take status: Status) -> Replica {
  Replica { ..Replica.from_disk(status.owner, totals), status }
}

pub fn Replica.save(edit self) { @checkpoint = @totals }

pub fn Replica.crash(edit self) {
  claim @totals == old @checkpoint and @status is none and @order == Order {}

  self = Replica.from_disk(@worker, @checkpoint)
}

pub fn Replica.obey(edit self, take order: Order) { @order = order }

pub fn Replica.role(self, now: Tick) -> Role {
  // A copy that isn't the owner's does nothing without its own unexpired permit.
  claim (result is :warming) == (@status?.owner != @worker and @is_permitted(now))

  // The owner's copy runs once it has replayed all that the log held at its last reply.
  claim (result is :running | :rebuilding) == (@status?.owner == @worker)
  claim if @status is some(status) and status.owner == @worker {
    (result is :running) == (@totals.position >= status.end)
  }

  if @status is some(status) and status.owner == @worker {
    return if @totals.position < status.end { :rebuilding } else { :running }
  }

  slot = Slot { task: @totals.task, worker: @worker }
  is_permitted = @order.permit is some(permit) and permit.slot == slot and now < permit.until
  if is_permitted { :warming } else { :idle }
}

spec fn Replica.is_permitted(self, now: Tick) -> Bool {
  @order.permit is some(permit)
    and now < permit.until
    and permit.slot.worker == @worker
    and permit.slot.task == @totals.task
}

// How far behind this copy is, as far as it knows.
pub fn Replica.lag(self) -> Int? { (try @status).end - @totals.position }

// Whether this warm-up follows the log closely enough that a bid may win. A report can't show that
// by its position alone, since it may always fall just after a commit that the copy has yet to
// fetch.
pub fn Replica.keeps_up(self, policy: Policy, now: Tick) -> Bool {
  reading = @reading else return false
  is_recent = now - reading.asked_at < 2 * policy.round_trip()
  is_recent and @role(now) is :warming and (reading.lag <= policy.max_lag or @lag() == 0)
}

// Replays at most `limit` records, and returns how many.
pub fn Replica.replay(edit self, limit: Size, now: Tick) -> Size {
  claim result <= limit and @totals.position == old @totals.position + result

  // A copy of another worker's task replays only under its own unexpired permit.
  claim if result > 0 and @status?.owner != @worker { @is_permitted(now) }

  if @role(now) is :idle | :running { return 0 }

  count = min(limit, @fetched.end() - @totals.position)
  @totals.replay(@fetched, @totals.position + count)
  count
}

pub fn Replica.request(edit self, policy: Policy, now: Tick) -> Request? {
  // It processes input only as the owner, and after replaying the rest of the log.
  claim if result is some(request) and request.ask is :commit(_) {
    @status is some(status) and status.owner == @worker and @totals.position >= status.end
  }

  // A commit starts where this copy has really got to, and stops at the last input that it knows
  // of.
  claim if result is some(request) and request.ask is :commit(changes) {
    changes.start == @totals.position and changes.end() == @status?.arrived
  }

  claim if result is some(request) {
    request.worker == @worker and request.task == @totals.task and request.sent_at == now
  }

  // A bid says how far this copy has really replayed.
  claim if result is some(request) and request.ask is :fetch(_, _, some(bid)) {
    bid.position == @totals.position
  }

  // The log takes the end of a fetch as the furthest that its sender can be.
  claim if result is some(request) and request.ask is :fetch(start, _, _) {
    @totals.position <= start and @fetched.end() == start
  }

  if @asked_at is some(asked_at) and now - asked_at < policy.round_trip() { return none }

  ask: Ask = match @role(now) {
    :running => :commit(@next_commit())
    :rebuilding if @is_overtaken() => @give_way()
    :rebuilding => :fetch(@fetched.end(), @room(policy), none)
    :warming => :fetch(@fetched.end(), @room(policy), @bid())
    :idle => :fetch(@fetched.end(), 0, try @bid())
  }

  session = @session else now
  @session = session
  @asked_at = now
  Request { task: @totals.task, worker: @worker, sent_at: now, ask, session }
}

// A commit that got no reply is sent again as it was. An empty one shows that the owner is alive.
fn Replica.next_commit(edit self) -> Changes {
  proved require @status is some(told) and told.owner == @worker and @totals.position >= told.end

  status = @status else panic("a running copy has heard from the log")
  changes = @uncommitted else @totals.process(status.arrived)
  @uncommitted = changes
  changes
}

fn Replica.is_overtaken(self) -> Bool {
  @order.give_way_to is some(position) and @totals.position < position
}

// As far as the log knows, an owner may have replayed all that it has fetched, and even resumed. So
// this drops the rest and asks for nothing, which shows that the other copy is really further on.
fn Replica.give_way(edit self) -> Ask {
  @fetched = Changes.empty(@totals.task, @totals.position)
  :fetch(@totals.position, 0, none)
}

fn Replica.bid(self) -> Bid? { (try @order.bid).bid_from(@totals.position) }

// Keeps two round trips of work in hand, so that replaying needn't wait for the network.
fn Replica.room(self, policy: Policy) -> Size {
  2 * policy.round_trip() * policy.replay_rate - (@fetched.end() - @totals.position)
}

pub fn Replica.receive(edit self, take reply: Reply) {
  // A reply moves the totals on only for the owner, and only up to the end of the log.
  claim @totals.position == old @totals.position
    or (reply.status.owner == @worker and @totals.position == reply.status.end)

  // It believes the reply to its open request, and no other.
  claim if old @asked_at == reply.asked_at { @status == reply.status } else { self == old self }

  // Anything else is a duplicate, or answers a request from before a crash.
  if @asked_at != reply.asked_at { return }

  @asked_at = none
  @status = reply.status
  @reading = Reading { asked_at: reply.asked_at, lag: reply.status.end - @totals.position }
  if @uncommitted.take() is some(changes) {
    // If the commit didn't end the log, this copy will have to replay what did.
    if reply.status.owner == @worker and reply.status.end == changes.end() {
      @totals.replay(changes, changes.end())
      @fetched = Changes.empty(@totals.task, @totals.position)
    }
  } else {
    @fetched = @fetched.between(@totals.position, @fetched.end())
    @fetched.append(reply.changes)
  }
}
