// One task's part of the log server: its change log, and who may add to it.
//
// The coordinator only proposes moves, from reports that are already old. A move happens here,
// where the real lag is known, and in the same step the old owner loses the right to commit.
import ./bids { Bid, Epoch, Purpose, Tenure }
import ./inputs { TaskId }
import ./policy { Policy, Standing, Tick, WorkerId }
import ./totals { Changes, Totals }

pub type Ask = commit(Changes) | fetch(start: Size, count: Size, bid: Bid?)

pub data Request {
  task: TaskId,
  worker: WorkerId,
  sent_at: Tick,
  ask: Ask,
  session: Tick = 0,  // when the copy sent its first request since its worker last started
}

// It commits none but the first `arrived` inputs.
pub spec fn Request.is_within(self, arrived: Int) -> Bool {
  if @ask is :commit(changes) { changes.end() <= arrived } else { true }
}

pub type Health =
  | running
  // The owner has asked for the records up to here, and can't be further.
  | rebuilding(reach: Size)
  | silent

pub data Status {
  owner: WorkerId,
  epoch: Epoch,
  health: Health,
  end: Size,  // how many records the change log holds
  arrived: Size,  // how many inputs have arrived, whether or not they've been processed
  purpose: Purpose = :recovery,  // what the owner's rebuild is for, if it has one
}

pub data Reply { asked_at: Tick, status: Status, changes: Changes }

pub type Partition {
  pub readonly changes: Changes,
  pub readonly arrived: Size,
  pub readonly owner: WorkerId,
  pub readonly epoch: Epoch = 0,
  heard_at: Tick = 0,              // when the owner sent the newest request that has come
  last_health: Health = :running,  // what that request showed
  tenure: Tenure = Tenure.initial(),
}
  claim @last_health is not :silent
  claim @changes.start == 0
  // The log holds only inputs that have arrived.
  claim @changes.end() <= @arrived
  // Only a request can move the task, change its health or add to its log.
  claim every method except [handle, hear_owner] {
    identical(self, Partition { ..old self, arrived: @arrived })
  }

// Starts a task whose owner has already processed `history` inputs.
pub fn Partition.new(task: TaskId, owner: WorkerId, history: Size) -> Partition {
  claim result.owner == owner and result.heard_at == 0 and result.last_health is :running
  claim result.changes.task == task
    and result.changes.end() == history
    and result.arrived == history

  Partition { changes: Totals.new(task).process(history), arrived: history, owner }
}

pub fn Partition.add_inputs(edit self, count: Size) {
  claim @arrived == old @arrived + count

  @arrived += count
}

pub fn Partition.status(self, policy: Policy, now: Tick) -> Status {
  claim result.owner == @owner and result.epoch == @epoch
  claim result.end == @changes.end() and result.arrived == @arrived
  claim result.health == if now - @heard_at > policy.timeout() { :silent } else { @last_health }

  Status {
    owner: @owner,
    epoch: @epoch,
    health: @health(policy, now),
    end: @changes.end(),
    arrived: @arrived,
    purpose: @tenure.purpose,
  }
}

fn Partition.health(self, policy: Policy, now: Tick) -> Health {
  if now - @heard_at > policy.timeout() { :silent } else { @last_health }
}

fn Partition.accepts(self, bid: Bid, bidder: Standing, policy: Policy, now: Tick) -> Bool {
  if bid.epoch != @epoch or bidder is :left { return false }

  is_close = @changes.end() - bid.position <= policy.max_lag
  match @health(policy, now) {
    :running => is_close and bidder is :staying
    :rebuilding(reach) => is_close or bid.position > reach
    :silent => true
  }
}

// `sender` is how the request's worker stands now, which may have changed since it was sent.
pub fn Partition.handle(
  edit self,
  request: Request,
  sender: Standing,
  policy: Policy,
  now: Tick,
) -> Reply {
  require request.task == @changes.task
  proved require request.is_within(@arrived)

  // A healthy task moves only to a copy within the allowed lag. One that is being rebuilt may also
  // go to a copy that's ahead of its owner.
  claim if @owner != old @owner and now - old @heard_at <= policy.timeout() {
    request.ask is :fetch(_, _, some(bid))
      and (@changes.end() - bid.position <= policy.max_lag
        or (old @last_health is :rebuilding(reach) and bid.position > reach))
  }

  // No task moves to a worker that has left, and no healthy one to a worker that is draining.
  claim if sender is :left { @owner == old @owner }
  claim if sender is :draining and (old self).status(policy, now).health is :running {
    @owner == old @owner
  }

  // Any task moves only to the sender of a bid for the current epoch, which that ends.
  claim if @owner == old @owner {
    @epoch == old @epoch
  } else {
    @owner == request.worker
      and @epoch == old @epoch + 1
      and request.ask is :fetch(_, _, some(bid))
      and bid.epoch == old @epoch
  }

  // A task becomes healthy with its owner's commit, and only its owner or a move can end that. A
  // winning bid counts as the new owner's first request.
  claim if @owner != old @owner or (request.worker == @owner and request.sent_at >= old @heard_at) {
    @heard_at == request.sent_at and match request.ask {
      :commit(_) => @last_health is :running
      :fetch(start, count, _) => @last_health is :rebuilding(reach) and reach == start + count
    }
  } else {
    @heard_at == old @heard_at and @last_health == old @last_health
  }

  // A new owner isn't taken for dead before it has had three round trips to be heard again.
  claim if @owner != old @owner and now - request.sent_at <= policy.max_delay {
    every later: Tick {
      if later <= now + 6 * policy.max_delay { @status(policy, later).health is not :silent }
    }
  }

  // Otherwise, a bid for the current epoch always wins if it's within the allowed lag, or the owner
  // has gone silent.
  claim if request.ask is :fetch(_, _, some(bid))
      and bid.epoch == old @epoch
      and (sender is :staying
        or (sender is :draining and (old self).status(policy, now).health is not :running)) {
    if @changes.end() - bid.position <= policy.max_lag or now - old @heard_at > policy.timeout() {
      @owner == request.worker
    }
  }

  // The log grows exactly when its owner's newest request is a commit, made after replaying all
  // that it already holds.
  claim if request.worker == old @owner
      and request.sent_at >= old @heard_at
      and request.ask is :commit(changes)
      and changes.start == (old @changes).end() {
    @changes.end() == changes.end()
  } else {
    @changes.end() == (old @changes).end()
  }

  // It stays as it is while its owner catches up, so the end that the owner was told is the end.
  claim if @last_health is :rebuilding(_) { @changes.end() == (old @changes).end() }

  claim @changes.task == old @changes.task and @arrived == old @arrived

  // The reply names its request, and gives the true owner and end, as they are after that request.
  claim result.asked_at == request.sent_at and result.changes.task == request.task
  claim result.status.owner == @owner and result.status.end == @changes.end()
  claim result.status == @status(policy, now)

  // A fetch gets all that it asked for, as far as the log goes.
  claim if request.ask is :fetch(start, count, _) {
    result.changes.start == start and result.changes.end() == min(start + count, @changes.end())
  }

  if request.ask is :fetch(_, _, some(bid))
      and request.worker != @owner
      and @accepts(bid, sender, policy, now) {
    @tenure = Tenure.won_by(bid, request.session, was_silent: @health(policy, now) is :silent)
    @owner = request.worker
    @epoch += 1
    @heard_at = request.sent_at
  }

  if request.worker == @owner { @hear_owner(request) }

  fetched = match request.ask {
    :commit(_) => Changes.empty(request.task, @changes.end())
    :fetch(start, count, _) => @changes.between(start, min(start + count, @changes.end()))
  }

  Reply { asked_at: request.sent_at, status: @status(policy, now), changes: fetched }
}

fn Partition.hear_owner(edit self, request: Request) {
  proved require request.is_within(@arrived)

  // An overtaken commit may be from before a crash, and the owner may since have been told the end.
  if request.sent_at < @heard_at { return }

  @tenure.hear_owner(request.session)
  @heard_at = request.sent_at
  @last_health = match request.ask {
    :commit(_) => :running
    :fetch(start, count, _) => :rebuilding(start + count)
  }

  // A commit that's sent again starts before the end, and so is only added once.
  if request.ask is :commit(changes) and changes.start == @changes.end() {
    @changes.append(changes)
  }
}
