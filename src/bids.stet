// A task changes owner only by a bid, and each bid has a purpose. The coordinator has to know it
// for as long as the new owner rebuilds, since a takeover mustn't undo a planned move. So the
// purpose travels in a circle, through these types in turn:
//
// 1. The coordinator chooses it, and sends it to a copy in a `BidOrder`.
// 2. The copy repeats it to the log in each `Bid`.
// 3. If the bid wins, the log keeps it in the new owner's `Tenure`, and reports it in each
//    `partition.Status`.
// 4. Until such a report comes, the coordinator remembers the order as an `OpenBid`.
//
// `View.purpose` reads the last two, and recovery leaves a planned move's rebuild alone.
import ./policy { Policy, Tick, WorkerId }

// Counts a task's changes of owner. A bid names the epoch that it means to end, so it can win only
// once, and not at all after another bid has won.
pub type Epoch = Size

pub type Purpose =
  | planned_move  // It's a move toward even load.
  | recovery      // It's a failover, a takeover mid-rebuild or an owner's return to its own task.

pub data BidOrder { epoch: Epoch, purpose: Purpose = :recovery }

// `position` is how far the bidder's copy has got.
pub data Bid { epoch: Epoch, position: Size, purpose: Purpose = :recovery }

pub fn BidOrder.bid_from(self, position: Size) -> Bid {
  Bid { epoch: @epoch, position, purpose: @purpose }
}

// What the log remembers of why a task is with its owner, and so of what a rebuild there is for.
pub type Tenure {
  pub readonly purpose: Purpose = :recovery,
  session: Tick = 0,  // the owner's, when it won
}

pub fn Tenure.initial() -> Tenure { Tenure {} }

// A bid that wins a silent owner's task is a failover, whatever it was ordered for.
pub fn Tenure.won_by(bid: Bid, session: Tick, was_silent: Bool) -> Tenure {
  Tenure { purpose: if was_silent { :recovery } else { bid.purpose }, session }
}

// A request from another session shows that the owner has restarted, so that its rebuild is now one
// after a crash.
pub fn Tenure.hear_owner(edit self, session: Tick) {
  if session != @session { @purpose = :recovery }
}

// A bid that the coordinator has ordered, and that may have won since the log's last report.
pub data OpenBid { bidder: WorkerId, order: BidOrder, ordered_at: Tick }

// The last tick at which such a bid can reach the log, unless messages are lost or it's ordered
// again.
pub fn OpenBid.last_arrival(self, policy: Policy) -> Int {
  called_off_at = @ordered_at + policy.report_every + policy.max_delay

  // In each tick a worker reads its orders before it sends, so its last bid is from the one before.
  last_sent_at = called_off_at - 1
  last_sent_at + policy.max_delay
}
