// The settings that all nodes share. They also share one clock, which counts ticks.

pub type Tick = Size
pub type WorkerId = Size

// Where a worker is in a drain. The coordinator and the log server know this without any message.
pub type Standing = staying | draining | left

// These are bounded so that a rate times a number of ticks always fits in a Size.
pub type Count = Int where 0 <= it <= 10_000_000
pub type Positive = Int where 1 <= it <= 10_000_000

pub data Policy {
  max_lag: Size = 200,  // how many records a copy may be behind when a healthy task moves
  budget: Size = 2,  // how many warm-up copies there may be at once, until an event changes it
  replay_rate: Positive = 200,  // how many records a worker can replay in a tick
  report_every: Positive = 5,  // ticks between reports, and between the coordinator's orders
  checkpoint_every: Positive = 50,  // ticks between saves of a worker's state to its disk
  max_delay: Positive = 3,  // ticks that a message may take, unless it's lost
}

// A request that has had no reply for this long will never get one.
pub fn Policy.round_trip(self) -> Size { 2 * @max_delay }

// A node that hasn't been heard for longer than this is taken for dead. It leaves time for a few
// messages in a row to be lost.
pub fn Policy.timeout(self) -> Size {
  claim result == max(4 * @report_every, 8 * @max_delay)

  4 * max(@report_every, @round_trip())
}

// How many records a worker can replay from its report until another has taken over a rebuild. That
// needs a round, an order, a bid, and the new owner's first fetch.
pub fn Policy.takeover_slack(self) -> Size { (@report_every + 2 * @round_trip()) * @replay_rate }

// The policy to compare with: every task moves as soon as the load calls for it, however far behind
// its new owner is.
pub fn Policy.without_warming(self) -> Policy {
  Policy { ..self, max_lag: 1 << 56, budget: 1 << 56 }
}

test "the timeout follows the slower of reports and round trips" {
  expect Policy {}.timeout() == 24
  expect Policy { report_every: 10 }.timeout() == 40
}
