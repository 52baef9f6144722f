// The coordinator reads reports and sends orders. Each round's orders are complete, so a round that
// is lost is made up for by the next.
import ./bids { OpenBid }
import ./budget { Budget, Permit, Slot }
import ./inputs { TaskId }
import ./partition { Status }
import ./plan { Move, Plan }
import ./policy { Policy, Standing, Tick, WorkerId }
import ./round { Round }
import ./timetable { Timetable }
import ./view { View }
import ./worker { LagReport, Orders }

// The log server's report, which has the status of every task.
pub data LogReport { sent_at: Tick, tasks: List<Status> }

// Whether the report shows how the bid ended. It has seen all the requests of its own tick.
fn LogReport.settles(self, task: TaskId, bid: OpenBid, policy: Policy) -> Bool {
  @tasks[task].epoch != bid.order.epoch or @sent_at >= bid.last_arrival(policy)
}

pub type Coordinator {
  pub readonly budget: Budget,
  log_report: LogReport? = none,
  lag_reports: Map<WorkerId, LagReport> = Map(),
  moves: List<Move> = [],              // These are being warmed for.
  bids: Map<TaskId, OpenBid> = Map(),  // The log has yet to report on these.
}
  // It has one budget for good.
  claim every method { @budget.continues(old @budget) }
  claim every method except [round, plan_moves] { @budget.now == old @budget.now }

pub fn Coordinator.new(timetable: Timetable) -> Coordinator {
  claim result.budget.timetable == timetable and result.budget.now == 0

  Coordinator { budget: Budget.new(timetable) }
}

pub fn Coordinator.read_log_report(edit self, take report: LogReport) {
  if @log_report is some(newest) and newest.sent_at > report.sent_at { return }
  @log_report = report
}

pub fn Coordinator.read_lag_report(edit self, take report: LagReport) {
  if @lag_reports.get(report.worker) is some(newest) and newest.sent_at > report.sent_at { return }
  @lag_reports[report.worker] = report
}

// Returns the orders for each worker that seems to be alive. `drained` has those that aren't
// staying.
pub fn Coordinator.round(
  edit self,
  drained: Map<WorkerId, Standing>,
  policy: Policy,
  now: Tick,
) -> Map<WorkerId, Orders> {
  // Every permit in the orders comes from that budget.
  claim every _, orders in result { orders.are_paid_by(@budget) }
  claim @budget.now == now or @budget.now == old @budget.now

  view = @view(drained, policy, now) else return Map()
  var plan = Plan.new(view, policy.takeover_slack())
  permits = @plan_moves(edit plan, view, policy, now)

  var round = Round.new(view, now)
  for task, runner in plan.runners {
    invariant round.is_paid_by(@budget)

    if view.standing(runner) is :left { continue }
    round.order_to_run(view, task, runner)
    round.order_to_give_way(view, task, runner, policy.max_lag)
  }

  for move in @moves {
    invariant round.is_paid_by(@budget)

    round.order_to_warm(view, move, permits[move.task], @is_ready(view, move, policy))
  }

  Round { orders, bids, .. } = take round
  @bids = bids
  orders
}

// Whether the move's copy seems close enough for its bid to win.
fn Coordinator.is_ready(self, view: View, move: Move, policy: Policy) -> Bool {
  @lag_reports[move.to].keeping_up.has(move.task) or view.lag(move.task, move.to) <= policy.max_lag
}

fn Coordinator.view(self, drained: Map<WorkerId, Standing>, policy: Policy, now: Tick) -> View? {
  var positions = Map<WorkerId, Map<TaskId, Size>>()
  for id, report in @lag_reports {
    if drained.get(id) is some(:left) { continue }
    if now - report.sent_at <= policy.timeout() { positions[id] = report.positions }
  }

  log = try @log_report
  var bids = copy @bids
  bids.retain((task, bid) => positions.has(bid.bidder) and not log.settles(task, bid, policy))
  View { tasks: log.tasks, positions, drained, bids }
}

// Carries on with the moves that are still useful, and then starts more while the budget lasts.
// They ask for permits in the order that they were chosen, so a lower budget goes to the earliest.
fn Coordinator.plan_moves(
  edit self,
  edit plan: Plan,
  view: View,
  policy: Policy,
  now: Tick,
) -> Map<TaskId, Permit> {
  claim every _, permit in result { @budget.has_issued(permit) }
  claim @budget.now == now

  @budget.advance(now)
  var permits = Map<TaskId, Permit>()
  bidding = plan.record_open_bids(view)
  for move in copy @moves {
    // A move that has lost its slot to a lower budget is a candidate like any other.
    if not @budget.holds(slot_of(move)) { continue }
    if plan.is_useful(view, move) { plan.add(move) } else if not bidding.has(move) { continue }
    permits[move.task] = @permit(move, policy) else panic("the move has a slot")
  }

  var candidates = plan.candidates(view)
  while @budget.has_room() and plan.cheapest_move(view, edit candidates) is some(move) {
    permits[move.task] = @permit(move, policy) else panic("the budget has room")
    plan.add(move)
  }

  @moves = permits.keys().map(task => plan.moves[task])
  permits
}

// A permit lasts just long enough for warming to go on when one round's orders are lost. A longer
// one would keep its slot from the next warm-up for longer.
fn Coordinator.permit(edit self, move: Move, policy: Policy) -> Permit? {
  ticks = 2 * policy.report_every + policy.max_delay
  @budget.permit(slot_of(move), ticks)
}

fn slot_of(move: Move) -> Slot { Slot { task: move.task, worker: move.to } }
