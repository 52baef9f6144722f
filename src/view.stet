// What the coordinator knows in one round, and how it reads that. It makes no choices.
import ./bids { OpenBid, Purpose }
import ./inputs { TaskId }
import ./partition { Status }
import ./policy { Standing, WorkerId }

// What the newest reports say, who is drained right now, and what the reports may not show yet.
pub data View {
  tasks: List<Status>,
  positions: Map<WorkerId, Map<TaskId, Size>>,  // only of the workers that seem to be alive
  drained: Map<WorkerId, Standing> = Map(),
  bids: Map<TaskId, OpenBid> = Map(),  // only by those workers
}

pub fn View.standing(self, worker: WorkerId) -> Standing { @drained.get(worker) else :staying }

pub fn View.is_drained(self, worker: WorkerId) -> Bool { @standing(worker) is not :staying }

// Whether a plan allows for this worker's tasks: it seems to be alive, or it has left. The tasks
// that old reports still give a leaver have really moved, and if the plan forgot them, it would
// fill their places with others.
pub fn View.includes(self, worker: WorkerId) -> Bool {
  @positions.has(worker) or @standing(worker) is :left
}

pub fn View.is_on_drained(self, task: TaskId) -> Bool { @is_drained(@tasks[task].owner) }

// How many records this worker would have to replay to run the task.
pub fn View.lag(self, task: TaskId, worker: WorkerId) -> Size {
  // The worker's report may be newer than the log's.
  max(@tasks[task].end - @position(task, worker), 0)
}

fn View.position(self, task: TaskId, worker: WorkerId) -> Size {
  if @positions.get(worker) is some(held) {
    return held.get(task) else 0  // With no copy, it starts from nothing.
  }

  // An owner that only the log can hear may have replayed all that it has asked for.
  :rebuilding(reach) = @tasks[task].health else panic("any other worker has reported")
  reach
}

// The task's owner has gone silent, and no worker has been told to bid for it.
pub fn View.is_orphan(self, task: TaskId) -> Bool {
  @tasks[task].health is :silent and not @bids.has(task)
}

pub fn View.orphans(self) -> List<TaskId> {
  all_tasks: List<TaskId> = List.filled_by(@tasks.size, task => task)
  all_tasks.filter(task => @is_orphan(task))
}

// The worker that is rebuilding the task, supposing that its open bid has won.
pub fn View.rebuilder(self, task: TaskId) -> WorkerId? {
  bidder = @bids.get(task)?.bidder
  if @has_planned_bid(task) { return bidder }

  owner = @tasks[task].owner
  match @tasks[task].health {
    :running => none
    :silent => bidder
    // A takeover is called off if the owner has caught up with the copy.
    :rebuilding(_) => if bidder is some(to) and @lag(task, to) < @lag(task, owner) {
      to
    } else {
      owner
    }
  }
}

// The worker's position, if the log would refuse it the task for all that the owner has fetched.
pub fn View.blocked_at(self, task: TaskId, worker: WorkerId, max_lag: Size) -> Size? {
  :rebuilding(reach) = @tasks[task].health else return none
  position = @position(task, worker)
  if position <= reach and @lag(task, worker) > max_lag { position } else { none }
}

// What the task's rebuild is for. A planned move may have won since the log's report.
pub fn View.purpose(self, task: TaskId) -> Purpose {
  if @has_planned_bid(task) { :planned_move } else { @tasks[task].purpose }
}

fn View.has_planned_bid(self, task: TaskId) -> Bool {
  @bids.get(task)?.order.purpose == :planned_move
}
