# Warm Before Moving

A simulation of stream workers that leave a stateful task where it is until its new owner has nearly
caught up. The old owner carries on while the newcomer replays the task's change log in the
background. The command shows downtime, replayed records and progress toward even load, beside a
run of the same events in which tasks move at once.

## Running it

    stet build                                   # writes tmp/main
    tmp/main                                     # a fourth worker joins three busy ones
    tmp/main crash:1@50 restart:1@120            # a worker comes back, with its disk
    tmp/main wipe:1@50 restart:1@120 --ticks 800 # the same, without its disk
    tmp/main drain:2@0                           # a worker hands on its tasks, and leaves
    tmp/main join@0 budget:0@50 budget:3@200     # warm-ups are held back, and then opened up
    tmp/main join@0 join@0 --budget 1 --loss 20 --ticks 900
    tmp/main --help                              # sizes, rates, the allowed lag and the network

The first run prints what happened and a table of progress, and then a summary that begins:

                                          warm first  move at once
    downtime, in ticks summed over tasks           7           600
    longest outage, in ticks                       3           300
    records replayed in the background        66,920             0
    records replayed while down                  110        60,090

| Event | What happens at that tick |
|-|-|
| `join@TICK` | A new, empty worker starts. With no events, the run has `join@0`. |
| `crash:WORKER@TICK` | The worker stops. Its disk keeps its last checkpoint. |
| `wipe:WORKER@TICK` | The worker stops, if it was up, and its disk is lost. |
| `restart:WORKER@TICK` | A stopped worker starts again. |
| `cut:WORKER@TICK`, `heal:WORKER@TICK` | The worker is cut off from the network, or put back. |
| `drain:WORKER@TICK` | The worker hands on its tasks by warm-ups. When it owns none, it saves its copies and leaves. |
| `undrain:WORKER@TICK` | The drain is called off, or a worker that has left starts again from its disk. |
| `budget:N@TICK` | The budget becomes N. If that's lower, the warm-ups that were chosen first go on, and the others wait with what they have replayed. "Move at once" ignores it. |

The progress table shows a draining worker's load as `(4)`, and `-` for a worker that is stopped, is
cut off or has left. With a drain, the summary also says how many drains finished, how long the
longest took, and how many workers are still draining.

The same options always give the same run. The exit code is 2 for a wrong command line, and 3 if the
output can't be written. The change logs stay in memory, at about 25 bytes a record. A run with 300
workers, 5,000 tasks and 15 million records takes about 10 seconds, and 20 ticks of 100,000 small
tasks take about one.

## How it works

Three kinds of node exchange messages, which may be late, lost, repeated or out of order.

- **Workers** (src/worker.stet, src/replica.stet) run tasks, warm copies, save checkpoints and
  report how far each copy has got.
- **The coordinator** (src/coordinator.stet, src/plan.stet) reads those reports, and picks the move
  toward even load that has the least to replay. It pays for each warm-up with an expiring permit
  (src/budget.stet), so the budget holds even if an order to stop never arrives. It has the budget
  events as a timetable (src/timetable.stet), and makes the permits that a lower budget has no room
  for expire as that begins. When a copy seems close enough, or says that it's keeping up, it
  tells the worker to bid for the task. It counts each bid that it has ordered as won, until the log
  has reported on it. A task that is down needs no permit to fail over, or to be taken over
  mid-rebuild by a copy that is further on, if that leaves less to replay.
- **The log server** (src/partition.stet) decides each bid from the real lag, and from then on
  refuses the old owner's commits.

The coordinator and the log server know at once who is draining or has left. The coordinator moves
tasks off those workers first, and the log server refuses the bids that they mustn't win.

src/cluster.stet joins them up, and src/observer.stet takes the measurements.

## What's proved

The proofs cover every run, whatever the network loses, repeats or reorders. They don't say that a
run never stops with a panic, that a worker gets anything done, or that the command line is read and
the results are printed rightly. Those are only tested.

**Of the whole cluster**
- After every tick, there are no more warm-up copies than that tick's budget, which is the last
  budget event's, or else `--budget`. Any copy that replays counts as one, unless the log's last
  reply named it the owner. This limits warming and not moves: a healthy task can still move under a
  budget of 0 (see NOTES.md).
- Every copy's totals equal those from processing each input once, up to the point that the copy has
  reached.
- A healthy task moves only for a bid within the allowed lag, measured as the bid arrives. The log
  server judges health, as below, so an owner that's alive but unheard can lose its task at any lag.
- A healthy task never moves to a draining worker, and a worker that has left owns no task.
- After every tick, each worker that is still draining owns a task.
- A change log holds only inputs that have arrived.

**Of the log server and of a worker's copy, each by itself**
- A task is healthy from its owner's commit until the timeout passes, the owner fetches or the task
  moves. A new owner counts as rebuilding. If its bid arrived within `--delay`, it has at least
  three round trips before it's taken for dead.
- The log accepts any bid within the allowed lag that isn't out of date, unless it's from a worker
  that has left, or from a draining one for a healthy task. A bid says how far its copy had really
  replayed when it was sent. NOTES.md has the case of a crash just after that.
- The log's reply gives the true owner and end, as they are when it's sent. A copy believes only the
  reply to its open request, and forgets it in a crash.
- A copy resumes only when the log's last reply named it the owner, and it has replayed all that the
  log then held. Its commit starts where it has really got to.
- The log takes a commit just when it's from the owner, starts at the log's end, and hasn't been
  overtaken by a newer request from that owner.
- The replay that a worker counts for a tick is within its rate. That it counts all of it is only
  tested.

**Of the planning** (src/proofs/, src/budget.stet)
- For any loads, the count of moves from even is the fewest that would do. It's 0 just when the load
  is even, no move lowers it by more than one, and some move lowers it if a staying worker is working.
- Each new move that a plan adds toward even load lowers that count by one, where each task on a
  draining worker counts as a move. A move whose bid was already ordered is counted even if it
  doesn't. If the load is uneven, a staying worker seems alive, and the plan has so far left every
  task with its owner, the planner finds such a move.
- Those are the loads that the coordinator expects from its late reports, in one round. That it
  starts the moves that it finds, and that the real load becomes even, is only tested.
- The choice of a takeover names only a copy that the reports show further on, whose worker it then
  counts as having less to replay than the other had. That those counts are right, that it finds such
  a copy, and that the plan follows it, is only tested.
- Apart from moves toward even load, a plan gives nobody but its owner a task that the log reports as
  healthy, or as being rebuilt after a planned move. That the log tells planned moves from the others
  is only tested.
- A lower budget cuts a permit short only if other permits fill that budget. Those may belong to
  warm-ups that have just ended, so a warm-up can pause though the budget seems to have room.

## What's checked as it runs

The budget is checked again at every tick. Totals are checked against the input at each resume, and
for each running task at the end. A failed check stops the program.

## What's only tested

- That every task runs again, every drain finishes and the load becomes even, once faults stop.
  Random clusters get joins, crashes, lost disks, cuts and bad networks, with and without drains and
  budget events, and are checked from outside at every tick.
- That tasks stop moving: under "move at once", no move is wasted once the reports have caught up with
  the last join or drain.
- That a copy whose real lag keeps within the allowed lag gets its task, whatever the report interval.
- That a worker is draining just when the events say so, that one which has left has saved its
  copies and does nothing more, and that its leaving sets off no extra moves.
- That a lower budget goes to the warm-ups that were chosen first, that a higher one is used from the
  next round, and that a budget event changes nothing before its tick.
- That a task which is down soon reaches a better copy, with no budget and any allowed lag, and that
  under a budget of 0 a worker that returns makes an outage no more than a few ticks longer. Moves
  toward even load can still lengthen one, as they do under "move at once".
- That crashed workers' tasks are shared out evenly among workers that have no copies.
- That a task which resumes has replayed all that the log holds at that very tick.
- That tasks also recover with a budget of 0, or a lag too tight to meet, and that the load becomes
  even for a spell on a network that keeps losing up to 30% of messages.
- That a task which is really running moves only within the allowed lag, and not to a draining worker
  unless it has only just resumed, on a network that loses nothing and with no worker just back from a
  cut. And that no message takes longer than `--delay`.
- Which copy is warmed or takes over after a crash, that moves off a draining worker come first, and
  the reuse of disks.
- The printed numbers. On random runs of up to 7 tasks, both columns of the summary, the progress
  table and the lines for moves, leavers and resumes are compared with a second count
  (src/recount.tests). That count shares the nodes with the command, and believes each copy about its
  role. The lines for warm-ups are compared with what the copies did.
- That a run of 50,000 tasks takes at most a few times as long when workers join or fail or the budget
  falls, as does one of 3,000 workers when a third of them crash, and that 1,000 drains take at most a
  few times as long as 1,000 joins.
- The command line and the layout of the output.
