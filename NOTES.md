# Notes

README.md says what the words mean, and gives the rules that a new user meets first.

## Open questions about the spec
There are none.

## Rules that must always hold
1. A healthy task moves only to a copy within the allowed lag.
2. A task resumes, after a move or a crash, only when its owner has replayed the whole change log.
3. There are never more warm-up copies than that tick's budget, however late the orders arrive. A
   warm-up copy is one that replays a task which its worker doesn't believe it owns.
4. Totals after any move or crash equal those from processing each input once.
5. Only a task's one owner can add to its change log.
6. Once the faults stop, every task runs again, the load becomes even, every drain finishes and
   tasks stop moving, if a staying worker is working, the budget stays above 0 and a copy can get
   within the allowed lag. Without those, every task still runs again, if any worker is working.
7. A change log holds only inputs that have arrived.
8. A worker that has left owns no task, however late or often its messages arrive.
9. A healthy task never moves to a draining worker, and a drain never stretches the allowed lag or
   the budget.
10. A task that is down never waits for the budget, or spends it, to fail over or to reach a better
    copy, whatever the allowed lag and whatever the budget has been changed to.

## Other rules
### Health and downtime
- The timeout is four times the longer of the report interval and a round trip.
- A crashed owner can't be told from one whose messages are all lost. With the default settings, a
  live owner loses a task that way in about 1 run in 500 at 25% loss (`--loss 25 --seed 275`), and
  in 1 in 11 at 40%.
- No stop is so short that a worker is sure to keep its tasks
  (`--history 0 --budget 0 --seed 5 crash:1@45 restart:1@62`).
- Between a task's resume and its becoming healthy, a draining worker's bid within the allowed lag
  can win it, and the story calls a move a takeover.
- A task is down while its owner is stopped, cut off, silent or still replaying.

### Bids
- A warm-up is told to bid when the reports show it within the allowed lag, or it says that it's
  keeping up.
- A bid is about a round trip's input behind when it arrives. So with a smaller allowed lag a task
  may never move, though its copy keeps up (`--delay 1 --max-lag 10`).
- If the bidder crashes while its bid is on the way, the move still happens, and counts as a crash
  just after it (`join@0 wipe:3@125`).
- A bid that has been ordered may win until newer orders reach the copy, even if it's no longer
  wanted. That can be after a pause, under `budget:0` or after a silent owner's return. So the
  coordinator counts it as won until the log's reports show how it ended, or its worker is given up.
  It still calls off a move that no longer helps, and plans others meanwhile.

### Even load
- Every task weighs the same. The load is even when the numbers of tasks on any two working, staying
  workers differ by at most one. Each task on a worker that is draining, stopped or cut off is one
  move from even, even if no other worker is left.
- A worker's tasks aren't moved toward even load while the coordinator hasn't heard from it within
  the timeout, even if it's draining.
- Every planned move needs a slot, so with a budget of 0 none starts. That includes a task that is
  being rebuilt, which reaches an idle worker with no better copy only by a planned move
  (`--workers 2 crash:1@50 join@100`).

### The budget and its slots
- A free slot goes to a move off a draining worker before any other.
- Unless the budget is lowered, a warm-up keeps its slot while its move still helps, even if it
  can't get within the allowed lag. Its task then stays where it is, and a drain waits for it.
- A slot stays taken for two report intervals and one delay after its last order, even if its
  warm-up has ended, since the coordinator can't be sure of that.
- A budget event holds until the next. Its N has the range of `--budget`, and may repeat the present
  budget. Of several at one tick, the last stands, and the others only appear in the story.
- The extra slots of a higher budget are first used in the round at or after its tick.
- A lower budget gets no grace period. The coordinator knows the budget events ahead, and issues the
  permits that wouldn't fit to end at the event's very tick. A paused copy replays nothing more
  unless it wins its task, and its move waits for a slot like any other.

### Recovery
- A silent owner's task goes to the worker that would have the least to replay, counting the other
  tasks that it's rebuilding or has been told to bid for, even if that makes the load uneven. So a
  busy worker with a better copy can be passed over, even for one with none, and then take the task
  back (`join@0 crash:0@140 crash:3@140`).
- A task that is being rebuilt after a crash or a failover is taken over by a copy that is further
  on, if that worker would then have less to replay than the owner has now, counting all that each
  is rebuilding. Tasks are considered by number, and each goes where there would be least to replay.
  It's the same under "move at once".
- Either kind of task may go to a draining worker, which must then hand it on. When the records to
  replay are equal, a staying worker wins. For a takeover, the lowest number then does.
- A takeover is taken to need a report interval and two round trips. The task stays if its owner
  will have resumed it by then, or will by then have no more to replay in all than the copy has.
- If the copy is beyond the allowed lag, and the owner has fetched as far, the owner is first told
  to pause that rebuild. Otherwise the log couldn't be sure that the task is still down.
- After a planned move, no worker takes that rebuild over unless its new owner restarts. Another
  move toward even load may still move it.

### Draining
- The coordinator and the log server know at once who is staying, is draining or has left, whatever
  the network does.
- A second drain without an undrain between, or an undrain without a drain, is refused. Other events
  are allowed or refused as if there were no drain, and a drain outlasts them.
- A draining worker leaves at the end of the first tick in which it owns no task, even if it's
  stopped or cut off. A task isn't its own until it has won it, so the last working worker may leave
  while tasks are down. They then stay down until a restart, an undrain or a join
  (`--workers 1 join@0 crash:0@5 drain:1@6`).
- Until the log's reports show that a leaver's tasks have moved, the coordinator counts them as a
  draining worker's, with their moves still under way.
- A worker that has left and crashed needs a restart as well as an undrain.

### Workers and the log
- A worker keeps the state of every task that it has held, until its disk is wiped. When it
  restarts, it replays the tasks that it still owns from its checkpoint.
- A worker's replay rate goes first to tasks that are down, and then to warm-ups, nearest to the end
  first. Processing new input takes none of it.
- A commit that was sent before a crash is dropped if the log has already heard from the restarted
  worker, which then processes those inputs again.
- All nodes share one clock. The coordinator and the log server never crash, and change logs are
  never compacted.

### The command
- Events at the same tick happen in the order given. One that can't happen is refused before the
  run.
- Inputs depend only on the task and the offset. `--seed` changes only the network.
- The heading gives the starting budget.
- The story lists a warm-up as it begins. It lists it again if it goes on after its worker has
  crashed or left, or after a pause longer than the timeout.
- The story lists leavers by number, straight after that tick's moves.
- In the summary, replay counts as background work until the worker hears that it has won the task.
- A drain that's called off counts as neither finished nor still draining. A stopped or cut-off
  worker that hasn't left counts as still draining.
