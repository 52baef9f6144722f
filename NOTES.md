# Notes

## Open questions about the spec
None.

## Rules that must always hold
1. A healthy task moves only to a copy within the allowed lag.
2. A task resumes, after a move or a crash, only when its owner has replayed the whole change log.
3. There are never more warm-up copies than that tick's budget, however late the orders arrive.
4. Totals after any move or crash equal those from processing each input once.
5. Only a task's one owner can add to its change log.
6. Once the faults stop, every task runs again, the load becomes even, every drain finishes and tasks
   stop moving, if a staying worker is working, the budget stays above 0 and a copy can get within the
   allowed lag. Without those, every task still runs again, if any worker is working.
7. A change log holds only inputs that have arrived.
8. A worker that has left owns no task, however late or often its messages arrive.
9. A healthy task never moves to a draining worker, and a drain never stretches the allowed lag or
   the budget.
10. A task that is down never waits for the budget to fail over or to reach a better copy, whatever
    the budget has been changed to.

## Other rules
### Settled by the owner
- **What is a healthy task?** A crashed owner can't be told from one whose messages are all lost.
  Here a task is healthy if the change log has heard from its owner within the timeout, and the
  owner was processing input then. An owner that is alive but unheard for that long can lose its
  task to a copy with any lag. With the default settings, that happens in about 1 run in 500 at 25%
  loss (`--loss 25 --seed 275`), and in 1 in 11 at 40%. A longer timeout would make it rarer, but
  lengthen the outage after every crash.
- **Is the allowed lag the reported one or the real one?** The real one. Reports are old when they
  are read, so the change log measures the lag again at the moment of the move. If the newcomer
  crashes while its bid is on the way, the move still happens, and counts as a crash just after it
  (`join@0 wipe:3@125`). A bid is about a round trip's input behind when it arrives, so with a smaller
  allowed lag a task may never move, though its copy keeps up (`--delay 1 --max-lag 10`).
- **Should a crashed owner's task always go to the best copy?** Here a worker that's busy rebuilding
  other tasks can be passed over, even for one with no copy. The better copy then takes the task
  back, which costs 15 more ticks in `join@0 crash:0@140 crash:3@140`. Going straight to the best copy
  would save those, but could pile the rebuilds on one worker.
- **Does recovery from a crash spend the budget?** No. A warm-up copy is one that replays a task
  which its worker doesn't believe it owns. A task that is down never waits for the budget.
- **What is even load?** Every task weighs the same, and the numbers of tasks on any two working,
  staying workers differ by at most one. Each task on a draining worker is one move from even.
- **May the last working worker leave while tasks are down?** Yes, as soon as it owns nothing, since
  a task isn't its own until it has won it. The tasks then stay down until a restart, an undrain or a
  join (`--workers 1 join@0 crash:0@5 drain:1@6`).
- **May the coordinator know the budget events ahead?** Yes, so a lower budget gets no grace period.
  The permits that wouldn't fit are issued to end at the event's very tick. Nothing that's printed for
  an earlier tick changes.
- **May a task that is down need a slot to reach an idle worker?** Yes, if that has no better copy. It
  gets a rebuild that's under way only by a move toward even load (`--workers 2 crash:1@50 join@100`).
- **May a bid win when it's no longer wanted?** Yes, if it was already ordered, until newer orders
  reach the copy. That can be after a pause, even under `budget:0`, or after a silent owner's return.
  A paused copy replays nothing more unless it wins.
- **May a warm-up pause though the budget seems to have room?** Yes, behind one that has just ended.
  That still holds its slot for the usual time, since the coordinator can't be sure that it has stopped.
- **Is a short stop safe?** No length of stop guarantees that a worker keeps its tasks (`--history 0
  --budget 0 --seed 5 crash:1@45 restart:1@62`).

### Changing the budget
- `budget:N@TICK` sets the budget from that tick until the next such event. N has the range of
  `--budget`, and may repeat the present budget. Of several at one tick, the last stands, and the
  others do nothing but appear in the story.
- The extra slots of a higher budget are first used in the coordinator's round at or after that tick.
- A lower budget's slots go to the warm-ups that were chosen first. The others stop at that tick, keep
  what they have replayed, and wait for a slot like any other move.
- The heading gives the starting budget, and "move at once" ignores these events.

### Draining
- A worker is draining from its drain until it leaves or is undrained. One that isn't drained is
  staying. The coordinator and the log server know which at once, whatever the network does.
- A second drain without an undrain between, or an undrain without a drain, is refused. Other events
  are allowed or refused as if there were no drain, and a drain outlasts them.
- A draining worker goes on running its tasks, which move by the usual warm-ups. Each planned move
  brings the load one closer to even. If a task can't move, it stays, and the drain waits.
- A free slot goes to a move off a draining worker before any other. A warm-up under way keeps its
  slot while it still helps.
- A task that is down may go to a draining worker, which must then hand it on. When the records to
  replay are equal, a staying worker wins.
- At the end of the first tick in which a draining worker owns no task, it saves all its copies and
  stops, even if it's already stopped or cut off. The coordinator and the log server know at once.
- As with any worker, a draining one's tasks aren't moved toward even load while the coordinator
  hasn't heard from it within the timeout.
- Leaving sets off no extra moves. Until the log's reports show that a leaver's tasks have moved, the
  coordinator counts them as a draining worker's, with their moves still under way.
- Undrain calls off an unfinished drain, which then counts as neither finished nor still draining. A
  worker that has left starts again from its disk, unless it's crashed and so needs a restart too.
- The story lists leavers by number, straight after that tick's moves. The progress table shows a
  working, draining worker's load as `(4)`, and one that has left as `-`.
- A run with a drain event has three more rows in its summary. A stopped or cut-off worker that
  hasn't left counts as still draining.

### The rest
- All nodes share one clock. The coordinator and the log server never crash, and change logs are
  never compacted.
- The timeout is four times the longer of the report interval and a round trip (twice `--delay`).
- A task that has just resumed becomes healthy only when its first commit reaches the log. Until then
  a draining worker's bid within the allowed lag can win it, and the story calls a move a takeover.
- A task is down while its owner is stopped, cut off, silent beyond the timeout or still replaying.
- A silent owner's task goes to the worker that would have the least to replay, counting the other
  tasks that it's rebuilding, even if that makes the load uneven. A failover that has been ordered
  counts as such a rebuild, until the log reports on it or its worker is given up.
- A task that is being rebuilt after a crash or a failover goes to a copy that is further on, if that
  worker would then have less to replay than the owner has now, counting all that each is rebuilding.
  Tasks are considered by number, and each goes where there would be least to replay. A tie goes to a
  staying worker, and then to the lowest number. This needs no slot or warm-up, whatever the allowed
  lag, and is the same under "move at once".
- Such a takeover is taken to need a report interval and two round trips. The task stays if its owner
  will have resumed it by then, or will by then have no more to replay in all than the copy has.
- If the copy is beyond the allowed lag, and the owner has fetched as far, the owner is first told to
  pause that rebuild. Otherwise the log couldn't be sure that the task is still down.
- After a planned move, which is one toward even load, no worker takes that rebuild over unless its
  new owner restarts. Another move toward even load may still move it.
- A worker that restarts replays the tasks that it still owns from its checkpoint.
- A commit that was sent before a crash is dropped if the log has already heard from the restarted
  worker, which then processes those inputs again.
- A worker keeps the state of every task that it has held, until its disk is wiped.
- A worker's replay rate goes first to tasks that are down, and then to warm-ups, nearest to the end
  first. Processing new input takes none of it.
- Replay counts as background work until the worker hears that it has won the task.
- Every move toward even load needs a slot of the budget, so with `--budget 0` there are none. A slot
  stays taken for two report intervals and one delay after its last order.
- A warm-up is told to bid when the reports show it within the allowed lag, or it says that it's
  keeping up. So one whose real lag keeps within that gets its task, whatever the report interval.
- A move whose bid has been ordered counts as made, until the log's reports show how it ended. It's
  still called off if it no longer helps, and other moves are planned meanwhile.
- A warm-up that can't get within the allowed lag keeps its slot, and its task stays where it is.
- A task whose owner is stopped or cut off counts as one move from even, even if no worker is left.
- A warm-up is listed as it begins. It's listed again if it goes on after its worker has crashed or
  left, or after a pause longer than the timeout.
- "Move at once" is the same run with no limit on lag or on the budget.
- Events at the same tick happen in the order given. One that can't happen is refused before the run.
- Inputs depend only on the task and the offset. `--seed` changes only the network.
