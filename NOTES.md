# Notes

## Open questions about the spec
- **What is a healthy task?** A crashed owner can't be told from one whose messages are all lost.
  Here a task is healthy if the change log has heard from its owner within the timeout, and the
  owner was processing input then. An owner that is alive but unheard for that long can lose its
  task to a copy with any lag. With the default settings, that happens in about 1 run in 500 at 25%
  loss (`--loss 25 --seed 275`), and in 1 in 11 at 40%. A longer timeout would make it rarer, but
  lengthen the outage after every crash.
- **Is the allowed lag the reported one or the real one?** The real one. Reports are old when they
  are read, so the change log measures the lag again at the moment of the move. If the newcomer
  crashes while its bid is on the way, the move still happens, and counts as a crash just after it
  (`join@0 wipe:3@125`). A bid is about a round trip's input behind when it arrives, so with a smaller
  allowed lag a task may never move, though its copy keeps up (`--delay 1 --max-lag 10`).
- **Should a crashed owner's task always go to the best copy?** Here a worker that's busy rebuilding
  other tasks can be passed over, even for one with no copy. The better copy then takes the task
  back, which costs 17 more ticks in `join@0 crash:0@140 crash:3@140`. Going straight to the best copy
  would save those, but could pile the rebuilds on one worker.
- **Does recovery from a crash spend the budget?** No. A warm-up copy is one that replays a task
  which its worker doesn't believe it owns. A task that is down never waits for the budget.
- **What is even load?** Every task weighs the same, and the numbers of tasks on any two working
  workers differ by at most one.

## Rules that must always hold
1. A healthy task moves only to a copy within the allowed lag.
2. A task resumes, after a move or a crash, only when its owner has replayed the whole change log.
3. There are never more warm-up copies than the budget, however late the orders arrive.
4. Totals after any move or crash equal those from processing each input once.
5. Only a task's one owner can add to its change log.
6. Once the faults stop, every task runs again and the load becomes even, if there is a budget and
   a copy can get within the allowed lag. Without those, every task still runs again.
7. A change log holds only inputs that have arrived.

## Other rules
- All nodes share one clock. The coordinator and the log server never crash, and change logs are
  never compacted.
- The timeout is four times the longer of the report interval and a round trip (twice `--delay`).
- A task is down while its owner is stopped, cut off, silent beyond the timeout or still replaying.
- A silent owner's task goes to the worker that would have the least to replay, counting the other
  tasks that it's rebuilding, even if that makes the load uneven.
- A task that is being rebuilt, with more than the allowed lag still to fetch, goes to any copy that
  is further on, such as the one on a restarted worker's disk.
- A worker that restarts, and is heard again before the timeout, keeps its tasks and replays from its
  checkpoint. The timeout runs from its last message, so with the default settings a stop of more
  than 20 ticks can lose them.
- A commit that was sent before a crash is dropped if the log has already heard from the restarted
  worker, which then processes those inputs again.
- A worker keeps the state of every task that it has held, until its disk is wiped.
- A worker's replay rate goes first to tasks that are down, and then to warm-ups, nearest to the end
  first. Processing new input takes none of it.
- Replay counts as background work until the worker hears that it has won the task.
- Every move toward even load needs a slot of the budget, so with `--budget 0` there are none. A slot
  stays taken for two report intervals and one delay after its last order.
- A warm-up that can't get within the allowed lag keeps its slot, and its task stays where it is.
- A task whose owner is stopped or cut off counts as one move from even, even if no worker is left.
- A warm-up is listed as it begins. It's listed again if it goes on after its worker has crashed, or
  after a pause longer than the timeout.
- "Move at once" is the same run with no limit on lag or on the budget.
- Events at the same tick happen in the order given. One that can't happen is refused before the run.
- Inputs depend only on the task and the offset. `--seed` changes only the network.
