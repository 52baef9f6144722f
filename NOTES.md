# Notes

## Open questions about the spec
- **What is a healthy task?** A crashed owner can't be told from one whose messages are all lost.
  Here a task is healthy if the change log has heard from its owner within the timeout, and the
  owner was processing input then. An owner that is alive but unheard for that long can lose its
  task to a copy with any lag.
- **Is the allowed lag the reported one or the real one?** The real one. Reports are old when they
  are read, so the change log measures the lag again at the moment of the move. If the newcomer
  crashes while its bid is on the way, the move still happens, and counts as a crash just after it.
- **Does recovery from a crash spend the budget?** No. A warm-up copy is one that replays a task
  which another worker owns. A worker that rebuilds its own task never waits for the budget.
- **What is even load?** Every task weighs the same, and the numbers of tasks on any two working
  workers differ by at most one.

## Rules that must always hold
1. A healthy task moves only to a copy within the allowed lag.
2. A task resumes only after its new owner has replayed the rest of the change log.
3. There are never more warm-up copies than the budget, however late the orders arrive.
4. Totals after any move or crash equal those from processing each input once.
5. Only a task's one owner can add to its change log.
6. Once the faults stop, every task runs again and the load becomes even, if there is a budget and
   a copy can get within the allowed lag.
