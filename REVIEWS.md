# Reviews

## 2027-01-08, of 66ceb2e

### Bug: tasks that are down wait for the budget
**Input.** A worker comes back with its disk, while its 100 tasks are being rebuilt elsewhere:

    tmp/main --tasks 300 --history 1500 --input-rate 1 crash:1@50 restart:1@100 budget:0@0 budget:100@300

**The right answer.** The tasks that are down go back to worker 1 soon after tick 100, whatever the
budget is. The ticket and rule 10 of NOTES.md say that "a task that is down never waits for the
budget, whatever it has been changed to".

**What it did.** Worker 1 stands idle for 200 ticks, with copies that are about 50 records behind.
At tick 299, 44 tasks are still down, and they go back to it only when the budget opens. With other
budget events in the same run:

| Budget events | Task 298 resumes at | Longest outage | Downtime |
|-|-|-|-|
| `budget:100@0` | 126 | 81 | 7,027 |
| `budget:0@0 budget:100@300` | 305 | 264 | 19,589 |
| `budget:0@0` | 368 | 427 | 22,956 |
| `budget:2@0`, the default budget | 368 | 425 | 22,976 |

Twice the history recovers much sooner: with `--history 3000` and `budget:0@0`, the longest outage
is 83 ticks.

It also shows with the default 12 tasks, if the allowed lag is large. In `crash:1@50 restart:1@100
--max-lag 20000`, the longest outage is 69 ticks with `budget:4@0`, and 244 with `budget:0@0`. With
`budget:0@0 budget:4@150`, all four tasks that are down go back at ticks 152 to 154.

NOTES.md promises a better copy only to a task "with more than the allowed lag still to fetch". But
rule 10 has no such exception, and the owner has stated it in the ticket.

### For the owner to decide
These aren't counted as bugs, but each was seen and could hurt a user.
- **May a task that is down need a slot to reach an empty, idle worker?** In `--workers 2 crash:1@50
  join@100 --ticks 1200`, the longest outage is 549 ticks with `budget:2@0`, and 651 with
  `budget:0@0`, where the newcomer takes none of the rebuilds. Rule 10 can be read to forbid that too.
- **May a healthy task move long after `budget:0`?** NOTES.md lets a copy that was told to bid still
  win. That's 3 ticks after the pause in `join@0 budget:0@122`, but 452 ticks after it in
  `--input-rate 0 --history 2000 join@0 cut:3@30 budget:0@50 heal:3@500`.
- **May a failover go ahead after the owner is back?** In `--history 0 --input-rate 1 --budget 0
  cut:1@50 heal:1@76`, worker 1's four tasks have resumed by tick 80. At 84 to 86 they move away as
  healthy tasks, with no budget, and stop again. The load goes from 4 4 4 to 6 0 6, and stays there.
- **May a warm-up pause while the budget has room for it?** It does, as NOTES.md says, in `join@0
  budget:1@33 --workers 2 --tasks 8 --history 2000 --delay 1`. The cost is a few ticks.

The known fault of circling tasks is still there: the run in NOTES.md makes 109 moves in 600 ticks.

### What was tried
- 40,000 random runs of the built program, with every kind of event, events at the same tick, and
  loss, duplicates, long delays and tight lags. None panicked, moved a healthy task beyond the allowed
  lag or to a draining worker, or let a worker leave with a task. Those with no loss and time enough
  all recovered under "warm first", and became even where the budget and the lag allowed. Six didn't
  settle under "move at once", which looks like the known circling.
- On a quarter of those, that repeating the present budget changes nothing, and that budget events
  don't change the "move at once" column.
- Malformed and out-of-range events, the extremes of most options, 10 million ticks, 100,000 workers,
  a full disk for the output, and the sample runs in NOTES.md.
- Many crashes at once. They're slow only in a very large cluster: `--workers 10000 --tasks 50000
  --history 500 --input-rate 0 --replay-rate 10 --ticks 300` takes 50 s if 3,333 workers crash at
  tick 0, and 6 s if none does.
