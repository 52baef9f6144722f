# Reviews

## 2027-01-08, of 66ceb2e

### Bug: tasks that are down wait for the budget
**Input.** A worker comes back with its disk, while its 100 tasks are being rebuilt elsewhere:

    tmp/main --tasks 300 --history 1500 --input-rate 1 crash:1@50 restart:1@100 budget:0@0 budget:100@300

**The right answer.** The tasks that are down go back to worker 1 soon after tick 100, whatever the
budget is. The ticket and rule 10 of NOTES.md say that "a task that is down never waits for the
budget, whatever it has been changed to".

**What it did.** Worker 1 stands idle for 200 ticks, with copies that are about 50 records behind.
At tick 299, 44 tasks are still down, and they go back to it only when the budget opens. With other
budget events in the same run:

| Budget events | Task 298 resumes at | Longest outage | Downtime |
|-|-|-|-|
| `budget:100@0` | 126 | 81 | 7,027 |
| `budget:0@0 budget:100@300` | 305 | 264 | 19,589 |
| `budget:0@0` | 368 | 427 | 22,956 |
| `budget:2@0`, the default budget | 368 | 425 | 22,976 |

Twice the history recovers much sooner: with `--history 3000` and `budget:0@0`, the longest outage
is 83 ticks.

It also shows with the default 12 tasks, if the allowed lag is large. In `crash:1@50 restart:1@100
--max-lag 20000`, the longest outage is 69 ticks with `budget:4@0`, and 244 with `budget:0@0`. With
`budget:0@0 budget:4@150`, all four tasks that are down go back at ticks 152 to 154.

NOTES.md promises a better copy only to a task "with more than the allowed lag still to fetch". But
rule 10 has no such exception, and the owner has stated it in the ticket.

### For the owner to decide
These aren't counted as bugs, but each was seen and could hurt a user.
- **May a task that is down need a slot to reach an empty, idle worker?** In `--workers 2 crash:1@50
  join@100 --ticks 1200`, the longest outage is 549 ticks with `budget:2@0`, and 651 with
  `budget:0@0`, where the newcomer takes none of the rebuilds. Rule 10 can be read to forbid that too.
- **May a healthy task move long after `budget:0`?** NOTES.md lets a copy that was told to bid still
  win. That's 3 ticks after the pause in `join@0 budget:0@122`, but 452 ticks after it in
  `--input-rate 0 --history 2000 join@0 cut:3@30 budget:0@50 heal:3@500`.
- **May a failover go ahead after the owner is back?** In `--history 0 --input-rate 1 --budget 0
  cut:1@50 heal:1@76`, worker 1's four tasks have resumed by tick 80. At 84 to 86 they move away as
  healthy tasks, with no budget, and stop again. The load goes from 4 4 4 to 6 0 6, and stays there.
- **May a warm-up pause while the budget has room for it?** It does, as NOTES.md says, in `join@0
  budget:1@33 --workers 2 --tasks 8 --history 2000 --delay 1`. The cost is a few ticks.

The known fault of circling tasks is still there: the run in NOTES.md makes 109 moves in 600 ticks.

### What was tried
- 40,000 random runs of the built program, with every kind of event, events at the same tick, and
  loss, duplicates, long delays and tight lags. None panicked, moved a healthy task beyond the allowed
  lag or to a draining worker, or let a worker leave with a task. Those with no loss and time enough
  all recovered under "warm first", and became even where the budget and the lag allowed. Six didn't
  settle under "move at once", which looks like the known circling.
- On a quarter of those, that repeating the present budget changes nothing, and that budget events
  don't change the "move at once" column.
- Malformed and out-of-range events, the extremes of most options, 10 million ticks, 100,000 workers,
  a full disk for the output, and the sample runs in NOTES.md.
- Many crashes at once. They're slow only in a very large cluster: `--workers 10000 --tasks 50000
  --history 500 --input-rate 0 --replay-rate 10 --ticks 300` takes 50 s if 3,333 workers crash at
  tick 0, and 6 s if none does.

## 2027-01-09, of 3498e29
The code hasn't changed since the review above, so its findings stand and aren't repeated.

### Bug: a drain never finishes, though its copies keep within the allowed lag
**Input.** A worker joins, and is later drained, on a network that loses nothing:

    tmp/main --delay 1 --report-every 10 --max-lag 30 --ticks 100000 join@0 drain:3@500

**The right answer.** Worker 3 hands on its three tasks and leaves, in about 100 ticks. Rule 6 of
NOTES.md says that every drain finishes if "a copy can get within the allowed lag", and the owner has
settled that this is the real lag, not the reported one. These copies can: the same tasks moved to
worker 3 at 20 behind, earlier in this very run. With `--max-lag 40`, they move back at 20 behind too.

**What it did.** Tasks 1 and 2 start warming at tick 501, catch up, and never move. At tick 99,999
the load is still `3 3 3 (3)`, both slots are still taken, and 2 million records have been replayed.

| Added to that run | The drain takes |
|-|-|
| `--max-lag 39`, `--report-every 2`, `--budget 100` or `--seed 7` | It hasn't finished by tick 5,000. |
| `--max-lag 40` | 102 ticks |
| `--report-every 11` | 118 ticks |
| `--delay 2` | 113 ticks |
| `--loss 1` | 672 ticks |

So a slower or lossier network finishes where a perfect one doesn't. It also stops rebalancing, at the
default allowed lag: `--delay 1 --report-every 10 --input-rate 60 --replay-rate 2000 --ticks 5000
crash:0@50 restart:0@120` ends at `0 6 6`, but becomes even with `--report-every 5`. It was seen
only with `--delay 1` and an even report interval.

This isn't the known circling, since nothing moves. Nor is it the case in NOTES.md of an allowed lag
below a round trip's input, which is 20 here.

### Bug: a crashed worker's task goes to a busy worker while an idle one gets none
**Input.** One crash, which leaves four tasks for four workers that have no copies:

    tmp/main --workers 5 --tasks 20 --seed 5 crash:1@50

**The right answer.** Each worker rebuilds one, and the longest outage is about 142 ticks, as with
`--seed 1`. NOTES.md says that a silent owner's task "goes to the worker that would have the least to
replay, counting the other tasks that it's rebuilding". No message is lost, and all four are alive.

**What it did.** Task 11 fails over to worker 0 at tick 81, and so does task 1 at tick 83. That gives
worker 0 about 41,000 records to replay, and worker 3 none. Task 1 is down for 238 ticks, and a
further move is needed to even the load.

It's common: 91 of seeds 1 to 300 give some worker two of the tasks. With the default options,
`crash:1@50` splits its four tasks three to one for 62 of those seeds, such as `--seed 2`. The longest
outage is then 336 to 345 ticks, in place of 238 to 247.

### For the owner to decide
- **May a worker that comes back make an outage six times as long?** In `--workers 11 --tasks 110
  --input-rate 50 --checkpoint-every 1000 --ticks 4000 crash:1@990`, ten workers rebuild a task each,
  and the longest outage is 389 ticks. Add `restart:1@1040`, and worker 1 takes all ten back for its
  old checkpoints and replays them in turn, which makes it 2,530. NOTES.md does send a rebuild "to any
  copy that is further on", but it also gives piling rebuilds on one worker as the thing to avoid.
  It happens with the default checkpoints too: `--workers 21 --tasks 420 --input-rate 100 --ticks 1200
  crash:1@99` goes from 331 ticks to 574 with `restart:1@140`.
- **Is a stop of up to 20 ticks meant to be safe?** NOTES.md suggests so, for the default settings,
  and it was in every such run tried. With little history, 17 ticks can lose a task: `--history 0
  --budget 0 --seed 5 crash:1@45 restart:1@62`.

### What was tried
- 12,000 random runs with no loss, of up to 13,200 ticks, to see that each settles. They had delays of
  1 to 15, report intervals of 1 to 30, allowed lags down to a round trip's input, and replay rates
  barely above the input rate. About 250 didn't settle. Most of those had slow replay and a tight lag,
  and weren't each followed up. Seven look like the known circling, and 14 like the first bug.
- 8,000 more with up to 80% loss. None panicked. In each, the story's moves agreed with the final
  loads and the summary, and processed and waiting inputs added up. A shorter run told the same story
  as far as it went, a budget event changed no earlier line of it, and `-q` changed no number.
- One crash over 300 seeds, stops of 15 to 21 ticks, and workers that return with stale disks.
- Odd numbers and repeated options on the command line, and the ends of the seed's range.
- Large rebuilds, of up to 60 million records. Memory stayed near the README's figure, and the slowest
  run took 9 s.
