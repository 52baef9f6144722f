# Warm Before Moving

A simulation of stream workers that leave a stateful task where it is until its new owner has nearly
caught up. The old owner carries on while the newcomer replays the task's change log in the
background. The command shows downtime, replayed records and progress toward even load, beside a
run of the same events in which tasks move at once.

## Running it

    stet build                                   # writes tmp/main
    tmp/main                                     # a fourth worker joins three busy ones
    tmp/main crash:1@50 restart:1@120            # a worker comes back, with its disk
    tmp/main wipe:1@50 restart:1@120 --ticks 800 # the same, without its disk
    tmp/main join@0 join@0 --budget 1 --loss 20 --ticks 900
    tmp/main --help                              # sizes, rates, the allowed lag and the network

The first run prints what happened and a table of progress, and then a summary that begins:

                                          warm first  move at once
    downtime, in ticks summed over tasks           7           600
    longest outage, in ticks                       3           300
    records replayed in the background        66,920             0
    records replayed while down                  110        60,090

| Event | What happens at that tick |
|-|-|
| `join@TICK` | A new, empty worker starts. With no events, the run has `join@0`. |
| `crash:WORKER@TICK` | The worker stops. Its disk keeps its last checkpoint. |
| `wipe:WORKER@TICK` | The worker stops, if it was up, and its disk is lost. |
| `restart:WORKER@TICK` | A stopped worker starts again. |
| `cut:WORKER@TICK`, `heal:WORKER@TICK` | The worker is cut off from the network, or put back. |

The same options always give the same run. The exit code is 2 for a wrong command line, and 3 if the
output can't be written. The change logs stay in memory, at about 25 bytes a record. A run with 300
workers, 5,000 tasks and 15 million records takes about 10 seconds.

## How it works

Three kinds of node exchange messages, which may be late, lost, repeated or out of order.

- **Workers** (src/worker.stet, src/replica.stet) run tasks, warm copies, save checkpoints and
  report how far each copy has got.
- **The coordinator** (src/coordinator.stet, src/plan.stet) reads those reports, and picks the move
  toward even load that has the least to replay. It pays for each warm-up with an expiring permit
  (src/budget.stet), so the budget holds even if an order to stop never arrives. When a copy seems
  close enough, it tells the worker to bid for the task.
- **The log server** (src/partition.stet) decides each bid from the real lag, and from then on
  refuses the old owner's commits.

src/cluster.stet joins them up, and src/observer.stet takes the measurements.

## What's proved

- Every copy's totals equal those from processing each input once, up to the point that the copy has
  reached, whatever the network does.
- The log lets a healthy task move only for a bid within the allowed lag, measured as the bid
  arrives, and it accepts any such bid that isn't out of date. A bid says how far its copy had
  really replayed when it was sent.
- A worker commits only when the log's last reply named it the owner, and it has replayed all that
  the log then held. The log grows only by its owner's commit, and only by one that starts at its end.
- A budget's unexpired permits never cover more copies than its limit. A copy replays only under its
  own unexpired permit, unless the log's last reply named it the owner.

These are about one node at a time. That the whole cluster keeps the budget is checked at every tick
of every run. Totals are also checked against the input at each resume, and for each running task at
the end. A failed check stops the program.

## What's only tested

- The rules in NOTES.md for whole clusters, under random joins, crashes, lost disks, cuts and bad
  networks. That includes that every task runs again, and the load becomes even, once faults stop.
- The choice of copies to warm, the reuse of disks, and the count of moves from even.
- The measurements, the command line and the output.
