# Warm Before Moving

This program simulates the workers of a stream processor, to show how a task can move from one to
another without a long outage.

A task keeps running totals, and writes each change to a *change log*, as one record for each input.
A worker that takes the task over has to replay that log first. If the task moves at once, it's down
for the whole replay. Here its old owner carries on while the newcomer *warms* a copy in the
background, and the task moves only when that copy's *lag*, the number of records that it's behind,
is small.

The program makes three promises:

1. A healthy task, which is one that its owner is known to be running, moves only to a copy within
   the allowed lag. It resumes only after replaying the rest.
2. Warm-up copies never exceed their *budget*, which is how many there may be at once.
3. Totals after any move equal those from processing each input once.

[What's proved and what's only tested](#whats-proved-and-whats-only-tested) says how sure each is.

## Running it

Build the program, and run it with no arguments to see a fourth worker join three busy ones. Time is
counted in *ticks*, which are the steps of the simulation.

    stet build
    tmp/main

The second command prints this:

```
3 workers and 12 tasks. Each task starts with 20,000 records, and gets 10 more a tick.
Allowed lag 200, warm-up budget 2. A worker is given up after 24 ticks of silence.

tick  what happened
   0  worker 3 joins
   6  task 0 warms on worker 3, 20,000 behind
   6  task 1 warms on worker 3, 20,030 behind
 126  task 1 moves from worker 1 to 3, 50 behind
 129  task 1 resumes on worker 3, after 3 ticks down
 148  task 8 warms on worker 3, 21,440 behind
 236  task 0 moves from worker 0 to 3, 30 behind
 239  task 0 resumes on worker 3, after 3 ticks down
 353  task 8 moves from worker 2 to 3, 30 behind
 353  the load is even
 354  task 8 resumes on worker 3, after 1 tick down

tick  tasks per worker  warming  down  replayed  moves from even
   0  4 4 4 0                 0     0         0  ### 3
  50  4 4 4 0                 2     0     8,400  ### 3
 100  4 4 4 0                 2     0    18,400  ### 3
 150  4 3 4 1                 2     0    28,400  ## 2
 200  4 3 4 1                 2     0    38,400  ## 2
 250  3 3 4 2                 1     0    48,400  # 1
 300  3 3 4 2                 1     0    58,400  # 1
 350  3 3 4 2                 1     0    66,960  # 1
 400  3 3 3 3                 0     0    67,030  even
 450  3 3 3 3                 0     0    67,030  even
 500  3 3 3 3                 0     0    67,030  even
 550  3 3 3 3                 0     0    67,030  even
 599  3 3 3 3                 0     0    67,030  even

                                      warm first  move at once
downtime, in ticks summed over tasks           7           600
longest outage, in ticks                       3           300
records replayed in the background        66,920             0
records replayed while down                  110        60,090
moves of healthy tasks                         3             3
largest lag at such a move                    50        20,030
takeovers of tasks that were down              0             0
most warm-up copies at once                    2             3
load even from tick                          353             9
inputs processed                          71,220        71,370
inputs still waiting                         780           630
totals checked and found right                15            15
```

The output has four parts.

- **The heading** gives the settings.
- **The story** lists what happened, and `-q` leaves it out. Task 1 starts warming on the new worker
  at tick 6. It moves there at tick 126, when the copy is 50 records behind, and is down for 3
  ticks. A task that is already down doesn't "move". It "fails over" if its owner has gone silent,
  and is "taken over mid-rebuild" if its owner is still replaying.
- **The progress table** shows each worker's *load*, which is how many tasks it owns. It also shows
  how many copies are warming, how many tasks are down, how many records have been replayed so far,
  and how many more moves would make the load even. A worker that is stopped, is cut off or has left
  is shown as `-`.
- **The summary** compares this run, "warm first", with "move at once", which is the same run with
  no limit on the lag or the budget. Here warming cuts the downtime from 600 ticks to 7. In return,
  the load is even only from tick 353, in place of tick 9.

### Other runs

The arguments are the events of a run, and `tmp/main --help` lists the options for its sizes, its
rates, the allowed lag and the network. The same arguments always give the same run.

| Event | What happens at that tick |
|-|-|
| `join@TICK` | A new, empty worker starts. With no events, the run has `join@0`. |
| `crash:WORKER@TICK` | The worker stops. Its disk keeps the copies as it last saved them, which is its *checkpoint*. |
| `wipe:WORKER@TICK` | The worker stops, if it was up, and its disk is lost. |
| `restart:WORKER@TICK` | A stopped worker starts again. |
| `cut:WORKER@TICK`, `heal:WORKER@TICK` | The worker is cut off from the network, or put back. |
| `drain:WORKER@TICK` | The worker is *draining*: it goes on running its tasks, and hands them on by warm-ups. When it owns none, it saves its copies and leaves. A worker that hasn't been drained is *staying*. |
| `undrain:WORKER@TICK` | The drain is called off, or a worker that has left starts again from its disk. |
| `budget:N@TICK` | The budget becomes N. If that's lower, the warm-ups that were chosen first go on, and the others wait with what they have replayed. "Move at once" ignores it. |

    tmp/main crash:1@50 restart:1@120            # A worker comes back, with its disk.
    tmp/main wipe:1@50 restart:1@120 --ticks 800 # It comes back without its disk.
    tmp/main drain:2@0                           # A worker hands on its tasks, and leaves.
    tmp/main join@0 budget:0@50 budget:3@200     # Warm-ups are held back, and then opened up.
    tmp/main join@0 join@0 --budget 1 --loss 20 --ticks 900  # A fifth of the messages are lost.

The progress table shows a working, draining worker's load in brackets, as in `(4)`. With a drain
event, the summary also says how many drains finished, how long the longest took, and how many
workers are still draining.

The exit code is 2 for a wrong command line. If the output can't be written, as on a full disk, it's
3 for a run and 101 for `--help`. A closed pipe ends either one quietly, and a shell shows that as
141.

The change logs stay in memory, at about 25 bytes a record. A run with 300 workers, 5,000 tasks and
15 million records takes up to about 10 seconds, and 20 ticks of 100,000 small tasks take about one.

## How it works

Three kinds of node exchange messages, which may be late, lost, repeated or out of order. A *round
trip* is the longest that a request and its reply can take, which is twice `--delay`.

**The workers** run tasks, warm copies, save checkpoints and report how far each copy has got. A
task's owner *commits* new records to the log, and a copy that is behind *fetches* records from it.
An owner that has to replay before it can resume is *rebuilding*.

**The log server** keeps the change logs, and decides who owns each task. A copy asks for a task
with a *bid*, which says how far it has replayed. The log server judges the bid by the real lag, and
if it wins, refuses the old owner's commits from then on. It also judges health. A task is *healthy*
from when its owner's commit arrives until the owner fetches, the task moves or the *timeout*
passes. An owner that's unheard for longer than the timeout is *silent*.

**The coordinator** reads the reports, which are always late, and sends orders in regular *rounds*.

- It picks the move toward even load that has the least to replay. That's a *planned move*.
- It gives that warm-up one *slot* of the budget, and sends the copy a *permit* to warm, which soon
  expires unless it's renewed. So the budget holds even if an order to stop never arrives.
- It tells the copy to bid when that seems close enough, or says that it's keeping up.
- It can send a task that is down to a worker that would resume it sooner, with no permit. That's a
  *failover* if the owner is silent, and a *takeover* if the owner is rebuilding.

NOTES.md has the finer rules. The code is in src/.

| To see | Read |
|-|-|
| a worker, and its copy of one task | worker.stet, replica.stet |
| the log server, and the totals that a log holds | partition.stet, totals.stet |
| a bid's way from the order to the log and back | bids.stet |
| a round, in the order of its steps | coordinator.stet, then view.stet, recovery.stet, plan.stet and round.stet |
| even load, and the budget | balance.stet, budget.stet, timetable.stet |
| the simulation | cluster.stet, network.stet, events.stet |
| the command, its measurements and its output | main.stet, observer.stet, report.stet |

## What's proved and what's only tested

`stet prove` checks the proofs, and `stet test --scripts` runs the tests. The proofs cover every
run, whatever the network loses, repeats or reorders. They don't say that a run never stops with a
panic, that a worker gets anything done, or that the command line is read and the results are
printed rightly. Those are only tested. The tests give random clusters joins, crashes, lost disks,
cuts and bad networks, with and without drains and budget events, and check them from outside at
every tick.

### Promise 1: a healthy task moves only within the allowed lag, and resumes only after the rest

**It's proved** of the whole cluster that a healthy task moves only for a bid within the allowed
lag, measured as the bid arrives. Health is as the log server judges it, so an owner that's alive
but unheard can lose its task at any lag. These are proved of the log server and of a copy, each by
itself:

- A task is healthy just as described above, and a new owner counts as rebuilding. If its bid
  arrived within `--delay`, it has at least three round trips before it's silent.
- A bid says how far its copy had really replayed when it was sent. NOTES.md has the case of a crash
  just after that.
- The log accepts any bid within the allowed lag that isn't out of date, unless it's from a worker
  that has left, or from a draining one for a healthy task.
- The log's reply gives the true owner and end, as they are when it's sent. A copy believes only the
  reply to its open request, and forgets it in a crash. It resumes only when the last such reply
  named it the owner, and it has replayed all that the log then held.

**It's only tested** that a task which resumes has replayed all that the log holds at that very
tick, and that no message takes longer than `--delay`. It's also only tested that a task which is
really running moves only within the allowed lag, on a network that loses nothing and with no worker
just back from a cut.

### Promise 2: warm-up copies never exceed their budget

**It's proved** of the whole cluster that after every tick, there are no more warm-up copies than
that tick's budget, which is the last budget event's, or else `--budget`. Any copy that replays
counts as one, unless the log's last reply named it the owner. This limits warming and not moves: a
healthy task can still move under a budget of 0 (see NOTES.md). It's also proved that a lower budget
cuts a permit short only if other permits fill that budget. Those may belong to warm-ups that have
just ended, so a warm-up can pause though the budget seems to have room.

**It's only tested** that a lower budget goes to the warm-ups that were chosen first, that a higher
one is used from the next round, and that a budget event changes nothing before its tick.

The program also checks the budget at every tick as it runs, and stops if that check fails.

### Promise 3: totals equal those from processing each input once

**It's proved** of the whole cluster that every copy's totals equal those from processing each input
once, up to the point that the copy has reached, and that a change log holds only inputs that have
arrived. Of a copy by itself, it's proved that its commit starts where it has really got to. Of the
log server by itself, it's proved that it takes a commit just when that's from the owner, starts at
the log's end, and hasn't been overtaken by a newer request from that owner.

The program also checks totals against the input at each resume, and for each running task at the
end. It stops if that check fails.

### Even load

**It's proved** that for any loads, the count of moves from even is the fewest that would do. It's 0
just when the load is even, no move lowers it by more than one, and some move lowers it if a staying
worker is working. Each new move that a plan adds toward even load lowers that count by one, where
each task on a draining worker counts as a move. A move whose bid was already ordered is counted
even if it doesn't. If the load is uneven, a staying worker seems alive, and the plan has so far
left every task with its owner, the planner finds such a move. But those are the loads that the
coordinator expects from its late reports, in one round.

**It's only tested** that the coordinator starts the moves that it finds, which copy it warms, and
that:

- The real load becomes even once faults stop. It also does for a spell on a network that keeps
  losing up to 30% of messages.
- A copy whose real lag keeps within the allowed lag gets its task, whatever the report interval.
- Tasks stop moving. Under "move at once", no move is wasted once the reports have caught up with
  the last join or drain.

### Recovery

**It's proved** that apart from moves toward even load, a plan gives nobody but its owner a task
that the log reports as healthy, or as being rebuilt after a planned move. That the log tells
planned moves from the others is only tested. It's also proved that the choice of a takeover names
only a copy that the reports show further on, whose worker it then counts as having less to replay
than the other had. That those counts are right, that it finds such a copy, and that the plan
follows it, is only tested.

**It's only tested** which copy takes over after a crash, that disks are reused, and that:

- Every task runs again once faults stop, even with a budget of 0 or a lag too tight to meet.
- Crashed workers' tasks are shared out evenly among workers that have no copies.
- A task that is down soon reaches a better copy, with no budget and any allowed lag. Under a budget
  of 0, a worker that returns makes an outage no more than a few ticks longer. Moves toward even
  load can still lengthen one, as they do under "move at once".

### Drains

**It's proved** of the whole cluster that a healthy task never moves to a draining worker, that a
worker which has left owns no task, and that after every tick, each worker that is still draining
owns a task.

**It's only tested** that:

- A worker is draining just when the events say so, moves off it come first, and every drain
  finishes once faults stop.
- A worker that has left has saved its copies and does nothing more, and its leaving sets off no
  extra moves.
- A task that is really running doesn't move to a draining worker unless it has only just resumed,
  on a network that loses nothing and with no worker just back from a cut. Most of the tests don't
  allow even that exception, which is more than the rules ask, so a long search with
  `stet test --for` can fail on a rare seed.

### The output and the speed

**It's proved** that the replay which a worker counts for a tick is within its rate. That it counts
all of it is only tested.

**The printed numbers are only tested.** On random runs of up to 7 tasks, both columns of the
summary, the progress table and the lines for moves, leavers and resumes are compared with a second
count (src/recount.tests). That count shares the nodes with the command, and believes each copy
about its role. The lines for warm-ups are compared with what the copies did.

**The speed is only tested.** A run of 50,000 tasks takes at most a few times as long when workers
join or fail or the budget falls, as does one of 3,000 workers when a third of them crash. And 1,000
drains take at most a few times as long as 1,000 joins.
