2 workers and 3 tasks. Each task starts with 20,000 records, and gets 10 more a tick.
Allowed lag 50,000, warm-up budget 2. A worker is given up after 20 ticks of silence.

tick  what happened
  20  worker 0 crashes
  47  task 0 fails over from worker 0 to 1, 20,180 behind
  47  task 2 fails over from worker 0 to 1, 20,180 behind
  47  the load is even
  60  worker 2 joins
  66  task 0 warms on worker 2, 20,180 behind
  67  task 0 is taken over mid-rebuild from worker 1 to 2, 20,180 behind
  67  the load is even
 100  worker 0 restarts
 107  task 2 is taken over mid-rebuild from worker 1 to 0, 180 behind
 107  the load is even
 110  task 2 resumes on worker 0, after 90 ticks down
 168  task 0 resumes on worker 2, after 148 ticks down

tick  tasks per worker  warming  down  replayed  moves from even
   0  2 1                     0     0         0  even
  20  - 1                     0     2         0  ## 2
  40  - 1                     0     2         0  ## 2
  60  - 3 0                   0     2     2,200  # 1
  80  - 2 1                   0     2     8,800  even
 100  0 2 1                   0     2    16,800  # 1
 120  1 1 1                   0     1    22,380  even
 140  1 1 1                   0     1    26,380  even
 160  1 1 1                   0     1    30,380  even
 180  1 1 1                   0     0    31,960  even
 200  1 1 1                   0     0    31,960  even
 220  1 1 1                   0     0    31,960  even
 239  1 1 1                   0     0    31,960  even

                                      warm first  move at once
downtime, in ticks summed over tasks         238           238
longest outage, in ticks                     148           148
records replayed in the background             0             0
records replayed while down               31,960        31,960
moves of healthy tasks                         0             0
largest lag at such a move                     -             -
takeovers of tasks that were down              4             4
most warm-up copies at once                    1             1
load even from tick                          107           107
inputs processed                           7,140         7,140
inputs still waiting                          60            60
totals checked and found right                 5             5
