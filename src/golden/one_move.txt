1 worker and 2 tasks. Each task starts with 100 records, and gets 0 more a tick.
Allowed lag 0, warm-up budget 2. A worker is given up after 8 ticks of silence.

tick  what happened
   0  worker 1 joins
   2  task 0 warms on worker 1, 100 behind
  17  task 0 moves from worker 0 to 1, 0 behind
  17  the load is even
  18  task 0 resumes on worker 1, after 1 tick down

tick  tasks per worker  warming  down  replayed  moves from even
   0  2 0                     0     0         0  # 1
   2  2 0                     1     0         0  # 1
   4  2 0                     1     0        10  # 1
   6  2 0                     1     0        30  # 1
   8  2 0                     1     0        50  # 1
  10  2 0                     1     0        70  # 1
  12  2 0                     1     0        90  # 1
  14  2 0                     1     0       100  # 1
  16  2 0                     1     0       100  # 1
  18  1 1                     0     0       100  even
  20  1 1                     0     0       100  even
  22  1 1                     0     0       100  even
  23  1 1                     0     0       100  even

                                      warm first  move at once
downtime, in ticks summed over tasks           1            10
longest outage, in ticks                       1            10
records replayed in the background           100             0
records replayed while down                    0           100
moves of healthy tasks                         1             1
largest lag at such a move                     0           100
takeovers of tasks that were down              0             0
most warm-up copies at once                    1             1
load even from tick                           17             3
inputs processed                               0             0
inputs still waiting                           0             0
totals checked and found right                 3             3
