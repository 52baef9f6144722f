1 worker and 2 tasks. Each task starts with 2,000 records, and gets 10 more a tick.
Allowed lag 200, warm-up budget 2. A worker is given up after 20 ticks of silence.

tick  what happened
   0  worker 1 joins
   6  task 0 warms on worker 1, 2,040 behind
  27  worker 1 starts draining
  27  worker 1 leaves, 0 ticks after its drain began
  27  the load is even

tick  tasks per worker  warming  down  replayed  moves from even
   0  2 0                     0     0         0  # 1
   5  2 0                     0     0         0  # 1
  10  2 0                     1     0       600  # 1
  15  2 0                     1     0     1,600  # 1
  20  2 0                     1     0     2,180  # 1
  25  2 0                     1     0     2,220  # 1
  30  2 -                     0     0     2,240  even
  35  2 -                     0     0     2,240  even
  40  2 -                     0     0     2,240  even
  45  2 -                     0     0     2,240  even
  50  2 -                     0     0     2,240  even
  55  2 -                     0     0     2,240  even
  59  2 -                     0     0     2,240  even

                                      warm first  move at once
downtime, in ticks summed over tasks           0            13
longest outage, in ticks                       0            11
records replayed in the background         2,240             0
records replayed while down                    0         2,300
moves of healthy tasks                         0             2
largest lag at such a move                     -         2,060
takeovers of tasks that were down              0             0
most warm-up copies at once                    1             1
load even from tick                           27            32
inputs processed                           1,160         1,150
inputs still waiting                          40            50
totals checked and found right                 2             4
drains finished                                1             1
longest finished drain, in ticks               0             5
workers still draining                         0             0
