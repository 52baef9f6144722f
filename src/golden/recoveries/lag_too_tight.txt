2 workers and 3 tasks. Each task starts with 2,000 records, and gets 10 more a tick.
Allowed lag 19, warm-up budget 2. A worker is given up after 40 ticks of silence.

tick  what happened
   0  worker 2 joins
  11  task 0 warms on worker 2, 2,100 behind

tick  tasks per worker  warming  down  replayed  moves from even
   0  2 1 0                   0     0         0  # 1
  10  2 1 0                   0     0         0  # 1
  20  2 1 0                   1     0     1,600  # 1
  30  2 1 0                   1     0     2,260  # 1
  40  2 1 0                   1     0     2,360  # 1
  50  2 1 0                   1     0     2,460  # 1
  60  2 1 0                   1     0     2,560  # 1
  70  2 1 0                   1     0     2,660  # 1
  80  2 1 0                   1     0     2,760  # 1
  90  2 1 0                   1     0     2,860  # 1
 100  2 1 0                   1     0     2,960  # 1
 110  2 1 0                   1     0     3,060  # 1
 119  2 1 0                   1     0     3,160  # 1

                                      warm first  move at once
downtime, in ticks summed over tasks           0            11
longest outage, in ticks                       0            11
records replayed in the background         3,160             0
records replayed while down                    0         2,100
moves of healthy tasks                         0             1
largest lag at such a move                     -         2,100
takeovers of tasks that were down              0             0
most warm-up copies at once                    1             1
load even from tick                            -            12
inputs processed                           3,540         3,530
inputs still waiting                          60            70
totals checked and found right                 3             4
