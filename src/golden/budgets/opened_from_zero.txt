2 workers and 6 tasks. Each task starts with 2,000 records, and gets 10 more a tick.
Allowed lag 200, warm-up budget 0. A worker is given up after 20 ticks of silence.

tick  what happened
   0  worker 2 joins
  50  the budget becomes 1,000
  51  task 0 warms on worker 2, 2,500 behind
  51  task 1 warms on worker 2, 2,500 behind
  72  task 0 moves from worker 0 to 2, 20 behind
  73  task 0 resumes on worker 2, after 1 tick down
  88  task 1 moves from worker 1 to 2, 20 behind
  88  the load is even
  89  task 1 resumes on worker 2, after 1 tick down

tick  tasks per worker  warming  down  replayed  moves from even
   0  3 3 0                   0     0         0  ## 2
  10  3 3 0                   0     0         0  ## 2
  20  3 3 0                   0     0         0  ## 2
  30  3 3 0                   0     0         0  ## 2
  40  3 3 0                   0     0         0  ## 2
  50  3 3 0                   0     0         0  ## 2
  60  3 3 0                   2     0     1,600  ## 2
  70  3 3 0                   2     0     3,600  ## 2
  80  2 3 1                   1     0     5,460  # 1
  90  2 2 2                   0     0     5,560  even
 100  2 2 2                   0     0     5,560  even
 110  2 2 2                   0     0     5,560  even
 119  2 2 2                   0     0     5,560  even

                                      warm first  move at once
downtime, in ticks summed over tasks           2            32
longest outage, in ticks                       1            21
records replayed in the background         5,520             0
records replayed while down                   40         4,120
moves of healthy tasks                         2             2
largest lag at such a move                    20         2,060
takeovers of tasks that were down              0             0
most warm-up copies at once                    2             2
load even from tick                           88             7
inputs processed                           7,060         7,080
inputs still waiting                         140           120
totals checked and found right                 8             8
