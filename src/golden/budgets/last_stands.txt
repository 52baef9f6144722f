2 workers and 6 tasks. Each task starts with 2,000 records, and gets 10 more a tick.
Allowed lag 200, warm-up budget 2. A worker is given up after 20 ticks of silence.

tick  what happened
   0  the budget becomes 9
   0  the budget becomes 1
   0  worker 2 joins
   6  task 0 warms on worker 2, 2,040 behind
  27  task 0 moves from worker 0 to 2, 20 behind
  28  task 0 resumes on worker 2, after 1 tick down
  30  the budget becomes 1
  46  task 1 warms on worker 2, 2,440 behind
  67  task 1 moves from worker 1 to 2, 20 behind
  67  the load is even
  68  task 1 resumes on worker 2, after 1 tick down

tick  tasks per worker  warming  down  replayed  moves from even
   0  3 3 0                   0     0         0  ## 2
   8  3 3 0                   1     0       200  ## 2
  16  3 3 0                   1     0     1,800  ## 2
  24  3 3 0                   1     0     2,220  ## 2
  32  2 3 1                   0     0     2,260  # 1
  40  2 3 1                   0     0     2,260  # 1
  48  2 3 1                   1     0     2,460  # 1
  56  2 3 1                   1     0     4,060  # 1
  64  2 3 1                   1     0     4,880  # 1
  72  2 2 2                   0     0     4,920  even
  80  2 2 2                   0     0     4,920  even
  88  2 2 2                   0     0     4,920  even
  95  2 2 2                   0     0     4,920  even

                                      warm first  move at once
downtime, in ticks summed over tasks           2            32
longest outage, in ticks                       1            21
records replayed in the background         4,880             0
records replayed while down                   40         4,120
moves of healthy tasks                         2             2
largest lag at such a move                    20         2,060
takeovers of tasks that were down              0             0
most warm-up copies at once                    1             2
load even from tick                           67             7
inputs processed                           5,640         5,640
inputs still waiting                         120           120
totals checked and found right                 8             8
