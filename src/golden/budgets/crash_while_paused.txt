3 workers and 6 tasks. Each task starts with 2,000 records, and gets 10 more a tick.
Allowed lag 200, warm-up budget 2. A worker is given up after 20 ticks of silence.

tick  what happened
   0  the budget becomes 0
  20  worker 1 crashes
  47  task 1 fails over from worker 1 to 0, 2,180 behind
  47  task 4 fails over from worker 1 to 2, 2,180 behind
  47  the load is even
  60  task 1 resumes on worker 0, after 40 ticks down
  60  task 4 resumes on worker 2, after 40 ticks down
 100  worker 1 restarts
 200  the budget becomes 2
 201  task 1 warms on worker 1, 2,000 behind
 201  task 4 warms on worker 1, 2,000 behind
 222  task 1 moves from worker 0 to 1, 20 behind
 223  task 1 resumes on worker 1, after 1 tick down
 232  task 4 moves from worker 2 to 1, 20 behind
 232  the load is even
 233  task 4 resumes on worker 1, after 1 tick down

tick  tasks per worker  warming  down  replayed  moves from even
   0  2 2 2                   0     0         0  even
  20  2 - 2                   0     2         0  ## 2
  40  2 - 2                   0     2         0  ## 2
  60  3 - 3                   0     0     4,360  even
  80  3 - 3                   0     0     4,360  even
 100  3 0 3                   0     0     4,360  ## 2
 120  3 0 3                   0     0     4,360  ## 2
 140  3 0 3                   0     0     4,360  ## 2
 160  3 0 3                   0     0     4,360  ## 2
 180  3 0 3                   0     0     4,360  ## 2
 200  3 0 3                   0     0     4,360  ## 2
 220  3 0 3                   2     0     7,960  ## 2
 239  2 2 2                   0     0     8,860  even

                                      warm first  move at once
downtime, in ticks summed over tasks          82            97
longest outage, in ticks                      40            40
records replayed in the background         4,460             0
records replayed while down                4,400         6,460
moves of healthy tasks                         2             2
largest lag at such a move                    20         1,060
takeovers of tasks that were down              2             2
most warm-up copies at once                    2             2
load even from tick                          232           107
inputs processed                          14,260        14,280
inputs still waiting                         140           120
totals checked and found right                10            10
