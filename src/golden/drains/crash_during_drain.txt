3 workers and 6 tasks. Each task starts with 4,000 records, and gets 10 more a tick.
Allowed lag 200, warm-up budget 1. A worker is given up after 20 ticks of silence.

tick  what happened
   0  worker 0 starts draining
   6  task 0 warms on worker 1, 4,040 behind
  37  task 0 moves from worker 0 to 1, 20 behind
  38  task 0 resumes on worker 1, after 1 tick down
  50  worker 1 crashes
  56  task 3 warms on worker 2, 4,540 behind
  77  task 0 fails over from worker 1 to 0, 120 behind
  77  task 4 fails over from worker 1 to 0, 4,480 behind
  77  task 1 fails over from worker 1 to 2, 4,480 behind
  80  task 0 resumes on worker 0, after 30 ticks down
 102  task 1 resumes on worker 2, after 52 ticks down
 102  task 4 resumes on worker 0, after 52 ticks down
 113  task 3 moves from worker 0 to 2, 20 behind
 114  task 3 resumes on worker 2, after 1 tick down
 131  task 0 warms on worker 2, 5,300 behind
 168  task 0 moves from worker 0 to 2, 20 behind
 169  task 0 resumes on worker 2, after 1 tick down
 186  task 4 warms on worker 2, 5,840 behind
 227  task 4 moves from worker 0 to 2, 20 behind
 227  worker 0 leaves, 227 ticks after its drain began
 227  the load is even
 228  task 4 resumes on worker 2, after 1 tick down

tick  tasks per worker  warming  down  replayed  moves from even
   0  (2) 2 2                 0     0         0  ## 2
  30  (2) 2 2                 1     0     4,280  ## 2
  60  (1) - 2                 1     3     4,960  #### 4
  90  (3) - 3                 1     2    13,160  ### 3
 120  (2) - 4                 0     0    18,560  ## 2
 150  (2) - 4                 1     0    22,160  ## 2
 180  (1) - 5                 0     0    24,220  # 1
 210  (1) - 5                 1     0    28,820  # 1
 240  - - 6                   0     0    30,480  even
 270  - - 6                   0     0    30,480  even
 300  - - 6                   0     0    30,480  even
 330  - - 6                   0     0    30,480  even
 359  - - 6                   0     0    30,480  even

                                      warm first  move at once
downtime, in ticks summed over tasks         138           265
longest outage, in ticks                      52            97
records replayed in the background        21,320             0
records replayed while down                9,160        21,560
moves of healthy tasks                         4             2
largest lag at such a move                    20         4,060
takeovers of tasks that were down              3             3
most warm-up copies at once                    1             2
load even from tick                          227            77
inputs processed                          21,470        21,480
inputs still waiting                         130           120
totals checked and found right                13            11
drains finished                                1             1
longest finished drain, in ticks             227             7
workers still draining                         0             0
