2 workers and 6 tasks. Each task starts with 2,000 records, and gets 10 more a tick.
Allowed lag 200, warm-up budget 1. A worker is given up after 20 ticks of silence.

tick  what happened
   0  worker 2 joins
   0  worker 3 joins
   0  worker 1 starts draining
   6  task 1 warms on worker 2, 2,040 behind
  27  task 1 moves from worker 1 to 2, 20 behind
  28  task 1 resumes on worker 2, after 1 tick down
  46  task 3 warms on worker 3, 2,440 behind
  67  task 3 moves from worker 1 to 3, 20 behind
  68  task 3 resumes on worker 3, after 1 tick down
  86  task 5 warms on worker 2, 2,840 behind
 113  task 5 moves from worker 1 to 2, 20 behind
 113  worker 1 leaves, 113 ticks after its drain began
 114  task 5 resumes on worker 2, after 1 tick down
 131  task 0 warms on worker 3, 3,300 behind
 158  task 0 moves from worker 0 to 3, 20 behind
 158  the load is even
 159  task 0 resumes on worker 3, after 1 tick down

tick  tasks per worker  warming  down  replayed  moves from even
   0  3 (3) 0 0               0     0         0  #### 4
  15  3 (3) 0 0               1     0     1,600  #### 4
  30  3 (2) 1 0               0     0     2,260  ### 3
  45  3 (2) 1 0               0     0     2,260  ### 3
  60  3 (2) 1 0               1     0     4,840  ### 3
  75  3 (1) 1 1               0     0     4,920  ## 2
  90  3 (1) 1 1               1     0     5,520  ## 2
 105  3 (1) 1 1               1     0     7,940  ## 2
 120  3 - 2 1                 0     0     8,040  # 1
 135  3 - 2 1                 1     0     8,640  # 1
 150  3 - 2 1                 1     0    11,500  # 1
 165  2 - 2 2                 0     0    11,600  even
 179  2 - 2 2                 0     0    11,600  even

                                      warm first  move at once
downtime, in ticks summed over tasks           4            64
longest outage, in ticks                       1            21
records replayed in the background        11,520             0
records replayed while down                   80         8,240
moves of healthy tasks                         4             4
largest lag at such a move                    20         2,060
takeovers of tasks that were down              0             0
most warm-up copies at once                    1             4
load even from tick                          158             7
inputs processed                          10,670        10,680
inputs still waiting                         130           120
totals checked and found right                10            10
drains finished                                1             1
longest finished drain, in ticks             113             7
workers still draining                         0             0
