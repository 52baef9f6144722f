3 workers and 12 tasks. Each task starts with 8,000 records, and gets 10 more a tick.
Allowed lag 200, warm-up budget 1. A worker is given up after 20 ticks of silence.

tick  what happened
   0  worker 3 joins
   6  task 0 warms on worker 3, 8,040 behind
  37  task 0 moves from worker 0 to 3, 20 behind
  38  task 0 resumes on worker 3, after 1 tick down
  42  the budget becomes 3
  46  task 1 warms on worker 3, 8,440 behind
  46  task 2 warms on worker 3, 8,440 behind
  77  task 1 moves from worker 1 to 3, 20 behind
  78  task 1 resumes on worker 3, after 1 tick down
 103  task 2 moves from worker 2 to 3, 20 behind
 103  the load is even
 104  task 2 resumes on worker 3, after 1 tick down

tick  tasks per worker  warming  down  replayed  moves from even
   0  4 4 4 0                 0     0         0  ### 3
  10  4 4 4 0                 1     0     1,200  ### 3
  20  4 4 4 0                 1     0     5,200  ### 3
  30  4 4 4 0                 1     0     8,280  ### 3
  40  3 4 4 1                 0     0     8,360  ## 2
  50  3 4 4 1                 2     0     9,560  ## 2
  60  3 4 4 1                 2     0    13,560  ## 2
  70  3 4 4 1                 2     0    17,560  ## 2
  80  3 3 4 2                 1     0    21,560  # 1
  90  3 3 4 2                 1     0    25,560  # 1
 100  3 3 4 2                 1     0    26,100  # 1
 110  3 3 3 3                 0     0    26,140  even
 119  3 3 3 3                 0     0    26,140  even

                                      warm first  move at once
downtime, in ticks summed over tasks           3           123
longest outage, in ticks                       1            61
records replayed in the background        26,080             0
records replayed while down                   60        24,180
moves of healthy tasks                         3             3
largest lag at such a move                    20         8,060
takeovers of tasks that were down              0             0
most warm-up copies at once                    2             3
load even from tick                          103             7
inputs processed                          14,160        14,160
inputs still waiting                         240           240
totals checked and found right                15            15
