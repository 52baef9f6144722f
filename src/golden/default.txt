3 workers and 12 tasks. Each task starts with 20,000 records, and gets 10 more a tick.
Allowed lag 200, warm-up budget 2. A worker is given up after 24 ticks of silence.

tick  what happened
   0  worker 3 joins
   6  task 0 warms on worker 3, 20,000 behind
   6  task 1 warms on worker 3, 20,030 behind
 126  task 1 moves from worker 1 to 3, 50 behind
 129  task 1 resumes on worker 3, after 3 ticks down
 148  task 8 warms on worker 3, 21,440 behind
 236  task 0 moves from worker 0 to 3, 30 behind
 239  task 0 resumes on worker 3, after 3 ticks down
 353  task 8 moves from worker 2 to 3, 30 behind
 353  the load is even
 354  task 8 resumes on worker 3, after 1 tick down

tick  tasks per worker  warming  down  replayed  moves from even
   0  4 4 4 0                 0     0         0  ### 3
  50  4 4 4 0                 2     0     8,400  ### 3
 100  4 4 4 0                 2     0    18,400  ### 3
 150  4 3 4 1                 2     0    28,400  ## 2
 200  4 3 4 1                 2     0    38,400  ## 2
 250  3 3 4 2                 1     0    48,400  # 1
 300  3 3 4 2                 1     0    58,400  # 1
 350  3 3 4 2                 1     0    66,960  # 1
 400  3 3 3 3                 0     0    67,030  even
 450  3 3 3 3                 0     0    67,030  even
 500  3 3 3 3                 0     0    67,030  even
 550  3 3 3 3                 0     0    67,030  even
 599  3 3 3 3                 0     0    67,030  even

                                      warm first  move at once
downtime, in ticks summed over tasks           7           600
longest outage, in ticks                       3           300
records replayed in the background        66,920             0
records replayed while down                  110        60,090
moves of healthy tasks                         3             3
largest lag at such a move                    50        20,030
takeovers of tasks that were down              0             0
most warm-up copies at once                    2             3
load even from tick                          353             9
inputs processed                          71,220        71,370
inputs still waiting                         780           630
totals checked and found right                15            15
