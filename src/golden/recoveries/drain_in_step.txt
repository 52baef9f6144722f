3 workers and 12 tasks. Each task starts with 20,000 records, and gets 10 more a tick.
Allowed lag 30, warm-up budget 2. A worker is given up after 40 ticks of silence.

tick  what happened
   0  worker 3 joins
  11  task 0 warms on worker 3, 20,100 behind
  11  task 1 warms on worker 3, 20,100 behind
 132  task 0 moves from worker 0 to 3, 20 behind
 133  task 0 resumes on worker 3, after 1 tick down
 171  task 2 warms on worker 3, 21,700 behind
 242  task 1 moves from worker 1 to 3, 20 behind
 243  task 1 resumes on worker 3, after 1 tick down
 362  task 2 moves from worker 2 to 3, 20 behind
 362  the load is even
 363  task 2 resumes on worker 3, after 1 tick down
 500  worker 3 starts draining
 501  task 1 warms on worker 1, 2,590 behind
 501  task 2 warms on worker 2, 1,390 behind
 522  task 2 moves from worker 3 to 2, 20 behind
 523  task 2 resumes on worker 2, after 1 tick down
 532  task 1 moves from worker 3 to 1, 20 behind
 533  task 1 resumes on worker 1, after 1 tick down
 561  task 0 warms on worker 0, 4,290 behind
 602  task 0 moves from worker 3 to 0, 20 behind
 602  worker 3 leaves, 102 ticks after its drain began
 602  the load is even
 603  task 0 resumes on worker 0, after 1 tick down

tick  tasks per worker  warming  down  replayed  moves from even
   0  4 4 4 0                 0     0         0  ### 3
  60  4 4 4 0                 2     0     9,600  ### 3
 120  4 4 4 0                 2     0    21,600  ### 3
 180  3 4 4 1                 2     0    33,600  ## 2
 240  3 4 4 1                 2     0    45,600  ## 2
 300  3 3 4 2                 1     0    57,600  # 1
 360  3 3 4 2                 1     0    67,260  # 1
 420  3 3 3 3                 0     0    67,300  even
 480  3 3 3 3                 0     0    67,300  even
 540  3 4 4 (1)               0     0    71,780  # 1
 600  3 4 4 (1)               1     0    76,430  # 1
 660  4 4 4 -                 0     0    76,470  even
 719  4 4 4 -                 0     0    76,470  even

                                      warm first  move at once
downtime, in ticks summed over tasks           6           679
longest outage, in ticks                       1           302
records replayed in the background        76,350             0
records replayed while down                  120        74,970
moves of healthy tasks                         6             6
largest lag at such a move                    20        20,100
takeovers of tasks that were down              0             0
most warm-up copies at once                    2             3
load even from tick                          602           502
inputs processed                          86,130        86,130
inputs still waiting                         270           270
totals checked and found right                18            18
drains finished                                1             1
longest finished drain, in ticks             102             2
workers still draining                         0             0
