2 workers and 4 tasks. Each task starts with 2,000 records, and gets 10 more a tick.
Allowed lag 200, warm-up budget 2. A worker is given up after 20 ticks of silence.

tick  what happened
   0  worker 0 starts draining
   6  task 0 warms on worker 1, 2,040 behind
   6  task 2 warms on worker 1, 2,040 behind
  27  task 0 moves from worker 0 to 1, 20 behind
  28  task 0 resumes on worker 1, after 1 tick down
  37  task 2 moves from worker 0 to 1, 20 behind
  37  worker 0 leaves, 37 ticks after its drain began
  37  the load is even
  38  task 2 resumes on worker 1, after 1 tick down
 150  worker 0 is back in service
 156  task 0 warms on worker 0, 1,280 behind
 156  task 2 warms on worker 0, 1,200 behind
 173  task 2 moves from worker 1 to 0, 20 behind
 174  task 2 resumes on worker 0, after 1 tick down
 177  task 0 moves from worker 1 to 0, 20 behind
 177  the load is even
 178  task 0 resumes on worker 0, after 1 tick down
 250  worker 1 starts draining
 251  task 1 warms on worker 0, 4,500 behind
 251  task 3 warms on worker 0, 4,500 behind
 282  task 1 moves from worker 1 to 0, 20 behind
 283  task 1 resumes on worker 0, after 1 tick down
 308  task 3 moves from worker 1 to 0, 20 behind
 308  worker 1 leaves, 58 ticks after its drain began
 308  the load is even
 309  task 3 resumes on worker 0, after 1 tick down
 400  worker 1 is back in service
 406  task 1 warms on worker 1, 1,250 behind
 406  task 3 warms on worker 1, 990 behind
 423  task 3 moves from worker 0 to 1, 20 behind
 424  task 3 resumes on worker 1, after 1 tick down
 427  task 1 moves from worker 0 to 1, 20 behind
 427  the load is even
 428  task 1 resumes on worker 1, after 1 tick down

tick  tasks per worker  warming  down  replayed  moves from even
   0  (2) 2                   0     0         0  ## 2
  40  - 4                     0     0     4,620  even
  80  - 4                     0     0     4,620  even
 120  - 4                     0     0     4,620  even
 160  0 4                     2     0     5,220  ## 2
 200  2 2                     0     0     7,460  even
 240  2 2                     0     0     7,460  even
 280  2 (2)                   2     0    13,060  ## 2
 320  4 -                     0     0    17,320  even
 360  4 -                     0     0    17,320  even
 400  4 0                     0     0    17,320  ## 2
 440  2 2                     0     0    19,920  even
 479  2 2                     0     0    19,920  even

                                      warm first  move at once
downtime, in ticks summed over tasks           8           147
longest outage, in ticks                       1            45
records replayed in the background        19,760             0
records replayed while down                  160        19,220
moves of healthy tasks                         8             8
largest lag at such a move                    20         4,500
takeovers of tasks that were down              0             0
most warm-up copies at once                    2             2
load even from tick                          427           407
inputs processed                          19,120        19,120
inputs still waiting                          80            80
totals checked and found right                12            12
drains finished                                2             2
longest finished drain, in ticks              58             7
workers still draining                         0             0
