3 workers and 12 tasks. Each task starts with 20,000 records, and gets 10 more a tick.
Allowed lag 200, warm-up budget 2. A worker is given up after 20 ticks of silence.

tick  what happened
   0  worker 2 starts draining
   6  task 2 warms on worker 0, 20,040 behind
   6  task 5 warms on worker 1, 20,040 behind
 123  task 2 moves from worker 2 to 0, 20 behind
 123  task 5 moves from worker 2 to 1, 20 behind
 124  task 2 resumes on worker 0, after 1 tick down
 124  task 5 resumes on worker 1, after 1 tick down
 141  task 8 warms on worker 0, 21,400 behind
 141  task 11 warms on worker 1, 21,400 behind
 160  worker 2 is back in service
 171  task 2 warms on worker 2, 500 behind
 171  task 5 warms on worker 2, 500 behind
 182  task 2 moves from worker 0 to 2, 20 behind
 183  task 2 resumes on worker 2, after 1 tick down
 188  task 5 moves from worker 1 to 2, 20 behind
 188  the load is even
 189  task 5 resumes on worker 2, after 1 tick down

tick  tasks per worker  warming  down  replayed  moves from even
   0  4 4 (4)                 0     0         0  #### 4
  20  4 4 (4)                 2     0     5,200  #### 4
  40  4 4 (4)                 2     0    13,200  #### 4
  60  4 4 (4)                 2     0    21,200  #### 4
  80  4 4 (4)                 2     0    29,200  #### 4
 100  4 4 (4)                 2     0    37,200  #### 4
 120  4 4 (4)                 2     0    42,320  #### 4
 140  5 5 (2)                 0     0    42,400  ## 2
 160  5 5 2                   2     0    49,600  ## 2
 180  5 5 2                   2     0    50,720  ## 2
 200  4 4 4                   0     0    50,860  even
 220  4 4 4                   0     0    50,860  even
 239  4 4 4                   0     0    50,860  even

                                      warm first  move at once
downtime, in ticks summed over tasks           4           550
longest outage, in ticks                       1           161
records replayed in the background        50,780             0
records replayed while down                   80        68,040
moves of healthy tasks                         4             6
largest lag at such a move                    20        20,040
takeovers of tasks that were down              0             2
most warm-up copies at once                    2             4
load even from tick                          188           167
inputs processed                          28,540        28,560
inputs still waiting                         260           240
totals checked and found right                16            18
drains finished                                0             1
longest finished drain, in ticks               -             7
workers still draining                         0             0
