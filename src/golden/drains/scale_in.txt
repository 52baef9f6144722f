3 workers and 12 tasks. Each task starts with 20,000 records, and gets 10 more a tick.
Allowed lag 200, warm-up budget 2. A worker is given up after 20 ticks of silence.

tick  what happened
   0  worker 2 starts draining
   6  task 2 warms on worker 0, 20,040 behind
   6  task 5 warms on worker 1, 20,040 behind
 123  task 2 moves from worker 2 to 0, 20 behind
 123  task 5 moves from worker 2 to 1, 20 behind
 124  task 2 resumes on worker 0, after 1 tick down
 124  task 5 resumes on worker 1, after 1 tick down
 141  task 8 warms on worker 0, 21,400 behind
 141  task 11 warms on worker 1, 21,400 behind
 262  task 8 moves from worker 2 to 0, 20 behind
 262  task 11 moves from worker 2 to 1, 20 behind
 262  worker 2 leaves, 262 ticks after its drain began
 262  the load is even
 263  task 8 resumes on worker 0, after 1 tick down
 263  task 11 resumes on worker 1, after 1 tick down

tick  tasks per worker  warming  down  replayed  moves from even
   0  4 4 (4)                 0     0         0  #### 4
  30  4 4 (4)                 2     0     9,200  #### 4
  60  4 4 (4)                 2     0    21,200  #### 4
  90  4 4 (4)                 2     0    33,200  #### 4
 120  4 4 (4)                 2     0    42,320  #### 4
 150  5 5 (2)                 2     0    45,600  ## 2
 180  5 5 (2)                 2     0    57,600  ## 2
 210  5 5 (2)                 2     0    69,600  ## 2
 240  5 5 (2)                 2     0    81,600  ## 2
 270  6 6 -                   0     0    87,600  even
 300  6 6 -                   0     0    87,600  even
 330  6 6 -                   0     0    87,600  even
 359  6 6 -                   0     0    87,600  even

                                      warm first  move at once
downtime, in ticks summed over tasks           4           604
longest outage, in ticks                       1           201
records replayed in the background        87,520             0
records replayed while down                   80        80,160
moves of healthy tasks                         4             4
largest lag at such a move                    20        20,040
takeovers of tasks that were down              0             0
most warm-up copies at once                    2             4
load even from tick                          262             7
inputs processed                          42,940        42,960
inputs still waiting                         260           240
totals checked and found right                16            16
drains finished                                1             1
longest finished drain, in ticks             262             7
workers still draining                         0             0
