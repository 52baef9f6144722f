2 workers and 4 tasks. Each task starts with 2,000 records, and gets 10 more a tick.
Allowed lag 200, warm-up budget 0. A worker is given up after 20 ticks of silence.

tick  what happened
   0  worker 1 starts draining
  60  the budget becomes 1
  61  task 1 warms on worker 0, 2,600 behind
  82  task 1 moves from worker 1 to 0, 20 behind
  83  task 1 resumes on worker 0, after 1 tick down
 101  task 3 warms on worker 0, 3,000 behind
 128  task 3 moves from worker 1 to 0, 20 behind
 128  worker 1 leaves, 128 ticks after its drain began
 128  the load is even
 129  task 3 resumes on worker 0, after 1 tick down

tick  tasks per worker  warming  down  replayed  moves from even
   0  2 (2)                   0     0         0  ## 2
  12  2 (2)                   0     0         0  ## 2
  24  2 (2)                   0     0         0  ## 2
  36  2 (2)                   0     0         0  ## 2
  48  2 (2)                   0     0         0  ## 2
  60  2 (2)                   0     0         0  ## 2
  72  2 (2)                   1     0     2,000  ## 2
  84  3 (1)                   0     0     2,800  # 1
  96  3 (1)                   0     0     2,800  # 1
 108  3 (1)                   1     0     4,000  # 1
 120  3 (1)                   1     0     5,960  # 1
 132  4 -                     0     0     6,060  even
 143  4 -                     0     0     6,060  even

                                      warm first  move at once
downtime, in ticks summed over tasks           2            32
longest outage, in ticks                       1            21
records replayed in the background         6,020             0
records replayed while down                   40         4,080
moves of healthy tasks                         2             2
largest lag at such a move                    20         2,040
takeovers of tasks that were down              0             0
most warm-up copies at once                    1             2
load even from tick                          128             7
inputs processed                           5,660         5,680
inputs still waiting                         100            80
totals checked and found right                 6             6
drains finished                                1             1
longest finished drain, in ticks             128             7
workers still draining                         0             0
