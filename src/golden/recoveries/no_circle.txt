2 workers and 6 tasks. Each task starts with 100 records, and gets 10 more a tick.
Allowed lag 1,000, warm-up budget 4. A worker is given up after 24 ticks of silence.

tick  what happened
   0  worker 2 joins
   7  worker 1 starts draining
   7  task 0 warms on worker 2, 160 behind
   7  task 1 warms on worker 2, 160 behind
   8  task 0 moves from worker 0 to 2, 160 behind
   8  task 1 moves from worker 1 to 2, 160 behind
   9  task 0 resumes on worker 2, after 1 tick down
  10  task 1 resumes on worker 2, after 2 ticks down
  13  task 3 warms on worker 0, 220 behind
  13  task 5 warms on worker 2, 220 behind
  14  task 3 moves from worker 1 to 0, 220 behind
  14  task 5 moves from worker 1 to 2, 220 behind
  14  worker 1 leaves, 7 ticks after its drain began
  14  the load is even
  16  task 3 resumes on worker 0, after 2 ticks down
  16  task 5 resumes on worker 2, after 2 ticks down
  27  worker 1 is back in service
  31  task 3 warms on worker 1, 170 behind
  31  task 5 warms on worker 1, 170 behind
  32  task 3 moves from worker 0 to 1, 190 behind
  32  task 5 moves from worker 2 to 1, 170 behind
  32  the load is even
  33  task 5 resumes on worker 1, after 1 tick down
  34  task 3 resumes on worker 1, after 2 ticks down

tick  tasks per worker  warming  down  replayed  moves from even
   0  3 3 0                   0     0         0  ## 2
  10  2 (2) 2                 0     0       320  ## 2
  20  3 - 3                   0     0       760  even
  30  3 0 3                   0     0       760  ## 2
  40  2 2 2                   0     0     1,120  even
  50  2 2 2                   0     0     1,120  even
  60  2 2 2                   0     0     1,120  even
  70  2 2 2                   0     0     1,120  even
  80  2 2 2                   0     0     1,120  even
  90  2 2 2                   0     0     1,120  even
 100  2 2 2                   0     0     1,120  even
 110  2 2 2                   0     0     1,120  even
 119  2 2 2                   0     0     1,120  even

                                      warm first  move at once
downtime, in ticks summed over tasks          10            10
longest outage, in ticks                       2             2
records replayed in the background             0             0
records replayed while down                1,120         1,120
moves of healthy tasks                         6             6
largest lag at such a move                   220           220
takeovers of tasks that were down              0             0
most warm-up copies at once                    2             2
load even from tick                           32            32
inputs processed                           7,040         7,040
inputs still waiting                         160           160
totals checked and found right                12            12
drains finished                                1             1
longest finished drain, in ticks               7             7
workers still draining                         0             0
