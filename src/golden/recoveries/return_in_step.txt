2 workers and 4 tasks. Each task starts with 20,000 records, and gets 60 more a tick.
Allowed lag 200, warm-up budget 2. A worker is given up after 40 ticks of silence.

tick  what happened
  50  worker 0 crashes
 102  task 0 fails over from worker 0 to 1, 22,880 behind
 102  task 2 fails over from worker 0 to 1, 22,880 behind
 102  the load is even
 116  task 0 resumes on worker 1, after 66 ticks down
 127  task 2 resumes on worker 1, after 77 ticks down
 150  worker 0 restarts
 161  task 0 warms on worker 0, 9,540 behind
 161  task 2 warms on worker 0, 9,540 behind
 182  task 0 moves from worker 1 to 0, 120 behind
 183  task 0 resumes on worker 0, after 1 tick down
 192  task 2 moves from worker 1 to 0, 120 behind
 192  the load is even
 193  task 2 resumes on worker 0, after 1 tick down

tick  tasks per worker  warming  down  replayed  moves from even
   0  2 2                     0     0         0  even
  20  2 2                     0     0         0  even
  40  2 2                     0     0         0  even
  60  - 2                     0     2         0  ## 2
  80  - 2                     0     2         0  ## 2
 100  - 2                     0     2         0  ## 2
 120  - 4                     0     1    32,000  even
 140  - 4                     0     0    45,760  even
 160  0 4                     0     0    45,760  ## 2
 180  0 4                     2     0    66,760  ## 2
 200  2 2                     0     0    67,840  even
 220  2 2                     0     0    67,840  even
 239  2 2                     0     0    67,840  even

                                      warm first  move at once
downtime, in ticks summed over tasks         145           158
longest outage, in ticks                      77            77
records replayed in the background        21,840             0
records replayed while down               46,000        64,840
moves of healthy tasks                         2             2
largest lag at such a move                   120         9,540
takeovers of tasks that were down              2             2
most warm-up copies at once                    2             2
load even from tick                          192           162
inputs processed                          57,000        57,000
inputs still waiting                         600           600
totals checked and found right                 8             8
