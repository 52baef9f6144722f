6 workers and 12 tasks. Each task starts with 8,000 records, and gets 10 more a tick.
Allowed lag 200, warm-up budget 2. A worker is given up after 20 ticks of silence.

tick  what happened
  50  worker 3 crashes
  55  worker 1 crashes
  77  task 3 fails over from worker 3 to 0, 8,480 behind
  77  task 9 fails over from worker 3 to 2, 8,480 behind
  82  task 1 fails over from worker 1 to 4, 8,540 behind
  82  task 7 fails over from worker 1 to 5, 8,540 behind
  82  the load is even
 122  task 3 resumes on worker 0, after 72 ticks down
 122  task 9 resumes on worker 2, after 72 ticks down
 127  task 1 resumes on worker 4, after 72 ticks down
 127  task 7 resumes on worker 5, after 72 ticks down

tick  tasks per worker  warming  down  replayed  moves from even
   0  2 2 2 2 2 2             0     0         0  even
  15  2 2 2 2 2 2             0     0         0  even
  30  2 2 2 2 2 2             0     0         0  even
  45  2 2 2 2 2 2             0     0         0  even
  60  2 - 2 - 2 2             0     4         0  #### 4
  75  2 - 2 - 2 2             0     4         0  #### 4
  90  3 - 3 - 3 3             0     4     6,800  even
 105  3 - 3 - 3 3             0     4    18,800  even
 120  3 - 3 - 3 3             0     4    30,800  even
 135  3 - 3 - 3 3             0     0    34,040  even
 150  3 - 3 - 3 3             0     0    34,040  even
 165  3 - 3 - 3 3             0     0    34,040  even
 179  3 - 3 - 3 3             0     0    34,040  even

                                      warm first  move at once
downtime, in ticks summed over tasks         288           288
longest outage, in ticks                      72            72
records replayed in the background             0             0
records replayed while down               34,040        34,040
moves of healthy tasks                         0             0
largest lag at such a move                     -             -
takeovers of tasks that were down              4             4
most warm-up copies at once                    0             0
load even from tick                           82            82
inputs processed                          21,340        21,340
inputs still waiting                         260           260
totals checked and found right                16            16
