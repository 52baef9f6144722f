3 workers and 6 tasks. Each task starts with 2,000 records, and gets 10 more a tick.
Allowed lag 200, warm-up budget 2. A worker is given up after 24 ticks of silence.

tick  what happened
   0  worker 3 joins
  13  task 0 warms on worker 3, 2,040 behind
  40  task 0 moves from worker 0 to 3, 160 behind
  40  the load is even
  43  task 0 resumes on worker 3, after 3 ticks down
  60  worker 1 crashes
  94  task 1 fails over from worker 1 to 3, 2,470 behind
  94  task 4 fails over from worker 1 to 0, 2,490 behind
  94  the load is even
 109  task 1 resumes on worker 3, after 49 ticks down
 111  task 4 resumes on worker 0, after 51 ticks down
 130  worker 1 restarts
 147  task 1 warms on worker 1, 990 behind
 162  task 4 resumes on worker 0, after 2 ticks down
 167  task 1 moves from worker 3 to 1, 0 behind
 167  the load is even
 168  task 1 resumes on worker 1, after 1 tick down

tick  tasks per worker  warming  down  replayed  moves from even
   0  2 2 2 0                 0     0         0  # 1
  25  2 2 2 0                 1     0     2,000  # 1
  50  1 2 2 1                 0     0     2,320  even
  75  1 - 2 1                 0     2     2,320  ## 2
 100  2 - 2 2                 0     2     3,520  even
 125  2 - 2 2                 0     0     7,280  even
 150  2 0 2 2                 1     0     7,480  # 1
 175  2 1 2 1                 0     0     8,370  even
 200  2 1 2 1                 0     0     8,370  even
 225  2 1 2 1                 0     0     8,370  even
 250  2 1 2 1                 0     0     8,370  even
 275  2 1 2 1                 0     0     8,370  even
 299  2 1 2 1                 0     0     8,370  even

                                      warm first  move at once
downtime, in ticks summed over tasks         106           125
longest outage, in ticks                      51            50
records replayed in the background         3,250             0
records replayed while down                5,120         7,950
moves of healthy tasks                         2             2
largest lag at such a move                   160         2,040
takeovers of tasks that were down              2             2
most warm-up copies at once                    1             1
load even from tick                          167           142
inputs processed                          17,420        17,330
inputs still waiting                         580           670
totals checked and found right                11            11
