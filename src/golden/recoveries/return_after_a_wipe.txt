2 workers and 4 tasks. Each task starts with 2,000 records, and gets 10 more a tick.
Allowed lag 200, warm-up budget 2. A worker is given up after 20 ticks of silence.

tick  what happened
  20  worker 1 crashes and loses its disk
  47  task 1 fails over from worker 1 to 0, 2,180 behind
  47  task 3 fails over from worker 1 to 0, 2,180 behind
  47  the load is even
  60  task 1 resumes on worker 0, after 40 ticks down
  71  task 3 resumes on worker 0, after 51 ticks down
 100  worker 1 restarts
 106  task 0 warms on worker 1, 3,040 behind
 106  task 1 warms on worker 1, 3,040 behind
 133  task 0 moves from worker 0 to 1, 20 behind
 134  task 0 resumes on worker 1, after 1 tick down
 147  task 1 moves from worker 0 to 1, 20 behind
 147  the load is even
 148  task 1 resumes on worker 1, after 1 tick down

tick  tasks per worker  warming  down  replayed  moves from even
   0  2 2                     0     0         0  even
  15  2 2                     0     0         0  even
  30  2 -                     0     2         0  ## 2
  45  2 -                     0     2         0  ## 2
  60  4 -                     0     1     2,200  even
  75  4 -                     0     0     4,360  even
  90  4 -                     0     0     4,360  even
 105  4 0                     0     0     4,360  ## 2
 120  4 0                     2     0     6,960  ## 2
 135  3 1                     1     0     9,960  # 1
 150  2 2                     0     0    11,140  even
 165  2 2                     0     0    11,140  even
 179  2 2                     0     0    11,140  even

                                      warm first  move at once
downtime, in ticks summed over tasks          93           138
longest outage, in ticks                      51            51
records replayed in the background         6,740             0
records replayed while down                4,400        10,480
moves of healthy tasks                         2             2
largest lag at such a move                    20         3,060
takeovers of tasks that were down              2             2
most warm-up copies at once                    2             2
load even from tick                          147           107
inputs processed                           7,120         7,120
inputs still waiting                          80            80
totals checked and found right                 8             8
