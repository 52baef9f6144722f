2 workers and 4 tasks. Each task starts with 2,000 records, and gets 10 more a tick.
Allowed lag 200, warm-up budget 2. A worker is given up after 20 ticks of silence.

tick  what happened
  20  worker 1 is cut off from the network
  47  task 1 fails over from worker 1 to 0, 2,180 behind
  47  task 3 fails over from worker 1 to 0, 2,180 behind
  47  the load is even
  60  task 1 resumes on worker 0, after 40 ticks down
  71  task 3 resumes on worker 0, after 51 ticks down
 100  worker 1 is back on the network
 106  task 1 warms on worker 1, 880 behind
 106  task 3 warms on worker 1, 880 behind
 123  task 1 moves from worker 0 to 1, 20 behind
 124  task 1 resumes on worker 1, after 1 tick down
 127  task 3 moves from worker 0 to 1, 20 behind
 127  the load is even
 128  task 3 resumes on worker 1, after 1 tick down

tick  tasks per worker  warming  down  replayed  moves from even
   0  2 2                     0     0         0  even
  15  2 2                     0     0         0  even
  30  2 -                     0     2         0  ## 2
  45  2 -                     0     2         0  ## 2
  60  4 -                     0     1     2,200  even
  75  4 -                     0     0     4,360  even
  90  4 -                     0     0     4,360  even
 105  4 0                     0     0     4,360  ## 2
 120  4 0                     2     0     6,400  ## 2
 135  2 2                     0     0     6,520  even
 150  2 2                     0     0     6,520  even
 165  2 2                     0     0     6,520  even
 179  2 2                     0     0     6,520  even

                                      warm first  move at once
downtime, in ticks summed over tasks          93           105
longest outage, in ticks                      51            51
records replayed in the background         2,120             0
records replayed while down                4,400         6,160
moves of healthy tasks                         2             2
largest lag at such a move                    20           900
takeovers of tasks that were down              2             2
most warm-up copies at once                    2             2
load even from tick                          127           107
inputs processed                           7,120         7,120
inputs still waiting                          80            80
totals checked and found right                 8             8
