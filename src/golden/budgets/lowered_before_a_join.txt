2 workers and 8 tasks. Each task starts with 2,000 records, and gets 10 more a tick.
Allowed lag 200, warm-up budget 2. A worker is given up after 20 ticks of silence.

tick  what happened
   0  worker 2 joins
   6  task 0 warms on worker 2, 2,040 behind
   6  task 1 warms on worker 2, 2,040 behind
  27  task 0 moves from worker 0 to 2, 20 behind
  28  task 0 resumes on worker 2, after 1 tick down
  37  task 1 moves from worker 1 to 2, 20 behind
  37  the load is even
  38  task 1 resumes on worker 2, after 1 tick down
 100  the budget becomes 1
 110  worker 3 joins
 116  task 2 warms on worker 3, 3,140 behind
 143  task 2 moves from worker 0 to 3, 20 behind
 144  task 2 resumes on worker 3, after 1 tick down
 161  task 3 warms on worker 3, 3,600 behind
 188  task 3 moves from worker 1 to 3, 20 behind
 188  the load is even
 189  task 3 resumes on worker 3, after 1 tick down

tick  tasks per worker  warming  down  replayed  moves from even
   0  4 4 0                   0     0         0  ## 2
  20  4 4 0                   2     0     2,600  ## 2
  40  3 3 2                   0     0     4,620  even
  60  3 3 2                   0     0     4,620  even
  80  3 3 2                   0     0     4,620  even
 100  3 3 2                   0     0     4,620  even
 120  3 3 2 0                 1     0     5,220  ## 2
 140  3 3 2 0                 1     0     8,000  ## 2
 160  2 3 2 1                 0     0     8,040  # 1
 180  2 3 2 1                 1     0    11,640  # 1
 200  2 2 2 2                 0     0    11,900  even
 220  2 2 2 2                 0     0    11,900  even
 239  2 2 2 2                 0     0    11,900  even

                                      warm first  move at once
downtime, in ticks summed over tasks           4            80
longest outage, in ticks                       1            32
records replayed in the background        11,820             0
records replayed while down                   80        10,440
moves of healthy tasks                         4             4
largest lag at such a move                    20         3,160
takeovers of tasks that were down              0             0
most warm-up copies at once                    2             2
load even from tick                          188           117
inputs processed                          19,030        19,040
inputs still waiting                         170           160
totals checked and found right                12            12
