3 workers and 6 tasks. Each task starts with 10,000 records, and gets 50 more a tick.
Allowed lag 200, warm-up budget 0. A worker is given up after 20 ticks of silence.

tick  what happened
 390  worker 1 crashes
 417  task 1 fails over from worker 1 to 0, 29,400 behind
 417  task 4 fails over from worker 1 to 2, 29,400 behind
 417  the load is even
 430  worker 1 restarts
 437  task 1 is taken over mid-rebuild from worker 0 to 1, 19,400 behind
 536  task 1 resumes on worker 1, after 146 ticks down
 566  task 4 resumes on worker 2, after 176 ticks down

tick  tasks per worker  warming  down  replayed  moves from even
   0  2 2 2                   0     0         0  even
  60  2 2 2                   0     0         0  even
 120  2 2 2                   0     0         0  even
 180  2 2 2                   0     0         0  even
 240  2 2 2                   0     0         0  even
 300  2 2 2                   0     0         0  even
 360  2 2 2                   0     0         0  even
 420  3 - 3                   0     2       400  even
 480  2 1 3                   0     2    24,400  # 1
 540  2 1 3                   0     1    47,600  # 1
 600  2 1 3                   0     0    52,800  # 1
 660  2 1 3                   0     0    52,800  # 1
 719  2 1 3                   0     0    52,800  # 1

                                      warm first  move at once
downtime, in ticks summed over tasks         322           385
longest outage, in ticks                     176           241
records replayed in the background             0             0
records replayed while down               52,800        46,400
moves of healthy tasks                         0             0
largest lag at such a move                     -             -
takeovers of tasks that were down              3             4
most warm-up copies at once                    0             1
load even from tick                            -           437
inputs processed                         215,400       215,400
inputs still waiting                         600           600
totals checked and found right                 8             8
