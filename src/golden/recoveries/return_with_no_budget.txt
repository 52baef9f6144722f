3 workers and 6 tasks. Each task starts with 20,000 records, and gets 10 more a tick.
Allowed lag 20,000, warm-up budget 0. A worker is given up after 20 ticks of silence.

tick  what happened
  50  worker 1 crashes
  77  task 1 fails over from worker 1 to 0, 20,480 behind
  77  task 4 fails over from worker 1 to 2, 20,480 behind
  77  the load is even
 100  worker 1 restarts
 107  task 1 is taken over mid-rebuild from worker 0 to 1, 480 behind
 107  task 4 is taken over mid-rebuild from worker 2 to 1, 480 behind
 107  the load is even
 112  task 1 resumes on worker 1, after 62 ticks down
 114  task 4 resumes on worker 1, after 64 ticks down

tick  tasks per worker  warming  down  replayed  moves from even
   0  2 2 2                   0     0         0  even
  20  2 2 2                   0     0         0  even
  40  2 2 2                   0     0         0  even
  60  2 - 2                   0     2         0  ## 2
  80  3 - 3                   0     2       400  even
 100  3 0 3                   0     2     8,400  ## 2
 120  2 2 2                   0     0    12,560  even
 140  2 2 2                   0     0    12,560  even
 160  2 2 2                   0     0    12,560  even
 180  2 2 2                   0     0    12,560  even
 200  2 2 2                   0     0    12,560  even
 220  2 2 2                   0     0    12,560  even
 239  2 2 2                   0     0    12,560  even

                                      warm first  move at once
downtime, in ticks summed over tasks         126           126
longest outage, in ticks                      64            64
records replayed in the background             0             0
records replayed while down               12,560        12,560
moves of healthy tasks                         0             0
largest lag at such a move                     -             -
takeovers of tasks that were down              4             4
most warm-up copies at once                    0             0
load even from tick                          107           107
inputs processed                          14,280        14,280
inputs still waiting                         120           120
totals checked and found right                 8             8
