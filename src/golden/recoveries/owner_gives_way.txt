2 workers and 12 tasks. Each task starts with 20 records, and gets 1 more a tick.
Allowed lag 0, warm-up budget 0. A worker is given up after 8 ticks of silence.

tick  what happened
   5  worker 1 crashes
  16  task 1 fails over from worker 1 to 0, 24 behind
  16  task 3 fails over from worker 1 to 0, 24 behind
  16  task 5 fails over from worker 1 to 0, 24 behind
  16  task 7 fails over from worker 1 to 0, 24 behind
  16  task 9 fails over from worker 1 to 0, 24 behind
  16  task 11 fails over from worker 1 to 0, 24 behind
  16  the load is even
  17  worker 1 restarts
  21  task 1 resumes on worker 0, after 16 ticks down
  22  task 5 is taken over mid-rebuild from worker 0 to 1, 4 behind
  22  task 7 is taken over mid-rebuild from worker 0 to 1, 4 behind
  22  task 9 is taken over mid-rebuild from worker 0 to 1, 4 behind
  22  task 11 is taken over mid-rebuild from worker 0 to 1, 4 behind
  23  task 3 resumes on worker 0, after 18 ticks down
  25  task 5 resumes on worker 1, after 20 ticks down
  25  task 7 resumes on worker 1, after 20 ticks down
  26  task 9 resumes on worker 1, after 21 ticks down
  26  task 11 resumes on worker 1, after 21 ticks down

tick  tasks per worker  warming  down  replayed  moves from even
   0  6 6                     0     0         0  even
   5  6 -                     0     6         0  ###### 6
  10  6 -                     0     6         0  ###### 6
  15  6 -                     0     6         0  ###### 6
  20  12 0                    0     6        20  ###### 6
  25  8 4                     0     2        58  ## 2
  30  8 4                     0     0        64  ## 2
  35  8 4                     0     0        64  ## 2
  40  8 4                     0     0        64  ## 2
  45  8 4                     0     0        64  ## 2
  50  8 4                     0     0        64  ## 2
  55  8 4                     0     0        64  ## 2
  59  8 4                     0     0        64  ## 2

                                      warm first  move at once
downtime, in ticks summed over tasks         116           106
longest outage, in ticks                      21            19
records replayed in the background             0             0
records replayed while down                   64            64
moves of healthy tasks                         0             0
largest lag at such a move                     -             -
takeovers of tasks that were down             10            12
most warm-up copies at once                    0             2
load even from tick                            -            20
inputs processed                             690           690
inputs still waiting                          30            30
totals checked and found right                18            18
