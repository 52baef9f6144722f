1 worker and 2 tasks. Each task starts with 20,000 records, and gets 10 more a tick.
Allowed lag 200, warm-up budget 2. A worker is given up after 20 ticks of silence.

tick  what happened
   0  worker 0 starts draining

tick  tasks per worker  warming  down  replayed  moves from even
   0  (2)                     0     0         0  ## 2
   2  (2)                     0     0         0  ## 2
   4  (2)                     0     0         0  ## 2
   6  (2)                     0     0         0  ## 2
   8  (2)                     0     0         0  ## 2
  10  (2)                     0     0         0  ## 2
  12  (2)                     0     0         0  ## 2
  14  (2)                     0     0         0  ## 2
  16  (2)                     0     0         0  ## 2
  18  (2)                     0     0         0  ## 2
  20  (2)                     0     0         0  ## 2
  22  (2)                     0     0         0  ## 2
  23  (2)                     0     0         0  ## 2

                                      warm first  move at once
downtime, in ticks summed over tasks           0             0
longest outage, in ticks                       0             0
records replayed in the background             0             0
records replayed while down                    0             0
moves of healthy tasks                         0             0
largest lag at such a move                     -             -
takeovers of tasks that were down              0             0
most warm-up copies at once                    0             0
load even from tick                            -             -
inputs processed                             440           440
inputs still waiting                          40            40
totals checked and found right                 2             2
drains finished                                0             0
longest finished drain, in ticks               -             -
workers still draining                         1             1
