1 worker and 2 tasks. Each task starts with 2,000 records, and gets 10 more a tick.
Allowed lag 200, warm-up budget 2. A worker is given up after 20 ticks of silence.

tick  tasks per worker  warming  down  replayed  moves from even
   0  2 0                     0     0         0  # 1
  10  - -                     0     2         0  ## 2
  20  - -                     0     2         0  ## 2
  30  - -                     0     2         0  ## 2
  40  - -                     0     2         0  ## 2
  50  - -                     0     2         0  ## 2
  60  - 0                     0     2         0  ## 2
  70  - 2                     0     2       200  even
  80  - 2                     0     1     2,200  even
  90  - 2                     0     0     4,080  even
 100  - 2                     0     0     4,080  even
 110  - 2                     0     0     4,080  even
 119  - 2                     0     0     4,080  even

                                      warm first  move at once
downtime, in ticks summed over tasks         160           160
longest outage, in ticks                      85            85
records replayed in the background             0             0
records replayed while down                4,080         4,080
moves of healthy tasks                         0             0
largest lag at such a move                     -             -
takeovers of tasks that were down              2             2
most warm-up copies at once                    0             0
load even from tick                           67            67
inputs processed                           2,360         2,360
inputs still waiting                          40            40
totals checked and found right                 4             4
drains finished                                1             1
longest finished drain, in ticks               0             0
workers still draining                         0             0
