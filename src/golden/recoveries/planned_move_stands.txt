1 worker and 2 tasks. Each task starts with 8,000 records, and gets 10 more a tick.
Allowed lag 20,000, warm-up budget 2. A worker is given up after 20 ticks of silence.

tick  what happened
   0  worker 1 joins
   6  task 0 warms on worker 1, 8,040 behind
   7  task 0 moves from worker 0 to 1, 8,060 behind
   7  the load is even
  48  task 0 resumes on worker 1, after 41 ticks down

tick  tasks per worker  warming  down  replayed  moves from even
   0  2 0                     0     0         0  # 1
   6  2 0                     1     0         0  # 1
  12  1 1                     0     1     1,000  even
  18  1 1                     0     1     2,200  even
  24  1 1                     0     1     3,400  even
  30  1 1                     0     1     4,600  even
  36  1 1                     0     1     5,800  even
  42  1 1                     0     1     7,000  even
  48  1 1                     0     0     8,060  even
  54  1 1                     0     0     8,060  even
  60  1 1                     0     0     8,060  even
  66  1 1                     0     0     8,060  even
  71  1 1                     0     0     8,060  even

                                      warm first  move at once
downtime, in ticks summed over tasks          41            41
longest outage, in ticks                      41            41
records replayed in the background             0             0
records replayed while down                8,060         8,060
moves of healthy tasks                         1             1
largest lag at such a move                 8,060         8,060
takeovers of tasks that were down              0             0
most warm-up copies at once                    1             1
load even from tick                            7             7
inputs processed                           1,400         1,400
inputs still waiting                          40            40
totals checked and found right                 3             3
