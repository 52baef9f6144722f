#!/bin/sh
# Runs the built program, $PROGRAM, to see that outages are short and that moves finish.
set -eu
. "$(dirname "$0")/helpers.sh"

# Prints how many tasks failed over to each worker that got any.
split() {
  sed -n 's/.* fails over from worker [0-9]* to \([0-9]*\),.*/\1/p' out | sort | uniq -c |
    awk '{ printf "%s", $1 }'
}

# A crashed worker's tasks are shared out evenly.
for seed in $(seq 300); do
  run --workers 5 --tasks 20 --seed "$seed" --ticks 220 crash:1@50
  check "$(split)" = 1111
  check "$(measure 'longest outage, in ticks')" -le 150
  run --seed "$seed" --ticks 120 crash:1@50
  check "$(split)" = 22
done

# Moves that need no warming come to an end, in both columns.
run --workers 1 --tasks 15 --history 100 --max-lag 1000 --budget 15 --report-every 6 join@0 join@1
check "$(measure 'load even from tick')" -le 100
check "$(measure 'load even from tick' 2)" -le 100

# A drain finishes if its copies keep within the allowed lag, whatever the report interval.
for interval in $(seq 12); do
  run --delay 1 --report-every "$interval" --max-lag 20 --ticks 800 join@0 drain:3@500
  check "$(measure 'drains finished')" -eq 1
done

check_outage_under() {
  check "$(measure 'longest outage, in ticks')" -lt "$1"
  check "$(measure 'longest outage, in ticks' 2)" -lt "$1"
}

# Tasks that are down go back to a worker with nearly current copies, whatever the budget and lag.
for budget in 0 1 2 100; do
  for lag in 0 200 20000; do
    limits="--budget $budget --max-lag $lag"
    run --tasks 300 --history 1500 --input-rate 1 crash:1@50 restart:1@100 $limits
    check_outage_under 100
    run crash:1@50 restart:1@100 $limits
    check_outage_under 100
  done
done

# A worker with old copies takes back only as many as shorten the outage.
run --workers 11 --tasks 110 --input-rate 50 --checkpoint-every 1000 --ticks 4000 \
  crash:1@990 restart:1@1040
check "$(measure 'longest outage, in ticks')" -lt 400
