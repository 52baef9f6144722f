#!/bin/sh
# Runs the built program, $PROGRAM, at sizes that are too slow for the other tests.
set -eu
. "$(dirname "$0")/helpers.sh"

run
check "$(measure 'moves of healthy tasks')" -eq 3
check "$(measure 'longest outage, in ticks')" -le 6

# Without warming, the last of the three tasks waits for 60,000 records, at 200 a tick.
check "$(measure 'longest outage, in ticks' 2)" -ge 290

# A cluster of 200 tasks grows, and loses and regains workers, on a bad network.
large() {
  run --workers 20 --tasks 200 --history 5000 --input-rate 2 --ticks 3000 --budget 4 \
    --loss 10 --duplicates 10 --seed "$1" \
    join@0 join@0 join@0 crash:3@100 restart:3@400 wipe:7@500 restart:7@510 cut:21@700 heal:21@900
}

large 1
check "$(measure 'most warm-up copies at once')" -eq 4
check "$(measure 'largest lag at such a move')" -le 200
check "$(measure 'load even from tick')" -gt 900

# A seed repeats its run, and another seed doesn't.
mv out first
large 1
cmp first out
large 2
check "$(cksum < out)" != "$(cksum < first)"

# The largest run: 100 workers join 200, which have 5,000 tasks and end with 15 million records.
run --workers 200 --tasks 5000 --history 1000 --input-rate 1 --ticks 2000 --budget 50 -q \
  $(for _ in $(seq 100); do echo join@0; done)
check "$(measure 'moves of healthy tasks')" -eq 1600
check "$(measure 'most warm-up copies at once')" -eq 50
check "$(measure 'longest outage, in ticks')" -le 6

# The same the other way: workers 0 to 99 of 300 drain, and only their 17 tasks each are moved.
run --workers 300 --tasks 5000 --history 1000 --input-rate 1 --ticks 2000 --budget 50 -q \
  $(for id in $(seq 0 99); do echo "drain:$id@0"; done)
check "$(measure 'drains finished')" -eq 100
check "$(measure 'moves of healthy tasks')" -eq 1700
check "$(measure 'most warm-up copies at once')" -eq 50
check "$(measure 'longest outage, in ticks')" -le 6

# 50,000 budget events, which go round from 0 to 6, still let the load become even.
run --ticks 50000 --input-rate 1 -q join@0 \
  $(seq 0 49999 | awk '{ print "budget:" int($1 / 3) % 7 "@" $1 }')
check "$(measure 'moves of healthy tasks')" -eq 3
check "$(measure 'load even from tick')" -gt 0
