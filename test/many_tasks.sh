#!/bin/sh
# Runs the built program, $PROGRAM, with very many small tasks.
set -eu
. "$(dirname "$0")/helpers.sh"

# Times a run to compare with, and allows the runs that follow four times as long.
set_limit_by() {
  start=$(date +%s)
  run "$@"
  limit=$((4 * ($(date +%s) - start + 1)))
}

# Stops the script if a run takes over $limit seconds. $1 names the run, and the rest are its
# arguments.
run_within_limit() {
  name=$1
  shift
  timeout "$limit" "$PROGRAM" "$@" > out || { echo "failed: $name took over $limit seconds"; exit 1; }
}

# This takes about a second. Moving at once, the new worker gets its quarter in one round.
limit=30
run_within_limit "100,000 tasks" --tasks 100000 --history 10 --input-rate 0 --ticks 20 -q
grep '^moves of healthy tasks .* 25,000$' out

# Whatever happens to the workers, a run takes at most a few times as long as one where nothing does.
size="--tasks 50000 --history 10 --input-rate 0 --ticks 70 -q"
set_limit_by $size cut:0@69
for events in \
  "join@0 join@0 join@0" \
  "crash:1@0 restart:1@45" \
  "wipe:1@0 restart:1@45" \
  "cut:1@0 heal:1@45 --loss 10"
do
  run_within_limit "$events" $size --budget 50000 $events
done

# Draining 1,000 workers of 2,000 takes about as long as adding them.
size="--tasks 20000 --history 10 --input-rate 0 --ticks 200 --budget 5000 -q"
set_limit_by $size --workers 1000 $(seq 1000 | sed 's/.*/join@0/')
run_within_limit "1,000 drains" $size --workers 2000 $(seq 1000 | sed 's/.*/drain:&@0/')
grep '^drains finished  *1,000  *1,000$' out
grep '^moves of healthy tasks  *10,000  *10,000$' out

# Cutting 25,000 warm-ups down at every tick takes about as long as leaving them be.
size="--tasks 50000 --history 10 --input-rate 0 --ticks 70 --budget 50000 -q join@0 join@0 join@0"
set_limit_by $size
run_within_limit "a falling budget" $size \
  $(seq 69 | awk '{ print "budget:" 25000 - 300 * $1 "@" $1 }')

# With 3,000 workers, 10,000 long rebuilds take at most a few times as long as none.
size="--workers 3000 --tasks 30000 --history 100 --input-rate 0 --replay-rate 1 --ticks 300 -q"
set_limit_by $size cut:0@299
run_within_limit "10,000 rebuilds" $size $(seq 1000 | sed 's/.*/crash:&@0/')
