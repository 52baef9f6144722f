#!/bin/sh
# Runs the built program, $PROGRAM, with very many small tasks.
set -eu

# This takes about a second. Moving at once, the new worker gets its quarter in one round.
timeout 30 "$PROGRAM" --tasks 100000 --history 10 --input-rate 0 --ticks 20 -q > out ||
  { echo "failed: 100,000 tasks took over 30 seconds"; exit 1; }
grep '^moves of healthy tasks .* 25,000$' out
