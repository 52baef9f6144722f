# What the scripts in this folder share. It has no #! line, so it isn't run as a test.

# Runs the built program, $PROGRAM, and keeps what it prints in the file `out`.
run() {
  arguments="$*"
  "$PROGRAM" "$@" > out
}

# Prints a number from the summary's line that has this label: the first, or else column $2.
measure() {
  sed -n "s/^$1  *//p" out | tr -d , | awk -v column="${2:-1}" '{ print $column }'
}

# Stops the script, and shows the last run, unless this condition of `test` holds. A run may have
# thousands of events, so its arguments are cut short.
check() {
  [ "$@" ] || { printf 'failed: %s, in the run %.300s\n' "$*" "$arguments"; cat out; exit 1; }
}
