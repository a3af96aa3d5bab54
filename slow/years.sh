#!/bin/bash
# Holds a hundred loggers' hardest years to README.md's twenty seconds. That's time on the clock, so
# run it on an idle machine, as in: PROGRAM=tmp/hindsight slow/years.sh
set -eu

logs=$(mktemp -d)
trap 'rm -r "$logs"' EXIT
status=0

simulate() { "$PROGRAM" simulate --loggers 100 --days 365 "$@"; }

# Takes the exit code that's expected, and then the arguments.
check() {
  local code=0 start=$SECONDS
  timeout 20 "$PROGRAM" "${@:2}" > /dev/null || code=$?
  echo "$((SECONDS - start)) s: ${*:2}"
  [ "$code" = "$1" ] || { echo "  that's too slow, or it failed"; status=1; }
}

simulate --run-hours 12 | awk '!/^fix/ || !n++' > "$logs/one.log"
check 0 date "$logs/one.log"
check 0 date --csv "$logs/one.log"
check 0 explain "$logs/one.log" 71/1@78300

simulate --run-hours 300 --receivers 0 | sed '1s/drift_ppm=50/drift_ppm=45/' > "$logs/tight.log"
check 1 date "$logs/tight.log"
check 1 date --csv "$logs/tight.log"

exit $status
