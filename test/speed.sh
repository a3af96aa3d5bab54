#!/bin/bash
# A season with faults, or with no fixes, has to be dated about as quickly as a clean one.
set -eu

# Prints the milliseconds of processor time that it takes to date a log.
cost_of() {
  local code=0 TIMEFORMAT=%3U
  { time "$PROGRAM" date "$1" > /dev/null 2> err || code=$?; } 2> seconds
  [ "$code" -le 1 ] || { cat err >&2; exit 1; }
  echo $((10#$(tr -cd 0-9 < seconds)))
}

simulate() { "$PROGRAM" simulate --loggers 24 --days 365 "$@" > season.log; }

simulate
clean_cost=$(cost_of season.log)
status=0

check() {
  cost=$(cost_of "$1")
  echo "$cost ms against $clean_cost ms: $2"
  [ "$cost" -le $((6 * clean_cost)) ] || { echo "  that's too slow"; status=1; }
}

for options in "--receivers 0" "--receivers 24 --fix-hours 12 --false-fixes 10" \
  "--receivers 0 --bad-clocks 3"; do
  simulate $options
  check season.log "$options"
done

exit $status
