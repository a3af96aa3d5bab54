#!/bin/bash
# A season with faults, clock lines or no fixes has to be dated about as quickly as a clean one.
# A table has to take about as long as a report.
set -eu

# Prints the milliseconds of processor time that it takes to run a command.
cost_of() {
  local code=0 TIMEFORMAT=%3U
  { time "$PROGRAM" "$@" > /dev/null 2> err || code=$?; } 2> seconds
  [ "$code" -le 1 ] || { cat err >&2; exit 1; }
  echo $((10#$(tr -cd 0-9 < seconds)))
}

simulate() { "$PROGRAM" simulate --loggers 24 --days 365 "$@" > season.log; }

simulate
clean_cost=$(cost_of date season.log)
status=0

# Takes how many times the clean season's cost is allowed, a title, and then the arguments.
check_command() {
  cost=$(cost_of "${@:3}")
  echo "$cost ms against $clean_cost ms: $2"
  [ "$cost" -le $(($1 * clean_cost)) ] || { echo "  that's too slow"; status=1; }
}

check() { check_command 6 "$2" date "$1"; }

check_command 3 "the table" date --csv season.log

for fixes in "--receivers 0" "--receivers 2" "--receivers 24 --fix-hours 12"; do
  for faults in "" "--false-fixes 10" "--bad-clocks 3" "--false-fixes 50 --bad-clocks 12"; do
    simulate $fixes $faults
    check season.log "$fixes $faults"

    { head -n 1 season.log; tail -n +2 season.log | LC_ALL=C sort -r; } > sorted.log
    check sorted.log "$fixes $faults, out of order"
  done
done

# Runs that last all year meet thousands of times, and any two of those encounters may disagree.
for faults in "" "--bad-clocks 3"; do
  simulate --run-hours 65535 $faults
  check season.log "runs that last all year $faults"
done

simulate --bad-clocks 3 --state-clocks
check season.log "bad clocks that are stated"

# The clocks keep 50 ppm, so under the tighter limits nearly every pair disagrees.
for runs in "" "--run-hours 65535"; do
  simulate $runs
  for least in 0 50; do
    awk -v least=$least '{ print } $1 == "reading" && sub(/@0$/, "", $2) {
      print "clock " $2 " drift_ppm=" least + stated++ % 20
    }' season.log > clocks.log
    check clocks.log "a clock line for every run, from $least ppm $runs"
  done
done

# Under a limit that's only a little too tight, the contradictions are many and long. With few
# fixes a report is ten times the clean one's size, so this times explain, which searches as much.
for fixes in "--receivers 0" "--receivers 1 --fix-hours 2000"; do
  simulate $fixes --run-hours 300
  for limit in 42 45 48; do
    sed "1s/drift_ppm=50/drift_ppm=$limit/" season.log > tight.log
    check_command 6 "$fixes, with a limit of $limit ppm" explain tight.log 1/1@0
  done
done

# Trying every two of these would take minutes. Only the last two disagree.
awk 'BEGIN {
  print "limits drift_ppm=50 delay_ms=200 fix_error_ms=100"
  for (i = 1; i <= 100000; i++) printf "encounter 1/1@%d heard 2/1@%d\n", i * 20001, i * 20000
  print "encounter 1/1@2100000000 heard 2/1@2099900000"
  print "encounter 1/1@2100000100 heard 2/1@2099900000"
}' > pair.log
check pair.log "two runs that meet 100,000 times"
"$PROGRAM" date pair.log | grep -qx '  1/1 and 2/1  lines 100002 and 100003'

exit $status
