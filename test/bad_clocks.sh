#!/bin/sh
# Finds ten bad clocks in a hundred loggers' year, and then states their limits.
set -eu

season="--loggers 100 --days 365 --receivers 3 --bad-clocks 10 --state-clocks"

"$PROGRAM" simulate $season > stated.log
grep -v '^clock ' stated.log > season.log
grep '^clock ' stated.log > clocks
[ "$(wc -l < clocks)" -eq 10 ]

code=0
"$PROGRAM" date season.log > report || code=$?
[ "$code" = 1 ]

# Each bad clock is listed, and needs nearly the limit that it really keeps, but no more.
while read -r _ logger limit; do
  needed=$(sed -n "s/^  logger $logger  .* needs at least drift_ppm=//p" report)
  [ "$needed" -gt 10000 ]
  [ "$needed" -le "${limit#drift_ppm=}" ]
done < clocks

"$PROGRAM" trial $season > score
grep -q 'outside the range: 0$' score
grep -q '^Contradictions: 0$' score
