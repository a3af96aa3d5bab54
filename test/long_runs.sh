#!/bin/sh
# Dates a hundred loggers' year whose runs last all year, so that neighbors meet thousands of times.
set -eu

"$PROGRAM" simulate --loggers 100 --days 365 --receivers 3 --run-hours 65535 --bad-clocks 1 > season.log
[ "$(grep -c '^encounter ' season.log)" -gt 500000 ]

code=0
"$PROGRAM" date season.log > report || code=$?
[ "$code" = 1 ]

# Each run that's listed with two other loggers is set aside, and the bad clock has one.
awk '/^  [0-9\/]+ and / { print $1, int($3); print $3, int($1) }' report |
  sort -u | cut -d ' ' -f 1 | uniq -d > disputed
[ -s disputed ]
while read -r run; do
  grep -q "^  $run  no date: its run is in contradiction " report
done < disputed
