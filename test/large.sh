#!/bin/sh
# Runs a hundred loggers for a year through the built program.
set -eu

season="--loggers 100 --days 365 --receivers 3"

"$PROGRAM" simulate $season > season.log
readings=$(grep -c '^reading ' season.log)
[ "$readings" -gt 650000 ]

# The report has one line for each reading.
"$PROGRAM" date season.log > report
[ "$(grep -c '^  [0-9]*/[0-9]*@' report)" = "$readings" ]

# So has the table, after its header, with the same stamps and values in the same order.
"$PROGRAM" date --csv season.log > table
grep '^reading ' season.log > readings
awk -F , 'NR > 1 { print "reading " $1 "/" $2 "@" $3, $4 }' table | cmp - readings
grep -qx "Readings dated: $(grep -c ',dated,' table) of $readings" report

last_stamp=$(tail -n 1000 report | awk '/ chains? [0-9]/ { stamp = $1 } END { print stamp }')
"$PROGRAM" explain season.log "$last_stamp" > explanation
grep -q ': fix ' explanation

"$PROGRAM" trial $season > score
grep -q 'outside the range: 0$' score
grep -q 'lost on the way: 0$' score
