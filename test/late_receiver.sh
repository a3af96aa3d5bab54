#!/bin/sh
# One of two receivers is five hours late, and the fixes that are left of it date the whole season.
set -eu

"$PROGRAM" simulate --seed 11 | sed -E '/^fix 2\//s/Z$/-05:00/' > season.log

code=0
"$PROGRAM" date --csv season.log > table || code=$?
[ "$code" = 1 ]
[ "$(grep -c ',doubtful fix,' table)" = 24020 ]
[ "$(grep -c ',dated,' table)" = 0 ]
