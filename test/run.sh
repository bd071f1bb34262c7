#!/bin/sh
# Runs the built program, $PROGRAM, in an empty folder.
set -eu

printf 'factor a: 1, 2\nfactor b: 1, 2, 3\n' > factors.txt
"$PROGRAM" plan > sheet

# Six testers enter their outcomes at once.
for number in 1 2 3 4 5 6; do "$PROGRAM" record --passed $number > /dev/null & done
wait
"$PROGRAM" status > status
grep -q '^Covered 6 of 6 pairs' status
