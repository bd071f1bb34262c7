#!/bin/sh
# Runs the built program, $PROGRAM, in an empty folder.
set -eu

printf 'factor a: 1, 2\nfactor b: 1, 2, 3\n' > factors.txt
"$PROGRAM" status | grep -q '^6 pairs'
