#!/bin/sh
# Runs the built program, $PROGRAM, in an empty folder.
set -eu

printf '@.*.\n....\n...A\n' | "$PROGRAM" solve > sheet
grep -q '^Par is 2 slides' sheet

# Lost output isn't a success.
code=0
"$PROGRAM" solve sheet > /dev/full 2> err || code=$?
[ "$code" = 4 ]
