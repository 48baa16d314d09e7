#!/bin/sh
# Runs the built program, $PROGRAM, in an empty folder.
set -eu

expect_exit() {
  expected=$1
  shift
  code=0
  "$@" || code=$?
  [ "$code" = "$expected" ] || { echo "$*: expected exit code $expected, got $code" >&2; exit 1; }
}

# A seed gives the same puzzles, however the cores share the work, and in every release.
"$PROGRAM" set --seed 1 --count 5000 > first 2> summary
"$PROGRAM" set --seed 1 --count 5000 > second 2> /dev/null
cmp first second
diff - summary <<END
Seed 1, 5,000 rinks:
  2,401 suitable: teammates needed, and par in range
  1,586 solvable by @ alone
    916 too easy
     97 too hard, or unsolvable
END
[ "$(grep -c 'You need your teammates' first)" = 2401 ]
[ "$(head -n 1 first)" = 'BANK IT OFF A TEAMMATE (seed 1, rink 1754)' ]

# The largest rink, with the most pucks.
"$PROGRAM" set --seed 1 --width 16 --height 16 --cones 25 --teammates 7 --rinks 100 --count 1 > large
"$PROGRAM" solve large > solved
[ "$(tail -n +2 large)" = "$(tail -n +2 solved)" ]

# A search that outgrows its limit says so, and prints no par.
{
  echo '@ABCDEFG........'
  for row in 2 3 4 5 6 7 8 9 10 11 12 13 14 15 16; do
    if [ "$row" = 8 ]; then echo '........*.......'; else echo '................'; fi
  done
} > open
expect_exit 3 "$PROGRAM" solve open --max-positions 3000000 > out
[ ! -s out ]

# Lost output isn't a success.
expect_exit 4 "$PROGRAM" solve large > /dev/full
