#!/bin/sh
# Sets whole seasons with the built program, $PROGRAM. The checksums cover the tally and every
# suitable puzzle's sheet, and were taken from the first release: a seed has to repeat its puzzles.
set -eu

expect_sum() {
  expected=$1
  shift
  sum=$("$PROGRAM" set --seed 5 "$@" 2>&1 | cksum | cut -d ' ' -f 1)
  [ "$sum" = "$expected" ] || { echo "set $*: expected checksum $expected, got $sum" >&2; exit 1; }
}

expect_sum 1013886991 --count 99999 --rinks 30000
expect_sum 3454963145 --count 99999 --rinks 1500 --width 12 --height 9 --cones 12 --teammates 5 \
  --max-par 12
expect_sum 2691088042 --count 99999 --rinks 300 --width 16 --height 16 --cones 25 --teammates 3 \
  --max-par 14
expect_sum 4272307132 --count 99999 --rinks 1500 --width 12 --height 9 --cones 12 --teammates 5 \
  --max-par 12 --max-positions 5000
expect_sum 1414948763 --count 99999 --rinks 300 --width 16 --height 16 --cones 25 --teammates 7 \
  --max-par 14 --max-positions 100000
expect_sum 1308953886 --count 99999 --rinks 3000 --width 16 --height 16 --cones 100 --teammates 2 \
  --max-par 1000
expect_sum 2936202201 --count 99999 --rinks 3000 --width 3 --height 14 --cones 4 --teammates 4 \
  --max-par 1000

# The same, when only the best are kept.
expect_sum 608875877 --count 52 --rinks 30000
expect_sum 2352871331 --count 52 --rinks 1500 --width 12 --height 9 --cones 12 --teammates 5 \
  --max-par 12
expect_sum 952886385 --count 52 --rinks 300 --width 16 --height 16 --cones 25 --teammates 3 \
  --max-par 14
expect_sum 3841083213 --count 52 --rinks 5000 --width 3 --height 3 --cones 1 --teammates 2 \
  --min-par 1

# Searches that forget their last layer, and come near the limit, give up on the same rinks.
expect_sum 464951770 --count 52 --rinks 2500 --width 12 --height 9 --cones 12 --teammates 5 \
  --max-par 11 --max-positions 500000
