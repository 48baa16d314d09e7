#!/bin/sh
# Sets puzzles with fewer cones, with the built program, $PROGRAM, in an empty folder.
set -eu

"$PROGRAM" set --seed 1 --count 1 --fewer-cones > sheet 2> summary
grep -q '2,401 suitable' summary
diff - sheet <<'END'
BANK IT OFF A TEAMMATE (seed 1, rink 1754)

     a b c d e f g h i j
   +---------------------+
 1 | . . A . . . . . . . |
 2 | . . . @ . . * . . . |
 3 | . . . . . . . . . . |
 4 | . . . . . . . B . . |
 5 | . C . . . . . . . ^ |
 6 | . . . . . . . . . . |
 7 | . . . . . . . . . . |
   +---------------------+

@ marked puck   A, B, ... teammates   * goal   ^ cone

Slide any puck up, down, left or right. It keeps going until it hits the
boards, a cone or another puck. Make @ STOP in the goal: passing over it
doesn't score. Every slide counts, whichever puck makes it.

Par is 5 slides. You need your teammates: @ can't score by moving alone.

- - - fold here: hints, for one way to make par ------------------------

Hint 1: @ slides once, A once, B once and C twice.
Hint 2: @ scores by sliding right, against B.
Hint 3: Bank off C on i1, then A on h1, then B on h2.
Hint 4: Begin by sliding C right.

- - - fold here: answer ------------------------------------------------

 1. C right to i5, against a cone
 2. C up    to i1, against the boards
 3. A right to h1, against C
 4. B up    to h2, against A
 5. @ right to g2, against B
END

"$PROGRAM" set --seed 4 --count 2 --fewer-cones --contest > sheets 2> /dev/null
diff - sheets <<'END'
BANK IT OFF A TEAMMATE (seed 4, rink 79)

     a b c d e f g h i j
   +---------------------+
 1 | . . . . . . . . . . |
 2 | . . . . . . . . . . |
 3 | . . @ . . A . . . . |
 4 | . . . . . . . . . . |
 5 | . . . . * . . . . . |
 6 | . . B . . . . . . . |
 7 | . . . C . . ^ . . . |
   +---------------------+

@ marked puck   A, B, ... teammates   * goal   ^ cone

Slide any puck up, down, left or right. It keeps going until it hits the
boards, a cone or another puck. Make @ STOP in the goal: passing over it
doesn't score. Every slide counts, whichever puck makes it.

Par is 5 slides. You need your teammates: @ can't score by moving alone.

To enter, write your name and your slides, like this:
Sam: A up, @ left

========================================================================

BANK IT OFF A TEAMMATE (seed 4, rink 125)

     a b c d e f g h i j
   +---------------------+
 1 | . . . . . . . . . . |
 2 | A . . . . . . . . . |
 3 | . . . . . . . . . . |
 4 | . . . . . . . . @ . |
 5 | . . . . . . . . * . |
 6 | . . . . B . . . . . |
 7 | . . C . . . . . . . |
   +---------------------+

@ marked puck   A, B, ... teammates   * goal   ^ cone

Slide any puck up, down, left or right. It keeps going until it hits the
boards, a cone or another puck. Make @ STOP in the goal: passing over it
doesn't score. Every slide counts, whichever puck makes it.

Par is 5 slides. You need your teammates: @ can't score by moving alone.

To enter, write your name and your slides, like this:
Sam: A up, @ left
END

# Unlike solve, set gives each search its whole limit, so a seed repeats its drawings.
"$PROGRAM" set --seed 5 --rinks 300 --count 52 --max-positions 3000 --fewer-cones > season 2>&1
[ "$(cksum < season)" = '2448142048 65865' ]

# Only cones may differ, and solve has to find each thinner drawing's par and billing as printed.
expect_same_puzzles() {
  "$PROGRAM" set --seed 1 "$@" > usual 2>&1
  "$PROGRAM" set --seed 1 "$@" --fewer-cones > thinner 2>&1
  [ "$(tr '^' . < usual)" = "$(tr '^' . < thinner)" ]
  [ "$(tr -cd '^' < thinner | wc -c)" -lt "$(tr -cd '^' < usual | wc -c)" ]

  rm -f sheet-*
  awk '/^BANK/ { close(name); name = "sheet-" ++count } count { print > name }' thinner
  for sheet in sheet-*; do
    [ "$("$PROGRAM" solve "$sheet" | grep '^Par is')" = "$(grep '^Par is' "$sheet")" ]
  done
}

expect_same_puzzles --rinks 500 --count 52

# The largest rink, with the most pucks, and with few cones or many.
expect_same_puzzles --width 16 --height 16 --cones 25 --teammates 7 --rinks 20 --count 1 --max-par 7
expect_same_puzzles --width 16 --height 16 --cones 200 --teammates 7 --rinks 3000 --min-par 3

# A long answer, which needs many of its spare cones.
expect_same_puzzles --width 16 --height 16 --cones 100 --teammates 2 --rinks 50 --count 1 \
  --min-par 16 --max-par 1000
