#!/bin/sh
# Runs a contest with the built program, $PROGRAM, in an empty folder.
set -eu

"$PROGRAM" set --seed 1 --count 2 --contest > sheets 2> summary
grep -q '2,401 suitable' summary
diff - sheets <<'END'
BANK IT OFF A TEAMMATE (seed 1, rink 1754)

     a b c d e f g h i j
   +---------------------+
 1 | . . A . . . . . . . |
 2 | ^ . . @ . . * . . . |
 3 | . ^ ^ . . . . . . . |
 4 | . . . . . . . B . . |
 5 | . C . . . . . . . ^ |
 6 | ^ . . . . . ^ . . . |
 7 | ^ . . ^ . . . . . . |
   +---------------------+

@ marked puck   A, B, ... teammates   * goal   ^ cone

Slide any puck up, down, left or right. It keeps going until it hits the
boards, a cone or another puck. Make @ STOP in the goal: passing over it
doesn't score. Every slide counts, whichever puck makes it.

Par is 5 slides. You need your teammates: @ can't score by moving alone.

To enter, write your name and your slides, like this:
Sam: A up, @ left

========================================================================

BANK IT OFF A TEAMMATE (seed 1, rink 1946)

     a b c d e f g h i j
   +---------------------+
 1 | . . . . ^ . . ^ . . |
 2 | A . . . . ^ ^ . . . |
 3 | . . . . . . ^ . ^ . |
 4 | . . B . . . . . . . |
 5 | . . * . . C . @ . . |
 6 | . . . . . . . . ^ . |
 7 | . . . . . . . . . ^ |
   +---------------------+

@ marked puck   A, B, ... teammates   * goal   ^ cone

Slide any puck up, down, left or right. It keeps going until it hits the
boards, a cone or another puck. Make @ STOP in the goal: passing over it
doesn't score. Every slide counts, whichever puck makes it.

Par is 5 slides. You need your teammates: @ can't score by moving alone.

To enter, write your name and your slides, like this:
Sam: A up, @ left
END
