#!/bin/sh
# Runs a contest with the built program, $PROGRAM, in an empty folder.
set -eu

"$PROGRAM" set --seed 1 --count 2 --contest > sheets 2> summary
grep -q '2,401 suitable' summary
diff - sheets <<'END'
BANK IT OFF A TEAMMATE (seed 1, rink 1754)

     a b c d e f g h i j
   +---------------------+
 1 | . . A . . . . . . . |
 2 | ^ . . @ . . * . . . |
 3 | . ^ ^ . . . . . . . |
 4 | . . . . . . . B . . |
 5 | . C . . . . . . . ^ |
 6 | ^ . . . . . ^ . . . |
 7 | ^ . . ^ . . . . . . |
   +---------------------+

@ marked puck   A, B, ... teammates   * goal   ^ cone

Slide any puck up, down, left or right. It keeps going until it hits the
boards, a cone or another puck. Make @ STOP in the goal: passing over it
doesn't score. Every slide counts, whichever puck makes it.

Par is 5 slides. You need your teammates: @ can't score by moving alone.

To enter, write your name and your slides, like this:
Sam: A up, @ left

========================================================================

BANK IT OFF A TEAMMATE (seed 1, rink 1946)

     a b c d e f g h i j
   +---------------------+
 1 | . . . . ^ . . ^ . . |
 2 | A . . . . ^ ^ . . . |
 3 | . . . . . . ^ . ^ . |
 4 | . . B . . . . . . . |
 5 | . . * . . C . @ . . |
 6 | . . . . . . . . ^ . |
 7 | . . . . . . . . . ^ |
   +---------------------+

@ marked puck   A, B, ... teammates   * goal   ^ cone

Slide any puck up, down, left or right. It keeps going until it hits the
boards, a cone or another puck. Make @ STOP in the goal: passing over it
doesn't score. Every slide counts, whichever puck makes it.

Par is 5 slides. You need your teammates: @ can't score by moving alone.

To enter, write your name and your slides, like this:
Sam: A up, @ left
END

# A thousand entries for a hard default puzzle take a second or two at most. These are the printed
# answer, and each of its beginnings followed by two other slides. The limit is on processor time,
# and is looser because scripts get a build that's some 40 times slower than a release.
"$PROGRAM" set --seed 1 --rinks 500 --min-par 10 --count 1 > week 2> /dev/null
awk '
  / against / && $1 != "Hint" { answer[par++] = $2 " " $3 }
  END {
    for (i = 0; i < 16; i++) {
      slide[i] = substr("@ABC", i % 4 + 1, 1) " " substr("udlr", int(i / 4) + 1, 1)
    }
    for (done = 0; done < par; done++) {
      for (i = 0; i < 100; i++) print "Al:", begun, slide[i % 16], slide[int(i / 16)]
      begun = begun " " answer[done]
    }
    print "Zed:", begun
  }
' week > entries
(ulimit -t 5 && "$PROGRAM" check week entries) > results
[ "$(head -n 12 results)" = "$(sed -n 3,13p week && echo 'Par is 10 slides.')" ]
[ "$(wc -l < results)" -eq 1013 ]
grep -qx '1. Zed: scored in 10, on par.' results

# The largest rink, with the most pucks. The hint's first slide keeps par on.
"$PROGRAM" set --seed 1 --width 16 --height 16 --cones 25 --teammates 7 --rinks 20 --count 1 \
  > large 2> /dev/null
sed -n 's/^Hint .: Begin by sliding \(.*\)\.$/Al: \1/p' large | "$PROGRAM" check large > results
[ "$(head -n 19 results)" = "$(sed -n 3,21p large)" ]
grep -q "^- Al: didn't score. Par is still on" results

# Lost output isn't a success.
code=0
"$PROGRAM" check week entries > /dev/full || code=$?
[ "$code" = 4 ]
