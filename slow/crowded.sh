#!/bin/sh
# Thins a crowded rink with a high par, with the built program, $PROGRAM, in an empty folder. At the
# default limits, check has to judge the sheet, and advise an entry at each step of the answer.
set -eu

cat > rink <<'END'
^..^......
@....^*^.A
..^.^..^^.
^B^^^.^^^.
^^C^..^..^
.D..^^.EF.
...^^G..^.
END
"$PROGRAM" solve rink --fewer-cones --contest > week
[ "$(grep '|' week | tr -cd '^' | wc -c)" -lt "$(tr -cd '^' < rink | wc -c)" ]

"$PROGRAM" solve rink | awk '
  / against / && $1 != "Hint" { print "Al:", begun; begun = begun " " $2 " " $3 }
  END { print "Zed:", begun }
' > entries
"$PROGRAM" check week entries > results
grep -qx '1. Zed: scored in 18, on par.' results
[ "$(grep -c "^- Al: didn't score. Par is still on" results)" -eq 18 ]
