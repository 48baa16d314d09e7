#!/bin/sh
# A program picks its vector code by the processor, so on one that has AVX-512 the other scripts
# never reach the code that most machines run. This runs them again on a build that has only that.
set -eu

scripts=$(cd "$(dirname "$0")" && pwd)
PROGRAM=$PWD/without-avx512
export PROGRAM
(cd "$scripts/.." && stet build --no-avx512 -o "$PROGRAM")

"$scripts/run.sh"
"$scripts/seasons.sh"
"$scripts/contest.sh"
"$scripts/fewer-cones.sh"
