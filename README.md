# Bank It Off a Teammate

Sets ice-rink puzzles for a noticeboard. Pucks slide until they hit the boards, a cone or one
another, and the marked puck has to stop in the goal, usually against teammates that were parked as
backstops. Each puzzle is printed as a sheet with its par, then staged hints and the answer under
fold lines.

    stet build -o tmp/bank
    tmp/bank set                                       # the best 3 of 5,000 fresh rinks
    tmp/bank set --seed 1 --count 1                    # the puzzle below
    tmp/bank set --min-par 9 --max-par 12 --count 1    # a harder week
    printf '@.*.\n....\n...A\n' | tmp/bank solve       # a rink of your own

```
     a b c d e f g h i j
   +---------------------+
 1 | . . A . . . . . . . |     @  the marked puck
 2 | ^ . . @ . . * . . . |     A  a teammate (A to G)
 3 | . ^ ^ . . . . . . . |     *  the goal
 4 | . . . . . . . B . . |     ^  a cone
 5 | . C . . . . . . . ^ |
 6 | ^ . . . . . ^ . . . |     Par is 5 slides.
 7 | ^ . . ^ . . . . . . |
   +---------------------+
```

`set` prints only rinks where @ can't score alone, best first, and tallies the rest on standard
error. `set --help` lists the options for the rink's size and pieces. `solve` takes a file or
standard input, with a bare grid or one printed sheet. A rink has at most 16 by 16 squares and 8 pucks.

| Exit code | Meaning |
|-|-|
| 1 | No rink was suitable, or the given rink has no solution |
| 2 | A bad option or drawing |
| 3 | `solve` gave up at `--max-positions` |
| 4 | The output couldn't be written |

## How it searches
A position is one 64-bit word, with the teammates sorted (src/position.stet). A slide is a table
lookup and a bit scan of a ray mask (src/rays.stet). A* search (src/search.stet) is guided by a
table of distances in a relaxed game (src/distances.stet).

On four cores, the default 5,000 rinks take 0.15 s, and a million take 28 s. At 16 by 16 with 25
cones and `--max-par 14`, 5,000 take 11 s. `solve` gives up after about 20 s and 900 MB, unless you
raise its limit.

## What's proved, and what isn't
**Proved**, of the plain rules in src/rink.stet:
- A puck slides straight, crosses only empty ice, and never stops without an obstacle just ahead.
- The check of an answer accepts it exactly when the marked puck is in the goal after the last
  slide, so passing over the goal doesn't score.
- When a puzzle is marked as needing teammates, no game in which only the marked puck moves scores,
  however long it is. That no such puzzle is missed is only tested.

**Checked on every run:** each answer is replayed by those rules before it can be printed, and the
program stops if it doesn't score.

**Only tested:**
- That nothing beats par, and that a rink said to have no solution has none. The search is compared
  with a plain solver (src/plain.tests), and the ray masks with the proved rules.
- That the sheet's drawing, words, hints and answer are true of the puzzle.
- The choice and order of puzzles, and that a seed repeats them.
