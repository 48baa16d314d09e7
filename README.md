# Bank It Off a Teammate

Sets ice-rink puzzles for a noticeboard. Pucks slide until they hit the boards, a cone or one
another, and the marked puck has to stop in the goal, usually against teammates that were parked as
backstops. Each puzzle is printed as a sheet with its par, then staged hints and the answer under
fold lines. Or it can be run as a contest, whose entries the program judges.

    stet build -o tmp/bank
    tmp/bank set                                       # the best 3 of 5,000 fresh rinks
    tmp/bank set --seed 1 --count 1                    # the puzzle below
    tmp/bank set --min-par 9 --max-par 12 --count 1    # a harder week
    printf '@.*.\n....\n...A\n' | tmp/bank solve       # a rink of your own

```
     a b c d e f g h i j
   +---------------------+
 1 | . . A . . . . . . . |     @  the marked puck
 2 | ^ . . @ . . * . . . |     A  a teammate (A to G)
 3 | . ^ ^ . . . . . . . |     *  the goal
 4 | . . . . . . . B . . |     ^  a cone
 5 | . C . . . . . . . ^ |
 6 | ^ . . . . . ^ . . . |     Par is 5 slides.
 7 | ^ . . ^ . . . . . . |
   +---------------------+
```

`set` prints only rinks where @ can't score alone, best first, and tallies the rest on standard
error. `set --help` lists the options for the rink's size and pieces. `solve` takes a file or
standard input, with a bare grid or one printed sheet. It may be pasted with no-break spaces, or any
other kind. A rink has at most 16 by 16 squares and 8 pucks.

Each row that has a number must be at that place from the top, so `solve` refuses a sheet that has
lost a row. If you add or remove rows by hand, renumber them or take the numbers off. A loss that
the numbers can't show isn't caught, as in a bare grid or of just the last row, and then a smaller
rink may be solved.

## Fewer cones to set out
With `--fewer-cones`, `set` and `solve` leave off the spare cones, which no slide of the answer
stops against. The rest of the sheet is unchanged. This is the puzzle above:

    tmp/bank set --seed 1 --count 1 --fewer-cones

```
     a b c d e f g h i j
   +---------------------+
 1 | . . A . . . . . . . |
 2 | . . . @ . . * . . . |
 3 | . . . . . . . . . . |
 4 | . . . . . . . B . . |
 5 | . C . . . . . . . ^ |
 6 | . . . . . . . . . . |
 7 | . . . . . . . . . . |
   +---------------------+
```

A spare cone stays if the sheet would be false without it: it may block a shorter answer, or decide
whether @ can score alone. About half of default sheets keep one or more for that reason. The best
156 of seed 1 go from 1,248 cones to 402. With up to 8 spare cones, as on any default rink, as few
stay as possible. With more, none stays that could go by itself, though a better choice may exist.

Each drawing that's tried takes a search. A default sheet needs under a millisecond in all, but
on 16 by 16 with 8 pucks and par 12 to 16, a sheet took 6 to 17 s. Crowded rinks with a high par are
slow to thin: one of 12 by 12, with 50 cones and par 28, takes `solve` 13 s, against 0.1 s without
the option.

Each of those searches gets `--max-positions` on `set`, and a tenth of it on `solve`, to leave room
for `check`. If one reaches its limit, the cones that it was trying stay, and the sheet is still
printed. `check` may still need a higher limit, so try it on a hard sheet before you post it.

Fewer cones may open other ways of making par, so `solve` may give a different answer for the new
drawing, and may need a higher limit. For a contest, give `check` the sheet that was posted.

## Running a contest
With `--contest`, `set` and `solve` leave off the hints and the answer, and say how to enter.
`check` judges the entries, which have a line each, as UTF-8 in a file or on standard input. Any
way of making par counts.

    tmp/bank set --seed 3 --count 1 --contest > week.txt
    tmp/bank check week.txt entries.txt

```
Ed: @ left, @ up
Bob: A right, C up, C down, C up, B left, A down, @ left
Di: b d, b l, @ d, @ l, @ u
Cy: C up, B left
Flo: B down, B right, B left
```
```
     a b c d e f g h i j
   +---------------------+
 1 | . . . . ^ . . ^ . . |
 2 | . . . . . . . . . ^ |
 3 | . A . . . ^ . . . . |
 4 | . . . ^ . * . @ . . |
 5 | . . . . . . . . . B |
 6 | . . . . ^ . ^ . ^ . |
 7 | . . . C . . . . . . |
   +---------------------+

Par is 5 slides.
1. Di: scored in 5, on par.
2. Bob: scored in 7, 2 over par. Slide 3 lost par; B left would have kept it.
- Ed: didn't score. Slide 1 lost par; A right would have kept it.
- Cy: didn't score. Par is still on; try A right next.
- Flo: slide 2 doesn't move B.
```

The results begin with the drawing that was judged. `check` can't know which sheet was posted, so
compare that drawing with the noticeboard's. A sheet with `--fewer-cones` and its full twin have the
same title and par, but an answer may score on just one of them.

`check` works par out from the drawing, and refuses a sheet that states another, since it may be
damaged. If you've edited a sheet, `solve` prints it again with its new par.

The example entry on a contest sheet is always `Sam: A up, @ left`, whatever the rink. At par 2 it
may be the answer, so try it before you post a sheet that easy.

The advice gives away parts of an answer, so post the results once entries have closed. NOTES.md has
the full rules. A thousand entries for a default puzzle take about 0.03 s at most. On large, open
rinks, the advice may take many times as long as `solve`.

## Exit codes
| Exit code | Meaning |
|-|-|
| 1 | No rink was suitable, or the given rink has no solution |
| 2 | A bad option or drawing, a file that can't be read, entries in UTF-16, or a sheet for `check` that states the wrong par |
| 3 | `solve` or `check` gave up at `--max-positions` |
| 4 | The output couldn't be written |

## How it searches
A position is one word, with the teammates sorted (src/position.stet). A slide is a table lookup
and a bit scan of a ray mask (src/rays.stet). A* search (src/search.stet) is guided by a table of
distances in a relaxed game (src/distances.stet). It expands 32 positions at once in the lanes of
vectors (src/steps.stet), drops slides that can only repeat a position (src/repeats.stet), and looks
up the rest in a hash set of cache lines (src/visited.stet).

These are for `set --count 52` on four cores with AVX-512. With only AVX2 it takes about 2.7 times
as long.

| Rinks | Kind | Time | Memory |
|-|-|-|-|
| 300,000 | the default | 1.6 s | 9 MB |
| 15,000 | 12 by 9, 12 cones, 5 teammates, `--max-par 12` | 2.6 s | 150 to 230 MB |
| 3,000 | 16 by 16, 25 cones, `--max-par 14` | 1.9 s | 50 to 75 MB |

Open ice is far slower: 5,000 rinks of 16 by 16, with no cones and 7 teammates, take about 110 s and
440 MB, and one in seven is given up on.

`solve` gives up after about 10 s and 850 MB, unless you raise its limit. Each of `check`'s searches
has the same limit.

## What's proved, and what isn't
The rules are written plainly in src/rink.stet, which also says what par means. The proofs are about
the code that really runs, for every rink that the program accepts.

**Proved:**
- A puck slides straight, crosses only empty ice, and never stops without an obstacle just ahead.
  The search's faster way of sliding stops it in the same place.
- Only @ scores, and only by stopping in the goal. Passing over it doesn't count.
- Par is exact: some game of that many slides scores, and no shorter one does. That covers all of
  the search's shortcuts.
- A rink that's found to have no solution has none. When the search gives up, no solution is shorter
  than the number that it gives.
- A puzzle is marked as needing teammates exactly when @ can't score by moving alone, in any number
  of slides.
- `set` keeps a rink only if it needs teammates and its par is in range. Unless it gave up on a
  rink, its reason for turning it down is true: @ can score alone, it's too easy, or it's too hard
  or unsolvable.
- The list of plays that the hints and the answer are written from is true: which puck slides, which
  way, where it stops, what's just ahead, and whether that puck had moved.
- `--fewer-cones` only takes cones away, and only spare ones. The rink's size, the pucks, the goal
  and the answer are the same, and each slide stops on the same square, against the same thing. Par
  is still exact, and the puzzle needs teammates exactly if it did before. That any cone does go is
  only tested.
- `check` rules on each entry once. An entry is placed exactly when it has a name, and @ stops in
  the goal before any slide that can't be read or moves nothing. So any way of making par is placed,
  if it has a name and all of its slides can be read.
- An entry's place is one more than the number that did better. It's never listed or placed below
  one that took more slides.
- Each ruling is true: how many slides scored, which one moved nothing, that par is still on, or
  which slide lost it. A suggested slide keeps par on, and is the first that does. That covers the
  searches that are remembered from one entry to the next.
- Each ruling is true of the rink that the results are written from. Drawing it is only tested.
- A name is cut to at most 33 code points, counting the `...` after a long one. What's kept of it,
  and replacing the characters that could break or reorder a line, are only tested.

To follow the proof of par, start at `Search.run` in src/search.stet. src/layers.stet has the main
argument, which is about the model in src/board.stet, and src/proofs/ has each module's lemmas. For
a contest, start at `of` in src/standings.stet, and for fewer cones, at `thinned` in
src/thinning.stet.

**Where the proofs stop.**
- They don't promise an answer. Any search may give up, and `check` may do so on a sheet that the
  program printed, above all with `--fewer-cones`. So try `check` on a hard sheet before you post
  it. It isn't proved that a search ends, that it never crashes, or that it gives up only at
  `--max-positions`.
- They begin at the rink and the entries as they were read or dealt. So compare the drawing that
  `solve` or `check` prints with your own. Look over any slide that "can't be read", since a stray
  word or symbol in a right answer is enough to cause that.
- But for a name's length, they don't cover turning the puzzle, its plays and the results into text.
  Nor do they cover the compiler's vector code.

**Checked on every run:** retracing the answer from the search isn't proved. So each answer is
replayed by the plain rules before it can be printed, and the program stops unless it scores in
exactly par slides.

**Only tested:**
- Which answer is printed, and just when a search gives up. Those are compared with a plain version
  of the same search (src/layered.tests), and whole runs with the first release (test/seasons.sh).
- Reading the options and a drawing, checking its row numbers, the exit codes, and that the sheet's
  drawing and words are true of the puzzle and its plays.
- That `check` refuses a sheet that states another par, and entries in UTF-16.
- Reading the entries, the words of the results, and that ties and those who didn't score keep the
  order given. Whole results are compared with a plain judge's, which lists every answer that makes
  par (src/results.tests).
- That `--fewer-cones` leaves off all the cones that it should. The plain solver looks for one, or a
  group, that could still go (src/thinning.tests).
- The limit that those searches get, and that `check` can then judge a crowded rink. At the default
  limits that's slow/crowded.sh, which you run by hand, in an empty folder, with `PROGRAM` set to
  the built program.
- Dealing the rinks, adding up the tally, the choice and order of the best puzzles, and that a seed
  repeats them in whatever order the cores finish.
- That the built program gives the same output with and without AVX-512. The scripts run on the
  usual build, and test/without-avx512.sh runs them again on one that leaves it out. A machine that
  lacks AVX-512 tests only the second kind of code.
