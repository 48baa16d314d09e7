# Bank It Off a Teammate

This program sets ice-rink puzzles for a noticeboard. Pucks slide until they hit the boards, a cone
or one another. The marked puck has to stop in the goal, usually against teammates that were parked
as backstops. Par is the fewest slides that can do it, and every slide counts as one, whichever puck
makes it.

It has three commands. `set` finds new puzzles, `solve` works out a rink of your own, and `check`
judges the entries to a contest. Each lists its options if you add `--help`. NOTES.md has the finer
rules.

## Setting a puzzle
Run the examples in order, from this folder. These lines build the program, and set one puzzle:

    stet build -o tmp/bank
    tmp/bank set --seed 1 --count 1

It prints this sheet. Fold the hints and the answer under before you post it.

```
BANK IT OFF A TEAMMATE (seed 1, rink 1754)

     a b c d e f g h i j
   +---------------------+
 1 | . . A . . . . . . . |
 2 | ^ . . @ . . * . . . |
 3 | . ^ ^ . . . . . . . |
 4 | . . . . . . . B . . |
 5 | . C . . . . . . . ^ |
 6 | ^ . . . . . ^ . . . |
 7 | ^ . . ^ . . . . . . |
   +---------------------+

@ marked puck   A, B, ... teammates   * goal   ^ cone

Slide any puck up, down, left or right. It keeps going until it hits the
boards, a cone or another puck. Make @ STOP in the goal: passing over it
doesn't score. Every slide counts, whichever puck makes it.

Par is 5 slides. You need your teammates: @ can't score by moving alone.

- - - fold here: hints, for one way to make par ------------------------

Hint 1: @ slides once, A once, B once and C twice.
Hint 2: @ scores by sliding right, against B.
Hint 3: Bank off C on i1, then A on h1, then B on h2.
Hint 4: Begin by sliding C right.

- - - fold here: answer ------------------------------------------------

 1. C right to i5, against a cone
 2. C up    to i1, against the boards
 3. A right to h1, against C
 4. B up    to h2, against A
 5. @ right to g2, against B
```

By default, `set` tries 5,000 rinks from a fresh seed, and prints the best three in which @ can't
score alone. On standard error, it gives the seed and a tally of what became of the rinks. The same
seed and options print the same sheets again. Other options choose the rink's size, its pieces and
the range of par. A rink has at most 16 by 16 squares and 8 pucks. This sets a harder puzzle:

    tmp/bank set --min-par 9 --max-par 12 --count 1

## Solving a rink of your own
`solve` reads a file or standard input, and prints the same kind of sheet. Draw the rink with the
sheet's symbols, and a dot for empty ice:

    printf '@.*.\n....\n...A\n' | tmp/bank solve

You can also give it one printed sheet, even if that was pasted from an email or a web page. Each
row that has a number must be at that place from the top, so `solve` refuses a sheet that has lost a
row. If you add or remove rows by hand, renumber them or take the numbers off. The numbers can't
show a loss from a bare grid, or of just the last row, and then a smaller rink may be solved.

## Setting out fewer cones
A cone is spare if no slide of the answer stops against it. With `--fewer-cones`, `set` and `solve`
leave spare cones off, and the rest of the sheet is unchanged. This prints the first puzzle again:

    tmp/bank set --seed 1 --count 1 --fewer-cones

Its drawing now has just one cone:

```
     a b c d e f g h i j
   +---------------------+
 1 | . . A . . . . . . . |
 2 | . . . @ . . * . . . |
 3 | . . . . . . . . . . |
 4 | . . . . . . . B . . |
 5 | . C . . . . . . . ^ |
 6 | . . . . . . . . . . |
 7 | . . . . . . . . . . |
   +---------------------+
```

A spare cone stays if the sheet would be false without it, since it may block a shorter answer, or
decide whether @ can score alone. About half of default sheets keep one or more for that reason.
With up to 8 spare cones, as on any default rink, as few stay as possible. With more, none stays
that could go by itself, though a better choice may exist.

Each drawing that's tried takes a search. That gets all of `--max-positions` on `set`, and a tenth
of it on `solve`, to leave room for `check`. If it reaches its limit, the cones that it was trying
stay, and the sheet is still printed. So a higher limit may leave fewer cones.

Fewer cones may open other ways of making par. So if you give the new drawing to `solve`, it may
print a different answer, and may need a higher limit.

## Running a contest
With `--contest`, `set` and `solve` leave off the hints and the answer, and say how to enter.
`check` then judges the entries, and accepts any way of making par. Entries have a line each, and
are read as UTF-8 from a file or standard input. This sets a contest, and judges five entries:

    tmp/bank set --seed 3 --count 1 --contest > tmp/week.txt
    cat > tmp/entries.txt <<'END'
    Ed: @ left, @ up
    Bob: A right, C up, C down, C up, B left, A down, @ left
    Di: b d, b l, @ d, @ l, @ u
    Cy: C up, B left
    Flo: B down, B right, B left
    END
    tmp/bank check tmp/week.txt tmp/entries.txt

It prints these results:

```
     a b c d e f g h i j
   +---------------------+
 1 | . . . . ^ . . ^ . . |
 2 | . . . . . . . . . ^ |
 3 | . A . . . ^ . . . . |
 4 | . . . ^ . * . @ . . |
 5 | . . . . . . . . . B |
 6 | . . . . ^ . ^ . ^ . |
 7 | . . . C . . . . . . |
   +---------------------+

Par is 5 slides.
1. Di: scored in 5, on par.
2. Bob: scored in 7, 2 over par. Slide 3 lost par; B left would have kept it.
- Ed: didn't score. Slide 1 lost par; A right would have kept it.
- Cy: didn't score. Par is still on; try A right next.
- Flo: slide 2 doesn't move B.
```

There are a few things to watch for:
- The example entry on a contest sheet is always `Sam: A up, @ left`, whatever the rink. At par 2,
  it may be the answer.
- Try `check` on a hard sheet before you post it. It may need a higher `--max-positions` than the
  command that printed the sheet, above all with `--fewer-cones`.
- Give `check` the sheet that was posted, and compare the drawing in the results with the
  noticeboard's. A sheet with `--fewer-cones` and its full twin have the same title and par, but an
  answer may score on just one of them.
- `check` works par out from the drawing, and refuses a sheet that states another, since it may be
  damaged. If you've edited a sheet, `solve` prints it again with its new par.
- The advice gives away parts of an answer, so post the results once entries have closed.

## Exit codes
| Exit code | Meaning |
|-|-|
| 1 | No rink was suitable, or the given rink has no solution. |
| 2 | An option or a drawing is bad, a file can't be read, the entries are in UTF-16, or a sheet for `check` states the wrong par. |
| 3 | `solve` or `check` gave up at `--max-positions`. |
| 4 | The output couldn't be written. |

## Time and memory
This table is for `set --count 52` on four cores with AVX-512. With only AVX2 it takes about 2.7
times as long.

| Rinks | Kind | Time | Memory |
|-|-|-|-|
| 300,000 | the default | 1.6 s | 9 MB |
| 15,000 | 12 by 9, 12 cones, 5 teammates, `--max-par 12` | 2.6 s | 150 to 230 MB |
| 3,000 | 16 by 16, 25 cones, `--max-par 14` | 1.9 s | 50 to 75 MB |

Open ice is far slower. With no cones and 7 teammates, 5,000 rinks of 16 by 16 take about 110 s and
440 MB, and one in seven is given up on.

`solve` gives up after about 10 s and 850 MB, unless you raise `--max-positions`. Each of `check`'s
searches has the same limit. A thousand entries for a default puzzle take about 0.03 s at most, but
on large, open rinks, the advice may take many times as long as `solve`.

`--fewer-cones` adds less than a millisecond to a default sheet. On 16 by 16, with 8 pucks and par
12 to 16, a sheet took 6 to 17 s. Crowded rinks with a high par are slow too. One of 12 by 12, with
50 cones and par 28, takes `solve` 13 s, against 0.1 s without the option.

## What's proved, and what's only tested
The rules are written plainly in src/rink.stet, which also says what par means. The proofs are about
the code that really runs, for every rink that the program accepts.

### Proved
- A puck slides straight, crosses only empty ice, and never stops without an obstacle just ahead.
  The search's faster way of sliding stops it in the same place.
- Only @ scores, and only by stopping in the goal. Passing over it doesn't count.
- Par is exact: some game of that many slides scores, and no shorter one does. That covers all of
  the search's shortcuts.
- A rink that's found to have no solution has none. When the search gives up, no solution is shorter
  than the number that it gives.
- A puzzle is marked as needing teammates exactly when @ can't score by moving alone, in any number
  of slides.
- `set` keeps a rink only if it needs teammates and its par is in range. Unless it gave up on a
  rink, its reason for turning it down is true: @ can score alone, it's too easy, or it's too hard
  or unsolvable.
- The list of plays that the hints and the answer are written from is true: which puck slides, which
  way, where it stops, what's just ahead, and whether that puck had moved.
- `--fewer-cones` only takes cones away, and only spare ones. The rink's size, the pucks, the goal
  and the answer are the same, and each slide stops on the same square, against the same thing. Par
  is still exact, and the puzzle needs teammates exactly if it did before. That any cone does go is
  only tested.
- `check` rules on each entry once. An entry is placed exactly when it has a name, and @ stops in
  the goal before any slide that can't be read or moves nothing. So any way of making par is placed,
  if it has a name and all of its slides can be read.
- An entry's place is one more than the number that did better. It's never listed or placed below
  one that took more slides.
- Each ruling is true: how many slides scored, which one moved nothing, that par is still on, or
  which slide lost it. A suggested slide keeps par on, and is the first that does. That covers the
  searches that are remembered from one entry to the next.
- Each ruling is true of the rink that the results are written from. Drawing it is only tested.
- A name is cut to at most 33 code points, counting the `...` after a long one. What's kept of it,
  and replacing the characters that could break or reorder a line, are only tested.

### Where the proofs stop
- They don't promise an answer, since any search may give up. It isn't proved that a search ends,
  that it never crashes, or that it gives up only at `--max-positions`.
- They begin at the rink and the entries as they were read or dealt. So compare the drawing that
  `solve` or `check` prints with your own. Look over any slide that "can't be read", since a stray
  word or symbol in a right answer is enough to cause that.
- But for a name's length, they don't cover turning the puzzle, its plays and the results into text.
  Nor do they cover the compiler's vector code.

### Checked on every run
Retracing the answer from the search isn't proved. So each answer is replayed by the plain rules
before it can be printed, and the program stops unless it scores in exactly par slides.

### Only tested
- Which answer is printed, and just when a search gives up, are compared with a plain version of the
  same search (src/layered.tests). Whole runs are compared with the first release (test/seasons.sh).
- Tests cover reading the options and a drawing, checking its row numbers, and the exit codes. They
  also check that a sheet's drawing and words are true of the puzzle and its plays.
- Tests check that `check` refuses a sheet that states another par, and entries in UTF-16.
- Tests cover reading the entries and wording the results, and check that ties and those who didn't
  score keep the order given. Whole results are compared with a plain judge's, which lists every
  answer that makes par (src/results.tests).
- To check that `--fewer-cones` leaves off all the cones that it should, a plain solver looks for
  one, or a group, that could still go (src/thinning.tests). Tests also cover the limit that those
  searches get, and that `check` can then judge a crowded rink.
- Tests cover dealing the rinks, adding up the tally, and choosing and ordering the best puzzles.
  They check that a seed repeats them, in whatever order the cores finish.
- The scripts in test/ check that the built program gives the same output with and without AVX-512.
  They run on the usual build, and test/without-avx512.sh runs them again on one that leaves it out.
  A machine that lacks AVX-512 tests only the second kind of code.

## Working on the code
src/main.stet has the command line, and each other module begins by saying what it's for.

A position is one word, with the teammates sorted (src/position.stet). A slide is a table lookup
and a bit scan of a ray mask (src/rays.stet). A* search (src/search.stet) is guided by a table of
distances in a relaxed game (src/distances.stet). It expands 32 positions at once in the lanes of
vectors (src/steps.stet), drops slides that can only repeat a position (src/repeats.stet), and looks
up the rest in a hash set of cache lines (src/visited.stet).

To follow the proof of par, start at `Search.run` in src/search.stet. src/layers.stet has the main
argument, which is about the model in src/board.stet, and src/proofs/ has each module's lemmas. For
a contest, start at `of` in src/standings.stet, and for fewer cones, at `thinned` in
src/thinning.stet.

The tests of a rule are in the .tests file beside its module, and src/commands/ has those of each
command as a whole. They share the helpers in src/samples.tests and src/main.tests. These lines run
the proofs, and then the tests and the scripts:

    stet prove --thorough
    stet test --thorough --scripts

They leave out slow/crowded.sh, which thins and judges a crowded rink at the default limits. Run it
by hand in an empty folder, with `PROGRAM` set to the full path of the built program.
