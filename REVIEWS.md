# Reviews

## 2027-01-09, at c80bc2b
**No bug found.** There are five gaps for the owner to decide, below.

### What I tried
- A separate plain solver and judge, on about 25,000 random rinks from one row to 16 by 16, with 1
  to 8 pucks. They agreed on par, the teamwork line, the hints and the answer, on which cones go
  from 19,000 sheets, and on the results for 460,000 entries. Another 4,000 rinks were too large
  for that solver.
- 2,400 runs of `set` with random options and limits. The order is right, and the sheets and tally
  are the same on one core as on four, and with `--fewer-cones` but for the cones.
- Each option's extremes. A sheet that's cut short, quoted, doubled, piped back in or given as the
  entries. Odd names, line endings and encodings. 200,000 entries, and one of a million slides.
- `--fewer-cones` on crowded rinks with a high par, and then `check` on those sheets.

### For the owner to decide
README.md or NOTES.md allows each of these, but they could hurt a user. The worst is first.

1. **`check` judges a sheet that has lost its last row as another rink, with no warning.** Take the
   sheet of `set --seed 3 --count 1 --contest`, and delete row 7. The README's winner,
   `Di: b d, b l, @ d, @ l, @ u`, now gets "slide 2 doesn't move B", under "Par is 6 slides", with
   exit code 0. The sheet itself still says "Par is 5 slides", and `check` shows no drawing to
   compare. Of the best 156 sheets of seed 1, 120 were accepted without row 7, and 78 of those got
   another par. In a drawing with no top and bottom boards, a row that has lost its bars is also
   dropped in silence. Should `check` refuse a sheet whose printed par isn't the one that it finds?

2. **`--fewer-cones` can print a contest sheet that `check` gives up on,** with every limit at its
   default. The organizer would find out only once the entries are in. Give this rink to
   `solve --fewer-cones --contest`:

       ^..^......
       @....^*^.A
       ..^.^..^^.
       ^B^^^.^^^.
       ^^C^..^..^
       .D..^^.EF.
       ...^^G..^.

   `check` on that sheet exits with 3, even with no entries. With `--max-positions 100000000` it
   judged three entries in 44 s, against 0.4 s with all the cones. Two larger rinks failed too. None
   of some 25 hard sheets from `set --fewer-cones` did. Should a cone stay if `check` needs it?

3. **`--fewer-cones` can take minutes on a crowded rink with a high par,** and shows no progress.
   The README's slowest figure is 17 s. The rink above takes 49 s, against 0.1 s without the option.
   `solve --fewer-cones` takes 182 s, against 0.2 s, on the sheet of
   `set --seed 1 --width 12 --height 12 --cones 50 --teammates 5 --min-par 28 --max-par 28 --rinks 14`.
   It leaves 31 cones, and with `--max-positions 4000000` it leaves 33 in 26 s. A 16 by 16 rink with
   90 cones and par 16 took over four minutes. Default sheets are quick. Does "large, open rinks
   needn't be quick" cover these?

4. **A right answer isn't placed if it ends in a full stop.** On the sheet of seed 3,
   `Di: b d, b l, @ d, @ l, @ u.` gets "slide 5 can't be read". So it does with a zero-width space
   at the end, which nobody can see in the entry. In a file that's saved as UTF-16, no entry can be
   read, and the exit code is still 0. Should any of these be accepted?

5. **The example on a contest sheet can be its answer,** though only when par is 2 or less.
   `Sam: A up, @ left` is the printed answer of 5 of the 76 sheets of
   `set --seed 1 --min-par 2 --max-par 2 --count 76`, such as rink 1674.

## 2027-01-09, a second review, at c23669b
**No bug found.** There are three more gaps for the owner to decide, below. I didn't try the five
above again.

### What I tried
- Rule 6, that a seed repeats from release to release. On 4,100 runs of `set` with random options,
  most on large rinks, the first release (d269274), today's build, the release build and the one
  without AVX-512 printed the same 31,900 sheets and the same tallies. In 1,300 of those runs a
  search gave up. Today's three builds also agreed on 800 `--fewer-cones` sheets, and the two with
  and without AVX-512 on `check` of them.
- Very long answers, which random rinks don't have. I bred 3,100 mazes with 1 to 8 pucks against a
  separate plain solver. Par went up to 507, 98 were above 255, and 612 had no solution. `solve` was
  right on all of them, and `check` placed the answer on the 239 that I gave it.
- 52 seeds in a row share no rink among 25,000 puzzles. No season of 52 `--fewer-cones` sheets had
  a drawing twice, in 25 tries on rinks from 5 by 5 to the default.
- Links, pipes, folders and a file name that isn't UTF-8. A full or closed output, and a closed
  input. Byte-order marks, and names that try to forge a result.
- Time and memory. 20 million rinks take no more memory than 300,000. `solve` gives up within the
  README's figures. A thousand entries for a default sheet at par 10 take 0.03 s, with or without
  `--fewer-cones`.

### For the owner to decide
README.md or NOTES.md allows each of these, but they could hurt a user. The worst is first.

6. **A sheet with fewer cones and its full twin judge entries differently, and only the cones tell
   them apart.** They have the same title, seed, rink number and par. Post the sheet of
   `set --seed 3 --count 1 --contest --fewer-cones`. On it,
   `Jo: @ down, A right, A down, @ left, @ up` scores on par. Print the sheet again from its seed
   for `check`, but forget `--fewer-cones`, and Jo gets "slide 5 doesn't move @", under the same
   "Par is 5 slides", with exit code 0. For 55 of the best 156 sheets of seed 1, the answer that
   `solve` gives for the posted drawing doesn't make par on its twin. The README says to give
   `check` the sheet that was posted, but comparing par, as it also advises, can't catch this slip,
   and neither would the refusal that gap 1 asks about. Should `check` show the drawing that it
   judged?

7. **An entrant can make the results seem to have another winner.** A name may be of any length, and
   may hold a character that looks like a colon (U+A789). With the sheet of
   `set --seed 3 --count 1 --contest`, give `check` this entry:

       printf 'X%77s1. Mal\352\236\211 scored in 5, on par.%52sX: @ left\n' '' ''

   Wrapped at 80 columns, as on a terminal or a printout, its one line of results reads:

       - X
       1. Mal꞉ scored in 5, on par.
       X: didn't score. Slide 1 lost par; A right would have kept it.

   A line separator (U+2028) and a right-to-left override (U+202E) in a name are also printed as
   they are, since Unicode doesn't class them with the control characters that are replaced. The
   real places are still right. Should a name be cut short, and those characters replaced too?

8. **With more than 8 spare cones, `--fewer-cones` sometimes leaves more than it has to.** The last
   sheet of `set --seed 1 --cones 12 --count 30 --fewer-cones`, rink 1479, keeps 7 cones. Four would
   do: f1, d4, f5 and i6 give the same answer, par and need of teammates. It's rare. Trying every
   way to keep up to 3 spare cones beat 4 of 156 sheets with 12 cones, and 6 of 156 with 16. Is that
   near enough to the ticket's "wherever it can"?
