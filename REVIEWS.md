# Reviews

## 2027-01-09, at c80bc2b
**No bug found.** There are five gaps for the owner to decide, below.

### What I tried
- A separate plain solver and judge, on about 25,000 random rinks from one row to 16 by 16, with 1
  to 8 pucks. They agreed on par, the teamwork line, the hints and the answer, on which cones go
  from 19,000 sheets, and on the results for 460,000 entries. Another 4,000 rinks were too large
  for that solver.
- 2,400 runs of `set` with random options and limits. The order is right, and the sheets and tally
  are the same on one core as on four, and with `--fewer-cones` but for the cones.
- Each option's extremes. A sheet that's cut short, quoted, doubled, piped back in or given as the
  entries. Odd names, line endings and encodings. 200,000 entries, and one of a million slides.
- `--fewer-cones` on crowded rinks with a high par, and then `check` on those sheets.

### For the owner to decide
README.md or NOTES.md allows each of these, but they could hurt a user. The worst is first.

1. **`check` judges a sheet that has lost its last row as another rink, with no warning.** Take the
   sheet of `set --seed 3 --count 1 --contest`, and delete row 7. The README's winner,
   `Di: b d, b l, @ d, @ l, @ u`, now gets "slide 2 doesn't move B", under "Par is 6 slides", with
   exit code 0. The sheet itself still says "Par is 5 slides", and `check` shows no drawing to
   compare. Of the best 156 sheets of seed 1, 120 were accepted without row 7, and 78 of those got
   another par. In a drawing with no top and bottom boards, a row that has lost its bars is also
   dropped in silence. Should `check` refuse a sheet whose printed par isn't the one that it finds?

2. **`--fewer-cones` can print a contest sheet that `check` gives up on,** with every limit at its
   default. The organizer would find out only once the entries are in. Give this rink to
   `solve --fewer-cones --contest`:

       ^..^......
       @....^*^.A
       ..^.^..^^.
       ^B^^^.^^^.
       ^^C^..^..^
       .D..^^.EF.
       ...^^G..^.

   `check` on that sheet exits with 3, even with no entries. With `--max-positions 100000000` it
   judged three entries in 44 s, against 0.4 s with all the cones. Two larger rinks failed too. None
   of some 25 hard sheets from `set --fewer-cones` did. Should a cone stay if `check` needs it?

3. **`--fewer-cones` can take minutes on a crowded rink with a high par,** and shows no progress.
   The README's slowest figure is 17 s. The rink above takes 49 s, against 0.1 s without the option.
   `solve --fewer-cones` takes 182 s, against 0.2 s, on the sheet of
   `set --seed 1 --width 12 --height 12 --cones 50 --teammates 5 --min-par 28 --max-par 28 --rinks 14`.
   It leaves 31 cones, and with `--max-positions 4000000` it leaves 33 in 26 s. A 16 by 16 rink with
   90 cones and par 16 took over four minutes. Default sheets are quick. Does "large, open rinks
   needn't be quick" cover these?

4. **A right answer isn't placed if it ends in a full stop.** On the sheet of seed 3,
   `Di: b d, b l, @ d, @ l, @ u.` gets "slide 5 can't be read". So it does with a zero-width space
   at the end, which nobody can see in the entry. In a file that's saved as UTF-16, no entry can be
   read, and the exit code is still 0. Should any of these be accepted?

5. **The example on a contest sheet can be its answer,** though only when par is 2 or less.
   `Sam: A up, @ left` is the printed answer of 5 of the 76 sheets of
   `set --seed 1 --min-par 2 --max-par 2 --count 76`, such as rink 1674.
