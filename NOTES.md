# Notes

## Open questions about the spec
None.

## Rules that must always hold
1. A puck slides straight, passes through nothing, and never stops without the boards, a cone or a puck just ahead.
2. Only the marked puck scores, and only by stopping in the goal. Passing over it doesn't count.
3. Par is the exact fewest slides: the printed answer makes it, and nobody can beat it.
4. A puzzle that says it needs teammates has no solution in which only the marked puck moves.
5. A hint never misleads: each is true of the printed answer.
6. The same seed and options print the same sheets and tally, from release to release unless a ticket says otherwise, so a lost answer can be printed again. That ties the search to its present bound and order, which decide the rinks that it gives up on and the answer that it prints.
7. A rink that's said to have no solution has none, and every puzzle that `set` prints needs teammates.
8. If a row's number doesn't match its place, `solve` never answers.
9. Any one sheet that the program prints reads back as the same rink, whatever kind of spaces it has.

## Other rules
- Every slide counts as one, whichever puck makes it.
- The goal is empty at the start. Any puck may cross it, and a teammate may stop in it.
- Teamwork means that the marked puck can't score alone, in any number of slides. A rink where teammates only shorten the solution isn't printed. Bouncing off a teammate that never moved counts as playing alone.
- Large, open rinks needn't be quick.
- `set` ranks puzzles by how many teammates the answer parks and then banks off, then by lower par, then by which rink was dealt first. A rink that's dealt twice is printed once, and tallied twice.
- `set` prints the best three puzzles by default. It prints fewer than `--count` if fewer are suitable, and still succeeds.
- A rink whose search reaches `--max-positions` is tallied and never printed. Each core may hold that many positions at once.
- When no rink is suitable, `set` advises a higher `--max-positions` just if it gave up on at least one.
- A puzzle may have several answers that make par. The hints describe the one that's printed.
- The hints say, in order: how often each puck moves, how the last slide ends, where the parked backstops are, and the first slide. The third is left out if nothing is parked, and the fourth if par is 1.
- In a drawing, spaces and blank lines are ignored, and a line may end in LF, CR LF or CR. Every Unicode space character (category Zs) counts as a plain space, anywhere. Teammates are lettered from A with no gaps.
- If a drawing has top and bottom boards (`+---+`), every line between them is a row, and the rest is ignored. It's refused if it has only one of them, or more than two.
- In a row, what's before the first `|` is ignored but for its number, and so is what's after the closing one. If there are bars but no top and bottom boards, the rows are the lines that have a bar.
- A row's number is the run of digits 0 to 9 just before its first `|`, with only spaces or tabs between, so `>  03 |` is numbered 3. A row with no number still takes up a place. That holds with or without top and bottom boards.
- Of a drawing's faults, missing boards or several rinks are reported first, then a number that's out of place, and then any other.
