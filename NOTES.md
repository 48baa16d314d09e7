# Notes

## Open questions about the spec
- **When does teamwork matter?** We take it to mean that the marked puck can't score alone, in any number of slides. A rink where teammates only shorten the solution isn't printed. Bouncing off a teammate that never moved counts as playing alone.
- **Should every rink that needs teamwork be printed?** About half of all random rinks qualify, and the rink wants one a week, so `set` prints the best three. A large `--count` prints them all.
- **How large is a rink?** The spec gives no size, but asks for a position to fit in a word. With a byte for each puck, that allows 16 by 16 squares and 8 pucks.
- **Must a seed give up on the same rinks in every release?** We take it that it must, since the tally is printed. That ties the search to its present bound and order. In a trial, sharper bounds left 2 to 20 times fewer positions, at more cost for each, but they would settle rinks that are now tallied as given up, and could print another answer of the same par.
- **Do large, open rinks have to be quick?** We take it that they don't. `set --width 16 --height 16 --cones 0 --teammates 7` takes nearly two minutes, shows no progress, and gives up on one rink in seven. A sharper bound might help, but would change which rinks a seed gives up on.

## Rules that must always hold
1. A puck slides straight, passes through nothing, and never stops without the boards, a cone or a puck just ahead.
2. Only the marked puck scores, and only by stopping in the goal. Passing over it doesn't count.
3. Par is the exact fewest slides: the printed answer makes it, and nobody can beat it.
4. A puzzle that says it needs teammates has no solution in which only the marked puck moves.
5. A hint never misleads: each is true of the printed answer.
6. The same seed and options set the same puzzles, so a lost answer can be printed again.
7. A rink that's said to have no solution has none, and every puzzle that `set` prints needs teammates.
8. If a row's number doesn't match its place, `solve` never answers.
9. Any one sheet that the program prints reads back as the same rink, whatever kind of spaces it has.

## Other rules
- Every slide counts as one, whichever puck makes it.
- The goal is empty at the start. Any puck may cross it, and a teammate may stop in it.
- `set` ranks puzzles by how many teammates the answer parks and then banks off, then by lower par, then by which rink was dealt first. A rink that's dealt twice is printed once, and tallied twice.
- `set` prints fewer than `--count` puzzles if fewer are suitable, and still succeeds.
- A rink whose search reaches `--max-positions` is tallied and never printed. Each core may hold that many positions at once.
- When no rink is suitable, `set` advises a higher `--max-positions` just if it gave up on at least one.
- A puzzle may have several answers that make par. The hints describe the one that's printed.
- The hints say, in order: how often each puck moves, how the last slide ends, where the parked backstops are, and the first slide. The third is left out if nothing is parked, and the fourth if par is 1.
- In a drawing, spaces and blank lines are ignored, and a line may end in LF, CR LF or CR. Every Unicode space character (category Zs) counts as a plain space, anywhere. Teammates are lettered from A with no gaps.
- If a drawing has top and bottom boards (`+---+`), every line between them is a row, and the rest is ignored. It's refused if it has only one of them, or more than two.
- In a row, what's before the first `|` or after the closing one is ignored. If there are bars but no top and bottom boards, the rows are the lines that have a bar.
- A row's number is the run of digits 0 to 9 just before its first `|`, with only spaces or tabs between, so `>  03 |` is numbered 3. A row with no number still takes up a place. That holds with or without top and bottom boards.
- Of a drawing's faults, missing boards or several rinks are reported first, then a number that's out of place, and then any other.
