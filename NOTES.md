# Notes

## Rules that must always hold
1. A puck slides straight, passes through nothing, and never stops without the boards, a cone or a puck just ahead.
2. Only the marked puck scores, and only by stopping in the goal. Passing over it doesn't count.
3. Par is the exact fewest slides: the printed answer makes it, and nobody can beat it.
4. A puzzle that says it needs teammates has no solution in which only the marked puck moves.
5. A hint never misleads: each is true of the printed answer.
6. The same seed and options print the same sheets and tally, from release to release unless a ticket says otherwise, so a lost answer can be printed again. That ties the search to its present bound and order, which decide the rinks that it gives up on and the answer that it prints.
7. A rink that's said to have no solution has none, and every puzzle that `set` prints needs teammates.
8. If a row's number doesn't match its place, `solve` never answers.
9. Any one sheet that the program prints reads back as the same rink, whatever kind of spaces it has.
10. An entry is placed exactly when it scores by the rules, and never below one that took more slides.
11. Advice never misleads: what's said of par being on or lost is true, and each suggested slide keeps it on.
12. `--fewer-cones` changes nothing but spare cones in the drawing. The answer plays on the printed drawing just as it's written, and rules 3, 4 and 7 hold of that drawing too.
13. `check` never gives results under a par that its sheet contradicts, and they always show the rink that was judged.

## Other rules

### The game
- The goal is empty at the start. Any puck may cross it, and a teammate may stop in it.
- A rink needs teammates only if the marked puck can't score alone, in any number of slides. It isn't enough that they shorten the solution, and bouncing off one that never moved counts as playing alone.

### Setting puzzles
- `set` ranks puzzles by how many teammates the answer parks and then banks off, then by lower par, then by which rink was dealt first.
- A rink that's dealt twice is printed once, and tallied twice. Rinks are compared as they were dealt, so with `--fewer-cones` two sheets may have the same drawing.
- A rink whose search reaches `--max-positions` is tallied and never printed. Each core may hold that many positions at once.
- Large, open rinks needn't be quick.
- If fewer than `--count` rinks are suitable, `set` prints those and still succeeds. If none is, it advises a higher `--max-positions` just if it gave up on at least one.

### Sheets
- A puzzle may have several answers that make par, and the hints describe the one that's printed. They say, in order: how often each puck moves, how the last slide ends, where the parked backstops are, and the first slide. The third is left out if nothing is parked, and the fourth if par is 1.
- With `--contest`, how to enter comes just after the "Par is" line.
- With `--fewer-cones`, all the spare cones go if they can. Otherwise, while there are more than 8, they go one at a time, until no single one can go or 8 are left. Of 8 or fewer, as few stay as possible.
- On `solve`, the tenth of `--max-positions` that each of those searches gets is rounded up, and the rink as it was given gets the whole limit.

### Reading any text
- Drawings, sheets and entries are read as UTF-8. A byte-order mark at the start is ignored, and bytes that aren't UTF-8 count as U+FFFD. A line may end in LF, CR LF or CR, and every Unicode space character (category Zs) counts as a plain space.

### Reading a drawing
- Spaces and blank lines are ignored. Teammates are lettered from A with no gaps.
- If a drawing has top and bottom boards (`+---+`), every line between them is a row, and the rest is ignored. It's refused if it has only one of them, or more than two. If it has bars but no such boards, the rows are the lines that have a bar.
- What's outside a row's bars is ignored, but for its number. That's the run of digits 0 to 9 just before its first `|`, with only spaces or tabs between, so `>  03 |` is numbered 3. A row with no number still takes up a place.
- Of a drawing's faults, missing boards or several rinks are reported first, then a number that's out of place, and then any other.
- A sheet states a par wherever a line has `Par is N slide`, with any run of spaces or tabs between the words. N is in the digits 0 to 9, and may have leading zeros, or commas as a sheet prints 1,000. For `check`, every par that a sheet states has to be right, and it needn't state any. `solve` ignores them all.

### Reading entries
- Entries are taken to be in UTF-16, and all refused, just if they begin with its byte-order mark, in either order.
- Each line that isn't blank is its own entry, even if a name repeats. Lines count from 1, blank ones too.
- An entry's name is what's before its first colon, without the spaces and tabs around it. A line with no colon or an empty name gets "no name", and its slides aren't judged.
- The rest of an entry is words, parted by spaces, tabs or any of `,.;!?`, and taken in pairs: a puck on this rink, and then a direction or its first letter, in any case. A lone last word is a slide that can't be read. Format characters (category Cf) are ignored there, so a zero-width space neither spoils a word nor parts two.

### Judging
- `check` reads its sheet as `solve` does. It reports a fault in the sheet first, then entries that it can't open or read, then a rink whose par it can't find, and then a stated par that's wrong.
- Slides are played in order until @ stops in the goal, a slide can't be read or moves nothing, or the words run out. The rest of the line is ignored. An entry that ends at a bad slide gets no advice.
- Par is on while the slides so far begin some answer that makes par, printed or not. The slide that lost par is the first after which it isn't on. Of the slides that keep it on, the one that's suggested is the first by puck (@, then A to G), and then by direction (up, down, left, right).
- Those who scored come first, fewest slides first. Ties keep the order given and share a place. The others follow in the order given.
- A name of more than 30 code points is printed as its first 30 and then `...`, so two long names may look the same. A tab in it is printed as one space. Any other control character is printed as U+FFFD, and so are U+2028 to U+202E and U+2066 to U+2069, so that an entrant can't break, reorder or rewrite the results.
- `check` succeeds even if nobody scored, or there are no entries. If any of its searches gives up, it prints no results. Advice takes searches of its own, so that may happen at a limit that's enough for `solve`.
