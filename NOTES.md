# Notes

## Open questions about the spec
None.

## Rules that must always hold
1. A puck slides straight, passes through nothing, and never stops without the boards, a cone or a puck just ahead.
2. Only the marked puck scores, and only by stopping in the goal. Passing over it doesn't count.
3. Par is the exact fewest slides: the printed answer makes it, and nobody can beat it.
4. A puzzle that says it needs teammates has no solution in which only the marked puck moves.
5. A hint never misleads: each is true of the printed answer.
6. The same seed and options print the same sheets and tally, from release to release unless a ticket says otherwise, so a lost answer can be printed again. That ties the search to its present bound and order, which decide the rinks that it gives up on and the answer that it prints.
7. A rink that's said to have no solution has none, and every puzzle that `set` prints needs teammates.
8. If a row's number doesn't match its place, `solve` never answers.
9. Any one sheet that the program prints reads back as the same rink, whatever kind of spaces it has.
10. An entry is placed exactly when it scores by the rules, and never below one that took more slides.
11. Advice never misleads: what's said of par being on or lost is true, and each suggested slide keeps it on.
12. `--fewer-cones` changes nothing but spare cones in the drawing. The answer plays on the printed drawing just as it's written, and rules 3, 4 and 7 hold of that drawing too.
13. `check` never gives results under a par that its sheet contradicts, and they always show the rink that was judged.

## Other rules
- Every slide counts as one, whichever puck makes it.
- The goal is empty at the start. Any puck may cross it, and a teammate may stop in it.
- Teamwork means that the marked puck can't score alone, in any number of slides. A rink where teammates only shorten the solution isn't printed. Bouncing off a teammate that never moved counts as playing alone.
- Large, open rinks needn't be quick.
- `set` ranks puzzles by how many teammates the answer parks and then banks off, then by lower par, then by which rink was dealt first. A rink that's dealt twice is printed once, and tallied twice.
- `set` prints the best three puzzles by default. It prints fewer than `--count` if fewer are suitable, and still succeeds.
- A rink whose search reaches `--max-positions` is tallied and never printed. Each core may hold that many positions at once.
- When no rink is suitable, `set` advises a higher `--max-positions` just if it gave up on at least one.
- A puzzle may have several answers that make par. The hints describe the one that's printed.
- The hints say, in order: how often each puck moves, how the last slide ends, where the parked backstops are, and the first slide. The third is left out if nothing is parked, and the fourth if par is 1.
- In a drawing, spaces and blank lines are ignored, and a line may end in LF, CR LF or CR. Every Unicode space character (category Zs) counts as a plain space, anywhere. Teammates are lettered from A with no gaps.
- If a drawing has top and bottom boards (`+---+`), every line between them is a row, and the rest is ignored. It's refused if it has only one of them, or more than two.
- In a row, what's before the first `|` is ignored but for its number, and so is what's after the closing one. If there are bars but no top and bottom boards, the rows are the lines that have a bar.
- A row's number is the run of digits 0 to 9 just before its first `|`, with only spaces or tabs between, so `>  03 |` is numbered 3. A row with no number still takes up a place. That holds with or without top and bottom boards.
- Of a drawing's faults, missing boards or several rinks are reported first, then a number that's out of place, and then any other.
- `--contest` ends each sheet after its "Par is" line with how to enter, in place of the hints and the answer. The example there is always `Sam: A up, @ left`, whatever the rink.
- A cone is spare if no slide of the answer stops with it just ahead. `--fewer-cones` leaves spare cones off only where the rest of the sheet stays true: par is the same, and so is whether @ can score alone, either way. So a spare cone may stay.
- If all the spare cones can go, they do. Otherwise, with up to 8 of them, as few stay as possible. With more, they go one at a time until 8 are left, of which as few stay as possible, or until no single one can go.
- Each search that `--fewer-cones` makes is limited to `--max-positions` on `set`, and to a tenth of it, rounded up, on `solve`. The rink as it was given gets the whole limit. If a search without some cones gives up, they stay, and the sheet is still printed. So a higher limit may leave fewer cones.
- `set --fewer-cones` compares rinks as they were dealt, so two of its sheets may have the same drawing.
- `check` reads its sheet as `solve` does, and works par out from the drawing. It reports a fault in the sheet first, then entries that it can't open or read, then a rink whose par it can't find, and then a stated par that's wrong.
- A sheet states a par wherever a line has `Par is N slide`, with any run of spaces or tabs between the words. N is in the digits 0 to 9, and may have leading zeros, or commas as a sheet prints 1,000. `check` refuses a sheet if any par that it states isn't the drawing's, and judges one that states none. `solve` ignores them all.
- Entries that begin with a UTF-16 byte-order mark, in either order, can't be read, so `check` refuses them all. Any others are read as UTF-8.
- Each line that isn't blank is its own entry, even if a name repeats. Lines count from 1, blank ones too. Line endings and kinds of space are as in a drawing, and a byte-order mark before the first entry is ignored.
- An entry's name is what's before its first colon, without the spaces and tabs around it. A line with no colon or an empty name gets "no name", and its slides aren't judged.
- A name is printed with plain spaces, and a tab as one space. Any other control character is printed as U+FFFD, so that an entrant can't rewrite the results. So are U+2028 to U+202E and U+2066 to U+2069, which break or reorder lines, and bytes that aren't UTF-8.
- A name of more than 30 code points is printed as its first 30 and then `...`, so two long names may look the same.
- The rest of an entry is words, parted by spaces, tabs or any of `,.;!?`, and taken in pairs: a puck on this rink, and then a direction or its first letter, in any case. A lone last word is a slide that can't be read.
- After the name's colon, format characters (category Cf) are ignored. So a zero-width space neither spoils a word nor parts two.
- Slides are played in order until @ stops in the goal, a slide can't be read or moves nothing, or the words run out. The rest of the line is ignored. An entry that ends at a bad slide gets no advice.
- Those who scored come first, fewest slides first. Ties keep the order given and share a place, which is one more than the number of entries that did better. The others follow in the order given.
- Par is on while the slides so far begin some answer that makes par, printed or not. The slide that lost par is the first after which it isn't on. Of the slides that keep it on, the one that's suggested is the first by puck (@, then A to G), and then by direction (up, down, left, right).
- `check` succeeds even if nobody scored, or there are no entries. `--max-positions` limits each of its searches, and if any gives up, it prints no results. Advice takes searches of its own, so `check` may give up at a limit that's enough for `solve`.
