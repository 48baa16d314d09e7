# Notes

## Open questions about the spec
- **When does teamwork matter?** We take it to mean that the marked puck can't score alone, in any number of slides. A rink where teammates only shorten the solution isn't printed. Bouncing off a teammate that never moved counts as playing alone.
- **How large is a rink?** The spec gives no size, but asks for a position to fit in a word. With a byte for each puck, that allows 16 by 16 squares and 8 pucks.

## Rules that must always hold
1. A puck slides straight, passes through nothing, and never stops without the boards, a cone or a puck just ahead.
2. Only the marked puck scores, and only by stopping in the goal. Passing over it doesn't count.
3. Par is the exact fewest slides: the printed answer makes it, and nobody can beat it.
4. A puzzle that says it needs teammates has no solution in which only the marked puck moves.
5. A hint never misleads: each is true of the printed answer.
6. The same seed and options set the same puzzles, so a lost answer can be printed again.

## Other rules
- Every slide counts as one, whichever puck makes it.
- The goal is empty at the start. Any puck may cross it, and a teammate may stop in it.
