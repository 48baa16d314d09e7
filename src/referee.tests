import server/scenarios { CommandResult }
import ./main { corner_sheet, drawing_on, run_check, with_tool }
import ./samples { a_up, borrowed_goal, corner, solved }

fn ruling_on(picture: Str, line: Str, max_positions: Int = 10_000) -> Ruling {
  puzzle = solved(picture)
  var coach = Coach(puzzle, max_positions)
  judge(edit coach, entries.parse(line, puzzle.rink)[0])
}

test "an entry ends when it scores, whatever follows" {
  rest = each("", ", @ left", ", @ up", " - is that it?")
  expect ruling_on(corner, "Al: A up, @ right{rest}") == :on_par(2)
  expect ruling_on(corner, "Al: A left, A right, A up, @ right{rest}")
    == :over_par(4, Loss { number: 1, instead: a_up })
}

test "passing over the goal doesn't score, and nor does a teammate that stops in it" {
  expect ruling_on(corner, "Al: @ right") == :lost(Loss { number: 1, instead: a_up })
  expect ruling_on(borrowed_goal, "Al: B left") == :still_on(Slide { puck: 1, direction: :down })
}

test "par is on for an entry with no slides" { expect ruling_on(corner, "Al:") == :still_on(a_up) }

test "the first bad slide ends an entry, even if the rest would score" {
  expect ruling_on(corner, "Al: A up, A up, @ right, oops") == :unmoved(2, 1)
  expect ruling_on(corner, "Al: A up, oops oops, A up, @ right") == :unreadable(2)
}

test "a line with no name isn't played" { expect ruling_on(corner, ": A up, @ right") == :nameless }

test "only a ruling that has advice takes a search, and so can give up" {
  expect ruling_on(borrowed_goal, "Al: B l, A d, B r, @ r", max_positions: 1) == :on_par(4)
  expect ruling_on(borrowed_goal, "Al: B l, B l", max_positions: 1) == :unmoved(2, 2)
  expect ruling_on(borrowed_goal, "Al: B l, B", max_positions: 1) == :unreadable(2)
  expect ruling_on(borrowed_goal, "Al: B l", max_positions: 1) fails _
}

// The tests from here on go through the whole command.

test "check ignores the rest of a line that has scored" with scenarios {
  with_tool(() => {
    entered = """
      Ann: @ right
      Bob: A up, @ right, @ left
      Cy: A left, A right, A up, @ right - is that it?
      Di: @ up
      Ed: A up, @ right, @ up

      """
    expect run_check(corner, entered) == CommandResult {
      stdout: drawing_on(corner_sheet) + """
        Par is 2 slides.
        1. Bob: scored in 2, on par.
        1. Ed: scored in 2, on par.
        3. Cy: scored in 4, 2 over par. Slide 1 lost par; A up would have kept it.
        - Ann: didn't score. Slide 1 lost par; A up would have kept it.
        - Di: slide 1 doesn't move @.

        """,
    }
  })
}
