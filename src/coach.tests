import random
import server/scenarios { CommandResult }
import ./main { run_check, with_tool }
import ./plain
import ./samples { Contest, borrowed_goal, corner, slide, solved }

fn coach_for(picture: Str, max_positions: PositionLimit = 10_000) -> Coach {
  Coach(solved(picture), max_positions)
}

test "par is lost at the first slide after which it isn't on" {
  var coach = coach_for(corner)
  expect coach.suggest([]) == slide(1, :up) and coach.find_loss([]) is none
  expect coach.find_loss([slide(1, :left), slide(1, :right), slide(1, :up), slide(0, :right)])
    == Loss { number: 1, instead: slide(1, :up) }
  expect coach.find_loss([slide(1, :up), slide(0, :down)])
    == Loss { number: 2, instead: slide(0, :right) }
}

test "par may be on while a teammate is in the goal" {
  var coach = coach_for(borrowed_goal)
  expect coach.rink.pucks_after([slide(2, :left)])[2] == coach.rink.goal
  expect coach.find_loss([slide(2, :left), slide(1, :down)]) is none
  expect coach.suggest([slide(2, :left)]) == slide(1, :down)
}

test "of several slides that keep par on, the first by puck and then direction is suggested" {
  expect coach_for("@.\n.*").suggest([]) == slide(0, :down)
  expect coach_for("*.\n.@").suggest([]) == slide(0, :up)
  expect coach_for("@^^^\n..*.\n^^^A").suggest([]) == slide(0, :down)
}

test "a search that gives up is never taken for a lost par" {
  var coach = coach_for(borrowed_goal, max_positions: 1)
  for _ in 0..2 { expect coach.find_loss([slide(2, :left)]) fails GaveUp {} }
}

// One coach takes all the games, so that the later ones meet what it has kept.
test "a coach's advice agrees with a list of all the answers that make par" (contest: Contest) {
  puzzle = contest.puzzle() else return
  answers = plain.answers(puzzle.rink, puzzle.par())
  var coach = Coach(puzzle, 1_000_000), rng = random.new(contest.seed)
  for _ in 0..20 {
    game = samples.attempt(puzzle.rink, answers, edit rng)
    (kept, next) = plain.follow(answers, game)
    if kept == puzzle.par() {
      expect coach.find_loss(game[..kept]) is none
    } else if kept == game.size {
      expect coach.find_loss(game) is none and coach.suggest(game) == next
    } else {
      expect coach.find_loss(game) is some(loss)
        and loss.number == kept + 1
        and loss.instead == next
    }
  }
}

// The tests from here on go through the whole command.

test "check advises an entry that has left a teammate in the goal" with scenarios {
  with_tool(() => {
    entered = """
      Ann: B left
      Bob: B left, A down
      Cy: B left, A down, B right, @ right
      Di: B left, @ right
      Ed: B left, A down, A up
      Flo: B left, A down, A left, A right, B right, @ right

      """
    expect run_check(borrowed_goal, entered) == CommandResult {
      stdout: """
             a b c d e
           +-----------+
         1 | . . ^ A . |
         2 | @ * . . B |
         3 | . . . ^ . |
         4 | . . . . . |
           +-----------+

        Par is 4 slides.
        1. Cy: scored in 4, on par.
        - Ann: didn't score. Par is still on; try A down next.
        - Bob: didn't score. Par is still on; try B right next.
        - Di: slide 2 doesn't move @.
        - Ed: didn't score. Slide 3 lost par; B right would have kept it.
        - Flo: didn't score. Slide 3 lost par; B right would have kept it.

        """,
    }
  })
}
