import sim
import tasks
import ./drawing { parse }
import ./samples { at, slide }

test "each play says what stopped it" {
  plays = plays_of(parse("...^.\n@.*..\n....B\n...A."), [
    slide(1, :up),
    slide(0, :down),
    slide(0, :up),
    slide(2, :left),
    slide(0, :down),
    slide(0, :right),
  ])
  expect plays == [
    Play { puck: 1, direction: :up, to: at(1, 3), backstop: :cone },
    Play { puck: 0, direction: :down, to: at(3, 0), backstop: :boards },
    Play { puck: 0, direction: :up, to: at(0, 0), backstop: :boards },
    Play { puck: 2, direction: :left, to: at(2, 0), backstop: :boards },
    Play { puck: 0, direction: :down, to: at(1, 0), backstop: :parked(2, at(2, 0)) },
    Play { puck: 0, direction: :right, to: at(1, 2), backstop: :parked(1, at(1, 3)) },
  ]
}

test "a teammate that hasn't moved is standing, and isn't needed" {
  puzzle = Puzzle(parse("@.*A"), [slide(0, :right)])
  expect puzzle.plays()[0].backstop == :standing(1, at(0, 3))
  expect puzzle.par() == 1 and not puzzle.needs_teammates
}

test "an answer that passes over the goal never becomes a puzzle" {
  sim.allow_panics(1)
  expect tasks.isolated(() => Puzzle(parse("@*."), [slide(0, :right)]).par()) fails _
}

test "a rink with a teammate in the goal never becomes a puzzle" {
  sim.allow_panics(1)
  rink = Rink { width: 2, height: 2, cones: [], goal: at(0, 1), pucks: [at(0, 0), at(0, 1)] }
  expect tasks.isolated(() => Puzzle(rink, [slide(1, :down), slide(0, :right)]).par()) fails _
}
