import ./samples { at }

// . . . . .
// @ . * . ^
// . . . . .
// A . . . .
fn small_rink() -> Rink {
  Rink { width: 5, height: 4, cones: [at(1, 4)], goal: at(1, 2), pucks: [at(1, 0), at(3, 0)] }
}

test "the boards, a cone and a teammate each stop a puck" {
  rink = small_rink()
  expect rink.slide(rink.pucks, at(1, 0), :up) == at(0, 0)
  expect rink.slide(rink.pucks, at(1, 0), :right) == at(1, 3)
  expect rink.slide(rink.pucks, at(1, 0), :down) == at(2, 0)
  expect rink.slide(rink.pucks, at(1, 0), :left) == at(1, 0)
}

test "passing over the goal doesn't score" {
  expect not small_rink().is_solved_by([Slide { puck: marked, direction: :right }])
}

test "only the marked puck scores" {
  right = [Slide { puck: 0, direction: :right }, Slide { puck: 1, direction: :right }]
  rink = Rink { width: 3, height: 2, cones: [], goal: at(1, 2), pucks: [at(0, 0), at(1, 0)] }
  expect rink.pucks_after(right) == [at(0, 2), at(1, 2)]
  expect not rink.is_solved_by(right)
  expect rink.is_solved_by([right[0], Slide { puck: marked, direction: :down }])
}

test "a game with a puck that isn't there is no solution" {
  expect not small_rink().is_solved_by([Slide { puck: 2, direction: :up }])
}

test "a rink's pieces have to be on the ice, and on different squares" {
  expect are_apart_on_ice(2, 3, [at(2, 1), at(1, 1)])
  expect not are_apart_on_ice(2, 3, [at(1, 2)]) and not are_apart_on_ice(2, 3, [at(3, 1)])
  expect not are_apart_on_ice(2, 3, [at(1, 1), at(0, 0), at(1, 1)])
}
