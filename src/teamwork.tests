import ./drawing { parse }
import ./plain
import ./samples { Recipe }

test "a goal that the marked puck only passes over needs teammates" {
  expect needs_teammates(parse("@*.\n...\n.A."))
  expect not needs_teammates(parse("@.*\n...\n.A."))
}

test "bouncing off a teammate that hasn't moved is playing alone" {
  expect not needs_teammates(parse("@.*A."))
}

test "a long way round still counts as a solution" {
  expect not needs_teammates(parse("@....\n^^^^.\n...^.\n.^*^.\n.^^^.\n....."))
}

test "both ways of asking agree with the plain solver" (recipe: Recipe) {
  rink = recipe.rink()
  expect needs_teammates_fast(rink) == (plain.fewest_slides(rink, 1, Int.max_value()) is none)
  expect needs_teammates(rink) == (plain.fewest_slides(rink, 1, Int.max_value()) is none)
}
