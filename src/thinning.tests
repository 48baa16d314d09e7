import ./drawing { parse, square_name }
import ./plain
import ./samples { FewPositions, FewPucks, Recipe, ShortSide, puzzle_of, solved }

const ample = 1_000_000

fn spare_names(picture: Str) -> List<Text> {
  spare_cones(solved(picture)).map(cone => square_name(cone))
}

fn without_spare(picture: Str, max_positions: PositionLimit = ample) -> Rink? {
  puzzle = solved(picture)
  var searcher = Searcher.new()
  without(puzzle, spare_cones(puzzle), edit searcher, max_positions)?.rink
}

test "a cone that any puck stops against isn't spare" {
  expect spare_names("^^....\n....*.\n....^.\nA@....\n...^..") == ["e3", "d5"]
}

test "a cone that's beside a stop, behind a slide or beyond a backstop is spare" {
  expect spare_names("^@.*A^\n...^..") == ["a1", "f1", "d2"]
}

test "spare cones go if the puzzle stays the same, even when par is 1" {
  expect without_spare("^@.*A^\n...^..") == parse(".@.*A.\n......")
}

test "a cone stays if it blocks a shorter answer" { expect without_spare("*^@\n...\n...") is none }

test "a cone stays if @ could score alone without it" {
  expect without_spare(".*.\n.^@\nA..") is none
}

test "a cone stays if @ needs it to score alone" { expect without_spare("^A@\n..*\n...") is none }

test "a cone stays if the search gives up" {
  picture = "..A.......\n^..@..*...\n..........\n.......B..\n.C.......^\n..........\n.........."
  expect without_spare(picture) is not none and without_spare(picture, 1) is none
}

fn thinned_rink(picture: Str) -> Rink { thinned(solved(picture), ample).rink }

test "two cones go together, though neither can go alone" {
  expect thinned_rink("..^\n@A*\n..^") == parse("...\n@A*\n...")
}

test "they still go together when many more are spare" {
  expect thinned_rink("..^\n@A*\n..^\n^^^\n^^^\n^^^").cones.is_empty()
}

test "of two cones that can't both go, one does" {
  expect thinned_rink(".*.\n@^.\nA^.") == parse(".*.\n@..\nA^.")
}

test "each group is listed once, with the largest first" {
  groups = groups_of(parse("@*^^^^^^^^").cones)
  expect groups.size == 255 and Set.of(groups).size == 255
  expect groups.map(group => -group.size).is_sorted() and groups.last()?.size == 1
}

// Whether the plain solver finds the puzzle's answer, par and billing true with just these cones.
fn holds_with(puzzle: Puzzle, cones: [Square]) -> Bool {
  rink = Rink { ..puzzle.rink, cones: copy cones }
  plain.stops(rink, puzzle.answer) == plain.stops(puzzle.rink, puzzle.answer)
    and (plain.fewest_slides(rink, 1, 256) is none) == puzzle.needs_teammates
    and plain.fewest_slides(rink, rink.pucks.size, puzzle.par()) == puzzle.par()
}

// Whether it holds with all of `kept`, and at most so many of `others`.
fn holds_with_some(puzzle: Puzzle, kept: [Square], others: [Square], most: Int) -> Bool {
  if most < 0 { return false }
  cone = others.first() else return holds_with(puzzle, kept)
  holds_with_some(puzzle, kept, others[1..], most)
    or holds_with_some(puzzle, kept + [cone], others[1..], most - 1)
}

fn expect_same_puzzle(puzzle: Puzzle, thinner: Puzzle) {
  expect Rink { ..thinner.rink, cones: puzzle.rink.cones } == puzzle.rink
  expect thinner.rink.cones.all(cone => puzzle.rink.cones.has(cone))
  expect thinner.plays() == puzzle.plays() and thinner.needs_teammates == puzzle.needs_teammates
  expect holds_with(puzzle, thinner.rink.cones)
}

fn expect_thinned_in_full(puzzle: Puzzle) {
  thinner = thinned(puzzle, ample)
  expect_same_puzzle(puzzle, thinner)

  hit = Set.of(plain.stops(puzzle.rink, puzzle.answer).filter_map(stop => stop.1)).keys()
  spare = puzzle.rink.cones.filter(cone => not hit.has(cone))
  left = thinner.rink.cones.filter(cone => not hit.has(cone))
  expect left.is_empty() == holds_with(puzzle, hit)
  for cone in left {
    expect not holds_with(puzzle, hit + left.filter(other => other != cone))
  }

  if spare.size <= 8 {
    expect not holds_with_some(puzzle, hit, spare, left.size - 1)
  } else if left.size <= 8 {
    expect not holds_with_some(puzzle, hit, left, left.size - 1)
  }
}

data Course { width: ShortSide, height: ShortSide, pucks: FewPucks, is_crowded: Bool, seed: u32 }

fn Course.puzzle(self) -> Puzzle? {
  cone_percent = if @is_crowded { 40 } else { 20 }
  Recipe { width: @width, height: @height, pucks: @pucks, cone_percent, seed: @seed }.hard_puzzle(6)
}

test "the plain solver finds it the same puzzle, with no more cones that could go" (
  course: Course,
) {
  expect_thinned_in_full(course.puzzle() else return)
}

test "a group goes that one cone at a time would leave, on a default rink" {
  expect_thinned_in_full(solved("""
    ..........
    .A........
    .^.BC.....
    ..........
    ....^.....
    .@...^.*.^
    ...^..^.^^
    """))
}

test "more than eight spare cones stay, if none of them can go" {
  puzzle = solved("""
    ..@.^.^.^
    .^^.^^^^.
    ..^.^^.^.
    ...^^^...
    .A...^^.^
    .^^^.....
    .^......^
    .^....^*.
    """)
  expect spare_cones(thinned(puzzle, ample)).size == 9
  expect_thinned_in_full(puzzle)
}

test "in a maze, cones that had to stay are tried again once others have gone" {
  var mazes = 0
  for seed in 0..3000 {
    recipe = Recipe { width: 12, height: 10, pucks: 1, cone_percent: 30, seed: u32(seed) }
    puzzle = puzzle_of(recipe.rink(), 40) else continue
    if puzzle.par() < 10 { continue }
    expect_thinned_in_full(puzzle)
    mazes += 1
  }

  expect mazes >= 50
}

test "it's the same puzzle however soon the searches give up" (
  course: Course,
  limit: FewPositions,
) {
  puzzle = course.puzzle() else return
  expect_same_puzzle(puzzle, thinned(puzzle, limit))
}
