import ./drawing { parse, square_name }
import ./samples { puzzle_of }

const ample = 1_000_000

fn solved(picture: Str) -> Puzzle { puzzle_of(parse(picture), 20) else panic("it can be solved") }

fn spare_names(picture: Str) -> List<Text> {
  spare_cones(solved(picture)).map(cone => square_name(cone))
}

fn without_spare(picture: Str, max_positions: PositionLimit = ample) -> Rink? {
  puzzle = solved(picture)
  var searcher = Searcher.new()
  without(puzzle, spare_cones(puzzle), edit searcher, max_positions)?.rink
}

test "a cone that any puck stops against isn't spare" {
  expect spare_names("^^....\n....*.\n....^.\nA@....\n...^..") == ["e3", "d5"]
}

test "a cone that's beside a stop, behind a slide or beyond a backstop is spare" {
  expect spare_names("^@.*A^\n...^..") == ["a1", "f1", "d2"]
}

test "spare cones go if the puzzle stays the same, even when par is 1" {
  expect without_spare("^@.*A^\n...^..") == parse(".@.*A.\n......")
}

test "a cone stays if it blocks a shorter answer" { expect without_spare("*^@\n...\n...") is none }

test "a cone stays if @ could score alone without it" {
  expect without_spare(".*.\n.^@\nA..") is none
}

test "a cone stays if @ needs it to score alone" { expect without_spare("^A@\n..*\n...") is none }

test "a cone stays if the search gives up" {
  picture = "..A.......\n^..@..*...\n..........\n.......B..\n.C.......^\n..........\n.........."
  expect without_spare(picture) is not none and without_spare(picture, 1) is none
}
