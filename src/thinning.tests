import server/scenarios { CommandResult, run_command, write_file }
import ./drawing { draw, parse, square_name }
import ./main { few_small_rinks, par_in, run_check, with_tool }
import ./plain
import ./samples { FewPositions, FewPucks, Recipe, ShortSide, corner, puzzle_of, solved }

const ample = 1_000_000

fn spare_names(picture: Str) -> List<Text> {
  spare_cones(solved(picture)).map(cone => square_name(cone))
}

fn without_spare(picture: Str, max_positions: PositionLimit = ample) -> Rink? {
  puzzle = solved(picture)
  var searcher = Searcher.new()
  without(puzzle, spare_cones(puzzle), edit searcher, max_positions)?.rink
}

test "a cone that any puck stops against isn't spare" {
  expect spare_names("^^....\n....*.\n....^.\nA@....\n...^..") == ["e3", "d5"]
}

test "a cone that's beside a stop, behind a slide or beyond a backstop is spare" {
  expect spare_names("^@.*A^\n...^..") == ["a1", "f1", "d2"]
}

test "spare cones go if the puzzle stays the same, even when par is 1" {
  expect without_spare("^@.*A^\n...^..") == parse(".@.*A.\n......")
}

test "a cone stays if it blocks a shorter answer" { expect without_spare("*^@\n...\n...") is none }

test "a cone stays if @ could score alone without it" {
  expect without_spare(".*.\n.^@\nA..") is none
}

test "a cone stays if @ needs it to score alone" { expect without_spare("^A@\n..*\n...") is none }

test "a cone stays if the search gives up" {
  picture = "..A.......\n^..@..*...\n..........\n.......B..\n.C.......^\n..........\n.........."
  expect without_spare(picture) is not none and without_spare(picture, 1) is none
}

fn thinned_rink(picture: Str) -> Rink { thinned(solved(picture), ample).rink }

test "two cones go together, though neither can go alone" {
  expect thinned_rink("..^\n@A*\n..^") == parse("...\n@A*\n...")
}

test "two cones still go together when many more are spare" {
  expect thinned_rink("..^\n@A*\n..^\n^^^\n^^^\n^^^").cones.is_empty()
}

test "of two cones that can't both go, one does" {
  expect thinned_rink(".*.\n@^.\nA^.") == parse(".*.\n@..\nA^.")
}

test "each group is listed once, with the largest first" {
  groups = groups_of(parse("@*^^^^^^^^").cones)
  expect groups.size == 255 and Set.of(groups).size == 255
  expect groups.map(group => -group.size).is_sorted() and groups.last()?.size == 1
}

// Whether the plain solver finds the puzzle's answer, par and billing true with just these cones.
fn holds_with(puzzle: Puzzle, cones: [Square]) -> Bool {
  rink = Rink { ..puzzle.rink, cones: copy cones }
  plain.stops(rink, puzzle.answer) == plain.stops(puzzle.rink, puzzle.answer)
    and (plain.fewest_slides(rink, 1, 256) is none) == puzzle.needs_teammates
    and plain.fewest_slides(rink, rink.pucks.size, puzzle.par()) == puzzle.par()
}

// Whether it holds with all of `kept`, and at most so many of `others`.
fn holds_with_some(puzzle: Puzzle, kept: [Square], others: [Square], most: Int) -> Bool {
  if most < 0 { return false }
  cone = others.first() else return holds_with(puzzle, kept)
  holds_with_some(puzzle, kept, others[1..], most)
    or holds_with_some(puzzle, kept + [cone], others[1..], most - 1)
}

fn expect_same_puzzle(puzzle: Puzzle, thinner: Puzzle) {
  expect Rink { ..thinner.rink, cones: puzzle.rink.cones } == puzzle.rink
  expect thinner.rink.cones.all(cone => puzzle.rink.cones.has(cone))
  expect thinner.plays() == puzzle.plays() and thinner.needs_teammates == puzzle.needs_teammates
  expect holds_with(puzzle, thinner.rink.cones)
}

fn expect_thinned_in_full(puzzle: Puzzle) {
  thinner = thinned(puzzle, ample)
  expect_same_puzzle(puzzle, thinner)

  hit = Set.of(plain.stops(puzzle.rink, puzzle.answer).filter_map(stop => stop.1)).keys()
  spare = puzzle.rink.cones.filter(cone => not hit.has(cone))
  left = thinner.rink.cones.filter(cone => not hit.has(cone))
  expect left.is_empty() == holds_with(puzzle, hit)
  for cone in left {
    expect not holds_with(puzzle, hit + left.filter(other => other != cone))
  }

  if spare.size <= 8 {
    expect not holds_with_some(puzzle, hit, spare, left.size - 1)
  } else if left.size <= 8 {
    expect not holds_with_some(puzzle, hit, left, left.size - 1)
  }
}

data Course { width: ShortSide, height: ShortSide, pucks: FewPucks, is_crowded: Bool, seed: u32 }

fn Course.puzzle(self) -> Puzzle? {
  cone_percent = if @is_crowded { 40 } else { 20 }
  Recipe { width: @width, height: @height, pucks: @pucks, cone_percent, seed: @seed }.hard_puzzle(6)
}

test "the plain solver finds a thinned puzzle the same, with no more cones that could go" (
  course: Course,
) {
  expect_thinned_in_full(course.puzzle() else return)
}

test "a group goes that one cone at a time would leave, on a default rink" {
  expect_thinned_in_full(solved("""
    ..........
    .A........
    .^.BC.....
    ..........
    ....^.....
    .@...^.*.^
    ...^..^.^^
    """))
}

test "more than eight spare cones stay, if none of them can go" {
  puzzle = solved("""
    ..@.^.^.^
    .^^.^^^^.
    ..^.^^.^.
    ...^^^...
    .A...^^.^
    .^^^.....
    .^......^
    .^....^*.
    """)
  expect spare_cones(thinned(puzzle, ample)).size == 9
  expect_thinned_in_full(puzzle)
}

test "in a maze, cones that had to stay are tried again once others have gone" {
  var mazes = 0
  for seed in 0..3000 {
    recipe = Recipe { width: 12, height: 10, pucks: 1, cone_percent: 30, seed: u32(seed) }
    puzzle = puzzle_of(recipe.rink(), 40) else continue
    if puzzle.par() < 10 { continue }
    expect_thinned_in_full(puzzle)
    mazes += 1
  }

  expect mazes >= 50
}

test "a thinned puzzle is the same puzzle, however soon the searches give up" (
  course: Course,
  limit: FewPositions,
) {
  puzzle = course.puzzle() else return
  expect_same_puzzle(puzzle, thinned(puzzle, limit))
}

// The tests from here on go through the whole command.

// Swaps the rows of some sheets for these, and leaves the rest alone.
fn redrawn(sheets: Str, rows: Str) -> Text {
  var text = "", unused = rows.lines()
  for line in sheets.lines() {
    text.add("{if line.has('|') { unused.remove(0) } else { line }}\n")
  }

  expect unused.is_empty()
  text
}

test "solve --fewer-cones leaves off the cones that no slide stops against" with scenarios {
  with_tool(() => {
    expect run_command("solve --fewer-cones", input: "^^....\n....*.\n....^.\nA@....\n...^..\n")
      == CommandResult {
        stdout: """
          BANK IT OFF A TEAMMATE

               a b c d e f
             +-------------+
           1 | ^ ^ . . . . |
           2 | . . . . * . |
           3 | . . . . . . |
           4 | A @ . . . . |
           5 | . . . . . . |
             +-------------+

          @ marked puck   A, B, ... teammates   * goal   ^ cone

          Slide any puck up, down, left or right. It keeps going until it hits the
          boards, a cone or another puck. Make @ STOP in the goal: passing over it
          doesn't score. Every slide counts, whichever puck makes it.

          Par is 4 slides. You need your teammates: @ can't score by moving alone.

          - - - fold here: hints, for one way to make par ------------------------

          Hint 1: @ slides twice and A twice.
          Hint 2: @ scores by sliding right, against A.
          Hint 3: Bank off A on f2.
          Hint 4: Begin by sliding A up.

          - - - fold here: answer ------------------------------------------------

           1. A up    to a2, against a cone
           2. A right to f2, against the boards
           3. @ up    to b2, against a cone
           4. @ right to e2, against A

          """,
      }
  })
}

test "solve --fewer-cones keeps a spare cone that the puzzle can't do without" with scenarios {
  with_tool(() => {
    expect run_command("solve --fewer-cones", input: ".....\nA.^.@\n^.^^*\n.....\n")
      == CommandResult {
        stdout: """
          BANK IT OFF A TEAMMATE

               a b c d e
             +-----------+
           1 | . . . . . |
           2 | A . ^ . @ |
           3 | ^ . . . * |
           4 | . . . . . |
             +-----------+

          @ marked puck   A, B, ... teammates   * goal   ^ cone

          Slide any puck up, down, left or right. It keeps going until it hits the
          boards, a cone or another puck. Make @ STOP in the goal: passing over it
          doesn't score. Every slide counts, whichever puck makes it.

          Par is 4 slides. You need your teammates: @ can't score by moving alone.

          - - - fold here: hints, for one way to make par ------------------------

          Hint 1: @ slides once and A 3 times.
          Hint 2: @ scores by sliding down, against A.
          Hint 3: Bank off A on e4.
          Hint 4: Begin by sliding A right.

          - - - fold here: answer ------------------------------------------------

           1. A right to b2, against a cone
           2. A down  to b4, against the boards
           3. A right to e4, against the boards
           4. @ down  to e3, against A

          """,
      }
  })
}

test "solve --fewer-cones reads a sheet, and keeps the legend when no cone is left" with scenarios {
  with_tool(() => {
    usual = run_command("solve", input: ".^.A@\n....B\n.^^..\n*....\n").stdout
    write_file("week.txt", usual)
    rows = """
       1 | . . . A @ |
       2 | . . . . B |
       3 | . . . . . |
       4 | * . . . . |
      """
    expect run_command("solve week.txt --fewer-cones")
      == CommandResult { stdout: redrawn(usual, rows) }
  })
}

test "--fewer-cones changes nothing if a puzzle has no spare cones, or none that can go"
    with scenarios {
  with_tool(() => {
    rink = each("..^.\n*...\n@..^\n", corner, "*^@\n...\n...", ".*.\n.^@\nA..", "^A@\n..*\n...")
    expect run_command("solve --fewer-cones", input: rink)
      == CommandResult { stdout: run_command("solve", input: rink).stdout }
  })
}

test "set --fewer-cones changes only the cones, and draws the same rinks for a contest"
    with scenarios {
  with_tool(() => {
    command = "set {few_small_rinks} --seed 1 --count 7"
    (usual, thinner) = (run_command(command), run_command("{command} --fewer-cones"))
    expect thinner.exit_code == 0 and thinner.stderr == usual.stderr
    expect thinner.stdout.count("^") < usual.stdout.count("^")

    rows = thinner.stdout.lines().filter(line => line.has('|')).join("\n")
    expect thinner.stdout == redrawn(usual.stdout, rows)
    expect run_command("{command} --fewer-cones --contest") == CommandResult {
      stdout: redrawn(run_command("{command} --contest").stdout, rows),
      stderr: usual.stderr,
    }
  })
}

test "solve --fewer-cones fails as solve does" with scenarios {
  with_tool(() => {
    expect run_command("solve --fewer-cones", input: "@....\n...*.\n.....\n^....\n")
      == CommandResult { exit_code: 1, stderr: "bank: this rink has no solution\n" }
    expect run_command("solve --fewer-cones", input: "@.^") == run_command("solve", input: "@.^")
    expect run_command("solve corner.txt --fewer-cones --max-positions 1")
      == run_command("solve corner.txt --max-positions 1")
  })
}

test "the sheet is still printed, with its cones, if only the searches without them give up"
    with scenarios {
  with_tool(() => {
    rink = ".A^^.\n...B.\n^...@\n...*."
    usual = run_command("solve", input: rink).stdout
    expect run_command("solve --fewer-cones --max-positions 50", input: rink)
      == CommandResult { stdout: usual }
    expect run_command("solve --fewer-cones", input: rink)
      == CommandResult { stdout: usual.replace("A ^ ^", "A . .") }
  })
}

test "solve keeps the cones that would take more than a tenth of its limit to search without"
    with scenarios {
  with_tool(() => {
    rink = "^^^^^..@..\nA^B...^^.^\n..C..^.^..\n^*^^.....^\n^..^.^^^^.\n..^^.D^^^.\n....^E^^.^\n"
    rows = """
       1 | . . . . ^ . . @ . . |
       2 | A ^ B . . . . ^ . . |
       3 | . . C . . ^ . . . . |
       4 | ^ * ^ ^ . . . . . . |
       5 | . . . . . . . . ^ . |
       6 | . . . . . D ^ . . . |
       7 | . . . . ^ E ^ . . . |
      """
    thinner = run_command("solve --fewer-cones --contest --max-positions 20000", input: rink)
    expect run_check(thinner.stdout, "Ivy:", "--max-positions 20000").exit_code == 0
    expect thinner
      == CommandResult { stdout: redrawn(run_command("solve --contest", input: rink).stdout, rows) }
  })
}

type SomePositions = Int where 1 <= it <= 1000

test "solve only prints a thinner drawing that leaves nine tenths of its limit to spare" (
  seed: u32,
  limit: SomePositions,
) with scenarios {
  with_tool(() => {
    for i in 0..8 {
      rink = Recipe { width: 6, height: 5, pucks: 4, cone_percent: 25, seed: seed +% u32(i) }.rink()
      command = "solve --max-positions {limit}"
      usual = run_command(command, input: draw(rink))
      thinner = run_command("{command} --fewer-cones", input: draw(rink))
      expect thinner.exit_code == usual.exit_code
      if thinner == usual { continue }

      par = par_in(usual.stdout)?.to_int() else panic("it states a par")
      limits = Limits { max_par: par - 1, max_positions: (limit + 9) / 10 }
      expect samples.solve(parse(thinner.stdout), limits).0 is :over_par | :unsolvable
    }
  })
}

test "solve thins with a tenth of its limit, rounded up, and cones go as soon as that's enough"
    with scenarios {
  with_tool(() => {
    // The search without the cones needs a limit of 53.
    rink = ".A^^.\n...B.\n^...@\n...*."
    expect run_command("solve --fewer-cones --max-positions 520", input: rink)
      == run_command("solve", input: rink)
    expect run_command("solve --fewer-cones --max-positions 521", input: rink)
      == run_command("solve --fewer-cones", input: rink)
  })
}
