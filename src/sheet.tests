import random
import server/scenarios { CommandResult, run_command }
import ./drawing { parse }
import ./main { corner_sheet, few_small_rinks, with_tool }
import ./plain
import ./rink { Direction }
import ./samples { Recipe, corner, puzzle_of, solved, with_any_spaces }

fn hints_for(picture: Str) -> List<Text> {
  puzzle = solved(picture)
  hints(puzzle.plays(), puzzle.rink.pucks.size)
}

test "the hints go from who moves to the first slide" {
  expect hints_for("@.*.\nB^^.\n^^^A") == [
    "@ slides once and A once. B stays put.",
    "@ scores by sliding right, against A.",
    "Bank off A on d1.",
    "Begin by sliding A up.",
  ]
}

test "a teammate that only gets out of the way isn't called a backstop" {
  expect hints_for("@A*^BC\n^.^^^^") == [
    "@ slides once and A once. B and C stay put.",
    "@ scores by sliding right, against a cone.",
    "Begin by sliding A down.",
  ]
}

test "a puzzle of one slide has no opening to hint at" {
  expect hints_for("@*") == ["@ slides once.", "@ scores by sliding right, against the boards."]
}

// The first hint has to name each puck once, with its own count or among those that stay put.
fn expect_counts(sheet: Str, counts: [Int]) {
  hint = sheet.cut_text("Hint 1: ").1?.cut('\n').0 else panic("there's a first hint")
  (movers, idlers) = hint.cut('.')
  idle = idlers else ""
  for puck, count in counts {
    name = "@ABCDEFG"[puck..puck + 1]
    verb = if puck == marked { " slides" } else { "" }
    amount = if count == 1 { "once" } else if count == 2 { "twice" } else { "{count} times" }
    expect hint.count(name) == 1
    expect if count == 0 { idle.contains(name) } else { movers.contains("{name}{verb} {amount}") }
  }

  expect idle.ends_with(" put.") == counts.has(0)
}

// Plays the printed answer on the printed drawing, as a reader would.
test "the sheet's par, hints and answer are all true of its drawing" (recipe: Recipe) {
  puzzle = puzzle_of(recipe.rink(), max_par: 8, max_positions: 2000) else return
  text = sheet("Title", puzzle, :hints_and_answer)
  start = parse(text)
  var pucks = copy start.pucks, counts = [0; 8], banks = List<Text>(), slides = List<Text>()
  var ending = ""
  for line in text.cut_text("fold here: answer").1?.lines() else [] {
    [_, name, way, "to", square, "against", ..] = line.words().list() else continue
    puck = "@ABCDEFG".find(name[0]) else panic("no such puck")
    direction = Direction.from_name(way) else panic("no such direction")
    to = start.slide(pucks, pucks[puck], direction)
    expect to != pucks[puck] and square == "{square_name(to)},"
    pucks[puck] = to

    ahead = (to.row + direction.row_step, to.column + direction.column_step)
    var obstacle = "the boards"
    if start.cones.any(cone => (cone.row, cone.column) == ahead) { obstacle = "a cone" }
    for other, spot in pucks {
      if (spot.row, spot.column) != ahead { continue }
      obstacle = puck_name(other)
      if counts[other] > 0 { banks.push_unique("{obstacle} on {square_name(spot)}") }
    }

    expect line.ends_with("against {obstacle}")
    counts[puck] += 1
    slides.push("{name} {way}")
    ending = "@ scores by sliding {way}, against {obstacle}."
  }

  expect pucks[marked] == start.goal
  expect text.contains("Par is {slides.size} slide") and text.contains(ending)
  expect text.contains("Begin by sliding {slides[0]}.") == (slides.size > 1)
  expect text.contains("Bank off") == not banks.is_empty()
  expect banks.is_empty() or text.contains("Bank off {banks.join(", then ")}.")
  expect_counts(text, counts[..pucks.size])
  expect text.contains("You need your teammates") == (plain.fewest_slides(start, 1, 256) is none)
}

test "a sheet reads back as the same rink, whatever kinds of space it has" (recipe: Recipe) {
  rink = recipe.rink()
  puzzle = puzzle_of(rink, max_par: 8, max_positions: 2000) else return
  text = sheet("Title (seed 1, rink 2)", puzzle, each(Ending.all))
  var rng = random.new(recipe.seed)
  expect parse(text) == rink and parse(with_any_spaces(text, edit rng)) == rink
}

// The tests from here on go through the whole command.

test "a sheet for one slide has two hints, and lists the teammates that stay put" with scenarios {
  with_tool(() => {
    expect run_command("solve", input: "@.*A\nB..C\n") == CommandResult {
      stdout: """
        BANK IT OFF A TEAMMATE

             a b c d
           +---------+
         1 | @ . * A |
         2 | B . . C |
           +---------+

        @ marked puck   A, B, ... teammates   * goal   ^ cone

        Slide any puck up, down, left or right. It keeps going until it hits the
        boards, a cone or another puck. Make @ STOP in the goal: passing over it
        doesn't score. Every slide counts, whichever puck makes it.

        Par is 1 slide. @ can score by moving alone, though maybe not in par.

        - - - fold here: hints, for one way to make par ------------------------

        Hint 1: @ slides once. A, B and C stay put.
        Hint 2: @ scores by sliding right, against A.

        - - - fold here: answer ------------------------------------------------

         1. @ right to c1, against A

        """,
    }
  })
}

const contest_ending =
  "\nTo enter, write your name and your slides, like this:\nSam: A up, @ left\n"

test "solve --contest says how to enter, in place of the hints and the answer" with scenarios {
  with_tool(() => {
    expect run_command("solve --contest", input: corner)
      == CommandResult { stdout: corner_sheet.cut_text("\n- - - fold here").0 + contest_ending }
  })
}

test "set --contest ends each sheet with how to enter, and changes nothing else" with scenarios {
  with_tool(() => {
    usual = run_command("set {few_small_rinks} --seed 1 --count 2")
    divider = "\n{"=".repeat(72)}\n\n"
    sheets = usual.stdout.split_text(divider)
      .map(sheet => sheet.cut_text("\n- - - fold here").0 + contest_ending)
    expect sheets.size == 2
    expect run_command("set {few_small_rinks} --seed 1 --count 2 --contest")
      == CommandResult { stdout: sheets.join(divider), stderr: usual.stderr }
  })
}
