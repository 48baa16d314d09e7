import random
import server/scenarios { CommandResult, run_command, write_file }
import ./main { corner_sheet, misnumbered, with_tool }
import ./samples { Recipe, corner, drawn_rows, spaces, with_any_spaces }

test "a rink is drawn with boards, lettered columns and numbered rows" {
  expect draw(parse("@..^\n.*A.\n")) == """
         a b c d
       +---------+
     1 | @ . . ^ |
     2 | . * A . |
       +---------+

    """
}

test "squares are named as the drawing labels them" {
  expect square_name(Square { row: 0, column: 2 }) == "c1"
  expect square_name(Square { row: 15, column: 15 }) == "p16"
}

test "a drawing reads back as the same rink, even with words around it" (recipe: Recipe) {
  rink = recipe.rink()
  expect parse(draw(rink)) == rink
  expect parse("Par 3\n\n{draw(rink)}{legend}\n") == rink
}

test "a bar in the words around a drawing doesn't make them a row" {
  rink = parse(corner)
  expect parse("$ bank set --count 1 | tee week3\n{draw(rink)}") == rink
}

test "a row that's added between the boards counts, even with no bars" {
  expect parse("+------+\n| @.*. |\n  ....\n| ...A |\n+------+") == parse(corner)
}

test "rows with bars need no top and bottom boards" {
  expect parse("Par 1\n1 | @ . |\n2 | * A |") == parse("@.\n*A")
}

test "a row's number is the whole run of digits just before its first bar" {
  margin = each("2", "02 ", ">  2\t", "1 2 ", "", "3. ", "3 > ")
  expect parse("1 | @ . |\n{margin}| * A | 7") == parse("@.\n*A")
}

test "a number that's out of place is refused, however large" {
  margin = each("0", "1", "12 ", ">  3\t", "2 3 ", "18446744073709551618 ", "9".repeat(100))
  expect parse("1 | @ . |\n{margin}| * A |") fails :misnumbered
}

test "a row with no bars takes up a place between the boards" {
  expect parse("+--+\n1 |@.|\n..\n3 |*A|\n+--+") == parse("@.\n..\n*A")
  expect parse("+--+\n1 |@.|\n..\n2 |*A|\n+--+") fails :misnumbered
}

test "missing boards and several rinks are reported before the numbers" {
  expect parse("+--+\n2 |@*|") fails :cut_short
  expect parse("+--+\n2 |@*|\n+--+\n".repeat(2)) fails :several_rinks
}

test "spaces, blank lines and CR LF are ignored" {
  expect parse("\r\n @ . \r\n\r\n\t* A\r\n") == parse("@.\n*A")
}

test "rows that end in CR alone aren't joined into one" {
  expect parse(corner.replace("\n", "\r")) == parse(corner)
}

test "a bad drawing is refused" {
  expect parse(each("", " \n", "| |")) fails :no_rows
  expect parse("@*" + ".".repeat(15)) fails :too_large
  expect parse("@\n*\n" + ".\n".repeat(15)) fails :too_large
  expect parse("@*.\n..") fails :ragged
  expect parse("@*\n.é") fails :unknown_symbol
  expect parse("@*ABCDEFGH") fails :unknown_symbol
  expect parse(each("@.", "@**")) fails :not_one_goal
  expect parse(each("A*", "@@*")) fails :not_one_marked
  expect parse(each("@*B", "@*AA", "@*AAC", "@*AC")) fails :wrong_letters
}

test "a damaged drawing is read or refused, without a panic" (recipe: Recipe, at: u16, byte: u8) {
  var bytes = draw(recipe.rink()).into_bytes()
  index = Int(at) % bytes.size
  bytes[index] = byte
  _ = parse(bytes) catch _ { return }
}

fn expect_whole_or_refused(text: Str, rink: Rink) {
  read_back = parse(text) catch _ { return }
  expect read_back == rink
}

test "a drawing that's cut anywhere, at either end, is never taken for another rink" (
  recipe: Recipe,
) {
  rink = recipe.rink()
  text = draw(rink)
  for at in 0..text.size {
    expect_whole_or_refused(text[..at], rink)
    expect_whole_or_refused(text[at..], rink)
  }
}

// Lines of the symbols that a drawing is made of, though with no boards.
fn lookalike_lines(edit rng: random.Rng) -> Text {
  symbols = "||| .^*@A1w"
  var text = ""
  for _ in 0..rng.below(4) {
    for _ in 0..rng.below(12) { text.add("{Char(symbols[rng.below(symbols.size)])}") }
    text.add("\n")
  }

  text
}

test "whatever is written above and below the boards, the rink is the same" (recipe: Recipe) {
  rink = recipe.rink()
  var rng = random.new(recipe.seed)
  expect parse(lookalike_lines(edit rng) + draw(rink) + lookalike_lines(edit rng)) == rink
}

test "a drawing that has lost any of its bars is never taken for another rink" (recipe: Recipe) {
  rink = recipe.rink()
  for index in 0..rink.height {
    var lines = draw(rink).lines().map(line => "{line}")
    (label, row) = lines[index + 2].cut('|')
    squares = row?.cut('|').0 else panic("a row has bars")
    for damaged in ["{label}|{squares}", "{label}{squares}|", "{label}{squares}", "{squares}"] {
      lines[index + 2] = damaged
      expect_whole_or_refused(lines.join("\n"), rink)
    }
  }
}

test "two drawings are refused, and neither is picked" (first: Recipe, second: Recipe) {
  expect parse(draw(first.rink()) + draw(second.rink())) fails :several_rinks
}

test "a grid or a drawing reads the same with any line endings" (recipe: Recipe) {
  rink = recipe.rink()
  grid = drawn_rows(draw(rink)).join("\n")
  for text in [grid, draw(rink)] {
    for ending in ["\n", "\r\n", "\r", "\r\r\n"] {
      expect parse(text.replace("\n", ending)) == rink
      expect parse("\u{feff}" + text.replace("\n", ending)) == rink
    }
  }
}

test "a drawing that has lost any row but its last is refused for its numbers" (recipe: Recipe) {
  rink = recipe.rink()
  text = draw(rink)
  for lost in 0..rink.height - 1 {
    var lines = text.lines()
    _ = lines.remove(lost + 2)
    expect parse(lines.join("\n")) fails :misnumbered
    expect parse(lines.filter(line => line.has('|')).join("\n")) fails :misnumbered
  }
}

type Reading = accepted(Rink) | refused(Problem)

fn reading(text: Str) -> Reading {
  rink = parse(text) catch problem { return :refused(problem) }
  :accepted(rink)
}

type Mishap = lose | repeat | swap_with(u8) | unnumber | renumber(u8) | scribble
type Row { number: Int?, squares: Text }

fn rows_after(rink: Rink, mishaps: [(u8, Mishap)]) -> List<Row> {
  var rows = List<Row>()
  for index, squares in drawn_rows(draw(rink)) { rows.push(Row { number: index + 1, squares }) }

  for (where_to, mishap) in mishaps {
    if rows.is_empty() { break }
    at = Int(where_to) % rows.size
    match mishap {
      :lose => _ = rows.remove(at)
      :repeat => rows.insert(at, rows[at])
      :swap_with(other) => rows.swap(at, Int(other) % rows.size)
      :unnumber => rows[at].number = none
      :renumber(number) => rows[at].number = Int(number)
      :scribble => rows[at].squares.add("?")
    }
  }

  rows
}

// Each row has its own margin. Only the digits that come last in one are a number.
fn with_margins(rows: [Row], edit rng: random.Rng) -> Text {
  var text = ""
  for row in rows {
    text.add(["", " ", ">  ", "> > ", "9: ", "row", "7 x "][rng.below(7)])
    if row.number is some(number) { text.add(number.zero_pad(1 + rng.below(3))) }
    text.add("{" ".repeat(rng.below(3))}|{row.squares}|{["", " 5", "\n"][rng.below(3)]}\n")
  }

  text
}

test "whatever befalls the rows, they read as a bare grid does, unless a number is out of place" (
  recipe: Recipe,
  mishaps: List<(u8, Mishap)>,
) {
  var rng = random.new(recipe.seed)
  for count in 0..=min(mishaps.size, 6) {
    rows = rows_after(recipe.rink(), mishaps[..count])
    var expected = reading(rows.map(row => row.squares).join("\n"))
    for index, row in rows {
      if row.number is some(number) and number != index + 1 { expected = :refused(:misnumbered) }
    }

    text = with_margins(rows, edit rng)
    expect reading(text) == expected
    expect reading("Week 12 | Town rink\n+--+\n{text}+--+\n") == expected
  }
}

test "a drawing reads back with each kind of space, and a line of them is blank" (recipe: Recipe) {
  rink = recipe.rink()
  for space in spaces.chars {
    expect parse(draw(rink).replace("\n", "\n  \n").replace(" ", "{space}")) == rink
  }
}

test "any text, good or bad, reads the same whatever kinds of space it has" (
  recipe: Recipe,
  mishaps: List<(u8, Mishap)>,
) {
  var rng = random.new(recipe.seed)
  rows = rows_after(recipe.rink(), mishaps.first_items(2))
  barred = with_margins(rows, edit rng)
  for text in [rows.map(row => row.squares).join("\n"), barred, "+--+\n{barred}+--+"] {
    var spaced = copy text
    for _ in 0..rng.below(9) { spaced.insert(rng.below(spaced.size + 1), " ") }
    expect reading(with_any_spaces(spaced, edit rng)) == reading(spaced)
  }
}

test "other blank or unseen characters aren't spaces" {
  other = each("\u{b}", "\u{85}", "\u{ad}", "\u{180e}", "\u{200b}", "\u{2028}", "\u{2029}")
  expect parse("@{other}*") fails :unknown_symbol
}

// The tests from here on go through the whole command.

test "solve refuses a sheet that's cut short, and doesn't take it for a smaller rink"
    with scenarios {
  with_tool(() => {
    cut_short = corner_sheet.cut_text(" 3 |").0
    write_file("week.txt", cut_short)
    expect each(run_command("solve", input: cut_short), run_command("solve week.txt"))
      == CommandResult {
        exit_code: 2,
        stderr: "bank: the rink's top or bottom boards are missing, so it may be cut short\n",
      }
  })
}

test "solve refuses a sheet that has lost a row, and doesn't take it for a smaller rink"
    with scenarios {
  with_tool(() => {
    sheet = run_command("set --seed 1 --rinks 1754 --count 1").stdout
    expect sheet.starts_with("BANK IT OFF A TEAMMATE (seed 1, rink 1754)")
    expect run_command("solve", input: sheet.replace(" 3 | . ^ ^ . . . . . . . |\n", ""))
      == misnumbered
  })
}

test "solve blames the numbers when the lost row had the goal, or the rows are out of order"
    with scenarios {
  with_tool(() => {
    headless = "     a b c d\n   +---------+\n 2 | . . . . |\n 3 | . . . A |\n   +---------+\n"
    expect run_command("solve", input: headless) == misnumbered
    expect run_command("solve", input: " 1 | @ . * . |\n 3 | . . . A |\n 2 | . . . . |\n")
      == misnumbered
  })
}

test "solve reads a quoted drawing in which only some rows have numbers" with scenarios {
  with_tool(() => {
    quoted = """
      >    +---------+
      >  1 | @ . * . |
      >    | . . . . |
      >  3 | . . . A |
      >    | . ^ . . |
      >    +---------+

      """
    taller = corner_sheet.replace(" 3 | . . . A |\n", " 3 | . . . A |\n 4 | . ^ . . |\n")
    expect run_command("solve", input: quoted) == CommandResult {
      stdout: taller.replace(
        "@ can score by moving alone, though maybe not in par.",
        "You need your teammates: @ can't score by moving alone.",
      ),
    }
  })
}
