// A rink as text, for printing and for reading back:
//
//        a b c d
//      +---------+
//    1 | @ . . ^ |
//    2 | . * A . |
//      +---------+
import unicode
import ./pasted { Pasted }
import ./rink { Puck, Rink, Slide, Square, max_pucks, max_side }

const ice: u8 = '.'
const cone: u8 = '^'
const goal: u8 = '*'
const puck_symbols = "@ABCDEFG"

pub const legend = "@ marked puck   A, B, ... teammates   * goal   ^ cone"

pub table Problem | message: LogLine {
  no_rows         | "there's no rink here"
  cut_short       | "the rink's top or bottom boards are missing, so it may be cut short"
  several_rinks   | "there's more than one rink here; give one at a time"
  misnumbered     | "the rows aren't numbered 1, 2, 3 and so on, so one may be lost; renumber them, or take the numbers off"
  too_large       | "a rink can have at most 16 rows and 16 columns"
  ragged          | "the rows aren't all the same length"
  unknown_symbol  | "draw a rink with . for ice, ^ for cones, * for the goal, and @ and A to G for pucks"
  not_one_goal    | "a rink needs exactly one goal, *"
  not_one_marked  | "a rink needs exactly one marked puck, @"
  wrong_letters   | "letter the teammates from A, with no gaps or repeats"
}

pub fn puck_name(puck: Puck) -> Str { puck_symbols[puck..puck + 1] }

pub fn slide_name(slide: Slide) -> Text { "{puck_name(slide.puck)} {slide.direction.name}" }

pub fn square_name(square: Square) -> Text { "{column_name(square.column)}{square.row + 1}" }

fn column_name(column: Int) -> Char { Char(u8('a' + column)) }

pub fn draw(rink: Rink) -> Text {
  boards = "   +{"-".repeat(2 * rink.width + 1)}+\n"
  var text = "    "
  for column in 0..rink.width { text.add(" {column_name(column)}") }
  text.add("\n{boards}")
  for row in 0..rink.height {
    text.add("{"{row + 1}".pad_start(2)} |")
    for column in 0..rink.width { text.add(" {Char(symbol_at(rink, Square { row, column }))}") }
    text.add(" |\n")
  }

  text + boards
}

fn symbol_at(rink: Rink, square: Square) -> u8 {
  if rink.pucks.find(square) is some(puck) { return puck_symbols[puck] }
  if rink.cones.has(square) { return cone }
  if square == rink.goal { goal } else { ice }
}

pub fn parse(saved: [u8]) -> Rink {
  rows = rows_of(Pasted(saved))
  width = rows.first()?.size else fail Problem.no_rows
  if rows.any(row => row.any(symbol => not is_known(symbol))) { fail Problem.unknown_symbol }
  if rows.any(row => row.size != width) { fail Problem.ragged }
  if width == 0 { fail Problem.no_rows }
  if width > max_side or rows.size > max_side { fail Problem.too_large }

  [goal_square] = squares_with(rows, goal) else fail Problem.not_one_goal
  var pucks = squares_with(rows, puck_symbols[0])
  if pucks.size != 1 { fail Problem.not_one_marked }
  for puck in 1..max_pucks {
    for square in squares_with(rows, puck_symbols[puck]) {
      if pucks.size != puck { fail Problem.wrong_letters }
      pucks.push(square)
    }
  }

  Rink { width, height: rows.size, cones: squares_with(rows, cone), goal: goal_square, pucks }
}

// Returns each row's symbols.
fn rows_of(text: Pasted) -> List<List<u8>> {
  var rows = List<List<u8>>()
  for index, line in row_lines(text) {
    if not may_be_at(line, index + 1) { fail Problem.misnumbered }
    rows.push((between_bars(line) else line).bytes.filter(byte => not byte.is_space()))
  }

  rows
}

// If the text has top and bottom boards, each line between them is a row and no other is, so a
// puzzle can be pasted along with the words around it.
fn row_lines(text: Pasted) -> List<Str> {
  lines = text.lines().filter(line => not line.is_blank())
  match lines.split_where(line => is_end_boards(line)) {
    [_] => if lines.any(line => line.has('|')) {
      lines.filter(line => line.has('|'))
    } else {
      lines
    }
    [_, _] => fail Problem.cut_short
    [_, inside, _] => copy inside
    else => fail Problem.several_rinks
  }
}

// A row's number is the digits just before its first bar. A row with none may be at any place.
fn may_be_at(line: Str, place: Int) -> Bool {
  (margin, some(_)) = line.cut('|') else return true
  (_, digits) = unicode.split_suffix_where(margin.trim_end(), char => char.is_digit())
  digits.is_empty() or digits.to_int() == place
}

// Whether this line has the top or the bottom boards.
fn is_end_boards(line: Str) -> Bool { line.contains("+-") and line.contains("-+") }

fn between_bars(line: Str) -> Str? {
  rest = try line.cut('|').1
  rest.cut_last('|').0
}

fn is_known(symbol: u8) -> Bool {
  [ice, cone, goal].has(symbol) or puck_symbols.bytes.has(symbol)
}

fn squares_with(rows: [List<u8>], wanted: u8) -> List<Square> {
  var squares = List<Square>()
  for row, symbols in rows {
    for column, symbol in symbols {
      if symbol == wanted { squares.push(Square { row, column }) }
    }
  }

  squares
}
