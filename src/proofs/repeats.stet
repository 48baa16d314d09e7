// Why a slide that's taken for a repeat leads nowhere new.
part of repeats

// Whether a cell is on the line that the last slide went along.
spec fn is_on_line_of(last: LastSlide, cell: Cell) -> Bool {
  from = start_of(last)
  if row_of(from) == row_of(end_of(last)) {
    row_of(cell) == row_of(from)
  } else {
    column_of(cell) == column_of(from)
  }
}

// Whether `other` is on the line that a slide from `cell` goes along.
spec fn is_in_line(cell: Cell, way: Int, other: Cell) -> Bool {
  if way < 2 { column_of(cell) == column_of(other) } else { row_of(cell) == row_of(other) }
}

// `way` is a place in `Direction.all`.
pub spec fn is_repeat(
  last: LastSlide,
  marked: Cell,
  is_marked: Bool,
  cell: Cell,
  way: Int,
  landing: Cell,
) -> Bool {
  opaque

  claim if last == unknown { not result }

  (from, to) = (start_of(last), end_of(last))
  if is_on_line_of(last, landing) { return cell == to and from != to }
  (if is_marked { 0 } else { cell }) < from
    and to != marked
    and not is_on_line_of(last, cell)
    and not is_in_line(cell, way, from)
    and not is_in_line(cell, way, to)
}

proof fn compares_lines(a: Cell, b: Cell) {
  claim (a ^ b < 16) == (row_of(a) == row_of(b)) by bits
  claim ((a ^ b) & row_part == 0) == (row_of(a) == row_of(b)) by bits
  claim ((a ^ b) & column_part == 0) == (column_of(a) == column_of(b)) by bits
}

// The order in which two slides that don't touch are played.
pub spec fn turn_of(board: Board, from: Cell) -> Int {
  claim 0 <= result <= cell_count

  if from == board.marked { 0 } else { from + 1 }
}

// Whether this slide, from `earlier`, is the one that `last` records.
pub spec fn is_last_slide(
  rink: Rink,
  earlier: Board,
  direction: Direction,
  last: LastSlide,
) -> Bool {
  earlier.is_legal(rink)
    and earlier.has(start_of(last))
    and start_of(last) != end_of(last)
    and earlier.landing(rink, start_of(last), direction) == end_of(last)
}

proof fn goes_back(
  rink: Rink,
  earlier: Board,
  first: Direction,
  last: LastSlide,
  direction: Direction,
) {
  require is_last_slide(rink, earlier, first, last)

  spec (from, to) = (start_of(last), end_of(last))
  spec board = earlier.moved(from, to)
  spec landing = board.landing(rink, to, direction)

  require landing != to, is_on_line_of(last, landing)

  claim board.slid(rink, to, direction) == earlier.slid(rink, from, direction)

  lands_on_free(rink, earlier, from, first)

  // It can't go on, so it turns back, and the way is clear at least to where it came from.
  prove direction == first.opposite() and not is_ahead(landing, direction, from)

  only_landing(rink, earlier, from, direction, landing)
}

// A puck that's moved from and to cells off another's line doesn't change where that one stops.
proof fn ignores_other_lines(rink: Rink, a: Board, b: Board, from: Cell, direction: Direction) {
  require every cell: Cell {
    if is_in_line(from, Int(direction), cell) { a.has(cell) == b.has(cell) }
  }

  claim a.landing(rink, from, direction) == b.landing(rink, from, direction)

  only_landing(rink, b, from, direction, a.landing(rink, from, direction))
}

// Either one slide from the earlier position does as much, or the two can be played in the other
// order, which ends with a later turn.
pub proof fn repeats_a_position(
  rink: Rink,
  earlier: Board,
  first: Direction,
  last: LastSlide,
  cell: Cell,
  direction: Direction,
) {
  require is_last_slide(rink, earlier, first, last)

  spec (from, to) = (start_of(last), end_of(last))
  spec board = earlier.moved(from, to)
  spec landing = board.landing(rink, cell, direction)

  require board.has(cell), landing != cell
  require is_repeat(last, board.marked, cell == board.marked, cell, Int(direction), landing)

  spec between = earlier.slid(rink, cell, direction)
  claim if cell == to {
    board.slid(rink, cell, direction) == earlier.slid(rink, from, direction)
  } else {
    earlier.has(cell)
      and between.has(from)
      and board.slid(rink, cell, direction) == between.slid(rink, from, first)
      and turn_of(between, from) > turn_of(board, cell)
  }

  if cell == to {
    goes_back(rink, earlier, first, last, direction)
  } else {
    ignores_other_lines(rink, board, earlier, cell, direction)
    ignores_other_lines(rink, between, earlier, from, first)
  }
}
