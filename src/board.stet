// The game as the search sees it, for proofs only: cells in place of squares, and teammates with no
// letters. The lemmas in proofs/board.stet tie it to the rules in rink.stet.
part proofs/board

import ./position { Cell, cell_count, cell_of, column_of, row_of, square_of }
import ./rink { Direction, Game, Rink, Slide, Square, marked, max_side, played }

pub spec data Board { marked: Cell, teammates: List<Bool> } where teammates.size == cell_count

pub spec fn Board.has_teammate(self, cell: Cell) -> Bool { @teammates[cell] }

pub spec fn Board.has(self, cell: Cell) -> Bool { cell == @marked or @has_teammate(cell) }

// The marked puck's cell comes first.
pub spec fn board_of(cells: [Cell]) -> Board {
  opaque

  require cells.size >= 1
  claim result.marked == cells[marked]
  claim every cell: Cell {
    result.has_teammate(cell) == any slot in 1..cells.size { cells[slot] == cell }
  }

  claim every slot in 1..cells.size { result.has_teammate(cells[slot]) }

  Board {
    marked: cells[marked],
    teammates: range_list(0, cell_count)
      .map(cell => any slot in 1..cells.size { cells[slot] == cell }),
  }
}

pub spec fn alone(cell: Cell) -> Board {
  opaque

  claim result.marked == cell and every other: Cell { not result.has_teammate(other) }

  board_of([cell])
}

pub spec fn Board.moved(self, from: Cell, to: Cell) -> Board {
  opaque

  claim result.marked == if from == @marked { to } else { @marked }
  claim every cell: Cell {
    result.has_teammate(cell)
      == if from == @marked {
        @has_teammate(cell)
      } else {
        cell == to or (cell != from and @has_teammate(cell))
      }
  }

  if from == @marked { return Board { marked: to, teammates: @teammates } }
  Board { marked: @marked, teammates: @teammates.with_item_at(from, false).with_item_at(to, true) }
}

pub spec fn is_ice(rink: Rink, cell: Cell) -> Bool {
  row_of(cell) < rink.height
    and column_of(cell) < rink.width
    and not rink.cones.has(square_of(cell))
}

// Each puck is on the ice, in a cell of its own.
pub spec fn Board.is_legal(self, rink: Rink) -> Bool {
  not @has_teammate(@marked) and every cell: Cell {
    if @has(cell) { is_ice(rink, cell) }
  }
}

pub spec fn Board.is_free(self, rink: Rink, cell: Cell) -> Bool {
  is_ice(rink, cell) and not @has(cell)
}

pub spec fn is_ahead(from: Cell, direction: Direction, cell: Cell) -> Bool {
  match direction {
    :up => column_of(cell) == column_of(from) and row_of(cell) < row_of(from)
    :down => column_of(cell) == column_of(from) and row_of(cell) > row_of(from)
    :left => row_of(cell) == row_of(from) and column_of(cell) < column_of(from)
    :right => row_of(cell) == row_of(from) and column_of(cell) > column_of(from)
  }
}

// This is `from` itself at the edge of the largest rink.
pub spec fn next_cell(from: Cell, direction: Direction) -> Cell {
  match direction {
    :up => if row_of(from) > 0 { u8(from - max_side) } else { from }
    :down => if row_of(from) < max_side - 1 { u8(from + max_side) } else { from }
    :left => if column_of(from) > 0 { u8(from - 1) } else { from }
    :right => if column_of(from) < max_side - 1 { u8(from + 1) } else { from }
  }
}

pub spec fn is_crossed(from: Cell, direction: Direction, to: Cell, cell: Cell) -> Bool {
  is_ahead(from, direction, cell) and not is_ahead(to, direction, cell)
}

pub spec fn Board.lands_at(self, rink: Rink, from: Cell, direction: Direction, to: Cell) -> Bool {
  (to == from or is_ahead(from, direction, to))
    and (every cell: Cell {
      if is_crossed(from, direction, to, cell) { @is_free(rink, cell) }
    })
    and (next_cell(to, direction) == to or not @is_free(rink, next_cell(to, direction)))
}

// Where a puck stops.
pub spec fn Board.landing(self, rink: Rink, from: Cell, direction: Direction) -> Cell {
  opaque

  decreases max_side - row_of(from) * direction.row_step - column_of(from) * direction.column_step
  claim @lands_at(rink, from, direction, result) by { cases direction }

  next = next_cell(from, direction)
  if next == from or not @is_free(rink, next) { from } else { @landing(rink, next, direction) }
}

pub spec fn Board.slid(self, rink: Rink, from: Cell, direction: Direction) -> Board {
  @moved(from, @landing(rink, from, direction))
}

pub spec fn cells_of(squares: [Square]) -> [Cell] {
  opaque

  claim result.size == squares.size
  claim every i in 0..squares.size { result[i] == cell_of(squares[i]) }

  squares.map(square => cell_of(square))
}

pub spec fn are_apart(cells: [Cell]) -> Bool {
  every i in 0..cells.size {
    every j in 0..i { cells[i] != cells[j] }
  }
}

// Whether these are the cells of a position on this rink.
pub spec fn are_placed(rink: Rink, cells: [Cell]) -> Bool {
  cells.size >= 1 and are_apart(cells) and every cell in cells { is_ice(rink, cell) }
}

// Whether the second list is the same position as the first, in whatever order.
pub spec fn are_alike(before: [Cell], after: [Cell]) -> Bool {
  before.size == after.size
    and if before.size >= 1 and are_apart(before) {
      are_apart(after) and board_of(after) == board_of(before)
    }
}

pub spec fn board_after(rink: Rink, slides: [Slide]) -> Board {
  board_of(cells_of(played(rink, slides)))
}

pub spec fn is_between(from: Cell, to: Cell, cell: Cell) -> Bool {
  min(row_of(from), row_of(to)) <= row_of(cell) <= max(row_of(from), row_of(to))
    and min(column_of(from), column_of(to))
      <= column_of(cell)
      <= max(column_of(from), column_of(to))
}

// Whether a straight run of ice joins two cells, so that a relaxed slide can go either way.
pub spec fn are_in_sight(rink: Rink, from: Cell, to: Cell) -> Bool {
  (row_of(from) == row_of(to) or column_of(from) == column_of(to)) and every cell: Cell {
    if is_between(from, to, cell) { is_ice(rink, cell) }
  }
}
