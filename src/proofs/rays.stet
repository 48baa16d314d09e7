part of rays

// The obstacles nearest to this place are just outside `first..=last`.
spec fn is_stretch(place: Int, obstacles: u32, first: Int, last: Int) -> Bool {
  0 <= first <= place <= last < max_side
    and (every other in first..=last { other == place or not has_bit(obstacles, other) })
    and (first == 0 or has_bit(obstacles, first - 1))
    and has_bit(obstacles, last + 1)
}

spec fn at(row: Int, column: Int) -> Cell {
  require 0 <= row < max_side, 0 <= column < max_side
  claim row_of(result) == row and column_of(result) == column

  u8(row * max_side + column)
}

// Whether the puck at `from` can go just as far as these places, along its row.
spec fn spans_row(rink: Rink, board: Board, from: Cell, first: Int, last: Int) -> Bool {
  0 <= first <= column_of(from) <= last < max_side
    and (every cell: Cell {
      if row_of(cell) == row_of(from) and first <= column_of(cell) <= last and cell != from {
        board.is_free(rink, cell)
      }
    })
    and (first == 0 or not board.is_free(rink, at(row_of(from), first - 1)))
    and (last == max_side - 1 or not board.is_free(rink, at(row_of(from), last + 1)))
}

spec fn spans_column(rink: Rink, board: Board, from: Cell, first: Int, last: Int) -> Bool {
  0 <= first <= row_of(from) <= last < max_side
    and (every cell: Cell {
      if column_of(cell) == column_of(from) and first <= row_of(cell) <= last and cell != from {
        board.is_free(rink, cell)
      }
    })
    and (first == 0 or not board.is_free(rink, at(first - 1, column_of(from))))
    and (last == max_side - 1 or not board.is_free(rink, at(last + 1, column_of(from))))
}

proof fn lands_along_row(rink: Rink, board: Board, from: Cell, first: Int, last: Int) {
  require spans_row(rink, board, from, first, last)
  claim board.landing(rink, from, :left) == at(row_of(from), first)
  claim board.landing(rink, from, :right) == at(row_of(from), last)

  only_landing(rink, board, from, :left, at(row_of(from), first))
  only_landing(rink, board, from, :right, at(row_of(from), last))
}

proof fn lands_along_column(rink: Rink, board: Board, from: Cell, first: Int, last: Int) {
  require spans_column(rink, board, from, first, last)
  claim board.landing(rink, from, :up) == at(first, column_of(from))
  claim board.landing(rink, from, :down) == at(last, column_of(from))

  only_landing(rink, board, from, :up, at(first, column_of(from)))
  only_landing(rink, board, from, :down, at(last, column_of(from)))
}

// Whether the obstacles are the boards, the cones and every puck but the one at `from`.
spec fn Obstacles.surround(self, rink: Rink, board: Board, from: Cell) -> Bool {
  every cell: Cell {
    is_taken = rink.cones.has(square_of(cell)) or board.has(cell)
    if cell != from {
      has_bit(@rows[row_of(cell)], column_of(cell)) == (is_taken or column_of(cell) == rink.width)
        and has_bit(@columns[column_of(cell)], row_of(cell))
          == (is_taken or row_of(cell) == rink.height)
    }
  }
}

proof fn spans_stretch_of_row(
  obstacles: Obstacles,
  rink: Rink,
  board: Board,
  from: Cell,
  first: Int,
  last: Int,
) {
  require obstacles.surround(rink, board, from), is_ice(rink, from)
  require is_stretch(column_of(from), obstacles.rows[row_of(from)], first, last)
  claim spans_row(rink, board, from, first, last)

  if rink.width < max_side {
    prove has_bit(obstacles.rows[row_of(at(row_of(from), rink.width))], rink.width)
  }

  prove last < rink.width
}

proof fn spans_stretch_of_column(
  obstacles: Obstacles,
  rink: Rink,
  board: Board,
  from: Cell,
  first: Int,
  last: Int,
) {
  require obstacles.surround(rink, board, from), is_ice(rink, from)
  require is_stretch(row_of(from), obstacles.columns[column_of(from)], first, last)
  claim spans_column(rink, board, from, first, last)

  if rink.height < max_side {
    prove has_bit(obstacles.columns[column_of(at(rink.height, column_of(from)))], rink.height)
  }

  prove last < rink.height
}

pub spec fn Obstacles.stop_at(self, from: Cell, landings: [Cell; 4]) -> Bool {
  is_stretch(row_of(from), @columns[column_of(from)], row_of(landings[0]), row_of(landings[1]))
    and is_stretch(
      column_of(from),
      @rows[row_of(from)],
      column_of(landings[2]),
      column_of(landings[3]),
    )
    and column_of(landings[0]) == column_of(from)
    and column_of(landings[1]) == column_of(from)
    and row_of(landings[2]) == row_of(from)
    and row_of(landings[3]) == row_of(from)
}

// The masks slide the marked puck just as the rules do.
pub proof fn slides_by_the_rules(
  obstacles: Obstacles,
  rink: Rink,
  pucks: [Square],
  landings: [Cell; 4],
  direction: Direction,
) {
  require pucks.size >= 1, obstacles.are_just(rink, pucks[1..]), is_ice(rink, cell_of(pucks[0]))
  require obstacles.stop_at(cell_of(pucks[0]), landings)
  claim landings[Int(direction)] == cell_of(rink.slide(pucks, pucks[0], direction))

  (board, from) = (board_of(cells_of(pucks)), cell_of(pucks[0]))
  prove every cell: Cell { board.has(cell) == pucks.has(square_of(cell)) } by {
    has_just_the_pucks(pucks, cell)
  }

  prove obstacles.surround(rink, board, from)
  spans_stretch_of_column(obstacles, rink, board, from, row_of(landings[0]), row_of(landings[1]))
  lands_along_column(rink, board, from, row_of(landings[0]), row_of(landings[1]))
  spans_stretch_of_row(obstacles, rink, board, from, column_of(landings[2]), column_of(landings[3]))
  lands_along_row(rink, board, from, column_of(landings[2]), column_of(landings[3]))
  prove landings[Int(direction)] == board.landing(rink, from, direction) by { cases direction }
  lands_by_the_rules(rink, pucks, pucks[0], direction)
}
