// Why the tables and the masks stop a puck where the rules do.
part of rays

// The obstacles nearest to this place are just outside `first..=last`.
spec fn is_stretch(place: Int, obstacles: u32, first: Int, last: Int) -> Bool {
  0 <= first <= place <= last < max_side
    and (every other in first..=last { other == place or not has_bit(obstacles, other) })
    and (first == 0 or has_bit(obstacles, first - 1))
    and has_bit(obstacles, last + 1)
}

spec fn at(row: Int, column: Int) -> Cell {
  require 0 <= row < max_side, 0 <= column < max_side
  claim row_of(result) == row and column_of(result) == column

  u8(row * max_side + column)
}

// Whether the puck at `from` can go just as far as these places, along its row.
spec fn spans_row(rink: Rink, board: Board, from: Cell, first: Int, last: Int) -> Bool {
  0 <= first <= column_of(from) <= last < max_side
    and (every cell: Cell {
      if row_of(cell) == row_of(from) and first <= column_of(cell) <= last and cell != from {
        board.is_free(rink, cell)
      }
    })
    and (first == 0 or not board.is_free(rink, at(row_of(from), first - 1)))
    and (last == max_side - 1 or not board.is_free(rink, at(row_of(from), last + 1)))
}

spec fn spans_column(rink: Rink, board: Board, from: Cell, first: Int, last: Int) -> Bool {
  0 <= first <= row_of(from) <= last < max_side
    and (every cell: Cell {
      if column_of(cell) == column_of(from) and first <= row_of(cell) <= last and cell != from {
        board.is_free(rink, cell)
      }
    })
    and (first == 0 or not board.is_free(rink, at(first - 1, column_of(from))))
    and (last == max_side - 1 or not board.is_free(rink, at(last + 1, column_of(from))))
}

proof fn lands_along_row(rink: Rink, board: Board, from: Cell, first: Int, last: Int) {
  require spans_row(rink, board, from, first, last)
  claim board.landing(rink, from, :left) == at(row_of(from), first)
  claim board.landing(rink, from, :right) == at(row_of(from), last)
}

proof fn lands_along_column(rink: Rink, board: Board, from: Cell, first: Int, last: Int) {
  require spans_column(rink, board, from, first, last)
  claim board.landing(rink, from, :up) == at(first, column_of(from))
  claim board.landing(rink, from, :down) == at(last, column_of(from))
}

// Whether the obstacles are the boards, the cones and every puck but the one at `from`.
spec fn Obstacles.surround(self, rink: Rink, board: Board, from: Cell) -> Bool {
  every cell: Cell {
    is_taken = rink.cones.has(square_of(cell)) or board.has(cell)
    if cell != from {
      has_bit(@rows[row_of(cell)], column_of(cell)) == (is_taken or column_of(cell) == rink.width)
        and has_bit(@columns[column_of(cell)], row_of(cell))
          == (is_taken or row_of(cell) == rink.height)
    }
  }
}

proof fn spans_stretch_of_row(
  obstacles: Obstacles,
  rink: Rink,
  board: Board,
  from: Cell,
  first: Int,
  last: Int,
) {
  require obstacles.surround(rink, board, from), is_ice(rink, from)
  require is_stretch(column_of(from), obstacles.rows[row_of(from)], first, last)
  claim spans_row(rink, board, from, first, last)

  if rink.width < max_side {
    prove has_bit(obstacles.rows[row_of(at(row_of(from), rink.width))], rink.width)
  }
}

proof fn spans_stretch_of_column(
  obstacles: Obstacles,
  rink: Rink,
  board: Board,
  from: Cell,
  first: Int,
  last: Int,
) {
  require obstacles.surround(rink, board, from), is_ice(rink, from)
  require is_stretch(row_of(from), obstacles.columns[column_of(from)], first, last)
  claim spans_column(rink, board, from, first, last)

  if rink.height < max_side {
    prove has_bit(obstacles.columns[column_of(at(rink.height, column_of(from)))], rink.height)
  }
}

proof fn unpacks_a_stretch(cell: Cell, stretch: u8) {
  spec (up, down) = ((stretch <<% 4) | (cell & 15), (stretch & 0xf0) | (cell & 15))
  spec (left, right) = ((cell & 0xf0) | (stretch & 15), (cell & 0xf0) | (stretch >> 4))
  claim row_of(up) == stretch & 15 and column_of(up) == column_of(cell) by bits
  claim row_of(down) == stretch >> 4 and column_of(down) == column_of(cell) by bits
  claim column_of(left) == stretch & 15 and row_of(left) == row_of(cell) by bits
  claim column_of(right) == stretch >> 4 and row_of(right) == row_of(cell) by bits
}

pub spec fn Obstacles.stop_at(self, from: Cell, landings: [Cell; 4]) -> Bool {
  is_stretch(row_of(from), @columns[column_of(from)], row_of(landings[0]), row_of(landings[1]))
    and is_stretch(
      column_of(from),
      @rows[row_of(from)],
      column_of(landings[2]),
      column_of(landings[3]),
    )
    and column_of(landings[0]) == column_of(from)
    and column_of(landings[1]) == column_of(from)
    and row_of(landings[2]) == row_of(from)
    and row_of(landings[3]) == row_of(from)
}

// The masks slide the marked puck just as the rules do.
pub proof fn slides_by_the_rules(
  obstacles: Obstacles,
  rink: Rink,
  pucks: [Square],
  landings: [Cell; 4],
  direction: Direction,
) {
  require pucks.size >= 1, obstacles.are_just(rink, pucks[1..]), is_ice(rink, cell_of(pucks[0]))
  require obstacles.stop_at(cell_of(pucks[0]), landings)
  claim landings[Int(direction)] == cell_of(rink.slide(pucks, pucks[0], direction))

  (board, from) = (board_of(cells_of(pucks)), cell_of(pucks[0]))

  spans_stretch_of_column(obstacles, rink, board, from, row_of(landings[0]), row_of(landings[1]))
  lands_along_column(rink, board, from, row_of(landings[0]), row_of(landings[1]))
  spans_stretch_of_row(obstacles, rink, board, from, column_of(landings[2]), column_of(landings[3]))
  lands_along_row(rink, board, from, column_of(landings[2]), column_of(landings[3]))
  lands_by_the_rules(rink, pucks, pucks[0], direction)
}

// Whether these are the ends of the stretches of ice around a cell.
spec fn are_stretches(rink: Rink, cell: Cell, along_row: u8, along_column: u8) -> Bool {
  opaque

  spans_row(rink, alone(cell), cell, along_row & 15, along_row >> 4)
    and spans_column(rink, alone(cell), cell, along_column & 15, along_column >> 4)
}

spec fn Obstacles.bound(self, cell: Cell, along_row: u8, along_column: u8) -> Bool {
  opaque

  is_stretch(column_of(cell), @rows[row_of(cell)], along_row & 15, along_row >> 4)
    and is_stretch(row_of(cell), @columns[column_of(cell)], along_column & 15, along_column >> 4)
}

// Whether the tables are filled in for the rink's cells before `end`.
spec fn Obstacles.fill(
  self,
  rink: Rink,
  along_row: ByCell,
  along_column: ByCell,
  end: Int,
) -> Bool {
  every cell: Cell {
    if cell < end and column_of(cell) < rink.width {
      @bound(cell, along_row[cell], along_column[cell])
    }
  }
}

proof fn spans_alone(
  obstacles: Obstacles,
  rink: Rink,
  cell: Cell,
  along_row: u8,
  along_column: u8,
) {
  require obstacles.are_just(rink, []),
    is_ice(rink, cell),
    obstacles.bound(cell, along_row, along_column)
  claim are_stretches(rink, cell, along_row, along_column)

  spans_stretch_of_row(obstacles, rink, alone(cell), cell, along_row & 15, along_row >> 4)
  spans_stretch_of_column(obstacles, rink, alone(cell), cell, along_column & 15, along_column >> 4)
}

// Whether `first..=last` is what the other pucks leave of a stretch, for the puck at this place.
spec fn is_clipped(stretch: u8, place: Int, others: u16, first: Int, last: Int) -> Bool {
  opaque

  claim if result { 0 <= first < max_side and 0 <= last < max_side }

  0 <= first < max_side
    and 0 <= last < max_side
    and if stretch & 15 <= place <= stretch >> 4 and not has_bit(others, place) {
      stretch & 15 <= first <= place <= last <= stretch >> 4
        and (every other in 0..max_side {
          if first <= other <= last { not has_bit(others, other) }
        })
        and (first == stretch & 15 or has_bit(others, first - 1))
        and (last == stretch >> 4 or has_bit(others, last + 1))
    }
}

proof fn scans_clip(stretch: u8, place: Int, others: u16, first: u8, last: u8) {
  require 0 <= place < max_side

  spec back_ray = u16(1 << place) -% 1

  require first
    == max(stretch & 15, max_side - u8((others & back_ray).reverse_bits().trailing_zeros()))
  require last == min(stretch >> 4, u8((others & ~back_ray).trailing_zeros()) -% 1)

  claim is_clipped(stretch, place, others, first, last) by bits
}

proof fn joins_row_and_column(cell: Cell, place: u8) {
  require place < max_side
  claim row_of((place <<% 4) | (cell & 15)) == place
    and column_of((place <<% 4) | (cell & 15)) == column_of(cell) by bits
  claim column_of((cell & 0xf0) | place) == place
    and row_of((cell & 0xf0) | place) == row_of(cell) by bits
}

spec fn Rays.clip(
  self,
  from: Cell,
  in_row: u16,
  in_column: u16,
  up: Cell,
  down: Cell,
  left: Cell,
  right: Cell,
) -> Bool {
  is_clipped(@along_column[from], row_of(from), in_column, row_of(up), row_of(down))
    and is_clipped(@along_row[from], column_of(from), in_row, column_of(left), column_of(right))
    and column_of(up) == column_of(from)
    and column_of(down) == column_of(from)
    and row_of(left) == row_of(from)
    and row_of(right) == row_of(from)
}

spec fn Spots.holds(self, lane: Lane) -> Bool {
  @row_bits[lane] == 1 << row_of(@cells[lane])
    and @column_bits[lane] == 1 << column_of(@cells[lane])
}

pub spec fn Spots.are_of(self, cells: Bytes, has_upper: Bool) -> Bool {
  @cells == cells and every lane in 0..lane_count {
    if has_upper or lane < batch_size {
      @holds(lane)
    } else {
      @row_bits[lane] == 0 and @column_bits[lane] == 0
    }
  }
}

pub spec fn cell_rows(pairs: [Spots]) -> [Bytes] {
  opaque

  claim result.size == pairs.size
    and every pair in 0..pairs.size { result[pair] == pairs[pair].cells }

  pairs.map(spots => spots.cells)
}

pub spec fn are_spots(pairs: [Spots], puck_count: Int) -> Bool {
  puck_count >= 1 and pairs.size == (puck_count + 1) / 2 and every pair in 0..pairs.size {
    pairs[pair].are_of(pairs[pair].cells, 2 * pair + 1 < puck_count)
  }
}

spec fn on_line(own_line: u16, line: u16, place: u16) -> u16 {
  if line == own_line { place } else { 0 }
}

spec fn Spots.neighbors_in_row(self, others: Spots, is_own: Bool, lane: Lane) -> u16 {
  (if is_own {
    0
  } else {
    on_line(@row_bits[lane], others.row_bits[lane], others.column_bits[lane])
  }) | on_line(@row_bits[lane], others.row_bits[partner(lane)], others.column_bits[partner(lane)])
}

spec fn Spots.neighbors_in_column(self, others: Spots, is_own: Bool, lane: Lane) -> u16 {
  (if is_own {
    0
  } else {
    on_line(@column_bits[lane], others.column_bits[lane], others.row_bits[lane])
  })
    | on_line(@column_bits[lane], others.column_bits[partner(lane)], others.row_bits[partner(lane)])
}

spec fn has_other(cells: [Cell], own: Int, end: Int, cell: Cell) -> Bool {
  any slot in 0..cells.size { slot < end and slot != own and cells[slot] == cell }
}

// Whether the masks have the other pucks in line with one, from the slots before `end`.
spec fn masks_others(cells: [Cell], own: Int, end: Int, in_row: u16, in_column: u16) -> Bool {
  if 0 <= own < cells.size {
    every cell: Cell {
      (if row_of(cell) == row_of(cells[own]) {
        has_bit(in_row, column_of(cell)) == has_other(cells, own, end, cell)
      })
        and (if column_of(cell) == column_of(cells[own]) {
          has_bit(in_column, row_of(cell)) == has_other(cells, own, end, cell)
        })
    }
  }
}

spec fn lists_others(
  pairs: [Spots],
  puck_count: Int,
  pair: Int,
  lane: Lane,
  end: Int,
  in_row: u16,
  in_column: u16,
) -> Bool {
  opaque

  require 0 <= puck_count <= 2 * pairs.size
  claim if end == 0 and in_row == 0 and in_column == 0 { result }

  masks_others(
    cells_at(cell_rows(pairs), puck_count, lane % batch_size),
    slot_of(pair, lane),
    end,
    in_row,
    in_column,
  )
}

// Whether the two masks are those of this slot's puck, or empty if there's none.
spec fn are_bits_of(cells: [Cell], slot: Int, row_bit: u16, column_bit: u16) -> Bool {
  if 0 <= slot < cells.size {
    row_bit == 1 << row_of(cells[slot]) and column_bit == 1 << column_of(cells[slot])
  } else {
    row_bit == 0 and column_bit == 0
  }
}

// Adds one slot to both masks.
proof fn masks_one_more(
  cells: [Cell],
  own: Int,
  slot: Int,
  own_row: u16,
  own_column: u16,
  row_bit: u16,
  column_bit: u16,
  in_row: u16,
  in_column: u16,
) {
  require 0 <= own < cells.size, 0 <= slot, masks_others(cells, own, slot, in_row, in_column)
  require are_bits_of(cells, own, own_row, own_column),
    are_bits_of(cells, slot, row_bit, column_bit)

  spec row_after = in_row | (if slot == own { 0 } else { on_line(own_row, row_bit, column_bit) })
  spec column_after =
    in_column | (if slot == own { 0 } else { on_line(own_column, column_bit, row_bit) })
  claim masks_others(cells, own, slot + 1, row_after, column_after)
}

proof fn or_in_either_order(mask: u16, a: u16, b: u16) {
  claim mask | (a | b) == (mask | a) | b and mask | (b | a) == (mask | a) | b by bits
}

proof fn lists_one_more_pair(
  pairs: [Spots],
  puck_count: Int,
  pair: Int,
  lane: Lane,
  index: Int,
  in_row: u16,
  in_column: u16,
  row_after: u16,
  column_after: u16,
) {
  require are_spots(pairs, puck_count), 0 <= pair < pairs.size, 0 <= index < pairs.size
  require lists_others(pairs, puck_count, pair, lane, 2 * index, in_row, in_column)
  require row_after == in_row | pairs[pair].neighbors_in_row(pairs[index], index == pair, lane)
  require column_after
    == in_column | pairs[pair].neighbors_in_column(pairs[index], index == pair, lane)
  claim lists_others(pairs, puck_count, pair, lane, 2 * index + 2, row_after, column_after)

  (lower, upper) = (lane % batch_size, lane % batch_size + batch_size)
  (cells, own) = (cells_at(cell_rows(pairs), puck_count, lower), slot_of(pair, lane))
  if own < puck_count {
    (own_row, own_column) = (pairs[pair].row_bits[lane], pairs[pair].column_bits[lane])
    (rows, columns) = (pairs[index].row_bits, pairs[index].column_bits)
    masks_one_more(
      cells,
      own,
      2 * index,
      own_row,
      own_column,
      rows[lower],
      columns[lower],
      in_row,
      in_column,
    )
    row_between =
      in_row | (if 2 * index == own { 0 } else { on_line(own_row, rows[lower], columns[lower]) })
    column_between = in_column
      | (if 2 * index == own { 0 } else { on_line(own_column, columns[lower], rows[lower]) })
    masks_one_more(
      cells,
      own,
      2 * index + 1,
      own_row,
      own_column,
      rows[upper],
      columns[upper],
      row_between,
      column_between,
    )
    or_in_either_order(
      in_row,
      if 2 * index == own { 0 } else { on_line(own_row, rows[lower], columns[lower]) },
      if 2 * index + 1 == own { 0 } else { on_line(own_row, rows[upper], columns[upper]) },
    )
    or_in_either_order(
      in_column,
      if 2 * index == own { 0 } else { on_line(own_column, columns[lower], rows[lower]) },
      if 2 * index + 1 == own { 0 } else { on_line(own_column, columns[upper], rows[upper]) },
    )
  }
}

proof fn lands_where_clipped(
  rays: Rays,
  cells: [Cell],
  own: Int,
  end: Int,
  in_row: u16,
  in_column: u16,
  up: Cell,
  down: Cell,
  left: Cell,
  right: Cell,
) {
  require are_placed(rays.rink, cells),
    0 <= own < cells.size <= end,
    masks_others(cells, own, end, in_row, in_column)
  require rays.clip(cells[own], in_row, in_column, up, down, left, right)

  spec (rink, board, from) = (rays.rink, board_of(cells), cells[own])
  claim up == board.landing(rink, from, :up) and down == board.landing(rink, from, :down)
  claim left == board.landing(rink, from, :left) and right == board.landing(rink, from, :right)

  prove every cell: Cell {
    has_other(cells, own, end, cell) == (cell != from and board.has(cell))
  }

  prove are_stretches(rink, from, rays.along_row[from], rays.along_column[from])
  prove not has_bit(in_row, column_of(from)) and not has_bit(in_column, row_of(from))
  lands_along_row(rink, board, from, column_of(left), column_of(right))
  lands_along_column(rink, board, from, row_of(up), row_of(down))
}

// Whether this lane's puck stops where the rules say, in each direction.
pub spec fn lands_in_lane(
  rink: Rink,
  pairs: [Bytes],
  puck_count: Int,
  pair: Int,
  lane: Lane,
  landings: [Bytes; 4],
) -> Bool {
  opaque

  require 1 <= puck_count <= 2 * pairs.size, 0 <= pair < pairs.size

  cells = cells_at(pairs, puck_count, lane % batch_size)
  if slot_of(pair, lane) < puck_count and are_placed(rink, cells) {
    every way in 0..4 {
      landings[way][lane] == board_of(cells).landing(rink, pairs[pair][lane], Direction.all[way])
    }
  }
}

pub spec fn are_landings(
  rink: Rink,
  pairs: [Bytes],
  puck_count: Int,
  pair: Int,
  landings: [Bytes; 4],
) -> Bool {
  require 1 <= puck_count <= 2 * pairs.size, 0 <= pair < pairs.size

  every lane in 0..lane_count { lands_in_lane(rink, pairs, puck_count, pair, lane, landings) }
}

proof fn lands_among_others(
  rays: Rays,
  pairs: [Spots],
  puck_count: Int,
  pair: Int,
  lane: Lane,
  rows: Int,
  in_row: u16,
  in_column: u16,
  landings: [Bytes; 4],
) {
  require are_spots(pairs, puck_count), 0 <= pair < pairs.size, rays.rink.height <= rows
  require lists_others(pairs, puck_count, pair, lane, 2 * pairs.size, in_row, in_column)
  require if pairs[pair].holds(lane) and row_of(pairs[pair].cells[lane]) < rows {
    rays.clip(
      pairs[pair].cells[lane],
      in_row,
      in_column,
      landings[0][lane],
      landings[1][lane],
      landings[2][lane],
      landings[3][lane],
    )
  }

  claim lands_in_lane(rays.rink, cell_rows(pairs), puck_count, pair, lane, landings)

  cells = cells_at(cell_rows(pairs), puck_count, lane % batch_size)
  if slot_of(pair, lane) < puck_count and are_placed(rays.rink, cells) {
    lands_where_clipped(
      rays,
      cells,
      slot_of(pair, lane),
      2 * pairs.size,
      in_row,
      in_column,
      landings[0][lane],
      landings[1][lane],
      landings[2][lane],
      landings[3][lane],
    )
  }
}
