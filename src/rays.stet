// Slides in constant time, by a table of stopping points and ray masks.
//
// For each cell and direction, the table has where a puck would stop on an otherwise empty rink.
// The pucks in its row or column are bits in a mask, and the nearest of those that its ray covers
// is one bit scan away.
part proofs/rays

import ./board {
  Board, board_of, cells_of, has_just_the_pucks, is_ice, lands_by_the_rules, only_landing,
}
import ./lanes { ByCell, Bytes, Masks, batch_size, bytes, look_up, masks, partner }
import ./position { Cell, cell_count, cell_of, column_of, row_of, square_of }
import ./rink { Direction, Rink, Square, max_side }

// A stretch of ice runs between two obstacles. For each cell, these have the places where its
// stretch begins and ends, in the low and high four bits. A place along a row is a column, and a
// place along a column is a row.
pub type Rays { along_row: ByCell, along_column: ByCell }

// The obstacles in each row, with a bit for each column, and the other way round. The boards at the
// far end of each line are among them.
pub type Obstacles { rows: [u32; max_side], columns: [u32; max_side] }

// Begins with the boards and the cones.
pub fn Obstacles.new(rink: Rink) -> Obstacles {
  claim result.are_just(rink, [])

  var obstacles = Obstacles {
    rows: [u32(1) << rink.width; max_side],
    columns: [u32(1) << rink.height; max_side],
  }

  obstacles.add_all(rink.cones)
  obstacles
}

pub fn Obstacles.add_all(edit self, squares: [Square]) {
  claim @are_with(old self, squares)

  spec before = self
  for done, square in squares {
    invariant @are_with(before, squares[..done])

    @rows[square.row] |= u32(1) << square.column
    @columns[square.column] |= u32(1) << square.row
  }
}

// Whether these are the boards, the cones and the pucks, and nothing else.
pub spec fn Obstacles.are_just(self, rink: Rink, pucks: [Square]) -> Bool {
  every square: Square {
    is_taken = rink.cones.has(square) or pucks.has(square)
    has_bit(@rows[square.row], square.column) == (is_taken or square.column == rink.width)
      and has_bit(@columns[square.column], square.row) == (is_taken or square.row == rink.height)
  }
}

pub spec fn Obstacles.are_with(self, before: Obstacles, squares: [Square]) -> Bool {
  every square: Square {
    has_bit(@rows[square.row], square.column)
        == (has_bit(before.rows[square.row], square.column) or squares.has(square))
      and has_bit(@columns[square.column], square.row)
        == (has_bit(before.columns[square.column], square.row) or squares.has(square))
  }
}

// Returns where a puck stops in each direction, in the order of `Direction.all`.
pub inline fn Obstacles.landings(self, from: Cell) -> [Cell; 4] {
  claim @stop_at(from, result)

  along_row = stretch_around(column_of(from), @rows[row_of(from)])
  along_column = stretch_around(row_of(from), @columns[column_of(from)])
  [
    (along_column <<% 4) | (from & 15),
    (along_column & 0xf0) | (from & 15),
    (from & 0xf0) | (along_row & 15),
    (from & 0xf0) | (along_row >> 4),
  ]
}

pub fn Rays.new(rink: Rink) -> Rays {
  Obstacles { rows, columns } = Obstacles.new(rink)
  var rays = Rays { along_row: [0; cell_count], along_column: [0; cell_count] }
  for row in 0..rink.height {
    for column in 0..rink.width {
      rays.along_row[row * max_side + column] = stretch_around(column, rows[row])
      rays.along_column[row * max_side + column] = stretch_around(row, columns[column])
    }
  }

  rays
}

inline fn stretch_around(place: Int, obstacles: u32) -> u8 {
  proved require 0 <= place < max_side
  claim is_stretch(place, obstacles, result & 15, result >> 4)

  first = (obstacles & ((u32(1) << place) - 1)).bit_width()
  last = place + (obstacles >> (place + 1)).trailing_zeros()
  u8(first | (last << 4))
}

// Returns where a puck would stop if it had the rink to itself.
pub inline fn Rays.stop(self, from: Cell, direction: Direction) -> Cell {
  match direction {
    :up => (@along_column[from] <<% 4) | (from & 15)
    :down => (@along_column[from] & 0xf0) | (from & 15)
    :left => (from & 0xf0) | (@along_row[from] & 15)
    :right => (from & 0xf0) | (@along_row[from] >> 4)
  }
}

// Where a pair of pucks are, in each position of a batch. Their rows and columns are given as bits
// too, and an empty slot has none.
pub type Spots { cells: Bytes, row_bits: Masks, column_bits: Masks }

pub inline fn Spots.of(cells: Bytes, has_upper: Bool) -> Spots {
  present = masks(lane => if has_upper or lane < batch_size { 1 } else { 0 })
  Spots {
    cells,
    row_bits: masks(lane => present[lane] << (cells[lane] >> 4)),
    column_bits: masks(lane => present[lane] << (cells[lane] & 15)),
  }
}

// Returns where this pair's pucks stop in each direction, in the order of `Direction.all`.
pub inline fn Rays.landings<pair_count>(
  self,
  pairs: [Spots; pair_count],
  pair: Int,
  rows: Int,
) -> [Bytes; 4] {
  require 0 <= pair < pair_count

  own = pairs[pair]
  var in_row = masks(_ => 0), in_column = masks(_ => 0)
  for index in 0..pair_count {
    (row_bits, column_bits) = (pairs[index].row_bits, pairs[index].column_bits)
    if index != pair {
      add_on_line(edit in_row, own.row_bits, row_bits, column_bits)
      add_on_line(edit in_column, own.column_bits, column_bits, row_bits)
    }

    partner_rows = masks(lane => row_bits[partner(lane)])
    partner_columns = masks(lane => column_bits[partner(lane)])
    add_on_line(edit in_row, own.row_bits, partner_rows, partner_columns)
    add_on_line(edit in_column, own.column_bits, partner_columns, partner_rows)
  }

  cells = own.cells
  (top, bottom) = stops(look_up(@along_column, cells, rows), own.row_bits, in_column)
  (leftmost, rightmost) = stops(look_up(@along_row, cells, rows), own.column_bits, in_row)
  [
    bytes(lane => (top[lane] <<% 4) | (cells[lane] & 15)),
    bytes(lane => (bottom[lane] <<% 4) | (cells[lane] & 15)),
    bytes(lane => (cells[lane] & 0xf0) | leftmost[lane]),
    bytes(lane => (cells[lane] & 0xf0) | rightmost[lane]),
  ]
}

// Adds the other puck's place to the mask, if it's on the same line.
inline fn add_on_line(edit others: Masks, own_line: Masks, line: Masks, place: Masks) {
  others = masks(lane => if line[lane] == own_line[lane] {
    others[lane] | place[lane]
  } else {
    others[lane]
  })
}

// Returns the first and last places that a puck can reach along one line. With no puck in the way,
// each scan gives a place at or past the boards, so the table's stop wins.
inline fn stops(stretches: Bytes, own: Masks, others: Masks) -> (Bytes, Bytes) {
  // The subtractions wrap only in lanes that have no real puck, whose results aren't used.
  back_ray = masks(lane => own[lane] -% 1)

  // Vectors scan upward far more quickly than downward, so the back ray is turned round.
  behind =
    bytes(lane => max_side - u8((others[lane] & back_ray[lane]).reverse_bits().trailing_zeros()))
  ahead = bytes(lane => u8((others[lane] & ~back_ray[lane]).trailing_zeros()))
  (
    bytes(lane => max(stretches[lane] & 15, behind[lane])),
    bytes(lane => min(stretches[lane] >> 4, ahead[lane] -% 1)),
  )
}
