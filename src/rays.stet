// Slides in constant time, by a table of stopping points and ray masks.
//
// For each cell and direction, the table has where a puck would stop on an otherwise empty rink.
// The pucks in its row or column are bits in a mask, and the nearest of those that its ray covers
// is one bit scan away.
part proofs/rays

import ./board { Board, alone, are_placed, board_of, cells_of, is_ice, lands_by_the_rules }
import ./lanes {
  ByCell, Bytes, Lane, Masks, batch_size, bytes, cells_at, lane_count, look_up, masks, partner,
  slot_of,
}
import ./position { Cell, cell_count, cell_of, column_of, row_of, square_of }
import ./rink { Direction, Rink, Square, max_side }

// A stretch of ice runs between two obstacles. For each cell, these have the places where its
// stretch begins and ends, in the low and high four bits. A place along a row is a column, and a
// place along a column is a row.
pub type Rays { along_row: ByCell, along_column: ByCell, pub readonly rink: ProofOnly<Rink> }
  claim every cell: Cell {
    if is_ice(@rink, cell) {
      are_stretches(@rink, cell, @along_row[cell], @along_column[cell])
    }
  }

// The obstacles in each row, with a bit for each column, and the other way round. The boards at the
// far end of each line are among them.
pub type Obstacles { rows: [u32; max_side], columns: [u32; max_side] }

// Begins with the boards and the cones.
pub fn Obstacles.new(rink: Rink) -> Obstacles {
  claim result.are_just(rink, [])

  var obstacles = Obstacles {
    rows: [u32(1) << rink.width; max_side],
    columns: [u32(1) << rink.height; max_side],
  }

  obstacles.add_all(rink.cones)
  obstacles
}

pub fn Obstacles.add_all(edit self, squares: [Square]) {
  claim @are_with(old self, squares)

  for square in squares {
    @rows[square.row] |= u32(1) << square.column
    @columns[square.column] |= u32(1) << square.row
  }
}

// Whether these are the boards, the cones and the pucks, and nothing else.
pub spec fn Obstacles.are_just(self, rink: Rink, pucks: [Square]) -> Bool {
  every square: Square {
    is_taken = rink.cones.has(square) or pucks.has(square)
    has_bit(@rows[square.row], square.column) == (is_taken or square.column == rink.width)
      and has_bit(@columns[square.column], square.row) == (is_taken or square.row == rink.height)
  }
}

pub spec fn Obstacles.are_with(self, before: Obstacles, squares: [Square]) -> Bool {
  every square: Square {
    has_bit(@rows[square.row], square.column)
        == (has_bit(before.rows[square.row], square.column) or squares.has(square))
      and has_bit(@columns[square.column], square.row)
        == (has_bit(before.columns[square.column], square.row) or squares.has(square))
  }
}

// Returns where a puck stops in each direction, in the order of `Direction.all`.
pub inline fn Obstacles.landings(self, from: Cell) -> [Cell; 4] {
  claim @stop_at(from, result)

  along_row = stretch_around(column_of(from), @rows[row_of(from)])
  along_column = stretch_around(row_of(from), @columns[column_of(from)])

  // The prover is very slow to find this by itself.
  proof unpacks_a_stretch(from, along_column)
  proof unpacks_a_stretch(from, along_row)
  [
    (along_column <<% 4) | (from & 15),
    (along_column & 0xf0) | (from & 15),
    (from & 0xf0) | (along_row & 15),
    (from & 0xf0) | (along_row >> 4),
  ]
}

pub fn Rays.new(rink: Rink) -> Rays {
  claim result.rink == rink

  obstacles = Obstacles.new(rink)
  var along_row = [u8(0); cell_count], along_column = [u8(0); cell_count]
  for row in 0..rink.height {
    for column in 0..rink.width {
      invariant obstacles.fill(rink, along_row, along_column, row * max_side + column)

      along_row[row * max_side + column] = stretch_around(column, obstacles.rows[row])
      along_column[row * max_side + column] = stretch_around(row, obstacles.columns[column])
    }
  }

  prove every cell: Cell {
    if is_ice(rink, cell) {
      are_stretches(rink, cell, along_row[cell], along_column[cell])
    }
  } by {
    spans_alone(obstacles, rink, cell, along_row[cell], along_column[cell])
  }

  Rays { along_row, along_column, rink: proof_only(rink) }
}

inline fn stretch_around(place: Int, obstacles: u32) -> u8 {
  proved require 0 <= place < max_side
  claim is_stretch(place, obstacles, result & 15, result >> 4)

  first = (obstacles & ((u32(1) << place) - 1)).bit_width()
  last = place + (obstacles >> (place + 1)).trailing_zeros()
  u8(first | (last << 4))
}

// Returns where a puck would stop if it had the rink to itself.
pub inline fn Rays.stop(self, from: Cell, direction: Direction) -> Cell {
  claim if is_ice(@rink, from) { result == alone(from).landing(@rink, from, direction) } by {
    lands_along_row(@rink, alone(from), from, @along_row[from] & 15, @along_row[from] >> 4)
    lands_along_column(@rink, alone(from), from, @along_column[from] & 15, @along_column[from] >> 4)
  }

  match direction {
    :up => (@along_column[from] <<% 4) | (from & 15)
    :down => (@along_column[from] & 0xf0) | (from & 15)
    :left => (from & 0xf0) | (@along_row[from] & 15)
    :right => (from & 0xf0) | (@along_row[from] >> 4)
  }
}

// Where a pair of pucks are, in each position of a batch. Their rows and columns are given as bits
// too, and an empty slot has none.
pub type Spots { cells: Bytes, row_bits: Masks, column_bits: Masks }

pub inline fn Spots.of(cells: Bytes, has_upper: Bool) -> Spots {
  claim result.are_of(cells, has_upper)

  present = masks(lane => if has_upper or lane < batch_size { 1 } else { 0 })
  Spots {
    cells,
    row_bits: masks(lane => present[lane] << (cells[lane] >> 4)),
    column_bits: masks(lane => present[lane] << (cells[lane] & 15)),
  }
}

// Returns where this pair's pucks stop in each direction, in the order of `Direction.all`.
pub inline fn Rays.landings<puck_count>(
  self,
  pairs: [Spots; (puck_count + 1) / 2],
  pair: Int,
  rows: Int,
) -> [Bytes; 4] {
  require 0 <= pair < (puck_count + 1) / 2
  proved require are_spots(pairs, puck_count), @rink.height <= rows
  claim are_landings(@rink, cell_rows(pairs), puck_count, pair, result)

  own = pairs[pair]
  var in_row = masks(_ => 0), in_column = masks(_ => 0)
  for index in 0..(puck_count + 1) / 2 {
    invariant every lane in 0..lane_count {
      lists_others(pairs, puck_count, pair, lane, 2 * index, in_row[lane], in_column[lane])
    }

    spec (row_before, column_before) = (in_row, in_column)
    add_neighbors(edit in_row, edit in_column, own, pairs[index], index == pair)
    prove every lane in 0..lane_count {
      lists_others(pairs, puck_count, pair, lane, 2 * index + 2, in_row[lane], in_column[lane])
    } by {
      lists_one_more_pair(
        pairs,
        puck_count,
        pair,
        lane,
        index,
        row_before[lane],
        column_before[lane],
        in_row[lane],
        in_column[lane],
      )
    }
  }

  landings = @landings_among(own, in_row, in_column, rows)
  prove every lane in 0..lane_count {
    lands_in_lane(@rink, cell_rows(pairs), puck_count, pair, lane, landings)
  } by {
    lands_among_others(
      self,
      pairs,
      puck_count,
      pair,
      lane,
      rows,
      in_row[lane],
      in_column[lane],
      landings,
    )
  }

  landings
}

// Adds the pucks of a pair that are in the same row or column as each lane's own.
inline fn add_neighbors(
  edit in_row: Masks,
  edit in_column: Masks,
  own: Spots,
  others: Spots,
  is_own: Bool,
) {
  claim every lane in 0..lane_count {
    in_row[lane] == (old in_row)[lane] | own.neighbors_in_row(others, is_own, lane)
      and in_column[lane] == (old in_column)[lane] | own.neighbors_in_column(others, is_own, lane)
  }

  spec (row_before, column_before) = (in_row, in_column)
  (row_bits, column_bits) = (others.row_bits, others.column_bits)
  if not is_own {
    add_on_line(edit in_row, own.row_bits, row_bits, column_bits)
    add_on_line(edit in_column, own.column_bits, column_bits, row_bits)
  }

  partner_rows = masks(lane => row_bits[partner(lane)])
  partner_columns = masks(lane => column_bits[partner(lane)])
  add_on_line(edit in_row, own.row_bits, partner_rows, partner_columns)
  add_on_line(edit in_column, own.column_bits, partner_columns, partner_rows)
  prove every lane in 0..lane_count {
    in_row[lane] == row_before[lane] | own.neighbors_in_row(others, is_own, lane)
      and in_column[lane] == column_before[lane] | own.neighbors_in_column(others, is_own, lane)
  } by {
    or_in_either_order(
      row_before[lane],
      on_line(own.row_bits[lane], row_bits[lane], column_bits[lane]),
      on_line(own.row_bits[lane], partner_rows[lane], partner_columns[lane]),
    )
    or_in_either_order(
      column_before[lane],
      on_line(own.column_bits[lane], column_bits[lane], row_bits[lane]),
      on_line(own.column_bits[lane], partner_columns[lane], partner_rows[lane]),
    )
  }
}

inline fn Rays.landings_among(
  self,
  own: Spots,
  in_row: Masks,
  in_column: Masks,
  rows: Int,
) -> [Bytes; 4] {
  claim every lane in 0..lane_count {
    if own.holds(lane) and row_of(own.cells[lane]) < rows {
      @clip(
        own.cells[lane],
        in_row[lane],
        in_column[lane],
        result[0][lane],
        result[1][lane],
        result[2][lane],
        result[3][lane],
      )
    }
  }

  cells = own.cells
  (top, bottom) = stops(look_up(@along_column, cells, rows), own.row_bits, in_column)
  (leftmost, rightmost) = stops(look_up(@along_row, cells, rows), own.column_bits, in_row)
  prove every lane in 0..lane_count {
    cell = cells[lane]
    if own.holds(lane) and row_of(cell) < rows {
      @clip(
        cell,
        in_row[lane],
        in_column[lane],
        (top[lane] <<% 4) | (cell & 15),
        (bottom[lane] <<% 4) | (cell & 15),
        (cell & 0xf0) | leftmost[lane],
        (cell & 0xf0) | rightmost[lane],
      )
    }
  } by {
    if own.holds(lane) and row_of(cells[lane]) < rows {
      // The same holds along the column as along the row.
      prove is_clipped(
        @along_column[cells[lane]],
        row_of(cells[lane]),
        in_column[lane],
        top[lane],
        bottom[lane],
      )
      prove is_clipped(
        @along_row[cells[lane]],
        column_of(cells[lane]),
        in_row[lane],
        leftmost[lane],
        rightmost[lane],
      )
      joins_row_and_column(cells[lane], leftmost[lane])
      joins_row_and_column(cells[lane], rightmost[lane])
    }
  }

  [
    bytes(lane => (top[lane] <<% 4) | (cells[lane] & 15)),
    bytes(lane => (bottom[lane] <<% 4) | (cells[lane] & 15)),
    bytes(lane => (cells[lane] & 0xf0) | leftmost[lane]),
    bytes(lane => (cells[lane] & 0xf0) | rightmost[lane]),
  ]
}

// Adds the other puck's place to the mask, if it's on the same line.
inline fn add_on_line(edit others: Masks, own_line: Masks, line: Masks, place: Masks) {
  claim every lane in 0..lane_count {
    others[lane] == (old others)[lane] | on_line(own_line[lane], line[lane], place[lane])
  }

  others = masks(lane => if line[lane] == own_line[lane] {
    others[lane] | place[lane]
  } else {
    others[lane]
  })
}

// Returns the first and last places that a puck can reach along one line. With no puck in the way,
// each scan gives a place at or past the boards, so the table's stop wins.
inline fn stops(stretches: Bytes, own: Masks, others: Masks) -> (Bytes, Bytes) {
  claim every lane in 0..lane_count {
    every place in 0..max_side {
      if own[lane] == 1 << place {
        is_clipped(stretches[lane], place, others[lane], result.0[lane], result.1[lane])
      }
    }
  }

  // The subtractions wrap only in lanes that have no real puck, whose results aren't used.
  back_ray = masks(lane => own[lane] -% 1)

  // Vectors scan upward far more quickly than downward, so the back ray is turned round.
  behind =
    bytes(lane => max_side - u8((others[lane] & back_ray[lane]).reverse_bits().trailing_zeros()))
  ahead = bytes(lane => u8((others[lane] & ~back_ray[lane]).trailing_zeros()))
  first = bytes(lane => max(stretches[lane] & 15, behind[lane]))
  last = bytes(lane => min(stretches[lane] >> 4, ahead[lane] -% 1))
  prove every lane in 0..lane_count {
    every place in 0..max_side {
      if own[lane] == 1 << place {
        is_clipped(stretches[lane], place, others[lane], first[lane], last[lane])
      }
    }
  } by {
    scans_clip(stretches[lane], place, others[lane], first[lane], last[lane])
  }

  (first, last)
}
