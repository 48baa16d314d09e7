// Slides in constant time, by a table of stopping points and ray masks.
//
// For each cell and direction, the table has where a puck would stop on an otherwise empty rink.
// The pucks in its row or column are bits in a mask, and the nearest of those that its ray covers
// is one bit scan away.
import ./lanes { ByCell, Bytes, Masks, bytes, look_up, masks }
import ./position { Cell, cell_count, column_of, row_of }
import ./rink { Direction, Rink, Side, Square, max_side }

// A stretch of ice runs between two obstacles. For each cell, these have the places where its
// stretch begins and ends, in the low and high four bits. A place along a row is a column, and a
// place along a column is a row.
pub type Rays { height: Side, along_row: ByCell, along_column: ByCell }

// The obstacles in each row, with a bit for each column, and the other way round. The boards at the
// far end of each line are among them.
pub type Obstacles { rows: [u32; max_side], columns: [u32; max_side] }

// Begins with the boards and the cones.
pub fn Obstacles.new(rink: Rink) -> Obstacles {
  var obstacles = Obstacles {
    rows: [u32(1) << rink.width; max_side],
    columns: [u32(1) << rink.height; max_side],
  }

  obstacles.add_all(rink.cones)
  obstacles
}

pub fn Obstacles.add_all(edit self, squares: [Square]) {
  for square in squares {
    @rows[square.row] |= u32(1) << square.column
    @columns[square.column] |= u32(1) << square.row
  }
}

// Returns where a puck stops in each direction, in the order of `Direction.all`.
pub inline fn Obstacles.landings(self, from: Cell) -> [Cell; 4] {
  along_row = stretch_around(column_of(from), @rows[row_of(from)])
  along_column = stretch_around(row_of(from), @columns[column_of(from)])
  [
    (along_column <<% 4) | (from & 15),
    (along_column & 0xf0) | (from & 15),
    (from & 0xf0) | (along_row & 15),
    (from & 0xf0) | (along_row >> 4),
  ]
}

pub fn Rays.new(rink: Rink) -> Rays {
  Obstacles { rows, columns } = Obstacles.new(rink)
  var rays = Rays { height: rink.height, along_row: [0; cell_count], along_column: [0; cell_count] }
  for row in 0..rink.height {
    for column in 0..rink.width {
      rays.along_row[row * max_side + column] = stretch_around(column, rows[row])
      rays.along_column[row * max_side + column] = stretch_around(row, columns[column])
    }
  }

  rays
}

inline fn stretch_around(place: Int, obstacles: u32) -> u8 {
  first = (obstacles & ((u32(1) << place) - 1)).bit_width()
  last = place + (obstacles >> (place + 1)).trailing_zeros()
  u8(first | (last << 4))
}

// Returns where a puck would stop if it had the rink to itself.
pub inline fn Rays.stop(self, from: Cell, direction: Direction) -> Cell {
  match direction {
    :up => (@along_column[from] <<% 4) | (from & 15)
    :down => (@along_column[from] & 0xf0) | (from & 15)
    :left => (from & 0xf0) | (@along_row[from] & 15)
    :right => (from & 0xf0) | (@along_row[from] >> 4)
  }
}

// Where one puck is, in each position of a batch. Its row and column are given as bits too.
pub type Spots { pub readonly cells: Bytes, row_bits: Masks, column_bits: Masks }

pub inline fn Spots.of(cells: Bytes) -> Spots {
  Spots {
    cells,
    row_bits: masks(lane => u16(1) << (cells[lane] >> 4)),
    column_bits: masks(lane => u16(1) << (cells[lane] & 15)),
  }
}

// Returns where the puck in this slot stops in each direction, in the order of `Direction.all`.
pub inline fn Rays.landings<puck_count>(self, pucks: [Spots; puck_count], slot: Int) -> [Bytes; 4] {
  require 0 <= slot < puck_count

  puck = pucks[slot]
  var in_row = masks(_ => 0), in_column = masks(_ => 0)
  for index in 0..puck_count {
    if index == slot { continue }
    other = pucks[index]
    in_row = masks(lane => {
      if other.row_bits[lane] == puck.row_bits[lane] {
        in_row[lane] | other.column_bits[lane]
      } else {
        in_row[lane]
      }
    })

    in_column = masks(lane => {
      if other.column_bits[lane] == puck.column_bits[lane] {
        in_column[lane] | other.row_bits[lane]
      } else {
        in_column[lane]
      }
    })
  }

  cells = puck.cells
  (top, bottom) = stops(look_up(@along_column, cells, @height), puck.row_bits, in_column)
  (leftmost, rightmost) = stops(look_up(@along_row, cells, @height), puck.column_bits, in_row)
  [
    bytes(lane => (top[lane] <<% 4) | (cells[lane] & 15)),
    bytes(lane => (bottom[lane] <<% 4) | (cells[lane] & 15)),
    bytes(lane => (cells[lane] & 0xf0) | leftmost[lane]),
    bytes(lane => (cells[lane] & 0xf0) | rightmost[lane]),
  ]
}

// Returns the first and last places that a puck can reach along one line. With no puck in the way,
// each scan gives a place at or past the boards, so the table's stop wins.
inline fn stops(stretches: Bytes, own: Masks, others: Masks) -> (Bytes, Bytes) {
  back_ray = masks(lane => own[lane] -% 1)
  behind = bytes(lane => u8((others[lane] & back_ray[lane]).bit_width()))
  ahead = bytes(lane => u8((others[lane] & ~back_ray[lane]).trailing_zeros()))
  (
    bytes(lane => max(stretches[lane] & 15, behind[lane])),
    bytes(lane => min(stretches[lane] >> 4, ahead[lane] -% 1)),
  )
}
