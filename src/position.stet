// Where all the pucks are, packed into one word.
//
// The lowest byte has the marked puck's cell, and the next ones have its teammates' cells in rising
// order. Teammates are interchangeable, so sorting them gives one word to as many as 5,040 ways of
// lettering the same position.
import ./rink { Puck, Square, marked, max_pucks, max_side }

// A square in a byte: its row is in the high four bits, and its column in the low four.
pub type Cell = u8
pub const cell_count = max_side * max_side

pub type Position = u64

pub fn cell_of(square: Square) -> Cell { u8(square.row * max_side + square.column) }

pub inline fn row_of(cell: Cell) -> Int { Int(cell >> 4) }

pub inline fn column_of(cell: Cell) -> Int { Int(cell & 15) }

pub fn square_of(cell: Cell) -> Square { Square { row: row_of(cell), column: column_of(cell) } }

pub fn pack(pucks: [Square]) -> Position {
  require 1 <= pucks.size <= max_pucks

  var position = u64(cell_of(pucks[marked]))
  for index, cell in pucks[1..].map(puck => cell_of(puck)).sorted() {
    position |= u64(cell) << (8 * (index + 1))
  }

  position
}

pub inline fn cell_at(position: Position, slot: Puck) -> Cell { u8.wrap(position >> (8 * slot)) }

pub inline fn move_marked(position: Position, to: Cell) -> Position {
  (position & ~u64(0xff)) | u64(to)
}

// Takes a teammate out, and moves those above it down a byte.
pub inline fn lift_teammate(position: Position, slot: Puck) -> Position {
  below = bytes_below(slot)
  (position & below) | ((position >> 8) & ~below)
}

// Puts a lifted teammate back, in its sorted place, with no branch. `puck_count` includes it.
pub inline fn drop_teammate(lifted: Position, puck_count: Int, cell: Cell) -> Position {
  require 2 <= puck_count <= max_pucks

  var slot = 1
  for other in 1..puck_count - 1 { slot += Int(cell_at(lifted, other) < cell) }
  below = bytes_below(slot)
  (lifted & below) | (u64(cell) << (8 * slot)) | ((lifted & ~below) <<% 8)
}

inline fn bytes_below(slot: Puck) -> u64 { (u64(1) << (8 * slot)) - 1 }
