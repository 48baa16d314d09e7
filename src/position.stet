// Where all the pucks are, packed into one word.
//
// The lowest byte has the marked puck's cell, and the next ones have its teammates' cells in rising
// order. Teammates are interchangeable, so sorting them gives one word to as many as 5,040 ways of
// lettering the same position.
import ./board { are_alike, cells_of, ignores_letters }
import ./rink { Puck, Square, marked, max_pucks, max_side }

// A square in a byte: its row is in the high four bits, and its column in the low four.
pub type Cell = u8
pub const cell_count = max_side * max_side

pub type Position = u64

// What a position is stored in. Up to four pucks fit in a u32, which halves a search's memory.
pub trait Word: Plain + Equal {
  of(position: Position) -> Self
  position(self) -> Position
}

u32 is Word {
  fn of(position: Position) -> u32 { u32(position) }
  fn position(self) -> Position { self }
}

u64 is Word {
  fn of(position: Position) -> u64 { position }
  fn position(self) -> Position { self }
}

pub fn cell_of(square: Square) -> Cell { u8(square.row * max_side + square.column) }

pub inline fn row_of(cell: Cell) -> Int { Int(cell >> 4) }

pub inline fn column_of(cell: Cell) -> Int { Int(cell & 15) }

pub fn square_of(cell: Cell) -> Square { Square { row: row_of(cell), column: column_of(cell) } }

pub fn pack(pucks: [Square]) -> Position {
  require 1 <= pucks.size <= max_pucks
  claim are_alike(cells_of(pucks), cells_in(result, pucks.size))

  teammates = pucks[1..].map(puck => cell_of(puck)).sorted()
  spec cells = [cell_of(pucks[marked])] + teammates
  var position = u64(cell_of(pucks[marked]))
  for index, cell in teammates {
    invariant every slot in 0..max_pucks {
      cell_at(position, slot) == if slot <= index { cells[slot] } else { 0 }
    }

    proof fills_a_slot(position, index + 1, cell)
    position |= u64(cell) << (8 * (index + 1))
  }

  prove cells_of(pucks)[1..] == pucks[1..].map(puck => cell_of(puck))
  proof ignores_letters(cells_of(pucks), cells)
  position
}

pub inline fn cell_at(position: Position, slot: Puck) -> Cell { u8.wrap(position >> (8 * slot)) }

// The cells that a position holds, by slot.
pub spec fn cells_in(position: Position, puck_count: Int) -> [Cell] {
  opaque

  require 0 <= puck_count <= max_pucks
  claim result.size == puck_count
  claim every slot in 0..puck_count { result[slot] == cell_at(position, slot) }

  range_list(0, puck_count).map(slot => cell_at(position, slot))
}

pub proof fn fills_a_slot(position: Position, slot: Int, cell: Cell) {
  require 0 <= slot < max_pucks, cell_at(position, slot) == 0
  claim every other in 0..max_pucks {
    cell_at(position | u64(u64(cell) << (8 * slot)), other)
      == if other == slot { cell } else { cell_at(position, other) }
  }
}
