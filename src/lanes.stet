// The search works on a batch of positions at once, with one in each lane of a vector.
import ./position { cell_count }

pub const lane_count = 32

pub type Lane = Int where 0 <= it < lane_count
pub type Bytes = [u8; lane_count]
pub type Masks = [u16; lane_count]

pub type ByCell = [u8; cell_count]

pub inline fn bytes(value: fn(Lane) -> u8) -> Bytes {
  var row = [u8(0); lane_count]
  for lane in 0..lane_count { row[lane] = value(lane) }
  row
}

pub inline fn masks(value: fn(Lane) -> u16) -> Masks {
  var row = [u16(0); lane_count]
  for lane in 0..lane_count { row[lane] = value(lane) }
  row
}

// Reads the table by shuffles, which reach 64 bytes each. A rink of four rows needs only one.
pub inline fn look_up(by_cell: ByCell, cells: Bytes, height: Int) -> Bytes {
  var found = look_up_quarter(by_cell, 0, cells)
  for quarter in 1..4 {
    if height > 4 * quarter {
      later = look_up_quarter(by_cell, quarter, cells)
      found = bytes(lane => if cells[lane] >= u8(64 * quarter) { later[lane] } else { found[lane] })
    }
  }

  found
}

inline fn look_up_quarter(by_cell: ByCell, quarter: Int, cells: Bytes) -> Bytes {
  require 0 <= quarter < 4

  var items = [u8(0); 64]
  for index in 0..64 { items[index] = by_cell[64 * quarter + index] }
  bytes(lane => items[cells[lane] & 63])
}
