// The search works on a batch of positions at once, in the lanes of vectors. A vector is about one
// pair of slots: its lower half has the even slot's puck in each position, and its upper half has
// the next slot's.
import ./position { cell_count }

pub const batch_size = 32
pub const lane_count = 2 * batch_size

pub type Lane = Int where 0 <= it < lane_count
pub type Bytes = [u8; lane_count]
pub type Masks = [u16; lane_count]

pub type ByCell = [u8; cell_count]

pub inline fn bytes(value: fn(Lane) -> u8) -> Bytes {
  var row = [u8(0); lane_count]
  for lane in 0..lane_count { row[lane] = value(lane) }
  row
}

pub inline fn masks(value: fn(Lane) -> u16) -> Masks {
  var row = [u16(0); lane_count]
  for lane in 0..lane_count { row[lane] = value(lane) }
  row
}

// Returns the lane that has the same position, in the other half.
pub inline fn partner(lane: Lane) -> Lane { lane ^ batch_size }

pub inline fn joined(lower: Bytes, upper: Bytes) -> Bytes {
  bytes(lane => if lane < batch_size { lower[lane] } else { upper[lane] })
}

// Reads the table by shuffles, which reach four rows each. The cells have to be in the first
// `rows`.
pub inline fn look_up(by_cell: ByCell, cells: Bytes, rows: Int) -> Bytes {
  first = bytes(index => by_cell[index])
  second = bytes(index => by_cell[64 + index])
  third = bytes(index => by_cell[128 + index])
  fourth = bytes(index => by_cell[192 + index])
  bytes(lane => {
    (cell, index) = (cells[lane], cells[lane] & 63)
    low = if cell & 64 == 0 { first[index] } else { second[index] }
    high = if cell & 64 == 0 { third[index] } else { fourth[index] }
    if rows <= 8 or cell < 128 { low } else { high }
  })
}
