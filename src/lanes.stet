// The search works on a batch of positions at once, in the lanes of vectors. A vector is about one
// pair of slots: its lower half has the even slot's puck in each position, and its upper half has
// the next slot's.
import ./position { Cell, cell_count }

pub const batch_size = 32
pub const lane_count = 2 * batch_size

pub type Lane = Int where 0 <= it < lane_count
pub type Bytes = [u8; lane_count]
pub type Masks = [u16; lane_count]

pub type ByCell = [u8; cell_count]

pub inline fn bytes(value: fn(Lane) -> u8) -> Bytes {
  claim every lane in 0..lane_count { result[lane] == value(lane) }

  var row = [u8(0); lane_count]
  for lane in 0..lane_count { row[lane] = value(lane) }
  row
}

pub inline fn masks(value: fn(Lane) -> u16) -> Masks {
  claim every lane in 0..lane_count { result[lane] == value(lane) }

  var row = [u16(0); lane_count]
  for lane in 0..lane_count { row[lane] = value(lane) }
  row
}

// Returns the lane that has the same position, in the other half.
pub inline fn partner(lane: Lane) -> Lane {
  claim result == if lane < batch_size { lane + batch_size } else { lane - batch_size }

  lane ^ batch_size
}

pub inline fn joined(lower: Bytes, upper: Bytes) -> Bytes {
  bytes(lane => if lane < batch_size { lower[lane] } else { upper[lane] })
}

// Reads the table by shuffles, which reach four rows each. The cells have to be in the first
// `rows`.
pub inline fn look_up(by_cell: ByCell, cells: Bytes, rows: Int) -> Bytes {
  claim every lane in 0..lane_count {
    if rows > 8 or cells[lane] < 128 { result[lane] == by_cell[cells[lane]] }
  }

  first = bytes(index => by_cell[index])
  second = bytes(index => by_cell[64 + index])
  third = bytes(index => by_cell[128 + index])
  fourth = bytes(index => by_cell[192 + index])
  bytes(lane => {
    (cell, index) = (cells[lane], cells[lane] & 63)
    low = if cell & 64 == 0 { first[index] } else { second[index] }
    high = if cell & 64 == 0 { third[index] } else { fourth[index] }
    if rows <= 8 or cell < 128 { low } else { high }
  })
}

pub spec fn slot_of(pair: Int, lane: Lane) -> Int { 2 * pair + lane / batch_size }

// The cells of one position of a batch, by slot.
pub spec fn cells_at(pairs: [Bytes], puck_count: Int, place: Int) -> [Cell] {
  opaque

  require 0 <= puck_count <= 2 * pairs.size, 0 <= place < batch_size
  claim result.size == puck_count
  claim every slot in 0..puck_count {
    result[slot] == pairs[slot / 2][slot % 2 * batch_size + place]
  }

  range_list(0, puck_count).map(slot => pairs[slot / 2][slot % 2 * batch_size + place])
}
