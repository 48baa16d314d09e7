// The positions that a search has reached, in order, each with the one that it came from.
import ./position { Position }

// Two pucks never share a cell, so this is no position.
const empty = u64.max_value()
const initial_slots = 1024
const large_slots = 1 << 20

// `slots` is a hash set of the positions, with open addressing. Its size is a power of two, and at
// least half of it is empty.
pub type Visited {
  pub readonly positions: List<Position>,
  parents: List<u32>,
  slots: List<Position>,
}

pub fn Visited.new(start: Position) -> Visited {
  var visited = Visited { positions: [], parents: [], slots: List.filled(initial_slots, empty) }
  visited.add_all([start], _ => 0)
  visited
}

// Adds the positions that are new.
pub simd fn Visited.add_all(edit self, steps: [Position], parent_of: fn(Int) -> u32) {
  var size = @positions.size
  while 2 * (size + steps.size) > @slots.size { @grow() }
  for step in steps { @slots.prefetch(home_slot(@slots, step)) }

  // Whether a position is new can't be predicted, so each is written, and kept by counting it.
  @positions.grow_by(steps.size, empty)
  @parents.grow_by(steps.size, 0)
  for index, step in steps {
    slot = find_slot(@slots, step)
    @positions[size] = step
    @parents[size] = parent_of(index)
    size += Int(@slots[slot] == empty)
    @slots[slot] = step
  }

  @positions.truncate(size)
  @parents.truncate(size)
}

// Returns the positions from the start to the one at this index.
pub fn Visited.path_to(self, index: Size) -> List<Position> {
  var path: List<Position> = [@positions[index]], at = index
  while at != 0 {
    at = @parents[at]
    path.push(@positions[at])
  }

  path.reverse()
  path
}

// A small table grows in long strides, to save rehashing, and a large one in short ones, to save
// memory.
fn Visited.grow(edit self) {
  size = @slots.size * if @slots.size < large_slots { 4 } else { 2 }
  @slots = []  // Free the old table first. The list of positions has all that it held.
  @slots = List.filled(size, empty)
  for position in @positions { @slots[find_slot(@slots, position)] = position }
}

// Returns the slot that holds the position, or else the empty one where it belongs.
inline fn find_slot(slots: [Position], position: Position) -> Int {
  var slot = home_slot(slots, position)

  // This is 0 if either matches, so the loop has one branch, which is seldom taken.
  while min(slots[slot] ^ position, slots[slot] ^ empty) != 0 {
    slot = (slot + 1) & (slots.size - 1)
  }

  slot
}

// The top bits of a product with 2^64 over the golden ratio depend on every puck.
inline fn home_slot(slots: [Position], position: Position) -> Int {
  Int((position *% 0x9e37_79b9_7f4a_7c15).mul_high(u64(slots.size)))
}
