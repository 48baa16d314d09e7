// A lower bound on the slides that a position still needs.
//
// The table is exact for a relaxed game, in which pucks ignore each other and may stop anywhere,
// but the marked puck's last slide still needs a backstop just past the goal. That's either the
// boards, a cone, or a teammate, whose slides to get there are counted too. Counting those leaves
// about a third as many positions to search.
//
// The search relies on two things: the bound is never too high, and one slide changes it by at most
// one. The second holds because a relaxed slide can always be undone.
import cpu/simd512
import ./lanes { ByCell }
import ./position { Cell, Position, cell_at, cell_count, cell_of, column_of }
import ./rays { Rays }
import ./rink { Coordinate, Direction, Rink, marked, max_pucks, max_side }

// Not even the relaxed game can be won.
pub const hopeless: u8 = 255

// One puck's distance is counted up to here, so that the sum of two is never taken for `hopeless`.
// A lower number is still a lower bound.
const farthest: u8 = 127

// One puck's relaxed distances, for each direction of the last slide.
//
// `codes` has all four in a byte, as Gray codes of two bits: the first bits in the low half, and
// the second ones above them. A slide changes a distance by at most one, so it flips at most one of
// the two, and which one says whether it came closer.
pub type Role { pub readonly by_finish: [ByCell; 4], pub readonly codes: ByCell }

// `run_up` is for the marked puck, and counts the slide that scores. `parking` is for a teammate,
// and is 0 everywhere if the boards or a cone are the backstop, as `unaided` then is too.
pub type Distances {
  pub readonly run_up: Role,
  pub readonly parking: Role,
  pub readonly unaided: [u8; 4],
}

pub simd fn Distances.new(rink: Rink, rays: Rays) -> Distances {
  simd512.enable()

  ice = ice_of(rink)
  goal = cell_of(rink.goal)
  var run_up = [[u8(0); cell_count]; 4], parking = copy run_up, unaided = [u8(0); 4]
  for index, finish in Direction.all {
    far_end = rays.stop(goal, finish.opposite())
    run_up[index] = relaxed_distances(ice, run_between(goal, far_end), 1)
    if rays.stop(goal, finish) != goal {
      backstop = u8(Int(goal) + finish.row_step * max_side + finish.column_step)
      parking[index] = relaxed_distances(ice, run_between(goal, backstop), 0)
      unaided[index] = hopeless
    }
  }

  Distances { run_up: Role.new(run_up), parking: Role.new(parking), unaided }
}

inline fn Role.new(by_finish: [ByCell; 4]) -> Role {
  var codes = [u8(0); cell_count]
  for finish in 0..4 {
    for cell in 0..cell_count {
      slides = by_finish[finish][cell] & 3
      gray = slides ^ (slides >> 1)
      codes[cell] |= (if gray & 1 == 0 { 0 } else { u8(0x01) << finish })
        | (if gray & 2 == 0 { 0 } else { u8(0x10) << finish })
    }
  }

  Role { by_finish, codes }
}

// Returns the bits of a code that flip when a slide comes closer. The rest flip when it goes away.
pub inline fn closer_bits(code: u8) -> u8 { code ^ code.rotate_left(4) ^ 0xf0 }

// Returns both of a code's bits for one direction of the last slide.
pub inline fn finish_bits(finish: Int) -> u8 {
  require 0 <= finish < 4

  u8(0x11) << finish
}

// The marked puck mustn't be in the goal already.
pub fn Distances.bound(self, position: Position, puck_count: Int) -> u8 {
  require 1 <= puck_count <= max_pucks

  var least = hopeless
  for finish in 0..4 {
    var parking = @unaided[finish]
    for slot in 1..puck_count {
      parking = min(parking, @parking.by_finish[finish][cell_at(position, slot)])
    }

    least = min(least, @run_up.by_finish[finish][cell_at(position, marked)].saturating_add(parking))
  }

  least
}

// A set of cells, with a mask of columns for each row.
type Cells = [u16; max_side]

inline fn cells(row_mask: fn(Coordinate) -> u16) -> Cells {
  var rows: Cells = [0; max_side]
  for row in 0..max_side { rows[row] = row_mask(row) }
  rows
}

inline fn ice_of(rink: Rink) -> Cells {
  var ice: Cells = [0; max_side]
  ice[..rink.height].fill(u16.max_value() >> (max_side - rink.width))
  for cone in rink.cones { ice[cone.row] &= ~(u16(1) << cone.column) }
  ice
}

// Returns the cells from one to another in the same row or column, leaving out the first.
inline fn run_between(from: Cell, to: Cell) -> Cells {
  (first, last) = (min(from, to), max(from, to))
  columns = u16((u32(2) << column_of(last)) - (u32(1) << column_of(first)))
  (top, bottom, from_row) = (u16(first >> 4), u16(last >> 4), u16(from >> 4))
  others = columns & ~(u16(1) << column_of(from))
  cells(row => {
    if u16(row) == from_row { others } else if top <= u16(row) <= bottom { columns } else { 0 }
  })
}

// Counts the relaxed slides from each cell to the nearest target, beginning at `base`. Each round
// adds one to the count of every cell that hasn't been reached.
inline fn relaxed_distances(ice: Cells, targets: Cells, base: u8) -> ByCell {
  var distances = [base; cell_count], reached = targets
  loop {
    next = spread(ice, reached)
    is_last = next == reached
    count_unreached(edit distances, reached, if is_last { hopeless } else { 1 })
    if is_last { break }
    reached = next
  }

  for edit slides in distances {
    slides = if slides == hopeless { hopeless } else { min(slides, farthest) }
  }

  distances
}

inline fn count_unreached(edit distances: ByCell, reached: Cells, slides: u8) {
  var halves = [u8(0); 2 * max_side]
  for row in 0..max_side {
    halves[2 * row] = u8.wrap(reached[row])
    halves[2 * row + 1] = u8(reached[row] >> 8)
  }

  for quarter in 0..4 {
    for index in 0..64 {
      cell = 64 * quarter + index
      is_reached = halves[cell / 8] & (u8(1) << (index % 8)) != 0
      distances[cell] = if is_reached {
        distances[cell]
      } else {
        distances[cell].saturating_add(slides)
      }
    }
  }
}

// Adds the cells that are one relaxed slide away. Each pass doubles how far the slides have gone,
// and `open` has the cells that have that much ice behind them.
inline fn spread(ice: Cells, from: Cells) -> Cells {
  var reached = from
  for direction in 0..4 {
    var crossed = from, open = ice
    for pass in 0..4 {
      moved = shifted(crossed, direction, 1 << pass)
      behind = shifted(open, direction, 1 << pass)
      crossed = cells(row => crossed[row] | (moved[row] & open[row]))
      open = cells(row => open[row] & behind[row])
    }

    reached = cells(row => reached[row] | crossed[row])
  }

  reached
}

// `direction` is a place in `Direction.all`.
inline fn shifted(rows: Cells, direction: Int, by: Int) -> Cells {
  require 0 < by < max_side

  match direction {
    0 => cells(row => if row + by < max_side { rows[(row + by) % max_side] } else { 0 })
    1 => cells(row => if row >= by { rows[(row + max_side - by) % max_side] } else { 0 })
    2 => cells(row => rows[row] >> by)
    else => cells(row => rows[row] <<% by)
  }
}
