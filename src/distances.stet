// A lower bound on the slides that a position still needs.
//
// The table is exact for a relaxed game, in which pucks ignore each other and may stop anywhere,
// but the marked puck's last slide still needs a backstop just past the goal. That's either the
// boards, a cone, or a teammate, whose slides to get there are counted too. Counting those leaves
// about a third as many positions to search.
//
// The search relies on two things: the bound is never too high, and one slide changes it by at most
// one. The second holds because a relaxed slide can always be undone.
part proofs/bound, proofs/distances

import cpu/simd512
import ./board {
  Board, alone, are_in_sight, board_of, is_ahead, is_between, is_crossed, is_ice, lands_in_sight,
  lands_on_free, next_cell, starts_placed,
}
import ./lanes { ByCell }
import ./position { Cell, Position, cell_at, cell_count, cell_of, cells_in, column_of, row_of }
import ./rays { Rays }
import ./rink { Coordinate, Direction, Rink, marked, max_pucks, max_side }

// Not even the relaxed game can be won.
pub const hopeless: u8 = 255

// One puck's distance is counted up to here, so that the sum of two is never taken for `hopeless`.
// A lower number is still a lower bound.
const farthest: u8 = 127

// One puck's relaxed distances, for each direction of the last slide.
//
// `codes` has all four in a byte, as Gray codes of two bits: the first bits in the low half, and
// the second ones above them. A slide changes a distance by at most one, so it flips at most one of
// the two, and which one says whether it came closer.
pub type Role { pub readonly by_finish: [ByCell; 4], pub readonly codes: ByCell }
  claim every cell: Cell { is_code(@codes[cell], at_cell(@by_finish, cell)) }

// `run_up` is for the marked puck, and counts the slide that scores. `parking` is for a teammate,
// and is 0 everywhere if the boards or a cone are the backstop, as `unaided` then is too.
pub type Distances {
  pub readonly run_up: Role,
  pub readonly parking: Role,
  pub readonly unaided: [u8; 4],
  pub readonly rink: ProofOnly<Rink>,
}
  claim every way in 0..4 {
    is_run_up(@rink, Direction.all[way], @run_up.by_finish[way])
      and is_parking(@rink, Direction.all[way], @parking.by_finish[way], @unaided[way])
  }

pub simd fn Distances.new(rink: Rink, rays: Rays) -> Distances {
  proved require rays.rink == rink
  claim result.rink == rink

  simd512.enable()

  ice = ice_of(rink)
  goal = cell_of(rink.goal)
  proof starts_placed(rink)
  var run_up = [[u8(0); cell_count]; 4], parking = copy run_up, unaided = [u8(0); 4]
  for index, finish in Direction.all {
    far_end = rays.stop(goal, finish.opposite())
    run_up[index] = relaxed_distances(ice, run_between(goal, far_end), 1)
    proof makes_run_up(rink, ice, finish, far_end, run_between(goal, far_end), run_up[index])
    if rays.stop(goal, finish) != goal {
      backstop = u8(Int(goal) + finish.row_step * max_side + finish.column_step)
      parking[index] = relaxed_distances(ice, run_between(goal, backstop), 0)
      unaided[index] = hopeless
      proof makes_parking(rink, ice, finish, backstop, run_between(goal, backstop), parking[index])
    }
  }

  Distances {
    run_up: Role.new(run_up),
    parking: Role.new(parking),
    unaided,
    rink: proof_only(rink),
  }
}

inline fn Role.new(by_finish: [ByCell; 4]) -> Role {
  claim result.by_finish == by_finish

  var codes = [u8(0); cell_count]
  for cell in 0..cell_count {
    codes[cell] =
      code_of([by_finish[0][cell], by_finish[1][cell], by_finish[2][cell], by_finish[3][cell]])
  }

  Role { by_finish, codes }
}

inline fn code_of(distances: [u8; 4]) -> u8 {
  claim is_code(result, distances)

  var code: u8 = 0
  for finish in 0..4 {
    slides = distances[finish] & 3
    gray = slides ^ (slides >> 1)
    code |= (if gray & 1 == 0 { 0 } else { u8(0x01) << finish })
      | (if gray & 2 == 0 { 0 } else { u8(0x10) << finish })
  }

  code
}

// Returns the bits of a code that flip when a slide comes closer. The rest flip when it goes away.
pub inline fn closer_bits(code: u8) -> u8 { code ^ code.rotate_left(4) ^ 0xf0 }

// Returns both of a code's bits for one direction of the last slide.
pub inline fn finish_bits(finish: Int) -> u8 {
  require 0 <= finish < 4

  u8(0x11) << finish
}

// The marked puck mustn't be in the goal already.
pub fn Distances.bound(self, position: Position, puck_count: Int) -> u8 {
  require 1 <= puck_count <= max_pucks
  spec cells = cells_in(position, puck_count)
  claim result == @bound_of(board_of(cells))

  var least = hopeless
  for finish in 0..4 {
    invariant every done in 0..finish { least <= @total(board_of(cells), done) }
    invariant least == hopeless or any done in 0..finish { least == @total(board_of(cells), done) }

    var parking = @unaided[finish]
    for slot in 1..puck_count {
      invariant @is_least_parking(cells[..slot], finish, parking)

      parking = min(parking, @parking.by_finish[finish][cell_at(position, slot)])
    }

    least = min(least, @run_up.by_finish[finish][cell_at(position, marked)].saturating_add(parking))
  }

  least
}

// The same bound, for proofs.
pub spec fn Distances.bound_of(self, board: Board) -> u8 {
  opaque

  claim every finish in 0..4 { result <= @total(board, finish) }
  claim any finish in 0..4 { result == @total(board, finish) }

  min(min(@total(board, 0), @total(board, 1)), min(@total(board, 2), @total(board, 3)))
}

// A set of cells, with a mask of columns for each row.
type Cells = [u16; max_side]

inline fn cells(row_mask: fn(Coordinate) -> u16) -> Cells {
  claim every row in 0..max_side { result[row] == row_mask(row) }

  var rows: Cells = [0; max_side]
  for row in 0..max_side { rows[row] = row_mask(row) }
  rows
}

inline fn ice_of(rink: Rink) -> Cells {
  claim has_the_ice(rink, result)

  var ice: Cells = [0; max_side]
  ice[..rink.height].fill(u16.max_value() >> (max_side - rink.width))
  for cone in rink.cones { ice[cone.row] &= ~(u16(1) << cone.column) }

  ice
}

// Returns the cells from one to another in the same row or column, leaving out the first.
inline fn run_between(from: Cell, to: Cell) -> Cells {
  claim has_the_run(from, to, result)

  (first, last) = (min(from, to), max(from, to))
  columns = u16((u32(2) << column_of(last)) - (u32(1) << column_of(first)))
  (top, bottom, from_row) = (u16(first >> 4), u16(last >> 4), u16(from >> 4))
  others = columns & ~(u16(1) << column_of(from))
  cells(row => {
    if u16(row) == from_row { others } else if top <= u16(row) <= bottom { columns } else { 0 }
  })
}

// Counts the relaxed slides from each cell to the nearest target, beginning at `base`. Each round
// adds one to the count of every cell that hasn't been reached, until that's `farthest`.
inline fn relaxed_distances(ice: Cells, targets: Cells, base: u8) -> ByCell {
  proved require base <= farthest
  claim are_distances(ice, targets, base, result)

  var distances = [base; cell_count], reached = targets, counted = base
  loop {
    invariant is_partway(ice, targets, base, distances, reached, counted)

    next = spread(ice, reached)
    proof spreads_one_glide(ice, reached, next)
    is_last = next == reached
    added = min(farthest - counted, 1)
    count_unreached(edit distances, reached, if is_last { hopeless } else { added })
    if is_last { return distances }
    reached = next
    counted += added
  }
}

inline fn count_unreached(edit distances: ByCell, reached: Cells, slides: u8) {
  claim every cell: Cell {
    distances[cell]
      == if has_cell(reached, cell) {
        (old distances)[cell]
      } else {
        min((old distances)[cell] + slides, hopeless)
      }
  }

  spec before = distances
  var halves = [u8(0); 2 * max_side]
  for row in 0..max_side {
    invariant every half in 0..2 * row { halves[half] == half_of(reached[half / 2], half % 2) }

    halves[2 * row] = u8.wrap(reached[row])
    halves[2 * row + 1] = u8(reached[row] >> 8)
  }

  for quarter in 0..4 {
    for index in 0..64 {
      invariant is_counted(before, distances, reached, slides, 64 * quarter + index)

      cell = 64 * quarter + index
      is_reached = halves[cell / 8] & (u8(1) << (index % 8)) != 0

      distances[cell] = if is_reached {
        distances[cell]
      } else {
        distances[cell].saturating_add(slides)
      }
    }
  }
}

// Adds the cells that are one relaxed slide away.
inline fn spread(ice: Cells, from: Cells) -> Cells {
  claim every way in 0..4 { has_crossed(ice, from, Direction.all[way], max_side, result) }

  var reached = from
  for direction in 0..4 {
    invariant every way in 0..direction {
      has_crossed(ice, from, Direction.all[way], max_side, reached)
    }

    crossed = crossed_from(ice, from, direction)
    reached = cells(row => reached[row] | crossed[row])
  }

  reached
}

// Each pass doubles how far the slides have gone, and `open` has the cells that have that much ice
// behind them.
inline fn crossed_from(ice: Cells, from: Cells, direction: Int) -> Cells {
  proved require 0 <= direction < 4
  claim has_crossed(ice, from, Direction.all[direction], max_side, result)

  var crossed = from, open = ice
  for pass in 0..4 {
    moved = shifted(crossed, direction, 1 << pass)
    behind = shifted(open, direction, 1 << pass)
    further = cells(row => crossed[row] | (moved[row] & open[row]))
    still_open = cells(row => open[row] & behind[row])
    proof doubles(
      ice,
      from,
      Direction.all[direction],
      1 << pass,
      crossed,
      open,
      moved,
      behind,
      further,
      still_open,
    )
    (crossed, open) = (further, still_open)
  }

  crossed
}

// `direction` is a place in `Direction.all`.
inline fn shifted(rows: Cells, direction: Int, by: Int) -> Cells {
  require 0 < by < max_side
  proved require 0 <= direction < 4
  claim is_shifted(rows, Direction.all[direction], by, result)

  match direction {
    0 => cells(row => if row + by < max_side { rows[(row + by) % max_side] } else { 0 })
    1 => cells(row => if row >= by { rows[(row + max_side - by) % max_side] } else { 0 })
    2 => cells(row => rows[row] >> by)
    else => cells(row => rows[row] <<% by)
  }
}
