// Slides in constant time, by a table of stopping points and ray masks.
//
// For each cell and direction, the table has where a puck would stop on an otherwise empty rink,
// and a mask of the cells that it would cross. The nearest puck in that mask is one bit scan away.
import ./position { Cell, Position, cell_at, cell_count, cell_of, column_of, row_of }
import ./rink { Direction, Rink, Square, max_pucks, max_side }

const up = Int(Direction.up)
const down = Int(Direction.down)
const left = Int(Direction.left)
const right = Int(Direction.right)

// `mask` has a bit for each column that's crossed, or each row if the ray goes up or down.
type Ray { mask: u16, stop: Cell }

pub type Rays { by_cell: [[Ray; 4]; cell_count] }

// The pucks in each row, with a bit for each column, and the other way round.
pub type Occupancy { rows: [u16; max_side], columns: [u16; max_side] }

pub fn Rays.new(rink: Rink) -> Rays {
  var is_ice = [false; cell_count]
  for row in 0..rink.height {
    is_ice[row * max_side..row * max_side + rink.width].fill(true)
  }

  for cone in rink.cones { is_ice[cell_of(cone)] = false }

  var rays = Rays { by_cell: [[Ray { mask: 0, stop: 0 }; 4]; cell_count] }
  for row in 0..rink.height {
    rays.trace_line(is_ice, row * max_side, 1, rink.width, left, right)
  }

  for column in 0..rink.width {
    rays.trace_line(is_ice, column, max_side, rink.height, up, down)
  }

  rays
}

// Fills in both directions along one row or column. Each ray is its neighbor's, one cell longer.
inline fn Rays.trace_line(
  edit self,
  is_ice: [Bool; cell_count],
  first: Int,
  stride: Int,
  length: Int,
  backward: Int,
  forward: Int,
) {
  for place in 0..length {
    cell = first + place * stride
    @by_cell[cell][backward] = if place > 0 and is_ice[cell - stride] {
      @by_cell[cell - stride][backward].crossing(place - 1)
    } else {
      Ray { mask: 0, stop: u8(cell) }
    }
  }

  for place in reverse 0..length {
    cell = first + place * stride
    @by_cell[cell][forward] = if place < length - 1 and is_ice[cell + stride] {
      @by_cell[cell + stride][forward].crossing(place + 1)
    } else {
      Ray { mask: 0, stop: u8(cell) }
    }
  }
}

inline fn Ray.crossing(self, place: Int) -> Ray { Ray { ..self, mask: @mask | (u16(1) << place) } }

// Returns where a puck would stop if it had the rink to itself.
pub inline fn Rays.stop(self, from: Cell, direction: Direction) -> Cell {
  @by_cell[from][Int(direction)].stop
}

// Returns where a puck stops in each direction, in the order of `Direction.all`.
pub inline fn Rays.landings(self, from: Cell, pucks: Occupancy) -> [Cell; 4] {
  rays = @by_cell[from]
  row = row_of(from)
  column = column_of(from)

  // With no puck in the way, each scan gives a cell at or past the boards, so the table's stop
  // wins.
  top = u32(rays[up].mask & pucks.columns[column]).bit_width()
  bottom = u32(rays[down].mask & pucks.columns[column]).trailing_zeros() - 1
  leftmost = u32(rays[left].mask & pucks.rows[row]).bit_width()
  rightmost = u32(rays[right].mask & pucks.rows[row]).trailing_zeros() - 1
  [
    u8(max(Int(rays[up].stop), top * max_side + column)),
    u8(min(Int(rays[down].stop), bottom * max_side + column)),
    u8(max(Int(rays[left].stop), row * max_side + leftmost)),
    u8(min(Int(rays[right].stop), row * max_side + rightmost)),
  ]
}

pub inline fn Occupancy.of(position: Position, puck_count: Int) -> Occupancy {
  require 1 <= puck_count <= max_pucks

  var pucks = Occupancy { rows: [0; max_side], columns: [0; max_side] }
  for slot in 0..puck_count {
    cell = cell_at(position, slot)
    pucks.rows[row_of(cell)] |= u16(1) << column_of(cell)
    pucks.columns[column_of(cell)] |= u16(1) << row_of(cell)
  }

  pucks
}
