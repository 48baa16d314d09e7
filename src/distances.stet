// A lower bound on the slides that a position still needs.
//
// The table is exact for a relaxed game, in which pucks ignore each other and may stop anywhere,
// but the marked puck's last slide still needs a backstop just past the goal. That's either the
// boards, a cone, or a teammate, whose slides to get there are counted too. Counting those leaves
// about a third as many positions to search.
//
// The search relies on two things: the bound is never too high, and one slide changes it by at most
// one. The second holds because a relaxed slide can always be undone.
import ./lanes { ByCell }
import ./position { Cell, Position, cell_at, cell_count, cell_of }
import ./rays { Rays }
import ./rink { Direction, Rink, marked, max_pucks, max_side }

// Not even the relaxed game can be won.
pub const hopeless: u8 = 255

// One puck's distance is counted up to here, so that the sum of two is never taken for `hopeless`.
// A lower number is still a lower bound.
const farthest: u8 = 127

// One puck's relaxed distances, for each direction of the last slide.
//
// `codes` has all four in a byte, as Gray codes of two bits: the first bits in the
// low half, and the second ones above them. A slide changes a distance by at most one, so it
// flips at most one of the two, and which one says whether it came closer.
pub type Role { pub readonly by_finish: [ByCell; 4], pub readonly codes: ByCell }

// `run_up` is for the marked puck, and counts the slide that scores. `parking` is for a teammate,
// and is 0 everywhere if the boards or a cone are the backstop, as `unaided` then is too.
pub type Distances {
  pub readonly run_up: Role,
  pub readonly parking: Role,
  pub readonly unaided: [u8; 4],
}

pub simd fn Distances.new(rink: Rink, rays: Rays) -> Distances {
  goal = cell_of(rink.goal)
  var run_up = [[u8(0); cell_count]; 4], parking = copy run_up, unaided = [u8(0); 4]
  for index, finish in Direction.all {
    run_up[index] = relaxed_distances(rays, cells_crossed(rays, goal, finish.opposite()), 1)
    if rink.ice_ahead(rink.goal, finish) is some(backstop) {
      parking[index] = relaxed_distances(rays, [cell_of(backstop)], 0)
      unaided[index] = hopeless
    }
  }

  Distances { run_up: Role.new(run_up), parking: Role.new(parking), unaided }
}

inline fn Role.new(by_finish: [ByCell; 4]) -> Role {
  var codes = [u8(0); cell_count]
  for finish in 0..4 {
    for cell in 0..cell_count {
      slides = by_finish[finish][cell] & 3
      gray = slides ^ (slides >> 1)
      codes[cell] |= (if gray & 1 == 0 { 0 } else { u8(0x01) << finish })
        | (if gray & 2 == 0 { 0 } else { u8(0x10) << finish })
    }
  }

  Role { by_finish, codes }
}

// Returns the bits of a code that flip when a slide comes closer. The rest flip when it goes away.
pub inline fn closer_bits(code: u8) -> u8 { code ^ code.rotate_left(4) ^ 0xf0 }

// Returns both of a code's bits for one direction of the last slide.
pub inline fn finish_bits(finish: Int) -> u8 {
  require 0 <= finish < 4

  u8(0x11) << finish
}

// The marked puck mustn't be in the goal already.
pub fn Distances.bound(self, position: Position, puck_count: Int) -> u8 {
  require 1 <= puck_count <= max_pucks

  var least = hopeless
  for finish in 0..4 {
    var parking = @unaided[finish]
    for slot in 1..puck_count {
      parking = min(parking, @parking.by_finish[finish][cell_at(position, slot)])
    }

    least = min(least, @run_up.by_finish[finish][cell_at(position, marked)].saturating_add(parking))
  }

  least
}

fn cells_crossed(rays: Rays, from: Cell, direction: Direction) -> List<Cell> {
  var cells = List<Cell>(), cell = from
  while cell != rays.stop(from, direction) {
    cell = u8(Int(cell) + stride_of(direction))
    cells.push(cell)
  }

  cells
}

inline fn stride_of(direction: Direction) -> Int {
  direction.row_step * max_side + direction.column_step
}

// Counts the relaxed slides from each cell to the nearest target, breadth first, beginning at
// `base`.
fn relaxed_distances(rays: Rays, targets: [Cell], base: u8) -> ByCell {
  var distances = [hopeless; cell_count], queue = [u8(0); cell_count + 1], queued = targets.size
  queue[..queued].copy_from(targets)
  for target in targets { distances[target] = base }

  // A stretch of ice is swept only once. It's known by its top or left end.
  var is_swept = [[false; cell_count]; 2], done = 0
  while done < queued {
    from = queue[done]
    done += 1
    next = min(distances[from] + 1, farthest)
    for axis, direction in [Direction.down, Direction.right] {
      end = rays.stop(from, direction.opposite())
      if is_swept[axis][end] { continue }
      is_swept[axis][end] = true
      for cell in Int(end)..=Int(rays.stop(from, direction)) by stride_of(direction) {
        queue[queued] = u8(cell)
        queued += Int(distances[cell] == hopeless)
        distances[cell] = min(distances[cell], next)
      }
    }
  }

  distances
}
