// A lower bound on the slides that a position still needs.
//
// The table is exact for a relaxed game, in which pucks ignore each other and may stop anywhere,
// but the marked puck's last slide still needs a backstop just past the goal. That's either the
// boards, a cone, or a teammate, whose slides to get there are counted too. Counting those leaves
// about a third as many positions to search.
//
// The search relies on two things: the bound is never too high, and one slide changes it by at most
// one. The second holds because a relaxed slide can always be undone.
import ./position { Cell, Position, cell_at, cell_count, cell_of }
import ./rays { Rays }
import ./rink { Direction, Rink, marked, max_pucks, max_side }

// Not even the relaxed game can be won.
pub const hopeless: u8 = 255

// One puck's distance is counted up to here, so that the sum of two is never taken for `hopeless`.
// A lower number is still a lower bound.
const farthest: u8 = 127

pub type ByCell = [u8; cell_count]

// Both are indexed by the marked puck's cell. `alone` is for finishing against the boards or a
// cone, and `with_teammate` for finishing against the teammate that's on each cell.
pub type Distances { pub readonly alone: ByCell, pub readonly with_teammate: List<ByCell> }

pub simd fn Distances.new(rink: Rink, rays: Rays) -> Distances {
  goal = cell_of(rink.goal)
  var alone = [hopeless; cell_count]
  var with_teammate = List.filled(rink.height * max_side, alone)
  for finish in Direction.all {
    run_up = relaxed_distances(rays, cells_crossed(rays, goal, finish.opposite()), 1)
    if rink.ice_ahead(rink.goal, finish) is some(backstop) {
      parking = relaxed_distances(rays, [cell_of(backstop)], 0)
      for cell, edit by_teammate in with_teammate {
        slides = run_up[cell]
        if slides == hopeless { continue }
        for other in 0..cell_count {
          by_teammate[other] = min(by_teammate[other], parking[other].saturating_add(slides))
        }
      }
    } else {
      for cell in 0..cell_count { alone[cell] = min(alone[cell], run_up[cell]) }
    }
  }

  Distances { alone, with_teammate }
}

// The marked puck mustn't be in the goal already.
pub inline fn Distances.bound(self, position: Position, puck_count: Int) -> u8 {
  require 1 <= puck_count <= max_pucks

  cell = cell_at(position, marked)
  var least = @alone[cell]
  for slot in 1..puck_count {
    least = min(least, @with_teammate[cell][cell_at(position, slot)])
  }

  least
}

fn cells_crossed(rays: Rays, from: Cell, direction: Direction) -> List<Cell> {
  var cells = List<Cell>(), cell = from
  while cell != rays.stop(from, direction) {
    cell = u8(Int(cell) + stride_of(direction))
    cells.push(cell)
  }

  cells
}

inline fn stride_of(direction: Direction) -> Int {
  direction.row_step * max_side + direction.column_step
}

// Counts the relaxed slides from each cell to the nearest target, breadth first, beginning at
// `base`.
fn relaxed_distances(rays: Rays, targets: [Cell], base: u8) -> ByCell {
  var distances = [hopeless; cell_count], queue = [u8(0); cell_count + 1], queued = targets.size
  queue[..queued].copy_from(targets)
  for target in targets { distances[target] = base }

  // A stretch of ice is swept only once. It's known by its top or left end.
  var is_swept = [[false; cell_count]; 2], done = 0
  while done < queued {
    from = queue[done]
    done += 1
    next = min(distances[from] + 1, farthest)
    for axis, direction in [Direction.down, Direction.right] {
      end = rays.stop(from, direction.opposite())
      if is_swept[axis][end] { continue }
      is_swept[axis][end] = true
      for cell in Int(end)..=Int(rays.stop(from, direction)) by stride_of(direction) {
        queue[queued] = u8(cell)
        queued += Int(distances[cell] == hopeless)
        distances[cell] = min(distances[cell], next)
      }
    }
  }

  distances
}
