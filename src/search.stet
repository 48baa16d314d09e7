// Finds a shortest solution, by A* search with partial expansion.
//
// A position's estimate is the slides that led to it, plus the bound on those that are left. A
// slide raises the estimate by 0, 1 or 2, which is called its rise. Positions are visited in layers
// of equal estimate, so a layer is made of the slides that rise by 2 from two layers back, by 1
// from the last layer, and by 0 from itself. A position is stored only when its own layer comes,
// which keeps the far larger layers beyond par out of memory.
//
// The bound is never too high, so the first layer that has a scoring slide is par.
import ./distances { Distances, hopeless }
import ./position {
  Cell, Position, cell_at, cell_of, drop_teammate, lift_teammate, move_marked, pack, square_of,
}
import ./rays { Occupancy, Rays }
import ./rink { Direction, Rink, Slide, Square, marked, max_pucks }
import ./visited { Step, Visited }

// Positions are expanded this many at a time, so that their hash slots can be fetched together.
const batch_size = 32
const most_steps = batch_size * max_pucks * 4

// Visited positions are numbered by a u32, and a search may overshoot its limit by one batch.
pub type PositionLimit = Int where 1 <= it <= 4_000_000_000

pub data Limits { max_par: Int, max_positions: PositionLimit }

pub type Outcome =
  | solved(List<Slide>)
  | unsolvable
  | over_par  // There's no solution within `max_par`, and may be none at all.
  // It reached `max_positions`. Any solution takes at least this many slides.
  | too_large(at_least: Int)

type Tables { goal: Cell, rays: Rays, distances: Distances }

pub fn solve(rink: Rink, limits: Limits) -> Outcome {
  tested claim if result is :solved(slides) {
    rink.is_solved_by(slides) and slides.size <= limits.max_par
  }

  // Each number of pucks gets its own code, with the loops over them unrolled.
  match rink.pucks.size {
    1 => search<1>(rink, limits)
    2 => search<2>(rink, limits)
    3 => search<3>(rink, limits)
    4 => search<4>(rink, limits)
    5 => search<5>(rink, limits)
    6 => search<6>(rink, limits)
    7 => search<7>(rink, limits)
    else => search<8>(rink, limits)
  }
}

fn search<puck_count>(rink: Rink, limits: Limits) -> Outcome {
  rays = Rays.new(rink)
  tables = Tables { goal: cell_of(rink.goal), distances: Distances.new(rink, rays), rays }
  start = pack(rink.pucks)
  bound = tables.distances.bound(start, puck_count)
  if bound == hopeless { return :unsolvable }

  var visited = Visited.new(start), steps = [Step { position: 0, parent: 0 }; most_steps]

  // These are indexes into the visited positions: where the last two layers and this one begin, and
  // the first position whose slides of rise 0 haven't been tried.
  var two_back = 0, one_back = 0, layer = 0, unfollowed = 0
  for estimate in Int(bound)..=limits.max_par {
    var unrisen = two_back
    while unfollowed < visited.positions.size or unrisen < layer {
      if visited.positions.size > limits.max_positions { return :too_large(estimate) }

      // Slides of rise 0 go first, since only they can score.
      (first, end, rise) = if unfollowed < visited.positions.size {
        next_batch(edit unfollowed, visited.positions.size, 0)
      } else if unrisen < one_back {
        next_batch(edit unrisen, one_back, 2)
      } else {
        next_batch(edit unrisen, layer, 1)
      }

      match expand<puck_count>(tables, visited.positions[first..end], first, rise, edit steps) {
        :steps(count) => visited.add_all(steps[..count])
        :scores_from(index) => return :solved(slides_along(rink, visited.path_to(index)))
      }
    }

    (two_back, one_back, layer) = (one_back, layer, visited.positions.size)
    if two_back == layer { return :unsolvable }
  }

  :over_par
}

inline fn next_batch(edit cursor: Int, end: Int, rise: u8) -> (Int, Int, u8) {
  first = cursor
  cursor = min(first + batch_size, end)
  (first, cursor, rise)
}

type Expansion = steps(count: Size) | scores_from(index: Size)

// Writes the slides that have this rise to `steps`. `first` is the index of the batch's first
// position.
simd fn expand<puck_count>(
  tables: Tables,
  batch: [Position],
  first: Size,
  rise: u8,
  edit steps: [Step; most_steps],
) -> Expansion {
  // Which slides are wanted can't be predicted, so each is written, and kept by counting it.
  var count = 0
  for offset, position in batch {
    parent = u32(first + offset)
    pucks = Occupancy.of(position, puck_count)
    bound = tables.distances.bound(position, puck_count)
    wanted = bound - 1 + rise

    marked_cell = cell_at(position, marked)
    for to in tables.rays.landings(marked_cell, pucks) {
      if to == tables.goal { return :scores_from(first + offset) }
      after = move_marked(position, to)
      steps[count] = Step { position: after, parent }
      count += Int((to != marked_cell) & (tables.distances.bound(after, puck_count) == wanted))
    }

    by_teammate = tables.distances.with_teammate[marked_cell]
    for slot in 1..puck_count {
      from = cell_at(position, slot)

      // Only a teammate that the bound is counting on can change it.
      if rise != 1 and by_teammate[from] != bound { continue }
      lifted = lift_teammate(position, slot)
      without = tables.distances.bound(lifted, puck_count - 1)
      for to in tables.rays.landings(from, pucks) {
        steps[count] = Step { position: drop_teammate(lifted, puck_count, to), parent }
        count += Int((to != from) & (min(without, by_teammate[to]) == wanted))
      }
    }
  }

  :steps(count)
}

// Packing forgets which teammate is which, so this follows the lettered pucks along the path, and
// adds the slide that scores.
fn slides_along(rink: Rink, path: [Position]) -> List<Slide> {
  var pucks = copy rink.pucks, slides = List<Slide>()
  for next in path[1..] {
    squares = List.filled_by(pucks.size, slot => square_of(cell_at(next, slot)))
    puck = pucks.find_where(square => not squares.has(square)) else panic("no puck moved")
    to = squares.first_where(square => not pucks.has(square)) else panic("no puck arrived")
    slides.push(Slide { puck, direction: direction_between(pucks[puck], to) })
    pucks[puck] = to
  }

  slides + [Slide { puck: marked, direction: direction_between(pucks[marked], rink.goal) }]
}

fn direction_between(from: Square, to: Square) -> Direction {
  if to.row == from.row {
    if to.column < from.column { :left } else { :right }
  } else {
    if to.row < from.row { :up } else { :down }
  }
}
