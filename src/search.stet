// Finds a shortest solution, by A* search with partial expansion.
//
// A position's estimate is the slides that led to it, plus the bound on those that are left. A
// slide raises the estimate by 0, 1 or 2, which is called its rise. Positions are visited in layers
// of equal estimate, so a layer is made of the slides that rise by 2 from two layers back, by 1
// from the last layer, and by 0 from itself. A position is stored only when its own layer comes,
// which keeps the far larger layers beyond par out of memory.
//
// The bound is never too high, so the first layer that has a scoring slide is par.
part proofs/search

import ./board {
  are_alike, are_placed, board_after, board_of, cells_of, is_playable, placed_is_legal, plays_on,
  starts_placed,
}
import ./distances { bound_is_positive, hopeless }
import ./lanes { batch_size }
import ./layers { Visit, bounds_the_start, needs_more, reach, runs_dry }
import ./position { Cell, Position, Word, cell_at, cell_of, cells_in, pack, square_of }
import ./repeats { LastSlide }
import ./rink {
  Direction, Rink, Slide, Square, is_par, is_unsolvable, marked, max_side, needs_at_least, scores,
}
import ./steps { Steps, Tables, most_steps }
import ./visited { Visited, is_among }

// Visited positions are numbered by a u32, and a search may overshoot its limit by one batch.
pub type PositionLimit = Int where 1 <= it <= 4_000_000_000

pub data Limits { max_par: Int, max_positions: PositionLimit }

// What a search found. Once it has found par, `Searcher.answer` gives the slides.
pub type Finding =
  | par(Int)
  | unsolvable
  | over_par  // There's no solution within `max_par`, and may be none at all.
  // It reached `max_positions`. Any solution takes at least this many slides.
  | gave_up(at_least: Int)

// What each finding says of its rink. The largest `max_par` is no limit at all, so a search that's
// given it never ends in `over_par`.
pub spec fn Finding.is_true_of(self, rink: Rink, limits: Limits) -> Bool {
  match self {
    :par(par) => is_par(rink, par) and par <= limits.max_par
    :unsolvable => is_unsolvable(rink)
    :over_par => needs_at_least(rink, limits.max_par + 1) and limits.max_par < Int.max_value()
    :gave_up(at_least) => needs_at_least(rink, at_least)
  }
}

type Rise = u8 where it <= 2

// Some positions that were expanded together, and how many had been visited afterward.
type Batch { first: u32, size: u8, rise: Rise, reached: u32 }

// A word of type W has room for `most_pucks`. `batches` stands in for a link from each position to
// the one that it came from, which is found again by expanding its batch once more.
type Search<W: Word, most_pucks> {
  visited: Visited<W, 64 / most_pucks>,
  steps: Steps<W>,
  batches: List<Batch>,
  large_search: Size = 100_000,  // Only a test changes this.
  scorer: Size?,  // This is the position that the last search found a scoring slide from.
}

// Keeps its memory from one rink to the next.
pub type Searcher { narrow: Search<u32, 4>, wide: Search<u64, 8> }

pub fn Searcher.new() -> Searcher { Searcher { narrow: Search.new(), wide: Search.new() } }

pub fn Searcher.find_par(edit self, rink: Rink, limits: Limits) -> Finding {
  claim result.is_true_of(rink, limits)

  if rink.pucks.size <= 4 { @narrow.find_par(rink, limits) } else { @wide.find_par(rink, limits) }
}

// The last search has to have found this par for this rink. Retracing its steps isn't proved, so
// the answer is checked on every call.
pub fn Searcher.answer(edit self, rink: Rink, par: Int) -> List<Slide> {
  claim result.size == par and rink.is_solved_by(result)

  path = if rink.pucks.size <= 4 { @narrow.path(rink) } else { @wide.path(rink) }
  slides = slides_along(rink, path)
  if slides.size != par or not rink.is_solved_by(slides) { panic("the answer doesn't make par") }
  slides
}

fn Search.new<W: Word, most_pucks>() -> Search<W, most_pucks> {
  Search { visited: Visited.new(), steps: Steps.new(), batches: [], scorer: none }
}

fn Search.find_par<W: Word, most_pucks>(edit self, rink: Rink, limits: Limits) -> Finding {
  proved require most_pucks - 4 < rink.pucks.size <= most_pucks
  claim result.is_true_of(rink, limits)

  if @run(rink, limits, @large_search) is some(finding) { return finding }
  @run(rink, limits, Int.max_value()) else panic("nothing was forgotten")
}

// No layer is built on the one at `max_par`. So a search that's larger than `forgets_above` by then
// forgets the layer as it goes, whenever all that it has reached is followed up. It may then meet a
// position twice, which can't change the first answer, but makes its count too high. This returns
// none if it comes so near the limit that only the true count will do.
fn Search.run<W: Word, most_pucks>(
  edit self,
  rink: Rink,
  limits: Limits,
  forgets_above: Int,
) -> Finding? {
  proved require most_pucks - 4 < rink.pucks.size <= most_pucks, forgets_above >= 0
  claim if result is some(finding) { finding.is_true_of(rink, limits) }

  @visited.clear()
  @batches.clear()
  @scorer = none
  tables = Tables.new(rink)
  start = pack(rink.pucks)
  bound = tables.distances.bound(start, rink.pucks.size)
  proof packs_the_start(tables, start)
  proof bounds_the_start(tables)
  if bound == hopeless { return :unsolvable }
  @visited.add_all([W.of(start)], [repeats.unknown])
  spec var progress = Progress.at_start(tables, W.of(start), @visited)

  // These are indexes into the visited positions: where the last two layers and this one begin, and
  // the first position whose slides of rise 0 haven't been tried.
  var two_back = 0, one_back = 0, layer = 0, unfollowed = 0, forgotten = 0
  for estimate in Int(bound)..=limits.max_par {
    // The finished layers have ruled out every shorter game.
    invariant needs_at_least(rink, estimate) and progress.describes(tables, @visited)
    invariant progress.is_at(estimate, two_back, one_back, layer, two_back, unfollowed, 0)
    invariant forgotten == 0 and (layer == 0 or layer == @visited.size)

    // Two empty layers in a row end the search, so the estimate can't outrun the positions.
    invariant estimate <= Int(bound) + two_back + one_back + layer

    if estimate == limits.max_par and layer > forgets_above { @visited.set_mark() }
    earlier_batches = @batches.size
    var unrisen = two_back
    while unfollowed < @visited.size or unrisen < layer {
      // Only the last layer is ever forgotten.
      invariant if estimate < limits.max_par { forgotten == 0 and @visited.marked_size() is none }
      invariant @visited.marked_size() is none or @visited.marked_size() == layer
      invariant progress.is_at(estimate, two_back, one_back, layer, unrisen, unfollowed, forgotten)
      invariant progress.describes(tables, @visited)

      spec whole = @visited
      if unfollowed == @visited.size and @visited.rewind_if_full() {
        spec progress = progress.after_forgetting(tables, whole, @visited)
        forgotten += replace(edit unfollowed, layer) - layer
        @batches.truncate(earlier_batches)
      }

      // The repeats move the edges of the batches, so the true count may be up to a batch ahead.
      if forgotten > 0 and forgotten + @visited.size + most_steps > limits.max_positions {
        return none
      }

      if @visited.size > limits.max_positions { return :gave_up(estimate) }

      // Slides of rise 0 go first, since only they can score.
      (first, end, rise) = if unfollowed < @visited.size {
        next_batch(edit unfollowed, @visited.size, 0)
      } else if unrisen < one_back {
        next_batch(edit unrisen, one_back, 2)
      } else {
        next_batch(edit unrisen, layer, 1)
      }

      if @expand(tables, first, end, rise) is some(place) {
        proof makes_par(tables, progress, @visited.positions(), @visited.slides(), first + place)
        @scorer = first + place
        return :par(estimate)
      }

      spec earlier = @visited
      @visited.add_all(@steps.positions(), @steps.last_slides())
      spec progress = progress.after_steps(tables, first, end, rise, earlier, @steps, @visited)
      reached = u32(@visited.size)
      @batches.push(Batch { first: u32(first), size: u8(end - first), rise, reached })
    }

    proof ends_a_layer(tables, progress, @visited)
    spec progress = progress.after_layer(tables, @visited)
    (two_back, one_back, layer) = (one_back, layer, @visited.size)
    if two_back == layer and forgotten == 0 { return :unsolvable }
  }

  :over_par
}

// Each number of pucks gets its own code, with the loops over them unrolled.
inline fn Search.expand<W: Word, most_pucks>(
  edit self,
  tables: Tables,
  first: Size,
  end: Size,
  rise: u8,
) -> Int? {
  proved require most_pucks - 4 < tables.puck_count <= most_pucks, rise <= 2
  claim identical(@visited, old @visited)
  claim if end <= @visited.size {
    is_expansion(tables, @visited, first, end, rise, @steps, result)
  }

  match most_pucks - tables.puck_count {
    0 => @expand_pucks<most_pucks>(tables, first, end, rise)
    1 => @expand_pucks<most_pucks - 1>(tables, first, end, rise)
    2 => @expand_pucks<most_pucks - 2>(tables, first, end, rise)
    else => @expand_pucks<most_pucks - 3>(tables, first, end, rise)
  }
}

// So does a short rink, whose tables take half as many shuffles to read.
inline fn Search.expand_pucks<W: Word, most_pucks, puck_count>(
  edit self,
  tables: Tables,
  first: Size,
  end: Size,
  rise: u8,
) -> Int? {
  proved require tables.puck_count == puck_count, rise <= 2
  claim identical(@visited, old @visited)
  claim if end <= @visited.size {
    is_expansion(tables, @visited, first, end, rise, @steps, result)
  }

  (batch, last_slides) = @visited.batch_at(first)

  if tables.height <= 8 {
    @steps.expand<puck_count, 8>(tables, batch, last_slides, end - first, rise)
  } else {
    @steps.expand<puck_count, max_side>(tables, batch, last_slides, end - first, rise)
  }
}

// Returns the positions from the start to the one that scores.
fn Search.path<W: Word, most_pucks>(edit self, rink: Rink) -> List<Position> {
  proved require most_pucks - 4 < rink.pucks.size <= most_pucks

  tables = Tables.new(rink)
  var at = @scorer else panic("the last search found par")
  var path: List<Position> = [@visited.positions()[at].position()]
  while at != 0 {
    batch = @batches[@batches.partition_point(batch => batch.reached <= at)]
    _ = @expand(tables, batch.first, Int(batch.first) + batch.size, batch.rise)
    step = @steps.positions().find(@visited.positions()[at]) else panic("its batch reached it")
    at = batch.first + @steps.source_of(step)
    path.push(@visited.positions()[at].position())
  }

  path.reverse()
  path
}

inline fn next_batch(edit cursor: Int, end: Int, rise: u8) -> (Int, Int, u8) {
  first = cursor
  cursor = min(first + batch_size, end)
  (first, cursor, rise)
}

// Packing forgets which teammate is which, so this follows the lettered pucks along the path, and
// adds the slide that scores.
fn slides_along(rink: Rink, path: [Position]) -> List<Slide> {
  var pucks = copy rink.pucks, slides = List<Slide>()
  for next in path[1..] {
    squares = List.filled_by(pucks.size, slot => square_of(cell_at(next, slot)))
    puck = pucks.find_where(square => not squares.has(square)) else panic("no puck moved")
    to = squares.first_where(square => not pucks.has(square)) else panic("no puck arrived")
    slides.push(Slide { puck, direction: direction_between(pucks[puck], to) })
    pucks[puck] = to
  }

  slides + [Slide { puck: marked, direction: direction_between(pucks[marked], rink.goal) }]
}

fn direction_between(from: Square, to: Square) -> Direction {
  if to.row == from.row {
    if to.column < from.column { :left } else { :right }
  } else {
    if to.row < from.row { :up } else { :down }
  }
}
