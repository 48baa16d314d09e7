// Why a search that has finished its layers up to some estimate has missed no game that short. This
// is only for proofs, and search.stet shows that its loop does what's described here.
import ./board { Board, board_after, cells_of, follows_the_game, starts_placed, stays_legal }
import ./distances { bounds_a_slide, bounds_the_last_slide, hopeless }
import ./position { Cell, cell_of }
import ./repeats {
  LastSlide, end_of, is_last_slide, repeats_a_position, start_of, turn_of, unknown,
}
import ./rink {
  Direction, Game, Rink, Slide, is_unsolvable, marked, needs_at_least, played, scores,
}
import ./steps { Tables, Way }

// A position that was visited, how many slides led to it, and the record of the last one.
pub spec data Visit { board: Board, depth: Int, last: LastSlide }

pub spec fn Visit.estimate(self, tables: Tables) -> Int { @depth + tables.bound_of(@board) }

pub spec fn reach(visits: [Visit], board: Board, depth: Int) -> Bool {
  any visit in visits { visit.board == board and visit.depth <= depth }
}

pub spec fn Visit.is_after(self, tables: Tables, parent: Visit) -> Bool {
  opaque

  @depth == parent.depth + 1
    and @board == parent.board.moved(start_of(@last), end_of(@last))
    and any way in 0..4 {
      is_last_slide(tables.rink(), parent.board, Direction.all[way], @last)
    }
}

pub spec fn Visit.is_sound(self, tables: Tables, visits: [Visit]) -> Bool {
  @depth >= 0
    and @board.is_legal(tables.rink())
    and (@last == unknown or any parent in visits { @is_after(tables, parent) })
}

// Whether every slide that the search makes at this rise leads to one of the visits.
pub spec fn Visit.is_expanded(self, tables: Tables, rise: Int, visits: [Visit]) -> Bool {
  opaque

  every from: Cell {
    every way in 0..4 {
      if @board.has(from) and tables.takes(@board, @last, rise, from, way) {
        reach(visits, @board.slid(tables.rink(), from, Direction.all[way]), @depth + 1)
      }
    }
  }
}

// Whether the layers up to this estimate are finished, and no slide in them scored.
pub spec fn are_settled(tables: Tables, visits: [Visit], estimate: Int) -> Bool {
  reach(visits, board_after(tables.rink(), []), 0) and every visit in visits {
    visit.is_sound(tables, visits)
      and (if visit.estimate(tables) <= estimate { not tables.can_score(visit.board) })
      and every rise in 0..3 {
        if visit.estimate(tables) + rise <= estimate { visit.is_expanded(tables, rise, visits) }
      }
  }
}

// A slide that stays within those layers leads to a visit, even if it was dropped as a repeat.
// Then the same position comes of a shorter game, or of one that ends with a later turn. That can't
// go on forever.
proof fn reaches_next(
  tables: Tables,
  visits: [Visit],
  estimate: Int,
  visit: Visit,
  from: Cell,
  way: Way,
) {
  require are_settled(tables, visits, estimate),
    visits.has(visit),
    visit.board.has(from),
    visit.depth >= 0

  spec (rink, direction) = (tables.rink(), Direction.all[way])
  spec next = visit.board.slid(rink, from, direction)

  require visit.depth + 1 + tables.bound_of(next) <= estimate
  decreases (visit.depth, 256 - turn_of(visit.board, from))

  claim reach(visits, next, visit.depth + 1)

  bounds_a_slide(tables.distances, visit.board, from, direction)
  rise = tables.bound_of(next) + 1 - tables.bound_of(visit.board)
  prove visit.is_expanded(tables, rise, visits)
  if tables.takes(visit.board, visit.last, rise, from, way) { return }
  if visit.board.landing(rink, from, direction) == from { return }

  // So it was dropped as a repeat, which needs a record of the slide before.
  prove visit.last != unknown
  parent = visits.first_where(parent => visit.is_after(tables, parent)) else visit
  prove visits.has(parent) and visit.is_after(tables, parent) and parent.is_sound(tables, visits)
  first = first_way(rink, parent.board, visit.last)
  repeats_a_position(rink, parent.board, Direction.all[first], visit.last, from, direction)
  if from == end_of(visit.last) {
    reaches_next(tables, visits, estimate, parent, start_of(visit.last), way)
    return
  }

  between = parent.board.slid(rink, from, direction)
  stays_legal(rink, parent.board, from, direction)
  bounds_a_slide(tables.distances, between, start_of(visit.last), Direction.all[first])
  reaches_next(tables, visits, estimate, parent, from, way)
  other = visit_for(visits, between, visit.depth)
  prove other.is_sound(tables, visits)
  reaches_next(tables, visits, estimate, other, start_of(visit.last), first)
}

spec fn first_way(rink: Rink, board: Board, last: LastSlide) -> Way {
  opaque

  require any way in 0..4 { is_last_slide(rink, board, Direction.all[way], last) }
  claim is_last_slide(rink, board, Direction.all[result], last)

  for way in 0..3 {
    if is_last_slide(rink, board, Direction.all[way], last) { return way }
  }

  3
}

spec fn visit_for(visits: [Visit], board: Board, depth: Int) -> Visit {
  opaque

  require reach(visits, board, depth)
  claim visits.has(result) and result.board == board and result.depth <= depth

  visits.first_where(visit => visit.board == board and visit.depth <= depth) else never
}

// The last slide of a game, as it looks on the board.
proof fn follows_last_slide(tables: Tables, slides: [Slide]) {
  require slides.size > 0

  spec (rink, earlier, last) = (tables.rink(), slides[..slides.size - 1], slides[slides.size - 1])
  spec (before, after) = (board_after(rink, earlier), board_after(rink, slides))
  claim before.is_legal(rink)
  claim if last.puck < rink.pucks.size {
    from = cells_of(played(rink, earlier))[last.puck]
    before.has(from) and after == before.slid(rink, from, last.direction)
  } else {
    after == before
  }

  claim tables.bound_of(before) <= tables.bound_of(after) + 1
  claim (tables.bound_of(before) == hopeless) == (tables.bound_of(after) == hopeless)
  claim if scores(rink, slides) and not scores(rink, earlier) {
    tables.bound_of(before) <= 1 and tables.can_score(before)
  }

  follows_the_game(rink, slides)
  follows_the_game(rink, earlier)
  prove scores(rink, slides) == (after.marked == cell_of(rink.goal))
  if last.puck < rink.pucks.size {
    bounds_a_slide(
      tables.distances,
      before,
      cells_of(played(rink, earlier))[last.puck],
      last.direction,
    )
    if scores(rink, slides) and not scores(rink, earlier) {
      bounds_the_last_slide(tables.distances, before, last.direction)
    }
  }
}

proof fn reaches_game(tables: Tables, visits: [Visit], estimate: Int, slides: [Slide]) {
  spec rink = tables.rink()

  require are_settled(tables, visits, estimate),
    slides.size + tables.bound_of(board_after(rink, slides)) <= estimate

  claim reach(visits, board_after(rink, slides), slides.size)

  if slides.size == 0 { return }
  (earlier, last) = (slides[..slides.size - 1], slides[slides.size - 1])
  follows_last_slide(tables, slides)
  reaches_game(tables, visits, estimate, earlier)
  if last.puck < rink.pucks.size {
    visit = visit_for(visits, board_after(rink, earlier), earlier.size)
    reaches_next(
      tables,
      visits,
      estimate,
      visit,
      cells_of(played(rink, earlier))[last.puck],
      Int(last.direction),
    )
  }
}

proof fn misses_no_game(tables: Tables, visits: [Visit], estimate: Int, slides: [Slide]) {
  require are_settled(tables, visits, estimate), slides.size <= estimate
  claim not scores(tables.rink(), slides)

  if slides.size == 0 { return }
  earlier = slides[..slides.size - 1]
  misses_no_game(tables, visits, estimate, earlier)
  follows_last_slide(tables, slides)
  if scores(tables.rink(), slides) {
    reaches_game(tables, visits, estimate, earlier)

    // The position before the last slide was visited, and none that was could score.
    prove not tables.can_score(
      visit_for(visits, board_after(tables.rink(), earlier), earlier.size).board
    )
  }
}

pub proof fn needs_more(tables: Tables, visits: [Visit], estimate: Int) {
  require are_settled(tables, visits, estimate)
  claim needs_at_least(tables.rink(), estimate + 1)

  prove every game: Game {
    if game.slides.size <= estimate { not scores(tables.rink(), game.slides) }
  } by {
    misses_no_game(tables, visits, estimate, game.slides)
  }
}

// With two empty layers in a row, every later one is empty too.
pub proof fn runs_dry(tables: Tables, visits: [Visit], estimate: Int) {
  require are_settled(tables, visits, estimate),
    every visit in visits { visit.estimate(tables) <= estimate - 2 }
  claim is_unsolvable(tables.rink())

  prove every game: Game { not scores(tables.rink(), game.slides) } by {
    misses_no_game(tables, visits, game.slides.size, game.slides)
  }
}

proof fn stays_hopeless(tables: Tables, slides: [Slide]) {
  spec rink = tables.rink()

  require tables.bound_of(board_after(rink, [])) == hopeless

  claim tables.bound_of(board_after(rink, slides)) == hopeless and not scores(rink, slides)

  if slides.size == 0 { return }
  stays_hopeless(tables, slides[..slides.size - 1])
  follows_last_slide(tables, slides)
}

// The bound is never too high.
pub proof fn bounds_the_start(tables: Tables) {
  spec start = board_after(tables.rink(), [])
  claim needs_at_least(tables.rink(), tables.bound_of(start))
  claim if tables.bound_of(start) == hopeless { is_unsolvable(tables.rink()) }

  starts_placed(tables.rink())
  needs_more(tables, [Visit { board: start, depth: 0, last: unknown }], tables.bound_of(start) - 1)
  if tables.bound_of(start) == hopeless {
    prove every game: Game { not scores(tables.rink(), game.slides) } by {
      stays_hopeless(tables, game.slides)
    }
  }
}
