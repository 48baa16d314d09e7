// Says whether par is still on after some slides, and what would keep it on. There may be far too
// many answers to list, so it searches from wherever the slides have left the pucks.
import ./puzzle { Puzzle }
import ./rink { Direction, Rink, Slide, marked }
import ./search { Limits, PositionLimit, Searcher }

// A search reached `max_positions`.
pub type GaveUp {}

// The slide that lost par, counting from 1, and one that would have kept it.
pub data Loss { number: Int, instead: Slide }

// Entries go through the same few positions, so `known` keeps what each search found: whether a
// rink can be solved within so many slides.
pub type Coach {
  pub readonly rink: Rink,
  pub readonly par: Int,
  max_positions: PositionLimit,
  searcher: Searcher,
  known: Map<(Rink, Int), Bool>,
}

pub fn Coach.new(puzzle: Puzzle, max_positions: PositionLimit) -> Coach {
  Coach {
    rink: puzzle.rink,
    par: puzzle.par(),
    max_positions,
    searcher: Searcher.new(),
    known: Map(),
  }
}

// Returns none if par is still on after all of these slides.
pub fn Coach.find_loss(edit self, slides: [Slide]) -> Loss? {
  for done in 0..slides.size {
    if not @is_par_on(slides[..=done]) {
      return Loss { number: done + 1, instead: @suggest(slides[..done]) }
    }
  }

  none
}

// Par has to be on after these slides, and not yet made.
pub fn Coach.suggest(edit self, slides: [Slide]) -> Slide {
  for puck in 0..@rink.pucks.size {
    for direction in Direction.all {
      slide = Slide { puck, direction }
      if @is_par_on(slides + [slide]) { return slide }
    }
  }

  panic("par is on, so some slide keeps it on")
}

fn Coach.is_par_on(edit self, slides: [Slide]) -> Bool {
  pucks = @rink.pucks_after(slides)
  if pucks[marked] == @rink.goal { return slides.size == @par }

  // Nothing beats par, so the rest of a game that's within it makes it exactly.
  @can_solve(Rink { ..@rink, pucks }, @par - slides.size)
}

fn Coach.can_solve(edit self, rink: Rink, most_slides: Int) -> Bool {
  if @known.get((rink, most_slides)) is some(answer) { return answer }

  limits = Limits { max_par: most_slides, max_positions: @max_positions }
  answer = match @searcher.find_par(rink, limits) {
    :par(_) => true
    :unsolvable | :over_par => false
    :too_large(_) => fail GaveUp {}
  }

  @known[(rink, most_slides)] = answer
  answer
}
