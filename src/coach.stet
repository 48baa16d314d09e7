// Says whether par is still on after some slides, and what would keep it on. There may be far too
// many answers to list, so it searches from wherever the slides have left the pucks.
part proofs/coach

import ./puzzle { Puzzle }
import ./rink { Direction, Game, Rink, Slide, is_par, marked, needs_at_least, played, scores }
import ./search { Limits, PositionLimit, Searcher }

// A search reached `max_positions`.
pub type GaveUp {}

// The slide that lost par, counting from 1, and one that would have kept it.
pub data Loss { number: Int, instead: Slide }

// Entries go through the same few positions, so `known` keeps what each search found: whether a
// rink can be solved within so many slides.
pub type Coach {
  pub readonly rink: Rink,
  pub readonly par: Int,
  max_positions: PositionLimit,
  searcher: Searcher,
  known: Map<(Rink, Int), Bool>,
}
  claim is_par(@rink, @par)
  claim every key, answer in @known { answer == not needs_at_least(key.0, key.1 + 1) }

pub fn Coach.new(puzzle: Puzzle, max_positions: PositionLimit) -> Coach {
  claim result.rink == puzzle.rink and result.par == puzzle.answer.size

  Coach {
    rink: puzzle.rink,
    par: puzzle.par(),
    max_positions,
    searcher: Searcher.new(),
    known: Map(),
  }
}

// Returns none if par is still on after all of these slides.
pub fn Coach.find_loss(edit self, slides: [Slide]) -> Loss? {
  claim @rink == old @rink and @par == old @par
  claim if succeeds {
    match result {
      some(loss) => loss.is_true_of(@rink, @par, slides)
      none => is_on(@rink, @par, slides)
    }
  }

  for done in 0..slides.size {
    if not @is_par_on(slides[..=done]) {
      return Loss { number: done + 1, instead: @suggest(slides[..done]) }
    }
  }

  none
}

// Par has to be on after these slides, and not yet made.
pub fn Coach.suggest(edit self, slides: [Slide]) -> Slide {
  claim @rink == old @rink and @par == old @par
  claim if succeeds { is_first_to_keep(@rink, @par, slides, result) }

  for puck in 0..@rink.pucks.size {
    for direction in Direction.all {
      slide = Slide { puck, direction }
      if @is_par_on(slides + [slide]) { return slide }
    }
  }

  panic("par is on, so some slide keeps it on")
}

fn Coach.is_par_on(edit self, slides: [Slide]) -> Bool {
  claim @rink == old @rink and @par == old @par
  claim if succeeds { result == is_on(@rink, @par, slides) }

  pucks = @rink.pucks_after(slides)
  if pucks[marked] == @rink.goal {
    proof ends_at_the_goal(@rink, @par, slides)
    return slides.size == @par
  }

  // Nothing beats par, so the rest of a game that's within it makes it exactly.
  // allow(slow-guard): checking a rink takes far less time than searching it.
  later = Rink { ..@rink, pucks }
  proof is_on_if_the_rest_fits(@rink, @par, slides, later)
  @can_solve(later, @par - slides.size)
}

fn Coach.can_solve(edit self, rink: Rink, most_slides: Int) -> Bool {
  claim @rink == old @rink and @par == old @par
  claim if succeeds { result == not needs_at_least(rink, most_slides + 1) }

  if @known.get((rink, most_slides)) is some(answer) { return answer }

  limits = Limits { max_par: most_slides, max_positions: @max_positions }
  answer = match @searcher.find_par(rink, limits) {
    :par(_) => true
    :unsolvable | :over_par => false
    :gave_up(_) => fail GaveUp {}
  }

  @known[(rink, most_slides)] = answer
  answer
}

// Par is on while the slides so far begin some answer that makes par.
pub spec fn is_on(rink: Rink, par: Int, slides: [Slide]) -> Bool {
  any rest: Game {
    slides.size + rest.slides.size == par and scores(rink, slides + rest.slides)
  }
}

// Whether `next` keeps par on, and no slide does that's before it by puck and then by direction.
pub spec fn is_first_to_keep(rink: Rink, par: Int, slides: [Slide], next: Slide) -> Bool {
  next.puck < rink.pucks.size and is_on(rink, par, slides + [next]) and every other: Slide {
    if other.puck < next.puck
        or (other.puck == next.puck and Int(other.direction) < Int(next.direction)) {
      not is_on(rink, par, slides + [other])
    }
  }
}

// The slide that lost par is the first after which it isn't on.
pub spec fn Loss.is_true_of(self, rink: Rink, par: Int, slides: [Slide]) -> Bool {
  1 <= @number <= slides.size
    and (every count in 0..@number { is_on(rink, par, slides[..count]) })
    and not is_on(rink, par, slides[..@number])
    and is_first_to_keep(rink, par, slides[..@number - 1], @instead)
}
