// Leaves spare cones off a puzzle. The answer never touches one, but other games may: without it
// there may be a shorter answer, or @ may gain or lose a way to score alone. So each drawing with
// fewer cones is searched before it's accepted.
part proofs/thinning

import ./puzzle { Puzzle }
import ./rink { Direction, Rink, Slide, Square, played }
import ./search { Limits, PositionLimit, Searcher }
import ./teamwork

// Some cones can only go together, so the best choice takes trying every group. That's up to 255
// searches for this many, which is as many cones as a default rink has.
const few_cones = 8

// Returns the same puzzle with fewer cones, if any can go.
pub fn thinned(puzzle: Puzzle, max_positions: PositionLimit) -> Puzzle {
  claim only_lacks_spare_cones(result, puzzle)

  // Each slide of the answer stops on the same square, against the same thing.
  claim every count in 0..=puzzle.answer.size {
    ends_alike(result.rink, puzzle.rink, puzzle.answer[..count])
  } by {
    plays_alike(result, puzzle, count)
  }

  var searcher = Searcher.new(), spare = spare_cones(puzzle)
  if spare.size > few_cones {
    if without(puzzle, spare, edit searcher, max_positions) is some(bare) { return bare }
  }

  // A cone that has to stay may be free to go once another has gone, so it rejoins the queue.
  var best = copy puzzle, refusals = 0
  while spare.size > few_cones {
    invariant only_lacks_spare_cones(best, puzzle)
    invariant every cone in spare { is_spare(puzzle, cone) }

    if refusals == spare.size { return best }
    cone = spare.remove(0)
    if without(best, [cone], edit searcher, max_positions) is some(thinner) {
      best = thinner
      refusals = 0
    } else {
      spare.push(cone)
      refusals += 1
    }
  }

  for group in groups_of(spare) {
    if without(best, group, edit searcher, max_positions) is some(thinner) { return thinner }
  }

  best
}

// Lists every choice of one or more of these cones, with the largest first.
fn groups_of(cones: [Square]) -> List<List<Square>> {
  claim every group in result {
    every cone in group { cones.has(cone) }
  }

  var groups = List<List<Square>>()
  for cone in cones {
    groups.append(groups.map(group => group + [cone]) + [[cone]])
  }

  groups.sorted_by(group => -group.size)
}

fn spare_cones(puzzle: Puzzle) -> List<Square> {
  claim every cone in result { is_spare(puzzle, cone) }
  claim every cone in puzzle.rink.cones {
    if is_spare(puzzle, cone) { result.has(cone) }
  }

  plays = puzzle.plays()
  puzzle.rink.cones.filter(
    cone => not plays.any(play => is_just_ahead(play.to, play.direction, cone))
  )
}

fn is_just_ahead(from: Square, direction: Direction, square: Square) -> Bool {
  square.row == from.row + direction.row_step
    and square.column == from.column + direction.column_step
}

// Returns the puzzle without these spare cones, or none if that would change its par or whether it
// needs teammates. It's also none if the search gives up, since par is then unknown.
fn without(
  puzzle: Puzzle,
  cones: [Square],
  edit searcher: Searcher,
  max_positions: PositionLimit,
) -> Puzzle? {
  claim if result is some(thinner) {
    differs_only_in_cones(thinner, puzzle) and every square: Square {
      thinner.rink.cones.has(square) == (puzzle.rink.cones.has(square) and not cones.has(square))
    }
  }

  // allow(slow-guard): checking a rink takes far less time than searching it.
  thinner = Rink { ..puzzle.rink, cones: puzzle.rink.cones.filter(cone => not cones.has(cone)) }
  if teamwork.needs_teammates_fast(thinner) != puzzle.needs_teammates { return none }

  // The answer still scores, so only a shorter one can change par.
  match searcher.find_par(thinner, Limits { max_par: puzzle.par() - 1, max_positions }) {
    :over_par | :unsolvable => Puzzle(thinner, puzzle.answer)
    :par(_) | :gave_up(_) => none
  }
}

// A Puzzle's par and billing are true of its own rink, so the sheet stays true of the new drawing.
spec fn differs_only_in_cones(thinner: Puzzle, puzzle: Puzzle) -> Bool {
  (thinner.rink.width, thinner.rink.height) == (puzzle.rink.width, puzzle.rink.height)
    and thinner.rink.goal == puzzle.rink.goal
    and thinner.rink.pucks == puzzle.rink.pucks
    and thinner.answer == puzzle.answer
    and thinner.needs_teammates == puzzle.needs_teammates
}

// No cone is added or moved, and one that isn't spare always stays.
spec fn only_lacks_spare_cones(thinner: Puzzle, puzzle: Puzzle) -> Bool {
  differs_only_in_cones(thinner, puzzle)
    and (every cone in thinner.rink.cones { puzzle.rink.cones.has(cone) })
    and every cone in puzzle.rink.cones { thinner.rink.cones.has(cone) or is_spare(puzzle, cone) }
}

// A cone is spare if no slide of the answer stops with it just ahead.
spec fn is_spare(puzzle: Puzzle, cone: Square) -> Bool {
  every i in 0..puzzle.answer.size { not ends_against(puzzle.rink, puzzle.answer[..=i], cone) }
}

// Whether these slides leave the pucks on the same squares of both rinks, and the last one has a
// cone just ahead on both or on neither.
spec fn ends_alike(thinner: Rink, rink: Rink, slides: [Slide]) -> Bool {
  played(thinner, slides) == played(rink, slides) and every square: Square {
    if ends_against(rink, slides, square) { thinner.cones.has(square) == rink.cones.has(square) }
  }
}

// Whether the last of these slides stops with this square just ahead.
spec fn ends_against(rink: Rink, slides: [Slide], square: Square) -> Bool {
  last = slides.last() else return false
  stop = played(rink, slides).get(last.puck) else return false
  (square.row, square.column)
    == (stop.row + last.direction.row_step, stop.column + last.direction.column_step)
}
