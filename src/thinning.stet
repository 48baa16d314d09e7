// Leaves spare cones off a puzzle. The answer never touches one, but other games may: without it
// there may be a shorter answer, or @ may gain or lose a way to score alone. So each drawing with
// fewer cones is searched before it's accepted.
import ./puzzle { Puzzle }
import ./rink { Direction, Rink, Square }
import ./search { Limits, PositionLimit, Searcher }
import ./teamwork

// A cone is spare if no slide of the answer stops with it just ahead.
fn spare_cones(puzzle: Puzzle) -> List<Square> {
  plays = puzzle.plays()
  puzzle.rink.cones.filter(
    cone => not plays.any(play => is_just_ahead(play.to, play.direction, cone))
  )
}

fn is_just_ahead(from: Square, direction: Direction, square: Square) -> Bool {
  square.row == from.row + direction.row_step
    and square.column == from.column + direction.column_step
}

// Returns the puzzle without these spare cones, or none if that would change its par or whether it
// needs teammates. It's also none if the search gives up, since par is then unknown.
fn without(
  puzzle: Puzzle,
  cones: [Square],
  edit searcher: Searcher,
  max_positions: PositionLimit,
) -> Puzzle? {
  thinner = Rink { ..puzzle.rink, cones: puzzle.rink.cones.filter(cone => not cones.has(cone)) }
  if teamwork.can_score_alone(thinner) == puzzle.needs_teammates { return none }

  // The answer still scores, so only a shorter one can change par.
  match searcher.find_par(thinner, Limits { max_par: puzzle.par() - 1, max_positions }) {
    :over_par | :unsolvable => Puzzle(thinner, puzzle.answer)
    :par(_) | :too_large(_) => none
  }
}
