// Leaves spare cones off a puzzle. The answer never touches one, but other games may: without it
// there may be a shorter answer, or @ may gain or lose a way to score alone. So each drawing with
// fewer cones is searched before it's accepted.
import ./puzzle { Puzzle }
import ./rink { Direction, Rink, Square }
import ./search { Limits, PositionLimit, Searcher }
import ./teamwork

// Some cones can only go together, so the best choice takes trying every group. That's up to 255
// searches for this many, which is as many cones as a default rink has.
const few_cones = 8

// Returns the same puzzle with fewer cones, if any can go.
pub fn thinned(puzzle: Puzzle, max_positions: PositionLimit) -> Puzzle {
  var searcher = Searcher.new(), spare = spare_cones(puzzle)
  if spare.size > few_cones {
    if without(puzzle, spare, edit searcher, max_positions) is some(bare) { return bare }
  }

  // A cone that has to stay may be free to go once another has gone, so it rejoins the queue.
  var best = copy puzzle, refusals = 0
  while spare.size > few_cones {
    if refusals == spare.size { return best }
    cone = spare.remove(0)
    if without(best, [cone], edit searcher, max_positions) is some(thinner) {
      best = thinner
      refusals = 0
    } else {
      spare.push(cone)
      refusals += 1
    }
  }

  for group in groups_of(spare) {
    if without(best, group, edit searcher, max_positions) is some(thinner) { return thinner }
  }

  best
}

// Lists every choice of one or more of these cones, with the largest first.
fn groups_of(cones: [Square]) -> List<List<Square>> {
  var groups = List<List<Square>>()
  for cone in cones {
    groups.append(groups.map(group => group + [cone]) + [[cone]])
  }

  groups.sorted_by(group => -group.size)
}

// A cone is spare if no slide of the answer stops with it just ahead.
fn spare_cones(puzzle: Puzzle) -> List<Square> {
  plays = puzzle.plays()
  puzzle.rink.cones.filter(
    cone => not plays.any(play => is_just_ahead(play.to, play.direction, cone))
  )
}

fn is_just_ahead(from: Square, direction: Direction, square: Square) -> Bool {
  square.row == from.row + direction.row_step
    and square.column == from.column + direction.column_step
}

// Returns the puzzle without these spare cones, or none if that would change its par or whether it
// needs teammates. It's also none if the search gives up, since par is then unknown.
fn without(
  puzzle: Puzzle,
  cones: [Square],
  edit searcher: Searcher,
  max_positions: PositionLimit,
) -> Puzzle? {
  // allow(slow-guard): checking a rink takes far less time than searching it.
  thinner = Rink { ..puzzle.rink, cones: puzzle.rink.cones.filter(cone => not cones.has(cone)) }
  if teamwork.can_score_alone(thinner) == puzzle.needs_teammates { return none }

  // The answer still scores, so only a shorter one can change par.
  match searcher.find_par(thinner, Limits { max_par: puzzle.par() - 1, max_positions }) {
    :over_par | :unsolvable => Puzzle(thinner, puzzle.answer)
    :par(_) | :too_large(_) => none
  }
}
