// A rink with an answer that has been checked against the rules. Only a Puzzle can be printed.
import ./rink { Direction, Puck, Rink, Slide, Square, is_par, needs_at_least, played, scores }
import ./teamwork { has_solo_solution }

pub type Puzzle {
  pub readonly rink: Rink,
  pub readonly answer: List<Slide>,
  pub readonly needs_teammates: Bool,
} where not rink.pucks.has(rink.goal)
  // The answer scores, and nobody can beat it.
  claim scores(@rink, @answer) and needs_at_least(@rink, @answer.size)
  claim @needs_teammates == not has_solo_solution(@rink)

// The answer comes from the search, so a wrong one is a bug.
pub fn Puzzle.new(take rink: Rink, take answer: List<Slide>) -> Puzzle {
  proved require needs_at_least(rink, answer.size)
  claim result.rink == old rink and result.answer == old answer

  if not rink.is_solved_by(answer) { panic("the search's answer doesn't score") }
  Puzzle { needs_teammates: teamwork.needs_teammates(rink), rink, answer }
}

pub fn Puzzle.par(self) -> Int {
  claim is_par(@rink, result)

  @answer.size
}

// What stopped a slide. A puck is parked if it has moved to where it is, and standing if it hasn't.
pub type Backstop = boards | cone | standing(Puck, Square) | parked(Puck, Square)

// One slide of the answer, as a spectator would tell it.
pub data Play { puck: Puck, direction: Direction, to: Square, backstop: Backstop }

pub fn Play.slide(self) -> Slide { Slide { puck: @puck, direction: @direction } }

pub fn Puzzle.plays(self) -> List<Play> {
  claim are_told_truly(@rink, @answer, result)

  plays_of(@rink, @answer)
}

fn plays_of(rink: Rink, slides: [Slide]) -> List<Play> {
  claim are_told_truly(rink, slides, result)

  var pucks = copy rink.pucks, plays = List<Play>()
  for done, slide in slides {
    invariant pucks == played(rink, slides[..done]) and plays.size == done
    invariant every i, play in plays {
      play.puck == slides[i].puck and play.ends(rink, slides[..=i])
    }

    to = rink.slide(pucks, pucks[slide.puck], slide.direction)
    pucks[slide.puck] = to
    backstop: Backstop = if rink.ice_ahead(to, slide.direction) is some(ahead) {
      other = pucks.find(ahead) else panic("a puck stopped with nothing ahead")
      has_moved = plays.any(play => play.puck == other)
      if has_moved { :parked(other, ahead) } else { :standing(other, ahead) }
    } else if rink.is_at_boards(to, slide.direction) {
      :boards
    } else {
      :cone
    }

    plays.push(Play { puck: slide.puck, direction: slide.direction, to, backstop })
  }

  plays
}

spec fn are_told_truly(rink: Rink, slides: [Slide], plays: [Play]) -> Bool {
  plays.size == slides.size and every i, play in plays { play.ends(rink, slides[..=i]) }
}

// Whether this is the last of these slides, where it really stops, and what's really just ahead.
spec fn Play.ends(self, rink: Rink, slides: [Slide]) -> Bool {
  pucks = played(rink, slides)
  (row, column) = (@to.row + @direction.row_step, @to.column + @direction.column_step)
  is_inside = 0 <= row < rink.height and 0 <= column < rink.width
  slides.last() == Slide { puck: @puck, direction: @direction }
    and pucks.get(@puck) == @to
    and match @backstop {
      :boards => not is_inside
      :cone => is_inside and rink.cones.has(Square { row, column })
      :standing(other, square) | :parked(other, square) => (square.row, square.column)
          == (row, column)
        and pucks.get(other) == square
        and (@backstop is :parked(_, _))
          == any slide in slides[..slides.size - 1] { slide.puck == other }
    }
}
