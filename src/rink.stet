// The rules of the game, a square at a time. The search has a much faster way to slide, and
// everything that it finds is replayed here before it's printed.

// A position has to fit in a 64-bit word, with a byte for each puck's square.
pub const max_side = 16
pub const max_pucks = 8

// The marked puck comes first in every list of pucks.
pub const marked = 0

pub type Side = Int where 1 <= it <= max_side
pub type Coordinate = Int where 0 <= it < max_side
pub type Puck = Int where 0 <= it < max_pucks

// Rows are counted from the top, and columns from the left.
pub data Square { row: Coordinate, column: Coordinate }

pub table Direction | row_step: Int | column_step: Int {
  up                | -1            | 0
  down              | 1             | 0
  left              | 0             | -1
  right             | 0             | 1
}

pub table Direction.opposite(self) -> Direction {
  :up    => :down
  :down  => :up
  :left  => :right
  :right => :left
}

pub data Slide { puck: Puck, direction: Direction }

// `pucks` has the squares where they start. The rest of a game is a rink too, so a teammate may
// start in the goal, though not in a Puzzle.
pub data Rink { width: Side, height: Side, cones: List<Square>, goal: Square, pucks: List<Square> }
  where 1 <= pucks.size <= max_pucks,
    are_apart_on_ice(width, height, cones + pucks),
    goal.row < height and goal.column < width and not cones.has(goal) and pucks[marked] != goal

fn are_apart_on_ice(width: Side, height: Side, squares: [Square]) -> Bool {
  claim if result {
    every i, square in squares {
      square.row < height and square.column < width and every j in 0..i { squares[j] != square }
    }
  }

  var is_taken = [[false; max_side]; max_side]
  for square in squares {
    if square.row >= height or square.column >= width { return false }
    if is_taken[square.row][square.column] { return false }
    is_taken[square.row][square.column] = true
  }

  true
}

pub fn Rink.is_at_boards(self, from: Square, direction: Direction) -> Bool {
  not (0 <= from.row + direction.row_step < @height
    and 0 <= from.column + direction.column_step < @width)
}

// Returns the next square in that direction, or none if the boards or a cone are there.
pub fn Rink.ice_ahead(self, from: Square, direction: Direction) -> Square? {
  if @is_at_boards(from, direction) { return none }
  ahead = Square { row: from.row + direction.row_step, column: from.column + direction.column_step }
  if @cones.has(ahead) { none } else { ahead }
}

// Returns where a puck stops, when `pucks` are on the ice. That's `from` if it can't move.
pub fn Rink.slide(self, pucks: [Square], from: Square, direction: Direction) -> Square {
  // It goes straight, and only over empty ice.
  claim is_clear_run(self, pucks, from, direction, result)

  // It never stops without an obstacle ahead, whether or not it's in the goal.
  claim is_obstacle(
    self,
    pucks,
    result.row + direction.row_step,
    result.column + direction.column_step,
  )

  var at = from
  loop {
    decreases max_side - at.row * direction.row_step - at.column * direction.column_step

    ahead = @ice_ahead(at, direction) else return at
    if pucks.has(ahead) { return at }
    at = ahead
  }
}

// Returns where the pucks are after these slides.
pub fn Rink.pucks_after(self, slides: [Slide]) -> List<Square> {
  require slides.all(slide => slide.puck < @pucks.size)
  claim result == played(self, slides)

  var pucks = copy @pucks
  for slide in slides {
    pucks[slide.puck] = @slide(pucks, pucks[slide.puck], slide.direction)
  }

  pucks
}

pub fn Rink.is_solved_by(self, slides: [Slide]) -> Bool {
  claim result == (slides.all(slide => slide.puck < @pucks.size) and scores(self, slides))

  slides.all(slide => slide.puck < @pucks.size) and @pucks_after(slides)[marked] == @goal
}

// Only the marked puck scores, and only by being in the goal once it has stopped.
pub spec fn scores(rink: Rink, slides: [Slide]) -> Bool {
  played(rink, slides)[marked] == rink.goal
}

// Par is the exact fewest slides: some game makes it, and none beats it.
pub spec fn is_par(rink: Rink, par: Int) -> Bool {
  needs_at_least(rink, par)
    and any game: Game { game.slides.size == par and scores(rink, game.slides) }
}

pub spec fn needs_at_least(rink: Rink, fewest: Int) -> Bool {
  every game: Game {
    if scores(rink, game.slides) { game.slides.size >= fewest }
  }
}

pub spec fn is_unsolvable(rink: Rink) -> Bool {
  every game: Game { not scores(rink, game.slides) }
}

// Any slides at all, even more than a machine could hold.
pub spec data Game { slides: List<Slide> }

// Where the pucks are after a game. A slide moves the puck that it names, and no other.
pub spec fn played(rink: Rink, slides: [Slide]) -> [Square] {
  claim result.size == rink.pucks.size

  last = slides.last() else return rink.pucks
  before = played(rink, slides[..slides.size - 1])
  from = before.get(last.puck) else return before
  before[..last.puck] + [rink.slide(before, from, last.direction)] + before[last.puck + 1..]
}

spec fn is_obstacle(rink: Rink, pucks: [Square], row: Int, column: Int) -> Bool {
  row < 0
    or row >= rink.height
    or column < 0
    or column >= rink.width
    or rink.cones.has(Square { row, column })
    or pucks.has(Square { row, column })
}

// Whether `to` is straight ahead of `from`, with no obstacle on the way or on `to` itself.
spec fn is_clear_run(
  rink: Rink,
  pucks: [Square],
  from: Square,
  direction: Direction,
  to: Square,
) -> Bool {
  match direction {
    :up => to.column == from.column
      and to.row <= from.row
      and every row in to.row..from.row { not is_obstacle(rink, pucks, row, from.column) }
    :down => to.column == from.column
      and to.row >= from.row
      and every row in from.row + 1..=to.row { not is_obstacle(rink, pucks, row, from.column) }
    :left => to.row == from.row
      and to.column <= from.column
      and every column in to.column..from.column { not is_obstacle(rink, pucks, from.row, column) }
    :right => to.row == from.row
      and to.column >= from.column
      and every column in from.column + 1..=to.column {
        not is_obstacle(rink, pucks, from.row, column)
      }
  }
}
