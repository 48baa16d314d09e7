// Rinks for generated tests.
import random
import ./rink { Rink, Side, Square }

pub type PuckCount = Int where 1 <= it <= 8
pub type Percent = Int where 0 <= it <= 100

// Any rink that the program accepts can come from one of these.
pub data Recipe { width: Side, height: Side, pucks: PuckCount, cone_percent: Percent, seed: u32 }
  where width * height > pucks

// The cones are in reading order, as they are in a rink that's read from a drawing.
pub fn Recipe.rink(self) -> Rink {
  var squares = List<Square>(), rng = random.new(@seed)
  for row in 0..@height {
    for column in 0..@width { squares.push(Square { row, column }) }
  }

  rng.shuffle(edit squares)
  spare = squares[@pucks + 1..]
  Rink {
    width: @width,
    height: @height,
    cones: spare[..spare.size * @cone_percent / 100].sorted_by(cone => (cone.row, cone.column)),
    goal: squares[@pucks],
    pucks: copy squares[..@pucks],
  }
}
