// Rinks and spaces for generated tests.
import random
import ./rink { Rink, Side, Square }

pub type PuckCount = Int where 1 <= it <= 8
pub type Percent = Int where 0 <= it <= 100

// Any rink that the program accepts can come from one of these.
pub data Recipe { width: Side, height: Side, pucks: PuckCount, cone_percent: Percent, seed: u32 }
  where width * height > pucks

// The cones are in reading order, as they are in a rink that's read from a drawing.
pub fn Recipe.rink(self) -> Rink {
  var squares = List<Square>(), rng = random.new(@seed)
  for row in 0..@height {
    for column in 0..@width { squares.push(Square { row, column }) }
  }

  rng.shuffle(edit squares)
  spare = squares[@pucks + 1..]
  Rink {
    width: @width,
    height: @height,
    cones: spare[..spare.size * @cone_percent / 100].sorted_by(cone => (cone.row, cone.column)),
    goal: squares[@pucks],
    pucks: copy squares[..@pucks],
  }
}

// All of Unicode's category Zs.
pub const spaces = " \u{a0}\u{1680}\u{2000}\u{2001}\u{2002}\u{2003}\u{2004}\u{2005}\u{2006}\u{2007}"
  + "\u{2008}\u{2009}\u{200a}\u{202f}\u{205f}\u{3000}"

// Swaps each plain space for one of any kind.
pub fn with_any_spaces(text: Str, edit rng: random.Rng) -> Text {
  kinds = spaces.char_list()
  var pasted = ""
  for char in text.chars {
    pasted.push_char(if char == ' ' { kinds[rng.below(kinds.size)] } else { char })
  }

  pasted
}
