// Rinks, games and spaces for generated tests.
import random
import ./puzzle { Puzzle }
import ./rink { Direction, Rink, Side, Slide, Square }
import ./search { Limits }

pub type PuckCount = Int where 1 <= it <= 8
pub type Percent = Int where 0 <= it <= 100

// Any rink that the program accepts can come from one of these.
pub data Recipe { width: Side, height: Side, pucks: PuckCount, cone_percent: Percent, seed: u32 }
  where width * height > pucks

// The cones are in reading order, as they are in a rink that's read from a drawing.
pub fn Recipe.rink(self) -> Rink {
  var squares = List<Square>(), rng = random.new(@seed)
  for row in 0..@height {
    for column in 0..@width { squares.push(Square { row, column }) }
  }

  rng.shuffle(edit squares)
  spare = squares[@pucks + 1..]
  Rink {
    width: @width,
    height: @height,
    cones: spare[..spare.size * @cone_percent / 100].sorted_by(cone => (cone.row, cone.column)),
    goal: squares[@pucks],
    pucks: copy squares[..@pucks],
  }
}

pub fn puzzle_of(rink: Rink, max_par: Int) -> Puzzle? {
  limits = Limits { max_par, max_positions: 1_000_000 }
  :solved(answer) = search.solve(rink, limits) else return none
  Puzzle(rink, answer)
}

pub type ShortSide = Int where 3 <= it <= 6

// A puzzle that's small enough for all of its answers to be listed.
pub data Contest { width: ShortSide, height: ShortSide, pucks: PuckCount, seed: u32 }

// Most rinks this small are solved in a slide or two, so this takes the hardest of a few.
pub fn Contest.puzzle(self) -> Puzzle? {
  puzzles = List.filled_by(8, i => @seed +% u32(i)).filter_map(seed => {
    recipe = Recipe { width: @width, height: @height, pucks: @pucks, cone_percent: 15, seed }
    puzzle_of(recipe.rink(), if @pucks <= 3 { 5 } else { 4 })
  })

  puzzles.max_by(puzzle => puzzle.par())
}

// A game that follows an answer for a while, may wander off, and may then go back to the answer.
pub fn attempt(rink: Rink, answers: [List<Slide>], edit rng: random.Rng) -> List<Slide> {
  answer = answers[rng.below(answers.size)]
  kept = rng.below(answer.size + 1)
  detour = List.filled_by(rng.below(3), _ => Slide {
    puck: rng.below(rink.pucks.size),
    direction: Direction.all[rng.below(4)],
  })

  answer[..kept] + detour + answer[kept..if rng.below(2) == 0 { kept } else { answer.size }]
}

// All of Unicode's category Zs.
pub const spaces = " \u{a0}\u{1680}\u{2000}\u{2001}\u{2002}\u{2003}\u{2004}\u{2005}\u{2006}\u{2007}"
  + "\u{2008}\u{2009}\u{200a}\u{202f}\u{205f}\u{3000}"

// Swaps each plain space for one of any kind.
pub fn with_any_spaces(text: Str, edit rng: random.Rng) -> Text {
  kinds = spaces.char_list()
  var pasted = ""
  for char in text.chars {
    pasted.push_char(if char == ' ' { kinds[rng.below(kinds.size)] } else { char })
  }

  pasted
}
