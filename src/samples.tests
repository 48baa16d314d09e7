// The rinks, puzzles, games and pasted text that several modules' tests share.
import random
import ./drawing
import ./puzzle { Puzzle }
import ./rink { Coordinate, Direction, Puck, Rink, Side, Slide, Square }
import ./search { Finding, Limits, PositionLimit, Searcher }

// Par is 2: A up, @ right.
pub const corner = "@.*.\n....\n...A\n"

// Par is 4, and B waits in the goal on the way: B left, A down, B right, @ right.
pub const borrowed_goal = "..^A.\n@*..B\n...^.\n.....\n"

pub const a_up = Slide { puck: 1, direction: :up }

pub fn at(row: Coordinate, column: Coordinate) -> Square { Square { row, column } }

pub fn slide(puck: Puck, direction: Direction) -> Slide { Slide { puck, direction } }

pub type PuckCount = Int where 1 <= it <= 8
pub type FewPucks = Int where 1 <= it <= 3
pub type FewPositions = Int where 1 <= it <= 200
pub type Percent = Int where 0 <= it <= 100

// Any rink that the program accepts can come from one of these.
pub data Recipe { width: Side, height: Side, pucks: PuckCount, cone_percent: Percent, seed: u32 }
  where width * height > pucks

// The cones are in reading order, as they are in a rink that's read from a drawing.
pub fn Recipe.rink(self) -> Rink {
  var squares = List<Square>(), rng = random.new(@seed)
  for row in 0..@height {
    for column in 0..@width { squares.push(Square { row, column }) }
  }

  rng.shuffle(edit squares)
  spare = squares[@pucks + 1..]
  Rink {
    width: @width,
    height: @height,
    cones: spare[..spare.size * @cone_percent / 100].sorted_by(cone => (cone.row, cone.column)),
    goal: squares[@pucks],
    pucks: copy squares[..@pucks],
  }
}

// Returns what a fresh search finds, and its answer, which is empty unless it found par.
pub fn solve(rink: Rink, limits: Limits) -> (Finding, List<Slide>) {
  var searcher = Searcher.new()
  finding = searcher.find_par(rink, limits)
  (finding, if finding is :par(par) { searcher.answer(rink, par) } else { [] })
}

pub fn puzzle_of(rink: Rink, max_par: Int, max_positions: PositionLimit = 1_000_000) -> Puzzle? {
  (:par(_), answer) = solve(rink, Limits { max_par, max_positions }) else return none
  Puzzle(rink, answer)
}

pub fn solved(picture: Str) -> Puzzle {
  puzzle_of(drawing.parse(picture), 20) else panic("it can be solved")
}

// Most small rinks are solved in a slide or two, so this takes the hardest of a few.
pub fn Recipe.hard_puzzle(self, max_par: Int) -> Puzzle? {
  rinks = List.filled_by(8, i => Recipe { ..self, seed: @seed +% u32(i) }.rink())
  rinks.filter_map(rink => puzzle_of(rink, max_par)).max_by(puzzle => puzzle.par())
}

pub type ShortSide = Int where 3 <= it <= 6

// A puzzle that's small enough for all of its answers to be listed.
pub data Contest { width: ShortSide, height: ShortSide, pucks: PuckCount, seed: u32 }

pub fn Contest.puzzle(self) -> Puzzle? {
  recipe = Recipe { width: @width, height: @height, pucks: @pucks, cone_percent: 15, seed: @seed }
  recipe.hard_puzzle(if @pucks <= 3 { 5 } else { 4 })
}

// A game that follows an answer for a while, may wander off, and may then go back to the answer.
pub fn attempt(rink: Rink, answers: [List<Slide>], edit rng: random.Rng) -> List<Slide> {
  answer = answers[rng.below(answers.size)]
  kept = rng.below(answer.size + 1)
  detour = List.filled_by(rng.below(3), _ => Slide {
    puck: rng.below(rink.pucks.size),
    direction: Direction.all[rng.below(4)],
  })

  answer[..kept] + detour + answer[kept..if rng.below(2) == 0 { kept } else { answer.size }]
}

// Returns what's between the bars of each row that's drawn in this text.
pub fn drawn_rows(text: Str) -> List<Str> {
  text.lines().filter_map(line => line.split('|').get(1))
}

// All of Unicode's category Zs.
pub const spaces = " \u{a0}\u{1680}\u{2000}\u{2001}\u{2002}\u{2003}\u{2004}\u{2005}\u{2006}\u{2007}"
  + "\u{2008}\u{2009}\u{200a}\u{202f}\u{205f}\u{3000}"

// Swaps each plain space for one of any kind.
pub fn with_any_spaces(text: Str, edit rng: random.Rng) -> Text {
  kinds = spaces.char_list()
  var pasted = ""
  for char in text.chars {
    pasted.push_char(if char == ' ' { kinds[rng.below(kinds.size)] } else { char })
  }

  pasted
}
