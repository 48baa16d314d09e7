// Deals random rinks, solves them on all cores, and keeps the best of those that need teammates.
import parallel
import random
import ./puzzle { Puzzle }
import ./rink { Rink, Side, Square, marked, max_pucks, max_side }
import ./search { Limits }
import ./teamwork

// Search times vary a lot, so the rinks are split into many more parts than there are cores.
const part_count = 256

pub type TeammateCount = Int where 1 <= it < max_pucks

// The marked puck and the goal take a square each too.
pub data Layout { width: Side, height: Side, cones: Size, teammates: TeammateCount }
  where cones + teammates + 2 <= width * height

// `count` is how many puzzles to keep.
pub data Order { layout: Layout, seed: u64, rinks: Int, count: Int, min_par: Int, limits: Limits }

// What became of a rink.
pub table Verdict | label: Str {
  suitable        | "suitable: teammates needed, and par in range"
  solo            | "solvable by @ alone"
  under_par       | "too easy"
  over_par        | "too hard, or unsolvable"
  too_large       | "given up at --max-positions"
}

// `number` counts the seed's rinks from 1.
pub data Find { number: Int, puzzle: Puzzle, teammates_banked: Int }

// `tally` counts the rinks by their verdicts, and `finds` has the best first.
pub type Harvest { tally: [Int; 5], pub readonly finds: List<Find> }

pub fn Harvest.count(self, verdict: Verdict) -> Int { @tally[Int(verdict)] }

pub fn set(order: Order) -> Harvest {
  var harvest = parallel.fold(
    order.rinks,
    part_count,
    Harvest { tally: [0; 5], finds: [] },
    (edit part, index) => {
      verdict = judge(order, index + 1, edit part.finds)
      part.tally[Int(verdict)] += 1
      if part.finds.size / 2 > order.count { keep_best(edit part.finds, order.count) }
    },
    (edit total, take part) => {
      for index, rinks in part.tally { total.tally[index] += rinks }
      total.finds.append(take part.finds)
    },
  )

  keep_best(edit harvest.finds, order.count)
  harvest
}

// Adds the rink to `finds` if it's suitable.
fn judge(order: Order, number: Int, edit finds: List<Find>) -> Verdict {
  rink = deal(order.layout, order.seed, number)
  if not teamwork.needs_teammates(rink) { return :solo }
  match search.solve(rink, order.limits) {
    :solved(answer) if answer.size < order.min_par => :under_par
    :solved(answer) => {
      puzzle = Puzzle(rink, answer)
      finds.push(Find { number, teammates_banked: teammates_banked(puzzle), puzzle })
      :suitable
    }
    :unsolvable | :over_par => :over_par
    :too_large(_) => :too_large
  }
}

// Counts the teammates that the answer parks and then banks a puck off.
fn teammates_banked(puzzle: Puzzle) -> Int {
  var banked: u8 = 0
  for play in puzzle.plays() {
    if play.backstop is :parked(puck, _) and puck != marked { banked |= u8(1) << puck }
  }

  banked.count_ones()
}

// The best puzzles put the most teammates to work in the fewest slides. A small layout may deal the
// same rink twice, and then only the first is kept.
fn keep_best(edit finds: List<Find>, count: Int) {
  finds.sort_by(find => (-find.teammates_banked, find.puzzle.par(), find.number))
  var rinks = Set<Rink>()
  finds.retain(find => rinks.size < count and rinks.add(find.puzzle.rink))
}

// Each rink has its own stream of random numbers, so it's the same whichever core deals it.
fn deal(layout: Layout, seed: u64, number: Int) -> Rink {
  var rng = random.stream(seed, number), is_taken = [[false; max_side]; max_side]
  var squares = List<Square>()
  while squares.size < layout.cones + layout.teammates + 2 {
    square = Square { row: rng.below(layout.height), column: rng.below(layout.width) }
    if not replace(edit is_taken[square.row][square.column], true) { squares.push(square) }
  }

  // The teammates are lettered in reading order, and rinks that look the same are equal.
  first_cone = layout.teammates + 2
  squares[2..first_cone].sort_by(square => (square.row, square.column))
  squares[first_cone..].sort_by(square => (square.row, square.column))
  Rink {
    width: layout.width,
    height: layout.height,
    cones: copy squares[first_cone..],
    goal: squares[0],
    pucks: copy squares[1..first_cone],
  }
}
