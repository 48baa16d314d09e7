// Deals random rinks, solves them on all cores, and keeps the best of those that need teammates.
import cores
import parallel
import random
import ./position { Cell, cell_of, square_of }
import ./puzzle { Puzzle }
import ./rink { Rink, Side, Square, marked, max_pucks, needs_at_least }
import ./search { Limits, Searcher }
import ./teamwork { has_solo_solution }

// Search times vary a lot, so a job is a small share of the rinks that are left. It's also kept
// short, since it learns the rank to beat only as it starts.
const jobs_ahead = 256
const largest_job = 512

pub type TeammateCount = Int where 1 <= it < max_pucks

// The marked puck and the goal take a square each too.
pub data Layout { width: Side, height: Side, cones: Size, teammates: TeammateCount }
  where cones + teammates + 2 <= width * height

// `count` is how many puzzles to keep.
pub data Order { layout: Layout, seed: u64, rinks: Int, count: Int, min_par: Int, limits: Limits }

// What became of a rink.
pub table Verdict | label: Str {
  suitable        | "suitable: teammates needed, and par in range"
  solo            | "solvable by @ alone"
  under_par       | "too easy"
  over_par        | "too hard, or unsolvable"
  gave_up         | "given up at --max-positions"
}

spec fn Verdict.is_true_of(self, rink: Rink, order: Order) -> Bool {
  is_too_easy = not needs_at_least(rink, order.min_par)
  is_too_hard = needs_at_least(rink, order.limits.max_par + 1)
  (self == :solo) == has_solo_solution(rink) and match self {
    :suitable => not is_too_easy and not is_too_hard
    :under_par => is_too_easy
    :over_par => is_too_hard
    :solo | :gave_up => true
  }
}

// `number` counts the seed's rinks from 1.
pub type Find { pub readonly number: Int, pub readonly puzzle: Puzzle, teammates_banked: Int }
  // Every puzzle that `set` prints needs teammates, and is marked that way.
  claim not has_solo_solution(@puzzle.rink) and @puzzle.needs_teammates

// `tally` counts the rinks by their verdicts, and `finds` has the best first.
pub type Harvest { tally: [Int; 5], pub readonly finds: List<Find> }

pub fn Harvest.count(self, verdict: Verdict) -> Int { @tally[Int(verdict)] }

// A lower rank is better: it puts more teammates to work, in fewer slides, or was dealt first.
type Rank = (Int, Int, Int)

fn Find.rank(self) -> Rank { (-@teammates_banked, @puzzle.par(), @number) }

// `bar` is the rank that a puzzle has to beat to be among the best, once there are enough of them.
type Agenda { dealt: Int, harvest: Harvest, bar: Rank?, idle: List<Box<Searcher>> }

// Judges the rinks whose numbers are above `after`, up to `last`.
type Job { after: Int, last: Int, bar: Rank?, searcher: Box<Searcher>, harvest: Harvest }

// The jobs may finish in any order. That only changes how soon a puzzle is known not to be among
// the best, and never which ones are.
pub fn set(order: Order) -> Harvest {
  agenda = parallel.work_through(
    Agenda.new(),
    at_once: cores.count(),
    next: (edit agenda) => agenda.next_job(order),
    run: (take job) => job.run(order),
    finish: (edit agenda, take job) => agenda.finish(order, job),
  )

  agenda.into_harvest(order)
}

fn Agenda.new() -> Agenda {
  Agenda { dealt: 0, harvest: Harvest.new(), bar: none, idle: [] }
}

fn Agenda.into_harvest(take self, order: Order) -> Harvest {
  keep_best(edit @harvest.finds, order.count)
  @harvest
}

fn Harvest.new() -> Harvest { Harvest { tally: [0; 5], finds: [] } }

fn Agenda.next_job(edit self, order: Order) -> Job? {
  if @dealt >= order.rinks { return none }
  after = @dealt
  @dealt += min((order.rinks - after).ceil_div(jobs_ahead), largest_job)
  searcher = @idle.pop() else Box.of(Searcher.new())
  Job { after, last: @dealt, bar: @bar, searcher, harvest: Harvest.new() }
}

fn Agenda.finish(edit self, order: Order, take job: Job) {
  for index, rinks in job.harvest.tally { @harvest.tally[index] += rinks }
  @harvest.finds.append(take job.harvest.finds)
  @idle.push(take job.searcher)
  if @harvest.finds.size / 2 >= order.count {
    keep_best(edit @harvest.finds, order.count)
    if @harvest.finds.size == order.count { @bar = @harvest.finds.last()?.rank() }
  }
}

fn Job.run(take self, order: Order) -> Job {
  for index in @after..@last { @harvest.tally[Int(@judge(order, index + 1))] += 1 }
  self
}

// Adds the rink to the job's finds if it's suitable, and may be among the best.
fn Job.judge(edit self, order: Order, number: Int) -> Verdict {
  spec dealt = deal(order.layout, order.seed, number)
  claim result.is_true_of(dealt, order)
  claim every find in @harvest.finds[old @harvest.finds.size..] {
    result == :suitable and find.number == number and find.puzzle.rink == dealt
  }

  rink = deal(order.layout, order.seed, number)
  if not teamwork.needs_teammates_fast(rink) { return :solo }
  match @searcher.find_par(rink, order.limits) {
    :par(par) if par < order.min_par => :under_par
    :par(par) => {
      if @beats_bar((-order.layout.teammates, par, number)) {
        puzzle = Puzzle(rink, @searcher.answer(rink, par))
        find = Find { number, teammates_banked: teammates_banked(puzzle), puzzle }
        if @beats_bar(find.rank()) { @harvest.finds.push(find) }
      }

      :suitable
    }
    :unsolvable | :over_par => :over_par
    :gave_up(_) => :gave_up
  }
}

fn Job.beats_bar(self, rank: Rank) -> Bool {
  bar = @bar else return true
  rank < bar
}

// Counts the teammates that the answer parks and then banks a puck off.
fn teammates_banked(puzzle: Puzzle) -> Int {
  var banked: u8 = 0
  for play in puzzle.plays() {
    if play.backstop is :parked(puck, _) and puck != marked { banked |= u8(1) << puck }
  }

  banked.count_ones()
}

// A small layout may deal the same rink twice, and then only the first is kept.
fn keep_best(edit finds: List<Find>, count: Int) {
  finds.sort_by(find => find.rank())
  var rinks = Set<Rink>()
  finds.retain(find => rinks.size < count and rinks.add(find.puzzle.rink))
}

// Each rink has its own stream of random numbers, so it's the same whichever core deals it.
fn deal(layout: Layout, seed: u64, number: Int) -> Rink {
  var deck = Deck { layout, rng: random.stream(seed, number), taken: [0; 4] }
  goal = square_of(deck.draw())
  var pucks = List<Square>(), cones = List<Square>()
  pucks.reserve(layout.teammates + 1)
  pucks.push(square_of(deck.draw()))
  deck.draw_sorted(layout.teammates, edit pucks)
  deck.draw_sorted(layout.cones, edit cones)
  Rink { width: layout.width, height: layout.height, cones, goal, pucks }
}

// `taken` has a bit for each cell that has been drawn.
type Deck { layout: Layout, rng: random.Rng, taken: [u64; 4] }

inline fn Deck.draw(edit self) -> Cell {
  loop {
    cell = cell_of(Square { row: @rng.below(@layout.height), column: @rng.below(@layout.width) })
    bit = u64(1) << (cell % 64)
    if @taken[cell / 64] & bit == 0 {
      @taken[cell / 64] |= bit
      return cell
    }
  }
}

// Adds the squares in reading order, so the teammates are lettered that way, and rinks that look
// the same are equal.
fn Deck.draw_sorted(edit self, count: Size, edit squares: List<Square>) {
  before = @taken
  for _ in 0..count { _ = @draw() }
  squares.reserve(count)
  for word in 0..4 {
    var drawn = @taken[word] & ~before[word]
    while drawn != 0 {
      squares.push(square_of(u8(64 * word + drawn.trailing_zeros())))
      drawn &= drawn - 1
    }
  }
}
