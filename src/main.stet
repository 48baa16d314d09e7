// bank set [options]
// bank solve [FILE]
// bank check SHEET [ENTRIES]
//
// The command line, input and output. Everything else is pure.
import cli
import io
import ./coach { GaveUp }
import ./drawing
import ./entries
import ./posting { Style }
import ./puzzle { Puzzle }
import ./results { results }
import ./rink { Rink, Side, is_unsolvable }
import ./search { Limits, PositionLimit, Searcher }
import ./setter { Layout, Order, TeammateCount }
import ./standings
import ./stated_par { WrongPar }
import ./tally

const no_puzzle: u8 = 1
const bad_input: u8 = 2
const gave_up: u8 = 3
const output_lost: u8 = 4

// Sets ice-rink puzzles, in which pucks slide until they're blocked.
type Command =
  | set(SetOptions)  // solve random rinks, and print the best that need teammates
  // find par for a rink that's drawn in FILE or on standard input
  | solve(file: cli.File?, SolveOptions)
  // judge the entries, in ENTRIES or on standard input, for the puzzle in SHEET
  | check(sheet: cli.File, entries: cli.File?, CheckOptions)

type Positive = Int where it >= 1

data SetOptions {
  seed: u64?,              // repeat an earlier run (a fresh seed by default)
  rinks: Positive = 5000,  // how many random rinks to try
  count: Positive = 3,     // print at most this many puzzles
  width: Side = 10,
  height: Side = 7,
  cones: Size = 8,
  teammates: TeammateCount = 3,
  min_par: Positive = 5,
  max_par: Positive = 10,
  max_positions: PositionLimit = 4_000_000,  // give up on a rink after this many
  contest: Bool,  // say how to enter, in place of the hints and the answer
  fewer_cones: Bool,  // leave off the cones that the puzzle can do without
}
  where min_par <= max_par, "--min-par is above --max-par",
    cones + teammates + 2 <= width * height, "the cones, pucks and goal don't fit on the rink"

data SolveOptions {
  max_positions: PositionLimit = 30_000_000,  // give up after this many, at about 40 bytes each
  contest: Bool,  // say how to enter, in place of the hints and the answer
  fewer_cones: Bool,  // leave off the cones that the puzzle can do without
}

data CheckOptions {
  max_positions: PositionLimit = 30_000_000,  // give up after this many, at about 40 bytes each
}

Command is cli.Cli
SetOptions is cli.Cli
SolveOptions is cli.Cli
CheckOptions is cli.Cli

// Ends the command early.
type Stop { exit_code: u8, message: LogLine }

fn main() -> u8 {
  command = cli.read<Command>("bank") catch e { return cli.report(e) }
  run(command) catch e {
    match e {
      io.Error(error) => io.report(bad_input, "bank: {error}")
      drawing.Problem(problem) => io.report(bad_input, "bank: {problem.message}")
      entries.InUtf16(_) =>
        io.report(bad_input, "bank: the entries are in UTF-16; save them as UTF-8")
      Stop(stop) => io.report(stop.exit_code, "bank: {stop.message}")
      WrongPar(_) => io.report(
        bad_input,
        "bank: the sheet's par isn't that of its drawing, so it may be damaged",
      )
      GaveUp(_) => io.report(gave_up, "bank: gave up at --max-positions while judging the entries")
    }
  }
}

fn run(command: Command) -> u8 {
  match command {
    :set(options) => set(options)
    :solve(file, options) => solve(file, options)
    :check(sheet_file, entries_file, options) => check(sheet_file, entries_file, options)
  }
}

fn set(options: SetOptions) -> u8 {
  order = Order {
    layout: Layout {
      width: options.width,
      height: options.height,
      cones: options.cones,
      teammates: options.teammates,
    },
    seed: options.seed else u64(Random.below(1_000_000_000)),
    rinks: options.rinks,
    count: options.count,
    min_par: options.min_par,
    limits: Limits { max_par: options.max_par, max_positions: options.max_positions },
  }

  harvest = setter.set(order)
  io.print_error(tally.summary(order, harvest))
  if harvest.finds.is_empty() {
    return io.report(no_puzzle, "bank: no rink was suitable; {tally.advice(harvest)}")
  }

  style = Style {
    is_contest: options.contest,
    has_fewer_cones: options.fewer_cones,
    thinning_limit: options.max_positions,
  }

  print(posting.of_finds(harvest.finds, order.seed, style))
}

fn solve(file: cli.File?, options: SolveOptions) -> u8 {
  puzzle = puzzle_of(drawing.parse(read(file)), options.max_positions)
  style = Style {
    is_contest: options.contest,
    has_fewer_cones: options.fewer_cones,
    // `check` has to search the thinner drawing further than this does, so leave it room.
    thinning_limit: options.max_positions.ceil_div(10),
  }

  print(posting.of_puzzle(puzzle, style))
}

fn check(sheet_file: cli.File, entries_file: cli.File?, options: CheckOptions) -> u8 {
  posted = read(sheet_file)
  rink = drawing.parse(posted)
  entered = entries.parse(read(entries_file), rink)
  puzzle = puzzle_of(rink, options.max_positions)
  stated_par.confirm(posted, puzzle.par())

  print(results(puzzle, standings.of(puzzle, entered, options.max_positions)))
}

// Reads standard input if there's no file.
fn read(file: cli.File?) -> List<u8> { io.reader_or_stdin(file?.path()).read_all() }

fn puzzle_of(rink: Rink, max_positions: PositionLimit) -> Puzzle {
  claim if succeeds { result.rink == rink }

  var searcher = Searcher.new()
  match searcher.find_par(rink, Limits { max_par: Int.max_value(), max_positions }) {
    :par(par) => Puzzle(rink, searcher.answer(rink, par))
    :unsolvable | :over_par => {
      // With no limit on par, a rink is never just over it.
      prove is_unsolvable(rink)
      fail Stop { exit_code: no_puzzle, message: "this rink has no solution" }
    }
    :gave_up(at_least) => fail Stop {
      exit_code: gave_up,
      message: "gave up at --max-positions; if there's a solution, par is at least {at_least}",
    }
  }
}

fn print(text: Str) -> u8 {
  io.with_stdout(add => add(text)) catch e {
    return io.report(output_lost, "bank: the output is incomplete: {e}")
  }

  0
}
