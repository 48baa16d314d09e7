// bank solve [FILE]
//
// The command line, input and output. Everything else is pure.
import cli
import io
import ./drawing
import ./puzzle { Puzzle }
import ./search { Limits, PositionLimit }
import ./sheet { sheet }

const no_puzzle: u8 = 1
const bad_input: u8 = 2
const gave_up: u8 = 3
const output_lost: u8 = 4

// Sets ice-rink puzzles, in which pucks slide until they're blocked.
type Command =
  // find par for a rink that's drawn in FILE or on standard input
  | solve(file: cli.File?, SolveOptions)

data SolveOptions {
  max_positions: PositionLimit = 30_000_000,  // give up after this many, at about 40 bytes each
}

Command is cli.Cli
SolveOptions is cli.Cli

fn main() -> u8 {
  command = cli.read<Command>("bank") catch e { return cli.report(e) }
  match command {
    :solve(file, options) => solve(file, options)
  }
}

fn solve(file: cli.File?, options: SolveOptions) -> u8 {
  input = io.reader_or_stdin(file?.path()).read_all() catch e {
    return io.report(bad_input, "bank: {e}")
  }

  rink = drawing.parse(input.utf8_lossy()) catch problem {
    return io.report(bad_input, "bank: {problem.message}")
  }

  limits = Limits { max_par: Int.max_value(), max_positions: options.max_positions }
  match search.solve(rink, limits) {
    :solved(answer) => print(sheet("BANK IT OFF A TEAMMATE", Puzzle(rink, answer)))
    :unsolvable => io.report(no_puzzle, "bank: this rink has no solution")
    :too_large(at_least) => io.report(
      gave_up,
      "bank: gave up at --max-positions; if there's a solution, par is at least {at_least}",
    )
    :over_par => panic("there was no limit on par")
  }
}

fn print(text: Str) -> u8 {
  io.with_stdout(add => add(text)) catch e {
    return io.report(output_lost, "bank: the output is incomplete: {e}")
  }

  0
}
