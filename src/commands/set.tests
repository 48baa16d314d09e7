// What `set` prints, and the options that it takes.
import server/scenarios { CommandResult, run_command }
import ../main { few_small_rinks, with_tool }

test "set prints the best puzzles, and a summary of the rest" with scenarios {
  with_tool(() => {
    result = run_command("set {few_small_rinks} --seed 1 --count 2")
    expect result.exit_code == 0
    expect result.stderr == """
      Seed 1, 40 rinks:
         7 suitable: teammates needed, and par in range
        23 solvable by @ alone
         9 too easy
         1 too hard, or unsolvable

      """
    expect result.stdout.count("(seed 1, rink ") == 2
    expect result.stdout.count("You need your teammates") == 2
  })
}

test "the seed that a run chose sets the same puzzles again" with scenarios {
  with_tool(() => {
    first = run_command("set {few_small_rinks} --min-par 1")
    seed = first.stderr.cut(',').0.trim_prefix("Seed ")
    expect first.exit_code == 0
      and run_command("set {few_small_rinks} --min-par 1 --seed {seed}") == first
  })
}

test "set refuses options that make no sense" with scenarios {
  with_tool(() => {
    expect run_command("set --min-par 11")
      == CommandResult { exit_code: 2, stderr: "bank: --min-par is above --max-par (see --help)\n" }
    expect run_command("set --width 4 --height 3") == CommandResult {
      exit_code: 2,
      stderr: "bank: the cones, pucks and goal don't fit on the rink (see --help)\n",
    }

    for option in [
      "--width 17", "--height 0", "--teammates 8", "--rinks 0", "--count 0", "--seed -1",
    ] {
      expect run_command("set {option}").exit_code == 2
    }
  })
}
