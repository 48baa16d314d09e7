// What `solve` reads and prints, and how it fails.
import server/scenarios { CommandResult, run_command }
import ../main { corner_sheet, few_small_rinks, with_tool }
import ../samples { corner }

test "solve reads a file, standard input, or a sheet that it printed" with scenarios {
  with_tool(() => {
    expect run_command("solve corner.txt") == CommandResult { stdout: corner_sheet }
    expect run_command("solve", input: corner) == CommandResult { stdout: corner_sheet }
    expect run_command("solve", input: corner_sheet) == CommandResult { stdout: corner_sheet }
  })
}

test "solve gives back the sheet that set printed" with scenarios {
  with_tool(() => {
    printed = run_command("set {few_small_rinks} --seed 2 --count 1").stdout
    solved = run_command("solve", input: printed)
    expect solved.exit_code == 0 and solved.stdout.cut('\n').1 == printed.cut('\n').1
  })
}

test "solve tells a rink with no solution from one that it gave up on" with scenarios {
  with_tool(() => {
    expect run_command("solve", input: "@.*..A")
      == CommandResult { exit_code: 1, stderr: "bank: this rink has no solution\n" }
    expect run_command("solve --max-positions 1", input: corner) == CommandResult {
      exit_code: 3,
      stderr: "bank: gave up at --max-positions; if there's a solution, par is at least 2\n",
    }
  })
}

test "solve refuses bad input" with scenarios {
  with_tool(() => {
    expect run_command("solve x")
      == CommandResult { exit_code: 2, stderr: "bank: \"x\": no such file or folder\n" }
    expect run_command("solve", input: "@..")
      == CommandResult { exit_code: 2, stderr: "bank: a rink needs exactly one goal, *\n" }
    expect run_command("solve corner.txt --max-positions 0").exit_code == 2
  })
}
