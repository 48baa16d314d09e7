// These tests run the real main on a simulated machine.
import server/scenarios { CommandResult, run_command, start_command }

const corner = "@.*.\n....\n...A\n"

fn with_tool(scene: fn()) {
  scenarios.run(main, autostart: false, files: [("corner.txt", corner)], scene)
}

const corner_sheet = """
  BANK IT OFF A TEAMMATE

       a b c d
     +---------+
   1 | @ . * . |
   2 | . . . . |
   3 | . . . A |
     +---------+

  @ marked puck   A, B, ... teammates   * goal   ^ cone

  Slide any puck up, down, left or right. It keeps going until it hits the
  boards, a cone or another puck. Make @ STOP in the goal: passing over it
  doesn't score. Every slide counts, whichever puck makes it.

  Par is 2 slides. @ can score by moving alone, though maybe not in par.

  - - - fold here: hints, for one way to make par ------------------------

  Hint 1: @ slides once and A once.
  Hint 2: @ scores by sliding right, against A.
  Hint 3: Bank off A on d1.
  Hint 4: Begin by sliding A up.

  - - - fold here: answer ------------------------------------------------

   1. A up    to d1, against the boards
   2. @ right to c1, against A

  """

test "solve reads a file, standard input, or a sheet that it printed" with scenarios {
  with_tool(() => {
    expect run_command("solve corner.txt") == CommandResult { stdout: corner_sheet }
    expect run_command("solve", input: corner) == CommandResult { stdout: corner_sheet }
    expect run_command("solve", input: corner_sheet) == CommandResult { stdout: corner_sheet }
  })
}

test "solve tells a rink with no solution from one that it gave up on" with scenarios {
  with_tool(() => {
    expect run_command("solve", input: "@.*..A")
      == CommandResult { exit_code: 1, stderr: "bank: this rink has no solution\n" }
    expect run_command("solve --max-positions 1", input: corner) == CommandResult {
      exit_code: 3,
      stderr: "bank: gave up at --max-positions; if there's a solution, par is at least 2\n",
    }
  })
}

test "solve refuses bad input" with scenarios {
  with_tool(() => {
    expect run_command("solve x")
      == CommandResult { exit_code: 2, stderr: "bank: \"x\": no such file or folder\n" }
    expect run_command("solve", input: "@..")
      == CommandResult { exit_code: 2, stderr: "bank: a rink needs exactly one goal, *\n" }
    expect run_command("solve corner.txt --max-positions 0").exit_code == 2
  })
}

test "a reader that goes away ends the tool with 141" with scenarios {
  with_tool(() => {
    process = start_command("solve corner.txt")
    process.close_output()
    expect process.wait_for_exit(1m) == 141
  })
}
