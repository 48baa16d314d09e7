// What's needed to run the real main on a simulated machine. commands/ has the tests of each
// command as a whole. The tests of a rule are beside its module, even if they run a command.
import server/scenarios { CommandResult, run_command, start_command, write_file }
import ./samples { corner }

// What `solve` prints for the corner rink.
pub const corner_sheet = """
  BANK IT OFF A TEAMMATE

       a b c d
     +---------+
   1 | @ . * . |
   2 | . . . . |
   3 | . . . A |
     +---------+

  @ marked puck   A, B, ... teammates   * goal   ^ cone

  Slide any puck up, down, left or right. It keeps going until it hits the
  boards, a cone or another puck. Make @ STOP in the goal: passing over it
  doesn't score. Every slide counts, whichever puck makes it.

  Par is 2 slides. @ can score by moving alone, though maybe not in par.

  - - - fold here: hints, for one way to make par ------------------------

  Hint 1: @ slides once and A once.
  Hint 2: @ scores by sliding right, against A.
  Hint 3: Bank off A on d1.
  Hint 4: Begin by sliding A up.

  - - - fold here: answer ------------------------------------------------

   1. A up    to d1, against the boards
   2. @ right to c1, against A

  """

// What `set --seed 3 --count 1 --contest` prints.
pub const week = """
  BANK IT OFF A TEAMMATE (seed 3, rink 1345)

       a b c d e f g h i j
     +---------------------+
   1 | . . . . ^ . . ^ . . |
   2 | . . . . . . . . . ^ |
   3 | . A . . . ^ . . . . |
   4 | . . . ^ . * . @ . . |
   5 | . . . . . . . . . B |
   6 | . . . . ^ . ^ . ^ . |
   7 | . . . C . . . . . . |
     +---------------------+

  @ marked puck   A, B, ... teammates   * goal   ^ cone

  Slide any puck up, down, left or right. It keeps going until it hits the
  boards, a cone or another puck. Make @ STOP in the goal: passing over it
  doesn't score. Every slide counts, whichever puck makes it.

  Par is 5 slides. You need your teammates: @ can't score by moving alone.

  To enter, write your name and your slides, like this:
  Sam: A up, @ left

  """

pub const misnumbered = CommandResult {
  exit_code: 2,
  stderr: "bank: the rows aren't numbered 1, 2, 3 and so on, so one may be lost; "
    + "renumber them, or take the numbers off\n",
}

pub const in_utf16 = CommandResult {
  exit_code: 2,
  stderr: "bank: the entries are in UTF-16; save them as UTF-8\n",
}

pub const wrong_par = CommandResult {
  exit_code: 2,
  stderr: "bank: the sheet's par isn't that of its drawing, so it may be damaged\n",
}

// Options for a run of `set` that's quick enough to simulate.
pub const few_small_rinks = "--width 6 --height 5 --cones 3 --teammates 2 --rinks 40"

// The machine starts with the corner rink in corner.txt.
pub fn with_tool(scene: fn()) {
  scenarios.run(main, autostart: false, files: [("corner.txt", corner)], scene)
}

pub fn run_check(sheet: Str, entered: [u8], options: Str = "") -> CommandResult {
  write_file("week.txt", sheet)
  run_command("check week.txt {options}", input: entered)
}

// A sheet's drawing, and the blank line after it.
pub fn drawing_on(sheet: Str) -> Text { "{sheet.split_text("\n\n")[1]}\n\n" }

// The number on the "Par is" line of a sheet or of results.
pub fn par_in(text: Str) -> Text? { "{(try text.cut_text("\nPar is ").1).cut(' ').0}" }

// As it might come back in a reply to an email.
pub fn quoted_in_reply(sheet: Str) -> Text {
  sheet.lines().map(line => "> {line}\n").join("").replace(" ", "\u{a0}")
}

test "a reader that goes away ends the tool with 141" with scenarios {
  with_tool(() => {
    process = start_command("solve corner.txt")
    process.close_output()
    expect process.wait_for_exit(1m) == 141
  })
}
