// These tests run the real main on a simulated machine.
import server/scenarios { CommandResult, run_command, start_command, write_file }
import ./samples { Contest, borrowed_goal, corner, drawn_rows }

// What `solve` prints for the corner rink.
pub const corner_sheet = """
  BANK IT OFF A TEAMMATE

       a b c d
     +---------+
   1 | @ . * . |
   2 | . . . . |
   3 | . . . A |
     +---------+

  @ marked puck   A, B, ... teammates   * goal   ^ cone

  Slide any puck up, down, left or right. It keeps going until it hits the
  boards, a cone or another puck. Make @ STOP in the goal: passing over it
  doesn't score. Every slide counts, whichever puck makes it.

  Par is 2 slides. @ can score by moving alone, though maybe not in par.

  - - - fold here: hints, for one way to make par ------------------------

  Hint 1: @ slides once and A once.
  Hint 2: @ scores by sliding right, against A.
  Hint 3: Bank off A on d1.
  Hint 4: Begin by sliding A up.

  - - - fold here: answer ------------------------------------------------

   1. A up    to d1, against the boards
   2. @ right to c1, against A

  """

// What `set --seed 3 --count 1 --contest` prints.
pub const week = """
  BANK IT OFF A TEAMMATE (seed 3, rink 1345)

       a b c d e f g h i j
     +---------------------+
   1 | . . . . ^ . . ^ . . |
   2 | . . . . . . . . . ^ |
   3 | . A . . . ^ . . . . |
   4 | . . . ^ . * . @ . . |
   5 | . . . . . . . . . B |
   6 | . . . . ^ . ^ . ^ . |
   7 | . . . C . . . . . . |
     +---------------------+

  @ marked puck   A, B, ... teammates   * goal   ^ cone

  Slide any puck up, down, left or right. It keeps going until it hits the
  boards, a cone or another puck. Make @ STOP in the goal: passing over it
  doesn't score. Every slide counts, whichever puck makes it.

  Par is 5 slides. You need your teammates: @ can't score by moving alone.

  To enter, write your name and your slides, like this:
  Sam: A up, @ left

  """

pub const misnumbered = CommandResult {
  exit_code: 2,
  stderr: "bank: the rows aren't numbered 1, 2, 3 and so on, so one may be lost; "
    + "renumber them, or take the numbers off\n",
}

pub const in_utf16 = CommandResult {
  exit_code: 2,
  stderr: "bank: the entries are in UTF-16; save them as UTF-8\n",
}

pub const wrong_par = CommandResult {
  exit_code: 2,
  stderr: "bank: the sheet's par isn't that of its drawing, so it may be damaged\n",
}

// Options for a run of `set` that's quick enough to simulate.
pub const few_small_rinks = "--width 6 --height 5 --cones 3 --teammates 2 --rinks 40"

// The machine starts with the corner rink in corner.txt.
pub fn with_tool(scene: fn()) {
  scenarios.run(main, autostart: false, files: [("corner.txt", corner)], scene)
}

pub fn run_check(sheet: Str, entered: [u8], options: Str = "") -> CommandResult {
  write_file("week.txt", sheet)
  run_command("check week.txt {options}", input: entered)
}

// A sheet's drawing, and the blank line after it.
pub fn drawing_on(sheet: Str) -> Text { "{sheet.split_text("\n\n")[1]}\n\n" }

// The number on the "Par is" line of a sheet or of results.
pub fn par_in(text: Str) -> Text? { "{(try text.cut_text("\nPar is ").1).cut(' ').0}" }

// As it might come back in a reply to an email.
pub fn quoted_in_reply(sheet: Str) -> Text {
  sheet.lines().map(line => "> {line}\n").join("").replace(" ", "\u{a0}")
}

test "check ranks the entries in a file, and accepts any way of making par" with scenarios {
  with_tool(() => {
    entered = """
      Ed: @ left, @ up
      Bob: A right, C up, C down, C up, B left, A down, @ left
      Di: B down, B left, @ down, @ left, @ up
      Cy: C up, B left
      Flo: B down, B right, B left
      Ann: A right, C up, B left, A down, @ left
      Hal: B down
      Ivy:
      Ed: A left, A right, C up, B left, B up, @ left

      """
    write_file("week.txt", week)
    write_file("entries.txt", entered)
    expect run_command("check week.txt entries.txt") == CommandResult {
      stdout: drawing_on(week) + """
        Par is 5 slides.
        1. Di: scored in 5, on par.
        1. Ann: scored in 5, on par.
        3. Ed: scored in 6, 1 over par. Slide 1 lost par; A right would have kept it.
        4. Bob: scored in 7, 2 over par. Slide 3 lost par; B left would have kept it.
        - Ed: didn't score. Slide 1 lost par; A right would have kept it.
        - Cy: didn't score. Par is still on; try A right next.
        - Flo: slide 2 doesn't move B.
        - Hal: didn't score. Par is still on; try B left next.
        - Ivy: didn't score. Par is still on; try A right next.

        """,
    }
  })
}

test "a name can't forge a line of the results" with scenarios {
  with_tool(() => {
    longest = "é".repeat(30)
    entered = "X{" ".repeat(77)}1. Mal\u{a789} scored in 2, on par.{" ".repeat(52)}X: @ right\n"
      + "{longest}  : A up, @ right\n{longest}é: A up, @ right\nMary\t\tAnn: A up\n"
      + "a\u{2028}b\u{2029}c\u{202e}d\u{2066}e\u{200c}f: A up\n"
    expect run_check(corner, entered) == CommandResult {
      stdout: drawing_on(corner_sheet) + """
        Par is 2 slides.
        1. {longest}: scored in 2, on par.
        1. {longest}...: scored in 2, on par.
        - X{" ".repeat(29)}...: didn't score. Slide 1 lost par; A up would have kept it.
        - Mary  Ann: didn't score. Par is still on; try @ right next.
        - a\u{fffd}b\u{fffd}c\u{fffd}d\u{fffd}e\u{200c}f: didn't score. Par is still on; try @ right next.

        """,
    }
  })
}

test "check succeeds with no entries, or with one that isn't UTF-8" with scenarios {
  with_tool(() => {
    expect run_check(corner_sheet, "")
      == CommandResult { stdout: drawing_on(corner_sheet) + "Par is 2 slides.\n" }
    expect run_check(corner, ['Z', 'o', 0xeb, ':', 0xff]) == CommandResult {
      stdout: drawing_on(corner_sheet) + "Par is 2 slides.\n- Zo\u{fffd}: slide 1 can't be read.\n",
    }
  })
}

test "check finds par before it compares the sheet's, and does that before any advice"
    with scenarios {
  with_tool(() => {
    expect run_check("|@..|\n|.*.|\n|...|\nPar is 9 slides", "").exit_code == 1

    edited = "|..A.^|\n|....B|\n|^C.*.|\n|....@|\nPar is 9 slides"
    expect run_check(edited, "Ivy:", "--max-positions 1").exit_code == 3
    expect run_check(edited, "Ivy:", "--max-positions 132") == wrong_par
    expect run_check(edited, [0xff, 0xfe]) == in_utf16
  })
}

test "check fails as solve does" with scenarios {
  with_tool(() => {
    short = week.replace(" 2 | . . . . . . . . . ^ |\n", "")
    expect run_check(short, "Ann: A right, C up, B left, A down, @ left\n") == misnumbered
    expect run_check("@..\n.*.\n...\n", "Ann: @ right, @ down\n")
      == CommandResult { exit_code: 1, stderr: "bank: this rink has no solution\n" }
    expect run_check(corner, "Al:", "--max-positions 1")
      == run_command("solve corner.txt --max-positions 1")
    for files in ["x", "x corner.txt", "corner.txt x"] {
      expect run_command("check {files}") == run_command("solve x")
    }

    expect run_command("check").exit_code == 2
  })
}

test "check prints no results if a search for advice gives up, though par was found"
    with scenarios {
  with_tool(() => {
    rink = "..A.^\n....B\n^C.*.\n....@\n"
    expect run_check(rink, "Al: @ down", "--max-positions 132") == CommandResult {
      stdout: drawing_on(run_command("solve", input: rink).stdout)
        + "Par is 6 slides.\n- Al: slide 1 doesn't move @.\n",
    }

    expect run_check(rink, "Al: @ down\nIvy:", "--max-positions 132") == CommandResult {
      exit_code: 3,
      stderr: "bank: gave up at --max-positions while judging the entries\n",
    }
  })
}

test "check judges a sheet that has fewer cones, and doesn't take the option" with scenarios {
  with_tool(() => {
    thinner = run_command("solve --fewer-cones --contest", input: week).stdout
    expect thinner.count("^") < week.count("^")
    expect run_check(thinner, "Ann: A right, C up, B left, A down, @ left") == CommandResult {
      stdout: drawing_on(thinner) + "Par is 5 slides.\n1. Ann: scored in 5, on par.\n",
    }

    expect run_check(thinner, "", "--fewer-cones").exit_code == 2
  })
}

test "the results show whether a sheet with fewer cones was judged, or its twin" with scenarios {
  with_tool(() => {
    thinner = run_command("solve --fewer-cones --contest", input: week).stdout
    entered = "Jo: @ down, A right, A down, @ left, @ up\nDi: b d, b l, @ d, @ l, @ u\n"
    expect run_check(quoted_in_reply(thinner), entered) == CommandResult {
      stdout: """
             a b c d e f g h i j
           +---------------------+
         1 | . . . . . . . . . . |
         2 | . . . . . . . . . . |
         3 | . A . . . ^ . . . . |
         4 | . . . ^ . * . @ . . |
         5 | . . . . . . . . . B |
         6 | . . . . . . . . . . |
         7 | . . . C . . . . . . |
           +---------------------+

        Par is 5 slides.
        1. Jo: scored in 5, on par.
        1. Di: scored in 5, on par.

        """,
    }

    expect run_check(week, entered) == CommandResult {
      stdout: drawing_on(week)
        + "Par is 5 slides.\n1. Di: scored in 5, on par.\n- Jo: slide 5 doesn't move @.\n",
    }
  })
}

test "any results begin with the sheet's drawing, however the rink was given" (
  contest: Contest,
  entered: Text,
) with scenarios {
  whole = sheet(title, contest.puzzle() else return)
  rows = drawn_rows(whole)
  with_tool(() => {
    given = each(whole, quoted_in_reply(whole), rows.join("\r\n").replace(" ", ""))
    expect run_check(given, entered).stdout.starts_with("{drawing_on(whole)}Par is ")
  })
}

test "a reader that goes away ends the tool with 141" with scenarios {
  with_tool(() => {
    process = start_command("solve corner.txt")
    process.close_output()
    expect process.wait_for_exit(1m) == 141
  })
}
