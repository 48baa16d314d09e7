// What `check` reads and prints, and how it fails.
import server/scenarios { CommandResult, run_command, write_file }
import ../main {
  corner_sheet, drawing_on, in_utf16, misnumbered, run_check, week, with_tool, wrong_par,
}
import ../samples { corner }

test "check ranks the entries in a file, and accepts any way of making par" with scenarios {
  with_tool(() => {
    entered = """
      Ed: @ left, @ up
      Bob: A right, C up, C down, C up, B left, A down, @ left
      Di: B down, B left, @ down, @ left, @ up
      Cy: C up, B left
      Flo: B down, B right, B left
      Ann: A right, C up, B left, A down, @ left
      Hal: B down
      Ivy:
      Ed: A left, A right, C up, B left, B up, @ left

      """
    write_file("week.txt", week)
    write_file("entries.txt", entered)
    expect run_command("check week.txt entries.txt") == CommandResult {
      stdout: drawing_on(week) + """
        Par is 5 slides.
        1. Di: scored in 5, on par.
        1. Ann: scored in 5, on par.
        3. Ed: scored in 6, 1 over par. Slide 1 lost par; A right would have kept it.
        4. Bob: scored in 7, 2 over par. Slide 3 lost par; B left would have kept it.
        - Ed: didn't score. Slide 1 lost par; A right would have kept it.
        - Cy: didn't score. Par is still on; try A right next.
        - Flo: slide 2 doesn't move B.
        - Hal: didn't score. Par is still on; try B left next.
        - Ivy: didn't score. Par is still on; try A right next.

        """,
    }
  })
}

test "check succeeds with no entries, or with one that isn't UTF-8" with scenarios {
  with_tool(() => {
    expect run_check(corner_sheet, "")
      == CommandResult { stdout: drawing_on(corner_sheet) + "Par is 2 slides.\n" }
    expect run_check(corner, ['Z', 'o', 0xeb, ':', 0xff]) == CommandResult {
      stdout: drawing_on(corner_sheet) + "Par is 2 slides.\n- Zo\u{fffd}: slide 1 can't be read.\n",
    }
  })
}

test "check judges a sheet that has fewer cones, and doesn't take the option" with scenarios {
  with_tool(() => {
    thinner = run_command("solve --fewer-cones --contest", input: week).stdout
    expect thinner.count("^") < week.count("^")
    expect run_check(thinner, "Ann: A right, C up, B left, A down, @ left") == CommandResult {
      stdout: drawing_on(thinner) + "Par is 5 slides.\n1. Ann: scored in 5, on par.\n",
    }

    expect run_check(thinner, "", "--fewer-cones").exit_code == 2
  })
}

test "check fails as solve does" with scenarios {
  with_tool(() => {
    short = week.replace(" 2 | . . . . . . . . . ^ |\n", "")
    expect run_check(short, "Ann: A right, C up, B left, A down, @ left\n") == misnumbered
    expect run_check("@..\n.*.\n...\n", "Ann: @ right, @ down\n")
      == CommandResult { exit_code: 1, stderr: "bank: this rink has no solution\n" }
    expect run_check(corner, "Al:", "--max-positions 1")
      == run_command("solve corner.txt --max-positions 1")
    for files in ["x", "x corner.txt", "corner.txt x"] {
      expect run_command("check {files}") == run_command("solve x")
    }

    expect run_command("check").exit_code == 2
  })
}

test "check finds par before it compares the sheet's, and does that before any advice"
    with scenarios {
  with_tool(() => {
    expect run_check("|@..|\n|.*.|\n|...|\nPar is 9 slides", "").exit_code == 1

    edited = "|..A.^|\n|....B|\n|^C.*.|\n|....@|\nPar is 9 slides"
    expect run_check(edited, "Ivy:", "--max-positions 1").exit_code == 3
    expect run_check(edited, "Ivy:", "--max-positions 132") == wrong_par
    expect run_check(edited, [0xff, 0xfe]) == in_utf16
  })
}

test "check prints no results if a search for advice gives up, though par was found"
    with scenarios {
  with_tool(() => {
    rink = "..A.^\n....B\n^C.*.\n....@\n"
    expect run_check(rink, "Al: @ down", "--max-positions 132") == CommandResult {
      stdout: drawing_on(run_command("solve", input: rink).stdout)
        + "Par is 6 slides.\n- Al: slide 1 doesn't move @.\n",
    }

    expect run_check(rink, "Al: @ down\nIvy:", "--max-positions 132") == CommandResult {
      exit_code: 3,
      stderr: "bank: gave up at --max-positions while judging the entries\n",
    }
  })
}
