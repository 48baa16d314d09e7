import server/scenarios { CommandResult, run_command }
import ./main { corner_sheet, drawing_on, misnumbered, run_check, with_tool }
import ./samples { corner, spaces }

test "a line may end in LF, CR LF or CR" {
  expect Pasted("a\nb\r\nc\rd\r\n\ne").lines() == ["a", "b", "c", "d", "", "e"]
}

test "every kind of space is made plain, and a tab is kept" {
  expect Pasted("{spaces}\t").lines() == ["{" ".repeat(spaces.char_count())}\t"]
}

test "a byte-order mark is dropped, but only at the start" {
  expect Pasted("\u{feff}\u{feff}a\n\u{feff}b").lines() == ["\u{feff}a", "\u{feff}b"]
}

test "a byte that isn't UTF-8 is read as U+FFFD" {
  expect Pasted(['Z', 'o', 0xeb]).lines() == ["Zo\u{fffd}"]
}

// The tests from here on go through the whole command.

test "check reads a sheet and entries that have a byte-order mark, and lines that end in CR"
    with scenarios {
  with_tool(() => {
    posted = "\u{feff}{corner.replace("\n", "\r")}"
    expect run_check(posted, "\u{feff}Ann: a u; @ r.\rBob: A left\r") == CommandResult {
      stdout: drawing_on(corner_sheet) + """
        Par is 2 slides.
        1. Ann: scored in 2, on par.
        - Bob: didn't score. Slide 1 lost par; A up would have kept it.

        """,
    }
  })
}

test "solve reads a pasted sheet or grid that has no-break and other spaces" with scenarios {
  with_tool(() => {
    drawn = corner_sheet.cut_text("\n\n").1?.cut_text("\n@ marked").0 else panic("it has a drawing")
    for pasted in [
      corner_sheet.replace(" ", "\u{a0}"),
      drawn.replace(" ", "\u{a0}"),
      "@\u{a0}.\u{2007}*\u{202f}.\n\u{a0}\u{a0}\n. . . .\n.\u{3000}. . A\n",
    ] {
      expect run_command("solve", input: pasted) == CommandResult { stdout: corner_sheet }
    }
  })
}

test "solve sees a lost row through no-break spaces" with scenarios {
  with_tool(() => {
    pasted = "     a b c d\n   +---------+\n 1 | @ . * . |\n 3 | . . . A |\n   +---------+\n"
    expect run_command("solve", input: pasted.replace(" ", "\u{a0}")) == misnumbered
  })
}
