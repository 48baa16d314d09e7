import server/scenarios { CommandResult }
import ./main { corner_sheet, drawing_on, run_check, with_tool }
import ./samples { corner }

test "check reads a sheet and entries that have a byte-order mark, and lines that end in CR"
    with scenarios {
  with_tool(() => {
    posted = "\u{feff}{corner.replace("\n", "\r")}"
    expect run_check(posted, "\u{feff}Ann: a u; @ r.\rBob: A left\r") == CommandResult {
      stdout: drawing_on(corner_sheet) + """
        Par is 2 slides.
        1. Ann: scored in 2, on par.
        - Bob: didn't score. Slide 1 lost par; A up would have kept it.

        """,
    }
  })
}
