// What `set` and `solve` print: a titled sheet for each puzzle, in the style that was asked for.
import ./puzzle { Puzzle }
import ./search { PositionLimit }
import ./setter { Find }
import ./sheet { sheet }
import ./thinning { thinned }

const title = "BANK IT OFF A TEAMMATE"

// `thinning_limit` is for each of the searches that `has_fewer_cones` takes.
pub data Style { is_contest: Bool, has_fewer_cones: Bool, thinning_limit: PositionLimit }

pub fn of_puzzle(puzzle: Puzzle, style: Style) -> Text { styled_sheet(title, puzzle, style) }

pub fn of_finds(finds: [Find], seed: u64, style: Style) -> Text {
  sheets = finds.map(find => {
    styled_sheet("{title} (seed {seed}, rink {find.number})", find.puzzle, style)
  })

  sheets.join("\n{"=".repeat(72)}\n\n")
}

fn styled_sheet(heading: Str, puzzle: Puzzle, style: Style) -> Text {
  shown = if style.has_fewer_cones { thinned(puzzle, style.thinning_limit) } else { puzzle }
  sheet(heading, shown, if style.is_contest { :how_to_enter } else { :hints_and_answer })
}
