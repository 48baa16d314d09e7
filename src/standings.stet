// Judges all of a contest's entries, and puts them in the order that they're posted.
import ./coach { Coach }
import ./entries { Entry }
import ./puzzle { Puzzle }
import ./referee { Ruling, judge }
import ./search { PositionLimit }

pub data Standing { entry: Entry, ruling: Ruling, place: Int? = none }

pub fn of(puzzle: Puzzle, entries: [Entry], max_positions: PositionLimit) -> List<Standing> {
  var coach = Coach(puzzle, max_positions), judged = List<Standing>()
  for entry in entries {
    judged.push(Standing { entry, ruling: judge(edit coach, entry) })
  }

  // The sort is stable, so ties keep the order given, as do those who didn't score.
  judged.sort_by(standing => standing.rank())
  judged.map(standing => Standing { ..standing, place: place_among(judged, standing) })
}

// A lower rank is better.
fn Standing.rank(self) -> Int { @ruling.score() else Int.max_value() }

fn place_among(sorted: [Standing], standing: Standing) -> Int? {
  slides = try standing.ruling.score()
  1 + sorted.partition_point(other => other.rank() < slides)
}
