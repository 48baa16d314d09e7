// Judges all of a contest's entries, and puts them in the order that they're posted.
import ./coach { Coach }
import ./entries { Entry }
import ./puzzle { Puzzle }
import ./referee { Ruling, judge, scores_in }
import ./search { PositionLimit }

pub data Standing { entry: Entry, ruling: Ruling, place: Int? = none }

pub fn of(puzzle: Puzzle, entries: [Entry], max_positions: PositionLimit) -> List<Standing> {
  spec rink = puzzle.rink
  spec par = puzzle.answer.size

  // Each entry is posted once, with a true ruling.
  claim if succeeds {
    is_permutation(result.map(standing => standing.entry), entries)
  }

  claim if succeeds {
    every standing in result { standing.ruling.is_true_of(standing.entry, rink, par) }
  }

  // An entry is placed exactly when it scores by the rules.
  claim if succeeds {
    every standing in result {
      (standing.place is not none) == any count: Int { scores_in(rink, standing.entry, count) }
    }
  }

  claim if succeeds { have_their_places(result) and are_in_order(result) }

  ranked(judge_all(puzzle, entries, max_positions))
}

fn judge_all(puzzle: Puzzle, entries: [Entry], max_positions: PositionLimit) -> List<Standing> {
  claim if succeeds {
    result.map(judged => judged.entry) == entries and every judged in result {
      judged.ruling.is_true_of(judged.entry, puzzle.rink, puzzle.answer.size)
    }
  }

  var coach = Coach(puzzle, max_positions), all = List<Standing>()
  for entry in entries {
    all.push(Standing { entry, ruling: judge(edit coach, entry) })
  }

  all
}

// The sort is stable, so ties keep the order given, as do those who didn't score.
fn ranked(judged: [Standing]) -> List<Standing> {
  claim is_permutation(
    result.map(standing => standing.entry),
    judged.map(standing => standing.entry),
  )
  claim every standing in result {
    any given in judged {
      given.entry == standing.entry and given.ruling == standing.ruling
    }
  }

  claim every standing in result {
    (standing.place is none) == (standing.ruling.score() is none)
  }

  claim have_their_places(result) and are_in_order(result)

  sorted = judged.sorted_by(standing => standing.rank())
  sorted.map(standing => Standing { ..standing, place: place_among(sorted, standing) })
}

// A lower rank is better.
fn Standing.rank(self) -> Int { @ruling.score() else Int.max_value() }

fn place_among(sorted: [Standing], standing: Standing) -> Int? {
  proved require every i in 1..sorted.size { sorted[i - 1].rank() <= sorted[i].rank() }
  claim (result is none) == (standing.ruling.score() is none)
  claim if result is some(place) { place == 1 + sorted.count(other => other.beats(standing)) }

  slides = try standing.ruling.score()
  1 + sorted.partition_point(other => other.rank() < slides)
}

// A place is one more than the number of entries that did better.
spec fn have_their_places(standings: [Standing]) -> Bool {
  every standing in standings {
    if standing.place is some(place) {
      place == 1 + standings.count(other => other.beats(standing))
    }
  }
}

// Nobody is listed or placed below an entry that took more slides, or that didn't score.
spec fn are_in_order(standings: [Standing]) -> Bool {
  every i, standing in standings {
    every j, other in standings {
      if standing.beats(other) {
        i < j and if (standing.place, other.place) is (some(high), some(low)) { high < low }
      }
    }
  }
}

spec fn Standing.beats(self, other: Standing) -> Bool {
  match (@ruling.score(), other.ruling.score()) {
    (some(mine), some(theirs)) => mine < theirs
    (some(_), none) => true
    (none, _) => false
  }
}
