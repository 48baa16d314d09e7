// A contest's results as they go on the noticeboard: the rink that was judged, its par, and then a
// line for each entry.
import unicode
import ./coach { Loss }
import ./drawing { puck_name, slide_name }
import ./entries { Entry }
import ./puzzle { Puzzle }
import ./referee { Ruling }
import ./standings { Standing }
import ./stated_par

const longest_name = 30  // in code points
const ellipsis = "..."
const longest_shown = longest_name + ellipsis.size

// README.md promises this number, so a change to either part has to be made there too.
claim longest_shown == 33

pub fn results(puzzle: Puzzle, standings: [Standing]) -> Text {
  // The entries were judged on the rink that's shown.
  proved require every standing in standings {
    standing.ruling.is_true_of(standing.entry, puzzle.rink, puzzle.answer.size)
  }

  par = puzzle.par()
  var text = "{drawing.draw(puzzle.rink)}\n{stated_par.sentence(par)}\n"
  for standing in standings {
    text.add(if standing.place is some(place) { "{place}." } else { "-" })
    text.add(" {entrant(standing.entry)}: {remarks(standing.ruling, par)}\n")
  }

  text
}

// Anyone may enter, so a name mustn't be able to pass for another line, or rewrite one.
fn entrant(entry: Entry) -> Text {
  // No name is long enough to wrap into a line of its own.
  claim result.char_count() <= longest_shown

  name = entry.name else return "Line {entry.line}"
  var shown = ""
  for done, char in name.first_chars(longest_name).char_list() {
    invariant shown.char_count() == done

    shown.push_char(made_harmless(char))
  }

  if name.char_count() > longest_name { shown.add(ellipsis) }
  shown
}

fn made_harmless(char: Char) -> Char {
  match char {
    '\t' => ' '
    // These break or reorder lines, though Unicode doesn't class them as control characters.
    '\u{2028}'..='\u{202e}' | '\u{2066}'..='\u{2069}' => '\u{fffd}'
    else => if unicode.category(char) == :control { '\u{fffd}' } else { char }
  }
}

fn remarks(ruling: Ruling, par: Int) -> Text {
  match ruling {
    :on_par(slides) => "scored in {slides}, on par."
    :over_par(slides, loss) => "scored in {slides}, {slides - par} over par. {how_lost(loss)}"
    :still_on(next) => "didn't score. Par is still on; try {slide_name(next)} next."
    :lost(loss) => "didn't score. {how_lost(loss)}"
    :unmoved(number, puck) => "slide {number} doesn't move {puck_name(puck)}."
    :unreadable(number) => "slide {number} can't be read."
    :nameless => "no name."
  }
}

fn how_lost(loss: Loss) -> Text {
  "Slide {loss.number} lost par; {slide_name(loss.instead)} would have kept it."
}
