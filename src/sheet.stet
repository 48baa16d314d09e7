// A puzzle as it goes on the noticeboard: the rink on top, and the hints and the answer folded
// under. A contest's sheet says how to enter instead.
import ./drawing { puck_name, slide_name, square_name }
import ./puzzle { Backstop, Play, Puzzle }
import ./rink { marked }
import ./stated_par

const rules = """
  Slide any puck up, down, left or right. It keeps going until it hits the
  boards, a cone or another puck. Make @ STOP in the goal: passing over it
  doesn't score. Every slide counts, whichever puck makes it.
  """

const how_to_enter = """
  To enter, write your name and your slides, like this:
  Sam: A up, @ left
  """

// What follows the line that gives par.
pub type Ending = hints_and_answer | how_to_enter

pub fn sheet(title: Str, puzzle: Puzzle, ending: Ending) -> Text {
  var text = "{title}\n\n{drawing.draw(puzzle.rink)}\n{drawing.legend}\n\n{rules}\n\n"
  text.add("{stated_par.sentence(puzzle.par())} {billing(puzzle)}\n")
  match ending {
    :hints_and_answer => add_hints_and_answer(edit text, puzzle)
    :how_to_enter => text.add("\n{how_to_enter}\n")
  }

  text
}

fn add_hints_and_answer(edit text: Text, puzzle: Puzzle) {
  plays = puzzle.plays()
  text.add(fold("hints, for one way to make par"))
  for index, hint in hints(plays, puzzle.rink.pucks.size) { text.add("Hint {index + 1}: {hint}\n") }

  text.add(fold("answer"))
  for index, play in plays {
    text.add("{"{index + 1}".pad_start(2)}. {slide_name(play.slide()).pad_end("@ right".size)}")
    text.add(" to {square_name(play.to)}, against {backstop_name(play.backstop)}\n")
  }
}

fn billing(puzzle: Puzzle) -> Str {
  if puzzle.needs_teammates {
    "You need your teammates: @ can't score by moving alone."
  } else {
    "@ can score by moving alone, though maybe not in par."
  }
}

fn fold(label: Str) -> Text { "\n{"- - - fold here: {label} ".pad_end(72, '-')}\n\n" }

// Each hint gives away more than the one before.
fn hints(plays: [Play], puck_count: Int) -> List<Text> {
  var stages: List<Text> = [who_moves(plays, puck_count), finish(plays[plays.size - 1])]
  if parking(plays) is some(hint) { stages.push(hint) }
  if plays.size > 1 {
    stages.push("Begin by sliding {slide_name(plays[0].slide())}.")
  }

  stages
}

fn who_moves(plays: [Play], puck_count: Int) -> Text {
  var movers = List<Text>(), idle = List<Text>()
  for puck in 0..puck_count {
    match plays.count(play => play.puck == puck) {
      0 => idle.push(puck_name(puck))
      slides => movers.push(
        "{puck_name(puck)} {if puck == marked { "slides " } else { "" }}{times(slides)}"
      )
    }
  }

  match idle.size {
    0 => "{listed(movers)}."
    1 => "{listed(movers)}. {idle[0]} stays put."
    else => "{listed(movers)}. {listed(idle)} stay put."
  }
}

fn finish(play: Play) -> Text {
  "@ scores by sliding {play.direction.name}, against {backstop_name(play.backstop)}."
}

// Lists the parked pucks that are banked off, in the order that each is first hit.
fn parking(plays: [Play]) -> Text? {
  var spots = List<Text>()
  for play in plays {
    if play.backstop is :parked(puck, square) {
      spots.push_unique("{puck_name(puck)} on {square_name(square)}")
    }
  }

  if spots.is_empty() { none } else { "Bank off {spots.join(", then ")}." }
}

fn backstop_name(backstop: Backstop) -> Text {
  match backstop {
    :boards => "the boards"
    :cone => "a cone"
    :standing(puck, _) | :parked(puck, _) => puck_name(puck)
  }
}

table times(count: Int) -> Text {
  1    => "once"
  2    => "twice"
  else => "{count} times"
}

fn listed(items: [Text]) -> Text {
  last = items.size - 1
  if last == 0 { items[0] } else { "{items[..last].join(", ")} and {items[last]}" }
}
