import random
import server/scenarios { CommandResult, run_command }
import ./main { corner_sheet, drawing_on, quoted_in_reply, run_check, week, with_tool }
import ./plain
import ./rink { Rink, Slide }
import ./samples { Contest, corner, drawn_rows, solved, spaces }
import ./sheet { sheet }

// Returns what follows the drawing.
fn posted(puzzle: Puzzle, text: Str) -> Text {
  whole = results(puzzle, standings.of(puzzle, entries.parse(text, puzzle.rink), 1_000_000))
  whole.strip_prefix("{drawing.draw(puzzle.rink)}\n") else panic("the drawing comes first")
}

fn posted_for_two_by_two(text: Str) -> Text { posted(solved("@.\n.*"), text) }

test "ties share a place and keep their order, and the next place counts them all" {
  text = "Zed: @ d\nCy: @ d @ u @ r @ d\nDi: @ r @ d\noops\nBob: @ r @ l @ r @ d\nAl: @ d @ r"
  expect posted_for_two_by_two(text) == """
    Par is 2 slides.
    1. Di: scored in 2, on par.
    1. Al: scored in 2, on par.
    3. Cy: scored in 4, 2 over par. Slide 2 lost par; @ right would have kept it.
    3. Bob: scored in 4, 2 over par. Slide 2 lost par; @ down would have kept it.
    - Zed: didn't score. Par is still on; try @ right next.
    - Line 4: no name.

    """
}

test "a name can't send a terminal its commands" {
  expect posted_for_two_by_two("\u{1b}[2A\u{9b}Eve\tZo\u{eb}\u{200f}: @")
    == "Par is 2 slides.\n- \u{fffd}[2A\u{fffd}Eve Zo\u{eb}\u{200f}: slide 1 can't be read.\n"
}

// What a name's character is printed as. This lists the code points, and asks no Unicode table.
fn printed(char: Char) -> Char {
  match Int(char) {
    9 => ' '
    0..=0x1f | 0x7f..=0x9f | 0x2028..=0x202e | 0x2066..=0x2069 => '\u{fffd}'
    else => if spaces.contains("{char}") { ' ' } else { char }
  }
}

fn expect_one_short_line(name: Str) {
  chars = name.char_list()
  shown = chars.first_items(30).map(char => "{printed(char)}").join("")
  expect posted_for_two_by_two("{name}: @ r @ d")
    == "Par is 2 slides.\n1. {shown}{if chars.size > 30 { "..." } else { "" }}: scored in 2, on par.\n"
}

type Padding = Int where 0 <= it <= 100

test "any name is placed, and printed as at most 30 characters that keep to their line" (
  words: List<(Text, Padding)>,
) {
  name = words.map(((word, padding)) => word + " ".repeat(padding)).join("")
  expect_one_short_line("X{name.split_in(ascii_set(":\r\n")).join("")}X")
}

test "a name is cut by its characters, whatever their size" {
  expect_one_short_line(
    "X{each("e", "é", "\u{301}", "\t", "\u{202e}", "🏒").repeat(each(27..=30))}X"
  )
}

test "no character in a name can break or reorder a line, and the others are kept" {
  for code in 0..=0x3000 {
    char = Char.of(u32(code)) else panic("it's a character")
    if char is not ':' | '\r' | '\n' { expect_one_short_line("X{char}X") }
  }
}

// This is a plain judge. It works the results out slowly, from the rules in NOTES.md.

fn spelled(slide: Slide) -> Text {
  "{"@ABCDEFG"[slide.puck..=slide.puck]} {slide.direction.name}"
}

// Returns the slides that a game scored in, and what's said of it.
fn plain_remarks(
  rink: Rink,
  answers: [List<Slide>],
  game: [Slide],
  ends_badly: Bool,
) -> (Int?, Text) {
  (kept, next) = plain.follow(answers, game)
  par = answers[0].size
  if kept == par { return (par, "scored in {par}, on par.") }

  advice = spelled(next else panic("the answer goes on"))
  loss = "Slide {kept + 1} lost par; {advice} would have kept it."
  for count in 1..=game.size {
    if rink.pucks_after(game[..count]) == rink.pucks_after(game[..count - 1]) {
      return (none, "slide {count} doesn't move {spelled(game[count - 1])[..1]}.")
    }

    if rink.is_solved_by(game[..count]) {
      return (count, "scored in {count}, {count - par} over par. {loss}")
    }
  }

  if ends_badly { return (none, "slide {game.size + 1} can't be read.") }
  if kept < game.size { return (none, "didn't score. {loss}") }
  (none, "didn't score. Par is still on; try {advice} next.")
}

test "the results of any contest match a plain judge's" (contest: Contest) {
  puzzle = contest.puzzle() else return
  answers = plain.answers(puzzle.rink, puzzle.par())
  var rng = random.new(contest.seed), text = "", judged = List<(Int?, Text)>()
  for line in 1..=rng.below(60) {
    game = samples.attempt(puzzle.rink, answers, edit rng)
    name = if rng.below(10) == 0 { "" } else { "No. {rng.below(30)}" }
    ends_badly = rng.below(5) == 0
    text.add("{name}: {game.map(slide => spelled(slide)).join(", ")}")
    text.add(if ends_badly { " @\n" } else { "\n" })

    (score, said) = plain_remarks(puzzle.rink, answers, game, ends_badly)
    judged.push(
      if name == "" { (none, "Line {line}: no name.") } else { (score, "{name}: {said}") }
    )
  }

  var expected = "Par is {puzzle.par()} slide{if puzzle.par() == 1 { "" } else { "s" }}.\n"
  var did_better = 0
  for slides in 1..=puzzle.par() + 2 {
    tied = judged.filter(((score, _)) => score == slides)
    for (_, said) in tied { expected.add("{did_better + 1}. {said}\n") }
    did_better += tied.size
  }

  for (score, said) in judged {
    if score is none { expected.add("- {said}\n") }
  }

  expect posted(puzzle, text) == expected
}

// The tests from here on go through the whole command.

test "a name can't forge a line of the results" with scenarios {
  with_tool(() => {
    longest = "é".repeat(30)
    entered = "X{" ".repeat(77)}1. Mal\u{a789} scored in 2, on par.{" ".repeat(52)}X: @ right\n"
      + "{longest}  : A up, @ right\n{longest}é: A up, @ right\nMary\t\tAnn: A up\n"
      + "a\u{2028}b\u{2029}c\u{202e}d\u{2066}e\u{200c}f: A up\n"
    expect run_check(corner, entered) == CommandResult {
      stdout: drawing_on(corner_sheet) + """
        Par is 2 slides.
        1. {longest}: scored in 2, on par.
        1. {longest}...: scored in 2, on par.
        - X{" ".repeat(29)}...: didn't score. Slide 1 lost par; A up would have kept it.
        - Mary  Ann: didn't score. Par is still on; try @ right next.
        - a\u{fffd}b\u{fffd}c\u{fffd}d\u{fffd}e\u{200c}f: didn't score. Par is still on; try @ right next.

        """,
    }
  })
}

test "the results show whether a sheet with fewer cones was judged, or its twin" with scenarios {
  with_tool(() => {
    thinner = run_command("solve --fewer-cones --contest", input: week).stdout
    entered = "Jo: @ down, A right, A down, @ left, @ up\nDi: b d, b l, @ d, @ l, @ u\n"
    expect run_check(quoted_in_reply(thinner), entered) == CommandResult {
      stdout: """
             a b c d e f g h i j
           +---------------------+
         1 | . . . . . . . . . . |
         2 | . . . . . . . . . . |
         3 | . A . . . ^ . . . . |
         4 | . . . ^ . * . @ . . |
         5 | . . . . . . . . . B |
         6 | . . . . . . . . . . |
         7 | . . . C . . . . . . |
           +---------------------+

        Par is 5 slides.
        1. Jo: scored in 5, on par.
        1. Di: scored in 5, on par.

        """,
    }

    expect run_check(week, entered) == CommandResult {
      stdout: drawing_on(week)
        + "Par is 5 slides.\n1. Di: scored in 5, on par.\n- Jo: slide 5 doesn't move @.\n",
    }
  })
}

test "any results begin with the sheet's drawing, however the rink was given" (
  contest: Contest,
  entered: Text,
) with scenarios {
  whole = sheet("Title", contest.puzzle() else return, :hints_and_answer)
  rows = drawn_rows(whole)
  with_tool(() => {
    given = each(whole, quoted_in_reply(whole), rows.join("\r\n").replace(" ", ""))
    expect run_check(given, entered).stdout.starts_with("{drawing_on(whole)}Par is ")
  })
}
