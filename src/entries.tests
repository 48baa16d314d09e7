import random
import unicode
import server/scenarios { CommandResult, run_command, write_file }
import ./main { corner_sheet, drawing_on, in_utf16, run_check, week, with_tool }
import ./samples { Recipe, a_up, corner, with_any_spaces }

fn read(text: Str) -> List<Entry> { parse(text, drawing.parse("@.*^.\nABC.D")) }

test "an entry is a name, and then pairs of a puck and a direction" {
  expect read("Sam: A up, @ left")
    == [Entry { line: 1, name: "Sam", slides: [a_up, Slide { puck: 0, direction: :left }] }]
  expect read("Ivy:") == [Entry { line: 1, name: "Ivy" }]
}

test "a word's place says whether it's a puck or a direction" {
  expect read("Ed: d d")[0].slides == [Slide { puck: 4, direction: :down }]
}

test "a name is what's before the first colon, without the spaces around it" {
  expect read("\u{a0}Mary\u{a0}Ann, Jr \t:A up")[0].name == "Mary Ann, Jr"
  expect read("Flo: re: A up") == [Entry { line: 1, name: "Flo", has_unreadable: true }]
}

test "a line with no colon or an empty name has no name" {
  expect read(each("A up", ": A up", " \t\u{3000}: A up", ",")) == [Entry { line: 1, name: none }]
}

test "the slides stop at the first that can't be read" {
  bad = each("E up", "AB up", "up A", "A ri", "A upp", "@right", "A up-", "\u{410} up", "A")
  after = each("", " A up")
  expect read("Cy: A up, {bad}{after}")
    == [Entry { line: 1, name: "Cy", slides: [a_up], has_unreadable: true }]
}

test "blank lines are skipped but counted, however they end" {
  expect read("\r\na:\r\r\n \u{202f}\t\nb:\n\rc:").map(entry => entry.line) == [2, 5, 7]
  expect read(each("", "\n", "\u{feff}\r\n")).is_empty()
}

test "a byte-order mark isn't part of the first name" {
  expect read("\u{feff}Ann:")[0].name == "Ann"
}

fn one_of(choices: [Str], edit rng: random.Rng) -> Text { choices[rng.below(choices.size)] }

// Writes a slide in any of the ways that an entrant may.
fn written(slide: Slide, edit rng: random.Rng) -> Text {
  gaps = [" ", "\t", ",", ", ", " ,,\t", ".", ";", "!", "?", ". ", " ...?!"]
  way = slide.direction.name
  var text = ""
  for word in [
    "@ABCDEFG"[slide.puck..slide.puck + 1],
    if rng.below(2) == 0 { way } else { way[..1] },
  ] {
    for char in word.chars {
      text.add(if rng.below(2) == 0 { "{char}".lower_ascii() } else { "{char}".upper_ascii() })
    }

    text.add(one_of(gaps, edit rng))
  }

  text
}

// All of Unicode's category Cf.
const invisibles: List<Char> = format_chars()

fn format_chars() -> List<Char> {
  ranges = unicode.category_ranges("Cf") else panic("Cf is a category")
  var chars = List<Char>()
  for range in ranges.chunks(2) {
    for code in range[0]..=range[1] {
      chars.push(Char.of(u32(code)) else panic("it's a character"))
    }
  }

  chars
}

// Scatters them between words and inside them.
fn with_invisibles(text: Str, edit rng: random.Rng) -> Text {
  var pasted = ""
  for char in text.chars {
    pasted.push_char(char)
    while rng.below(4) == 0 { pasted.push_char(invisibles[rng.below(invisibles.size)]) }
  }

  pasted
}

test "each invisible character is kept in a name, and ignored after it" {
  for char in invisibles {
    expect read("S{char}am:{char} A{char} u{char}p{char}")
      == [Entry { line: 1, name: "S{char}am", slides: [a_up] }]
  }
}

test "any entries read back, however they're capitalized, spaced, punctuated or pasted" (
  recipe: Recipe,
  games: List<List<Slide>>,
) {
  var rng = random.new(recipe.seed), text = "", expected = List<Entry>()
  for index, game in games {
    text.add("No. {index}:")
    for slide in game {
      text.add(with_invisibles(written(slide, edit rng), edit rng))
    }

    text.add(one_of(["\n", "\r\n", "\r"], edit rng))

    known = game.find_where(slide => slide.puck >= recipe.pucks) else game.size
    expected.push(Entry {
      line: index + 1,
      name: "No. {index}",
      slides: copy game[..known],
      has_unreadable: known < game.size,
    })
  }

  expect parse(with_any_spaces(text, edit rng), recipe.rink()) == expected
}

test "nothing that follows a slide and a gap can spoil it" (rest: Text) {
  gap = each(" ", "\t", ",", ".", ";", "!", "?")
  expect read("Sam: A up{gap}{rest}")[0].slides.first() == a_up
}

test "any text has an entry for each line that isn't blank" (text: Text) {
  lines = text.replace("\r\n", "\n").replace("\r", "\n").split('\n').list()
  expect read(text).size == lines.count(line => not line.is_blank())
  for entry in read(text) { expect not lines[entry.line - 1].is_blank() }
}

// The tests from here on go through the whole command.

test "check reads untidy entries, and says which it can't" with scenarios {
  with_tool(() => {
    entered = "\r\n\u{a0}Mary\u{a0}Ann \t:d U,,@\u{a0}R\r\nA up @ right\r\n \u{202f}\r\n"
      + " : @ right\rZo\u{eb}: @ RIGHT\nBob: E up\nCy: d u, @\n"
      + "Di: @ ri\nEd: d d\nFlo: re: @ right\nGus: @right"
    expect run_check("@.*^.\nABC.D\n", entered) == CommandResult {
      stdout: """
             a b c d e
           +-----------+
         1 | @ . * ^ . |
         2 | A B C . D |
           +-----------+

        Par is 1 slide.
        1. Zoë: scored in 1, on par.
        2. Mary Ann: scored in 2, 1 over par. Slide 1 lost par; @ right would have kept it.
        - Line 3: no name.
        - Line 5: no name.
        - Bob: slide 1 can't be read.
        - Cy: slide 2 can't be read.
        - Di: slide 1 can't be read.
        - Ed: slide 1 doesn't move D.
        - Flo: slide 1 can't be read.
        - Gus: slide 1 can't be read.

        """,
    }
  })
}

test "check takes punctuation after the name for commas" with scenarios {
  with_tool(() => {
    entered = """
      Di: b d, b l, @ d, @ l, @ u.
      Ann: A right; C up; B left; A down; @ left!
      Dr. Cy?: C up.B left...?
      Flo: 1. B down
      Gus: B down. B.
      Hal: ?
      Jo: @ down, A right, A down, @ left, @ up

      """
    expect run_check(week, entered) == CommandResult {
      stdout: drawing_on(week) + """
        Par is 5 slides.
        1. Di: scored in 5, on par.
        1. Ann: scored in 5, on par.
        - Dr. Cy?: didn't score. Par is still on; try A right next.
        - Flo: slide 1 can't be read.
        - Gus: slide 2 can't be read.
        - Hal: didn't score. Par is still on; try A right next.
        - Jo: slide 5 doesn't move @.

        """,
    }
  })
}

test "check ignores invisible characters among the slides" with scenarios {
  with_tool(() => {
    entered = "Ann: A up, @ right\u{200b}\nBob:\u{200e} A u\u{ad}p \u{2060} @ right\n"
      + "Cy: A\u{200b}up, @ right\nDi: A up \u{feff}\n"
    expect run_check(corner, entered) == CommandResult {
      stdout: drawing_on(corner_sheet) + """
        Par is 2 slides.
        1. Ann: scored in 2, on par.
        1. Bob: scored in 2, on par.
        - Cy: slide 1 can't be read.
        - Di: didn't score. Par is still on; try @ right next.

        """,
    }
  })
}

test "check refuses entries in UTF-16, in either order" with scenarios {
  with_tool(() => {
    expect run_check(corner, [0xff, 0xfe, 'A', 0, 'l', 0, ':', 0]) == in_utf16
    expect run_check(corner, [0xfe, 0xff, 0, 'A', 0, 'l', 0, ':']) == in_utf16
  })
}

test "any entries with a byte-order mark are judged if they're UTF-8, and refused if UTF-16" (
  text: Text,
) with scenarios {
  with_tool(() => {
    marked = "\u{feff}{text}"
    expect run_check(corner, marked).exit_code == 0

    is_big_endian = each(false, true)
    var saved = List<u8>()
    for unit in marked.to_utf16() {
      if is_big_endian { saved.put_be16(unit) } else { saved.put_le16(unit) }
    }

    write_file("entries.txt", saved)
    expect run_command("check corner.txt entries.txt") == in_utf16
    expect run_check(corner, saved) == in_utf16
  })
}

test "other entries that aren't UTF-8 are still judged" (bytes: List<u8>) with scenarios {
  with_tool(() => {
    result = run_check(corner, concat([[each(u8(0xfe), 0xff), 'x'], bytes, "\nAl: A up, @ right"]))
    expect result.exit_code == 0 and result.stdout.contains("\n1. Al: scored in 2, on par.\n")
  })
}
