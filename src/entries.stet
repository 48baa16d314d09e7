// Reads a contest's entries, which have a line each:
//
//     Sam: A up, @ left
import ./drawing { puck_name }
import ./pasted { Pasted }
import ./rink { Direction, Rink, Slide }

const separators = ascii_set(" \t,.;!?")

// `line` counts from 1. `slides` stops before the first that can't be read, if there is one.
pub data Entry { line: Int, name: Text?, slides: List<Slide> = [], has_unreadable: Bool = false }

// The entries begin with a UTF-16 byte-order mark. Read as UTF-8, none of them would make sense.
pub type InUtf16 {}

pub fn parse(saved: [u8], rink: Rink) -> List<Entry> {
  if saved is [0xff, 0xfe, ..] | [0xfe, 0xff, ..] { fail InUtf16 {} }

  var entries = List<Entry>()
  for index, line in Pasted(saved).lines() {
    if not line.is_blank() { entries.push(parse_entry(line, index + 1, rink)) }
  }

  entries
}

fn parse_entry(text: Str, line: Int, rink: Rink) -> Entry {
  (before, some(rest)) = text.cut(':') else return Entry { line, name: none }
  name = before.trim()
  if name.is_empty() { return Entry { line, name: none } }

  visible = pasted.without_format_chars(rest)
  words = visible.split_in(separators).filter(word => not word.is_empty())
  var slides = List<Slide>()
  for pair in words.chunks(2) {
    slide = parse_slide(pair, rink) else return Entry { line, name, slides, has_unreadable: true }
    slides.push(slide)
  }

  Entry { line, name, slides }
}

fn parse_slide(words: [Str], rink: Rink) -> Slide? {
  [puck, direction] = words else return none
  Slide { puck: try parse_puck(puck, rink), direction: try parse_direction(direction) }
}

fn parse_puck(word: Str, rink: Rink) -> Int? {
  for puck in 0..rink.pucks.size {
    if word.equals_no_case_ascii(puck_name(puck)) { return puck }
  }

  none
}

fn parse_direction(word: Str) -> Direction? {
  Direction.all.first_where(direction => {
    word.equals_no_case_ascii(direction.name) or word.equals_no_case_ascii(direction.name[..1])
  })
}
