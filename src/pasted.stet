// Text that may have come through a web page, an email or any kind of editor. Every reader gets its
// lines from a Pasted, so they all accept the same encoding, spaces and line endings.
import unicode

pub type Pasted { plain: Text }

// Reads the bytes as UTF-8. Spaces may have been turned into no-break ones, or another kind, so
// this makes them all plain.
pub fn Pasted.new(saved: [u8]) -> Pasted {
  var plain = ""
  for char in saved.utf8_lossy().chars {
    plain.push_char(if unicode.category(char) == :space_separator { ' ' } else { char })
  }

  Pasted { plain }
}

// A line may end in LF, CR LF or CR. Some editors begin a file with a byte-order mark, which isn't
// part of its first line. This relies on `Str.lines` to drop that.
pub fn Pasted.lines(self) -> List<Str> { @plain.lines().flat_map(line => line.split('\r').list()) }

// Text may have picked up characters that nobody can see, such as a zero-width space.
pub fn without_format_chars(text: Str) -> Text {
  var visible = ""
  for char in text.chars {
    if unicode.category(char) != :format { visible.push_char(char) }
  }

  visible
}
