// Text that may have come through a web page, an email or any kind of editor.
import unicode

// Its spaces may have been turned into no-break ones, or another kind.
pub fn with_plain_spaces(text: Str) -> Text {
  var plain = ""
  for char in text.chars {
    plain.push_char(if unicode.category(char) == :space_separator { ' ' } else { char })
  }

  plain
}

// It may have picked up characters that nobody can see, such as a zero-width space.
pub fn without_format_chars(text: Str) -> Text {
  var visible = ""
  for char in text.chars {
    if unicode.category(char) != :format { visible.push_char(char) }
  }

  visible
}

// A line may end in LF, CR LF or CR.
pub fn lines(text: Str) -> List<Str> { text.lines().flat_map(line => line.split('\r').list()) }
