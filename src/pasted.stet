// Text that may have come through a web page, an email or any kind of editor.
import unicode

// Its spaces may have been turned into no-break ones, or another kind.
pub fn with_plain_spaces(text: Str) -> Text {
  var plain = ""
  for char in text.chars {
    plain.push_char(if unicode.category(char) == :space_separator { ' ' } else { char })
  }

  plain
}

// A line may end in LF, CR LF or CR.
pub fn lines(text: Str) -> List<Str> { text.lines().flat_map(line => line.split('\r').list()) }
