import ./samples { Recipe }

test "a rink is drawn with boards, lettered columns and numbered rows" {
  expect draw(parse("@..^\n.*A.\n")) == """
         a b c d
       +---------+
     1 | @ . . ^ |
     2 | . * A . |
       +---------+

    """
}

test "squares are named as the drawing labels them" {
  expect square_name(Square { row: 0, column: 2 }) == "c1"
  expect square_name(Square { row: 15, column: 15 }) == "p16"
}

test "a drawing reads back as the same rink, even with words around it" (recipe: Recipe) {
  rink = recipe.rink()
  expect parse(draw(rink)) == rink
  expect parse("Par 3\n\n{draw(rink)}{legend}\n") == rink
}

test "a bar in the words around a drawing doesn't make them a row" {
  rink = parse("@.*.\n....\n...A")
  expect parse("$ bank set --count 1 | tee week3\n{draw(rink)}") == rink
}

test "a row that's added between the boards counts, even with no bars" {
  expect parse("+------+\n| @.*. |\n  ....\n| ...A |\n+------+") == parse("@.*.\n....\n...A")
}

test "spaces, blank lines and CR LF are ignored" {
  expect parse("\r\n @ . \r\n\r\n\t* A\r\n") == parse("@.\n*A")
}

test "a bad drawing is refused" {
  expect parse(each("", " \n", "| |")) fails :no_rows
  expect parse("@*" + ".".repeat(15)) fails :too_large
  expect parse("@\n*\n" + ".\n".repeat(15)) fails :too_large
  expect parse("@*.\n..") fails :ragged
  expect parse("@*\n.é") fails :unknown_symbol
  expect parse("@*ABCDEFGH") fails :unknown_symbol
  expect parse(each("@.", "@**")) fails :not_one_goal
  expect parse(each("A*", "@@*")) fails :not_one_marked
  expect parse(each("@*B", "@*AA", "@*AAC", "@*AC")) fails :wrong_letters
}

test "a damaged drawing is read or refused, without a panic" (recipe: Recipe, at: u16, byte: u8) {
  var bytes = draw(recipe.rink()).into_bytes()
  index = Int(at) % bytes.size
  bytes[index] = byte
  _ = parse(bytes.utf8_lossy()) catch _ { return }
}

fn expect_whole_or_refused(text: Str, rink: Rink) {
  read_back = parse(text) catch _ { return }
  expect read_back == rink
}

test "a drawing that's cut anywhere, at either end, is never taken for another rink" (
  recipe: Recipe,
) {
  rink = recipe.rink()
  text = draw(rink)
  for at in 0..text.size {
    expect_whole_or_refused(text[..at], rink)
    expect_whole_or_refused(text[at..], rink)
  }
}
