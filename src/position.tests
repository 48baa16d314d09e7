test "the marked puck is in the lowest byte, and its teammates are sorted above it" {
  expect pack([0x77, 0xff, 0x00, 0x21].map(cell => square_of(u8(cell)))) == 0xff_21_00_77
}

test "every square has a cell of its own" {
  cell = u8(each(0..cell_count))
  expect cell_of(square_of(cell)) == cell
}
