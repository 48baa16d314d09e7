import ./samples { Recipe }

test "the marked puck is in the lowest byte, and its teammates are sorted above it" {
  expect pack([0x77, 0xff, 0x00, 0x21].map(cell => square_of(u8(cell)))) == 0xff_21_00_77
}

test "every square has a cell of its own" {
  cell = u8(each(0..cell_count))
  expect cell_of(square_of(cell)) == cell
}

test "moving a puck in the word is the same as moving it and packing again" (
  recipe: Recipe,
  to: Square,
) {
  pucks = recipe.rink().pucks
  position = pack(pucks)
  for slot in 0..pucks.size {
    from = square_of(cell_at(position, slot))
    expected = pack(pucks.map(puck => if puck == from { to } else { puck }))
    if slot == marked {
      expect move_marked(position, cell_of(to)) == expected
    } else {
      expect drop_teammate(lift_teammate(position, slot), pucks.size, cell_of(to)) == expected
    }
  }
}
