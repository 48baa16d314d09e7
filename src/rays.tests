import ./drawing { parse }
import ./position { pack }
import ./samples { Recipe }

fn expect_same_slides(rink: Rink) {
  rays = Rays.new(rink)
  pucks = Occupancy.of(pack(rink.pucks), rink.pucks.size)
  for from in rink.pucks {
    for direction in Direction.all {
      expect rays.stop(cell_of(from), direction) == cell_of(rink.slide([], from, direction))
      expect rays.landings(cell_of(from), pucks)[Int(direction)]
        == cell_of(rink.slide(rink.pucks, from, direction))
    }
  }
}

test "the tables slide every puck as the rules do" (recipe: Recipe) {
  expect_same_slides(recipe.rink())
}

test "pucks in the corners of the largest rink use both ends of the masks" {
  middle = "................\n".repeat(12)
  expect_same_slides(
    parse("@..............A\n.D......*.......\n{middle}..............EF\nB.............GC")
  )
}
