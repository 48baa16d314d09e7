import ./drawing { parse }
import ./position { cell_of }
import ./samples { Recipe }

fn expect_same_slides<puck_count>(rink: Rink) {
  rays = Rays.new(rink)
  var obstacles = Obstacles.new(rink)
  obstacles.add_all(rink.pucks)
  var pairs = [Spots.of(bytes(_ => 0), true); (puck_count + 1) / 2]
  for pair, edit spots in pairs {
    cells =
      bytes(lane => rink.pucks.get(2 * pair + lane / batch_size).map(puck => cell_of(puck)) else 0)
    spots = Spots.of(cells, 2 * pair + 1 < puck_count)
  }

  for slot, from in rink.pucks {
    for direction in Direction.all {
      expect rays.stop(cell_of(from), direction) == cell_of(rink.slide([], from, direction))
      to = cell_of(rink.slide(rink.pucks, from, direction))
      landings = rays.landings<puck_count>(pairs, slot / 2, rink.height)[Int(direction)]
      expect landings[slot % 2 * batch_size..][..batch_size].all(landing => landing == to)
      expect obstacles.landings(cell_of(from))[Int(direction)] == to
    }
  }
}

test "the tables slide every puck as the rules do" (recipe: Recipe) {
  match recipe.pucks {
    1 => expect_same_slides<1>(recipe.rink())
    2 => expect_same_slides<2>(recipe.rink())
    3 => expect_same_slides<3>(recipe.rink())
    4 => expect_same_slides<4>(recipe.rink())
    5 => expect_same_slides<5>(recipe.rink())
    6 => expect_same_slides<6>(recipe.rink())
    7 => expect_same_slides<7>(recipe.rink())
    else => expect_same_slides<8>(recipe.rink())
  }
}

test "pucks in the corners of the largest rink use both ends of the masks" {
  middle = "................\n".repeat(12)
  expect_same_slides<8>(
    parse("@..............A\n.D......*.......\n{middle}..............EF\nB.............GC")
  )
}
