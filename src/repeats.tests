import ./position { cell_of }
import ./rink { Direction, Rink, Square, marked }
import ./samples { Recipe }

fn after(rink: Rink, take pucks: List<Square>, puck: Int, direction: Direction) -> List<Square> {
  pucks[puck] = rink.slide(pucks, pucks[puck], direction)
  pucks
}

// Says for each direction whether this puck's slide is taken for a repeat.
fn repeats_of(rink: Rink, pucks: [Square], puck: Int, last: LastSlide) -> List<Bool> {
  var landings = [bytes(_ => 0); 4]
  for way, direction in Direction.all {
    landings[way] = bytes(_ => cell_of(rink.slide(pucks, pucks[puck], direction)))
  }

  marked_cells = bytes(_ => cell_of(pucks[marked]))
  cells = bytes(_ => cell_of(pucks[puck]))
  novelty([last; batch_size], marked_cells, puck == marked, cells, landings).map(row => row[0] == 0)
}

// Tries every two slides from the start, and returns how many were taken for repeats.
fn expect_only_repeats(rink: Rink) -> Int {
  var found = 0
  for first, from in rink.pucks {
    for first_way in Direction.all {
      between = after(rink, rink.pucks, first, first_way)
      if between == rink.pucks { continue }
      last = last_slide(cell_of(from), cell_of(between[first]))
      for second in 0..rink.pucks.size {
        for way, is_repeat in repeats_of(rink, between, second, last) {
          end = after(rink, between, second, Direction.all[way])
          if not is_repeat or end == between { continue }
          found += 1
          shortcut = after(rink, rink.pucks, second, Direction.all[way])
          if second == first {
            expect end == shortcut
          } else {
            expect first != marked
              and (second == marked or cell_of(between[second]) < cell_of(from))
            expect end == after(rink, shortcut, first, first_way)
          }
        }
      }
    }
  }

  found
}

test "a repeat's position is also reached in one slide, or by the same two in an earlier order" (
  recipe: Recipe,
) {
  _ = expect_only_repeats(recipe.rink())
}

test "an open rink has many repeats, and none if the last slide is unknown" {
  rink = Recipe { width: 9, height: 8, pucks: 6, cone_percent: 8, seed: u32(each(0..4)) }.rink()
  expect expect_only_repeats(rink) > 50
  for puck in 0..6 {
    expect not repeats_of(rink, rink.pucks, puck, unknown).has(true)
  }
}
