import random
import ./position { pack }
import ./rink { Direction, Square, marked }
import ./samples { Recipe }

type Place = Int where 0 <= it < batch_size

// Returns the pucks after each slide that moves one, by slot and then by direction.
fn plain_moves(rink: Rink, pucks: [Square]) -> List<List<Square>> {
  var moves = List<List<Square>>()
  for from in [pucks[marked]] + pucks[1..].sorted_by(square => cell_of(square)) {
    for direction in Direction.all {
      to = rink.slide(pucks, from, direction)
      if to != from {
        moves.push(pucks.map(puck => if puck == from { to } else { puck }))
      }
    }
  }

  moves
}

// Fills the batch by a random game, and compares its steps at each rise with the plain ones.
fn expect_plain_steps<puck_count>(rink: Rink, size: Int, seed: u32) {
  tables = Tables.new(rink)
  bound = pucks_bound(tables, rink.pucks)
  if bound == hopeless { return }

  var games: List<List<Square>> = [rink.pucks], rng = random.new(seed), scorer: Int? = none
  var expected = [List<(Int, Position)>(), [], []]
  for place in 0..size {
    pucks = games[place]
    moves = plain_moves(rink, pucks)
    playable = moves.filter(after => after[marked] != rink.goal)
    if playable.size < moves.size and scorer is none { scorer = place }
    for after in playable {
      expected[pucks_bound(tables, after) + 1 - pucks_bound(tables, pucks)].push(
        (place, pack(after))
      )
    }

    games.push(rng.choice(playable) else pucks)
  }

  // What's past the end of a batch may be anything.
  batch =
    List.filled_by(batch_size, place => if place < size { pack(games[place]) } else { rng.next() })
  var steps = Steps<u64>.new()
  for rise in 0..3 {
    unknown = [repeats.unknown; batch_size]
    expect scorer
      == if rink.height <= 8 {
        steps.expand<puck_count, 8>(tables, batch, unknown, size, u8(rise))
      } else {
        steps.expand<puck_count, max_side>(tables, batch, unknown, size, u8(rise))
      }

    if scorer is not none { continue }
    found = List.filled_by(
      steps.positions().size,
      step => (steps.source_of(step), steps.positions()[step]),
    )
    expect found == expected[rise]
  }
}

fn pucks_bound(tables: Tables, pucks: [Square]) -> Int {
  tables.distances.bound(pack(pucks), pucks.size)
}

test "a batch has just the slides of each rise, in order, or else its first that scores" (
  recipe: Recipe,
  last: Place,
) {
  rink = recipe.rink()
  match recipe.pucks {
    1 => expect_plain_steps<1>(rink, last + 1, recipe.seed)
    2 => expect_plain_steps<2>(rink, last + 1, recipe.seed)
    3 => expect_plain_steps<3>(rink, last + 1, recipe.seed)
    4 => expect_plain_steps<4>(rink, last + 1, recipe.seed)
    5 => expect_plain_steps<5>(rink, last + 1, recipe.seed)
    6 => expect_plain_steps<6>(rink, last + 1, recipe.seed)
    7 => expect_plain_steps<7>(rink, last + 1, recipe.seed)
    else => expect_plain_steps<8>(rink, last + 1, recipe.seed)
  }
}

test "a full batch has the plain steps on an open rink, where the pucks often meet" {
  seed = u32(each(0..12))
  rink = Recipe { width: 7, height: 14, pucks: 6, cone_percent: 6, seed }.rink()
  expect_plain_steps<6>(rink, batch_size, seed)
}
