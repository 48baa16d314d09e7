// The search of search.stet, written plainly. It tries the same slides in the same order, so it
// says which answer has to be printed, and just when a search has to give up.
import ./rink { Direction, Rink, Slide, Square, marked }
import ./search { Finding, Limits }

const batch_size = 32
const hopeless = 255
const farthest = 127

// The relaxed distances of one way to score. `parking` is none if that needs no teammate.
type Finish { run_up: Map<Square, Int>, parking: Map<Square, Int>? }

type Game { pucks: List<Square>, slides: List<Slide> }

// The answer is empty unless par was found.
pub fn solve(rink: Rink, limits: Limits) -> (Finding, List<Slide>) {
  finishes = finishes_of(rink)
  first_bound = bound(finishes, rink.pucks)
  if first_bound == hopeless { return (:unsolvable, []) }

  var games: List<Game> = [Game { pucks: rink.pucks, slides: [] }]
  var seen = Set.of([unlettered(rink.pucks)])
  var two_back = 0, one_back = 0, layer = 0, unfollowed = 0
  for estimate in first_bound..=limits.max_par {
    var unrisen = two_back
    while unfollowed < games.size or unrisen < layer {
      if games.size > limits.max_positions { return (:gave_up(estimate), []) }

      is_following = unfollowed < games.size
      first = if is_following { unfollowed } else { unrisen }
      last = if is_following { games.size } else if unrisen < one_back { one_back } else { layer }
      end = min(first + batch_size, last)
      if is_following { unfollowed = end } else { unrisen = end }

      for index in first..end {
        for game in next_games(rink, games[index]) {
          if game.pucks[marked] == rink.goal { return (:par(game.slides.size), game.slides) }
          if game.slides.size + bound(finishes, game.pucks) == estimate
              and seen.add(unlettered(game.pucks)) {
            games.push(game)
          }
        }
      }
    }

    (two_back, one_back, layer) = (one_back, layer, games.size)
    if two_back == layer { return (:unsolvable, []) }
  }

  (:over_par, [])
}

// The marked puck comes first, and then its teammates in reading order.
fn unlettered(pucks: [Square]) -> List<Square> {
  [pucks[marked]] + pucks[1..].sorted_by(square => (square.row, square.column))
}

fn next_games(rink: Rink, game: Game) -> List<Game> {
  var games = List<Game>()
  for from in unlettered(game.pucks) {
    puck = game.pucks.find(from) else panic("it's one of the pucks")
    for direction in Direction.all {
      var pucks = copy game.pucks
      pucks[puck] = rink.slide(game.pucks, from, direction)
      if pucks[puck] != from {
        games.push(Game { pucks, slides: game.slides + [Slide { puck, direction }] })
      }
    }
  }

  games
}

pub fn bound_of(rink: Rink, pucks: [Square]) -> Int { bound(finishes_of(rink), pucks) }

fn bound(finishes: [Finish], pucks: [Square]) -> Int {
  var least = hopeless
  for finish in finishes {
    run_up = finish.run_up.get(pucks[marked]) else continue
    if finish.parking is some(parking) {
      for teammate in pucks[1..] {
        if parking.get(teammate) is some(slides) { least = min(least, run_up + slides) }
      }
    } else {
      least = min(least, run_up)
    }
  }

  least
}

fn finishes_of(rink: Rink) -> List<Finish> {
  Direction.all.map(direction => Finish {
    run_up: relaxed_distances(rink, crossed(rink, rink.goal, direction.opposite()), 1),
    parking: rink.ice_ahead(rink.goal, direction)
      .map(backstop => relaxed_distances(rink, [backstop], 0)),
  })
}

fn relaxed_distances(rink: Rink, targets: [Square], base: Int) -> Map<Square, Int> {
  var distances = Map.of(targets, target => (target, base)), queue = copy targets, done = 0
  while done < queue.size {
    next = min((distances.get(queue[done]) else panic("it was queued")) + 1, farthest)
    for direction in Direction.all {
      for square in crossed(rink, queue[done], direction) {
        if distances.has(square) { continue }
        distances[square] = next
        queue.push(square)
      }
    }

    done += 1
  }

  distances
}

fn crossed(rink: Rink, from: Square, direction: Direction) -> List<Square> {
  var squares = List<Square>(), at = from
  loop {
    at = rink.ice_ahead(at, direction) else return squares
    squares.push(at)
  }
}
