// A slow and obvious solver, written from the spec. It calls none of the program's code: it doesn't
// pack or sort the pucks, has no tables, and tries every slide.
import ./rink { Direction, Rink, Slide, Square }

pub type Spot = (Int, Int)

const steps = [(-1, 0), (1, 0), (0, -1), (0, 1)]
const directions: [Direction; 4] = [:up, :down, :left, :right]

// Returns the fewest slides that score when only the first `movers` pucks may move, or none if
// `most` aren't enough.
pub fn fewest_slides(rink: Rink, movers: Int, most: Int) -> Int? {
  cones = Set.of(rink.cones.map(cone => spot_of(cone)))
  start = rink.pucks.map(puck => spot_of(puck))
  var seen = Set.of([start]), frontier: List<List<Spot>> = [start], slides = 0
  while slides < most and not frontier.is_empty() {
    slides += 1
    var next = List<List<Spot>>()
    for pucks in frontier {
      for mover in 0..movers {
        for step in steps {
          after = pushed(rink, cones, pucks, mover, step)
          if after[0] == spot_of(rink.goal) { return slides }
          if not seen.has(after) {
            seen.add(after)
            next.push(after)
          }
        }
      }
    }

    frontier = next
  }

  none
}

// Lists every game of `par` slides that scores, in order by puck and then by direction.
pub fn answers(rink: Rink, par: Int) -> List<List<Slide>> {
  cones = Set.of(rink.cones.map(cone => spot_of(cone)))
  finishes(rink, cones, rink.pucks.map(puck => spot_of(puck)), par)
}

fn finishes(rink: Rink, cones: Set<Spot>, pucks: List<Spot>, left: Int) -> List<List<Slide>> {
  if left == 0 {
    return if pucks[0] == spot_of(rink.goal) { [[]] } else { [] }
  }

  var games = List<List<Slide>>()
  for puck in 0..pucks.size {
    for way, direction in directions {
      after = pushed(rink, cones, pucks, puck, steps[way])
      if after == pucks { continue }
      for rest in finishes(rink, cones, after, left - 1) {
        games.push([Slide { puck, direction }] + rest)
      }
    }
  }

  games
}

// Returns how many of a game's slides begin an answer, and how the first such answer goes on.
pub fn follow(all: [List<Slide>], game: [Slide]) -> (Int, Slide?) {
  for kept in reverse 0..game.size + 1 {
    for answer in all {
      if kept <= answer.size and answer[..kept] == game[..kept] { return (kept, answer.get(kept)) }
    }
  }

  panic("there's an answer")
}

// Returns where each of a game's slides stops, and the cone that's just ahead of it, if one is.
pub fn stops(rink: Rink, game: [Slide]) -> List<(Spot, Square?)> {
  cones = Set.of(rink.cones.map(cone => spot_of(cone)))
  var pucks = rink.pucks.map(puck => spot_of(puck)), found = List<(Spot, Square?)>()
  for slide in game {
    step = steps[directions.find(slide.direction) else panic("there are four directions")]
    pucks = pushed(rink, cones, pucks, slide.puck, step)
    stop = pucks[slide.puck]
    ahead = (stop.0 + step.0, stop.1 + step.1)
    found.push((stop, rink.cones.first_where(cone => spot_of(cone) == ahead)))
  }

  found
}

fn pushed(
  rink: Rink,
  cones: Set<Spot>,
  take pucks: List<Spot>,
  mover: Int,
  step: Spot,
) -> List<Spot> {
  loop {
    ahead = (pucks[mover].0 + step.0, pucks[mover].1 + step.1)
    is_ice = 0 <= ahead.0 < rink.height and 0 <= ahead.1 < rink.width and not cones.has(ahead)
    if not is_ice or pucks.has(ahead) { return pucks }
    pucks[mover] = ahead
  }
}

fn spot_of(square: Square) -> Spot { (square.row, square.column) }
