// Decides whether the marked puck needs its teammates to score.
//
// There are two versions, which are proved to agree, and both run. The fast one sorts through every
// rink that's dealt or thinned, since it's much quicker. The plain one decides what a sheet says.
// It slides by the rules in rink.stet, so that promise doesn't rest on the compiler's vector code,
// which no proof covers.
part proofs/teamwork

import ./board { is_ice, starts_placed }
import ./position { Cell, cell_count, cell_of, square_of }
import ./rays { Obstacles, slides_by_the_rules }
import ./rink { Direction, Rink, Slide, Square, marked, played, scores }

// Visits every square where the marked puck can stop while its teammates stand still.
pub fn needs_teammates(rink: Rink) -> Bool {
  // It says yes exactly when no game, however long, scores with only the marked puck moving.
  claim result == not has_solo_solution(rink)

  var stops: List<Square> = [rink.pucks[marked]], done = 0
  prove is_solo_route(rink, [], stops[0])
  while done < stops.size {
    invariant every i in 0..done {
      stops[i] != rink.goal and leads_only_to(rink, stops[i], stops)
    }

    invariant every i, stop in stops { is_within(rink, stop, i) }

    from = stops[done]
    if from == rink.goal { return false }
    prove every direction: Direction {
      is_within(rink, solo_slide(rink, from, direction), done + 1)
    } by {
      one_slide_on(rink, from, done, direction)
    }

    stops.push_unique(solo_slide(rink, from, :up))
    stops.push_unique(solo_slide(rink, from, :down))
    stops.push_unique(solo_slide(rink, from, :left))
    stops.push_unique(solo_slide(rink, from, :right))
    done += 1
  }

  prove every slides: [Slide] {
    if is_solo(slides) { stops.has(played(rink, slides)[marked]) }
  } by {
    stays_among(rink, stops, slides)
  }

  true
}

// The same search, with bit masks.
pub simd fn needs_teammates_fast(rink: Rink) -> Bool {
  claim result == not has_solo_solution(rink)

  var obstacles = Obstacles.new(rink)
  obstacles.add_all(rink.pucks[1..])
  start = cell_of(rink.pucks[marked])
  var stops = [start; cell_count + 1], is_reached = [false; cell_count], count = 1, done = 0
  is_reached[start] = true
  proof starts_placed(rink)
  prove is_solo_route(rink, [], square_of(start))
  while done < count {
    invariant are_solo_stops(rink, stops[..count], is_reached)

    from = stops[done]
    landings = obstacles.landings(from)
    proof lands_alone(obstacles, rink, from, landings, done)

    // Whether a stop is new can't be predicted, so each is written, and kept by counting it.
    for way, stop in landings {
      // The stops that are counted stay just those that have been reached.
      invariant are_solo_stops(rink, stops[..count], is_reached)
      invariant every i in 0..done { leads_among(rink, stops[i], is_reached) }
      invariant stops[done] == from
      invariant every earlier in 0..way { is_reached[landings[earlier]] }

      stops[count] = stop
      count += Int(not replace(edit is_reached[stop], true))
    }

    done += 1
  }

  proof settles_solo_game(rink, stops[..count], is_reached)
  not is_reached[cell_of(rink.goal)]
}

fn solo_slide(rink: Rink, from: Square, direction: Direction) -> Square {
  var pucks = copy rink.pucks
  pucks[marked] = from
  rink.slide(pucks, from, direction)
}

pub spec fn is_solo(slides: [Slide]) -> Bool {
  every slide in slides { slide.puck == marked }
}

pub spec fn has_solo_solution(rink: Rink) -> Bool {
  any slides: [Slide] { is_solo(slides) and scores(rink, slides) }
}
