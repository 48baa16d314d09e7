// Decides whether the marked puck can score by itself.
import ./position { cell_count, cell_of }
import ./rays { Obstacles }
import ./rink { Direction, Rink, Slide, Square, marked, played, scores }

// Visits every square where the marked puck can stop while its teammates stand still.
pub fn needs_teammates(rink: Rink) -> Bool {
  // However long a game is, it doesn't score if only the marked puck moves.
  claim every slides: [Slide] {
    if result and is_solo(slides) { not scores(rink, slides) }
  }

  var stops: List<Square> = [rink.pucks[marked]], done = 0
  while done < stops.size {
    invariant every i in 0..done {
      stops[i] != rink.goal and leads_only_to(rink, stops[i], stops)
    }

    from = stops[done]
    if from == rink.goal { return false }
    stops.push_unique(solo_slide(rink, from, :up))
    stops.push_unique(solo_slide(rink, from, :down))
    stops.push_unique(solo_slide(rink, from, :left))
    stops.push_unique(solo_slide(rink, from, :right))
    done += 1
  }

  prove every slides: [Slide] {
    if is_solo(slides) { stops.has(played(rink, slides)[marked]) }
  } by {
    stays_among(rink, stops, slides)
  }

  true
}

// A much faster way to ask, for sorting through rinks. What a sheet says comes from the one above.
pub simd fn can_score_alone(rink: Rink) -> Bool {
  tested claim result == not needs_teammates(rink)

  var obstacles = Obstacles.new(rink)
  obstacles.add_all(rink.pucks[1..])
  start = cell_of(rink.pucks[marked])
  var stops = [start; cell_count + 1], is_reached = [false; cell_count], count = 1, done = 0
  is_reached[start] = true
  while done < count {
    // Whether a stop is new can't be predicted, so each is written, and kept by counting it.
    for stop in obstacles.landings(stops[done]) {
      stops[count] = stop
      count += Int(not replace(edit is_reached[stop], true))
    }

    done += 1
  }

  is_reached[cell_of(rink.goal)]
}

fn solo_slide(rink: Rink, from: Square, direction: Direction) -> Square {
  var pucks = copy rink.pucks
  pucks[marked] = from
  rink.slide(pucks, from, direction)
}

pub spec fn is_solo(slides: [Slide]) -> Bool {
  every slide in slides { slide.puck == marked }
}

spec fn leads_only_to(rink: Rink, from: Square, stops: [Square]) -> Bool {
  every direction: Direction { stops.has(solo_slide(rink, from, direction)) }
}

// A puck that starts among stops which lead only to one another never leaves them.
proof fn stays_among(rink: Rink, stops: [Square], slides: [Slide]) {
  require stops.has(rink.pucks[marked])
  require every stop in stops { leads_only_to(rink, stop, stops) }
  require is_solo(slides)
  claim stops.has(played(rink, slides)[marked])
  claim played(rink, slides)[1..] == rink.pucks[1..]

  if slides.size > 0 { stays_among(rink, stops, slides[..slides.size - 1]) }
}
