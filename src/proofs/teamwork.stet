// Why a search of the marked puck's stops settles whether it can score alone.
part of teamwork

spec fn is_solo_route(rink: Rink, slides: [Slide], stop: Square) -> Bool {
  is_solo(slides) and played(rink, slides)[marked] == stop
}

// Whether the marked puck can get to this stop by itself, in at most so many slides.
spec fn is_within(rink: Rink, stop: Square, most: Int) -> Bool {
  any slides: [Slide] { slides.size <= most and is_solo_route(rink, slides, stop) }
}

proof fn one_slide_on(rink: Rink, from: Square, most: Int, direction: Direction) {
  require is_within(rink, from, most), most < 1 << 48
  claim is_within(rink, solo_slide(rink, from, direction), most + 1)

  prove every slides: [Slide] {
    if slides.size <= most and is_solo_route(rink, slides, from) {
      is_within(rink, solo_slide(rink, from, direction), most + 1)
    }
  } by {
    longer = slides + [Slide { puck: marked, direction }]
    teammates_stand_still(rink, slides)
    prove longer[..longer.size - 1] == slides
  }
}

proof fn teammates_stand_still(rink: Rink, slides: [Slide]) {
  require is_solo(slides)
  claim played(rink, slides)[1..] == rink.pucks[1..]

  if slides.size > 0 { teammates_stand_still(rink, slides[..slides.size - 1]) }
}

spec fn leads_only_to(rink: Rink, from: Square, stops: [Square]) -> Bool {
  every direction: Direction { stops.has(solo_slide(rink, from, direction)) }
}

// A puck that starts among stops which lead only to one another never leaves them.
proof fn stays_among(rink: Rink, stops: [Square], slides: [Slide]) {
  require stops.has(rink.pucks[marked])
  require every stop in stops { leads_only_to(rink, stop, stops) }
  require is_solo(slides)
  claim stops.has(played(rink, slides)[marked])

  if slides.size > 0 {
    stays_among(rink, stops, slides[..slides.size - 1])
    teammates_stand_still(rink, slides[..slides.size - 1])
  }
}

// Whether `is_reached` marks just these stops, and the marked puck can get to each by itself.
spec fn are_solo_stops(rink: Rink, stops: [Cell], is_reached: [Bool; cell_count]) -> Bool {
  (every cell: Cell { is_reached[cell] == stops.has(cell) })
    and every i, stop in stops { is_ice(rink, stop) and is_within(rink, square_of(stop), i) }
}

spec fn leads_among(rink: Rink, from: Cell, is_reached: [Bool; cell_count]) -> Bool {
  every direction: Direction {
    is_reached[cell_of(solo_slide(rink, square_of(from), direction))]
  }
}

proof fn lands_alone(obstacles: Obstacles, rink: Rink, from: Cell, landings: [Cell; 4], most: Int) {
  require obstacles.are_just(rink, rink.pucks[1..]),
    is_ice(rink, from),
    obstacles.stop_at(from, landings)
  require is_within(rink, square_of(from), most), most < 1 << 48
  claim every direction: Direction {
    landings[Int(direction)] == cell_of(solo_slide(rink, square_of(from), direction))
  } by {
    slides_by_the_rules(
      obstacles,
      rink,
      rink.pucks.with_item_at(marked, square_of(from)),
      landings,
      direction,
    )
  }

  claim every way in 0..4 {
    is_ice(rink, landings[way]) and is_within(rink, square_of(landings[way]), most + 1)
  } by {
    one_slide_on(rink, square_of(from), most, Direction.all[way])
  }
}

proof fn settles_solo_game(rink: Rink, stops: [Cell], is_reached: [Bool; cell_count]) {
  require are_solo_stops(rink, stops, is_reached), is_reached[cell_of(rink.pucks[marked])]
  require every stop in stops { leads_among(rink, stop, is_reached) }
  claim is_reached[cell_of(rink.goal)] == has_solo_solution(rink)

  squares = stops.map(stop => square_of(stop))
  prove every square: Square { squares.has(square) == stops.has(cell_of(square)) }
  prove every slides: [Slide] {
    if is_solo(slides) { squares.has(played(rink, slides)[marked]) }
  } by {
    stays_among(rink, squares, slides)
  }
}
