// Why a search of the marked puck's stops settles whether it can score alone.
part of teamwork

spec fn is_solo_route(rink: Rink, slides: [Slide], stop: Square) -> Bool {
  is_solo(slides) and played(rink, slides)[marked] == stop
}

// Whether the marked puck can get to this stop by itself, in at most so many slides.
spec fn is_within(rink: Rink, stop: Square, most: Int) -> Bool {
  any slides: [Slide] { slides.size <= most and is_solo_route(rink, slides, stop) }
}

proof fn one_slide_on(rink: Rink, from: Square, most: Int, direction: Direction) {
  require is_within(rink, from, most), most < 1 << 48
  claim is_within(rink, solo_slide(rink, from, direction), most + 1)

  prove every slides: [Slide] {
    if slides.size <= most and is_solo_route(rink, slides, from) {
      is_within(rink, solo_slide(rink, from, direction), most + 1)
    }
  } by {
    longer = slides + [Slide { puck: marked, direction }]
    teammates_stand_still(rink, slides)
    prove longer[..longer.size - 1] == slides
    prove is_solo_route(rink, longer, solo_slide(rink, from, direction))
  }
}

proof fn teammates_stand_still(rink: Rink, slides: [Slide]) {
  require is_solo(slides)
  claim played(rink, slides)[1..] == rink.pucks[1..]

  if slides.size > 0 { teammates_stand_still(rink, slides[..slides.size - 1]) }
}

spec fn leads_only_to(rink: Rink, from: Square, stops: [Square]) -> Bool {
  every direction: Direction { stops.has(solo_slide(rink, from, direction)) }
}

// A puck that starts among stops which lead only to one another never leaves them.
proof fn stays_among(rink: Rink, stops: [Square], slides: [Slide]) {
  require stops.has(rink.pucks[marked])
  require every stop in stops { leads_only_to(rink, stop, stops) }
  require is_solo(slides)
  claim stops.has(played(rink, slides)[marked])

  if slides.size > 0 {
    stays_among(rink, stops, slides[..slides.size - 1])
    teammates_stand_still(rink, slides[..slides.size - 1])
  }
}
