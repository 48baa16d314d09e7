// Why a search from the middle of a game settles whether par is still on.
part of coach

// Whether `later` is this rink, with the pucks where these slides leave them.
spec fn is_left_by(rink: Rink, slides: [Slide], later: Rink) -> Bool {
  (later.width, later.height, later.goal) == (rink.width, rink.height, rink.goal)
    and later.cones == rink.cones
    and later.pucks == played(rink, slides)
}

proof fn plays_the_rest(rink: Rink, slides: [Slide], later: Rink, rest: [Slide]) {
  require is_left_by(rink, slides, later)
  claim played(later, rest) == played(rink, slides + rest)

  if rest.last() is some(last) {
    earlier = rest[..rest.size - 1]
    plays_the_rest(rink, slides, later, earlier)
    prove (slides + rest)[..slides.size + rest.size - 1] == slides + earlier
    pucks = played(later, earlier)
    if pucks.get(last.puck) is some(from) {
      prove later.slide(pucks, from, last.direction) == rink.slide(pucks, from, last.direction) by {
        cases last.direction
      }
    }
  }
}

proof fn is_on_if_the_rest_fits(rink: Rink, par: Int, slides: [Slide], later: Rink) {
  require is_par(rink, par), is_left_by(rink, slides, later)
  claim is_on(rink, par, slides) == not needs_at_least(later, par - slides.size + 1)

  prove every rest: Game {
    scores(later, rest.slides) == scores(rink, slides + rest.slides)
      and if scores(later, rest.slides) { slides.size + rest.slides.size >= par }
  } by {
    plays_the_rest(rink, slides, later, rest.slides)
    whole = Game { slides: slides + rest.slides }
    prove if scores(rink, whole.slides) { whole.slides.size >= par }
  }
}

proof fn ends_at_the_goal(rink: Rink, par: Int, slides: [Slide]) {
  require is_par(rink, par), scores(rink, slides)
  claim is_on(rink, par, slides) == (slides.size == par)

  (whole, rest) = (Game { slides }, Game { slides: [] })
  prove whole.slides.size >= par and scores(rink, slides + rest.slides)
}
