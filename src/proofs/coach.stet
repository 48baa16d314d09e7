// Why a search from the middle of a game settles whether par is still on.
part of coach

// Whether `later` is this rink, with the pucks where these slides leave them.
spec fn is_left_by(rink: Rink, slides: [Slide], later: Rink) -> Bool {
  (later.width, later.height, later.goal) == (rink.width, rink.height, rink.goal)
    and later.cones == rink.cones
    and later.pucks == played(rink, slides)
}

proof fn plays_the_rest(rink: Rink, slides: [Slide], later: Rink, rest: [Slide]) {
  require is_left_by(rink, slides, later)
  claim played(later, rest) == played(rink, slides + rest)

  // By induction, from the last slide back.
  if rest.size > 0 { plays_the_rest(rink, slides, later, rest[..rest.size - 1]) }
}

proof fn is_on_if_the_rest_fits(rink: Rink, par: Int, slides: [Slide], later: Rink) {
  require is_par(rink, par), is_left_by(rink, slides, later)
  claim is_on(rink, par, slides) == not needs_at_least(later, par - slides.size + 1)

  prove every rest: Game {
    scores(later, rest.slides) == scores(rink, slides + rest.slides)
      and if scores(later, rest.slides) { slides.size + rest.slides.size >= par }
  } by {
    // A game on the later rink is the end of a whole one, which can't beat par.
    plays_the_rest(rink, slides, later, rest.slides)
  }
}

proof fn ends_at_the_goal(rink: Rink, par: Int, slides: [Slide]) {
  require is_par(rink, par), scores(rink, slides)
  claim is_on(rink, par, slides) == (slides.size == par)

  (whole, rest) = (Game { slides }, Game { slides: [] })
  prove whole.slides.size >= par and scores(rink, slides + rest.slides)
}
