// Why an answer that makes par has no slide that ends an entry early.
part of referee

proof fn wastes_no_slide(rink: Rink, par: Int, slides: [Slide], number: Int) {
  require is_par(rink, par), slides.size == par, scores(rink, slides), 1 <= number < par
  claim moves(rink, slides, number) and not scores(rink, slides[..number])

  // Stopping at this slide would beat par, and so would leaving it out.
  if not moves(rink, slides, number) {
    go_on_alike(rink, slides[..number], slides[..number - 1], slides[number..])
  }
}

proof fn go_on_alike(rink: Rink, one: [Slide], other: [Slide], rest: [Slide]) {
  require played(rink, one) == played(rink, other)
  claim played(rink, one + rest) == played(rink, other + rest)

  if rest.size > 0 {
    earlier = rest[..rest.size - 1]
    go_on_alike(rink, one, other, earlier)
  }
}
