// Why the answer plays the same way without its spare cones.
part of thinning

proof fn plays_alike(thinner: Puzzle, puzzle: Puzzle, count: Int) {
  require only_lacks_spare_cones(thinner, puzzle), 0 <= count <= puzzle.answer.size
  claim ends_alike(thinner.rink, puzzle.rink, puzzle.answer[..count])

  if count > 0 {
    // By induction, from the last slide back.
    plays_alike(thinner, puzzle, count - 1)
    slide = puzzle.answer[count - 1]
    pucks = played(puzzle.rink, puzzle.answer[..count - 1])
    if slide.puck < pucks.size {
      slides_alike(thinner.rink, puzzle.rink, pucks, pucks[slide.puck], slide.direction)
    }
  }
}

proof fn slides_alike(
  thinner: Rink,
  rink: Rink,
  pucks: [Square],
  from: Square,
  direction: Direction,
) {
  require (thinner.width, thinner.height) == (rink.width, rink.height), pucks.size <= 8
  require every cone in thinner.cones { rink.cones.has(cone) }
  require every cone in rink.cones {
    if is_just_ahead(rink.slide(pucks, from, direction), direction, cone) {
      thinner.cones.has(cone)
    }
  }

  claim thinner.slide(pucks, from, direction) == rink.slide(pucks, from, direction)
}
