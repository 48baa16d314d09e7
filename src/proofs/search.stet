// What the search's loop keeps true. layers.stet shows why that makes par exact.
part of search

// The loop's variables, with a visit for every position that has been visited. Those that were
// forgotten come just after the earlier layers.
spec data Progress {
  visits: List<Visit>,
  estimate: Int,
  two_back: Int,
  one_back: Int,
  layer: Int,
  unrisen: Int,
  unfollowed: Int,
  forgotten: Int,
}

spec fn Progress.index_of(self, visited: Int) -> Int {
  if visited < @layer { visited } else { visited + @forgotten }
}

spec fn Progress.is_in_its_layer(self, index: Int, estimate: Int) -> Bool {
  if index < @two_back {
    estimate < @estimate - 2
  } else if index < @one_back {
    estimate == @estimate - 2
  } else if index < @layer {
    estimate == @estimate - 1
  } else {
    estimate == @estimate
  }
}

// Whether the cursors have passed a visit, for the slides of this rise.
spec fn Progress.has_passed(self, index: Int, rise: Int) -> Bool {
  index
    < if rise == 0 {
      @unfollowed + @forgotten
    } else if rise == 1 {
      max(@one_back, @unrisen)
    } else {
      min(@one_back, @unrisen)
    }
}

spec fn Progress.accounts_for(self, tables: Tables, index: Int, visit: Visit) -> Bool {
  opaque

  visit.is_sound(tables, @visits)
    and is_playable(tables.rink(), visit.board, visit.depth)
    and @is_in_its_layer(index, visit.estimate(tables))
    and (if @has_passed(index, 0) { not tables.can_score(visit.board) })
    and every rise in 0..3 {
      if @has_passed(index, rise) { visit.is_expanded(tables, rise, @visits) }
    }
}

spec fn Progress.is_in_order(self, size: Int) -> Bool {
  0 <= @two_back <= @one_back <= @layer <= @unfollowed <= size
    and @two_back <= @unrisen <= @layer
    and @forgotten >= 0
    and @visits.size == size + @forgotten
}

spec fn Progress.holds<W: Word>(self, tables: Tables, words: [W], slides: [LastSlide]) -> Bool {
  opaque

  claim if result { words.size == slides.size and @is_in_order(words.size) }

  words.size == slides.size
    and @is_in_order(words.size)
    and reach(@visits, board_after(tables.rink(), []), 0)
    and (every index, visit in @visits { @accounts_for(tables, index, visit) })
    and every at, word in words {
      visit = @visits[@index_of(at)]
      tables.is_live(word) and visit.board == tables.board_at(word) and visit.last == slides[at]
    }
}

// The visits for positions that are added to the layer of this estimate.
spec fn visits_for<W: Word>(
  tables: Tables,
  words: [W],
  slides: [LastSlide],
  estimate: Int,
) -> [Visit] {
  opaque

  require words.size == slides.size
  claim result.size == words.size
  claim every at, word in words {
    result[at].board == tables.board_at(word)
      and result[at].last == slides[at]
      and result[at].estimate(tables) == estimate
  }

  range_list(0, words.size).map(at => Visit {
    board: tables.board_at(words[at]),
    depth: estimate - tables.bound_of(tables.board_at(words[at])),
    last: slides[at],
  })
}

proof fn packs_the_start(tables: Tables, start: Position) {
  spec cells = cells_in(start, tables.puck_count)

  require are_alike(cells_of(tables.rink().pucks), cells)

  claim are_placed(tables.rink(), cells) and board_of(cells) == board_after(tables.rink(), [])

  starts_placed(tables.rink())
}

spec fn Progress.describes<W: Word, bucket_size>(
  self,
  tables: Tables,
  visited: Visited<W, bucket_size>,
) -> Bool {
  @holds(tables, visited.positions(), visited.slides())
}

spec fn Progress.is_at(
  self,
  estimate: Int,
  two_back: Int,
  one_back: Int,
  layer: Int,
  unrisen: Int,
  unfollowed: Int,
  forgotten: Int,
) -> Bool {
  (@estimate, @two_back, @one_back, @layer) == (estimate, two_back, one_back, layer)
    and (@unrisen, @unfollowed, @forgotten) == (unrisen, unfollowed, forgotten)
}

spec fn Progress.at_start<W: Word, bucket_size>(
  tables: Tables,
  start: W,
  visited: Visited<W, bucket_size>,
) -> Progress {
  spec (words, slides) = (visited.positions(), visited.slides())

  require tables.is_live(start),
    tables.board_at(start) == board_after(tables.rink(), []),
    words.has(start)
  require every at in 0..words.size { is_among([start], [repeats.unknown], words[at], slides[at]) }

  claim result.describes(tables, visited)

  proof placed_is_legal(tables.rink(), cells_in(start.position(), tables.puck_count))
  estimate = tables.bound_of(tables.board_at(start))
  visits = visits_for(tables, visited.positions(), visited.slides(), estimate)
  Progress {
    visits,
    estimate,
    two_back: 0,
    one_back: 0,
    layer: 0,
    unrisen: 0,
    unfollowed: 0,
    forgotten: 0,
  }
}

// Positions that have been followed up can be forgotten, since no later layer is built on them.
spec fn Progress.after_forgetting<W: Word, bucket_size>(
  self,
  tables: Tables,
  whole: Visited<W, bucket_size>,
  kept: Visited<W, bucket_size>,
) -> Progress {
  require @describes(tables, whole), @unfollowed == whole.size, kept.size == @layer
  require kept.positions().is_prefix_of(whole.positions()),
    kept.slides().is_prefix_of(whole.slides())
  claim result.describes(tables, kept)

  Progress { ..self, unfollowed: @layer, forgotten: @forgotten + (@unfollowed - @layer) }
}

// Whether these positions are the next for this rise.
spec fn Progress.is_next(self, first: Int, end: Int, rise: Int, size: Int) -> Bool {
  first <= end
    and if rise == 0 {
      first == @unfollowed and end <= size
    } else if rise == 1 {
      @one_back <= first == @unrisen and end <= @layer
    } else {
      rise == 2 and first == @unrisen and end <= @one_back
    }
}

spec fn Progress.after_batch(self, end: Int, rise: Int, visits: [Visit]) -> Progress {
  if rise == 0 {
    Progress { ..self, visits, unfollowed: end }
  } else {
    Progress { ..self, visits, unrisen: end }
  }
}

spec fn is_expansion<W: Word, bucket_size>(
  tables: Tables,
  visited: Visited<W, bucket_size>,
  first: Int,
  end: Int,
  rise: Int,
  steps: Steps<W>,
  scorer: Int?,
) -> Bool {
  0 <= first < end <= visited.size
    and if scorer is some(place) {
      0 <= place < end - first
        and if tables.is_live(visited.positions()[first + place]) {
          tables.can_score(tables.board_at(visited.positions()[first + place]))
        }
    } else {
      tables.are_steps(
        visited.positions()[first..end],
        visited.slides()[first..end],
        rise,
        steps.positions(),
        steps.last_slides(),
      )
    }
}

proof fn makes_par<W: Word>(
  tables: Tables,
  progress: Progress,
  words: [W],
  slides: [LastSlide],
  at: Int,
) {
  require progress.holds(tables, words, slides),
    0 <= at < words.size,
    needs_at_least(tables.rink(), progress.estimate)
  require if tables.is_live(words[at]) { tables.can_score(tables.board_at(words[at])) }
  claim is_par(tables.rink(), progress.estimate)

  (rink, visit) = (tables.rink(), progress.visits[progress.index_of(at)])
  prove progress.accounts_for(tables, progress.index_of(at), visit)
    and tables.can_score(visit.board)
  unfold tables.can_score(visit.board)
  prove every way in 0..4 {
    if visit.board.landing(rink, visit.board.marked, Direction.all[way]) == cell_of(rink.goal) {
      is_par(rink, progress.estimate)
    }
  } by {
    scores_on(tables, visit, Direction.all[way])
  }
}

proof fn scores_on(tables: Tables, visit: Visit, direction: Direction) {
  spec rink = tables.rink()

  require visit.board.is_legal(rink),
    is_playable(rink, visit.board, visit.depth),
    needs_at_least(rink, visit.estimate(tables))
  require visit.board.landing(rink, visit.board.marked, direction) == cell_of(rink.goal)

  claim is_par(rink, visit.estimate(tables))

  bound_is_positive(tables.distances, visit.board)
  plays_on(rink, visit.board, visit.depth, visit.board.marked, direction)
}

proof fn stays_expanded(tables: Tables, visit: Visit, rise: Int, visits: [Visit], more: [Visit]) {
  require visits.is_prefix_of(more)
  claim if visit.is_expanded(tables, rise, visits) { visit.is_expanded(tables, rise, more) }
  claim if visit.is_sound(tables, visits) { visit.is_sound(tables, more) }

  unfold visit.is_expanded(tables, rise, visits)
  unfold visit.is_expanded(tables, rise, more)
}

proof fn adds_a_visit(tables: Tables, parent: Visit, rise: Int, visit: Visit, visits: [Visit]) {
  require visits.has(parent),
    parent.is_sound(tables, visits),
    is_playable(tables.rink(), parent.board, parent.depth)
  require tables.is_step(parent.board, parent.last, rise, visit.board, visit.last)
  require visit.estimate(tables) == parent.estimate(tables) + rise
  claim visit.is_sound(tables, visits) and is_playable(tables.rink(), visit.board, visit.depth)

  prove every from: Cell {
    every way in 0..4 {
      to = parent.board.landing(tables.rink(), from, Direction.all[way])
      if parent.board.has(from)
          and tables.takes(parent.board, parent.last, rise, from, way)
          and visit.board == parent.board.moved(from, to)
          and visit.last == if rise == 1 { repeats.last_slide(from, to) } else { repeats.unknown } {
        visit.is_sound(tables, visits) and is_playable(tables.rink(), visit.board, visit.depth)
      }
    }
  } by {
    plays_on(tables.rink(), parent.board, parent.depth, from, Direction.all[way])
  }
}

proof fn expands_a_visit<W: Word>(
  tables: Tables,
  visit: Visit,
  rise: Int,
  steps: [W],
  visits: [Visit],
) {
  require tables.follow(visit.board, visit.last, rise, steps)
  require every step in steps {
    reach(
      visits,
      tables.board_at(step),
      visit.estimate(tables) + rise - tables.bound_of(tables.board_at(step)),
    )
  }

  claim visit.is_expanded(tables, rise, visits)

  unfold tables.follow(visit.board, visit.last, rise, steps)
}

proof fn takes_a_batch<W: Word>(
  tables: Tables,
  before: Progress,
  first: Int,
  end: Int,
  rise: Int,
  words: [W],
  slides: [LastSlide],
  more_words: [W],
  more_slides: [LastSlide],
  steps: [W],
  step_slides: [LastSlide],
  visits: [Visit],
) {
  require before.holds(tables, words, slides),
    before.is_next(first, end, rise, words.size),
    steps.size == step_slides.size
  require tables.are_steps(words[first..end], slides[first..end], rise, steps, step_slides)
  require words.is_prefix_of(more_words),
    slides.is_prefix_of(more_slides),
    more_words.size == more_slides.size
  require every step in steps { more_words.has(step) }
  require every at in words.size..more_words.size {
    is_among(steps, step_slides, more_words[at], more_slides[at])
  }

  spec added =
    visits_for(tables, more_words[words.size..], more_slides[words.size..], before.estimate)

  require visits == before.visits + added

  spec after = before.after_batch(end, rise, visits)
  claim after.holds(tables, more_words, more_slides)

  unfold before.holds(tables, words, slides)
  prove every word in words[first..end] { tables.is_live(word) }
  prove every index, visit in before.visits {
    visit.estimate(tables) <= before.estimate
      and before.is_in_its_layer(index, visit.estimate(tables))
      and visit.is_sound(tables, visits)
      and is_playable(tables.rink(), visit.board, visit.depth)
  }

  prove every at, word in more_words {
    visit = visits[after.index_of(at)]
    tables.is_live(word)
      and visit.board == tables.board_at(word)
      and visit.last == more_slides[at]
      and visit.estimate(tables) <= before.estimate
  }

  prove every at in first..end {
    visit = before.visits[before.index_of(at)]
    visit.estimate(tables) + rise == before.estimate
      and not tables.can_score(visit.board)
      and visit.is_expanded(tables, rise, visits)
  } by {
    expands_a_visit(tables, before.visits[before.index_of(at)], rise, steps, visits)
  }

  prove every index, visit in before.visits { after.accounts_for(tables, index, visit) } by {
    stays_expanded(tables, visit, 0, before.visits, visits)
    stays_expanded(tables, visit, 1, before.visits, visits)
    stays_expanded(tables, visit, 2, before.visits, visits)
    at = if rise == 0 { index - before.forgotten } else { index }
    prove if first <= at < end {
      before.index_of(at) == index
        and visit.is_expanded(tables, rise, visits)
        and not tables.can_score(visit.board)
    }
  }

  prove every index, visit in added {
    after.accounts_for(tables, before.visits.size + index, visit)
  } by {
    prove every place, word in words[first..end] {
      if tables.is_step(
        tables.board_at(word),
        slides[first..end][place],
        rise,
        visit.board,
        visit.last,
      ) {
        visit.is_sound(tables, visits) and is_playable(tables.rink(), visit.board, visit.depth)
      }
    } by {
      adds_a_visit(tables, before.visits[before.index_of(first + place)], rise, visit, visits)
    }
  }
}

spec fn Progress.after_steps<W: Word, bucket_size>(
  self,
  tables: Tables,
  first: Int,
  end: Int,
  rise: Int,
  earlier: Visited<W, bucket_size>,
  steps: Steps<W>,
  visited: Visited<W, bucket_size>,
) -> Progress {
  spec (words, slides) = (visited.positions(), visited.slides())

  require @describes(tables, earlier), @is_next(first, end, rise, earlier.size)
  require is_expansion(tables, earlier, first, end, rise, steps, none)
  require earlier.positions().is_prefix_of(words), earlier.slides().is_prefix_of(slides)
  require every step in steps.positions() { words.has(step) }
  require every at in earlier.size..visited.size {
    is_among(steps.positions(), steps.last_slides(), words[at], slides[at])
  }

  claim result.describes(tables, visited)

  (all, all_slides) = (visited.positions(), visited.slides())
  visits = @visits + visits_for(tables, all[earlier.size..], all_slides[earlier.size..], @estimate)
  proof takes_a_batch(
    tables,
    self,
    first,
    end,
    rise,
    earlier.positions(),
    earlier.slides(),
    all,
    all_slides,
    steps.positions(),
    steps.last_slides(),
    visits,
  )
  @after_batch(end, rise, visits)
}

spec fn Progress.after_layer<W: Word, bucket_size>(
  self,
  tables: Tables,
  visited: Visited<W, bucket_size>,
) -> Progress {
  require @describes(tables, visited), @unfollowed >= visited.size, @unrisen >= @layer
  claim if @forgotten == 0 { result.describes(tables, visited) }

  Progress {
    ..self,
    estimate: @estimate + 1,
    two_back: @one_back,
    one_back: @layer,
    layer: visited.size,
    unrisen: @one_back,
  }
}

proof fn ends_a_layer<W: Word, bucket_size>(
  tables: Tables,
  progress: Progress,
  visited: Visited<W, bucket_size>,
) {
  require progress.describes(tables, visited),
    progress.unfollowed >= visited.size,
    progress.unrisen >= progress.layer

  spec is_dry = progress.forgotten == 0 and progress.one_back == visited.size
  claim needs_at_least(tables.rink(), progress.estimate + 1)
  claim if is_dry { is_unsolvable(tables.rink()) }

  needs_more(tables, progress.visits, progress.estimate)
  if is_dry { runs_dry(tables, progress.visits, progress.estimate) }
}
