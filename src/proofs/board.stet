// Why a slide on a board is a slide by the rules.
part of board

pub proof fn only_landing(rink: Rink, board: Board, from: Cell, direction: Direction, to: Cell) {
  require board.lands_at(rink, from, direction, to)
  claim board.landing(rink, from, direction) == to
}

// A puck that moves stops on a free cell.
pub proof fn lands_on_free(rink: Rink, board: Board, from: Cell, direction: Direction) {
  spec to = board.landing(rink, from, direction)
  claim to == from or board.is_free(rink, to)
}

pub proof fn stays_legal(rink: Rink, board: Board, from: Cell, direction: Direction) {
  require board.is_legal(rink), board.has(from)
  claim board.slid(rink, from, direction).is_legal(rink)
}

pub proof fn placed_is_legal(rink: Rink, cells: [Cell]) {
  require are_placed(rink, cells)
  claim board_of(cells).is_legal(rink)
}

pub proof fn moves_one_slot(rink: Rink, cells: [Cell], slot: Int, direction: Direction) {
  require are_placed(rink, cells), 0 <= slot < cells.size

  spec after = cells.with_item_at(slot, board_of(cells).landing(rink, cells[slot], direction))
  claim are_placed(rink, after)
  claim board_of(after) == board_of(cells).slid(rink, cells[slot], direction)
}

// A puck stops where the rules say.
pub proof fn lands_by_the_rules(rink: Rink, pucks: [Square], from: Square, direction: Direction) {
  require pucks.size >= 1
  claim board_of(cells_of(pucks)).landing(rink, cell_of(from), direction)
    == cell_of(rink.slide(pucks, from, direction))

  board = board_of(cells_of(pucks))
  to = cell_of(rink.slide(pucks, from, direction))
  prove every cell: Cell { board.has(cell) == pucks.has(square_of(cell)) }

  prove board.lands_at(rink, cell_of(from), direction, to)
}

pub proof fn starts_placed(rink: Rink) {
  claim are_placed(rink, cells_of(rink.pucks))
  claim is_ice(rink, cell_of(rink.goal)) and rink.pucks[marked] != rink.goal
}

// Each slide of a game is a slide on the board, unless it names a puck that isn't there.
pub proof fn follows_the_game(rink: Rink, slides: [Slide]) {
  claim are_placed(rink, cells_of(played(rink, slides)))
  claim if slides.last() is some(last) {
    earlier = slides[..slides.size - 1]
    board_after(rink, slides)
      == if last.puck < rink.pucks.size {
        board_after(rink, earlier)
          .slid(rink, cells_of(played(rink, earlier))[last.puck], last.direction)
      } else {
        board_after(rink, earlier)
      }
  }

  if slides.last() is some(last) {
    follows_the_game(rink, slides[..slides.size - 1])
    before = played(rink, slides[..slides.size - 1])
    if last.puck < rink.pucks.size {
      lands_by_the_rules(rink, before, before[last.puck], last.direction)
      moves_one_slot(rink, cells_of(before), last.puck, last.direction)
      prove cells_of(played(rink, slides)) == cells_of(before)
        .with_item_at(last.puck, cell_of(rink.slide(before, before[last.puck], last.direction)))
    }
  }
}

pub proof fn lands_in_sight(rink: Rink, board: Board, from: Cell, direction: Direction) {
  require is_ice(rink, from)

  spec to = board.landing(rink, from, direction)
  claim are_in_sight(rink, from, to)
}

// Teammates are interchangeable.
pub proof fn ignores_letters(before: [Cell], after: [Cell]) {
  require before.size >= 1,
    after.size == before.size,
    after[0] == before[0],
    is_permutation(after[1..], before[1..])
  claim are_alike(before, after)
}

// Whether some game of just so many slides leads to this board.
pub spec fn is_playable(rink: Rink, board: Board, depth: Int) -> Bool {
  opaque

  any game: Game {
    game.slides.size == depth and board_after(rink, game.slides) == board
  }
}

pub proof fn plays_on(rink: Rink, board: Board, depth: Int, from: Cell, direction: Direction) {
  require is_playable(rink, board, depth), board.has(from)
  claim is_playable(rink, board.slid(rink, from, direction), depth + 1)

  prove every game: Game {
    if game.slides.size == depth and board_after(rink, game.slides) == board {
      is_playable(rink, board.slid(rink, from, direction), depth + 1)
    }
  } by {
    cells = cells_of(played(rink, game.slides))
    longer = Game { slides: game.slides + [Slide { puck: cells.find(from) else 0, direction }] }
    follows_the_game(rink, longer.slides)
  }
}
