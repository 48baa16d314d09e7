// Why the bound is never too high, and how a slide's effect on it is read from the codes.
part of distances

// The fewest slides that give a finish its backstop, using the teammates in cells before `end`.
spec fn Distances.parked_before(self, board: Board, finish: Int, end: Int) -> u8 {
  require 0 <= finish < 4, 0 <= end <= cell_count
  claim result <= @unaided[finish]
  claim every cell: Cell {
    if cell < end and board.has_teammate(cell) { result <= @parking.by_finish[finish][cell] }
  }

  claim result == @unaided[finish] or any cell: Cell {
    board.has_teammate(cell) and result == @parking.by_finish[finish][cell]
  }

  if end == 0 { return @unaided[finish] }
  least = @parked_before(board, finish, end - 1)
  cell = u8(end - 1)
  if board.has_teammate(cell) { min(least, @parking.by_finish[finish][cell]) } else { least }
}

pub spec fn Distances.parked(self, board: Board, finish: Int) -> u8 {
  opaque

  require 0 <= finish < 4
  claim result <= @unaided[finish]
  claim every cell: Cell {
    if board.has_teammate(cell) { result <= @parking.by_finish[finish][cell] }
  }

  claim result == @unaided[finish] or any cell: Cell {
    board.has_teammate(cell) and result == @parking.by_finish[finish][cell]
  }

  @parked_before(board, finish, cell_count)
}

pub spec fn sum_of(run_up: u8, parking: u8) -> u8 { u8(min(run_up + parking, hopeless)) }

// The slides that one finish needs in the relaxed game.
pub spec fn Distances.total(self, board: Board, finish: Int) -> u8 {
  require 0 <= finish < 4

  sum_of(@run_up.by_finish[finish][board.marked], @parked(board, finish))
}

// The same, if it has to use the puck at `from`.
pub spec fn Distances.total_with(self, board: Board, from: Cell, finish: Int) -> u8 {
  require 0 <= finish < 4

  if from == board.marked { return @total(board, finish) }
  sum_of(@run_up.by_finish[finish][board.marked], @parking.by_finish[finish][from])
}

pub spec fn Distances.totals_with(self, board: Board, from: Cell) -> [u8; 4] {
  opaque

  claim every finish in 0..4 { result[finish] == @total_with(board, from, finish) }

  [
    @total_with(board, from, 0),
    @total_with(board, from, 1),
    @total_with(board, from, 2),
    @total_with(board, from, 3),
  ]
}

spec fn Distances.is_least_parking(self, cells: [Cell], finish: Int, least: u8) -> Bool {
  require 0 <= finish < 4

  least <= @unaided[finish]
    and (every slot in 1..cells.size { least <= @parking.by_finish[finish][cells[slot]] })
    and (least == @unaided[finish]
      or any slot in 1..cells.size { least == @parking.by_finish[finish][cells[slot]] })
}

// A puck's own distances, if it were at `cell`.
pub spec fn Distances.of_puck(self, is_marked: Bool, cell: Cell) -> [u8; 4] {
  if is_marked { at_cell(@run_up.by_finish, cell) } else { at_cell(@parking.by_finish, cell) }
}

pub spec fn Distances.counts_on(self, board: Board, from: Cell) -> Bool {
  any finish in 0..4 { @total_with(board, from, finish) == @bound_of(board) }
}

// Whether no other puck could stand in for this one.
pub spec fn Distances.depends_on(self, board: Board, from: Cell) -> Bool {
  from == board.marked
    or (@counts_on(board, from) and every other: Cell {
      if board.has_teammate(other) and other != from { not @counts_on(board, other) }
    })
}

pub spec fn lowers(totals: [u8; 4], bound: u8, before: [u8; 4], after: [u8; 4]) -> Bool {
  any finish in 0..4 { totals[finish] == bound and after[finish] < before[finish] }
}

pub spec fn raises(totals: [u8; 4], bound: u8, before: [u8; 4], after: [u8; 4]) -> Bool {
  every finish in 0..4 {
    (if totals[finish] == bound { after[finish] > before[finish] })
      and (if totals[finish] == bound + 1 { after[finish] >= before[finish] })
  }
}

proof fn stays_close(distances: Distances, from: Cell, to: Cell, finish: Int) {
  require 0 <= finish < 4, are_in_sight(distances.rink, from, to)

  spec (run_up, parking) = (distances.run_up.by_finish[finish], distances.parking.by_finish[finish])
  claim are_close(run_up[from], run_up[to]) and are_close(parking[from], parking[to])
  claim distances.unaided[finish] == hopeless
    or (distances.unaided[finish] == 0 and is_zero(parking))
}

proof fn pucks_are_in_range(distances: Distances, board: Board, finish: Int) {
  require 0 <= finish < 4, board.is_legal(distances.rink)

  spec (run_up, parking) = (distances.run_up.by_finish[finish], distances.parking.by_finish[finish])
  claim every cell: Cell {
    if board.has(cell) {
      are_close(run_up[cell], run_up[cell]) and are_close(parking[cell], parking[cell])
    }
  }
}

// What a slide does to one finish.
proof fn changes_total(distances: Distances, board: Board, from: Cell, to: Cell, finish: Int) {
  require 0 <= finish < 4,
    board.is_legal(distances.rink),
    board.has(from),
    are_in_sight(distances.rink, from, to)
  require to == from or not board.has(to)

  spec (bound, moved) = (distances.bound_of(board), board.moved(from, to))
  spec before = distances.of_puck(from == board.marked, from)[finish]
  spec after = distances.of_puck(from == board.marked, to)[finish]
  spec (total, own, next) = (
    distances.total(board, finish),
    distances.total_with(board, from, finish),
    distances.total(moved, finish),
  )
  claim are_close(before, after)
  claim (next == hopeless) == (total == hopeless) and next <= total + 1
  claim if bound < hopeless {
    next >= bound - 1 and (next < bound) == (own == bound and after < before)
  }

  claim if own == 2 * farthest { after <= before }
  claim if bound < 2 * farthest {
    (next > bound)
      == ((if own == bound { after > before })
        and (if own == bound + 1 { after >= before })
        and (from == board.marked or every other: Cell {
          if board.has_teammate(other) and other != from {
            distances.total_with(board, other, finish) != bound
          }
        }))
  }

  stays_close(distances, from, to, finish)
  pucks_are_in_range(distances, board, finish)
  prove before
    == if from == board.marked {
      distances.run_up.by_finish[finish][from]
    } else {
      distances.parking.by_finish[finish][from]
    }

  prove after
    == if from == board.marked {
      distances.run_up.by_finish[finish][to]
    } else {
      distances.parking.by_finish[finish][to]
    }
}

pub proof fn changes_bound(distances: Distances, board: Board, from: Cell, direction: Direction) {
  require board.is_legal(distances.rink), board.has(from)

  spec to = board.landing(distances.rink, from, direction)
  spec (bound, next) = (distances.bound_of(board), distances.bound_of(board.moved(from, to)))
  spec totals = distances.totals_with(board, from)
  spec (before, after) =
    (distances.of_puck(from == board.marked, from), distances.of_puck(from == board.marked, to))
  claim every finish in 0..4 { are_close(before[finish], after[finish]) }
  claim (next == hopeless) == (bound == hopeless) and bound - 1 <= next <= bound + 1
  claim if bound < hopeless { (next < bound) == lowers(totals, bound, before, after) }
  claim if bound < hopeless {
    (next > bound) == (raises(totals, bound, before, after) and distances.depends_on(board, from))
  }

  changes_total(distances, board, from, to, 0)
  changes_total(distances, board, from, to, 1)
  changes_total(distances, board, from, to, 2)
  changes_total(distances, board, from, to, 3)
}

pub proof fn bounds_a_slide(distances: Distances, board: Board, from: Cell, direction: Direction) {
  require board.is_legal(distances.rink), board.has(from)

  spec (bound, next) =
    (distances.bound_of(board), distances.bound_of(board.slid(distances.rink, from, direction)))
  claim (next == hopeless) == (bound == hopeless) and bound - 1 <= next <= bound + 1

  changes_bound(distances, board, from, direction)
}

pub proof fn bounds_the_last_slide(distances: Distances, board: Board, direction: Direction) {
  spec (rink, goal) = (distances.rink, cell_of(distances.rink.goal))

  require board.is_legal(rink),
    board.marked != goal,
    board.landing(rink, board.marked, direction) == goal

  claim distances.bound_of(board) <= 1

  finish = Int(direction)
  prove Direction.all[finish] == direction
  lands_in_sight(rink, board, board.marked, direction)
}

pub proof fn bound_is_positive(distances: Distances, board: Board) {
  claim distances.bound_of(board) >= 1
}
