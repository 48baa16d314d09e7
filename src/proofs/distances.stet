// Why one slide changes each relaxed distance by at most one.
part of distances

pub spec fn at_cell(by_finish: [ByCell; 4], cell: Cell) -> [u8; 4] {
  [by_finish[0][cell], by_finish[1][cell], by_finish[2][cell], by_finish[3][cell]]
}

spec fn gray_bits(slides: u8) -> u8 {
  match slides & 3 {
    0 => 0x00
    1 => 0x01
    2 => 0x11
    else => 0x10
  }
}

pub spec fn is_code(code: u8, distances: [u8; 4]) -> Bool {
  code
    == gray_bits(distances[0])
      | (gray_bits(distances[1]) <<% 1)
      | (gray_bits(distances[2]) <<% 2)
      | (gray_bits(distances[3]) <<% 3)
}

// Whether two distances could be one slide apart.
pub spec fn are_close(a: u8, b: u8) -> Bool {
  (a == hopeless and b == hopeless) or (a <= farthest and b <= farthest and a - 1 <= b <= a + 1)
}

spec fn is_steady(rink: Rink, distances: ByCell) -> Bool {
  every from: Cell {
    every to: Cell {
      if are_in_sight(rink, from, to) { are_close(distances[from], distances[to]) }
    }
  }
}

spec fn is_zero(distances: ByCell) -> Bool {
  every cell: Cell { distances[cell] == 0 }
}

spec fn is_run_up(rink: Rink, finish: Direction, distances: ByCell) -> Bool {
  opaque

  goal = cell_of(rink.goal)
  is_steady(rink, distances) and every from: Cell {
    distances[from] >= 1
      and if are_in_sight(rink, from, goal) and is_ahead(from, finish, goal) {
        distances[from] == 1
      }
  }
}

spec fn is_parking(rink: Rink, finish: Direction, distances: ByCell, unaided: u8) -> Bool {
  opaque

  backstop = next_cell(cell_of(rink.goal), finish)
  is_steady(rink, distances)
    and if backstop != cell_of(rink.goal) and is_ice(rink, backstop) {
      unaided == hopeless and distances[backstop] == 0
    } else {
      unaided == 0 and is_zero(distances)
    }
}

spec fn has_cell(cells: Cells, cell: Cell) -> Bool { has_bit(cells[row_of(cell)], column_of(cell)) }

spec fn has_the_ice(rink: Rink, ice: Cells) -> Bool {
  every cell: Cell {
    if is_ice(rink, cell) { has_cell(ice, cell) }
  }
}

spec fn has_the_run(from: Cell, to: Cell, run: Cells) -> Bool {
  if row_of(from) == row_of(to) or column_of(from) == column_of(to) {
    every cell: Cell {
      if is_between(from, to, cell) and cell != from { has_cell(run, cell) }
    }
  }
}

// Whether a relaxed slide can go from one cell to the other.
spec fn glides(ice: Cells, from: Cell, direction: Direction, to: Cell) -> Bool {
  (to == from or is_ahead(from, direction, to)) and every cell: Cell {
    if is_crossed(from, direction, to, cell) { has_cell(ice, cell) }
  }
}

spec fn gap(from: Cell, to: Cell) -> Int {
  (row_of(to) - row_of(from)).abs() + (column_of(to) - column_of(from)).abs()
}

// Whether `crossed` has all that's less than `reach` cells on from a start.
spec fn has_crossed(
  ice: Cells,
  starts: Cells,
  direction: Direction,
  reach: Int,
  crossed: Cells,
) -> Bool {
  every from: Cell {
    every to: Cell {
      if has_cell(starts, from) and glides(ice, from, direction, to) and gap(from, to) < reach {
        has_cell(crossed, to)
      }
    }
  }
}

spec fn has_open(ice: Cells, direction: Direction, reach: Int, open: Cells) -> Bool {
  every from: Cell {
    every to: Cell {
      if glides(ice, from, direction, to) and gap(from, to) == reach { has_cell(open, to) }
    }
  }
}

spec fn is_shifted(rows: Cells, direction: Direction, by: Int, moved: Cells) -> Bool {
  every from: Cell {
    every to: Cell {
      if is_ahead(from, direction, to) and gap(from, to) == by {
        has_cell(moved, to) == has_cell(rows, from)
      }
    }
  }
}

// The cell that's this far back from `to`, on the way from `from`.
spec fn stepping_stone(ice: Cells, from: Cell, direction: Direction, to: Cell, back: Int) -> Cell {
  opaque

  require glides(ice, from, direction, to), 0 < back <= gap(from, to)
  claim is_ahead(result, direction, to)
    and gap(result, to) == back
    and gap(from, result) == gap(from, to) - back
  claim glides(ice, from, direction, result) and glides(ice, result, direction, to)

  match direction {
    :up => u8(to + max_side * back)
    :down => u8(to - max_side * back)
    :left => u8(to + back)
    :right => u8(to - back)
  }
}

proof fn doubles(
  ice: Cells,
  starts: Cells,
  direction: Direction,
  reach: Int,
  crossed: Cells,
  open: Cells,
  moved: Cells,
  behind: Cells,
  further: Cells,
  still_open: Cells,
) {
  require reach > 0,
    has_crossed(ice, starts, direction, reach, crossed),
    has_open(ice, direction, reach, open)
  require is_shifted(crossed, direction, reach, moved), is_shifted(open, direction, reach, behind)
  require every row in 0..max_side {
    further[row] == crossed[row] | (moved[row] & open[row])
      and still_open[row] == open[row] & behind[row]
  }

  claim has_crossed(ice, starts, direction, 2 * reach, further)
  claim has_open(ice, direction, 2 * reach, still_open)

  prove every from: Cell {
    every to: Cell {
      if glides(ice, from, direction, to) {
        (if has_cell(starts, from) and gap(from, to) < 2 * reach { has_cell(further, to) })
          and (if gap(from, to) == 2 * reach { has_cell(still_open, to) })
      }
    }
  } by {
    prove has_cell(further, to)
      == (has_cell(crossed, to) or (has_cell(moved, to) and has_cell(open, to)))
    prove has_cell(still_open, to) == (has_cell(open, to) and has_cell(behind, to))
    if gap(from, to) >= reach {
      stone = stepping_stone(ice, from, direction, to, reach)
      prove has_cell(open, to)
        and has_cell(moved, to) == has_cell(crossed, stone)
        and has_cell(behind, to) == has_cell(open, stone)
    }
  }
}

spec fn half_of(row: u16, half: Int) -> u8 {
  if half == 0 { u8.wrap(row) } else { u8(row >> 8) }
}

spec fn is_counted(before: ByCell, after: ByCell, reached: Cells, slides: u8, end: Int) -> Bool {
  every cell: Cell {
    after[cell]
      == if cell >= end or has_cell(reached, cell) {
        before[cell]
      } else {
        min(before[cell] + slides, hopeless)
      }
  }
}

spec fn is_one_glide(ice: Cells, from: Cell, to: Cell) -> Bool {
  opaque

  any way in 0..4 { glides(ice, from, Direction.all[way], to) }
}

spec fn is_partway(
  ice: Cells,
  targets: Cells,
  base: u8,
  distances: ByCell,
  reached: Cells,
  counted: u8,
) -> Bool {
  base <= counted <= farthest
    and (every cell: Cell {
      (if has_cell(reached, cell) {
        base <= distances[cell] <= counted
      } else {
        distances[cell] == counted
      }) and (if has_cell(targets, cell) { has_cell(reached, cell) and distances[cell] == base })
    })
    and every from: Cell {
      every to: Cell {
        if is_one_glide(ice, from, to) and distances[from] < counted {
          has_cell(reached, to) and distances[to] <= distances[from] + 1
        }
      }
    }
}

spec fn are_distances(ice: Cells, targets: Cells, base: u8, distances: ByCell) -> Bool {
  (every cell: Cell {
    (base <= distances[cell] <= farthest or distances[cell] == hopeless)
      and (if has_cell(targets, cell) { distances[cell] == base })
  })
    and every from: Cell {
      every to: Cell {
        if is_one_glide(ice, from, to) { distances[to] <= distances[from] + 1 }
      }
    }
}

proof fn spreads_one_glide(ice: Cells, reached: Cells, next: Cells) {
  require every way in 0..4 {
    has_crossed(ice, reached, Direction.all[way], max_side, next)
  }

  claim every from: Cell {
    every to: Cell {
      if has_cell(reached, from) and is_one_glide(ice, from, to) { has_cell(next, to) }
    }
  }

  claim every cell: Cell {
    if has_cell(reached, cell) { has_cell(next, cell) }
  } by {
    prove glides(ice, cell, Direction.all[0], cell)
  }
}

proof fn glides_in_sight(rink: Rink, ice: Cells, from: Cell, to: Cell) {
  require has_the_ice(rink, ice), are_in_sight(rink, from, to)
  claim is_one_glide(ice, from, to)

  way = if row_of(to) < row_of(from) {
    0
  } else if row_of(to) > row_of(from) {
    1
  } else if to < from {
    2
  } else {
    3
  }

  prove glides(ice, from, Direction.all[way], to)
}

proof fn distances_are_steady(rink: Rink, ice: Cells, targets: Cells, base: u8, distances: ByCell) {
  require has_the_ice(rink, ice), are_distances(ice, targets, base, distances)
  claim is_steady(rink, distances)

  prove every from: Cell {
    every to: Cell {
      if are_in_sight(rink, from, to) { are_close(distances[from], distances[to]) }
    }
  } by {
    glides_in_sight(rink, ice, to, from)
  }
}

proof fn makes_run_up(
  rink: Rink,
  ice: Cells,
  finish: Direction,
  far_end: Cell,
  run: Cells,
  distances: ByCell,
) {
  spec goal = cell_of(rink.goal)

  require has_the_ice(rink, ice), far_end == alone(goal).landing(rink, goal, finish.opposite())
  require has_the_run(goal, far_end, run), are_distances(ice, run, 1, distances)

  claim is_run_up(rink, finish, distances)

  distances_are_steady(rink, ice, run, 1, distances)
}

proof fn makes_parking(
  rink: Rink,
  ice: Cells,
  finish: Direction,
  backstop: Cell,
  run: Cells,
  distances: ByCell,
) {
  spec goal = cell_of(rink.goal)

  require has_the_ice(rink, ice), alone(goal).landing(rink, goal, finish) != goal
  require backstop == goal + finish.row_step * max_side + finish.column_step
  require has_the_run(goal, backstop, run), are_distances(ice, run, 0, distances)

  claim is_parking(rink, finish, distances, hopeless)

  distances_are_steady(rink, ice, run, 0, distances)
}
