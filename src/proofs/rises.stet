// Why the slides that `choose` wants are just those that have the rise.
part of steps

pub spec fn Tables.rink(self) -> Rink { @rays.rink }

pub spec fn Tables.bound_of(self, board: Board) -> Int { @distances.bound_of(board) }

// Whether the search makes this slide when it expands a position at this rise.
pub spec fn Tables.takes(
  self,
  board: Board,
  last: LastSlide,
  rise: Int,
  from: Cell,
  way: Way,
) -> Bool {
  opaque

  to = board.landing(@rink(), from, Direction.all[way])
  to != from
    and @bound_of(board.moved(from, to)) + 1 == @bound_of(board) + rise
    and not (rise == 1 and is_repeat(last, board.marked, from == board.marked, from, way, to))
}

pub spec fn Tables.can_score(self, board: Board) -> Bool {
  opaque

  any way in 0..4 {
    board.landing(@rink(), board.marked, Direction.all[way]) == @goal
  }
}

spec fn Tables.fit(self, pairs: [Bytes]) -> Bool { pairs.size == (@puck_count + 1) / 2 }

spec fn Tables.cells(self, pairs: [Bytes], lane: Lane) -> [Cell] {
  require @fit(pairs)

  cells_at(pairs, @puck_count, lane % batch_size)
}

spec fn Tables.board(self, pairs: [Bytes], lane: Lane) -> Board {
  require @fit(pairs)

  board_of(@cells(pairs, lane))
}

// Nothing is said of a lane whose position couldn't be, such as one past the end of its batch.
spec fn Tables.is_real(self, pairs: [Bytes], lane: Lane) -> Bool {
  require @fit(pairs)

  are_placed(@rink(), @cells(pairs, lane)) and @bound_of(@board(pairs, lane)) < hopeless
}

proof fn is_on_the_tables(tables: Tables, pairs: [Bytes], pair: Int) {
  require tables.fit(pairs), 0 <= pair < pairs.size
  claim every lane in 0..lane_count {
    (cells, slot) = (tables.cells(pairs, lane), slot_of(pair, lane))
    if tables.is_real(pairs, lane) {
      cells[0] == pairs[0][lane % batch_size]
        and row_of(cells[0]) < tables.height
        and if slot < tables.puck_count {
          cells[slot] == pairs[pair][lane] and row_of(cells[slot]) < tables.height
        }
    }
  }
}

// What a slot gives toward one finish. The marked puck's is for the finish with no teammate.
spec fn sum_in_slot(distances: Distances, cells: [Cell], slot: Int, finish: Way) -> u8 {
  if not 0 <= slot < cells.size { return hopeless }
  parking = if slot == 0 {
    distances.unaided[finish]
  } else {
    distances.parking.by_finish[finish][cells[slot]]
  }

  sum_of(distances.run_up.by_finish[finish][cells[0]], parking)
}

spec fn Tables.are_sums(self, pairs: [Bytes], pair: Int, finish: Way, sums: Bytes) -> Bool {
  require @fit(pairs)

  every lane in 0..lane_count {
    if @is_real(pairs, lane) {
      sums[lane] == sum_in_slot(@distances, @cells(pairs, lane), slot_of(pair, lane), finish)
    }
  }
}

spec fn is_best(sums: [Bytes], best: Bytes) -> Bool {
  every lane in 0..lane_count {
    (every pair in 0..sums.size { best[lane] <= sums[pair][lane] })
      and (best[lane] == hopeless or any pair in 0..sums.size { best[lane] == sums[pair][lane] })
  }
}

spec fn total_in_slot(distances: Distances, cells: [Cell], slot: Int, finish: Way) -> u8 {
  if 0 <= slot < cells.size {
    distances.total_with(board_of(cells), cells[slot], finish)
  } else {
    hopeless
  }
}

spec fn Tables.are_totals(self, pairs: [Bytes], pair: Int, finish: Way, totals: Bytes) -> Bool {
  opaque

  require @fit(pairs)

  every lane in 0..lane_count {
    if @is_real(pairs, lane) {
      totals[lane] == total_in_slot(@distances, @cells(pairs, lane), slot_of(pair, lane), finish)
    }
  }
}

spec fn Tables.are_least_totals(self, pairs: [Bytes], finish: Way, least: Bytes) -> Bool {
  require @fit(pairs)

  every lane in 0..lane_count {
    if @is_real(pairs, lane) { least[lane] == @distances.total(@board(pairs, lane), finish) }
  }
}

// Whether these are the least totals of the first so many finishes.
spec fn Tables.is_least(self, pairs: [Bytes], finishes: Int, least: Bytes) -> Bool {
  require @fit(pairs), finishes <= 4

  every lane in 0..lane_count {
    board = @board(pairs, lane)
    if @is_real(pairs, lane) {
      (every finish in 0..finishes { least[lane] <= @distances.total(board, finish) })
        and least[lane] >= @bound_of(board)
    }
  }
}

proof fn totals_a_lane(
  tables: Tables,
  pairs: [Bytes],
  finish: Way,
  sums: [Bytes],
  best: Bytes,
  lane: Lane,
) {
  require tables.fit(pairs),
    sums.size == pairs.size,
    is_best(sums, best),
    tables.is_real(pairs, lane)
  require every pair in 0..sums.size { tables.are_sums(pairs, pair, finish, sums[pair]) }

  spec least = min(best[lane], best[partner(lane)])
  claim least == tables.distances.total(tables.board(pairs, lane), finish)

  (cells, distances) = (tables.cells(pairs, lane), tables.distances)
  total = distances.total(board_of(cells), finish)
  prove every slot in 0..cells.size { least <= sum_in_slot(distances, cells, slot, finish) } by {
    own = slot % 2 * batch_size + lane % batch_size
    prove sums[slot / 2][own] == sum_in_slot(distances, cells, slot, finish)
  }

  prove every pair in 0..sums.size {
    sums[pair][lane] >= total and sums[pair][partner(lane)] >= total
  }
}

proof fn totals_a_finish(
  tables: Tables,
  pairs: [Bytes],
  finish: Way,
  sums: [Bytes],
  best: Bytes,
  least: Bytes,
  first: Bytes,
) {
  require tables.fit(pairs), sums.size == pairs.size, is_best(sums, best)
  require every pair in 0..sums.size { tables.are_sums(pairs, pair, finish, sums[pair]) }
  require every lane in 0..lane_count { least[lane] == min(best[lane], best[partner(lane)]) }
  require every lane in 0..lane_count {
    first[lane] == if lane < batch_size { least[lane] } else { sums[0][lane] }
  }

  claim tables.are_least_totals(pairs, finish, least)
  claim tables.are_totals(pairs, 0, finish, first)
  claim every pair in 1..sums.size { tables.are_totals(pairs, pair, finish, sums[pair]) }

  prove every lane in 0..lane_count {
    if tables.is_real(pairs, lane) {
      least[lane] == tables.distances.total(tables.board(pairs, lane), finish)
    }
  } by {
    totals_a_lane(tables, pairs, finish, sums, best, lane)
  }
}

spec fn in_lane(rows: [Bytes; 4], lane: Lane) -> [u8; 4] {
  [rows[0][lane], rows[1][lane], rows[2][lane], rows[3][lane]]
}

// The bits of those of the first so many finishes that need just this many slides.
spec fn finish_mask(totals: [u8; 4], slides: u8, finishes: Int) -> u8 {
  (if finishes > 0 and totals[0] == slides { u8(0x11) } else { 0 })
    | (if finishes > 1 and totals[1] == slides { u8(0x22) } else { 0 })
    | (if finishes > 2 and totals[2] == slides { u8(0x44) } else { 0 })
    | (if finishes > 3 and totals[3] == slides { u8(0x88) } else { 0 })
}

spec fn are_finishes_at(totals: [Bytes; 4], slides: Bytes, found: Bytes) -> Bool {
  every lane in 0..lane_count {
    found[lane] == finish_mask(in_lane(totals, lane), slides[lane], 4)
  }
}

// How many of the pucks in the slots before `end` the bound counts on.
spec fn counted_before(distances: Distances, cells: [Cell], end: Int) -> Int {
  if end <= 0 { return 0 }
  is_counted = end <= cells.size and distances.counts_on(board_of(cells), cells[end - 1])
  counted_before(distances, cells, end - 1) + if is_counted { 1 } else { 0 }
}

spec fn Tables.has_counted(self, pairs: [Bytes], end: Int, counts: Bytes) -> Bool {
  require @fit(pairs)

  every lane in 0..lane_count {
    if @is_real(pairs, lane) {
      counts[lane] + counts[partner(lane)] == counted_before(@distances, @cells(pairs, lane), end)
    }
  }
}

proof fn reads_totals(
  tables: Tables,
  pairs: [Bytes],
  pair: Int,
  totals: [Bytes; 4],
  bound: Bytes,
  lane: Lane,
) {
  require tables.fit(pairs),
    0 <= pair < pairs.size,
    tables.is_least(pairs, 4, bound),
    tables.is_real(pairs, lane)
  require every finish in 0..4 { tables.are_totals(pairs, pair, finish, totals[finish]) }

  spec (cells, board, slot) =
    (tables.cells(pairs, lane), tables.board(pairs, lane), slot_of(pair, lane))
  claim bound[lane] == tables.bound_of(board)
  claim if slot < cells.size {
    in_lane(totals, lane) == tables.distances.totals_with(board, cells[slot])
  }

  claim (finish_mask(in_lane(totals, lane), bound[lane], 4) != 0)
    == (slot < cells.size and tables.distances.counts_on(board, cells[slot]))

  prove every finish in 0..4 {
    in_lane(totals, lane)[finish] == total_in_slot(tables.distances, cells, slot, finish)
  }

  has_a_finish(in_lane(totals, lane), bound[lane])
}

proof fn has_a_finish(totals: [u8; 4], slides: u8) {
  claim (finish_mask(totals, slides, 4) != 0) == any finish in 0..4 { totals[finish] == slides }
}

proof fn counts_a_pair(
  tables: Tables,
  pairs: [Bytes],
  pair: Int,
  totals: [Bytes; 4],
  bound: Bytes,
  counted_on: Bytes,
  before: Bytes,
  after: Bytes,
) {
  require tables.fit(pairs),
    0 <= pair < pairs.size,
    tables.is_least(pairs, 4, bound),
    are_finishes_at(totals, bound, counted_on)
  require every finish in 0..4 { tables.are_totals(pairs, pair, finish, totals[finish]) }
  require tables.has_counted(pairs, 2 * pair, before)
  require every lane in 0..lane_count { after[lane] == before[lane] + min(counted_on[lane], 1) }
  claim tables.has_counted(pairs, 2 * pair + 2, after)

  prove every lane in 0..lane_count {
    if tables.is_real(pairs, lane) {
      after[lane] + after[partner(lane)]
        == counted_before(tables.distances, tables.cells(pairs, lane), 2 * pair + 2)
    }
  } by {
    reads_totals(tables, pairs, pair, totals, bound, lane)
    reads_totals(tables, pairs, pair, totals, bound, partner(lane))
  }
}

proof fn counts_no_other(distances: Distances, cells: [Cell], slot: Int, end: Int) {
  require 1 <= slot < cells.size, 0 <= end

  spec board = board_of(cells)

  require distances.counts_on(board, cells[slot])

  spec least = (if end > 0 { 1 } else { 0 }) + if end > slot { 1 } else { 0 }
  claim counted_before(distances, cells, end) >= least
  claim (counted_before(distances, cells, end) == least) == every other in 1..min(end, cells.size) {
    other == slot or not distances.counts_on(board, cells[other])
  }

  if end > 0 { counts_no_other(distances, cells, slot, end - 1) }
}

spec fn code_at(distances: Distances, pair: Int, lane: Lane, cell: Cell) -> u8 {
  if pair == 0 and lane < batch_size {
    distances.run_up.codes[cell]
  } else {
    distances.parking.codes[cell]
  }
}

spec fn are_flips(
  distances: Distances,
  pair: Int,
  rows: Int,
  code: Bytes,
  to: Bytes,
  flips: Bytes,
) -> Bool {
  every lane in 0..lane_count {
    if row_of(to[lane]) < rows {
      flips[lane] == code[lane] ^ code_at(distances, pair, lane, to[lane])
    }
  }
}

spec fn Moves.has_codes(self, distances: Distances, pair: Int, rows: Int) -> Bool {
  (every lane in 0..lane_count {
    if row_of(@from[lane]) < rows { @code[lane] == code_at(distances, pair, lane, @from[lane]) }
  })
    and every way in 0..4 {
      are_flips(distances, pair, rows, @code, @landings[way], @flips[way])
    }
}

spec fn is_lowering(totals: [u8; 4], bound: u8, code: u8, flips: u8) -> Bool {
  flips & (finish_mask(totals, bound, 4) & closer_bits(code)) != 0
}

spec fn is_raising(
  totals: [u8; 4],
  bound: u8,
  code: u8,
  flips: u8,
  is_marked: Bool,
  pucks_counted_on: Int,
) -> Bool {
  raising = finish_mask(totals, bound, 4) & ~closer_bits(code)
  watched = raising | (finish_mask(totals, bound.saturating_add(1), 4) & closer_bits(code))
  flips & watched
    == if is_marked or (pucks_counted_on == 2 and raising != 0) { raising } else { impossible }
}

// Both bits of each finish that's picked.
spec fn mask_of(picks: [Bool; 4]) -> u8 {
  (if picks[0] { u8(0x11) } else { 0 })
    | (if picks[1] { u8(0x22) } else { 0 })
    | (if picks[2] { u8(0x44) } else { 0 })
    | (if picks[3] { u8(0x88) } else { 0 })
}

proof fn reads_flips(
  code: u8,
  flips: u8,
  falls: [Bool; 4],
  climbs: [Bool; 4],
  is_at: [Bool; 4],
  is_near: [Bool; 4],
) {
  spec closer = closer_bits(code)

  require flips == (mask_of(falls) & closer) | (mask_of(climbs) & ~closer)
  require every finish in 0..4 { not (falls[finish] and climbs[finish]) }

  spec raising = mask_of(is_at) & ~closer
  spec watched = raising | (mask_of(is_near) & closer)
  claim (flips & (mask_of(is_at) & closer) != 0)
    == any finish in 0..4 { is_at[finish] and falls[finish] } by bits
  claim (flips & watched == raising) == every finish in 0..4 {
    (if is_at[finish] { climbs[finish] }) and (if is_near[finish] { not falls[finish] })
  } by bits

  claim (raising != 0) == (mask_of(is_at) != 0) and flips & watched != impossible by bits
}

spec fn are_below(a: [u8; 4], b: [u8; 4]) -> [Bool; 4] {
  opaque

  claim every finish in 0..4 { result[finish] == (a[finish] < b[finish]) }

  [a[0] < b[0], a[1] < b[1], a[2] < b[2], a[3] < b[3]]
}

spec fn are_at(totals: [u8; 4], slides: u8) -> [Bool; 4] {
  opaque

  claim every finish in 0..4 { result[finish] == (totals[finish] == slides) }
  claim mask_of(result) == finish_mask(totals, slides, 4)

  [totals[0] == slides, totals[1] == slides, totals[2] == slides, totals[3] == slides]
}

spec fn steps_by(a: u8, b: u8, falls: Bool, climbs: Bool) -> Bool {
  not (falls and climbs) and b & 3 == (if falls { a -% 1 } else if climbs { a +% 1 } else { a }) & 3
}

proof fn flips_codes(
  before: [u8; 4],
  after: [u8; 4],
  code: u8,
  next: u8,
  falls: [Bool; 4],
  climbs: [Bool; 4],
) {
  require is_code(code, before), is_code(next, after)
  require every finish in 0..4 {
    steps_by(before[finish], after[finish], falls[finish], climbs[finish])
  }

  claim code ^ next
    == (mask_of(falls) & closer_bits(code)) | (mask_of(climbs) & ~closer_bits(code)) by bits
}

// The Gray codes tell which way each distance changed.
proof fn reads_codes(
  totals: [u8; 4],
  bound: u8,
  before: [u8; 4],
  after: [u8; 4],
  code: u8,
  next: u8,
  is_marked: Bool,
  pucks: Int,
) {
  require is_code(code, before), is_code(next, after), bound < hopeless
  require every finish in 0..4 { are_close(before[finish], after[finish]) }
  claim is_lowering(totals, bound, code, code ^ next) == lowers(totals, bound, before, after)
  claim is_raising(totals, bound, code, code ^ next, is_marked, pucks)
    == (raises(totals, bound, before, after)
      and (is_marked or (pucks == 2 and finish_mask(totals, bound, 4) != 0)))

  (falls, climbs) = (are_below(after, before), are_below(before, after))
  flips_codes(before, after, code, next, falls, climbs)
  reads_flips(
    code,
    code ^ next,
    falls,
    climbs,
    are_at(totals, bound),
    are_at(totals, bound.saturating_add(1)),
  )
}

spec fn Moves.seem_to_raise(self, outlook: Outlook, pair: Int, way: Way, lane: Lane) -> Bool {
  pucks = outlook.pucks_counted_on[lane] + outlook.pucks_counted_on[partner(lane)]
  is_raising(
    in_lane(outlook.totals, lane),
    outlook.bound[lane],
    @code[lane],
    @flips[way][lane],
    pair == 0 and lane < batch_size,
    pucks,
  )
}

spec fn Moves.seem_to_have(
  self,
  rise: u8,
  outlook: Outlook,
  pair: Int,
  marked: Cell,
  last: LastSlide,
  way: Way,
  lane: Lane,
) -> Bool {
  (from, to) = (@from[lane], @landings[way][lane])
  is_lowered =
    is_lowering(in_lane(outlook.totals, lane), outlook.bound[lane], @code[lane], @flips[way][lane])
  is_raised = @seem_to_raise(outlook, pair, way, lane)
  match rise {
    0 => is_lowered
    2 => is_raised
    else => to != from
      and not is_lowered
      and not is_raised
      and not is_repeat(last, marked, pair == 0 and lane < batch_size, from, way, to)
  }
}

spec fn wants(wanted: Bytes, way: Way, lane: Lane) -> Bool {
  has_bit(wanted[lane % batch_size], lane / batch_size * 4 + way)
}

spec fn Moves.are_wanted(
  self,
  rise: u8,
  outlook: Outlook,
  pair: Int,
  has_upper: Bool,
  first_pair: Bytes,
  last_slides: [LastSlide],
  wanted: Bytes,
) -> Bool {
  require last_slides.size == batch_size

  every way in 0..4 {
    every lane in 0..lane_count {
      place = lane % batch_size
      wants(wanted, way, lane)
        == ((has_upper or lane < batch_size)
          and @seem_to_have(rise, outlook, pair, first_pair[place], last_slides[place], way, lane))
    }
  }
}

spec fn has_rows(table: ByCell, rows: [Bytes; 4], ways: Int) -> Bool {
  require ways <= 4

  every way in 0..ways {
    every lane in 0..lane_count { table[way * lane_count + lane] == rows[way][lane] }
  }
}

spec fn Tables.has_chosen_in_lane(
  self,
  pairs: [Bytes],
  last: LastSlide,
  rise: u8,
  pair: Int,
  way: Way,
  lane: Lane,
  landing: Cell,
  is_wanted: Bool,
) -> Bool {
  require @fit(pairs)

  (cells, slot) = (@cells(pairs, lane), slot_of(pair, lane))
  if @is_real(pairs, lane) {
    if 0 <= slot < @puck_count {
      landing == board_of(cells).landing(@rink(), cells[slot], Direction.all[way])
        and is_wanted == @takes(board_of(cells), last, rise, cells[slot], way)
    } else {
      not is_wanted
    }
  }
}

// Whether one pair's parts of `landings` and `wanted` are right.
spec fn Tables.has_chosen(
  self,
  pairs: [Bytes],
  last_slides: [LastSlide],
  rise: u8,
  pair: Int,
  landings: ByCell,
  wanted: Bytes,
) -> Bool {
  opaque

  require @fit(pairs), last_slides.size == batch_size

  every way in 0..4 {
    every lane in 0..lane_count {
      @has_chosen_in_lane(
        pairs,
        last_slides[lane % batch_size],
        rise,
        pair,
        way,
        lane,
        landings[way * lane_count + lane],
        wants(wanted, way, lane),
      )
    }
  }
}

proof fn finds_the_rise(
  distances: Distances,
  cells: [Cell],
  slot: Int,
  direction: Direction,
  code: u8,
  next: u8,
  end: Int,
) {
  require are_placed(distances.rink, cells), 0 <= slot < cells.size <= end

  spec (board, from) = (board_of(cells), cells[slot])
  spec to = board.landing(distances.rink, from, direction)
  spec (totals, bound) = (distances.totals_with(board, from), distances.bound_of(board))
  spec (before, after) = (distances.of_puck(slot == 0, from), distances.of_puck(slot == 0, to))

  require bound < hopeless, is_code(code, before), is_code(next, after)

  spec change = distances.bound_of(board.moved(from, to)) - bound
  spec pucks = counted_before(distances, cells, end)
  claim -1 <= change <= 1 and (to != from or change == 0)
  claim is_lowering(totals, bound, code, code ^ next) == (change == -1)
  claim is_raising(totals, bound, code, code ^ next, slot == 0, pucks) == (change == 1)

  prove (from == board.marked) == (slot == 0)
  changes_bound(distances, board, from, direction)
  reads_codes(totals, bound, before, after, code, next, slot == 0, pucks)
  has_a_finish(totals, bound)
  if slot > 0 and distances.counts_on(board, from) {
    counts_no_other(distances, cells, slot, end)
    prove distances.depends_on(board, from) == (pucks == 2)
  }
}

// Whether the outlook is that of this pair.
spec fn Tables.has_outlook(self, pairs: [Bytes], pair: Int, outlook: Outlook) -> Bool {
  require @fit(pairs)

  @is_least(pairs, 4, outlook.bound)
    and @has_counted(pairs, 2 * pairs.size, outlook.pucks_counted_on)
    and every finish in 0..4 { @are_totals(pairs, pair, finish, outlook.totals[finish]) }
}

proof fn chooses_a_slide(
  tables: Tables,
  pairs: [Bytes],
  last: LastSlide,
  rise: u8,
  pair: Int,
  rows: Int,
  moves: Moves,
  outlook: Outlook,
  way: Way,
  lane: Lane,
) {
  require tables.fit(pairs), 0 <= pair < pairs.size, rise <= 2, tables.height <= rows
  require tables.has_outlook(pairs, pair, outlook),
    moves.from == pairs[pair],
    moves.has_codes(tables.distances, pair, rows)
  require lands_in_lane(tables.rink(), pairs, tables.puck_count, pair, lane, moves.landings)
  require tables.is_real(pairs, lane), slot_of(pair, lane) < tables.puck_count

  spec (cells, slot) = (tables.cells(pairs, lane), slot_of(pair, lane))
  spec (board, from, direction) = (board_of(cells), cells[slot], Direction.all[way])
  spec to = board.landing(tables.rink(), from, direction)
  claim moves.landings[way][lane] == to
  claim moves.seem_to_have(rise, outlook, pair, pairs[0][lane % batch_size], last, way, lane)
    == tables.takes(board, last, rise, from, way)

  is_on_the_tables(tables, pairs, pair)
  prove moves.from[lane] == from and pairs[0][lane % batch_size] == board.marked
  (code, next) =
    (code_at(tables.distances, pair, lane, from), code_at(tables.distances, pair, lane, to))
  prove moves.code[lane] == code and moves.flips[way][lane] == code ^ next
  reads_totals(tables, pairs, pair, outlook.totals, outlook.bound, lane)
  finds_the_rise(tables.distances, cells, slot, direction, code, next, 2 * pairs.size)
}

proof fn chooses_a_pair(
  tables: Tables,
  pairs: [Bytes],
  last_slides: [LastSlide],
  rise: u8,
  pair: Int,
  rows: Int,
  moves: Moves,
  outlook: Outlook,
  landings: ByCell,
  wanted: Bytes,
) {
  require tables.fit(pairs),
    0 <= pair < pairs.size,
    rise <= 2,
    tables.height <= rows,
    last_slides.size == batch_size
  require tables.has_outlook(pairs, pair, outlook),
    moves.from == pairs[pair],
    moves.has_codes(tables.distances, pair, rows)
  require are_landings(tables.rink(), pairs, tables.puck_count, pair, moves.landings),
    has_rows(landings, moves.landings, 4)
  require moves.are_wanted(
    rise,
    outlook,
    pair,
    2 * pair + 1 < tables.puck_count,
    pairs[0],
    last_slides,
    wanted,
  )
  claim tables.has_chosen(pairs, last_slides, rise, pair, landings, wanted)

  prove every way in 0..4 {
    every lane in 0..lane_count {
      tables.has_chosen_in_lane(
        pairs,
        last_slides[lane % batch_size],
        rise,
        pair,
        way,
        lane,
        landings[way * lane_count + lane],
        wants(wanted, way, lane),
      )
    }
  } by {
    if tables.is_real(pairs, lane) and slot_of(pair, lane) < tables.puck_count {
      chooses_a_slide(
        tables,
        pairs,
        last_slides[lane % batch_size],
        rise,
        pair,
        rows,
        moves,
        outlook,
        way,
        lane,
      )
    }
  }
}

spec fn lands_on(goal: Cell, landings: [Bytes; 4], ways: Int, found: u64) -> Bool {
  require ways <= 4

  every lane in 0..lane_count {
    has_bit(found, lane) == any way in 0..ways { landings[way][lane] == goal }
  }
}

spec fn Tables.marks_scorers(self, pairs: [Bytes], scoring: u64) -> Bool {
  require @fit(pairs)

  every place in 0..batch_size {
    if @is_real(pairs, place) { has_bit(scoring, place) == @can_score(@board(pairs, place)) }
  }
}

proof fn finds_scorers(tables: Tables, pairs: [Bytes], landings: [Bytes; 4], scoring: u64) {
  require tables.fit(pairs), are_landings(tables.rink(), pairs, tables.puck_count, 0, landings)
  require lands_on(tables.goal, landings, 4, scoring)
  claim tables.marks_scorers(pairs, scoring)

  prove every place in 0..batch_size {
    if tables.is_real(pairs, place) {
      has_bit(scoring, place) == tables.can_score(tables.board(pairs, place))
    }
  } by {
    unfold lands_in_lane(tables.rink(), pairs, tables.puck_count, 0, place, landings)
    prove pairs[0][place] == tables.board(pairs, place).marked
  }
}
