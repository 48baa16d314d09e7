// Expands a batch of positions: finds the slides that have a given rise, and where they lead.
part proofs/rises, proofs/steps

import masks { bitmask_x64, clear_first_set_bit, first_set_bit }
import cpu/simd512
import ./board {
  Board, are_alike, are_placed, board_of, moves_one_slot, placed_is_legal, stays_legal,
}
import ./distances {
  Distances, are_close, bounds_a_slide, changes_bound, closer_bits, finish_bits, hopeless, is_code,
  lowers, raises, sum_of,
}
import ./lanes {
  ByCell, Bytes, Lane, batch_size, bytes, cells_at, joined, lane_count, look_up, partner, slot_of,
}
import ./position {
  Cell, Position, Word, cell_at, cell_count, cell_of, cells_in, fills_a_slot, row_of,
}
import ./rays { Rays, Spots, are_landings, cell_rows, lands_in_lane }
import ./repeats { LastSlide, is_repeat }
import ./rink { Direction, Rink, max_pucks, max_side }

pub const most_steps = batch_size * max_pucks * 4

// Lists are written a whole vector at a time, so they have a vector to spare.
const capacity = most_steps + lane_count
const most_pairs = max_pucks / 2

// A place in `Direction.all`.
pub type Way = Int where 0 <= it < 4

pub type Tables {
  goal: Cell,
  pub readonly height: Int,
  pub readonly puck_count: Int,
  pub readonly rays: Rays,
  pub readonly distances: Distances,
}
  claim @goal == cell_of(@rays.rink.goal) and @height == @rays.rink.height
  claim @puck_count == @rays.rink.pucks.size and @distances.rink == @rays.rink

pub fn Tables.new(rink: Rink) -> Tables {
  claim result.rays.rink == rink

  rays = Rays.new(rink)
  Tables {
    goal: cell_of(rink.goal),
    height: rink.height,
    puck_count: rink.pucks.size,
    distances: Distances.new(rink, rays),
    rays,
  }
}

// The slides of the last batch, by position, then by slot, and then by direction.
//
// A slide is known by its place in `landings`, so its number has the lane in the low six bits, the
// direction in the next two, and the pair above them. `wanted` has a byte for each pair in each
// position, with a bit for each of its slides that has the rise.
pub type Steps<W> {
  landings: [ByCell; most_pairs],
  wanted: [Bytes; most_pairs],
  numbers: [u16; capacity],
  results: [W; capacity],
  slides: [LastSlide; capacity],
  count: Size,
}
  claim @count <= capacity

pub fn Steps.new<W: Word>() -> Steps<W> {
  Steps {
    landings: [[0; cell_count]; most_pairs],
    wanted: [[0; lane_count]; most_pairs],
    numbers: [0; capacity],
    results: [W.of(0); capacity],
    slides: [0; capacity],
    count: 0,
  }
}

pub inline fn Steps.positions(self) -> [W] { @results[..@count] }

// Each is to be given back when its position is expanded.
pub inline fn Steps.last_slides(self) -> [LastSlide] { @slides[..@count] }

// Returns the place in the batch of the position that this step was made from.
pub inline fn Steps.source_of(self, step: Int) -> Int { Int(@numbers[step]) % batch_size }

// Expands the first `size` positions, and ignores the rest. If a slide scores, this stops short,
// and returns the place of the first position that has one.
pub simd fn Steps.expand<W: Word, puck_count, rows>(
  edit self,
  tables: Tables,
  batch: [W],
  last_slides: [LastSlide],
  size: Int,
  rise: u8,
) -> Int? {
  require batch.size == batch_size, last_slides.size == batch_size, 1 <= size <= batch_size
  proved require tables.height <= rows, tables.puck_count == puck_count, rise <= 2
  claim if result is some(place) {
    0 <= place < size
      and if tables.is_live(batch[place]) { tables.can_score(tables.board_at(batch[place])) }
  }

  claim if result is none {
    tables.are_steps(batch[..size], last_slides[..size], rise, @positions(), @last_slides())
  }

  simd512.enable()

  pairs = unpack<W, puck_count>(batch)
  scorers = @choose<puck_count, rows>(tables, pairs, last_slides, rise)
  proof reads_scorers(tables, batch, pairs, scorers)
  scoring = first_places(size) & scorers

  if scoring != 0 { return first_set_bit(scoring) }
  @list<(puck_count + 1) / 2>(size)
  @play<puck_count>(pairs, rise)
  proof expands_a_batch(self, tables, batch, pairs, last_slides, size, rise)
  none
}

inline fn unpack<W: Word, puck_count>(batch: [W]) -> [Bytes; (puck_count + 1) / 2] {
  require batch.size == batch_size
  claim every place in 0..batch_size {
    cells_at(result, puck_count, place) == cells_in(batch[place].position(), puck_count)
  }

  var pairs = [[u8(0); lane_count]; (puck_count + 1) / 2]
  for slot in 0..puck_count {
    invariant every done in 0..slot { is_unpacked(batch, pairs, done, batch_size) }

    for place in 0..batch_size {
      pairs[slot / 2][slot % 2 * batch_size + place] = cell_at(batch[place].position(), slot)
    }
  }

  pairs
}

// Fills in `landings` and `wanted`, and returns a mask of the positions where a slide scores.
inline fn Steps.choose<W, puck_count, rows>(
  edit self,
  tables: Tables,
  pairs: [Bytes; (puck_count + 1) / 2],
  last_slides: [LastSlide],
  rise: u8,
) -> u64 {
  proved require tables.height <= rows, tables.puck_count == puck_count, rise <= 2
  proved require last_slides.size == batch_size
  claim every pair in 0..(puck_count + 1) / 2 {
    tables.has_chosen(pairs, last_slides, rise, pair, @landings[pair], @wanted[pair])
  }

  claim tables.marks_scorers(pairs, result)

  (totals, bound) = totals_of<puck_count, rows>(tables, pairs)

  // A slide can change the bound only by way of a finish that it's counting on that puck for.
  var counted_on = copy pairs, spots = [Spots.of(pairs[0], true); (puck_count + 1) / 2]
  var pucks_counted_on = bytes(_ => 0)
  for pair in 0..(puck_count + 1) / 2 {
    invariant every done in 0..pair {
      spots[done].are_of(pairs[done], 2 * done + 1 < puck_count)
        and are_finishes_at(totals[done], bound, counted_on[done])
    }

    spots[pair] = Spots.of(pairs[pair], 2 * pair + 1 < puck_count)
    counted_on[pair] = finishes_at(totals[pair], bound)
    spec before = pucks_counted_on
    pucks_counted_on = bytes(lane => pucks_counted_on[lane] + min(counted_on[pair][lane], 1))
    proof counts_a_pair(
      tables,
      pairs,
      pair,
      totals[pair],
      bound,
      counted_on[pair],
      before,
      pucks_counted_on,
    )
  }

  prove cell_rows(spots) == pairs
  var scoring: u64 = 0
  for pair in 0..(puck_count + 1) / 2 {
    // Each earlier pair of pucks has had its slides chosen.
    invariant every done in 0..pair {
      tables.has_chosen(pairs, last_slides, rise, done, @landings[done], @wanted[done])
    }

    invariant if pair == 0 { scoring == 0 } else { tables.marks_scorers(pairs, scoring) }

    landings = tables.rays.landings<puck_count>(spots, pair, rows)
    set_rows(edit @landings[pair], landings)
    if pair == 0 {
      scoring = lanes_landing_on(tables.goal, landings)
      proof finds_scorers(tables, pairs, landings, scoring)
    }

    moves = Moves.of<rows>(tables.distances, pair, pairs[pair], landings)
    outlook = Outlook {
      totals: totals[pair],
      bound,
      counted_on: counted_on[pair],
      pucks_counted_on,
    }

    has_upper = 2 * pair + 1 < puck_count
    @wanted[pair] = moves.with_rise(rise, outlook, pair, has_upper, pairs[0], last_slides)
    proof chooses_a_pair(
      tables,
      pairs,
      last_slides,
      rise,
      pair,
      rows,
      moves,
      outlook,
      @landings[pair],
      @wanted[pair],
    )
  }

  scoring
}

inline fn set_rows(edit table: ByCell, rows: [Bytes; 4]) {
  claim has_rows(table, rows, 4)

  for way in 0..4 {
    for lane in 0..lane_count { table[way * lane_count + lane] = rows[way][lane] }
  }
}

inline fn lanes_landing_on(goal: Cell, landings: [Bytes; 4]) -> u64 {
  claim lands_on(goal, landings, 4, result)

  var found: u64 = 0
  for way in 0..4 { found |= bitmask_x64(lane => landings[way][lane] == goal) }

  found
}

// What the bound counts on one pair of pucks for. `pucks_counted_on` is for all the pairs, and is
// split between a position's two lanes.
type Outlook { totals: [Bytes; 4], bound: Bytes, counted_on: Bytes, pucks_counted_on: Bytes }

// One pair's slides in each direction, and the bits of its pucks' codes that they flip.
type Moves { from: Bytes, landings: [Bytes; 4], code: Bytes, flips: [Bytes; 4] }

inline fn Moves.of<rows>(
  distances: Distances,
  pair: Int,
  from: Bytes,
  landings: [Bytes; 4],
) -> Moves {
  claim result.from == from
    and result.landings == landings
    and result.has_codes(distances, pair, rows)

  code = codes_at<rows>(distances, pair, from)
  var flips = copy landings
  for way in 0..4 {
    after = codes_at<rows>(distances, pair, landings[way])
    flips[way] = bytes(lane => code[lane] ^ after[lane])
  }

  Moves { from, landings, code, flips }
}

// Returns this pair's bytes of `wanted`.
inline fn Moves.with_rise(
  self,
  rise: u8,
  outlook: Outlook,
  pair: Int,
  has_upper: Bool,
  first_pair: Bytes,
  last_slides: [LastSlide],
) -> Bytes {
  proved require last_slides.size == batch_size,
    are_finishes_at(outlook.totals, outlook.bound, outlook.counted_on)
  claim @are_wanted(rise, outlook, pair, has_upper, first_pair, last_slides, result)

  Outlook { totals, bound, counted_on, pucks_counted_on } = outlook
  closer = bytes(lane => closer_bits(@code[lane]))
  lowering = bytes(lane => counted_on[lane] & closer[lane])
  if rise == 0 {
    return want(has_upper, (way, lane) => @flips[way][lane] & lowering[lane] != 0)
  }

  // A slide raises the bound if it goes away from every finish that's counted on, and brings no
  // other down to the bound. The marked puck is always counted on, and a teammate has to be the
  // only other one, or that would stand in for it.
  raising = bytes(lane => counted_on[lane] & ~closer[lane])
  nearly = finishes_at(totals, bytes(lane => bound[lane].saturating_add(1)))
  watched = bytes(lane => raising[lane] | (nearly[lane] & closer[lane]))
  needed_of_teammate = bytes(lane => {
    is_only = (pucks_counted_on[lane] + pucks_counted_on[partner(lane)] == 2) & (raising[lane] != 0)
    if is_only { raising[lane] } else { impossible }
  })

  needed = if pair == 0 { joined(raising, needed_of_teammate) } else { needed_of_teammate }
  prove every way in 0..4 {
    every lane in 0..lane_count {
      (@flips[way][lane] & watched[lane] == needed[lane])
        == @seem_to_raise(outlook, pair, way, lane)
    }
  }

  if rise == 2 {
    return want(has_upper, (way, lane) => @flips[way][lane] & watched[lane] == needed[lane])
  }

  marked_cells = bytes(lane => first_pair[lane % batch_size])
  novel = repeats.novelty(last_slides, marked_cells, pair == 0, @from, @landings)
  want(has_upper, (way, lane) => {
    (@landings[way][lane] != @from[lane])
      & (novel[way][lane] != 0)
      & (@flips[way][lane] & lowering[lane] == 0)
      & (@flips[way][lane] & watched[lane] != needed[lane])
  })
}

// No slide flips both of a finish's bits.
const impossible: u8 = 0xff

inline fn codes_at<rows>(distances: Distances, pair: Int, cells: Bytes) -> Bytes {
  claim every lane in 0..lane_count {
    if row_of(cells[lane]) < rows { result[lane] == code_at(distances, pair, lane, cells[lane]) }
  }

  of_teammates = look_up(distances.parking.codes, cells, rows)
  if pair == 0 {
    joined(look_up(distances.run_up.codes, cells, rows), of_teammates)
  } else {
    of_teammates
  }
}

// Returns the slides that each finish needs if it uses each puck, and the least of them all.
inline fn totals_of<puck_count, rows>(
  tables: Tables,
  pairs: [Bytes; (puck_count + 1) / 2],
) -> ([[Bytes; 4]; (puck_count + 1) / 2], Bytes) {
  proved require tables.height <= rows, tables.puck_count == puck_count
  claim every pair in 0..(puck_count + 1) / 2 {
    every finish in 0..4 {
      tables.are_totals(pairs, pair, finish, result.0[pair][finish])
    }
  }

  claim tables.is_least(pairs, 4, result.1)

  var totals = [[[u8(0); lane_count]; 4]; (puck_count + 1) / 2], bound = bytes(_ => hopeless)
  for finish in 0..4 {
    invariant tables.is_least(pairs, finish, bound)

    (by_pair, least) = totals_for<puck_count, rows>(tables, pairs, finish)
    for pair in 0..(puck_count + 1) / 2 { totals[pair][finish] = by_pair[pair] }

    bound = bytes(lane => min(bound[lane], least[lane]))
  }

  (totals, bound)
}

// The same, for one finish.
inline fn totals_for<puck_count, rows>(
  tables: Tables,
  pairs: [Bytes; (puck_count + 1) / 2],
  finish: Int,
) -> ([Bytes; (puck_count + 1) / 2], Bytes) {
  proved require tables.height <= rows, tables.puck_count == puck_count, 0 <= finish < 4
  claim every pair in 0..(puck_count + 1) / 2 {
    tables.are_totals(pairs, pair, finish, result.0[pair])
  }

  claim tables.are_least_totals(pairs, finish, result.1)

  distances = tables.distances
  marked_cells = bytes(lane => pairs[0][lane % batch_size])
  run_up = look_up(distances.run_up.by_finish[finish], marked_cells, rows)
  var totals = copy pairs, best = bytes(_ => hopeless)
  for pair in 0..(puck_count + 1) / 2 {
    invariant is_best(totals[..pair], best)

    var parking = look_up(distances.parking.by_finish[finish], pairs[pair], rows)
    if pair == 0 {
      parking = joined(bytes(_ => distances.unaided[finish]), parking)
    }

    if 2 * pair + 1 == puck_count { parking = joined(parking, bytes(_ => hopeless)) }
    total = bytes(lane => run_up[lane].saturating_add(parking[lane]))
    prove tables.are_sums(pairs, pair, finish, total) by { is_on_the_tables(tables, pairs, pair) }
    totals[pair] = total
    best = bytes(lane => min(best[lane], total[lane]))
  }

  // The marked puck takes part in a finish whichever teammate does.
  least = bytes(lane => min(best[lane], best[partner(lane)]))
  first = joined(least, totals[0])
  proof totals_a_finish(tables, pairs, finish, totals, best, least, first)
  totals[0] = first
  (totals, least)
}

// Returns the bits of the finishes that need just this many slides.
inline fn finishes_at(totals: [Bytes; 4], slides: Bytes) -> Bytes {
  claim are_finishes_at(totals, slides, result)

  var found = bytes(_ => 0)
  for finish in 0..4 {
    invariant every lane in 0..lane_count {
      found[lane] == finish_mask(in_lane(totals, lane), slides[lane], finish)
    }

    with_finish = bytes(lane => found[lane] | finish_bits(finish))
    found = bytes(lane => if totals[finish][lane] == slides[lane] {
      with_finish[lane]
    } else {
      found[lane]
    })
  }

  found
}

inline fn want(has_upper: Bool, is_wanted: fn(Way, Lane) -> Bool) -> Bytes {
  claim every way in 0..4 {
    every lane in 0..lane_count {
      wants(result, way, lane) == ((has_upper or lane < batch_size) and is_wanted(way, lane))
    }
  }

  var bits = bytes(_ => 0)
  for way in 0..4 {
    invariant every lane in 0..lane_count {
      every index in 0..8 {
        has_bit(bits[lane], index)
          == (index / 4 == lane / batch_size
            and index % 4 < way
            and (has_upper or lane < batch_size)
            and is_wanted(index % 4, lane))
      }
    }

    bit = joined(
      bytes(_ => u8(0x01) << way),
      bytes(_ => if has_upper { u8(0x10) << way } else { 0 }),
    )
    bits = bytes(lane => if is_wanted(way, lane) { bits[lane] | bit[lane] } else { bits[lane] })
  }

  bytes(lane => bits[lane] | bits[partner(lane)])
}

// For each byte of `wanted`, the numbers of its slides, if it's the first pair of the first
// position.
type Numbering { by_byte: [[u16; 8]; 256] }
  claim every wanted: u8 {
    are_numbers_of(wanted, 8, @by_byte[wanted][..wanted.count_ones()])
  }

const slide_numbers = Numbering.new()

fn Numbering.new() -> Numbering {
  var by_byte = [[u16(0); 8]; 256]
  for wanted in 0..256 { by_byte[wanted] = numbers_of(u8(wanted)) }
  Numbering { by_byte }
}

fn numbers_of(wanted: u8) -> [u16; 8] {
  claim are_numbers_of(wanted, 8, result[..wanted.count_ones()])

  var numbers = [u16(0); 8], count = 0
  for bit in 0..8 {
    invariant count == (wanted & u8((1 << bit) - 1)).count_ones()
      and are_numbers_of(wanted, bit, numbers[..count])

    if (wanted >> bit) & 1 == 0 { continue }
    numbers[count] = u16(bit % 4 * lane_count + bit / 4 * batch_size)
    count += 1
  }

  numbers
}

// Lists the wanted slides.
inline fn Steps.list<W, pair_count>(edit self, size: Int) {
  proved require 1 <= size <= batch_size
  claim @landings == old @landings and @wanted == old @wanted
  claim every number: u16 {
    @numbers[..@count].has(number) == is_wanted(@wanted, pair_count, size, number)
  }

  var any = bytes(_ => 0), count = 0
  for pair in 0..pair_count {
    invariant every done in 0..pair {
      every lane in 0..lane_count { @wanted[done][lane] == 0 or any[lane] != 0 }
    }

    any = bytes(lane => any[lane] | @wanted[pair][lane])
  }

  var places = first_places(size) & bitmask_x64(lane => any[lane] != 0)

  while places != 0 {
    invariant 0 <= count <= capacity
      and every place in size..lane_count { not has_bit(places, place) }

    place = first_set_bit(places)
    places = clear_first_set_bit(places)
    for pair in 0..pair_count {
      invariant every number: u16 {
        @numbers[..count].has(number)
          == (is_wanted(@wanted, pair_count, size, number)
            and not has_bit(places, place_of(number))
            and (place_of(number) != place or pair_of(number) < pair))
      }

      add_numbers(edit @numbers, edit count, @wanted[pair][place], pair, place)
    }
  }

  @count = count
}

inline fn first_places(size: Int) -> u64 {
  proved require 1 <= size <= batch_size
  claim every place in 0..lane_count { has_bit(result, place) == (place < size) } by bits

  (u64(1) << size) - 1
}

// How many slides a pair has can't be predicted, so eight are always written.
inline fn add_numbers(
  edit numbers: [u16; capacity],
  edit count: Int,
  wanted: u8,
  pair: Int,
  place: Int,
) {
  proved require 0 <= pair < most_pairs, 0 <= place < batch_size
  claim 0 <= old count <= count <= capacity
  claim every number: u16 {
    numbers[..count].has(number)
      == ((old numbers)[..old count].has(number)
        or (pair_of(number) == pair
          and place_of(number) == place
          and has_bit(wanted, bit_of(number))))
  }

  in_pair = slide_numbers.by_byte[wanted]
  edit added = numbers[count..count + 8]
  for index in 0..8 { added[index] = in_pair[index] | u16(pair << 8) | u16(place) }
  proof numbers_a_pair(slide_numbers, wanted, pair, place, numbers[count..count + 8])
  count += wanted.count_ones()
}

// Makes the listed slides. Here each lane has a slide, and each vector has one slot.
inline fn Steps.play<W: Word, puck_count>(
  edit self,
  pairs: [Bytes; (puck_count + 1) / 2],
  rise: u8,
) {
  claim @landings == old @landings
    and @wanted == old @wanted
    and @numbers == old @numbers
    and @count == old @count
  claim every step in 0..@count {
    is_played(
      pairs,
      puck_count,
      @landings,
      rise,
      @numbers[step],
      @results[step].position(),
      @slides[step],
    )
  }

  for first in 0..@count by lane_count {
    end = first + lane_count
    play_vector<W, puck_count>(
      pairs,
      @landings,
      rise,
      @numbers[first..end],
      edit @results[first..end],
      edit @slides[first..end],
    )
  }
}

inline fn play_vector<W: Word, puck_count>(
  pairs: [Bytes; (puck_count + 1) / 2],
  landings: [ByCell; most_pairs],
  rise: u8,
  numbers: [u16],
  edit results: [W],
  edit last_slides: [LastSlide],
) {
  require numbers.size == lane_count, results.size == lane_count, last_slides.size == lane_count
  claim every lane in 0..lane_count {
    is_played(
      pairs,
      puck_count,
      landings,
      rise,
      numbers[lane],
      results[lane].position(),
      last_slides[lane],
    )
  }

  (moved, left, reached) = move_pucks<puck_count>(pairs, landings, numbers)
  if rise == 1 {
    for lane in 0..lane_count {
      last_slides[lane] = repeats.last_slide(left[lane], reached[lane])
    }
  } else {
    for lane in 0..lane_count { last_slides[lane] = repeats.unknown }
  }

  after = sort_teammates(moved)
  for lane in 0..lane_count {
    invariant every done in 0..lane {
      cells_in(results[done].position(), puck_count) == cells_down(after, done)
    }

    results[lane] = W.of(pack_lane(after, lane))
  }
}

// Returns the pucks after each lane's slide, and the cells that it went from and to.
inline fn move_pucks<puck_count>(
  pairs: [Bytes; (puck_count + 1) / 2],
  landings: [ByCell; most_pairs],
  numbers: [u16],
) -> ([Bytes; puck_count], Bytes, Bytes) {
  require numbers.size == lane_count
  claim every lane in 0..lane_count {
    is_moved(
      pairs,
      puck_count,
      landings,
      numbers[lane],
      cells_down(result.0, lane),
      result.1[lane],
      result.2[lane],
    )
  }

  in_pair = bytes(lane => u8.wrap(numbers[lane]))
  pair = bytes(lane => u8(numbers[lane] >> 8))
  movers = bytes(lane => (pair[lane] << 1) | min(in_pair[lane] & batch_size, 1))
  prove every lane in 0..lane_count {
    if pair_of(numbers[lane]) < most_pairs { movers[lane] == mover_of(numbers[lane]) }
  }

  var after = [[u8(0); lane_count]; puck_count], left = bytes(_ => 0), reached = bytes(_ => 0)
  for slot in 0..puck_count {
    invariant every lane in 0..lane_count {
      (number, cells) = (numbers[lane], cells_at(pairs, puck_count, place_of(numbers[lane])))
      if mover_of(number) < puck_count {
        (every done in 0..slot {
          after[done][lane]
            == if done == mover_of(number) { landing_of(landings, number) } else { cells[done] }
        })
          and if mover_of(number) < slot {
            left[lane] == cells[mover_of(number)] and reached[lane] == landing_of(landings, number)
          }
      }
    }

    sources = bytes(lane => (in_pair[lane] % batch_size) | u8(slot % 2 * batch_size))
    from = bytes(lane => pairs[slot / 2][sources[lane] % lane_count])

    to = look_up(landings[slot / 2], in_pair, max_side)
    after[slot] = bytes(lane => if movers[lane] == u8(slot) { to[lane] } else { from[lane] })
    left = bytes(lane => if movers[lane] == u8(slot) { from[lane] } else { left[lane] })
    reached = bytes(lane => if movers[lane] == u8(slot) { to[lane] } else { reached[lane] })
  }

  (after, left, reached)
}

// Only one teammate can be out of order, so a pass in each direction sorts them.
inline fn sort_teammates<puck_count>(take cells: [Bytes; puck_count]) -> [Bytes; puck_count] {
  claim are_reordered(old cells, result)

  for slot in 1..puck_count - 1 { order(edit cells, slot) }

  for slot in reverse 1..puck_count - 2 { order(edit cells, slot) }

  cells
}

inline fn order<puck_count>(edit cells: [Bytes; puck_count], slot: Int) {
  proved require 1 <= slot < puck_count - 1
  claim are_reordered(old cells, cells)

  (low, high) = (cells[slot], cells[slot + 1])
  cells[slot] = bytes(lane => min(low[lane], high[lane]))
  cells[slot + 1] = bytes(lane => max(low[lane], high[lane]))
}

inline fn pack_lane<puck_count>(cells: [Bytes; puck_count], lane: Lane) -> Position {
  claim cells_in(result, puck_count) == cells_down(cells, lane)

  var position: Position = 0
  for slot in 0..puck_count {
    invariant every other in 0..max_pucks {
      cell_at(position, other) == if other < slot { cells[other][lane] } else { 0 }
    }

    proof fills_a_slot(position, slot, cells[slot][lane])
    position |= u64(cells[slot][lane]) << (8 * slot)
  }

  position
}
