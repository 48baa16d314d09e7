// Expands a batch of positions: finds the slides that have a given rise, and where they lead.
import masks { bitmask_x64 }
import cpu/simd512
import ./distances { Distances, closer_bits, finish_bits, hopeless }
import ./lanes { ByCell, Bytes, Lane, batch_size, bytes, joined, lane_count, look_up, partner }
import ./position { Cell, Position, Word, cell_count, cell_of }
import ./rays { Rays, Spots }
import ./repeats { LastSlide }
import ./rink { Rink, max_pucks, max_side }

pub const most_steps = batch_size * max_pucks * 4

// Lists are written a whole vector at a time, so they have a vector to spare.
const capacity = most_steps + lane_count
const most_pairs = max_pucks / 2

pub type Tables {
  goal: Cell,
  pub readonly height: Int,
  pub readonly puck_count: Int,
  pub readonly rays: Rays,
  pub readonly distances: Distances,
}
  claim @goal == cell_of(@rays.rink.goal) and @height == @rays.rink.height
  claim @puck_count == @rays.rink.pucks.size and @distances.rink == @rays.rink

pub fn Tables.new(rink: Rink) -> Tables {
  claim result.rays.rink == rink

  rays = Rays.new(rink)
  Tables {
    goal: cell_of(rink.goal),
    height: rink.height,
    puck_count: rink.pucks.size,
    distances: Distances.new(rink, rays),
    rays,
  }
}

// The slides of the last batch, by position, then by slot, and then by direction.
//
// A slide is known by its place in `landings`, so its number has the lane in the low six bits, the
// direction in the next two, and the pair above them. `wanted` has a byte for each pair in each
// position, with a bit for each of its slides that has the rise.
pub type Steps<W> {
  landings: [ByCell; most_pairs],
  wanted: [Bytes; most_pairs],
  numbers: [u16; capacity],
  results: [W; capacity],
  slides: [LastSlide; capacity],
  count: Size,
}

pub fn Steps.new<W: Word>() -> Steps<W> {
  Steps {
    landings: [[0; cell_count]; most_pairs],
    wanted: [[0; lane_count]; most_pairs],
    numbers: [0; capacity],
    results: [W.of(0); capacity],
    slides: [0; capacity],
    count: 0,
  }
}

pub inline fn Steps.positions(self) -> [W] { @results[..@count] }

// Each is to be given back when its position is expanded.
pub inline fn Steps.last_slides(self) -> [LastSlide] { @slides[..@count] }

// Returns the place in the batch of the position that this step was made from.
pub inline fn Steps.source_of(self, step: Int) -> Int { Int(@numbers[step]) % batch_size }

// Expands the first `size` positions, and ignores the rest. If a slide scores, this stops short,
// and returns the place of the first position that has one.
pub simd fn Steps.expand<W: Word, puck_count, rows>(
  edit self,
  tables: Tables,
  batch: [W],
  last_slides: [LastSlide],
  size: Int,
  rise: u8,
) -> Int? {
  require batch.size == batch_size, last_slides.size == batch_size, 1 <= size <= batch_size
  proved require tables.height <= rows

  simd512.enable()

  var pairs = [[u8(0); lane_count]; (puck_count + 1) / 2]
  for slot in 0..puck_count {
    for place in 0..batch_size {
      pairs[slot / 2][slot % 2 * batch_size + place] =
        u8.wrap(batch[place].position() >> (8 * slot))
    }
  }

  in_batch = (u64(1) << size) - 1
  scoring = in_batch & @choose<puck_count, rows>(tables, pairs, last_slides, rise)
  if scoring != 0 { return scoring.trailing_zeros() }
  @list<(puck_count + 1) / 2>(in_batch)
  @play<puck_count>(pairs, rise)
  none
}

// Fills in `landings` and `wanted`, and returns a mask of the positions where a slide scores.
inline fn Steps.choose<W, puck_count, rows>(
  edit self,
  tables: Tables,
  pairs: [Bytes; (puck_count + 1) / 2],
  last_slides: [LastSlide],
  rise: u8,
) -> u64 {
  proved require tables.height <= rows

  (totals, bound) = totals_of<puck_count, rows>(tables.distances, pairs)

  // A slide can change the bound only by way of a finish that it's counting on that puck for.
  var counted_on = copy pairs, spots = [Spots.of(pairs[0], true); (puck_count + 1) / 2]
  var pucks_counted_on = bytes(_ => 0)
  for pair in 0..(puck_count + 1) / 2 {
    invariant every done in 0..pair { spots[done].are_of(pairs[done], 2 * done + 1 < puck_count) }

    spots[pair] = Spots.of(pairs[pair], 2 * pair + 1 < puck_count)
    counted_on[pair] = finishes_at(totals[pair], bound)
    pucks_counted_on = bytes(lane => pucks_counted_on[lane] + min(counted_on[pair][lane], 1))
  }

  var scoring: u64 = 0
  for pair in 0..(puck_count + 1) / 2 {
    from = pairs[pair]
    landings = tables.rays.landings<puck_count>(spots, pair, rows)
    code = codes_at<rows>(tables.distances, pair, from)
    var flips = copy landings
    for direction in 0..4 {
      to = landings[direction]
      for lane in 0..lane_count { @landings[pair][direction * lane_count + lane] = to[lane] }
      if pair == 0 { scoring |= bitmask_x64(lane => to[lane] == tables.goal) }
      after = codes_at<rows>(tables.distances, pair, to)
      flips[direction] = bytes(lane => code[lane] ^ after[lane])
    }

    closer = bytes(lane => closer_bits(code[lane]))
    lowering = bytes(lane => counted_on[pair][lane] & closer[lane])
    has_upper = 2 * pair + 1 < puck_count
    if rise == 0 {
      @want(pair, has_upper, (way, lane) => flips[way][lane] & lowering[lane] != 0)
      continue
    }

    // A slide raises the bound if it goes away from every finish that's counted on, and brings no
    // other down to the bound. The marked puck is always counted on, and a teammate has to be the
    // only other one, or that would stand in for it.
    raising = bytes(lane => counted_on[pair][lane] & ~closer[lane])
    nearly = finishes_at(totals[pair], bytes(lane => bound[lane].saturating_add(1)))
    watched = bytes(lane => raising[lane] | (nearly[lane] & closer[lane]))
    needed_of_teammate = bytes(lane => {
      is_only =
        (pucks_counted_on[lane] + pucks_counted_on[partner(lane)] == 2) & (raising[lane] != 0)
      if is_only { raising[lane] } else { impossible }
    })

    needed = if pair == 0 { joined(raising, needed_of_teammate) } else { needed_of_teammate }
    if rise == 2 {
      @want(pair, has_upper, (way, lane) => flips[way][lane] & watched[lane] == needed[lane])
    } else {
      marked_cells = bytes(lane => pairs[0][lane % batch_size])
      novel = repeats.novelty(last_slides, marked_cells, pair == 0, from, landings)
      @want(pair, has_upper, (way, lane) => {
        (landings[way][lane] != from[lane])
          & (novel[way][lane] != 0)
          & (flips[way][lane] & lowering[lane] == 0)
          & (flips[way][lane] & watched[lane] != needed[lane])
      })
    }
  }

  scoring
}

// No slide flips both of a finish's bits.
const impossible: u8 = 0xff

inline fn codes_at<rows>(distances: Distances, pair: Int, cells: Bytes) -> Bytes {
  of_teammates = look_up(distances.parking.codes, cells, rows)
  if pair == 0 {
    joined(look_up(distances.run_up.codes, cells, rows), of_teammates)
  } else {
    of_teammates
  }
}

// Returns the slides that each finish needs if it uses each puck, and the least of them all.
inline fn totals_of<puck_count, rows>(
  distances: Distances,
  pairs: [Bytes; (puck_count + 1) / 2],
) -> ([[Bytes; 4]; (puck_count + 1) / 2], Bytes) {
  var totals = [[[u8(0); lane_count]; 4]; (puck_count + 1) / 2], bound = bytes(_ => hopeless)
  marked_cells = bytes(lane => pairs[0][lane % batch_size])
  for finish in 0..4 {
    run_up = look_up(distances.run_up.by_finish[finish], marked_cells, rows)
    var best = bytes(_ => hopeless)
    for pair in 0..(puck_count + 1) / 2 {
      var parking = look_up(distances.parking.by_finish[finish], pairs[pair], rows)
      if pair == 0 {
        parking = joined(bytes(_ => distances.unaided[finish]), parking)
      }

      if 2 * pair + 1 == puck_count { parking = joined(parking, bytes(_ => hopeless)) }
      total = bytes(lane => run_up[lane].saturating_add(parking[lane]))
      totals[pair][finish] = total
      best = bytes(lane => min(best[lane], total[lane]))
    }

    // The marked puck takes part in a finish whichever teammate does.
    least = bytes(lane => min(best[lane], best[partner(lane)]))
    totals[0][finish] = joined(least, totals[0][finish])
    bound = bytes(lane => min(bound[lane], least[lane]))
  }

  (totals, bound)
}

// Returns the bits of the finishes that need just this many slides.
inline fn finishes_at(totals: [Bytes; 4], slides: Bytes) -> Bytes {
  var found = bytes(_ => 0)
  for finish in 0..4 {
    with_finish = bytes(lane => found[lane] | finish_bits(finish))
    found = bytes(lane => if totals[finish][lane] == slides[lane] {
      with_finish[lane]
    } else {
      found[lane]
    })
  }

  found
}

inline fn Steps.want<W>(edit self, pair: Int, has_upper: Bool, is_wanted: fn(Int, Lane) -> Bool) {
  var bits = bytes(_ => 0)
  for way in 0..4 {
    bit = joined(
      bytes(_ => u8(0x01) << way),
      bytes(_ => if has_upper { u8(0x10) << way } else { 0 }),
    )
    bits = bytes(lane => if is_wanted(way, lane) { bits[lane] | bit[lane] } else { bits[lane] })
  }

  @wanted[pair] = bytes(lane => bits[lane] | bits[partner(lane)])
}

// For each byte of `wanted`, the numbers of its slides, if it's the first pair of the first
// position.
const slide_numbers = number_slides()

fn number_slides() -> [[u16; 8]; 256] {
  var numbers = [[u16(0); 8]; 256]
  for wanted in 0..256 {
    var count = 0
    for bit in 0..8 {
      if (wanted >> bit) & 1 == 0 { continue }
      numbers[wanted][count] = u16(bit % 4 * lane_count + bit / 4 * batch_size)
      count += 1
    }
  }

  numbers
}

// Lists the wanted slides. How many a pair has can't be predicted, so eight are always written.
inline fn Steps.list<W, pair_count>(edit self, in_batch: u64) {
  var any = bytes(_ => 0), count = 0
  for pair in 0..pair_count { any = bytes(lane => any[lane] | @wanted[pair][lane]) }
  var places = in_batch & bitmask_x64(lane => any[lane] != 0)
  while places != 0 {
    place = places.trailing_zeros()
    places &= places - 1
    for pair in 0..pair_count {
      wanted = @wanted[pair][place]
      in_pair = slide_numbers[wanted]
      edit numbers = @numbers[count..count + 8]
      for index in 0..8 {
        numbers[index] = in_pair[index] | u16(pair << 8) | u16(place)
      }

      count += wanted.count_ones()
    }
  }

  @count = count
}

// Makes the listed slides. Here each lane has a slide, and each vector has one slot.
inline fn Steps.play<W: Word, puck_count>(
  edit self,
  pairs: [Bytes; (puck_count + 1) / 2],
  rise: u8,
) {
  for first in 0..@count by lane_count {
    numbers = @numbers[first..first + lane_count]
    in_pair = bytes(lane => u8.wrap(numbers[lane]))
    pair_of = bytes(lane => u8(numbers[lane] >> 8))
    movers = bytes(lane => (pair_of[lane] << 1) | min(in_pair[lane] & batch_size, 1))
    var after = [[u8(0); lane_count]; puck_count], left = bytes(_ => 0), reached = bytes(_ => 0)
    for slot in 0..puck_count {
      sources = bytes(lane => (in_pair[lane] % batch_size) | u8(slot % 2 * batch_size))
      from = bytes(lane => pairs[slot / 2][sources[lane] % lane_count])
      to = look_up(@landings[slot / 2], in_pair, max_side)
      after[slot] = bytes(lane => if movers[lane] == u8(slot) { to[lane] } else { from[lane] })
      left = bytes(lane => if movers[lane] == u8(slot) { from[lane] } else { left[lane] })
      reached = bytes(lane => if movers[lane] == u8(slot) { to[lane] } else { reached[lane] })
    }

    edit last_slides = @slides[first..first + lane_count]
    if rise == 1 {
      for lane in 0..lane_count {
        last_slides[lane] = repeats.last_slide(left[lane], reached[lane])
      }
    } else {
      for lane in 0..lane_count { last_slides[lane] = repeats.unknown }
    }

    // Only one teammate can be out of order, so a pass in each direction sorts them.
    for slot in 1..puck_count - 1 { order(edit after, slot) }
    for slot in reverse 1..puck_count - 2 { order(edit after, slot) }

    edit results = @results[first..first + lane_count]
    for lane in 0..lane_count {
      var position: Position = 0
      for slot in 0..puck_count { position |= u64(after[slot][lane]) << (8 * slot) }
      results[lane] = W.of(position)
    }
  }
}

inline fn order<puck_count>(edit cells: [Bytes; puck_count], slot: Int) {
  (low, high) = (cells[slot], cells[slot + 1])
  cells[slot] = bytes(lane => min(low[lane], high[lane]))
  cells[slot + 1] = bytes(lane => max(low[lane], high[lane]))
}
