// Expands a batch of positions: finds the slides that have a given rise, and where they lead.
import masks { bitmask_x32 }
import cpu/simd512
import ./distances { Distances, Role, closer_bits, finish_bits, hopeless }
import ./lanes { Bytes, Lane, bytes, lane_count, look_up }
import ./position { Cell, Position, Word, cell_of }
import ./rays { Rays, Spots }
import ./rink { Rink, marked, max_pucks }

// Lists are written a whole vector at a time, so they have a vector to spare.
const capacity = lane_count * max_pucks * 4 + lane_count

pub type Tables {
  goal: Cell,
  height: Int,
  pub readonly puck_count: Int,
  rays: Rays,
  pub readonly distances: Distances,
}

pub fn Tables.new(rink: Rink) -> Tables {
  rays = Rays.new(rink)
  Tables {
    goal: cell_of(rink.goal),
    height: rink.height,
    puck_count: rink.pucks.size,
    distances: Distances.new(rink, rays),
    rays,
  }
}

// The slides of the last batch, by position, then by slot, and then by direction.
//
// A slide is known by its place in `landings`, so its number has the lane in the low five bits,
// the direction in the next two, and the slot above them. `wanted` has a bit for each slide that
// has the rise, with two slots to a byte.
pub type Steps<W> {
  landings: [[u8; 4 * lane_count]; max_pucks],
  wanted: [Bytes; max_pucks / 2],
  slides: [u16; capacity],
  results: [W; capacity],
  count: Size,
}

pub fn Steps.new<W: Word>() -> Steps<W> {
  Steps {
    landings: [[0; 4 * lane_count]; max_pucks],
    wanted: [[0; lane_count]; max_pucks / 2],
    slides: [0; capacity],
    results: [W.of(0); capacity],
    count: 0,
  }
}

pub inline fn Steps.positions(self) -> [W] { @results[..@count] }

// Returns the lane of the position that this step was made from.
pub inline fn Steps.source_of(self, step: Int) -> Lane { Int(@slides[step] & 31) }

// If a slide scores, this stops short, and returns the lane of the first position that has one.
pub simd fn Steps.expand<W: Word, puck_count>(
  edit self,
  tables: Tables,
  batch: [W],
  rise: u8,
) -> Lane? {
  require 1 <= batch.size <= lane_count

  simd512.enable()

  var padded = [W.of(0); lane_count], cells = [[u8(0); lane_count]; puck_count]
  padded[..batch.size].copy_from(batch)
  for slot in 0..puck_count {
    cells[slot] = bytes(lane => u8.wrap(padded[lane].position() >> (8 * slot)))
  }

  in_batch = u32.max_value() >> (lane_count - batch.size)

  scoring = in_batch & @choose(tables, cells, rise)
  if scoring != 0 { return scoring.trailing_zeros() }
  @list<puck_count>(in_batch)
  @play(cells)
  none
}

// Fills in `landings` and `wanted`, and returns a mask of the lanes where a slide scores.
inline fn Steps.choose<W, puck_count>(
  edit self,
  tables: Tables,
  cells: [Bytes; puck_count],
  rise: u8,
) -> u32 {
  (totals, bound) = totals_of(tables, cells)

  // A slide can lower the bound only by way of a finish that it's counting on that puck for.
  var counted_on = [[u8(0); lane_count]; puck_count], teammates_counted_on = bytes(_ => 0)
  var pucks = [Spots.of(cells[marked]); puck_count]
  for slot in 0..puck_count {
    pucks[slot] = Spots.of(cells[slot])
    counted_on[slot] = finishes_at(totals[slot], bound)
    if slot != marked {
      teammates_counted_on =
        bytes(lane => teammates_counted_on[lane] +% min(counted_on[slot][lane], 1))
    }
  }

  var scoring: u32 = 0
  for slot in 0..puck_count {
    from = cells[slot]
    landings = tables.rays.landings(pucks, slot)
    role = role_of(tables, slot)
    code = look_up(role.codes, from, tables.height)
    closer = bytes(lane => closer_bits(code[lane]))
    lowering = bytes(lane => counted_on[slot][lane] & closer[lane])

    var flips = copy landings
    var wanted = if slot % 2 == 0 { bytes(_ => 0) } else { @wanted[slot / 2] }
    for direction in 0..4 {
      to = landings[direction]
      for lane in 0..lane_count { @landings[slot][direction * lane_count + lane] = to[lane] }
      if slot == marked { scoring |= bitmask_x32(lane => to[lane] == tables.goal) }
      after = look_up(role.codes, to, tables.height)
      flips[direction] = bytes(lane => code[lane] ^ after[lane])
    }

    if rise == 0 {
      for direction in 0..4 {
        wanted =
          with_bit(wanted, slot, direction, lane => flips[direction][lane] & lowering[lane] != 0)
      }
    } else {
      // It raises the bound if it goes away from every finish that's counted on, brings no other
      // down to the bound, and leaves no teammate to stand in for it.
      raising = bytes(lane => counted_on[slot][lane] & ~closer[lane])
      nearly = finishes_at(totals[slot], bytes(lane => bound[lane].saturating_add(1)))
      watched = bytes(lane => raising[lane] | (nearly[lane] & closer[lane]))
      needed = bytes(lane => {
        is_alone = (slot == marked) | ((teammates_counted_on[lane] == 1) & (raising[lane] != 0))
        if is_alone { raising[lane] } else { impossible }
      })

      for direction in 0..4 {
        flipped = flips[direction]
        if rise == 2 {
          wanted =
            with_bit(wanted, slot, direction, lane => flipped[lane] & watched[lane] == needed[lane])
        } else {
          wanted = with_bit(wanted, slot, direction, lane => {
            (landings[direction][lane] != from[lane])
              & (flipped[lane] & lowering[lane] == 0)
              & (flipped[lane] & watched[lane] != needed[lane])
          })
        }
      }
    }

    @wanted[slot / 2] = wanted
  }

  scoring
}

// No slide flips both of a finish's bits.
const impossible: u8 = 0xff

inline fn role_of(tables: Tables, slot: Int) -> read Role {
  if slot == marked { tables.distances.run_up } else { tables.distances.parking }
}

// Returns the slides that each finish needs if it uses the puck in each slot, and the least of all.
inline fn totals_of<puck_count>(
  tables: Tables,
  cells: [Bytes; puck_count],
) -> ([[Bytes; 4]; puck_count], Bytes) {
  var totals = [[[u8(0); lane_count]; 4]; puck_count], bound = bytes(_ => hopeless)
  for finish in 0..4 {
    run_up = look_up(tables.distances.run_up.by_finish[finish], cells[marked], tables.height)
    var best = bytes(lane => run_up[lane].saturating_add(tables.distances.unaided[finish]))
    for slot in 1..puck_count {
      parking = look_up(tables.distances.parking.by_finish[finish], cells[slot], tables.height)
      total = bytes(lane => run_up[lane].saturating_add(parking[lane]))
      totals[slot][finish] = total
      best = bytes(lane => min(best[lane], total[lane]))
    }

    totals[marked][finish] = best
    bound = bytes(lane => min(bound[lane], best[lane]))
  }

  (totals, bound)
}

// Returns the bits of the finishes that need just this many slides.
inline fn finishes_at(totals: [Bytes; 4], slides: Bytes) -> Bytes {
  var found = bytes(_ => 0)
  for finish in 0..4 {
    found = bytes(lane => {
      if totals[finish][lane] == slides[lane] {
        found[lane] | finish_bits(finish)
      } else {
        found[lane]
      }
    })
  }

  found
}

inline fn with_bit(wanted: Bytes, slot: Int, direction: Int, is_wanted: fn(Lane) -> Bool) -> Bytes {
  require slot >= 0, 0 <= direction < 4

  bit = u8(1) << (slot % 2 * 4 + direction)
  bytes(lane => if is_wanted(lane) { wanted[lane] | bit } else { wanted[lane] })
}

// For each byte of `wanted`, the numbers of its slides, if it's the first byte of the first lane.
const slide_numbers = number_slides()

fn number_slides() -> [[u16; 8]; 256] {
  var numbers = [[u16(0); 8]; 256]
  for wanted in 0..256 {
    var count = 0
    for bit in 0..8 {
      if (wanted >> bit) & 1 == 0 { continue }
      numbers[wanted][count] = u16(bit * lane_count)
      count += 1
    }
  }

  numbers
}

// Lists the wanted slides. How many a position has can't be predicted, so eight are always written.
inline fn Steps.list<W, puck_count>(edit self, in_batch: u32) {
  var any = bytes(_ => 0), count = 0
  for pair in 0..(puck_count + 1) / 2 { any = bytes(lane => any[lane] | @wanted[pair][lane]) }
  var lanes = in_batch & bitmask_x32(lane => any[lane] != 0)
  while lanes != 0 {
    lane = lanes.trailing_zeros()
    lanes &= lanes - 1
    for pair in 0..(puck_count + 1) / 2 {
      wanted = @wanted[pair][lane]
      numbers = slide_numbers[wanted]
      first = u16(pair * 8 * lane_count + lane)
      edit slides = @slides[count..count + 8]
      for index in 0..8 { slides[index] = numbers[index] | first }
      count += wanted.count_ones()
    }
  }

  @count = count
}

// Makes the listed slides, with one in each lane.
inline fn Steps.play<W: Word, puck_count>(edit self, cells: [Bytes; puck_count]) {
  for first in 0..@count by lane_count {
    slides = @slides[first..first + lane_count]
    places = bytes(lane => u8.wrap(slides[lane]))
    movers = bytes(lane => u8.wrap(slides[lane] >> 7))
    var after = cells
    for slot in 0..puck_count {
      from = bytes(lane => cells[slot][places[lane] & 31])
      to = bytes(lane => @landings[slot][places[lane] & 127])
      after[slot] = bytes(lane => if movers[lane] == u8(slot) { to[lane] } else { from[lane] })
    }

    // Only one teammate can be out of order, so a pass in each direction sorts them.
    for slot in 1..puck_count - 1 { order(edit after, slot) }
    for slot in reverse 1..puck_count - 2 { order(edit after, slot) }

    edit results = @results[first..first + lane_count]
    for lane in 0..lane_count {
      var position: Position = 0
      for slot in 0..puck_count { position |= u64(after[slot][lane]) << (8 * slot) }
      results[lane] = W.of(position)
    }
  }
}

inline fn order<puck_count>(edit cells: [Bytes; puck_count], slot: Int) {
  (low, high) = (cells[slot], cells[slot + 1])
  cells[slot] = bytes(lane => min(low[lane], high[lane]))
  cells[slot + 1] = bytes(lane => max(low[lane], high[lane]))
}
