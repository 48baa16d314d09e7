// Why a batch's steps are just the positions that its wanted slides lead to.
part of steps

pub spec fn Tables.board_at<W: Word>(self, word: W) -> Board {
  board_of(cells_in(word.position(), @puck_count))
}

// Whether a word is a position on this rink, and isn't hopeless.
pub spec fn Tables.is_live<W: Word>(self, word: W) -> Bool {
  are_placed(@rink(), cells_in(word.position(), @puck_count))
    and @bound_of(@board_at(word)) < hopeless
}

// Whether `next` comes of a slide that the search makes, and `slide` is its record.
pub spec fn Tables.is_step(
  self,
  board: Board,
  last: LastSlide,
  rise: Int,
  next: Board,
  slide: LastSlide,
) -> Bool {
  opaque

  any from: Cell {
    any way in 0..4 {
      to = board.landing(@rink(), from, Direction.all[way])
      board.has(from)
        and @takes(board, last, rise, from, way)
        and next == board.moved(from, to)
        and slide == if rise == 1 { repeats.last_slide(from, to) } else { repeats.unknown }
    }
  }
}

// Whether these words have all that a position's slides of this rise lead to.
pub spec fn Tables.follow<W: Word>(
  self,
  board: Board,
  last: LastSlide,
  rise: Int,
  words: [W],
) -> Bool {
  opaque

  every from: Cell {
    every way in 0..4 {
      if board.has(from) and @takes(board, last, rise, from, way) {
        any word in words {
          @board_at(word) == board.slid(@rink(), from, Direction.all[way])
        }
      }
    }
  }
}

// Whether no slide of the batch scores, and the steps are all those that it has at this rise, and
// no others.
pub spec fn Tables.are_steps<W: Word>(
  self,
  batch: [W],
  last_slides: [LastSlide],
  rise: Int,
  steps: [W],
  slides: [LastSlide],
) -> Bool {
  opaque

  require batch.size == last_slides.size, steps.size == slides.size

  if every word in batch { @is_live(word) } {
    (every place, word in batch {
      not @can_score(@board_at(word)) and @follow(@board_at(word), last_slides[place], rise, steps)
    })
      and every index, step in steps {
        @is_live(step) and any place, word in batch {
          @is_step(@board_at(word), last_slides[place], rise, @board_at(step), slides[index])
        }
      }
  }
}

spec fn is_unpacked<W: Word>(batch: [W], pairs: [Bytes], slot: Int, places: Int) -> Bool {
  require 0 <= slot < min(2 * pairs.size, max_pucks), places <= min(batch.size, batch_size)

  every place in 0..places {
    pairs[slot / 2][slot % 2 * batch_size + place] == cell_at(batch[place].position(), slot)
  }
}

// The parts of a slide's number.
spec fn pair_of(number: u16) -> Int { number / 256 }
spec fn way_of(number: u16) -> Way { number / lane_count % 4 }
spec fn lane_of(number: u16) -> Lane { number % lane_count }
spec fn place_of(number: u16) -> Int { number % batch_size }
spec fn mover_of(number: u16) -> Int { slot_of(pair_of(number), lane_of(number)) }

// Its bit in a byte of `wanted`.
spec fn bit_of(number: u16) -> Int { lane_of(number) / batch_size * 4 + way_of(number) }

spec fn landing_of(landings: [ByCell; most_pairs], number: u16) -> Cell {
  require pair_of(number) < most_pairs

  landings[pair_of(number)][number % 256]
}

spec fn is_wanted(wanted: [Bytes; most_pairs], pair_count: Int, size: Int, number: u16) -> Bool {
  pair_of(number) < min(pair_count, most_pairs)
    and place_of(number) < size
    and has_bit(wanted[pair_of(number)][place_of(number)], bit_of(number))
}

// Whether these are the numbers of the slides that a byte has, in its bits below `end`.
spec fn are_numbers_of(wanted: u8, end: Int, numbers: [u16]) -> Bool {
  every number: u16 {
    numbers.has(number)
      == (number < 256
        and place_of(number) == 0
        and bit_of(number) < end
        and has_bit(wanted, bit_of(number)))
  }
}

proof fn joins_a_number(in_pair: u16, pair: Int, place: Int) {
  require in_pair < 256, in_pair % batch_size == 0, 0 <= pair < most_pairs, 0 <= place < batch_size
  claim in_pair | u16(pair << 8) | u16(place) == in_pair + 256 * pair + place by bits
}

proof fn reads_the_table(numbering: Numbering, wanted: u8, number: u16) {
  claim numbering.by_byte[wanted][..wanted.count_ones()].has(number)
    == (number < 256 and place_of(number) == 0 and has_bit(wanted, bit_of(number)))
}

proof fn numbers_a_pair(numbering: Numbering, wanted: u8, pair: Int, place: Int, added: [u16]) {
  require 0 <= pair < most_pairs, 0 <= place < batch_size, added.size == 8
  require every index in 0..8 {
    added[index] == numbering.by_byte[wanted][index] | u16(pair << 8) | u16(place)
  }

  claim every number: u16 {
    added[..wanted.count_ones()].has(number)
      == (pair_of(number) == pair and place_of(number) == place and has_bit(wanted, bit_of(number)))
  } by {
    prove every index in 0..wanted.count_ones() {
      in_pair = numbering.by_byte[wanted][index]
      in_pair < 256
        and place_of(in_pair) == 0
        and has_bit(wanted, bit_of(in_pair))
        and added[index] == in_pair + 256 * pair + place
    } by {
      reads_the_table(numbering, wanted, numbering.by_byte[wanted][index])
      joins_a_number(numbering.by_byte[wanted][index], pair, place)
    }

    in_pair = u16(number % 256 - place_of(number))
    prove bit_of(in_pair) == bit_of(number)
    reads_the_table(numbering, wanted, in_pair)
  }
}

// One lane's cells, when each vector has one slot.
spec fn cells_down(slots: [Bytes], lane: Lane) -> [Cell] {
  opaque

  claim result.size == slots.size
    and every slot in 0..slots.size { result[slot] == slots[slot][lane] }

  slots.map(cells => cells[lane])
}

spec fn is_moved(
  pairs: [Bytes],
  puck_count: Int,
  landings: [ByCell; most_pairs],
  number: u16,
  after: [Cell],
  from: Cell,
  to: Cell,
) -> Bool {
  require 0 <= puck_count <= min(2 * pairs.size, max_pucks)

  (cells, mover) = (cells_at(pairs, puck_count, place_of(number)), mover_of(number))
  if mover < puck_count {
    from == cells[mover]
      and to == landing_of(landings, number)
      and after == cells.with_item_at(mover, to)
  }
}

spec fn are_reordered(before: [Bytes], after: [Bytes]) -> Bool {
  every lane in 0..lane_count { are_alike(cells_down(before, lane), cells_down(after, lane)) }
}

spec fn is_played(
  pairs: [Bytes],
  puck_count: Int,
  landings: [ByCell; most_pairs],
  rise: u8,
  number: u16,
  position: Position,
  slide: LastSlide,
) -> Bool {
  opaque

  require 0 <= puck_count <= min(2 * pairs.size, max_pucks)

  (cells, mover) = (cells_at(pairs, puck_count, place_of(number)), mover_of(number))
  if mover < puck_count {
    to = landing_of(landings, number)
    are_alike(cells.with_item_at(mover, to), cells_in(position, puck_count))
      and slide == if rise == 1 { repeats.last_slide(cells[mover], to) } else { repeats.unknown }
  }
}

// Whether each stage of `expand` has done its part.
spec fn Steps.have_expanded<W: Word>(
  self,
  tables: Tables,
  batch: [W],
  pairs: [Bytes],
  last_slides: [LastSlide],
  size: Int,
  rise: u8,
) -> Bool {
  tables.fit(pairs)
    and batch.size == batch_size
    and last_slides.size == batch_size
    and size <= batch_size
    and (every place in 0..batch_size {
      cells_at(pairs, tables.puck_count, place)
        == cells_in(batch[place].position(), tables.puck_count)
    })
    and (every pair in 0..pairs.size {
      tables.has_chosen(pairs, last_slides, rise, pair, @landings[pair], @wanted[pair])
    })
    and (every number: u16 {
      @numbers[..@count].has(number) == is_wanted(@wanted, pairs.size, size, number)
    })
    and every step in 0..@count {
      is_played(
        pairs,
        tables.puck_count,
        @landings,
        rise,
        @numbers[step],
        @results[step].position(),
        @slides[step],
      )
    }
}

proof fn reads_a_number<W: Word>(
  steps: Steps<W>,
  tables: Tables,
  pairs: [Bytes],
  last_slides: [LastSlide],
  rise: u8,
  number: u16,
) {
  require tables.fit(pairs), last_slides.size == batch_size, pair_of(number) < pairs.size

  spec (pair, place) = (pair_of(number), place_of(number))

  require tables.has_chosen(
    pairs,
    last_slides,
    rise,
    pair,
    steps.landings[pair],
    steps.wanted[pair],
  )

  claim tables.has_chosen_in_lane(
    pairs,
    last_slides[place],
    rise,
    pair,
    way_of(number),
    lane_of(number),
    landing_of(steps.landings, number),
    has_bit(steps.wanted[pair][place], bit_of(number)),
  )
}

proof fn makes_a_step<W: Word>(
  steps: Steps<W>,
  tables: Tables,
  batch: [W],
  pairs: [Bytes],
  last_slides: [LastSlide],
  size: Int,
  rise: u8,
  step: Int,
) {
  require steps.have_expanded(tables, batch, pairs, last_slides, size, rise),
    0 <= step < steps.count
  require every place in 0..size { tables.is_live(batch[place]) }

  spec number = steps.numbers[step]
  spec (place, mover, direction) =
    (place_of(number), mover_of(number), Direction.all[way_of(number)])
  spec cells = cells_in(batch[place].position(), tables.puck_count)
  spec next = tables.board_at(steps.results[step])
  claim place < size and mover < tables.puck_count and tables.is_live(steps.results[step])
  claim next == board_of(cells).slid(tables.rink(), cells[mover], direction)
  claim tables.is_step(board_of(cells), last_slides[place], rise, next, steps.slides[step])

  prove is_wanted(steps.wanted, pairs.size, size, number)
  reads_a_number(steps, tables, pairs, last_slides, rise, number)
  prove tables.cells(pairs, lane_of(number)) == cells and tables.is_real(pairs, lane_of(number))
  prove mover < tables.puck_count
    and tables.takes(board_of(cells), last_slides[place], rise, cells[mover], way_of(number))
  unfold is_played(
    pairs,
    tables.puck_count,
    steps.landings,
    rise,
    number,
    steps.results[step].position(),
    steps.slides[step],
  )
  moves_one_slot(tables.rink(), cells, mover, direction)
  placed_is_legal(tables.rink(), cells)
  bounds_a_slide(tables.distances, board_of(cells), cells[mover], direction)
  prove next == board_of(cells).slid(tables.rink(), cells[mover], direction)
  prove are_placed(tables.rink(), cells_in(steps.results[step].position(), tables.puck_count))
}

proof fn misses_no_slide<W: Word>(
  steps: Steps<W>,
  tables: Tables,
  batch: [W],
  pairs: [Bytes],
  last_slides: [LastSlide],
  size: Int,
  rise: u8,
  place: Int,
  slot: Int,
  way: Way,
) {
  require steps.have_expanded(tables, batch, pairs, last_slides, size, rise),
    0 <= place < size,
    0 <= slot < tables.puck_count
  require every other in 0..size { tables.is_live(batch[other]) }

  spec cells = cells_in(batch[place].position(), tables.puck_count)

  require tables.takes(board_of(cells), last_slides[place], rise, cells[slot], way)

  claim any word in steps.positions() {
    tables.board_at(word) == board_of(cells).slid(tables.rink(), cells[slot], Direction.all[way])
  }

  number = u16(slot / 2 * 256 + way * lane_count + slot % 2 * batch_size + place)
  prove pair_of(number) == slot / 2
    and way_of(number) == way
    and place_of(number) == place
    and mover_of(number) == slot
  reads_a_number(steps, tables, pairs, last_slides, rise, number)
  if steps.numbers[..steps.count].find(number) is some(step) {
    makes_a_step(steps, tables, batch, pairs, last_slides, size, rise, step)
  }
}

proof fn expands_a_batch<W: Word>(
  steps: Steps<W>,
  tables: Tables,
  batch: [W],
  pairs: [Bytes],
  last_slides: [LastSlide],
  size: Int,
  rise: u8,
) {
  require steps.have_expanded(tables, batch, pairs, last_slides, size, rise), 0 <= size
  require every place in 0..size {
    if tables.is_live(batch[place]) { not tables.can_score(tables.board_at(batch[place])) }
  }

  claim tables.are_steps(
    batch[..size],
    last_slides[..size],
    rise,
    steps.positions(),
    steps.last_slides(),
  )

  if every word in batch[..size] { tables.is_live(word) } {
    prove every place in 0..size { tables.is_live(batch[place]) }
    prove every place in 0..size {
      tables.follow(tables.board_at(batch[place]), last_slides[place], rise, steps.positions())
    } by {
      cells = cells_in(batch[place].position(), tables.puck_count)
      prove every slot in 0..cells.size {
        every way in 0..4 {
          if tables.takes(board_of(cells), last_slides[place], rise, cells[slot], way) {
            any word in steps.positions() {
              tables.board_at(word)
                == board_of(cells).slid(tables.rink(), cells[slot], Direction.all[way])
            }
          }
        }
      } by {
        misses_no_slide(steps, tables, batch, pairs, last_slides, size, rise, place, slot, way)
      }

      unfold tables.follow(
        tables.board_at(batch[place]),
        last_slides[place],
        rise,
        steps.positions(),
      )
    }

    prove every index, step in steps.positions() {
      tables.is_live(step) and any place, word in batch[..size] {
        tables.is_step(
          tables.board_at(word),
          last_slides[place],
          rise,
          tables.board_at(step),
          steps.last_slides()[index],
        )
      }
    } by {
      makes_a_step(steps, tables, batch, pairs, last_slides, size, rise, index)
    }
  }
}

proof fn reads_scorers<W: Word>(tables: Tables, batch: [W], pairs: [Bytes], scorers: u64) {
  require tables.fit(pairs), batch.size == batch_size, tables.marks_scorers(pairs, scorers)
  require every place in 0..batch_size {
    cells_at(pairs, tables.puck_count, place)
      == cells_in(batch[place].position(), tables.puck_count)
  }

  claim every place in 0..batch_size {
    if tables.is_live(batch[place]) {
      has_bit(scorers, place) == tables.can_score(tables.board_at(batch[place]))
    }
  }
}
