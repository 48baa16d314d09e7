// Spots slides that can only lead to a position that has been visited, which saves looking a third
// of them up. It's for slides of rise 1, from a position that was first reached by one.
//
// Say that the last slide was made from position Q. A slide is a repeat in either of these cases:
// - It takes the same puck back along the same line. One slide from Q would have done as much.
// - Its puck comes before the last one's in Q, and neither slide touches the other's line. Then
//   they can be played in either order, and the search has already played them in the other.
part proofs/repeats

import ./board { Board, is_ahead, lands_on_free, only_landing }
import ./lanes { Bytes, batch_size, bytes, lane_count }
import ./position { Cell, cell_count, column_of, row_of }
import ./rink { Direction, Rink }

// The cells that a slide went from and to, in the low and high bytes.
pub type LastSlide = u16

// For a position that was reached in any other way.
pub const unknown: LastSlide = 0

pub inline fn last_slide(from: Cell, to: Cell) -> LastSlide {
  claim start_of(result) == from and end_of(result) == to

  u16(from) | (u16(to) << 8)
}

pub spec fn start_of(slide: LastSlide) -> Cell { u8.wrap(slide) }

pub spec fn end_of(slide: LastSlide) -> Cell { u8(slide >> 8) }

const row_part: u8 = 0xf0
const column_part: u8 = 0x0f

// Returns a row for each direction, which is 0 where that slide by this pair's puck is a repeat.
pub inline fn novelty(
  last_slides: [LastSlide],
  marked_cells: Bytes,
  has_marked: Bool,
  cells: Bytes,
  landings: [Bytes; 4],
) -> [Bytes; 4] {
  require last_slides.size == batch_size
  claim every way in 0..4 {
    every lane in 0..lane_count {
      (result[way][lane] == 0) == is_repeat(
        last_slides[lane % batch_size],
        marked_cells[lane],
        has_marked and lane < batch_size,
        cells[lane],
        way,
        landings[way][lane],
      )
    }
  }

  from = bytes(lane => u8.wrap(last_slides[lane % batch_size]))
  to = bytes(lane => u8(last_slides[lane % batch_size] >> 8))
  line_part = bytes(lane => if from[lane] ^ to[lane] < 16 { row_part } else { column_part })
  order = bytes(lane => if has_marked and lane < batch_size { 0 } else { cells[lane] })
  comes_before = bytes(lane => {
    is_before = (order[lane] < from[lane]) & (to[lane] != marked_cells[lane])
    if is_before { (cells[lane] ^ from[lane]) & line_part[lane] } else { 0 }
  })

  var novel = copy landings
  for way in 0..4 {
    own_line = if way < 2 { column_part } else { row_part }
    novel[way] = bytes(lane => {
      is_on_line = (landings[way][lane] ^ from[lane]) & line_part[lane] == 0
      goes_back = (cells[lane] == to[lane]) & (from[lane] != to[lane])
      commutes = (comes_before[lane] != 0)
        & ((cells[lane] ^ from[lane]) & own_line != 0)
        & ((cells[lane] ^ to[lane]) & own_line != 0)
      if (is_on_line & goes_back) | ((not is_on_line) & commutes) { 0 } else { 1 }
    })

    prove every lane in 0..lane_count {
      (novel[way][lane] == 0) == is_repeat(
        last_slides[lane % batch_size],
        marked_cells[lane],
        has_marked and lane < batch_size,
        cells[lane],
        way,
        landings[way][lane],
      )
    } by {
      compares_lines(from[lane], to[lane])
      compares_lines(cells[lane], from[lane])
      compares_lines(cells[lane], to[lane])
      compares_lines(landings[way][lane], from[lane])
    }
  }

  novel
}
