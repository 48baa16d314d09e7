// The positions that a search has reached, in order, each with the slide that first reached it.
part proofs/visited

import cpu/simd512
import ./lanes { batch_size }
import ./position { Word }
import ./repeats { LastSlide }

const initial_buckets = 256
const cached_buckets = 4096  // A table this small needs no prefetching.
const large_buckets = 1 << 15

// `buckets` is a hash set of the positions. Each bucket is a cache line that's compared at once,
// and a full one spills into the next. Only the first `counts[b]` words of bucket b mean anything,
// and only the buckets that have a count, so emptying the set takes no time.
pub type Visited<W: Word, bucket_size> {
  words: List<W>,
  last_slides: List<LastSlide>,
  pub readonly size: Size,
  buckets: List<[W; bucket_size]>,
  counts: List<u8>,
  mark: Mark?,
}
  claim @size <= @words.size and @words.size == @last_slides.size
  // The set never has a position that wasn't reached, so none is taken for an old one.
  claim holds_only(@buckets, @counts, @words[..@size])
  claim if @mark is some(mark) {
    mark.size <= @size
      and are_fewer(mark.counts, @counts)
      and holds_only(@buckets, mark.counts, @words[..mark.size])
  }

type Mark { size: Size, counts: List<u8> }

pub fn Visited.new<W: Word, bucket_size>() -> Visited<W, bucket_size> {
  Visited {
    words: [],
    last_slides: [],
    size: 0,
    buckets: List.filled(initial_buckets, [W.of(0); bucket_size]),
    counts: List.filled(initial_buckets, u8(0)),
    mark: none,
  }
}

pub inline fn Visited.positions<W: Word, bucket_size>(self) -> [W] { @words[..@size] }

pub spec fn Visited.slides<W: Word, bucket_size>(self) -> [LastSlide] { @last_slides[..@size] }

pub spec fn Visited.marked_size<W: Word, bucket_size>(self) -> Int? { @mark?.size }

// Returns a whole batch of words, of which any past the last position mean nothing.
pub inline fn Visited.batch_at<W: Word, bucket_size>(self, first: Size) -> ([W], [LastSlide]) {
  claim result.0.size == batch_size and result.1.size == batch_size
  claim every place in 0..batch_size {
    if first + place < @size {
      result.0[place] == @positions()[first + place] and result.1[place] == @slides()[first + place]
    }
  }

  (@words[first..first + batch_size], @last_slides[first..first + batch_size])
}

pub fn Visited.clear<W: Word, bucket_size>(edit self) {
  claim @size == 0 and @marked_size() is none

  @mark = none
  @size = 0
  @counts.truncate(initial_buckets)
  @counts.fill(0)
}

// Sets a point that `rewind_if_full` goes back to, and leaves room to work beyond it. The mark is
// lost if the table grows.
pub fn Visited.set_mark<W: Word, bucket_size>(edit self) {
  claim @positions() == (old self).positions() and @slides() == (old self).slides()
  claim @marked_size() == @size

  if 2 * @size > bucket_size * @counts.size { @grow() }
  @mark = Mark { size: @size, counts: @counts }
}

// Forgets what has been added since the mark, if the table would soon have to grow otherwise. It
// returns whether it did.
pub fn Visited.rewind_if_full<W: Word, bucket_size>(edit self) -> Bool {
  claim @marked_size() == (old self).marked_size()
  claim if result { @marked_size() == @size } else { @size == old @size }
  claim @positions().is_prefix_of((old self).positions())
    and @slides().is_prefix_of((old self).slides())

  mark = @mark else return false
  if 5 * @size < 3 * bucket_size * @counts.size { return false }
  @size = mark.size
  @counts.copy_from(mark.counts)
  true
}

// Adds the positions that are new.
pub simd fn Visited.add_all<W: Word, bucket_size>(edit self, steps: [W], slides: [LastSlide]) {
  require slides.size == steps.size
  claim (old self).positions().is_prefix_of(@positions())
    and (old self).slides().is_prefix_of(@slides())
  claim every step in steps { @positions().has(step) }
  claim every index in old @size..@size {
    is_among(steps, slides, @positions()[index], @slides()[index])
  }

  claim @marked_size() is none or @marked_size() == (old self).marked_size()

  simd512.enable()
  most = @size + steps.size
  if most + batch_size > @words.size {
    @words.grow_to(most + 8 * batch_size, W.of(0))
    @last_slides.grow_to(most + 8 * batch_size, 0)
  }

  while 8 * most > 5 * bucket_size * @counts.size { @grow() }

  edit buckets = @buckets[..@counts.size]
  edit counts = @counts[..]
  if counts.size > cached_buckets {
    for step in steps { buckets.prefetch(home_of(step, counts.size)) }
  }

  edit added = @words[@size..most]
  edit added_slides = @last_slides[@size..most]
  var size = 0
  for index, step in steps {
    added[size] = step
    added_slides[size] = slides[index]
    size += Int(insert(edit buckets, edit counts, step))
  }

  @size += size
}

// Returns whether the word is new. That can't be predicted, so it's written either way, and kept by
// counting it.
inline fn insert<W: Word, bucket_size>(
  edit buckets: [[W; bucket_size]],
  edit counts: [u8],
  word: W,
) -> Bool {
  require counts.size == buckets.size
  proved require every count in counts { count <= bucket_size }
  claim only_grows(old buckets, old counts, buckets, counts)
  claim result or is_held(old buckets, old counts, word)
  claim every at in 0..counts.size {
    counts[at] <= bucket_size
      and every place in Int((old counts)[at])..counts[at] { result and buckets[at][place] == word }
  }

  var at = home_of(word, buckets.size), count = Int(counts[at])
  while count >= bucket_size {
    invariant 0 <= at < counts.size and count == counts[at]

    if has(buckets[at], count, word) { return false }
    at = if at + 1 == buckets.size { 0 } else { at + 1 }
    count = Int(counts[at])
  }

  is_new = not has(buckets[at], count, word)
  buckets[at][count] = word
  counts[at] = u8(count + Int(is_new))
  is_new
}

inline fn has<W: Word, bucket_size>(bucket: [W; bucket_size], count: Int, word: W) -> Bool {
  claim if result and count <= bucket_size {
    any place in 0..count { bucket[place] == word }
  }

  var matches: u32 = 0
  for index in 0..bucket_size {
    matches |= if bucket[index] == word { u32(1) << index } else { 0 }
  }

  matches.trailing_zeros() < count
}

// A small table grows in long strides, to save rehashing, and a large one in short ones, to save
// memory.
simd fn Visited.grow<W: Word, bucket_size>(edit self) {
  claim @words == old @words and @last_slides == old @last_slides and @size == old @size
  claim @mark is none

  size = @counts.size * if @counts.size < large_buckets { 4 } else { 2 }
  @buckets.reserve_exact(max(size - @buckets.size, 0))
  @buckets.grow_to(size, [W.of(0); bucket_size])
  @mark = none
  @counts.clear()
  @counts.grow_to(size, 0)
  edit buckets = @buckets[..size]
  edit counts = @counts[..size]
  words = @words[..@size + batch_size]
  for index in 0..@size {
    buckets.prefetch(home_of(words[index + batch_size], size))
    var at = home_of(words[index], size)
    while counts[at] >= bucket_size {
      at = if at + 1 == size { 0 } else { at + 1 }
    }

    buckets[at][counts[at]] = words[index]
    counts[at] += 1
  }
}

// The top bits of a product with 2^64 over the golden ratio depend on every puck.
inline fn home_of<W: Word>(word: W, bucket_count: Int) -> Int {
  Int((word.position() *% 0x9e37_79b9_7f4a_7c15).mul_high(u64(bucket_count)))
}
