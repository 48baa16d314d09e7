// The positions that a search has reached, in order, each with the slide that first reached it.
import cpu/simd512
import ./lanes { batch_size }
import ./position { Word }
import ./repeats { LastSlide }

const initial_buckets = 256
const cached_buckets = 4096  // A table this small needs no prefetching.
const large_buckets = 1 << 15

// `buckets` is a hash set of the positions. Each bucket is a cache line that's compared at once,
// and a full one spills into the next. Only the first `counts[b]` words of bucket b mean anything,
// and only the buckets that have a count, so emptying the set takes no time.
pub type Visited<W, bucket_size> {
  words: List<W>,
  last_slides: List<LastSlide>,
  pub readonly size: Size,
  buckets: List<[W; bucket_size]>,
  counts: List<u8>,
  mark: Mark?,
}

type Mark { size: Size, counts: List<u8> }

pub fn Visited.new<W: Word, bucket_size>() -> Visited<W, bucket_size> {
  Visited {
    words: [],
    last_slides: [],
    size: 0,
    buckets: List.filled(initial_buckets, [W.of(0); bucket_size]),
    counts: List.filled(initial_buckets, u8(0)),
    mark: none,
  }
}

pub inline fn Visited.positions<W: Word, bucket_size>(self) -> [W] { @words[..@size] }

// Returns a whole batch of words, of which any past the last position mean nothing.
pub inline fn Visited.batch_at<W: Word, bucket_size>(self, first: Size) -> ([W], [LastSlide]) {
  (@words[first..first + batch_size], @last_slides[first..first + batch_size])
}

pub fn Visited.clear<W: Word, bucket_size>(edit self) {
  @mark = none
  @size = 0
  @counts.truncate(initial_buckets)
  @counts.fill(0)
}

// Sets a point that `rewind_if_full` goes back to, and leaves room to work beyond it. The mark is
// lost if the table grows.
pub fn Visited.set_mark<W: Word, bucket_size>(edit self) {
  if 2 * @size > bucket_size * @counts.size { @grow() }
  @mark = Mark { size: @size, counts: @counts }
}

// Forgets what has been added since the mark, if the table would soon have to grow otherwise. It
// returns whether it did.
pub fn Visited.rewind_if_full<W: Word, bucket_size>(edit self) -> Bool {
  mark = @mark else return false
  if 5 * @size < 3 * bucket_size * @counts.size { return false }
  @size = mark.size
  @counts.copy_from(mark.counts)
  true
}

// Adds the positions that are new.
pub simd fn Visited.add_all<W: Word, bucket_size>(edit self, steps: [W], slides: [LastSlide]) {
  require slides.size == steps.size

  simd512.enable()
  most = @size + steps.size
  if most + batch_size > @words.size {
    @words.grow_to(most + 8 * batch_size, W.of(0))
    @last_slides.grow_to(most + 8 * batch_size, 0)
  }

  while 8 * most > 5 * bucket_size * @counts.size { @grow() }

  edit buckets = @buckets[..@counts.size]
  edit counts = @counts[..]
  if counts.size > cached_buckets {
    for step in steps { buckets.prefetch(home_of(step, counts.size)) }
  }

  edit added = @words[@size..most]
  edit added_slides = @last_slides[@size..most]
  var size = 0
  for index, step in steps {
    added[size] = step
    added_slides[size] = slides[index]
    size += Int(insert(edit buckets, edit counts, step))
  }

  @size += size
}

// Returns whether the word is new. That can't be predicted, so it's written either way, and kept by
// counting it.
inline fn insert<W: Word, bucket_size>(
  edit buckets: [[W; bucket_size]],
  edit counts: [u8],
  word: W,
) -> Bool {
  require counts.size == buckets.size

  var at = home_of(word, buckets.size), count = Int(counts[at])
  while count >= bucket_size {
    if has(buckets[at], count, word) { return false }
    at = if at + 1 == buckets.size { 0 } else { at + 1 }
    count = Int(counts[at])
  }

  is_new = not has(buckets[at], count, word)
  buckets[at][count] = word
  counts[at] = u8(count + Int(is_new))
  is_new
}

inline fn has<W: Word, bucket_size>(bucket: [W; bucket_size], count: Int, word: W) -> Bool {
  var matches: u32 = 0
  for index in 0..bucket_size {
    matches |= if bucket[index] == word { u32(1) << index } else { 0 }
  }

  matches.trailing_zeros() < count
}

// A small table grows in long strides, to save rehashing, and a large one in short ones, to save
// memory.
simd fn Visited.grow<W: Word, bucket_size>(edit self) {
  size = @counts.size * if @counts.size < large_buckets { 4 } else { 2 }
  @buckets.reserve_exact(max(size - @buckets.size, 0))
  @buckets.grow_to(size, [W.of(0); bucket_size])
  @mark = none
  @counts.clear()
  @counts.grow_to(size, 0)
  edit buckets = @buckets[..size]
  edit counts = @counts[..size]
  words = @words[..@size + batch_size]
  for index in 0..@size {
    buckets.prefetch(home_of(words[index + batch_size], size))
    var at = home_of(words[index], size)
    while counts[at] >= bucket_size {
      at = if at + 1 == size { 0 } else { at + 1 }
    }

    buckets[at][counts[at]] = words[index]
    counts[at] += 1
  }
}

// The top bits of a product with 2^64 over the golden ratio depend on every puck.
inline fn home_of<W: Word>(word: W, bucket_count: Int) -> Int {
  Int((word.position() *% 0x9e37_79b9_7f4a_7c15).mul_high(u64(bucket_count)))
}
