// The positions that a search has reached, in order.
import hint
import cpu/simd512
import ./lanes { batch_size }
import ./position { Word }

const initial_buckets = 256
const large_buckets = 1 << 15

// `buckets` is a hash set of the positions. Each bucket is a cache line that's compared at once,
// and a full one spills into the next. Only the first `counts[b]` words of bucket b mean anything,
// and only the buckets that have a count, so emptying the set takes no time.
pub type Visited<W, bucket_size> {
  words: List<W>,
  pub readonly size: Size,
  buckets: List<[W; bucket_size]>,
  counts: List<u8>,
}

pub fn Visited.new<W: Word, bucket_size>() -> Visited<W, bucket_size> {
  Visited {
    words: [],
    size: 0,
    buckets: List.filled(initial_buckets, [W.of(0); bucket_size]),
    counts: List.filled(initial_buckets, u8(0)),
  }
}

pub inline fn Visited.positions<W: Word, bucket_size>(self) -> [W] { @words[..@size] }

// Returns a whole batch of words, of which any past the last position mean nothing.
pub inline fn Visited.batch_at<W: Word, bucket_size>(self, first: Size) -> [W] {
  @words[first..first + batch_size]
}

pub fn Visited.clear<W: Word, bucket_size>(edit self) {
  @size = 0
  @counts.truncate(initial_buckets)
  @counts.fill(0)
}

// Adds the positions that are new.
pub simd fn Visited.add_all<W: Word, bucket_size>(edit self, steps: [W]) {
  simd512.enable()
  most = @size + steps.size
  if most + batch_size > @words.size { @words.grow_to(most + 8 * batch_size, W.of(0)) }
  while 8 * most > 5 * bucket_size * @counts.size { @grow() }
  @size += add_new(edit @buckets[..@counts.size], edit @counts, steps, edit @words[@size..most])
}

inline fn add_new<W: Word, bucket_size>(
  edit buckets: [[W; bucket_size]],
  edit counts: [u8],
  steps: [W],
  edit added: [W],
) -> Size {
  require counts.size == buckets.size, added.size == steps.size

  for step in steps { buckets.prefetch(home_of(step, buckets.size)) }

  var size = 0
  for step in steps {
    var at = home_of(step, buckets.size), count = Int(counts[at])
    var is_new = not has(buckets[at], count, step)
    while count >= bucket_size {
      hint.cold_path()
      at = if at + 1 == buckets.size { 0 } else { at + 1 }
      count = Int(counts[at])
      is_new = is_new and not has(buckets[at], count, step)
    }

    buckets[at][count] = step
    counts[at] = u8(count + Int(is_new))
    added[size] = step
    size += Int(is_new)
  }

  size
}

inline fn has<W: Word, bucket_size>(bucket: [W; bucket_size], count: Int, word: W) -> Bool {
  var matches: u32 = 0
  for index in 0..bucket_size {
    matches |= if bucket[index] == word { u32(1) << index } else { 0 }
  }

  matches.trailing_zeros() < count
}

// A small table grows in long strides, to save rehashing, and a large one in short ones, to save
// memory.
fn Visited.grow<W: Word, bucket_size>(edit self) {
  hint.no_inline()
  size = @counts.size * if @counts.size < large_buckets { 4 } else { 2 }
  if size > @buckets.size {
    @buckets = []  // Free the old table first. The list of positions has all that it held.
    @buckets = List.filled(size, [W.of(0); bucket_size])
  }

  @counts.clear()
  @counts.grow_to(size, 0)
  for word in @words[..@size] {
    var at = home_of(word, size)
    while @counts[at] >= bucket_size {
      at = if at + 1 == size { 0 } else { at + 1 }
    }

    @buckets[at][@counts[at]] = word
    @counts[at] += 1
  }
}

// The top bits of a product with 2^64 over the golden ratio depend on every puck.
inline fn home_of<W: Word>(word: W, bucket_count: Int) -> Int {
  Int((word.position() *% 0x9e37_79b9_7f4a_7c15).mul_high(u64(bucket_count)))
}
