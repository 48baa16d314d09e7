// What the buckets of the hash set may hold.
part of visited

// Whether all that the buckets hold is among these words.
spec fn holds_only<W: Word, bucket_size>(
  buckets: [[W; bucket_size]],
  counts: [u8],
  words: [W],
) -> Bool {
  counts.size <= buckets.size and every at in 0..counts.size {
    counts[at] <= bucket_size
      and every place in 0..Int(counts[at]) { words.has(buckets[at][place]) }
  }
}

spec fn is_held<W: Word, bucket_size>(buckets: [[W; bucket_size]], counts: [u8], word: W) -> Bool {
  any at in 0..min(counts.size, buckets.size) {
    any place in 0..min(Int(counts[at]), bucket_size) { buckets[at][place] == word }
  }
}

spec fn are_fewer(earlier: [u8], counts: [u8]) -> Bool {
  earlier.size == counts.size and every at in 0..counts.size { earlier[at] <= counts[at] }
}

// Whether each bucket still begins with what it held, so that lowering its count takes it back.
spec fn only_grows<W: Word, bucket_size>(
  old_buckets: [[W; bucket_size]],
  old_counts: [u8],
  buckets: [[W; bucket_size]],
  counts: [u8],
) -> Bool {
  are_fewer(old_counts, counts)
    and counts.size <= min(old_buckets.size, buckets.size)
    and every at in 0..counts.size {
      every place in 0..min(Int(old_counts[at]), bucket_size) {
        buckets[at][place] == old_buckets[at][place]
      }
    }
}

pub spec fn is_among<W: Word>(steps: [W], slides: [LastSlide], word: W, slide: LastSlide) -> Bool {
  any step in 0..min(steps.size, slides.size) { steps[step] == word and slides[step] == slide }
}
