// Gives each position a last slide that can be told from the position.
fn Visited.add<W: Word, bucket_size>(edit self, steps: [W]) {
  first = @size
  @add_all(steps, steps.map(step => u16.wrap(step.position())))
  for index in first..@size {
    (words, last_slides) = @batch_at(index)
    expect last_slides[0] == u16.wrap(words[0].position())
  }
}

test "a set keeps each position once, in the order that they came" (batches: List<List<u8>>) {
  var visited = Visited<u32, 16>.new(), model = Set<u32>()
  for batch in batches {
    positions = batch.map(byte => u32(byte))
    visited.add(positions)
    model.extend(positions)
    expect visited.positions() == model.keys()
  }
}

test "nothing is lost or repeated when the table grows" {
  positions = List.filled_by(40 * initial_buckets, i => u64(i * i))
  var visited = Visited<u64, 8>.new()
  for batch in positions.chunks(100) { visited.add(batch) }
  visited.add(positions)
  expect visited.positions() == positions
}

test "a full bucket spills into the next, and the last into the first" {
  home = each(0, initial_buckets - 1)
  crowd = List.filled_by(8000, i => u64(i)).filter(word => home_of(word, initial_buckets) == home)
  var visited = Visited<u64, 8>.new()
  visited.add(crowd + crowd)
  expect crowd.size > 3 * 8 and visited.positions() == crowd
}

test "a cleared set has none of its old positions, though their words are still in its buckets" {
  positions = List.filled_by(20 * initial_buckets, i => u32(i))
  var visited = Visited<u32, 16>.new()
  for _ in 0..3 {
    for batch in positions.chunks(100) { visited.add(batch) }
    expect visited.positions() == positions
    visited.clear()
  }
}

test "a full set goes back to its mark, and then has just what it had there" {
  positions = List.filled_by(5 * initial_buckets - 10, i => u64(i * i))
  var visited = Visited<u64, 8>.new()
  visited.add(positions[..500])
  expect not visited.rewind_if_full()
  visited.set_mark()
  for _ in 0..2 {
    expect not visited.rewind_if_full()
    for batch in positions.chunks(10) { visited.add(batch) }
    expect visited.positions() == positions
    expect visited.rewind_if_full() and visited.positions() == positions[..500]
  }
}
