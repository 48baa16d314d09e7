test "it keeps each position once, in the order that they came" (batches: List<List<u8>>) {
  var visited = Visited.new(0), model = Set.of([u64(0)])
  for batch in batches {
    positions = batch.map(byte => u64(byte))
    visited.add_all(positions, _ => 0)
    model.extend(positions)
    expect visited.positions == model.keys()
  }
}

test "nothing is lost or repeated when the table grows" {
  positions = List.filled_by(10 * initial_slots, i => u64(i * i))
  var visited = Visited.new(0)
  for batch in positions.chunks(100) { visited.add_all(batch, _ => 0) }
  visited.add_all(positions, _ => 0)
  expect visited.positions == positions
}

test "a path follows the first way that each position was reached" {
  var visited = Visited.new(10)
  visited.add_all([11, 12], _ => 0)
  visited.add_all([13, 12], step => u32(2 - step))
  expect visited.path_to(3) == [10, 12, 13]
  expect visited.path_to(0) == [10]
}
