fn from_start(positions: [Position]) -> List<Step> {
  positions.map(position => Step { position, parent: 0 })
}

test "it keeps each position once, in the order that they came" (batches: List<List<u8>>) {
  var visited = Visited.new(0), model = Set.of([u64(0)])
  for batch in batches {
    positions = batch.map(byte => u64(byte))
    visited.add_all(from_start(positions))
    model.extend(positions)
    expect visited.positions == model.keys()
  }
}

test "nothing is lost or repeated when the table grows" {
  positions = List.filled_by(10 * initial_slots, i => u64(i * i))
  var visited = Visited.new(0)
  for batch in positions.chunks(100) { visited.add_all(from_start(batch)) }
  visited.add_all(from_start(positions))
  expect visited.positions == positions
}

test "a path follows the first way that each position was reached" {
  var visited = Visited.new(10)
  visited.add_all(from_start([11, 12]))
  visited.add_all([Step { position: 13, parent: 2 }, Step { position: 12, parent: 1 }])
  expect visited.path_to(3) == [10, 12, 13]
  expect visited.path_to(0) == [10]
}
