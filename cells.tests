fn filled(table: Table, updates: [(List<u8>, i128)]) -> List<i128> {
  var counters = List.filled(Size(table.size()), i128(0))
  for (key, change) in updates { table.add(edit counters, key, change) }
  counters
}

expect Table { seed: 0, room: 0, longest_key: Size.largest() }.size() == 0

test "each counter is the weighted sum of the updates" (updates: List<(List<u8>, i32)>, seed: u64) {
  table = Table { seed, room: 3, longest_key: each(0, 6, 7) }
  wide = updates.map(((key, change)) => (key, i128(change)))
  for position, counter in filled(table, wide) {
    expect counter == wide.sum(((key, change)) => change * table.weight(key, position))
  }
}

test "an update changes as many counters, however much room there is" {
  table = Table { seed: 0, room: each(1, 100, 10_000), longest_key: 64 }
  expect filled(table, [(copy "bolts".bytes, 1)]).count(counter => counter != 0) == 20
}

// These numbers came from a separate implementation, in Python.
test "the cells are the ones that saved sketches were made with" {
  (room, size, checksum) = each<(Size, Int, i128)>(
    (1, 1120, 4_935_508_621_192_168_158_481),
    (100, 3430, 15_085_214_906_929_372_046_505),
    (1000, 24_430, 108_269_447_130_125_481_824_707),
  )

  updates = List.filled_by(80, n => (List.filled_by(n, at => u8.wrap(at * 7 + n)), i128(n - 30)))
  counters = filled(Table { seed: 7, room, longest_key: 64 }, updates)
  expect counters.size == size
  expect List.filled_by(size, at => (at + 1) * counters[at]).sum() == checksum
}
