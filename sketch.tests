import ./helpers { Key }

test "each counter is the weighted sum of the tally" (updates: List<(Key, Int)>, seed: u64) {
  // These leave each possible number of rows after the last full block.
  settings = Settings { rows: each(64, 65, 66, 67), seed }
  var sketch = Sketch(settings), tally = Map<Text, i128>()
  for (key, change) in updates {
    sketch.add(key.name, change)
    tally.get_or_insert(key.name, 0) += change
  }

  for row in 0..settings.rows {
    var expected: i128 = 0
    for key, quantity in tally {
      expected += quantity * weights.weight(weights.fingerprint(seed, key), row)
    }

    expect sketch.counters[row] == expected
  }
}

test "an update may fill a sketch, and one that goes past that changes nothing" {
  var sketch = Sketch { ..Sketch(), volume: max_volume - 5 }
  expect sketch.add("bolts", -6) fails TooLarge {}
  expect sketch.volume == max_volume - 5 and sketch.counters == Sketch().counters

  sketch.add("bolts", -5)
  expect sketch.volume == max_volume
  expect sketch.add("nuts", 1) fails TooLarge {}
}

test "the largest changes cancel exactly" {
  var sketch = Sketch()
  for change in [Int.min_value(), Int.max_value(), 1] { sketch.add("", change) }
  expect sketch.counters == Sketch().counters
}
