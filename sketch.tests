import ./helpers { Key, sketch_of, roomy, small }

// README.md gives these numbers.
expect Sketch().settings == Settings { rows: 1024, seed: 0, room: 0, longest_key: 64 }
expect max_volume == i128(Int(10).pow(11)) * Int(10).pow(11)
expect "{TooLarge {}}" == "the sizes of a sketch's updates can't add up to more than 10^22"
expect Rows.of(63) is none and Rows.of(64) == 64

test "each counter is the weighted sum of the tally" (updates: List<(Key, Int)>, seed: u64) {
  // These leave each possible number of rows after the last full block.
  settings = Settings { rows: each(64, 65, 66, 67), seed }
  var sketch = Sketch(settings), tally = Map<Text, i128>()
  for (key, change) in updates {
    sketch.add(key.name, change)
    tally.get_or_insert(key.name, 0) += change
  }

  for row in 0..settings.rows {
    var expected: i128 = 0
    for key, quantity in tally {
      expected += quantity * weights.weight(weights.fingerprint(seed, key), row)
    }

    expect sketch.counters[row] == expected
  }
}

test "an update may fill a sketch, and one that goes past that changes nothing" {
  var sketch = Sketch { ..Sketch(), volume: max_volume - 5 }
  expect sketch.add("bolts", -6) fails TooLarge {}
  expect sketch.volume == max_volume - 5 and sketch.counters == Sketch().counters

  sketch.add("bolts", -5)
  expect sketch.volume == max_volume
  expect sketch.add("nuts", 1) fails TooLarge {}
}

test "the largest changes cancel exactly" {
  settings = each(Settings {}, roomy)
  var sketch = Sketch(settings)
  for change in [Int.min_value(), Int.max_value(), 1] { sketch.add("", change) }
  expect sketch.counters == Sketch(settings).counters
}

test "merging is the same as streaming both sets of updates into one sketch" (
  first: List<(Key, Int)>,
  second: List<(Key, Int)>,
) {
  settings = each(small, roomy)
  var merged = sketch_of(first, settings)
  merged.merge(sketch_of(second, settings))
  expect merged == sketch_of(first + second, settings)
}

test "a merge that's refused changes nothing" {
  full = Sketch { ..sketch_of([("bolts", 1)], small), volume: max_volume - 1 }
  var sketch = copy full
  expect sketch.merge(sketch_of([("nuts", 2)], small)) fails TooLarge {}
  theirs = Settings { ..small, seed: 1 }
  expect sketch.merge(sketch_of([("nuts", 1)], theirs)) fails Mismatch { ours: small, theirs }
  expect sketch == full

  sketch.merge(sketch_of([("nuts", 1)], small))
  expect sketch.volume == max_volume
}

test "scaling is the same as streaming scaled updates" (updates: List<(Key, i32)>, factor: i32) {
  plain = updates.map(((key, change)) => (key, Int(change)))
  scaled = updates.map(((key, change)) => (key, Int(change) * factor))
  settings = each(small, roomy)
  expect sketch_of(plain, settings).scaled(factor) == sketch_of(scaled, settings)
}

test "tallies in pairs and in threes are equal once both are in single items" {
  pairs = sketch_of([("bolts", 30), ("nuts", 9)], small)
  threes = sketch_of([("nuts", 6), ("bolts", 20)], small)
  expect pairs.distance(threes).estimate > 0
  expect pairs.scaled(2).distance(threes.scaled(3)).estimate == 0
}

test "scaling can fill a sketch but not overfill it, and the fullest ones can be compared" {
  full = sketch_of([("bolts", 100_000_000_000)], Settings {}).scaled(100_000_000_000)
  expect full.scaled(each(2, -2, Int.min_value())) fails TooLarge {}

  distance = full.distance(full.scaled(-1))
  expect distance.low <= 2 * max_volume <= distance.high
}

// README.md warns of this.
test "updates that cancel still use up the limit, and scaling by 0 frees it" {
  var sketch = Sketch()
  for _ in 0..5000 {
    sketch.add("gold", Int(10).pow(18))
    sketch.add("gold", -Int(10).pow(18))
  }

  expect sketch.distance(Sketch()).estimate == 0
  expect sketch.add("gold", 1) fails TooLarge {}
  expect sketch.add("gold", 0) succeeds

  var emptied = sketch.scaled(0)
  emptied.add("bolts", 700)
  expect emptied.distance(Sketch()) == Distance { estimate: 694, low: 604, high: 829 }
}
