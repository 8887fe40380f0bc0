import ./helpers { Item, grouped_of, roomy, sketch_of, small }

test "each group's gap is that of plain sketches of its keys, in both directions" (
  ours: List<(Item, Int)>,
  theirs: List<(Item, Int)>,
) {
  var expected = List<GroupGap>()
  for group in ["", "grün", "paint", "tools"] {
    a = sketch_of(ours.filter(((item, _)) => item.group == group), small)
    b = sketch_of(theirs.filter(((item, _)) => item.group == group), small)
    if a.counters != b.counters {
      expected.push(GroupGap { group, distance: a.distance(b, 0.9) })
    }
  }

  expected.sort_with((a, b) => a.distance.estimate > b.distance.estimate)
  expect grouped_of(ours, small).split(grouped_of(theirs, small), 0.9) == expected
  expect grouped_of(theirs, small).split(grouped_of(ours, small), 0.9) == expected
}

test "a split is 99% sure unless it's told otherwise" {
  (ours, theirs) = (grouped_of([("tools/saw", 1_000_000)], Settings {}), GroupedSketch())
  expect ours.split(theirs) == ours.split(theirs, 0.99)
  expect ours.split(theirs) != ours.split(theirs, each(0.985, 0.995))
}

test "groups with the same gap are listed by name" {
  sketch = grouped_of([("tools/saw", 1), ("paint/red", -1), ("tools", 1)], Settings {})
  expect sketch.split(GroupedSketch()).map(gap => gap.group) == ["", "paint", "tools"]
}

test "equal tallies have no group with a gap, even if only one ever saw a group" {
  ours = grouped_of([("paint/red", 4), ("tools/saw", 9), ("paint/red", -4)], small)
  expect ours.split(grouped_of([("tools/saw", 9)], small)).is_empty()
}

test "the groups make up the whole, and merge and scale as it does" (
  first: List<(Item, Int)>,
  second: List<(Item, Int)>,
) {
  var sketch = grouped_of(first, small)
  expect sketch.whole() == sketch_of(first, small)

  sketch.merge(grouped_of(second, small))
  expect sketch == grouped_of(first + second, small)
  expect sketch.scaled(2) == grouped_of(first + second + first + second, small)
}

test "scaling is the same as streaming scaled updates, whatever the factor's sign" (
  updates: List<(Item, i32)>,
  factor: i32,
) {
  unscaled = updates.map(((item, change)) => (item, Int(change)))
  scaled = updates.map(((item, change)) => (item, Int(change) * factor))
  expect grouped_of(unscaled, small).scaled(factor) == grouped_of(scaled, small)
}

test "merging a tally's negative cancels it" {
  var sketch = grouped_of([("tools/saw", 9), ("paint/red", -4)], small)
  sketch.merge(sketch.scaled(-1))
  expect sketch.split(GroupedSketch(small)).is_empty()
}

test "fifty thousand shops' tallies are merged one by one in a moment" {
  // If each merge did work for the groups already merged, this would take minutes and time out.
  var total = GroupedSketch(small)
  for shop in 0..50_000 {
    var sketch = GroupedSketch(small)
    sketch.add("shop {shop}/saw", 1)
    total.merge(sketch)
  }

  expect total.whole().volume == 50_000
}

test "no small change to a large tally does work for its other groups" {
  var total = grouped_of([("paint/red", 100_000_000_000)], small).scaled(100_000_000_000)
  for shop in 0..50_000 { total.add("shop {shop}/saw", 1) }

  // Copying the other groups for each of these calls would take minutes, and time out.
  (is_merge, is_new) = (each(false, true), each(false, true))
  for shop in 0..50_000 {
    key = if is_new { "depot {shop}/saw" } else { "shop {shop}/saw" }
    if is_merge {
      var sketch = GroupedSketch(small)
      sketch.add(key, 1)
      total.merge(sketch)
      sketch.add("paint/red", 1)
      expect total.merge(sketch) fails TooLarge {}
    } else {
      total.add(key, 1)
      expect total.add("paint/red", 1) fails TooLarge {}
    }

    expect total.groups[group_of(key)].volume == if is_new { 1 } else { 2 }
  }
}

test "a call that would overfill a group, or the whole, is refused and changes nothing" {
  full =
    grouped_of([("tools/saw", 1), ("paint/red", 100_000_000_000)], small).scaled(100_000_000_000)
  var sketch = copy full
  expect sketch.add("paint/blue", 1) fails TooLarge {}
  other = grouped_of([("tools", 1), ("tools/saw", 1), ("paint/red", 1)], small)
  expect sketch.merge(other) fails TooLarge {}
  expect sketch == full
  expect sketch.scaled(2) fails TooLarge {}
  expect sketch.whole() fails TooLarge {}
}

test "a merge may fill a group exactly, whether or not the tally has it yet" {
  half = grouped_of([("paint/red", 50_000_000_000)], small).scaled(100_000_000_000)
  var sketch = copy half
  sketch.merge(half)
  expect sketch == half.scaled(2)

  var other = grouped_of([("tools/saw", 1)], small)
  other.merge(sketch)
  expect other.groups["paint"].volume == max_volume
}

test "grouped sketches with different settings aren't split or merged, even with no groups" {
  var sketch = GroupedSketch(small)
  theirs = each(
    Settings {},
    Settings { ..small, seed: 1 },
    Settings { ..small, room: 1 },
    Settings { ..small, longest_key: 65 },
  )

  expect sketch.split(GroupedSketch(theirs)) fails Mismatch { ours: small, theirs }
  expect sketch.merge(GroupedSketch(theirs)) fails Mismatch { ours: small, theirs }
}

test "a tally that was grouped, merged and rescaled is at zero from one that was just streamed" {
  var sketch = grouped_of([("tools/saw", 5), ("paint/red", -2), ("tools", 8)], small)
  sketch.merge(grouped_of([("tools", -4), ("tools/a/b", 1)], small).scaled(2))
  streamed = [("tools/a/b", -6), ("paint/red", 6), ("tools/saw", -15)]
  expect sketch.scaled(-3).split(grouped_of(streamed, small)).is_empty()
  expect sketch.whole().scaled(-3).distance(sketch_of(streamed, small)).high == 0
}

test "room changes no split, and the whole is still a plain sketch of the same updates" (
  ours: List<(Item, Int)>,
  theirs: List<(Item, Int)>,
) {
  expect grouped_of(ours, roomy).split(grouped_of(theirs, roomy))
    == grouped_of(ours, small).split(grouped_of(theirs, small))
  expect grouped_of(ours, roomy).whole() == sketch_of(ours, roomy)
}
