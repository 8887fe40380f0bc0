import ./helpers { roomy, small }

table Item | key: Str    | group: Str {
  saw      | "tools/saw" | "tools"
  awl      | "tools/a/b" | "tools"
  red      | "paint/red" | "paint"
  loose    | "tools"     | ""
  rooted   | "/saw"      | ""
}

fn grouped(updates: [(Item, Int)], settings: Settings = small) -> GroupedSketch {
  var sketch = GroupedSketch(settings)
  for (item, change) in updates { sketch.add(item.key, change) }
  sketch
}

fn plain(updates: [(Item, Int)], settings: Settings = small) -> Sketch {
  var sketch = Sketch(settings)
  for (item, change) in updates { sketch.add(item.key, change) }
  sketch
}

test "each group's gap is that of plain sketches of its keys, in both directions" (
  ours: List<(Item, Int)>,
  theirs: List<(Item, Int)>,
) {
  var expected = List<GroupGap>()
  for group in ["", "paint", "tools"] {
    a = plain(ours.filter(((item, _)) => item.group == group))
    b = plain(theirs.filter(((item, _)) => item.group == group))
    if a.counters != b.counters {
      expected.push(GroupGap { group, distance: a.distance(b, 0.9) })
    }
  }

  expected.sort_with((a, b) => a.distance.estimate > b.distance.estimate)
  expect grouped(ours).split(grouped(theirs), 0.9) == expected
  expect grouped(theirs).split(grouped(ours), 0.9) == expected
}

test "a split is 99% sure unless it's told otherwise" {
  (ours, theirs) = (grouped([(:saw, 1_000_000)], Settings {}), GroupedSketch())
  expect ours.split(theirs) == ours.split(theirs, 0.99)
  expect ours.split(theirs) != ours.split(theirs, each(0.985, 0.995))
}

test "groups with the same gap are listed by name" {
  sketch = grouped([(:saw, 1), (:red, -1), (:loose, 1)], Settings {})
  expect sketch.split(GroupedSketch()).map(gap => gap.group) == ["", "paint", "tools"]
}

test "equal tallies have no group with a gap, even if only one ever saw a group" {
  ours = grouped([(:red, 4), (:saw, 9), (:red, -4)])
  expect ours.split(grouped([(:saw, 9)])).is_empty()
}

test "the groups make up the whole, and merge and scale as it does" (
  first: List<(Item, Int)>,
  second: List<(Item, Int)>,
) {
  var sketch = grouped(first)
  expect sketch.whole() == plain(first)

  sketch.merge(grouped(second))
  expect sketch == grouped(first + second)
  expect sketch.scaled(2) == grouped(first + second + first + second)
}

test "scaling is the same as streaming scaled updates, whatever the factor's sign" (
  updates: List<(Item, i32)>,
  factor: i32,
) {
  unscaled = updates.map(((item, change)) => (item, Int(change)))
  scaled = updates.map(((item, change)) => (item, Int(change) * factor))
  expect grouped(unscaled).scaled(factor) == grouped(scaled)
}

test "merging a tally's negative cancels it" {
  var sketch = grouped([(:saw, 9), (:red, -4)])
  sketch.merge(sketch.scaled(-1))
  expect sketch.split(GroupedSketch(small)).is_empty()
}

test "fifty thousand shops' tallies are merged one by one in a moment" {
  // If each merge did work for the groups already merged, this would take minutes and time out.
  var total = GroupedSketch(small)
  for shop in 0..50_000 {
    var sketch = GroupedSketch(small)
    sketch.add("shop {shop}/saw", 1)
    total.merge(sketch)
  }

  expect total.whole().volume == 50_000
}

test "no small change to a large tally does work for its other groups" {
  var total = grouped([(:red, 100_000_000_000)]).scaled(100_000_000_000)
  for shop in 0..50_000 { total.add("shop {shop}/saw", 1) }

  // Copying the other groups for each of these calls would take minutes, and time out.
  (is_merge, is_new) = (each(false, true), each(false, true))
  for shop in 0..50_000 {
    key = if is_new { "depot {shop}/saw" } else { "shop {shop}/saw" }
    if is_merge {
      var sketch = GroupedSketch(small)
      sketch.add(key, 1)
      total.merge(sketch)
      sketch.add("paint/red", 1)
      expect total.merge(sketch) fails TooLarge {}
    } else {
      total.add(key, 1)
      expect total.add("paint/red", 1) fails TooLarge {}
    }

    expect total.groups[group_of(key)].volume == if is_new { 1 } else { 2 }
  }
}

test "a call that would overfill a group, or the whole, is refused and changes nothing" {
  full = grouped([(:saw, 1), (:red, 100_000_000_000)]).scaled(100_000_000_000)
  var sketch = copy full
  expect sketch.add("paint/blue", 1) fails TooLarge {}
  expect sketch.merge(grouped([(:loose, 1), (:saw, 1), (:red, 1)])) fails TooLarge {}
  expect sketch == full
  expect sketch.scaled(2) fails TooLarge {}
  expect sketch.whole() fails TooLarge {}
}

test "a merge may fill a group exactly, whether or not the tally has it yet" {
  half = grouped([(:red, 50_000_000_000)]).scaled(100_000_000_000)
  var sketch = copy half
  sketch.merge(half)
  expect sketch == half.scaled(2)

  var other = grouped([(:saw, 1)])
  other.merge(sketch)
  expect other.groups["paint"].volume == max_volume
}

test "different settings are refused, even with no groups" {
  var sketch = GroupedSketch(small)
  theirs = each(
    Settings {},
    Settings { ..small, seed: 1 },
    Settings { ..small, room: 1 },
    Settings { ..small, longest_key: 65 },
  )

  expect sketch.split(GroupedSketch(theirs)) fails Mismatch { ours: small, theirs }
  expect sketch.merge(GroupedSketch(theirs)) fails Mismatch { ours: small, theirs }
}

test "a grouped sketch arrives as it was sent" (updates: List<(Item, Int)>) {
  sketch = grouped(updates)
  expect bytes.try_decode<GroupedSketch>(bytes.encode(sketch)) == sketch
  expect json.try_decode<GroupedSketch>(json.encode(sketch)) == sketch
}

test "a grouped sketch whose groups have other settings is refused" {
  sent = json.encode(grouped([(:saw, 1)]))
  changed = sent.replace(`"seed":0},"groups"`, `"seed":1},"groups"`)
  expect changed != sent and json.try_decode<GroupedSketch>(changed) is none
}

test "a group whose name no key could give is refused" {
  sent = grouped([(:saw, 1)])
  expect json.try_decode<GroupedSketch>(json.encode(sent).replace("tools", "to.ls")) is not none
  expect bytes.try_decode<GroupedSketch>(bytes.encode(sent).replace("tools", "to.ls")) is not none

  name = each("to/ls", "/ools", "tool/")
  expect json.try_decode<GroupedSketch>(json.encode(sent).replace("tools", name)) is none
  expect bytes.try_decode<GroupedSketch>(bytes.encode(sent).replace("tools", name)) is none
}

test "a group that's named twice is refused, so that neither is lost" {
  sent = grouped([(:saw, 1), (:red, 2)])
  expect json.try_decode<GroupedSketch>(json.encode(sent).replace("tools", "paint")) is none
  expect bytes.try_decode<GroupedSketch>(bytes.encode(sent).replace("tools", "paint")) is none
}

// This is sent as a GroupedSketch is, but can hold what one can't.
data Forged is Bytes, Json { settings: Header, groups: Map<Text, Sketch> = Map() }

test "a few bytes can't ask for more than 2^20 rows" {
  rows = each(1_048_576, 1_048_577, 4_000_000_000_000)
  sent = Forged { settings: Header { rows } }
  is_allowed = rows == 1_048_576
  expect (json.try_decode<GroupedSketch>(json.encode(sent)) is not none) == is_allowed
  expect (bytes.try_decode<GroupedSketch>(bytes.encode(sent)) is not none) == is_allowed
}

expect json.try_decode<GroupedSketch>(`{"settings":{"rows":4000000000000,"seed":0},"groups":{}}`)
  is none

test "a small group doesn't vouch for more rows than it has" {
  groups = grouped([(:saw, 1)]).groups
  sent = Forged { settings: Header { rows: 4_000_000_000_000 }, groups }
  expect json.try_decode<GroupedSketch>(json.encode(sent)) is none
  expect bytes.try_decode<GroupedSketch>(bytes.encode(sent)) is none
}

test "an empty tally with more than 2^20 rows still arrives" {
  sketch = GroupedSketch(Settings { rows: 1_048_577 })
  expect bytes.try_decode<GroupedSketch>(bytes.encode(sketch)) == sketch
}

test "a grouped sketch that was cut short is refused" {
  sent = bytes.encode(grouped([(:saw, 1), (:red, 2)]))
  for size in 0..sent.size { expect bytes.try_decode<GroupedSketch>(sent[..size]) is none }
}

test "a tally that was grouped, merged and rescaled is at zero from one that was just streamed" {
  var sketch = grouped([(:saw, 5), (:red, -2), (:loose, 8)])
  sketch.merge(grouped([(:loose, -4), (:awl, 1)]).scaled(2))
  streamed: List<(Item, Int)> = [(:awl, -6), (:red, 6), (:saw, -15)]
  expect sketch.scaled(-3).split(grouped(streamed)).is_empty()
  expect sketch.whole().scaled(-3).distance(plain(streamed)).high == 0
}

test "room changes no split, and the whole is still a plain sketch of the same updates" (
  ours: List<(Item, Int)>,
  theirs: List<(Item, Int)>,
) {
  expect grouped(ours, roomy).split(grouped(theirs, roomy)) == grouped(ours).split(grouped(theirs))
  expect grouped(ours, roomy).whole() == plain(ours, roomy)
}
