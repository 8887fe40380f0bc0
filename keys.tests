import random
import ./helpers { AsKey, Item, Key, RawKey, grouped_of, roomy, sketch_of, small, ten }

// Holds `quantity` of each key from k{first} up to k{end}, but not that one.
fn numbered(first: Int, end: Int, quantity: Int) -> Sketch {
  var sketch = Sketch(ten)
  for number in first..end { sketch.add("k{number}", quantity) }
  sketch
}

fn gap(key: [u8], amount: i128) -> KeyGap<List<u8>> { KeyGap { key, amount } }

// The list, worked out from the whole tallies.
fn true_list<K: AsKey>(ours: [(K, Int)], theirs: [(K, Int)]) -> List<KeyGap<List<u8>>> {
  var amounts = Map<List<u8>, i128>()
  for (key, change) in ours { amounts.get_or_insert(key.key_bytes(), 0) += change }
  for (key, change) in theirs { amounts.get_or_insert(key.key_bytes(), 0) -= change }
  amounts
    .map((key, amount) => gap(key, amount))
    .filter(entry => entry.amount != 0)
    .sorted_by(entry => entry.key[..])
    .sorted_by(entry => -entry.amount.abs())
}

test "the list has the keys that differ, and swapping changes only its signs" {
  ours = sketch_of([("bolts", 900), ("bolts", -200), ("washers", 50)], ten)
  theirs = sketch_of([("washers", 50), ("bolts", 100), ("nuts", 400)], ten)
  expect ours.differing_keys(theirs) == [gap("bolts", 600), gap("nuts", -400)]
  expect theirs.differing_keys(ours) == [gap("bolts", -600), gap("nuts", 400)]
  expect ours.distance(theirs) == Distance { estimate: 949, low: 844, high: 1116 }
}

test "one key among a hundred thousand is named, and put right" {
  set_time_limit(120s)
  ours = numbered(0, 100_000, 50)
  var theirs = copy ours
  theirs.add("k77", -4000)
  expect ours.differing_keys(theirs) == [gap("k77", 4000)]

  theirs.add("k77", 4000)
  expect ours.differing_keys(theirs) == [] and ours.distance(theirs).high == 0
}

test "keys are named byte for byte, and ties go by their bytes" {
  var ours = sketch_of([("b", 5), ("a", -5), ("", 5)], ten)
  ours.add(['a', 0], 7)
  ours.add([255], 1)

  expected = [gap(['a', 0], 7), gap("", 5), gap("a", -5), gap("b", 5), gap([255], 1)]
  expect bytes.try_decode<Sketch>(bytes.encode(ours))?.differing_keys(Sketch(ten)) == expected
  expect json.try_decode<Sketch>(json.encode(ours))?.differing_keys(Sketch(ten)) == expected
  expect ours.differing_keys(Sketch(ten)) == expected
}

test "too many keys can't be listed until a merge leaves few" {
  ours = numbered(0, 10_000, 1)
  var theirs = Sketch(ten)
  expect ours.differing_keys(theirs) is none

  theirs.merge(numbered(3, 10_000, 1))
  expect ours.differing_keys(theirs) == [gap("k0", 1), gap("k1", 1), gap("k2", 1)]
}

test "a key that's too long is only an obstacle while it differs" {
  settings = Settings { ..ten, longest_key: 8 }
  var ours = sketch_of([("spanner-set", 3), ("12345678", 2)], settings)
  theirs = sketch_of([("spanner-set", 3)], settings)
  expect ours.differing_keys(theirs) == [gap("12345678", 2)]

  ours.add("spanner-set", 1)
  expect ours.differing_keys(theirs) is none
  expect ours.distance(theirs)
    == sketch_of([("spanner-set", 1), ("12345678", 2)], Settings {}).distance(Sketch())
}

test "a key of the longest size is named, and one more byte is too long" {
  longest_key = each(0, 1, 5, 6, 7, 64, 1000)
  settings = Settings { ..small, room: 1, longest_key }
  key = RawKey { bytes: List.filled(longest_key, each<u8>(0, 255)) }
  longer = RawKey { bytes: key.bytes + [0] }
  expect sketch_of([(key, -3)], settings).differing_keys(Sketch(settings)) == [gap(key.bytes, -3)]
  expect sketch_of([(longer, -3)], settings).differing_keys(Sketch(settings)) is none
  expect sketch_of([(longer, 3)], settings).differing_keys(sketch_of([(key, 3)], settings)) is none
}

test "a key's length is counted in bytes, and not in letters" {
  (four, five) = (Settings { ..ten, longest_key: 4 }, Settings { ..ten, longest_key: 5 })
  expect sketch_of([("grün", 3)], four).differing_keys(Sketch(four)) is none
  expect sketch_of([("grün", 3)], five).differing_keys(Sketch(five)) == [gap("grün", 3)]
}

test "the largest amount is exact, and a refused update leaves it" {
  var ours = sketch_of([("gold", Int(10).pow(18))], ten).scaled(10_000)
  theirs = sketch_of([("gold", -Int(10).pow(18))], ten).scaled(10_000)
  expected = [gap("gold", 20_000_000_000_000_000_000_000)]
  expect ours.differing_keys(theirs) == expected
  expect ours.add("silver", 1) fails TooLarge {}
  expect ours.differing_keys(theirs) == expected
}

test "sketches with different rooms are a mismatch" {
  twenty = Settings { room: 20 }
  var sketch = Sketch(ten)
  expect sketch.differing_keys(Sketch(twenty)) fails Mismatch { ours: ten, theirs: twenty }
  expect sketch.distance(Sketch(twenty)) fails Mismatch { ours: ten, theirs: twenty }
  expect sketch.merge(Sketch(twenty)) fails Mismatch { ours: ten, theirs: twenty }
}

test "equal tallies give an empty list in any order, even with no room" (
  updates: List<(Key, Int)>,
  seed: u64,
) {
  var others = updates + [(:nuts, 77), (:nuts, -77)], rng = random.new(seed)
  rng.shuffle(edit others)

  settings = Settings { ..each(small, roomy, Settings { ..roomy, longest_key: 0 }), seed }
  expect sketch_of(updates, settings).differing_keys(sketch_of(others, settings)) == []
}

test "any list is the true one, and there's one if the keys fit with room to spare" (
  ours: List<(RawKey, Int)>,
  theirs: List<(RawKey, Int)>,
  shared: List<(RawKey, Int)>,
) {
  settings = Settings { ..small, room: each(0, 1, 200), longest_key: each(3, 64) }
  (a, b) = (sketch_of(ours + shared, settings), sketch_of(shared + theirs, settings))
  expected = true_list(ours, theirs)
  listed = a.differing_keys(b)
  if expected.any(entry => entry.key.size > settings.longest_key) {
    expect listed is none
  } else if expected.size <= settings.room.ceil_div(10) or listed is not none {
    expect listed == expected
  }

  expect b.differing_keys(a) == listed.map(keys => keys.map(entry => gap(entry.key, -entry.amount)))
}

test "adding a list's amounts to the second sketch puts it right" (
  ours: List<(Key, i32)>,
  theirs: List<(Key, i32)>,
) {
  first = sketch_of(ours.map(((key, change)) => (key, Int(change))), roomy)
  var second = sketch_of(theirs.map(((key, change)) => (key, Int(change))), roomy)
  keys = first.differing_keys(second) else panic("there's room for all three")
  for entry in keys { second.add(entry.key, Int(entry.amount)) }
  expect first.distance(second).high == 0 and first.differing_keys(second) == []
}

// slow/seeds.stet tries more rooms and many more seeds.
test "as many keys as there's room for are listed for 999 seeds in 1,000" {
  room = each(1, 2, 10, 29, 100)
  updates = List.filled_by(room, number => ("k{number}", 1))
  expected = true_list(updates, [])
  var lists = 0
  for seed in 0..1000 {
    settings = Settings { ..small, seed: u64(seed), room, longest_key: 6 }
    lists += Int(sketch_of(updates, settings).differing_keys(Sketch(settings)) == expected)
  }

  expect lists >= 999
}

test "around the point where the table fills up, a list is whole or missing" {
  var lists = 0
  for count in 40..90 {
    settings = Settings { ..small, room: 10, seed: u64(count) }
    updates = List.filled_by(count, number => ("k{number}", number % 3 * 2 - 3))
    if sketch_of(updates, settings).differing_keys(Sketch(settings)) is some(keys) {
      expect keys == true_list(updates, [])
      lists += 1
    }
  }

  expect 10 <= lists <= 40
}

test "two keys that the rows confuse are still named" {
  ours = sketch_of([("kflabnndjmjkfelo", 9)], ten)
  theirs = sketch_of([("aeianlclngobkcka", 9)], ten)
  expect ours.distance(theirs).high == 0
  expect ours.differing_keys(theirs) == [gap("aeianlclngobkcka", -9), gap("kflabnndjmjkfelo", 9)]
}

test "damage to any one counter gives no list" {
  sketch = sketch_of([("bolts", 2), ("nuts", -1)], roomy)
  for at in 0..sketch.counters.size {
    var counters = copy sketch.counters
    counters[at] += 1
    expect Sketch { ..sketch, counters }.differing_keys(Sketch(roomy)) is none
  }
}

test "a table that's at odds with its rows gives no list" {
  rows = sketch_of([("bolts", 2)], roomy).rows()
  other = sketch_of(each<List<(Key, Int)>>([], [(:bolts, 1)], [(:nuts, 2)]), roomy)
  forged = Sketch { ..other, volume: 2, counters: rows + other.counters[roomy.rows..] }
  expect forged.differing_keys(Sketch(roomy)) is none
}

test "a forged key that's in only some of its cells doesn't keep the listing going" {
  // Taking it out of those leaves its opposite in the others, and taking that out puts it back.
  sketch = sketch_of([("bolts", 100_000_000_000)], roomy).scaled(each(1, 100_000_000_000))
  part_size = (sketch.counters.size - roomy.rows) / 5
  var counters = copy sketch.counters
  for at in roomy.rows + each(1..5) * part_size..counters.size { counters[at] = 0 }
  expect Sketch { ..sketch, counters }.differing_keys(Sketch(roomy)) is none
}

test "the most extreme counters give no list" (seed: u64) {
  limit = max_volume * weights.max_weight
  values: List<i128> = [0, 1, -1, 12, max_volume, -max_volume, limit, -limit]
  var rng = random.new(seed)
  counters = List.filled_by(roomy.counter_count(), _ => values[rng.below(values.size)])
  forged = Sketch { settings: roomy, volume: max_volume, counters }
  expect forged.differing_keys(forged.scaled(each(0, -1))) is none
}

fn named(group: Str, keys: [(Str, i128)]) -> GroupKeys {
  GroupKeys { group, keys: keys.map(((key, amount)) => KeyGap<Text> { key, amount }) }
}

test "one badly drifted group doesn't hide the others" {
  var ours = grouped_of([("tools/saw", 5), ("paint/red", 9), ("loose", 2)], ten)
  for number in 0..10_000 { ours.add("bulk/{number}", 1) }
  theirs = grouped_of([("tools/saw", 8), ("paint/red", 9)], ten)

  bulk = GroupKeys { group: "bulk", keys: none }
  expect ours.differing_keys(theirs)
    == [named("", [("loose", 2)]), bulk, named("tools", [("tools/saw", -3)])]
  expect theirs.differing_keys(ours)
    == [named("", [("loose", -2)]), bulk, named("tools", [("tools/saw", 3)])]
  expect ours.whole().differing_keys(theirs.whole()) is none
}

test "each group has the full room" {
  var sketch = GroupedSketch(ten)
  for number in 0..300 { sketch.add("{number % 30}/{number}", 1) }
  groups = sketch.differing_keys(GroupedSketch(ten))
  expect groups.size == 30 and groups.all(group => group.keys?.size == 10)
}

test "a group's name counts toward its keys' length" {
  settings = Settings { ..ten, longest_key: 9 }
  sketch = grouped_of([("tools/saw", 1), ("paints/red", 1)], settings)
  expect sketch.differing_keys(GroupedSketch(settings))
    == [GroupKeys { group: "paints", keys: none }, named("tools", [("tools/saw", 1)])]
}

test "with no room, the groups that differ are still given" {
  ours = grouped_of([("tools/saw", 1), ("paint/red", 4), ("paint/red", -4)], small)
  expect ours.differing_keys(ours) == []
  expect ours.differing_keys(GroupedSketch(small)) == [GroupKeys { group: "tools", keys: none }]
}

test "grouped sketches with different rooms are a mismatch, even with no updates" {
  theirs = each(Settings {}, Settings { room: 20 }, Settings { ..ten, longest_key: 8 })
  expect GroupedSketch(ten).differing_keys(GroupedSketch(theirs)) fails Mismatch {
    ours: ten,
    theirs,
  }
}

test "each group's list is the true one, however the tallies were put together" (
  ours: List<(Item, i32)>,
  theirs: List<(Item, i32)>,
) {
  settings = Settings { ..small, room: 100, longest_key: 16 }
  var first = GroupedSketch(settings), second = GroupedSketch(settings)
  var updates = Map<Text, List<(Item, Int)>>()
  for (item, change) in ours {
    first.add(item.key, change)
    updates.get_or_insert(item.group, []).push((item, -3 * Int(change)))
  }

  for (item, change) in theirs {
    second.merge(grouped_of([(item, Int(change))], settings))
    updates.get_or_insert(item.group, []).push((item, -Int(change)))
  }

  var expected = List<GroupKeys>()
  for group in updates.keys().sorted() {
    keys = true_list(updates[group], [])
      .map(entry => KeyGap<Text> { key: entry.key.utf8_lossy(), amount: entry.amount })
    if not keys.is_empty() { expected.push(GroupKeys { group, keys }) }
  }

  a = bytes.try_decode<GroupedSketch>(bytes.encode(first.scaled(-3))) else panic("it's a real one")
  b = json.try_decode<GroupedSketch>(json.encode(second)) else panic("it's a real one")
  expect a.differing_keys(b) == expected
}

test "a forged group that holds another's key, or one that isn't text, can't be listed" {
  key = each(concat(["paint/red"]), concat(["tools"]), concat(["tools/"]) + [255])
  groups = Map<Text, Sketch>.of_pairs([("tools", sketch_of([(RawKey { bytes: key }, 1)], ten))])
  expect GroupedSketch { settings: ten, groups }.differing_keys(GroupedSketch(ten))
    == [GroupKeys { group: "tools", keys: none }]
}
