// Sending today's sketches, and refusing bad messages. The tests of other releases' messages are in
// releases.tests, and those of a seed's spelling are in seed_json.tests.

import ./helpers { Item, grouped_of, roomy, sketch_of, small }

fn expect_to_arrive<T: Bytes<bytes.Anywhere> + Json + Owned + Equal>(sent: T) {
  expect bytes.try_decode<T>(bytes.encode(sent)) == sent
  expect json.try_decode<T>(json.encode(sent)) == sent
}

test "a sketch, plain or grouped, arrives with its tally and its settings, as bytes or as JSON" (
  updates: List<(Item, Int)>,
  seed: u64,
) {
  settings = Settings { ..small, seed, room: each(0..=3), longest_key: each(0, 7, 64) }
  expect_to_arrive(sketch_of(updates, settings))
  expect_to_arrive(grouped_of(updates, settings))
}

test "a grouped sketch arrives with its room and longest key, even before it has any updates" {
  var sketch = GroupedSketch(Settings { ..small, room: each(0, 2), longest_key: each(0, 64) })
  expect_to_arrive(sketch)
  sketch.add("tools/saw", 5)
  expect_to_arrive(sketch)
}

test "an empty grouped sketch with more than 2^20 rows arrives" {
  sketch = GroupedSketch(Settings { rows: 1_048_577 })
  expect bytes.try_decode<GroupedSketch>(bytes.encode(sketch)) == sketch
}

test "a message that leaves out the rows or the seed has the default" {
  (header, settings) = each<(Str, Settings)>(
    (`{}`, Settings { rows: 1024, seed: 0 }),
    (`{"seed":7}`, Settings { rows: 1024, seed: 7 }),
    (`{"rows":64}`, Settings { rows: 64, seed: 0 }),
  )

  message = "\{\"settings\":{header},\"groups\":\{}}"
  expect json.try_decode<GroupedSketch>(message) == GroupedSketch(settings)
}

test "with room for 100 keys, even the fullest sketch is under 100 KB" {
  empty = Sketch(Settings { room: 100, seed: u64.max_value() })

  // Both halves of this number take the most bytes that they can.
  counter = max_volume * weights.max_weight - 1
  counters = List.filled(empty.counters.size, counter)
  expect bytes.encode(Sketch { ..empty, volume: max_volume, counters }).size < 90_000
}

fn expect_no_cut_to_arrive<T: Bytes<bytes.Anywhere> + Owned>(sent: T) {
  message = bytes.encode(sent)
  for size in 0..message.size { expect bytes.try_decode<T>(message[..size]) is none }
}

test "a sketch, plain or grouped, is refused if it was cut short" {
  expect_no_cut_to_arrive(sketch_of([("bolts", 5)], small))
  expect_no_cut_to_arrive(grouped_of([("tools/saw", 1), ("paint/red", 2)], small))
}

// Reads the JSON of a sketch whose counters are all the same.
fn received(rows: Int, volume: i128, counters: Size, counter: i128) -> Sketch? {
  list = List.filled(counters, "{counter}").join(",")
  json.try_decode<Sketch>(
    "\{\"settings\":\{\"rows\":{rows},\"seed\":0},\"volume\":{volume},\"counters\":[{list}]}"
  )
}

test "a sketch that no updates could have made is refused" {
  expect received(64, 1, 64, 1) is not none
  expect received(63, 1, 63, 1) is none
  expect received(64, 1, each(0, 63, 65), 1) is none
  expect received(64, each(-1, max_volume + 1, i128.max_value(), i128.min_value()), 64, 0) is none
  expect received(64, 0, 64, 1) is none
  expect received(64, max_volume, 64, each(i128.max_value(), i128.min_value())) is none
}

test "the most extreme sketches that can be received can be compared" {
  limit = max_volume * weights.max_weight
  highest = received(64, max_volume, 64, limit) else panic("it's within the limits")
  lowest = received(64, max_volume, 64, -limit) else panic("it's within the limits")
  expect highest.distance(lowest).estimate == 2 * limit / weights.unit
}

// README.md warns of this.
test "a forged volume is accepted, and uses up the limit of a sketch that merges it" {
  message = json.encode(Sketch()).replace(`"volume":"0"`, "\"volume\":\"{max_volume - 700}\"")
  forged = json.try_decode<Sketch>(message) else panic("it's within the limits")
  expect forged.volume == max_volume - 700 and forged.distance(Sketch()).estimate == 0

  var sketch = sketch_of([("bolts", 700)], Settings {})
  sketch.merge(forged)
  expect sketch.distance(Sketch()).estimate == 694
  expect sketch.add("nuts", 1) fails TooLarge {}
}

// Reads a message of 64 empty rows, and whatever follows them.
fn received_with(rest: [i128]) -> Sketch? {
  counters = List.filled(64, i128(0)) + rest
  Sketch.from_stand_in(Message { settings: Header { rows: 64 }, volume: 0, counters })
}

test "an impossible room or longest key is refused" {
  expect received_with([0, 8]) == Sketch(Settings { ..small, longest_key: 8 })

  impossible = each(-1, (1 << 56) + 1, i128.max_value(), i128.min_value())
  expect received_with([0, impossible]) is none and received_with([impossible, 8]) is none
  expect received_with([8]) is none and received_with([0, 0, 8]) is none
}

test "a few bytes can't ask for a large table" {
  huge = each(1, 1 << 20, 1 << 40, 1 << 56)
  expect received_with([huge, 64]) is none and received_with([1, huge]) is none
  expect received_with([huge, huge]) is none
}

test "a table with too few or too many counters, or an impossible one, is refused" {
  sketch = sketch_of([("bolts", 1)], roomy)
  var message = sketch.stand_in()
  expect Sketch.from_stand_in(message) == sketch

  match each(0..4) {
    0 => _ = message.counters.remove(100)
    1 => message.counters.insert(100, 0)
    2 => message.counters[100] = weights.max_weight + 1
    else => message.counters[100] = i128.min_value()
  }

  expect Sketch.from_stand_in(message) is none
}

test "a grouped sketch whose groups have other settings is refused" {
  sent = json.encode(grouped_of([("tools/saw", 1)], small))
  changed = sent.replace(`"seed":0},"groups"`, `"seed":1},"groups"`)
  expect changed != sent and json.try_decode<GroupedSketch>(changed) is none
}

test "a grouped sketch whose groups disagree on the room or the longest key is refused" {
  other = each(Settings { ..small, room: 1 }, Settings { ..small, longest_key: 8 })
  var sketches = [Sketch(small), Sketch(other)]
  if each(false, true) { sketches.reverse() }

  groups = Map<Text, Sketch>.of_pairs([("paint", sketches[0]), ("tools", sketches[1])])
  expect GroupedSketch.from_stand_in(GroupedMessage { settings: header_of(small), groups }) is none
}

test "a group whose name no key could give is refused" {
  sent = grouped_of([("tools/saw", 1)], small)
  expect json.try_decode<GroupedSketch>(json.encode(sent).replace("tools", "to.ls")) is not none
  expect bytes.try_decode<GroupedSketch>(bytes.encode(sent).replace("tools", "to.ls")) is not none

  name = each("to/ls", "/ools", "tool/")
  expect json.try_decode<GroupedSketch>(json.encode(sent).replace("tools", name)) is none
  expect bytes.try_decode<GroupedSketch>(bytes.encode(sent).replace("tools", name)) is none
}

test "a group that's named twice is refused, so that neither is lost" {
  sent = grouped_of([("tools/saw", 1), ("paint/red", 2)], small)
  expect json.try_decode<GroupedSketch>(json.encode(sent).replace("tools", "paint")) is none
  expect bytes.try_decode<GroupedSketch>(bytes.encode(sent).replace("tools", "paint")) is none
}

// This is sent as a GroupedSketch is, but can hold what one can't.
data Forged is Bytes, Json { settings: Header, groups: Map<Text, Sketch> = Map() }

test "a few bytes can't ask for more than 2^20 rows" {
  rows = each(1_048_576, 1_048_577, 4_000_000_000_000)
  sent = Forged { settings: Header { rows } }
  is_allowed = rows == 1_048_576
  expect (json.try_decode<GroupedSketch>(json.encode(sent)) is not none) == is_allowed
  expect (bytes.try_decode<GroupedSketch>(bytes.encode(sent)) is not none) == is_allowed
}

expect json.try_decode<GroupedSketch>(`{"settings":{"rows":4000000000000,"seed":0},"groups":{}}`)
  is none

test "a small group doesn't vouch for more rows than it has" {
  groups = grouped_of([("tools/saw", 1)], small).groups
  sent = Forged { settings: Header { rows: 4_000_000_000_000 }, groups }
  expect json.try_decode<GroupedSketch>(json.encode(sent)) is none
  expect bytes.try_decode<GroupedSketch>(bytes.encode(sent)) is none
}
