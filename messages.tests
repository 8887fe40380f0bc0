import ./helpers { Key, sketch_of, small }

type Few = Int where 0 <= it <= 3

test "the room and the longest key arrive with a sketch" (updates: List<(Key, Int)>, room: Few) {
  sketch = sketch_of(updates, Settings { ..small, room, longest_key: each(0, 7, 64) })
  expect bytes.try_decode<Sketch>(bytes.encode(sketch)) == sketch
  expect json.try_decode<Sketch>(json.encode(sketch)) == sketch
}

test "they arrive with a grouped sketch too, even before it has any updates" {
  var sketch = GroupedSketch(Settings { ..small, room: each(0, 2), longest_key: each(0, 64) })
  if each(false, true) { sketch.add("tools/saw", 5) }
  expect bytes.try_decode<GroupedSketch>(bytes.encode(sketch)) == sketch
  expect json.try_decode<GroupedSketch>(json.encode(sketch)) == sketch
}

// Reads a message of 64 empty rows, and whatever follows them.
fn received_with(rest: [i128]) -> Sketch? {
  counters = List.filled(64, i128(0)) + rest
  Sketch.from_stand_in(Message { settings: Header { rows: 64 }, volume: 0, counters })
}

test "an impossible room or longest key is refused" {
  expect received_with([0, 8]) == Sketch(Settings { ..small, longest_key: 8 })

  impossible = each(-1, (1 << 56) + 1, i128.max_value(), i128.min_value())
  expect received_with([0, impossible]) is none and received_with([impossible, 8]) is none
  expect received_with([8]) is none and received_with([0, 0, 8]) is none
}

test "a grouped sketch whose groups disagree on the room or the longest key is refused" {
  other = each(Settings { ..small, room: 1 }, Settings { ..small, longest_key: 8 })
  var sketches = [Sketch(small), Sketch(other)]
  if each(false, true) { sketches.reverse() }

  groups = Map<Text, Sketch>.of_pairs([("paint", sketches[0]), ("tools", sketches[1])])
  expect GroupedSketch.from_stand_in(GroupedMessage { settings: header_of(small), groups }) is none
}
