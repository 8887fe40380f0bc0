// The files in golden/ were written by the first version of this package. Other machines may still
// run it, so if one of these tests fails, mend the code and leave the files as they are.
const plain_bytes: [u8] = embed "golden/plain.bin"
const plain_json: Str = embed "golden/plain.json"
const grouped_bytes: [u8] = embed "golden/grouped.bin"
const grouped_json: Str = embed "golden/grouped.json"

const golden_settings = Settings { rows: 65, seed: 0xfedc_ba98_7654_3210 }

const golden_updates: List<(Text, Int)> = [
  ("tools/saw", Int.max_value()),
  ("paint/grün", -7),
  ("", 3),
]

test "a sketch is made, written and read as it was in the first version" {
  var sketch = Sketch(golden_settings)
  for (key, change) in golden_updates { sketch.add(key, change) }

  expect bytes.encode(sketch) == plain_bytes and json.encode(sketch) == plain_json
  expect bytes.try_decode<Sketch>(plain_bytes) == sketch
  expect json.try_decode<Sketch>(plain_json) == sketch
}

test "a grouped sketch is made, written and read as it was in the first version" {
  var sketch = GroupedSketch(golden_settings)
  for (key, change) in golden_updates { sketch.add(key, change) }

  expect bytes.encode(sketch) == grouped_bytes and json.encode(sketch) == grouped_json
  expect bytes.try_decode<GroupedSketch>(grouped_bytes) == sketch
  expect json.try_decode<GroupedSketch>(grouped_json) == sketch
}

test "a sketch from the first version has no room, so it can only list no keys" {
  sketch = bytes.try_decode<Sketch>(plain_bytes) else panic("it's a real one")
  expect sketch.settings.room == 0 and sketch.settings.longest_key == 64
  expect sketch.differing_keys(sketch) == []
  expect sketch.differing_keys(Sketch(sketch.settings)) is none
}

// This one was written by the first version that had room.
const room_bytes: [u8] = embed "golden/room.bin"

test "a sketch with room is made, written and read as it was when room was added" {
  settings = Settings { ..golden_settings, room: 3, longest_key: 11 }
  var sketch = GroupedSketch(settings)
  for (key, change) in golden_updates { sketch.add(key, change) }

  expect bytes.encode(sketch) == room_bytes
  expect bytes.try_decode<GroupedSketch>(room_bytes) == sketch
}
