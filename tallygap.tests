import ./helpers { grouped_of, sketch_of, through_floats }

// The files in golden/ were written by the first version of this package. Other machines may still
// run it, so if one of these tests fails, mend the code and leave the files as they are.
const plain_bytes: [u8] = embed "golden/plain.bin"
const plain_json: Str = embed "golden/plain.json"
const grouped_bytes: [u8] = embed "golden/grouped.bin"
const grouped_json: Str = embed "golden/grouped.json"

const golden_settings = Settings { rows: 65, seed: 0xfedc_ba98_7654_3210 }

const golden_updates: List<(Str, Int)> = [
  ("tools/saw", Int.max_value()),
  ("paint/grün", -7),
  ("", 3),
]

// The one change since then is that a seed this large is in quotes.
fn as_written_today(first: Str) -> Text {
  first.replace(`"seed":18364758544493064720`, `"seed":"18364758544493064720"`)
}

test "a sketch is made, written and read as it was in the first version" {
  sketch = sketch_of(golden_updates, golden_settings)
  expect bytes.encode(sketch) == plain_bytes
  expect json.encode(sketch) == as_written_today(plain_json)
  expect bytes.try_decode<Sketch>(plain_bytes) == sketch
  expect json.try_decode<Sketch>(plain_json) == sketch
}

test "a grouped sketch is made, written and read as it was in the first version" {
  sketch = grouped_of(golden_updates, golden_settings)
  expect bytes.encode(sketch) == grouped_bytes
  expect json.encode(sketch) == as_written_today(grouped_json)
  expect bytes.try_decode<GroupedSketch>(grouped_bytes) == sketch
  expect json.try_decode<GroupedSketch>(grouped_json) == sketch
}

test "a sketch from the first version has no room, so it can only list no keys" {
  sketch = bytes.try_decode<Sketch>(plain_bytes) else panic("it's a real one")
  expect sketch.settings.room == 0 and sketch.settings.longest_key == 64
  expect sketch.differing_keys(sketch) == []
  expect sketch.differing_keys(Sketch(sketch.settings)) is none
}

// This one was written by the first version that had room.
const room_bytes: [u8] = embed "golden/room.bin"

test "a sketch with room is made, written and read as it was when room was added" {
  settings = Settings { ..golden_settings, room: 3, longest_key: 11 }
  sketch = grouped_of(golden_updates, settings)
  expect bytes.encode(sketch) == room_bytes
  expect bytes.try_decode<GroupedSketch>(room_bytes) == sketch
}

// Each of these folders has the lists that one release wrote. f1a99b2 is the last one before there
// was room, and 704dbf4 is a later one.
const early_days: [u8] = embed "golden/f1a99b2/days.bin"
const early_site: [u8] = embed "golden/f1a99b2/site.bin"
const early_grouped: [u8] = embed "golden/f1a99b2/grouped_days.bin"
const later_days: [u8] = embed "golden/704dbf4/days.bin"
const later_site: [u8] = embed "golden/704dbf4/site.bin"
const later_grouped: [u8] = embed "golden/704dbf4/grouped_days.bin"

data Site is Bytes { name: Text, days: List<Sketch> }

fn two_days() -> List<Sketch> {
  [
    sketch_of([("bolts", 700)], Settings {}),
    sketch_of([("bolts", 100), ("nuts", 400)], Settings {}),
  ]
}

fn two_grouped_days() -> List<GroupedSketch> {
  [grouped_of([("tools/saw", 500)], Settings {}), GroupedSketch()]
}

test "a list of sketches is read, whichever release saved it" {
  days = try_decode<List<Sketch>>(each(early_days, later_days)) else panic("it's lost")
  expect days == two_days()
  expect days[0].distance(days[1]) == Distance { estimate: 949, low: 844, high: 1116 }
}

test "so is a record that holds one" {
  site = try_decode<Site>(each(early_site, later_site))
  expect site == Site { name: "north", days: two_days() }
}

test "so is a list of grouped sketches" {
  saved = each(early_grouped, later_grouped)
  days = try_decode<List<GroupedSketch>>(saved) else panic("it's lost")
  expect days == two_grouped_days()
  expect days[0].split(days[1])
    == [GroupGap { group: "tools", distance: Distance { estimate: 550, low: 475, high: 610 } }]
}

test "an old list is read from among other bytes, and a position outside them stays as it was" {
  saved = concat([[1, 2, 3], early_days, [0]])
  var at = 3
  expect try_decode_at<List<Sketch>>(saved, edit at) == two_days() and at == saved.size - 1

  outside = each(-1, saved.size, saved.size + 1)
  at = outside
  expect try_decode_at<List<Sketch>>(saved, edit at) is none and at == outside
}

test "lists are written in the one form that every release can read" {
  expect bytes.encode(two_days()) == later_days
  expect bytes.encode(Site { name: "north", days: two_days() }) == later_site
  expect bytes.encode(two_grouped_days()) == later_grouped
}

const random_seed: u64 = 18364758544493064720

test "a sketch comes through a tool that reads numbers as floats" {
  settings = Settings { seed: random_seed }
  var sent = Sketch(settings)
  sent.add("bolts", 700)

  var received = json.try_decode<Sketch>(through_floats(json.encode(sent))) else panic("refused")
  expect received.settings.seed == random_seed
  expect received.distance(Sketch(settings)) == Distance { estimate: 698, low: 617, high: 803 }
  received.add("bolts", -700)
  expect received.distance(Sketch(settings)).estimate == 0
}

test "so does a grouped sketch with room" {
  var sent = GroupedSketch(Settings { room: 10, seed: each(9007199254740993, u64.max_value()) })
  sent.add("tools/saw", 500)
  received = json.try_decode<GroupedSketch>(through_floats(json.encode(sent)))
  expect received?.split(sent) == []
}
