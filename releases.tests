// Messages to and from other releases.
//
// Real releases wrote the files in golden/, and the comment above each says which. Other machines
// may still run them, so if one of these tests fails, mend the code and leave the files as they
// are.

import ./helpers { Bits, Item, Near, grouped_of, seed_of, sketch_of, small }

// The first version wrote these four.
const plain_bytes: [u8] = embed "golden/plain.bin"
const plain_json: Str = embed "golden/plain.json"
const grouped_bytes: [u8] = embed "golden/grouped.bin"
const grouped_json: Str = embed "golden/grouped.json"

const golden_settings = Settings { rows: 65, seed: 0xfedc_ba98_7654_3210 }

const golden_updates: List<(Str, Int)> = [
  ("tools/saw", Int.max_value()),
  ("paint/grün", -7),
  ("", 3),
]

// The one change since then is that a seed this large is in quotes.
fn as_written_today(first: Str) -> Text {
  first.replace(`"seed":18364758544493064720`, `"seed":"18364758544493064720"`)
}

test "a sketch is made, written and read as it was in the first version" {
  sketch = sketch_of(golden_updates, golden_settings)
  expect bytes.encode(sketch) == plain_bytes
  expect json.encode(sketch) == as_written_today(plain_json)
  expect bytes.try_decode<Sketch>(plain_bytes) == sketch
  expect json.try_decode<Sketch>(plain_json) == sketch
}

test "a grouped sketch is made, written and read as it was in the first version" {
  sketch = grouped_of(golden_updates, golden_settings)
  expect bytes.encode(sketch) == grouped_bytes
  expect json.encode(sketch) == as_written_today(grouped_json)
  expect bytes.try_decode<GroupedSketch>(grouped_bytes) == sketch
  expect json.try_decode<GroupedSketch>(grouped_json) == sketch
}

test "a sketch from the first version has no room, so it can only list no keys" {
  sketch = bytes.try_decode<Sketch>(plain_bytes) else panic("it's a real one")
  expect sketch.settings.room == 0 and sketch.settings.longest_key == 64
  expect sketch.differing_keys(sketch) == []
  expect sketch.differing_keys(Sketch(sketch.settings)) is none
}

// This one was written by the first version that had room.
const room_bytes: [u8] = embed "golden/room.bin"

test "a sketch with room is made, written and read as it was when room was added" {
  settings = Settings { ..golden_settings, room: 3, longest_key: 11 }
  sketch = grouped_of(golden_updates, settings)
  expect bytes.encode(sketch) == room_bytes
  expect bytes.try_decode<GroupedSketch>(room_bytes) == sketch
}

// Each of these folders has the lists that one release wrote. f1a99b2 is the last one before there
// was room, and 704dbf4 is a later one.
const early_days: [u8] = embed "golden/f1a99b2/days.bin"
const early_site: [u8] = embed "golden/f1a99b2/site.bin"
const early_grouped: [u8] = embed "golden/f1a99b2/grouped_days.bin"
const later_days: [u8] = embed "golden/704dbf4/days.bin"
const later_site: [u8] = embed "golden/704dbf4/site.bin"
const later_grouped: [u8] = embed "golden/704dbf4/grouped_days.bin"

data Site is Bytes { name: Text, days: List<Sketch> }

fn two_days() -> List<Sketch> {
  [
    sketch_of([("bolts", 700)], Settings {}),
    sketch_of([("bolts", 100), ("nuts", 400)], Settings {}),
  ]
}

fn two_grouped_days() -> List<GroupedSketch> {
  [grouped_of([("tools/saw", 500)], Settings {}), GroupedSketch()]
}

test "a list of sketches is read, whichever release saved it" {
  days = try_decode<List<Sketch>>(each(early_days, later_days)) else panic("it's lost")
  expect days == two_days()
  expect days[0].distance(days[1]) == Distance { estimate: 949, low: 844, high: 1116 }
}

test "a record that holds a list of sketches is read, whichever release saved it" {
  site = try_decode<Site>(each(early_site, later_site))
  expect site == Site { name: "north", days: two_days() }
}

test "a list of grouped sketches is read, whichever release saved it" {
  saved = each(early_grouped, later_grouped)
  days = try_decode<List<GroupedSketch>>(saved) else panic("it's lost")
  expect days == two_grouped_days()
  expect days[0].split(days[1])
    == [GroupGap { group: "tools", distance: Distance { estimate: 550, low: 475, high: 610 } }]
}

test "an old list is read from among other bytes, and a position outside them stays as it was" {
  saved = concat([[1, 2, 3], early_days, [0]])
  var at = 3
  expect try_decode_at<List<Sketch>>(saved, edit at) == two_days() and at == saved.size - 1

  outside = each(-1, saved.size, saved.size + 1)
  at = outside
  expect try_decode_at<List<Sketch>>(saved, edit at) is none and at == outside
}

test "lists are written in the one form that every release can read" {
  expect bytes.encode(two_days()) == later_days
  expect bytes.encode(Site { name: "north", days: two_days() }) == later_site
  expect bytes.encode(two_grouped_days()) == later_grouped
}

// These are the first version's types, so they're written and read just as it did.
data FirstSettings { rows: Size = 1024, seed: u64 = 0 }
data FirstSketch is Bytes, Json { settings: FirstSettings, volume: i128, counters: List<i128> }
data FirstGrouped is Bytes, Json { settings: FirstSettings, groups: Map<Text, FirstSketch> }

fn Settings.as_first(self) -> FirstSettings { FirstSettings { rows: @rows, seed: @seed } }

fn Sketch.as_first(self) -> FirstSketch {
  FirstSketch { settings: @settings.as_first(), volume: @volume, counters: @counters }
}

fn GroupedSketch.as_first(self) -> FirstGrouped {
  groups = Map.of_pairs(@groups.map((group, sketch) => (Text(group), sketch.as_first())))
  FirstGrouped { settings: @settings.as_first(), groups }
}

// Every other kind of value that bytes can hold.
type Other =
  | nothing
  | numbers(Int, u64, F32, F64)
  | text(Text?, List<u8>)
  | packed(List<Int>, List<u16>, List<F64>)
  | records(List<FirstSettings>)

// Each place in which a user might keep sketches, among other data.
data Archive<S: Owned> {
  others: List<Other>,
  last: S?,
  list: List<S>,
  arrays: List<[S; 2]>,
  queue: Deque<S>,
  by_name: Map<Text, List<S>>,
  shelves: List<Shelf<S>>,
}

Archive<S: Bytes<For> + Copy + Owned> is Bytes

data Shelf<S: Owned> { others: List<Other>, held: Held<S> }
type Held<S: Owned> = nothing | lists(List<List<S>>, Int)

fn archive_of<S: Copy + Owned>(sketches: List<S>, others: List<Other>) -> Archive<S> {
  var queue = Deque<S>()
  for sketch in sketches { queue.push_back(sketch) }

  Archive {
    others,
    last: sketches.last(),
    list: sketches,
    arrays: sketches.map(sketch => [sketch, sketches[0]]),
    queue,
    by_name: Map.of_pairs([("north", sketches), ("south", [])]),
    shelves: [
      Shelf { others, held: :lists([sketches, sketches], -1) },
      Shelf { others, held: :nothing },
    ],
  }
}

// Checks that each version reads what the other wrote. Values are compared by their bytes, since a
// NaN isn't equal to itself.
fn cross_read<Today: Bytes<bytes.Anywhere> + Owned, First: Bytes<bytes.Anywhere> + Owned>(
  today: Today,
  first: First,
) {
  (new, saved) = (bytes.encode(today), bytes.encode(first))
  expect try_decode<Today>(each(saved, new)).map(value => bytes.encode(value)) == new
  expect bytes.try_decode<First>(new).map(value => bytes.encode(value)) == saved
}

test "sketches cross between today and the first version, inside any data" (
  tallies: List<List<(Item, Int)>>,
  seed: u64,
  others: List<Other>,
) {
  settings = Settings { ..small, seed }
  if each(true, false) {
    plain = tallies.map(tally => sketch_of(tally, settings))
    cross_read(archive_of(plain, others), archive_of(plain.map(it => it.as_first()), others))
  } else {
    grouped = tallies.map(tally => grouped_of(tally, settings))
    cross_read(archive_of(grouped, others), archive_of(grouped.map(it => it.as_first()), others))
  }
}

test "a long list that the first version saved is read" {
  days = List.filled_by(each(23, 24, 255, 256, 365), day => sketch_of([("bolts", day)], small))
  cross_read(days, days.map(day => day.as_first()))
}

test "old and new lists are read one after another" {
  days: List<Sketch> = [sketch_of([("bolts", 1)], small), sketch_of([("nuts", 2)], small)]
  saved = bytes.encode(days.map(day => day.as_first()))
  journal = saved + bytes.encode(days) + saved

  var at = 0
  for _ in 0..2 { expect try_decode_at<List<Sketch>>(journal, edit at) == days }
  expect try_decode_at<List<GroupedSketch>>(journal, edit at) is none
  expect try_decode_at<List<Sketch>>(journal, edit at) == days and at == journal.size
  expect try_decode_at<List<Sketch>>(journal, edit at) is none
}

test "an old list is refused if it's cut short, runs on or has an impossible sketch" {
  day = sketch_of([("bolts", 1)], small).as_first()
  saved = bytes.encode([day, day])
  expect try_decode<List<Sketch>>(saved) is not none
  for size in 0..saved.size { expect try_decode<List<Sketch>>(saved[..size]) is none }
  expect try_decode<List<Sketch>>(saved + [0]) is none
  expect try_decode<List<Sketch>>(bytes.encode([day, FirstSketch { ..day, volume: 0 }])) is none
}

fn cross_read_json<Today: Json + Owned + Equal, First: Json + Owned + Equal>(
  today: Today,
  first: First,
) {
  expect json.try_decode<Today>(json.encode(first)) == today
  expect json.try_decode<First>(json.encode(today)) == first
}

test "JSON crosses between today and the first version, whatever its seed" (
  updates: List<(Item, Int)>,
  bits: Bits,
  near: Near,
) {
  settings = Settings { ..small, seed: seed_of(bits, near) }
  (plain, grouped) = (sketch_of(updates, settings), grouped_of(updates, settings))
  cross_read_json(plain, plain.as_first())
  cross_read_json(grouped, grouped.as_first())
}
