import ./helpers {
  Bits, Item, Key, Near, Notation, grouped_of, roomy, seed_of, sketch_of, small, through_floats,
}

type Few = Int where 0 <= it <= 3

test "the room and the longest key arrive with a sketch" (updates: List<(Key, Int)>, room: Few) {
  sketch = sketch_of(updates, Settings { ..small, room, longest_key: each(0, 7, 64) })
  expect bytes.try_decode<Sketch>(bytes.encode(sketch)) == sketch
  expect json.try_decode<Sketch>(json.encode(sketch)) == sketch
}

test "they arrive with a grouped sketch too, even before it has any updates" {
  var sketch = GroupedSketch(Settings { ..small, room: each(0, 2), longest_key: each(0, 64) })
  if each(false, true) { sketch.add("tools/saw", 5) }
  expect bytes.try_decode<GroupedSketch>(bytes.encode(sketch)) == sketch
  expect json.try_decode<GroupedSketch>(json.encode(sketch)) == sketch
}

// Reads a message of 64 empty rows, and whatever follows them.
fn received_with(rest: [i128]) -> Sketch? {
  counters = List.filled(64, i128(0)) + rest
  Sketch.from_stand_in(Message { settings: Header { rows: 64 }, volume: 0, counters })
}

test "an impossible room or longest key is refused" {
  expect received_with([0, 8]) == Sketch(Settings { ..small, longest_key: 8 })

  impossible = each(-1, (1 << 56) + 1, i128.max_value(), i128.min_value())
  expect received_with([0, impossible]) is none and received_with([impossible, 8]) is none
  expect received_with([8]) is none and received_with([0, 0, 8]) is none
}

test "a few bytes can't ask for a large table" {
  huge = each(1, 1 << 20, 1 << 40, 1 << 56)
  expect received_with([huge, 64]) is none and received_with([1, huge]) is none
  expect received_with([huge, huge]) is none
}

test "a table with too few or too many counters, or an impossible one, is refused" {
  sketch = sketch_of([("bolts", 1)], roomy)
  var message = sketch.stand_in()
  expect Sketch.from_stand_in(message) == sketch

  match each(0..4) {
    0 => _ = message.counters.remove(100)
    1 => message.counters.insert(100, 0)
    2 => message.counters[100] = weights.max_weight + 1
    else => message.counters[100] = i128.min_value()
  }

  expect Sketch.from_stand_in(message) is none
}

test "with room for 100 keys, even the fullest sketch is under 100 KB" {
  empty = Sketch(Settings { room: 100, seed: u64.max_value() })

  // Both halves of this number take the most bytes that they can.
  counter = max_volume * weights.max_weight - 1
  counters = List.filled(empty.counters.size, counter)
  expect bytes.encode(Sketch { ..empty, volume: max_volume, counters }).size < 90_000
}

test "a grouped sketch whose groups disagree on the room or the longest key is refused" {
  other = each(Settings { ..small, room: 1 }, Settings { ..small, longest_key: 8 })
  var sketches = [Sketch(small), Sketch(other)]
  if each(false, true) { sketches.reverse() }

  groups = Map<Text, Sketch>.of_pairs([("paint", sketches[0]), ("tools", sketches[1])])
  expect GroupedSketch.from_stand_in(GroupedMessage { settings: header_of(small), groups }) is none
}

// These are the first version's types, so they're written and read just as it did.
data FirstSettings { rows: Size = 1024, seed: u64 = 0 }
data FirstSketch is Bytes, Json { settings: FirstSettings, volume: i128, counters: List<i128> }
data FirstGrouped is Bytes, Json { settings: FirstSettings, groups: Map<Text, FirstSketch> }

fn Settings.as_first(self) -> FirstSettings { FirstSettings { rows: @rows, seed: @seed } }

fn Sketch.as_first(self) -> FirstSketch {
  FirstSketch { settings: @settings.as_first(), volume: @volume, counters: @counters }
}

fn GroupedSketch.as_first(self) -> FirstGrouped {
  groups = Map.of_pairs(@groups.map((group, sketch) => (Text(group), sketch.as_first())))
  FirstGrouped { settings: @settings.as_first(), groups }
}

// Every other kind of value that bytes can hold.
type Other =
  | nothing
  | numbers(Int, u64, F32, F64)
  | text(Text?, List<u8>)
  | packed(List<Int>, List<u16>, List<F64>)
  | records(List<FirstSettings>)

// Each place in which a user might keep sketches, among other data.
data Archive<S: Owned> {
  others: List<Other>,
  last: S?,
  list: List<S>,
  arrays: List<[S; 2]>,
  queue: Deque<S>,
  by_name: Map<Text, List<S>>,
  shelves: List<Shelf<S>>,
}

Archive<S: Bytes<For> + Copy + Owned> is Bytes

data Shelf<S: Owned> { others: List<Other>, held: Held<S> }
type Held<S: Owned> = nothing | lists(List<List<S>>, Int)

fn archive_of<S: Copy + Owned>(sketches: List<S>, others: List<Other>) -> Archive<S> {
  var queue = Deque<S>()
  for sketch in sketches { queue.push_back(sketch) }

  Archive {
    others,
    last: sketches.last(),
    list: sketches,
    arrays: sketches.map(sketch => [sketch, sketches[0]]),
    queue,
    by_name: Map.of_pairs([("north", sketches), ("south", [])]),
    shelves: [
      Shelf { others, held: :lists([sketches, sketches], -1) },
      Shelf { others, held: :nothing },
    ],
  }
}

// Checks that each version reads what the other wrote. Values are compared by their bytes, since a
// NaN isn't equal to itself.
fn cross_read<Today: Bytes<bytes.Anywhere> + Owned, First: Bytes<bytes.Anywhere> + Owned>(
  today: Today,
  first: First,
) {
  (new, saved) = (bytes.encode(today), bytes.encode(first))
  expect try_decode<Today>(each(saved, new)).map(value => bytes.encode(value)) == new
  expect bytes.try_decode<First>(new).map(value => bytes.encode(value)) == saved
}

test "sketches cross between today and the first version, inside any data" (
  tallies: List<List<(Item, Int)>>,
  seed: u64,
  others: List<Other>,
) {
  settings = Settings { ..small, seed }
  if each(true, false) {
    plain = tallies.map(tally => sketch_of(tally, settings))
    cross_read(archive_of(plain, others), archive_of(plain.map(it => it.as_first()), others))
  } else {
    grouped = tallies.map(tally => grouped_of(tally, settings))
    cross_read(archive_of(grouped, others), archive_of(grouped.map(it => it.as_first()), others))
  }
}

test "a long list that the first version saved is read" {
  days = List.filled_by(each(23, 24, 255, 256, 365), day => sketch_of([("bolts", day)], small))
  cross_read(days, days.map(day => day.as_first()))
}

test "old and new lists are read one after another" {
  days: List<Sketch> = [sketch_of([("bolts", 1)], small), sketch_of([("nuts", 2)], small)]
  saved = bytes.encode(days.map(day => day.as_first()))
  journal = saved + bytes.encode(days) + saved

  var at = 0
  for _ in 0..2 { expect try_decode_at<List<Sketch>>(journal, edit at) == days }
  expect try_decode_at<List<GroupedSketch>>(journal, edit at) is none
  expect try_decode_at<List<Sketch>>(journal, edit at) == days and at == journal.size
  expect try_decode_at<List<Sketch>>(journal, edit at) is none
}

test "an old list is refused if it's cut short, runs on or has an impossible sketch" {
  day = sketch_of([("bolts", 1)], small).as_first()
  saved = bytes.encode([day, day])
  expect try_decode<List<Sketch>>(saved) is not none
  for size in 0..saved.size { expect try_decode<List<Sketch>>(saved[..size]) is none }
  expect try_decode<List<Sketch>>(saved + [0]) is none
  expect try_decode<List<Sketch>>(bytes.encode([day, FirstSketch { ..day, volume: 0 }])) is none
}

fn after_tool<T: Json + Owned>(value: T, notation: Notation) -> T? {
  json.try_decode<T>(through_floats(json.encode(value), notation))
}

test "a tool that reads floats changes no sketch, whatever its seed" (
  updates: List<(Item, Int)>,
  bits: Bits,
  near: Near,
  notation: Notation,
) {
  settings = Settings { ..each(small, roomy), seed: seed_of(bits, near) }
  (plain, grouped) = (sketch_of(updates, settings), grouped_of(updates, settings))
  expect after_tool(plain, notation) == plain and after_tool(grouped, notation) == grouped
}

fn cross_read_json<Today: Json + Owned + Equal, First: Json + Owned + Equal>(
  today: Today,
  first: First,
) {
  expect json.try_decode<Today>(json.encode(first)) == today
  expect json.try_decode<First>(json.encode(today)) == first
}

test "JSON crosses between today and the first version, whatever its seed" (
  updates: List<(Item, Int)>,
  bits: Bits,
  near: Near,
) {
  settings = Settings { ..small, seed: seed_of(bits, near) }
  (plain, grouped) = (sketch_of(updates, settings), grouped_of(updates, settings))
  cross_read_json(plain, plain.as_first())
  cross_read_json(grouped, grouped.as_first())
}

fn seed_in(number: Str) -> u64? {
  message = "\{\"settings\":\{\"seed\":{number}},\"groups\":\{}}"
  json.try_decode<GroupedSketch>(message)?.settings.seed
}

test "a seed is read exactly or refused" {
  expect seed_in(each("1200", "1200.0", "1.2e+3", "1.2E3")) == 1200
  expect seed_in("9007199254740991.0") == 9007199254740991
  expect seed_in(each("18446744073709551615", `"18446744073709551615"`)) == u64.max_value()

  rounded = ["9007199254740992.0", "1.8364758544493064e19", "18446744073709552000"]
  impossible = ["-1", "1.5", "1e999", "null", "[7]", `""`, `"NaN"`, `"18446744073709551616"`]
  for number in rounded.list() + impossible.list() { expect seed_in(number) is none }
}

// README.md warns of this.
test "a forged volume is accepted, and uses up the limit of a sketch that merges it" {
  message = json.encode(Sketch()).replace(`"volume":"0"`, "\"volume\":\"{max_volume - 700}\"")
  forged = json.try_decode<Sketch>(message) else panic("it's within the limits")
  expect forged.volume == max_volume - 700 and forged.distance(Sketch()).estimate == 0

  var sketch = sketch_of([("bolts", 700)], Settings {})
  sketch.merge(forged)
  expect sketch.distance(Sketch()).estimate == 694
  expect sketch.add("nuts", 1) fails TooLarge {}
}

test "a message that leaves out the rows or the seed has the default" {
  (header, settings) = each<(Str, Settings)>(
    (`{}`, Settings { rows: 1024, seed: 0 }),
    (`{"seed":7}`, Settings { rows: 1024, seed: 7 }),
    (`{"rows":64}`, Settings { rows: 64, seed: 0 }),
  )

  message = "\{\"settings\":{header},\"groups\":\{}}"
  expect json.try_decode<GroupedSketch>(message) == GroupedSketch(settings)
}
