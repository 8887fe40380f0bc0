import ./helpers { Item, Key, RawKey, grouped_of, roomy, sketch_of, small, ten }

const defaults = Settings {}
const large = Settings { rows: 4096, room: 10 }

const first_updates: List<(Key, Int)> = [(:bolts, 900), (:bolts, -200), (:washers, 50)]
const second_updates: List<(Key, Int)> = [(:washers, 50), (:bolts, 100), (:nuts, 400)]

const their_list: List<KeyGap<List<u8>>> = [
  KeyGap { key: "bolts".bytes, amount: 600 },
  KeyGap { key: "nuts".bytes, amount: -400 },
]

test "copies with fewer rows and no room are compared, and the originals stay as they were" {
  first = sketch_of(first_updates, large)
  second = sketch_of(second_updates, large)
  expect first.shrunk(defaults).distance(second.shrunk(defaults))
    == Distance { estimate: 949, low: 844, high: 1116 }

  tiny = Settings { rows: 65 }
  expect first.shrunk(tiny).distance(second.shrunk(tiny))
    == Distance { estimate: 1098, low: 528, high: 1792 }
  expect first.distance(second) == Distance { estimate: 999, low: 942, high: 1066 }
}

test "copies that keep their room list keys, and take updates that the originals don't" {
  first = sketch_of(first_updates, large)
  second = sketch_of(second_updates, large)
  wanted = Settings { ..ten, rows: 256 }
  ours = first.shrunk(wanted)
  var theirs = second.shrunk(wanted)
  expect ours.distance(theirs) == Distance { estimate: 910, low: 720, high: 1346 }
  expect ours.differing_keys(theirs) == their_list

  theirs.add("bolts", 600)
  theirs.add("nuts", -400)
  expect ours.distance(theirs).high == 0 and ours.differing_keys(theirs) == []
  expect first.differing_keys(second) == their_list
}

test "a site that has moved to larger settings sends a copy to one that hasn't" {
  set_time_limit(120s)
  var first = Sketch(Settings { rows: 4096, room: 1000, longest_key: 20 }), second = Sketch()
  for number in 0..100_000 {
    first.add("k{number}", 50)
    second.add("k{number}", 50)
  }

  second.add("k77", -4000)
  expect first.distance(second) fails Mismatch { .. }

  message = bytes.encode(first.shrunk(defaults))
  expect message.size < 7000 and bytes.encode(first).size > 70_000

  received = bytes.try_decode<Sketch>(message) else panic("it was just encoded")
  expect received.distance(second) == Distance { estimate: 4034, low: 3502, high: 4534 }
  expect received.compare(second, 3000) == :above and received.differing_keys(second) is none
}

test "a copy with another seed, more rows or more room is a mismatch that gives both settings" {
  sketch = sketch_of([("bolts", 7)], ten)
  wanted = each(
    Settings { ..ten, seed: 1 },
    Settings { ..ten, rows: 2048 },
    Settings { ..ten, room: 20 },
    Settings { ..ten, room: 11 },
    Settings { seed: 1 },
    Settings { rows: 1025 },
  )

  expect sketch.shrunk(wanted) fails Mismatch { ours: ten, theirs: wanted }
  expect sketch == sketch_of([("bolts", 7)], ten)
}

test "a sketch with no room can't be given any" {
  expect Sketch().shrunk(Settings { rows: 64, room: 1 }) fails Mismatch { .. }
}

test "a copy with a sketch's own settings is equal to it" {
  sketch = sketch_of([("bolts", 7)], each(ten, defaults, Settings { longest_key: 3 }))
  same = sketch.shrunk(sketch.settings)
  expect same == sketch and same.distance(sketch).high == 0 and same.differing_keys(sketch) == []
}

test "a copy has used as much of its limit as the original" {
  var sketch = Sketch(ten)
  sketch.add("gold", Int(10).pow(18))
  var full = sketch.scaled(10_000).shrunk(small)
  expect full.add("silver", 1) fails TooLarge {}
}

test "a copy is the sketch that its settings would have made" (
  updates: List<(Key, Int)>,
  seed: u64,
) {
  sketch = sketch_of(updates, Settings { ..roomy, rows: 70, seed })
  (room, longest_key) = each<(Size, Size)>((3, 12), (0, 0), (0, 12), (0, 64), (0, 1000))
  wanted = Settings { rows: each(64, 67, 70), seed, room, longest_key }
  expect sketch.shrunk(wanted) == sketch_of(updates, wanted)
}

// A key that's longer than either limit is spelled differently in the two tables, so it wouldn't
// cancel against the same key in a sketch that was started with the copy's settings.
test "a copy with room can't have another longest key" {
  wanted = Settings { ..roomy, longest_key: each(0, 6, 11, 13) }
  expect sketch_of([("washers", 1)], roomy).shrunk(wanted) fails Mismatch {
    ours: roomy,
    theirs: wanted,
  }
}

// Tables with room for 240 have 96 cells in each part, and these rooms have 16, 24, 32, 48 or 96.
const wide = Settings { rows: 70, room: 240, longest_key: 7 }
const rooms_in_wide: List<Size> = [1, 2, 24, 25, 26, 48, 49, 50, 96, 97, 98, 240]

test "a copy with less room is the sketch that its settings would have made" (
  updates: List<(RawKey, Int)>,
  seed: u64,
) {
  wanted = Settings { ..wide, rows: 64, seed, room: each(2, 25, 96) }
  expect sketch_of(updates, Settings { ..wide, seed }).shrunk(wanted) == sketch_of(updates, wanted)
}

// Far more keys than the room, of which half are too long to name.
fn crowded(settings: Settings) -> Sketch {
  var sketch = Sketch(settings)
  for number in 0..2000 { sketch.add("key {number}", number - 700) }
  sketch
}

test "every lesser room is either a mismatch, or lists against a sketch that was started with it" {
  sketch = crowded(wide)
  for room in 1..=wide.room {
    wanted = Settings { ..wide, room }
    if not rooms_in_wide.has(room) {
      expect sketch.shrunk(wanted) fails Mismatch { ours: wide, theirs: wanted }
      continue
    }

    var started = crowded(wanted)
    expect sketch.shrunk(wanted).differing_keys(started) == []
    started.add("bolts", -600)
    expect sketch.shrunk(wanted).differing_keys(started) == [their_list[0]]
  }
}

test "a forged sketch whose cells add up to too much has no copy with less room" {
  empty = Sketch(Settings { ..small, room: each(48, 3024) })
  counter = each(1, -1) * max_volume * weights.max_weight
  forged = Sketch {
    ..empty,
    volume: max_volume,
    counters: List.filled(empty.counters.size, counter),
  }

  expect bytes.try_decode<Sketch>(bytes.encode(forged)) == forged

  wanted = Settings { ..small, room: 1 }
  expect forged.shrunk(wanted) fails Mismatch { ours: forged.settings, theirs: wanted }
  expect forged.shrunk(forged.settings) == forged and forged.shrunk(small).volume == max_volume
}

test "the fullest real sketch has a copy with less room" {
  wanted = Settings { ..wide, room: 1 }
  updates =
    List.filled_by(100, byte => (RawKey { bytes: List.filled(7, u8(255 - byte)) }, Int(10).pow(16)))
  (sketch, started) = (sketch_of(updates, wide), sketch_of(updates, wanted))
  expect sketch.scaled(10_000).shrunk(wanted) == started.scaled(10_000)
}

test "grouped copies are split, and their wholes are the copies of the originals' wholes" {
  first = grouped_of([("tools/saw", 500), ("paint/red", 9), ("loose", 20)], ten)
  second = grouped_of([("tools/saw", 800), ("paint/red", 9)], ten)
  wanted = Settings { rows: 256 }
  ours = first.shrunk(wanted)
  theirs = second.shrunk(wanted)
  expect ours.split(theirs) == [
    GroupGap { group: "tools", distance: Distance { estimate: 355, low: 288, high: 427 } },
    GroupGap { group: "", distance: Distance { estimate: 20, low: 15, high: 28 } },
  ]

  whole = Distance { estimate: 371, low: 313, high: 468 }
  expect ours.whole().distance(theirs.whole()) == whole
  expect first.whole().shrunk(wanted).distance(second.whole().shrunk(wanted)) == whole
}

test "a copy of a grouped sketch with no updates can be sent, whether it had groups or not" {
  wanted = each(defaults, Settings { longest_key: 8 })
  sent = GroupedSketch(each(ten, defaults)).shrunk(wanted)
  received = json.try_decode<GroupedSketch>(json.encode(sent)) else panic("it was just encoded")
  expect received == sent and received.split(GroupedSketch(wanted)) == []
  expect bytes.try_decode<GroupedSketch>(bytes.encode(sent)) == sent
}

test "a grouped copy can't have another seed, more rows or more room, even with no groups" {
  sketch = grouped_of(if each(false, true) { [("tools/saw", 1)] } else { [] }, defaults)
  wanted = each(Settings { seed: 1 }, Settings { rows: 2048 }, ten)
  expect sketch.shrunk(wanted) fails Mismatch { ours: defaults, theirs: wanted }
}

test "a grouped copy with its own settings is equal to it" {
  sketch = grouped_of(if each(false, true) { [("tools/saw", 1)] } else { [] }, each(small, roomy))
  expect sketch.shrunk(sketch.settings) == sketch

  // This one has no group "", though a new sketch with its settings would.
  other = grouped_of([("tools/saw", 1)], small).shrunk(Settings { ..small, longest_key: 8 })
  expect other.shrunk(other.settings) == other
}

test "each group of a copy has used as much of its limit as the original's" {
  large_gold = grouped_of([("metal/gold", Int(10).pow(18)), ("paint/red", 1)], ten)
  var full = large_gold.scaled(10_000).shrunk(small)
  expect full.add("metal/silver", 1) fails TooLarge {}

  full.add("paint/red", 1)
  expect full.groups.get("paint")?.volume == 10_001
}

test "a grouped copy is used just as a sketch that was started with its settings" (
  ours: List<(Item, Int)>,
  theirs: List<(Item, Int)>,
) {
  wanted = each(small, roomy, Settings { ..small, longest_key: 100 })
  var shrunk = grouped_of(ours, Settings { ..roomy, rows: 70, room: 54 }).shrunk(wanted)
  started = grouped_of(ours, wanted)
  other = grouped_of(theirs, wanted)
  expect shrunk.split(other) == started.split(other)
  expect shrunk.differing_keys(other) == started.differing_keys(other)

  shrunk.merge(other)
  expect shrunk.scaled(-3).whole() == grouped_of(ours + theirs, wanted).scaled(-3).whole()
}

// README.md warns of this.
test "a grouped copy with no room names a group whose updates canceled, but none of its keys" {
  sketch = grouped_of([("bob@example.com/orders", 5), ("bob@example.com/orders", -5)], ten)
  message = json.encode(sketch.shrunk(Settings {}))
  expect json.parse(message).at("groups").at("bob@example.com").at("volume").text() == "10"
  expect not message.contains("orders")
}

test "a refused copy's text gives each setting that differs, but not the seeds" {
  sketch = Sketch(Settings { rows: 256, seed: 7, room: 10, longest_key: 8 })
  text = {
    _ = sketch.shrunk(defaults)
    "it was copied"
  } catch mismatch {
    "{mismatch}"
  }

  expect text
    == "a sketch with 256 rows and room for 10 and a longest key of 8 doesn't match one with "
      + "1024 rows and room for 0 and a longest key of 64 and another seed"
}

test "a copy of a copy is the original's own copy, but fewer rooms are within its reach" {
  original = sketch_of([("bolts", 700)], Settings { room: 240 })
  halved = original.shrunk(Settings { room: 48 })
  one = Settings { room: 1 }
  expect halved.shrunk(one) == original.shrunk(one)
  expect halved.shrunk(one).differing_keys(Sketch(one))
    == [KeyGap<List<u8>> { key: "bolts".bytes, amount: 700 }]

  wanted = Settings { room: 24 }
  expect original.shrunk(wanted).settings == wanted
  expect halved.shrunk(wanted) fails Mismatch { ours: halved.settings, theirs: wanted }
}
