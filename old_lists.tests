import bytes { Bytes }

type Part = nothing | text(Text, Int?) | packed(List<Int>) | points(List<Point>)
data Point { x: Int, y: u64 }
data Record is Bytes { parts: List<Part>, origin: Point }

fn rewritten(saved: [u8]) -> List<u8>? {
  var end = 0
  as_lists = try expanded(saved, edit end)
  if end == saved.size { as_lists } else { none }
}

test "a compact list becomes the ordinary list of its records" (records: List<Point>) {
  saved = bytes.encode(records.map(origin => Record { parts: [], origin }))
  expected = bytes.encode(records.map(origin => Box.of(Record { parts: [], origin })))
  expect rewritten(saved) == expected
}

test "an expanded value reads the same, and is only valid if the original is" (
  records: List<Record>,
  damage: List<(u16, u8)>,
) {
  var saved = bytes.encode(records)
  for (at, byte) in damage.first_items(2) { saved[Int(at) % saved.size] = byte }

  expect bytes.try_decode<List<Record>>(rewritten(saved) else [])
    == bytes.try_decode<List<Record>>(saved)
}

test "a few bytes can't ask for many records" {
  // These are compact lists of 2^40 records, with no names and with one.
  expect rewritten([189, 0, 0, 0, 0, 0, 1, 0]) is none
  expect rewritten([189, 0, 0, 0, 0, 0, 1, 1, 7, 7, 0]) is none
}

test "a million lists, each inside the last, don't overflow the stack" {
  saved = List.filled(1_000_000, list_kind + 1) + [0]
  expect rewritten(saved) == saved
}
