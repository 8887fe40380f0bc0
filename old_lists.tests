import bytes { Bytes }

type Part = nothing | text(Text, Int?) | packed(List<Int>) | points(List<Point>)
data Point { x: Int, y: u64 }
data Row is Bytes { parts: List<Part>, origin: Point }

fn rewritten(saved: [u8]) -> List<u8>? {
  var end = 0
  as_lists = try without_tables(saved, edit end)
  if end == saved.size { as_lists } else { none }
}

test "a table becomes the ordinary list of its records" (rows: List<Point>) {
  saved = bytes.encode(rows.map(origin => Row { parts: [], origin }))
  expected = bytes.encode(rows.map(origin => Box.of(Row { parts: [], origin })))
  expect rewritten(saved) == expected
}

test "the copy has the same value, and is only valid if the original is" (
  rows: List<Row>,
  damage: List<(u16, u8)>,
) {
  var saved = bytes.encode(rows)
  for (at, byte) in damage.first_items(2) { saved[Int(at) % saved.size] = byte }

  expect bytes.try_decode<List<Row>>(rewritten(saved) else []) == bytes.try_decode<List<Row>>(saved)
}

test "a few bytes can't ask for many records" {
  // These are tables of 2^40 rows, with no names and with one.
  expect rewritten([189, 0, 0, 0, 0, 0, 1, 0]) is none
  expect rewritten([189, 0, 0, 0, 0, 0, 1, 1, 7, 7, 0]) is none
}

test "a million lists, each inside the last, don't overflow the stack" {
  saved = List.filled(1_000_000, list_kind + 1) + [0]
  expect rewritten(saved) == saved
}
