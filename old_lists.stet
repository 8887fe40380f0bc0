// Lets today's reader take the lists of sketches that releases from before there was room saved.
//
// Bytes have two forms for a list of records (`stet doc BYTES.binary`). A table gives the fields'
// names once, and then each record's values. An ordinary list gives each record whole. Any reader
// of a table takes an ordinary list too, but a type that has a stand-in is only read from that.

import bytes
import format { Reader }

// The top three bits of a value's first byte.
const kind_bits: u8 = 0b1110_0000
const integer_kind: u8 = 0
const list_kind: u8 = 96
const record_kind: u8 = 128
const table_kind: u8 = 160
const case_kind: u8 = 192

const name_size = 2

// How a value begins: its kind and a number, such as a list's size.
data Head { spelling: [u8], number: Size } where spelling.size > 0

// A value whose parts are being copied. A table has the head that counts its names, and the names.
data Parent { parts_left: Size, columns: (Head, [u8])? = none }

// Copies the value that starts at `at`, with each table in it as an ordinary list, and moves `at`
// past it. The copy may still be invalid, which is left for its reader to find.
pub fn without_tables(saved: [u8], edit at: Int) -> List<u8>? {
  claim never panics
  claim terminates

  var out = List<u8>(), parents: List<Parent> = [Parent { parts_left: 1 }]
  while parents.pop() is some(parent) {
    decreases 2 * max(saved.size - at, 0) + parents.size

    if parent.parts_left == 0 { continue }
    parents.push(Parent { ..parent, parts_left: parent.parts_left - 1 })
    if parent.columns is some((width, names)) and parent.parts_left % width.number == 0 {
      width.put_as(record_kind, edit out)
      out.extend(names)
    }

    start = at
    kind = (try saved.get(at)) & kind_bits
    if kind == table_kind {
      rows = try read_head(saved, edit at, table_kind)
      width = try read_head(saved, edit at, integer_kind)
      if width.number == 0 { return none }
      names = try read_bytes(saved, edit at, width.number * name_size)
      parts_left = try Size.of(i128(rows.number) * width.number)
      parents.push(Parent { parts_left, columns: (width, names) })
      rows.put_as(list_kind, edit out)
      continue
    }

    if kind == list_kind or kind == record_kind or kind == case_kind {
      parts_left = (try read_head(saved, edit at, kind)).number
      name_count = if kind == record_kind { parts_left } else { Int(kind == case_kind) }
      _ = try read_bytes(saved, edit at, name_count * name_size)
      parents.push(Parent { parts_left })
    } else {
      var input = try bytes.In.of(saved, at)
      _ = try input.skip()
      input.moved(edit at)
      if at <= start { return none }
    }

    out.extend(try saved.slice(start, at))
  }

  out
}

// A number under 24 is in the first byte. From there up, that says how many bytes follow.
fn read_head(saved: [u8], edit at: Int, kind: u8) -> Head? {
  first = try saved.get(at)
  if first & kind_bits != kind { return none }
  low = Int(first & ~kind_bits)
  spelling = try read_bytes(saved, edit at, 1 + max(low - 23, 0))

  var number = if low < 24 { u64(low) } else { 0 }
  for byte in reverse spelling[1..] { number = number <<% 8 | u64(byte) }
  Head { spelling, number: try Size.of(number) }
}

fn read_bytes(saved: [u8], edit at: Int, size: Int) -> [u8]? {
  part = try saved.slice(at, try at.checked_add(size))
  at += size
  part
}

fn Head.put_as(self, kind: u8, edit out: List<u8>) {
  out.push(kind | (@spelling[0] & ~kind_bits))
  out.extend(@spelling[1..])
}
