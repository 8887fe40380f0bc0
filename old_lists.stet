// Lets today's reader take the lists of sketches that releases from before there was room saved.
//
// Bytes have two forms for a list of records (`stet doc BYTES.binary`). A compact list gives the
// fields' names once, and then each record's values. An ordinary list gives each record whole. Any
// reader of a compact list takes an ordinary one too, but a type that has a stand-in is only read
// from that.

import bytes
import format { Reader }

// The top three bits of a value's first byte.
const kind_bits: u8 = 0b1110_0000
const integer_kind: u8 = 0
const list_kind: u8 = 96
const record_kind: u8 = 128
const compact_kind: u8 = 160
const case_kind: u8 = 192

const name_size = 2

// How a value begins: its kind and a number, such as a list's size.
data Head { spelling: [u8], number: Size } where spelling.size > 0

// The fields' names in a compact list, and the head that counts them.
data Fields { count: Head, names: [u8] } where count.number > 0

// A value whose parts are being copied. A compact list's parts are all of its records' values.
data Parent { parts_left: Size, fields: Fields? = none }

// Copies the value that starts at `at`, with each compact list in it as an ordinary one, and moves
// `at` past it. The copy may still be invalid, which is left for its reader to find.
pub fn expanded(saved: [u8], edit at: Int) -> List<u8>? {
  claim never panics
  claim terminates

  var out = List<u8>(), parents: List<Parent> = [Parent { parts_left: 1 }]
  while parents.pop() is some(parent) {
    decreases 2 * max(saved.size - at, 0) + parents.size

    if parent.parts_left == 0 { continue }
    parents.push(Parent { ..parent, parts_left: parent.parts_left - 1 })
    parent.put_record_start(edit out)

    kind = (try saved.get(at)) & kind_bits
    if kind == compact_kind {
      parents.push(try open_compact_list(saved, edit at, edit out))
    } else if kind == list_kind or kind == record_kind or kind == case_kind {
      parents.push(try open_parent(saved, edit at, kind, edit out))
    } else {
      out.extend(try read_leaf(saved, edit at))
    }
  }

  out
}

// If a compact list's next part is a record's first value, this writes that record's head and
// names.
fn Parent.put_record_start(self, edit out: List<u8>) {
  if @fields is some(fields) and @parts_left % fields.count.number == 0 {
    fields.count.put_as(record_kind, edit out)
    out.extend(fields.names)
  }
}

// Reads all that comes before a compact list's values, and writes an ordinary list's head instead.
fn open_compact_list(saved: [u8], edit at: Int, edit out: List<u8>) -> Parent? {
  records = try read_head(saved, edit at, compact_kind)
  count = try read_head(saved, edit at, integer_kind)
  if count.number == 0 { return none }
  names = try read_bytes(saved, edit at, count.number * name_size)
  parts_left = try Size.of(i128(records.number) * count.number)
  records.put_as(list_kind, edit out)
  Parent { parts_left, fields: Fields { count, names } }
}

// Copies all that comes before the parts of an ordinary list, a record or a case.
fn open_parent(saved: [u8], edit at: Int, kind: u8, edit out: List<u8>) -> Parent? {
  start = at
  parts_left = (try read_head(saved, edit at, kind)).number
  name_count = if kind == record_kind { parts_left } else { Int(kind == case_kind) }
  _ = try read_bytes(saved, edit at, name_count * name_size)
  out.extend(try saved.slice(start, at))
  Parent { parts_left }
}

// Reads a value that has no parts, such as a number or a text.
fn read_leaf(saved: [u8], edit at: Int) -> [u8]? {
  start = at
  var input = try bytes.In.of(saved, at)
  _ = try input.skip()
  input.moved(edit at)
  if at > start { saved.slice(start, at) } else { none }
}

// A number under 24 is in the first byte. From there up, that says how many bytes follow.
fn read_head(saved: [u8], edit at: Int, kind: u8) -> Head? {
  first = try saved.get(at)
  if first & kind_bits != kind { return none }
  low = Int(first & ~kind_bits)
  spelling = try read_bytes(saved, edit at, 1 + max(low - 23, 0))

  var number = if low < 24 { u64(low) } else { 0 }
  for byte in reverse spelling[1..] { number = number <<% 8 | u64(byte) }
  Head { spelling, number: try Size.of(number) }
}

fn read_bytes(saved: [u8], edit at: Int, size: Int) -> [u8]? {
  part = try saved.slice(at, try at.checked_add(size))
  at += size
  part
}

fn Head.put_as(self, kind: u8, edit out: List<u8>) {
  out.push(kind | (@spelling[0] & ~kind_bits))
  out.extend(@spelling[1..])
}
