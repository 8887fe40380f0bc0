// Reads bytes that any release wrote.

part of tallygap

import ./old_lists

// Reads a sketch, or any value that holds some, from bytes that any release wrote. Use this in
// place of `bytes.try_decode`, which refuses a list of sketches from before there was room.
pub fn try_decode<T: Bytes<bytes.Anywhere> + Owned>(saved: [u8]) -> T? {
  if bytes.try_decode<T>(saved) is some(value) { return value }

  var at = 0
  try_decode_old<T>(saved, edit at, must_use_all: true)
}

// The same for one value among several. If it's read, this moves `at` past it.
pub fn try_decode_at<T: Bytes<bytes.Anywhere> + Owned>(saved: [u8], edit at: Int) -> T? {
  var end = at
  value = bytes.try_decode_at<T>(saved, edit end)
    else return try_decode_old<T>(saved, edit at, must_use_all: false)

  at = end
  value
}

// What both fall back on, for a value that may hold old lists. It only moves `at` if that's read.
fn try_decode_old<T: Bytes<bytes.Anywhere> + Owned>(
  saved: [u8],
  edit at: Int,
  must_use_all: Bool,
) -> T? {
  var end = at
  expanded = try old_lists.expanded(saved, edit end)
  if must_use_all and end != saved.size { return none }

  value = try bytes.try_decode<T>(expanded)
  at = end
  value
}
