// Reads bytes that any release wrote.

part of tallygap

import ./old_lists

// Reads a sketch, or any value that holds some, from bytes that any release wrote. Use this in
// place of `bytes.try_decode`, which refuses a list of sketches from before there was room.
pub fn try_decode<T: Bytes<bytes.Anywhere> + Owned>(saved: [u8]) -> T? {
  if bytes.try_decode<T>(saved) is some(value) { return value }

  var end = 0
  as_lists = try old_lists.without_tables(saved, edit end)
  if end == saved.size { bytes.try_decode<T>(as_lists) } else { none }
}

// The same for one value among several. If it's read, this moves `at` past it.
pub fn try_decode_at<T: Bytes<bytes.Anywhere> + Owned>(saved: [u8], edit at: Int) -> T? {
  var end = at
  value = bytes.try_decode_at<T>(saved, edit end) else {
    end = at
    try bytes.try_decode<T>(try old_lists.without_tables(saved, edit end))
  }

  at = end
  value
}
