// Compares two tallies of three million keys. Every key differs by the same small amount, which is
// the hardest case for the weights' tails.

import bytes
import tallygap { Settings, Sketch }

const key_count = 3_000_000

// A quarter of the usual rows keeps this quick when it isn't optimized.
const settings = Settings { rows: 256 }

fn main() -> u8 {
  start = Clock.monotonic()
  var ours = Sketch(settings), theirs = Sketch(settings)
  for key in 0..key_count {
    quantity = key * 7919 % 1_000_000
    ours.add("item {key}", quantity)
    theirs.add("item {key}", quantity + if key % 3 == 0 { 2 } else { -2 })
  }

  Console.print("{2 * key_count} updates took {Clock.monotonic() - start}")

  message = bytes.encode(theirs)
  received = bytes.try_decode<Sketch>(message) else panic("it was just encoded")
  distance = ours.distance(received)
  Console.print("a sketch of {message.size} bytes gave {distance}")

  gap = 2 * key_count
  is_right = distance.low <= gap <= distance.high and distance.high < 2 * distance.low
  if is_right and message.size < 3000 { 0 } else { 1 }
}
