// Lists a hundred thousand keys of the longest size, from a sketch that was sent.

import bytes
import tallygap { Settings, Sketch }

const key_count = 100_000
const settings = Settings { room: key_count }

fn key_for(number: Int) -> Text { "item {number}".pad_end(64, '.') }

// The amounts fall, so the list should have the keys in order.
fn amount_for(number: Int) -> Int {
  (key_count - number) * 1_000_000_007 * if number % 2 == 0 { 1 } else { -1 }
}

fn main() -> u8 {
  var sketch = Sketch(settings)
  for number in 0..key_count { sketch.add(key_for(number), amount_for(number)) }
  message = bytes.encode(sketch)
  received = bytes.try_decode<Sketch>(message) else panic("it was just encoded")

  start = Clock.monotonic()
  keys = received.differing_keys(Sketch(settings)) else return 1
  time = Clock.monotonic() - start
  Console.print("{keys.size} keys were listed from {message.size} bytes in {time}")

  for number, gap in keys {
    if gap.key != key_for(number).bytes or gap.amount != amount_for(number) { return 1 }
  }

  if keys.size == key_count { 0 } else { 1 }
}
