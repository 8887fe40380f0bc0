// A site with room for about a hundred thousand keys sends small copies to sites that have less.

import bytes
import tallygap { Settings, Sketch }

const key_count = 200_000

// 99,912 / 3 + 16 is a multiple of 100 / 3 + 16, so this can be copied to room for 100.
const large = Settings { rows: 4096, room: 99_912 }

fn key_for(number: Int) -> Text { "item {number}".pad_start(64, '~') }

fn stock(settings: Settings) -> Sketch {
  var sketch = Sketch(settings)
  for number in 0..key_count { sketch.add(key_for(number), number * 7919 % 1_000_000) }
  sketch
}

fn main() -> u8 {
  ours = stock(large)
  for wanted in [Settings {}, Settings { room: 100 }] {
    start = Clock.monotonic()
    shrunk = ours.shrunk(wanted)
    time = Clock.monotonic() - start
    message = bytes.encode(shrunk)
    Console.print("a copy with room for {wanted.room} took {time}, and is {message.size} bytes")

    var theirs = stock(wanted)
    if message != bytes.encode(theirs) { return 1 }

    for lost in 1..=wanted.room { theirs.add(key_for(lost * 1999), -lost) }
    received = bytes.try_decode<Sketch>(message) else panic("it was just encoded")
    keys = received.differing_keys(theirs) else return 1
    if keys.size != wanted.room { return 1 }
  }

  0
}
