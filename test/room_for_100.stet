// Names a hundred keys among three million, all of the longest size, from under 100 KB.

import bytes
import tallygap { Settings, Sketch }

const key_count = 3_000_000
const settings = Settings { room: 100 }

fn key_for(number: Int) -> Text { "item {number}".pad_start(64, '~') }

fn main() -> u8 {
  var ours = Sketch(settings)
  for number in 0..key_count { ours.add(key_for(number), number * 7919 % 1_000_000) }

  var theirs = copy ours
  for lost in 1..=100 { theirs.add(key_for(lost * 29_989), -lost) }
  message = bytes.encode(theirs)
  received = bytes.try_decode<Sketch>(message) else panic("it was just encoded")

  keys = ours.differing_keys(received) else return 1
  Console.print("a sketch of {message.size} bytes named {keys.size} keys")
  for at, gap in keys {
    lost = 100 - at
    if gap.key != key_for(lost * 29_989).bytes or gap.amount != lost { return 1 }
  }

  if keys.size == 100 and message.size < 100_000 { 0 } else { 1 }
}
