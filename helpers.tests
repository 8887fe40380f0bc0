import ./tallygap { GroupedSketch, Settings, Sketch }

pub const small = Settings { rows: 64 }
pub const roomy = Settings { rows: 64, room: 3, longest_key: 12 }
pub const ten = Settings { room: 10 }

// Keys for generated tallies. With so few, updates often meet.
pub type Key = bolts | nuts | washers

// The same for grouped tallies. "tools/washers" is too long for `roomy`.
pub table Item | key: Str        | group: Str {
  saw          | "tools/saw"     | "tools"
  awl          | "tools/awl"     | "tools"
  nested       | "tools/a/b"     | "tools"
  long         | "tools/washers" | "tools"
  red          | "paint/red"     | "paint"
  blue         | "paint/blue"    | "paint"
  green        | "grün/moss"     | "grün"
  loose        | "tools"         | ""
  nuts         | "nuts"          | ""
  rooted       | "/saw"          | ""
}

// Any bytes at all.
pub data RawKey { bytes: List<u8> }

// An update's key may be written out as text, or be any of those.
pub trait AsKey { key_bytes(self) -> [u8] }

pub Str is AsKey {
  fn key_bytes(self) -> [u8] { @bytes }
}

pub Text is AsKey {
  fn key_bytes(self) -> [u8] { @bytes }
}

pub RawKey is AsKey {
  fn key_bytes(self) -> [u8] { @bytes[..] }
}

pub Key is AsKey {
  fn key_bytes(self) -> [u8] { @name.bytes }
}

pub Item is AsKey {
  fn key_bytes(self) -> [u8] { @key.bytes }
}

pub fn sketch_of<K: AsKey>(updates: [(K, Int)], settings: Settings) -> Sketch {
  var sketch = Sketch(settings)
  for (key, change) in updates { sketch.add(key.key_bytes(), change) }
  sketch
}

pub fn grouped_of<K: AsKey>(updates: [(K, Int)], settings: Settings) -> GroupedSketch {
  var sketch = GroupedSketch(settings)
  for (key, change) in updates {
    sketch.add(key.key_bytes().utf8() else panic("a grouped key has to be text"), change)
  }

  sketch
}

// The exact gap, worked out from the whole tallies.
pub fn true_gap(ours: [(Key, Int)], theirs: [(Key, Int)]) -> i128 {
  var differences = Map<Key, i128>(), gap: i128 = 0
  for (key, change) in ours { differences.get_or_insert(key, 0) += change }
  for (key, change) in theirs { differences.get_or_insert(key, 0) -= change }
  for _, difference in differences { gap += difference.abs() }
  gap
}

// Seeds are drawn evenly by their number of bits, and often next to a power of two.
pub type Bits = Int where 0 <= it <= 63
pub type Near = random(u64) | under | at | over

pub fn seed_of(bits: Bits, near: Near) -> u64 {
  power = u64(1) << bits
  match near {
    :random(number) => power + (number *% 0x9e37_79b9_7f4a_7c15) % power
    :under => power - 1
    :at => power
    :over => power + 1
  }
}
