import ./tallygap { Settings, Sketch }

// With so few keys, updates often meet.
pub type Key = bolts | nuts | washers

pub const small = Settings { rows: 64 }
pub const roomy = Settings { rows: 64, room: 3, longest_key: 12 }

pub fn sketch_of(updates: [(Key, Int)], settings: Settings = small) -> Sketch {
  var sketch = Sketch(settings)
  for (key, change) in updates { sketch.add(key.name, change) }
  sketch
}

// The exact gap, worked out from the whole tallies.
pub fn true_gap(ours: [(Key, Int)], theirs: [(Key, Int)]) -> i128 {
  var differences = Map<Key, i128>(), gap: i128 = 0
  for (key, change) in ours { differences.get_or_insert(key, 0) += change }
  for (key, change) in theirs { differences.get_or_insert(key, 0) -= change }
  for _, difference in differences { gap += difference.abs() }
  gap
}
