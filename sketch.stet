// A sketch, and the ways to change one. Its arithmetic is exact, so its counters depend only on the
// tally, and not on the updates that led to it.

part of tallygap

import ./cells { Table }
import ./weights { are_within, safe_limit }

// With fewer rows, the highest confidences couldn't be met by any range.
pub type Rows = Size where it >= 64

// Two sketches can only be compared if these are the same.
pub data Settings {
  rows: Rows = 1024,  // Four times the rows halves the error.
  seed: u64 = 0,
  room: Size = 0,          // How many differing keys a sketch should be able to name.
  longest_key: Size = 64,  // The longest that it can name, in bytes.
} where can_be_counted(rows, Table { seed, room, longest_key })

// No machine has the memory for settings that fail this.
fn can_be_counted(rows: Rows, table: Table) -> Bool { rows + table.size() <= Size.largest() }

fn Settings.table(self) -> Table {
  Table { seed: @seed, room: @room, longest_key: @longest_key }
}

fn Settings.counter_count(self) -> Size { Size(@rows + @table().size()) }

// The most that the sizes of a sketch's updates may add up to. It keeps every counter, and the
// difference between any two, inside an i128.
pub const max_volume: i128 = 10_000_000_000_000_000_000_000

// The call would have taken a sketch past `max_volume`, and has changed nothing.
pub data TooLarge {}

TooLarge is Shown {
  fn text(self) -> Text {
    "the sizes of a sketch's updates can't add up to more than 10^22"
  }
}

// Each counter is the sum, over all keys, of a key's quantity times its weight there. The rows come
// first, and measure distances. Any counters after them are the table that names keys. In this
// package, `at` is the index of any counter, `row` of one in the rows, and `position` of one from
// the start of the table.
pub type Sketch {
  pub readonly settings: Settings,
  pub readonly volume: i128,  // The sum of the sizes of its updates.
  counters: List<i128>,
}
  claim @counters.size == @settings.counter_count()
  claim 0 <= @volume <= max_volume
  claim every counter in @counters {
    -@volume * weights.max_weight <= counter <= @volume * weights.max_weight
  }

fn Sketch.rows(self) -> [i128] { @counters[..@settings.rows] }

// Returns the sketch of an empty tally.
pub fn Sketch.new(settings: Settings = Settings {}) -> Sketch {
  claim never panics
  claim result.settings == settings and result.volume == 0
  claim every counter in result.counters { counter == 0 }

  Sketch { settings, volume: 0, counters: List.filled(settings.counter_count(), i128(0)) }
}

// Increases a key's quantity by `change`, or decreases it if that's negative.
pub fn Sketch.add(edit self, key: [u8], change: Int) fails TooLarge {
  claim never panics
  claim fails == (old @volume + i128(change).abs() > max_volume)
  claim if fails { identical(self, old self) }
  claim if succeeds {
    @settings == old @settings and @volume == old @volume + i128(change).abs()
  }

  claim if succeeds {
    every at, counter in @counters {
      counter == (old @counters)[at] + change * key_weight(@settings, key, at)
    }
  }

  volume = @volume + i128(change).abs()
  if volume > max_volume { fail TooLarge {} }

  rows = @settings.rows
  weights.project(edit @counters[..rows], weights.fingerprint(@settings.seed, key), change)
  @settings.table().add(edit @counters[rows..], key, change)
  @volume = volume
}

// Adds all of another tally to this one, as when each shard or each day has its own sketch.
pub fn Sketch.merge(edit self, other: Sketch) fails Mismatch | TooLarge {
  claim never panics
  claim fails == (old @settings != other.settings or old @volume + other.volume > max_volume)
  claim if fails { identical(self, old self) }
  claim if succeeds {
    @settings == old @settings and @volume == old @volume + other.volume
  }

  claim if succeeds {
    every at, counter in @counters { counter == (old @counters)[at] + other.counters[at] }
  }

  check_match(@settings, other.settings)
  volume = @volume + other.volume
  if volume > max_volume { fail TooLarge {} }

  for at in 0..@counters.size { @counters[at] += other.counters[at] }
  @volume = volume
}

// Returns the sketch of this tally with every quantity multiplied by `factor`. To compare at a
// ratio such as 3 to 2, scale both sides.
pub fn Sketch.scaled(self, factor: Int) -> Sketch fails TooLarge {
  claim never panics
  claim fails == (@volume * i128(factor).abs() > max_volume)
  claim if succeeds {
    result.settings == @settings and result.volume == @volume * i128(factor).abs()
  }

  claim if succeeds {
    every at, counter in result.counters { counter == @counters[at] * factor }
  }

  volume = @volume.checked_mul(i128(factor).abs()) else fail TooLarge {}
  if volume > max_volume { fail TooLarge {} }

  prove every counter in @counters {
    -volume * weights.max_weight <= counter * factor <= volume * weights.max_weight
  }

  Sketch { settings: @settings, volume, counters: @counters.map(counter => counter * factor) }
}

// What one of a key adds to the counter `at`, whether that's a row or is in the table.
spec fn key_weight(settings: Settings, key: [u8], at: Int) -> Int {
  // A proof's lists and numbers have no limits, but no real key or counter is outside these.
  if key.size > Size.max_items() or not (0 <= at < settings.counter_count()) { return 0 }
  if at >= settings.rows { return settings.table().weight(key, at - settings.rows) }
  weights.weight(weights.fingerprint(settings.seed, key), at)
}
