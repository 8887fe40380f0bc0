import ./tallygap { Settings, Sketch }

// With so few keys, updates often meet.
pub type Key = bolts | nuts | washers

pub const small = Settings { rows: 64 }
pub const roomy = Settings { rows: 64, room: 3, longest_key: 12 }

pub fn sketch_of(updates: [(Key, Int)], settings: Settings = small) -> Sketch {
  var sketch = Sketch(settings)
  for (key, change) in updates { sketch.add(key.name, change) }
  sketch
}

// The exact gap, worked out from the whole tallies.
pub fn true_gap(ours: [(Key, Int)], theirs: [(Key, Int)]) -> i128 {
  var differences = Map<Key, i128>(), gap: i128 = 0
  for (key, change) in ours { differences.get_or_insert(key, 0) += change }
  for (key, change) in theirs { differences.get_or_insert(key, 0) -= change }
  for _, difference in differences { gap += difference.abs() }
  gap
}

// How a tool prints a float that's a whole number, as in 1200, 1200.0 or 1.2e3.
pub type Notation = whole | with_point | scientific

// Returns JSON as a tool would that reads each bare number as the nearest 64-bit float. No string
// in it may have an escaped quote.
pub fn through_floats(text: Str, notation: Notation = :whole) -> Text {
  var out = "", digits = "", is_quoted = false
  for c in text.chars {
    if c.is_digit() and not is_quoted {
      digits.push_char(c)
      continue
    }

    if digits.to_float() is some(number) { out.add(printed(number, notation)) }
    digits.clear()
    if c == '"' { is_quoted = not is_quoted }
    out.push_char(c)
  }

  out
}

// As Java does, a tool only turns to scientific notation from ten million up.
fn printed(number: F64, notation: Notation) -> Text {
  digits = number.to_fixed(0)
  match notation {
    :whole => digits
    :scientific if digits.size > 7 => "{digits[..1]}.{digits[1..]}e{digits.size - 1}"
    else => "{digits}.0"
  }
}
