import ./helpers { Bits, Item, Near, grouped_of, roomy, seed_of, sketch_of, small }

// How a tool prints a float that's a whole number, as in 1200, 1200.0 or 1.2e3.
type Notation = whole | with_point | scientific

// Returns JSON as a tool would that reads each bare number as the nearest 64-bit float. No string
// in it may have an escaped quote.
fn through_floats(text: Str, notation: Notation = :whole) -> Text {
  var out = "", digits = "", is_quoted = false
  for c in text.chars {
    if c.is_digit() and not is_quoted {
      digits.push_char(c)
      continue
    }

    if digits.to_float() is some(number) { out.add(printed(number, notation)) }
    digits.clear()
    if c == '"' { is_quoted = not is_quoted }
    out.push_char(c)
  }

  out
}

// As Java does, a tool only turns to scientific notation from ten million up.
fn printed(number: F64, notation: Notation) -> Text {
  digits = number.to_fixed(0)
  match notation {
    :whole => digits
    :scientific if digits.size > 7 => "{digits[..1]}.{digits[1..]}e{digits.size - 1}"
    else => "{digits}.0"
  }
}

fn after_tool<T: Json + Owned>(value: T, notation: Notation) -> T? {
  json.try_decode<T>(through_floats(json.encode(value), notation))
}

const random_seed: u64 = 18364758544493064720

test "a sketch comes through a tool that reads numbers as floats" {
  settings = Settings { seed: random_seed }
  sent = sketch_of([("bolts", 700)], settings)
  var received = json.try_decode<Sketch>(through_floats(json.encode(sent))) else panic("refused")
  expect received.settings.seed == random_seed
  expect received.distance(Sketch(settings)) == Distance { estimate: 698, low: 617, high: 803 }
  received.add("bolts", -700)
  expect received.distance(Sketch(settings)).estimate == 0
}

test "a grouped sketch with room comes through a tool that reads numbers as floats" {
  settings = Settings { room: 10, seed: each(9007199254740993, u64.max_value()) }
  sent = grouped_of([("tools/saw", 500)], settings)
  received = json.try_decode<GroupedSketch>(through_floats(json.encode(sent)))
  expect received?.split(sent) == []
}

test "a tool that reads floats changes no sketch, whatever its seed" (
  updates: List<(Item, Int)>,
  bits: Bits,
  near: Near,
  notation: Notation,
) {
  settings = Settings { ..each(small, roomy), seed: seed_of(bits, near) }
  (plain, grouped) = (sketch_of(updates, settings), grouped_of(updates, settings))
  expect after_tool(plain, notation) == plain and after_tool(grouped, notation) == grouped
}

fn seed_in(number: Str) -> u64? {
  message = "\{\"settings\":\{\"seed\":{number}},\"groups\":\{}}"
  json.try_decode<GroupedSketch>(message)?.settings.seed
}

test "a seed is read exactly or refused" {
  expect seed_in(each("1200", "1200.0", "1.2e+3", "1.2E3")) == 1200
  expect seed_in("9007199254740991.0") == 9007199254740991
  expect seed_in(each("18446744073709551615", `"18446744073709551615"`)) == u64.max_value()

  rounded = ["9007199254740992.0", "1.8364758544493064e19", "18446744073709552000"]
  impossible = ["-1", "1.5", "1e999", "null", "[7]", `""`, `"NaN"`, `"18446744073709551616"`]
  for number in rounded.list() + impossible.list() { expect seed_in(number) is none }
}
