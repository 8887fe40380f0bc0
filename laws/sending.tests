import ../helpers { Bits, Item, Near, grouped_of, roomy, seed_of, sketch_of, small }

// The laws take this step on trust, since it runs the seed's own line for JSON.
fn expect_the_models_json(updates: [(Item, Int)], settings: Settings) {
  (plain, grouped) = (sketch_of(updates, settings), grouped_of(updates, settings))
  (plain_text, grouped_text) = (json.encode(plain.as_json()), json.encode(grouped.as_json()))
  expect json.encode(plain) == plain_text and json.encode(grouped) == grouped_text
  expect json.try_decode<Sketch>(plain_text) == plain
  expect json.try_decode<GroupedSketch>(grouped_text) == grouped
}

test "a sketch's JSON is its model's, byte for byte, and reads back as that does" (
  updates: List<(Item, Int)>,
  bits: Bits,
  near: Near,
) {
  expect_the_models_json(updates, Settings { ..each(small, roomy), seed: seed_of(bits, near) })
}

test "a sketch's JSON is its model's for the largest seed, and next to each power of two" {
  expect_the_models_json([], Settings { ..small, seed: u64.max_value() })
  for bits in 0..64 {
    for near in [Near.under, :at, :over] {
      expect_the_models_json([(:saw, 1)], Settings { ..small, seed: seed_of(bits, near) })
    }
  }
}
