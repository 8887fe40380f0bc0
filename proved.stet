// The laws that span several calls. This file is only here for its proofs, and users can't import
// it.

part of tallygap

data Update { key: List<u8>, change: Int }

// A key's quantity after some updates.
spec fn quantity(updates: [Update], key: [u8]) -> Int {
  updates.sum(update => if update.key == key { update.change } else { 0 })
}

spec fn are_equal_tallies(ours: [Update], theirs: [Update]) -> Bool {
  every update in ours + theirs { quantity(ours, update.key) == quantity(theirs, update.key) }
}

spec fn projection(updates: [Update], settings: Settings, row: Size) -> Int {
  updates.sum(update => update.change * key_weight(settings, update.key, row))
}

fn streamed(updates: [Update], settings: Settings) -> Sketch fails TooLarge {
  claim fails == (updates.sum(update => max(update.change, -update.change)) > max_volume)
  claim if succeeds { result.settings == settings }
  claim if succeeds {
    every row, counter in result.counters { counter == projection(updates, settings, row) }
  }

  var sketch = Sketch(settings)
  for at, update in updates {
    invariant sketch.volume == updates[..at].sum(done => max(done.change, -done.change))
    invariant every row, counter in sketch.counters {
      counter == projection(updates[..at], settings, row)
    }

    sketch.add(update.key, update.change)
  }

  sketch
}

// Equal tallies are at a distance of exactly zero, however their updates were ordered or divided.
fn equal_tallies_are_at_zero(
  ours: [Update],
  theirs: [Update],
  settings: Settings,
  confidence: Confidence,
) -> Distance {
  proved require are_equal_tallies(ours, theirs)
  claim if succeeds { result == Distance { estimate: 0, low: 0, high: 0 } }

  (a, b) = (streamed(ours, settings), streamed(theirs, settings))
  prove every row in 0..settings.rows { a.counters[row] == b.counters[row] } by {
    equal_tallies_project_alike(ours, theirs, settings, row)
  }

  a.distance(b, confidence)
}

pub proof fn distance_is_symmetric(a: Sketch, b: Sketch, confidence: Confidence) {
  require a.settings == b.settings
  claim a.distance(b, confidence) == b.distance(a, confidence)
}

pub proof fn split_is_symmetric(a: GroupedSketch, b: GroupedSketch, confidence: Confidence) {
  require a.settings == b.settings
  claim a.split(b, confidence) == b.split(a, confidence)

  if a.split(b, confidence) returns there and b.split(a, confidence) returns back {
    spare = ranks.spare_rows(a.settings.rows, confidence)
    gaps_are_found_both_ways(a, b, there, back, spare)
    gaps_are_found_both_ways(b, a, back, there, spare)
    same_members_sorted(there, back, is_listed_before)
  }
}

proof fn gaps_are_found_both_ways(
  a: GroupedSketch,
  b: GroupedSketch,
  there: [GroupGap],
  back: [GroupGap],
  spare: Int,
) {
  require a.settings == b.settings
  require are_the_gaps(there, a, b, spare), are_the_gaps(back, b, a, spare)
  claim every gap in there { back.has(gap) }

  prove every gap in there { back.has(gap) } by {
    prove there.any(other => other.group == gap.group)
    prove differs_in(a, b, gap.group)
    prove differs_in(b, a, gap.group)
    prove differences_in(a, b, gap.group) == differences_in(b, a, gap.group)
    prove back.any(other => other.group == gap.group)
    if back.first_where(other => other.group == gap.group) is some(other) {
      summary_is_unique(gap.distance, other.distance, differences_in(a, b, gap.group), spare)
      prove other == gap
    }
  }
}

proof fn summary_is_unique(a: Distance, b: Distance, gaps: [Int], spare: Int) {
  require is_summary(a, gaps, spare), is_summary(b, gaps, spare)
  claim a == b

  rank_is_unique(readings(gaps), a.estimate, b.estimate, gaps.size / 2)
  rank_is_unique(readings(gaps), a.low, b.low, spare)
  rank_is_unique(readings(gaps), a.high, b.high, gaps.size - 1 - spare)
}

proof fn rank_is_unique(values: [Int], a: Int, b: Int, rank: Int) {
  require has_rank(values, a, rank), has_rank(values, b, rank)
  claim a == b
}

spec fn without_key(updates: [Update], key: [u8]) -> [Update] {
  updates.filter(update => update.key != key)
}

// One key's updates add its quantity times its weight, wherever they come among the others.
proof fn one_key_apart(updates: [Update], key: [u8], settings: Settings, row: Size) {
  claim projection(updates, settings, row)
    == projection(without_key(updates, key), settings, row)
      + quantity(updates, key) * key_weight(settings, key, row)
}

proof fn other_keys_are_kept(updates: [Update], key: [u8], other: [u8]) {
  require key != other
  claim quantity(without_key(updates, key), other) == quantity(updates, other)
}

// Takes the keys away one at a time.
proof fn equal_tallies_project_alike(
  ours: [Update],
  theirs: [Update],
  settings: Settings,
  row: Size,
) {
  require are_equal_tallies(ours, theirs)
  claim projection(ours, settings, row) == projection(theirs, settings, row)
  decreases ours.size + theirs.size

  if (ours + theirs).first() is some(first) {
    one_key_apart(ours, first.key, settings, row)
    one_key_apart(theirs, first.key, settings, row)
    our_rest = without_key(ours, first.key)
    their_rest = without_key(theirs, first.key)
    prove every update in our_rest + their_rest {
      quantity(our_rest, update.key) == quantity(their_rest, update.key)
    } by {
      other_keys_are_kept(ours, first.key, update.key)
      other_keys_are_kept(theirs, first.key, update.key)
    }

    equal_tallies_project_alike(our_rest, their_rest, settings, row)
  }
}
