// The laws about distances and splits, and about the mismatch that refuses one.

part of tallygap

// Equal tallies are at a distance of exactly zero, however they were ordered, divided, merged,
// rescaled, copied, grouped or sent.
pub proof fn equal_tallies_are_at_zero(
  ours: History,
  theirs: History,
  settings: Settings,
  confidence: Confidence,
) {
  require are_equal_tallies(ours.updates(), theirs.updates())
  claim if ours.replay(settings) returns a and theirs.replay(settings) returns b {
    a.distance(b, confidence) == Distance { estimate: 0, low: 0, high: 0 }
  }

  if ours.replay(settings) returns a and theirs.replay(settings) returns b {
    prove every row in 0..settings.rows { a.counters[row] == b.counters[row] } by {
      equal_tallies_project_alike(ours.updates(), theirs.updates(), settings, row)
    }
  }
}

// A split never lists a group in which the tallies are equal, whatever the other groups hold.
pub proof fn equal_groups_are_not_listed(
  ours: GroupedHistory,
  theirs: GroupedHistory,
  group: Text,
  settings: Settings,
  confidence: Confidence,
) {
  require are_equal_tallies(in_group(ours.updates(), group), in_group(theirs.updates(), group))
  claim if ours.replay(settings) returns a and theirs.replay(settings) returns b {
    not a.split(b, confidence).any(gap => gap.group == group)
  }

  if ours.replay(settings) returns a and theirs.replay(settings) returns b {
    prove every row in 0..settings.rows {
      counter_in(a.groups, group, row) == counter_in(b.groups, group, row)
    } by {
      equal_tallies_project_alike(
        in_group(ours.updates(), group),
        in_group(theirs.updates(), group),
        settings,
        row,
      )
    }
  }
}

pub proof fn equal_tallies_split_into_nothing(
  ours: GroupedHistory,
  theirs: GroupedHistory,
  settings: Settings,
  confidence: Confidence,
) {
  require are_equal_tallies(ours.updates(), theirs.updates())
  claim if ours.replay(settings) returns a and theirs.replay(settings) returns b {
    a.split(b, confidence).is_empty()
  }

  if ours.replay(settings) returns a
      and theirs.replay(settings) returns b
      and a.split(b, confidence) returns gaps
      and gaps.first() is some(gap) {
    equal_tallies_have_equal_groups(ours.updates(), theirs.updates(), gap.group)
    equal_groups_are_not_listed(ours, theirs, gap.group, settings, confidence)
  }
}

pub proof fn room_changes_no_distance(
  ours: History,
  theirs: History,
  settings: Settings,
  others: Settings,
  confidence: Confidence,
) {
  require settings.rows == others.rows, settings.seed == others.seed
  claim if ours.replay(settings) returns a
      and theirs.replay(settings) returns b
      and ours.replay(others) returns c
      and theirs.replay(others) returns d {
    a.distance(b, confidence) == c.distance(d, confidence)
  }

  if ours.replay(settings) returns a
      and theirs.replay(settings) returns b
      and ours.replay(others) returns c
      and theirs.replay(others) returns d {
    room_changes_no_row(a, c, ours.updates())
    room_changes_no_row(b, d, theirs.updates())
  }
}

pub proof fn distance_is_symmetric(a: Sketch, b: Sketch, confidence: Confidence) {
  require a.settings == b.settings
  claim a.distance(b, confidence) == b.distance(a, confidence)
}

pub proof fn split_is_symmetric(a: GroupedSketch, b: GroupedSketch, confidence: Confidence) {
  require a.settings == b.settings
  claim a.split(b, confidence) == b.split(a, confidence)

  if a.split(b, confidence) returns there and b.split(a, confidence) returns back {
    spare = ranks.spare_rows(a.settings.rows, confidence)
    gaps_are_found_both_ways(a, b, there, back, spare)
    gaps_are_found_both_ways(b, a, back, there, spare)  // So the two lists have the same members.
    same_members_sorted(there, back, is_listed_before)
  }
}

// A seed is secret, so all that a mismatch's text may tell of two seeds is whether they differ.
pub proof fn a_mismatch_keeps_the_seeds_secret(a: Mismatch, b: Mismatch) {
  require are_alike_but_for_seed(a.ours, b.ours), are_alike_but_for_seed(a.theirs, b.theirs)
  require (a.ours.seed == a.theirs.seed) == (b.ours.seed == b.theirs.seed)
  claim "{a}" == "{b}"
}

spec fn are_alike_but_for_seed(a: Settings, b: Settings) -> Bool {
  a.rows == b.rows and a.room == b.room and a.longest_key == b.longest_key
}
