// The laws about smaller copies.

part of tallygap

// A real sketch is never refused settings that are within reach. Its copy is the very sketch that
// the same updates make with those settings, so no call can tell the two apart.
pub proof fn a_copy_is_as_if_started_with_its_settings(
  history: History,
  restarted: History,
  settings: Settings,
  wanted: Settings,
) {
  require history.updates() == restarted.updates()
  claim if history.replay(settings) returns original and is_within_reach(settings, wanted) {
    original.shrunk(wanted).settings == wanted
  }

  claim if history.replay(settings) returns original
      and original.shrunk(wanted) returns shrunk
      and restarted.replay(wanted) returns started {
    shrunk == started
  }

  if history.replay(settings) returns original {
    a_real_sketch_has_a_copy(original, history.updates(), wanted)
    if original.shrunk(wanted) returns shrunk {
      a_copy_has_the_same_tally(shrunk, original, history.updates())
    }
  }
}

// The same for each group, where one that has had no updates counts as an empty one.
pub proof fn a_grouped_copy_is_as_if_started_with_its_settings(
  history: GroupedHistory,
  restarted: GroupedHistory,
  settings: Settings,
  wanted: Settings,
) {
  require history.updates() == restarted.updates()
  claim if history.replay(settings) returns original and is_within_reach(settings, wanted) {
    original.shrunk(wanted).settings == wanted
  }

  claim if history.replay(settings) returns original
      and original.shrunk(wanted) returns shrunk
      and restarted.replay(wanted) returns started {
    have_the_same_groups(shrunk, started)
  }

  if history.replay(settings) returns original {
    real_groups_have_copies(original, history.updates(), wanted)
    if original.shrunk(wanted) returns shrunk {
      a_grouped_copy_has_the_same_tally(shrunk, original, history.updates())
    }
  }
}

spec fn have_the_same_groups(a: GroupedSketch, b: GroupedSketch) -> Bool {
  a.settings == b.settings and every group: Text {
    volume_in(a.groups, group) == volume_in(b.groups, group)
      and every at in 0..a.settings.counter_count() {
        counter_in(a.groups, group, at) == counter_in(b.groups, group, at)
      }
  }
}

// So copies split just as sketches that were started with their settings do.
pub proof fn the_same_groups_split_alike(
  a: GroupedSketch,
  b: GroupedSketch,
  a_again: GroupedSketch,
  b_again: GroupedSketch,
  confidence: Confidence,
) {
  require a.settings == b.settings
  require have_the_same_groups(a, a_again), have_the_same_groups(b, b_again)
  claim a.split(b, confidence) == a_again.split(b_again, confidence)

  if a.split(b, confidence) returns gaps and a_again.split(b_again, confidence) returns again {
    spare = ranks.spare_rows(a.settings.rows, confidence)
    the_same_groups_have_the_same_gaps(a, b, a_again, b_again, again, spare)
    gaps_are_found_both_ways(a, b, gaps, again, spare)
    gaps_are_found_both_ways(b, a, again, gaps, spare)
    same_members_sorted(gaps, again, is_listed_before)
  }
}

// This holds of forged sketches too.
pub proof fn its_own_settings_give_an_equal_copy(plain: Sketch, grouped: GroupedSketch) {
  claim plain.shrunk(plain.settings) returns same and same == plain
  claim grouped.shrunk(grouped.settings) returns same and same == grouped

  a_sketch_is_its_own_copy(plain)
  prove every _, sketch in grouped.groups { is_its_only_copy(sketch) } by {
    a_sketch_is_its_own_copy(sketch)  // Each group is copied as a plain sketch is.
  }
}
