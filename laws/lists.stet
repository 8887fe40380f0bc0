// The laws about lists of the keys that differ.

part of tallygap

// Equal tallies give an empty list, whatever their room and however long their keys.
pub proof fn equal_tallies_list_nothing(ours: History, theirs: History, settings: Settings) {
  require are_equal_tallies(ours.updates(), theirs.updates())
  claim if ours.replay(settings) returns a and theirs.replay(settings) returns b {
    a.differing_keys(b) is some(keys) and keys.is_empty()
  }

  if ours.replay(settings) returns a and theirs.replay(settings) returns b {
    equal_tallies_have_equal_counters(a, b, ours.updates(), theirs.updates())
  }
}

// A group in which the tallies are equal isn't given, whatever the other groups hold.
pub proof fn equal_groups_have_no_list(
  ours: GroupedHistory,
  theirs: GroupedHistory,
  group: Text,
  settings: Settings,
) {
  require are_equal_tallies(in_group(ours.updates(), group), in_group(theirs.updates(), group))
  claim if ours.replay(settings) returns a and theirs.replay(settings) returns b {
    not a.differing_keys(b).any(entry => entry.group == group)
  }

  if ours.replay(settings) returns a and theirs.replay(settings) returns b {
    prove every at in 0..settings.counter_count() {
      counter_in(a.groups, group, at) == counter_in(b.groups, group, at)
    } by {
      equal_tallies_project_alike(
        in_group(ours.updates(), group),
        in_group(theirs.updates(), group),
        settings,
        at,
      )
    }
  }
}

pub proof fn equal_tallies_list_no_group(
  ours: GroupedHistory,
  theirs: GroupedHistory,
  settings: Settings,
) {
  require are_equal_tallies(ours.updates(), theirs.updates())
  claim if ours.replay(settings) returns a and theirs.replay(settings) returns b {
    a.differing_keys(b).is_empty()
  }

  if ours.replay(settings) returns a
      and theirs.replay(settings) returns b
      and a.differing_keys(b) returns groups
      and groups.first() is some(entry) {
    equal_tallies_have_equal_groups(ours.updates(), theirs.updates(), entry.group)
    equal_groups_have_no_list(ours, theirs, entry.group, settings)
  }
}

// Two other ways of coming by the same two tallies give the same list, or the same lack of one.
pub proof fn a_list_depends_only_on_the_tallies(
  ours: History,
  theirs: History,
  ours_again: History,
  theirs_again: History,
  settings: Settings,
) {
  require are_equal_tallies(ours.updates(), ours_again.updates())
  require are_equal_tallies(theirs.updates(), theirs_again.updates())
  claim if ours.replay(settings) returns a
      and theirs.replay(settings) returns b
      and ours_again.replay(settings) returns c
      and theirs_again.replay(settings) returns d {
    a.differing_keys(b) == c.differing_keys(d)
  }

  if ours.replay(settings) returns a
      and theirs.replay(settings) returns b
      and ours_again.replay(settings) returns c
      and theirs_again.replay(settings) returns d {
    equal_tallies_have_equal_counters(a, c, ours.updates(), ours_again.updates())
    equal_tallies_have_equal_counters(b, d, theirs.updates(), theirs_again.updates())
  }
}

// Adding a list's amounts to the second sketch, in any order and in any pieces, leaves nothing
// between the two. That holds of forged sketches too.
pub proof fn a_list_puts_the_second_right(
  a: Sketch,
  b: Sketch,
  changes: [(List<u8>, Int)],
  confidence: Confidence,
) {
  claim if a.differing_keys(b) returns some(keys)
      and are_equal_tallies(changes_as_updates(changes), keys_as_updates(keys))
      and b.after(changes) returns mended {
    a.distance(mended, confidence) == Distance { estimate: 0, low: 0, high: 0 }
      and a.differing_keys(mended) is some(left)
      and left.is_empty()
  }

  if a.differing_keys(b) returns some(keys)
      and are_equal_tallies(changes_as_updates(changes), keys_as_updates(keys))
      and b.after(changes) returns mended {
    prove every at in 0..a.counters.size { a.counters[at] == mended.counters[at] } by {
      equal_tallies_project_alike(
        changes_as_updates(changes),
        keys_as_updates(keys),
        a.settings,
        at,
      )
      prove weighed(keys, a.settings, at) == projection(keys_as_updates(keys), a.settings, at)
    }
  }
}

// Makes these updates to a copy of a sketch.
fn Sketch.after(self, changes: [(List<u8>, Int)]) -> Sketch fails TooLarge {
  claim fails == (@volume + volume_of(changes_as_updates(changes)) > max_volume)
  claim if succeeds {
    result.settings == @settings and every at, counter in result.counters {
      counter == @counters[at] + projection(changes_as_updates(changes), @settings, at)
    }
  }

  var sketch = copy self
  for done, (key, change) in changes {
    invariant sketch.volume == @volume + volume_of(changes_as_updates(changes[..done]))
    invariant every at, counter in sketch.counters {
      counter == @counters[at] + projection(changes_as_updates(changes[..done]), @settings, at)
    }

    sketch.add(key, change)
  }

  sketch
}

spec fn changes_as_updates(changes: [(List<u8>, Int)]) -> [Update] {
  changes.map(((key, change)) => Update { key, change })
}

spec fn keys_as_updates(keys: [KeyGap<List<u8>>]) -> [Update] {
  keys.map(gap => Update { key: gap.key, change: gap.amount })
}
