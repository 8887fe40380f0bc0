// Lemmas for the laws about equal tallies.

part of tallygap

spec fn without_key(updates: [Update], key: [u8]) -> [Update] {
  updates.filter(update => update.key != key)
}

// One key's updates add its quantity times its weight, wherever they come among the others.
proof fn one_key_apart(updates: [Update], key: [u8], settings: Settings, at: Int) {
  claim projection(updates, settings, at)
    == projection(without_key(updates, key), settings, at)
      + quantity(updates, key) * key_weight(settings, key, at)
}

proof fn other_keys_are_kept(updates: [Update], key: [u8], other: [u8]) {
  require key != other
  claim quantity(without_key(updates, key), other) == quantity(updates, other)
}

// Takes the keys away one at a time.
proof fn equal_tallies_project_alike(
  ours: [Update],
  theirs: [Update],
  settings: Settings,
  at: Int,
) {
  require are_equal_tallies(ours, theirs)
  claim projection(ours, settings, at) == projection(theirs, settings, at)
  decreases ours.size + theirs.size

  if (ours + theirs).first() is some(first) {
    one_key_apart(ours, first.key, settings, at)
    one_key_apart(theirs, first.key, settings, at)
    our_rest = without_key(ours, first.key)
    their_rest = without_key(theirs, first.key)
    prove every update in our_rest + their_rest {
      quantity(our_rest, update.key) == quantity(their_rest, update.key)
    } by {
      // Neither side's quantity of another key changes.
      other_keys_are_kept(ours, first.key, update.key)
      other_keys_are_kept(theirs, first.key, update.key)
    }

    equal_tallies_project_alike(our_rest, their_rest, settings, at)
  }
}

proof fn equal_tallies_have_equal_groups(ours: [Update], theirs: [Update], group: [u8]) {
  require are_equal_tallies(ours, theirs)
  claim are_equal_tallies(in_group(ours, group), in_group(theirs, group))

  prove every update in in_group(ours, group) + in_group(theirs, group) {
    quantity(in_group(ours, group), update.key) == quantity(in_group(theirs, group), update.key)
  } by {
    group_keeps_its_keys(ours, group, update.key)
  }
}

proof fn group_keeps_its_keys(updates: [Update], group: [u8], key: [u8]) {
  require group_name(key) == group
  claim quantity(in_group(updates, group), key) == quantity(updates, key)
}

proof fn scaling_is_linear(updates: [Update], factor: Int, settings: Settings) {
  claim volume_of(times(updates, factor)) == volume_of(updates) * factor.abs() by {
    scaling_multiplies_volume(updates, factor)
  }

  claim every at in 0..settings.counter_count() {
    projection(times(updates, factor), settings, at) == projection(updates, settings, at) * factor
  } by {
    scaling_projects(updates, factor, settings, at)
  }
}

proof fn scaling_multiplies_volume(updates: [Update], factor: Int) {
  claim volume_of(times(updates, factor)) == volume_of(updates) * factor.abs()
}

proof fn scaling_projects(updates: [Update], factor: Int, settings: Settings, at: Int) {
  claim projection(times(updates, factor), settings, at)
    == projection(updates, settings, at) * factor
}

proof fn scaling_keeps_groups(updates: [Update], factor: Int, group: [u8]) {
  claim in_group(times(updates, factor), group) == times(in_group(updates, group), factor)
}

proof fn groups_are_no_larger(updates: [Update]) {
  claim every group: Text {
    0 <= volume_of(in_group(updates, group)) <= volume_of(updates)
  }
}

proof fn one_update_is_in_one_group(key: Text, change: Int, settings: Settings) {
  spec updates = [Update { key: key.bytes, change }]
  claim group_of(key) == group_name(key)
  claim every group: Text {
    share = if group == group_name(key) { change } else { 0 }
    volume_of(in_group(updates, group)) == share.abs() and every at in 0..settings.counter_count() {
      projection(in_group(updates, group), settings, at) == share * key_weight(settings, key, at)
    }
  }
}

proof fn groups_join(first: [Update], second: [Update], settings: Settings) {
  claim every group: Text {
    (both, a, b) =
      (in_group(first + second, group), in_group(first, group), in_group(second, group))
    volume_of(both) == volume_of(a) + volume_of(b) and every at in 0..settings.counter_count() {
      projection(both, settings, at) == projection(a, settings, at) + projection(b, settings, at)
    }
  }
}

proof fn groups_scale(updates: [Update], factor: Int, settings: Settings) {
  claim every group: Text {
    (scaled, part) = (in_group(times(updates, factor), group), in_group(updates, group))
    volume_of(scaled) == volume_of(part) * factor.abs()
      and every at in 0..settings.counter_count() {
        projection(scaled, settings, at) == projection(part, settings, at) * factor
      }
  } by {
    scaling_keeps_groups(updates, factor, group)
    scaling_is_linear(in_group(updates, group), factor, settings)
  }
}

// A sum over the updates can be made a group at a time.
proof fn sum_in_groups(
  updates: [Update],
  groups: [MapEntry<Text, Sketch>],
  term: fn(Update) -> Int,
) {
  require groups.all_distinct(entry => entry.key)
  claim groups.sum(entry => in_group(updates, entry.key).sum(term))
    == updates.sum(update => if groups.any(entry => entry.key == group_name(update.key)) {
      term(update)
    } else {
      0
    })

  if groups.last() is some(last) {
    rest = groups[..groups.size - 1]
    sum_in_groups(updates, rest, term)
  }
}

proof fn groups_make_the_whole(sketch: GroupedSketch, updates: [Update]) {
  require is_grouped_sketch_of(sketch, updates)
  claim sketch.groups.values().sum(part => part.volume) == volume_of(updates)
  claim every at in 0..sketch.settings.counter_count() {
    total_counter(sketch.groups, at) == projection(updates, sketch.settings, at)
  } by {
    groups_make_the_counter(sketch, updates, at)
  }

  entries = sketch.groups.entry_list()
  prove every update in updates { entries.any(entry => entry.key == group_name(update.key)) }
  prove every entry in entries {
    entry.value.volume == volume_of(in_group(updates, entry.key))
  }

  sum_in_groups(updates, entries, update => update.change.abs())
}

proof fn groups_make_the_counter(sketch: GroupedSketch, updates: [Update], at: Int) {
  require is_grouped_sketch_of(sketch, updates), 0 <= at < sketch.settings.counter_count()
  claim total_counter(sketch.groups, at) == projection(updates, sketch.settings, at)

  entries = sketch.groups.entry_list()
  settings = sketch.settings
  prove every update in updates { entries.any(entry => entry.key == group_name(update.key)) }
  prove every entry in entries {
    (entry.value.counters.get(at) else 0) == projection(in_group(updates, entry.key), settings, at)
  }

  prove total_counter(sketch.groups, at)
    == entries.sum(entry => projection(in_group(updates, entry.key), settings, at))
  sum_in_groups(updates, entries, update => update.change * key_weight(settings, update.key, at))
}
