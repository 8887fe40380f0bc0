// The words that the laws are stated in: what a tally is, and what it is to be its sketch.

part of tallygap

spec data Update { key: List<u8>, change: Int }

spec fn times(updates: [Update], factor: Int) -> [Update] {
  updates.map(update => Update { key: update.key, change: update.change * factor })
}

spec fn group_name(key: [u8]) -> [u8] {
  if key.find('/') is some(slash) { key[..slash] } else { [] }
}

spec fn in_group(updates: [Update], group: [u8]) -> [Update] {
  updates.filter(update => group_name(update.key) == group)
}

spec fn volume_of(updates: [Update]) -> Int { updates.sum(update => update.change.abs()) }

// A key's quantity after some updates.
spec fn quantity(updates: [Update], key: [u8]) -> Int {
  updates.sum(update => if update.key == key { update.change } else { 0 })
}

spec fn are_equal_tallies(ours: [Update], theirs: [Update]) -> Bool {
  every update in ours + theirs { quantity(ours, update.key) == quantity(theirs, update.key) }
}

spec fn projection(updates: [Update], settings: Settings, at: Int) -> Int {
  updates.sum(update => update.change * key_weight(settings, update.key, at))
}

spec fn is_sketch_of(sketch: Sketch, updates: [Update]) -> Bool {
  sketch.volume == volume_of(updates)
    and every at, counter in sketch.counters { counter == projection(updates, sketch.settings, at) }
}

spec fn is_grouped_sketch_of(sketch: GroupedSketch, updates: [Update]) -> Bool {
  every update in updates {
    any group, _ in sketch.groups { group == group_name(update.key) }
  }
    and every group: Text {
      volume_in(sketch.groups, group) == volume_of(in_group(updates, group))
        and every at in 0..sketch.settings.counter_count() {
          counter_in(sketch.groups, group, at)
            == projection(in_group(updates, group), sketch.settings, at)
        }
    }
}
