// Splits a gap by key group. A key's group is the part of it before its first slash, so "tools/saw"
// is in "tools", and a key with no slash is in the group "". Since each key is in just one group,
// the groups' true gaps add up to the whole gap.

part of tallygap

// A sketch for each group of a tally's keys. It grows with the number of groups.
pub type GroupedSketch { pub readonly settings: Settings, groups: Map<Text, Sketch> }
  claim every _, sketch in @groups { sketch.settings == @settings }
  claim every group, _ in @groups { not group.has('/') }
  claim @groups.size > 0 or can_have_no_groups(@settings)

pub data GroupGap { group: Text, distance: Distance }

// Returns the sketch of an empty tally.
pub fn GroupedSketch.new(settings: Settings = Settings {}) -> GroupedSketch {
  claim never panics
  claim result.settings == settings
  claim every _, sketch in result.groups { sketch.volume == 0 }

  // `can_have_no_groups` says why some settings need an empty group.
  var groups = Map<Text, Sketch>()
  if not can_have_no_groups(settings) { groups[""] = Sketch(settings) }
  GroupedSketch { settings, groups }
}

// A group that has had no updates counts as an empty one.
spec fn volume_in(groups: Map<Text, Sketch>, group: Str) -> Int {
  if groups.get(group) is some(sketch) { sketch.volume } else { 0 }
}

spec fn counter_in(groups: Map<Text, Sketch>, group: Str, at: Int) -> Int {
  if groups.get(group) is some(sketch) { sketch.counters.get(at) else 0 } else { 0 }
}

spec fn total_counter(groups: Map<Text, Sketch>, at: Int) -> Int {
  groups.values().sum(sketch => sketch.counters.get(at) else 0)
}

fn group_of(key: Str) -> Str {
  claim not result.has('/')
  claim if key.has('/') { (result.bytes + ['/']).is_prefix_of(key.bytes) } else { result == "" }

  (group, rest) = key.cut('/')
  if rest is none { "" } else { group }
}

// Increases a key's quantity by `change`, or decreases it if that's negative.
pub fn GroupedSketch.add(edit self, key: Str, change: Int) fails TooLarge {
  claim never panics
  claim fails == (volume_in(old @groups, group_of(key)) + i128(change).abs() > max_volume)
  claim if fails { identical(self, old self) }
  claim @settings == old @settings

  // The key's group takes the whole update, and no other group changes.
  claim if succeeds {
    every group: Text {
      share = if group == group_of(key) { change } else { 0 }
      @groups.has(group) == ((old @groups).has(group) or group == group_of(key))
        and volume_in(@groups, group) == volume_in(old @groups, group) + i128(share).abs()
        and every at in 0..@settings.counter_count() {
          counter_in(@groups, group, at)
            == counter_in(old @groups, group, at) + share * key_weight(@settings, key, at)
        }
    }
  }

  edit sketch = @groups.get_or_insert_by(group_of(key), () => Sketch(@settings))
  sketch.add(key, change)
}

// Adds all of another tally to this one.
pub fn GroupedSketch.merge(edit self, other: GroupedSketch) fails Mismatch | TooLarge {
  claim never panics
  claim fails
    == (old @settings != other.settings or any group, sketch in other.groups {
      volume_in(old @groups, group) + sketch.volume > max_volume
    })

  claim if fails { identical(self, old self) }
  claim @settings == old @settings
  claim if succeeds {
    every group: Text {
      @groups.has(group) == ((old @groups).has(group) or other.groups.has(group))
        and volume_in(@groups, group)
          == volume_in(old @groups, group) + volume_in(other.groups, group)
        and every at in 0..@settings.counter_count() {
          counter_in(@groups, group, at)
            == counter_in(old @groups, group, at) + counter_in(other.groups, group, at)
        }
    }
  }

  check_match(@settings, other.settings)

  // Any group may be refused, so they're all checked before one is changed. Working on a copy
  // would make a small merge cost as much as the whole tally.
  for group, sketch in other.groups {
    if @groups.get(group) is some(ours) and ours.volume + sketch.volume > max_volume {
      fail TooLarge {}
    }
  }

  for group, sketch in other.groups {
    invariant @settings == old @settings
    invariant every name: Text {
      @groups.has(name)
        == ((old @groups).has(name) or (other.groups.has(name) and not _rest.has(name)))
    }

    invariant every name: Text {
      volume_in(@groups, name)
        == volume_in(old @groups, name)
          + if _rest.has(name) { 0 } else { volume_in(other.groups, name) }
    }

    invariant every name: Text {
      every at in 0..@settings.counter_count() {
        counter_in(@groups, name, at)
          == counter_in(old @groups, name, at)
            + if _rest.has(name) { 0 } else { counter_in(other.groups, name, at) }
      }
    }

    @groups.get_or_insert_by(group, () => Sketch(@settings)).merge(sketch)
  }
}

// Returns the sketch of this tally with every quantity multiplied by `factor`.
pub fn GroupedSketch.scaled(self, factor: Int) -> GroupedSketch fails TooLarge {
  claim never panics
  claim fails == any _, sketch in @groups { sketch.volume * i128(factor).abs() > max_volume }
  claim if succeeds { result.settings == @settings }
  claim if succeeds {
    every group: Text {
      result.groups.has(group) == @groups.has(group)
        and volume_in(result.groups, group) == volume_in(@groups, group) * i128(factor).abs()
        and every at in 0..@settings.counter_count() {
          counter_in(result.groups, group, at) == counter_in(@groups, group, at) * factor
        }
    }
  }

  var groups = Map<Text, Sketch>()
  for group, sketch in @groups {
    // Without this, the claim above is only proved by a long search.
    invariant every name: Text {
      every at in 0..@settings.counter_count() {
        counter_in(groups, name, at)
          == if _rest.has(name) { 0 } else { counter_in(@groups, name, at) * factor }
      }
    }

    groups[group] = sketch.scaled(factor)
  }

  GroupedSketch { settings: @settings, groups }
}

// Returns the sketch of the whole tally, just as a plain Sketch of the same updates would be.
pub fn GroupedSketch.whole(self) -> Sketch fails TooLarge {
  spec volume = @groups.values().sum(sketch => sketch.volume)
  claim never panics
  claim fails == (volume > max_volume)
  claim if succeeds { result.settings == @settings and result.volume == volume }
  claim if succeeds {
    every at, counter in result.counters { counter == total_counter(@groups, at) }
  }

  var whole = Sketch(@settings)
  for _, sketch in @groups {
    whole.merge(sketch) catch Mismatch(_) { panic("every group has the same settings") }
  }

  whole
}

// Estimates the gap in each group that has one, and lists the largest first, and then by name.
// The confidence is that of each range by itself.
pub fn GroupedSketch.split(
  self,
  other: GroupedSketch,
  confidence: Confidence = default_confidence,
) -> List<GroupGap> fails Mismatch {
  claim never panics
  claim fails == (@settings != other.settings)
  claim if succeeds {
    are_the_gaps(result, self, other, ranks.spare_rows(@settings.rows, confidence))
  }

  claim if succeeds { result.all_distinct(gap => gap.group) }
  claim if succeeds { result.strictly_sorted(is_listed_before) }

  check_match(@settings, other.settings)

  empty = Sketch(@settings)
  var gaps = List<GroupGap>()
  names = Set.of(@groups.keys() + other.groups.keys())
  for group in names {
    // Only groups that are done are listed, which is why none is listed twice.
    invariant every gap in gaps { not _rest.has(gap.group) }
    invariant gaps.all_distinct(gap => gap.group)
    invariant every name: Text {
      gaps.any(gap => gap.group == name) == (differs_in(self, other, name) and not _rest.has(name))
    }

    invariant every gap in gaps {
      is_summary(
        gap.distance,
        differences_in(self, other, gap.group),
        ranks.spare_rows(@settings.rows, confidence),
      )
    }

    ours = @groups.get(group) else empty
    theirs = other.groups.get(group) else empty
    prove differences(ours.rows(), theirs.rows()) == differences_in(self, other, group)
    prove (ours.rows() != theirs.rows()) == differs_in(self, other, group)
    distance = ours.distance(theirs, confidence)
    if distance.estimate > 0 { gaps.push(GroupGap { group, distance }) }
  }

  gaps.sort_with((a, b) => (b.distance.estimate, a.group[..]) < (a.distance.estimate, b.group[..]))
  gaps
}

// Whether these are just the groups that differ, each with the distance that `Sketch.distance`
// claims for that group's counters.
spec fn are_the_gaps(
  gaps: [GroupGap],
  ours: GroupedSketch,
  theirs: GroupedSketch,
  spare: Int,
) -> Bool {
  every group: Text {
    gaps.any(gap => gap.group == group) == differs_in(ours, theirs, group)
  }
    and every gap in gaps {
      is_summary(gap.distance, differences_in(ours, theirs, gap.group), spare)
    }
}

spec fn differs_in(ours: GroupedSketch, theirs: GroupedSketch, group: Str) -> Bool {
  any row in 0..ours.settings.rows {
    counter_in(ours.groups, group, row) != counter_in(theirs.groups, group, row)
  }
}

spec fn differences_in(ours: GroupedSketch, theirs: GroupedSketch, group: Str) -> [Int] {
  range_list(0, ours.settings.rows)
    .map(row => (counter_in(ours.groups, group, row) - counter_in(theirs.groups, group, row)).abs())
}

spec fn is_listed_before(first: GroupGap, second: GroupGap) -> Bool {
  first.distance.estimate > second.distance.estimate
    or (first.distance.estimate == second.distance.estimate and first.group < second.group)
}
