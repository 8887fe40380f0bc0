// Splits a gap by key group. A key's group is the part of it before its first slash, so "tools/saw"
// is in "tools", and a key with no slash is in the group "". Since each key is in just one group,
// the groups' true gaps add up to the whole gap.

part of tallygap

// A sketch for each group of a tally's keys. It grows with the number of groups.
pub type GroupedSketch { pub readonly settings: Settings, groups: Map<Text, Sketch> }
  claim every _, sketch in @groups { sketch.settings == @settings }
  claim every group, _ in @groups { not group.has('/') }
  claim @groups.size > 0 or @settings.rows <= max_rows_without_groups

// A group has a counter for each row, so a message with one is as long as the sketch that it
// describes. A few bytes with none could ask for any amount of memory, were it not for this limit,
// which is 16 MiB of counters.
const max_rows_without_groups = 1 << 20

// A reader tests the claims above, and those of each group's sketch.
pub GroupedSketch is Bytes, Json

pub data GroupGap { group: Text, distance: Distance }

// Returns the sketch of an empty tally.
pub fn GroupedSketch.new(settings: Settings = Settings {}) -> GroupedSketch {
  var groups = Map<Text, Sketch>()
  if settings.rows > max_rows_without_groups { groups[""] = Sketch(settings) }
  GroupedSketch { settings, groups }
}

fn group_of(key: Str) -> Str {
  (group, rest) = key.cut('/')
  if rest is none { "" } else { group }
}

// Increases a key's quantity by `change`, or decreases it if that's negative.
pub fn GroupedSketch.add(edit self, key: Str, change: Int) fails TooLarge {
  edit sketch = @groups.get_or_insert_by(group_of(key), () => Sketch(@settings))
  sketch.add(key, change)
}

// Adds all of another tally to this one.
pub fn GroupedSketch.merge(edit self, other: GroupedSketch) fails Mismatch | TooLarge {
  claim if fails { identical(self, old self) }

  check_match(@settings, other.settings)

  // Any group may be refused, so none is kept until they've all been merged.
  var merged = copy @groups
  for group, sketch in other.groups {
    merged.get_or_insert_by(group, () => Sketch(@settings)).merge(sketch)
  }

  @groups = merged
}

// Returns the sketch of this tally with every quantity multiplied by `factor`.
pub fn GroupedSketch.scaled(self, factor: Int) -> GroupedSketch fails TooLarge {
  var groups = Map<Text, Sketch>()
  for group, sketch in @groups { groups[group] = sketch.scaled(factor) }
  GroupedSketch { settings: @settings, groups }
}

// Returns the sketch of the whole tally, just as a plain Sketch of the same updates would be.
pub fn GroupedSketch.whole(self) -> Sketch fails TooLarge {
  var whole = Sketch(@settings)
  for _, sketch in @groups {
    whole.merge(sketch) catch Mismatch(_) { panic("every group has the same settings") }
  }

  whole
}

// Estimates the gap in each group that has one, and lists the largest first, and then by name.
// The confidence is that of each range by itself.
pub fn GroupedSketch.split(
  self,
  other: GroupedSketch,
  confidence: Confidence = default_confidence,
) -> List<GroupGap> fails Mismatch {
  claim fails == (@settings != other.settings)

  check_match(@settings, other.settings)

  empty = Sketch(@settings)
  var gaps = List<GroupGap>()
  for group in Set.of(@groups.keys() + other.groups.keys()) {
    ours = @groups.get(group) else empty
    distance = ours.distance(other.groups.get(group) else empty, confidence)
    if distance.estimate > 0 { gaps.push(GroupGap { group, distance }) }
  }

  gaps.sort_by(gap => (-gap.distance.estimate, gap.group[..]))
  gaps
}
