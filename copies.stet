// Smaller copies of a sketch. A copy has just the counters that a sketch started with its settings
// would have, so it's refused wherever those can't be worked out without the tally.

part of tallygap

// A key's weight in a row doesn't depend on how many rows follow, so the last ones can be dropped.
fn Settings.can_shrink_to(self, wanted: Settings) -> Bool {
  claim result == is_within_reach(self, wanted)

  wanted.seed == @seed
    and wanted.rows <= @rows
    and (wanted.room == 0 or @table().folds_into(wanted.table()))
}

// The rule as README.md gives it.
spec fn is_within_reach(ours: Settings, wanted: Settings) -> Bool {
  if wanted.seed != ours.seed or wanted.rows > ours.rows or wanted.room > ours.room { return false }
  if wanted.room == 0 { return true }
  wanted.longest_key == ours.longest_key and (ours.room / 3 + 16) % (wanted.room / 3 + 16) == 0
}

// Returns a sketch of the same tally with smaller settings, to send or to compare with one that has
// them. It needs the same seed and no more rows. With no room, it may have any longest key. With
// room, it needs the same longest key, no more room, and a `room / 3 + 16` that divides this one's.
pub fn Sketch.shrunk(self, wanted: Settings) -> Sketch fails Mismatch {
  claim never panics
  claim succeeds == has_copy(self, wanted)
  claim if succeeds { result.settings == wanted and is_copy_of(result, self) }

  if not @settings.can_shrink_to(wanted) { fail Mismatch { ours: @settings, theirs: wanted } }

  var counters = copy @counters[..wanted.rows]
  if wanted.room > 0 {
    limit = @volume * weights.max_weight
    folded = @settings.table().fold(@counters[@settings.rows..], wanted.table(), limit)
    counters.append(folded else fail Mismatch { ours: @settings, theirs: wanted })
  }

  Sketch { settings: wanted, volume: @volume, counters }
}

spec fn Sketch.cells(self) -> [i128] { @counters[@settings.rows..] }

spec fn has_copy(sketch: Sketch, wanted: Settings) -> Bool {
  limit = sketch.volume * weights.max_weight
  is_within_reach(sketch.settings, wanted)
    and sketch.settings.table().folds_within(sketch.cells(), wanted.table(), limit)
}

spec fn is_copy_of(shrunk: Sketch, original: Sketch) -> Bool {
  is_within_reach(original.settings, shrunk.settings)
    and shrunk.volume == original.volume
    and shrunk.rows() == original.rows()[..shrunk.settings.rows]
    and original.settings.table()
      .is_folded(original.cells(), shrunk.settings.table(), shrunk.cells())
}

// Returns a sketch of the same tally with smaller settings, by the same rules as for a plain one.
// Even with no room, it has every group's name and the total size of its updates.
pub fn GroupedSketch.shrunk(self, wanted: Settings) -> GroupedSketch fails Mismatch {
  claim never panics
  claim succeeds
    == (is_within_reach(@settings, wanted)
      and every _, sketch in @groups { has_copy(sketch, wanted) })
  claim if succeeds {
    result.settings == wanted and is_grouped_copy_of(result, self)
  }

  if not @settings.can_shrink_to(wanted) { fail Mismatch { ours: @settings, theirs: wanted } }

  // The wanted settings may need an empty group, and `can_have_no_groups` says why.
  if @groups.is_empty() { return GroupedSketch(wanted) }

  var groups = Map<Text, Sketch>()
  for group, sketch in @groups { groups[group] = sketch.shrunk(wanted) }
  GroupedSketch { settings: wanted, groups }
}

// Whether each group has its copy. The only other one is that which a new sketch may start with.
spec fn is_grouped_copy_of(shrunk: GroupedSketch, original: GroupedSketch) -> Bool {
  if original.groups.is_empty() { return shrunk == GroupedSketch(shrunk.settings) }
  every group: Text {
    match original.groups.get(group) {
      some(sketch) => shrunk.groups.get(group) is some(part) and is_copy_of(part, sketch)
      none => not shrunk.groups.has(group)
    }
  }
}
