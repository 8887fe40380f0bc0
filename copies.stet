// Smaller copies of a sketch. A copy has just the counters that a sketch started with its settings
// would have, so it's refused wherever those can't be worked out without the tally.

part of tallygap

// A key's weight in a row doesn't depend on how many rows follow, so the last ones can be dropped.
fn Settings.can_shrink_to(self, wanted: Settings) -> Bool {
  wanted.seed == @seed
    and wanted.rows <= @rows
    and (wanted.room == 0 or @table().folds_into(wanted.table()))
}

// Returns a sketch of the same tally with smaller settings, to send or to compare with one that has
// them. It needs the same seed and no more rows. With no room, it may have any longest key. With
// room, it needs the same longest key, no more room, and a `room / 3 + 16` that divides this one's.
pub fn Sketch.shrunk(self, wanted: Settings) -> Sketch fails Mismatch {
  if not @settings.can_shrink_to(wanted) { fail Mismatch { ours: @settings, theirs: wanted } }

  var counters = copy @counters[..wanted.rows]
  if wanted.room > 0 {
    limit = @volume * weights.max_weight
    folded = @settings.table().fold(@counters[@settings.rows..], wanted.table(), limit)
    counters.append(folded else fail Mismatch { ours: @settings, theirs: wanted })
  }

  Sketch { settings: wanted, volume: @volume, counters }
}

// Returns a sketch of the same tally with smaller settings, by the same rules as for a plain one.
pub fn GroupedSketch.shrunk(self, wanted: Settings) -> GroupedSketch fails Mismatch {
  if not @settings.can_shrink_to(wanted) { fail Mismatch { ours: @settings, theirs: wanted } }

  // The wanted settings may need a group to carry them in a message.
  if @groups.is_empty() { return GroupedSketch(wanted) }

  var groups = Map<Text, Sketch>()
  for group, sketch in @groups { groups[group] = sketch.shrunk(wanted) }
  GroupedSketch { settings: wanted, groups }
}
