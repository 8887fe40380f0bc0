// The histories that the laws replay, so that a law covers every way to come by a real sketch.

part of tallygap

// Every way to come by a Sketch, other than from a forged or damaged message.
type History =
  | empty
  | added(History, List<u8>, Int)
  | merged(History, History)
  | scaled(History, Int)
  | shrunk(History, Settings)  // These are the settings that it had before.
  | whole(GroupedHistory)
  | sent(History, Format)

// The same for a GroupedSketch.
type GroupedHistory =
  | empty
  | added(GroupedHistory, Text, Int)
  | merged(GroupedHistory, GroupedHistory)
  | scaled(GroupedHistory, Int)
  | shrunk(GroupedHistory, Settings)
  | sent(GroupedHistory, Format)

// The tally that a history stands for, as a list of changes with no limit on their sizes.
spec fn History.updates(self) -> [Update] {
  match self {
    :empty => []
    :added(earlier, key, change) => earlier.updates() + [Update { key, change }]
    :merged(first, second) => first.updates() + second.updates()
    :scaled(earlier, factor) => times(earlier.updates(), factor)
    :whole(grouped) => grouped.updates()
    :shrunk(earlier, _) | :sent(earlier, _) => earlier.updates()
  }
}

spec fn GroupedHistory.updates(self) -> [Update] {
  match self {
    :empty => []
    :added(earlier, key, change) => earlier.updates() + [Update { key: key.bytes, change }]
    :merged(first, second) => first.updates() + second.updates()
    :scaled(earlier, factor) => times(earlier.updates(), factor)
    :shrunk(earlier, _) | :sent(earlier, _) => earlier.updates()
  }
}

// Whether the tally is within the limit at every stage, and each copy's settings can be reached.
spec fn History.fits(self, settings: Settings) -> Bool {
  volume_of(@updates()) <= max_volume and match self {
    :empty => true
    :added(earlier, _, _) => earlier.fits(settings)
    :merged(first, second) => first.fits(settings) and second.fits(settings)
    :scaled(earlier, _) | :sent(earlier, _) => earlier.fits(settings)
    :shrunk(earlier, before) => earlier.fits(before) and is_within_reach(before, settings)
    :whole(grouped) => grouped.fits(settings)
  }
}

spec fn GroupedHistory.fits(self, settings: Settings) -> Bool {
  volume_of(@updates()) <= max_volume and match self {
    :empty => true
    :added(earlier, _, _) => earlier.fits(settings)
    :merged(first, second) => first.fits(settings) and second.fits(settings)
    :scaled(earlier, _) | :sent(earlier, _) => earlier.fits(settings)
    :shrunk(earlier, before) => earlier.fits(before) and is_within_reach(before, settings)
  }
}

// Makes a history's calls.
fn History.replay(self, settings: Settings) -> Sketch fails Mismatch | TooLarge | Unreadable {
  claim if @fits(settings) { succeeds }
  claim if succeeds {
    result.settings == settings and is_sketch_of(result, @updates())
  }

  match self {
    :empty => Sketch(settings)
    :added(earlier, key, change) => {
      var sketch = earlier.replay(settings)
      sketch.add(key, change)
      sketch
    }
    :merged(first, second) => {
      var sketch = first.replay(settings)
      sketch.merge(second.replay(settings))
      sketch
    }
    :scaled(earlier, factor) => {
      proof scaling_is_linear(earlier.updates(), factor, settings)
      earlier.replay(settings).scaled(factor)
    }
    :shrunk(earlier, before) => {
      original = earlier.replay(before)
      proof a_real_sketch_has_a_copy(original, earlier.updates(), settings)
      shrunk = original.shrunk(settings)
      proof a_copy_has_the_same_tally(shrunk, original, earlier.updates())
      shrunk
    }
    :whole(grouped) => {
      sketch = grouped.replay(settings)
      proof groups_make_the_whole(sketch, grouped.updates())
      sketch.whole()
    }
    :sent(earlier, format) => earlier.replay(settings).sent_as(format)
  }
}

fn GroupedHistory.replay(self, settings: Settings) -> GroupedSketch
    fails Mismatch | TooLarge | Unreadable {
  claim if @fits(settings) { succeeds }
  claim if succeeds {
    result.settings == settings and is_grouped_sketch_of(result, @updates())
  }

  proof groups_are_no_larger(@updates())
  match self {
    :empty => GroupedSketch(settings)
    :added(earlier, key, change) => {
      proof one_update_is_in_one_group(key, change, settings)
      proof groups_join(earlier.updates(), [Update { key: key.bytes, change }], settings)
      var sketch = earlier.replay(settings)
      sketch.add(key, change)
      sketch
    }
    :merged(first, second) => {
      proof groups_join(first.updates(), second.updates(), settings)
      var sketch = first.replay(settings)
      sketch.merge(second.replay(settings))
      sketch
    }
    :scaled(earlier, factor) => {
      proof groups_scale(earlier.updates(), factor, settings)
      earlier.replay(settings).scaled(factor)
    }
    :shrunk(earlier, before) => {
      original = earlier.replay(before)
      proof real_groups_have_copies(original, earlier.updates(), settings)
      shrunk = original.shrunk(settings)
      proof a_grouped_copy_has_the_same_tally(shrunk, original, earlier.updates())
      shrunk
    }
    :sent(earlier, format) => earlier.replay(settings).sent_as(format)
  }
}
