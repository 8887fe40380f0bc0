// The laws that span several calls. This file is only here for its proofs, and users can't import
// it. The lemmas that they use are in proofs/.

part of tallygap

// Every way to come by a Sketch, other than from JSON or from a forged or damaged message.
type History =
  | empty
  | added(History, List<u8>, Int)
  | merged(History, History)
  | scaled(History, Int)
  | shrunk(History, Settings)  // These are the settings that it had before.
  | whole(GroupedHistory)
  | sent(History)

// The same for a GroupedSketch.
type GroupedHistory =
  | empty
  | added(GroupedHistory, Text, Int)
  | merged(GroupedHistory, GroupedHistory)
  | scaled(GroupedHistory, Int)
  | shrunk(GroupedHistory, Settings)
  | sent(GroupedHistory)

type Format = bytes | json

data Unreadable {}

// Equal tallies are at a distance of exactly zero, however they were ordered, divided, merged,
// rescaled, copied, grouped or sent.
pub proof fn equal_tallies_are_at_zero(
  ours: History,
  theirs: History,
  settings: Settings,
  confidence: Confidence,
) {
  require are_equal_tallies(ours.updates(), theirs.updates())
  claim if ours.replay(settings) returns a and theirs.replay(settings) returns b {
    a.distance(b, confidence) == Distance { estimate: 0, low: 0, high: 0 }
  }

  if ours.replay(settings) returns a and theirs.replay(settings) returns b {
    prove every row in 0..settings.rows { a.counters[row] == b.counters[row] } by {
      equal_tallies_project_alike(ours.updates(), theirs.updates(), settings, row)
    }
  }
}

// A split never lists a group in which the tallies are equal, whatever the other groups hold.
pub proof fn equal_groups_are_not_listed(
  ours: GroupedHistory,
  theirs: GroupedHistory,
  group: Text,
  settings: Settings,
  confidence: Confidence,
) {
  require are_equal_tallies(in_group(ours.updates(), group), in_group(theirs.updates(), group))
  claim if ours.replay(settings) returns a and theirs.replay(settings) returns b {
    not a.split(b, confidence).any(gap => gap.group == group)
  }

  if ours.replay(settings) returns a and theirs.replay(settings) returns b {
    prove every row in 0..settings.rows {
      counter_in(a.groups, group, row) == counter_in(b.groups, group, row)
    } by {
      equal_tallies_project_alike(
        in_group(ours.updates(), group),
        in_group(theirs.updates(), group),
        settings,
        row,
      )
    }
  }
}

pub proof fn equal_tallies_split_into_nothing(
  ours: GroupedHistory,
  theirs: GroupedHistory,
  settings: Settings,
  confidence: Confidence,
) {
  require are_equal_tallies(ours.updates(), theirs.updates())
  claim if ours.replay(settings) returns a and theirs.replay(settings) returns b {
    a.split(b, confidence).is_empty()
  }

  if ours.replay(settings) returns a
      and theirs.replay(settings) returns b
      and a.split(b, confidence) returns gaps
      and gaps.first() is some(gap) {
    equal_tallies_have_equal_groups(ours.updates(), theirs.updates(), gap.group)
    equal_groups_are_not_listed(ours, theirs, gap.group, settings, confidence)
  }
}

// Equal tallies give an empty list, whatever their room and however long their keys.
pub proof fn equal_tallies_list_nothing(ours: History, theirs: History, settings: Settings) {
  require are_equal_tallies(ours.updates(), theirs.updates())
  claim if ours.replay(settings) returns a and theirs.replay(settings) returns b {
    a.differing_keys(b) is some(keys) and keys.is_empty()
  }

  if ours.replay(settings) returns a and theirs.replay(settings) returns b {
    equal_tallies_have_equal_counters(a, b, ours.updates(), theirs.updates())
  }
}

// A group in which the tallies are equal isn't given, whatever the other groups hold.
pub proof fn equal_groups_have_no_list(
  ours: GroupedHistory,
  theirs: GroupedHistory,
  group: Text,
  settings: Settings,
) {
  require are_equal_tallies(in_group(ours.updates(), group), in_group(theirs.updates(), group))
  claim if ours.replay(settings) returns a and theirs.replay(settings) returns b {
    not a.differing_keys(b).any(entry => entry.group == group)
  }

  if ours.replay(settings) returns a and theirs.replay(settings) returns b {
    prove every at in 0..settings.counter_count() {
      counter_in(a.groups, group, at) == counter_in(b.groups, group, at)
    } by {
      equal_tallies_project_alike(
        in_group(ours.updates(), group),
        in_group(theirs.updates(), group),
        settings,
        at,
      )
    }
  }
}

pub proof fn equal_tallies_list_no_group(
  ours: GroupedHistory,
  theirs: GroupedHistory,
  settings: Settings,
) {
  require are_equal_tallies(ours.updates(), theirs.updates())
  claim if ours.replay(settings) returns a and theirs.replay(settings) returns b {
    a.differing_keys(b).is_empty()
  }

  if ours.replay(settings) returns a
      and theirs.replay(settings) returns b
      and a.differing_keys(b) returns groups
      and groups.first() is some(entry) {
    equal_tallies_have_equal_groups(ours.updates(), theirs.updates(), entry.group)
    equal_groups_have_no_list(ours, theirs, entry.group, settings)
  }
}

// Adding a list's amounts to the second sketch, in any order and in any pieces, leaves nothing
// between the two. That holds of forged sketches too.
pub proof fn a_list_puts_the_second_right(
  a: Sketch,
  b: Sketch,
  changes: [(List<u8>, Int)],
  confidence: Confidence,
) {
  claim if a.differing_keys(b) returns some(keys)
      and are_equal_tallies(changes_as_updates(changes), keys_as_updates(keys))
      and b.after(changes) returns mended {
    a.distance(mended, confidence) == Distance { estimate: 0, low: 0, high: 0 }
      and a.differing_keys(mended) is some(left)
      and left.is_empty()
  }

  if a.differing_keys(b) returns some(keys)
      and are_equal_tallies(changes_as_updates(changes), keys_as_updates(keys))
      and b.after(changes) returns mended {
    prove every at in 0..a.counters.size { a.counters[at] == mended.counters[at] } by {
      equal_tallies_project_alike(
        changes_as_updates(changes),
        keys_as_updates(keys),
        a.settings,
        at,
      )
      prove weighed(keys, a.settings, at) == projection(keys_as_updates(keys), a.settings, at)
    }
  }
}

// Two other ways of coming by the same two tallies give the same list, or the same lack of one.
pub proof fn a_list_depends_only_on_the_tallies(
  ours: History,
  theirs: History,
  ours_again: History,
  theirs_again: History,
  settings: Settings,
) {
  require are_equal_tallies(ours.updates(), ours_again.updates())
  require are_equal_tallies(theirs.updates(), theirs_again.updates())
  claim if ours.replay(settings) returns a
      and theirs.replay(settings) returns b
      and ours_again.replay(settings) returns c
      and theirs_again.replay(settings) returns d {
    a.differing_keys(b) == c.differing_keys(d)
  }

  if ours.replay(settings) returns a
      and theirs.replay(settings) returns b
      and ours_again.replay(settings) returns c
      and theirs_again.replay(settings) returns d {
    equal_tallies_have_equal_counters(a, c, ours.updates(), ours_again.updates())
    equal_tallies_have_equal_counters(b, d, theirs.updates(), theirs_again.updates())
  }
}

pub proof fn room_changes_no_distance(
  ours: History,
  theirs: History,
  settings: Settings,
  others: Settings,
  confidence: Confidence,
) {
  require settings.rows == others.rows, settings.seed == others.seed
  claim if ours.replay(settings) returns a
      and theirs.replay(settings) returns b
      and ours.replay(others) returns c
      and theirs.replay(others) returns d {
    a.distance(b, confidence) == c.distance(d, confidence)
  }

  if ours.replay(settings) returns a
      and theirs.replay(settings) returns b
      and ours.replay(others) returns c
      and theirs.replay(others) returns d {
    room_changes_no_row(a, c, ours.updates())
    room_changes_no_row(b, d, theirs.updates())
  }
}

// A real sketch is never refused settings that are within reach. Its copy is the very sketch that
// the same updates make with those settings, so no call can tell the two apart.
pub proof fn a_copy_is_as_if_started_with_its_settings(
  history: History,
  restarted: History,
  settings: Settings,
  wanted: Settings,
) {
  require history.updates() == restarted.updates()
  claim if history.replay(settings) returns original and is_within_reach(settings, wanted) {
    original.shrunk(wanted).settings == wanted
  }

  claim if history.replay(settings) returns original
      and original.shrunk(wanted) returns shrunk
      and restarted.replay(wanted) returns started {
    shrunk == started
  }

  if history.replay(settings) returns original {
    a_real_sketch_has_a_copy(original, history.updates(), wanted)
    if original.shrunk(wanted) returns shrunk {
      a_copy_has_the_same_tally(shrunk, original, history.updates())
    }
  }
}

// The same for each group, where one that has had no updates counts as an empty one.
pub proof fn a_grouped_copy_is_as_if_started_with_its_settings(
  history: GroupedHistory,
  restarted: GroupedHistory,
  settings: Settings,
  wanted: Settings,
) {
  require history.updates() == restarted.updates()
  claim if history.replay(settings) returns original and is_within_reach(settings, wanted) {
    original.shrunk(wanted).settings == wanted
  }

  claim if history.replay(settings) returns original
      and original.shrunk(wanted) returns shrunk
      and restarted.replay(wanted) returns started {
    have_the_same_groups(shrunk, started)
  }

  if history.replay(settings) returns original {
    real_groups_have_copies(original, history.updates(), wanted)
    if original.shrunk(wanted) returns shrunk {
      a_grouped_copy_has_the_same_tally(shrunk, original, history.updates())
    }
  }
}

// So copies split just as sketches that were started with their settings do.
pub proof fn the_same_groups_split_alike(
  a: GroupedSketch,
  b: GroupedSketch,
  a_again: GroupedSketch,
  b_again: GroupedSketch,
  confidence: Confidence,
) {
  require a.settings == b.settings
  require have_the_same_groups(a, a_again), have_the_same_groups(b, b_again)
  claim a.split(b, confidence) == a_again.split(b_again, confidence)

  if a.split(b, confidence) returns gaps and a_again.split(b_again, confidence) returns again {
    spare = ranks.spare_rows(a.settings.rows, confidence)
    the_same_groups_have_the_same_gaps(a, b, a_again, b_again, again, spare)
    gaps_are_found_both_ways(a, b, gaps, again, spare)
    gaps_are_found_both_ways(b, a, again, gaps, spare)
    same_members_sorted(gaps, again, is_listed_before)
  }
}

// This holds of forged sketches too.
pub proof fn its_own_settings_give_an_equal_copy(plain: Sketch, grouped: GroupedSketch) {
  claim plain.shrunk(plain.settings) returns same and same == plain
  claim grouped.shrunk(grouped.settings) returns same and same == grouped

  a_sketch_is_its_own_copy(plain)
  prove every _, sketch in grouped.groups { is_its_only_copy(sketch) } by {
    a_sketch_is_its_own_copy(sketch)  // Each group is copied as a plain sketch is.
  }
}

pub proof fn distance_is_symmetric(a: Sketch, b: Sketch, confidence: Confidence) {
  require a.settings == b.settings
  claim a.distance(b, confidence) == b.distance(a, confidence)
}

pub proof fn split_is_symmetric(a: GroupedSketch, b: GroupedSketch, confidence: Confidence) {
  require a.settings == b.settings
  claim a.split(b, confidence) == b.split(a, confidence)

  if a.split(b, confidence) returns there and b.split(a, confidence) returns back {
    spare = ranks.spare_rows(a.settings.rows, confidence)
    gaps_are_found_both_ways(a, b, there, back, spare)
    gaps_are_found_both_ways(b, a, back, there, spare)  // So the two lists have the same members.
    same_members_sorted(there, back, is_listed_before)
  }
}

// If more than half of the sketches agree, a stray one is never chosen, whatever the strays hold.
pub proof fn a_majority_is_most_central(sketches: [Sketch], shared: Sketch) {
  require 2 * sketches.count(sketch => sketch.rows() == shared.rows()) > sketches.size
  claim if most_central(sketches) returns some(chosen) { sketches[chosen].rows() == shared.rows() }

  if most_central(sketches) returns some(chosen)
      and sketches[chosen].rows() != shared.rows()
      and sketches.find_where(sketch => sketch.rows() == shared.rows()) is some(member) {
    a_stray_has_no_lower_total(sketches, member, chosen)
  }
}

// Half is enough, unless the other half agree on another tally.
pub proof fn half_are_most_central(sketches: [Sketch], shared: Sketch) {
  require sketches.size <= Size.max_items()
  require 2 * sharers(sketches, shared) >= sketches.size
  claim if most_central(sketches) returns some(chosen) {
    sketches[chosen].rows() == shared.rows()
      or 2 * sharers(sketches, sketches[chosen]) >= sketches.size
  }

  if most_central(sketches) returns some(chosen)
      and sketches[chosen].rows() != shared.rows()
      and sketches.find_where(sketch => sketch.rows() == shared.rows()) is some(member) {
    a_stray_has_no_lower_total(sketches, member, chosen)
  }
}

pub proof fn of_two_halves_the_first_is_most_central(sketches: [Sketch], a: Sketch, b: Sketch) {
  require sketches.size <= Size.max_items(), a.rows() != b.rows()
  require 2 * sharers(sketches, a) == sketches.size, 2 * sharers(sketches, b) == sketches.size
  claim if most_central(sketches) returns some(chosen) { chosen == 0 }

  if most_central(sketches) returns some(chosen) {
    two_halves_leave_no_other(sketches, a, b)
    if sketches[chosen].rows() == sketches[0].rows() {
      sharers_have_the_same_total(sketches, 0, chosen)
    } else {
      a_stray_has_no_lower_total(sketches, 0, chosen)
    }
  }
}

// A seed is secret, so all that a mismatch's text may tell of two seeds is whether they differ.
pub proof fn a_mismatch_keeps_the_seeds_secret(a: Mismatch, b: Mismatch) {
  require are_alike_but_for_seed(a.ours, b.ours), are_alike_but_for_seed(a.theirs, b.theirs)
  require (a.ours.seed == a.theirs.seed) == (b.ours.seed == b.theirs.seed)
  claim "{a}" == "{b}"
}

spec fn are_alike_but_for_seed(a: Settings, b: Settings) -> Bool {
  a.rows == b.rows and a.room == b.room and a.longest_key == b.longest_key
}

// Makes a history's calls.
fn History.replay(self, settings: Settings) -> Sketch fails Mismatch | TooLarge | Unreadable {
  claim if @fits(settings) { succeeds }
  claim if succeeds {
    result.settings == settings and is_sketch_of(result, @updates())
  }

  match self {
    :empty => Sketch(settings)
    :added(earlier, key, change) => {
      var sketch = earlier.replay(settings)
      sketch.add(key, change)
      sketch
    }
    :merged(first, second) => {
      var sketch = first.replay(settings)
      sketch.merge(second.replay(settings))
      sketch
    }
    :scaled(earlier, factor) => {
      proof scaling_is_linear(earlier.updates(), factor, settings)
      earlier.replay(settings).scaled(factor)
    }
    :shrunk(earlier, before) => {
      original = earlier.replay(before)
      proof a_real_sketch_has_a_copy(original, earlier.updates(), settings)
      shrunk = original.shrunk(settings)
      proof a_copy_has_the_same_tally(shrunk, original, earlier.updates())
      shrunk
    }
    :whole(grouped) => {
      sketch = grouped.replay(settings)
      proof groups_make_the_whole(sketch, grouped.updates())
      sketch.whole()
    }
    :sent(earlier) => earlier.replay(settings).sent_as(:bytes)
  }
}

fn GroupedHistory.replay(self, settings: Settings) -> GroupedSketch
    fails Mismatch | TooLarge | Unreadable {
  claim if @fits(settings) { succeeds }
  claim if succeeds {
    result.settings == settings and is_grouped_sketch_of(result, @updates())
  }

  proof groups_are_no_larger(@updates())
  match self {
    :empty => GroupedSketch(settings)
    :added(earlier, key, change) => {
      proof one_update_is_in_one_group(key, change, settings)
      proof groups_join(earlier.updates(), [Update { key: key.bytes, change }], settings)
      var sketch = earlier.replay(settings)
      sketch.add(key, change)
      sketch
    }
    :merged(first, second) => {
      proof groups_join(first.updates(), second.updates(), settings)
      var sketch = first.replay(settings)
      sketch.merge(second.replay(settings))
      sketch
    }
    :scaled(earlier, factor) => {
      proof groups_scale(earlier.updates(), factor, settings)
      earlier.replay(settings).scaled(factor)
    }
    :shrunk(earlier, before) => {
      original = earlier.replay(before)
      proof real_groups_have_copies(original, earlier.updates(), settings)
      shrunk = original.shrunk(settings)
      proof a_grouped_copy_has_the_same_tally(shrunk, original, earlier.updates())
      shrunk
    }
    :sent(earlier) => earlier.replay(settings).sent_as(:bytes)
  }
}

// Makes these updates to a copy of a sketch.
fn Sketch.after(self, changes: [(List<u8>, Int)]) -> Sketch fails TooLarge {
  claim fails == (@volume + volume_of(changes_as_updates(changes)) > max_volume)
  claim if succeeds {
    result.settings == @settings and every at, counter in result.counters {
      counter == @counters[at] + projection(changes_as_updates(changes), @settings, at)
    }
  }

  var sketch = copy self
  for done, (key, change) in changes {
    invariant sketch.volume == @volume + volume_of(changes_as_updates(changes[..done]))
    invariant every at, counter in sketch.counters {
      counter == @counters[at] + projection(changes_as_updates(changes[..done]), @settings, at)
    }

    sketch.add(key, change)
  }

  sketch
}

// Every sketch is accepted at the other end, just as it was sent. For JSON that's only tested,
// since the prover knows nothing of a line that's written by hand, as a seed's is.
fn Sketch.sent_as(self, format: Format) -> Sketch fails Unreadable {
  claim if format == :bytes { succeeds and result == self }

  received = match format {
    :bytes => bytes.try_decode<Sketch>(bytes.encode(self))
    :json => json.try_decode<Sketch>(json.encode(self))
  }

  received else fail Unreadable {}
}

fn GroupedSketch.sent_as(self, format: Format) -> GroupedSketch fails Unreadable {
  claim if format == :bytes { succeeds and result == self }

  received = match format {
    :bytes => bytes.try_decode<GroupedSketch>(bytes.encode(self))
    :json => json.try_decode<GroupedSketch>(json.encode(self))
  }

  received else fail Unreadable {}
}

// This package's own reader accepts them too.
pub proof fn try_decode_reads_them_back(plain: Sketch, grouped: GroupedSketch) {
  claim try_decode<Sketch>(bytes.encode(plain)) == plain
  claim try_decode<GroupedSketch>(bytes.encode(grouped)) == grouped
}

spec data Update { key: List<u8>, change: Int }

// The tally that a history stands for, as a list of changes with no limit on their sizes.
spec fn History.updates(self) -> [Update] {
  match self {
    :empty => []
    :added(earlier, key, change) => earlier.updates() + [Update { key, change }]
    :merged(first, second) => first.updates() + second.updates()
    :scaled(earlier, factor) => times(earlier.updates(), factor)
    :whole(grouped) => grouped.updates()
    :shrunk(earlier, _) | :sent(earlier) => earlier.updates()
  }
}

spec fn GroupedHistory.updates(self) -> [Update] {
  match self {
    :empty => []
    :added(earlier, key, change) => earlier.updates() + [Update { key: key.bytes, change }]
    :merged(first, second) => first.updates() + second.updates()
    :scaled(earlier, factor) => times(earlier.updates(), factor)
    :shrunk(earlier, _) | :sent(earlier) => earlier.updates()
  }
}

// Whether the tally is within the limit at every stage, and each copy's settings can be reached.
spec fn History.fits(self, settings: Settings) -> Bool {
  volume_of(@updates()) <= max_volume and match self {
    :empty => true
    :added(earlier, _, _) => earlier.fits(settings)
    :merged(first, second) => first.fits(settings) and second.fits(settings)
    :scaled(earlier, _) | :sent(earlier) => earlier.fits(settings)
    :shrunk(earlier, before) => earlier.fits(before) and is_within_reach(before, settings)
    :whole(grouped) => grouped.fits(settings)
  }
}

spec fn GroupedHistory.fits(self, settings: Settings) -> Bool {
  volume_of(@updates()) <= max_volume and match self {
    :empty => true
    :added(earlier, _, _) => earlier.fits(settings)
    :merged(first, second) => first.fits(settings) and second.fits(settings)
    :scaled(earlier, _) | :sent(earlier) => earlier.fits(settings)
    :shrunk(earlier, before) => earlier.fits(before) and is_within_reach(before, settings)
  }
}

spec fn changes_as_updates(changes: [(List<u8>, Int)]) -> [Update] {
  changes.map(((key, change)) => Update { key, change })
}

spec fn keys_as_updates(keys: [KeyGap<List<u8>>]) -> [Update] {
  keys.map(gap => Update { key: gap.key, change: gap.amount })
}

spec fn times(updates: [Update], factor: Int) -> [Update] {
  updates.map(update => Update { key: update.key, change: update.change * factor })
}

spec fn group_name(key: [u8]) -> [u8] {
  if key.find('/') is some(slash) { key[..slash] } else { [] }
}

spec fn in_group(updates: [Update], group: [u8]) -> [Update] {
  updates.filter(update => group_name(update.key) == group)
}

spec fn volume_of(updates: [Update]) -> Int { updates.sum(update => update.change.abs()) }

// A key's quantity after some updates.
spec fn quantity(updates: [Update], key: [u8]) -> Int {
  updates.sum(update => if update.key == key { update.change } else { 0 })
}

spec fn are_equal_tallies(ours: [Update], theirs: [Update]) -> Bool {
  every update in ours + theirs { quantity(ours, update.key) == quantity(theirs, update.key) }
}

spec fn projection(updates: [Update], settings: Settings, at: Int) -> Int {
  updates.sum(update => update.change * key_weight(settings, update.key, at))
}

spec fn is_sketch_of(sketch: Sketch, updates: [Update]) -> Bool {
  sketch.volume == volume_of(updates)
    and every at, counter in sketch.counters { counter == projection(updates, sketch.settings, at) }
}

spec fn is_grouped_sketch_of(sketch: GroupedSketch, updates: [Update]) -> Bool {
  every update in updates {
    any group, _ in sketch.groups { group == group_name(update.key) }
  }
    and every group: Text {
      volume_in(sketch.groups, group) == volume_of(in_group(updates, group))
        and every at in 0..sketch.settings.counter_count() {
          counter_in(sketch.groups, group, at)
            == projection(in_group(updates, group), sketch.settings, at)
        }
    }
}

spec fn have_the_same_groups(a: GroupedSketch, b: GroupedSketch) -> Bool {
  a.settings == b.settings and every group: Text {
    volume_in(a.groups, group) == volume_in(b.groups, group)
      and every at in 0..a.settings.counter_count() {
        counter_in(a.groups, group, at) == counter_in(b.groups, group, at)
      }
  }
}
