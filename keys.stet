// Names the keys that differ.

part of tallygap

// A key whose quantities differ, with the first tally's quantity less the second's.
pub data KeyGap<Key> { key: Key, amount: i128 }

// Lists every key whose quantities differ, with the largest amount first, ignoring its sign, and
// then by the keys' bytes. Returns none if it can't list them all, as when too many differ for the
// room, or one that differs is too long.
pub fn Sketch.differing_keys(self, other: Sketch) -> List<KeyGap<List<u8>>>? fails Mismatch {
  check_match(@settings, other.settings)
  if @counters == other.counters { return [] }

  rows = @settings.rows
  gaps = List.filled_by(@counters.size, at => @counters[at] - other.counters[at])
  found = try @settings.table().peel(copy gaps[rows..])

  var keys = found.map((key, amount) => KeyGap { key, amount: i128(amount) })
  if not accounts_for_rows(keys, gaps[..rows], @settings.seed) { return none }
  keys.sort_with((a, b) => (b.amount.abs(), a.key[..]) < (a.amount.abs(), b.key[..]))
  keys
}

// A table says nothing if there's no room, and a damaged one can disagree with the rows. Going a
// row at a time refuses those at the first row that's wrong, however many keys they name.
fn accounts_for_rows(keys: [KeyGap<List<u8>>], gaps: [i128], seed: u64) -> Bool {
  prints = keys.map(gap => weights.fingerprint(seed, gap.key))
  for row, gap in gaps {
    var sum: i128 = 0
    for at, print in prints { sum += keys[at].amount * weights.weight(print, row) }
    if sum != gap { return false }
  }

  true
}

// A group that differs, with its keys, or none if they can't be listed.
pub data GroupKeys { group: Text, keys: List<KeyGap<Text>>? }

// Lists the keys that differ in each group that has any, in order of the groups' names. Each group
// has the full room, so one that can't be listed doesn't hide the others.
pub fn GroupedSketch.differing_keys(self, other: GroupedSketch) -> List<GroupKeys> fails Mismatch {
  check_match(@settings, other.settings)

  empty = Sketch(@settings)
  var groups = List<GroupKeys>()
  for group in Set.of(@groups.keys() + other.groups.keys()) {
    ours = @groups.get(group) else empty
    theirs = other.groups.get(group) else empty
    if ours.counters == theirs.counters { continue }

    keys = if ours.differing_keys(theirs) is some(found) { as_keys_of(group, found) } else { none }
    groups.push(GroupKeys { group, keys })
  }

  groups.sort_with((a, b) => a.group < b.group)
  groups
}

// A forged group can hold keys that aren't text, or are another group's. Adding those wouldn't put
// it right, so this returns none.
fn as_keys_of(group: Str, found: [KeyGap<List<u8>>]) -> List<KeyGap<Text>>? {
  var keys = List<KeyGap<Text>>()
  for gap in found {
    key = try gap.key.utf8()
    if group_of(key) != group { return none }
    keys.push(KeyGap<Text> { key, amount: gap.amount })
  }

  keys
}
