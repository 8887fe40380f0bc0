// Names the keys that differ.

part of tallygap

// A key whose quantities differ, with the first tally's quantity less the second's.
pub data KeyGap<Key> { key: Key, amount: i128 }

// Lists every key whose quantities differ, with the largest amount first, ignoring its sign, and
// then by the keys' bytes. Returns none if it can't list them all, as when too many differ for the
// room, or one that differs is too long.
pub fn Sketch.differing_keys(self, other: Sketch) -> List<KeyGap<List<u8>>>? fails Mismatch {
  claim never panics
  claim terminates
  claim fails == (@settings != other.settings)
  claim if succeeds {
    (result is some(keys) and keys.is_empty()) == (@counters == other.counters)
  }

  claim if succeeds and result is some(keys) { is_in_order(keys, @settings) }
  claim if succeeds and result is some(keys) {
    every at, counter in @counters { counter == other.counters[at] + weighed(keys, @settings, at) }
  }

  check_match(@settings, other.settings)
  if @counters == other.counters { return [] }

  rows = @settings.rows
  var found = try @settings.table().peel(subtract(@counters[rows..], other.counters[rows..]))
  if not accounts_for_rows(found, subtract(@rows(), other.rows()), @settings.seed) { return none }

  prove every at, counter in @counters {
    counter
      == other.counters[at]
        + found.sum(entry => entry.amount * key_weight(@settings, entry.key, at))
  }

  found.sort_with((a, b) => (b.amount.abs(), a.key[..]) < (a.amount.abs(), b.key[..]))
  found.map(entry => KeyGap { key: entry.key, amount: i128(entry.amount) })
}

fn subtract(ours: [i128], theirs: [i128]) -> List<i128> {
  proved require ours.size == theirs.size
  proved require are_within(ours, safe_limit), are_within(theirs, safe_limit)

  List.filled_by(ours.size, at => ours[at] - theirs[at])
}

// What these amounts would add to one of a sketch's counters.
spec fn weighed(keys: [KeyGap<List<u8>>], settings: Settings, at: Int) -> Int {
  keys.sum(gap => gap.amount * key_weight(settings, gap.key, at))
}

spec fn is_in_order(keys: [KeyGap<List<u8>>], settings: Settings) -> Bool {
  keys.all_distinct(gap => gap.key)
    and keys.all(gap => gap.amount != 0 and gap.key.size <= settings.longest_key)
    and keys.strictly_sorted(is_named_before)
}

spec fn is_named_before(first: KeyGap<List<u8>>, second: KeyGap<List<u8>>) -> Bool {
  magnitude(first.amount) > magnitude(second.amount)
    or (magnitude(first.amount) == magnitude(second.amount) and first.key < second.key)
}

spec fn magnitude(amount: Int) -> Int { amount.abs() }

// A table says nothing if there's no room, and a damaged one can disagree with the rows. Going a
// row at a time refuses those at the first row that's wrong, however many keys they name.
fn accounts_for_rows(found: [cells.Entry], gaps: [i128], seed: u64) -> Bool {
  proved require found.sum(entry => entry.amount.abs()) <= cells.max_total
  claim result == every row, gap in gaps {
    gap == found.sum(
      entry => entry.amount * weights.weight(weights.fingerprint(seed, entry.key), row)
    )
  }

  prints = found.map(entry => weights.fingerprint(seed, entry.key))
  for row, gap in gaps {
    var sum: i128 = 0
    for at, entry in found {
      invariant sum == found[..at].sum(
        each => each.amount * weights.weight(weights.fingerprint(seed, each.key), row)
      )
      invariant magnitude(sum) <= found[..at].sum(each => each.amount.abs()) * weights.max_weight

      prove found[..at + 1].sum(each => each.amount.abs()) <= cells.max_total
      proof product_is_bounded(entry.amount, weights.weight(prints[at], row))
      sum += entry.amount * weights.weight(prints[at], row)
    }

    if sum != gap { return false }
  }

  true
}

proof fn product_is_bounded(amount: Int, weight: weights.Weight) {
  claim magnitude(amount * weight) <= magnitude(amount) * weights.max_weight
}

// A group that differs, with its keys, or none if they can't be listed.
pub data GroupKeys { group: Text, keys: List<KeyGap<Text>>? }

// Lists the keys that differ in each group that has any, in order of the groups' names. Each group
// has the full room, so one that can't be listed doesn't hide the others.
pub fn GroupedSketch.differing_keys(self, other: GroupedSketch) -> List<GroupKeys> fails Mismatch {
  claim never panics
  claim terminates
  claim fails == (@settings != other.settings)
  claim if succeeds {
    every group: Text {
      result.any(entry => entry.group == group) == has_changed(self, other, group)
    }
  }

  claim if succeeds { result.strictly_sorted((a, b) => a.group < b.group) }
  claim if succeeds {
    every entry in result { accounts_for_group(entry, self, other) }
  }

  check_match(@settings, other.settings)

  empty = Sketch(@settings)
  var groups = List<GroupKeys>()
  names = Set.of(@groups.keys() + other.groups.keys())
  for group in names {
    invariant groups.all_distinct(entry => entry.group)
    invariant every name: Text {
      groups.any(entry => entry.group == name)
        == (has_changed(self, other, name) and not _rest.has(name))
    }

    invariant every entry in groups { accounts_for_group(entry, self, other) }

    ours = @groups.get(group) else empty
    theirs = other.groups.get(group) else empty
    prove every at in 0..@settings.counter_count() {
      ours.counters[at] == counter_in(@groups, group, at)
        and theirs.counters[at] == counter_in(other.groups, group, at)
    }

    prove (ours.counters != theirs.counters) == has_changed(self, other, group)
    if ours.counters == theirs.counters { continue }

    keys = if ours.differing_keys(theirs) is some(found) { as_keys_of(group, found) } else { none }
    prove accounts_for_group(GroupKeys { group, keys }, self, other)
    groups.push(GroupKeys { group, keys })
  }

  groups.sort_with((a, b) => a.group < b.group)
  groups
}

spec fn has_changed(ours: GroupedSketch, theirs: GroupedSketch, group: Str) -> Bool {
  any at in 0..ours.settings.counter_count() {
    counter_in(ours.groups, group, at) != counter_in(theirs.groups, group, at)
  }
}

// Whether a group's list, if it has one, is of its own keys and is all that it differs by.
spec fn accounts_for_group(entry: GroupKeys, ours: GroupedSketch, theirs: GroupedSketch) -> Bool {
  keys = entry.keys else return true
  keys.all(gap => group_of(gap.key) == entry.group)
    and is_in_order(in_bytes(keys), ours.settings)
    and every at in 0..ours.settings.counter_count() {
      counter_in(ours.groups, entry.group, at)
        == counter_in(theirs.groups, entry.group, at) + weighed(in_bytes(keys), ours.settings, at)
    }
}

spec fn in_bytes(keys: [KeyGap<Text>]) -> [KeyGap<List<u8>>] {
  keys.map(gap => KeyGap<List<u8>> { key: gap.key.bytes, amount: gap.amount })
}

// A forged group can hold keys that aren't text, or are another group's. Adding those wouldn't put
// it right, so this returns none.
fn as_keys_of(group: Str, found: [KeyGap<List<u8>>]) -> List<KeyGap<Text>>? {
  claim (result is none)
    == found.any(gap => not (gap.key.utf8() is some(key) and group_of(key) == group))
  claim if result is some(keys) {
    in_bytes(keys) == found and keys.all(gap => group_of(gap.key) == group)
  }

  var keys = List<KeyGap<Text>>()
  for gap in found {
    key = try gap.key.utf8()
    if group_of(key) != group { return none }
    keys.push(KeyGap<Text> { key, amount: gap.amount })
  }

  keys
}
