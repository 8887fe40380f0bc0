// The table that lets two sketches name the keys that differ. It's an invertible Bloom lookup
// table.
//
// A key is spelled as a few whole numbers, its words, and has one cell in each part of the table.
// An update adds its change times each word to those cells. Equal quantities then cancel when one
// table is subtracted from another, and leave just the keys that differ.
//
// Sketches outlive a release and cross between machines, so no word or cell may ever change.

import siphash
import splitmix
import ./weights { Weight, are_within }

part proofs/folding

pub data Table { seed: u64, room: Size, longest_key: Size }

// Two keys that share all of their cells can't be told apart. With this many parts, and the spare
// cells in each, that's rare even in a small table.
const parts = 5
const spare_cells = 16

// A key's words are 1, a check, its size and then its bytes. None is larger than a weight can be,
// so a cell's counters keep to the same limit as a row's.
const bytes_per_word = 6
const amount_word = 0
const check_word = 1
const size_word = 2
const first_key_word = 3

// The most that the sizes of a list's amounts may add up to, which is more than two sketches hold.
pub const max_total: i128 = 1 << 75

pub type Amount = i128 where -max_total <= it <= max_total

// Five parts need over 1.43 cells for each key, and this gives 1.67.
fn Table.cells_per_part(self) -> Size {
  if @room == 0 { 0 } else { @room / 3 + spare_cells }
}

fn word_count(key_size: Size) -> Size { first_key_word + key_size.ceil_div(bytes_per_word) }

// Returns how many counters the table takes.
pub fn Table.size(self) -> i128 {
  claim 0 <= result <= 1 << 115

  parts * i128(@cells_per_part()) * word_count(@longest_key)
}

// This has another key than a fingerprint does, so keys that the rows confuse are told apart here.
fn Table.hash(self, key: [u8]) -> u64 { siphash.siphash13([1; 16], @seed, key) }

fn Table.cell_of(self, hash: u64, part: Int) -> Int {
  proved require @room > 0, 0 <= part < parts
  claim 0 <= result < parts * @cells_per_part() and result / @cells_per_part() == part

  random = splitmix.mix(hash +% u64(part) *% splitmix.increment)
  part * @cells_per_part() + Int(random % u64(@cells_per_part()))
}

// A key that's too long is cut short. It then fails its check, and so is never named.
fn Table.kept_part(self, key: [u8]) -> [u8] { key.first_items(@longest_key) }

fn word(kept: [u8], hash: u64, index: Size) -> Weight {
  claim if index >= word_count(kept.size) { result == 0 }

  if index == amount_word { return 1 }
  if index == check_word { return Int(hash >> 16) }
  if index == size_word { return kept.size }

  // The last word is padded with zeros.
  start = (index - first_key_word) * bytes_per_word
  var value = 0
  for at in 0..bytes_per_word { value += Int(kept.get(start + at) else 0) << (8 * at) }
  value
}

// What one of a key adds to the counter at `position`.
pub fn Table.weight(self, key: [u8], position: Size) -> Weight {
  width = word_count(@longest_key)
  cell = position / width
  if cell >= parts * @cells_per_part() { return 0 }
  if cell != @cell_of(@hash(key), cell / @cells_per_part()) { return 0 }
  word(@kept_part(key), @hash(key), position % width)
}

// Adds `change` of a key to its cells.
pub fn Table.add(self, edit counters: [i128], key: [u8], change: Amount) {
  proved require counters.size == @size(), are_within(counters, 1 << 126)
  claim every position, counter in counters {
    counter == (old counters)[position] + change * @weight(key, position)
  }

  if @room == 0 { return }

  hash = @hash(key)
  kept = @kept_part(key)
  width = word_count(@longest_key)
  for part in 0..parts {
    invariant every position, counter in counters {
      is_done = position / width / @cells_per_part() < part
      counter
        == (old counters)[position] + if is_done { change * @weight(key, position) } else { 0 }
    }

    cell = @cell_of(hash, part)
    start = cell * width
    proof cell_is_a_run(cell, width, parts * @cells_per_part())
    spec before = counters
    add_words(edit counters[start..start + width], kept, hash, change)
    prove every position, counter in counters {
      counter
        == before[position]
          + if position / width == cell { change * word(kept, hash, position % width) } else { 0 }
    }
  }

  proof cell_is_a_run(0, width, parts * @cells_per_part())
}

fn add_words(edit cell: [i128], kept: [u8], hash: u64, change: Amount) {
  proved require word_count(kept.size) <= cell.size, are_within(cell, 1 << 126)
  claim every index, counter in cell {
    counter == (old cell)[index] + change * word(kept, hash, index)
  }

  for index in 0..word_count(kept.size) { cell[index] += change * word(kept, hash, index) }
}

// Whether this table's cells can be added together to make `smaller`'s. A key's place in a part is
// a remainder, which only tells its place in a part whose size divides this one's. The longest key
// has to stay, since a sum doesn't show which of its keys would have to be cut shorter.
pub fn Table.folds_into(self, smaller: Table) -> Bool {
  smaller.seed == @seed
    and smaller.longest_key == @longest_key
    and 0 < smaller.room <= @room
    and @cells_per_part() % smaller.cells_per_part() == 0
}

// Returns the counters that `smaller` would have for the same tally. Each part is cut into layers
// of the smaller part's size, and those are added up. Returns none if a sum goes past `limit`, as
// only a forged or damaged table's can.
pub fn Table.fold(self, counters: [i128], smaller: Table, limit: i128) -> List<i128>? {
  proved require @folds_into(smaller), counters.size == @size()
  proved require 0 <= limit <= weights.safe_limit, are_within(counters, limit)
  claim (result is not none) == @folds_within(counters, smaller, limit)
  claim if result is some(folded) {
    @is_folded(counters, smaller, folded) and are_within(folded, limit)
  }

  layers = @cells_per_part() / smaller.cells_per_part()
  layer_size = smaller.cells_per_part() * word_count(@longest_key)
  proof layers_fill_the_table(self, smaller)
  var folded = List<i128>()
  for position in 0..parts * layer_size {
    invariant folded.size == position and are_within(folded, limit)

    // Each counter so far is the sum of all its layers, and was within the limit all the way.
    invariant every at, sum in folded { sum == @layer_sum(counters, smaller, at, layers) }
    invariant every at in 0..position {
      every count in 0..=layers { @layer_sum(counters, smaller, at, count).abs() <= limit }
    }

    var sum: i128 = 0
    for layer in 0..layers {
      invariant sum == @layer_sum(counters, smaller, position, layer)
      invariant every count in 0..=layer {
        @layer_sum(counters, smaller, position, count).abs() <= limit
      }

      proof source_is_in_the_table(self, smaller, position, layer)
      sum += counters[(position / layer_size * layers + layer) * layer_size + position % layer_size]
      prove sum == @layer_sum(counters, smaller, position, layer + 1)
      if sum.abs() > limit { return none }
    }

    folded.push(sum)
  }

  folded
}

// Returns the key that a cell holds `amount` of, if it holds no other.
fn Table.lone_key(self, cell: [i128], amount: Amount) -> List<u8>? {
  proved require cell.size == word_count(@longest_key), are_within(cell, 1 << 126)
  claim if result is some(key) { amount != 0 and key.size <= @longest_key }

  if amount == 0 { return none }
  size = try Size.of(cell[size_word] / amount)
  if size > @longest_key { return none }

  // If the cell holds several keys then these bytes are nonsense, and fail the check.
  var key = List<u8>()
  for index in first_key_word..word_count(size) {
    key.extend(u64.wrap(cell[index] / amount).le_bytes()[..bytes_per_word])
  }

  key.truncate(size)
  if cell[check_word] != amount * word(key, @hash(key), check_word) { return none }
  key
}

pub data Entry { key: List<u8>, amount: Amount }

// Returns every key in a table with its amount, or none if they can't all be told apart. Taking out
// a key that's alone in one cell may leave others alone in the rest of its cells, and so on.
pub fn Table.peel(self, take counters: List<i128>) -> List<Entry>? {
  proved require counters.size == @size(), are_within(counters, 1 << 125)
  claim terminates
  claim if result is some(found) {
    found.all_distinct(entry => entry.key)
      and found.all(entry => entry.amount != 0 and entry.key.size <= @longest_key)
      and found.sum(entry => entry.amount.abs()) <= max_total
  }

  claim if result is some(found) {
    every position, counter in old counters {
      counter == found.sum(entry => entry.amount * @weight(entry.key, position))
    }
  }

  cell_count = parts * @cells_per_part()
  width = word_count(@longest_key)
  var found = List<Entry>(), seen = Set<List<u8>>(), total: i128 = 0
  var pending = List.filled_by(cell_count, cell => cell)
  while pending.pop() is some(cell) {
    decreases (cell_count - found.size, pending.size)
    invariant found.size <= cell_count and counters.size == @size()
    invariant every other in pending { 0 <= other < cell_count }
    invariant 0 <= total <= max_total and total == found.sum(entry => entry.amount.abs())
    invariant are_within(counters, (1 << 125) + total * weights.max_weight)
    invariant every entry in found {
      seen.has(entry.key) and entry.amount != 0 and entry.key.size <= @longest_key
    }

    invariant found.all_distinct(entry => entry.key)
    invariant every position, counter in old counters {
      counter
        == counters[position] + found.sum(entry => entry.amount * @weight(entry.key, position))
    }

    start = cell * width
    proof cell_is_a_run(cell, width, cell_count)
    amount = Amount.of(counters[start + amount_word]) else continue
    key = @lone_key(counters[start..start + width], amount) else continue

    // A real key comes out once, and leaves a cell empty for good. A forged table could keep
    // giving keys, with larger and larger amounts.
    if seen.has(key) or found.size >= cell_count or total + amount.abs() > max_total { return none }

    spec before = counters
    @add(edit counters, key, -amount)
    proof stays_within(
      self,
      before,
      counters,
      key,
      -amount,
      (1 << 125) + total * weights.max_weight,
    )
    hash = @hash(key)
    for part in 0..parts { pending.push(@cell_of(hash, part)) }
    total += amount.abs()
    seen.add(key)
    found.push(Entry { key, amount })
  }

  if counters.all(counter => counter == 0) { found } else { none }
}

proof fn cell_is_a_run(cell: Int, width: Int, cell_count: Int) {
  require 0 <= cell < cell_count, width > 0
  claim 0 <= cell * width and cell * width + width <= cell_count * width
  claim every position in 0..cell_count * width {
    0 <= position / width < cell_count
      and (position / width == cell) == (cell * width <= position < cell * width + width)
      and if position / width == cell { position % width == position - cell * width }
  }
}

proof fn stays_within(
  table: Table,
  before: [i128],
  after: [i128],
  key: [u8],
  change: Int,
  limit: Int,
) {
  require are_within(before, limit),
    after.size == before.size <= Size.max_items(),
    key.size <= Size.max_items()
  require every position, counter in after {
    counter == before[position] + change * table.weight(key, position)
  }

  claim are_within(after, limit + change.abs() * weights.max_weight)
}
