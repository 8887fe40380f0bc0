// What it is to fold a table, and why that leaves each key where the smaller table would have it.

part of cells

pub spec fn Table.layers(self, smaller: Table) -> Int {
  if smaller.room == 0 { 0 } else { @cells_per_part() / smaller.cells_per_part() }
}

spec fn Table.part_size(self) -> Int { @cells_per_part() * word_count(@longest_key) }

// Where one layer has its share of the smaller table's counter at `position`.
pub spec fn Table.source(self, smaller: Table, position: Int, layer: Int) -> Int {
  size = smaller.part_size()
  if size == 0 {
    0
  } else {
    (position / size * @layers(smaller) + layer) * size + position % size
  }
}

// The sum of the first `count` layers' shares.
pub spec fn Table.layer_sum(
  self,
  counters: [i128],
  smaller: Table,
  position: Int,
  count: Int,
) -> Int {
  range_list(0, count).sum(layer => counters.get(@source(smaller, position, layer)) else 0)
}

pub spec fn Table.folds_within(self, counters: [i128], smaller: Table, limit: Int) -> Bool {
  every position in 0..smaller.size() {
    every count in 0..=@layers(smaller) {
      @layer_sum(counters, smaller, position, count).abs() <= limit
    }
  }
}

pub spec fn Table.is_folded(self, counters: [i128], smaller: Table, folded: [i128]) -> Bool {
  folded.size == smaller.size() and every position, sum in folded {
    sum == @layer_sum(counters, smaller, position, @layers(smaller))
  }
}

pub proof fn layers_fill_the_table(table: Table, smaller: Table) {
  require table.folds_into(smaller)
  claim table.layers(smaller) >= 1 and smaller.part_size() >= 1
  claim table.cells_per_part() == table.layers(smaller) * smaller.cells_per_part()
  claim smaller.size() == parts * smaller.part_size()
  claim table.size() == table.layers(smaller) * smaller.size() and smaller.size() <= table.size()
}

pub proof fn source_is_in_the_table(table: Table, smaller: Table, position: Int, layer: Int) {
  require table.folds_into(smaller)
  require 0 <= position < smaller.size(), 0 <= layer < table.layers(smaller)
  claim 0 <= table.source(smaller, position, layer) < table.size()

  layers_fill_the_table(table, smaller)
  (size, layers) = (smaller.part_size(), table.layers(smaller))
  cell_is_a_run(position / size, layers, parts)
}

// The layer that has a key's cell, in the part that has `position`.
pub spec fn Table.layer_of(self, smaller: Table, key: [u8], position: Int) -> Int {
  if not @folds_into(smaller) or key.size > Size.max_items() { return 0 }
  part = position / word_count(@longest_key) / smaller.cells_per_part()
  if not (0 <= part < parts) { return 0 }
  @cell_of(@hash(key), part) % @cells_per_part() / smaller.cells_per_part()
}

// One layer has all of a key's weight in the smaller table, and the others have none.
pub proof fn a_key_is_in_one_layer(
  table: Table,
  smaller: Table,
  key: [u8],
  position: Int,
  layer: Int,
) {
  require table.folds_into(smaller), table.size() <= Size.largest(), key.size <= Size.max_items()
  require 0 <= position < smaller.size(), 0 <= layer < table.layers(smaller)
  claim 0 <= table.layer_of(smaller, key, position) < table.layers(smaller)
  claim table.weight(key, table.source(smaller, position, layer))
    == if layer == table.layer_of(smaller, key, position) {
      smaller.weight(key, position)
    } else {
      0
    }

  layers_fill_the_table(table, smaller)
  source_is_in_the_table(table, smaller, position, layer)
  (width, places, layers) =
    (word_count(table.longest_key), smaller.cells_per_part(), table.layers(smaller))
  cell_is_a_run(0, width, parts * places)
  cell_is_a_run(0, places, parts)
  (part, place) = (position / width / places, position / width % places)
  source_splits(position, width, places, layers, layer)
  random = Int(splitmix.mix(table.hash(key) +% u64(part) *% splitmix.increment))
  remainder_splits(random, places, layers, layer, place)
  index_splits(part, random % (layers * places), layers * places)
}

proof fn source_splits(position: Int, width: Int, places: Int, layers: Int, layer: Int) {
  spec size = places * width
  spec source = (position / size * layers + layer) * size + position % size
  spec part = position / width / places
  spec place = position / width % places

  require position >= 0, width > 0, places > 0, 0 <= layer < layers

  claim source % width == position % width
  claim source / width == part * (layers * places) + layer * places + place
  claim source / width / (layers * places) == part

  // A position is a whole number of parts, and then a place within one.
  index_splits(part, place * width + position % width, size)
}

proof fn remainder_splits(number: Int, places: Int, layers: Int, layer: Int, place: Int) {
  spec rest = number % (layers * places)

  require number >= 0, 0 <= layer < layers, 0 <= place < places

  claim 0 <= rest / places < layers
  claim (rest == layer * places + place) == (layer == rest / places and place == number % places)

  prove number == (number / (layers * places) * layers + rest / places) * places + rest % places
}
