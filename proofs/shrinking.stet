// Lemmas for the laws about copies.

part of tallygap

// What the keys in the first `count` layers add to the copy's cells at `position`.
spec fn in_layers(
  updates: [Update],
  ours: Settings,
  wanted: Settings,
  position: Int,
  count: Int,
) -> Int {
  updates.sum(update => if ours.table().layer_of(wanted.table(), update.key, position) < count {
    update.change * key_weight(wanted, update.key, wanted.rows + position)
  } else {
    0
  })
}

proof fn one_more_layer(
  updates: [Update],
  ours: Settings,
  wanted: Settings,
  position: Int,
  layer: Int,
) {
  spec (table, smaller) = (ours.table(), wanted.table())

  require table.folds_into(smaller),
    0 <= position < smaller.size(),
    0 <= layer < table.layers(smaller)

  claim in_layers(updates, ours, wanted, position, layer + 1)
    == in_layers(updates, ours, wanted, position, layer)
      + projection(updates, ours, ours.rows + table.source(smaller, position, layer))

  cells.source_is_in_the_table(table, smaller, position, layer)
  if updates.last() is some(last) {
    one_more_layer(updates[..updates.size - 1], ours, wanted, position, layer)
    if last.key.size <= Size.max_items() {
      cells.a_key_is_in_one_layer(table, smaller, last.key, position, layer)
    }
  }
}

proof fn layers_hold_part_of_the_tally(
  updates: [Update],
  ours: Settings,
  wanted: Settings,
  position: Int,
  count: Int,
) {
  spec (table, smaller) = (ours.table(), wanted.table())
  spec sum = in_layers(updates, ours, wanted, position, count)

  require table.folds_into(smaller), 0 <= position < smaller.size()

  claim sum.abs() <= volume_of(updates) * weights.max_weight
  claim if count == 0 { sum == 0 }
  claim if count == table.layers(smaller) {
    sum == projection(updates, wanted, wanted.rows + position)
  }

  if updates.last() is some(last) {
    layers_hold_part_of_the_tally(updates[..updates.size - 1], ours, wanted, position, count)
    product_is_bounded(last.change, key_weight(wanted, last.key, wanted.rows + position))
    if last.key.size <= Size.max_items() {
      // The key is in one of the layers, so all of them together have its weight.
      cells.a_key_is_in_one_layer(table, smaller, last.key, position, 0)
    }
  }
}

proof fn layers_add_up(
  sketch: Sketch,
  updates: [Update],
  wanted: Settings,
  position: Int,
  count: Int,
) {
  spec (table, smaller) = (sketch.settings.table(), wanted.table())

  require is_sketch_of(sketch, updates), table.folds_into(smaller)
  require 0 <= position < smaller.size(), 0 <= count <= table.layers(smaller)

  claim table.layer_sum(sketch.cells(), smaller, position, count)
    == in_layers(updates, sketch.settings, wanted, position, count)

  decreases count

  if count > 0 {
    layers_add_up(sketch, updates, wanted, position, count - 1)
    cells.source_is_in_the_table(table, smaller, position, count - 1)
    one_more_layer(updates, sketch.settings, wanted, position, count - 1)
  }
}

proof fn a_real_sketch_has_a_copy(sketch: Sketch, updates: [Update], wanted: Settings) {
  require is_sketch_of(sketch, updates)
  claim has_copy(sketch, wanted) == is_within_reach(sketch.settings, wanted)

  (table, smaller) = (sketch.settings.table(), wanted.table())
  if table.folds_into(smaller) {
    prove every position in 0..smaller.size() {
      every count in 0..=table.layers(smaller) {
        table.layer_sum(sketch.cells(), smaller, position, count).abs()
          <= sketch.volume * weights.max_weight
      }
    } by {
      layers_add_up(sketch, updates, wanted, position, count)
      layers_hold_part_of_the_tally(updates, sketch.settings, wanted, position, count)
    }
  }
}

proof fn a_copy_has_the_same_tally(shrunk: Sketch, original: Sketch, updates: [Update]) {
  require is_sketch_of(original, updates), is_copy_of(shrunk, original)
  claim is_sketch_of(shrunk, updates)

  (ours, wanted) = (original.settings, shrunk.settings)
  layers = ours.table().layers(wanted.table())
  prove every at, counter in shrunk.counters { counter == projection(updates, wanted, at) } by {
    if at < wanted.rows {
      prove projection(updates, wanted, at) == projection(updates, ours, at)
    } else {
      layers_add_up(original, updates, wanted, at - wanted.rows, layers)
      layers_hold_part_of_the_tally(updates, ours, wanted, at - wanted.rows, layers)
    }
  }
}

proof fn real_groups_have_copies(grouped: GroupedSketch, updates: [Update], wanted: Settings) {
  require is_grouped_sketch_of(grouped, updates)
  claim every group, sketch in grouped.groups {
    has_copy(sketch, wanted) == is_within_reach(grouped.settings, wanted)
  } by {
    a_real_sketch_has_a_copy(sketch, in_group(updates, group), wanted)
  }
}

proof fn a_grouped_copy_has_the_same_tally(
  shrunk: GroupedSketch,
  original: GroupedSketch,
  updates: [Update],
) {
  require is_grouped_sketch_of(original, updates), is_grouped_copy_of(shrunk, original)
  claim is_grouped_sketch_of(shrunk, updates)

  prove every group: Text {
    volume_in(shrunk.groups, group) == volume_of(in_group(updates, group))
      and every at in 0..shrunk.settings.counter_count() {
        counter_in(shrunk.groups, group, at)
          == projection(in_group(updates, group), shrunk.settings, at)
      }
  } by {
    if original.groups.get(group) is some(sketch) and shrunk.groups.get(group) is some(part) {
      a_copy_has_the_same_tally(part, sketch, in_group(updates, group))
    } else {
      prove in_group(updates, group).is_empty()
    }
  }
}

proof fn the_same_groups_have_the_same_gaps(
  a: GroupedSketch,
  b: GroupedSketch,
  a_again: GroupedSketch,
  b_again: GroupedSketch,
  gaps: [GroupGap],
  spare: Int,
) {
  require a.settings == b.settings, are_the_gaps(gaps, a_again, b_again, spare)
  require have_the_same_groups(a, a_again), have_the_same_groups(b, b_again)
  claim are_the_gaps(gaps, b, a, spare)

  prove every group: Text {
    differs_in(b, a, group) == differs_in(a_again, b_again, group)
  }

  prove every gap in gaps {
    differences_in(b, a, gap.group) == differences_in(a_again, b_again, gap.group)
  }
}

spec fn is_its_only_copy(sketch: Sketch) -> Bool {
  has_copy(sketch, sketch.settings) and every other: Sketch {
    if other.settings == sketch.settings and is_copy_of(other, sketch) { other == sketch }
  }
}

proof fn a_sketch_is_its_own_copy(sketch: Sketch) {
  claim is_its_only_copy(sketch)

  table = sketch.settings.table()
  prove every position in 0..table.size() {
    table.layers(table) == 1
      and table.source(table, position, 0) == position
      and table.layer_sum(sketch.cells(), table, position, 1) == sketch.cells()[position]
  }
}
