// Lemmas for the laws about lists of keys, and about room.

part of tallygap

proof fn equal_tallies_have_equal_counters(a: Sketch, b: Sketch, ours: [Update], theirs: [Update]) {
  require a.settings == b.settings, is_sketch_of(a, ours), is_sketch_of(b, theirs)
  require are_equal_tallies(ours, theirs)
  claim a.counters == b.counters

  prove every at in 0..a.counters.size { a.counters[at] == b.counters[at] } by {
    equal_tallies_project_alike(ours, theirs, a.settings, at)
  }
}

proof fn room_changes_no_row(a: Sketch, b: Sketch, updates: [Update]) {
  require a.settings.rows == b.settings.rows, a.settings.seed == b.settings.seed
  require is_sketch_of(a, updates), is_sketch_of(b, updates)
  claim a.rows() == b.rows()
}
