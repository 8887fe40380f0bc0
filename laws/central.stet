// The laws about the most central sketch.

part of tallygap

// If half of the sketches agree, a stray one is never chosen, whatever the strays hold, unless the
// other half agree on another tally.
pub proof fn half_are_most_central(sketches: [Sketch], shared: Sketch) {
  require sketches.size <= Size.max_items()
  require 2 * sharers(sketches, shared) >= sketches.size
  claim if most_central(sketches) returns some(chosen) {
    sketches[chosen].rows() == shared.rows()
      or 2 * sharers(sketches, sketches[chosen]) >= sketches.size
  }

  if most_central(sketches) returns some(chosen)
      and sketches[chosen].rows() != shared.rows()
      and sketches.find_where(sketch => sketch.rows() == shared.rows()) is some(member) {
    a_stray_has_no_lower_total(sketches, member, chosen)
  }
}

// This is a special case of the law above. It's kept since a user's own proof may cite it.
pub proof fn a_majority_is_most_central(sketches: [Sketch], shared: Sketch) {
  require 2 * sketches.count(sketch => sketch.rows() == shared.rows()) > sketches.size
  claim if most_central(sketches) returns some(chosen) { sketches[chosen].rows() == shared.rows() }

  if most_central(sketches) returns some(_) { half_are_most_central(sketches, shared) }
}

pub proof fn of_two_halves_the_first_is_most_central(sketches: [Sketch], a: Sketch, b: Sketch) {
  require sketches.size <= Size.max_items(), a.rows() != b.rows()
  require 2 * sharers(sketches, a) == sketches.size, 2 * sharers(sketches, b) == sketches.size
  claim if most_central(sketches) returns some(chosen) { chosen == 0 }

  if most_central(sketches) returns some(chosen) {
    two_halves_leave_no_other(sketches, a, b)
    if sketches[chosen].rows() == sketches[0].rows() {
      sharers_have_the_same_total(sketches, 0, chosen)
    } else {
      a_stray_has_no_lower_total(sketches, 0, chosen)
    }
  }
}
