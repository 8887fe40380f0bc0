// Lemmas for `most_central`.

part of tallygap

proof fn estimate_is_the_median(a: Sketch, b: Sketch, estimate: Int) {
  spec values = readings(differences(a.rows(), b.rows()))

  require has_rank(
    readings(differences(a.rows(), b.rows())),
    estimate,
    differences(a.rows(), b.rows()).size / 2,
  )

  claim estimate_between(a, b) == estimate

  rank_is_unique(values, estimate, estimate_between(a, b), values.size / 2)
}

proof fn estimate_is_symmetric(a: Sketch, b: Sketch) {
  claim estimate_between(a, b) == estimate_between(b, a)

  prove differences(a.rows(), b.rows()) == differences(b.rows(), a.rows())
}

proof fn estimate_is_zero_for_equals(a: Sketch, b: Sketch) {
  require a.rows() == b.rows()
  claim estimate_between(a, b) == 0
}

proof fn estimate_is_positive_for_others(a: Sketch, b: Sketch) {
  require a.settings == b.settings, a.rows() != b.rows()
  claim estimate_between(a, b) >= 1

  gaps = differences(a.rows(), b.rows())
  values = readings(gaps)
  prove not gaps.all(gap => gap == 0)
  rank_is_taken(values, values.size / 2, 0, values.sum())
}

// Counts up from `low` to the value that has this rank.
proof fn rank_is_taken(values: [Int], rank: Int, low: Int, high: Int) {
  require values.count(value => value < low) <= rank < values.size
  require every value in values { value <= high }
  claim any value in values { has_rank(values, value, rank) }
  decreases high - low

  if not has_rank(values, low, rank) { rank_is_taken(values, rank, low + 1, high) }
}

proof fn shortest_is_zero_for_equals(sketches: [Sketch], from: Int, to: Int, stops: Int) {
  require every sketch in sketches { sketch.settings == sketches[0].settings }
  require 0 <= from < sketches.size, 0 <= to < sketches.size, 0 <= stops <= sketches.size
  claim (shortest(estimates_among(sketches), from, to, stops) == 0)
    == (sketches[from].rows() == sketches[to].rows())
  decreases stops

  if stops > 0 {
    shortest_is_zero_for_equals(sketches, from, to, stops - 1)
    shortest_is_zero_for_equals(sketches, from, stops - 1, stops - 1)
    shortest_is_zero_for_equals(sketches, stops - 1, to, stops - 1)
  } else if sketches[from].rows() == sketches[to].rows() {
    estimate_is_zero_for_equals(sketches[from], sketches[to])
  } else {
    estimate_is_positive_for_others(sketches[from], sketches[to])
  }
}

proof fn shortest_is_symmetric(sketches: [Sketch], from: Int, to: Int, stops: Int) {
  require 0 <= from < sketches.size, 0 <= to < sketches.size, 0 <= stops <= sketches.size
  claim shortest(estimates_among(sketches), from, to, stops)
    == shortest(estimates_among(sketches), to, from, stops)
  decreases stops

  if stops > 0 {
    shortest_is_symmetric(sketches, from, to, stops - 1)
    shortest_is_symmetric(sketches, from, stops - 1, stops - 1)
    shortest_is_symmetric(sketches, stops - 1, to, stops - 1)
  } else {
    estimate_is_symmetric(sketches[from], sketches[to])
  }
}

// The triangle inequality.
proof fn no_detour_is_shorter(direct: [[Int]], from: Int, via: Int, to: Int, stops: Int) {
  require 0 <= via < stops
  claim shortest(direct, from, to, stops)
    <= shortest(direct, from, via, stops) + shortest(direct, via, to, stops)
  decreases stops

  last = stops - 1
  if via < last {
    no_detour_is_shorter(direct, from, via, to, last)
    no_detour_is_shorter(direct, from, via, last, last)
    no_detour_is_shorter(direct, last, via, to, last)
  }
}

// Moving from a stray to a member saves the way between them for each of the member's sharers, and
// costs at most that for each of the rest.
proof fn a_stray_has_no_lower_total(sketches: [Sketch], member: Int, stray: Int) {
  require every sketch in sketches { sketch.settings == sketches[0].settings }
  require 0 <= member < sketches.size, 0 <= stray < sketches.size
  require sketches[stray].rows() != sketches[member].rows()
  require 2 * sharers(sketches, sketches[member]) >= sketches.size
  claim total_from(estimates_among(sketches), member)
    <= total_from(estimates_among(sketches), stray)

  direct = estimates_among(sketches)
  count = sketches.size
  between = shortest(direct, stray, member, count)
  shortest_is_zero_for_equals(sketches, stray, member, count)
  shortest_is_symmetric(sketches, stray, member, count)
  changes = sketches.map(sketch => if sketch.rows() == sketches[member].rows() {
    -between
  } else {
    between
  })

  prove every to in 0..count {
    shortest(direct, member, to, count) <= shortest(direct, stray, to, count) + changes[to]
  } by {
    no_detour_is_shorter(direct, member, stray, to, count)
    no_detour_is_shorter(direct, stray, to, member, count)
  }

  prove changes.sum() == between * (count - 2 * sharers(sketches, sketches[member]))
  prove total_from(direct, member)
    <= total_from(direct, stray) + range_list(0, count).sum(to => changes[to])
}

proof fn sharers_have_the_same_total(sketches: [Sketch], a: Int, b: Int) {
  require every sketch in sketches { sketch.settings == sketches[0].settings }
  require 0 <= a < sketches.size, 0 <= b < sketches.size, sketches[a].rows() == sketches[b].rows()
  claim total_from(estimates_among(sketches), a) == total_from(estimates_among(sketches), b)

  direct = estimates_among(sketches)
  count = sketches.size
  shortest_is_zero_for_equals(sketches, a, b, count)
  prove every to in 0..count {
    shortest(direct, a, to, count) == shortest(direct, b, to, count)
  } by {
    no_detour_is_shorter(direct, a, b, to, count)
    no_detour_is_shorter(direct, b, a, to, count)
  }
}

proof fn two_halves_leave_no_other(sketches: [Sketch], a: Sketch, b: Sketch) {
  require a.rows() != b.rows()
  require 2 * sharers(sketches, a) == sketches.size, 2 * sharers(sketches, b) == sketches.size
  claim every sketch in sketches { 2 * sharers(sketches, sketch) == sketches.size }

  prove sketches.count(sketch => sketch.rows() == a.rows() or sketch.rows() == b.rows())
    == sketches.size
}
