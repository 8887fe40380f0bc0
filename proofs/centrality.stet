// Lemmas for `most_central`.

part of tallygap

proof fn estimate_is_the_median(a: Sketch, b: Sketch, estimate: Int) {
  spec values = readings(differences(a.counters, b.counters))

  require has_rank(
    readings(differences(a.counters, b.counters)),
    estimate,
    differences(a.counters, b.counters).size / 2,
  )

  claim estimate_between(a, b) == estimate

  ranked_value_is_there(values, estimate, values.size / 2)
  rank_is_unique(values, estimate, estimate_between(a, b), values.size / 2)
}

proof fn ranked_value_is_there(values: [Int], value: Int, rank: Int) {
  require has_rank(values, value, rank)
  claim values.has(value)
}

proof fn estimate_is_symmetric(a: Sketch, b: Sketch) {
  claim estimate_between(a, b) == estimate_between(b, a)

  prove differences(a.counters, b.counters) == differences(b.counters, a.counters)
}

proof fn estimate_is_zero_for_equals(a: Sketch, b: Sketch) {
  require a.counters == b.counters
  claim estimate_between(a, b) == 0

  prove every value in readings(differences(a.counters, b.counters)) { value == 0 }
}

// Going through `via` doesn't shorten a way that starts or ends there, so a table of the shortest
// ways can be updated in place.
proof fn one_more_stop(direct: [[Int]], from: Int, to: Int, via: Int) {
  require via >= 0
  claim shortest(direct, from, via, via + 1) == shortest(direct, from, via, via)
  claim shortest(direct, via, to, via + 1) == shortest(direct, via, to, via)
  claim shortest(direct, from, to, via + 1) == min(
    shortest(direct, from, to, via),
    shortest(direct, from, via, via) + shortest(direct, via, to, via),
  )
}
