// Lemmas for `split_is_symmetric`.

part of tallygap

proof fn gaps_are_found_both_ways(
  a: GroupedSketch,
  b: GroupedSketch,
  there: [GroupGap],
  back: [GroupGap],
  spare: Int,
) {
  require a.settings == b.settings
  require are_the_gaps(there, a, b, spare), are_the_gaps(back, b, a, spare)
  claim every gap in there { back.has(gap) }

  prove every gap in there { back.has(gap) } by {
    prove differences_in(a, b, gap.group) == differences_in(b, a, gap.group)
    if back.first_where(other => other.group == gap.group) is some(other) {
      summary_is_unique(gap.distance, other.distance, differences_in(a, b, gap.group), spare)
    }
  }
}

proof fn summary_is_unique(a: Distance, b: Distance, gaps: [Int], spare: Int) {
  require is_summary(a, gaps, spare), is_summary(b, gaps, spare)
  claim a == b

  rank_is_unique(readings(gaps), a.estimate, b.estimate, gaps.size / 2)
  rank_is_unique(readings(gaps), a.low, b.low, spare)
  rank_is_unique(readings(gaps), a.high, b.high, gaps.size - 1 - spare)
}

proof fn rank_is_unique(values: [Int], a: Int, b: Int, rank: Int) {
  require has_rank(values, a, rank), has_rank(values, b, rank)
  claim a == b
}
