// How far apart two sketches are.

part of tallygap

import ./ranks

// How often a range should hold the true gap, such as 0.99.
pub type Confidence = F64 where 0.0 < it < 1.0

pub const default_confidence: Confidence = 0.99

// Even forged sketches are never further apart than this.
const max_distance: i128 = 1 << 113

// An estimate of a gap, and a confidence range around it that includes both of its ends.
pub data Distance { estimate: i128, low: i128, high: i128 }

// Two sketches have different settings, so they can't be compared or merged. Or a sketch has no
// copy with the settings that were wanted, which are then `theirs`.
pub data Mismatch { ours: Settings, theirs: Settings }

// A log or a sender may see this, so it never gives a seed.
Mismatch is Shown {
  fn text(self) -> Text {
    (ours, theirs) = (describe(@ours, @theirs), describe(@theirs, @ours))
    ending = if @ours.seed == @theirs.seed { "" } else { " and another seed" }
    "a sketch with {ours} doesn't match one with {theirs}{ending}"
  }
}

// Gives the rows, and the room and the longest key if they differ from `other`'s.
fn describe(settings: Settings, other: Settings) -> Text {
  var text = "{settings.rows} rows"
  if settings.room != other.room { text.add(" and room for {settings.room}") }
  if settings.longest_key != other.longest_key {
    text.add(" and a longest key of {settings.longest_key}")
  }

  text
}

// Estimates the sum, over all keys, of the absolute difference between two tallies.
pub fn Sketch.distance(self, other: Sketch, confidence: Confidence = default_confidence) -> Distance
    fails Mismatch {
  claim never panics
  claim fails == (@settings != other.settings)
  claim if succeeds {
    0 <= result.low <= result.estimate <= result.high <= max_distance
  }

  claim if succeeds {
    if @rows() == other.rows() { result.high == 0 } else { result.low >= 1 }
  }

  claim if succeeds {
    is_summary(
      result,
      differences(@rows(), other.rows()),
      ranks.spare_rows(@settings.rows, confidence),
    )
  }

  check_match(@settings, other.settings)
  summarize(row_gaps(@rows(), other.rows()), confidence)
}

// The estimate is the median of the rows' readings, or the higher of the middle two. The range
// leaves out `spare` of them at each end.
spec fn is_summary(distance: Distance, gaps: [Int], spare: Int) -> Bool {
  values = readings(gaps)
  has_rank(values, distance.estimate, gaps.size / 2)
    and has_rank(values, distance.low, spare)
    and has_rank(values, distance.high, gaps.size - 1 - spare)
}

spec fn differences(ours: [i128], theirs: [i128]) -> [Int] {
  range_list(0, min(ours.size, theirs.size)).map(row => (ours[row] - theirs[row]).abs())
}

// What each row says that the gap is. None says 0 unless they all do.
spec fn readings(gaps: [Int]) -> [Int] {
  least = if gaps.all(gap => gap == 0) { 0 } else { 1 }
  gaps.map(gap => reading(gap, least))
}

// The nearest whole number of units, with a half going up, but no less than `least`.
spec fn reading(gap: Int, least: Int) -> Int {
  max(gap / weights.unit + if 2 * (gap % weights.unit) >= weights.unit { 1 } else { 0 }, least)
}

// Whether `value` would be at position `rank` if the values were sorted.
spec fn has_rank(values: [Int], value: Int, rank: Int) -> Bool {
  values.count(other => other < value) <= rank < values.count(other => other <= value)
}

fn check_match(ours: Settings, theirs: Settings) fails Mismatch {
  if ours != theirs { fail Mismatch { ours, theirs } }
}

fn row_gaps(ours: [i128], theirs: [i128]) -> List<i128> {
  proved require ours.size == theirs.size
  proved require are_within(ours, safe_limit), are_within(theirs, safe_limit)

  List.filled_by(ours.size, row => (ours[row] - theirs[row]).abs())
}

// Each row's gap is a separate, rough measurement of the true one. Their tails are too heavy for a
// mean to settle, so this takes the median.
fn summarize(take gaps: List<i128>, confidence: Confidence) -> Distance {
  require gaps.size > 0
  proved require every gap in gaps { 0 <= gap <= max_distance * weights.unit }
  claim is_summary(result, old gaps, ranks.spare_rows(old gaps.size, confidence))

  gaps.sort()
  spare = ranks.spare_rows(gaps.size, confidence)

  // If any row differs then so do the tallies, and whole quantities are at least 1 apart.
  least = min(gaps[gaps.size - 1], 1)
  prove readings(old gaps) == (old gaps).map(gap => reading(gap, least))
  proof sorting_ranks(old gaps, gaps, least, gaps.size / 2)
  proof sorting_ranks(old gaps, gaps, least, spare)
  proof sorting_ranks(old gaps, gaps, least, gaps.size - 1 - spare)
  Distance {
    estimate: max(in_units(gaps[gaps.size / 2]), least),
    low: max(in_units(gaps[spare]), least),
    high: max(in_units(gaps[gaps.size - 1 - spare]), least),
  }
}

proof fn sorting_ranks(gaps: [Int], sorted: [Int], least: Int, rank: Int) {
  require is_permutation(sorted, gaps), 0 <= rank < sorted.size
  require every at in 0..sorted.size { sorted[at] >= 0 }
  require every at in 0..rank { sorted[at] <= sorted[rank] }
  require every at in rank..sorted.size { sorted[rank] <= sorted[at] }
  claim has_rank(gaps.map(gap => reading(gap, least)), reading(sorted[rank], least), rank)

  value = reading(sorted[rank], least)
  prove sorted[rank..].count(gap => reading(gap, least) < value) == 0
  prove sorted[..rank + 1].count(gap => reading(gap, least) <= value) == rank + 1
}

// The true gap is a whole number, so rounding a range's ends to the nearest one never leaves it
// out.
fn in_units(gap: i128) -> i128 {
  proved require gap <= max_distance * weights.unit

  (gap + weights.unit / 2) / weights.unit
}

// Where a gap stands against a tolerance.
pub type Verdict = above | below | undecided

// Says whether the gap is clearly above or clearly below `tolerance`.
pub fn Distance.against(self, tolerance: i128) -> Verdict {
  claim never panics
  claim if @low <= tolerance <= @high { result == :undecided }
  claim if @low <= @high {
    (result == :above) == (tolerance < @low) and (result == :below) == (@high < tolerance)
  }

  if @low > tolerance { :above } else if @high < tolerance { :below } else { :undecided }
}

// Says whether the gap between two tallies is clearly above or clearly below `tolerance`.
pub fn Sketch.compare(
  self,
  other: Sketch,
  tolerance: i128,
  confidence: Confidence = default_confidence,
) -> Verdict fails Mismatch {
  claim never panics
  claim fails == (@settings != other.settings)
  claim if succeeds and @distance(other, confidence) returns range {
    (result == :undecided) == (range.low <= tolerance <= range.high)
      and (result == :above) == (tolerance < range.low)
  }

  @distance(other, confidence).against(tolerance)
}
