// Which of several sketches is most central.

part of tallygap

// Returns the position of the sketch whose estimated distances to the others add up to the least.
// That's the first of any that tie, and none if there are no sketches.
pub fn most_central(sketches: [Sketch]) -> Int? fails Mismatch {
  claim fails == sketches.any(sketch => sketch.settings != sketches[0].settings)
  claim if succeeds { (result is none) == sketches.is_empty() }
  claim if succeeds and result is some(position) { 0 <= position < sketches.size }

  for sketch in sketches { check_match(sketches[0].settings, sketch.settings) }

  var estimates = pairwise_estimates(sketches)
  take_shortcuts(edit estimates)
  estimates.find_min_by(row => total_of(row))
}

fn total_of(estimates: [i128]) -> i128 {
  var total: i128 = 0
  for estimate in estimates { total = plus(total, estimate) }
  total
}

// No estimate reaches 10^34, so it would take over ten thousand of the very largest to overflow.
fn plus(a: i128, b: i128) -> i128 { a.checked_add(b) else panic("a sum of estimates fits") }

fn pairwise_estimates(sketches: [Sketch]) -> List<List<i128>> fails Mismatch {
  var estimates = List.filled(sketches.size, List.filled(sketches.size, i128(0)))
  for a in 0..sketches.size {
    for b in 0..a {
      estimate = sketches[a].distance(sketches[b]).estimate
      estimates[a][b] = estimate
      estimates[b][a] = estimate
    }
  }

  estimates
}

// Lowers each estimate to the shortest way round through other sketches, which no true gap exceeds.
//
// Without this, the error in the estimates to one far-off sketch can outweigh the gaps among all
// the others, and a replica that's plainly off to one side is then sometimes chosen.
fn take_shortcuts(edit estimates: List<List<i128>>) {
  proved require every row in estimates { row.size == estimates.size }

  for via in 0..estimates.size {
    for from in 0..estimates.size {
      for to in 0..estimates.size {
        estimates[from][to] =
          min(estimates[from][to], plus(estimates[from][via], estimates[via][to]))
      }
    }
  }
}
