// Which of several sketches is most central.

part of tallygap

type Estimate = i128 where 0 <= it <= max_distance

// Returns the position of the sketch whose estimated distances to the others add up to the least,
// once each is lowered to the shortest way round through other sketches. Of any that tie, it's the
// one that the most sketches are at zero from, and then the first. It's none if there are none.
pub fn most_central(sketches: [Sketch]) -> Int? fails Mismatch {
  claim never panics
  claim fails == sketches.any(sketch => sketch.settings != sketches[0].settings)
  claim if succeeds { (result is none) == sketches.is_empty() }
  claim if succeeds and result is some(position) { 0 <= position < sketches.size }

  // No sketch has a lower total. Of those with the same, none has more sharers, and none before it
  // has as many.
  spec direct = estimates_among(sketches)
  claim if succeeds and result is some(position) {
    every other in 0..sketches.size {
      lead = sharers(sketches, sketches[position]) - sharers(sketches, sketches[other])
      total_from(direct, position) <= total_from(direct, other)
        and (total_from(direct, position) < total_from(direct, other)
          or lead > 0
          or (lead == 0 and position <= other))
    }
  }

  for sketch in sketches { check_match(sketches[0].settings, sketch.settings) }

  var estimates = pairwise_estimates(sketches)
  prove every from in 0..sketches.size { estimates[from] == direct[from] }
  take_shortcuts(edit estimates)
  prove every from in 0..sketches.size { estimates[from].sum() == total_from(direct, from) }
  prove every from in 0..sketches.size {
    estimates[from].count(estimate => estimate == 0) == sharers(sketches, sketches[from])
  } by {
    prove every to in 0..sketches.size {
      (estimates[from][to] == 0) == (sketches[to].rows() == sketches[from].rows())
    } by {
      shortest_is_zero_for_equals(sketches, from, to, sketches.size)
    }
  }

  estimates.find_min_by(
    from_one => (total_of(from_one), -from_one.count(estimate => estimate == 0))
  )
}

// How many of the sketches are at a distance of zero from this one.
spec fn sharers(sketches: [Sketch], shared: Sketch) -> Int {
  sketches.count(sketch => sketch.rows() == shared.rows())
}

// For each two sketches, the median reading, which `Sketch.distance` claims as its estimate.
spec fn estimates_among(sketches: [Sketch]) -> [[Int]] {
  sketches.map(a => sketches.map(b => estimate_between(a, b)))
}

spec fn estimate_between(a: Sketch, b: Sketch) -> Int {
  values = readings(differences(a.rows(), b.rows()))
  values.first_where(value => has_rank(values, value, values.size / 2)) else 0
}

spec fn total_from(direct: [[Int]], from: Int) -> Int {
  range_list(0, direct.size).sum(to => shortest(direct, from, to, direct.size))
}

// The shortest way from one sketch to another, if it may go through any of the first `stops`.
spec fn shortest(direct: [[Int]], from: Int, to: Int, stops: Int) -> Int {
  claim result >= 0

  if stops <= 0 { return max(direct.get(from)?.get(to) else 0, 0) }
  via = stops - 1
  min(
    shortest(direct, from, to, via),
    shortest(direct, from, via, via) + shortest(direct, via, to, via),
  )
}

// Many forged sketches could overflow one i128, so a total is two digits in this base.
const base: i128 = 1 << 64

fn total_of(estimates: [Estimate]) -> (i128, i128) {
  claim result.0 * base + result.1 == estimates.sum() and 0 <= result.1 < base

  var high: i128 = 0, low: i128 = 0
  for at, estimate in estimates {
    invariant 0 <= high <= at * (1 << 50)

    sum = low + estimate
    high += sum / base
    low = sum % base
  }

  (high, low)
}

fn pairwise_estimates(sketches: [Sketch]) -> List<List<Estimate>> fails Mismatch {
  proved require every sketch in sketches { sketch.settings == sketches[0].settings }
  claim succeeds
    and result.size == sketches.size
    and every from_one in result { from_one.size == sketches.size }
  claim if succeeds {
    every a in 0..sketches.size {
      every b in 0..sketches.size { result[a][b] == estimate_between(sketches[a], sketches[b]) }
    }
  }

  prove every sketch in sketches { estimate_between(sketch, sketch) == 0 }

  var estimates = List.filled(sketches.size, List<Estimate>.filled(sketches.size, 0))
  for a in 0..sketches.size {
    invariant every i in 0..sketches.size {
      every j in 0..sketches.size {
        estimates[i][j]
          == if max(i, j) < a { estimate_between(sketches[i], sketches[j]) } else { 0 }
      }
    }

    for b in 0..a {
      invariant every i in 0..sketches.size {
        every j in 0..sketches.size {
          is_done = max(i, j) < a or (max(i, j) == a and min(i, j) < b)
          estimates[i][j] == if is_done { estimate_between(sketches[i], sketches[j]) } else { 0 }
        }
      }

      estimate = sketches[a].distance(sketches[b]).estimate
      proof estimate_is_the_median(sketches[a], sketches[b], estimate)
      proof estimate_is_symmetric(sketches[a], sketches[b])
      estimates[a][b] = estimate
      estimates[b][a] = estimate
    }
  }

  estimates
}

// Lowers each estimate to the shortest way round through other sketches, which no true gap exceeds.
//
// Without this, the error in the estimates to one far-off sketch can outweigh the gaps among all
// the others, and a replica that's plainly off to one side is then sometimes chosen.
fn take_shortcuts(edit estimates: List<List<Estimate>>) {
  proved require every from_one in estimates { from_one.size == estimates.size }

  spec direct = old estimates
  spec count = old estimates.size
  claim estimates.size == count and every from_one in estimates { from_one.size == count }
  claim every i in 0..count {
    every j in 0..count { estimates[i][j] == shortest(direct, i, j, count) }
  }

  for via in 0..estimates.size {
    for from in 0..estimates.size {
      for to in 0..estimates.size {
        // Going through `via` shortens no way that starts or ends there, so this can work in place.
        invariant every i in 0..count {
          every j in 0..count {
            estimates[i][j] == shortest(direct, i, j, via + Int(i < from or (i == from and j < to)))
          }
        }

        estimates[from][to] = min(estimates[from][to], estimates[from][via] + estimates[via][to])
      }
    }
  }
}
