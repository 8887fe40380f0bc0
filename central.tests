import random
import ./helpers { Key, sketch_of, small, true_gap }

fn with_bolts(quantities: [Int]) -> List<Sketch> {
  quantities.map(quantity => sketch_of([("bolts", quantity)], Settings {}))
}

expect most_central([]) is none
expect most_central(with_bolts([5])) == 0
expect most_central(with_bolts([5, 900])) == 0
expect most_central(with_bolts([2000, 0, 1000, 200, 100])) == 3
expect most_central(with_bolts([1, 7, 7, 7])) == 1
expect most_central([Sketch(), Sketch(), Sketch(small)]) fails Mismatch { .. }

// Returns a sketch that has `few` units in just under half of its rows, and `most` in the rest.
fn halves(few: Int, most: Int) -> Sketch {
  counters = List.filled_by(64, row => i128(if row < 31 { few } else { most }) * weights.unit)
  Sketch { settings: small, volume: 1, counters }
}

test "it's the estimates that are added up, and not the ends of their ranges" {
  // By its estimates the second sketch is in the middle. The first one is by the ranges' high ends,
  // and then by their low ends.
  expect most_central([halves(500, 0), halves(0, 10), halves(1000, 20)]) == 1
  expect most_central([halves(1, 0), halves(0, 10), halves(2, 20)]) == 1
}

// `most_central` would take hours over this many sketches, so this tries just its totals.
test "forty thousand of the largest estimates are added up exactly" {
  largest: Estimate = 2 * max_volume * weights.max_weight / weights.unit
  estimates = List.filled(40_000, largest)
  expect total_of(estimates) < total_of(estimates + [1])
  expect total_of(estimates + [largest - 1]) < total_of(estimates + [largest])
}

test "a tally that most of the sketches share is always chosen" (
  shared: List<(Key, Int)>,
  first: List<(Key, Int)>,
  second: List<(Key, Int)>,
) {
  tallies = [first, second, shared, shared, shared]
  chosen =
    most_central(tallies.map(tally => sketch_of(tally, small))) else panic("there are sketches")
  expect true_gap(tallies[chosen], shared) == 0
}

test "one far-off replica doesn't get another stray one chosen" {
  tallies: List<List<(Key, Int)>> = [
    [(:washers, 1_000_000_000)],
    [(:nuts, 1000)],
    [(:bolts, 1)],
    [(:bolts, 2)],
    [(:bolts, 3)],
  ]

  for seed in 0..100 {
    settings = Settings { ..small, seed: u64(seed) }
    expect most_central(tallies.map(tally => sketch_of(tally, settings))) is some(2..=4)
  }
}

test "the chosen tally's true total is close to the least" (tallies: [List<(Key, i32)>; 4]) {
  wide = tallies.map(tally => tally.map(((key, change)) => (key, Int(change))))
  totals = wide.map(tally => wide.sum(other => true_gap(tally, other)))
  chosen =
    most_central(wide.map(tally => sketch_of(tally, Settings {}))) else panic("there are sketches")
  expect totals.all(total => 2 * totals[chosen] <= 3 * total)
}

test "a stray isn't chosen over two replicas that agree when a fourth was wiped" {
  good: List<(Key, Int)> = [(:bolts, 1_000_000_000)]
  tallies: List<List<(Key, Int)>> = [good + [(:nuts, 1000)], good, good, []]
  for seed in 0..1000 {
    settings = Settings { seed: u64(seed) }
    expect most_central(tallies.map(tally => sketch_of(tally, settings))) == 1
  }
}

// Equal totals go to the tally that the most sketches share, and then to the first.
expect most_central(with_bolts([100, 200, 200, 0])) == 1
expect most_central(with_bolts([0, 0, 100, 200, 300])) == 2
expect most_central(with_bolts([900, 5, 5, 900])) == 0

test "a tally that half of the sketches share is chosen, in any order" (
  shared: List<(Key, Int)>,
  changes: [List<(Key, Int)>; 3],
  seed: u64,
) {
  others = changes[..each(1, 2, 3)].map(change => shared + change)
  var tallies = others + List.filled(others.size, shared), rng = random.new(seed)
  rng.shuffle(edit tallies)

  sketches = tallies.map(tally => sketch_of(tally, Settings { ..small, seed }))
  chosen = most_central(sketches) else panic("there are sketches")
  if others.all(other => true_gap(other, others[0]) == 0) {
    expect chosen == 0
  } else {
    expect chosen == tallies.find_where(tally => true_gap(tally, shared) == 0)
  }
}
