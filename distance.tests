import random
import ./helpers { Key, sketch_of, roomy, small, true_gap }

const zero = Distance { estimate: 0, low: 0, high: 0 }

test "equal tallies are at zero, however their updates were ordered or divided" (
  updates: List<(Key, Int)>,
  seed: u64,
) {
  var others: List<(Key, Int)> = [(:nuts, 77), (:nuts, -77)]
  for (key, change) in updates {
    others.extend([(key, change / 3), (key, change - change / 3)])
  }

  var rng = random.new(seed)
  rng.shuffle(edit others)

  settings = Settings { ..small, seed }
  expect sketch_of(updates, settings).distance(sketch_of(others, settings)) == zero
}

test "the distance is the same both ways, and is near the true gap" (
  ours: List<(Key, Int)>,
  theirs: List<(Key, Int)>,
) {
  (a, b) = (sketch_of(ours, Settings {}), sketch_of(theirs, Settings {}))
  distance = a.distance(b, 0.999_999_999)
  expect distance == b.distance(a, 0.999_999_999)

  gap = true_gap(ours, theirs)
  expect distance.low <= gap <= distance.high

  // A usual range stays within a factor of 1.5 of the gap, apart from half a unit of rounding.
  usual = a.distance(b)
  expect 4 * gap <= 6 * usual.low + 3 and 2 * usual.high - 1 <= 3 * gap
}

test "one missing item is never rounded away" {
  for seed in 0..200 {
    settings = Settings { ..small, seed: u64(seed) }
    expect sketch_of([("bolts", 1)], settings).distance(Sketch(settings), 0.9999).low == 1
  }
}

test "the estimate is the middle row, and the range is as many rows in from each end" {
  gaps = List.filled_by(101, row => i128((row * 37 % 101) * weights.unit))
  expect summarize(gaps, 0.95) == Distance { estimate: 50, low: 40, high: 60 }
}

test "with an even number of rows, the estimate is the higher of the middle two" {
  gaps = List.filled_by(100, row => i128((row * 37 % 100) * weights.unit))
  expect summarize(gaps, 0.95) == Distance { estimate: 50, low: 39, high: 60 }
}

test "a distance and a comparison are 99% sure unless they're told otherwise" {
  (ours, theirs) = (sketch_of([("bolts", 1_000_000)], Settings {}), Sketch())
  range = ours.distance(theirs, 0.99)
  expect ours.distance(theirs) == range
  expect ours.compare(theirs, range.low - 1) == :above
  expect ours.compare(theirs, each(range.low, range.high)) == :undecided
  expect ours.compare(theirs, range.high + 1) == :below

  // These tallies do tell it from the confidences on either side.
  expect ours.distance(theirs, each(0.985, 0.995)) != range
}

expect Confidence.of(each(0.0, 1.0, -0.5, 99.0, 0.0 / 0.0)) is none

expect in_units(6143) == 1 and in_units(6144) == 2

test "sketches with different settings aren't compared" {
  theirs = each(
    Settings { rows: 65 },
    Settings { rows: 64, seed: 1 },
    Settings { rows: 64, room: 1 },
    Settings { rows: 64, longest_key: 63 },
  )

  expect Sketch(small).distance(Sketch(theirs)) fails Mismatch { ours: small, theirs }
}

expect "{Mismatch { ours: small, theirs: Settings { seed: 7 } }}"
  == "a sketch with 64 rows doesn't match one with 1024 rows and another seed"

expect "{Mismatch { ours: Settings { room: 10 }, theirs: Settings { room: 20 } }}"
  == "a sketch with 1024 rows and room for 10 doesn't match one with 1024 rows and room for 20"

expect "{Mismatch { ours: Settings { longest_key: 8 }, theirs: Settings {} }}"
  == "a sketch with 1024 rows and a longest key of 8 doesn't match one with "
    + "1024 rows and a longest key of 64"

test "a mismatch says whether the seeds differ, and doesn't give them" {
  ours = Settings { seed: 18364758544493064720, room: 10 }
  expect refusal(ours, Settings { ..ours, rows: 2048 })
    == "a sketch with 1024 rows doesn't match one with 2048 rows"
  expect refusal(ours, Settings { ..ours, seed: 7 })
    == "a sketch with 1024 rows doesn't match one with 1024 rows and another seed"
  expect refusal(ours, Settings { seed: 7, room: 20 })
    == "a sketch with 1024 rows and room for 10 doesn't match one with "
      + "1024 rows and room for 20 and another seed"
}

// Returns the failure's text, and checks that it still holds both settings.
fn refusal(ours: Settings, theirs: Settings) -> Text {
  _ = Sketch(ours).distance(Sketch(theirs)) catch mismatch {
    expect mismatch.ours == ours and mismatch.theirs == theirs
    return "{mismatch}"
  }

  panic("they were compared")
}

// The differences are all in one key, spread evenly, or a few large ones among many small.
type Shape = single | even | skewed

table Shape.change(self, key: Int) -> Int {
  :single | 0 => 5000
  :single | _ => 0
  :even   | _ => if key % 2 == 0 { 100 } else { -100 }
  :skewed | _ => 10_000 / ((key + 1) * (key + 1))
}

test "a 90% range misses about as often as it should, and the estimate leans neither way" {
  shape = each(Shape.all)
  var misses = 0, overestimates = 0
  for seed in 0..500 {
    settings = Settings { rows: 65, seed: u64(seed) }
    var sketch = Sketch(settings), gap = 0
    for key in 0..30 {
      sketch.add("key {key}", shape.change(key))
      gap += shape.change(key).abs()
    }

    distance = sketch.distance(Sketch(settings), 0.9)
    misses += Int(not (distance.low <= gap <= distance.high))
    overestimates += Int(distance.estimate > gap)
  }

  // With 65 rows, the range misses 8.2% of the time. These allow three standard deviations.
  expect 23 <= misses <= 59
  expect 217 <= overestimates <= 283
}

test "a tolerance is undecided anywhere in the range, including its ends" {
  distance = Distance { estimate: 10, low: 8, high: 13 }
  expect distance.against(7) == :above and distance.against(14) == :below
  expect distance.against(each(8, 10, 13)) == :undecided
}

test "a comparison is only decided if the gap is well away from the tolerance" {
  ours = sketch_of([("bolts", 700), ("nuts", 100)], Settings {})
  theirs = sketch_of([("bolts", 100), ("washers", 300)], Settings {})
  expect ours.compare(theirs, 700) == :above
  expect ours.compare(theirs, 1000) == :undecided
  expect ours.compare(theirs, 1400) == :below

  // Asking to be surer widens the range.
  expect ours.compare(theirs, 1400, confidence: 0.999_999_999_999_999) == :undecided
}

test "no tolerance at all catches one missing item, and is undecided for equal tallies" {
  stock = sketch_of([("bolts", 1_000_000)], small)
  expect stock.compare(sketch_of([("bolts", 999_999)], small), 0) == :above
  expect stock.compare(stock, 0) == :undecided and stock.compare(stock, 1) == :below
}

test "two empty sketches are above a negative tolerance, and undecided against 0" {
  expect Sketch().compare(Sketch(), -1) == :above
  expect Sketch().compare(Sketch(), 0) == :undecided
  expect Sketch().compare(Sketch(), 1) == :below
}

expect Sketch(small).compare(Sketch(), 5) fails Mismatch { .. }

test "room changes no distance, verdict or most central choice" (
  tallies: [List<(Key, Int)>; 3],
  tolerance: Int,
) {
  settings = each(roomy, Settings { ..roomy, longest_key: 4 })
  (bare, spacious) =
    (tallies.map(t => sketch_of(t, small)), tallies.map(t => sketch_of(t, settings)))
  expect spacious[0].volume == bare[0].volume
  expect spacious[0].distance(spacious[1]) == bare[0].distance(bare[1])
  expect spacious[0].compare(spacious[1], tolerance) == bare[0].compare(bare[1], tolerance)
  expect most_central(spacious) == most_central(bare)
}
