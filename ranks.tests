// These were worked out with exact binomial sums.
expect spare_rows(64, 0.5) == 28
expect spare_rows(64, 0.99) == 21
expect spare_rows(65, 0.9) == 25
expect spare_rows(100, 0.95) == 39
expect spare_rows(256, 0.99) == 106
expect spare_rows(1024, 0.99) == 470
expect spare_rows(1024, 0.999999) == 433
expect spare_rows(4096, 0.95) == 1984
expect spare_rows(100_000, 0.99) == 49_592

test "64 rows are enough for the highest confidence that a float can hold" {
  expect spare_rows(64, F64(1).nextafter(0.0)) == 1
}

test "a range is the narrowest that keeps its confidence, by Pascal's triangle" {
  var chances: List<F64> = [1.0]
  for rows in 1..=200 {
    chances = List.filled_by(
      rows + 1,
      k => ((chances.get(k - 1) else 0.0) + (chances.get(k) else 0.0)) / 2.0,
    )
    if rows < 64 { continue }

    for confidence in [0.3, 0.9, 0.99, 0.9999] {
      spare = spare_rows(rows, confidence)
      var miss = 0.0
      for chance in chances[..spare + 1] { miss += 2.0 * chance }
      expect miss <= 1.0 - confidence < miss + 2.0 * chances[spare + 1]
    }
  }
}
