// The weights of a few hundred keys in a few hundred rows.
fn sample() -> List<Int> {
  var weights = List<Int>()
  for key in 0..400 {
    print = fingerprint(1, "key {key}")
    for row in 0..500 { weights.push(weight(print, row)) }
  }

  weights
}

// Whether `hits` is within four standard deviations of what's expected of `tries`.
fn is_likely(hits: Int, tries: Int, chance: F64) -> Bool {
  expected = F64(tries) * chance
  (F64(hits) - expected).abs() <= 4.0 * (expected * (1.0 - chance)).sqrt()
}

test "weights follow the Cauchy distribution, from its middle to far out in both tails" {
  weights = sample()
  for units in [0.01, 0.3, 1.0, 3.0, 50.0, 82.0, 200.0, 3000.0] {
    chance = 0.5 - units.atan() / pi
    limit = units * F64(unit)
    expect is_likely(weights.count(w => F64(w) > limit), weights.size, chance)
    expect is_likely(weights.count(w => F64(w) < -limit), weights.size, chance)
  }
}

test "a weight's sign says nothing about the next rows' or the next key's" {
  weights = sample()
  distance = each(1, 2, 3, 4, 500)
  var agreeing = 0
  for at in distance..weights.size {
    agreeing += Int((weights[at] > 0) == (weights[at - distance] > 0))
  }

  expect is_likely(agreeing, weights.size - distance, 0.5)
}

test "a key's weights don't come round again in later rows" {
  print = fingerprint(1, "bolts")
  runs = List.filled_by(1 << 18, run => List.filled_by(8, at => weight(print, 8 * run + at)))
  expect Set.of(runs).size == runs.size
}

test "keys that differ in any byte, or in their size, have different fingerprints" {
  var keys: List<List<u8>> = [[]]
  for size in [1, 2, 9, 33, 300] {
    for at in 0..size {
      for byte in 0..256 {
        var key = List.filled(size, u8('k'))
        key[at] = u8(byte)
        if byte != 'k' or at == 0 { keys.push(key) }
      }
    }
  }

  expect Set.of(keys.map(key => fingerprint(0, key))).size == keys.size
}

test "every bit of the seed counts" {
  expect fingerprint(u64(1) << each(0..64), "bolts") != fingerprint(0, "bolts")
}

test "the bands rise, mirror each other, and are never mistaken for the tail" {
  for band in tail_bands..band_count - tail_bands {
    expect band_weights[band] != in_tail
      and band_weights[band] == -band_weights[band_count - 1 - band]
    expect band == tail_bands or band_weights[band] > band_weights[band - 1]
  }
}

test "the tail begins where the bands end, and reaches past a hundred billion units" {
  expect band_weights[band_count - tail_bands - 1] < tail_start
  expect tail_weight(u64.max_value()) == -tail_start
  expect tail_weight(0) / unit > 100_000_000_000
}

// These numbers came from a separate implementation, in Python.
test "the weights are the ones that saved sketches were made with" {
  expect fingerprint(7, "bolts") == 0xa86a_50a8_fb91_5d7b
  expect List.filled_by(5, row => weight(fingerprint(7, "bolts"), row))
    == [4887, -3385, -1912, 2381, -8952]
  expect band_weights.sum(band => Int(band).abs()) == 46_998_446
  expect sample().sum() == 3_513_032_234
}

// So did these.
test "long keys, late rows and the far tail have the weights that they've always had" {
  var prints: u64 = 0
  for size in List.filled_by(300, size => size) + [100_000] {
    prints ^= fingerprint(7, List.filled_by(size, at => u8(at % 251)))
  }

  expect prints == 0x2214_373c_73de_c228

  print = fingerprint(7, "bolts")
  expect List.filled_by(1 << 20, row => weight(print, row)).sum() == 872_352_870
  expect List.filled_by(64, bit => tail_weight(u64(1) << bit)).sum() == 23_484_607_628_867_520
}
