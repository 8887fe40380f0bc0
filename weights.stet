// The repeatable, heavy-tailed whole numbers that keys are multiplied by.
//
// Each key has a weight for each row, which is a Cauchy number times `unit`. A weighted sum of
// Cauchy numbers is itself Cauchy, and its median size is the sum of the sizes of what was
// weighted. That's how a row comes to measure the sum of all the keys' gaps.
//
// Sketches outlive a release and cross between machines, so no weight may ever change.

import math { pi }
import siphash
import splitmix

// The median size of a weight.
pub const unit = 4096

// The tail has to reach far beyond the number of keys that differ, or estimates would run low.
// This is about 2^38 units.
pub const max_weight = 1 << 50

pub type Weight = Int where -max_weight <= it <= max_weight

// The distribution is cut into equally likely bands. Those at each end are too wide for one value
// to stand for them, so they're marked, and `tail_weight` draws their weights.
const band_count = 4096
const tail_bands = 16
const in_tail: i32 = 0
const band_weights: List<i32> = List.filled_by(band_count, band_weight)

// Where the tail begins: `unit` times 2 / (pi * p), for the share p = 1/128 that it has.
const tail_start = 333_772

// One random word chooses the bands of this many rows, with 16 bits for each.
const lanes = 4

fn band_weight(band: Int) -> i32 {
  if not (tail_bands <= band < band_count - tail_bands) { return in_tail }

  angle = pi * ((F64(band) + 0.5) / F64(band_count) - 0.5)
  rounded = (F64(unit) * angle.tan()).round()
  i32(rounded.to_int(-tail_start, tail_start) else panic("only the tails go further"))
}

// Stands for a key in all that follows. Each seed gives the keys unrelated fingerprints.
pub fn fingerprint(seed: u64, key: [u8]) -> u64 { siphash.siphash13([0; 16], seed, key) }

pub fn weight(fingerprint: u64, row: Size) -> Weight {
  lane_weight(random_word(fingerprint, row / lanes), row % lanes)
}

inline fn random_word(fingerprint: u64, block: Size) -> u64 {
  splitmix.mix(fingerprint +% u64(block) *% splitmix.increment)
}

inline fn lane_weight(word: u64, lane: Int) -> Weight {
  require 0 <= lane < lanes

  listed = band_weights[Int((word >> (16 * lane)) % band_count)]
  if listed == in_tail { tail_weight(splitmix.mix(word +% u64(lane))) } else { listed }
}

// Far from the middle, a Cauchy number is a constant over a uniform fraction, to within 0.005%.
fn tail_weight(bits: u64) -> Weight {
  fraction = Int(bits >> 33) | 1  // It's out of 2^31.
  size = (tail_start << 31) / fraction
  if bits % 2 == 0 { size } else { -size }
}

pub spec fn are_within(counters: [i128], limit: Int) -> Bool {
  every counter in counters { -limit <= counter <= limit }
}

// Counters within this can take an update, or be subtracted, without overflowing an i128.
pub const safe_limit: i128 = 1 << 124

// Adds `change` times the key's weight in each row to that row's counter.
pub fn project(edit counters: [i128], fingerprint: u64, change: Int) {
  proved require are_within(counters, safe_limit)
  claim every row, counter in counters {
    counter == (old counters)[row] + change * weight(fingerprint, row)
  }

  // Hashing once for several rows makes an update about a fifth faster.
  blocks = counters.size / lanes
  for block in 0..blocks {
    word = random_word(fingerprint, block)
    for lane in 0..lanes {
      counters[block * lanes + lane] += i128(change) * lane_weight(word, lane)
    }
  }

  for row in blocks * lanes..counters.size {
    counters[row] += i128(change) * weight(fingerprint, row)
  }
}
