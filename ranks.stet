// Which of the sorted rows bound a confidence range.
//
// Each row is as likely to be below the true gap as above it. So a range that leaves out the k
// lowest and the k highest rows misses as often as fair coins show at most k heads or at most k
// tails.

// Returns how many rows a range can leave out at each end, and still be as sure as `confidence`.
pub fn spare_rows(rows: Size, confidence: F64) -> Size {
  require rows > 0
  claim 2 * result < rows

  allowed = (1.0 - confidence) / 2.0

  // The chance of just `spare` heads is kept as a logarithm, since it starts too small for a float.
  var log_chance = -F64(rows) * F64(2).ln()
  var miss = log_chance.exp(), spare = 0
  while 2 * (spare + 1) < rows {
    log_chance += (F64(rows - spare) / F64(spare + 1)).ln()
    miss += log_chance.exp()
    if miss > allowed { break }
    spare += 1
  }

  spare
}
