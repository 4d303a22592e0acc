// Keeps a long sum from drifting. An F32 sum of n terms can be off by n / 2^24 of their sizes, so a
// long one is made in parts that are each within 0.1%, and their total is kept in an F64.

// A sum of up to this many terms is a single F32 sum, so changing it would change old runs. It's
// 16,384, rounded up to a whole number of a product's blocks.
pub const part_size = 16_416

// Moves each sum of a finished part into its total, so that the next part starts from zero.
pub fn end_part(edit sums: [F32], edit totals: [F64]) {
  proved require totals.size == sums.size

  claim if totals.all(total => total.is_finite()) {
    (old totals).all(total => total.is_finite()) and (old sums).all(sum => sum.is_finite())
  }

  for i in 0..sums.size {
    totals[i] += F64(sums[i])
    sums[i] = 0.0
  }
}

// Turns the sums of the last part into the whole sums.
pub fn finish(edit sums: [F32], totals: [F64]) {
  proved require totals.size == sums.size

  claim if sums.all(sum => sum.is_finite()) {
    totals.all(total => total.is_finite()) and (old sums).all(sum => sum.is_finite())
  }

  for i in 0..sums.size { sums[i] = F32(totals[i] + F64(sums[i])) }
}
