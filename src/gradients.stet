// Scaled gradients, which are kept as half floats.
import half { F16 }
import ./long_sums { part_size }
import ./scale { Scale }

// A half float whose exponent bits are all set is an infinity or a NaN.
const exponent_bits: u16 = 0x7c00

pub fn zeros(count: Size) -> List<F16> { List.filled(count, F16.from_bits(0)) }

// Rounds each value to the nearest half float. One that's too large becomes an infinity.
pub simd fn narrow(values: [F32], edit halves: [F16]) {
  require halves.size == values.size

  claim every i in 0..values.size { halves[i] == F16.from_f32(values[i]) }

  for i in 0..values.size { halves[i] = F16.from_f32(values[i]) }
}

pub simd fn widen(halves: [F16], edit values: [F32]) {
  require halves.size == values.size

  for i in 0..halves.size { values[i] = halves[i].to_f32() }
}

// Adds up each column of a matrix in full precision, from the first row down, and then rounds it.
pub simd fn sum_columns(matrix: [F16], edit totals: [F16]) {
  proved require totals.size >= 1, matrix.size % totals.size == 0

  claim never panics

  // No overflow is lost, even where two of them cancel.
  claim if are_finite(totals) { are_finite(matrix) }

  rows = matrix.size / totals.size
  is_long = rows > part_size
  var sums = List.filled(totals.size, F32(0))
  var earlier_parts = List.filled(if is_long { totals.size } else { 0 }, 0.0)
  for row in 0..rows {
    invariant sums.size == totals.size
      and earlier_parts.size == if is_long { totals.size } else { 0 }
    invariant if sums.all(sum => sum.is_finite()) and earlier_parts.all(sum => sum.is_finite()) {
      are_finite(matrix[..row * totals.size])
    }

    if is_long and row % part_size == 0 { long_sums.end_part(edit sums, edit earlier_parts) }
    add_row(matrix.chunk(row, totals.size), edit sums)
  }

  if is_long { long_sums.finish(edit sums, earlier_parts) }
  narrow(sums, edit totals)
  prove every i in 0..sums.size {
    if not sums[i].is_finite() { not is_finite(totals[i]) }
  } by {
    rounding_keeps_overflow(sums[i])
  }
}

inline fn add_row(row: [F16], edit sums: [F32]) {
  require row.size == sums.size

  claim if sums.all(sum => sum.is_finite()) {
    are_finite(row) and (old sums).all(sum => sum.is_finite())
  }

  spec before = sums
  for i in 0..row.size { sums[i] += row[i].to_f32() }
  prove every i in 0..row.size {
    if sums[i].is_finite() { is_finite(row[i]) and before[i].is_finite() }
  } by {
    adding_keeps_overflow(before[i], row[i])
  }
}

proof fn adding_keeps_overflow(sum: F32, stored: F16) {
  claim if (sum + stored.to_f32()).is_finite() { sum.is_finite() and is_finite(stored) }

  // These two ranges are all the patterns that count as an overflow.
  if 0x7c00 <= stored.bits() <= 0x7fff { positive_overflow(stored.bits()) }
  if 0xfc00 <= stored.bits() { negative_overflow(stored.bits()) }
}

// The prover tries each pattern, which it only does for a short range.
proof fn positive_overflow(bits: u16) {
  require 0x7c00 <= bits <= 0x7fff
  claim not F32.from_half_bits(bits).is_finite()
}

proof fn negative_overflow(bits: u16) {
  require 0xfc00 <= bits
  claim not F32.from_half_bits(bits).is_finite()
}

proof fn rounding_keeps_overflow(value: F32) {
  claim if not value.is_finite() { not is_finite(F16.from_f32(value)) }
}

// A NaN counts, since it's what two overflows leave when they cancel.
pub simd fn has_overflow(halves: [F16]) -> Bool {
  claim result == not are_finite(halves)

  halves.any(stored => (stored.bits() & exponent_bits) == exponent_bits)
}

pub spec fn are_finite(halves: [F16]) -> Bool {
  every stored in halves { is_finite(stored) }
}

// Apart from its sign, no finite half float's pattern is above that of 65,504.
spec fn is_finite(stored: F16) -> Bool { Int(stored.bits()) % 0x8000 <= 0x7bff }

// Divides a stored gradient by the scale. A Scale's range keeps every such quotient exact.
pub inline fn unscale(stored: F16, scale: Scale) -> F32 { stored.to_f32() * scale.reciprocal() }
