// Scaled gradients, which are kept as half floats.
import half { F16 }
import ./scale { Scale }

// A half float whose exponent bits are all set is an infinity or a NaN.
const exponent_bits: u16 = 0x7c00

pub fn zeros(count: Size) -> List<F16> { List.filled(count, F16.from_bits(0)) }

// Rounds each value to the nearest half float. One that's too large becomes an infinity.
pub simd fn narrow(values: [F32], edit halves: [F16]) {
  require halves.size == values.size

  for i in 0..values.size { halves[i] = F16.from_f32(values[i]) }
}

pub simd fn widen(halves: [F16], edit values: [F32]) {
  require halves.size == values.size

  for i in 0..halves.size { values[i] = halves[i].to_f32() }
}

// A NaN counts, since it's what two overflows leave when they cancel.
pub simd fn has_overflow(halves: [F16]) -> Bool {
  claim result == not are_finite(halves)

  halves.any(stored => (stored.bits() & exponent_bits) == exponent_bits)
}

// Apart from its sign, no finite half float's pattern is above that of 65,504.
pub spec fn are_finite(halves: [F16]) -> Bool {
  every stored in halves { Int(stored.bits()) % 0x8000 <= 0x7bff }
}

// Divides a stored gradient by the scale. A Scale's range keeps every such quotient exact.
pub inline fn unscale(stored: F16, scale: Scale) -> F32 { stored.to_f32() * scale.reciprocal() }
