// Laws about half floats, proved by having the compiler try every case. Each function here claims
// that it only returns true if its law holds, and `every_case_passes` claims that it does return
// true. That takes some seconds, which callers don't pay, since nothing imports this file.
import half { F16 }
import ./src/gradients { are_finite, unscale }
import ./src/scale { Scale, max_exponent, min_exponent }

const overflow_is_recognized: Bool = try_every_pattern()
const unscaling_is_exact: Bool = try_every_quotient()

pub proof fn every_case_passes() { claim overflow_is_recognized and unscaling_is_exact }

// The bit patterns that count as an overflow are exactly the infinities and the NaNs.
fn try_every_pattern() -> Bool {
  claim if result {
    every stored: F16 { are_finite([stored]) == stored.to_f32().is_finite() }
  }

  values = every_value()
  for bits, value in values {
    if value.is_finite() != (bits % 0x8000 <= 0x7bff) { return false }
  }

  true
}

// Dividing a stored gradient by the scale rounds nothing.
fn try_every_quotient() -> Bool {
  claim if result {
    every exponent in min_exponent..max_exponent + 1 { is_exact_at(Scale { exponent }) }
  }

  values = every_value()
  for exponent in min_exponent..max_exponent + 1 {
    if not try_quotients(values, Scale { exponent }) { return false }
  }

  true
}

// The right side is exact, since an F64 has room to divide any half float by any scale.
spec fn is_exact_at(scale: Scale) -> Bool {
  every stored: F16 {
    if stored.to_f32().is_finite() {
      F64(unscale(stored, scale)) == F64(stored.to_f32()) / F64(scale.value())
    }
  }
}

// Each factor of `unscale` is worked out once, to stay within the compiler's limit on steps.
fn try_quotients(values: [F32], scale: Scale) -> Bool {
  proved require is_every_value(values)
  claim if result { is_exact_at(scale) }

  (reciprocal, divisor) = (scale.reciprocal(), F64(scale.value()))
  for value in values {
    if F64(value * reciprocal) != F64(value) / divisor and value.is_finite() { return false }
  }

  true
}

fn every_value() -> List<F32> {
  claim is_every_value(result)

  List.filled_by(0x1_0000, bits => F16.from_bits(u16(bits)).to_f32())
}

spec fn is_every_value(values: [F32]) -> Bool {
  values.size == 0x1_0000
    and every stored: F16 { identical(values[stored.bits()], stored.to_f32()) }
}
