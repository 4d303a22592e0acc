// The number that the loss is multiplied by. Only its exponent is kept, so a scale that isn't a
// power of two can't be written.
import bytes { Bytes }
import json { Json }

// Below this, the square of an unscaled gradient, which Adam needs, could be too large for an F32.
pub const min_exponent = -48

// Above this, the smallest half float (2^-24) divided by the scale would be less than the smallest
// F32 (2^-149), so unscaling would round.
pub const max_exponent = 125

pub type Exponent = Int where min_exponent <= it <= max_exponent

// Two to the power of `exponent`.
pub data Scale is Json, Bytes { exponent: Exponent }

Scale is Shown {
  fn text(self) -> Text { "2^{@exponent}" }
}

// Returns none unless the value is a power of two from 2^-48 to 2^125.
pub fn Scale.of(value: F64) -> Scale? {
  claim if result is some(scale) { F64(scale.value()) == value }

  (_, exponent) = value.frexp()
  scale = Scale { exponent: try Exponent.of(exponent - 1) }
  if F64(scale.value()) == value { scale } else { none }
}

pub fn Scale.value(self) -> F32 { power_of_two(@exponent) }

// Returns exactly one divided by the scale.
pub fn Scale.reciprocal(self) -> F32 { power_of_two(-@exponent) }

fn power_of_two(exponent: Int) -> F32 {
  require -126 <= exponent <= 127

  F32.from_bits(u32(exponent + 127) << 23)
}

// Every scale is its power of two: 2^0 is 1, and each is exactly twice the one below it.
pub proof fn is_a_power_of_two(exponent: Exponent) {
  spec scale = Scale { exponent }

  claim if exponent == 0 { scale.value() == 1.0 }
  claim if exponent > min_exponent {
    scale.value() == 2.0 * Scale { exponent: exponent - 1 }.value()
  }

  claim Scale.of(F64(scale.value())) == scale
  prove if exponent > min_exponent { power_of_two(exponent) == 2.0 * power_of_two(exponent - 1) }
}
