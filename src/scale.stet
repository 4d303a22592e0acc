// The number that the loss is multiplied by. Only its exponent is kept, so a scale that isn't a
// power of two can't be written.
import json { Json }

// Below this, the square of an unscaled gradient, which Adam needs, could be too large for an F32.
pub const min_exponent = -48

// Above this, the smallest half float (2^-24) divided by the scale would be less than the smallest
// F32 (2^-149), so unscaling would round.
pub const max_exponent = 125

pub type Exponent = Int where min_exponent <= it <= max_exponent

// Two to the power of `exponent`.
pub data Scale is Json { exponent: Exponent }

Scale is Shown {
  fn text(self) -> Text { "2^{@exponent}" }
}

// Returns none unless the value is a power of two from 2^-48 to 2^125.
pub fn Scale.of(value: F64) -> Scale? {
  (fraction, exponent) = value.frexp()
  if fraction != 0.5 { return none }
  Scale { exponent: try Exponent.of(exponent - 1) }
}

pub fn Scale.value(self) -> F32 { power_of_two(@exponent) }

// Returns exactly one divided by the scale.
pub fn Scale.reciprocal(self) -> F32 { power_of_two(-@exponent) }

fn power_of_two(exponent: Int) -> F32 {
  require -126 <= exponent <= 127

  F32.from_bits(u32(exponent + 127) << 23)
}
