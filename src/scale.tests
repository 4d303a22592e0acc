test "every scale is its power of two, and is found by that value" {
  var power = 1.0 / F64(1 << 48)
  for exponent in -48..=125 {
    scale = Scale { exponent }
    expect F64(scale.value()) == power and F64(scale.reciprocal()) == 1.0 / power
    expect Scale.of(power) == scale
    power *= 2.0
  }
}

test "a number that isn't a power of two from 2^-48 to 2^125 isn't a scale" {
  expect Scale.of(each(0.0, -0.0, -2.0, 3.0, 65535.0, 0.1, 1.0 + F64.epsilon())) is none
  expect Scale.of(each(F64.infinity(), F64.nan(), 2.0.powi(126), 2.0.powi(-49))) is none
}
