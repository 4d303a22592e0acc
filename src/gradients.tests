// Works out a finite half float's value from the IEEE 754 definition.
fn defined_value(bits: Int) -> F64 {
  (exponent, fraction) = (bits / 1024 % 32, bits % 1024)
  units = if exponent == 0 { fraction } else { (1024 + fraction) << (exponent - 1) }
  F64(if bits >= 0x8000 { -units } else { units }) / F64(1 << 24)
}

test "unscaling is exact for every finite half float at every scale" {
  set_time_limit(120s)

  for bits in 0..=0xffff {
    if bits / 1024 % 32 == 31 { continue }

    // An F64 has room to halve any of these without rounding.
    var quotient = defined_value(bits) * F64(1 << 48)
    for exponent in scale.min_exponent..=scale.max_exponent {
      expect F64(unscale(F16.from_bits(u16(bits)), Scale { exponent })) == quotient
      quotient /= 2.0
    }
  }
}

test "the patterns that count as overflow are the infinities and NaNs" {
  for bits in 0..=0xffff {
    stored = F16.from_bits(u16(bits))
    expect has_overflow([stored]) == not stored.to_f32().is_finite()
  }
}

test "an overflow is found wherever it is" {
  var halves = zeros(70)
  expect not has_overflow(halves)
  halves[each(0..70)] = F16.from_f32(-1e9)
  expect has_overflow(halves)
}

test "each column of a long matrix has its own sum" {
  rows = each(part_size, part_size + 1, 2 * part_size + 100)
  matrix = List.filled_by(3 * rows, i => F16.from_f32(F32(i % 3 - 1) / 2.0))
  var totals = zeros(3)
  sum_columns(matrix, edit totals)
  expect totals == [-0.5, 0.0, 0.5].map(term => F16.from_f64(term * F64(rows)))
}

test "storing rounds to the nearest half float, and overflows from 65,520" {
  var halves = zeros(5), values = List.filled(5, F32(0))
  narrow([2049.0, 2051.0, 1e-8, 65519.996, -65520.0], edit halves)
  widen(halves, edit values)
  expect values == [2048.0, 2052.0, 0.0, 65504.0, -F32.infinity()]
}
