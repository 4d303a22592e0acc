// Returns the scale after each step, where "x" is an overflow and "." is a clean step.
fn scales(scaling: Scaling, steps: Str) -> List<F32> {
  var scaler = Scaler(scaling), seen = List<F32>()
  for step in steps.bytes {
    if step == 'x' { scaler.record_overflow() } else { scaler.record_clean_step() }
    seen.push(scaler.scale.value())
  }

  seen
}

test "the scale doubles after each full run of clean steps" {
  expect scales(Scaling(4.0, growth_interval: 3), "......") == [4.0, 4.0, 8.0, 8.0, 8.0, 16.0]
  expect scales(Scaling(4.0, growth_interval: 1), "..") == [8.0, 16.0]
}

test "an overflow halves the scale and restarts the count" {
  expect scales(Scaling(4.0, growth_interval: 3), "..x...") == [4.0, 4.0, 2.0, 2.0, 2.0, 4.0]
}

test "an overflow at the floor still restarts the count" {
  expect scales(Scaling(1.0, growth_interval: 2), ".x..") == [1.0, 1.0, 1.0, 2.0]
}

test "clean steps at the ceiling don't count toward a later doubling" {
  scaling = Scaling(4.0, ceiling: 4.0, growth_interval: 2)
  expect scales(scaling, "...x..") == [4.0, 4.0, 4.0, 2.0, 2.0, 4.0]
}

test "a floor that equals the ceiling fixes the scale" {
  expect scales(Scaling(0.5, 0.5, 0.5, 1), ".x.") == [0.5, 0.5, 0.5]
}

test "bad scaling settings are refused" {
  expect Scaling(1000.0) fails :bad_start
  expect Scaling(4.0, floor: 0.0) fails :bad_floor
  expect Scaling(4.0, ceiling: 5.0) fails :bad_ceiling
  expect Scaling(4.0, floor: 8.0) fails :start_out_of_range
  expect Scaling(4.0, ceiling: 2.0) fails :start_out_of_range
  expect Scaling(4.0, growth_interval: each(0, -1)) fails :growth_interval_too_small
}
