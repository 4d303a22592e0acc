fn loss_and_slopes(outputs: [F32], targets: Targets) -> (F64, List<F64>) {
  var slopes = List.filled(outputs.size, F64.nan())
  loss = measure(outputs, targets, (at, slope) => { slopes[at] = slope })
  (loss, slopes)
}

test "the squared error is averaged over every output" {
  targets = Targets.values([0.0, 2.0, 5.0, 1.0])
  expect loss_and_slopes([1.0, 2.0, 3.0, 4.0], targets) == (3.5, [0.5, 0.0, -1.0, 1.5])
}

test "the cross-entropy is averaged over the examples" {
  // The probabilities are 1/2 and 1/2, and then 1/4 and 3/4.
  (loss, slopes) = loss_and_slopes([7.0, 7.0, 0.0, F32(3).ln()], :classes([0, 1]))
  expect loss.is_near(-(0.5.ln() + 0.75.ln()) / 2.0, 1e-7)
  for at, expected in [-0.25, 0.25, 0.125, -0.125] { expect slopes[at].is_near(expected, 1e-7) }
}

test "the largest outputs still give a finite loss" {
  huge = F32.max_value()
  expect loss_and_slopes([huge, -huge], :classes([1])) == (2.0 * F64(huge), [1.0, -1.0])
  expect loss_and_slopes([huge], :values([-huge])).0.is_finite()
}
