// Checks a batch for a network with two inputs, three outputs and room for two examples.
fn check(inputs: [F32], take targets: Targets) {
  Batch { inputs: copy inputs, targets }.check(Form {
    input_size: 2,
    output_size: 3,
    max_examples: 2,
  })
}

test "a batch that fits the network is accepted" {
  expect check([1.0, 2.0, 3.0, 4.0], :classes([0, 2])) succeeds
  expect check([1.0, 2.0], :values([0.0, -1.0, F32.max_value()])) succeeds
}

test "a batch that doesn't fit the network is refused" {
  expect check([], :classes([])) fails :empty
  expect check([1.0], :classes([0])) fails :bad_inputs(:partial_example(1, 2))
  expect check([1.0, F32.nan()], :classes([0])) fails :bad_inputs(:not_finite(1))
  expect check([F32(1); 6], :classes([0, 0, 0])) fails :bad_inputs(:too_many_examples(2))
  expect check([1.0, 2.0], :classes([0, 1])) fails :wrong_target_count(1, 2)
  expect check([1.0, 2.0, 3.0, 4.0], :classes([0, each(-1, 3)])) fails :unknown_class(1)
  expect check([1.0, 2.0], :values([0.0])) fails :wrong_target_count(3, 1)
  expect check([1.0, 2.0], :values([0.0, 0.0, F32.infinity()])) fails :target_not_finite(2)
}
