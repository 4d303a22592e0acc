// The examples that a caller supplies. They're checked before they're used, because a NaN in the
// data would otherwise pass for an overflow, and halve the scale.

pub type BadInputs = partial_example(size: Int, example_size: Int) | not_finite(at: Int)

BadInputs is Shown {
  fn text(self) -> Text {
    match self {
      :partial_example(size, example_size) =>
        "{size} inputs don't divide into examples of {example_size}"
      :not_finite(at) => "input {at} isn't finite"
    }
  }
}

// Returns how many examples the inputs hold.
pub fn count_examples(inputs: [F32], example_size: Size) -> Size fails BadInputs {
  if inputs.size % example_size != 0 { fail :partial_example(inputs.size, example_size) }
  if find_not_finite(inputs) is some(at) { fail :not_finite(at) }
  inputs.size / example_size
}

pub simd fn find_not_finite(values: [F32]) -> Int? {
  values.find_where(value => not value.is_finite())
}

// What the network should put out for each example. Its case chooses the loss.
pub type Targets =
  // One class for each example, counted from 0. The loss is the mean cross-entropy of the softmax
  // of the outputs.
  | classes(List<Int>)
  // One value for each output of each example. The loss is the mean squared error.
  | values(List<F32>)

// `inputs` holds one example after another.
pub data Batch { inputs: List<F32>, targets: Targets }

pub type BadBatch =
  | empty
  | bad_inputs(BadInputs)
  | wrong_target_count(expected: Int, given: Int)
  | unknown_class(example: Int)
  | target_not_finite(at: Int)

BadBatch is Shown {
  fn text(self) -> Text {
    match self {
      :empty => "the batch has no examples"
      :bad_inputs(reason) => "{reason}"
      :wrong_target_count(expected, given) => "the batch needs {expected} targets, and has {given}"
      :unknown_class(example) => "the network has no output for the class of example {example}"
      :target_not_finite(at) => "target {at} isn't finite"
    }
  }
}

// The sizes are those of one example.
pub fn Batch.check(self, input_size: Size, output_size: Size) fails BadBatch {
  examples = count_examples(@inputs, input_size) catch reason { fail :bad_inputs(reason) }
  if examples == 0 { fail :empty }

  match @targets {
    :classes(classes) => {
      if classes.size != examples { fail :wrong_target_count(examples, classes.size) }
      if classes.find_where(class => not (0 <= class < output_size)) is some(example) {
        fail :unknown_class(example)
      }
    }
    :values(values) => {
      expected = examples * output_size
      if values.size != expected { fail :wrong_target_count(expected, values.size) }
      if find_not_finite(values) is some(at) { fail :target_not_finite(at) }
    }
  }
}
