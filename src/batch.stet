// The examples that a caller supplies. They're checked before they're used, because a NaN in the
// data would otherwise pass for an overflow, and halve the scale.

pub type BadInputs = partial_example(size: Int, example_size: Int) | not_finite(at: Int)

BadInputs is Shown {
  fn text(self) -> Text {
    match self {
      :partial_example(size, example_size) =>
        "{size} inputs don't divide into examples of {example_size}"
      :not_finite(at) => "input {at} isn't finite"
    }
  }
}

// Returns how many examples the inputs hold.
pub fn count_examples(inputs: [F32], example_size: Size) -> Size fails BadInputs {
  if inputs.size % example_size != 0 { fail :partial_example(inputs.size, example_size) }
  if find_not_finite(inputs) is some(at) { fail :not_finite(at) }
  inputs.size / example_size
}

pub simd fn find_not_finite(values: [F32]) -> Int? {
  values.find_where(value => not value.is_finite())
}
