// The examples that a caller supplies. They're checked before they're used, because a NaN in the
// data would otherwise pass for an overflow, and halve the scale.
import ./numbers { find_not_finite }

pub type BadInputs =
  | partial_example(size: Int, example_size: Int)
  | not_finite(at: Int)
  | too_many_examples(limit: Int)

BadInputs is Shown {
  fn text(self) -> Text {
    match self {
      :partial_example(size, example_size) =>
        "{size} inputs don't divide into examples of {example_size}"
      :not_finite(at) => "input {at} isn't finite"
      :too_many_examples(limit) => "a list can't hold a layer's outputs for over {limit} examples"
    }
  }
}

// What a network asks of its examples. The sizes are those of one example.
pub data Form { input_size: Size, output_size: Size, max_examples: Size }
  where input_size >= 1 and output_size >= 1 and max_examples * output_size <= Size.max_items()

// Returns how many examples the inputs hold.
pub fn count_examples(inputs: [F32], form: Form) -> Size fails BadInputs {
  claim succeeds == are_examples(inputs, form)
  claim if succeeds { result == inputs.size / form.input_size }

  if inputs.size % form.input_size != 0 { fail :partial_example(inputs.size, form.input_size) }
  if find_not_finite(inputs) is some(at) { fail :not_finite(at) }

  examples = inputs.size / form.input_size
  if examples > form.max_examples { fail :too_many_examples(form.max_examples) }
  examples
}

pub spec fn are_examples(inputs: [F32], form: Form) -> Bool {
  inputs.size % form.input_size == 0
    and inputs.size / form.input_size <= form.max_examples
    and every input in inputs { input.is_finite() }
}

// What the network should put out for each example. Its case chooses the loss.
pub type Targets =
  // One class for each example, counted from 0. The loss is the mean cross-entropy of the softmax
  // of the outputs.
  | classes(List<Int>)
  // One value for each output of each example. The loss is the mean squared error.
  | values(List<F32>)

// Whether there's a target for each of these examples, and none that the network couldn't put out.
pub spec fn Targets.suit(self, examples: Int, output_size: Int) -> Bool {
  match self {
    :classes(classes) => classes.size == examples
      and every class in classes { 0 <= class < output_size }
    :values(values) => values.size == examples * output_size
      and every value in values { value.is_finite() }
  }
}

// `inputs` holds one example after another.
pub data Batch { inputs: List<F32>, targets: Targets }

pub type BadBatch =
  | empty
  | bad_inputs(BadInputs)
  | wrong_target_count(expected: Int, given: Int)
  | unknown_class(example: Int)
  | target_not_finite(at: Int)

BadBatch is Shown {
  fn text(self) -> Text {
    match self {
      :empty => "the batch has no examples"
      :bad_inputs(reason) => "{reason}"
      :wrong_target_count(expected, given) => "the batch needs {expected} targets, and has {given}"
      :unknown_class(example) => "the network has no output for the class of example {example}"
      :target_not_finite(at) => "target {at} isn't finite"
    }
  }
}

internal spec fn Batch.fits(self, form: Form) -> Bool {
  @inputs.size > 0
    and are_examples(@inputs, form)
    and @targets.suit(@inputs.size / form.input_size, form.output_size)
}

internal fn Batch.check(self, form: Form) fails BadBatch {
  claim succeeds == @fits(form)

  examples = count_examples(@inputs, form) catch reason { fail :bad_inputs(reason) }
  if examples == 0 { fail :empty }

  match @targets {
    :classes(classes) => {
      if classes.size != examples { fail :wrong_target_count(examples, classes.size) }
      if classes.find_where(class => not (0 <= class < form.output_size)) is some(example) {
        fail :unknown_class(example)
      }
    }
    :values(values) => {
      expected = examples * form.output_size
      if values.size != expected { fail :wrong_target_count(expected, values.size) }
      if find_not_finite(values) is some(at) { fail :target_not_finite(at) }
    }
  }
}
