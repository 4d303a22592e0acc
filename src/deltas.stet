// A stage's deltas, which are the scaled gradients of its sums, before the activation. They're
// stored as half floats, and are what the backward pass hands from layer to layer.
import half { F16 }
import ./layer { Activation }
import ./stage { Stage }

// Whether a stage has these inputs and deltas for the same number of examples.
pub spec fn are_for(stage: Stage, inputs: [F32], deltas: [F16]) -> Bool {
  deltas.size == inputs.size / stage.patches.input_size() * stage.output_size()
}

// Carries the gradient of an output back through the activation that gave it.
pub inline fn delta(activation: Activation, output: F32, gradient: F32) -> F16 {
  F16.from_f32(match activation {
    :identity => gradient
    :relu => if output <= 0.0 { 0.0 } else { gradient }
    :tanh => gradient * (1.0 - output * output)
  })
}

// `sums` are the gradients of the outputs that start at `at`.
pub fn store_deltas(
  activation: Activation,
  outputs: [F32],
  sums: [F32],
  edit deltas: [F16],
  at: Int,
) {
  proved require deltas.size == outputs.size, 0 <= at <= outputs.size - sums.size

  fill_deltas(activation, outputs[at..at + sums.size], sums, edit deltas[at..at + sums.size])
}

simd fn fill_deltas(activation: Activation, outputs: [F32], sums: [F32], edit deltas: [F16]) {
  require outputs.size == sums.size, deltas.size == sums.size

  for i in 0..sums.size { deltas[i] = delta(activation, outputs[i], sums[i]) }
}
