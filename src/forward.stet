// The forward pass, which is all in full precision.
import ./layer { Activation }
import ./product { Sizes }
import ./stage { Stage }

// Returns a stage's outputs for whole examples, given the weights of the whole network.
pub fn outputs(stage: Stage, all_weights: [F32], inputs: [F32]) -> List<F32> {
  spec examples = inputs.size / stage.patches.input_size()

  proved require stage.end_weight() <= all_weights.size
  proved require examples * stage.output_size() <= Size.max_items()

  claim never panics
  claim result.size == examples * stage.output_size()

  (patches, filters) = (stage.patches, stage.filters)
  weights = all_weights[stage.first_weight..stage.end_weight()]
  rows = inputs.size / patches.input_size() * patches.positions()

  var results = List.filled(rows * filters, F32(0))
  product.multiply(
    Sizes { rows, depth: patches.patch_size() + 1, columns: filters },
    :by_rows,
    (row, from, edit piece) => patches.read_piece(inputs, copy_run, row, from, edit piece),
    :by_rows,
    (row, from, edit piece) => piece.copy_from(
      weights.chunk(row, filters)[from..from + piece.size]
    ),
    (row, from, sums) => {
      at = row * filters + from
      activate(stage.activation, sums, edit results[at..at + sums.size])
    },
  )

  results
}

pub fn copy_run(from: [F32], edit to: [F32]) {
  require from.size == to.size

  to.copy_from(from)
}

simd fn activate(activation: Activation, sums: [F32], edit results: [F32]) {
  require results.size == sums.size

  match activation {
    :identity => results.copy_from(sums)
    // A NaN is passed on, so that it ends up in the gradients and the step is skipped.
    :relu => for i in 0..sums.size {
      results[i] = if sums[i] < 0.0 { 0.0 } else { sums[i] }
    }
    :tanh => for i in 0..sums.size { results[i] = sums[i].tanh() }
  }
}
