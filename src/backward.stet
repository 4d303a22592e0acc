// The backward pass, from the loss to the first layer. Sums are made in full precision, and every
// gradient is stored as a half float: those of the weights, and the deltas that pass_back.stet
// carries from layer to layer.
//
// Each delta is added into a bias's gradient, so one that overflows always shows in the weights'
// gradients.
import half { F16 }
import ./batch { Batch, Targets }
import ./deltas { are_for, delta }
import ./forward
import ./gradients { are_finite }
import ./indexes
import ./layer { Activation }
import ./loss
import ./pass_back { earlier_deltas }
import ./product { Sizes }
import ./scale { Scale }
import ./stage { Stage, are_chained, have_room, is_fitted }

// Returns a checked batch's loss, and the gradient of `loss * scale` for each weight.
pub fn loss_and_gradients(
  stages: [Stage],
  weights: [F32],
  batch: Batch,
  scale: Scale,
) -> (F64, List<F16>) {
  spec input_size = stages[0].patches.input_size()
  spec examples = batch.inputs.size / input_size

  proved require are_chained(stages, weights.size)
  proved require examples >= 1,
    batch.inputs.size == examples * input_size,
    have_room(stages, examples)
  proved require batch.targets.suit(examples, stages[stages.size - 1].output_size())

  claim never panics
  claim result.1.size == weights.size

  // An overflow anywhere between the loss and the first layer shows in the weights' gradients.
  claim if are_finite(result.1) { no_delta_overflowed() }

  // Each stage's outputs are dropped as soon as the backward pass is done with them.
  var signals = List<List<F32>>()
  for done, stage in stages {
    invariant signals.size == done and are_outputs(signals, stages, examples)

    proof indexes.whole_rows(examples, stage.patches.input_size())
    outputs = forward.outputs(stage, weights, signals.last() else batch.inputs)
    prove outputs.size == examples * stage.output_size()
    signals.push(outputs)
  }

  last_outputs = signals.pop() else never
  last = stages[stages.size - 1]
  proof indexes.whole_rows(last.output_size(), examples)
  (batch_loss, last_deltas) = loss_and_deltas(last.activation, last_outputs, batch.targets, scale)

  var deltas = last_deltas, stored = gradients.zeros(weights.size)
  for depth in reverse 1..stages.size {
    invariant signals.size == depth - 1 and are_outputs(signals, stages, examples)
    invariant deltas.size == examples * stages[depth - 1].output_size()
    invariant if are_finite(deltas) and are_finite(stored[stages[depth - 1].end_weight()..]) {
      no_delta_overflowed()
    }

    stage = stages[depth]
    inputs = signals.pop() else never
    proof indexes.whole_rows(examples, stage.patches.input_size())
    store_gradients(stage, inputs, deltas, edit stored)
    deltas = earlier_deltas(stage, weights, deltas, inputs, stages[depth - 1].activation)
  }

  store_gradients(stages[0], batch.inputs, deltas, edit stored)
  (batch_loss, stored)
}

// These two functions make all the deltas.
spec fn no_delta_overflowed() -> Bool {
  (every loss_and_deltas returned last { are_finite(last.1) })
    and every earlier_deltas returned earlier { are_finite(earlier) }
}

spec fn are_outputs(signals: [List<F32>], stages: [Stage], examples: Int) -> Bool {
  signals.size <= stages.size
    and every i, outputs in signals { outputs.size == examples * stages[i].output_size() }
}

// Returns the loss, and the deltas of the last stage, whose `activation` gave these `outputs`.
fn loss_and_deltas(
  activation: Activation,
  outputs: [F32],
  targets: Targets,
  scale: Scale,
) -> (F64, List<F16>) {
  proved require loss.are_for(targets, outputs.size)

  claim never panics
  claim result.1.size == outputs.size

  var deltas = gradients.zeros(outputs.size)
  batch_loss = loss.measure(outputs, targets, (at, slope) => {
    deltas[at] = delta(activation, outputs[at], F32(slope * F64(scale.value())))
  })

  (batch_loss, deltas)
}

// Each gradient is summed over the whole batch before it's rounded to a half float.
fn store_gradients(stage: Stage, inputs: [F32], deltas: [F16], edit stored: [F16]) {
  proved require are_for(stage, inputs, deltas), stage.end_weight() <= stored.size

  claim never panics

  // It hides no overflow, whether that's in its deltas or in a later stage's gradients.
  claim if are_finite(stored[stage.first_weight..]) {
    are_finite(deltas) and are_finite((old stored)[stage.end_weight()..])
  }

  first_bias = stage.end_weight() - stage.filters
  store_kernel_gradients(stage, inputs, deltas, edit stored[stage.first_weight..first_bias])
  proof indexes.whole_rows(
    inputs.size / stage.patches.input_size() * stage.patches.positions(),
    stage.filters,
  )
  gradients.sum_columns(deltas, edit stored[first_bias..stage.end_weight()])
}

fn store_kernel_gradients(stage: Stage, inputs: [F32], deltas: [F16], edit stored: [F16]) {
  proved require are_for(stage, inputs, deltas),
    stored.size == stage.patches.patch_size() * stage.filters

  claim never panics

  (patches, filters) = (stage.patches, stage.filters)
  product.multiply(
    Sizes { rows: patches.patch_size(), depth: deltas.size / filters, columns: filters },
    :transposed,
    (row, from, edit piece) => patches.read_piece(inputs, forward.copy_run, row, from, edit piece),
    :by_rows,
    (row, from, edit piece) => {
      gradients.widen(deltas.chunk(row, filters)[from..from + piece.size], edit piece)
    },
    (row, from, sums) => store_piece(sums, edit stored, row * filters + from),
  )
}

fn store_piece(sums: [F32], edit stored: [F16], at: Int) {
  proved require 0 <= at <= stored.size - sums.size

  gradients.narrow(sums, edit stored[at..at + sums.size])
}
