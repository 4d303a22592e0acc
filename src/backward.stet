// The backward pass. Sums are made in full precision, and every gradient is stored as a half float:
// those of the weights, and those that are passed from layer to layer.
//
// A stage's `deltas` are the scaled gradients of its sums, before the activation. Each of them is
// added into a bias's gradient, so one that overflows always shows in the weights' gradients.
import half { F16 }
import ./batch { Batch, Targets }
import ./forward
import ./gradients { are_finite }
import ./indexes
import ./layer { Activation }
import ./loss
import ./patches { Axis, Patches }
import ./product { Sizes }
import ./scale { Scale }
import ./stage { Stage, are_chained, have_room, is_fitted }

// Returns a checked batch's loss, and the gradient of `loss * scale` for each weight.
pub fn loss_and_gradients(
  stages: [Stage],
  weights: [F32],
  batch: Batch,
  scale: Scale,
) -> (F64, List<F16>) {
  spec input_size = stages[0].patches.input_size()
  spec examples = batch.inputs.size / input_size

  proved require are_chained(stages, weights.size)
  proved require examples >= 1,
    batch.inputs.size == examples * input_size,
    have_room(stages, examples)
  proved require batch.targets.suit(examples, stages[stages.size - 1].output_size())

  claim never panics
  claim result.1.size == weights.size

  // An overflow anywhere between the loss and the first layer shows in the weights' gradients.
  claim if are_finite(result.1) { no_delta_overflowed() }

  // Each stage's outputs are dropped as soon as the backward pass is done with them.
  var signals = List<List<F32>>()
  for done, stage in stages {
    invariant signals.size == done and are_outputs(signals, stages, examples)

    proof indexes.whole_rows(examples, stage.patches.input_size())
    outputs = forward.outputs(stage, weights, signals.last() else batch.inputs)
    prove outputs.size == examples * stage.output_size()
    signals.push(outputs)
  }

  last_outputs = signals.pop() else never
  last = stages[stages.size - 1]
  proof indexes.whole_rows(last.output_size(), examples)
  (batch_loss, last_deltas) = loss_and_deltas(last.activation, last_outputs, batch.targets, scale)

  var deltas = last_deltas, stored = gradients.zeros(weights.size)
  for depth in reverse 1..stages.size {
    invariant signals.size == depth - 1 and are_outputs(signals, stages, examples)
    invariant deltas.size == examples * stages[depth - 1].output_size()
    invariant if are_finite(deltas) and are_finite(stored[stages[depth - 1].end_weight()..]) {
      no_delta_overflowed()
    }

    stage = stages[depth]
    inputs = signals.pop() else never
    proof indexes.whole_rows(examples, stage.patches.input_size())
    store_gradients(stage, inputs, deltas, edit stored)
    deltas = earlier_deltas(stage, weights, deltas, inputs, stages[depth - 1].activation)
  }

  store_gradients(stages[0], batch.inputs, deltas, edit stored)
  (batch_loss, stored)
}

// These two functions make all the deltas.
spec fn no_delta_overflowed() -> Bool {
  (every loss_and_deltas returned last { are_finite(last.1) })
    and every earlier_deltas returned earlier { are_finite(earlier) }
}

spec fn are_outputs(signals: [List<F32>], stages: [Stage], examples: Int) -> Bool {
  signals.size <= stages.size
    and every i, outputs in signals { outputs.size == examples * stages[i].output_size() }
}

// Whether a stage has these inputs and deltas for the same number of examples.
spec fn are_for(stage: Stage, inputs: [F32], deltas: [F16]) -> Bool {
  deltas.size == inputs.size / stage.patches.input_size() * stage.output_size()
}

// Returns the loss, and the deltas of the last stage, whose `activation` gave these `outputs`.
fn loss_and_deltas(
  activation: Activation,
  outputs: [F32],
  targets: Targets,
  scale: Scale,
) -> (F64, List<F16>) {
  proved require loss.are_for(targets, outputs.size)

  claim never panics
  claim result.1.size == outputs.size

  var deltas = gradients.zeros(outputs.size)
  batch_loss = loss.measure(outputs, targets, (at, slope) => {
    deltas[at] = delta(activation, outputs[at], F32(slope * F64(scale.value())))
  })

  (batch_loss, deltas)
}

// Carries the gradient of an output back through the activation that gave it.
inline fn delta(activation: Activation, output: F32, gradient: F32) -> F16 {
  F16.from_f32(match activation {
    :identity => gradient
    :relu => if output <= 0.0 { 0.0 } else { gradient }
    :tanh => gradient * (1.0 - output * output)
  })
}

// `sums` are the gradients of the outputs that start at `at`.
fn store_deltas(activation: Activation, outputs: [F32], sums: [F32], edit deltas: [F16], at: Int) {
  proved require deltas.size == outputs.size, 0 <= at <= outputs.size - sums.size

  fill_deltas(activation, outputs[at..at + sums.size], sums, edit deltas[at..at + sums.size])
}

simd fn fill_deltas(activation: Activation, outputs: [F32], sums: [F32], edit deltas: [F16]) {
  require outputs.size == sums.size, deltas.size == sums.size

  for i in 0..sums.size { deltas[i] = delta(activation, outputs[i], sums[i]) }
}

// Each gradient is summed over the whole batch before it's rounded to a half float.
fn store_gradients(stage: Stage, inputs: [F32], deltas: [F16], edit stored: [F16]) {
  proved require are_for(stage, inputs, deltas), stage.end_weight() <= stored.size

  claim never panics

  // It hides no overflow, whether that's in its deltas or in a later stage's gradients.
  claim if are_finite(stored[stage.first_weight..]) {
    are_finite(deltas) and are_finite((old stored)[stage.end_weight()..])
  }

  first_bias = stage.end_weight() - stage.filters
  store_kernel_gradients(stage, inputs, deltas, edit stored[stage.first_weight..first_bias])
  proof indexes.whole_rows(
    inputs.size / stage.patches.input_size() * stage.patches.positions(),
    stage.filters,
  )
  gradients.sum_columns(deltas, edit stored[first_bias..stage.end_weight()])
}

fn store_kernel_gradients(stage: Stage, inputs: [F32], deltas: [F16], edit stored: [F16]) {
  proved require are_for(stage, inputs, deltas),
    stored.size == stage.patches.patch_size() * stage.filters

  claim never panics

  (patches, filters) = (stage.patches, stage.filters)
  product.multiply(
    Sizes { rows: patches.patch_size(), depth: deltas.size / filters, columns: filters },
    :transposed,
    (row, from, edit piece) => patches.read_piece(inputs, forward.copy_run, row, from, edit piece),
    :by_rows,
    (row, from, edit piece) => {
      gradients.widen(deltas.chunk(row, filters)[from..from + piece.size], edit piece)
    },
    (row, from, sums) => store_piece(sums, edit stored, row * filters + from),
  )
}

fn store_piece(sums: [F32], edit stored: [F16], at: Int) {
  proved require 0 <= at <= stored.size - sums.size

  gradients.narrow(sums, edit stored[at..at + sums.size])
}

// With a stride or a long kernel, only some of the taps ever reach a given input. A phase is a run
// of inputs along an axis that share their taps: `first_input`, and every `stride`th one after it.
//
// A phase's gradients are themselves a convolution, of the deltas with those taps in reverse order,
// and `axis` describes it. So little time goes on the taps that miss.
data Phase { axis: Axis, first_input: Size, last_tap: Int }

// Its inputs and taps are among the forward axis's, and it reaches no further than that does.
spec fn Phase.lies_in(self, forward_axis: Axis) -> Bool {
  Axis { inputs, outputs, taps, stride, padding: _ } = forward_axis
  @axis.inputs == outputs
    and @axis.stride == 1
    and 1 <= @axis.outputs <= min(inputs, outputs + taps)
    and @first_input + (@axis.outputs - 1) * stride < inputs
    and @axis.taps <= taps
    and (@axis.taps - 1) * stride <= @last_tap < taps
    and @axis.padding.abs() <= outputs + taps
}

// The most outputs that one of its inputs reaches. Its other taps only meet padding.
fn Phase.max_reach(self) -> Size { min(@axis.taps, @axis.inputs) }

// A long kernel or stride has thousands of small phases, and a product for each would be slow to
// set up. But most have the same `axis` as their neighbors, so they see the same patches of the
// deltas and can share a product. Such a run of phases is a family.
spec fn is_family(phases: [Phase], forward_axis: Axis) -> Bool {
  phases.size >= 1
    and phases.size * phases[0].axis.outputs <= forward_axis.inputs
    and every phase in phases { phase.lies_in(forward_axis) and phase.axis == phases[0].axis }
}

// This many inputs are worth a product, and their phases take little memory.
const max_family_inputs = 768

// Returns the family whose first phase starts at the input `start`, and where the next one starts.
fn family_from(forward_axis: Axis, start: Size) -> (List<Phase>, Size) {
  proved require is_fitted(forward_axis), start < forward_axis.inputs

  claim is_family(result.0, forward_axis) and result.1 > start

  // Each output reaches an input through one tap at most. So if there are fewer outputs than taps,
  // inputs that are far apart share none, and belong in different phases.
  Axis { inputs, outputs, taps, stride, padding: _ } = forward_axis
  max_inputs = if outputs < taps.ceil_div(stride) { outputs } else { inputs }

  head = phase_from(forward_axis, start, max_inputs)
  max_phases = min(inputs, max_family_inputs) / head.axis.outputs
  var family: List<Phase> = [head]
  for first in start + 1..inputs {
    invariant is_family(family, forward_axis) and family[0].axis == head.axis

    if first / stride % max_inputs != 0 { continue }

    phase = phase_from(forward_axis, first, max_inputs)
    if phase.axis != head.axis or family.size >= max_phases { return (family, first) }
    family.push(phase)
  }

  (family, inputs)
}

fn phase_from(forward_axis: Axis, first_input: Size, max_inputs: Size) -> Phase {
  proved require is_fitted(forward_axis), first_input < forward_axis.inputs, max_inputs >= 1

  claim result.lies_in(forward_axis)

  Axis { inputs, outputs, taps, stride, padding } = forward_axis
  (last_output, first_tap) = ((first_input + padding) / stride, (first_input + padding) % stride)
  input_count = min((inputs - first_input).ceil_div(stride), max_inputs)

  // Tap `first_tap + k * stride` joins the phase's input `i` to output `last_output + i - k`. Only
  // a `k` in `start..end` joins any of them to an output that exists.
  start = max(0, last_output - outputs + 1)
  end = min((taps - first_tap).ceil_div(stride), last_output + input_count)

  axis = Axis {
    inputs: outputs,
    outputs: input_count,
    taps: end - start,
    stride: 1,
    padding: end - 1 - last_output,
  }

  Phase { axis, first_input, last_tap: first_tap + (end - 1) * stride }
}

// The patches of a stage's deltas that a phase of each axis sees.
fn phase_patches(stage: Stage, down: Phase, across: Phase) -> Patches {
  spec vertical = stage.patches.vertical
  spec horizontal = stage.patches.horizontal

  proved require down.lies_in(vertical), across.lies_in(horizontal)

  claim result.vertical == down.axis and result.horizontal == across.axis
  claim result.channels == stage.filters

  spec filters = stage.filters
  proof product_grows(down.axis.outputs, across.axis.outputs, vertical.inputs, horizontal.inputs)
  proof product_grows(down.axis.taps, across.axis.taps, vertical.taps, horizontal.taps)
  prove vertical.inputs * horizontal.inputs <= Size.max_items()
  prove vertical.taps * horizontal.taps * filters <= Size.max_items()
  prove horizontal.taps * filters <= Size.max_items(),
    horizontal.outputs * filters <= Size.max_items()
  prove vertical.taps <= Size.max_items(), vertical.outputs <= Size.max_items()
  spec reach = horizontal.outputs + horizontal.taps
  proof product_grows(across.axis.outputs - 1, filters, reach, filters)
  proof product_grows(across.axis.padding.abs(), filters, reach, filters)
  Patches(down.axis, across.axis, stage.filters)
}

// Returns the deltas of the stage before this one, whose `activation` gave these `inputs`.
fn earlier_deltas(
  stage: Stage,
  all_weights: [F32],
  deltas: [F16],
  inputs: [F32],
  activation: Activation,
) -> List<F16> {
  proved require are_for(stage, inputs, deltas), stage.end_weight() <= all_weights.size

  claim never panics
  claim result.size == inputs.size

  (vertical, horizontal) = (stage.patches.vertical, stage.patches.horizontal)
  weights = all_weights[stage.first_weight..stage.end_weight()]
  var earlier = gradients.zeros(inputs.size), y: Size = 0
  while y < vertical.inputs {
    decreases vertical.inputs - y

    (downs, next_y) = family_from(vertical, y)
    var x: Size = 0
    while x < horizontal.inputs {
      decreases horizontal.inputs - x

      (acrosses, next_x) = family_from(horizontal, x)
      pass_back(stage, weights, deltas, inputs, activation, downs, acrosses, edit earlier)
      x = next_x
    }

    y = next_y
  }

  earlier
}

// Stores the deltas of the inputs that are in a family of each axis. The product has a column for
// each channel of each pair of their phases.
fn pass_back(
  stage: Stage,
  weights: [F32],
  deltas: [F16],
  inputs: [F32],
  activation: Activation,
  downs: [Phase],
  acrosses: [Phase],
  edit earlier: [F16],
) {
  proved require are_for(stage, inputs, deltas), weights.size == stage.weight_count()
  proved require is_family(downs, stage.patches.vertical)
  proved require is_family(acrosses, stage.patches.horizontal), earlier.size == inputs.size

  claim never panics

  channels = stage.patches.channels
  examples = inputs.size / stage.patches.input_size()
  (first_down, first_across) = (downs[0], acrosses[0])
  patches = phase_patches(stage, first_down, first_across)
  spec pairs = downs.size * acrosses.size
  proof product_grows(
    downs.size * first_down.axis.outputs,
    acrosses.size * first_across.axis.outputs,
    stage.patches.vertical.inputs,
    stage.patches.horizontal.inputs,
  )
  prove patches.positions() * pairs
    <= stage.patches.vertical.inputs * stage.patches.horizontal.inputs
  prove patches.positions() * (pairs * channels) <= stage.patches.input_size()
  prove pairs <= pairs * channels <= stage.patches.input_size()
  prove examples * patches.positions() * (pairs * channels) <= inputs.size
  prove examples * patches.positions() <= inputs.size
  prove deltas.size / patches.input_size() == examples
  product.multiply(
    Sizes {
      rows: examples * patches.positions(),
      depth: patches.patch_size(),
      columns: downs.size * acrosses.size * channels,
      max_terms: first_down.max_reach() * first_across.max_reach() * stage.filters,
    },
    :by_rows,
    (row, from, edit piece) => patches.read_piece(deltas, gradients.widen, row, from, edit piece),
    :transposed,
    (column, from, edit piece) => {
      (down, across, channel) = split_column(column, downs.size, acrosses.size, channels)
      read_taps(stage, weights, downs[down], acrosses[across], channel, from, edit piece)
    },
    (row, from, sums) => {
      // Most layers only have these columns, and this is quicker for them than the loop.
      if from + sums.size <= channels {
        at = input_index(stage, first_down, first_across, examples, row, from)
        return store_deltas(activation, inputs, sums, edit earlier, at)
      }

      var done = 0
      while done < sums.size {
        decreases sums.size - done

        (at, count) =
          input_run(stage, downs, acrosses, examples, row, from + done, from + sums.size)
        store_deltas(activation, inputs, sums[done..done + count], edit earlier, at)
        done += count
      }
    },
  )
}

// Returns where a row's input for the column `from` is, and how many of the columns `from..end` are
// known to have theirs side by side there.
inline fn input_run(
  stage: Stage,
  downs: [Phase],
  acrosses: [Phase],
  examples: Size,
  row: Int,
  from: Int,
  end: Int,
) -> (Int, Int) {
  spec input_count = examples * stage.patches.input_size()

  proved require is_family(downs, stage.patches.vertical)
  proved require is_family(acrosses, stage.patches.horizontal), input_count <= Size.max_items()
  proved require 0 <= row < examples * (downs[0].axis.outputs * acrosses[0].axis.outputs)
  proved require 0 <= from < end <= downs.size * acrosses.size * stage.patches.channels

  claim never panics
  claim 1 <= result.1 <= end - from and 0 <= result.0 <= input_count - result.1

  channels = stage.patches.channels
  (down, across, channel) = split_column(from, downs.size, acrosses.size, channels)
  at = input_index(stage, downs[down], acrosses[across], examples, row, channel)
  if end - from <= channels - channel { return (at, end - from) }

  // A later column has a later input, so the last one shows whether there's a gap.
  (last_down, last_across, last_channel) =
    split_column(end - 1, downs.size, acrosses.size, channels)
  last = input_index(stage, downs[last_down], acrosses[last_across], examples, row, last_channel)
  (at, if last + 1 - at == end - from { end - from } else { channels - channel })
}

// Returns which phase of each family a column is for, and which channel.
inline fn split_column(
  column: Int,
  downs: Size,
  acrosses: Size,
  channels: Size,
) -> (Int, Int, Int) {
  proved require 0 <= column < downs * acrosses * channels

  claim 0 <= result.0 < downs and 0 <= result.1 < acrosses and 0 <= result.2 < channels

  // Most layers have no other columns, and they'd notice the divisions.
  if column < channels { return (0, 0, column) }

  pair = column / channels
  (pair / acrosses, pair % acrosses, column % channels)
}

// Returns where a channel is among all the inputs, at the position that a phase's row is for.
fn input_index(
  stage: Stage,
  down: Phase,
  across: Phase,
  examples: Size,
  row: Int,
  channel: Int,
) -> Int {
  spec height = stage.patches.vertical.inputs
  spec width = stage.patches.horizontal.inputs
  spec channels = stage.patches.channels

  proved require down.lies_in(stage.patches.vertical), across.lies_in(stage.patches.horizontal)
  proved require 0 <= row < examples * (down.axis.outputs * across.axis.outputs)
  proved require 0 <= channel < channels, examples * height * width * channels <= Size.max_items()

  claim never panics
  claim 0 <= result and result - channel + channels <= examples * height * width * channels

  (vertical, horizontal) = (stage.patches.vertical, stage.patches.horizontal)
  positions = down.axis.outputs * across.axis.outputs
  proof indexes.split(row, examples, positions)
  (example, position) = (row / positions, row % positions)
  proof indexes.split(position, down.axis.outputs, across.axis.outputs)
  y = down.first_input + position / across.axis.outputs * vertical.stride
  x = across.first_input + position % across.axis.outputs * horizontal.stride
  proof indexes.joined(example, examples, y, height)
  proof indexes.joined(
    (example * height + y) * width + x,
    examples * height * width,
    channel,
    channels,
  )
  prove examples * height <= examples * height * width <= Size.max_items()
  ((example * vertical.inputs + y) * horizontal.inputs + x) * stage.patches.channels + channel
}

// Fills `piece` from one input channel's weights, in the order of a phase's patches: by tap, and
// then by filter.
fn read_taps(
  stage: Stage,
  weights: [F32],
  down: Phase,
  across: Phase,
  channel: Int,
  from: Int,
  edit piece: [F32],
) {
  proved require down.lies_in(stage.patches.vertical), across.lies_in(stage.patches.horizontal)
  proved require weights.size == stage.weight_count(), 0 <= channel < stage.patches.channels
  proved require 0 <= from, from + piece.size <= down.axis.taps * across.axis.taps * stage.filters

  claim never panics

  Patches { vertical, horizontal, channels } = stage.patches
  if down.axis.taps == 1 and across.axis.taps == 1 {
    // A dense layer has a column for each input, and would notice the divisions below.
    at = (down.last_tap * horizontal.taps + across.last_tap) * channels + channel
    piece.copy_from(weights.chunk(at, stage.filters)[from..from + piece.size])
    return
  }

  var tap = from / stage.filters, skipped = from % stage.filters, done = 0
  while done < piece.size {
    invariant 0 <= done <= piece.size and 0 <= skipped < stage.filters and tap >= 0
    invariant done == piece.size or from + done == tap * stage.filters + skipped

    prove tap < down.axis.taps * across.axis.taps
    kernel_y = down.last_tap - tap / across.axis.taps * vertical.stride
    kernel_x = across.last_tap - tap % across.axis.taps * horizontal.stride
    prove 0 <= kernel_y < vertical.taps, 0 <= kernel_x < horizontal.taps
    row = weights.chunk((kernel_y * horizontal.taps + kernel_x) * channels + channel, stage.filters)
    count = min(stage.filters - skipped, piece.size - done)
    piece[done..done + count].copy_from(row[skipped..skipped + count])
    done += count
    tap += 1
    skipped = 0
  }
}
