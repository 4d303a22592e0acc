// Groups the inputs along one axis of a convolution, so that the backward pass spends little time
// on taps that never reach them.
//
// With a stride or a long kernel, only some of the taps ever reach a given input. A phase is a run
// of inputs that share their taps: a first one, and every `stride`th one after it. Its gradients
// are themselves a convolution, of the deltas with those taps in reverse order.
//
// A long kernel or stride has thousands of small phases, and a product for each would be slow to
// set up. But for most of them that convolution has the same shape as their neighbors', so they see
// the same patches of the deltas and can share a product. Such a run of phases is a family.
import ./patches { Axis }
import ./stage { is_fitted }

// This many inputs are worth a product, and their phases take little memory.
const max_family_inputs = 768

pub type Family {
  // The layer's own axis, which the phases' inputs and taps are on.
  pub readonly forward: Axis,
  // The convolution that gives each phase's gradients. Its inputs are the layer's outputs, and its
  // outputs are the phase's inputs.
  pub readonly backward: Axis,
  phases: List<Phase>,
  // The first input of the next family, or else the end of the axis.
  pub readonly next_start: Size,
}
  claim mirrors(@backward, @forward)
  claim @phases.size >= 1 and @phases.size * @backward.outputs <= @forward.inputs
  claim every phase in @phases { phase.lies_in(@forward, @backward) }

data Phase { first_input: Size, last_tap: Int }

// The backward axis reads the forward one's outputs, and reaches no further than that does.
spec fn mirrors(backward: Axis, forward: Axis) -> Bool {
  Axis { inputs, outputs, taps, .. } = forward
  backward.inputs == outputs
    and backward.stride == 1
    and 1 <= backward.outputs <= min(inputs, outputs + taps)
    and backward.taps <= taps
    and backward.padding.abs() <= outputs + taps
}

// Its inputs and taps are among the forward axis's.
spec fn Phase.lies_in(self, forward: Axis, backward: Axis) -> Bool {
  @first_input + (backward.outputs - 1) * forward.stride < forward.inputs
    and (backward.taps - 1) * forward.stride <= @last_tap < forward.taps
}

pub fn Family.phase_count(self) -> Size { @phases.size }

// Returns which of the layer's inputs is at a position of a phase.
pub inline fn Family.input(self, phase: Int, position: Int) -> Int {
  proved require 0 <= phase < @phase_count(), 0 <= position < @backward.outputs

  claim never panics
  claim 0 <= result < @forward.inputs

  @phases[phase].first_input + position * @forward.stride
}

// Returns which of the layer's taps is a phase's tap on the backward axis.
pub inline fn Family.tap(self, phase: Int, backward_tap: Int) -> Int {
  proved require 0 <= phase < @phase_count(), 0 <= backward_tap < @backward.taps

  claim never panics
  claim 0 <= result < @forward.taps

  @phases[phase].last_tap - backward_tap * @forward.stride
}

// The most outputs that one of its inputs reaches. Its other taps only meet padding.
pub fn Family.max_reach(self) -> Size { min(@backward.taps, @backward.inputs) }

// Returns the family whose first phase starts at the input `start`. From 0, and then from each
// `next_start`, these have every input in exactly one phase.
pub fn family_from(forward: Axis, start: Size) -> Family {
  proved require is_fitted(forward), start < forward.inputs

  claim result.forward == forward and result.next_start > start

  max_inputs = max_phase_inputs(forward)
  (head, backward) = phase_from(forward, start, max_inputs)
  max_phases = min(forward.inputs, max_family_inputs) / backward.outputs
  var phases: List<Phase> = [head]
  for input in start + 1..forward.inputs {
    // Think of the inputs as rows of `stride`. A phase runs down a column for `max_inputs` rows, so
    // phases only start in every `max_inputs`th row, and any other input is in an earlier phase.
    if input / forward.stride % max_inputs != 0 { continue }

    (phase, its_backward) = phase_from(forward, input, max_inputs)
    if its_backward != backward or phases.size >= max_phases {
      return Family { forward, backward, phases, next_start: input }
    }

    phases.push(phase)
  }

  Family { forward, backward, phases, next_start: forward.inputs }
}

// Each output reaches an input through one tap at most. So if there are fewer outputs than taps,
// inputs that are far apart share none, and belong in different phases.
fn max_phase_inputs(forward: Axis) -> Size {
  proved require is_fitted(forward)

  Axis { inputs, outputs, taps, stride, .. } = forward
  if outputs < taps.ceil_div(stride) { outputs } else { inputs }
}

// Returns the phase that starts at an input, and its backward axis.
fn phase_from(forward: Axis, first_input: Size, max_inputs: Size) -> (Phase, Axis) {
  proved require is_fitted(forward), first_input < forward.inputs, max_inputs >= 1

  claim mirrors(result.1, forward) and result.0.lies_in(forward, result.1)

  Axis { inputs, outputs, taps, stride, padding } = forward
  (last_output, first_tap) = ((first_input + padding) / stride, (first_input + padding) % stride)
  input_count = min((inputs - first_input).ceil_div(stride), max_inputs)

  // Tap `first_tap + k * stride` joins the phase's input `i` to output `last_output + i - k`. Only
  // a `k` in `start..end` joins any of them to an output that exists.
  start = max(0, last_output - outputs + 1)
  end = min((taps - first_tap).ceil_div(stride), last_output + input_count)

  backward = Axis {
    inputs: outputs,
    outputs: input_count,
    taps: end - start,
    stride: 1,
    padding: end - 1 - last_output,
  }

  (Phase { first_input, last_tap: first_tap + (end - 1) * stride }, backward)
}
