// A layer that has been checked and fitted to its input.
//
// Every stage is a convolution: a dense layer is one whose input is a single position. Its weights
// are a matrix with a column for each filter, a row for each number of a patch, and a last row for
// the biases.

import ./layer { Activation, Layer, Shape, Window }
import ./patches { Axis, Patches }

pub type Stage {
  pub readonly patches: Patches,
  pub readonly filters: Size,
  pub readonly activation: Activation,
  // Where this stage's weights start, among those of the whole network.
  pub readonly first_weight: Size,
}
  claim is_fitted(@patches.vertical) and is_fitted(@patches.horizontal)
  claim @filters >= 1 and 1 <= @patches.positions() * @filters <= Size.max_items()
  claim @first_weight + (@patches.patch_size() + 1) * @filters <= Size.max_items()

// It has an output for each window that fits in the padded input, and for no other.
pub spec fn is_fitted(axis: Axis) -> Bool {
  Axis { inputs, outputs, taps, stride, padding } = axis
  1 <= inputs <= Size.max_items()
    and 1 <= stride <= Size.max_items()
    and 0 <= padding <= Size.max_items()
    and taps >= 1
    and outputs >= 1
    and (outputs - 1) * stride + taps <= inputs + 2 * padding < outputs * stride + taps
}

// It has no empty side, and its numbers fit in a list.
pub spec fn is_shape(shape: Shape) -> Bool {
  shape.height >= 1
    and shape.width >= 1
    and shape.channels >= 1
    and size_of(shape) <= Size.max_items()
}

pub spec fn size_of(shape: Shape) -> Int { shape.height * shape.width * shape.channels }

pub type BadLayer = no_outputs | bad_window | kernel_exceeds_input | too_large

BadLayer is Shown {
  fn text(self) -> Text {
    match self {
      :no_outputs => "it needs at least one unit or filter"
      :bad_window => "its kernel and stride have to be at least 1, and its padding at least 0"
      :kernel_exceeds_input => "its kernel is larger than its padded input"
      :too_large => "it has more numbers than a list can hold"
    }
  }
}

pub fn Stage.new(layer: Layer, input: Shape, first_weight: Size) -> Stage fails BadLayer {
  proved require is_shape(input)

  claim if succeeds {
    result.first_weight == first_weight and result.patches.input_size() == size_of(input)
  }

  filters = layer.output_channels
  if filters < 1 { fail :no_outputs }

  (down, across, channels) = if layer.windows is some((vertical, horizontal)) {
    (fitted_axis(vertical, input.height), fitted_axis(horizontal, input.width), input.channels)
  } else {
    point = Axis { inputs: 1, outputs: 1, taps: 1, stride: 1, padding: 0 }
    (point, point, input.height * input.width * input.channels)
  }

  // Every offset that's worked out later is within one of these counts.
  padded_width = across.inputs + 2 * across.padding
  _ = count_of(1, padded_width, channels) else fail :too_large
  _ = count_of(down.outputs, across.outputs, filters) else fail :too_large
  patch_size = count_of(down.taps, across.taps, channels) else fail :too_large
  weight_count = count_of(1, patch_size + 1, filters) else fail :too_large
  if weight_count > Size.max_items() - first_weight { fail :too_large }

  proof product_grows((across.outputs - 1) * across.stride, channels, padded_width, channels)
  prove down.is_in_range(1), across.is_in_range(channels)
  Stage {
    patches: Patches(down, across, channels),
    filters,
    activation: layer.activation,
    first_weight,
  }
}

fn fitted_axis(window: Window, inputs: Size) -> Axis fails BadLayer {
  proved require 1 <= inputs <= Size.max_items()

  claim if succeeds { is_fitted(result) and result.inputs == inputs }

  Window { size, stride, padding } = window
  if size < 1 or stride < 1 or padding < 0 { fail :bad_window }
  if max(stride, padding) > Size.max_items() { fail :too_large }

  padded = inputs + 2 * padding
  if size > padded { fail :kernel_exceeds_input }
  Axis { inputs, outputs: (padded - size) / stride + 1, taps: size, stride, padding }
}

// Multiplies positive numbers, or returns none if no list could have that many items.
pub fn count_of(rows: Int, columns: Int, channels: Int) -> Size? {
  proved require rows >= 1, columns >= 1, channels >= 1

  claim (result is not none) == (rows * columns * channels <= Size.max_items())
  claim if result is some(count) {
    count == rows * columns * channels and count >= max(rows, max(columns, channels))
  }

  count = try (try rows.checked_mul(columns)).checked_mul(channels)
  if count <= Size.max_items() { count } else { none }
}

pub fn Stage.output_shape(self) -> Shape {
  claim is_shape(result) and size_of(result) == @output_size()

  Shape {
    height: @patches.vertical.outputs,
    width: @patches.horizontal.outputs,
    channels: @filters,
  }
}

// How many numbers it puts out for one example.
pub fn Stage.output_size(self) -> Size { @patches.positions() * @filters }

pub fn Stage.weight_count(self) -> Size { (@patches.patch_size() + 1) * @filters }

// Where the next stage's weights start.
pub fn Stage.end_weight(self) -> Size { @first_weight + @weight_count() }

// Each stage takes what the one before it puts out, and their weights lie end to end.
pub spec fn are_chained(stages: [Stage], weight_count: Int) -> Bool {
  stages.size >= 1
    and stages[stages.size - 1].end_weight() == weight_count
    and (every stage in stages { stage.end_weight() <= weight_count })
    and every i in 1..stages.size {
      stages[i].patches.input_size() == stages[i - 1].output_size()
        and stages[i].first_weight == stages[i - 1].end_weight()
    }
}

// Each stage's outputs for this many examples fit in a list.
pub spec fn have_room(stages: [Stage], examples: Int) -> Bool {
  every stage in stages { examples * stage.output_size() <= Size.max_items() }
}
