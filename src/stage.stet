// A layer that has been checked and fitted to its input.
//
// Every stage is a convolution: a dense layer is one whose input is a single position. Its weights
// are a matrix with a column for each filter, a row for each number of a patch, and a last row for
// the biases.
import ./layer { Activation, Layer, Shape, Window }
import ./patches { Axis, Patches }

pub data Stage {
  patches: Patches,
  filters: Size,
  activation: Activation,
  // Where this stage's weights start, among those of the whole network.
  first_weight: Size,
}

pub type BadLayer = no_outputs | bad_window | kernel_exceeds_input | too_large

BadLayer is Shown {
  fn text(self) -> Text {
    match self {
      :no_outputs => "it needs at least one unit or filter"
      :bad_window => "its kernel and stride have to be at least 1, and its padding at least 0"
      :kernel_exceeds_input => "its kernel is larger than its padded input"
      :too_large => "it has more numbers than a list can hold"
    }
  }
}

// `input` has to be a shape that `count_of` accepts, with no empty side.
pub fn Stage.new(layer: Layer, input: Shape, first_weight: Size) -> Stage fails BadLayer {
  if layer.output_channels < 1 { fail :no_outputs }

  patches = if layer.windows is some((vertical, horizontal)) {
    Patches {
      vertical: fitted_axis(vertical, input.height),
      horizontal: fitted_axis(horizontal, input.width),
      channels: input.channels,
    }
  } else {
    point = fitted_axis(Window { size: 1 }, 1)
    channels = input.height * input.width * input.channels
    Patches { vertical: point, horizontal: point, channels }
  }

  // Every offset that's worked out later is within one of these counts.
  (down, across, filters) = (patches.vertical, patches.horizontal, layer.output_channels)
  _ = count_of([across.inputs + 2 * across.padding, patches.channels]) else fail :too_large
  _ = count_of([down.outputs, across.outputs, filters]) else fail :too_large
  patch_size = count_of([down.taps, across.taps, patches.channels]) else fail :too_large
  weight_count = count_of([patch_size + 1, filters]) else fail :too_large
  if weight_count > Size.max_items() - first_weight { fail :too_large }

  Stage { patches, filters, activation: layer.activation, first_weight }
}

fn fitted_axis(window: Window, inputs: Size) -> Axis fails BadLayer {
  Window { size, stride, padding } = window
  if size < 1 or stride < 1 or padding < 0 { fail :bad_window }
  if max(stride, padding) > Size.max_items() { fail :too_large }

  padded = inputs + 2 * padding
  if size > padded { fail :kernel_exceeds_input }
  Axis { inputs, outputs: (padded - size) / stride + 1, taps: size, stride, padding }
}

// Multiplies positive numbers, or returns none if no list could have that many items.
pub fn count_of(factors: [Int]) -> Size? {
  var count = 1
  for factor in factors { count = try count.checked_mul(factor) }
  if count <= Size.max_items() { count } else { none }
}

pub fn Stage.output_shape(self) -> Shape {
  Shape {
    height: @patches.vertical.outputs,
    width: @patches.horizontal.outputs,
    channels: @filters,
  }
}

// How many numbers it puts out for one example.
pub fn Stage.output_size(self) -> Size { @patches.positions() * @filters }

pub fn Stage.weight_count(self) -> Size { (@patches.patch_size() + 1) * @filters }

// Where the next stage's weights start.
pub fn Stage.end_weight(self) -> Size { @first_weight + @weight_count() }
