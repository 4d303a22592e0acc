// How a caller describes a network. `Network.new` checks these numbers.
import bytes { Bytes }

// The size of one example. Its numbers are stored row by row, with each position's channels
// together. A signal has one row, whose positions are its frames.
pub data Shape { height: Int = 1, width: Int = 1, channels: Int }

// The function that a layer applies to each of its outputs.
pub type Activation = identity | relu | tanh

// How a convolution's kernel moves along one axis. `padding` zeros are added at each end.
pub data Window { size: Int, stride: Int = 1, padding: Int = 0 }

pub type Layer {
  internal output_channels: Int,
  // The vertical and the horizontal window, or none for a dense layer.
  internal windows: (Window, Window)?,
  internal activation: Activation,
}

pub Layer is Bytes

// Connects every input, whatever their shape, to each of `units` outputs.
pub fn Layer.dense(units: Int, activation: Activation = :identity) -> Layer {
  Layer { output_channels: units, windows: none, activation }
}

// A convolution with a window of its own for each axis.
pub fn Layer.conv(
  filters: Int,
  vertical: Window,
  horizontal: Window,
  activation: Activation = :identity,
) -> Layer {
  Layer { output_channels: filters, windows: (vertical, horizontal), activation }
}

// A convolution along the width alone.
pub fn Layer.conv1d(
  filters: Int,
  kernel: Int,
  activation: Activation = :identity,
  stride: Int = 1,
  padding: Int = 0,
) -> Layer {
  Layer.conv(filters, Window { size: 1 }, Window { size: kernel, stride, padding }, activation)
}

// A convolution with a square kernel.
pub fn Layer.conv2d(
  filters: Int,
  kernel: Int,
  activation: Activation = :identity,
  stride: Int = 1,
  padding: Int = 0,
) -> Layer {
  window = Window { size: kernel, stride, padding }
  Layer.conv(filters, window, window, activation)
}
