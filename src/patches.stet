// The part of its input that a convolution sees from each position, which is called a patch.

// One axis of a convolution. Through tap `t` of the kernel, output `o` sees the input at
// `o * stride + t - padding`, or a zero if there's no such input.
pub data Axis { inputs: Size, outputs: Size, taps: Size, stride: Size, padding: Int }

// A matrix with a row for each output position of each example. The row holds that position's
// patch, and then a 1 for the bias to be multiplied by.
pub data Patches { vertical: Axis, horizontal: Axis, channels: Size }

// How many numbers one example has.
pub fn Patches.input_size(self) -> Size { @vertical.inputs * @horizontal.inputs * @channels }

// How many patches one example has.
pub fn Patches.positions(self) -> Size { @vertical.outputs * @horizontal.outputs }

// How many numbers one patch has, without the 1.
pub fn Patches.patch_size(self) -> Size { @vertical.taps * @horizontal.taps * @channels }
