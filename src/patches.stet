// The part of its input that a convolution sees from each position, which is called a patch.

import ./indexes

// One axis of a convolution. Through tap `t` of the kernel, output `o` sees the input at
// `o * stride + t - padding`, or a zero if there's no such input.
pub data Axis { inputs: Size, outputs: Size, taps: Size, stride: Size, padding: Int }

// A matrix with a row for each output position of each example. The row holds that position's
// patch, and then a 1 for the bias to be multiplied by.
pub type Patches {
  pub readonly vertical: Axis,
  pub readonly horizontal: Axis,
  pub readonly channels: Size,
}
  claim are_in_range(@vertical, @horizontal, @channels)

pub fn Patches.new(vertical: Axis, horizontal: Axis, channels: Size) -> Patches {
  proved require are_in_range(vertical, horizontal, channels)

  Patches { vertical, horizontal, channels }
}

// The sizes fit in lists, and no offset that's worked out from them can overflow. A kernel may have
// no taps, and the padding may be negative, as they can be in the backward pass.
pub spec fn are_in_range(down: Axis, across: Axis, channels: Int) -> Bool {
  channels >= 1
    and down.is_in_range(1)
    and across.is_in_range(channels)
    and 1 <= down.inputs * across.inputs * channels <= Size.max_items()
    and 1 <= down.outputs * across.outputs <= Size.max_items()
    and down.taps * across.taps * channels <= Size.max_items()
}

// `spacing` is how many numbers lie between one input and the next.
pub spec fn Axis.is_in_range(self, spacing: Int) -> Bool {
  @inputs >= 1
    and @outputs >= 1
    and @taps * spacing <= Size.max_items()
    and (@outputs - 1) * @stride * spacing <= max_offset
    and -max_offset <= @padding * spacing <= max_offset
}

// This is far enough inside an Int's range that a few offsets can be added up.
const max_offset = 1 << 56

// How many numbers one example has.
pub fn Patches.input_size(self) -> Size { @vertical.inputs * @horizontal.inputs * @channels }

// How many patches one example has.
pub fn Patches.positions(self) -> Size { @vertical.outputs * @horizontal.outputs }

// How many numbers one patch has, without the 1.
pub fn Patches.patch_size(self) -> Size { @vertical.taps * @horizontal.taps * @channels }

// Fills `piece` with the numbers of a row that start at `from`. `examples` holds the inputs of one
// example after another, and `convert` copies a run of them as F32s.
pub fn Patches.read_piece<T>(
  self,
  examples: [T],
  convert: fn([T], edit [F32]),
  row: Int,
  from: Int,
  edit piece: [F32],
) {
  proved require 0 <= row < examples.size / @input_size() * @positions()
  proved require 0 <= from, from + piece.size <= @patch_size() + 1, @patch_size() >= 1

  (down, across) = (@vertical, @horizontal)
  (example, position) = (row / @positions(), row % @positions())
  proof {
    indexes.split(row, examples.size / @input_size(), @positions())
    indexes.split(position, down.outputs, across.outputs)
    product_grows(position / across.outputs, down.stride, down.outputs - 1, down.stride)
    product_grows(position % across.outputs, across.stride, across.outputs - 1, across.stride)
    product_grows(
      position % across.outputs * across.stride,
      @channels,
      (across.outputs - 1) * across.stride,
      @channels,
    )
  }

  top = position / across.outputs * down.stride - down.padding
  left = (position % across.outputs * across.stride - across.padding) * @channels

  // Each row of the kernel covers one run of numbers, in one line of the input.
  run_size = across.taps * @channels
  var tap = from / run_size, skipped = from % run_size, done = 0
  while done < piece.size and tap < down.taps {
    invariant 0 <= skipped < run_size and 0 <= done <= piece.size and tap >= 0

    count = min(run_size - skipped, piece.size - done)
    if 0 <= top + tap < down.inputs {
      line = @line_of(examples, example, top + tap)
      read_padded(line, convert, left + skipped, edit piece[done..done + count])
    } else {
      piece[done..done + count].fill(0.0)
    }

    done += count
    tap += 1
    skipped = 0
  }

  if done < piece.size { piece[done] = 1.0 }
}

// Returns line `y` of an example's input.
inline fn Patches.line_of<T>(self, examples: [T], example: Int, y: Int) -> [T] {
  spec count = examples.size / @input_size()

  proved require 0 <= example < count, 0 <= y < @vertical.inputs

  claim never panics

  proof indexes.joined(example, count, y, @vertical.inputs)
  prove 1 <= @horizontal.inputs * @channels <= @input_size()
  prove count * @vertical.inputs * (@horizontal.inputs * @channels) <= examples.size
  proof indexes.joined(
    example * @vertical.inputs + y,
    count * @vertical.inputs,
    0,
    @horizontal.inputs * @channels,
  )
  examples.chunk(example * @vertical.inputs + y, @horizontal.inputs * @channels)
}

// Fills `run` from `line[start..]`, with zeros wherever that's outside the line.
fn read_padded<T>(line: [T], convert: fn([T], edit [F32]), start: Int, edit run: [F32]) {
  proved require start.abs() <= 4 * max_offset

  (first, end) = (max(start, 0), min(start + run.size, line.size))
  if end - first < run.size { run.fill(0.0) }
  if first < end {
    convert(line[first..end], edit run[first - start..end - start])
  }
}
