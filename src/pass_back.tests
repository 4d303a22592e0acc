// backward.tests checks the gradients' values, through whole networks.
import sim
import tasks
import ./layer { Layer, Shape, Window }

test "a NaN from a tanh shows, even at an input that a stride passes over" {
  stage = Stage(Layer.conv1d(1, 1, stride: 4), Shape { width: 5, channels: 1 }, 0)
  inputs = [0.0, 0.0, F32.nan(), 0.0, 0.0]
  earlier = earlier_deltas(stage, [1.0, 0.0], gradients.zeros(2), inputs, :tanh)
  expect earlier.map(stored => stored.to_f32().is_nan()) == [false, false, true, false, false]
}

// What it costs.

// How many bytes it takes to pass one example's gradients back through a layer. Each product sets
// up a workspace, so this also counts what made small products slow.
fn bytes_going_back(layer: Layer, input: Shape) -> Int {
  stage = Stage(layer, input, 0)
  weights = List.filled(stage.weight_count(), F32(1))
  deltas = gradients.zeros(stage.output_size())
  inputs = List.filled(stage.patches.input_size(), F32(1))
  sim.bytes_allocated(() => { _ = earlier_deltas(stage, weights, deltas, inputs, :relu) })
}

test "a long kernel or a long stride doesn't set up a product for each of its taps" {
  layer = each(Layer.conv1d(4, 16_000), Layer.conv1d(4, 3, stride: 4000))
  expect bytes_going_back(layer, Shape { width: 16_000, channels: 4 }) < 8_000_000
}

test "a long kernel keeps to the scratch space" {
  stage = Stage(Layer.conv1d(1, 160_000), Shape { width: 160_000, channels: 1 }, 0)
  (weights, inputs) = (List.filled(stage.weight_count(), F32(1)), List.filled(160_000, F32(1)))

  // The deltas that it returns take 320 KB.
  expect tasks.isolated(limits: tasks.Limits { memory: 1_320_000 }, () => {
    earlier_deltas(stage, weights, gradients.zeros(1), inputs, :relu).size
  }) == 160_000
}

type Long = Int where 1 <= it <= 6000
type Outputs = Int where 1 <= it <= 12

test "whatever its window, a layer sets up at most a few products for each 1,000 inputs" (
  width: Long,
  outputs: Outputs,
  stride: Long,
  padding: u8,
  is_upright: Bool,
) {
  set_time_limit(120s)

  // The kernel is short, or else as long as it can be with that many outputs.
  step = each(1, min(stride, 40), stride)
  size = each(min(3, width), width + 2 * Int(padding) - (outputs - 1) * step)
  if size < 1 { return }

  (window, point) = (Window { size, stride: step, padding }, Window { size: 1 })
  bytes = if is_upright {
    bytes_going_back(Layer.conv(1, window, point), Shape { height: width, channels: 1 })
  } else {
    bytes_going_back(Layer.conv(1, point, window), Shape { width, channels: 1 })
  }

  // A product's workspace takes 108 KB.
  expect bytes <= 110_000 * (10 + 4 * width / 1000)
}
