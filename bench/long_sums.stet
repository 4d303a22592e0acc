// Takes one step on batches that are too large for a Stet test. Every term of a gradient is the
// same, which is when an F32 sum drifts most.
import loss_scaling { Batch, Layer, Network, Optimizer, Scaling, Shape }

// Returns whether the weight and the bias both end within 0.2% of -0.6.
fn is_accurate(layer: Layer, positions: Size, examples: Size) -> Bool {
  var network = Network(Shape { width: positions, channels: 1 }, [layer])
  network.set_weights([0.0, 0.0])
  count = examples * positions
  run = loss_scaling.train(network, number => {
    if number > 0 { return none }
    Batch { inputs: List.filled(count, F32(1)), targets: :values(List.filled(count, F32(-0.3))) }
  }, Optimizer.sgd(1.0), Scaling(32_768.0))

  Console.print("{examples} examples of width {positions}: {run.network.weights}")
  run.network.weights.all(weight => weight.is_near(-0.6, 0.002 * 0.6))
}

fn main() -> u8 {
  results = [
    is_accurate(Layer.dense(1), 1, 4_000_000),
    is_accurate(Layer.dense(1), 1, 40_000_000),
    is_accurate(Layer.dense(1), 1, 100_000_000),
    is_accurate(Layer.conv1d(1, 1), 16_000, 256),
    is_accurate(Layer.conv1d(1, 1), 16_000, 1024),
  ]

  if results.has(false) { 1 } else { 0 }
}
