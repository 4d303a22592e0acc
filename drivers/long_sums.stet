// Trains on batches that are too large for a Stet test. test/long_sums.sh runs it.
import loss_scaling { Batch, Layer, Network, Optimizer, Scaling, Shape }
import random
import ../bench/models

// Returns whether the weight and the bias both end within 0.2% of -0.6. Every term of a gradient is
// the same, so an F32 sum keeps rounding the same way.
fn is_accurate(layer: Layer, positions: Size, examples: Size) -> Bool {
  var network = Network(Shape { width: positions, channels: 1 }, [layer])
  network.set_weights([0.0, 0.0])
  count = examples * positions
  run = loss_scaling.train(network, number => {
    if number > 0 { return none }
    Batch { inputs: List.filled(count, F32(1)), targets: :values(List.filled(count, F32(-0.3))) }
  }, Optimizer.sgd(1.0), Scaling(32_768.0))

  Console.print("{examples} examples of width {positions}: {run.network.weights}")
  run.network.weights.all(weight => weight.is_near(-0.6, 0.002 * 0.6))
}

// Each layer's gradients take several blocks, so cores share the long sums.
fn print_checksum() {
  network = Network(Shape { channels: 200 }, [Layer.dense(200, :tanh), Layer.dense(2)])
  var rng = random.new(1)
  batch = Batch {
    inputs: List.filled_by(40_000 * 200, _ => F32(rng.float())),
    targets: :classes(List.filled_by(40_000, _ => rng.below(2))),
  }

  run = loss_scaling.train(
    network,
    number => if number < 2 { batch } else { none },
    Optimizer.adam(),
    Scaling(1024.0),
  )

  Console.print("{run.log.events.size} skipped, checksum {models.checksum(run.network)}")
}

fn main() -> u8 {
  print_checksum()
  results = [
    is_accurate(Layer.dense(1), 1, 4_000_000),
    is_accurate(Layer.dense(1), 1, 40_000_000),
    is_accurate(Layer.dense(1), 1, 100_000_000),
    is_accurate(Layer.conv1d(1, 1), 16_000, 256),
    is_accurate(Layer.conv1d(1, 1), 16_000, 1024),
  ]

  if results.has(false) { 1 } else { 0 }
}
