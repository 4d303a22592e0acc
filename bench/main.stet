// Times training steps, on networks of the sizes that small speech and gesture models have. Name
// some of the networks as arguments to time only those.
import loss_scaling { Batch, Layer, Network, Optimizer, Scaling, Shape, Trainer }
import random

data Model { name: Text, input: Shape, layers: List<Layer>, batch_size: Size }

fn models() -> List<Model> {
  [
    Model {
      name: "gesture",
      input: Shape { width: 128, channels: 6 },
      layers: [
        Layer.conv1d(32, 5, :relu, padding: 2),
        Layer.conv1d(64, 5, :relu, stride: 2, padding: 2),
        Layer.conv1d(64, 5, :relu, stride: 2, padding: 2),
        Layer.dense(8),
      ],
      batch_size: 32,
    },
    Model {
      name: "keywords",
      input: Shape { height: 49, width: 40, channels: 1 },
      layers: [
        Layer.conv2d(32, 3, :relu, stride: 2, padding: 1),
        Layer.conv2d(64, 3, :relu, padding: 1),
        Layer.conv2d(64, 3, :relu, stride: 2, padding: 1),
        Layer.dense(12),
      ],
      batch_size: 32,
    },
    Model {
      name: "dense",
      input: Shape { width: 49, channels: 40 },
      layers: [Layer.dense(2048, :relu), Layer.dense(2048, :tanh), Layer.dense(12)],
      batch_size: 32,
    },
  ]
}

fn time(model: Model) {
  network = Network(model.input, model.layers)
  var rng = random.new(1)
  batches = List.filled_by(4, _ => Batch {
    inputs: List.filled_by(model.batch_size * network.input_size(), _ => F32(rng.normal())),
    targets: :classes(List.filled_by(model.batch_size, _ => rng.below(network.output_size()))),
  })

  var trainer = Trainer(network, Optimizer.adam(), Scaling(1024.0))
  steps = 100
  start = Clock.monotonic()
  trainer.train(n => if n < steps { batches[n % batches.size] } else { none })
  each_step = (Clock.monotonic() - start) / steps

  // The checksum shows whether a change to the code has changed any weight.
  var checksum: u32 = 0
  for weight in trainer.network.weights { checksum = checksum *% 31 +% weight.bits() }
  Console.print(
    "{model.name}: {trainer.network.weights.size.with_commas()} weights, {each_step} a step, "
      + "{trainer.applied_steps} of {steps} applied, checksum {checksum.hex(8)}"
  )
}

fn main() {
  names = Env.args()
  for model in models() {
    if names.is_empty() or names.any(name => name == model.name) { time(model) }
  }
}
