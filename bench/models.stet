// Networks of the sizes that small speech and gesture models have. The programs in drivers/ use
// them too.
import loss_scaling { Batch, Layer, Network, Shape }
import random

pub data Model { name: Text, input: Shape, layers: List<Layer>, batch_size: Size }

pub fn all() -> List<Model> {
  [
    Model {
      name: "gesture",
      input: Shape { width: 128, channels: 6 },
      layers: [
        Layer.conv1d(32, 5, :relu, padding: 2),
        Layer.conv1d(64, 5, :relu, stride: 2, padding: 2),
        Layer.conv1d(64, 5, :relu, stride: 2, padding: 2),
        Layer.dense(8),
      ],
      batch_size: 32,
    },
    Model {
      name: "keywords",
      input: Shape { height: 49, width: 40, channels: 1 },
      layers: [
        Layer.conv2d(32, 3, :relu, stride: 2, padding: 1),
        Layer.conv2d(64, 3, :relu, padding: 1),
        Layer.conv2d(64, 3, :relu, stride: 2, padding: 1),
        Layer.dense(12),
      ],
      batch_size: 32,
    },
    Model {
      name: "dense",
      input: Shape { width: 49, channels: 40 },
      layers: [Layer.dense(2048, :relu), Layer.dense(2048, :tanh), Layer.dense(12)],
      batch_size: 32,
    },
  ]
}

// Goes round a few batches until it has given `count`.
pub type Source { batches: List<Batch>, count: Int }

pub fn Source.batch(self, number: Int) -> Batch? {
  if number < @count { @batches[number % @batches.size] } else { none }
}

pub fn Model.source(self, network: Network, count: Int) -> Source {
  var rng = random.new(1)
  batches = List.filled_by(4, _ => Batch {
    inputs: List.filled_by(@batch_size * network.input_size(), _ => F32(rng.normal())),
    targets: :classes(List.filled_by(@batch_size, _ => rng.below(network.output_size()))),
  })

  Source { batches, count }
}

// It shows whether a change to the code has changed any weight.
pub fn checksum(network: Network) -> Text {
  var sum: u32 = 0
  for weight in network.weights { sum = sum *% 31 +% weight.bits() }
  sum.hex(8)
}
