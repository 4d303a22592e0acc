// Networks, batches and trainers for tests to try.
import grants
import random
import ./batch { Batch }
import ./checkpoint
import ./layer { Activation, Layer, Shape, Window }
import ./network { Network }
import ./optimizer { Optimizer }
import ./scaler { Scaling }
import ./trainer { Trainer }

pub data Design { input: Shape, layers: List<Layer> }

pub type Few = Int where 1 <= it <= 4
pub data SmallWindow { size: Few, stride: Few, padding: Few }
pub data SmallLayer { filters: Few, windows: (SmallWindow, SmallWindow)?, activation: Activation }

// Any small stack of layers, including those whose stride or padding is larger than their kernel.
pub data SmallDesign {
  height: Few,
  width: Few,
  channels: Few,
  first: SmallLayer,
  second: SmallLayer?,
  third: SmallLayer?,
}

// Returns none if a kernel is larger than its input.
pub fn SmallDesign.design(self) -> Design? {
  design = Design {
    input: Shape { height: @height + 1, width: @width + 2, channels: @channels },
    layers: [some(@first), @second, @third].filter_map(small => (try small).layer()),
  }

  _ = Network(design.input, design.layers) catch :bad_layer(_, :kernel_exceeds_input) {
    return none
  }

  design
}

fn SmallLayer.layer(self) -> Layer {
  (down, across) = @windows else return Layer.dense(@filters, @activation)
  Layer.conv(@filters, down.window(), across.window(), @activation)
}

fn SmallWindow.window(self) -> Window {
  Window { size: @size, stride: @stride, padding: @padding - 1 }
}

// Designs whose products take several blocks in each direction.
pub fn large_designs() -> List<Design> {
  [
    Design {
      input: Shape { channels: 96 },
      layers: [Layer.dense(101, :relu), Layer.dense(200, :tanh), Layer.dense(3)],
    },
    Design {
      input: Shape { width: 41, channels: 13 },
      layers: [
        Layer.conv1d(98, 9, :relu, padding: 4),
        Layer.conv1d(35, 5, :tanh, stride: 2, padding: 1),
        Layer.dense(4),
      ],
    },
    Design {
      input: Shape { height: 11, width: 10, channels: 2 },
      layers: [
        Layer.conv2d(12, 3, :relu, padding: 1),
        Layer.conv2d(26, 3, :relu, stride: 2, padding: 1),
        Layer.conv2d(5, 2),
      ],
    },
  ]
}

// Returns numbers from -1 to 1.
pub fn noise(edit rng: random.Rng, count: Size) -> List<F32> {
  List.filled_by(count, _ => F32(2.0 * rng.float() - 1.0))
}

// Disturbs the starting weights, so that the biases aren't zero.
pub fn Design.network(self, edit rng: random.Rng) -> Network {
  var network = Network(@input, @layers, seed: rng.below(1000))
  network.set_weights(network.weights.map(weight => weight + F32(rng.float() - 0.5) / 16.0))
  network
}

// Returns a batch with either kind of target.
pub fn random_batch(edit rng: random.Rng, network: Network, examples: Size) -> Batch {
  Batch {
    inputs: noise(edit rng, examples * network.input_size()),
    targets: if rng.chance(0.5) {
      :classes(List.filled_by(examples, _ => rng.below(network.output_size())))
    } else {
      :values(noise(edit rng, examples * network.output_size()))
    },
  }
}

// One weight and one bias, which both start at zero.
pub fn line(activation: Activation = :identity) -> Network {
  var network = Network(Shape { channels: 1 }, [Layer.dense(1, activation)])
  network.set_weights([0.0, 0.0])
  network
}

pub fn point(input: F32, target: F32) -> Batch {
  Batch { inputs: [input], targets: :values([target]) }
}

pub fn small_batch() -> Batch { point(1.0, 1.0) }

// On the line as it starts, this one overflows at any scale from 1/2 up.
pub fn big_batch() -> Batch { point(20_000.0, 5.0) }

// This one overflows at any scale.
pub fn huge_batch() -> Batch { point(1.0, 1e30) }

pub fn empty_batch() -> Batch { Batch { inputs: [], targets: :values([]) } }

// A failure for a batch source to give.
pub data Unreadable {}

pub fn line_trainer(optimizer: Optimizer, scaling: Scaling) -> Trainer {
  Trainer(line(), optimizer, scaling)
}

// The settings of most tests. They keep a moment, and soon double the scale.
pub fn usual_optimizer() -> Optimizer { Optimizer.sgd(0.125, momentum: 0.5) }
pub fn usual_scaling(floor: F64 = 1.0) -> Scaling { Scaling(4.0, floor, growth_interval: 3) }
pub fn usual_trainer() -> Trainer { line_trainer(usual_optimizer(), usual_scaling()) }

// The usual trainer, after some small batches.
pub fn trained_line(steps: Int) -> Trainer {
  var trainer = usual_trainer()
  for _ in 0..steps { _ = trainer.step(small_batch()) }
  trainer
}

// The usual trainer, whose floor was lowered to 1/4 after some steps that overflowed.
pub fn lowered_line(skips: Int) -> Trainer {
  var trainer = usual_trainer()
  for _ in 0..skips { _ = trainer.step(big_batch()) }
  trainer.lower_floor(0.25)
  trainer
}

// The trainer of a checkpoint on the test's fake disk.
pub fn opened_trainer(name: Str = "run") -> Trainer {
  checkpoint.open_trainer(grants.fake_folder().readable, name)
}

// Two convolutions and a dense layer.
pub fn small_convolutions() -> Network {
  Network(Shape { height: 5, width: 4, channels: 2 }, [
    Layer.conv2d(3, 3, :relu, padding: 1),
    Layer.conv2d(2, 2, :tanh, stride: 2),
    Layer.dense(2),
  ])
}

// A batch for that network. Two in every seven overflow.
pub fn numbered_batch(number: Int) -> Batch {
  var rng = random.new(number)
  size: F32 = if number % 7 >= 5 { 1e9 } else { 1.0 }
  Batch { inputs: noise(edit rng, 80), targets: :values(noise(edit rng, 4).map(y => y * size)) }
}

// A file cut to each shorter length, with a byte added at each place, and with each bit flipped.
pub fn damaged_copies(file: [u8]) -> List<List<u8>> {
  List.filled_by(file.size, size => copy file[..size])
    + List.filled_by(file.size + 1, at => file[..at] + [0] + file[at..])
    + List.filled_by(8 * file.size, bit => {
      var changed = copy file
      changed[bit / 8] ^= u8(1 << (bit % 8))
      changed
    })
}
