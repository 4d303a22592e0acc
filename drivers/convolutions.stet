// Trains a network with a long kernel or a long stride, or the one that it's compared with. It
// prints the microseconds that its fastest step took, and the checksum of its weights.
// test/convolutions.sh and slow/convolutions.sh run it.
//
//     convolutions NETWORK long|twin BATCH_SIZE STEPS
import loss_scaling { Batch, Layer, Network, Optimizer, Scaling, Shape, Trainer, Window }
import random
import ../bench/models

data BadArguments {}

// The last layer covers its whole input, as its twin's dense layer does.
fn covering(input: Shape, first: Layer, is_long: Bool) -> Network {
  whole = Layer.conv(4, Window { size: input.height }, Window { size: input.width })
  Network(input, [first, if is_long { whole } else { Layer.dense(4) }], seed: 1)
}

fn network_named(name: Str, is_long: Bool) -> Network {
  audio = Shape { width: 16_000, channels: 1 }
  match name {
    "audio" => covering(audio, Layer.conv1d(4, 3, :relu, padding: 1), is_long)
    "long_audio" =>
      covering(Shape { ..audio, width: 160_000 }, Layer.conv1d(2, 3, :relu, padding: 1), is_long)
    "upright_audio" => covering(
      Shape { height: 16_000, channels: 1 },
      Layer.conv(4, Window { size: 3, padding: 1 }, Window { size: 1 }, :relu),
      is_long,
    )
    "spectrogram" => covering(
      Shape { height: 49, width: 40, channels: 1 },
      Layer.conv2d(8, 3, :relu, padding: 1),
      is_long,
    )
    "stride" => {
      second = Layer.conv1d(4, 3, :relu, stride: if is_long { 4000 } else { 1 })
      Network(audio, [Layer.conv1d(4, 3, :relu), second, Layer.dense(4)], seed: 1)
    }
    else => fail BadArguments {}
  }
}

fn main() {
  [name, kind, size, count] = Env.args() else fail BadArguments {}
  examples = Size.of(size.to_int() else -1) else fail BadArguments {}
  steps = count.to_int() else fail BadArguments {}
  network = network_named("{name}", kind == "long")

  var rng = random.new(1)
  batch = Batch {
    inputs: List.filled_by(examples * network.input_size(), _ => F32(rng.normal())),
    targets: :classes(List.filled(examples, 0)),
  }

  var trainer = Trainer(network, Optimizer.adam(0.0001), Scaling(1024.0)), fastest = forever
  for _ in 0..steps {
    start = Clock.monotonic()
    _ = trainer.step(batch)
    fastest = min(fastest, Clock.monotonic() - start)
  }

  Console.print("{fastest.micros()} {models.checksum(trainer.network)}")
}
