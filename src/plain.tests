// A slow and obvious network, which the real one has to match to the last bit. It works on one
// number at a time, and shares only the caller's description of the layers with the real one.
// It only holds for sums of up to 16,384 terms. backward.tests checks the longer ones.
import half { F16 }
import ./batch { Batch }
import ./layer { Activation, Layer, Shape, Window }
import ./loss

// For a dense layer, the windows cover the whole input.
data PlainLayer {
  input: Shape,
  output: Shape,
  down: Window,
  across: Window,
  activation: Activation,
  first_weight: Int,
}

pub type PlainNetwork { layers: List<PlainLayer> }

// An input and the weight that it's multiplied by, as indexes into an example and all the weights.
data Link { input: Int, weight: Int }

pub fn PlainNetwork.new(first_input: Shape, described: [Layer]) -> PlainNetwork {
  var layers = List<PlainLayer>(), input = first_input, first_weight = 0
  for layer in described {
    (down, across) =
      layer.windows else (Window { size: input.height }, Window { size: input.width })
    output = Shape {
      height: places(down, input.height),
      width: places(across, input.width),
      channels: layer.output_channels,
    }

    plain = PlainLayer { input, output, down, across, activation: layer.activation, first_weight }
    layers.push(plain)
    first_weight = plain.bias(0) + output.channels
    input = output
  }

  PlainNetwork { layers }
}

fn places(window: Window, length: Int) -> Int {
  var count = 0
  while count * window.stride + window.size <= length + 2 * window.padding { count += 1 }
  count
}

fn size_of(shape: Shape) -> Int { shape.height * shape.width * shape.channels }

// The index of the bias of one of an example's outputs.
fn PlainLayer.bias(self, output: Int) -> Int {
  kernel_weights = @down.size * @across.size * @input.channels * @output.channels
  @first_weight + kernel_weights + output % @output.channels
}

// What one of an example's outputs is the sum of, apart from its bias.
fn PlainLayer.links(self, output: Int) -> List<Link> {
  (place, filter) = (output / @output.channels, output % @output.channels)
  var links = List<Link>(), weight = @first_weight + filter
  for kernel_y in 0..@down.size {
    for kernel_x in 0..@across.size {
      y = place / @output.width * @down.stride + kernel_y - @down.padding
      x = place % @output.width * @across.stride + kernel_x - @across.padding
      for channel in 0..@input.channels {
        if 0 <= y < @input.height and 0 <= x < @input.width {
          links.push(Link { input: (y * @input.width + x) * @input.channels + channel, weight })
        }

        weight += @output.channels
      }
    }
  }

  links
}

// Returns one example's inputs, and then each layer's outputs.
fn PlainNetwork.signals(self, weights: [F32], example: [F32]) -> List<List<F32>> {
  var signals: List<List<F32>> = [copy example]
  for depth, layer in @layers {
    outputs = List.filled_by(size_of(layer.output), output => {
      var sum = F32(0)
      for link in layer.links(output) {
        sum = signals[depth][link.input].mul_add(weights[link.weight], sum)
      }

      sum += weights[layer.bias(output)]
      match layer.activation {
        :identity => sum
        :relu => max(sum, 0.0)
        :tanh => sum.tanh()
      }
    })

    signals.push(outputs)
  }

  signals
}

pub fn PlainNetwork.predict(self, weights: [F32], inputs: [F32]) -> List<F32> {
  var outputs = List<F32>()
  for example in inputs.chunks(size_of(@layers[0].input)) {
    outputs.extend(@signals(weights, example)[@layers.size])
  }

  outputs
}

// Returns a batch's loss and its scaled gradients, rounded to half floats.
pub fn PlainNetwork.gradients(self, weights: [F32], batch: Batch, scale: F64) -> (F64, List<F32>) {
  outputs = @predict(weights, batch.inputs)
  var slopes = List.filled(outputs.size, F32(0)), sums = List.filled(weights.size, F32(0))
  batch_loss =
    loss.measure(outputs, batch.targets, (at, slope) => { slopes[at] = F32(slope * scale) })

  for number, example in batch.inputs.chunks(size_of(@layers[0].input)).list() {
    signals = @signals(weights, example)
    var arriving = copy slopes.chunk(number, signals[@layers.size].size)
    for depth, layer in reverse @layers {
      var leaving = List.filled(signals[depth].size, F32(0))
      for at, output in signals[depth + 1] {
        delta = as_half(match layer.activation {
          :identity => arriving[at]
          :relu => if output <= 0.0 { 0.0 } else { arriving[at] }
          :tanh => arriving[at] * (1.0 - output * output)
        })

        sums[layer.bias(at)] += delta
        for link in layer.links(at) {
          sums[link.weight] = signals[depth][link.input].mul_add(delta, sums[link.weight])
          leaving[link.input] = delta.mul_add(weights[link.weight], leaving[link.input])
        }
      }

      arriving = leaving
    }
  }

  (batch_loss, sums.map(as_half))
}

fn as_half(value: F32) -> F32 { F16.from_f32(value).to_f32() }
