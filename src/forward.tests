import random
import ./layer { Layer, Shape }
import ./network { Network }
import ./plain { PlainNetwork }
import ./samples { Design, SmallDesign }

test "a dense layer weighs its inputs and adds its bias" {
  var network = Network(Shape { channels: 2 }, [Layer.dense(2, :relu)])
  network.set_weights([1.0, 2.0, 3.0, 4.0, 0.5, -7.0])
  expect network.predict([1.0, 1.0, 0.0, 2.0]) == [4.5, 0.0, 6.5, 1.0]
  expect network.predict([]).is_empty()
}

test "a convolution strides over its padded input" {
  var network =
    Network(Shape { width: 4, channels: 1 }, [Layer.conv1d(1, 3, stride: 2, padding: 1)])
  network.set_weights([100.0, 10.0, 1.0, 0.5])
  expect network.predict([1.0, 2.0, 3.0, 4.0]) == [12.5, 234.5]
}

test "bad inputs are refused" {
  network = Network(Shape { channels: 2 }, [Layer.dense(1)])
  expect network.predict([1.0, 2.0, 3.0]) fails :partial_example(3, 2)
  expect network.predict([1.0, each(F32.nan(), -F32.infinity())]) fails :not_finite(1)
}

fn expect_plain_outputs(design: Design, examples: Size, seed: Int) {
  var rng = random.new(seed)
  network = design.network(edit rng)
  inputs = samples.noise(edit rng, examples * network.input_size())
  plain = PlainNetwork(design.input, design.layers)
  expect network.predict(inputs) == plain.predict(network.weights, inputs)
}

test "a small network's outputs are the plain version's" (small: SmallDesign, seed: Int) {
  expect_plain_outputs(small.design() else return, 3, seed)
}

test "a large network's outputs are the plain version's" {
  expect_plain_outputs(each(samples.large_designs()), 5, 1)
}
