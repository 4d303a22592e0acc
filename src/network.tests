import ./layer { Window }

test "each layer is fitted to the one before it" {
  network = Network(Shape { height: 9, width: 8, channels: 3 }, [
    Layer.conv2d(4, 3, stride: 2, padding: 1),
    Layer.conv1d(2, 3),
    Layer.dense(7),
  ])

  expect network.stages.map(stage => stage.output_shape()) == [
    Shape { height: 5, width: 4, channels: 4 },
    Shape { height: 5, width: 2, channels: 2 },
    Shape { channels: 7 },
  ]

  expect network.input_size() == 216 and network.output_size() == 7
  expect network.weights.size == (27 + 1) * 4 + (12 + 1) * 2 + (20 + 1) * 7
}

test "the seed decides the starting weights, and biases start at zero" {
  (input, layers) = (Shape { channels: 24 }, [Layer.dense(10, :relu)])
  weights = Network(input, layers, seed: 5).weights
  expect weights == Network(input, layers, seed: 5).weights
  expect weights != Network(input, layers, seed: 6).weights
  expect weights[..240].all(weight => 0.0 < weight.abs() <= 0.5)
  expect weights[240..].all(bias => bias == 0.0)
}

test "a network that can't be built is refused" {
  input = Shape { width: 4, channels: 2 }
  first = Layer.conv1d(2, 1)
  expect Network(Shape { width: each(0, -1, 1 << 62), channels: 4 }, [first]) fails :bad_input_shape
  expect Network(input, []) fails :no_layers
  expect Network(input, [first, Layer.dense(0)]) fails :bad_layer(1, :no_outputs)
  expect Network(input, [Layer.conv1d(1, 0)]) fails :bad_layer(0, :bad_window)
  expect Network(input, [Layer.conv1d(1, 1, stride: 0)]) fails :bad_layer(0, :bad_window)
  expect Network(input, [Layer.conv1d(1, 1, padding: -1)]) fails :bad_layer(0, :bad_window)
  expect Network(input, [Layer.conv1d(1, 5)]) fails :bad_layer(0, :kernel_exceeds_input)
  expect Network(input, [Layer.conv2d(1, 2)]) fails :bad_layer(0, :kernel_exceeds_input)
  expect Network(input, [Layer.dense(Int.max_value())]) fails :bad_layer(0, :too_large)
  expect Network(input, [Layer.conv2d(1, 1, padding: 1 << 30)]) fails :bad_layer(0, :too_large)

  // Each of these layers would fit in a list by itself.
  wide = Layer.dense(3 << 22)
  expect Network(input, [wide, wide, wide]) fails :bad_layer(2, :too_large)
}

test "no numbers make fitting a layer panic" (filters: Int, vertical: Window, horizontal: Window) {
  input = Shape { height: each(1, 1 << 20), width: 3, channels: each(1, 1 << 20) }
  layer = each(Layer.dense(filters), Layer.conv(filters, vertical, horizontal))
  stage = Stage(layer, input, 0) catch _ { return }
  expect stage.output_size() > 0 and stage.weight_count() > 0
}

test "weights are only replaced by a full set of finite ones" {
  var network = Network(Shape { channels: 1 }, [Layer.dense(1)])
  network.set_weights([2.0, 3.0])
  expect network.set_weights([1.0]) fails :wrong_count(2, 1)
  expect network.set_weights([1.0, F32.nan()]) fails :not_finite(1)
  expect network.weights == [2.0, 3.0]
}
