import random
import ./batch { Targets }
import ./layer { Layer, Shape, Window }
import ./network { Network }
import ./plain { PlainNetwork }
import ./samples { Design, SmallDesign }

fn stored_gradients(network: Network, batch: Batch, exponent: scale.Exponent) -> List<F16> {
  loss_and_gradients(network.stages, network.weights, batch, Scale { exponent }).1
}

// Gradients against the plain version.

fn expect_plain_gradients(design: Design, examples: Size, exponent: scale.Exponent, seed: Int) {
  var rng = random.new(seed)
  network = design.network(edit rng)
  batch = samples.random_batch(edit rng, network, examples)
  plain = PlainNetwork(design.input, design.layers)
  (plain_loss, expected) = plain.gradients(network.weights, batch, 2.0.powi(exponent))
  (batch_loss, stored) =
    loss_and_gradients(network.stages, network.weights, batch, Scale { exponent })

  expect batch_loss == plain_loss
  if expected.all(gradient => gradient.is_finite()) {
    expect stored.map(gradient => gradient.to_f32()) == expected
  } else {
    expect gradients.has_overflow(stored)
  }
}

test "a small network's gradients are the plain version's" (small: SmallDesign, seed: Int) {
  expect_plain_gradients(small.design() else return, 3, each(-12, 8, 17), seed)
}

test "a large network's gradients are the plain version's, and so are a large batch's" {
  expect_plain_gradients(each(samples.large_designs()), 5, 10, 1)
  expect_plain_gradients(samples.large_designs()[0], 100, 10, 2)
}

test "gradients are the plain version's behind every small window" {
  window = Window { size: each(1..=4), stride: each(1..=5), padding: each(0..=4) }
  other = Window { size: 3, stride: 2, padding: 1 }
  layer = each(Layer.conv(3, window, other), Layer.conv(3, other, window))
  input = Shape { height: 4, width: 5, channels: 1 }
  expect_plain_gradients(Design { input, layers: [Layer.conv2d(2, 1, :tanh), layer] }, 2, 8, 1)
}

test "gradients are the plain version's behind a kernel that's nearly as long as its input" {
  window = Window { size: each(7..=13), stride: each(1..=3), padding: each(0..=2) }
  other = Window { size: 12, padding: 1 }
  layer = each(Layer.conv(2, window, Window { size: 1 }), Layer.conv(2, other, window))
  input = Shape { height: 13, width: 13, channels: 1 }
  expect_plain_gradients(Design { input, layers: [Layer.conv2d(2, 1, :tanh), layer] }, 2, 8, 1)
}

test "gradients are the plain version's behind the largest stride, with a vast padding" {
  layer = Layer.conv2d(3, 2, stride: Size.max_items(), padding: each(0, 1 << 40))
  input = Shape { height: 4, width: 5, channels: 1 }
  expect_plain_gradients(Design { input, layers: [Layer.conv2d(2, 1, :tanh), layer] }, 2, 8, 1)
}

test "gradients are the plain version's behind windows with many phases, along either axis" {
  set_time_limit(120s)

  window = each(
    Window { size: 900 },
    Window { size: 895, stride: 3, padding: 1 },
    Window { size: 3, stride: 400 },
    Window { size: 350, stride: 300, padding: 100 },
  )

  other = Window { size: each(2, 3) }
  (layer, input) = each(
    (Layer.conv(2, window, other), Shape { height: 900, width: 3, channels: 1 }),
    (Layer.conv(2, other, window), Shape { height: 3, width: 900, channels: 1 }),
  )

  expect_plain_gradients(Design { input, layers: [Layer.conv2d(5, 1, :tanh), layer] }, 2, 8, 1)
}

test "gradients are the plain version's behind a long kernel over more channels than a block has" {
  layers = [Layer.conv2d(100, 1, :tanh), Layer.conv2d(2, 3, stride: each(1, 3))]
  input = Shape { height: 3, width: each(3, 7), channels: 1 }
  expect_plain_gradients(Design { input, layers: copy layers }, 2, 8, 1)
}

// The plain version could share a mistake in the calculus, which this can't.
test "each gradient is the slope that nudging its weight shows" {
  design = Design {
    input: Shape { height: 4, width: 5, channels: 2 },
    layers: [
      Layer.conv2d(2, 2, :tanh),
      Layer.conv2d(3, 3, :tanh, stride: 2, padding: 1),
      Layer.dense(3, each(Activation.all)),
    ],
  }

  var rng = random.new(each(0..4))
  network = design.network(edit rng)
  batch = samples.random_batch(edit rng, network, 2)
  nudge = F32(1.0 / 1024.0)
  for at, stored in stored_gradients(network, batch, 12) {
    losses = [nudge, -nudge].map(change => {
      var weights = copy network.weights
      weights[at] += change
      loss_and_gradients(network.stages, weights, batch, Scale { exponent: 0 }).0
    })

    slope = (losses[0] - losses[1]) / F64(2.0 * nudge)
    expect (F64(stored.to_f32()) / 4096.0).is_near(slope, 1e-3)
  }
}

// Overflows, and gradients that vanish.

test "a gradient that vanishes in half precision survives when it's scaled" {
  (network, batch) = (samples.line(), samples.point(1.0, F32(2).powi(-30)))
  expect stored_gradients(network, batch, 0)[0].to_f32() == 0.0
  expect stored_gradients(network, batch, 20)[0].to_f32() == -F32(2).powi(-9)
}

test "an overflow between layers shows, even if the inputs are zero" {
  var network = Network(Shape { channels: 1 }, [Layer.dense(1), Layer.dense(1)])
  network.set_weights([0.0, 0.0, 40000.0, 1.0])

  // The hidden deltas are 80,000 and -80,000, whose true sum would fit.
  batch = Batch { inputs: [0.0, 0.0], targets: :values([-1.0, 3.0]) }
  expect gradients.has_overflow(stored_gradients(network, batch, 0))
  expect not gradients.has_overflow(stored_gradients(network, batch, -1))
}

test "an overflow in the forward pass shows in the gradients" {
  var network =
    Network(Shape { channels: 1 }, [Layer.dense(2), Layer.dense(1, each(Activation.all))])
  network.set_weights([1e30, 1e30, 0.0, 0.0, 1.0, -1.0, 0.0])
  batch = Batch { inputs: [1e30], targets: each(Targets.values([0.0]), :classes([0])) }
  expect gradients.has_overflow(stored_gradients(network, batch, 0))
}

// Long sums.

// A long sum's terms: one of 8192, and many that are around the least that an F32 can add to it.
// Each addition then rounds the same way, and by as much as it can.
data Terms { count: TermCount, small: Sixteenths, large_at: u16, alternates: Bool }

type TermCount = Int where 1 <= it <= 60_000
type Sixteenths = Int where -32 <= it <= 32

fn Terms.halves(self, count: Size) -> List<F16> {
  List.filled_by(
    count,
    i => F16.from_f64(
      if i == @large_at % count {
        8192.0
      } else if @alternates and i % 3 == 0 {
        -F64(@small) / 16_384.0
      } else {
        F64(@small) / 16_384.0
      }
    ),
  )
}

// The terms are `factor` times each of the deltas. An F64 adds these up exactly.
fn expect_accurate(stored: F16, factor: F64, deltas: [F16]) {
  var exact = 0.0, sizes = 0.0
  for term in deltas {
    exact += factor * F64(term.to_f32())
    sizes += (factor * F64(term.to_f32())).abs()
  }

  (low, high) = (F16.from_f64(exact - 0.002 * sizes), F16.from_f64(exact + 0.002 * sizes))
  expect low.to_f32() <= stored.to_f32() <= high.to_f32()
}

test "a weight's and a bias's gradient are within 0.2%, however many terms they have" (
  terms: Terms,
) {
  set_time_limit(120s)

  (examples, width) = each((2 * terms.count, 1), (2, terms.count))
  stage = Stage(Layer.conv1d(1, 1), Shape { width, channels: 1 }, 0)
  deltas = terms.halves(examples * width)
  var stored = gradients.zeros(2)
  store_gradients(stage, List.filled(deltas.size, F32(0.5)), deltas, edit stored)
  expect_accurate(stored[0], 0.5, deltas)
  expect_accurate(stored[1], 1.0, deltas)
}

test "a gradient that's passed back to an earlier layer is within 0.2%" (terms: Terms) {
  set_time_limit(120s)

  // Each of the outputs sees the one input.
  layer = each(Layer.dense(2 * terms.count), Layer.conv1d(2, terms.count, padding: terms.count - 1))

  stage = Stage(layer, Shape { channels: 1 }, 0)
  deltas = terms.halves(stage.output_size())
  weights = List.filled(stage.weight_count(), F32(0.5))
  expect_accurate(earlier_deltas(stage, weights, deltas, [1.0], :identity)[0], 0.5, deltas)
}

// One F32 sum of these is exactly 0, since it loses all the small terms. If it's split anywhere but
// next to an end, it keeps some.
fn cancelling_terms(count: Size) -> List<F16> {
  List.filled_by(
    count,
    i => F16.from_f32(
      if i == 0 { 8192.0 } else if i == count - 1 { -8192.0 } else { 1.0 / 8192.0 }
    ),
  )
}

test "a sum of 16,384 terms is still one F32 sum, so that older runs replay" {
  deltas = cancelling_terms(16_384)
  var stored = gradients.zeros(2)
  line = samples.line().stages[0]
  store_gradients(line, List.filled(deltas.size, F32(1)), deltas, edit stored)
  expect stored == gradients.zeros(2)

  // Inputs 2 and 3 of the convolution reach both of its outputs. Their phase adds 8,192 zeros.
  (layer, width, at) = each((Layer.dense(16_384), 1, 0), (Layer.conv1d(8192, 4), 5, each(2, 3)))
  stage = Stage(layer, Shape { width, channels: 1 }, 0)
  (weights, inputs) = (List.filled(stage.weight_count(), F32(1)), List.filled(width, F32(1)))
  expect earlier_deltas(stage, weights, deltas, inputs, :identity)[at].to_f32() == 0.0
}

test "an overflow shows wherever it is in a long sum, and so does a total that's too large" {
  line = samples.line().stages[0]
  inputs = List.filled(40_000, F32(1))
  var deltas = gradients.zeros(inputs.size), stored = gradients.zeros(2)
  if each(true, false) {
    deltas[each(0, 20_000, 39_999)] = F16.from_f32(each(1e9, -1e9, F32.nan()))
  } else {
    deltas.fill(F16.from_f32(each(1.75, -1.75)))
  }

  store_gradients(line, inputs, deltas, edit stored)
  expect stored.all(gradient => gradients.has_overflow([gradient]))
}
