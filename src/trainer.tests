import random
import sim
import tasks
import ./layer { Activation, Layer, Shape }
import ./plain { PlainNetwork }
import ./samples { SmallDesign, line, line_trainer, point, small_batch }

// Steps.

test "a step stores scaled half floats, and applies them unscaled" {
  var trainer = line_trainer(Optimizer.sgd(0.25), Scaling(1024.0))
  pending = trainer.begin_step(point(3.0, 1.0))
  expect pending.gradients.map(stored => stored.to_f32()) == [-6144.0, -2048.0]
  expect pending.unscaled_gradient(0) == -6.0
  expect trainer.finish_step(pending) == StepReport { loss: 1.0, was_skipped: false }
  expect trainer.network.weights == [1.5, 0.5] and trainer.applied_steps == 1
}

test "the step that doubles the scale is unscaled by the old one" {
  var trainer = line_trainer(Optimizer.sgd(0.25), Scaling(1024.0, growth_interval: 1))
  _ = trainer.step(point(3.0, 1.0))
  expect trainer.network.weights == [1.5, 0.5] and trainer.scaler.scale.value() == 2048.0
}

test "batches may differ in size, and each step is of its own batch's mean" {
  var trainer = line_trainer(Optimizer.sgd(0.125), Scaling(4.0))
  expect trainer.step(small_batch()).loss == 1.0 and trainer.network.weights == [0.25, 0.25]

  four = Batch { inputs: [1.0, 2.0, 3.0, 4.0], targets: :values([1.0, 0.0, 1.0, 0.0]) }
  expect trainer.step(four).loss == 0.59375 and trainer.network.weights == [-0.125, 0.15625]

  two = Batch { inputs: [2.0, -2.0], targets: :values([1.0, 1.0]) }
  expect trainer.step(two).loss == 0.7744140625 and trainer.network.weights == [0.0, 0.3671875]
}

test "a gradient that rounds to 65,504 is applied, and the next one up is skipped" {
  var trainer = line_trainer(Optimizer.sgd(0.0), Scaling(0.5, floor: 0.5))
  expect not trainer.step(point(65519.0, 1.0)).was_skipped
  expect trainer.step(point(65520.0, each(1.0, -1.0))).was_skipped
}

test "a skipped step leaves no trace on the steps after it" {
  optimizer = each(Optimizer.adam(0.125), Optimizer.sgd(0.125, momentum: 0.5))
  var calm = line_trainer(optimizer, Scaling(64.0)), upset = line_trainer(optimizer, Scaling(64.0))
  for batch in [small_batch(), point(2.0, -1.0), point(-1.0, 3.0)] {
    expect not calm.step(batch).was_skipped and not upset.step(batch).was_skipped
    expect upset.step(point(1.0, 1e6)).was_skipped
    expect upset.network.weights == calm.network.weights and upset.moments == calm.moments
  }

  expect upset.applied_steps == 3 and upset.scaler.scale.value() == 8.0
}

test "a tanh turns a sum that overflows into 1 or -1, and the step is applied" {
  sign: F32 = each(1.0, -1.0)
  var network = line(:tanh)
  network.set_weights([1e30, 0.0])
  expect network.predict([sign * 1e30]) == [sign]

  var trainer = Trainer(network, Optimizer.sgd(0.125), Scaling(4.0))
  expect trainer.step(point(sign * 1e30, 0.0)) == StepReport { loss: 1.0, was_skipped: false }
  expect trainer.network.weights == [1e30, 0.0] and trainer.log.events.is_empty()
}

test "a bad batch isn't a step" {
  var trainer = line_trainer(Optimizer.adam(), Scaling(64.0))
  expect trainer.step(point(F32.nan(), 1.0)) fails :bad_inputs(:not_finite(0))
  expect trainer.log.batch_count == 0 and trainer.scaler.scale.value() == 64.0
}

test "a batch whose outputs no list could hold is refused" {
  // The first layer puts out just under 2^48 numbers for each example, and the second puts out one.
  wide = Layer.conv2d(1, 1, padding: (1 << 23) - 1)
  network = Network(Shape { channels: 1 }, [wide, Layer.conv2d(1, 1, stride: 1 << 24)])
  var trainer = Trainer(network, Optimizer.adam(), Scaling(64.0))
  batch = Batch { inputs: List.filled(512, F32(1)), targets: :classes(List.filled(512, 0)) }
  expect network.predict(batch.inputs) fails :too_many_examples(1)
  expect trainer.step(batch) fails :bad_inputs(:too_many_examples(1))
}

test "a trainer remembers the weights that it started with" {
  var trainer = line_trainer(Optimizer.sgd(0.25), Scaling(64.0))
  _ = trainer.step(point(3.0, 1.0))
  expect trainer.starting_checksum == numbers.checksum([0.0, 0.0])
}

// How much larger than usual a batch's targets are.
table Spike | size: F32 {
  calm      | 1.0
  mild      | 1e2
  sharp     | 1e4
  extreme   | 1e30
}

type Spikes = List<Spike> where it.size <= 24

test "a run agrees with the spec's words" (small: SmallDesign, spikes: Spikes, seed: Int) {
  design = small.design() else return
  var rng = random.new(seed)
  network = design.network(edit rng)
  scaling = Scaling(64.0, floor: 8.0, ceiling: 256.0, growth_interval: 2)
  var trainer = Trainer(network, Optimizer.sgd(0.001), scaling)

  plain = PlainNetwork(design.input, design.layers)
  var weights = copy network.weights, scale = F32(64), clean = 0, applied = 0
  var events = List<(Int, Bool, F32, F32)>()
  for number, spike in spikes {
    batch = Batch {
      inputs: samples.noise(edit rng, 2 * network.input_size()),
      targets: :values(samples.noise(edit rng, 2 * network.output_size()).map(y => y * spike.size)),
    }

    (_, halves) = plain.gradients(weights, batch, F64(scale))
    overflowed = halves.any(gradient => not gradient.is_finite())
    var next_scale = scale
    if overflowed {
      next_scale = max(scale / 2.0, 8.0)
    } else {
      for i, gradient in halves { weights[i] -= 0.001 * (gradient / scale) }
      applied += 1
      clean += 1
      if clean == 2 { next_scale = min(scale * 2.0, 256.0) }
    }

    if overflowed or next_scale != scale {
      events.push((number, overflowed, scale, next_scale))
      clean = 0
    }

    scale = next_scale
    expect trainer.step(batch).was_skipped == overflowed
    expect trainer.network.weights == weights and trainer.applied_steps == applied
    expect trainer.scaler.scale.value() == scale and trainer.scaler.clean_steps == clean
  }

  expect events == trainer.log.events.map(event => {
    (event.batch, event.was_skipped, event.before.value(), event.after.value())
  })
}

// Pending steps.

test "a step that another has overtaken is never applied" {
  sim.allow_panics(1)
  expect tasks.isolated(() => {
    var trainer = line_trainer(Optimizer.adam(), Scaling(64.0))
    overtaken = trainer.begin_step(small_batch())
    _ = trainer.step(point(2.0, 1.0)) catch _ {}
    trainer.finish_step(overtaken)
  }) fails tasks.StopReport { .. }
}

test "a step is never applied to another trainer's weights, or to other layers" {
  (activation, weight) = each((Activation.identity, F32(1)), (:identity, 1e-45), (:tanh, 0.0))
  var network = line(activation)
  network.set_weights([weight, 0.0])
  first = line_trainer(Optimizer.sgd(0.25), Scaling(64.0))
  other = Trainer(network, Optimizer.sgd(0.25), Scaling(64.0))

  sim.allow_panics(1)
  expect tasks.isolated(() => {
    var second = copy other
    second.finish_step(first.begin_step(small_batch()))
  }) fails tasks.StopReport { .. }
}

test "a copy of a trainer can finish its step, until they've taken different ones" {
  var trainer = line_trainer(Optimizer.sgd(0.25), Scaling(64.0)), twin = copy trainer
  _ = twin.finish_step(trainer.begin_step(point(3.0, 1.0)))
  expect twin.network.weights == [1.5, 0.5] and trainer.network.weights == [0.0, 0.0]

  _ = trainer.step(small_batch())
  pending = trainer.begin_step(small_batch())
  can_finish = (trainer.can_finish(pending), twin.can_finish(pending))
  _ = trainer.finish_step(pending)
  expect can_finish == (true, false)
}

test "networks that only differ in how they were described are equal, and share their steps" {
  flat = Network(Shape { channels: 2 }, [Layer.dense(1)])
  wide = Network(Shape { width: 2, channels: 1 }, [Layer.dense(1)])
  expect flat.architecture != wide.architecture and flat == wide

  first = Trainer(flat, Optimizer.adam(), Scaling(64.0))
  var second = Trainer(wide, Optimizer.adam(), Scaling(64.0))
  batch = Batch { inputs: [1.0, 2.0], targets: :values([1.0]) }
  expect not second.finish_step(first.begin_step(batch)).was_skipped
}

test "a trainer whose weights aren't numbers still finishes its own step" {
  var trainer = line_trainer(Optimizer.adam(), Scaling(1.0))
  trainer.network.edit_value(network => {
    var moments = Moments { first: [F32.nan(), 0.0], second: [0.0, 0.0] }
    network.update(trainer.optimizer, edit moments, gradients.zeros(2), trainer.scaler.scale, 1)
  })

  expect trainer.network.weights[0].is_nan()
  expect trainer.finish_step(trainer.begin_step(small_batch())).was_skipped
}
