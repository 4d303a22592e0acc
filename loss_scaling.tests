import json

fn xor_network() -> Network {
  Network(Shape { channels: 2 }, [Layer.dense(8, :tanh), Layer.dense(2)], seed: 1)
}

fn xor_batch() -> Batch {
  Batch { inputs: [0.0, 0.0, 0.0, 1.0, 1.0, 0.0, 1.0, 1.0], targets: :classes([0, 1, 1, 0]) }
}

fn xor_run(batches: Int, scaling: Scaling) -> Run {
  train(
    xor_network(),
    n => if n < batches { xor_batch() } else { none },
    Optimizer.adam(0.05),
    scaling,
  )
}

test "a run that starts with too large a scale backs off, learns, and grows the scale again" {
  run = xor_run(200, Scaling(16_777_216.0, growth_interval: 20))
  scores = run.network.predict(xor_batch().inputs)
  expect scores.chunks(2).map(pair => pair[1] > pair[0]) == [false, true, true, false]
  expect "{run.log.events[0]}" == "batch 0: skipped, scale 2^24 -> 2^23"
  expect run.log.events.any(event => not event.was_skipped) and run.log.batch_count == 200
}

test "a run is replayed from its saved log, and compared" {
  run = xor_run(60, Scaling(1_048_576.0, growth_interval: 7))
  saved = json.decode<RunLog>(json.encode(run.log))
  replay = xor_run(saved.batch_count, saved.scaling)
  expect replay.log == saved and replay.log.first_difference(saved) is none
  expect replay.network.weights.map(w => w.bits()) == run.network.weights.map(w => w.bits())

  first_growth = run.log.events.first_where(event => not event.was_skipped)?.batch
  slower = xor_run(60, Scaling(1_048_576.0, growth_interval: 8))
  expect first_growth is not none and slower.log.first_difference(saved) == first_growth
}

test "with no batches, nothing changes" {
  run = xor_run(0, Scaling(8.0))
  expect run.network.weights == xor_network().weights and run.log.events.is_empty()
}

test "gradients that vanish at a scale of 1 start to count once the scale has grown" {
  var network = Network(Shape { channels: 1 }, [Layer.dense(1)])
  network.set_weights([0.0, 0.0])
  batches = List.filled(100, Batch { inputs: [1.0], targets: :values([1e-9]) })
  sgd = Optimizer.sgd(0.125)

  fixed = train(network, n => batches.get(n), sgd, Scaling(1.0, ceiling: 1.0))
  expect fixed.network.weights == [0.0, 0.0]

  dynamic = train(network, n => batches.get(n), sgd, Scaling(1.0, growth_interval: 2))
  expect dynamic.network.predict([1.0])[0].is_near(1e-9, 1e-13)
}

test "a run that overflows at the floor goes on, and logs every skip" {
  batches = List.filled(4, Batch { inputs: [1.0, 1.0], targets: :values([1e9, 1e9]) })
  run = train(xor_network(), n => batches.get(n), Optimizer.adam(), Scaling(4.0))
  expect run.network.weights == xor_network().weights
  expect run.log.events.map(event => event.after.value()) == [2.0, 1.0, 1.0, 1.0]
}

test "a run asks for each batch once, in order, and ends as the same steps taken by hand do" {
  targets: List<F32> = [1.0, 1e9, -2.0, 0.5, 1e9, 1e9, 3.0, -1.0]
  batches = targets.map(y => Batch { inputs: [1.0, y / 4.0], targets: :values([y, -y]) })
  scaling = Scaling(64.0, growth_interval: 2)
  var by_hand = Trainer(xor_network(), Optimizer.adam(0.05), scaling), asked = List<Int>()
  for batch in batches { _ = by_hand.step(batch) }

  run = train(xor_network(), number => {
    asked.push(number)
    batches.get(asked.size - 1)
  }, Optimizer.adam(0.05), scaling)

  expect asked == [0, 1, 2, 3, 4, 5, 6, 7, 8] and by_hand.applied_steps == 5
  expect run.log == by_hand.log and run.network.weights == by_hand.network.weights
}

data Unreadable {}

test "a trainer can carry on after a bad batch, or a failure of its source" {
  scaling = Scaling(1_048_576.0, growth_interval: 3)
  var trainer = Trainer(xor_network(), Optimizer.adam(0.05), scaling)
  empty = Batch { inputs: [], targets: :classes([]) }
  expect trainer.train(n => if n < 6 { xor_batch() } else { empty }) fails :bad_batch(6, :empty)
  expect trainer.train(n => if n < 9 {
    xor_batch()
  } else {
    fail Unreadable {}
  }) fails Unreadable {}

  trainer.train(n => if n < 20 { xor_batch() } else { none })

  unbroken = xor_run(20, scaling)
  expect trainer.log == unbroken.log and trainer.network.weights == unbroken.network.weights
}

test "weights that grow to infinity are reported, even on the last step" {
  batches = List.filled(each(1, 50), Batch { inputs: [1.0, 1.0], targets: :values([99.0, 99.0]) })
  var trainer = Trainer(xor_network(), Optimizer.sgd(1e38), Scaling(1.0))
  expect trainer.train(n => batches.get(n)) fails :diverged
  expect trainer.log.batch_count == min(batches.size, 2)
}

// One weight and one bias, which both start at zero.
fn line() -> Network {
  var network = Network(Shape { channels: 1 }, [Layer.dense(1)])
  network.set_weights([0.0, 0.0])
  network
}

// On the line, this one overflows at any scale from 1 up.
fn big_batch() -> Batch { Batch { inputs: [20_000.0], targets: :values([5.0]) } }

test "a run stops at its 100th skip at the floor" {
  var last_asked = -1
  expect train(line(), number => {
    last_asked = number
    if number < 1000 { big_batch() } else { none }
  }, Optimizer.adam(), Scaling(65_536.0)) fails _

  // Batches 0 to 15 lower the scale to the floor.
  expect last_asked == 115
}

test "a failure's message says what's wrong, and where" {
  layer = BadNetwork.bad_layer(2, :kernel_exceeds_input)
  expect "{layer}" == "layer 2 can't be built: its kernel is larger than its padded input"

  batch = TrainingError.bad_batch(7, :bad_inputs(:partial_example(5, 2)))
  expect "{batch}" == "batch 7 was refused: 5 inputs don't divide into examples of 2"
  expect "{BadBatch.wrong_target_count(4, 3)}" == "the batch needs 4 targets, and has 3"
  expect "{BadWeights.wrong_count(4, 3)}" == "the network has 4 weights, and not 3"
  expect "{BadScaling.bad_floor}" == "the floor has to be a power of two from 2^-48 to 2^125"
  expect "{BadOptimizer.bad_epsilon}" == "epsilon has to be finite and more than 0"
}
