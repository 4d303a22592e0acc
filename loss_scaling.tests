import json
import sim
import system { FakeDisk }
import ./demo/recipes
import ./src/samples {
  Unreadable, big_batch, empty_batch, huge_batch, line, line_trainer, point, small_batch,
  usual_trainer,
}

fn xor_network() -> Network {
  Network(Shape { channels: 2 }, [Layer.dense(8, :tanh), Layer.dense(2)], seed: 1)
}

fn xor_batch() -> Batch {
  Batch { inputs: [0.0, 0.0, 0.0, 1.0, 1.0, 0.0, 1.0, 1.0], targets: :classes([0, 1, 1, 0]) }
}

fn xor_run(batches: Int, scaling: Scaling) -> Run {
  train(
    xor_network(),
    n => if n < batches { xor_batch() } else { none },
    Optimizer.adam(0.05),
    scaling,
  )
}

fn trainer_at_floor() -> Trainer { line_trainer(Optimizer.sgd(0.25), Scaling(1.0)) }

type FloorExponent = Int where -6 <= it <= 3
type Move = small | big | huge | floor(FloorExponent)
type Moves = List<Move> where it.size <= 40

// Whole runs.

test "a run that starts with too large a scale backs off, learns, and grows the scale again" {
  run = xor_run(200, Scaling(16_777_216.0, growth_interval: 20))
  scores = run.network.predict(xor_batch().inputs)
  expect scores.chunks(2).map(pair => pair[1] > pair[0]) == [false, true, true, false]
  expect "{run.log.events[0]}" == "batch 0: skipped, scale 2^24 -> 2^23"
  expect run.log.events.any(event => not event.was_skipped) and run.log.batch_count == 200
}

test "a run with no batches changes nothing" {
  run = xor_run(0, Scaling(8.0))
  expect run.network.weights == xor_network().weights and run.log.events.is_empty()
}

test "a run asks for each batch once, in order, and ends as the same steps taken by hand do" {
  targets: List<F32> = [1.0, 1e9, -2.0, 0.5, 1e9, 1e9, 3.0, -1.0]
  batches = targets.map(y => Batch { inputs: [1.0, y / 4.0], targets: :values([y, -y]) })
  scaling = Scaling(64.0, growth_interval: 2)
  var by_hand = Trainer(xor_network(), Optimizer.adam(0.05), scaling), asked = List<Int>()
  for batch in batches { _ = by_hand.step(batch) }

  run = train(xor_network(), number => {
    asked.push(number)
    batches.get(asked.size - 1)
  }, Optimizer.adam(0.05), scaling)

  expect asked == [0, 1, 2, 3, 4, 5, 6, 7, 8] and by_hand.applied_steps == 5
  expect run.log == by_hand.log and run.network.weights == by_hand.network.weights
}

test "a run is replayed from its saved log, and compared" {
  run = xor_run(60, Scaling(1_048_576.0, growth_interval: 7))
  saved = json.decode<RunLog>(json.encode(run.log))
  replay = xor_run(saved.batch_count, saved.scaling)
  expect replay.log == saved and replay.log.first_difference(saved) is none
  expect replay.network.weights.map(w => w.bits()) == run.network.weights.map(w => w.bits())

  first_growth = run.log.events.first_where(event => not event.was_skipped)?.batch
  slower = xor_run(60, Scaling(1_048_576.0, growth_interval: 8))
  expect first_growth is not none and slower.log.first_difference(saved) == first_growth
}

test "gradients that vanish at a scale of 1 start to count once the scale has grown" {
  batches = List.filled(100, point(1.0, 1e-9))
  sgd = Optimizer.sgd(0.125)

  fixed = train(line(), n => batches.get(n), sgd, Scaling(1.0, ceiling: 1.0))
  expect fixed.network.weights == [0.0, 0.0]

  dynamic = train(line(), n => batches.get(n), sgd, Scaling(1.0, growth_interval: 2))
  expect dynamic.network.predict([1.0])[0].is_near(1e-9, 1e-13)
}

test "a run that overflows a few times at the floor goes on, and logs every skip" {
  batches = List.filled(4, Batch { inputs: [1.0, 1.0], targets: :values([1e9, 1e9]) })
  run = train(xor_network(), n => batches.get(n), Optimizer.adam(), Scaling(4.0))
  expect run.network.weights == xor_network().weights
  expect run.log.events.map(event => event.after.value()) == [2.0, 1.0, 1.0, 1.0]
}

test "a trainer can carry on after a bad batch, or a failure of its source" {
  scaling = Scaling(1_048_576.0, growth_interval: 3)
  var trainer = Trainer(xor_network(), Optimizer.adam(0.05), scaling)
  empty = Batch { inputs: [], targets: :classes([]) }
  expect trainer.train(n => if n < 6 { xor_batch() } else { empty }) fails :bad_batch(6, :empty)
  expect trainer.train(n => if n < 9 {
    xor_batch()
  } else {
    fail Unreadable {}
  }) fails Unreadable {}

  trainer.train(n => if n < 20 { xor_batch() } else { none })

  unbroken = xor_run(20, scaling)
  expect trainer.log == unbroken.log and trainer.network.weights == unbroken.network.weights
}

test "weights that grow to infinity are reported, even on the last step" {
  batches = List.filled(each(1, 50), Batch { inputs: [1.0, 1.0], targets: :values([99.0, 99.0]) })
  var trainer = Trainer(xor_network(), Optimizer.sgd(1e38), Scaling(1.0))
  expect trainer.train(n => batches.get(n)) fails :diverged
  expect trainer.log.batch_count == min(batches.size, 2)
}

test "a run with checkpoints returns what `train` does, and what it saves can be opened"
    with Fs, Disk, FileInfo, FileControl = FakeDisk.new() {
  (folder, adam) = (grants.fake_folder(), Optimizer.adam(0.05))
  scaling = Scaling(1_048_576.0, growth_interval: 7)
  for count in [13, 30] {
    batches = List.filled(count, xor_batch())
    run = train_with_checkpoints(
      xor_network(),
      n => batches.get(n),
      adam,
      scaling,
      folder,
      "xor",
      5,
    )
    expect run == xor_run(count, scaling)

    save(open_trainer(folder.readable, "xor"), folder, "copy")
    expect open_network(folder.readable, "copy") == run.network
  }
}

// Stalls.

test "a run stops at its 100th skip at the floor" {
  var last_asked = -1
  _ = train(line(), number => {
    last_asked = number
    if number < 1000 { big_batch() } else { none }
  }, Optimizer.adam(), Scaling(65_536.0)) catch TrainingError.stalled(number, network, log) {
    // Batches 0 to 15 lower the scale to the floor.
    expect number == 115 and last_asked == 115 and network.weights == [0.0, 0.0]
    expect log.batch_count == 116 and log.events.count(event => event.was_skipped) == 116
    return
  }

  panic("the run succeeded")
}

test "a run that ends after 99 skips at the floor succeeds" {
  batches = List.filled(115, big_batch())
  expect train(line(), n => batches.get(n), Optimizer.adam(), Scaling(65_536.0)) succeeds
}

test "an applied step restarts the row of skips, and a stall keeps its weights" {
  batches = List.filled(99, big_batch()) + [small_batch()] + List.filled(100, big_batch())
  shorter = train(line(), n => batches[..199].get(n), Optimizer.sgd(0.25), Scaling(1.0))
  expect shorter.network.weights == [0.5, 0.5]

  _ = train(line(), n => batches.get(n), Optimizer.sgd(0.25), Scaling(1.0)) catch failure {
    :stalled(number, network, log) = failure else panic("{failure}")
    expect number == 199 and network.weights == [0.5, 0.5]
    expect log.batch_count == 200 and log.events.count(event => event.was_skipped) == 199
    expect "{failure}"
      == "stalled at batch 199: lower the floor or the learning rate, or normalize the data"
    return
  }

  panic("the run succeeded")
}

test "a stall spans a trainer's stages, and lasts until a step is applied" {
  var trainer = trainer_at_floor()
  for _ in 0..60 { _ = trainer.step(big_batch()) }
  expect trainer.step(empty_batch()) fails :empty
  expect not trainer.is_stalled()

  expect trainer.train(_ => big_batch()) fails :stalled(99, _, _)
  expect trainer.train(_ => big_batch()) fails :stalled(100, _, _)
  expect trainer.train(_ => none) fails :stalled(100, _, _)

  trainer.train(n => if n == 101 { small_batch() } else { none })
  expect not trainer.is_stalled() and trainer.network.weights == [0.5, 0.5]
  expect trainer.log.batch_count == 102
}

test "steps that are taken by hand go on through a stall, and their log still opens" {
  var trainer = trainer_at_floor()
  for count in 1..=150 {
    expect trainer.step(big_batch()).was_skipped
    expect trainer.is_stalled() == (count >= 100)
  }

  expect json.decode<RunLog>(json.encode(trainer.log)) == trainer.log
}

test "a weight that isn't finite, a refused batch and a source's failure all come before a stall" {
  var stalled = trainer_at_floor(), diverged = line_trainer(Optimizer.sgd(3e38), Scaling(1.0))
  _ = diverged.step(small_batch())
  for _ in 0..each(99, 100) { _ = diverged.step(big_batch()) }
  expect diverged.train(_ => big_batch()) fails :diverged
  expect diverged.is_stalled()
  expect diverged.train(_ => none) fails :diverged

  for _ in 0..100 { _ = stalled.step(big_batch()) }
  expect stalled.train(_ => empty_batch()) fails :bad_batch(100, :empty)
  expect stalled.train(_ => fail Unreadable {}) fails Unreadable {}
  expect stalled.is_stalled()
}

test "a stall keeps its own weights and log while its trainer goes on" {
  var trainer = usual_trainer()
  batches = List.filled(105, big_batch())
  trainer.train(n => batches.get(n)) catch :stalled(_, network, log) {
    trainer.lower_floor(trainer.floor().value() / 16.0)
    trainer.train(n => batches.get(n))
    expect network.weights == [0.0, 0.0] and log.events.size == 102 and log.lowerings.is_empty()
  }

  expect trainer.network.weights == [24_992.0, 1.25] and trainer.floor().exponent == -4
}

// Some batches that overflow, and then perhaps one that doesn't. Many add up to about 100.
data Stretch { skips: Skips, ends_clean: Bool, way: Way }

table Skips | count: Size {
  zero      | 0
  one       | 1
  two       | 2
  half      | 50
  almost    | 98
  plenty    | 103
}

type Way = by_step | by_halves | by_train
type Stretches = List<Stretch> where it.size <= 8

test "a trainer stalls on 100 skips in a row at the floor, however its steps are taken" (
  stretches: Stretches,
) {
  // At a learning rate of 0, the small batch is always applied, and the big one never is.
  scaling = Scaling(each(0.5, 2.0), floor: 0.5, ceiling: 4.0, growth_interval: each(1, 2))
  var trainer = line_trainer(Optimizer.sgd(0.0), scaling), by_hand = copy trainer, row = 0
  for stretch in stretches {
    batches = List.filled(stretch.skips.count, big_batch())
      + List.filled(Int(stretch.ends_clean), small_batch())

    for batch in batches {
      was_at_floor = by_hand.scaler.scale == scaling.floor
      row = if by_hand.step(batch).was_skipped and was_at_floor { row + 1 } else { 0 }
      if row >= 100 and stretch.way is :by_train { break }
    }

    match stretch.way {
      :by_step => for batch in batches { _ = trainer.step(batch) }
      :by_halves => for batch in batches { _ = trainer.finish_step(trainer.begin_step(batch)) }
      :by_train => {
        (first, last) = (trainer.log.batch_count, by_hand.log.batch_count - 1)
        if row >= 100 {
          expect trainer.train(n => batches.get(n - first)) fails :stalled(last, _, _)
        } else {
          trainer.train(n => batches.get(n - first))
        }
      }
    }

    expect trainer.is_stalled() == (row >= 100) and trainer.log == by_hand.log
  }
}

// How many bytes it takes to report that a trainer is still stalled.
fn cost_of_stall(edit trainer: Trainer) -> Int {
  sim.bytes_allocated(() => trainer.train(_ => none) catch :stalled(_, _, _) {})
}

test "a stall costs no more after a long row of skips than after a short one" {
  var trainer = trainer_at_floor()
  for _ in 0..100 { _ = trainer.step(big_batch()) }
  at_first = cost_of_stall(edit trainer)
  for _ in 0..900 { _ = trainer.step(big_batch()) }
  expect trainer.is_stalled() and cost_of_stall(edit trainer) == at_first
}

test "whatever a trainer has been through, a stall allocates nothing but its list of lowerings" (
  moves: Moves,
  skips: u8,
) {
  var trainer = line_trainer(Optimizer.sgd(1e-12), Scaling(2.0, floor: 2.0, growth_interval: 2))
  for move in moves {
    match move {
      :floor(exponent) => trainer.lower_floor(2.0.powi(exponent)) catch :higher {}
      :small => _ = trainer.step(small_batch())
      :big => _ = trainer.step(big_batch())
      :huge => _ = trainer.step(huge_batch())
    }
  }

  while not trainer.is_stalled() { _ = trainer.step(huge_batch()) }
  for _ in 0..skips { _ = trainer.step(huge_batch()) }
  expect cost_of_stall(edit trainer) <= 16 * trainer.log.lowerings.size
}

// Lowering the floor.

test "once the floor is lowered, overflows halve the scale as far as the new one" {
  var trainer = usual_trainer()
  for _ in 0..2 { expect trainer.step(big_batch()).was_skipped }
  expect trainer.scaler.scale.value() == 1.0 and trainer.floor().value() == 1.0

  trainer.lower_floor(0.25)
  expect trainer.scaler.scale.value() == 1.0 and trainer.floor().value() == 0.25
  for halved in [F32(0.5), 0.25] {
    expect trainer.step(big_batch()).was_skipped and trainer.scaler.scale.value() == halved
  }

  expect not trainer.step(big_batch()).was_skipped and trainer.network.weights == [24_992.0, 1.25]
}

test "lowering the floor isn't a step, and a pending one can still be finished" {
  var trainer = usual_trainer()
  for _ in 0..2 { _ = trainer.step(small_batch()) }

  var early = copy trainer
  pending = early.begin_step(small_batch())
  _ = early.lower_floor(0.25) catch _ {}
  _ = early.finish_step(pending)

  trainer.lower_floor(0.25)
  expect trainer.network.weights == [0.5, 0.5] and trainer.moments.first == [-2.0, -2.0]
  expect trainer.applied_steps == 2 and trainer.log.batch_count == 2
  expect trainer.scaler.scale.value() == 4.0 and trainer.scaler.clean_steps == 2

  _ = trainer.step(small_batch())
  expect trainer.network.weights == [0.625, 0.625] and trainer.scaler.scale.value() == 8.0
  expect early == trainer
}

test "a pending step that overflows is finished under the new floor" {
  var trainer = trainer_at_floor()
  pending = trainer.begin_step(big_batch())
  _ = trainer.lower_floor(0.25) catch _ {}
  expect trainer.finish_step(pending).was_skipped and trainer.scaler.scale.value() == 0.5
}

test "a trainer stalls at its new floor" {
  var trainer = usual_trainer()
  trainer.lower_floor(0.5)
  expect trainer.train(_ => big_batch()) fails :stalled(102, _, _)
  expect trainer.log.events[..4].map(event => event.after.value()) == [2.0, 1.0, 0.5, 0.5]
}

test "a lower floor ends a stall, and skips at the old one don't count toward the next" {
  var trainer = usual_trainer()
  expect trainer.train(_ => big_batch()) fails :stalled(101, _, _)
  trainer.lower_floor(1.0)
  expect trainer.is_stalled()

  trainer.lower_floor(0.5)
  expect not trainer.is_stalled()
  expect trainer.train(_ => none) succeeds
  expect trainer.train(_ => big_batch()) fails :stalled(202, _, _)

  trainer.lower_floor(0.25)
  trainer.train(n => if n < 205 { big_batch() } else { none })
  expect trainer.network.weights == [24_992.0, 1.25]
}

test "a very low floor lets the scale sink until gradients vanish, and the run still succeeds" {
  (floor, learned, growth) =
    each((0.5.powi(48), F32(0), "2^-48 -> 2^-47"), (1.0, 0.5, "2^0 -> 2^1"))
  batches = List.filled(60, point(1e20, 1e20)) + List.filled(2000, small_batch())

  run = train(line(), n => batches.get(n), Optimizer.sgd(0.125), Scaling(1024.0, floor))
  expect run.network.weights == [learned, learned] and run.log.events.size == 61
  expect "{run.log.events[60]}" == "batch 2059: applied, scale {growth}"
}

test "a run whose floor is lowered agrees with the spec's words, and is replayed from its log" (
  moves: Moves,
) {
  (sgd, scaling) = (Optimizer.sgd(1e-12), Scaling(2.0, floor: 2.0, growth_interval: 2))
  var trainer = line_trainer(sgd, scaling), batches = List<Batch>()
  var scale = 2.0, floor = 2.0, clean = 0
  for move in moves {
    if move is :floor(exponent) {
      wanted = 2.0.powi(exponent)
      if wanted > floor {
        expect trainer.lower_floor(wanted) fails :higher
      } else {
        trainer.lower_floor(wanted)
        floor = wanted
      }
    } else {
      batch = match move {
        :small => small_batch()
        :big => big_batch()
        else => huge_batch()
      }

      batches.push(batch)
      (scale, clean) = if trainer.step(batch).was_skipped {
        (max(scale / 2.0, floor), 0)
      } else if clean == 1 {
        (scale * 2.0, 0)
      } else {
        (scale, clean + 1)
      }
    }

    expect F64(trainer.floor().value()) == floor and F64(trainer.scaler.scale.value()) == scale
    expect trainer.scaler.clean_steps == clean
  }

  log = json.decode<RunLog>(json.encode(trainer.log))
  expect recipes.replayed(line(), sgd, batches, log) == trainer
}

// Messages.

test "a failure's message says what's wrong, and where" {
  layer = BadNetwork.bad_layer(2, :kernel_exceeds_input)
  expect "{layer}" == "layer 2 can't be built: its kernel is larger than its padded input"

  batch = TrainingError.bad_batch(7, :bad_inputs(:partial_example(5, 2)))
  expect "{batch}" == "batch 7 was refused: 5 inputs don't divide into examples of 2"
  expect "{BadBatch.wrong_target_count(4, 3)}" == "the batch needs 4 targets, and has 3"
  expect "{BadWeights.wrong_count(4, 3)}" == "the network has 4 weights, and not 3"
  expect "{BadScaling.bad_floor}" == "the floor has to be a power of two from 2^-48 to 2^125"
  expect "{FloorError.bad_floor}" == "the floor has to be a power of two from 2^-48 to 2^125"
  expect "{FloorError.higher}" == "the floor can be lowered, but not raised"
  expect "{BadOptimizer.bad_epsilon}" == "epsilon has to be finite and at least 1e-15"
}

test "a checkpoint's failure says what's wrong" {
  expect "{CheckpointError.another_run(:starting_weights)}"
    == "the checkpoint is of a run with other starting weights"
  expect "{CheckpointError.refused(:unknown_version(2))}"
    == "the checkpoint is in version 2 of the format, which is unknown"
}

fn message_of<R, E: Shown>(call: fn() -> R fails E) -> Text {
  _ = call() catch failure { return "{failure}" }
  panic("it succeeded")
}

test "a bad interval, a missing or empty checkpoint and a diverged run each say what's wrong"
    with Fs, Disk, FileInfo, FileControl = FakeDisk.new() {
  (folder, sgd, scaling) = (grants.fake_folder(), Optimizer.sgd(0.125), Scaling(4.0))
  expect message_of(() => train_with_checkpoints(line(), _ => none, sgd, scaling, folder, "run", 0))
    == "the interval between checkpoints has to be at least 1"
  expect message_of(() => open_trainer(folder.readable, "run")) == "the checkpoint doesn't exist"

  Fs.files["run"] = []
  expect message_of(() => open_trainer(folder.readable, "run"))
    == "the checkpoint is damaged, or isn't one"

  var diverging = line_trainer(Optimizer.sgd(3e38), scaling)
  expect message_of(() => diverging.train(_ => small_batch()))
    == "a weight grew too large for an F32, so the learning rate is far too high"
  expect message_of(() => save(diverging, folder, "run"))
    == "the trainer wasn't saved, since a weight grew too large for an F32"
}
