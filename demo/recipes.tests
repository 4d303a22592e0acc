import json
import loss_scaling { BadBatch, Layer, Scaling, Shape }
import sim
import ../src/samples { big_batch, huge_batch, line, line_trainer, point, small_batch }

const readme: [u8] = embed "../README.md"
const recipes: [u8] = embed "recipes.stet"

// Returns the lines of one of README.md's samples, as they'd be in a function.
fn sample_with(words: Str) -> Text {
  text = readme.utf8_lossy()
  sample = text.split_text("```")
      .first_where(block => { block.starts_with("stet\n") and block.contains(words) })
    else panic("README.md has no sample with {words}")

  sample.lines()[1..].map(code => if code.is_empty() { "\n" } else { "  {code}\n" }).join("")
}

test "README.md shows the code that's tested here" {
  expect recipes.contains("\{\n{sample_with("catch :stalled")}\}\n")
  expect recipes.contains("\{\n{sample_with("var replay")}\n  replay\n\}\n")
}

// Some batches that are applied, a row that overflows at any scale, and some more that are applied.
data Rough { before: Few, overflows: Overflows, after: Few }

type Few = Int where 1 <= it <= 8
type Overflows = Int where 100 <= it <= 200

const width = 24

fn Rough.batch(self, number: Int) -> Batch? {
  if number == @before + @overflows + @after { return none }

  input: F32 = if @before <= number < @before + @overflows { 1e20 } else { 0.01 }
  Batch { inputs: List.filled(width, input), targets: :values(List.filled(width, F32(1))) }
}

// The way out has to allocate what the steps alone do, give or take less than a byte a weight.
fn Rough.expect_no_copies(self, optimizer: Optimizer) {
  network = Network(Shape { channels: width }, [Layer.dense(width)])
  var trainer = Trainer(network, optimizer, Scaling(1.0))
  var by_hand = Trainer(network, optimizer, Scaling(1.0))
  way_out = sim.bytes_allocated(() => train_past_a_stall(edit trainer, n => @batch(n)))
  steps = sim.bytes_allocated(() => {
    while @batch(by_hand.log.batch_count) is some(batch) { _ = by_hand.step(batch) }
  })

  expect trainer.log.batch_count == @before + @overflows + @after
  expect trainer.applied_steps == @before + @after and trainer.floor().exponent == -4
  expect way_out - steps < network.weights.size
}

test "the way out of a stall makes no copy of the weights" {
  Rough { before: 2, overflows: 100, after: 8 }.expect_no_copies(Optimizer.adam())
}

test "the way out of a stall copies nothing large, wherever the stall comes and however long" (
  rough: Rough,
) {
  set_time_limit(120s)

  rough.expect_no_copies(each(Optimizer.sgd(0.01), Optimizer.adam()))
}

test "a run that went on after its stalls is replayed" {
  (big_count, floor, first_stall) = each((100, 1.0, 101), (150, 0.5, 102))
  (small, sgd) = (small_batch(), Optimizer.sgd(0.125))
  batches = List.filled(2, small) + List.filled(big_count, big_batch()) + List.filled(10, small)

  var trainer = line_trainer(sgd, Scaling(1.0)), stalls = List<Int>()
  trainer.train(n => batches[..2].get(n))
  trainer.lower_floor(floor)
  while trainer.log.batch_count < batches.size {
    trainer.train(n => batches.get(n)) catch :stalled(number, _, _) { stalls.push(number) }
  }

  expect stalls.first() == first_stall and trainer.log.batch_count == big_count + 12
  expect trainer.network.weights == [0.49987793, 0.49987793]
  expect replayed(line(), sgd, batches, trainer.log) == trainer
}

type FloorExponent = Int where -4 <= it <= 1

// A row of skips is short, or else about as long as a stall.
type Move = good | few_skips(Few) | many_skips(Few) | refused | lower(FloorExponent)
type Moves = List<Move> where it.size <= 6

test "any run is replayed, however it went and wherever it ended" (
  moves: Moves,
  unused_batches: Bool,
) {
  // The second learning rate makes the run diverge.
  optimizer = Optimizer.sgd(each(0.125, 3e38), momentum: 0.5)
  var trainer = line_trainer(optimizer, Scaling(2.0, floor: 2.0, growth_interval: 2))
  var batches = List<Batch>()
  for move in moves {
    match move {
      :good => batches.push(small_batch())
      :few_skips(count) => batches.grow_by(count, huge_batch())
      :many_skips(count) => batches.grow_by(96 + count, huge_batch())
      :refused => expect trainer.step(point(F32.nan(), 1.0)) fails BadBatch(_)
      :lower(exponent) => trainer.lower_floor(2.0.powi(exponent)) catch :higher {}
    }

    for batch in batches[trainer.log.batch_count..] { _ = trainer.step(batch) }
  }

  if unused_batches { batches.push(small_batch()) }
  replay = replayed(line(), optimizer, batches, json.decode<RunLog>(json.encode(trainer.log)))
  expect replay.log == trainer.log
  expect replay.network.weights.map(w => w.bits()) == trainer.network.weights.map(w => w.bits())
}
