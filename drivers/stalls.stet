// Takes trainers through stalls, for slow/stalls.sh to time and measure.
//
//     stalls calm|rough     A large trainer, with no stall or led out of one as README.md shows.
//     stalls step|train     300,000 batches that overflow, by steps or by training after each stall.
import loss_scaling { Batch, Layer, Network, Optimizer, Scaling, Shape, Trainer }
import ../demo/recipes

data BadArguments {}

fn large_run(overflows: Size) -> Trainer {
  width = 2800
  network = Network(Shape { channels: width }, [Layer.dense(width)])
  var trainer = Trainer(network, Optimizer.adam(), Scaling(1.0))
  recipes.train_past_a_stall(edit trainer, number => {
    if number == overflows + 10 { return none }

    input: F32 = if 2 <= number < 2 + overflows { 1e20 } else { 0.01 }
    Batch { inputs: List.filled(width, input), targets: :values(List.filled(width, F32(1))) }
  })

  trainer
}

fn long_stall(is_by_steps: Bool) -> Trainer {
  var line = Network(Shape { channels: 1 }, [Layer.dense(1)])
  line.set_weights([0.0, 0.0])
  var trainer = Trainer(line, Optimizer.sgd(0.125), Scaling(1.0))
  (big, count) = (Batch { inputs: [20_000.0], targets: :values([5.0]) }, 300_000)
  while trainer.log.batch_count < count {
    if is_by_steps {
      _ = trainer.step(big)
    } else {
      trainer.train(n => if n < count { big } else { none }) catch :stalled(_, _, _) {}
    }
  }

  trainer
}

fn main() {
  trainer = match Env.args() {
    [way] if way == "calm" => large_run(0)
    [way] if way == "rough" => large_run(100)
    [way] if way == "step" or way == "train" => long_stall(way == "step")
    else => fail BadArguments {}
  }

  Console.print("{trainer.log.batch_count} batches, {trainer.applied_steps} applied")
}
