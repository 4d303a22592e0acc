// README.md's ways to go on after a stall and to replay a run, as code that can be tested and
// timed. recipes.tests checks that it has the same lines.
import loss_scaling { Batch, Network, Optimizer, RunLog, Trainer }

pub fn train_past_a_stall(edit trainer: Trainer, source: fn(Int) -> Batch?) {
  trainer.train(source) catch :stalled(_, _, _) {}
  if trainer.is_stalled() {
    trainer.lower_floor(trainer.floor().value() / 16.0)
    trainer.train(source)
  }
}

pub fn replayed(network: Network, optimizer: Optimizer, batches: [Batch], log: RunLog) -> Trainer {
  var replay = Trainer(network, optimizer, log.scaling)
  for lowering in log.lowerings {
    while replay.log.batch_count < lowering.batch {
      _ = replay.step(batches[replay.log.batch_count])
    }

    replay.lower_floor(lowering.floor.value())
  }

  replay.train(number => batches.get(number))
  replay
}
