// README.md's ways to go on after a stall and to replay a run, as code that can be tested and
// timed. recipes.tests checks that it has the same lines.
import loss_scaling { Batch, Network, Optimizer, RunLog, Trainer }

pub fn train_past_a_stall(edit trainer: Trainer, source: fn(Int) -> Batch?) {
  trainer.train(source) catch :stalled(_, _, _) {}
  if trainer.is_stalled() {
    trainer.lower_floor(trainer.floor().value() / 16.0)
    trainer.train(source)
  }
}

pub fn replayed(network: Network, optimizer: Optimizer, batches: [Batch], log: RunLog) -> Trainer {
  var replay = Trainer(network, optimizer, log.scaling)
  for number in 0..=log.batch_count {
    for lowering in log.lowerings {
      if lowering.batch == number { replay.lower_floor(lowering.floor.value()) }
    }

    if number < log.batch_count { _ = replay.step(batches[number]) }
  }

  replay
}
