// README.md's way to go on after a stall, as code that can be tested and timed.
// recipes.tests checks that it has the same lines.
import loss_scaling { Batch, Trainer }

pub fn train_past_a_stall(edit trainer: Trainer, source: fn(Int) -> Batch?) {
  trainer.train(source) catch :stalled(_, _, _) {}
  if trainer.is_stalled() {
    trainer.lower_floor(trainer.floor().value() / 16.0)
    trainer.train(source)
  }
}
