// Trains small networks on the CPU with half-precision gradients, under dynamic loss scaling.
//
// Call `train` for a whole run, or make a `Trainer` to take the steps yourself. A run that has to
// survive a restart calls `train_with_checkpoints`.

pub module

// A panic would lose a long run, so every index, size and sum in the package has to be proved.
must only panic explicitly

import grants { Readable, Writable }
import ./src/batch
import ./src/checkpoint
import ./src/layer
import ./src/network
import ./src/optimizer
import ./src/resumable
import ./src/run_log
import ./src/scale
import ./src/scaler
import ./src/stage
import ./src/trainer

// The trained weights are `network.weights`.
pub data Run { network: Network, log: RunLog }

// Takes a step for each of `source(0)`, `source(1)` and so on, until the source returns none. The
// same arguments always give the same run, to the last bit. If the run stalls, the failure holds
// its weights and its log.
pub fn train<E>(
  take network: Network,
  source: fn(Int) -> Batch? fails E,
  optimizer: Optimizer,
  scaling: Scaling,
) -> Run fails TrainingError | E {
  // It's one call of `Trainer.train` on a new trainer, whose weights and log it returns.
  claim before Trainer.train(started, _) {
    identical(started, Trainer(old network, optimizer, scaling))
  }

  claim fails == Trainer.train failed _
  claim if succeeds {
    Trainer.train.calls.size == 1
      and every Trainer.train(ended, _) returned _ {
        identical(result.network, ended.network.value) and result.log == ended.log
      }
  }

  claim if succeeds { not result.log.ends_in_stall() }
  claim if not trainer.fetch failed _ and not Trainer.step failed _ {
    every Trainer.train(ended, _) failed _ {
      (fails TrainingError.stalled(_, _, _)) == not ended.has_diverged()
    }
  }

  // Unless the source failed, a stall is that trainer's, and holds its weights and its whole log.
  claim if not trainer.fetch failed _ and fails TrainingError.stalled(number, kept, whole_log) {
    every Trainer.train(ended, _) failed _ {
      ended.is_stalled()
        and number == ended.log.batch_count - 1
        and identical(kept, ended.network)
        and whole_log == ended.log
    }
  }

  var trainer = Trainer(network, optimizer, scaling)
  trainer.train(source)
  log = trainer.log
  Run { network: trainer.into_network(), log }
}

// Like `train`, but it goes on from the checkpoint `name` in `folder` if there is one. It saves
// that when it starts afresh, whenever its count of batches reaches a multiple of `interval`, and
// when it ends, unless it has stalled. After a step that was skipped at the floor, the interval's
// save waits for one that's applied. Its saves can go on until 5 s after a deadline or a cancel.
//
// It refuses another run's checkpoint, but can't tell whether the batches are the same. If only its
// floor differs, and is lower than the checkpoint's, it lowers that and saves.
pub fn train_with_checkpoints<E>(
  take network: Network,
  source: fn(Int) -> Batch? fails E,
  optimizer: Optimizer,
  scaling: Scaling,
  folder: Writable,
  name: Str,
  interval: Int,
) -> Run fails CheckpointError | TrainingError | E uses files {
  claim if succeeds {
    not result.log.ends_in_stall()
      and last resumable.train returned trained
      and identical(result.network, trained.network.value)
      and result.log == trained.log
  } except [source]

  ended = resumable.train(network, source, optimizer, scaling, folder, name, interval)
  log = ended.log
  Run { network: ended.into_network(), log }
}

// Writes a checkpoint of the trainer to the file `name` in `folder`. If that fails or is killed,
// the file holds what it held before or the whole new checkpoint. A pending step isn't saved.
pub fn save(trainer: Trainer, folder: Writable, name: Str) fails SaveError uses files {
  checkpoint.save(trainer, folder, name)
}

// Returns the trainer that was saved as the file `name` in `folder`.
pub fn open_trainer(folder: Readable, name: Str) -> Trainer fails BadCheckpoint uses files.read {
  checkpoint.open_trainer(folder, name)
}

// Returns just that trainer's network. It checks the whole checkpoint, but keeps no moments.
pub fn open_network(folder: Readable, name: Str) -> Network fails BadCheckpoint uses files.read {
  checkpoint.open_network(folder, name)
}

// Networks.
pub type Network = network.Network
pub type Shape = layer.Shape
pub type Layer = layer.Layer
pub type Window = layer.Window
pub type Activation = layer.Activation

// What they're trained with.
pub type Batch = batch.Batch
pub type Targets = batch.Targets
pub type Optimizer = optimizer.Optimizer
pub type Scaling = scaler.Scaling
pub type Scale = scale.Scale
pub type Exponent = scale.Exponent

// A run, step by step.
pub type Trainer = trainer.Trainer
pub type PendingStep = trainer.PendingStep
pub type StepReport = trainer.StepReport
pub type Moments = optimizer.Moments
pub type Scaler = scaler.Scaler
pub type RunLog = run_log.RunLog
pub type Event = run_log.Event
pub type Lowering = run_log.Lowering

// Failures.
pub type BadNetwork = network.BadNetwork
pub type BadLayer = stage.BadLayer
pub type BadWeights = network.BadWeights
pub type BadInputs = batch.BadInputs
pub type BadBatch = batch.BadBatch
pub type BadOptimizer = optimizer.BadOptimizer
pub type BadScaling = scaler.BadScaling
pub type FloorError = trainer.FloorError
pub type TrainingError = trainer.TrainingError
pub type SaveError = checkpoint.SaveError
pub type BadCheckpoint = checkpoint.BadCheckpoint
pub type CheckpointError = resumable.CheckpointError
pub type Difference = resumable.Difference
