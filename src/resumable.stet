// A whole run that saves checkpoints as it goes, and starts from the last one.
import bytes
import grants { Readable, Writable }
import io
import ./batch { Batch }
import ./checkpoint { BadCheckpoint }
import ./checkpoint_format { Contents }
import ./header { Header }
import ./network { Architecture, Network }
import ./numbers
import ./optimizer { Optimizer }
import ./run_log { RunLog }
import ./scaler { Scaling }
import ./trainer { Trainer, TrainingError }

pub type CheckpointError =
  | bad_interval
  | refused(BadCheckpoint)
  | another_run(Difference)
  // As in a stall, the network and the log are the trainer's as they stood.
  | not_saved(reason: io.Error, network: Frozen<Network>, log: RunLog)

CheckpointError is Shown {
  fn text(self) -> Text {
    match self {
      :bad_interval => "the interval between checkpoints has to be at least 1"
      :refused(reason) => "{reason}"
      :another_run(difference) => "the checkpoint is of a run with {difference.description}"
      :not_saved(reason, _, _) => "the checkpoint couldn't be written: {reason}"
    }
  }
}

// The first thing that tells a checkpoint's run from this one.
pub table Difference | description: Str {
  layers             | "another input shape or other layers"
  starting_weights   | "other starting weights"
  optimizer          | "other optimizer settings"
  scaling            | "other scaling settings"
}

// What a run starts from, apart from its batches.
data Setup {
  architecture: Architecture,
  starting_checksum: u64,
  optimizer: Optimizer,
  scaling: Scaling,
}

// This takes the network so as to free its weights, before a checkpoint's are read.
fn Setup.of(take network: Network, optimizer: Optimizer, scaling: Scaling) -> Setup {
  starting_checksum = numbers.checksum(network.weights)
  Setup { architecture: network.architecture, starting_checksum, optimizer, scaling }
}

fn Setup.difference(self, header: Header) -> Difference? {
  if header.architecture != @architecture { return :layers }
  if header.starting_checksum != @starting_checksum { return :starting_weights }
  if bytes.encode(header.optimizer) != bytes.encode(@optimizer) { return :optimizer }
  if header.log.scaling != @scaling { return :scaling }
  none
}

// Returns the trainer once its source has run out.
pub fn train<E>(
  take network: Network,
  source: fn(Int) -> Batch? fails E,
  optimizer: Optimizer,
  scaling: Scaling,
  folder: Writable,
  name: Str,
  interval: Int,
) -> Trainer fails CheckpointError | TrainingError | E {
  if interval < 1 { fail CheckpointError.bad_interval }

  var trainer = start(network, optimizer, scaling, folder, name)
  loop {
    has_ended = train_until_due(edit trainer, source, interval) catch failure {
      save(trainer, folder, name)
      fail failure
    }

    save(trainer, folder, name)
    if has_ended { return trainer }
  }
}

// Returns the trainer of the checkpoint, or else a new one, which it has saved.
fn start(
  take network: Network,
  optimizer: Optimizer,
  scaling: Scaling,
  folder: Writable,
  name: Str,
) -> Trainer fails CheckpointError | TrainingError {
  // Opening a link that leads nowhere fails as missing, but the checkpoint may be on a disk that
  // isn't mounted yet. This finds the link itself.
  exists = folder.readable.exists(name) catch reason {
    fail CheckpointError.refused(:unreadable(reason))
  }

  if exists {
    setup = Setup.of(network, optimizer, scaling)
    return resume(setup, folder.readable, name)
  }

  trainer = Trainer(network, optimizer, scaling)
  save(trainer, folder, name)
  trainer
}

fn resume(setup: Setup, folder: Readable, name: Str) -> Trainer fails CheckpointError {
  // Another run's numbers may not fit in memory.
  Contents { header, weights, moments } = checkpoint.load(folder, name, found => {
    if setup.difference(found) is none { :everything } else { :nothing }
  }) catch reason {
    fail :refused(reason)
  }

  if setup.difference(header) is some(difference) { fail :another_run(difference) }
  Trainer.restore(header, weights, moments) else fail :refused(:damaged)
}

// Trains until a step makes the count of batches a multiple of the interval. Returns true if the
// source ran out first.
fn train_until_due<E>(
  edit trainer: Trainer,
  source: fn(Int) -> Batch? fails E,
  interval: Int,
) -> Bool fails TrainingError | E {
  proved require interval >= 1

  first = trainer.log.batch_count
  trainer.train(number => if is_due(number, first, interval) { none } else { source(number) })
  not is_due(trainer.log.batch_count, first, interval)
}

// `saved` is how many batches the last checkpoint has.
fn is_due(batch_count: Int, saved: Int, interval: Int) -> Bool {
  proved require interval >= 1

  batch_count > saved and batch_count % interval == 0
}

fn save(trainer: Trainer, folder: Writable, name: Str) fails CheckpointError | TrainingError {
  checkpoint.save(trainer, folder, name) catch failure {
    match failure {
      :diverged => fail TrainingError.diverged
      :not_written(reason) => fail CheckpointError.not_saved(reason, trainer.network, trainer.log)
    }
  }
}
