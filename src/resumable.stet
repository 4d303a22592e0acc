// A whole run that saves checkpoints as it goes, and starts from the last one. It saves:
// - before its first batch, if it starts afresh or lowers its checkpoint's floor (`start`)
// - after any step at which its interval calls for that (`is_save_due`)
// - as it ends, in any way but a stall (`train`)
import grants { Readable, Writable }
import io
import ./batch { Batch }
import ./checkpoint { BadCheckpoint }
import ./checkpoint_format { Contents }
import ./header { Header }
import ./network { Architecture, Network }
import ./numbers
import ./optimizer { Optimizer }
import ./run_log { RunLog }
import ./scaler { Scaling }
import ./trainer { Stop, Trainer, TrainingError }

pub type CheckpointError =
  | bad_interval
  | refused(BadCheckpoint)
  | another_run(Difference)
  // As in a stall, the network and the log are the trainer's as they stood.
  | not_saved(reason: io.Error, network: Frozen<Network>, log: RunLog)

CheckpointError is Shown {
  fn text(self) -> Text {
    match self {
      :bad_interval => "the interval between checkpoints has to be at least 1"
      :refused(reason) => "{reason}"
      :another_run(difference) => "the checkpoint is of a run with {difference.description}"
      :not_saved(reason, _, _) => "the checkpoint couldn't be written: {reason}"
    }
  }
}

// The first thing that tells a checkpoint's run from this one.
pub table Difference | description: Str {
  layers             | "another input shape or other layers"
  starting_weights   | "other starting weights"
  optimizer          | "other optimizer settings"
  scaling            | "other scaling settings"
}

// What a run starts from, apart from its batches.
data Setup {
  architecture: Architecture,
  starting_checksum: u64,
  optimizer: Optimizer,
  scaling: Scaling,
}

// This takes the network so as to free its weights, before a checkpoint's are read.
fn Setup.of(take network: Network, optimizer: Optimizer, scaling: Scaling) -> Setup {
  claim result.architecture == old network.architecture
  claim result.starting_checksum == numbers.checksum(old network.weights)
  claim identical(result.optimizer, optimizer) and result.scaling == scaling

  starting_checksum = numbers.checksum(network.weights)
  Setup { architecture: network.architecture, starting_checksum, optimizer, scaling }
}

// The trainer is of this run, though its floor may still be higher.
spec fn Setup.describes(self, trainer: Trainer) -> Bool {
  trainer.network.architecture == @architecture
    and trainer.starting_checksum == @starting_checksum
    and identical(trainer.optimizer, @optimizer)
    and trainer.scaler.scaling.start == @scaling.start
    and trainer.scaler.scaling.floor.exponent >= @scaling.floor.exponent
    and trainer.scaler.scaling.ceiling == @scaling.ceiling
    and trainer.scaler.scaling.growth_interval == @scaling.growth_interval
}

fn Setup.difference(self, header: Header) -> Difference? {
  if header.architecture != @architecture { return :layers }
  if header.starting_checksum != @starting_checksum { return :starting_weights }
  if not header.optimizer.is_identical_to(@optimizer) { return :optimizer }

  saved = header.scaler.scaling
  if not @scaling.matches_but_for_floor(saved) { return :scaling }
  if @scaling.floor.exponent > saved.floor.exponent { return :scaling }
  none
}

// Returns the trainer once its source has run out.
pub fn train<E>(
  take network: Network,
  source: fn(Int) -> Batch? fails E,
  optimizer: Optimizer,
  scaling: Scaling,
  folder: Writable,
  name: Str,
  interval: Int,
) -> Trainer fails CheckpointError | TrainingError | E {
  claim if interval < 1 { fails CheckpointError.bad_interval and start never called }

  // It only writes where there was nothing, or a checkpoint of this run that it has resumed.
  claim never uses files except [files.read, checkpoint.save, source]
  claim before checkpoint.save(_, _, written) {
    written == name and (Readable.exists returned false or resume returned _)
  } except [source]

  // It only trains a trainer that's in the checkpoint, so a refusal or a failed save stops it.
  claim before train_until_due(trainer, _, _) {
    not checkpoint.save failed _ and is_in_checkpoint(trainer)
  } except [source]

  // Unless the training ends in a stall, it's saved, and a failure of that is the run's.
  claim after train_until_due(_, _, _) returned _ { checkpoint.save called } except [source]
  claim after train_until_due(_, _, _) failed _ {
    checkpoint.save called or fails TrainingError.stalled(_, _, _)
  } except [source]

  claim if checkpoint.save failed _ {
    fails TrainingError.diverged or fails CheckpointError.not_saved(_, _, _)
  } except [source]

  // Weights whose steps are being skipped at the floor may have blown up. They only replace the
  // checkpoint as the run ends, and never if it ends in a stall.
  claim before train_until_due(_, _, _) { not has_saved_skip_at_floor() } except [source]
  claim if fails TrainingError.stalled(_, _, _) { not has_saved_skip_at_floor() } except [source]

  claim if succeeds { is_in_checkpoint(result) } except [source]
  claim if succeeds { not result.log.ends_in_stall() and not result.has_diverged() }

  if interval < 1 { fail CheckpointError.bad_interval }

  var trainer = start(network, optimizer, scaling, folder, name)
  loop {
    invariant not checkpoint.save failed _ and not has_saved_skip_at_floor()
    invariant after train_until_due(_, _, _) returned _ { checkpoint.save called }

    stop = train_until_due(edit trainer, source, interval) catch failure {
      // This only matches our own trainer's stall. If the source fails with another trainer's,
      // that's an `E` here, and no pattern matches an `E`, whatever type it stands for.
      if failure is not TrainingError.stalled(_, _, _) { save(trainer, folder, name) }
      fail failure
    }

    save(trainer, folder, name)
    if stop is :source_ended { return trainer }
  }
}

// The interval calls for a save once the count of batches has reached one of its multiples since
// the last save, which held `saved_batches`. That waits while steps are being skipped at the floor,
// since the weights may have blown up.
fn is_save_due(log: RunLog, saved_batches: Int, interval: Int) -> Bool {
  proved require interval >= 1

  log.batch_count / interval > saved_batches / interval and not log.has_just_skipped_at_floor(1)
}

// Trains a trainer that has just been saved or resumed, until a save is due or the source runs out.
fn train_until_due<E>(
  edit trainer: Trainer,
  source: fn(Int) -> Batch? fails E,
  interval: Int,
) -> Stop fails TrainingError | E {
  proved require interval >= 1

  claim if succeeds {
    not trainer.log.ends_in_stall() and not trainer.has_diverged()
  }

  claim if succeeds and result is :paused { not trainer.log.ends_in_skip_at_floor() }

  saved_batches = trainer.log.batch_count
  trainer.train_until(source, log => is_save_due(log, saved_batches, interval))
}

// The trainer is the one that was last saved, or else the one that was resumed.
spec fn is_in_checkpoint(trainer: Trainer) -> Bool {
  if checkpoint.save called {
    last checkpoint.save(saved, _, _) returned _ and identical(saved, trainer)
  } else {
    last resume returned resumed and identical(resumed, trainer)
  }
}

spec fn has_saved_skip_at_floor() -> Bool {
  any checkpoint.save(saved, _, _) returned _ { saved.log.ends_in_skip_at_floor() }
}

// Returns the trainer of the checkpoint, or else a new one. It saves one that's new, or whose floor
// it has lowered.
fn start(
  take network: Network,
  optimizer: Optimizer,
  scaling: Scaling,
  folder: Writable,
  name: Str,
) -> Trainer fails CheckpointError | TrainingError {
  // Either way, it's a trainer of this run.
  claim if succeeds {
    Setup.of(old network, optimizer, scaling).describes(result) and result.scaler.scaling == scaling
  }

  // A checkpoint loses nothing but its higher floor.
  claim if succeeds {
    every resume returned found { result.follows_lowering(found, scaling.floor) }
  }

  claim before checkpoint.save(saved, _, _) {
    every resume returned found { saved.follows_lowering(found, scaling.floor) }
  }

  // Opening a link that leads nowhere fails as missing, but the checkpoint may be on a disk that
  // isn't mounted yet. This finds the link itself.
  exists = folder.readable.exists(name) catch reason {
    fail CheckpointError.refused(:unreadable(reason))
  }

  if exists {
    setup = Setup.of(network, optimizer, scaling)
    var resumed = resume(setup, folder.readable, name)
    if resumed.floor() != scaling.floor {
      resumed.lower_floor_to(scaling.floor)

      // If this waited until a save was due, a run that was killed could go back to its old floor.
      save(resumed, folder, name)
    }

    return resumed
  }

  trainer = Trainer(network, optimizer, scaling)
  save(trainer, folder, name)
  trainer
}

fn resume(setup: Setup, folder: Readable, name: Str) -> Trainer fails CheckpointError {
  claim if succeeds { setup.describes(result) }

  // Another run's numbers may not fit in memory.
  Contents { header, weights, moments } = checkpoint.load(folder, name, found => {
    if setup.difference(found) is none { :everything } else { :nothing }
  }) catch reason {
    fail :refused(reason)
  }

  if setup.difference(header) is some(difference) { fail :another_run(difference) }
  Trainer.restore(header, weights, moments) else fail :refused(:damaged)
}

// A run that's stopped by a deadline or a cancel still has its work to save.
fn save(trainer: Trainer, folder: Writable, name: Str) fails CheckpointError | TrainingError {
  claim if fails CheckpointError.not_saved(_, network, log) {
    identical(network, trainer.network) and log == trainer.log
  }

  as_cleanup(() => checkpoint.save(trainer, folder, name)) catch failure {
    match failure {
      :diverged => fail TrainingError.diverged
      :not_written(reason) => fail CheckpointError.not_saved(reason, trainer.network, trainer.log)
    }
  }
}
