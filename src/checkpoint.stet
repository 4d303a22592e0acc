// Saves checkpoints to files, and reads them. Nothing else in the package opens a file.
import grants { Readable, Writable }
import io
import ./checkpoint_format { Contents, Decoder, Keep }
import ./header { Header }
import ./network { Network }
import ./trainer { Trainer }

pub type SaveError = diverged | not_written(io.Error)

SaveError is Shown {
  fn text(self) -> Text {
    match self {
      :diverged => "the trainer wasn't saved, since a weight grew too large for an F32"
      :not_written(reason) => "the checkpoint couldn't be written: {reason}"
    }
  }
}

// Why a checkpoint couldn't be opened.
pub type BadCheckpoint = missing | unreadable(io.Error) | damaged | unknown_version(Int)

BadCheckpoint is Shown {
  fn text(self) -> Text {
    match self {
      :missing => "the checkpoint doesn't exist"
      :unreadable(reason) => "the checkpoint couldn't be read: {reason}"
      :damaged => "the checkpoint is damaged, or isn't one"
      :unknown_version(version) =>
        "the checkpoint is in version {version} of the format, which is unknown"
    }
  }
}

// The file is replaced all at once, and only when the new one is safely on the disk.
pub fn save(trainer: Trainer, folder: Writable, name: Str) fails SaveError {
  // A diverged trainer never replaces a checkpoint, and any other is given to `save_with`.
  claim never uses files except [Writable.save_with]
  claim before Writable.save_with(_, written, _) { written == name and not trainer.has_diverged() }
  claim (fails SaveError.diverged) == trainer.has_diverged()
  claim succeeds == Writable.save_with returned _

  if trainer.has_diverged() { fail :diverged }

  folder.save_with(name, add => checkpoint_format.encode(trainer, add)) catch reason {
    fail :not_written(reason)
  }
}

// The file is only opened once, so a save that replaces it meanwhile can't look like damage.
pub fn load(folder: Readable, name: Str, choose: fn(Header) -> Keep) -> Contents
    fails BadCheckpoint {
  var decoder = Decoder.new()
  folder.read_with(name, chunk => decoder.add(chunk, choose)) catch io.Error(reason) {
    fail if reason.reason is :missing { BadCheckpoint.missing } else { :unreadable(reason) }
  }

  decoder.finish()
}

pub fn open_trainer(folder: Readable, name: Str) -> Trainer fails BadCheckpoint {
  claim if succeeds { not result.has_diverged() }

  Contents { header, weights, moments } = load(folder, name, _ => :everything)
  Trainer.restore(header, weights, moments) else fail :damaged
}

pub fn open_network(folder: Readable, name: Str) -> Network fails BadCheckpoint {
  claim if succeeds {
    every weight in result.weights { weight.is_finite() }
  }

  Contents { header, weights, .. } = load(folder, name, _ => :weights)
  Network.restore(header.architecture, weights) else fail :damaged
}
