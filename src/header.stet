// All that a checkpoint holds of a trainer, apart from its weights and moments.
import bytes { Bytes }
import ./network { Architecture }
import ./optimizer { Optimizer }
import ./run_log { RunLog }
import ./scaler { Scaler }
import ./trainer { Trainer }

// One that's read is tested against these claims, and those of its fields' types.
pub type Header {
  pub readonly architecture: Architecture,
  pub readonly starting_checksum: u64,
  pub readonly optimizer: Optimizer,
  pub readonly applied_steps: Int,
  pub readonly scaler: Scaler,
  pub readonly log: RunLog,
}
  claim @log.leads_to(@scaler)
  claim @applied_steps + @log.events.count(event => event.was_skipped) == @log.batch_count

pub Header is Bytes

pub fn Header.of(trainer: Trainer) -> Header {
  Header {
    architecture: trainer.network.architecture,
    starting_checksum: trainer.starting_checksum,
    optimizer: trainer.optimizer,
    applied_steps: trainer.applied_steps,
    scaler: trainer.scaler,
    log: trainer.log,
  }
}
