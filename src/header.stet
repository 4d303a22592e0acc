// All that a checkpoint holds of a trainer, apart from its weights and moments.
import bytes { Bytes }
import ./network { Architecture }
import ./optimizer { Optimizer }
import ./run_log { Event, RunLog }
import ./scaler { Scaler, Scaling }
import ./trainer { Trainer }

// One that's read is tested against these claims, and those of its fields' types.
pub type Header {
  pub readonly architecture: Architecture,
  pub readonly starting_checksum: u64,
  pub readonly optimizer: Optimizer,
  pub readonly applied_steps: Int,
  pub readonly scaler: Scaler,
  pub readonly log: RunLog,
}
  claim @log.leads_to(@scaler)
  claim @applied_steps + @log.events.count(event => event.was_skipped) == @log.batch_count

pub Header is Bytes

pub fn Header.of(trainer: Trainer) -> Header {
  Header {
    architecture: trainer.network.architecture,
    starting_checksum: trainer.starting_checksum,
    optimizer: trainer.optimizer,
    applied_steps: trainer.applied_steps,
    scaler: trainer.scaler,
    log: trainer.log,
  }
}

// A header as version 1 of the format has it, with no lowerings in its log. Its bytes are read back
// as a Header.
data FirstHeader is Bytes {
  architecture: Architecture,
  starting_checksum: u64,
  optimizer: Optimizer,
  applied_steps: Int,
  scaler: Scaler,
  log: FirstLog,
}

data FirstLog { scaling: Scaling, batch_count: Int, events: [Event] }

pub fn Header.in_first_version(self) -> List<u8> {
  proved require @log.lowerings.is_empty()

  bytes.encode(FirstHeader {
    architecture: @architecture,
    starting_checksum: @starting_checksum,
    optimizer: @optimizer,
    applied_steps: @applied_steps,
    scaler: @scaler,
    log: FirstLog { scaling: @log.scaling, batch_count: @log.batch_count, events: @log.events },
  })
}
