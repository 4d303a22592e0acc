// Takes training steps, each of which is either applied or skipped.
import half { F16 }
import ./backward
import ./batch { BadBatch, Batch }
import ./gradients
import ./header { Header }
import ./network { Network }
import ./numbers
import ./optimizer { Moments, Optimizer, Values }
import ./run_log { Lowering, RunLog }
import ./scale { Scale }
import ./scaler { BadScaling, Scaler, Scaling }

pub type Trainer {
  // It holds the master weights, which a pending step shares without copying them.
  pub readonly network: Frozen<Network>,
  // The checksum of the weights that it started with, which tells its run from another.
  internal readonly starting_checksum: u64,
  internal readonly optimizer: Optimizer,
  pub readonly moments: Moments,
  // The step counter, which only counts the steps that were applied.
  pub readonly applied_steps: Int,
  pub readonly scaler: Scaler,
  pub readonly log: RunLog,
}
  claim @optimizer.fits(@moments, @network.weights.size)

  // The log is of this run, so the rules that a RunLog keeps are true of the whole run.
  claim @log.leads_to(@scaler)

  // It accounts for every batch that wasn't applied.
  claim @applied_steps + @log.events.count(event => event.was_skipped) == @log.batch_count

// A step whose gradients have been stored, but not yet applied or thrown away. It has to be given
// to `finish_step` of the trainer that began it, before that trainer takes any other step.
pub unique type PendingStep {
  // The batch's loss, unscaled.
  pub readonly loss: F64,
  pub readonly scale: Scale,
  // The gradient of `loss * scale` for each weight.
  pub readonly gradients: List<F16>,
  batch: Int,
  // The network that the gradients are of.
  network: Frozen<Network>,
} must finish
  claim @gradients.size == @network.weights.size

// The loss is from before the step. If the step was skipped, it may not be finite.
pub data StepReport { loss: F64, was_skipped: Bool }

pub type TrainingError =
  | bad_batch(batch: Int, reason: BadBatch)
  | diverged
  // `batch` is the last step's number. The network and the log are the trainer's as they stood, and
  // share its weights and events. If it takes a step while this is held, it has to copy them.
  | stalled(batch: Int, network: Frozen<Network>, log: RunLog)

TrainingError is Shown {
  fn text(self) -> Text {
    match self {
      :bad_batch(batch, reason) => "batch {batch} was refused: {reason}"
      :diverged => "a weight grew too large for an F32, so the learning rate is far too high"
      :stalled(batch, _, _) =>
        "stalled at batch {batch}: lower the floor or the learning rate, or normalize the data"
    }
  }
}

// Why a trainer's floor couldn't be lowered.
pub type FloorError = bad_floor | higher

FloorError is Shown {
  fn text(self) -> Text {
    match self {
      :bad_floor => "{BadScaling.bad_floor}"
      :higher => "the floor can be lowered, but not raised"
    }
  }
}

pub fn Trainer.new(take network: Network, optimizer: Optimizer, scaling: Scaling) -> Trainer {
  claim identical(result.network.value, old network) and result.applied_steps == 0
  claim result.starting_checksum == numbers.checksum(old network.weights)
  claim identical(result.optimizer, optimizer)
  claim every moment in result.moments.first + result.moments.second { moment == 0.0 }
  claim result.scaler.scaling == scaling and result.scaler.clean_steps == 0
  claim result.scaler.scale == scaling.start and result.log.batch_count == 0

  moments = optimizer.starting_moments(network.weights.size)
  starting_checksum = numbers.checksum(network.weights)
  Trainer {
    network: Frozen.of(network),
    starting_checksum,
    optimizer,
    moments,
    applied_steps: 0,
    scaler: Scaler(scaling),
    log: RunLog(scaling),
  }
}

// Puts a saved trainer together again. Returns none if its parts aren't of the same size.
internal fn Trainer.restore(
  header: Header,
  take weights: List<F32>,
  take moments: Moments,
) -> Trainer? {
  claim if result is some(restored) {
    identical(Header.of(restored), header)
      and identical(restored.network.weights, old weights)
      and identical(restored.moments, old moments)
      and not restored.has_diverged()
  }

  network = try Network.restore(header.architecture, weights)
  counts = header.optimizer.moment_counts(network.weights.size)
  if (moments.first.size, moments.second.size) != counts { return none }

  Trainer {
    network: Frozen.of(network),
    starting_checksum: header.starting_checksum,
    optimizer: header.optimizer,
    moments,
    applied_steps: header.applied_steps,
    scaler: header.scaler,
    log: header.log,
  }
}

// Takes a step for each batch, until the source returns none. The source is given the number of the
// batch that's wanted, as the log counts them. It fails after any step that leaves the trainer
// stalled, and another call then tries the next batch. Whatever fails, the steps so far are kept.
pub fn Trainer.train<E>(edit self, source: fn(Int) -> Batch? fails E) fails TrainingError | E {
  spec first = old @log.batch_count

  // The source is asked for each number in turn, and each batch gets one step before the next.
  claim before fetch(_, number) {
    number == first + Trainer.step.calls.size and fetch.calls.size == Trainer.step.calls.size
  }

  claim before Trainer.step(_, given) {
    fetch.calls.size == Trainer.step.calls.size + 1
      and last fetch returned some(fetched)
      and identical(fetched, given)
  }

  // Nothing but those steps changes the trainer, even if the run fails.
  claim before Trainer.step(trainer, _) { trainer.is_as_steps_left_it(old self) }
  claim Trainer.step failed _ or @is_as_steps_left_it(old self)
  claim every Trainer.step(left, _) failed _ { fails and identical(self, left) }

  // It only succeeds once the source has run out, and all its batches have been steps.
  claim if succeeds {
    last fetch returned none
      and fetch.calls.size == Trainer.step.calls.size + 1
      and @log.batch_count == first + Trainer.step.calls.size
  }

  // It never succeeds with a stalled trainer, and asks for nothing after a step that leaves one.
  claim if succeeds { not @log.ends_in_stall() }
  claim before fetch(_, _) {
    every Trainer.step(left, _) returned _ { not left.log.ends_in_stall() }
  }

  claim fails == (fetch failed _ or Trainer.step failed _ or @has_diverged() or @is_stalled())

  // It reports a stall exactly when that's all that's wrong, and gives back the whole run.
  claim if not fetch failed _ {
    (fails TrainingError.stalled(_, _, _))
      == (not Trainer.step failed _ and not @has_diverged() and @log.ends_in_stall())
  }

  claim if not fetch failed _ and fails TrainingError.stalled(number, network, log) {
    number == @log.batch_count - 1 and identical(network, @network) and log == @log
  }

  // Even if it starts out stalled, it only reports that once it has tried the next batch.
  claim if @is_stalled() and not fetch failed _ { Trainer.step called or last fetch returned none }

  _ = @train_until(source, _ => false)
}

// Why a trainer stopped training, if nothing failed.
internal type Stop = source_ended | paused

// Like `train`, but after each step it asks `should_pause` whether to stop there.
internal fn Trainer.train_until<E>(
  edit self,
  source: fn(Int) -> Batch? fails E,
  should_pause: pure fn(RunLog) -> Bool,
) -> Stop fails TrainingError | E {
  spec first = old @log.batch_count

  // The claims on `train` cover the loop, and these cover a pause. It comes between two batches,
  // changes nothing and hides no failure.
  claim if succeeds { (result is :source_ended) == last fetch returned none }
  claim if succeeds and result is :paused {
    fetch.calls.size == Trainer.step.calls.size
      and @log.batch_count == first + Trainer.step.calls.size
  }

  claim Trainer.step failed _ or @is_as_steps_left_it(old self)
  claim fails == (fetch failed _ or Trainer.step failed _ or @has_diverged() or @is_stalled())

  var stop = Stop.source_ended
  while fetch(source, @log.batch_count) is some(next) {
    invariant fetch.calls.size == Trainer.step.calls.size
    invariant @log.batch_count == first + Trainer.step.calls.size

    report = @step(next) catch reason { fail TrainingError.bad_batch(@log.batch_count, reason) }

    // No scale can mend an infinite weight, so there's no use in skipping all the other batches.
    if report.was_skipped and @has_diverged() { break }
    if @is_stalled() { break }
    if should_pause(@log) {
      stop = :paused
      break
    }
  }

  if @has_diverged() { fail TrainingError.diverged }
  if @is_stalled() {
    fail TrainingError.stalled(@log.batch_count - 1, @network, @log)
  }

  stop
}

// A claim can't name a parameter's calls, so it names this function's.
fn fetch<E>(source: fn(Int) -> Batch? fails E, number: Int) -> Batch? fails E { source(number) }

spec fn Trainer.is_as_steps_left_it(self, start: Trainer) -> Bool {
  if Trainer.step called {
    last Trainer.step(left, _) returned _ and identical(self, left)
  } else {
    identical(self, start)
  }
}

// Ends the run, and returns the trained network without copying its weights.
pub fn Trainer.into_network(take self) -> Network {
  claim identical(result, (old self).network.value)

  Trainer { network, .. } = take self
  network.into_owned()
}

// Whether a master weight has left the range of an F32, which it never comes back from.
pub fn Trainer.has_diverged(self) -> Bool {
  claim result == any weight in @network.weights { not weight.is_finite() }

  numbers.find_not_finite(@network.weights) is not none
}

// Whether the last 100 steps all ran at the floor and were all skipped. An applied step ends that,
// and so does lowering the floor.
pub fn Trainer.is_stalled(self) -> Bool {
  claim result == @log.ends_in_stall()

  @log.is_stalled()
}

// The lowest that an overflow can take the scale.
pub fn Trainer.floor(self) -> Scale { @scaler.scaling.floor }

// Lets an overflow halve the scale as far as `floor`, which is a power of two from 2^-48 up to the
// floor that it has now. This isn't a step, and a pending one can still be finished.
pub fn Trainer.lower_floor(edit self, floor: F64) fails FloorError {
  claim match Scale.of(floor) {
    none => fails FloorError.bad_floor
    some(wanted) => if wanted.exponent > (old self).floor().exponent {
      fails FloorError.higher
    } else {
      succeeds and @follows_lowering(old self, wanted)
    }
  }

  claim if fails or @floor() == (old self).floor() { identical(self, old self) }

  lower = Scale.of(floor) else fail :bad_floor
  if lower.exponent > @floor().exponent { fail :higher }
  @lower_floor_to(lower)
}

internal fn Trainer.lower_floor_to(edit self, floor: Scale) {
  proved require floor.exponent <= @floor().exponent

  claim @follows_lowering(old self, floor)
  claim if floor == (old self).floor() {
    identical(self, old self)
  } else {
    not @is_stalled() and not @log.ends_in_skip_at_floor()
  }

  if floor == @floor() { return }

  @scaler.lower_floor(floor)
  @log.record_lowering(floor)
}

// The trainer is as it was before, apart from its floor and the log's note of any change to that.
pub spec fn Trainer.follows_lowering(self, before: Trainer, floor: Scale) -> Bool {
  lowering = Lowering { batch: before.log.batch_count, floor }
  identical(@network, before.network)
    and @starting_checksum == before.starting_checksum
    and identical(@optimizer, before.optimizer)
    and identical(@moments, before.moments)
    and @applied_steps == before.applied_steps
    and @scaler.follows_lowering(before.scaler, floor)
    and @log.scaling == before.log.scaling
    and @log.batch_count == before.log.batch_count
    and @log.events == before.log.events
    and @log.lowerings
      == if floor == before.floor() {
        before.log.lowerings
      } else {
        before.log.lowerings + [lowering]
      }
}

// Trains on one batch.
pub fn Trainer.step(edit self, batch: Batch) -> StepReport fails BadBatch {
  claim succeeds == batch.fits((old self).network.form())
  claim if succeeds {
    @follows(old self, (old self).gradients_for(batch))
      and result.was_skipped == (@applied_steps == old @applied_steps)
  } else {
    identical(self, old self)
  }

  pending = @begin_step(batch)
  @apply_or_skip(pending)
}

// The first half of `step`, for a caller that wants to see the gradients.
pub fn Trainer.begin_step(self, batch: Batch) -> PendingStep fails BadBatch {
  claim never panics
  claim terminates
  claim succeeds == batch.fits(@network.form())
  claim if succeeds {
    @is_source_of(result) and result.gradients == @gradients_for(batch)
  }

  batch.check(@network.form())
  scale = @scaler.scale
  (loss, stored) = backward.loss_and_gradients(@network.stages, @network.weights, batch, scale)
  PendingStep { loss, scale, gradients: stored, batch: @log.batch_count, network: @network }
}

// Returns one weight's stored gradient divided by the scale, as the optimizer would see it.
pub fn PendingStep.unscaled_gradient(self, weight: Int) -> F32 {
  require 0 <= weight < @gradients.size

  gradients.unscale(@gradients[weight], @scale)
}

// Whether the step is one that this trainer could have begun as it is now. If not, its gradients
// are of weights that have since changed, or of another network's.
pub fn Trainer.can_finish(self, pending: PendingStep) -> Bool {
  claim result == @is_source_of(pending)

  pending.batch == @log.batch_count
    and pending.scale == @scaler.scale
    and pending.network.is_identical_to(@network)
}

pub spec fn Trainer.is_source_of(self, pending: PendingStep) -> Bool {
  pending.batch == @log.batch_count
    and pending.scale == @scaler.scale
    and pending.network.stages == @network.stages
    and identical(pending.network.weights, @network.weights)
}

// Applies the step, or skips it if any of its gradients overflowed. It panics unless `can_finish`.
pub fn Trainer.finish_step(edit self, take pending: PendingStep) -> StepReport {
  claim (old self).is_source_of(old pending)
  claim result.was_skipped == not gradients.are_finite(old pending.gradients)
  claim @follows(old self, old pending.gradients)

  if not @can_finish(pending) {
    panic("this step is another trainer's, or has been overtaken")
  }

  @apply_or_skip(pending)
}

// `step` calls this directly, since it has no need to compare all the weights.
fn Trainer.apply_or_skip(edit self, take pending: PendingStep) -> StepReport {
  proved require @is_source_of(pending)

  claim result.was_skipped == not gradients.are_finite(old pending.gradients)
  claim @follows(old self, old pending.gradients)

  (loss, scale, stored) = pending.into_parts()
  was_skipped = gradients.has_overflow(stored)
  scaler_before = @scaler
  if was_skipped {
    @scaler.record_overflow()
  } else {
    @applied_steps += 1
    @network.edit_value(network => {
      network.update(@optimizer, edit @moments, stored, scale, @applied_steps)
    })

    @scaler.record_clean_step()
  }

  @log.record(was_skipped, scaler_before, @scaler)
  StepReport { loss, was_skipped }
}

// Gives up the step's share of the network, which would otherwise be copied when it's updated.
fn PendingStep.into_parts(take self) -> (F64, Scale, List<F16>) {
  PendingStep { loss, scale, gradients: stored, batch: _, network: _ } = take self
  (loss, scale, stored)
}

// What the backward pass stores for a batch, at this trainer's weights and scale.
pub spec fn Trainer.gradients_for(self, batch: Batch) -> [F16] {
  backward.loss_and_gradients(@network.stages, @network.weights, batch, @scaler.scale).1
}

// What a step with these gradients does to a trainer.
pub spec fn Trainer.follows(self, before: Trainer, stored: [F16]) -> Bool {
  was_skipped = not gradients.are_finite(stored)
  @log.follows(before.log, was_skipped, before.scaler.scale, @scaler.scale)
    and @starting_checksum == before.starting_checksum
    and identical(@optimizer, before.optimizer)
    and if was_skipped {
      identical(@network, before.network)
        and identical(@moments, before.moments)
        and @applied_steps == before.applied_steps
        and @scaler.follows_overflow(before.scaler)
    } else {
      @network.architecture == before.network.architecture
        and @network.stages == before.network.stages
        and @applied_steps == before.applied_steps + 1
        and @scaler.follows_clean_step(before.scaler)
        and @optimizer.has_updated(
          Values.of(before.network.weights, before.moments),
          Values.of(@network.weights, @moments),
          stored,
          before.scaler.scale,
          @applied_steps,
        )
    }
}
