// The record of a run's skipped steps and changes of scale.
import bytes { Bytes }
import json { Json }
import ./scale { Scale }
import ./scaler { Scaler, Scaling }

// A run has stalled once this many steps in a row were skipped at the floor.
const stall_length = 100

// A step that was skipped, or changed the scale, or both. `batch` counts every batch from 0,
// including the skipped ones. That step ran at the scale `before`, and the next one ran at `after`.
pub data Event is Json, Bytes { batch: Int, was_skipped: Bool, before: Scale, after: Scale }

Event is Shown {
  fn text(self) -> Text {
    outcome = if @was_skipped { "skipped" } else { "applied" }
    change = if @before == @after { "stays at {@before}" } else { "{@before} -> {@after}" }
    "batch {@batch}: {outcome}, scale {change}"
  }
}

// The floor was lowered to `floor` when the run had taken `batch` steps, so it held from the batch
// of that number on.
pub data Lowering is Json, Bytes { batch: Int, floor: Scale }

// Every batch that has no event was applied, and left the scale as it was.
pub type RunLog {
  // The settings that the run started with.
  pub readonly scaling: Scaling,
  pub readonly batch_count: Int,
  // Copies of a log share these, so that a stall takes no longer to report as the log grows.
  pub readonly events: Frozen<List<Event>>,
  pub readonly lowerings: List<Lowering> = [],
}
  claim @batch_count >= 0
  claim every event in @events { 0 <= event.batch < @batch_count }
  claim every i in 1..@events.size { @events[i - 1].batch < @events[i].batch }

  claim every i, lowering in @lowerings {
    lowering.floor.exponent < floor_after(@scaling, @lowerings, i).exponent
  },
    "a lowering doesn't lower the floor"
  claim every lowering in @lowerings { 0 <= lowering.batch <= @batch_count }
  claim every i in 1..@lowerings.size { @lowerings[i - 1].batch <= @lowerings[i].batch }

  // A log that's read back is tested against these too, so it's one that a run could leave.
  claim every i, event in @events { event.before == scale_after(@scaling, @events, i) },
    "an event doesn't start at the scale that the run had reached"
  // allow(slow-guard): each floor is below the last, so there are at most 173 lowerings
  claim every event in @events { is_allowed(@scaling, @lowerings, event.batch, event.after) },
    "a scale isn't between the floor and the ceiling"
  // allow(slow-guard): as above
  claim every event in @events {
    if event.was_skipped {
      event.after.exponent
        == max(event.before.exponent - 1, floor_at(@scaling, @lowerings, event.batch).exponent)
    }
  },
    "a skipped step doesn't halve the scale"
  claim every i, event in @events {
    if not event.was_skipped {
      event.after.exponent == event.before.exponent + 1
        and event.batch + 1 - clean_since(@events, i) == @scaling.growth_interval
    }
  },
    "an applied step's event isn't a doubling at the end of a full run of clean steps"
  claim every i, event in @events {
    not is_overdue(@scaling, event.before, event.batch - clean_since(@events, i))
  },
    "a doubling is missing before an event"
  claim not is_overdue(
    @scaling,
    scale_after(@scaling, @events, @events.size),
    @batch_count - clean_since(@events, @events.size),
  ),
    "a doubling is missing after the last event"

// The scale once the first `count` events have happened.
pub spec fn scale_after(scaling: Scaling, events: [Event], count: Int) -> Scale {
  if 0 < count <= events.size { events[count - 1].after } else { scaling.start }
}

// The first batch after the first `count` events. Every overflow and change of scale is an event,
// so the batches from there to the next event are a run of clean steps.
pub spec fn clean_since(events: [Event], count: Int) -> Int {
  if 0 < count <= events.size { events[count - 1].batch + 1 } else { 0 }
}

// The floor once the first `count` lowerings have happened.
spec fn floor_after(scaling: Scaling, lowerings: [Lowering], count: Int) -> Scale {
  if 0 < count <= lowerings.size { lowerings[count - 1].floor } else { scaling.floor }
}

// The floor that held for a batch.
spec fn floor_at(scaling: Scaling, lowerings: [Lowering], batch: Int) -> Scale {
  floor_after(scaling, lowerings, lowerings.count(lowering => lowering.batch <= batch))
}

spec fn is_allowed(scaling: Scaling, lowerings: [Lowering], batch: Int, scale: Scale) -> Bool {
  floor_at(scaling, lowerings, batch).exponent <= scale.exponent <= scaling.ceiling.exponent
}

// Whether this many clean steps in a row should already have doubled the scale.
spec fn is_overdue(scaling: Scaling, scale: Scale, clean_steps: Int) -> Bool {
  clean_steps >= scaling.growth_interval and scale != scaling.ceiling
}

RunLog is Equal
pub RunLog is Json { omits_defaults = true }
pub RunLog is Bytes

internal fn RunLog.new(scaling: Scaling) -> RunLog {
  RunLog { scaling, batch_count: 0, events: Frozen.of([]) }
}

// Notes how the next batch ended, given the scaler as it was before that step and after it.
internal fn RunLog.record(edit self, was_skipped: Bool, before: Scaler, after: Scaler) {
  proved require @leads_to(before)
  proved require if was_skipped {
    after.follows_overflow(before)
  } else {
    after.follows_clean_step(before)
  }

  claim @follows(old self, was_skipped, before.scale, after.scale) and @leads_to(after)

  if was_skipped or before.scale != after.scale {
    event = Event { batch: @batch_count, was_skipped, before: before.scale, after: after.scale }
    @events.edit_value(events => events.push(event))
  }

  @batch_count += 1
}

// Notes that the floor is lower from the next batch on.
internal fn RunLog.record_lowering(edit self, floor: Scale) {
  proved require floor.exponent < @floor().exponent

  @lowerings.push(Lowering { batch: @batch_count, floor })
}

// The floor that the run has now.
fn RunLog.floor(self) -> Scale { @lowerings.last()?.floor else @scaling.floor }

// Whether the logged run leaves its scaler in this state.
pub spec fn RunLog.leads_to(self, scaler: Scaler) -> Bool {
  scaler.scaling.matches_but_for_floor(@scaling)
    and scaler.scaling.floor == floor_after(@scaling, @lowerings, @lowerings.size)
    and scaler.scale == scale_after(@scaling, @events, @events.size)
    and scaler.clean_steps == @batch_count - clean_since(@events, @events.size)
}

// The log has one more batch, which has an event exactly if it was skipped or changed the scale.
pub spec fn RunLog.follows(
  self,
  earlier: RunLog,
  was_skipped: Bool,
  before: Scale,
  after: Scale,
) -> Bool {
  event = Event { batch: earlier.batch_count, was_skipped, before, after }
  @scaling == earlier.scaling
    and @lowerings == earlier.lowerings
    and @batch_count == earlier.batch_count + 1
    and @events.value
      == if was_skipped or before != after {
        earlier.events.value + [event]
      } else {
        earlier.events.value
      }
}

internal fn RunLog.is_stalled(self) -> Bool {
  claim result == @ends_in_stall()

  @has_just_skipped_at_floor(stall_length)
}

// Whether this many of the last steps were all skipped at the floor. Every skipped step is an
// event, so only the last events need looking at.
internal fn RunLog.has_just_skipped_at_floor(self, steps: Size) -> Bool {
  claim result == @skipped_at_floor_since(@batch_count - steps)

  for done in 0..steps {
    // The events that it has looked at so far were those of the last `done` batches.
    invariant done <= @events.size and @skipped_at_floor_since(@batch_count - done)

    (at, batch) = (@events.size - 1 - done, @batch_count - 1 - done)

    // The events are in order, so no other one can be that batch's.
    prove every i, other in @events {
      if i > at { other.batch > batch }
    }

    event = @events.get(at) else return false
    prove every i, other in @events {
      if i < at { other.batch < event.batch }
    }

    if not (event.batch == batch and event.was_skipped and event.before == @floor()) {
      return false
    }
  }

  true
}

// The last 100 steps all ran at the floor that the run has now, and were all skipped.
pub spec fn RunLog.ends_in_stall(self) -> Bool { @skipped_at_floor_since(@batch_count - 100) }

// The last step ran at the floor that the run has now, and was skipped.
pub spec fn RunLog.ends_in_skip_at_floor(self) -> Bool { @skipped_at_floor_since(@batch_count - 1) }

spec fn RunLog.skipped_at_floor_since(self, first: Int) -> Bool {
  every batch in first..@batch_count {
    any event in @events {
      event.batch == batch
        and event.was_skipped
        and event.before == floor_after(@scaling, @lowerings, @lowerings.size)
    }
  }
}

// Returns the scale that a batch ran at, or none if the run had no such batch.
pub fn RunLog.scale_at(self, batch: Int) -> Scale? {
  claim (result is not none) == (0 <= batch < @batch_count)
  claim if result is some(scale) { is_allowed(@scaling, @lowerings, batch, scale) }

  // It's the scale that the events before that batch left.
  claim every count in 0..=@events.size {
    if clean_since(@events, count) <= batch < @batch_count
        and (count == @events.size or batch <= @events[count].batch) {
      result == scale_after(@scaling, @events, count)
    }
  }

  if not (0 <= batch < @batch_count) { return none }

  earlier_events = @events.partition_point(event => event.batch < batch)
  if earlier_events == 0 { @scaling.start } else { @events[earlier_events - 1].after }
}

// Returns the first batch that only one of two runs had, or that they scaled or ended differently.
pub fn RunLog.first_difference(self, other: RunLog) -> Int? {
  if @scale_at(0) != other.scale_at(0) { return 0 }

  var same = 0
  while same < min(@events.size, other.events.size) and @events[same] == other.events[same] {
    same += 1
  }

  // Each run is uneventful from there until its next event, or its end.
  (ours, theirs) = (@events.get(same), other.events.get(same))
  if ours is none and theirs is none and @batch_count == other.batch_count { return none }
  min(ours?.batch else @batch_count, theirs?.batch else other.batch_count)
}
