// The record of a run's skipped steps and changes of scale.
import json { Json }
import ./scale { Scale }
import ./scaler { Scaling }

// A step that was skipped, or changed the scale, or both. `batch` counts every batch from 0,
// including the skipped ones. That step ran at the scale `before`, and the next one ran at `after`.
pub data Event is Json { batch: Int, was_skipped: Bool, before: Scale, after: Scale }

Event is Shown {
  fn text(self) -> Text {
    outcome = if @was_skipped { "skipped" } else { "applied" }
    change = if @before == @after { "stays at {@before}" } else { "{@before} -> {@after}" }
    "batch {@batch}: {outcome}, scale {change}"
  }
}

// Every batch that has no event was applied, and left the scale as it was.
pub type RunLog {
  pub readonly scaling: Scaling,
  pub readonly batch_count: Int,
  pub readonly events: List<Event>,
}
  claim @batch_count >= 0
  claim every event in @events { 0 <= event.batch < @batch_count }
  claim every i in 1..@events.size { @events[i - 1].batch < @events[i].batch }

RunLog is Equal
pub RunLog is Json

internal fn RunLog.new(scaling: Scaling) -> RunLog {
  RunLog { scaling, batch_count: 0, events: [] }
}

// Notes how the next batch ended.
internal fn RunLog.record(edit self, was_skipped: Bool, before: Scale, after: Scale) {
  claim @follows(old self, was_skipped, before, after)

  if was_skipped or before != after {
    @events.push(Event { batch: @batch_count, was_skipped, before, after })
  }

  @batch_count += 1
}

// The log has one more batch, which has an event exactly if it was skipped or changed the scale.
pub spec fn RunLog.follows(
  self,
  earlier: RunLog,
  was_skipped: Bool,
  before: Scale,
  after: Scale,
) -> Bool {
  event = Event { batch: earlier.batch_count, was_skipped, before, after }
  @scaling == earlier.scaling
    and @batch_count == earlier.batch_count + 1
    and @events
      == if was_skipped or before != after { earlier.events + [event] } else { earlier.events }
}

// Returns the scale that a batch ran at, or none if the run had no such batch.
pub fn RunLog.scale_at(self, batch: Int) -> Scale? {
  if not (0 <= batch < @batch_count) { return none }

  earlier_events = @events.partition_point(event => event.batch < batch)
  if earlier_events == 0 { @scaling.start } else { @events[earlier_events - 1].after }
}

// Returns the first batch that only one of two runs had, or that they scaled or ended differently.
pub fn RunLog.first_difference(self, other: RunLog) -> Int? {
  if @scale_at(0) != other.scale_at(0) { return 0 }

  var same = 0
  while same < min(@events.size, other.events.size) and @events[same] == other.events[same] {
    same += 1
  }

  // Each run is uneventful from there until its next event, or its end.
  (ours, theirs) = (@events.get(same), other.events.get(same))
  if ours is none and theirs is none and @batch_count == other.batch_count { return none }
  min(ours?.batch else @batch_count, theirs?.batch else other.batch_count)
}
