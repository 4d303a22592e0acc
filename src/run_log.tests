// What happened at one batch, whether or not it was an event.
data Row { was_skipped: Bool, before: Scale, after: Scale }

fn logged(scaling: Scaling, overflows: [Bool], lowerings: [Lowering] = []) -> (RunLog, List<Row>) {
  var log = RunLog(scaling), scaler = Scaler(scaling), rows = List<Row>()
  for batch in 0..=overflows.size {
    for due in lowerings.filter(planned => planned.batch == batch) {
      scaler.lower_floor(due.floor)
      log.record_lowering(due.floor)
    }

    was_skipped = overflows.get(batch) else break
    before = scaler
    if was_skipped { scaler.record_overflow() } else { scaler.record_clean_step() }
    log.record(was_skipped, before, scaler)
    rows.push(Row { was_skipped, before: before.scale, after: scaler.scale })
  }

  (log, rows)
}

fn sample_log() -> RunLog {
  logged(Scaling(2.0, growth_interval: 2), [false, true, true, false, false, false]).0
}

test "only skips and changes of scale are events" {
  expect sample_log().batch_count == 6
  expect sample_log().events.map(event => "{event}") == [
    "batch 1: skipped, scale 2^1 -> 2^0",
    "batch 2: skipped, scale stays at 2^0",
    "batch 4: applied, scale 2^0 -> 2^1",
  ]
}

test "the log gives back the scale of every batch" (overflows: List<Bool>) {
  (log, rows) = logged(Scaling(4.0, ceiling: 8.0, growth_interval: 2), overflows)
  for batch in -1..=rows.size { expect log.scale_at(batch) == rows.get(batch)?.before }
}

test "two short runs first differ where a full record of them does" {
  var runs = List<(RunLog, List<Row>)>()
  for scaling in [
    Scaling(1.0, growth_interval: 2),
    Scaling(2.0, growth_interval: 2),
    Scaling(1.0),
  ] {
    for length in 0..=4 {
      for bits in 0..1 << length {
        runs.push(logged(scaling, List.filled_by(length, i => ((bits >> i) & 1) == 1)))
      }
    }
  }

  for (log, rows) in runs {
    for (other, other_rows) in runs {
      differs = List.filled_by(5, batch => rows.get(batch) != other_rows.get(batch))
      expect log.first_difference(other) == differs.find(true)
    }
  }
}

test "a log reads back from JSON, and a damaged one is refused" {
  text = json.encode(sample_log())
  expect json.decode<RunLog>(text) == sample_log()

  (good, bad) = each(
    (`"batch_count":6`, `"batch_count":4`),
    (`"batch":2`, `"batch":1`),
    (`"growth_interval":2`, `"growth_interval":0`),
    (`"exponent":24`, `"exponent":126`),
    (`"floor":{"exponent":0}`, `"floor":{"exponent":2}`),
  )

  expect text.contains(good) and json.try_decode<RunLog>(text.replace(good, bad)) is none
}

// If this fails, logs that are already saved may not open.
test "a log's JSON stays as it is" {
  saved = [
    `{"scaling":{"start":{"exponent":1},"floor":{"exponent":0},"ceiling":{"exponent":24},`,
    `"growth_interval":2},"batch_count":6,"events":[`,
    `{"batch":1,"was_skipped":true,"before":{"exponent":1},"after":{"exponent":0}},`,
    `{"batch":2,"was_skipped":true,"before":{"exponent":0},"after":{"exponent":0}},`,
    `{"batch":4,"was_skipped":false,"before":{"exponent":0},"after":{"exponent":1}}]}`,
  ].join("")

  expect json.encode(sample_log()) == saved and json.decode<RunLog>(saved) == sample_log()
}

// A log's fields, without its rules.
data Forged is Json { scaling: Scaling, batch_count: Int, events: [Event], lowerings: [Lowering] }

fn read_back(batch_count: Int, events: [Event], lowerings: [Lowering] = []) -> RunLog? {
  forged = Forged { scaling: narrow_scaling(), batch_count, events, lowerings }
  json.try_decode<RunLog>(json.encode(forged))
}

fn narrow_scaling() -> Scaling { Scaling(4.0, floor: 2.0, ceiling: 8.0, growth_interval: 2) }

fn event(batch: Int, was_skipped: Bool, before: scale.Exponent, after: scale.Exponent) -> Event {
  Event { batch, was_skipped, before: Scale { exponent: before }, after: Scale { exponent: after } }
}

test "a log that breaks a rule of the scale is refused" {
  expect read_back(3, [event(1, false, 2, 3), event(2, true, 3, 2)]) is not none

  expect read_back(2, [event(1, false, 2, 90)]) is none  // It's beyond the ceiling.
  expect read_back(1, [event(0, true, 2, 3)]) is none  // A skip raises the scale.
  expect read_back(3, [event(1, false, 2, 3), event(2, true, 2, 1)]) is none  // They don't join.
  expect read_back(1, [event(0, false, 2, 3)]) is none  // It doubles early.
  expect read_back(3, [event(2, false, 2, 3)]) is none  // It doubles late.
  expect read_back(2, []) is none  // It never doubles.
}

test "batch numbers at the ends of an Int are read without a panic" {
  (least, most) = (Int.min_value(), Int.max_value())
  expect read_back(most, [event(1, false, 2, 3), event(most - 1, true, 3, 2)]) is not none
  expect read_back(each(least, most), [event(each(least, most), each(true, false), 2, 3)]) is none
}

test "a short log is read exactly if some run leaves it" {
  set_time_limit(120s)

  batch_count = each(0..=4)
  real = List.filled_by(1 << batch_count, bits => {
    logged(
      narrow_scaling(),
      List.filled_by(batch_count, i => ((bits >> i) & 1) == 1),
    ).0.events.value
  })

  var choices = List<Event>()
  for batch in 0..=batch_count {
    for before in 1..=3 {
      for after in 0..=4 {
        choices.extend([event(batch, true, before, after), event(batch, false, before, after)])
      }
    }
  }

  // Each real log is tried as it is, and with any one event left out, replaced or added.
  for events in real {
    var tries: List<List<Event>> = [events]
    for at in 0..=events.size {
      (head, tail) = (events[..at], events[min(at + 1, events.size)..])
      tries.push(head + tail)
      for choice in choices {
        tries.extend([head + [choice] + tail, head + [choice] + events[at..]])
      }
    }

    for tried in tries {
      expect (read_back(batch_count, tried) is not none) == real.has(tried)
    }
  }
}

fn lowering(batch: Int, floor: scale.Exponent) -> Lowering {
  Lowering { batch, floor: Scale { exponent: floor } }
}

test "a log keeps its skips at the old floor, and reads back with its lowerings" {
  (log, _) = logged(narrow_scaling(), [true; 4], [lowering(2, 0), lowering(4, -48)])
  expect log.events.map(event => "{event}") == [
    "batch 0: skipped, scale 2^2 -> 2^1",
    "batch 1: skipped, scale stays at 2^1",
    "batch 2: skipped, scale 2^1 -> 2^0",
    "batch 3: skipped, scale stays at 2^0",
  ]

  expect log.scaling == narrow_scaling() and log.lowerings == [lowering(2, 0), lowering(4, -48)]
  expect json.decode<RunLog>(json.encode(log)) == log
}

test "a lowering is no difference between two runs until it changes a step" {
  (plain, _) = logged(narrow_scaling(), [true; 3])
  expect plain.first_difference(logged(narrow_scaling(), [true; 3], [lowering(0, 0)]).0) == 1
  expect plain.first_difference(logged(narrow_scaling(), [true; 3], [lowering(3, 0)]).0) is none
}

test "a log is refused if its floor rises, or is lowered out of order or outside the run" {
  expect read_back(1, [], [lowering(0, 0), lowering(1, -1), lowering(1, -2)]) is not none

  expect read_back(1, [], [lowering(0, each(1, 2))]) is none
  expect read_back(1, [], [lowering(0, -1), lowering(1, each(-1, 0))]) is none
  expect read_back(1, [], [lowering(1, 0), lowering(0, -1)]) is none
  expect read_back(1, [], [lowering(each(-1, 2, Int.min_value(), Int.max_value()), 0)]) is none
}

test "a short log is read exactly with the lowerings that could have left it" {
  var plans: List<List<Lowering>> = [[]]
  for first in 0..=4 {
    plans.extend([[lowering(first, 0)], [lowering(first, -1)]])
    for second in first..=4 { plans.push([lowering(first, 0), lowering(second, -1)]) }
  }

  bits = each(0..16)
  overflows = List.filled_by(4, i => ((bits >> i) & 1) == 1)
  real = plans.map(plan => logged(narrow_scaling(), overflows, plan).0.events)
  for events in real {
    for i, plan in plans {
      expect (read_back(4, events, plan) is not none) == (events == real[i])
    }
  }
}
