import ./scaler { Scaler }

// What happened at one batch, whether or not it was an event.
data Row { was_skipped: Bool, before: Scale, after: Scale }

fn logged(scaling: Scaling, overflows: [Bool]) -> (RunLog, List<Row>) {
  var log = RunLog(scaling), scaler = Scaler(scaling), rows = List<Row>()
  for was_skipped in overflows {
    before = scaler.scale
    if was_skipped { scaler.record_overflow() } else { scaler.record_clean_step() }
    log.record(was_skipped, before, scaler.scale)
    rows.push(Row { was_skipped, before, after: scaler.scale })
  }

  (log, rows)
}

fn sample_log() -> RunLog {
  logged(Scaling(2.0, growth_interval: 2), [false, true, true, false, false, false]).0
}

test "only skips and changes of scale are events" {
  expect sample_log().batch_count == 6
  expect sample_log().events.map(event => "{event}") == [
    "batch 1: skipped, scale 2^1 -> 2^0",
    "batch 2: skipped, scale stays at 2^0",
    "batch 4: applied, scale 2^0 -> 2^1",
  ]
}

test "the log gives back the scale of every batch" (overflows: List<Bool>) {
  (log, rows) = logged(Scaling(4.0, ceiling: 8.0, growth_interval: 2), overflows)
  for batch in -1..=rows.size { expect log.scale_at(batch) == rows.get(batch)?.before }
}

test "two short runs first differ where a full record of them does" {
  var runs = List<(RunLog, List<Row>)>()
  for scaling in [
    Scaling(1.0, growth_interval: 2),
    Scaling(2.0, growth_interval: 2),
    Scaling(1.0),
  ] {
    for length in 0..=4 {
      for bits in 0..1 << length {
        runs.push(logged(scaling, List.filled_by(length, i => ((bits >> i) & 1) == 1)))
      }
    }
  }

  for (log, rows) in runs {
    for (other, other_rows) in runs {
      differs = List.filled_by(5, batch => rows.get(batch) != other_rows.get(batch))
      expect log.first_difference(other) == differs.find(true)
    }
  }
}

test "a log reads back from JSON, and a damaged one is refused" {
  text = json.encode(sample_log())
  expect json.decode<RunLog>(text) == sample_log()

  (good, bad) = each(
    (`"batch_count":6`, `"batch_count":4`),
    (`"batch":2`, `"batch":1`),
    (`"growth_interval":2`, `"growth_interval":0`),
    (`"exponent":24`, `"exponent":126`),
    (`"floor":{"exponent":0}`, `"floor":{"exponent":2}`),
  )

  expect text.contains(good) and json.try_decode<RunLog>(text.replace(good, bad)) is none
}
