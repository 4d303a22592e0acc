import ./layer { Layer, Window }
import ./run_log
import ./samples
import ./scale { Scale }
import ./scaler { Scaling }

// A header's parts, without their rules.
data Forged is Bytes {
  architecture: Architecture,
  starting_checksum: u64,
  optimizer: ForgedOptimizer,
  applied_steps: Int,
  scaler: ForgedScaler,
  log: ForgedLog,
}

data ForgedOptimizer { method: ForgedMethod }
type ForgedMethod = sgd(Sgd) | adam(Adam)
data Sgd { learning_rate: F32 = 0.5, momentum: F32 = 0.5 }
data Adam { learning_rate: F32 = 0.5, beta1: F32 = 0.5, beta2: F32 = 0.5, epsilon: F32 = 0.5 }
data ForgedScaler { scaling: Scaling, scale: Scale, clean_steps: Int }

data ForgedLog {
  scaling: Scaling,
  batch_count: Int,
  events: List<run_log.Event>,
  lowerings: List<run_log.Lowering>,
}

// Its third step doubled the scale, and its fourth was skipped.
fn sample() -> Header {
  var trainer = samples.trained_line(3)
  _ = trainer.step(samples.big_batch())
  _ = trainer.step(samples.small_batch())
  Header.of(trainer)
}

fn is_read_after(change: fn(edit Forged)) -> Bool {
  var forged = bytes.try_decode<Forged>(bytes.encode(sample())) else panic("it has other fields")
  change(edit forged)
  bytes.try_decode<Header>(bytes.encode(forged)) is not none
}

test "a header reads back" {
  expect bytes.try_decode<Header>(bytes.encode(sample())) == sample()
  expect is_read_after(_ => {})
}

test "a step counter, a scale or a count of clean steps that disagrees with the log is refused" {
  steps = each(3, 5, -1, Int.min_value(), Int.max_value())
  expect not is_read_after(forged => { forged.applied_steps = steps })
  expect not is_read_after(forged => { forged.scaler.clean_steps = 2 })
  expect not is_read_after(forged => { forged.scaler.scale = Scale { exponent: 3 } })

  other = Scaling(4.0, growth_interval: 4)
  expect not is_read_after(forged => { forged.scaler.scaling = other })
}

test "a floor that disagrees with the log is refused" {
  lower = samples.usual_scaling(floor: 0.25)
  lowering = run_log.Lowering { batch: 5, floor: lower.floor }
  (in_scaler, in_log) = (each(false, true), each(false, true))
  is_read = is_read_after(forged => {
    if in_scaler { forged.scaler.scaling = lower }
    if in_log { forged.log.lowerings.push(lowering) }
  })

  expect is_read == (in_scaler == in_log)
}

test "a log that no run could have left is refused" {
  expect not is_read_after(forged => { forged.log.events[0].batch = 1 })
  expect not is_read_after(forged => { forged.log.events[1].after = Scale { exponent: 1 } })
}

test "an optimizer's settings are refused as they would be from a caller" {
  good = each(ForgedMethod.sgd(Sgd {}), :adam(Adam {}))
  expect is_read_after(forged => { forged.optimizer.method = good })

  bad = each(
    ForgedMethod.sgd(Sgd { learning_rate: F32.nan() }),
    :sgd(Sgd { momentum: 1.0 }),
    :adam(Adam { learning_rate: -1.0 }),
    :adam(Adam { beta1: 1.0 }),
    :adam(Adam { beta2: -0.5 }),
    :adam(Adam { epsilon: 9e-16 }),
  )

  expect not is_read_after(forged => { forged.optimizer.method = bad })
}

test "a layer and an event each take under 100 bytes, however large their numbers" {
  most = Int.max_value()
  window = Window { size: most, stride: most, padding: most }
  expect bytes.encode(Layer.conv(most, window, window, :identity)).size < 100

  scale = Scale { exponent: 125 }
  event = run_log.Event { batch: most, was_skipped: true, before: scale, after: scale }
  expect is_read_after(forged => {
    var longer = copy forged
    longer.log.events.push(event)
    expect bytes.encode(longer).size < bytes.encode(forged).size + 100
  })
}
