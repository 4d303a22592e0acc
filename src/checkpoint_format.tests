import half { F16 }
import random
import ./layer { Layer, Shape }
import ./network { Network }
import ./optimizer { Optimizer }
import ./samples { SmallDesign, huge_batch, line_trainer, small_batch }
import ./scale { Scale }
import ./scaler { Scaling }

fn encoded(trainer: Trainer) -> List<u8> {
  var file = List<u8>()
  encode(trainer, piece => file.extend(piece))
  file
}

fn decoded(file: [u8], keep: Keep = :everything, chunk_size: Size = 4096) -> Contents {
  var decoder = Decoder.new()
  for chunk in file.chunks(chunk_size) { decoder.add(chunk, _ => keep) }
  decoder.finish()
}

fn any_optimizer() -> Optimizer {
  each(Optimizer.sgd(0.01), Optimizer.sgd(0.01, momentum: 0.9), Optimizer.adam())
}

fn expect_round_trip(trainer: Trainer, chunk_size: Size) {
  file = encoded(trainer)
  Contents { header, weights, moments } = decoded(file, :everything, chunk_size)
  restored = Trainer.restore(header, weights, moments) else panic("it wasn't restored")
  expect restored == trainer and encoded(restored) == file
  expect restored.network.architecture == trainer.network.architecture

  least = 4 * (weights.size + moments.first.size + moments.second.size)
  listed = header.architecture.layers.size + header.log.events.size + header.log.lowerings.size
  expect least <= file.size <= least + 1000 + 100 * listed
}

type FewOverflows = List<Bool> where it.size <= 8

test "any trainer reads back as it was, from chunks of any size" (
  small: SmallDesign,
  overflows: FewOverflows,
  chunk_size: u8,
  seed: Int,
) {
  design = small.design() else return
  var rng = random.new(seed)
  network = design.network(edit rng)
  var trainer = Trainer(network, any_optimizer(), Scaling(4.0, growth_interval: 2))
  for overflows_here in overflows {
    var batch = samples.random_batch(edit rng, network, 2)
    if overflows_here {
      batch.targets = :values(List.filled(2 * network.output_size(), F32(1e30)))
    }

    _ = trainer.step(batch)
  }

  expect_round_trip(trainer, Int(chunk_size) + 1)
}

test "a trainer reads back if its weights fill some blocks, or just fail to" {
  count = each(numbers_per_block - 1, numbers_per_block, 2 * numbers_per_block + 1)
  network = Network(Shape { channels: count - 1 }, [Layer.dense(1)])
  var trainer = Trainer(network, any_optimizer(), Scaling(1.0)), rng = random.new(1)
  _ = trainer.step(samples.random_batch(edit rng, network, 1))
  expect_round_trip(trainer, 100_003)
}

test "a trainer reads back if it has had every floor that there is, with a skip at each" {
  highest = F64(Scale { exponent: scale.max_exponent }.value())
  var trainer = line_trainer(any_optimizer(), Scaling(highest, highest, highest))
  for exponent in reverse scale.min_exponent..scale.max_exponent {
    trainer.lower_floor(Scale { exponent }.value())
    for _ in 0..2 { _ = trainer.step(huge_batch()) }
  }

  expect trainer.log.lowerings.size == 173 and trainer.log.events.size == 346
  expect_round_trip(trainer, 4096)
}

test "only the numbers that are asked for are kept" {
  (file, no_moments) = (encoded(samples.trained_line(2)), Moments { first: [], second: [] })
  expect decoded(file, :weights).weights == [0.5, 0.5]
  expect decoded(file, :nothing).weights == []
  expect decoded(file, each(Keep.weights, :nothing)).moments == no_moments
}

test "a checkpoint that's cut short, lengthened or changed in any bit is damaged" {
  (file, keep) = (encoded(samples.trained_line(2)), each(Keep.all))
  for damaged in samples.damaged_copies(file) { expect decoded(damaged, keep) fails :damaged }
}

test "another version is told from damage, whatever follows its prefix" (rest: List<u8>) {
  other = each(0, 3)
  expect decoded(prefix_for(u32(other), u64.max_value()) + rest) fails :unknown_version(other)
}

test "a header's size is never taken on trust" (size: u64, rest: List<u8>) {
  expect decoded(prefix_for(each(1, 2), size) + rest) fails :damaged
}

// A checkpoint with any contents, whose checksums are right.
fn forged(header: [u8], values: [F32]) -> List<u8> {
  var file = prefix_for(latest_version, u64(header.size)) + header
  file.put_le32s(values, value => value.bits())
  file.put_le64(crc.crc64(0, file))
  file
}

fn adam_header(steps: Int) -> List<u8> {
  var trainer = line_trainer(Optimizer.adam(), Scaling(1.0))
  for _ in 0..steps { _ = trainer.step(small_batch()) }
  bytes.encode(Header.of(trainer))
}

test "a weight or a moment that no trainer could have left is refused, even if it isn't kept" {
  (header, keep) = (adam_header(1), each(Keep.all))
  var values: List<F32> = [1e-45, -0.0, -1.0, 0.0, 1.0, 0.0]
  expect decoded(forged(header, values), keep) succeeds
  expect decoded(forged(header, each(values[..4], values + [0.0])), keep) fails :damaged

  (at, value) = each(
    (0, F32.nan()),
    (1, F32.infinity()),
    (2, -F32.infinity()),
    (3, F32.nan()),
    (3, 1e-45),
    (3, -0.0),
    (4, -1.0),
    (5, F32.infinity()),
    (5, 1e-45),
  )

  values[at] = value
  expect decoded(forged(header, values), keep) fails :damaged
}

test "a weight or a moment that has moved before any step was applied is refused" {
  (header, keep) = (adam_header(0), each(Keep.all))
  var values = List.filled(6, F32(0))
  expect decoded(forged(header, values), keep) succeeds

  values[each(0..6)] = 1.0
  expect decoded(forged(header, values), keep) fails :damaged
}

test "no update leaves moments that would be refused" (patterns: List<u16>) {
  decay: F32 = each(0.0, 0.3, 0.5, 0.99999994)
  optimizer = each(Optimizer.sgd(0.0, decay), Optimizer.adam(0.0, decay, decay))
  scale = Scale { exponent: each(scale.min_exponent, 50, scale.max_exponent) }
  var weights = [F32(0)], moments = optimizer.starting_moments(1)

  // The last two are the largest half floats.
  for index, bits in patterns + [0x7bff, 0xfbff] {
    stored = F16.from_bits(bits)
    if not stored.to_f32().is_finite() { continue }  // Such a step is skipped.

    optimizer.update(edit weights, edit moments, [stored], scale, index + 1)
    expect are_possible(moments.first, :first_moments, false)
    expect are_possible(moments.second, :second_moments, false)
  }
}

// Replaces the only place where a header has these bytes.
fn replaced(header: [u8], before: [u8], after: [u8]) -> List<u8> {
  (start, rest) = header.cut_bytes(before)
  end = rest else panic("the header lacks those bytes")
  expect not end.contains(before)
  start + after + end
}

test "layers that can't be built, or that have more weights than the file, are refused" {
  units = each(0, -1, 1 << 46, Int.max_value())
  header =
    replaced(adam_header(1), bytes.encode([Layer.dense(1)]), bytes.encode([Layer.dense(units)]))
  expect decoded(forged(header, List.filled(3 * numbers_per_block, F32(0)))) fails :damaged
}

// The header of a run whose steps were all applied at the ceiling. It has the count three times.
fn header_after(batches: Int) -> List<u8> {
  var trainer = line_trainer(Optimizer.adam(), Scaling(1.0, ceiling: 1.0))
  for _ in 0..333 { _ = trainer.step(small_batch()) }
  bytes.encode(Header.of(trainer)).replace(bytes.encode(333), bytes.encode(batches))
}

test "a trainer whose counts could overflow is refused, and any other can take a step" {
  values = List.filled(6, F32(0))
  expect decoded(
    forged(header_after(each(max_batches + 1, Int.max_value())), values)
  ) fails :damaged

  Contents { header, weights, moments } = decoded(forged(header_after(max_batches), values))
  var trainer = Trainer.restore(header, weights, moments) else panic("it wasn't restored")
  expect not trainer.step(small_batch()).was_skipped and not trainer.has_diverged()
}

test "a header with any byte changed, and its checksums mended, is refused or can be trained" (
  byte: u8,
) {
  set_time_limit(120s)

  original = if each(true, false) {
    Header.of(samples.trained_line(4)).in_first_version()
  } else {
    bytes.encode(Header.of(samples.lowered_line(3)))
  }

  for at in 0..original.size {
    var changed = copy original
    changed[at] = byte
    Contents { header, weights, moments } = decoded(forged(changed, [1.0; 4])) catch :damaged {
      continue
    }

    var trainer = Trainer.restore(header, weights, moments) else panic("it wasn't restored")
    expect_round_trip(trainer, 4096)

    // A changed learning rate can be large enough to diverge.
    _ = trainer.step(small_batch())
    if trainer.has_diverged() {
      expect decoded(encoded(trainer)) fails :damaged
    } else {
      expect_round_trip(trainer, 4096)
    }
  }
}
