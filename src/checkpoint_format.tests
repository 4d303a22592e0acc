import random
import ./layer { Layer, Shape }
import ./network { Network }
import ./optimizer { Optimizer }
import ./samples { SmallDesign }
import ./scaler { Scaling }

fn encoded(trainer: Trainer) -> List<u8> {
  var file = List<u8>()
  encode(trainer, piece => file.extend(piece))
  file
}

fn decoded(file: [u8], keep: Keep = :everything, chunk_size: Size = 4096) -> Contents {
  var decoder = Decoder.new()
  for chunk in file.chunks(chunk_size) { decoder.add(chunk, _ => keep) }
  decoder.finish()
}

fn any_optimizer() -> Optimizer {
  each(Optimizer.sgd(0.01), Optimizer.sgd(0.01, momentum: 0.9), Optimizer.adam())
}

fn expect_round_trip(trainer: Trainer, chunk_size: Size) {
  file = encoded(trainer)
  Contents { header, weights, moments } = decoded(file, :everything, chunk_size)
  restored = Trainer.restore(header, weights, moments) else panic("it wasn't restored")
  expect restored == trainer and encoded(restored) == file
  expect restored.network.architecture == trainer.network.architecture

  least = 4 * (weights.size + moments.first.size + moments.second.size)
  listed = header.architecture.layers.size + header.log.events.size
  expect least <= file.size <= least + 1000 + 100 * listed
}

type FewOverflows = List<Bool> where it.size <= 8

test "any trainer reads back as it was, from chunks of any size" (
  small: SmallDesign,
  overflows: FewOverflows,
  chunk_size: u8,
  seed: Int,
) {
  design = small.design() else return
  var rng = random.new(seed)
  network = design.network(edit rng)
  var trainer = Trainer(network, any_optimizer(), Scaling(4.0, growth_interval: 2))
  for overflows_here in overflows {
    var batch = samples.random_batch(edit rng, network, 2)
    if overflows_here {
      batch.targets = :values(List.filled(2 * network.output_size(), F32(1e30)))
    }

    _ = trainer.step(batch)
  }

  expect_round_trip(trainer, Int(chunk_size) + 1)
}

test "so does one whose weights fill some blocks, or just fail to" {
  count = each(block_size - 1, block_size, 2 * block_size + 1)
  network = Network(Shape { channels: count - 1 }, [Layer.dense(1)])
  var trainer = Trainer(network, any_optimizer(), Scaling(1.0)), rng = random.new(1)
  _ = trainer.step(samples.random_batch(edit rng, network, 1))
  expect_round_trip(trainer, 100_003)
}

test "only the numbers that are asked for are kept" {
  (file, no_moments) = (encoded(samples.trained_line(2)), Moments { first: [], second: [] })
  expect decoded(file, :weights).weights == [0.5, 0.5]
  expect decoded(file, :nothing).weights == []
  expect decoded(file, each(Keep.weights, :nothing)).moments == no_moments
}

test "a checkpoint that's cut short, lengthened or changed in any bit is damaged" {
  (file, keep) = (encoded(samples.trained_line(2)), each(Keep.all))
  for size in 0..file.size { expect decoded(file[..size], keep) fails :damaged }
  for at in 0..=file.size {
    expect decoded(file[..at] + [0] + file[at..], keep) fails :damaged
  }

  for bit in 0..8 * file.size {
    var changed = copy file
    changed[bit / 8] ^= u8(1 << (bit % 8))
    expect decoded(changed, keep) fails :damaged
  }
}

test "another version is told from damage, whatever follows its prefix" (rest: List<u8>) {
  expect decoded(prefix_for(2, u64.max_value()) + rest) fails :unknown_version(2)
}

test "a header's size is never taken on trust" (size: u64, rest: List<u8>) {
  expect decoded(prefix_for(version, size) + rest) fails :damaged
}
