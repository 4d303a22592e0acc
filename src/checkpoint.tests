import codec
import crc
import sim
import system { FakeDisk }
import tasks
import ./optimizer { Moments, Optimizer }
import ./samples {
  big_batch, line_trainer, lowered_line, opened_trainer, point, small_batch, trained_line,
  usual_trainer,
}
import ./scaler { Scaling }

with Fs, Disk, FileInfo, FileControl = FakeDisk.new()

// Saves a trainer, and returns the file's bytes.
fn save_and_read(trainer: Trainer, name: Str = "run") -> List<u8> {
  save(trainer, grants.fake_folder(), name)
  copy Fs.files[name]
}

fn opened_network(name: Str = "run") -> Network {
  open_network(grants.fake_folder().readable, name)
}

test "an opened trainer goes on from where it was saved, and its network predicts" {
  _ = save_and_read(trained_line(2))
  var trainer = opened_trainer()
  expect trainer.network.weights == [0.5, 0.5]
  expect trainer.moments == Moments { first: [-2.0, -2.0], second: [] }
  expect trainer.applied_steps == 2
  expect trainer.scaler.scale.value() == 4.0 and trainer.scaler.clean_steps == 2

  _ = trainer.step(small_batch())
  expect trainer.network.weights == [0.625, 0.625]
  expect trainer.log.events.map(event => "{event}") == ["batch 2: applied, scale 2^2 -> 2^3"]
  expect opened_network().predict([2.0]) == [1.5]
}

// If this fails, the format has changed, and checkpoints that are already saved won't open.
test "version 1 of the format stays as it is" {
  expect codec.hex(save_and_read(trained_line(3)))
    == [
      "4c6f73735363616c010000009e0000000000000005622e43",
      "86010bf153006e588ec09b50cf82e81ea396a103df38a1ca7df301c0de9de083ff6e9d9398fb0101",
      "010383ec21e7d55cf18465219741f461fab481b7e618180381b7e60281b7e60003a104a76636aff8",
      "c57bc781b7e603000281b7e60283ec21e69ee4c08465219741f461fab481b7e618180381b7e60281",
      "b7e60081b7e6030081755cc1a0c58257cb95dfe10000003fe10000003e1fc0ca824265736ab6",
      "0000203f0000203f000080bf000080bf",
      "a79a671b06094035",
    ].join("")

  expect opened_trainer() == trained_line(3)
}

test "version 2 of the format, which a lowered floor needs, stays as it is" {
  expect codec.hex(save_and_read(lowered_line(3)))
    == [
      "4c6f73735363616c02000000bf000000000000003dd26c01",
      "86010bf153006e588ec09b50cf82e81ea396a103df38a1ca7df301c0de9de083ff6e9d9398fb0101",
      "010084ec213bbfe7d55cf18465219741f461fab481b7e618180381b7e60281b7e600a102fab4f8c5",
      "81b7e6210303a304a76636aff8c57bc781b7e601010081b7e60281b7e600010181b7e60181b7e600",
      "010281b7e60083ec21e69ee4c08465219741f461fab481b7e618180381b7e60281b7e62181b7e600",
      "0081755cc1a0c58257cb95dfe10000003fe10000003e1fc0ca824265736ab6",
      "00000000000000000000000000000000",
      "67792e68d4c1fc92",
    ].join("")

  expect opened_trainer() == lowered_line(3)
}

test "a checkpoint keeps a lowered floor, even after skips at the old one" {
  _ = save_and_read(lowered_line(each(2, 3, 102)))
  var trainer = opened_trainer()
  expect trainer.floor().value() == 0.25 and opened_network().weights == [0.0, 0.0]
  expect trainer.lower_floor(0.5) fails :higher

  for _ in 0..3 { _ = trainer.step(big_batch()) }
  expect trainer.network.weights == [24_992.0, 1.25]
}

test "a floor that's refused, or that's the same, changes no byte of a checkpoint" {
  var trainer = usual_trainer()
  before = save_and_read(trainer)
  expect trainer.lower_floor(2.0) fails :higher
  expect save_and_read(trainer) == before

  too_low = 0.5.powi(49)
  for floor in [0.3, 0.0, -1.0, too_low, 3.0, 2.0.powi(126), F64.infinity(), F64.nan()] {
    expect trainer.lower_floor(floor) fails :bad_floor
    expect save_and_read(trainer) == before
  }

  trainer.lower_floor(1.0)
  expect save_and_read(trainer) == before

  trainer.lower_floor(0.25)
  expect trainer.lower_floor(0.5) fails :higher
  trainer.lower_floor(2.0 * too_low)
  expect trainer.floor().exponent == -48
}

test "a trainer that's saved after any number of batches ends as the unbroken one does" {
  optimizer = each(Optimizer.adam(0.01), Optimizer.sgd(0.01))
  var first = Trainer(samples.small_convolutions(), optimizer, Scaling(1024.0, growth_interval: 3))
  var unbroken = copy first
  batches = List.filled_by(30, samples.numbered_batch)
  unbroken.train(n => batches.get(n))
  expect unbroken.applied_steps == 22 and unbroken.log.events.size == 12

  for count in 0..=30 {
    first.train(n => batches[..count].get(n))
    _ = save_and_read(first)

    var second = opened_trainer()
    second.train(n => batches.get(n))
    expect second == unbroken and save_and_read(second) == save_and_read(unbroken)
  }
}

test "a pending step isn't saved, and can still be finished" {
  var trainer = trained_line(2)
  pending = trainer.begin_step(small_batch())
  during = save_and_read(trainer) catch _ { [] }
  _ = trainer.finish_step(pending)
  expect during == save_and_read(trained_line(2)) and trainer == trained_line(3)
}

test "a diverged trainer isn't saved, and nothing is written" {
  var trainer = line_trainer(Optimizer.sgd(1e38), Scaling(1.0))
  before = save_and_read(trainer)
  changes = Fs.changes_tried
  _ = trainer.step(point(1.0, 5.0))
  expect save_and_read(trainer, each("run", "other")) fails :diverged
  expect Fs.files["run"] == before and Fs.changes_tried == changes
}

fn expect_refusal(name: Str, reason: BadCheckpoint) {
  expect opened_trainer(name) fails reason
  expect opened_network(name) fails reason
}

test "both ways of opening refuse a checkpoint that's cut short, lengthened or changed" {
  for file in samples.damaged_copies(save_and_read(trained_line(2))) {
    Fs.files["run"] = file
    expect_refusal("run", :damaged)
  }
}

test "a refused checkpoint's reason tells missing, unreadable, damaged and an unknown version apart" {
  var later = concat(["LossScal", u32(3).le_bytes(), u64(0).le_bytes()])
  later.put_le32(crc.crc32(0, later))
  Fs.files["later"] = later
  Fs.files["folder/notes"] = copy "This isn't a checkpoint, though it's long enough.".bytes
  _ = save_and_read(trained_line(2), "secret")
  Fs.denied = ["secret"]

  expect_refusal(each("run", "nowhere/run"), :missing)
  expect_refusal("secret", :unreadable(io.Error { path: "secret", reason: :denied }))
  expect_refusal("folder", :unreadable(io.Error { path: "folder", reason: :is_folder }))
  expect_refusal("folder/notes", :damaged)
  expect_refusal("later", :unknown_version(3))
}

test "a save to a full disk fails, and leaves the last checkpoint" {
  before = save_and_read(trained_line(2))
  Fs.free_bytes = each(0, 100)
  expect save_and_read(trained_line(3)) fails :not_written(io.Error { reason: :full, .. })
  expect Fs.files.keys() == ["run"] and Fs.files["run"] == before
}

test "whatever fails during a save, the file is the old checkpoint or the new one" {
  (after, before) = (save_and_read(trained_line(3)), save_and_read(trained_line(2)))
  always(
    () => Fs.files["run"] == before or Fs.files["run"] == after,
    () => {
      was_saved = simulate(() => sim.with_crashes(() => {
        _ = save_and_read(trained_line(3)) catch _ { return false }
        true
      }))

      Disk.restart(Sim.below(9))
      if was_saved { expect Fs.files["run"] == after }
    },
  )
}

test "wherever the power fails during a save, the file is the old checkpoint or the new one" {
  (after, before) = (save_and_read(trained_line(3)), save_and_read(trained_line(2)))
  (changes, seed) = (each(0..12), each(0..9))
  Fs.power_loss_after = changes
  was_saved = {
    _ = save_and_read(trained_line(3))
    true
  } catch _ {
    false
  }

  Disk.restart(seed)
  expect Fs.files["run"] == after or (Fs.files["run"] == before and not was_saved)
  if changes == 11 { expect was_saved }
}

test "a checkpoint opens whole while others save over it" {
  _ = save_and_read(usual_trainer())
  simulate(only: [], () => {
    _ = tasks.map_index(4, task => {
      if task < 2 {
        _ = save_and_read(trained_line(task + 1))
      } else {
        trainer = opened_trainer()
        expect trainer == trained_line(trainer.applied_steps)
      }
    })
  })

  expect opened_trainer().applied_steps > 0
}
