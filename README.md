# loss_scaling
A Stet package that trains small networks of dense and convolution layers on the CPU. Gradients are
stored as half floats, under dynamic loss scaling: a step that overflows is skipped and halves the
scale, and a run of clean steps doubles it. The weights stay in full precision.

Add it to a project with `stet add DIR local/loss_scaling`, where DIR is this folder. The first time,
that and `stet prove` each take a minute or two, to prove that the package's indexes are in range.

```stet
import local/loss_scaling { Batch, Layer, Network, Optimizer, Scaling, Shape }

fn main() {
  network = Network(Shape { channels: 2 }, [Layer.dense(8, :tanh), Layer.dense(2)], seed: 1)
  xor = Batch { inputs: [0.0, 0.0, 0.0, 1.0, 1.0, 0.0, 1.0, 1.0], targets: :classes([0, 1, 1, 0]) }

  run = loss_scaling.train(
    network,
    number => if number < 200 { xor } else { none },  // The batch source. None ends the run.
    Optimizer.adam(0.05),
    Scaling(1_048_576.0, growth_interval: 100),
  )

  for event in run.log.events { Console.print("{event}") }
  Console.print("{run.network.predict([1.0, 0.0]).find_max_by(score => score) else -1}")
}
```
```text
batch 0: skipped, scale 2^20 -> 2^19
batch 1: skipped, scale 2^19 -> 2^18
batch 101: applied, scale 2^18 -> 2^19
1
```

demo/main.stet learns four gestures with convolutions, replays its run and compares it with another.
To run it: `stet build demo/main.stet -o tmp/demo && tmp/demo`.

## The parts
| Part | How to make or use it |
|-|-|
| Network | `Network(shape, layers, seed)`. It has `weights`, `set_weights(weights)` and `predict(inputs)`. |
| Shape | `Shape { height, width, channels }`, stored row by row with each position's channels together. Height and width default to 1. |
| Layer | `Layer.dense(units, activation)`, and `Layer.conv1d` or `conv2d(filters, kernel, activation, stride, padding)`. `Layer.conv` takes a `Window` for each axis. An activation is `:identity`, `:relu` or `:tanh`. |
| Batch | `Batch { inputs, targets }`, with one example after another. `:classes(…)` targets train by softmax cross-entropy, and `:values(…)` by mean squared error. |
| Optimizer | `Optimizer.sgd(learning_rate, momentum)` or `Optimizer.adam(learning_rate, beta1, beta2, epsilon)`. An epsilon below 1e-15 is refused. |
| Scaling | `Scaling(start, floor, ceiling, growth_interval)`. The last three default to 1, 2^24 and 2000. A scale is a power of two from 2^-48 to 2^125. |
| RunLog | `events`, `batch_count`, the `scaling` that the run started with, any `lowerings` of its floor, `scale_at(batch)` and `first_difference(other)`. It reads and writes as JSON. Copies of a log share their events, so write `events.value` to compare those with a list. |
| Trainer | `Trainer(network, optimizer, scaling)`, to see each `step(batch)`'s loss, or to `train(source)` in stages and keep the progress if a batch is refused. `into_network()` ends it without copying the weights. |

To look at a step's gradients, call `trainer.begin_step(batch)`. The compiler refuses a program that
doesn't pass the result to `finish_step`, which applies or skips it. It panics if the step is of other
weights than the trainer has now, which `can_finish` tells beforehand. Comparing them takes about 4 ms
for 8 million weights, and `step` and `train` don't need to.

A step that overflows at the floor is skipped too. After 100 of those in a row the trainer is stalled,
and `train` and `Trainer.train` fail with `:stalled(batch, network, log)`, which holds the last step's
number, the weights and the whole log. [Lower the floor](#lowering-the-floor) or the learning rate, or
normalize the data. Calling `Trainer.train` again tries the next batch, and an applied step ends the
stall. `step` and `finish_step` never fail for one, so ask `trainer.is_stalled()`.

If a learning rate drives a weight to infinity, `train` fails with `:diverged`. A caller that takes the
steps itself can ask `has_diverged()`.

However large the batch, adding up a gradient is off by at most 0.2% of the sum of its terms' sizes.
But each example's share of the mean is stored as a half float too, so a larger batch needs a larger
scale to keep those from vanishing.

## Replaying a run
Take the log's steps again, with the same starting network, optimizer and batches, and make any
[lowerings of the floor](#lowering-the-floor) at the same batches:

```stet
var replay = Trainer(network, optimizer, log.scaling)
for number in 0..=log.batch_count {
  for lowering in log.lowerings {
    if lowering.batch == number { replay.lower_floor(lowering.floor.value()) }
  }

  if number < log.batch_count { _ = replay.step(batches[number]) }
}
```

That gives any run's weights and log, to the last bit. It uses `step` because `train` would fail at the
first stall, even one that the run went on from.

## Checkpoints
A run with checkpoints goes on from where it was whenever you start the same program again:

```stet
run = loss_scaling.train_with_checkpoints(
  network, source, optimizer, scaling,
  grants.writable("runs"), "keywords.checkpoint", interval: 50,
)
```

A path comes in two parts, a folder from `import grants` and a name in it, which is how a Stet package
is given files. Put `may use files` below the package's line in your package.stet, or `may use
files.read` if you only open checkpoints. A program that uses no checkpoint needs neither.

If nothing is at the path, the run starts afresh and saves at once. It saves again whenever its count
of batches reaches a multiple of the interval, and when it ends, unless it has diverged or stalled. It
refuses a checkpoint that has another input shape, or other layers, starting weights, optimizer settings
or scaling settings, though [its floor may be lower](#lowering-the-floor) than the checkpoint's. **It
can't check the batches.** To end as the unbroken run would, your source has to give the same batch for
the same number after a restart, whichever number it's asked for first.

A save that the interval calls for after a step that was skipped at the floor waits until a step is
applied, and later ones fall on the interval's multiples again. So a run that stalls leaves the
checkpoint from before those skips. A restart takes the later batches again, and stalls again unless
you've mended them or lowered the floor. **The package can't tell good weights from bad.** A blow-up that
doesn't stall, or that's saved before it reaches the floor, still replaces the checkpoint.

A deadline or a cancel doesn't stop a run's saves **until 5 s after it,** which is Stet's limit for a
task's cleanup. That time also has to cover the step that's under way, and a save that runs out of it
fails as `:not_saved`. The run doesn't look at the time itself, so have your source return none once its
wait is interrupted, or once `tasks.is_canceled()`. To give a `save` by hand the same 5 s, call it inside
`as_cleanup`.

**Only one run should use a checkpoint at a time.** Nothing enforces that. Each save is whole, and the
last one wins, even if it has a higher floor.

**A run resumes through a symbolic link, but fails at its first save,** since no save goes to a link.
Give it the file's own name.

It fails as `train` does, or with a `CheckpointError`:

| Failure | What it means |
|-|-|
| `:bad_interval` | The interval is below 1. Nothing was read or written. |
| `:refused(reason)` | What's at the path couldn't be opened. No batch was asked for, and the path is untouched. |
| `:another_run(difference)` | The same, for `:layers`, `:starting_weights`, `:optimizer` or `:scaling`, whichever differs first. |
| `:not_saved(reason, network, log)` | A save couldn't be written, so the run stopped there. This outranks any other reason. |

You can also save and open checkpoints yourself:

| Call | What it does |
|-|-|
| `save(trainer, folder, name)` | Saves all of a trainer, even a stalled one, but not a pending step. It fails with `:diverged` or `:not_written(reason)`. If it fails or is killed, the path holds what it held before or the whole new checkpoint. |
| `open_trainer(folder, name)` | Returns that trainer. The folder is a `grants.readable(…)`. It fails with `:missing`, `:unreadable(reason)`, `:damaged` or `:unknown_version(version)`. |
| `open_network(folder, name)` | Returns just its network, without the memory for the moments. It refuses the same checkpoints. |

A checksum tells damage, but it's no defense against someone who forges a plausible checkpoint. The
format is at the top of src/checkpoint_format.stet.

## Lowering the floor
If your scale sinks to the floor, you can lower that to any power of two down to 2^-48, and keep the
weights, the moments and the log. The scale stays where it is until the next overflow. A lower floor
also ends a stall.

**A very low floor lets the scale sink until gradients round to zero.** The run then learns nothing from
them but still succeeds, and the floor can't be raised again.

**With checkpoints,** start your program again with a lower floor and nothing else changed, as in
`Scaling(1024.0, floor: 0.25)` for `Scaling(1024.0)`. The run lowers its checkpoint's floor and saves it
before it asks for a batch. It goes on from there, so after a stall it takes the later batches again.
Keep the new floor in your program, since a higher one is now `:another_run(:scaling)`.

**With a trainer,** call `lower_floor` at any time, even while a step is pending:

```stet
trainer.train(source) catch :stalled(_, _, _) {}
if trainer.is_stalled() {
  trainer.lower_floor(trainer.floor().value() / 16.0)
  trainer.train(source)
}
```

Train again after the `catch`, and not inside it. The stall shares the trainer's weights and events, so
a step that's taken while you hold it has to copy them. A stall takes no longer to report as the log
grows, and once you've let go of it, going on needs no more memory than the run did.

`lower_floor` fails with `:higher`, or with `:bad_floor` for a number that no floor may be, and then
changes nothing. Nor does the floor that it already has. Plain `train` keeps no moments once it has
failed, so use one of these two for a run that you may want to go on with.

A copy of this package from before floors could be lowered refuses such a run's checkpoint as
`:unknown_version(2)`. It still opens any other, since those are written in version 1 of the format.

## Memory and speed
A weight takes 4 bytes and its gradient 2. Momentum adds 4 and Adam adds 8. A step also holds the
batch's activations in full precision, two layers' gradients as half floats, the sums of one layer's
biases, and under 1 MB of scratch space, or 1.5 MB if a sum has more than 16,384 terms.
bench/main.stet gave these times for a step with Adam and a batch of 32, on a 2.1 GHz Xeon:

| Network | Weights | One core | Four cores | Peak memory |
|-|-:|-:|-:|-:|
| Gestures, three 1-D convolutions | 48,232 | 6 ms | 4 ms | under 15 MB |
| Keywords, three 2-D convolutions | 155,596 | 48 ms | 25 ms | under 16 MB |
| Three dense layers | 8,237,068 | 47 ms | 23 ms | 120 MB |

A convolution that covers its whole input takes at most twice as long as the same dense layer.

With Adam, the dense network's checkpoint takes 99 MB. Saving it or resuming from it adds under 1 MB to
the run's peak, and opening just its network peaks at 36 MB, as slow/checkpoint_memory.sh measures. A
new trainer takes a checksum of its weights, in about 2 ms for 8 million.

Inside a server's request, a pool task or `tasks.isolated`, Stet copies shared values to change them.
There each applied step copies the weights, and each new event copies the log's events.

## What's proved
**A step**
- It's skipped exactly when one of its weights' stored gradients is infinite or NaN, and the optimizer
  is never given such a gradient. A gradient that overflows between layers always shows in a weight's.
- A skipped step leaves the weights, the moments and the step counter exactly as they were. It halves
  the scale, unless that's at the floor.
- Any other step moves every weight and moment once, by the formulas in src/update_rules.stet. They
  get that weight's gradient, divided by the scale that the step ran at, and the count of applied steps.
- Those gradients are what the backward pass gives for the step's batch, at this trainer's weights and
  scale. That they're the right gradients is only tested.
- A batch is accepted exactly when it isn't empty, fits the network and holds only finite numbers. A
  refused batch changes nothing at all.

**The scale and the log**
- The scale is always a power of two between the floor and the ceiling.
- It doubles on exactly the configured number of clean steps in a row, unless it's at the ceiling, and
  never grows at any other time. The count restarts after any overflow or change of scale.
- Dividing a stored gradient by the scale rounds nothing. For this, and for which bit patterns are an
  overflow, proved.stet has the compiler try every half float at every scale.
- A trainer's log has an event for each skipped step and each change of scale, and for nothing else.
  Every log keeps the scale's rules, under the floor that each batch had, and `scale_at` gives the
  scale that the log shows for a batch.

**The floor**
- `lower_floor` succeeds exactly for a power of two from 2^-48 up to the trainer's floor, and otherwise
  gives the right one of its two reasons. A refusal, or the same floor, changes nothing at all.
- Lowering the floor changes only the floor and the log's `lowerings`, and ends any stall.
- No step changes the floor. Each floor in a log is below the one before, and the last is the trainer's.

**A run by `train` or `Trainer.train`**
- It takes one step for each batch that it gets. Nothing else changes its trainer, and `train` returns
  that trainer's weights and log. That your source is given each batch's number is only tested.
- It only succeeds once the source has run out. It fails exactly if the source fails, a batch is
  refused, a weight is no longer finite or the trainer is stalled.
- A trainer is stalled exactly when its last 100 steps all ran at the floor that it has now, and were
  skipped. After a step that leaves it so, the source is asked for nothing more. If nothing else is
  wrong, the failure is `:stalled`, with that trainer's weights, its log and its last step's number.

**Saving and opening**
- A trainer with a weight that isn't finite is never written. A save only succeeds if Stet reports
  that the file was saved. That it's all or nothing is only tested.
- An opened trainer or network has finite weights. An opened trainer's moments fit its weights, and
  its scale, floor and counts agree with its log, so all that's proved above holds for it too.

**A run with checkpoints**
- It only writes once it has looked for a checkpoint, and has found none or resumed one. That it looks
  at the path that it writes to is only tested.
- It only resumes a checkpoint with the same input shape, layers, settings and checksum of starting
  weights, except that the run's floor may be lower. It then lowers the floor and changes nothing else.
- It does no training after a refusal or a failed save, and always goes on with the trainer that it
  last saved or resumed.
- Unless it fails as stalled, it tries to save however the training ends. If a save fails, the run
  fails as diverged or not saved.
- A run that fails as stalled has saved no trainer whose last step was skipped at the floor. Any other
  run does no more training once it has saved one.
- If it succeeds, it isn't stalled, and it returns the weights and the log that it last saved.
- It's only tested that a save holds all the steps so far, that the source is given the right numbers,
  and that the run doesn't succeed before the source has run out.

The rules of both kinds of run are proved with the batch sources in this project. They suppose that
yours takes no training steps and saves no checkpoints of its own.

**No panic in the middle of a run**
- With a network and a batch that were accepted, no index is out of range, no size overflows and
  nothing is divided by zero. Nor can any layers make `Network.new` panic, or any inputs `predict`.
- Nor can any bytes make this package's own code panic as it opens a checkpoint. Stet's `bytes`
  module reads the header, and that part is only tested here.
- That leaves out running out of memory, and the counts of steps, which overflow after 2^63 batches.
- `stet add` warns of four unproved guards. Three are those counts, and the fourth is proved never to
  fail. It also warns of four loops. Two are a run's, and go on while the source gives batches, and the
  other two are proved to end.

## What's checked at run time
- A log that's read from JSON is refused unless it keeps the scale's rules.
- A checkpoint is refused unless its checksums are right, and it keeps those rules and the others that
  NOTES.md lists. Nothing checks that some batches could really have led to its weights and moments.
- `finish_step` panics on a step that's of another network, other weights, another scale or another
  batch count. It's proved never to apply one.
- `unscaled_gradient` panics on a weight that the network doesn't have.

## What's only tested
- The values of the outputs and the gradients, which match a plain version exactly where no sum is
  long, and the slopes that nudging each weight shows. The losses, and the starting weights.
- That a long sum stays within 0.2%, up to 100 million terms, and that one of up to 16,384 terms is a
  single F32 sum.
- That the update formulas are SGD's and Adam's, and use the settings that you gave. A steady gradient
  never makes Adam move a weight by more than the learning rate, though the move can be off from the
  paper's if epsilon is near its limit and the gradient is smaller still.
- That a step reports its batch's loss, and that `unscaled_gradient` gives what the optimizer gets.
- That along each axis, passing gradients back through a convolution takes at most twice the
  multiplications of its forward pass, and only a few products for each 1,000 inputs.
  slow/convolutions.sh measures the time and the memory of a long kernel and a long stride.
- Which layers, weights and optimizer settings are refused, and the reason that any refusal gives.
- The replay above, saving and comparing logs, and getting the same weights on one core as on four.
- That a short log is read from JSON exactly if some run could have left it.
- That the compiler refuses a program that drops, repeats or edits a pending step.
- That a checkpoint opens as the trainer that was saved, its size, and the reason for a refusal. That
  one is refused if it's cut short, lengthened or changed, and that opening sets no memory aside for
  sizes that a file only claims to have.
- That a resumed run ends as the unbroken one does, through kills, power cuts and a failing disk, and
  on other cores. That it saves at each multiple of its interval, or at the applied step that such a
  save waited for, and otherwise fails as `train` does.
- That a run's saves outlast a deadline or a cancel, by up to 5 s.
- That a run isn't refused for having a lower floor than its checkpoint, and that a pending step can be
  finished after a lowering. That checkpoints and logs from before floors could be lowered still open.
- That a stall copies neither the weights nor the events, and nor does the way out of one that's shown
  above. slow/stalls.sh measures that in a built program.
- That a program with no checkpoint needs no access to files, which slow/grants.sh checks.
