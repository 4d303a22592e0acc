# loss_scaling
This Stet package trains small networks of dense and convolution layers on the CPU. It's meant for
speech and gesture models on laptops and single-board machines, where memory runs out first.

Training needs a gradient for every weight, and more gradients to pass from layer to layer. The package
stores them as half floats, which take 2 bytes each in place of 4, and keeps the weights themselves in
full precision. But a half float has a narrow range: a value beyond about 65,000 overflows, and one
below about 3e-8 rounds to zero. So each step multiplies the loss by a *scale*, which lifts small
gradients into that range, and divides the gradients by it before they're applied.

The right scale changes as training goes on, and the package finds it for you. A step whose gradients
overflow is skipped and halves the scale, and a long enough run of clean steps doubles it. You get the
trained weights, and a log of every skip and change, from which you can replay the run to the last bit.

## Training a network
Add the package to a project with `stet add DIR local/loss_scaling`, where DIR is this folder. The first
time, that and `stet prove` each take a few minutes, to prove that the package's indexes are in range.

This program teaches a network the exclusive or of two inputs. Save it as src/main.stet, and run it with
`stet run src/main.stet`.

```stet
import local/loss_scaling { Batch, Layer, Network, Optimizer, Scaling, Shape }

fn main() {
  network = Network(Shape { channels: 2 }, [Layer.dense(8, :tanh), Layer.dense(2)], seed: 1)
  xor = Batch { inputs: [0.0, 0.0, 0.0, 1.0, 1.0, 0.0, 1.0, 1.0], targets: :classes([0, 1, 1, 0]) }

  run = loss_scaling.train(
    network,
    number => if number < 200 { xor } else { none },  // The batch source. None ends the run.
    Optimizer.adam(0.05),
    Scaling(1_048_576.0, growth_interval: 100),
  )

  for event in run.log.events { Console.print("{event}") }
  Console.print("{run.network.predict([1.0, 0.0]).find_max_by(score => score) else -1}")
}
```
```text
batch 0: skipped, scale 2^20 -> 2^19
batch 1: skipped, scale 2^19 -> 2^18
batch 101: applied, scale 2^18 -> 2^19
1
```

`train` asks the source for batch 0, batch 1 and so on, and takes a step for each. Here the starting
scale is too large, so the first two steps are skipped, and after 100 clean ones it doubles. The last
line is the class that the trained network gives to the inputs 1 and 0.

demo/main.stet is a larger example, which learns four gestures with convolutions, replays its run and
compares it with another. Run it with `stet build demo/main.stet -o tmp/demo && tmp/demo`.

| Part | How to make or use it |
|-|-|
| Network | Call `Network(shape, layers, seed)`. It has `weights`, `set_weights(weights)` and `predict(inputs)`. |
| Shape | `Shape { height, width, channels }` describes one example, stored row by row with each position's channels together. Height and width default to 1. |
| Layer | Call `Layer.dense(units, activation)`, or `Layer.conv1d` or `conv2d(filters, kernel, activation, stride, padding)`. `Layer.conv` takes a `Window` for each axis. An activation is `:identity`, `:relu` or `:tanh`. |
| Batch | `Batch { inputs, targets }` holds one example after another. `:classes(…)` targets train by softmax cross-entropy, and `:values(…)` by mean squared error. |
| Optimizer | Call `Optimizer.sgd(learning_rate, momentum)` or `Optimizer.adam(learning_rate, beta1, beta2, epsilon)`. An epsilon below 1e-15 is refused. |
| Scaling | Call `Scaling(start, floor, ceiling, growth_interval)`. The scale stays between the floor and the ceiling, and doubles after `growth_interval` clean steps. Those three default to 1, 2^24 and 2000. A scale is a power of two from 2^-48 to 2^125. |
| RunLog | It has `events`, `batch_count`, the `scaling` that the run started with, any `lowerings` of its floor, `scale_at(batch)` and `first_difference(other)`. It reads and writes as JSON. Copies of a log share their events, so write `events.value` to compare those with a list. |

However large the batch, adding up a gradient is off by at most 0.2% of the sum of its terms' sizes.
But each example's share of the mean is stored as a half float too, so a larger batch needs a larger
scale to keep those from vanishing.

### Taking the steps yourself
Make a `Trainer(network, optimizer, scaling)` to see the loss of each `step(batch)`, or to
`train(source)` in stages and keep the progress if a batch is refused. `into_network()` ends it without
copying the weights.

To look at a step's gradients, call `trainer.begin_step(batch)`. The compiler refuses a program that
doesn't pass the result to `finish_step`, which applies or skips it. That panics if the step is of
another network, other weights, another scale or another batch count than the trainer has now, which
`can_finish` tells beforehand. Comparing them takes about 4 ms for 8 million weights, and `step` and
`train` don't need to. A pending step's `unscaled_gradient` panics on a weight that the network doesn't
have.

### When a run fails
`train` and `Trainer.train` pass on any failure of your source, and have three of their own:
- They fail with `:bad_batch` if a batch is empty, doesn't fit the network or holds a number that isn't
  finite. That isn't a step, so it changes neither the scale nor the log.
- They fail with `:diverged` if the learning rate has driven a weight to infinity.
- They fail with `:stalled(batch, network, log)` once 100 steps in a row have overflowed at the floor,
  where a step is still skipped but the scale can't be halved. The failure holds the last step's number,
  the weights and the whole log.

After a stall, [lower the floor](#lowering-the-floor) or the learning rate, or normalize the data.
Calling `Trainer.train` again tries the next batch, and an applied step ends the stall. `step` and
`finish_step` never fail for a stall or an infinite weight, so ask `is_stalled()` and `has_diverged()`.

## Replaying a run
Take the log's steps again, with the same starting network, optimizer and batches, and make any
[lowerings of the floor](#lowering-the-floor) at the same batches:

```stet
var replay = Trainer(network, optimizer, log.scaling)
for number in 0..=log.batch_count {
  for lowering in log.lowerings {
    if lowering.batch == number { replay.lower_floor(lowering.floor.value()) }
  }

  if number < log.batch_count { _ = replay.step(batches[number]) }
}
```

That gives any run's weights and log, to the last bit. It uses `step` because `train` would fail at the
first stall, even one that the run went on from. A log that's read from JSON is checked, and is refused
unless it keeps the scale's rules.

## Checkpoints
A run with checkpoints goes on from where it was whenever you start the same program again:

```stet
run = loss_scaling.train_with_checkpoints(
  network, source, optimizer, scaling,
  grants.writable("runs"), "keywords.checkpoint", interval: 50,
)
```

A path comes in two parts, a folder from `import grants` and a name in it, which is how a Stet package
is given files. Put `may use files` below the package's line in your package.stet, or `may use
files.read` if you only open checkpoints. A program that uses no checkpoint needs neither.

The run refuses a checkpoint that has another input shape, or other layers, starting weights, optimizer
settings or scaling settings, though [its floor may be lower](#lowering-the-floor) than the checkpoint's.
It fails as `train` does, or with a `CheckpointError`:

| Failure | What it means |
|-|-|
| `:bad_interval` | The interval is below 1. Nothing was read or written. |
| `:refused(reason)` | What's at the path couldn't be opened. No batch was asked for, and the path is untouched. |
| `:another_run(difference)` | The checkpoint is another run's. No batch was asked for, and it's untouched. The difference is the first of `:layers`, `:starting_weights`, `:optimizer` and `:scaling` that applies. |
| `:not_saved(reason, network, log)` | A save couldn't be written, so the run stopped there. This outranks any other reason. |

### When a run saves
If nothing is at the path, the run starts afresh and saves at once. It saves again whenever its count
of batches reaches a multiple of the interval, and when it ends, unless it has diverged or stalled.

A save that the interval calls for after a step that was skipped at the floor waits until a step is
applied, and later ones fall on the interval's multiples again. So a run that stalls leaves the
checkpoint from before those skips. A restart takes the later batches again, and stalls again unless
you've mended them or lowered the floor.

A deadline or a cancel doesn't stop a run's saves until 5 s after it, which is Stet's limit for a task's
cleanup. That time also has to cover the step that's under way, and a save that runs out of it fails as
`:not_saved`. The run doesn't look at the time itself, so have your source return none once its wait is
interrupted, or once `tasks.is_canceled()`.

### What to watch out for
- **The package can't check the batches.** To end as the unbroken run would, your source has to give
  the same batch for the same number after a restart, whichever number it's asked for first.
- **It can't tell good weights from bad.** A blow-up that doesn't stall, or that's saved before it
  reaches the floor, still replaces the checkpoint.
- **Only one run should use a checkpoint at a time.** Nothing enforces that. Each save is whole, and the
  last one wins, even if it has a higher floor.
- **A run resumes through a symbolic link, but fails at its first save,** since no save goes to a link.
  Give it the file's own name.
- **A checksum tells damage, but it's no defense against a forgery.** A checkpoint is refused unless its
  checksums are right, and it keeps the scale's rules and the others that NOTES.md lists. Nothing checks
  that some batches could really have led to its weights and moments.

### Saving and opening by hand
| Call | What it does |
|-|-|
| `save(trainer, folder, name)` | It saves all of a trainer, even a stalled one, but not a pending step. It fails with `:diverged` or `:not_written(reason)`. If it fails or is killed, the path holds what it held before or the whole new checkpoint. |
| `open_trainer(folder, name)` | It returns that trainer. The folder is a `grants.readable(…)`. It fails with `:missing`, `:unreadable(reason)`, `:damaged` or `:unknown_version(version)`. |
| `open_network(folder, name)` | It returns just the network, without the memory for the moments. It refuses the same checkpoints. |

A deadline or a cancel does stop `save`. To give it the 5 s that a run's saves have, call it inside
`as_cleanup`. The file's format is described at the top of src/checkpoint_format.stet.

## Lowering the floor
If your scale sinks to the floor, you can lower that to any power of two down to 2^-48, and keep the
weights, the moments and the log. The scale stays where it is until the next overflow. A lower floor
also ends a stall. Plain `train` keeps no moments once it has failed, so use checkpoints or a trainer
for a run that you may want to go on with.

**A very low floor lets the scale sink until gradients round to zero.** The run then learns nothing from
them but still succeeds, and the floor can't be raised again.

With checkpoints, start your program again with a lower floor and nothing else changed, as in
`Scaling(1024.0, floor: 0.25)` for `Scaling(1024.0)`. The run lowers its checkpoint's floor and saves it
before it asks for a batch. It goes on from there, so after a stall it takes the later batches again.
Keep the new floor in your program, since a higher one is now `:another_run(:scaling)`. A copy of this
package from before floors could be lowered refuses such a checkpoint as `:unknown_version(2)`. It still
opens any other, since those are written in version 1 of the format.

With a trainer, call `lower_floor` at any time, even while a step is pending. It fails with `:higher`,
or with `:bad_floor` for a number that no floor may be, and then changes nothing. The floor that it
already has changes nothing either.

```stet
trainer.train(source) catch :stalled(_, _, _) {}
if trainer.is_stalled() {
  trainer.lower_floor(trainer.floor().value() / 16.0)
  trainer.train(source)
}
```

Train again after the `catch`, and not inside it. The stall shares the trainer's weights and events, so
a step that's taken while you hold it has to copy them. A stall takes no longer to report as the log
grows, and once you've let go of it, going on needs no more memory than the run did, as slow/stalls.sh
measures.

## Memory and speed
A weight takes 4 bytes and its gradient 2. Momentum adds 4 and Adam adds 8. A step also holds the
batch's activations in full precision, two layers' gradients as half floats, the sums of one layer's
biases, and under 1 MB of scratch space, or 1.5 MB if a sum has more than 16,384 terms.
bench/main.stet gave these times for a step with Adam and a batch of 32, on a 2.1 GHz Xeon:

| Network | Weights | One core | Four cores | Peak memory |
|-|-:|-:|-:|-:|
| Gestures, three 1-D convolutions | 48,232 | 6 ms | 4 ms | under 15 MB |
| Keywords, three 2-D convolutions | 155,596 | 48 ms | 25 ms | under 16 MB |
| Three dense layers | 8,237,068 | 47 ms | 23 ms | 120 MB |

A convolution that covers its whole input takes at most twice as long as the same dense layer, as
slow/convolutions.sh measures. Along each axis, passing gradients back through any convolution takes at
most twice the multiplications of its forward pass, and only a few matrix products for each 1,000
inputs.

With Adam, the dense network's checkpoint takes 99 MB. Saving it or resuming from it adds under 1 MB to
the run's peak, and opening just its network peaks at 36 MB, as slow/checkpoint_memory.sh measures. A
new trainer takes a checksum of its weights, in about 2 ms for 8 million.

Inside a server's request, a pool task or `tasks.isolated`, Stet copies shared values to change them.
There each applied step copies the weights, and each new event copies the log's events.

## What's proved, and what's only tested
The compiler proves that a gradient which overflows never reaches your weights, that the scale and the
log keep their rules, and that a run never succeeds with a trainer that's stalled or has diverged. That
the gradients have the right values, that a replay gives the same bits and that a checkpoint survives a
crash are only tested. Each paragraph below starts with a promise, and says how far its proof goes.

**A gradient that overflows never reaches your weights.** It's proved that a step is skipped exactly
when one of its weights' stored gradients is infinite or NaN, and that an overflow between layers
always shows in one of those. A skipped step leaves the weights, the moments and the step counter
exactly as they were. A batch is accepted exactly when it isn't empty, fits the network and holds only
finite numbers, and a refused one changes nothing at all.

**Every other step is applied once.** It's proved to move every weight and moment by the formulas in
src/update_rules.stet. They get the count of applied steps, and the gradient that the backward pass
gave for that batch at this trainer's weights, divided by the scale that the step ran at. That division
rounds nothing, which proved.stet shows by trying every half float at every scale. `finish_step` checks
on every call that the step is this trainer's, and is proved never to apply another. That the compiler
refuses a program which drops, repeats or edits a pending step is only tested.

**That the numbers are right is only tested.** The outputs and the gradients match a plain version
exactly where no sum is long, and match the slopes that nudging each weight shows. A sum of up to
16,384 terms is a single F32 sum, and a longer one stays within 0.2%, up to 100 million terms. Tests
also cover the losses, the starting weights, the loss and the unscaled gradients that a step reports,
and that the update formulas are SGD's and Adam's with the settings that you gave. A steady gradient
never makes Adam move a weight by more than the learning rate, though the move can be off from the
paper's if epsilon is near its limit and the gradient is smaller still.

**The scale and the log keep their rules.** It's proved that the scale is always a power of two between
the floor and the ceiling. A skip halves it unless it's at the floor. It doubles on exactly the
configured number of clean steps in a row unless it's at the ceiling, and never grows at any other
time. That count restarts after any overflow or change of scale. The log has an event for each skip and
each change, and for nothing else. Every log keeps these rules under the floor that each batch had, and
`scale_at` gives the scale that it shows. Replaying, saving and comparing logs are only tested. So is
that a short log is read exactly if some run could have left it, and so is getting the same weights on
one core as on four.

**Lowering the floor loses nothing.** It's proved that `lower_floor` succeeds exactly for a power of
two from 2^-48 up to the trainer's floor, and otherwise gives the right reason. A refusal or the same
floor changes nothing. A lower one only changes the floor and the log's `lowerings`, and ends any
stall. No step changes the floor. Each floor in a log is below the one before, and the last is the
trainer's. That a pending step can be finished afterward is only tested.

**A run without checkpoints only succeeds once its source has run out.** It's proved that `train` and
`Trainer.train` take one step for each batch, that nothing else changes their trainer, and that `train`
returns its weights and log. They fail exactly if the source fails, a batch is refused, a weight is no
longer finite or the trainer is stalled, which is when its last 100 steps all ran at its present floor
and were skipped. After a step that leaves it so, they ask for no more batches. If nothing else is
wrong, the failure is `:stalled`, with that trainer's weights, log and last step's number. That your
source is given each batch's number is only tested.

**A diverged trainer is never saved or opened.** It's proved that a weight which isn't finite is never
written or opened, and that a save only succeeds if Stet reports that the file was saved. An opened
trainer's moments fit its weights and its scale, floor and counts agree with its log, so all that's
proved above holds for it too. It's only tested that a save is all or nothing, that a checkpoint opens
as the trainer that was saved, and that those from older copies of the package still open. So is that a
file which was cut short, lengthened or changed is refused, and that opening sets no memory aside for
sizes that a file only claims to have.

**A run with checkpoints only goes on from its own.** It's proved to write only once it has found no
checkpoint or has resumed one. It only resumes one with the same input shape, layers, settings and
checksum of starting weights, apart from a higher floor, which it lowers without changing anything else.
It always trains the trainer that it last saved or resumed, and never after a refusal or a failed save.
That it looks at the path that it writes to, and that a lower floor isn't refused, are only tested.

**That run saves however it ends, unless it stalls.** It's proved to try, and to fail as diverged or
not saved if a save fails. If it succeeds, it isn't stalled, and it returns the weights and the log
that it last saved. If it stalls, it has saved no trainer whose last step was skipped at the floor, and
any other run trains no further once it has saved one. It's only tested that it saves when its interval
calls for that, that a save holds all the steps so far and outlasts a deadline or a cancel, that the
source gets the right numbers, and that the run otherwise succeeds and fails as `train` does. So is
that a resumed run ends as the unbroken one does, through kills, power cuts and a failing disk, and on
other cores.

**Nothing panics in the middle of a run.** It's proved that with an accepted network and batch, no index
is out of range, no size overflows and nothing is divided by zero. No layers can make `Network.new`
panic, no inputs `predict`, and no bytes this package's own code as it opens a checkpoint. Stet's `bytes`
module reads the header, and that part is only tested here. The proof leaves out running out of memory,
and the counts of steps, which overflow after 2^63 batches. Those are three of the four unproved guards
that `stet add` warns of, and the fourth is proved never to fail. It also warns of one loop, which is a
run's, and goes on while your source gives batches.

The rules of both kinds of run are proved with the batch sources in this project. They suppose that
yours takes no training steps and saves no checkpoints of its own.

It's only tested which layers, weights and optimizer settings are refused, what reason a refusal gives,
and that a program with no checkpoint needs no access to files. The same goes for all that's said here
of time, memory and a checkpoint's size.

## Working on the package
loss_scaling.stet has all that a user can call, and src/ has the code behind it, with each module's
tests beside it. demo/ has the larger example and this page's recipes, and bench/ has the benchmark.
The scripts in test/ and slow/ run built programs, most of which are in drivers/.

A change has to pass `stet prove --thorough` and `stet test --thorough --scripts`. The scripts in slow/
take longer or depend on the machine, so run them by hand. NOTES.md has the rules that must always hold,
and the finer ones that this page leaves out.
