# Reviews

## 2027-01-07, at d03ae57
I found two bugs, both of cost. I found no wrong weight, wrong log, lost checkpoint or panic.

### Bugs
**1. A convolution that covers its whole input trains up to 28 times slower than the same dense layer.**
- Input: a second of audio, `Shape { width: 16_000, channels: 1 }`, with the layers
  `Layer.conv1d(4, 3, :relu, padding: 1)` and `Layer.conv1d(4, 16_000)`, and seed 1. `train` takes 1,000
  batches of one example, with `:classes([0])`, `Optimizer.adam(0.0001)` and `Scaling(1024.0)`.
- Right: about 5 s. With `Layer.dense(4)` as the last layer it's the same network, which takes 4.6 s
  and ends with the same 256,020 weights. `predict` takes about as long for either.
- It took 128 s, in a program from `stet build` on four cores. A 49 by 40 spectrogram, with
  `conv2d(8, 3, :relu, padding: 1)` and then 4 filters of 49 by 40, is 16 times slower than its dense
  twin at a batch of 1, 6 times at 8, and 2.5 times at 32.
- It also passes the 1.5 MB of scratch space that README.md allows. At a width of 160,000, with 2
  filters in the first layer, it peaked at 35.1 MB, and the dense twin at 21.5 MB.

**2. The README's way out of a stall takes 4 more bytes for each weight.**
- Input: `Layer.dense(2800)` on 2,800 inputs, with Adam and `Scaling(1.0)`. The source gives 2 good
  batches, 100 whose inputs are all 1e20 and whose target values are 1, and 8 good ones. The caller is
  the sample under "With a trainer", which lowers the floor and trains again inside
  `catch :stalled(_, _, _)`.
- Right: a peak of 108 MB, by README.md's 14 bytes a weight. That's the peak with no stall, and also if
  the second `train` comes after the `catch` block.
- It peaked at 138 MB. On a board that the run only just fits, that's hours in, and with nothing saved.

### For the owner to decide
These follow the written rules, but could hurt a user.
- **With a very low floor, a run can succeed and learn nothing.** Take one dense unit that starts at 0,
  SGD at 0.125 and `Scaling(1024.0, floor: 2^-48)`. Give it 60 batches with an input and target of 1e20,
  and then 20,000 with 1. Every later gradient rounds to zero, and the run succeeds with weights of 0.
  With a floor of 1 it learns 0.5 and 0.5. The advice to lower the floor doesn't warn of this, and a
  floor can't be raised again. Should it warn, or should a step say that its gradients vanished?
- **A large batch loses its gradient without a word.** For that unit at a scale of 1, with inputs of 1
  and targets of 0.001, the gradient is -0.002. It's stored as -0.0018 for 10,000 examples, -0.0024 for
  40,000 and 0 for 100,000. README.md says that a larger batch needs a larger scale, but not how large.
- **Two runs on one checkpoint can raise its floor.** I started a run with a floor of 1/4 while the old
  one, with a floor of 1, was still going. The old one's next save replaced the new one's, and a floor
  of 1 was accepted again, despite rule 15. Neither run was told. Should a run lock its checkpoint?
- **A run resumes through a link that it can't save to.** It trains for a whole interval, and only then
  fails as `:not_saved`, so each restart loses that interval's moments. Should it fail before it trains?
- **Lowering the floor turns a stalled run into a success,** which is NOTES.md's open question. A run
  whose 102 batches were all skipped, started again with a floor of 1/2, returned its starting weights.

### What I tried that held
- The outputs and gradients of 3,700 random networks, against an F64 version of my own. They had odd
  strides, paddings and kernels, and sizes on both sides of a block's edge.
- 3,000 random runs, each stopped and resumed with lower floors and other intervals, against a trainer
  that never stopped and against the README's replay. Floors that are NaN, infinite, subnormal or one
  bit from a power of two. A stall at 2^-48. Both intervals at the largest Int.
- A checkpoint of 4.8 GB, and a log of 6 million events, as a checkpoint and as JSON. Ten kills of a run
  that saved after every step, which left one temporary file that the next save removed.
- Odd and very long names, a missing folder, a pipe, and links to files and folders.
- Fifteen ways to drop a pending step or edit a trainer from outside, which the compiler all refused.
- Five slips in a scratch copy, under which every claim was still proved. Both kinds of run gave their
  source the wrong number. A run with checkpoints ended at its first interval, saved a stale trainer
  after a failure, and looked for its checkpoint under another name. The committed code does none of
  these, so they only bear on what README.md calls proved.

## 2027-01-07, a second look, at 0965062
I found two small bugs, both in going on after a stall. The first question for the owner matters more
than either. The code hasn't changed since the review above, so its two bugs are still open.

The line is one dense unit with one input, whose weight and bias start at 0. Each batch below is one
example, written as (input, target value).

### Bugs
**1. A run that went on after a stall can't be replayed as README.md says.**
- Input: the line, with SGD at 0.125 and `Scaling(1.0)`, on 2 batches of (1, 1), 100 of (20,000, 5) and
  10 of (1, 1). `Trainer.train` stalls at batch 101, and a second call succeeds, as README.md says it
  may. So does restarting a run with checkpoints. The log has no `lowerings`. To replay it, call `train`
  with the same network, batches and optimizer, and the log's `scaling`.
- Right: both weights at 0.49987793, and a log of 112 batches. README.md says that they "come out the
  same to the last bit", and its only exception is a log with `lowerings`.
- The replay failed as stalled at batch 101, with both weights at 0.375 and a log of 102 batches.

**2. Calling `Trainer.train` again through a long stall takes quadratic time.**
- Input: that trainer on 300,000 batches of (20,000, 5), as a stuck sensor might give. The caller
  catches each `:stalled` and calls `train` again, until the source runs out.
- Right: about 4 s, which is what `step` takes for the same batches and the same log.
- It took 114 s, in a program from `stet build`. 40,000 batches took 1.8 s and 80,000 took 8.4 s, so it
  only matters in a very long stall.

### For the owner to decide
These follow the written rules, but could hurt a user.
- **A run that blows up replaces its last good checkpoint.** Rule 12 says that a diverged run never
  does, but that only means an infinite weight, and a blow-up stalls long before that. With momentum SGD
  on a small ReLU network, each of six learning rates from 1 to 1e36 ended as `:stalled`, and was saved.
  - Take the line, SGD at 0.125, `Scaling(1024.0)` and an interval of 1,000. After 1,000 batches of
    (1, 1), the checkpoint holds 0.5 and 0.5. Batches of (10, 1) then stall it at batch 1112, and that
    save, which no interval called for, leaves -6354 and -635. The good weights are gone.
  - The stall's advice doesn't bring them back. With the data mended, the run succeeded with -2859 and
    2860. In a like run, a lower learning rate was refused as another run's, and a floor of 2^-48 saved
    a weight of 1.9e18.
  - Should a stall keep the checkpoint before it, or should rule 12 and README.md warn of this?
- **A run that's stopped by a deadline can't save, on a healthy disk.** I put `train_with_checkpoints`
  inside `tasks.within(2s, …)`, with an interval of 1,000 and a source that waits 10 ms for each batch
  and returns none once it's interrupted. It took 194 steps and failed as `:not_saved` ("it was
  stopped"), and the checkpoint still had 0 batches. A job whose time limit is shorter than its interval
  would never get further. Should the last save outlast a deadline?
- **Subnormal inputs are slow,** and a filter's fading tail can give them. With every input near 1e-39,
  a small convolutional network predicted about 30 times slower, and trained 8 times slower.

### What I tried
- A large stride is slow too, which may be the first review's bug 1 again. After
  `conv1d(4, 3, :relu)` on 16,000 samples, `conv1d(4, 3, :relu, stride: 4000)` and a dense layer took
  3.3 s for 100 steps at a batch of 1, against 0.3 s at a stride of 160 and 0.6 s at 1.

The rest held:
- The package as another project's dependency, through `stet run`, `build`, `test` and `prove`. Sources
  that read files, and one that trains and checkpoints another network.
- One checkpoint passed between this code and 7d57f0e, from before floors could be lowered, and back.
  It ended as the unbroken run did. Both give the benchmark's three checksums, at about the same speed.
- SIGINT, SIGTERM and SIGHUP in a run. Real errors from `stat`, `fsync` and `rename`, injected by strace.
  A limit on the file's size, a hard link, a changed mode, and names with folders in them.
- 29,000 headers with a huge number or size forged in, and their checksums mended. All were refused.
- Four runs as tasks of one process, and a run inside a task whose deadline had passed.
- A million steps that each log an event, 10,000 layers, and a signal laid along the height, which gave
  the same weights as along the width.
- Peak memory with 100 MB batches, with 200 MB of activations, and with a save or a lowering while a step
  is pending.
