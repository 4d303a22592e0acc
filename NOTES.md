# Notes

## Open questions
None.

## Rules that must always hold
1. A step in which any gradient overflowed never reaches my weights, and every other step does. A
   skipped step leaves my weights, optimizer moments and step counter exactly as they were, and halves
   the scale unless it's at the floor.
2. The scale is always a power of two between my floor and my ceiling.
3. The scale doubles only after exactly my number of clean steps in a row. The count restarts at zero
   after any overflow or change of scale.
4. Dividing a stored gradient by the scale rounds nothing.
5. The gradients are those of my network's loss, rounded only by the arithmetic and by being stored
   as half floats. A larger batch never makes a gradient's sum drift by more than 0.2% of the sum of its
   terms' sizes, and never hides an overflow.
6. The log's events are every skipped step and scale change, and nothing else.
7. The same inputs give me the same weights and log, to the last bit. That holds for README.md's replay
   of any run, and however often a run is stopped and resumed. If its floor was lowered, those inputs
   include the batch at which that happened.
8. A trainer is stalled while its last 100 steps all ran at the floor and were skipped. No run, with or
   without checkpoints, succeeds with a stalled trainer, or reports a stall when there's none. A stall
   loses nothing: I get the weights from the last applied step, and a log of every step.
9. A crash, a failed save or a weight that isn't finite never costs me my last checkpoint. Once a run's
   steps are being skipped at the floor, neither does its interval or its stall. Neither a deadline nor
   a cancel stops a run's save, until 5 s after it.
10. An opened trainer keeps every rule that any other does.
11. A floor never rises, and lowering it costs me nothing that the run has learned. A refused floor
    changes nothing, in the trainer or on the disk.

## Other rules
### Steps
- A step that overflows at the floor still restarts the count of clean steps. At the ceiling the scale
  doesn't change, so nothing is logged and the count goes on.
- A scale above 2^125 is refused because unscaling would round, and one below 2^-48 because Adam's
  squared gradient could overflow.
- A gradient that rounds to zero isn't an overflow. A sum that overflows an F32 in the forward pass
  only skips the step if it reaches a gradient. A tanh turns it into 1 or -1, and a ReLU turns a
  negative one into 0.
- A sum of up to 16,416 terms is one F32 sum. A longer one, in the forward pass too, is made in parts
  of that size, which are added up in an F64. A replay depends on that size.
- A skipped batch isn't tried again. The log and the batch source count all batches, from 0, while the
  step counter that Adam's bias correction uses only counts applied steps.
- Batches may differ in size. One is refused, even by `predict`, if one layer's outputs for it would be
  more than 2^48 numbers, which is the most that a list holds.
- An optimizer moment smaller than the least normal F32 (about 1e-38) is kept as zero.
- A pending step can't be discarded, even one that `can_finish` refuses. A copy of the trainer from
  when it began can still finish it.

### Networks
- A network's weights are ordered layer by layer: by kernel row, kernel column, input channel and
  output channel, and then that layer's biases. They start uniformly random, and biases start at zero.
- A convolution pads with zeros, and drops a last window that doesn't fit.

### Stalls and the floor
- The skip that lowers the scale to the floor doesn't count toward a stall. A refused batch neither
  counts nor breaks the row, and it makes no difference how the steps were taken.
- A stalled trainer whose source has no batch left fails again, with the last step's number, unless
  its floor has been lowered since. If the source fails, its batch is refused or a weight isn't finite,
  that's the reason, and not the stall.
- A lowering isn't an event, and only shows in `first_difference` once it changes a step. Each one is
  listed, even if there was no step since the last. A step is held to the floor that it finished under.
- A number that no floor may be is refused as that, even if it's also higher than the floor.

### Checkpoints
- A run's last save is made even if it took no step since the one before, if its last step was skipped
  at the floor, or if its source failed with another trainer's stall. A run that has diverged fails as
  diverged there, even if its source failed or its batch was refused.
- The same trainer always gives the same checkpoint. It has 4 bytes for each weight and moment, and at
  most 1 KB more, plus 100 for each layer, logged event and lowering of the floor.
- A checkpoint that no trainer could have left is refused as damaged, even by `open_network`, and even
  if it's also another run's. That's one with:
  - a setting or a layer that would be refused, or a log that breaks a rule
  - a scale, a floor or a count that disagrees with the log
  - a weight or a moment that isn't finite, or that moved before any step was applied
  - a subnormal moment, or a negative mean square
  - more than 2^62 batches, which no run lives to reach, since its counts could overflow
  - a version number that was changed, which doesn't count as an unknown version
- A run only starts afresh if nothing at all has the checkpoint's name. An empty file, a folder or a
  link that leads nowhere is refused. A link is only followed if it stays inside its folder.
- A run compares the input's shape and the layers as I wrote them, even where two ways of writing
  them work out the same. It compares weights and settings by their bits, so -0 isn't 0.
