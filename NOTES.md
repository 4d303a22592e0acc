# Notes

## Open questions
None.

## Rules that must always hold
1. A step in which any gradient overflowed never reaches my weights, and every other step does.
2. A skipped step leaves my weights, optimizer moments and step counter exactly as they were, and
   halves the scale unless it's at the floor.
3. The scale is always a power of two between my floor and my ceiling.
4. The scale doubles only after exactly my number of clean steps in a row. The count restarts at zero
   after any overflow or change of scale.
5. Dividing a stored gradient by the scale rounds nothing.
6. The log's events are every skipped step and scale change and nothing else, and the same inputs
   give me the same log and weights again.
7. The gradients are those of my network's loss, rounded only by the arithmetic and by being stored
   as half floats.
8. No run, with or without checkpoints, succeeds with a stalled trainer, or reports a stall when
   there's none. A trainer is stalled while its last 100 steps all ran at the floor and were skipped.
9. A stall loses nothing: I get the weights from the last applied step, and a log of every step.
10. A larger batch never makes a gradient's sum drift by more than 0.2% of the sum of its terms'
    sizes, and never hides an overflow.
11. However often a run is stopped and resumed, its weights and log are those of the unbroken run, to
    the last bit. If its floor was lowered, that's the run whose floor was lowered at the same batch.
12. A crash, a failed save or a weight that isn't finite never costs me my last checkpoint. Once a run's
    steps are being skipped at the floor, neither does its interval or its stall.
13. An opened trainer keeps every rule that any other does.
14. Lowering the floor costs me nothing that the run has learned.
15. A floor never rises, and a refused one changes nothing, in the trainer or on the disk.
16. Neither a deadline nor a cancel stops a run's save, until 5 s after it.
17. README.md's replay gives any run's weights and log again.

## Other rules
- The floor wins over halving. A step that overflows there is skipped and logged, the count of clean
  steps restarts, and the scale stays.
- The ceiling wins over doubling. The scale doesn't change, so nothing is logged and the count goes on.
- A skipped batch isn't tried again. The next step takes the next batch.
- A change that's made for speed alters no bit of any step's weights, moments or log.
- A replay needs the same network, optimizer and batches. The log only holds the scaling settings that
  the run started with, each lowering of the floor, and what happened.
- A lowering isn't an event, and only shows in `first_difference` once it changes a step. Each one is
  listed, even if there was no step since the last. A step is held to the floor that it finished under.
- A number that no floor may be is refused as that, even if it's also higher than the floor.
- A scale above 2^125 is refused because unscaling would round, and one below 2^-48 because Adam's
  squared gradient could overflow.
- A NaN gradient counts as an overflow. A gradient that rounds to zero doesn't.
- A sum that overflows an F32 in the forward pass only skips the step if it reaches a gradient. A
  tanh turns it into 1 or -1, and a ReLU turns a negative one into 0.
- A sum of up to 16,416 terms is one F32 sum. A longer one, in the forward pass too, is made in parts
  of that size, which are added up in an F64. A replay depends on that size.
- The step that doubles the scale is applied, and is unscaled by the scale that it ran at.
- The step counter, which Adam's bias correction uses, counts applied steps. The log and the batch
  source count all batches, from 0.
- A batch that's empty, doesn't fit the network or holds a NaN or an infinity is refused. It isn't a
  step, so it doesn't halve the scale or appear in the log. Batches may differ in size.
- A batch is also refused, even by `predict`, if one layer's outputs for it would be more than 2^48
  numbers, which is the most that a list holds.
- If a learning rate drives a master weight to infinity, `train` fails with `:diverged`. A caller that
  takes the steps itself can ask `has_diverged()`.
- The skip that lowers the scale to the floor doesn't count toward a stall. A refused batch neither
  counts nor breaks the row, and it makes no difference how the steps were taken.
- A stall takes no longer to report as the log grows, and going on from one needs no more memory than
  the run did, once I've let go of the failure.
- Lowering the floor ends a stall at once, so a stalled trainer that's given a lower floor and no more
  batches succeeds.
- A stalled trainer whose source has no batch left fails again, with the last step's number. If the
  source fails, its batch is refused or a weight isn't finite, that's the reason, and not the stall.
- An optimizer moment smaller than the least normal F32 (about 1e-38) is kept as zero.
- A network's weights are ordered layer by layer: by kernel row, kernel column, input channel and
  output channel, and then that layer's biases. They start uniformly random, and biases start at zero.
- A convolution pads with zeros, and drops a last window that doesn't fit.
- A pending step can only be finished by a trainer that has the same layers, weights, scale and batch
  count as the one that began it had then. Any other panics, and `can_finish` tells beforehand.
- A pending step can't be discarded, even one that `can_finish` refuses. A copy of the trainer from
  when it began can still finish it.
- A saved log that no run could have left is refused when it's read.
- The same trainer always gives the same checkpoint. It has 4 bytes for each weight and moment, and at
  most 1 KB more, plus 100 for each layer, logged event and lowering of the floor.
- A checkpoint is in version 2 of the format if its floor was ever lowered, and otherwise in version 1.
- A checkpoint that no trainer could have left is refused as damaged, even by `open_network`. That's
  one with a setting or a layer that would be refused, a log that breaks a rule, or a scale, a floor or
  a count that disagrees with the log. So is one with a weight or a moment that isn't finite, a
  subnormal moment, a negative mean square, or a weight or a moment that moved before any step was
  applied.
- So is one of more than 2^62 batches, which no run lives to reach, since its counts could overflow.
- A checkpoint whose version number was changed is damaged, and not of an unknown version.
- A run only starts afresh if nothing at all has the checkpoint's name. An empty file, a folder or a
  link that leads nowhere is refused.
- A checkpoint can be opened through a link that stays inside its folder, but a save to a link fails.
- A run compares the input's shape and the layers as I wrote them, even where two ways of writing
  them work out the same. It compares weights and settings by their bits, so -0 isn't 0.
- A checkpoint that's damaged is refused as that, even if it's also another run's.
- A run that lowers its checkpoint's floor saves at once, before it asks for a batch. So the old floor
  is refused from then on, even if the run is killed.
- Unless it stalls, a run saves when it ends, even if it took no step since its last save or its last
  step was skipped at the floor. A run that has diverged fails as diverged there, even if its source
  failed or its batch was refused.
- If a source fails with another trainer's stall, that's the source's failure, so the run saves.
- Nothing keeps two runs from using one checkpoint at once. Each save is whole, and the last one wins.
