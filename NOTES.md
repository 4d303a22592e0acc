# Notes

## Open questions about the spec
- **What does an overflow do at the floor?** The spec says that a skipped step halves the scale, and
  also that the scale never goes below the floor. The floor wins: the step is skipped and logged, the
  count of clean steps restarts, the scale stays, and the run goes on.
- **What does a full run of clean steps do at the ceiling?** The ceiling wins. The scale doesn't
  change, so nothing is logged and the count goes on.
- **Is a skipped step's batch tried again?** No. The step is "thrown away", and the next step takes
  the next batch.

## Rules that must always hold
1. A step in which any gradient overflowed never reaches my weights, and every other step does.
2. A skipped step leaves my weights, optimizer moments and step counter exactly as they were, and
   halves the scale unless it's at the floor.
3. The scale is always a power of two between my floor and my ceiling.
4. The scale doubles only after exactly my number of clean steps in a row. The count restarts at zero
   after any overflow or change of scale.
5. Dividing a stored gradient by the scale rounds nothing.
6. The log has every skipped step and scale change and nothing else, and the same inputs give me the
   same log and weights again.
7. The gradients are those of my network's loss, rounded only by the arithmetic and by being stored
   as half floats.
