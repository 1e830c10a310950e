# Notes

## Open questions
- **What if a pass says that it overwrites a buffer, and then leaves pixels out?** SPEC.md doesn't say. Here an overwritten buffer always starts black, so the pass does replace all of it, and an old frame can't show through.
- **What does the memory budget cover?** Here, the pixels of all buffers and spares. The runtime's bookkeeping, the trace, and whatever an effect allocates or the caller keeps are outside it.
- **May a pass read the buffer that it overwrites,** as a zoomer does? Here it may. That can't run without a second copy, so the smallest budget counts such a buffer twice.

## Rules that must always hold
1. Every frame is the same, pixel for pixel, as if its passes had run one after another.
2. Frames are delivered in order, and none is skipped or repeated.
3. A buffer is renamed only for a pass that overwrites all of it.
4. Running out of spares delays work, but never deadlocks it.
5. Buffers and spares never take more memory than the budget.
6. A pass waits only for the pixels that it needs, a spare, a worker, or its frame's turn to begin.
7. The trace names each feedback effect that keeps frames from overlapping, and blames no other pass.
