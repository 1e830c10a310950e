# Notes

## Open questions
- **What if a pass says that it overwrites a buffer, and then leaves pixels out?** SPEC.md doesn't say. Here an overwritten buffer always starts black, so the pass does replace all of it, and an old frame can't show through.
- **What does the memory budget cover?** Here, the pixels of all buffers and spares. The runtime's bookkeeping, the trace, and whatever an effect allocates or the caller keeps are outside it. A caller that keeps the last picture adds a whole screen. Bookkeeping is about 250 bytes for each pass in flight, and nothing limits `frames_in_flight`, so 100,000 frames of 100 passes take 2.4 GB. The alternative is to count it, or to begin frames only as workers need them.
- **May a pass read the buffer that it overwrites,** as a zoomer does? Here it may. That can't run without a second copy, so the smallest budget counts such a buffer twice.
- **Should scenes share the budget?** Here one plan covers the whole demo, so buffers keep their part of it outside their scenes, and their spares go only to buffers of the same size. The alternative is a plan for each scene, which would need less memory, but would free and allocate while frames flow.
- **Is it feedback if each frame has a zoomer of its own,** which reads what the last frame's wrote? Here it isn't, since no pass waits for itself, so the trace names no loop though those frames can't overlap. Each event's `awaited` still shows the chain. The alternative is to name such chains too.

## Rules that must always hold
1. Every frame is the same, pixel for pixel, as if its passes had run one after another.
2. Frames are delivered in order, and none is skipped or repeated.
3. A buffer is renamed only for a pass that overwrites all of it.
4. Running out of spares delays work, but never deadlocks it.
5. Buffers and spares never take more memory than the budget.
6. A pass waits only for the pixels that it needs, a spare, a worker, or its frame's turn to begin.
7. The trace names each feedback effect that keeps frames from overlapping, and blames no other pass.

## Other rules
- A frame is shown once all of its passes have finished, even those that the screen doesn't depend on.
- When there's a choice, the pass that was written first runs first. While one worker is running the brief passes, the others choose only among the long ones, and a brief pass counts as waiting for a worker.
- A pass is brief if its last few runs averaged under 50 µs. One that hasn't run yet is long.
- If a brief pass takes over 50 µs and four times its usual, or another worker finds it still running after 50 µs, brief passes are spread for as long as it has taken, up to 1 ms.
- In the trace, a pass's time includes the scheduling just before it.
- After a late frame, the interval counts from that frame. No frames are dropped or hurried to catch up. One that was ready in time is late only if the caller's thread overslept by more than 2 ms.
- Spares are planned before the first frame. Buffers take turns at the budget, the largest first, and none gets more copies than the frames in flight can have pictures of it, going by each pass's `during` and by `frames`. So a texture that's loaded once gets no spare. The trace's `memory_bytes` is that plan, even if some of it was never allocated.
- A picture that the caller keeps stays as it was. The runtime copies that memory before drawing in it again, outside the budget.
- After `:stop`, a failure or a cancel, passes that are under way finish, and their frames aren't shown. Only `:stop` returns a trace.
- A pass can't list a buffer twice among its writes, or both read and update one. Names of buffers are unique, as are names of passes, and `(show)` is taken.
- The trace counts showing a frame as a pass that reads the screen and waits for the whole frame. So if a frame's first write to the screen is an update, showing is in a loop with that pass, and with all that wait for it.
- A feedback loop is reported for each scene in which it's seen, where a scene is a run of frames with the same passes. Scenes of one traced frame that follow each other count as one scene, in which a pass is blamed only if it waited for itself. So a pass that runs just once is never blamed, and a trace of one frame has no loops.
