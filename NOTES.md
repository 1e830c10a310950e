# Notes

## Rules that must always hold
1. Every frame is the same, pixel for pixel, as if all the passes from frame 0 on had run one after another, whatever the start. So a picture that a later frame needs is never lost, and no scene sees another's leftovers.
2. Just the frames from the start on are delivered, in order, and none is skipped or repeated.
3. A buffer is renamed only for a pass that overwrites all of it.
4. Running out of spares delays work, but never deadlocks it. Any budget from the smallest up plays to the end, from any start.
5. Buffers and spares never take more memory than the budget, even during a cut or on the way to the start.
6. A pass waits only for the pixels that it needs, a spare, a worker, or its frame's turn to begin.
7. The trace names each feedback effect that keeps frames from overlapping, and blames no other pass.
8. At a cut, a scene never waits for memory that the earlier frames can no longer use.
9. Away from a scene's cuts, a buffer that has a spare on one budget has one on every larger budget.

## Other rules
These are the ones that neither SPEC.md nor README.md gives.

### Declaring
- A pass can't list a buffer twice among its writes, or both read and update one. Names of buffers are unique, as are names of passes, and `(show)` is taken.
- A demo with no number of frames ends after 2^56, which is the largest number that it could be given. Its smallest budget looks at frames without end. A demo of 0 frames needs no bytes, in no frame.

### Running and showing
- When there's a choice, the pass that was written first runs first.
- A pass is *brief* if its last few runs averaged under 50 µs. One that hasn't run yet is long. Brief passes run one after another on one worker, unless spreading them turns out to be faster. Meanwhile the other workers take only long ones, and a brief pass counts as waiting for a worker.
- If a brief pass takes over 50 µs and four times its usual, or another worker finds it still running after 50 µs, brief passes are spread for as long as it has taken, up to 1 ms. Another worker looks within about 2 ms.
- A frame is shown once all of its passes have finished, even those that the screen doesn't depend on.
- The interval counts from the start, which is shown as soon as it's ready, or from the last frame that was late. No frames are dropped or hurried to catch up. One that was ready in time is late only if the caller's thread overslept by more than 2 ms.
- A picture that the caller keeps stays as it was. The runtime copies that memory before drawing in it again, outside the budget.
- After `:stop`, a failure or a cancel, passes that are under way finish, and their frames aren't shown. Only `:stop` returns a trace.

### Memory
- A scene's buffers take turns at its spares, the smallest first, and those of one size as they were declared. In each round, each gets one more if it fits. None gets more copies than the scene's frames in flight can have pictures of it, so a texture that's loaded once gets no spare. Any room that's still left goes in the same way to frames that are in flight across the cut.
- Buffers with the same number of pixels share their spares, even across a cut. Each is allocated when it's first needed.
- Scenes get their memory in order, from when their first frame has its turn. A scene gets the buffers that it counts as soon as they fit, and then each spare that it can still use, before the next scene gets any. What it has in common with the scenes in flight is shared, but the second copy of a buffer that an earlier scene counts twice isn't one of its spares.
- A scene that lacks room takes it from the earlier frames. Until they've been shown, those keep what they count, and no more copies of a buffer than they can have pictures of it. After its last frame, a scene gives up what the scenes in flight can't use. Memory that's given up goes to a buffer of its size or is dropped, as soon as no pass is using it, and then counts as released.
- Until its scene has the buffers that it counts, a pass runs only if it needs no spare, and its buffers already have memory of their own that they keep until its frame. Otherwise the trace lists it as having had no spare. Such a wait is never feedback.
- Getting memory for a buffer that had none isn't a renaming. A buffer has none after a frame in which it doesn't count, so an update then doesn't wait for the passes that read it black before.
- In the lead-in, a pass's buffers count and get spares from the first frame that needs it to the last, or to the start if it runs there, even in frames between that skip it.

### The trace
- `memory_bytes` is the most that was set aside at any one time, even if some of it was never allocated.
- That and the trace's times include the lead-in. A pass whose last wait was for the lead-in has no `awaited`.
- A pass's time includes the scheduling just before it.
- Showing a frame counts as a pass that reads the screen and waits for the whole frame. So if a frame's first write to the screen is an update, showing is in a loop with that pass, and with all that wait for it.
- A feedback loop is reported for each scene in which it's seen. Scenes of one traced frame that follow each other count as one scene, in which a pass is blamed only if it waited for itself. So a pass that runs just once is never blamed, and a trace of one frame has no loops.
- If a loop's time would print as larger than the frame's, its line in the summary gives only the loop's, as in "needs 16.59 ms a frame."
