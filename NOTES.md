# Notes

## Open questions
None.

## Rules that must always hold
1. Every frame is the same, pixel for pixel, as if all the passes from frame 0 on had run one after another, whatever the start. So a picture that a later frame needs is never lost, and no scene sees another's leftovers.
2. Just the frames from the start on are delivered, in order, and none is skipped or repeated.
3. A buffer is renamed only for a pass that overwrites all of it.
4. Running out of spares delays work, but never deadlocks it. Any budget from the smallest up plays to the end, from any start.
5. Buffers and spares never take more memory than the budget, even during a cut or on the way to the start.
6. A pass waits only for the pixels that it needs, a spare, a worker, or its frame's turn to begin.
7. The trace names each feedback effect that keeps frames from overlapping, and blames no other pass.
8. At a cut, a scene never waits for memory that the earlier frames can no longer use.
9. Away from a scene's cuts, a buffer that has a spare on one budget has one on every larger budget.

## Other rules
- An overwrite starts black, and a pass may read what it overwrites.
- Frames in flight get no limit. Memory that the runtime has dropped counts as released, even if the allocator keeps it.
- A scene is a run of frames with the same passes, and a cut is where one ends and the next begins.
- A buffer counts in a frame if it's the screen, if one of that frame's passes lists it, or if it's carried: an earlier frame wrote it, and its next use is a read or an update. It counts twice if one pass both reads and overwrites it. All of the demo's frames are looked at, whatever the start, and none past its end.
- The smallest budget is the most that any one frame counts. Less is refused before any frame, with that figure and the first frame that needs it. A program can ask for both, and for that frame's buffers, without playing.
- A pass of a frame before the start runs only if it's needed: if what it draws is read, updated or shown from the start on, or is read or updated by another pass that's needed. Those passes are the lead-in.
- If which buffers are needed keeps changing from frame to frame, as when two are swapped, the lead-in may run a scene's passes for all of those buffers in every frame.
- In the lead-in, a pass's buffers count and get spares from the first frame that needs it to the last, or to the start if it runs there, even in frames between that skip it.
- The trace's times and `memory_bytes` include the lead-in. A pass whose last wait was for the lead-in has no `awaited`.
- A demo with no number of frames ends after 2^56, which is the largest number that it could be given.
- A frame is shown once all of its passes have finished, even those that the screen doesn't depend on.
- When there's a choice, the pass that was written first runs first. While one worker is running the brief passes, the others choose only among the long ones, and a brief pass counts as waiting for a worker.
- A pass is brief if its last few runs averaged under 50 µs. One that hasn't run yet is long.
- If a brief pass takes over 50 µs and four times its usual, or another worker finds it still running after 50 µs, brief passes are spread for as long as it has taken, up to 1 ms.
- In the trace, a pass's time includes the scheduling just before it.
- After a late frame, the interval counts from that frame. No frames are dropped or hurried to catch up. One that was ready in time is late only if the caller's thread overslept by more than 2 ms.
- In each scene, what's left of the budget is spares for that scene's buffers. They take turns at it, the smallest first, and those of one size as they were declared. None gets more copies than the scene's frames in flight can have pictures of it. So a texture that's loaded once gets no spare. Any room that's still left goes in the same way to frames that are in flight across the cut, so that short scenes overlap too.
- From when its first frame has its turn, a scene that lacks room takes it from the earlier frames. They keep what they count, and no more copies of a buffer than they can have pictures of it. A frame keeps its share until it has been shown.
- A scene gets the buffers that it counts as soon as they fit, and then its spares, in turns, as each fits. What it has in common with the scenes in flight is shared, but an earlier zoomer's second copy isn't one of its spares. When its last frame has been shown, it gives up what they can't use.
- Scenes get their memory in order, so the spares that one can still use come before the next one's buffers.
- A scene may borrow the spares of the one before, since buffers of one size share them. A spare that's in use when it's given up is passed on as soon as it's free, which can be after the earlier frames have been shown.
- Until its scene has the buffers that it counts, a pass runs only if it needs no spare, and its buffers already have memory of their own that they keep until its frame. Otherwise the trace lists it as having had no spare. Such a wait is never feedback.
- Getting memory for a buffer that had none isn't a renaming. A buffer has none after a frame in which it doesn't count, so an update then doesn't wait for the passes that read it black before.
- The trace's `memory_bytes` is the most that was set aside at any one time, even if some of it was never allocated.
- A picture that the caller keeps stays as it was. The runtime copies that memory before drawing in it again, outside the budget.
- After `:stop`, a failure or a cancel, passes that are under way finish, and their frames aren't shown. Only `:stop` returns a trace.
- A pass can't list a buffer twice among its writes, or both read and update one. Names of buffers are unique, as are names of passes, and `(show)` is taken.
- The trace counts showing a frame as a pass that reads the screen and waits for the whole frame. So if a frame's first write to the screen is an update, showing is in a loop with that pass, and with all that wait for it.
- A feedback loop is reported for each scene in which it's seen. Scenes of one traced frame that follow each other count as one scene, in which a pass is blamed only if it waited for itself. So a pass that runs just once is never blamed, and a trace of one frame has no loops.
- A chain of different passes, none of which waits for itself, isn't feedback.
