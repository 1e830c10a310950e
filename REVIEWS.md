# Reviews

## 2027-01-08, at 1435360
I found three bugs, all of which waste time. I found no wrong pixel, lost frame, deadlock or panic. Times are from optimized builds on four cores.

### What I tried
- 20,000 generated demos on real threads, against a plain loop of my own. They had random starts, budgets, workers, frames in flight and stops, frames near 2^32, 10^12 and 2^56, empty and negative ranges, buffers read twice, shapes that share memory, and kept pictures. The pixels, the numbers and the trace's events were right in all. Where I compared it, the feedback was the same as from frame 0.
- 300 failures in `show` and 300 deadlines in one process, 255 workers, the largest options, a negative interval, pacing from a start, and names with markup or control characters in the timeline.
- Both of README.md's examples from another project, and the demo with tiny sizes, no frames and far starts.
- Changing one option at a time on large demos, to compare times. That found the bugs.

### Bugs
The first two use a *beat demo*, on four workers and a budget of 4,000 bytes. It has three 10×10 buffers, and each effect changes one pixel. Its passes are, in order:
- `clear`, which overwrites `layer`, and S sprites, which each update it;
- for every Gth frame, a stamp that runs in just that frame, reads `layer` and updates `trail`;
- `fade`, which updates `trail`, and `compose`, which reads both and overwrites `screen`.

**1. Jumping to a frame can take minutes and gigabytes, where playing up to it takes seconds.** Play the beat demo with `start` at its last frame.

| S | G | Frames | Playing it all, unpaced | Starting at the last frame |
|-|-|-|-|-|
| 160 | 4 | 10,800 | 0.5 s, 13 MB | 2.0 s, 147 MB |
| 160 | 2 | 10,800 | 0.4 s, 15 MB | 6.6 s, 288 MB |
| 1,000 | 2 | 10,800 | 2.2 s, 39 MB | 46 s, 1.6 GB |
| 160 | 2 | 36,000 | 2.0 s, 20 MB | 83 s, 0.9 GB |
| 1,000 | 4 | 36,000 | 10 s, 40 MB | 161 s, 2.7 GB |

A start should take no longer than playing everything does, and about as much memory. The ticket says that getting there should be quick, and this lead-in has only a half or a quarter of the passes. The frame that it showed was right. With G = 15 and 10,800 frames the time was fine, but 1,000 sprites still took 239 MB against 36 MB.

**2. `summary()` can take minutes on a long trace with many scenes.** Play the beat demo from 0, with S = 160 and `traced_frames` equal to `frames`.

| G | Frames | Loops found | Playing and tracing | `summary()` |
|-|-|-|-|-|
| 4 | 10,800 | 2,700 | 1.3 s | 23 s |
| 8 | 36,000 | 4,500 | 3.2 s | 128 s |

It should take about a second, for under 1 MB of text. README.md says that traces of 10,000 scenes take time in proportion to their number, but this grows with the square. With just a zoomer in each scene of three frames, 5,000, 10,000 and 20,000 scenes took 0.19, 0.73 and 3.3 s. `timeline_svg()` grows in the same way, at 0.08, 0.33 and 1.2 s.

**3. A large `frames_in_flight` can turn a third of a second into three minutes.** Take two 10×10 buffers, a budget of 4,000 bytes and 20,000 frames. The first pass overwrites `x`. Then 4,000 passes overwrite it again, one in each of frames 0, 2, … 7,998. The last reads `x` and overwrites `screen`.

With 6 frames in flight that plays in 0.3 s. With 10,000, as someone might ask for who wants only the budget to limit the overlap, it took 176 s, with gaps of up to 89 ms between frames. It should take about as long as with 6, since the passes are the same, and NOTES.md puts no limit on frames in flight. With 1,000 such passes and 10,800 frames, 257, 1,000 and 2,000 in flight took 0.06, 0.4 and 2.6 s. So the default never meets this.

### For the owner to decide
README.md or NOTES.md allows each of these, but each could hurt a user.
- **Should a start wait for a picture that only a much later scene needs?** A zoomer ran in frames 0 to 10,799, and I started at 11,000 and stopped at once. That took 2 ms. With credits at frame 20,000 that read the zoomer's buffer, it took 0.9 s, and would grow with the zoomer's cost. So editing the credits slows the way to an unrelated scene. The closure isn't called meanwhile, so it can't show progress or stop.
- **Should swapped buffers bring in an earlier scene's history?** Buffer `a` has a logo, and `b` has 10,800 frames of a zoomer. Three copying passes then swap them in each frame, an even number of times, and the start needs only `a`. After 4 swaps the start took 6 ms, and after 60 it took 1.1 s, about what the whole zoomer takes. NOTES.md mentions only the swapping scene's own passes.
- **Should the budget cover more than pixels?** The demo at 4×4 with a million frames in flight took 1.5 GB on a budget of 64 MB. And 400 scenes of different sizes took 116 MB on a budget of 60 MB, which is about the excess that README.md gives for the allocator.
- **Is a zoomer feedback if each frame has its own pass for it?** With 120 one-frame passes that each read and overwrite the screen, no two can overlap, but the summary says "No feedback keeps these frames from overlapping."
