# Reviews

## 2027-01-08, at 1435360
I found three bugs, all of which waste time. I found no wrong pixel, lost frame, deadlock or panic. Times are from optimized builds on four cores.

### What I tried
- 20,000 generated demos on real threads, against a plain loop of my own. They had random starts, budgets, workers, frames in flight and stops, frames near 2^32, 10^12 and 2^56, empty and negative ranges, buffers read twice, shapes that share memory, and kept pictures. The pixels, the numbers and the trace's events were right in all. Where I compared it, the feedback was the same as from frame 0.
- 300 failures in `show` and 300 deadlines in one process, 255 workers, the largest options, a negative interval, pacing from a start, and names with markup or control characters in the timeline.
- Both of README.md's examples from another project, and the demo with tiny sizes, no frames and far starts.
- Changing one option at a time on large demos, to compare times. That found the bugs.

### Bugs
The first two use a *beat demo*, on four workers and a budget of 4,000 bytes. It has three 10×10 buffers, and each effect changes one pixel. Its passes are, in order:
- `clear`, which overwrites `layer`, and S sprites, which each update it;
- for every Gth frame, a stamp that runs in just that frame, reads `layer` and updates `trail`;
- `fade`, which updates `trail`, and `compose`, which reads both and overwrites `screen`.

**1. Jumping to a frame can take minutes and gigabytes, where playing up to it takes seconds.** Play the beat demo with `start` at its last frame.

| S | G | Frames | Playing it all, unpaced | Starting at the last frame |
|-|-|-|-|-|
| 160 | 4 | 10,800 | 0.5 s, 13 MB | 2.0 s, 147 MB |
| 160 | 2 | 10,800 | 0.4 s, 15 MB | 6.6 s, 288 MB |
| 1,000 | 2 | 10,800 | 2.2 s, 39 MB | 46 s, 1.6 GB |
| 160 | 2 | 36,000 | 2.0 s, 20 MB | 83 s, 0.9 GB |
| 1,000 | 4 | 36,000 | 10 s, 40 MB | 161 s, 2.7 GB |

A start should take no longer than playing everything does, and about as much memory. The ticket says that getting there should be quick, and this lead-in has only a half or a quarter of the passes. The frame that it showed was right. With G = 15 and 10,800 frames the time was fine, but 1,000 sprites still took 239 MB against 36 MB.

**2. `summary()` can take minutes on a long trace with many scenes.** Play the beat demo from 0, with S = 160 and `traced_frames` equal to `frames`.

| G | Frames | Loops found | Playing and tracing | `summary()` |
|-|-|-|-|-|
| 4 | 10,800 | 2,700 | 1.3 s | 23 s |
| 8 | 36,000 | 4,500 | 3.2 s | 128 s |

It should take about a second, for under 1 MB of text. README.md says that traces of 10,000 scenes take time in proportion to their number, but this grows with the square. With just a zoomer in each scene of three frames, 5,000, 10,000 and 20,000 scenes took 0.19, 0.73 and 3.3 s. `timeline_svg()` grows in the same way, at 0.08, 0.33 and 1.2 s.

**3. A large `frames_in_flight` can turn a third of a second into three minutes.** Take two 10×10 buffers, a budget of 4,000 bytes and 20,000 frames. The first pass overwrites `x`. Then 4,000 passes overwrite it again, one in each of frames 0, 2, … 7,998. The last reads `x` and overwrites `screen`.

With 6 frames in flight that plays in 0.3 s. With 10,000, as someone might ask for who wants only the budget to limit the overlap, it took 176 s, with gaps of up to 89 ms between frames. It should take about as long as with 6, since the passes are the same, and NOTES.md puts no limit on frames in flight. With 1,000 such passes and 10,800 frames, 257, 1,000 and 2,000 in flight took 0.06, 0.4 and 2.6 s. So the default never meets this.

### For the owner to decide
README.md or NOTES.md allows each of these, but each could hurt a user.
- **Should a start wait for a picture that only a much later scene needs?** A zoomer ran in frames 0 to 10,799, and I started at 11,000 and stopped at once. That took 2 ms. With credits at frame 20,000 that read the zoomer's buffer, it took 0.9 s, and would grow with the zoomer's cost. So editing the credits slows the way to an unrelated scene. The closure isn't called meanwhile, so it can't show progress or stop.
- **Should swapped buffers bring in an earlier scene's history?** Buffer `a` has a logo, and `b` has 10,800 frames of a zoomer. Three copying passes then swap them in each frame, an even number of times, and the start needs only `a`. After 4 swaps the start took 6 ms, and after 60 it took 1.1 s, about what the whole zoomer takes. NOTES.md mentions only the swapping scene's own passes.
- **Should the budget cover more than pixels?** The demo at 4×4 with a million frames in flight took 1.5 GB on a budget of 64 MB. And 400 scenes of different sizes took 116 MB on a budget of 60 MB, which is about the excess that README.md gives for the allocator.
- **Is a zoomer feedback if each frame has its own pass for it?** With 120 one-frame passes that each read and overwrite the screen, no two can overlap, but the summary says "No feedback keeps these frames from overlapping."

## 2027-01-08, at ad68f9e
This review looked where the one above didn't. I found three more bugs, all of which waste time, and the first of which spoils playback on the default options. I found no lost frame, deadlock or panic, and the only surprising picture is under "For the owner to decide". Times are from single runs of optimized builds on four cores.

### What I tried
- Wide demos: a 1080p screen in 135 to 8,160 tiles, with passes that list hundreds of buffers, on budgets from the smallest to ten times that. That found bug 1. About 150 generated demos of 2,000 passes, each on seven budgets, showed no other budget that's far slower than the smallest.
- 20,000 generated demos on real threads, for the details that are only tested: the buffers that `smallest_budget` lists, against a plain count, and whether the trace's lanes, times, `awaited`, `renamed` and `lacked_spare` agree with the passes.
- Pacing from 60 to 2,000 frames a second, with a closure that takes nearly the whole interval, and with up to 900 brief passes that are too much for one worker. It kept to within 1.4% of its time.
- 1080p demos with a cut every 1 to 15 frames, on five budgets.
- Memory over 400 plays in one process, over 8 million frames of an endless demo, and over hundreds of cuts with up to 64 workers. Nothing leaked.
- A deadline on an endless demo with no passes, a recursive flood fill on a worker, and the demo's `--still` and `--timeline`.

### Bugs
In all of these, an effect changes one pixel of each of its outputs, and there are four workers unless it says otherwise.

**1. With a pass that overwrites many buffers, doubling the budget can make playing over a hundred times slower.** Take a 1920×1080 `screen` and N square tiles. The passes are, in order:
- `clear`, which overwrites `screen`;
- `split`, which overwrites all of the tiles;
- for each tile, one that reads it and updates `screen`.

| Tiles | Frames | The smallest budget, 16,650,240 | Twice that | Ten times that |
|-|-|-|-|-|
| 510 of 64×64 | 600 | 0.14 s | **23 s**, with gaps of up to 113 ms | 0.44 s |
| 2,040 of 32×32 | 60 | 0.47 s | **202 s**, with gaps of up to 9.3 s | 0.42 s |

Twice the budget should take about as long as the other two. SPEC.md says that frames must flow steadily, and README.md that passes with too few spares take time in proportion to their number. Here 510 tiles that cost next to nothing get about 25 frames a second. The frames had the same checksum on every budget.

It was also slow on 1.2, 1.8, 2.5 and 3 times the smallest budget, but far less so on 1.5. On twice the smallest, the 510 tiles took 0.13 s with one worker, and 3.8 s with two. With a pass for each tile in place of `split`, the two rows took 0.25 and 0.24 s.

**2. After the last frame, `play` can take most of a minute to return, with the default trace.** Take one 10×10 `screen`, a budget of 40 MB, 600 frames, and S sprites that each update the screen in every frame. After them come flashes, each of which updates the screen and runs in just one frame.

| S | Flashes | The last frame is shown after | `play` returns after |
|-|-|-|-|
| 10,000 | in frames 0, 30, 60, … | 1.3 s | 1.6 s |
| 10,000 | in those, and in 1, 31, 61, … | 1.3 s | 11 s |
| 20,000 | in frames 0, 30, 60, … | 2.4 s | 3.4 s |
| 20,000 | in those, and in 1, 31, 61, … | 2.3 s | **41 s** |

It should return within about a second of the last frame in each case, since the second flash adds only four passes to the 120 frames that are traced. The delay grows with the square of S, and comes whether or not the caller looks at the trace. With 1,000 sprites it's a tenth of a second.

**3. Declaring a long, scripted demo can take minutes.** Add one pass that overwrites `screen`, and then for each frame ten passes, with names such as "key 35999 9", that update it in just that frame. For 10,800 frames the calls of `add_pass` took 18 s, and for 36,000, which is ten minutes of demo, they took **190 s**. Playing all of those frames then took 1.4 and 15 s. Declaring them should take about a second, and no limit on passes is given. A start doesn't shorten it, so it's paid after every edit. With one pass for each of 36,000 frames it took 1.6 s.

**Another input for the last review's bug 2.** `summary()` can be slow with one scene and the default trace too. Take N 16×16 tiles, each with a pass that reads and overwrites it, and a last pass that reads them all and overwrites the screen. With 120 frames, it took 0.1 s for 510 tiles, 1.7 s for 2,040 and 48 s for 8,160, which played in 0.9 s.

### For the owner to decide
- **Should a pass that swaps its canvases swap their pictures?** `draw` overwrites `back` with the frame's number, and `flip` updates `front` and `back` with just `outputs.swap(0, 1)`. Showing `front`, I expected frames of 0, 1, 2, 3 and 4, as a plain loop that calls those effects on a list of buffers would give. All five were black, with no warning. A test shows that this is deliberate, but neither README.md nor NOTES.md says that a canvas stays with its buffer, and this is the usual way to write a page flip.
- **Should the demo say when `--still` saves nothing?** With `--frames 3 --start 3 --still FILE` it exits with 0 and writes no file, so a script would take an earlier run's picture for this one's.

## 2027-01-08, what became of those two
All of their bugs are fixed, but for the first review's third: thousands of frames in flight over thousands of scenes may stay slow. On each question, the owner chose to keep the behavior, and README.md now tells users of it.
