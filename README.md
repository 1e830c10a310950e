# overlap
A task runtime for demo effects. You write a frame as a plain sequence of passes over named pixel buffers, and say what each pass reads and writes. overlap works out which passes must wait, and runs the rest on worker threads, several frames at a time. A pass that would overwrite a buffer that's still in use gets a spare in its place, which is called *renaming*. You get the frames that running the passes in order would give, in order, within a memory budget.

## Using it
Add the package to your program with `stet add PATH/TO/overlap demos/overlap`, and write `trusted` at the end of its line in package.stet. Stet asks that of any package that starts threads. This one uses only threads and the clock. Your program's first `stet prove` checks the scheduler's proofs again, which takes about a minute.

```stet
import demos/overlap { Canvas, Options, Pass, Picture, Pixel, Sequence }

// An effect gets the frame's number, the buffers that it reads, and those that it writes.
fn stripes(frame: Int, _inputs: [Picture], edit outputs: [Canvas]) {
  edit canvas = outputs[0]
  for y in 0..canvas.height { canvas.row(y).fill(Pixel((y + frame) % 256)) }
}

fn smear(_frame: Int, inputs: [Picture], edit outputs: [Canvas]) {
  fresh = inputs[0].pixels()
  edit trail = outputs[0].pixels()
  for at in 0..trail.size { trail[at] = (trail[at] * 3 + fresh[at]) / 4 }
}

fn main() {
  var demo = Sequence.new()
  demo.add_buffer("stripes", 640, 360)
  demo.add_buffer("trail", 640, 360)
  demo.add_pass(Pass { name: "stripes", effect: stripes, overwrites: ["stripes"] })
  demo.add_pass(Pass { name: "smear", effect: smear, reads: ["stripes"], updates: ["trail"] })

  options = Options { screen: "trail", budget_bytes: 8_000_000, frames: 100 }
  played = overlap.play(demo, options, List<Pixel>(), (edit corners, frame) => {
    corners.push(frame.picture.row(0)[0])  // A real program would display the picture here.
    :go_on
  })

  Console.print("Showed {played.state.size} frames.")
  Console.print(played.trace.summary())
}
```

| A pass lists a buffer in | The effect gets | The pass waits for |
|-|-|-|
| `reads` | its picture, in `inputs` | the last pass that wrote it |
| `overwrites` | a black canvas, in `outputs` | a spare, or for the buffer to be free |
| `updates` | a canvas with its picture, in `outputs` after the overwrites | the last pass that wrote it, and those that have read that picture since |

- Buffers start black, and keep their pixels from frame to frame. A pixel is a u32, and 0 is black.
- A pass may read a buffer and overwrite it too, as a zoomer or a blur does. It then reads the old picture.
- A canvas stays with its buffer, so `outputs.swap(0, 1)` moves no picture. For a page flip, write a pass with `reads: ["back", "front"]` and `overwrites: ["front", "back"]`, which copies each input to its output, as in `outputs[0].pixels().copy_from(inputs[0].pixels())`. If the flip only hides a half-drawn frame, leave it out and overwrite the screen, since a frame is shown only when it's finished.
- `row` is the cheap way to draw a little. The runtime clears only the rows that were asked for, and `pixels` asks for all of them.
- To give an effect settings, store them with it, as in `effect: blur(_, _, _, radius)`. To run a pass for just one scene, or to load a texture once, add `during: Frames { start: 0, end: 1 }`.
- Call `play` from main's own task. Its closure runs on that thread, and returns `:go_on` or `:stop`, or fails. A panic in an effect ends the program.

| Option | Meaning | Default |
|-|-|-|
| `screen` | The buffer that's shown after each frame | |
| `budget_bytes` | The most memory for buffers and spares | |
| `frames` | The demo's length, counted from frame 0 | until `:stop` |
| `start` | The first frame to show | 0 |
| `workers` | How many passes may run at once, from 1 to 255 | one for each core |
| `frames_in_flight` | How many frames are begun and not yet shown. Each takes a little memory outside the budget | `workers` + 2 |
| `interval` | The time between frames. Without one, overlapped frames can arrive in bunches | `0s` |
| `traced_frames` | How many of the last frames the trace covers | 120 |

Passes that take less than 50 µs run one after another on one worker, unless spreading them turns out to be faster. If one of them is suddenly slow, the rest are spread over all the workers as soon as it ends, or within about 2 ms if it's still running.

Thousands of frames in flight over thousands of scenes are slow, and can take minutes where the default takes a second.

## Starting at a given frame
With `frames: 100` and `start: 90`, frames 90 to 99 are shown. They keep their numbers, for your closure and for the effects, and have the same pixels as when you play from 0. The start is shown as soon as it's ready, and the interval counts from there. A start at or past the end runs nothing and shows nothing.

Earlier frames aren't shown, paced or traced, and their passes run only if the frames from the start on need their pictures. Those passes are the *lead-in*:

| If the frames from the start on | The lead-in is |
|-|-|
| draw all that they use | nothing, however far off the start is |
| use an earlier picture, such as a texture | the last pass that drew it, and those that fed that one |
| carry on a feedback effect, such as a zoomer or a trail | that effect's whole history, and the passes that fed it |

So only feedback makes a start slow. At worst, it takes about the same time and memory as playing everything unpaced.
- A start never skips a feedback effect's history, since the frames would be different. To shorten that history, overwrite the effect's buffer in the first frame of its scene.
- It waits for the whole lead-in, even for pictures that only a later scene needs. Your closure isn't called meanwhile.
- If buffers are swapped in each frame of a long scene, it may draw the pictures of them all, though it needs just one. That may bring in an earlier scene's history.

The smallest budget doesn't depend on the start, so one that you try a scene on will do for the whole demo.

## The budget
The budget covers only pixels. The runtime's other memory, for the passes, the frames in flight, the lead-in and the trace, comes on top of it.

A *scene* is a run of frames with the same passes. Scenes share the budget, whatever their buffers' sizes, so the smallest budget is the most that any one frame counts, at four bytes a pixel. A buffer counts in a frame if:
- it's the screen, or one of that frame's passes lists it; or
- it's *carried*: an earlier frame wrote it, and its next use is a read or an update.

It counts twice if one pass both reads and overwrites it. Frames are looked at from 0, whatever the start, up to the number that you give, or without end if you give none. `play` refuses less, and says what it needs and in which frame. You can also ask first, which starts no threads and allocates no pixels:

```stet
import demos/overlap { Canvas, Frames, Pass, Picture, Sequence }

fn flash(_frame: Int, _inputs: [Picture], edit outputs: [Canvas]) { outputs[0].pixels().fill(255) }

fn main() {
  var demo = Sequence.new()
  demo.add_buffer("screen", 10, 10)
  demo.add_buffer("logo", 20, 20)
  demo.add_buffer("fire", 30, 30)
  for scene, name in ["logo", "fire"] {
    during = Frames { start: 10 * scene, end: 10 * scene + 10 }
    demo.add_pass(Pass { name, effect: flash, overwrites: [name], during })
  }

  // This prints "4000 bytes in frame 10, for screen and fire." With no frames, `frame` is none.
  least = overlap.smallest_budget(demo, "screen", frames: 20)
  if least.frame is some(frame) {
    Console.print("{least.bytes} bytes in frame {frame}, for {least.buffers.join(" and ")}.")
  }
}
```

To play on just that much, pass `budget_bytes: Size(least.bytes)`.

In each scene, the rest of the budget becomes spares for that scene's buffers, which those with the same number of pixels share. Each is allocated when it's first needed.

The buffers take turns at the spares, the smallest first: in each round, every one that could use another spare gets one, if it fits. A larger budget can still leave a buffer fewer spares, though it never takes the last, away from the scene's cuts. Beside a 1080p screen, a 960×540 buffer has four spares on 18,662,400 bytes. On 20,736,000 it has one, and so does the screen.

Frames overlap across a cut too. If the later scene lacks room when its first frame has its turn, the earlier frames keep only what they count, and no more copies of a buffer than they can have pictures of it. The later scene's passes start as soon as the buffers that it counts fit beside that, which at the latest is when the earlier frames have been shown. Its spares follow as those frames make room. Scenes get their memory in order. So a 1080p demo with three buffers a scene and four passes of 9 ms holds 60 frames a second through its cuts on 100 MB, three times its smallest budget.

What a scene gives up goes to a buffer of the same size, or is freed. Stet's allocator may keep some of what's freed, and hand out a larger block than was asked for. Twelve 1080p scenes of three buffers each take 35 MB on a budget of 33 MB. But where each scene's sizes were far from the last one's, the process took up to 55 MB more than that budget, and up to 115 MB more than one of 500 MB.

## The trace
`played.trace.summary()` gives the pace of the frames, each pass's time, how often it was renamed or had no spare, and each *feedback loop*. That's a group of passes that wait for their own work on an earlier frame, so that no spare can make them overlap. Showing a frame waits for all of its passes, and can be part of a loop. If a loop needs nearly the whole frame, it's what limits your frame rate:

    Feedback through echo in frames 0 to 119 (zoom) needs 16.59 ms of each 16.73 ms frame.

If the first figure would be the larger, as it can be when a loop's first frame is slow, the line ends "needs 16.59 ms a frame."

A zoomer that has a different pass for each frame isn't reported as feedback, though its frames can't overlap either, since none of its passes waits for itself.

`timeline_svg()` draws the passes in a lane for each worker. `events`, `feedback` and `pace()` have the same facts as data. A pass that waited for an earlier scene's memory is listed as having had no spare, and `memory_bytes` is the most that was set aside at any one time.

## The demo
    stet build demo/main.stet -o tmp/demo
    tmp/demo --zoom --watch                 # plays in the terminal
    tmp/demo --zoom --watch --start 90      # plays just frames 90 to 119
    tmp/demo --timeline tmp/free.svg        # frames overlap freely
    tmp/demo --budget 11520000              # no spares: slower, with the same checksum
    tmp/demo --zoom --timeline tmp/zoom.svg # a feedback effect holds the frames back

`--still FILE` saves the last frame. If the demo showed no frame, as with a start past its end, it saves no still, and leaves any such file as it was.

These are the middle times of three runs, at 1920 by 1080 on a shared machine with four cores.

| Run | A frame takes | The process's peak memory |
|-|-|-|
| One worker, one frame at a time | 22 ms | 27 MB |
| Four workers, no spares (a budget of 26 MB) | 17 ms | 29 MB |
| Four workers, a budget of 35 MB | 8.7 ms | 37 MB |
| Four workers, a budget of 70 MB | 5.1 ms | 74 MB |

## The benchmark
    stet build bench/main.stet -o tmp/bench
    tmp/bench --budgets 3 --workers 16

It plays 10,800 frames at 1280 by 720, each of 163 cheap passes. These are the middle times of three runs on the same machine, which can be up to twice as slow when its neighbors are busy. The runtime costs about 0.5 µs a pass.

| Budget | Workers | Time | The process's peak memory |
|-|-|-|-|
| The smallest, 9.9 MB | 4 | 3.7 s | 16 MB |
| The smallest | 16 | 4.4 s | 23 MB |
| Three times that | 4 | 2.0 s | 36 MB |
| Three times that | 16 | 2.0 s | 39 MB |

On the smallest budget there's only one screen, and most of the time goes to filling it.

bench/surprise.stet times 40 passes that cost nothing until a frame in which each takes 200 µs. Four workers finish such a frame in about 2.2 ms, and the slowest of 50 in about 4 ms.

bench/loads/ times large demos against each other, and test/loads.sh runs them all.

## What's proved, and what's tested
The proofs are about the *scheduler*, which decides when each pass runs and which memory it gets. They cover any sequence, start and budget, and any order in which passes start and finish. They don't rule out a panic, and say nothing about speed.

Carrying out those decisions is only tested, so each rule below depends on that too. It includes storing the sizes and effects that you declare, keeping each picture unchanged between passes, calling each effect with the right frame number, pictures and canvases, calling your closure, and waking the threads.

Proved:
- **Each frame has the right passes.** They're the ones whose `during` includes it, but for those that the lead-in skips, with the buffers that they name. Then the screen that you asked for is shown. (`Sequence.add_pass`, `player.plan`, `Scheduler`.)
- **Each pass gets the right picture.** Whatever reads, updates or shows a buffer gets the memory that its previous write went to, in the order that you wrote the passes. That write has finished, and nothing else has been given the memory to write to since, even across a cut. A buffer that nothing has written gets memory that has never been written. Only readers have the same memory at once. (`Lives.of`, `Buffers.start`, `Renamer.slot`.)
- **Frames come in order.** The next to be shown is always the next by number, and all the passes before it have finished. None is skipped, and the scheduler says that the demo is over only after the last. (`Scheduler.next_show`, `Board.next_show`.)
- **A start loses nothing.** The scheduler is given the lead-in, and then just the frames from the start on, in order and once each, with all of their passes. Each pass keeps its effect, its buffers, its frame's number and its place in the order. Every earlier pass whose picture is needed is in the lead-in. A budget that does for the whole demo does from any start, and the other rules here still hold. Keeping the lead-in's frames from your closure and the trace is only tested. (`lead_in.find`, `Excerpt.of`, `Numbering.number_of`, `fits_same_budget`, `player.plan`.)
- **Only an overwrite is renamed.** A read or an update never is. (`Buffers.start`.)
- **Old pixels never show.** A blank canvas is all black, whatever picture its memory held. `row` and `pixels` return what's on the canvas, writing there changes only those pixels, and the finished picture is just what the pass left. Each of those calls is proved by itself, for memory that's as the call before left it. Reading a `Picture` is only tested. (src/picture.stet, src/proofs/picture.stet.)
- **The scheduler never deadlocks.** On any budget that's accepted, a scene has the buffers that it counts once the frames before it have been shown. The oldest unfinished job, which is a pass or the showing of a frame, is always running or free to start. Until the demo is over, a worker is told to rest only while that job or a brief pass is running, or a frame is ready to show. It's told to quit only once playing has ended. (`Leases.open_next`, `has_all_room`, `Scheduler.supply_scenes`, `oldest_is_free`, `Scheduler.next_pass`, `Board.next_pass`.)
- **The smallest budget is exact.** Buffers count as "The budget" says. A budget is refused just if some frame of the whole demo counts more, whatever the start. The refusal and `smallest_budget` give the most that a frame counts, and the first such frame. The list of that frame's buffers is only tested. (`Lives.of`, `needs.smallest_budget`, `player.plan`.)
- **More room never takes a buffer's last spare.** That's proved of how a scene's room is divided among its buffers. That the smallest goes first, and that the scene then gets those spares away from its cuts, is only tested. (`budget.divide`, `keeps_a_spare`.)
- **Pixels stay within the budget.** The memory that's set aside for buffers and spares never exceeds it, even during a cut, and nor does what has been allocated for them and not dropped. That dropped memory is freed, and that a picture is copied only if you keep it, is only tested, by the peak memory of real runs. Nothing bounds the runtime's other memory, for the trace, the frames in flight and the lead-in. A million frames in flight take over a gigabyte. (`Renamer`, `Slots`, `board.stays_within_budget`, `player.play`.)

Checked on every call, with a panic if it's wrong:
- Memory that's given up isn't being drawn on.
- A pass that's taken from a queue really is ready, and unless it's the oldest, there really are spares for it.
- A lead-in's frames have no gaps.
- Indexes and sizes, such as a row's number.

Only tested:
- Whole frames equal those of a plain loop over the passes, and reach your closure in order. That's tried on generated demos of up to 40 passes and 16 buffers, whose scenes begin and end at any frame, in simulated orders of the threads, and on real threads with 1080p frames, with 1,000 passes and with the benchmark.
- From every start in generated demos, the frames equal that plain loop's from frame 0, and the trace lists just their passes. The lead-in has only the passes that a plain walk back finds, but for the case of swapped buffers in NOTES.md. The proofs would allow it to run every earlier pass.
- With spares enough, a pass waits only for its pixels, and the oldest that can run goes first. Passes start and finish in random orders, and each choice is compared with a plain scheduler's.
- At a cut, a scene's buffers and each of its spares come as soon as they fit beside what the earlier frames can use. That's compared with a plain count of pictures on generated demos, and a paced demo keeps its interval on a test's own clock. The proofs would allow a scene to wait until the earlier frames have been shown.
- Away from its cuts, each scene has the spares that it would have by itself. No more is set aside than the scenes in flight could use. If the budget has room for that, a pass waits only for its pixels, across cuts too. The proofs would allow a plan with no spares at all.
- No wake-up is lost. Generated demos are played on a test's own clock, with passes from 0 to 7 ms, and after every step no work may be left to a sleeping thread. The threads also run in simulated orders, under a clock that jumps.
- When brief passes turn slow, all the workers share them. That's tested on such a clock for 40 passes, and on real threads for two.
- The trace blames exactly the passes that wait for themselves in each scene. That's compared with a model, and with what the scheduler does while a pass is left running.
- A failure in your closure stops the workers, a deadline ends a long lead-in, and frames keep to the interval, even after a stall.
- Passes that have too few spares, and traces of 10,000 scenes, take time in proportion to their number. Asking about 10,000 scenes and playing them takes under a second, though the test allows 20.
- Declaring 360,000 passes takes under three seconds, and 36,000 buffers under one.
- Each of these takes at most three times as long as what it's compared with, plus half a second, in the best of three tries:
  - A pass that overwrites up to 8,000 tiles, on up to ten times the smallest budget, against the smallest.
  - A start after up to 1,000 sprites that come and go, or after 60,000 scenes, against playing everything. Its peak memory is at most three times as much, plus 20 MB.
  - The summary and the timeline of up to 30,000 loops, against playing them.
  - The wait after the last frame, with loops of up to 20,000 passes through scenes of one frame, against that with no such scenes in a row or with no loops.
