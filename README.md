# overlap
overlap plays graphics demos on several threads. You write one frame as a plain sequence of *passes*. Each pass calls a function of yours, its *effect*, which reads and draws on named *buffers* of pixels.

You say which buffers each pass reads and writes. overlap works out which passes must wait, and runs the rest on worker threads, several frames at a time. If a pass would overwrite a buffer that's still in use, it draws on a *spare* piece of memory instead, which is called *renaming*. You get the same frames as if the passes had run one after another, in order, and within a *budget* of memory that you set.

## Playing a demo
Add the package to your program with `stet add PATH/TO/overlap demos/overlap`, and write `trusted` at the end of its line in package.stet. Stet asks that of any package that starts threads. This one uses only threads and the clock. Your program's first `stet prove` checks the package's proofs again, which takes a minute or two.

This program draws stripes, and smears them into a trail:

```stet
import demos/overlap { Canvas, Options, Pass, Picture, Pixel, Sequence }

// An effect gets the frame's number, the pictures that it reads, and the canvases that it draws on.
fn stripes(frame: Int, _inputs: [Picture], edit outputs: [Canvas]) {
  edit canvas = outputs[0]
  for y in 0..canvas.height { canvas.row(y).fill(Pixel((y + frame) % 256)) }
}

fn smear(_frame: Int, inputs: [Picture], edit outputs: [Canvas]) {
  fresh = inputs[0].pixels()
  edit trail = outputs[0].pixels()
  for at in 0..trail.size { trail[at] = (trail[at] * 3 + fresh[at]) / 4 }
}

fn main() {
  var demo = Sequence.new()
  demo.add_buffer("stripes", 640, 360)
  demo.add_buffer("trail", 640, 360)
  demo.add_pass(Pass { name: "stripes", effect: stripes, overwrites: ["stripes"] })
  demo.add_pass(Pass { name: "smear", effect: smear, reads: ["stripes"], updates: ["trail"] })

  least = overlap.smallest_budget(demo, "trail", frames: 100)
  Console.print("It needs at least {least.bytes} bytes.")

  options = Options { screen: "trail", budget_bytes: 8_000_000, frames: 100 }
  played = overlap.play(demo, options, List<Pixel>(), (edit corners, frame) => {
    corners.push(frame.picture.row(0)[0])  // A real program would display the picture here.
    :go_on
  })

  Console.print("It showed {played.state.size} frames, and the last began with {played.state[99]}.")
}
```

It prints:

```text
It needs at least 1843200 bytes.
It showed 100 frames, and the last began with 96.
```

`play` *shows* each finished frame by calling your closure, which can edit a state that you get back at the end. The closure returns `:go_on` or `:stop`, or it fails. Call `play` from main's own task, and the closure runs on that thread. A panic in an effect ends the program.

### Passes
A pixel is a u32, and 0 is black. Buffers start black, and keep their pixels from frame to frame.

| A pass lists a buffer in | The effect gets | The pass waits for |
|-|-|-|
| `reads` | its picture, in `inputs` | the last pass that wrote it |
| `overwrites` | a black canvas, in `outputs` | a spare, or for the buffer to be free |
| `updates` | a canvas with its picture, in `outputs` after the overwrites | the last pass that wrote it, and those that have read that picture since |

- A pass may read a buffer and overwrite it too, as a zoom or a blur does. It then reads the old picture.
- A pass runs in every frame, unless you give it a range. With `during: Frames { start: 0, end: 1 }` it runs just in frame 0, as it might to load a texture. A run of frames with the same passes is a *scene*, and a *cut* is where one scene ends and the next begins.
- To give an effect settings, store them with it, as in `effect: blur(_, _, _, radius)`.
- `row` is the cheap way to draw a little, since only the rows that you ask for have to be cleared. `pixels` asks for all of them.
- A canvas stays with its buffer, so `outputs.swap(0, 1)` moves no picture. For a page flip, write a pass with `reads: ["back", "front"]` and `overwrites: ["front", "back"]`, which copies each input to its output, as in `outputs[0].pixels().copy_from(inputs[0].pixels())`. You don't need a flip to hide a half-drawn frame, since only finished frames are shown.

### Options
| Option | Meaning | Default |
|-|-|-|
| `screen` | The buffer that's shown after each frame | |
| `budget_bytes` | The most memory for buffers and spares | |
| `frames` | The demo's length, counted from frame 0 | until `:stop` |
| `start` | The first frame to show | 0 |
| `workers` | How many passes may run at once, from 1 to 255 | one for each core |
| `frames_in_flight` | How many frames may be *in flight*, which is begun and not yet shown | `workers` + 2 |
| `interval` | The time between frames. Without one, frames can arrive in bunches | `0s` |
| `traced_frames` | How many of the last frames are recorded in `played.trace` | 120 |

Thousands of frames in flight over thousands of scenes are slow, and can take minutes where the default takes a second.

### The budget
Scenes hand their memory on to each other, so the smallest budget is the most that any one frame counts, at four bytes a pixel. A buffer counts in a frame if it's the screen, or if one of that frame's passes lists it. It also counts if an earlier frame wrote it, and its next use in the demo is a read or an update. It counts twice if one pass both reads and overwrites it.

`play` refuses a smaller budget before it shows anything, and says what it needs and the first frame that needs it. `smallest_budget` tells you the same without playing, along with that frame's buffers. Both look at the whole demo, whatever the start.

To play on just the smallest budget, pass `budget_bytes: Size(least.bytes)` in the example above. Asking for it starts no threads and allocates no pixels, so it's safe even for a demo that's too large to play.

In each scene, the rest of the budget becomes spares, which are what let frames overlap. A larger budget can leave one buffer fewer spares, because another's now fits. Away from a cut, it never takes a buffer's last.

The budget covers only pixels. The memory for the passes, the frames in flight, a start and the trace comes on top of it, and a million frames in flight take over a gigabyte. Stet's allocator may also keep memory that has been freed. Where each scene's sizes were far from the last one's, a process took up to 55 MB more than a budget of 33 MB, and up to 115 MB more than one of 500 MB.

### Finding what holds the frames back
A *feedback loop* is a group of passes that wait for their own work on an earlier frame, as the smear above does. No number of spares or workers can make its frames overlap.

`played.trace.summary()` gives the pace of the frames, each pass's time, how often it was renamed or had no spare, and each feedback loop. If a loop needs nearly the whole frame, it's what limits your frame rate:

    Feedback through echo in frames 0 to 119 (zoom) needs 16.59 ms of each 16.73 ms frame.

`timeline_svg()` draws the passes in a lane for each worker. `events`, `feedback` and `pace()` have the same facts as data.

An effect that has a different pass for each frame isn't reported as feedback, even if its frames can't overlap, since none of its passes waits for itself.

### Starting at a given frame
With `frames: 100` and `start: 90`, frames 90 to 99 are shown. They have the same numbers and pixels as when you play from 0. A start at or past the end runs nothing and shows nothing.

Earlier frames aren't shown, paced or traced. Their passes run only if the frames from the start on need their pictures, directly or through other passes. Those passes are the *lead-in*. Only feedback makes a lead-in long, and at worst it takes about the same time and memory as playing everything with no interval.

- A start never skips a feedback loop's history. To shorten that history, overwrite the loop's buffer in the first frame of its scene.
- A start waits for the whole lead-in, even for pictures that only a later scene needs. Your closure isn't called meanwhile.
- If buffers are swapped in each frame of a long scene, the lead-in may draw the pictures of them all, though it needs just one. That may bring in an earlier scene's history.

## The demo and the benchmarks
    stet build demo/main.stet -o tmp/demo
    tmp/demo --zoom --watch                 # plays in the terminal
    tmp/demo --timeline tmp/free.svg        # frames overlap freely
    tmp/demo --budget 11520000              # no spares: slower, with the same checksum
    tmp/demo --zoom --timeline tmp/zoom.svg # a feedback loop holds the frames back

`--still FILE` saves the last frame. If the demo showed no frame, it leaves any such file as it was.

At 1920 by 1080, a frame of the demo took 22 ms on one worker. On four, it took 17 ms with no spares, and 5 ms with a budget of 70 MB. bench/main.stet times a demo of many cheap passes, in which the runtime costs about 0.5 µs a pass. bench/surprise.stet times cheap passes that suddenly turn slow.

## What's proved, and what's only tested
The proofs are about the *scheduler*, which decides when each pass runs and which memory it gets. They cover any demo, start and budget, and any order in which passes start and finish. They don't rule out a panic, and they say nothing about speed.

These rules are proved:
- **Each frame has the right passes.** They're the ones whose range includes it, but for those that the lead-in skips, with the buffers that they name. Then your screen is shown.
- **Each pass gets the right picture.** Whatever reads, updates or shows a buffer gets the memory of its previous write, once that has finished and before anything else writes there. A buffer that nothing has written gets memory that has never been written. Only readers have the same memory at once.
- **Frames come in order.** None is skipped, and none is shown until all the passes before it have finished.
- **A start loses nothing.** The frames from the start on have all of their passes, and the lead-in has every earlier pass whose picture is needed. A budget that does for the whole demo does from any start.
- **Only an overwrite is renamed.**
- **Old pixels never show.** An overwritten canvas is all black, whatever its memory held, and the finished picture is just what the pass left. Each call on a canvas is proved by itself, for memory that's as the call before left it.
- **The scheduler never deadlocks.** On any budget that's accepted, the oldest unfinished pass or showing is always running or free to start. A worker is told to rest only while another thread has work or the demo is over, and to quit only once playing has ended.
- **The smallest budget is exact.** A budget is refused just if some frame counts more, and the figure and the frame that you're given are right.
- **More room never takes a buffer's last spare.** That's proved of how one scene's room is divided.
- **Pixels stay within the budget.** That holds of the memory that's set aside, even during a cut, and of what has been allocated and not dropped.

A few things are checked on every call, with a panic if they're wrong. Memory that's given up isn't being drawn on, a pass that starts is ready and has its spares, a lead-in's frames have no gaps, and indexes are in range.

The rest is only tested:
- **The scheduler's decisions are carried out.** Every rule above depends on this. It covers storing what you declare, keeping and reading pictures, calling each effect with the right arguments, waking the threads, and calling your closure for just the frames from the start on. Frames are compared with a plain loop's, on generated demos, in simulated orders of the threads and on real threads.
- **Frames really overlap.** With spares enough, a pass waits only for its pixels. Each scene gets the spares that it's due, and gets its memory at a cut as soon as that fits. The proofs would allow a plan with no spares at all.
- **The lead-in has no needless passes,** but for swapped buffers. The proofs would allow it to run every earlier pass.
- **The reports are right.** The trace blames exactly the passes that wait for themselves, and `smallest_budget` lists the right buffers.
- **Memory is given back.** What's dropped is freed, and a picture is copied only if you keep it.
- **Playing keeps time, and stops when it should.** Frames keep to the interval, the workers share cheap passes that turn slow, a failure in your closure stops the workers, and a deadline ends a long lead-in.
- **Large demos stay quick.** Declaring, playing, starting and tracing are timed with tens of thousands of passes, buffers and scenes.
