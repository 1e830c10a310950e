# overlap
A task runtime for demo effects. You write a frame as a plain sequence of passes over named pixel buffers, and say what each pass reads and writes. overlap works out which passes must wait, and runs the rest on worker threads, several frames at a time. A pass that would overwrite a buffer that's still in use gets a spare in its place, which is called *renaming*. You get the frames that running the passes in order would give, in order, within a memory budget.

## Using it
Add the package to your program with `stet add PATH/TO/overlap demos/overlap`, and write `trusted` at the end of its line in package.stet. Stet asks that of any package that starts threads. This one uses only threads and the clock.

```stet
import demos/overlap { Canvas, Options, Pass, Picture, Pixel, Sequence }

// An effect gets the frame's number, the buffers that it reads, and those that it writes.
fn stripes(frame: Int, _inputs: [Picture], edit outputs: [Canvas]) {
  edit canvas = outputs[0]
  for y in 0..canvas.height { canvas.row(y).fill(Pixel((y + frame) % 256)) }
}

fn smear(_frame: Int, inputs: [Picture], edit outputs: [Canvas]) {
  fresh = inputs[0].pixels()
  edit trail = outputs[0].pixels()
  for at in 0..trail.size { trail[at] = (trail[at] * 3 + fresh[at]) / 4 }
}

fn main() {
  var demo = Sequence.new()
  demo.add_buffer("stripes", 640, 360)
  demo.add_buffer("trail", 640, 360)
  demo.add_pass(Pass { name: "stripes", effect: stripes, overwrites: ["stripes"] })
  demo.add_pass(Pass { name: "smear", effect: smear, reads: ["stripes"], updates: ["trail"] })

  options = Options { screen: "trail", budget_bytes: 8_000_000, frames: 100 }
  played = overlap.play(demo, options, List<Pixel>(), (edit corners, frame) => {
    corners.push(frame.picture.row(0)[0])  // A real program would display the picture here.
    :go_on
  })

  Console.print("Showed {played.state.size} frames.")
  Console.print(played.trace.summary())
}
```

| A pass lists a buffer in | The effect gets | The pass waits for |
|-|-|-|
| `reads` | its picture, in `inputs` | the last pass that wrote it |
| `overwrites` | a black canvas, in `outputs` | a spare, or for the buffer to be free |
| `updates` | a canvas with its picture, in `outputs` after the overwrites | the last pass that wrote it, and those that have read it since |

- Buffers start black, and keep their pixels from frame to frame. A pixel is a u32, and 0 is black.
- A pass may read a buffer and overwrite it too, as a zoomer or a blur does. It then reads the old picture.
- `row` is the cheap way to draw a little. The runtime clears only the rows that were asked for, and `pixels` asks for all of them.
- To give an effect settings, store them with it, as in `effect: blur(_, _, _, radius)`. To run a pass for just one scene, or to load a texture once, add `during: Frames { start: 0, end: 1 }`.
- Call `play` from main's own task. Its closure runs on that thread, and returns `:go_on` or `:stop`, or fails. A panic in an effect ends the program.

| Option | Meaning | Default |
|-|-|-|
| `screen` | The buffer that's shown after each frame | |
| `budget_bytes` | The most memory for buffers and spares | |
| `frames` | How many frames to play | until `:stop` |
| `workers` | How many passes may run at once, from 1 to 255 | one for each core |
| `frames_in_flight` | How many frames may be begun and not yet shown | `workers` + 2 |
| `interval` | The time between frames. Without one, overlapped frames can arrive in bunches | `0s` |
| `traced_frames` | How many of the last frames the trace covers | 120 |

The smallest budget is four bytes for each pixel of each buffer, and twice that for a buffer that one pass both reads and overwrites. `play` refuses less, and says what it needs. The rest becomes spares, which buffers with the same number of pixels share. Each is allocated when it's first needed.

Passes that take less than 50 µs run one after another on one worker, unless spreading them turns out to be faster. If one of them is suddenly slow, another worker takes over the rest within about 2 ms.

## The trace
`played.trace.summary()` gives the pace of the frames, each pass's time, how often it was renamed or had no spare, and each *feedback loop*. That's a group of passes that wait for their own work on an earlier frame, so that no spare can make them overlap. If a loop needs nearly the whole frame, it's what limits your frame rate:

    Feedback through echo in frames 0 to 119 (zoom) needs 16.59 ms of each 16.73 ms frame.

`timeline_svg()` draws the passes in a lane for each worker. `events`, `feedback` and `pace()` have the same facts as data.

## The demo
    stet build demo/main.stet -o tmp/demo
    tmp/demo --zoom --watch                 # plays in the terminal
    tmp/demo --timeline tmp/free.svg        # frames overlap freely
    tmp/demo --budget 11520000              # no spares: slower, with the same checksum
    tmp/demo --zoom --timeline tmp/zoom.svg # a feedback effect holds the frames back

These are the middle times of three runs, at 1920 by 1080 on a shared machine with four cores.

| Run | A frame takes | The process's peak memory |
|-|-|-|
| One worker, one frame at a time | 22 ms | 27 MB |
| Four workers, no spares (a budget of 26 MB) | 17 ms | 29 MB |
| Four workers, a budget of 35 MB | 8.7 ms | 37 MB |
| Four workers, a budget of 70 MB | 5.1 ms | 74 MB |

## The benchmark
    stet build bench/main.stet -o tmp/bench
    tmp/bench --budgets 3 --workers 16

It plays 10,800 frames at 1280 by 720, each of 163 cheap passes. These are the middle times of three runs on the same machine, which can be up to twice as slow when its neighbors are busy. The runtime costs about 0.5 µs a pass.

| Budget | Workers | Time | The process's peak memory |
|-|-|-|-|
| The smallest, 9.9 MB | 4 | 3.7 s | 16 MB |
| The smallest | 16 | 4.4 s | 23 MB |
| Three times that | 4 | 2.0 s | 36 MB |
| Three times that | 16 | 2.0 s | 39 MB |

On the smallest budget there's only one screen, and most of the time goes to filling it.

## What's proved, and what's tested
Proved:
- The plan for the memory never exceeds the budget, gives each buffer the copies that it asks for as its minimum, and is refused only if those don't fit. Working out what each buffer asks for, and allocating no more than what's planned, are only tested.
- A canvas for an overwrite starts out black whatever its memory held, and `row` and `pixels` show and change only what they should.

Only tested:
- Frames equal those of a plain loop over the passes, and arrive in order. That's tried on generated sequences, in simulated orders of the threads, and on real threads with 1080p frames, with 1,000 passes and with the benchmark.
- Only an overwritten buffer is renamed, nothing deadlocks on any budget, and with spares enough a pass waits only for its pixels. These are tried on generated sequences whose passes start and finish in random orders, and each choice is compared with a plain scheduler's. The top of src/renamer.stet says why it can't deadlock.
- A brief pass that turns slow doesn't hold up the others, and a failure in your closure stops the workers.
- The trace blames exactly the passes that wait for themselves, and frames keep to the interval.

Indexes and sizes, such as a row's number, are checked at run time.
