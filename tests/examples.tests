// Small demos that are worked out by hand, from declaring them to reading their traces.

import overlap { Canvas, Frames, Options, Pass, Picture, Pixel, Played, Sequence }
import ../src/playback { play_and_keep }

const usual = Options { screen: "screen", budget_bytes: 4000, workers: 4 }

// Adds 1, and the first pixel of each input, to the first pixel of each output.
fn add(_frame: Int, inputs: [Picture], edit outputs: [Canvas]) {
  sum = 1 + inputs.sum(input => input.row(0)[0])
  for edit output in outputs { output.row(0)[0] += Pixel(sum) }
}

fn pass(name: Str) -> Pass { Pass { name, effect: add } }

fn only_in(frame: Int) -> Frames { Frames { start: frame, end: frame + 1 } }

fn with_buffers(names: [Text]) -> Sequence {
  var sequence = Sequence.new()
  for name in names { sequence.add_buffer(name, 10, 10) }
  sequence
}

fn first_pixels(sequence: Sequence, options: Options) -> Played<List<Pixel>> {
  Played { state, trace } = play_and_keep(sequence, options)
  Played { state: state.map(pixels => pixels[0]), trace }
}

test "each refusal says what's wrong" {
  var demo = with_buffers(["a"])
  expect demo.add_buffer("a", 0, 1) fails e and "{e}" == "there's already a buffer named a"
  expect demo.add_buffer("b", 0, 1) fails e
    and "{e}" == "buffer b needs sides of at least 1, and at most 2^48 pixels"

  both = Pass { ..pass("both"), overwrites: ["x"], updates: ["x"] }
  expect demo.add_pass(both) fails e
    and "{e}" == "a pass lists x twice among its overwrites and updates"

  options = Options { ..usual, screen: "x", budget_bytes: 0, frames: 1 }
  expect first_pixels(demo, options) fails e and "{e}" == "there's no buffer named x to show"
}

test "spares go to the smallest buffer first, until the frames in flight have no use for more" {
  var demo = Sequence.new()
  for (name, width) in [("screen", 40), ("b", 20), ("c", 10)] { demo.add_buffer(name, width, 10) }
  demo.add_pass(Pass { ..pass("draw"), overwrites: ["screen", "b", "c"] })

  budgets: List<Size> = [2800, 5599, 5600, 7200, 1_000_000]
  taken = budgets.map(budget_bytes => {
    options = Options { ..usual, budget_bytes, frames: 10, frames_in_flight: 3 }
    first_pixels(demo, options).trace.memory_bytes
  })

  expect taken == [2800, 5200, 5600, 6800, 8400]
}

test "a pass of the lead-in keeps its buffers between the frames that need it" {
  var demo = with_buffers(["screen"])
  for name in ["layer", "fire"] { demo.add_buffer(name, 100, 100) }
  demo.add_pass(Pass { ..pass("layer"), overwrites: ["layer"], during: Frames { end: 5 } })
  demo.add_pass(Pass { ..pass("fire"), overwrites: ["fire"], during: only_in(2) })
  demo.add_pass(Pass { ..pass("burn"), reads: ["fire"], updates: ["screen"], during: only_in(2) })
  stamp = Pass { ..pass("stamp"), reads: ["layer"], updates: ["screen"], during: only_in(0) }
  demo.add_pass(stamp)

  (stamps_twice, pixel, bytes) = each((true, 6, 80_400), (false, 4, 40_400))
  if stamps_twice {
    demo.add_pass(Pass { ..stamp, name: "again", during: only_in(4) })
  }

  expect overlap.smallest_budget(demo, "screen", 6).bytes == 80_400

  options = Options { ..usual, budget_bytes: 80_400, frames: 6, start: 5, frames_in_flight: 1 }
  played = first_pixels(demo, options)
  expect played.state == [Pixel(pixel)] and played.trace.memory_bytes == bytes
}

test "a trace of one frame has no pace and no feedback" {
  var demo = with_buffers(["screen"])
  demo.add_pass(Pass { ..pass("zoom"), reads: ["screen"], overwrites: ["screen"] })
  options = Options { ..usual, budget_bytes: 800, start: 50, workers: 1 }
  played = overlap.play(demo, options, List<(Int, Int)>(), (edit shown, frame) => {
    shown.push((frame.number, frame.picture.row(0)[0]))
    :stop
  })

  summary = played.trace.summary()
  expect played.state == [(50, 51)] and played.trace.pace() is none
  expect summary.starts_with("Frames 50 to 50, on 1 worker, in 800 bytes.")
  expect not summary.contains("gaps")
  expect summary.ends_with("No feedback keeps these frames from overlapping.")
}

fn not_before(frame: Int, _inputs: [Picture], edit _outputs: [Canvas], first: Int) {
  if frame < first { panic("a pass ran needlessly in frame {frame}") }
}

test "a pass with no buffers isn't in the lead-in, and the lead-in isn't in the timeline" {
  var demo = with_buffers(["screen"])
  demo.add_pass(Pass { name: "idle", effect: not_before(_, _, _, 7) })
  demo.add_pass(Pass { ..pass("zoom"), reads: ["screen"], overwrites: ["screen"] })
  played = first_pixels(demo, Options { ..usual, frames: 10, start: 7 })
  expect played.state == [8, 9, 10]

  svg = played.trace.timeline_svg()
  expect svg.contains(">3 frames") and svg.count("#d00000") == 3 and not svg.contains("frame 6")
  for frame in 7..=9 { expect svg.count("in frame {frame} took") == 3 }
}

fn flip(_frame: Int, inputs: [Picture], edit outputs: [Canvas]) {
  for at, input in inputs { outputs[at].pixels().copy_from(input.pixels()) }
}

test "pages that are flipped each keep their own picture, whatever the start" {
  var demo = with_buffers(["screen", "back"])
  demo.add_pass(Pass { ..pass("draw"), updates: ["back"] })
  demo.add_pass(Pass {
    name: "flip",
    effect: flip,
    reads: ["back", "screen"],
    overwrites: ["screen", "back"],
  })

  expect overlap.smallest_budget(demo, "screen", 1002).bytes == 1600
  start = each(0, 998)
  played = first_pixels(demo, Options { ..usual, budget_bytes: 1600, frames: 1002, start })
  if start == 0 { expect played.state.first_items(4) == [1, 1, 2, 2] }
  expect played.state.last_items(4) == [500, 500, 501, 501]
  expect played.trace.feedback.map(found => (found.passes, found.buffers))
    == [(["draw", "flip"], ["screen", "back"])]
}

test "a sequence can be played again and added to, and starts black each time" {
  var demo = with_buffers(["screen"])
  demo.add_pass(Pass { ..pass("first"), updates: ["screen"] })
  options = Options { ..usual, frames: 3 }
  expect first_pixels(demo, Options { ..options, start: 2 }).state == [3]
  expect first_pixels(demo, options).state == [1, 2, 3]

  demo.add_pass(Pass { ..pass("second"), updates: ["screen"] })
  expect first_pixels(demo, options).state == [2, 4, 6]
}
