// Demos that begin playing at a given frame.

import overlap {
  Canvas, Flow, Frame, Frames, Options, Pass, Picture, Pixel, Played, Sequence, Trace,
}
import sim
import ../src/generators { choppy_demo, random_demo }
import ../src/model
import ../src/playback { options_for, play_and_keep, slow_show }
import ../src/sketches { Demo }

const far = 1_000_000_000_000
const ten_frames = Options { screen: "a", budget_bytes: 400, frames: 10, workers: 4 }

fn paint(frame: Int, _inputs: [Picture], edit outputs: [Canvas]) {
  outputs[0].pixels().fill(Pixel(frame % 256))
}

fn spread(_frame: Int, inputs: [Picture], edit outputs: [Canvas]) {
  outputs[0].pixels().fill(inputs[0].pixels()[0])
}

fn forbidden(frame: Int, _inputs: [Picture], edit _outputs: [Canvas]) {
  panic("a pass ran needlessly in frame {frame}")
}

fn one_pass(take effect: overlap.Effect) -> Sequence {
  var sequence = Demo.with_buffers([], frames: 0).sequence()
  sequence.add_pass(Pass { name: "paint", effect, overwrites: ["a"] })
  sequence
}

// A frame whose pixels are all the same.
data Shot { number: Int, pixel: Int }

fn note(edit shots: List<Shot>, frame: Frame) -> Flow {
  pixels = frame.picture.pixels()
  expect pixels.all(pixel => pixel == pixels[0])
  shots.push(Shot { number: frame.number, pixel: pixels[0] })
  :go_on
}

fn play(sequence: Sequence, options: Options) -> Played<List<Shot>> {
  overlap.play(sequence, options, List<Shot>(), note)
}

fn first_three(sequence: Sequence, options: Options) -> List<Shot> {
  played = overlap.play(sequence, options, List<Shot>(), (edit shots, frame) => {
    _ = note(edit shots, frame)
    if shots.size == 3 { :stop } else { :go_on }
  })

  played.state
}

fn painted(start: Int, end: Int) -> List<Shot> {
  List.filled_by(end - start, at => Shot { number: start + at, pixel: (start + at) % 256 })
}

fn frames_of(trace: Trace) -> List<Int> {
  Set.of(trace.events.map(event => Int(event.frame))).keys()
}

test "the first frame is the start, and frames keep their numbers" {
  played = play(one_pass(paint), Options { ..ten_frames, start: 7 })
  expect played.state == painted(7, 10) and frames_of(played.trace) == [7, 8, 9]
  expect played.trace.summary().starts_with("Frames 7 to 9")

  start = each(0, 9)
  expect play(one_pass(paint), Options { ..ten_frames, start }).state == painted(start, 10)
  expect play(one_pass(paint), ten_frames).state == painted(0, 10)
}

test "a start at or past the end runs nothing, but needs the same budget" {
  options = Options { ..ten_frames, start: each(10, 500, Size.largest()) }
  played = overlap.play(one_pass(forbidden), options, painted(1, 2), note)
  expect played.state == painted(1, 2) and played.trace.events.is_empty()

  tight = Options { ..options, budget_bytes: 399 }
  expect play(one_pass(forbidden), tight) fails :budget_too_small(400, 0)
}

test "an endless demo can start far off, and plays until its frames run out of numbers" {
  options = Options { ..ten_frames, frames: none, start: far }
  shots = first_three(one_pass(paint), options)
  expect shots == painted(far, far + 3) and shots.map(shot => shot.pixel) == [0, 1, 2]

  start = Size.largest() - 2
  expect first_three(one_pass(paint), Options { ..options, start }) == painted(start, start + 2)
}

// Frames 0 to 9 draw b with these effects, and frames 10 to 19 draw c.
fn two_scenes(take draw_b: overlap.Effect, take show_b: overlap.Effect) -> Sequence {
  var sequence = Demo.with_buffers([(100, 100), (20, 20)], frames: 20).sequence()
  add_scene(edit sequence, "b", Frames { end: 10 }, draw_b, show_b)
  add_scene(edit sequence, "c", Frames { start: 10, end: 20 }, paint, spread)
  sequence
}

fn add_scene(
  edit sequence: Sequence,
  name: Str,
  during: Frames,
  take draw: overlap.Effect,
  take show: overlap.Effect,
) {
  sequence.add_pass(Pass { name: "draw {name}", effect: draw, overwrites: [name], during })
  sequence.add_pass(Pass { name, effect: show, reads: [name], overwrites: ["a"], during })
}

test "a start may be in any scene, and the scenes before it don't run" {
  options = Options { ..ten_frames, budget_bytes: 40_400, frames: 20 }
  expect play(two_scenes(paint, spread), Options { ..options, start: 8 }).state == painted(8, 20)

  start = each(10, 15)
  expect play(two_scenes(forbidden, forbidden), Options { ..options, start }).state
    == painted(start, 20)
}

test "the budget has to do for the scenes before the start too" {
  options = Options { ..ten_frames, budget_bytes: 40_399, frames: 20, start: 15 }
  expect play(two_scenes(paint, spread), options) fails :budget_too_small(40_400, 0)
}

test "the start is shown as soon as it's ready, and the interval counts from there" {
  sim.set_max_delay(0ms)
  var sequence = one_pass(paint)
  sequence.add_buffer("trail", 1, 1)
  if each(false, true) {
    sequence.add_pass(Pass { name: "smear", effect: paint, updates: ["trail"] })
  }

  options = Options { ..ten_frames, budget_bytes: 404, frames: 1000, start: 997, interval: 100ms }
  origin = Clock.monotonic()
  played = overlap.play(sequence, options, List<(Int, Duration)>(), (edit times, frame) => {
    times.push((frame.number, Clock.monotonic() - origin))
    :go_on
  })

  expect played.state == [(997, 0ms), (998, 100ms), (999, 200ms)]
}

test "the trace covers the last frames, but none before the start" {
  options = Options { ..ten_frames, frames: 20, traced_frames: 5 }
  expect frames_of(play(one_pass(paint), Options { ..options, start: 3 }).trace)
    == [15, 16, 17, 18, 19]
  expect frames_of(play(one_pass(paint), Options { ..options, start: 18 }).trace) == [18, 19]
}

test "a texture that was loaded long before the start is there" {
  var sequence = Demo.with_buffers([(20, 20), (20, 20)], frames: 0).sequence()
  during = Frames { start: 41, end: 43 }
  sequence.add_pass(Pass { name: "load", effect: paint, overwrites: ["b"], during })
  add_scene(edit sequence, "c", Frames { end: far }, forbidden, forbidden)
  sequence.add_pass(Pass { name: "use", effect: spread, reads: ["b"], overwrites: ["a"] })

  options = Options { ..ten_frames, budget_bytes: 3600, frames: none, start: far }
  expect first_three(sequence, options)
    == List.filled_by(3, at => Shot { number: far + at, pixel: 42 })
}

type Few = Size where 1 <= it <= 4

fn starting_at(demo: Demo, start: Size, budget_bytes: Size) -> Options {
  Options { ..options_for(demo, budget_bytes, workers: 3, frames_in_flight: 4), start }
}

fn passes_from(trace: Trace, start: Int) -> List<Text> {
  trace.events.filter(event => event.frame >= start).map(event => "{event.frame} {event.pass}")
}

test "from any start, and on any budget that's enough, the frames are the whole demo's" (
  seed: u32,
  spare: u16,
  workers: Few,
  in_flight: Few,
) {
  demo = each(random_demo(seed), choppy_demo(seed))
  budget = model.least_bytes(demo) + each(0, spare % 2000)
  (sequence, frames) = (demo.sequence(), model.frames_in_order(demo))
  whole = play_and_keep(sequence, starting_at(demo, 0, budget), slow_show).trace
  options = options_for(demo, budget, workers, in_flight)
  for start in 1..=demo.frames {
    played = play_and_keep(sequence, Options { ..options, start }, slow_show)
    expect played.state == frames[start..] and played.trace.memory_bytes <= budget
    expect passes_from(played.trace, 0) == passes_from(whole, start)
  }
}

test "buffers that are swapped in each frame have the right pictures at the start" {
  var demo = Demo.with_buffers(List.filled(3, (2, 2)), frames: 23)
  demo.add([(1, :overwrite), (2, :overwrite)], 0, 1)
  cut = each(20, 21)
  for (from, to) in [(1, 3), (2, 1), (3, 2)] { demo.add([(from, :read), (to, :overwrite)], 1, cut) }
  demo.display(1, cut, none)
  options = starting_at(demo, 21, model.least_bytes(demo))
  expect play_and_keep(demo.sequence(), options, slow_show).state
    == model.frames_in_order(demo)[21..]
}

// Pass 1 zooms b, which it feeds from c, and pass 2 adds b to the screen. Pass 3 draws d just once.
fn with_feedback() -> Demo {
  var demo = Demo.with_buffers([(2, 2), (3, 1), (1, 3)], frames: 8)
  demo.add([(3, :read), (2, :overwrite)], 3, none)
  demo.add([(2, :read), (1, :zoom)], 3, none)
  demo.add([(1, :read), (0, :update)], 3, none)
  demo.add([(3, :overwrite)], 1, 2)
  demo
}

test "however the threads take turns in the lead-in, the frames are the same" {
  demo = with_feedback()
  options = starting_at(demo, 5, model.least_bytes(demo) + each(0, 12, 420))
  expect simulate(only: [], () => play_and_keep(demo.sequence(), options, slow_show).state)
    == model.frames_in_order(demo)[5..]
}

test "the trace has the demo's own numbers, and nothing of the lead-in" {
  demo = with_feedback()
  options = Options { ..starting_at(demo, 5, 1000), workers: 1 }
  trace = play_and_keep(demo.sequence(), options, slow_show).trace
  expect trace.feedback.map(found => (found.passes, found.first_frame, found.last_frame)).sorted()
    == [(["pass 1"], 5, 7), (["pass 2", "(show)"], 5, 7)]

  updates = trace.events.filter(event => event.pass == "pass 2")
  expect updates.map(event => event.awaited?.frame) == [none, 5, 6]
  expect updates.all(event => event.renamed.is_empty())
  expect trace.events.all(event => event.pass != "pass 1" or event.renamed == ["b"])
}

test "a pass's frames may be as far off as an Int allows" {
  (low, high) = (Int.min_value(), Int.max_value())
  var demo = with_feedback()
  demo.add([(3, :update)], each(low, 2, high), each(low, 2, 4, high))
  options = starting_at(demo, 5, model.least_bytes(demo))
  expect play_and_keep(demo.sequence(), options, slow_show).state
    == model.frames_in_order(demo)[5..]
}
