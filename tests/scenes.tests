// Demos whose scenes share the budget. test/checks/scenes.stet plays the large ones on real
// threads.

import overlap { Canvas, Frames, Options, Pass, Picture, Pixel, SmallestBudget }
import ../src/model
import ../src/playback { options_for, play_and_keep, slow_show }
import ../src/sketches { Demo }

const screen = 0
const b = 1
const c = 2

fn expect_smallest(demo: Demo, bytes: Size, frame: Int, buffers: List<Text>) {
  sequence = demo.sequence()
  expect overlap.smallest_budget(sequence, "a", demo.frames)
    == SmallestBudget { bytes, frame, buffers }
  expect play_and_keep(sequence, options_for(demo, bytes - 1)) fails :budget_too_small(needed, at)
    and needed == bytes
    and at == frame

  played = play_and_keep(sequence, options_for(demo, bytes), slow_show)
  expect played.state == model.frames_in_order(demo) and played.trace.memory_bytes == bytes
}

fn one_buffer_then_two() -> Demo {
  var demo = Demo.with_buffers([(100, 100), (60, 100), (50, 100)], frames: 20)
  demo.draw(1, 0, 10)
  demo.draw(2, 10, 20)
  demo.draw(3, 10, 20)
  demo
}

test "a scene's memory passes to buffers of other sizes" {
  expect_smallest(one_buffer_then_two(), 44_400, 10, ["a", "c", "d"])
}

test "a pass that waits for an earlier scene's memory had no spare, and isn't renamed" {
  is_roomy = each(false, true)
  demo = one_buffer_then_two()
  options = options_for(demo, if is_roomy { 1_000_000 } else { 44_400 })
  trace = play_and_keep(demo.sequence(), options, slow_show).trace
  pass = trace.events.first_where(event => event.pass == "pass 2") else panic("it ran")
  show = trace.events.last_where(event => event.frame == 9) else panic("it was shown")
  expect pass.frame == 10 and pass.renamed.is_empty() and trace.feedback.is_empty()
  if is_roomy {
    expect pass.lacked_spare is none and pass.start < show.start
  } else {
    expect pass.lacked_spare == "c" and pass.start >= show.end
  }
}

test "the frames are the same when a scene starts on memory that the one before has given up" {
  var demo = Demo.with_buffers([(100, 100), (each(90, 100, 200), 100)], frames: 20)
  demo.draw(b, 0, 10)
  demo.draw(c, 10, 20)
  demo.passes[0].roles[b] = each(:overwrite, :zoom)
  bytes = each(80_400, 120_400, 170_000)
  played = play_and_keep(demo.sequence(), options_for(demo, bytes), slow_show)
  expect played.state == model.frames_in_order(demo) and played.trace.memory_bytes <= bytes
}

// Buffer b is a logo, and c is a fire.
fn logo_and_fire(frames: Size, is_redrawn: Bool) -> Demo {
  var demo = Demo.with_buffers([(20, 20), (30, 30)], frames)
  demo.add([(b, :overwrite)], 0, 1)
  demo.draw(c, 10, 20)
  if is_redrawn { demo.draw(b, 20, 30) } else { demo.display(b, 20, 30) }
  demo
}

test "a picture is carried only to frames that are asked for, and that don't redraw it" {
  expect_smallest(logo_and_fire(30, false), 5600, 10, ["a", "b", "c"])
  expect overlap.smallest_budget(logo_and_fire(30, false).sequence(), "a")
    == SmallestBudget { bytes: 5600, frame: 10, buffers: ["a", "b", "c"] }
  expect_smallest(logo_and_fire(20, false), 4000, 10, ["a", "c"])
  expect_smallest(logo_and_fire(30, true), 4000, 10, ["a", "c"])
  expect_smallest(logo_and_fire(10, false), 2000, 0, ["a", "b"])
}

test "no frames need no memory" {
  demo = logo_and_fire(0, false)
  sequence = demo.sequence()
  expect overlap.smallest_budget(sequence, "a", 0)
    == SmallestBudget { bytes: 0, frame: none, buffers: [] }
  expect play_and_keep(sequence, options_for(demo, 0)).trace.memory_bytes == 0
}

// Buffer b is an echo, and c is a fire.
fn echo_and_fire(fire_width: Size) -> Demo {
  var demo = Demo.with_buffers([(20, 20), (fire_width, 30)], frames: 30)
  demo.add([(b, :zoom)], 0, 10)
  demo.draw(c, 10, 20)
  demo.add([(b, :update)], 20, 30)
  demo.display(b, 20, 30)
  demo
}

test "a zoomed buffer counts twice only while it's zoomed, and is then carried" {
  expect_smallest(echo_and_fire(10), 3600, 0, ["a", "b"])
  expect_smallest(echo_and_fire(30), 5600, 10, ["a", "b", "c"])
}

test "however the threads take turns at a cut, the frames are the same" {
  var demo = Demo.with_buffers([(2, 2), (3, 1), (1, 3)], frames: 6)
  demo.add([(b, :zoom)], 0, 2)
  demo.draw(2, 1, 3)
  demo.display(3, 3, 4)
  demo.display(b, 4, 6)
  options = options_for(demo, model.least_bytes(demo) + each(0, 12, 420))
  expect simulate(only: [], () => play_and_keep(demo.sequence(), options, slow_show).state)
    == model.frames_in_order(demo)
}

const white: Pixel = 0xffffff

fn whiten(_frame: Int, _inputs: [Picture], edit outputs: [Canvas]) {
  outputs[0].pixels().fill(white)
}

fn add_one(_frame: Int, _inputs: [Picture], edit outputs: [Canvas]) {
  for edit pixel in outputs[0].pixels() { pixel += 1 }
}

// Shows the input's least pixel and its greatest.
fn show_range(_frame: Int, inputs: [Picture], edit outputs: [Canvas]) {
  edit row = outputs[0].row(0)
  (row[0], row[1]) = (inputs[0].pixels().min() else 9, inputs[0].pixels().max() else 9)
}

test "a buffer that nothing has written is black, whatever its memory held" {
  demo = Demo.with_buffers([(20, 20), (20, 20), (20, 20), (1000, 1000)], frames: 15)
  var sequence = demo.sequence()
  sequence.add_pass(Pass {
    name: "whiten",
    effect: whiten,
    overwrites: ["b"],
    during: Frames { end: 5 },
  })

  sequence.add_pass(Pass {
    name: "add",
    effect: add_one,
    updates: ["d"],
    during: Frames { start: 10, end: 15 },
  })

  for scene, name in ["b", "c", "d"] {
    during = Frames { start: 5 * scene, end: 5 * scene + 5 }
    sequence.add_pass(Pass { name, effect: show_range, reads: [name], overwrites: ["a"], during })
  }

  expect overlap.smallest_budget(sequence, "a", 15)
    == SmallestBudget { bytes: 2000, frame: 0, buffers: ["a", "b"] }
  expect play_and_keep(sequence, options_for(demo, 1999)) fails :budget_too_small(2000, 0)

  played = play_and_keep(sequence, options_for(demo, each(2000, 3600, 100_000)), slow_show)
  expected: List<Pixel> = [white, white, white, white, white, 0, 0, 0, 0, 0, 1, 2, 3, 4, 5]
  expect played.state.map(pixels => (pixels[0], pixels[1])) == expected.map(pixel => (pixel, pixel))
  expect not played.trace.events.any(event => event.renamed.has("d"))
}

test "a scene that's far off counts, and the demo plays until it's stopped" {
  far = 1_000_000_000_000
  var demo = Demo.with_buffers([(100, 100)], frames: 12)
  demo.add([(screen, :overwrite)], 0, none)
  demo.draw(b, far, none)
  expect overlap.smallest_budget(demo.sequence(), "a")
    == SmallestBudget { bytes: 40_400, frame: far, buffers: ["a", "b"] }

  options = Options { screen: "a", budget_bytes: 40_400, workers: 4 }
  expect overlap.play(
    demo.sequence(),
    Options { ..options, budget_bytes: 40_399 },
    0,
    (edit _, _) => :stop,
  ) fails :budget_too_small(40_400, 1_000_000_000_000)

  played = overlap.play(demo.sequence(), options, List<List<Pixel>>(), (edit shown, frame) => {
    shown.push(frame.picture.pixels())
    if shown.size == 12 { :stop } else { :go_on }
  })

  expect played.state == model.frames_in_order(demo)
}

test "a picture that show keeps stays as it was when its memory passes on" {
  var demo = Demo.with_buffers([(10, 10), (10, 10), (15, 20)], frames: 9)
  for scene in 0..3 { demo.draw(1 + scene, 3 * scene, 3 * scene + 3) }
  options = Options { screen: "a", budget_bytes: 1600, frames: 9, workers: 4 }
  played = overlap.play(demo.sequence(), options, List<Picture>(), (edit kept, frame) => {
    kept.push(frame.picture)
    :go_on
  })

  expect played.state.map(picture => copy picture.pixels()) == model.frames_in_order(demo)
}
