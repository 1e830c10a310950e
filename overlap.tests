import random
import sim
import tasks
import ./src/generators { Choices, random_demo, small_demo }
import ./src/model
import ./src/playback { options_for, play_and_keep, slow_show }
import ./src/sketches { Demo, Sketch, buffer_name }

type Spare = Size where it <= 100
type Few = Size where 1 <= it <= 4

data Broken { frame: Int }

// A fresh picture, a zoomer that's fed by it, a trail that's updated in place, and a mix of them.
const with_feedback = Demo.of(
  [
    Sketch { roles: [:ignore, :overwrite, :ignore, :ignore] },
    Sketch { roles: [:ignore, :read, :zoom, :ignore] },
    Sketch { roles: [:ignore, :read, :ignore, :update] },
    Sketch { roles: [:overwrite, :ignore, :read, :read] },
  ],
  frames: 6,
)

const roomy = Options { screen: "a", budget_bytes: 1000, frames: 6, workers: 3 }

test "any sequence gives the frames of its passes in order" (
  choices: Choices,
  spare: Spare,
  workers: Few,
  frames_in_flight: Few,
) {
  demo = small_demo(choices)
  options = options_for(demo, model.least_bytes(demo) + spare, workers, frames_in_flight)
  expect play_and_keep(demo.sequence(), options).state == model.frames_in_order(demo)
  expect play_and_keep(demo.sequence(), options, brief_limit: 0s).state
    == model.frames_in_order(demo)
}

test "a long demo with many scenes gives the frames of its passes in order" (
  seed: u32,
  spare: u16,
  workers: Few,
  in_flight: Few,
) {
  demo = random_demo(seed)
  options = options_for(demo, model.least_bytes(demo) + each(0, spare % 2000), workers, in_flight)
  expect play_and_keep(demo.sequence(), options, brief_limit: each(0s, 50us)).state
    == model.frames_in_order(demo)
}

test "however the threads take turns, with few spares or none, the frames are the same" {
  options = Options { ..roomy, budget_bytes: model.least_bytes(with_feedback) + each(0, 24, 1000) }

  brief_limit = each(50us, 0s)
  shown = simulate(only: [], () => {
    play_and_keep(with_feedback.sequence(), options, brief_limit: brief_limit).state
  })

  expect shown == model.frames_in_order(with_feedback)
}

// Time passes whenever it's read, by a step that's usually brief and now and then long.
locked type UnevenClock { rng: random.Rng, time: MonotonicTime }

UnevenClock is Clock {
  fn monotonic(edit self) -> MonotonicTime {
    @time += 1us * @rng.below(if @rng.below(8) == 0 { 1500 } else { 20 })
    @time
  }

  forward now, monotonic_micros
}

test "however the threads take turns and whatever the passes take, the demo plays to its end" (
  seed: u32,
  workers: Few,
  in_flight: Few,
) {
  demo = Demo { ..with_feedback, frames: 8 }
  options = options_for(demo, model.least_bytes(demo) + 24 * (seed % 3), workers, in_flight)
  with Clock = UnevenClock { rng: random.new(seed), time: Clock.monotonic() } {
    shown = simulate(only: [], () => play_and_keep(demo.sequence(), options).state)
    expect shown == model.frames_in_order(demo)
  }
}

test "the defaults play too, as do no frames and no passes" {
  sequence = with_feedback.sequence()
  expect play_and_keep(sequence, Options { screen: "c", budget_bytes: 1000, frames: 3 }).state
    == model.frames_in_order(Demo { ..with_feedback, screen: 2, frames: 3 })
  expect play_and_keep(sequence, Options { ..roomy, frames: 0 }).state.is_empty()
  expect play_and_keep(Demo.of([]).sequence(), Options { ..roomy, screen: "d", frames: 2 }).state
    == [[0, 0], [0, 0]]
}

test "a picture that show keeps isn't drawn over" {
  played = play(with_feedback.sequence(), roomy, List<Picture>(), (edit kept, frame) => {
    kept.push(frame.picture)
    :go_on
  })

  expect played.state.map(picture => copy picture.pixels()) == model.frames_in_order(with_feedback)
}

fn swap_and_draw(_frame: Int, _inputs: [Picture], edit outputs: [Canvas]) {
  outputs.swap(0, 1)
  outputs[0].pixels().fill(7)
}

test "a pass that swaps its canvases doesn't mix up their buffers" {
  var sequence = Demo.of([]).sequence()
  sequence.add_pass(Pass { name: "swap", effect: swap_and_draw, overwrites: ["a", "d"] })
  options = Options { ..roomy, screen: "d", frames: 2 }
  expect play_and_keep(sequence, options).state == [[7, 7], [7, 7]]
}

fn flip(_frame: Int, inputs: [Picture], edit outputs: [Canvas]) {
  for at, input in inputs { outputs[at].pixels().copy_from(input.pixels()) }
}

test "a page flip reads both pages, and overwrites each with the other" {
  var sequence = Demo.of([
    Sketch { roles: [:ignore, :overwrite, :ignore, :ignore], during: Frames { end: 1 } },
  ]).sequence()
  sequence.add_pass(Pass { name: "flip", effect: flip, reads: ["b", "a"], overwrites: ["a", "b"] })
  shown = play_and_keep(sequence, Options { ..roomy, frames: 4 }).state
  (drawn, black) = (shown[0], List.filled(6, Pixel(0)))
  expect drawn != black and shown == [drawn, black, drawn, black]
}

fn add_inputs(_frame: Int, inputs: [Picture], edit outputs: [Canvas]) {
  outputs[0].pixels().fill(inputs[0].pixels()[0] + inputs[1].pixels()[0] + 1)
}

test "a pass may read a buffer twice" {
  var sequence = Demo.of([]).sequence()
  sequence.add_pass(Pass {
    name: "twice",
    effect: add_inputs,
    reads: ["d", "d"],
    overwrites: ["d"],
  })

  options = Options { ..roomy, screen: "d", frames: 3 }
  expect play_and_keep(sequence, options).state == [[1, 1], [3, 3], [7, 7]]
}

test "show can stop an endless sequence" {
  played = simulate(only: [], () => {
    play(with_feedback.sequence(), Options { ..roomy, frames: none }, 0, (edit count, frame) => {
      count += 1
      if frame.number == 3 { :stop } else { :go_on }
    })
  })

  expect played.state == 4
}

test "a failure in show ends the playing" {
  expect simulate(only: [], () => {
    play(with_feedback.sequence(), Options { ..roomy, frames: none }, 0, (edit _, frame) => {
      if frame.number == 2 { fail Broken { frame: frame.number } }
      :go_on
    })
  }) fails Broken { frame: 2 }
}

test "a deadline ends the playing, and says so" {
  expect tasks.limit_waits(1s, () => {
    play(with_feedback.sequence(), Options { ..roomy, frames: none }, 0, (edit _, _) => {
      _ = tasks.sleep(300ms)
      :go_on
    })
  }) fails :canceled
}

test "frames keep to the interval, and a late one isn't followed by a burst" {
  sim.set_max_delay(0ms)
  start = Clock.monotonic()
  options = Options { ..roomy, interval: 20ms }
  played = play(with_feedback.sequence(), options, List<Duration>(), (edit times, frame) => {
    times.push(Clock.monotonic() - start)
    _ = tasks.sleep(if frame.number == 2 { 70ms } else { 5ms })
    :go_on
  })

  expect played.state == [0ms, 20ms, 40ms, 110ms, 130ms, 150ms]
}

// Time jumps ahead once, as it does for a thread that the system has kept waiting.
locked type StallingClock { from: MonotonicTime, stall: Duration }

StallingClock is Clock {
  fn monotonic(self) -> MonotonicTime {
    now = Clock.monotonic()
    if now >= @from { now + @stall } else { now }
  }

  forward now, monotonic_micros
}

// Returns when frames are shown at an interval of 20 ms, if there's a stall at `from`.
fn times_with_stall(from: Duration, stall: Duration) -> List<Duration> {
  sim.set_max_delay(0ms)
  start = Clock.monotonic()
  with Clock = StallingClock { from: start + from, stall } {
    options = Options { ..roomy, interval: 20ms }
    played = play(with_feedback.sequence(), options, List<Duration>(), (edit times, _) => {
      times.push(Clock.monotonic() - start)
      :go_on
    })

    played.state
  }
}

test "a frame that's late because its thread overslept isn't followed by a hurried one" {
  expect times_with_stall(50ms, 19ms) == [0ms, 20ms, 40ms, 79ms, 99ms, 119ms]
}

test "the little by which any sleep overruns doesn't add up" {
  expect times_with_stall(50ms, 1ms) == [0ms, 20ms, 40ms, 61ms, 80ms, 100ms]
}

test "whenever a stall comes and however long it is, no frame is over 2 ms early" (
  from: u8,
  stall: u16,
) {
  times = times_with_stall(500us * from, 1us * stall)
  expect every later in 0..times.size {
    every earlier in 0..later {
      times[later] - times[earlier] >= 20ms * (later - earlier) - 2ms
    }
  }
}

test "a deadline ends the wait for a frame's turn" {
  options = Options { ..roomy, interval: 1h }
  sequence = with_feedback.sequence()
  expect tasks.limit_waits(1s, () => play_and_keep(sequence, options)) fails :canceled
}

fn trace_of(demo: Demo, options: Options) -> Trace {
  play_and_keep(demo.sequence(), options, slow_show).trace
}

fn draw_nothing(_frame: Int, _inputs: [Picture], edit _outputs: [Canvas]) {}

const redraw = Demo.of([Sketch { roles: [:overwrite, :ignore, :ignore, :ignore] }])

test "the trace lists the passes of the last frames, in the order they were written" {
  trace = simulate(only: [], () => trace_of(redraw, Options { ..roomy, traced_frames: 2 }))
  expect trace.events.map(event => "{event.frame} {event.pass}")
    == ["4 pass 0", "4 (show)", "5 pass 0", "5 (show)"]
  expect trace.events.all(event => (event.worker is none) == (event.pass == "(show)"))
  expect trace.events[3].end - trace.events[3].start >= 10ms
  expect trace_of(redraw, Options { ..roomy, traced_frames: 0 }).events.is_empty()
}

test "the trace says when a buffer was renamed, and when there was no spare" {
  renaming = trace_of(redraw, roomy)
  expect renaming.events[2] is Event { frame: 1, renamed: ["a"], lacked_spare: none, .. }

  waiting = trace_of(redraw, Options { ..roomy, budget_bytes: model.least_bytes(redraw) + 23 })
  expect waiting.events[2] is Event { frame: 1, renamed: [], lacked_spare: "a", .. }
  expect waiting.memory_bytes == model.least_bytes(redraw)
}

test "a texture that's loaded once leaves the spares to the screen" {
  var sequence = Sequence.new()
  sequence.add_buffer("texture", 4, 4)
  sequence.add_buffer("a", 2, 2)
  sequence.add_pass(Pass {
    name: "load",
    effect: draw_nothing,
    overwrites: ["texture"],
    during: Frames { end: 1 },
  })

  sequence.add_pass(Pass {
    name: "draw",
    effect: draw_nothing,
    reads: ["texture"],
    overwrites: ["a"],
  })

  // There's room for a second texture, or for four more screens.
  options = Options { ..roomy, budget_bytes: 2 * 64 + 16 }
  played = play_and_keep(sequence, options, slow_show)
  expect played.trace.events.all(event => event.lacked_spare is none)
}

test "no spares are planned for frames that will never be played" {
  options = Options { ..roomy, budget_bytes: 100_000, frames: 3, frames_in_flight: 1 << 40 }
  expect trace_of(redraw, options).memory_bytes == model.least_bytes(redraw) + 2 * 24
}

test "however large the budget, just what the scenes in flight could use is set aside" (
  seed: u32,
  in_flight: Few,
) {
  var demo = random_demo(seed)
  if each(false, true) { demo = demo.without_cuts() }

  frames_in_flight = in_flight * each(1, 4)
  alone = List.filled_by(demo.frames, frame => model.usable_bytes(demo, frame, frames_in_flight))

  // The two bounds are the same if only one scene is ever in flight.
  screen = buffer_name(demo.screen)
  options = Options { screen, budget_bytes: 1 << 40, frames: demo.frames, frames_in_flight }
  trace = play(demo.sequence(), options, 0, (edit _, _) => :go_on).trace
  expect (alone.max() else 0) <= trace.memory_bytes <= model.roomy_bytes(demo, frames_in_flight)
}

test "the trace says which pass another waited for" {
  trail = Demo.of([Sketch { roles: [:update, :ignore, :ignore, :ignore] }])
  expect trace_of(trail, roomy).events[2].awaited
    == Awaited { pass: "(show)", frame: 0, buffer: "a" }
}

test "the trace names the feedback effects, and no other pass" {
  expect trace_of(redraw, roomy).feedback.is_empty()
  expect trace_of(with_feedback, roomy).feedback
      .map(found => (found.passes, found.buffers))
      .sorted()
    == [(["pass 1"], ["c"]), (["pass 2", "pass 3"], ["d"])]
}

test "options that can't be met are refused" {
  sequence = with_feedback.sequence()
  (unknown, tight) = (Options { ..roomy, screen: "x" }, Options { ..roomy, budget_bytes: 103 })
  expect play_and_keep(sequence, unknown) fails :unknown_screen("x")
  expect play_and_keep(sequence, tight) fails :budget_too_small(104, 0)
}

test "a program can ask for the smallest budget, unless its screen is unknown" {
  sequence = with_feedback.sequence()
  expect smallest_budget(sequence, "a")
    == SmallestBudget { bytes: 104, frame: 0, buffers: ["a", "b", "c", "d"] }
  expect smallest_budget(sequence, "a", 0) == SmallestBudget { bytes: 0, frame: none, buffers: [] }
  expect smallest_budget(sequence, "x", each(0, 6)) fails :unknown_screen("x")
}
