// The wait after the last frame, in which the trace is made, depends only on the trace's size.

import overlap { Frames, Options, Pass, Sequence }
import ./measure {
  Run, about, add, check, check_time, draw_nothing, only_in, play, usual_options, with_buffers,
}

const options = Options { ..usual_options, budget_bytes: 40_000_000 }

pub fn check_all() {
  check_shapes()
  check_flashes()
  check_scenes()
  for length in [1, 2, 3] { check_zoomers(10_000, length) }
}

// Loops of several shapes are timed against as many passes that have none.
fn check_shapes() {
  names = List.filled_by(20_000, at => "{at}")
  var no_loop = with_buffers(names + ["screen"])
  for name in names { no_loop.add_pass(draw(name, [], [name])) }

  // The sprites are drawn on a copy of the last frame.
  var ping_pong = with_buffers(["screen", "back"])
  ping_pong.add_pass(draw("ping", ["screen"], ["back"]))
  for name in names { ping_pong.add_pass(update(name, "back")) }
  ping_pong.add_pass(draw("pong", ["back"], ["screen"]))

  // A picture takes thousands of frames to come round, so no pass waits for itself in the trace.
  var ring = with_buffers(names + ["screen"])
  for at, name in names {
    ring.add_pass(draw(name, [names[(at + 1) % names.size]], [name]))
  }

  var wide = with_buffers(names + ["screen"])
  wide.add_pass(Pass { ..update("fade", "screen"), updates: names })

  limit = about(play_with_flashes(no_loop, frames: 34, in_a_row: 0).wait)
  for (what, sequence) in [("A ping-pong", ping_pong), ("A ring", ring), ("A wide pass", wide)] {
    for in_a_row in [0, 2, 30] {
      check_time("{what}, with {in_a_row} flashes in a row", limit, () => {
        play_with_flashes(sequence, 34, in_a_row).wait
      })
    }
  }
}

// Scenes that each have a buffer of their own are timed against those that share one.
fn check_scenes() {
  limit = about(play_scenes(List.filled(20_000, "0")).wait)
  check_time("A buffer for each scene", limit, () => {
    play_scenes(List.filled_by(20_000, scene => "{scene}")).wait
  })
}

fn play_scenes(buffers: [Text]) -> Run {
  var sequence = with_buffers(Set.of(buffers).keys() + ["screen"])
  for scene, buffer in buffers {
    during = Frames { start: 2 * scene, end: 2 * scene + 2 }
    sequence.add_pass(Pass { ..update("{scene}", buffer), during })
  }

  frames = 2 * buffers.size
  play(sequence, Options { ..options, frames, traced_frames: frames })
}

// Each scene has a zoomer of its own. It's played with every frame traced, against none.
fn check_zoomers(scenes: Size, length: Size) {
  var sequence = Sequence.new()
  sequence.add_buffer("echo", 1, 1)
  for scene in 0..scenes {
    during = Frames { start: scene * length, end: (scene + 1) * length }
    sequence.add_pass(Pass { ..draw("{scene}", ["echo"], ["echo"]), effect: draw_nothing, during })
  }

  frames = scenes * length
  untraced = Options { screen: "echo", budget_bytes: 100, frames, traced_frames: 0 }
  check_time("Zoomers in scenes of {length}", about(play(sequence, untraced).took), () => {
    play(sequence, Options { ..untraced, traced_frames: frames }).took
  })
}

fn check_flashes() {
  sprites = List.filled_by(10_000, sprite => "sprite {sprite}")
  var sequence = with_buffers(["screen"])
  for name in sprites { sequence.add_pass(update(name, "screen")) }

  blamed = sprites + ["(show)"]
  limit = about(play_with_flashes(sequence, frames: 600, in_a_row: 1).wait)
  check_time("The wait after pairs of flashes", limit, () => {
    Run { wait, trace, .. } = play_with_flashes(sequence, frames: 600, in_a_row: 2)
    frames = trace.feedback.map(found => "{found.first_frame}-{found.last_frame}").sorted()
    expected = "480-481 482-509 510-511 512-539 540-541 542-569 570-571 572-599"
    check(frames.join(" ") == expected, "the loops' frames")
    check(trace.feedback.all(found => found.passes == blamed), "the loops' passes")
    wait
  })
}

fn update(name: Str, buffer: Str) -> Pass {
  Pass { name, effect: add(_, _, _, 1), updates: [buffer] }
}

fn draw(name: Str, reads: List<Text>, overwrites: List<Text>) -> Pass {
  Pass { name, effect: add(_, _, _, 1), reads, overwrites }
}

// Of each 30 frames, the first few have a flash.
fn play_with_flashes(take sequence: Sequence, frames: Size, in_a_row: Size) -> Run {
  for frame in 0..frames {
    if frame % 30 >= in_a_row { continue }
    sequence.add_pass(Pass { ..update("flash {frame}", "screen"), during: only_in(frame) })
  }

  play(sequence, Options { ..options, frames })
}
