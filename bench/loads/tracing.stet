// The wait after the last frame, in which the trace is made, depends only on the trace's size.

import overlap { Options, Pass, Sequence }
import ./measure { Run, about, add, check, check_time, only_in, play, usual_options, with_buffers }

const options = Options { ..usual_options, budget_bytes: 40_000_000 }

pub fn check_all() {
  check_flashes()
}

fn check_flashes() {
  sprites = List.filled_by(10_000, sprite => "sprite {sprite}")
  var sequence = with_buffers(["screen"])
  for name in sprites { sequence.add_pass(update(name, "screen")) }

  limit = about(play_with_flashes(sequence, frames: 600, in_a_row: 1).wait)
  check_time("The wait after pairs of flashes", limit, () => {
    Run { wait, trace, .. } = play_with_flashes(sequence, frames: 600, in_a_row: 2)
    frames = trace.feedback.map(found => "{found.first_frame}-{found.last_frame}").sorted()
    expected = "480-481 482-509 510-511 512-539 540-541 542-569 570-571 572-599"
    check(frames.join(" ") == expected, "the loops' frames")
    check(trace.feedback.all(found => found.passes == sprites + ["(show)"]), "the loops' passes")
    wait
  })
}

fn update(name: Str, buffer: Str) -> Pass { Pass { name, effect: add(_, _, _, 1), updates: [buffer] } }

// Of each 30 frames, the first few have a flash.
fn play_with_flashes(take sequence: Sequence, frames: Size, in_a_row: Size) -> Run {
  for frame in 0..frames {
    if frame % 30 >= in_a_row { continue }
    sequence.add_pass(Pass { ..update("flash {frame}", "screen"), during: only_in(frame) })
  }

  play(sequence, Options { ..options, frames })
}
