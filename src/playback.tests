// Plays a demo for a test, and keeps its pixels.

import tasks
import ./picture { Pixel }
import ./player { FramesInFlight, Options, Played, Workers }
import ./sequence { Sequence }
import ./sketches { Demo, buffer_name }
import ./timings

// If showing takes this long, the workers get as far ahead as they can.
pub const slow_show = 10ms

// Returns the options for all of a demo's frames.
pub fn options_for(
  demo: Demo,
  budget_bytes: Size,
  workers: Workers = 4,
  frames_in_flight: FramesInFlight? = none,
) -> Options {
  screen = buffer_name(demo.screen)
  Options { screen, budget_bytes, frames: demo.frames, workers, frames_in_flight }
}

// Expects the frames to come in order from the start. On a test's clock every pass is brief, and so
// most run on one worker, unless a `brief_limit` of 0s spreads them all.
pub fn play_and_keep(
  sequence: Sequence,
  options: Options,
  show_time: Duration = 0s,
  brief_limit: Duration = timings.default_brief_limit,
) -> Played<List<List<Pixel>>> {
  player.play(sequence, options, List<List<Pixel>>(), (edit shown, frame) => {
    expect frame.number == options.start + shown.size
    shown.push(frame.picture.pixels())
    if show_time > 0s { _ = tasks.sleep(show_time) }
    :go_on
  }, brief_limit)
}
