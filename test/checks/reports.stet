// A summary and a timeline each take about the same time as playing, however many loops there are.

import overlap { Frames, Options, Pass, Sequence }
import ./measure { about, add, check, check_time, play, time_of, usual_options, with_buffers }

pub fn check_all() {
  // The same number of events, from a few loops of many passes to many loops of one.
  for (scenes, sprites) in [(1, 60_000), (250, 250), (30_000, 1)] { check_sprites(scenes, sprites) }
  check_scenes(20_000)
  check_tiles(8160)
}

// Each scene has a loop of the same sprites.
fn check_sprites(scenes: Size, sprites: Size) {
  var sequence = with_buffers(["screen"])
  effect = add(_, _, _, 1)
  for sprite in 0..sprites {
    sequence.add_pass(Pass { name: "sprite {sprite}", effect, updates: ["screen"] })
  }

  for scene in 0..scenes {
    sequence.add_pass(Pass { name: "scene {scene}", effect, during: frames_of(scene) })
  }

  options = Options { ..usual_options, frames: 3 * scenes, traced_frames: 3 * scenes }
  check_reports("{sprites} sprites in {scenes} scenes", sequence, options, loops: scenes)
}

fn check_scenes(count: Size) {
  var sequence = with_buffers(["screen"])
  for scene in 0..count {
    sequence.add_pass(Pass { ..zoomer("screen"), name: "zoom {scene}", during: frames_of(scene) })
  }

  options = Options { ..usual_options, frames: 3 * count, traced_frames: 3 * count }
  check_reports("{count} scenes", sequence, options, loops: count)
}

fn check_tiles(count: Size) {
  var sequence = Sequence.new()
  sequence.add_buffer("screen", 1920, 1080)
  tiles = List.filled_by(count, tile => "tile {tile}")
  for tile in tiles {
    sequence.add_buffer(tile, 16, 16)
    sequence.add_pass(zoomer(tile))
  }

  effect = add(_, _, _, 0)
  sequence.add_pass(Pass { name: "join", effect, reads: tiles, overwrites: ["screen"] })
  options = Options { ..usual_options, budget_bytes: 25_006_080, frames: 120 }
  check_reports("{count} tiles", sequence, options, loops: count)
}

fn frames_of(scene: Int) -> Frames { Frames { start: 3 * scene, end: 3 * scene + 3 } }

fn zoomer(name: Str) -> Pass {
  Pass { name, effect: add(_, _, _, 1), reads: [name], overwrites: [name] }
}

fn check_reports(what: Str, sequence: Sequence, options: Options, loops: Size) {
  run = play(sequence, options)
  var summary = "", timeline = ""
  limit = about(run.took)
  check_time("The summary of {what}", limit, () => time_of(() => summary = run.trace.summary()))
  check_time("Its timeline", limit, () => time_of(() => timeline = run.trace.timeline_svg()))
  check(summary.count("\nFeedback through ") == loops, "the summary's loops")

  marked =
    run.trace.feedback.sum(found => found.passes.size * (found.last_frame - found.first_frame + 1))
  check(timeline.count("#d00000") == marked, "the timeline's marks")
}
