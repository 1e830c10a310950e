// Plays demos whose time once grew with the square of their size. Each is timed against one that
// has as many passes, so that the machine's speed doesn't matter.

import overlap { Canvas, Frames, Options, Pass, Picture, Sequence }

const scene_count = 10_000

fn draw_nothing(_frame: Int, _inputs: [Picture], edit _outputs: [Canvas]) {}

fn time_of(sequence: Sequence, options: Options) -> Duration {
  start = Clock.monotonic()
  _ = overlap.play(sequence, options, 0, (edit _, _) => :go_on)
  Clock.monotonic() - start
}

fn is_in_proportion(label: Str, took: Duration, usual: Duration) -> Bool {
  Console.print("{label}: {took}, against {usual}.")
  took < usual * 5 + 1s
}

// Each pass overwrites a buffer of each width, as one with a color and a depth buffer does. It's
// played with each number of spares that's too few for that, against none.
fn is_quick_when_starved(widths: [Int]) -> Bool {
  var sequence = Sequence.new(), names = List<Text>()
  for at, width in widths {
    names.push("{at}")
    sequence.add_buffer("{at}", width, 1)
  }

  for at in 0..1000 {
    sequence.add_pass(Pass { name: "{at}", effect: draw_nothing, overwrites: copy names })
  }

  options = Options {
    screen: "0",
    budget_bytes: 4 * widths.sum(),
    frames: 60,
    frames_in_flight: 16,
  }

  usual = time_of(sequence, options)
  for spares in 1..widths.size {
    budget_bytes = options.budget_bytes + 4 * widths.last_items(spares).sum()
    took = time_of(sequence, Options { ..options, budget_bytes })
    if not is_in_proportion("Widths {widths}, {spares} spare", took, usual) { return false }
  }

  true
}

// Each scene has a zoomer of its own. It's played with every frame traced, against none.
fn is_quick_to_trace(scene_frames: Int) -> Bool {
  var sequence = Sequence.new()
  sequence.add_buffer("echo", 1, 1)
  for scene in 0..scene_count {
    sequence.add_pass(Pass {
      name: "{scene}",
      effect: draw_nothing,
      reads: ["echo"],
      overwrites: ["echo"],
      during: Frames { start: scene * scene_frames, end: (scene + 1) * scene_frames },
    })
  }

  frames = scene_count * scene_frames
  options = Options { screen: "echo", budget_bytes: 100, frames, traced_frames: 0 }
  took = time_of(sequence, Options { ..options, traced_frames: frames })
  is_in_proportion("Scenes of {scene_frames}", took, time_of(sequence, options))
}

fn main() -> u8 {
  // Buffers of one width share their spares, and the narrowest are given them first.
  kinds: List<List<Int>> = [[1, 1], [2, 1], [1, 1, 1], [4, 2, 1], [3, 1, 1], [3, 3, 1]]
  slow = kinds.count(widths => not is_quick_when_starved(widths))
  u8(slow + [1, 2, 3].count(frames => not is_quick_to_trace(frames)))
}
