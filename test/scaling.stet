// Plays demos whose time once grew with the square of their size. Each is timed against one that
// has as many passes, so that the machine's speed doesn't matter.

import overlap { Canvas, Options, Pass, Picture, Sequence }

fn draw_nothing(_frame: Int, _inputs: [Picture], edit _outputs: [Canvas]) {}

fn time_of(sequence: Sequence, options: Options) -> Duration {
  start = Clock.monotonic()
  _ = overlap.play(sequence, options, 0, (edit _, _) => :go_on)
  Clock.monotonic() - start
}

fn is_in_proportion(label: Str, took: Duration, usual: Duration) -> Bool {
  Console.print("{label}: {took}, against {usual}.")
  took < usual * 5 + 1s
}

// Each pass overwrites a buffer of each width, as one with a color and a depth buffer does. It's
// played with each number of spares that's too few for that, against none.
fn is_quick_when_starved(widths: [Int]) -> Bool {
  var sequence = Sequence.new(), names = List<Text>()
  for at, width in widths {
    names.push("{at}")
    sequence.add_buffer("{at}", width, 1)
  }

  for at in 0..1000 {
    sequence.add_pass(Pass { name: "{at}", effect: draw_nothing, overwrites: copy names })
  }

  options = Options {
    screen: "0",
    budget_bytes: 4 * widths.sum(),
    frames: 60,
    frames_in_flight: 16,
  }

  usual = time_of(sequence, options)
  for spares in 1..widths.size {
    budget_bytes = options.budget_bytes + 4 * widths[..spares].sum()
    took = time_of(sequence, Options { ..options, budget_bytes })
    if not is_in_proportion("Widths {widths}, {spares} spare", took, usual) { return false }
  }

  true
}

fn main() -> u8 {
  // Buffers of one width share their spares, and the widest are given them first.
  kinds: List<List<Int>> = [[1, 1], [2, 1], [1, 1, 1], [4, 2, 1], [3, 1, 1], [3, 3, 1]]
  u8(kinds.count(widths => not is_quick_when_starved(widths)))
}
