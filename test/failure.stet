// After `show` fails, a worker that's busy has to stop, though it has thousands of passes ready. On
// real threads they would take about a minute.

import overlap { Canvas, Options, Pass, Picture, Sequence }

data Broken {}

fn churn(_frame: Int, _inputs: [Picture], edit outputs: [Canvas]) {
  edit row = outputs[0].row(0)
  var pixel = row[0]
  for _ in 0..5_000_000 { pixel = (pixel *% 0x9e37_79b1).rotate_left(7) +% 1 }
  row[0] = pixel
}

fn main() -> u8 {
  var sequence = Sequence.new()
  for name in ["screen", "trail"] { sequence.add_buffer(name, 1, 1) }
  sequence.add_pass(Pass { name: "churn", effect: churn, updates: ["trail"] })

  start = Clock.monotonic()
  options = Options { screen: "screen", budget_bytes: 8, frames_in_flight: 6000 }
  _ = overlap.play(sequence, options, 0, (edit _, frame) => {
    if frame.number == 1 { fail Broken {} }
    :go_on
  }) catch Broken(_) {
    took = Clock.monotonic() - start
    Console.print("Stopped after {took}.")
    return if took < 10s { 0 } else { 1 }
  }

  1
}
