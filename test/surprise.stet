// Two passes are brief for hundreds of frames, and then both are slow. On real threads, the second
// mustn't have to wait for the first.

import overlap { Canvas, Options, Pass, Picture, Sequence }

const slow_frame = 500

fn churn(frame: Int, _inputs: [Picture], edit outputs: [Canvas]) {
  edit row = outputs[0].row(0)
  var pixel = row[0]
  for _ in 0..if frame == slow_frame { 100_000_000 } else { 1 } {
    pixel = (pixel *% 0x9e37_79b1).rotate_left(7) +% 1
  }

  row[0] = pixel
}

fn main() -> u8 {
  var sequence = Sequence.new()
  for name in ["a", "b"] {
    sequence.add_buffer(name, 1, 1)
    sequence.add_pass(Pass { name, effect: churn, updates: [name] })
  }

  for workers in [2, 16] {
    options = Options { screen: "a", budget_bytes: 8, frames: slow_frame + 1, workers }
    played = overlap.play(sequence, options, 0, (edit _, _) => :go_on)
    [a, b, _] = played.trace.events.last_items(3) else return 1
    Console.print("a ran from {a.start} to {a.end}, and b from {b.start} to {b.end}.")
    if b.start >= a.end or a.start >= b.end { return 1 }
  }

  0
}
