// Plays a thousand passes over fifty buffers on real threads, and compares every frame with a plain
// loop. It prints what a pass costs, which is nearly all overhead, since each draws one pixel.

import overlap { Canvas, Options, Pass, Picture, Pixel, Sequence }
import random
import ./measure { check }

const buffer_count = 50
const pass_count = 1000
const frame_count = 100

data Wiring { source: Int, target: Int, is_update: Bool }

fn next_pixel(frame: Int, source: Pixel, target: Pixel) -> Pixel {
  (source *% 0x9e37_79b1).rotate_left(7) +% (target *% 31) +% u32(frame + 1)
}

fn stir(frame: Int, inputs: [Picture], edit outputs: [Canvas]) {
  edit row = outputs[0].row(0)
  row[0] = next_pixel(frame, inputs[0].row(0)[0], row[0])
}

fn frames_in_order(wirings: [Wiring]) -> List<Pixel> {
  var pixels = List.filled(buffer_count, Pixel(0)), shown = List<Pixel>()
  for frame in 0..frame_count {
    for Wiring { source, target, is_update } in wirings {
      pixels[target] = next_pixel(frame, pixels[source], if is_update { pixels[target] } else { 0 })
    }

    shown.push(pixels[0])
  }

  shown
}

fn sequence_of(wirings: [Wiring]) -> Sequence {
  var sequence = Sequence.new()
  for buffer in 0..buffer_count { sequence.add_buffer("{buffer}", 1, 1) }
  for at, Wiring { source, target, is_update } in wirings {
    var pass = Pass { name: "{at}", effect: stir, reads: ["{source}"] }
    if is_update { pass.updates.push("{target}") } else { pass.overwrites.push("{target}") }
    sequence.add_pass(pass)
  }

  sequence
}

pub fn check_all() {
  var rng = random.new(1)
  wirings = List.filled_by(pass_count, _ => {
    target = rng.below(buffer_count)
    source = (target + 1 + rng.below(buffer_count - 1)) % buffer_count
    Wiring { source, target, is_update: rng.below(2) == 0 }
  })

  sequence = sequence_of(wirings)
  expected = frames_in_order(wirings)
  for spares in [0, 3, 10_000] {
    options = Options {
      screen: "0",
      budget_bytes: 4 * (buffer_count + spares),
      frames: frame_count,
      workers: 4,
    }

    start = Clock.monotonic()
    played = overlap.play(sequence, options, List<Pixel>(), (edit shown, frame) => {
      shown.push(frame.picture.row(0)[0])
      :go_on
    })

    nanoseconds = (Clock.monotonic() - start).micros() * 1000 / (pass_count * frame_count)
    Console.print("{spares} spares: {nanoseconds} ns a pass")
    check(played.state == expected, "the frames")
  }
}
