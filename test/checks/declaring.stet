// Adding passes and buffers takes time in proportion to their number.

import overlap { Pass, Sequence }
import ./measure { add, check_time, only_in, time_of, with_buffers }

pub fn check_all() {
  for (frames, limit) in [(10_800, 1s), (36_000, 3s)] {
    check_time("Ten keys in each of {frames} frames", limit, () => time_of(() => _ = keyed(frames)))
  }

  check_time("36,000 buffers", 1s, () => time_of(() => add_layers(36_000)))
  check_time("Passes that list 100,000 buffers", 1s, () => time_of(() => add_wide_passes(100_000)))
}

fn keyed(frames: Int) -> Sequence {
  var sequence = with_buffers(["screen"])
  sequence.add_pass(Pass { name: "clear", effect: add(_, _, _, 0), overwrites: ["screen"] })
  for frame in 0..frames {
    for key in 0..10 {
      (name, during) = ("key {frame} {key}", only_in(frame))
      sequence.add_pass(Pass { name, effect: add(_, _, _, 1), updates: ["screen"], during })
    }
  }

  sequence
}

fn add_layers(count: Int) {
  var sequence = Sequence.new()
  for layer in 0..count {
    name = "layer {layer}"
    sequence.add_buffer(name, 10, 10)
    sequence.add_pass(Pass { name: "draw {name}", effect: add(_, _, _, 1), overwrites: [name] })
    sequence.add_pass(Pass { name: "read {name}", effect: add(_, _, _, 0), reads: [name] })
  }
}

fn add_wide_passes(count: Int) {
  names = List.filled_by(count, tile => "tile {tile}")
  var sequence = with_buffers(names)
  (left, right) = (names[..count / 2], names[count / 2..])
  pass = Pass { name: "zoom", effect: add(_, _, _, 0), reads: names, overwrites: names }
  sequence.add_pass(pass)
  sequence.add_pass(Pass { ..pass, name: "blend", reads: left, overwrites: [], updates: right })
}
