// At worst, a start takes about the same time and memory as playing everything. A process can
// check only one of these, since its peak memory never falls.

import io
import overlap { Canvas, Frames, Options, Pass, Picture, Pixel, Sequence }
import random
import ./measure { about, add, check, check_time, only_in, play, usual_options, with_buffers }

const frames = 10_800

// Sprites are stamped onto a trail in every frame whose number `gap` divides.
pub fn check_beat(sprites: Size, gap: Size, pixel: Pixel) {
  // Before the start, a sprite may run only in a stamp's frame.
  found = check_start("{sprites} sprites", frames, beat(sprites, gap, 1), beat(sprites, gap, gap))
  check(found == pixel, "the pixel")
}

fn beat(sprites: Size, gap: Size, sprite_gap: Size) -> Sequence {
  var sequence = with_buffers(["layer", "trail", "screen"])
  effect = add(_, _, _, 0)
  sequence.add_pass(Pass { name: "clear", effect, overwrites: ["layer"] })
  for at in 0..sprites {
    sequence.add_pass(Pass {
      name: "{at}",
      effect: sprite(_, _, _, sprite_gap),
      updates: ["layer"],
    })
  }

  for frame in 0..frames by gap {
    (name, during) = ("stamp {frame}", only_in(frame))
    sequence.add_pass(Pass { name, effect, reads: ["layer"], updates: ["trail"], during })
  }

  sequence.add_pass(Pass { name: "fade", effect: add(_, _, _, 1), updates: ["trail"] })
  sequence.add_pass(Pass { name: "mix", effect, reads: ["layer", "trail"], overwrites: ["screen"] })
  sequence
}

fn sprite(frame: Int, inputs: [Picture], edit outputs: [Canvas], gap: Size) {
  if frame % gap != 0 and frame != frames - 1 { panic("a sprite ran needlessly in frame {frame}") }
  add(frame, inputs, edit outputs, 1)
}

// Each frame stamps some of 16 layers, so hardly any two frames need the same sprites.
pub fn check_layers() {
  layers = List.filled_by(16, layer => "layer {layer}")
  var sequence = with_buffers(layers + ["screen"]), rng = random.new(1)
  effect = add(_, _, _, 1)
  for name in layers { sequence.add_pass(Pass { name, effect, overwrites: [name] }) }
  for at in 0..500 {
    sequence.add_pass(Pass { name: "{at}", effect, updates: [layers[at % 16]] })
  }

  for frame in 0..frames {
    (reads, during) = (layers.filter(_ => rng.below(2) == 0), only_in(frame))
    sequence.add_pass(Pass { name: "stamp {frame}", effect, reads, updates: ["screen"], during })
  }

  _ = check_start("16 layers", frames, sequence, sequence)
}

// Each scene draws a buffer of its own from the last scene's, so all of them are needed.
pub fn check_relay() {
  scenes = 60_000
  names = List.filled_by(scenes, scene => "{scene}") + ["screen"]
  var sequence = with_buffers(names)
  for scene in 0..scenes {
    sequence.add_pass(Pass {
      name: names[scene],
      effect: add(_, _, _, 1),
      reads: [names[scene]],
      overwrites: [names[scene + 1]],
      during: Frames { start: 2 * scene, end: 2 * scene + 2 },
    })
  }

  _ = check_start("{scenes} scenes", 2 * scenes, sequence, sequence)
}

// Plays a demo whole, and then its twin from the last frame. Returns that frame's pixel.
fn check_start(what: Str, length: Size, demo: Sequence, started: Sequence) -> Pixel {
  budget_bytes =
    max(Size(overlap.smallest_budget(demo, "screen").bytes), usual_options.budget_bytes)
  options = Options { ..usual_options, budget_bytes, frames: length }
  whole = play(demo, options)
  usual_bytes = peak_bytes()
  check_time("A start with {what}", about(whole.took), () => {
    run = play(started, Options { ..options, start: length - 1 })
    check(run.pixel == whole.pixel, "the last frame")
    run.took
  })

  if usual_bytes is some(usual) and peak_bytes() is some(bytes) {
    Console.print("Its peak: {bytes} bytes, against {usual}.")
    check(bytes <= 3 * usual + 20_000_000, "the peak memory")
  }

  whole.pixel
}

fn peak_bytes() -> Int? {
  status = io.read("/proc/self/status") catch io.Error { reason: :missing, .. } { return none }
  line = try status.utf8_lossy().lines().first_where(line => line.starts_with("VmHWM:"))
  1024 * try (try line.words().get(1)).to_int()
}
