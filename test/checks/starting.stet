// At worst, a start takes about the same time and memory as playing everything.

import overlap { Canvas, Frames, Options, Pass, Picture, Pixel, Sequence }
import random
import ./measure {
  about, add, check, check_once, check_time, only_in, peak_bytes, play, usual_options, with_buffers,
}

const frames = 10_800

// Sprites are stamped onto a trail in every frame whose number `gap` divides.
pub fn check_beat(sprites: Size, gap: Size, pixel: Pixel) {
  // Before the start, a sprite may run only in a stamp's frame.
  found = check_start("{sprites} sprites", frames, beat(sprites, gap, 1), beat(sprites, gap, gap))
  check(found == pixel, "the pixel")
}

fn beat(sprites: Size, gap: Size, sprite_gap: Size) -> Sequence {
  var sequence = with_buffers(["layer", "trail", "screen"])
  effect = add(_, _, _, 0)
  sequence.add_pass(Pass { name: "clear", effect, overwrites: ["layer"] })
  for at in 0..sprites {
    sequence.add_pass(Pass {
      name: "{at}",
      effect: sprite(_, _, _, sprite_gap),
      updates: ["layer"],
    })
  }

  for frame in 0..frames by gap {
    (name, during) = ("stamp {frame}", only_in(frame))
    sequence.add_pass(Pass { name, effect, reads: ["layer"], updates: ["trail"], during })
  }

  sequence.add_pass(Pass { name: "fade", effect: add(_, _, _, 1), updates: ["trail"] })
  sequence.add_pass(Pass { name: "mix", effect, reads: ["layer", "trail"], overwrites: ["screen"] })
  sequence
}

fn sprite(frame: Int, inputs: [Picture], edit outputs: [Canvas], gap: Size) {
  if frame % gap != 0 and frame != frames - 1 { panic("a sprite ran needlessly in frame {frame}") }
  add(frame, inputs, edit outputs, 1)
}

// Each frame stamps some of 16 layers, so hardly any two frames need the same sprites.
pub fn check_layers() {
  layers = List.filled_by(16, layer => "layer {layer}")
  var sequence = with_buffers(layers + ["screen"]), rng = random.new(1)
  effect = add(_, _, _, 1)
  for name in layers { sequence.add_pass(Pass { name, effect, overwrites: [name] }) }
  for at in 0..500 {
    sequence.add_pass(Pass { name: "{at}", effect, updates: [layers[at % 16]] })
  }

  for frame in 0..frames {
    (reads, during) = (layers.filter(_ => rng.below(2) == 0), only_in(frame))
    sequence.add_pass(Pass { name: "stamp {frame}", effect, reads, updates: ["screen"], during })
  }

  _ = check_start("16 layers", frames, sequence, sequence)
}

// Each scene draws a buffer of its own from the last scene's, so all of them are needed.
pub fn check_relay() {
  scenes = 60_000
  names = List.filled_by(scenes, scene => "{scene}") + ["screen"]
  var sequence = with_buffers(names)
  for scene in 0..scenes {
    sequence.add_pass(Pass {
      name: names[scene],
      effect: add(_, _, _, 1),
      reads: [names[scene]],
      overwrites: [names[scene + 1]],
      during: Frames { start: 2 * scene, end: 2 * scene + 2 },
    })
  }

  _ = check_start("{scenes} scenes", 2 * scenes, sequence, sequence)
}

// Every scene adds to the screen, so each is in the lead-in, though the frames between aren't.
pub fn check_gaps() {
  scenes = 10_000
  var sequence = with_buffers(["screen", "sky"])
  sequence.add_pass(Pass { name: "paint", effect: paint, overwrites: ["sky"] })
  for scene in 0..scenes {
    (name, during) = ("{scene}", Frames { start: 3 * scene, end: 3 * scene + 2 })
    sequence.add_pass(Pass { name, effect: stir, reads: ["sky"], updates: ["screen"], during })
  }

  options = Options { screen: "screen", budget_bytes: 800 }
  _ = check_start("{scenes} scenes and their gaps", 3 * scenes, sequence, sequence, options)
}

fn paint(frame: Int, _inputs: [Picture], edit outputs: [Canvas]) {
  outputs[0].pixels().fill(Pixel(frame % 256))
}

fn stir(frame: Int, inputs: [Picture], edit outputs: [Canvas]) {
  edit row = outputs[0].row(0)
  row[0] = (row[0] *% 31) +% inputs[0].row(0)[0] +% u32.wrap(frame)
}

// With no lead-in, it takes no time to get anywhere.
pub fn check_far_off() {
  far = 1_000_000_000_000
  var sequence = with_buffers(["screen"])
  sequence.add_pass(Pass { name: "paint", effect: paint, overwrites: ["screen"] })

  options = Options { screen: "screen", budget_bytes: 400, start: far }
  check_once("A far start", 1s, () => {
    played = overlap.play(sequence, options, List<Int>(), (edit numbers, frame) => {
      numbers.push(frame.number)
      if numbers.size == 3 { :stop } else { :go_on }
    })

    check(played.state == [far, far + 1, far + 2], "the frames' numbers")
  })
}

// Plays a demo whole, and then its twin from the last frame. Returns that frame's pixel.
fn check_start(
  what: Str,
  length: Size,
  demo: Sequence,
  started: Sequence,
  base: Options = usual_options,
) -> Pixel {
  budget_bytes = max(Size(overlap.smallest_budget(demo, "screen").bytes), base.budget_bytes)
  options = Options { ..base, budget_bytes, frames: length }
  whole = play(demo, options)
  usual_bytes = peak_bytes()
  check_time("A start with {what}", about(whole.took), () => {
    run = play(started, Options { ..options, start: length - 1 })
    check(run.pixel == whole.pixel, "the last frame")
    run.took
  })

  if usual_bytes is some(usual) and peak_bytes() is some(bytes) {
    Console.print("Its peak: {bytes} bytes, against {usual}.")
    check(bytes <= 3 * usual + 20_000_000, "the peak memory")
  }

  whole.pixel
}
