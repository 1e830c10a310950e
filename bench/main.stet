// Plays a three-minute demo of many cheap passes, as fast as it will go.

import cli
import overlap { Frame, Frames, Options, Pass, Sequence }
import ./effects { Band }

// Plays six scenes of 40 layers each, and prints a checksum. The time goes to standard error.
data Settings {
  frames: Size = 10_800,      // how many frames to play
  budgets: Size = 1,          // the budget, as a multiple of the smallest
  workers: overlap.Workers?,  // by default, one for each core
  rows: Rows = 4,             // how many rows most passes touch
  dark: Bool,                 // leave the screen black behind the layers, and don't fill it
  own_layers: Bool,           // give each scene 40 buffers of its own
  every_pixel: Bool,          // take the checksum of whole frames, and not of one row of each
  summary: Bool,              // print the trace too
}

Settings is cli.Cli {}

type Rows = Int where 1 <= it <= 64

const scene_count = 6
const layer_count = 40

table Format | width: Int | height: Int {
  small      | 64         | 64
  large      | 320        | 200
}

fn format_of(layer: Int) -> Format {
  if layer % 2 == 0 { :small } else { :large }
}

fn build_sequence(settings: Settings) -> Sequence {
  var demo = Sequence.new()
  demo.add_buffer("screen", 1280, 720)
  demo.add_buffer("smoke", 320, 200)
  for format in Format.all {
    demo.add_buffer("{format} scratch", format.width, format.height)
  }

  demo.add_pass(Pass {
    name: "backdrop",
    effect: if settings.dark { effects.horizon } else { effects.backdrop },
    overwrites: ["screen"],
  })

  demo.add_pass(Pass {
    name: "rise",
    effect: effects.rise,
    reads: ["smoke"],
    overwrites: ["smoke"],
  })

  for scene in 0..scene_count {
    for layer in 0..layer_count { add_layer(edit demo, settings, scene, layer) }
  }

  demo.add_pass(Pass {
    name: "add smoke",
    effect: effects.add(_, _, _, Band { layer: layer_count, rows: settings.rows }),
    reads: ["smoke"],
    updates: ["screen"],
  })

  demo
}

fn add_layer(edit demo: Sequence, settings: Settings, scene: Int, layer: Int) {
  format = format_of(layer)
  label = "{scene}.{layer}"
  buffer: Text = if settings.own_layers { "layer {label}" } else { "layer {layer}" }
  if settings.own_layers or scene == 0 { demo.add_buffer(buffer, format.width, format.height) }

  scratch = "{format} scratch"
  band = Band { layer, rows: settings.rows }
  during = Frames {
    start: settings.frames * scene / scene_count,
    end: settings.frames * (scene + 1) / scene_count,
  }

  // Two layers of each size fill their whole buffer.
  is_flooded = (layer / 2 + scene) % 10 == 0
  demo.add_pass(Pass {
    name: "draw {label}",
    effect: if is_flooded { effects.flood(_, _, _, band) } else { effects.stripe(_, _, _, band) },
    overwrites: [buffer],
    during,
  })

  demo.add_pass(Pass {
    name: "across {label}",
    effect: effects.filter_across(_, _, _, band),
    reads: [buffer],
    overwrites: [scratch],
    during,
  })

  demo.add_pass(Pass {
    name: "down {label}",
    effect: effects.filter_down(_, _, _, band),
    reads: [scratch],
    overwrites: [buffer],
    during,
  })

  demo.add_pass(Pass {
    name: "add {label}",
    effect: effects.add(_, _, _, band),
    reads: [buffer],
    updates: ["screen"],
    during,
  })
}

fn checksum(frame: Frame, settings: Settings) -> u32 {
  picture = frame.picture
  pixels = if settings.every_pixel {
    picture.pixels()
  } else {
    picture.row(frame.number % picture.height)
  }

  var sum: u32 = 0
  for at, pixel in pixels { sum = sum +% (pixel *% (u32.wrap(at) | 1)) }
  sum
}

fn main() -> u8 {
  settings = cli.read<Settings>("bench") catch e { return cli.report(e) }
  demo = build_sequence(settings)
  smallest = overlap.smallest_budget(demo, "screen", settings.frames)
  options = Options {
    screen: "screen",
    budget_bytes: settings.budgets * Size(smallest.bytes),
    frames: settings.frames,
    workers: settings.workers,
  }

  start = Clock.monotonic()
  played = overlap.play(demo, options, u64(0), (edit sum, frame) => {
    sum = (sum *% 0x100_0000_01b3) ^ u64(checksum(frame, settings))
    :go_on
  })

  Log.line("{(Clock.monotonic() - start).ms()} ms")
  if settings.summary { Console.print(played.trace.summary()) }
  Console.print("Checksum: {played.state}")
  0
}
