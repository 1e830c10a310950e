// Plays a short demo, and prints the trace of its last frames.

import cli
import io
import overlap { Flow, Frame, Options, Pass, Picture, Sequence }
import ./effects { glow_scale }

// Plays a plasma with orbiting sparks, and prints how its frames overlapped.
data Settings {
  zoom: Bool,                          // add a feedback effect
  watch: Bool,                         // draw the frames in the terminal, 30 a second
  width: Side = 1280,                  // in pixels
  height: Side = 720,                  // in pixels
  frames: Size = 120,                  // how many frames the demo has
  start: Size = 0,                     // the first frame to show
  budget: Size = 64_000_000,           // bytes for buffers and spares
  workers: overlap.Workers?,           // by default, one for each core
  in_flight: overlap.FramesInFlight?,  // by default, two more than the workers
  timeline: cli.File?,                 // save the trace here, as an SVG picture
  still: cli.File?,                    // save the last frame here, as a PPM picture
}

Settings is cli.Cli {}

type Side = Int where it >= glow_scale, "has to be at least 4"

const terminal_columns = 80
const terminal_rows = 22

data Seen { checksum: u64 = 0, last: Picture? = none }

fn build_sequence(settings: Settings) -> Sequence {
  Settings { width, height, .. } = settings
  var demo = Sequence.new()
  for name in ["sky", "sparks", "screen"] { demo.add_buffer(name, width, height) }
  demo.add_buffer("glow", width.ceil_div(glow_scale), height.ceil_div(glow_scale))

  demo.add_pass(Pass { name: "plasma", effect: effects.plasma, overwrites: ["sky"] })
  demo.add_pass(Pass { name: "sparks", effect: effects.sparks, overwrites: ["sparks"] })
  if settings.zoom {
    demo.add_buffer("echo", width, height)
    demo.add_pass(Pass {
      name: "zoom",
      effect: effects.zoom,
      reads: ["echo", "sparks"],
      overwrites: ["echo"],
    })
  }

  lights = if settings.zoom { "echo" } else { "sparks" }
  demo.add_pass(Pass {
    name: "shrink",
    effect: effects.shrink,
    reads: [lights],
    overwrites: ["glow"],
  })

  demo.add_pass(Pass {
    name: "blur x",
    effect: effects.blur(_, _, _, 1, 0),
    reads: ["glow"],
    overwrites: ["glow"],
  })

  demo.add_pass(Pass {
    name: "blur y",
    effect: effects.blur(_, _, _, 0, 1),
    reads: ["glow"],
    overwrites: ["glow"],
  })

  demo.add_pass(Pass {
    name: "compose",
    effect: effects.compose,
    reads: ["sky", lights, "glow"],
    overwrites: ["screen"],
  })

  demo.add_pass(Pass {
    name: "progress",
    effect: effects.progress(_, _, _, settings.frames),
    updates: ["screen"],
  })

  demo
}

fn show(edit seen: Seen, frame: Frame, settings: Settings) -> Flow {
  seen.checksum = (seen.checksum *% 0x100_0000_01b3) ^ u64(checksum(frame.picture.pixels()))
  if frame.number == settings.frames - 1 { seen.last = frame.picture }
  if settings.watch { io.write_stdout(for_terminal(frame, settings.start)) }
  :go_on
}

simd fn checksum(pixels: [u32]) -> u32 {
  var sum: u32 = 0
  for at, pixel in pixels { sum = sum +% (pixel *% (u32.wrap(at) | 1)) }
  sum
}

// Each character is two pixels, one above the other.
fn for_terminal(frame: Frame, start: Size) -> Text {
  picture = frame.picture
  var text: Text = if frame.number == start { "" } else { "\u{1b}[{terminal_rows}A" }
  for line in 0..terminal_rows {
    upper = picture.row(2 * line * picture.height / (2 * terminal_rows))
    lower = picture.row((2 * line + 1) * picture.height / (2 * terminal_rows))
    for column in 0..terminal_columns {
      x = column * picture.width / terminal_columns
      text.add("\u{1b}[38;2;{channels(upper[x])};48;2;{channels(lower[x])}m▀")
    }

    text.add("\u{1b}[0m\n")
  }

  text
}

fn channels(pixel: u32) -> Text { "{pixel >> 16};{(pixel >> 8) & 0xff};{pixel & 0xff}" }

fn as_ppm(picture: Picture) -> List<u8> {
  var bytes = concat(["P6 {picture.width} {picture.height} 255\n"])
  for pixel in picture.pixels() { bytes.extend(pixel.be_bytes()[1..]) }
  bytes
}

fn main() -> u8 {
  settings = cli.read<Settings>("demo") catch e { return cli.report(e) }
  options = Options {
    screen: "screen",
    budget_bytes: settings.budget,
    frames: settings.frames,
    start: settings.start,
    workers: settings.workers,
    frames_in_flight: settings.in_flight,
    interval: if settings.watch { 1s / 30 } else { 0s },
  }

  played = overlap.play(
    build_sequence(settings),
    options,
    Seen {},
    (edit seen, frame) => show(edit seen, frame, settings),
  )

  Console.print(played.trace.summary())
  Console.print("Checksum of all frames: {played.state.checksum}")
  if settings.timeline is some(file) { io.save(file.path(), played.trace.timeline_svg()) }
  if settings.still is some(file) and played.state.last is some(last) {
    io.save(file.path(), as_ppm(last))
  }

  0
}
