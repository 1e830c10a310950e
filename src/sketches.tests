// Generates small sequences for tests, and has the plain way of running one.

import ./picture { Canvas, Picture, Pixel }
import ./sequence { Frames, Pass, Sequence }

// With so few buffers, passes often clash. Three have the same area, and so share their spares.
pub table Name | width: Size | height: Size {
  a            | 2           | 3
  b            | 2           | 3
  c            | 3           | 2
  d            | 1           | 2
}

pub table Role | reads: Bool | overwrites: Bool | updates: Bool {
  ignore       | false       | false            | false
  read         | true        | false            | false
  overwrite    | false       | true             | false
  update       | false       | false            | true
  zoom         | true        | true             | false
}

pub type Timing = always | first_only | from_third

// A pass, with what it does to each buffer.
pub data Sketch { roles: [Role; 4], timing: Timing = :always }

pub type Sketches = List<Sketch> where it.size <= 6

pub fn Sketch.names(self, has: fn(Role) -> Bool) -> List<Name> {
  Name.all.filter(name => has(@roles[Int(name)]))
}

pub fn Sketch.runs_in(self, frame: Int) -> Bool {
  match @timing {
    :always => true
    :first_only => frame == 0
    :from_third => frame >= 2
  }
}

pub fn sequence_of(sketches: [Sketch]) -> Sequence {
  var sequence = Sequence.new()
  for name in Name.all { sequence.add_buffer(name.name, name.width, name.height) }
  for at, sketch in sketches {
    sequence.add_pass(Pass {
      name: "pass {at}",
      effect: scribble(_, _, _, at),
      reads: sketch.names(role => role.reads).map(name => "{name}"),
      overwrites: sketch.names(role => role.overwrites).map(name => "{name}"),
      updates: sketch.names(role => role.updates).map(name => "{name}"),
      during: match sketch.timing {
        :always => Frames {}
        :first_only => Frames { end: 1 }
        :from_third => Frames { start: 2 }
      },
    })
  }

  sequence
}

// The smallest budget, as the README words it.
pub fn least_bytes(sketches: [Sketch]) -> Size {
  Name.all.sum(name => {
    copies = if sketches.any(sketch => sketch.roles[Int(name)] is :zoom) { 2 } else { 1 }
    copies * 4 * name.width * name.height
  })
}

// Runs the passes one after another, with one list for each buffer, and returns each frame.
pub fn frames_in_order(sketches: [Sketch], screen: Name, frames: Size) -> List<List<Pixel>> {
  var buffers = Name.all.map(name => List.filled(name.width * name.height, Pixel(0)))
  var shown = List<List<Pixel>>()
  for frame in 0..frames {
    for at, sketch in sketches {
      if not sketch.runs_in(frame) { continue }
      var digest = mix(u32(frame), u32(at))
      for name in sketch.names(role => role.reads) { digest = mix_all(digest, buffers[Int(name)]) }

      overwritten = sketch.names(role => role.overwrites)
      for name in overwritten { buffers[Int(name)].fill(0) }
      for name in overwritten + sketch.names(role => role.updates) {
        digest = mix(digest, 1)
        y = Int(digest) % name.height
        scribble_row(edit buffers[Int(name)][y * name.width..(y + 1) * name.width], digest)
      }
    }

    shown.push(buffers[Int(screen)])
  }

  shown
}

// Depends on every pixel that it's given, and draws just one row of each output, so that a stale
// row would show.
fn scribble(frame: Int, inputs: [Picture], edit outputs: [Canvas], salt: Int) {
  var digest = mix(u32(frame), u32(salt))
  for input in inputs { digest = mix_all(digest, input.pixels()) }
  for edit output in outputs {
    digest = mix(digest, 1)
    y = Int(digest) % output.height
    scribble_row(edit output.row(y), digest)
  }
}

fn scribble_row(edit row: [Pixel], digest: u32) {
  for x in 0..row.size { row[x] = mix(mix(digest, u32(x)), row[x]) }
}

fn mix_all(start: u32, pixels: [Pixel]) -> u32 {
  var digest = start
  for pixel in pixels { digest = mix(digest, pixel) }
  digest
}

fn mix(a: u32, b: u32) -> u32 {
  (((a +% 0x9e37_79b9) *% 0x85eb_ca6b) ^ b).rotate_left(13) *% 0xc2b2_ae35
}
