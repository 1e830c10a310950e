// Demos for tests, given by what each pass does to each buffer.

import ./excerpt { Excerpt }
import ./frames { Frames }
import ./picture { Canvas, Picture, Pixel, Shape }
import ./sequence { Pass, Sequence }

pub table Role | reads: Bool | overwrites: Bool | updates: Bool {
  ignore       | false       | false            | false
  read         | true        | false            | false
  overwrite    | false       | true             | false
  update       | false       | false            | true
  zoom         | true        | true             | false
}

// A pass, with a role for each buffer.
pub data Sketch { roles: List<Role>, during: Frames = Frames {} }

pub data Demo { shapes: List<Shape>, passes: List<Sketch>, screen: Size, frames: Size }

// Returns a demo with the buffers a to d. Three have the same area, and so share their spares.
pub fn Demo.of(passes: [Sketch], screen: Size = 0, frames: Size = 5) -> Demo {
  shapes = [(2, 3), (2, 3), (3, 2), (1, 2)].map(((width, height)) => Shape { width, height })
  Demo { shapes, passes, screen, frames }
}

// Returns a demo with a frame for each role, in which one pass gives buffer b that role.
pub fn Demo.one_frame_each(roles: [Role]) -> Demo {
  var demo = Demo.of([], frames: roles.size)
  for start, role in roles {
    during = Frames { start, end: start + 1 }
    demo.passes.push(Sketch { roles: [:ignore, role, :ignore, :ignore], during })
  }

  demo
}

// Returns a demo with no passes. Buffer a is a screen of 10 by 10, and the rest have these sides.
pub fn Demo.with_buffers(sides: List<(Size, Size)>, frames: Size) -> Demo {
  shapes = sides.map(((width, height)) => Shape { width, height })
  Demo { shapes: [Shape { width: 10, height: 10 }] + shapes, passes: [], screen: 0, frames }
}

pub fn Demo.add(edit self, uses: List<(Int, Role)>, start: Int, end: Int?) {
  var roles = List.filled(@shapes.size, Role.ignore)
  for (buffer, role) in uses { roles[buffer] = role }
  @passes.push(Sketch { roles, during: Frames { start, end } })
}

pub fn Demo.display(edit self, buffer: Int, start: Int, end: Int?) {
  @add([(buffer, :read), (@screen, :overwrite)], start, end)
}

pub fn Demo.draw(edit self, buffer: Int, start: Int, end: Int?) {
  @add([(buffer, :overwrite)], start, end)
  @display(buffer, start, end)
}

// Returns the same demo, with every pass in every frame.
pub fn Demo.without_cuts(take self) -> Demo {
  for edit pass in @passes { pass.during = Frames {} }
  self
}

pub fn buffer_name(buffer: Int) -> Text { "{Char(u8('a' + buffer))}" }

pub fn Sketch.buffers(self, has: fn(Role) -> Bool) -> List<Int> {
  List.filled_by(@roles.size, buffer => buffer).filter(buffer => has(@roles[buffer]))
}

pub fn Sketch.runs_in(self, frame: Int) -> Bool {
  @during.start <= frame < (@during.end else Int.max_value())
}

pub fn Demo.sequence(self) -> Sequence {
  var sequence = Sequence.new()
  for at, shape in @shapes {
    sequence.add_buffer(buffer_name(at), shape.width, shape.height)
  }

  for at, pass in @passes {
    sequence.add_pass(Pass {
      name: "pass {at}",
      effect: scribble(_, _, _, at),
      reads: pass.buffers(role => role.reads).map(buffer_name),
      overwrites: pass.buffers(role => role.overwrites).map(buffer_name),
      updates: pass.buffers(role => role.updates).map(buffer_name),
      during: pass.during,
    })
  }

  sequence
}

pub fn Demo.excerpt(self, start: Size = 0) -> Excerpt {
  Excerpt.of(@sequence(), @screen, @frames, start)
}

// Depends on every pixel that it's given, and draws just one row of each output, so that a stale
// row would show.
fn scribble(frame: Int, inputs: [Picture], edit outputs: [Canvas], salt: Int) {
  var digest = mix(u32(frame), u32(salt))
  for input in inputs { digest = mix_all(digest, input.pixels()) }
  for edit output in outputs {
    digest = mix(digest, 1)
    y = Int(digest) % output.height
    scribble_row(edit output.row(y), digest)
  }
}

pub fn scribble_row(edit row: [Pixel], digest: u32) {
  for x in 0..row.size { row[x] = mix(mix(digest, u32(x)), row[x]) }
}

pub fn mix_all(start: u32, pixels: [Pixel]) -> u32 {
  var digest = start
  for pixel in pixels { digest = mix(digest, pixel) }
  digest
}

pub fn mix(a: u32, b: u32) -> u32 {
  (((a +% 0x9e37_79b9) *% 0x85eb_ca6b) ^ b).rotate_left(13) *% 0xc2b2_ae35
}
