// Demos for tests, given by what each pass does to each buffer.

import ./excerpt { Excerpt }
import ./frames { Frames }
import ./picture { Canvas, Picture, Pixel, Shape }
import ./sequence { Pass, Sequence }

pub table Role | reads: Bool | overwrites: Bool | updates: Bool {
  ignore       | false       | false            | false
  read         | true        | false            | false
  overwrite    | false       | true             | false
  update       | false       | false            | true
  zoom         | true        | true             | false
}

// A pass, with a role for each buffer.
pub data Sketch { roles: List<Role>, during: Frames = Frames {} }

pub data Demo { shapes: List<Shape>, passes: List<Sketch>, screen: Size, frames: Size }

// Returns a demo with the buffers a to d. Three have the same area, and so share their spares.
pub fn Demo.of(passes: [Sketch], screen: Size = 0, frames: Size = 5) -> Demo {
  shapes = [(2, 3), (2, 3), (3, 2), (1, 2)].map(((width, height)) => Shape { width, height })
  Demo { shapes, passes, screen, frames }
}

// Returns a demo with a frame for each role, in which one pass gives buffer b that role.
pub fn Demo.one_frame_each(roles: [Role]) -> Demo {
  var demo = Demo.of([], frames: roles.size)
  for start, role in roles {
    during = Frames { start, end: start + 1 }
    demo.passes.push(Sketch { roles: [:ignore, role, :ignore, :ignore], during })
  }

  demo
}

// Returns a demo with no passes. Buffer a is a screen of 10 by 10, and the rest have these sides.
pub fn Demo.with_buffers(sides: List<(Size, Size)>, frames: Size) -> Demo {
  shapes = sides.map(((width, height)) => Shape { width, height })
  Demo { shapes: [Shape { width: 10, height: 10 }] + shapes, passes: [], screen: 0, frames }
}

pub fn Demo.add(edit self, uses: List<(Int, Role)>, start: Int, end: Int?) {
  var roles = List.filled(@shapes.size, Role.ignore)
  for (buffer, role) in uses { roles[buffer] = role }
  @passes.push(Sketch { roles, during: Frames { start, end } })
}

pub fn Demo.display(edit self, buffer: Int, start: Int, end: Int?) {
  @add([(buffer, :read), (@screen, :overwrite)], start, end)
}

pub fn Demo.draw(edit self, buffer: Int, start: Int, end: Int?) {
  @add([(buffer, :overwrite)], start, end)
  @display(buffer, start, end)
}

// Returns the same demo, with every pass in every frame.
pub fn Demo.without_cuts(take self) -> Demo {
  for edit pass in @passes { pass.during = Frames {} }
  self
}

pub fn buffer_name(buffer: Int) -> Text { "{Char(u8('a' + buffer))}" }

pub fn Sketch.buffers(self, has: fn(Role) -> Bool) -> List<Int> {
  List.filled_by(@roles.size, buffer => buffer).filter(buffer => has(@roles[buffer]))
}

pub fn Sketch.runs_in(self, frame: Int) -> Bool {
  @during.start <= frame < (@during.end else Int.max_value())
}

pub fn Demo.sequence(self) -> Sequence {
  var sequence = Sequence.new()
  for at, shape in @shapes {
    sequence.add_buffer(buffer_name(at), shape.width, shape.height)
  }

  for at, pass in @passes {
    sequence.add_pass(Pass {
      name: "pass {at}",
      effect: scribble(_, _, _, at),
      reads: pass.buffers(role => role.reads).map(buffer_name),
      overwrites: pass.buffers(role => role.overwrites).map(buffer_name),
      updates: pass.buffers(role => role.updates).map(buffer_name),
      during: pass.during,
    })
  }

  sequence
}

pub fn Demo.excerpt(self, start: Size = 0) -> Excerpt {
  Excerpt.of(@sequence(), @screen, @frames, start)
}

// What the passes of these frames do with a buffer, in order, if they list it.
fn Demo.roles_in(self, buffer: Int, start: Int, end: Int) -> List<Role> {
  var roles = List<Role>()
  for frame in start..min(end, @frames) {
    for pass in @passes {
      if pass.runs_in(frame) and pass.roles[buffer] is not :ignore {
        roles.push(pass.roles[buffer])
      }
    }
  }

  roles
}

// How many times a buffer counts in a frame, as the README words it.
pub fn Demo.count_of(self, buffer: Int, frame: Int) -> Int {
  if frame >= @frames { return 0 }
  roles = @roles_in(buffer, frame, frame + 1)
  if roles.has(:zoom) { return 2 }
  is_carried = @roles_in(buffer, 0, frame).any(role => role.overwrites or role.updates)
    and @roles_in(buffer, frame + 1, @frames).first() is some(next)
    and (next.reads or next.updates)
  Int(buffer == @screen or not roles.is_empty() or is_carried)
}

pub fn Demo.counted_in(self, frame: Int) -> List<Int> {
  List.filled_by(@shapes.size, buffer => buffer).filter(buffer => @count_of(buffer, frame) > 0)
}

pub fn Demo.bytes_in(self, frame: Int) -> Int {
  @counted_in(frame).sum(buffer => @count_of(buffer, frame) * 4 * @shapes[buffer].area())
}

// Returns where the run of frames with this one's passes starts and ends.
pub fn Demo.scene_around(self, frame: Int) -> (Int, Int) {
  alike = List
    .filled_by(@frames, other => other)
    .filter(other => @passes.all(pass => pass.runs_in(other) == pass.runs_in(frame)))
  var start = frame, end = frame
  while alike.has(start - 1) { start -= 1 }
  while alike.has(end) { end += 1 }
  (start, end)
}

// Returns the most pictures of a buffer that any `in_flight` frames in a row read or write, from
// `start` up to `end`. A buffer that's zoomed there has room for the picture from before them.
pub fn Demo.pictures_at_once(self, buffer: Size, in_flight: Size, start: Int, end: Int) -> Size {
  is_zoomed = @roles_in(buffer, start, end).has(:zoom)
  var most = 0
  for first in start..end {
    var newest = 0, used = Set<Int>()
    if is_zoomed { used.add(newest) }
    for frame in first..min(first + in_flight, end) {
      for role in @roles_in(buffer, frame, frame + 1) {
        if role.overwrites { newest += 1 }
        used.add(newest)
      }

      if buffer == @screen { used.add(newest) }
    }

    most = max(most, used.size)
  }

  most
}

// The most copies of a buffer that the frames from `start` up to `cut` may keep from a later scene,
// together with any more that it takes for that scene to count `later`, and have these spares.
pub fn Demo.copies_kept(
  self,
  buffer: Size,
  start: Int,
  cut: Int,
  later: Int = 0,
  spares: Int = 0,
) -> Int {
  var copies = 0, pictures = 0, counted = 0
  for frame in start..cut {
    if @count_of(buffer, frame) == 0 {
      (copies, pictures, counted) = (copies + max(pictures, counted), 0, 0)
    }

    counted = max(counted, @count_of(buffer, frame))
    for role in @roles_in(buffer, frame, frame + 1) {
      pictures = max(pictures, Int(role is not :overwrite)) + Int(role.overwrites)
    }

    pictures = max(pictures, Int(buffer == @screen))
  }

  copies + max(pictures, counted + spares) + max(later - counted, 0)
}

pub fn Demo.copies_at_cut(self, buffer: Size, start: Int, cut: Int, spares: Int = 0) -> Int {
  @copies_kept(buffer, start, cut, @count_of(buffer, cut), spares)
}

pub fn Demo.bytes_of(self, copies: fn(Size) -> Int) -> Int {
  List.filled_by(@shapes.size, buffer => copies(buffer) * 4 * @shapes[buffer].area()).sum()
}

// What the scene of this frame could use by itself, with what's carried through it.
pub fn Demo.usable_bytes(self, frame: Int, in_flight: Size) -> Size {
  (start, end) = @scene_around(frame)
  @counted_in(frame).sum(buffer => {
    4 * @shapes[buffer].area() * max(1, @pictures_at_once(buffer, in_flight, start, end))
  })
}

// A budget with room for all the scenes that are ever in flight together, each with its spares.
pub fn Demo.roomy_bytes(self, in_flight: Size) -> Size {
  starts = List.filled_by(@frames, frame => @scene_around(frame).0)
  usable = starts.map(start => @usable_bytes(start, in_flight))
  together = List.filled_by(@frames, first => {
    Set.of(starts[first..].first_items(in_flight)).keys().sum(start => usable[start])
  })

  together.max() else 0
}

// The smallest budget, as the README words it.
pub fn Demo.least_bytes(self) -> Size {
  List.filled_by(@frames, frame => @bytes_in(frame)).max() else 0
}

// Runs the passes one after another, with one list for each buffer, and returns each frame.
pub fn Demo.frames_in_order(self) -> List<List<Pixel>> {
  var buffers = @shapes.map(shape => List.filled(shape.width * shape.height, Pixel(0)))
  var shown = List<List<Pixel>>()
  for frame in 0..@frames {
    for at, pass in @passes {
      if not pass.runs_in(frame) { continue }
      var digest = mix(u32(frame), u32(at))
      for buffer in pass.buffers(role => role.reads) { digest = mix_all(digest, buffers[buffer]) }

      overwritten = pass.buffers(role => role.overwrites)
      for buffer in overwritten { buffers[buffer].fill(0) }
      for buffer in overwritten + pass.buffers(role => role.updates) {
        Shape { width, height } = @shapes[buffer]
        digest = mix(digest, 1)
        y = Int(digest) % height
        scribble_row(edit buffers[buffer][y * width..(y + 1) * width], digest)
      }
    }

    shown.push(buffers[@screen])
  }

  shown
}

// Depends on every pixel that it's given, and draws just one row of each output, so that a stale
// row would show.
fn scribble(frame: Int, inputs: [Picture], edit outputs: [Canvas], salt: Int) {
  var digest = mix(u32(frame), u32(salt))
  for input in inputs { digest = mix_all(digest, input.pixels()) }
  for edit output in outputs {
    digest = mix(digest, 1)
    y = Int(digest) % output.height
    scribble_row(edit output.row(y), digest)
  }
}

fn scribble_row(edit row: [Pixel], digest: u32) {
  for x in 0..row.size { row[x] = mix(mix(digest, u32(x)), row[x]) }
}

fn mix_all(start: u32, pixels: [Pixel]) -> u32 {
  var digest = start
  for pixel in pixels { digest = mix(digest, pixel) }
  digest
}

fn mix(a: u32, b: u32) -> u32 {
  (((a +% 0x9e37_79b9) *% 0x85eb_ca6b) ^ b).rotate_left(13) *% 0xc2b2_ae35
}
