// Generates sequences for tests, and has the plain way of running one.

import random
import ./excerpt { Excerpt }
import ./frames { Frames }
import ./picture { Canvas, Picture, Pixel, Shape }
import ./sequence { Pass, Sequence }

// With so few buffers, passes often clash. Three have the same area, and so share their spares.
pub table Name | width: Size | height: Size {
  a            | 2           | 3
  b            | 2           | 3
  c            | 3           | 2
  d            | 1           | 2
}

pub table Role | reads: Bool | overwrites: Bool | updates: Bool {
  ignore       | false       | false            | false
  read         | true        | false            | false
  overwrite    | false       | true             | false
  update       | false       | false            | true
  zoom         | true        | true             | false
}

pub type Timing = always | first_only | from_third

// A pass, with what it does to each buffer.
pub data Sketch { roles: [Role; 4], timing: Timing = :always }

pub type Sketches = List<Sketch> where it.size <= 6

pub fn Sketch.runs_in(self, frame: Int) -> Bool {
  match @timing {
    :always => true
    :first_only => frame == 0
    :from_third => frame >= 2
  }
}

// Any number of buffers and passes. Sketches are the small ones, which shrink well.
pub data Demo { shapes: List<Shape>, parts: List<Part>, screen: Size, frames: Size }

// A pass, with a role for each buffer.
pub data Part { roles: List<Role>, during: Frames }

pub fn Demo.of(sketches: [Sketch], screen: Name = :a, frames: Size = 5) -> Demo {
  shapes = Name.all.map(name => Shape { width: name.width, height: name.height })
  parts = sketches.map(sketch => Part {
    roles: copy sketch.roles[..],
    during: match sketch.timing {
      :always => Frames {}
      :first_only => Frames { end: 1 }
      :from_third => Frames { start: 2 }
    },
  })

  Demo { shapes, parts, screen: Int(screen), frames }
}

// Returns a demo with a frame for each role, in which one pass gives buffer b that role.
pub fn Demo.one_frame_each(roles: [Role]) -> Demo {
  var demo = Demo.of([], frames: roles.size)
  for start, role in roles {
    during = Frames { start, end: start + 1 }
    demo.parts.push(Part { roles: [:ignore, role, :ignore, :ignore], during })
  }

  demo
}

// Returns a demo with no passes. Buffer a is a screen of 10 by 10, and the rest have these sides.
pub fn Demo.with_buffers(sides: List<(Size, Size)>, frames: Size) -> Demo {
  shapes = sides.map(((width, height)) => Shape { width, height })
  Demo { shapes: [Shape { width: 10, height: 10 }] + shapes, parts: [], screen: 0, frames }
}

pub fn Demo.add(edit self, uses: List<(Int, Role)>, start: Int, end: Int?) {
  var roles = List.filled(@shapes.size, Role.ignore)
  for (buffer, role) in uses { roles[buffer] = role }
  @parts.push(Part { roles, during: Frames { start, end } })
}

pub fn Demo.display(edit self, buffer: Int, start: Int, end: Int?) {
  @add([(buffer, :read), (@screen, :overwrite)], start, end)
}

pub fn Demo.draw(edit self, buffer: Int, start: Int, end: Int?) {
  @add([(buffer, :overwrite)], start, end)
  @display(buffer, start, end)
}

// The first three share their spares, and have narrow rows, wide rows and two words of marks.
const shapes_to_draw = [(2, 66), (33, 4), (12, 11), (2, 3), (3, 2), (1, 1)]

// Returns up to 40 passes over up to 16 buffers, in scenes that begin and end at any frame. Most
// buffers belong to one scene, so that their memory goes to others when it's over.
pub fn Demo.random(seed: u32) -> Demo {
  var rng = random.new(seed)
  frames = 4 + rng.below(9)
  var scenes: List<Frames> = [Frames {}]
  for _ in 0..1 + rng.below(4) {
    start = rng.below(frames + 1) - 1
    scenes.push(Frames { start, end: if rng.below(5) == 0 { none } else { start + rng.below(5) } })
  }

  homes = List.filled_by(1 + rng.below(16), _ => rng.below(scenes.size))
  shapes = homes.map(_ => {
    (width, height) = shapes_to_draw[rng.below(shapes_to_draw.size)]
    Shape { width, height }
  })

  parts = List.filled_by(rng.below(41), _ => {
    scene = rng.below(scenes.size)
    var roles = List.filled(shapes.size, Role.ignore)
    for _ in 0..1 + rng.below(8) {
      buffer = rng.below(shapes.size)
      if homes[buffer] == scene or homes[buffer] == 0 or rng.below(20) == 0 {
        roles[buffer] = Role.all[rng.below(Role.all.size)]
      }
    }

    Part { roles, during: scenes[scene] }
  })

  Demo { shapes, parts, screen: rng.below(shapes.size), frames }
}

// Returns a demo with a cut at most frames, whose few buffers are often dropped and taken up again.
pub fn Demo.choppy(seed: u32) -> Demo {
  var rng = random.new(seed)
  shapes = List.filled_by(2 + rng.below(5), _ => Shape { width: 1 + rng.below(3), height: 2 })
  parts = List.filled_by(rng.below(20), _ => {
    var roles = List.filled(shapes.size, Role.ignore)
    for _ in 0..1 + rng.below(3) {
      roles[rng.below(shapes.size)] = Role.all[rng.below(Role.all.size)]
    }

    start = rng.below(16)
    Part { roles, during: Frames { start, end: start + 1 + rng.below(1 + rng.below(8)) } }
  })

  Demo { shapes, parts, screen: 0, frames: 16 }
}

pub fn buffer_name(buffer: Int) -> Text { "{Char(u8('a' + buffer))}" }

pub fn Part.buffers(self, has: fn(Role) -> Bool) -> List<Int> {
  List.filled_by(@roles.size, buffer => buffer).filter(buffer => has(@roles[buffer]))
}

pub fn Part.runs_in(self, frame: Int) -> Bool {
  @during.start <= frame < (@during.end else Int.max_value())
}

pub fn Demo.sequence(self) -> Sequence {
  var sequence = Sequence.new()
  for at, shape in @shapes {
    sequence.add_buffer(buffer_name(at), shape.width, shape.height)
  }

  for at, part in @parts {
    sequence.add_pass(Pass {
      name: "pass {at}",
      effect: scribble(_, _, _, at),
      reads: part.buffers(role => role.reads).map(buffer_name),
      overwrites: part.buffers(role => role.overwrites).map(buffer_name),
      updates: part.buffers(role => role.updates).map(buffer_name),
      during: part.during,
    })
  }

  sequence
}

pub fn Demo.excerpt(self, start: Size = 0) -> Excerpt {
  Excerpt.of(@sequence(), @screen, @frames, start)
}

// What the passes of these frames do with a buffer, in order, if they list it.
fn Demo.roles_in(self, buffer: Int, start: Int, end: Int) -> List<Role> {
  var roles = List<Role>()
  for frame in start..min(end, @frames) {
    for part in @parts {
      if part.runs_in(frame) and part.roles[buffer] is not :ignore {
        roles.push(part.roles[buffer])
      }
    }
  }

  roles
}

// How many times a buffer counts in a frame, as the README words it.
pub fn Demo.count_of(self, buffer: Int, frame: Int) -> Int {
  if frame >= @frames { return 0 }
  roles = @roles_in(buffer, frame, frame + 1)
  if roles.has(:zoom) { return 2 }
  is_carried = @roles_in(buffer, 0, frame).any(role => role.overwrites or role.updates)
    and @roles_in(buffer, frame + 1, @frames).first() is some(next)
    and (next.reads or next.updates)
  Int(buffer == @screen or not roles.is_empty() or is_carried)
}

pub fn Demo.counted_in(self, frame: Int) -> List<Int> {
  List.filled_by(@shapes.size, buffer => buffer).filter(buffer => @count_of(buffer, frame) > 0)
}

pub fn Demo.bytes_in(self, frame: Int) -> Int {
  @counted_in(frame).sum(buffer => @count_of(buffer, frame) * 4 * @shapes[buffer].area())
}

// Returns where the run of frames with this one's passes starts and ends.
pub fn Demo.scene_around(self, frame: Int) -> (Int, Int) {
  alike = List
    .filled_by(@frames, other => other)
    .filter(other => @parts.all(part => part.runs_in(other) == part.runs_in(frame)))
  var start = frame, end = frame
  while alike.has(start - 1) { start -= 1 }
  while alike.has(end) { end += 1 }
  (start, end)
}

// Returns the most pictures of a buffer that any `in_flight` frames in a row read or write, from
// `start` up to `end`. A buffer that's zoomed there has room for the picture from before them.
pub fn Demo.pictures_at_once(self, buffer: Size, in_flight: Size, start: Int, end: Int) -> Size {
  is_zoomed = @roles_in(buffer, start, end).has(:zoom)
  var most = 0
  for first in start..end {
    var newest = 0, used = Set<Int>()
    if is_zoomed { used.add(newest) }
    for frame in first..min(first + in_flight, end) {
      for role in @roles_in(buffer, frame, frame + 1) {
        if role.overwrites { newest += 1 }
        used.add(newest)
      }

      if buffer == @screen { used.add(newest) }
    }

    most = max(most, used.size)
  }

  most
}

// The most copies of a buffer that the frames from `start` up to `cut` may keep from a later scene,
// together with any more that it takes for that scene to count `later`, and have these spares.
pub fn Demo.copies_kept(
  self,
  buffer: Size,
  start: Int,
  cut: Int,
  later: Int = 0,
  spares: Int = 0,
) -> Int {
  var copies = 0, pictures = 0, counted = 0
  for frame in start..cut {
    if @count_of(buffer, frame) == 0 {
      (copies, pictures, counted) = (copies + max(pictures, counted), 0, 0)
    }

    counted = max(counted, @count_of(buffer, frame))
    for role in @roles_in(buffer, frame, frame + 1) {
      pictures = max(pictures, Int(role is not :overwrite)) + Int(role.overwrites)
    }

    pictures = max(pictures, Int(buffer == @screen))
  }

  copies + max(pictures, counted + spares) + max(later - counted, 0)
}

pub fn Demo.copies_at_cut(self, buffer: Size, start: Int, cut: Int, spares: Int = 0) -> Int {
  @copies_kept(buffer, start, cut, @count_of(buffer, cut), spares)
}

pub fn Demo.bytes_of(self, copies: fn(Size) -> Int) -> Int {
  List.filled_by(@shapes.size, buffer => copies(buffer) * 4 * @shapes[buffer].area()).sum()
}

// What the scene of this frame could use by itself, with what's carried through it.
pub fn Demo.usable_bytes(self, frame: Int, in_flight: Size) -> Size {
  (start, end) = @scene_around(frame)
  @counted_in(frame).sum(buffer => {
    4 * @shapes[buffer].area() * max(1, @pictures_at_once(buffer, in_flight, start, end))
  })
}

// A budget with room for all the scenes that are ever in flight together, each with its spares.
pub fn Demo.roomy_bytes(self, in_flight: Size) -> Size {
  starts = List.filled_by(@frames, frame => @scene_around(frame).0)
  usable = starts.map(start => @usable_bytes(start, in_flight))
  together = List.filled_by(@frames, first => {
    Set.of(starts[first..].first_items(in_flight)).keys().sum(start => usable[start])
  })

  together.max() else 0
}

// The smallest budget, as the README words it.
pub fn Demo.least_bytes(self) -> Size {
  List.filled_by(@frames, frame => @bytes_in(frame)).max() else 0
}

// Runs the passes one after another, with one list for each buffer, and returns each frame.
pub fn Demo.frames_in_order(self) -> List<List<Pixel>> {
  var buffers = @shapes.map(shape => List.filled(shape.width * shape.height, Pixel(0)))
  var shown = List<List<Pixel>>()
  for frame in 0..@frames {
    for at, part in @parts {
      if not part.runs_in(frame) { continue }
      var digest = mix(u32(frame), u32(at))
      for buffer in part.buffers(role => role.reads) { digest = mix_all(digest, buffers[buffer]) }

      overwritten = part.buffers(role => role.overwrites)
      for buffer in overwritten { buffers[buffer].fill(0) }
      for buffer in overwritten + part.buffers(role => role.updates) {
        Shape { width, height } = @shapes[buffer]
        digest = mix(digest, 1)
        y = Int(digest) % height
        scribble_row(edit buffers[buffer][y * width..(y + 1) * width], digest)
      }
    }

    shown.push(buffers[@screen])
  }

  shown
}

pub fn sequence_of(sketches: [Sketch]) -> Sequence { Demo.of(sketches).sequence() }

pub fn least_bytes(sketches: [Sketch]) -> Size { Demo.of(sketches).least_bytes() }

pub fn frames_in_order(sketches: [Sketch], screen: Name, frames: Size) -> List<List<Pixel>> {
  Demo.of(sketches, screen, frames).frames_in_order()
}

// Depends on every pixel that it's given, and draws just one row of each output, so that a stale
// row would show.
fn scribble(frame: Int, inputs: [Picture], edit outputs: [Canvas], salt: Int) {
  var digest = mix(u32(frame), u32(salt))
  for input in inputs { digest = mix_all(digest, input.pixels()) }
  for edit output in outputs {
    digest = mix(digest, 1)
    y = Int(digest) % output.height
    scribble_row(edit output.row(y), digest)
  }
}

fn scribble_row(edit row: [Pixel], digest: u32) {
  for x in 0..row.size { row[x] = mix(mix(digest, u32(x)), row[x]) }
}

fn mix_all(start: u32, pixels: [Pixel]) -> u32 {
  var digest = start
  for pixel in pixels { digest = mix(digest, pixel) }
  digest
}

fn mix(a: u32, b: u32) -> u32 {
  (((a +% 0x9e37_79b9) *% 0x85eb_ca6b) ^ b).rotate_left(13) *% 0xc2b2_ae35
}
