// The plain model of a demo, which tests compare the runtime with: its frames if the passes run in
// order, and its memory by a plain count of pictures.

import ./picture { Pixel, Shape }
import ./sketches { Demo, Role, mix, mix_all, scribble_row }

// Runs the passes one after another, with one list for each buffer, and returns each frame.
pub fn frames_in_order(demo: Demo) -> List<List<Pixel>> {
  var buffers = demo.shapes.map(shape => List.filled(shape.width * shape.height, Pixel(0)))
  var shown = List<List<Pixel>>()
  for frame in 0..demo.frames {
    for at, pass in demo.passes {
      if not pass.runs_in(frame) { continue }
      var digest = mix(u32(frame), u32(at))
      for buffer in pass.buffers(role => role.reads) { digest = mix_all(digest, buffers[buffer]) }

      overwritten = pass.buffers(role => role.overwrites)
      for buffer in overwritten { buffers[buffer].fill(0) }
      for buffer in overwritten + pass.buffers(role => role.updates) {
        Shape { width, height } = demo.shapes[buffer]
        digest = mix(digest, 1)
        y = Int(digest) % height
        scribble_row(edit buffers[buffer][y * width..(y + 1) * width], digest)
      }
    }

    shown.push(buffers[demo.screen])
  }

  shown
}

// What the passes of these frames do with a buffer, in order, if they list it.
fn roles_in(demo: Demo, buffer: Int, start: Int, end: Int) -> List<Role> {
  var roles = List<Role>()
  for frame in start..min(end, demo.frames) {
    for pass in demo.passes {
      if pass.runs_in(frame) and pass.roles[buffer] is not :ignore {
        roles.push(pass.roles[buffer])
      }
    }
  }

  roles
}

// How many times a buffer counts in a frame, as the README words it.
pub fn count_of(demo: Demo, buffer: Int, frame: Int) -> Int {
  if frame >= demo.frames { return 0 }
  roles = roles_in(demo, buffer, frame, frame + 1)
  if roles.has(:zoom) { return 2 }
  is_carried = roles_in(demo, buffer, 0, frame).any(role => role.overwrites or role.updates)
    and roles_in(demo, buffer, frame + 1, demo.frames).first() is some(next)
    and (next.reads or next.updates)
  Int(buffer == demo.screen or not roles.is_empty() or is_carried)
}

pub fn counted_in(demo: Demo, frame: Int) -> List<Int> {
  List
    .filled_by(demo.shapes.size, buffer => buffer)
    .filter(buffer => count_of(demo, buffer, frame) > 0)
}

pub fn bytes_in(demo: Demo, frame: Int) -> Int {
  counted_in(demo, frame)
    .sum(buffer => count_of(demo, buffer, frame) * 4 * demo.shapes[buffer].area())
}

// The smallest budget, as the README words it.
pub fn least_bytes(demo: Demo) -> Size {
  List.filled_by(demo.frames, frame => bytes_in(demo, frame)).max() else 0
}

// Returns where the run of frames with this one's passes starts and ends.
pub fn scene_around(demo: Demo, frame: Int) -> (Int, Int) {
  alike = List
    .filled_by(demo.frames, other => other)
    .filter(other => demo.passes.all(pass => pass.runs_in(other) == pass.runs_in(frame)))
  var start = frame, end = frame
  while alike.has(start - 1) { start -= 1 }
  while alike.has(end) { end += 1 }
  (start, end)
}

// Returns the most pictures of a buffer that any `in_flight` frames in a row read or write, from
// `start` up to `end`. A buffer that's zoomed there has room for the picture from before them.
pub fn pictures_at_once(demo: Demo, buffer: Size, in_flight: Size, start: Int, end: Int) -> Size {
  is_zoomed = roles_in(demo, buffer, start, end).has(:zoom)
  var most = 0
  for first in start..end {
    var newest = 0, used = Set<Int>()
    if is_zoomed { used.add(newest) }
    for frame in first..min(first + in_flight, end) {
      for role in roles_in(demo, buffer, frame, frame + 1) {
        if role.overwrites { newest += 1 }
        used.add(newest)
      }

      if buffer == demo.screen { used.add(newest) }
    }

    most = max(most, used.size)
  }

  most
}

// The most copies of a buffer that the frames from `start` up to `cut` may keep from a later scene,
// together with any more that it takes for that scene to count `later`, and have these spares.
pub fn copies_kept(
  demo: Demo,
  buffer: Size,
  start: Int,
  cut: Int,
  later: Int = 0,
  spares: Int = 0,
) -> Int {
  var copies = 0, pictures = 0, counted = 0
  for frame in start..cut {
    if count_of(demo, buffer, frame) == 0 {
      (copies, pictures, counted) = (copies + max(pictures, counted), 0, 0)
    }

    counted = max(counted, count_of(demo, buffer, frame))
    for role in roles_in(demo, buffer, frame, frame + 1) {
      pictures = max(pictures, Int(role is not :overwrite)) + Int(role.overwrites)
    }

    pictures = max(pictures, Int(buffer == demo.screen))
  }

  copies + max(pictures, counted + spares) + max(later - counted, 0)
}

pub fn copies_at_cut(demo: Demo, buffer: Size, start: Int, cut: Int, spares: Int = 0) -> Int {
  copies_kept(demo, buffer, start, cut, count_of(demo, buffer, cut), spares)
}

pub fn bytes_of(demo: Demo, copies: fn(Size) -> Int) -> Int {
  List.filled_by(demo.shapes.size, buffer => copies(buffer) * 4 * demo.shapes[buffer].area()).sum()
}

// What the scene of this frame could use by itself, with what's carried through it.
pub fn usable_bytes(demo: Demo, frame: Int, in_flight: Size) -> Size {
  (start, end) = scene_around(demo, frame)
  counted_in(demo, frame).sum(buffer => {
    4 * demo.shapes[buffer].area() * max(1, pictures_at_once(demo, buffer, in_flight, start, end))
  })
}

// A budget with room for all the scenes that are ever in flight together, each with its spares.
pub fn roomy_bytes(demo: Demo, in_flight: Size) -> Size {
  starts = List.filled_by(demo.frames, frame => scene_around(demo, frame).0)
  usable = starts.map(start => usable_bytes(demo, start, in_flight))
  together = List.filled_by(demo.frames, first => {
    Set.of(starts[first..].first_items(in_flight)).keys().sum(start => usable[start])
  })

  together.max() else 0
}
