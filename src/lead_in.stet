// Finds the *lead-in* to a start: the passes of earlier frames that have to run, because the frames
// from the start on need their pictures.
//
// It walks back from the start, and keeps a flag for each buffer that says whether the picture that
// it has there is *wanted*. A pass is needed if it writes one that is, and then so are its inputs.

import ./lives { Span }
import ./sequence { Sequence, Step, Use }

// Some steps that run in each of these frames.
pub data Stretch { span: Span, steps: List<Size> }

// Returns the stretches with the latest first. Its time doesn't depend on how long the scenes are.
pub fn find(demo: Sequence, screen: Size, shown: Span) -> List<Stretch> {
  var wanted = wanted_by(demo, screen, shown), stretches = List<Stretch>(), end = shown.start
  while last_frame_to_write(demo.steps, wanted, end) is some(frame) {
    scene = scene_up_to(demo.steps, frame)
    end = scene.span.end
    while end > scene.span.start {
      stretch = walk_stretch(demo.steps, scene, end, edit wanted)
      end = stretch.span.start
      if not stretch.steps.is_empty() { stretches.push(stretch) }
    }
  }

  stretches
}

// A buffer is wanted if its first use in these frames is to be read, updated or shown.
fn wanted_by(demo: Sequence, screen: Size, shown: Span) -> List<Bool> {
  var wanted = List.filled(demo.buffers.size, false)
  var first_used = List.filled(demo.buffers.size, shown.end)
  for step in demo.steps {
    frame = max(step.during.start, shown.start)
    if not step.during.has(frame) { continue }
    for Use { buffer, access } in step.uses {
      if frame < first_used[buffer] {
        (first_used[buffer], wanted[buffer]) = (frame, access is not :overwrite)
      }
    }
  }

  if shown.start < first_used[screen] { wanted[screen] = true }
  wanted
}

// Returns the last frame before `end` in which a wanted buffer is written.
fn last_frame_to_write(steps: [Step], wanted: [Bool], end: Int) -> Int? {
  var found = -1
  for step in reverse steps {
    if step.during.start >= end { continue }
    until = min(step.during.end else end, end)
    if until > max(found + 1, step.during.start) and writes_any(step.uses, wanted) {
      found = until - 1
    }
  }

  if found >= 0 { found } else { none }
}

// Returns this frame's scene, without its later frames.
fn scene_up_to(steps: [Step], frame: Int) -> Stretch {
  var start = 0, playing = List<Size>()
  for at, Step { during, .. } in steps {
    if during.has(frame) {
      playing.push(at)
      start = max(start, during.start)
    } else if during.end is some(end) and during.start < end <= frame {
      start = max(start, end)
    }
  }

  Stretch { span: Span { start, end: frame + 1 }, steps: playing }
}

// Takes `wanted` back through the frame before `end`. If that leaves the same buffers wanted, all
// of the scene's earlier frames need the same steps, and so are in the same stretch.
fn walk_stretch(steps: [Step], scene: Stretch, end: Int, edit wanted: [Bool]) -> Stretch {
  after = copy wanted
  needed = walk_frame(steps, scene, edit wanted)

  // By now a picture has had time to go through every pass. Buffers that are swapped could take
  // turns at being wanted forever, so from here each stays wanted.
  if scene.span.end - end > scene.steps.size {
    for buffer, was_wanted in after { wanted[buffer] = wanted[buffer] or was_wanted }
  }

  start = if wanted == after { scene.span.start } else { end - 1 }
  Stretch { span: Span { start, end }, steps: needed }
}

// Takes `wanted` from the end of a frame to its beginning, and returns the steps that are needed.
fn walk_frame(steps: [Step], scene: Stretch, edit wanted: [Bool]) -> List<Size> {
  var needed = List<Size>()
  for step in reverse scene.steps {
    if not writes_any(steps[step].uses, wanted) { continue }
    needed.push(step)
    want_inputs(steps[step].uses, edit wanted)
  }

  needed
}

// A step's reads come first, so a buffer that it reads and overwrites ends up wanted.
fn want_inputs(uses: [Use], edit wanted: [Bool]) {
  for use in reverse uses { wanted[use.buffer] = use.access is not :overwrite }
}

fn writes_any(uses: [Use], wanted: [Bool]) -> Bool {
  uses.any(use => use.access is not :read and wanted[use.buffer])
}
