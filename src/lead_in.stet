// Finds the *lead-in* to a start: the passes of earlier frames that have to run, because the frames
// from the start on need their pictures.
//
// It walks back from the start, and keeps a flag for each buffer that says whether the picture that
// it has there is *wanted*. A pass is needed if it writes one that is, and then so are its inputs.

import ./lives { Span, span_of }
import ./sequence { Frames, Sequence, Use }

// Some steps that are needed in each of these frames.
pub data Stretch { span: Span, steps: List<Size> }

// What each step uses and when it runs. The last step shows the frame.
pub type Outline {
  pub readonly uses: List<List<Use>>,
  pub readonly spans: List<Span>,
  buffer_count: Size,
}

pub fn Outline.of(sequence: Sequence, screen: Size, frames: Size?) -> Outline {
  during = sequence.steps.map(step => step.during) + [Frames {}]
  Outline {
    uses: sequence.uses_by_step(screen),
    spans: during.map(of_step => span_of(of_step, frames)),
    buffer_count: sequence.buffers.size,
  }
}

// Returns the stretches with the latest first. Its time doesn't depend on how long the scenes are.
pub fn Outline.lead_in(self, start: Size) -> List<Stretch> {
  var wanted = @wanted_at(start), stretches = List<Stretch>(), end = Int(start)
  while @last_frame_to_write(wanted, end) is some(frame) {
    scene = Span { start: @scene_start(frame), end: frame + 1 }
    @walk_scene(scene, edit wanted, edit stretches)
    end = scene.start
  }

  stretches
}

// A buffer is wanted if its first use from the start on is a read or an update.
fn Outline.wanted_at(self, start: Size) -> List<Bool> {
  var wanted = List.filled(@buffer_count, false)
  var first_used = List.filled(@buffer_count, Int.max_value())
  for step, span in @spans {
    frame = max(span.start, start)
    if frame >= span.end { continue }
    for Use { buffer, access } in @uses[step] {
      if frame < first_used[buffer] {
        (first_used[buffer], wanted[buffer]) = (frame, access is not :overwrite)
      }
    }
  }

  wanted
}

// Returns the last frame before `end` in which a wanted buffer is written.
fn Outline.last_frame_to_write(self, wanted: [Bool], end: Int) -> Int? {
  var found = -1
  for step, span in reverse @spans {
    last = min(span.end, end) - 1
    if last > found and last >= span.start and writes_any(@uses[step], wanted) { found = last }
  }

  if found >= 0 { found } else { none }
}

fn Outline.scene_start(self, frame: Int) -> Int {
  var start = 0
  for span in @spans {
    if span.is_empty() or span.start > frame { continue }
    start = max(start, if span.end <= frame { span.end } else { span.start })
  }

  start
}

// Once a frame leaves the same buffers wanted, all the scene's earlier frames need the same steps.
fn Outline.walk_scene(self, scene: Span, edit wanted: [Bool], edit stretches: List<Stretch>) {
  playing = @steps_in(scene.start)
  var end = scene.end
  while end > scene.start {
    after = copy wanted
    steps = @walk_frame(playing, edit wanted)

    // By now a picture has had time to go through every pass. Buffers that are swapped could take
    // turns at being wanted forever, so from here each stays wanted.
    if scene.end - end >= playing.size {
      for buffer, was_wanted in after { wanted[buffer] = wanted[buffer] or was_wanted }
    }

    start = if wanted == after { scene.start } else { end - 1 }
    if not steps.is_empty() { stretches.push(Stretch { span: Span { start, end }, steps }) }
    end = start
  }
}

fn Outline.steps_in(self, frame: Int) -> List<Size> {
  var steps = List<Size>()
  for step, span in @spans {
    if span.start <= frame < span.end { steps.push(step) }
  }

  steps
}

// Takes `wanted` from the end of a frame to its beginning, and returns the steps that are needed.
fn Outline.walk_frame(self, playing: [Size], edit wanted: [Bool]) -> List<Size> {
  var needed = List<Size>()
  for step in reverse playing {
    if not writes_any(@uses[step], wanted) { continue }
    needed.push(step)

    // A step's reads come first, so a buffer that it reads and overwrites ends up wanted.
    for use in reverse @uses[step] { wanted[use.buffer] = use.access is not :overwrite }
  }

  needed
}

fn writes_any(uses: [Use], wanted: [Bool]) -> Bool {
  uses.any(use => use.access is not :read and wanted[use.buffer])
}
