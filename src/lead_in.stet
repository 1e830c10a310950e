// Finds the *lead-in* to a start: the passes of earlier frames that have to run, because the frames
// from the start on need their pictures.
//
// It walks back from the start, and keeps a flag for each buffer that says whether the picture that
// it has there is *wanted*. A pass is needed if it writes one that is, and then so are its inputs.

part proofs/lead_in

import ./frames { Frames, Point, Span, Stretch, has_step, span_of }
import ./roster { Roster }
import ./sequence {
  Sequence, Step, Use, are_allowed, does_at, feeds, has_use, is_left_alone, runs_at,
}
import ./sweep { Sweep }

// Its time doesn't depend on how long the scenes are.
pub fn find(demo: Sequence, screen: Size, shown: Span) -> Roster {
  claim is_roster_of(result, demo.steps, 0, shown.start)

  // No picture that's needed is lost.
  claim Selection { steps: demo.steps, screen, shown, roster: result }.is_complete_from(0)

  start = Size(shown.start)
  var wanted = wanted_by(demo, screen, shown)
  var roster = Roster.new(demo.steps.size)
  var end = shown.start
  var rewind = Sweep.new(demo.steps.map(step => counted_back(step.during, start)))
  while scene_before(edit rewind, demo.steps, wanted, start) is some(scene) {
    invariant goes_back_through(rewind, demo.steps, start) and rewind.scene.span.end == start - end

    // Each picture that's needed so far is drawn by a pass that has been found, or is wanted.
    invariant Selection { steps: demo.steps, screen, shown, roster }.is_complete_from(end)
      and Selection { steps: demo.steps, screen, shown, roster }.wants(wanted, end)

    end = scene.span.end
    while end > scene.span.start {
      invariant end <= scene.span.end and is_roster_of(roster, demo.steps, end, start)

      // Both hold between a scene's stretches too.
      invariant Selection { steps: demo.steps, screen, shown, roster }.is_complete_from(end)
        and Selection { steps: demo.steps, screen, shown, roster }.wants(wanted, end)

      spec later = Selection { steps: demo.steps, screen, shown, roster }
      spec after = wanted
      stretch = walk_stretch(demo.steps, scene, end, edit wanted)
      spec walk = FrameWalk {
        steps: demo.steps,
        playing: scene.steps,
        needed: stretch.steps,
        after,
      }

      end = stretch.span.start
      if not stretch.steps.is_empty() { roster.add(stretch) }
      proof add_stretch(later, Selection { ..later, roster }, scene, stretch.span, walk, wanted)
    }
  }

  roster
}

// A buffer is wanted if its first use in these frames is to be read, updated or shown.
fn wanted_by(demo: Sequence, screen: Size, shown: Span) -> List<Bool> {
  claim Selection { steps: demo.steps, screen, shown, roster: Roster.new(0) }.wants(
    result, shown.start,
  )

  var wanted = List.filled(demo.buffers.size, false)
  var first_used = List.filled(demo.buffers.size, shown.end)
  for done, step in demo.steps {
    invariant every buffer, first in first_used {
      first <= shown.end and is_first_use(demo.steps, done, shown, buffer, first, wanted[buffer])
    }

    frame = max(step.during.start, shown.start)
    if step.during.has(frame) { note_uses(step.uses, frame, edit first_used, edit wanted) }
  }

  if shown.start < first_used[screen] { wanted[screen] = true }
  wanted
}

fn note_uses(uses: [Use], frame: Int, edit first_used: [Int], edit wanted: [Bool]) {
  proved require are_allowed(uses) and wanted.size == first_used.size
  claim every buffer, earlier in old first_used {
    if frame < earlier and has_use(uses, buffer, :list) {
      first_used[buffer] == frame and wanted[buffer] == has_use(uses, buffer, :need)
    } else {
      first_used[buffer] == earlier and wanted[buffer] == (old wanted)[buffer]
    }
  }

  for Use { buffer, access } in uses {
    if frame < first_used[buffer] {
      (first_used[buffer], wanted[buffer]) = (frame, access is not :overwrite)
    }
  }
}

// Returns a step's frames before the start, numbered back from there, so that the last is 0.
fn counted_back(during: Frames, start: Size) -> Span {
  claim is_counted_back(result, during, start)

  span = span_of(during, start)
  Span { start: start - span.end, end: start - span.start }
}

// Goes back to the next frame that writes a wanted buffer, and returns its scene up to there.
fn scene_before(edit rewind: Sweep, steps: [Step], wanted: [Bool], start: Size) -> Stretch? {
  proved require goes_back_through(rewind, steps, start)
  spec end = start - old rewind.scene.span.end
  claim goes_back_through(rewind, steps, start)
  claim writes_nothing_in(steps, wanted, result?.span.end else 0, end)
  claim if result is some(scene) {
    is_scene_of(scene, steps)
      and scene.span.start < scene.span.end <= end
      and rewind.scene.span.end == start - scene.span.start
  }

  frame = try rewind.next_frame_with(step => writes_any(steps[step].uses, wanted))
  rewind.go_to(frame)
  Stretch { span, steps: playing } = rewind.scene
  Stretch { span: Span { start: start - span.end, end: start - span.start }, steps: playing }
}

// Takes `wanted` back through the frame before `end`. If that leaves the same buffers wanted, all
// of the scene's earlier frames need the same steps, and so are in the same stretch.
fn walk_stretch(steps: [Step], scene: Stretch, end: Int, edit wanted: [Bool]) -> Stretch {
  proved require scene.is_in_order() and every step in steps { are_allowed(step.uses) }
  claim FrameWalk {
    steps,
    playing: scene.steps,
    needed: result.steps,
    after: old wanted,
  }.has_reached(0, wanted)

  claim result.steps.all_distinct(step => step)
  claim every step in result.steps { has_step(scene.steps, step) }
  claim result.span.end == end
    and result.span.start == if wanted == old wanted { scene.span.start } else { end - 1 }

  // Only these can change, and the demo may have far more.
  listed = buffers_of(steps, scene)
  after = listed.map(buffer => wanted[buffer])
  needed = walk_frame(steps, scene, edit wanted)

  // By now a picture has had time to go through every pass. Buffers that are swapped could take
  // turns at being wanted forever, so from here each stays wanted.
  if scene.span.end - end > scene.steps.size {
    for at, buffer in listed { wanted[buffer] = wanted[buffer] or after[at] }
  }

  is_steady = every at, buffer in listed { wanted[buffer] == after[at] }
  start = if is_steady { scene.span.start } else { end - 1 }
  Stretch { span: Span { start, end }, steps: needed }
}

fn buffers_of(steps: [Step], scene: Stretch) -> List<Size> {
  claim every buffer: Size {
    result.has(buffer) or not is_listed_by(steps, scene.steps, buffer)
  }

  var buffers = List<Size>()
  for step in scene.steps {
    for use in steps[step].uses { buffers.push(use.buffer) }
  }

  buffers
}

// Takes `wanted` from the end of a frame to its beginning, and returns the steps that are needed.
fn walk_frame(steps: [Step], scene: Stretch, edit wanted: [Bool]) -> List<Size> {
  proved require scene.is_in_order() and every step in steps { are_allowed(step.uses) }
  claim FrameWalk { steps, playing: scene.steps, needed: result, after: old wanted }.has_reached(
    0,
    wanted,
  )
  claim result.all_distinct(step => step)
  claim every step in result { has_step(scene.steps, step) }
  claim every buffer, was_wanted in old wanted {
    wanted[buffer] == was_wanted or is_listed_by(steps, scene.steps, buffer)
  }

  var needed = List<Size>()
  for step in reverse scene.steps {
    if not writes_any(steps[step].uses, wanted) { continue }
    needed.push(step)
    want_inputs(steps[step].uses, edit wanted)
  }

  needed
}

// A step's reads come first, so a buffer that it reads and overwrites ends up wanted.
fn want_inputs(uses: [Use], edit wanted: [Bool]) {
  proved require are_allowed(uses)
  claim every buffer: Size {
    is_wanted(wanted, buffer)
      == (has_use(uses, buffer, :need)
        or (is_wanted(old wanted, buffer) and not has_use(uses, buffer, :write)))
  }

  for use in reverse uses { wanted[use.buffer] = use.access is not :overwrite }
}

// The sweep's claims call this, so it mustn't be able to panic.
fn writes_any(uses: [Use], wanted: [Bool]) -> Bool {
  uses.any(use => use.access is not :read and wanted.get(use.buffer) == true)
}
