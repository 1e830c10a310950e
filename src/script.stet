// What the scheduler needs of a sequence: the steps that each frame has, and what they use. Each
// frame ends with a step that shows it.

import ./lives { Lives }
import ./sequence { Frames, Sequence, Use }

// The steps of each frame from `start` up to, but not including, `end`.
pub data Scene { steps: List<u32>, start: Int, end: Int }

pub type Script {
  // These have an item for each step, and one for showing.
  pub readonly uses: List<List<Use>>,
  pub readonly during: List<Frames>,
  pub readonly show_step: u32,
  pub readonly scene: Scene,
}
  claim @uses.size == @show_step + 1
    and @during.size == @uses.size
    and @during[@show_step] == Frames {}
  claim is_scene_of(@during, @scene)

pub fn Script.new(sequence: Sequence, lives: Lives) -> Script {
  proved require lives.uses.size == sequence.steps.size + 1
  claim result.is_for(sequence) and result.uses == lives.uses

  during = sequence.steps.map(step => step.during) + [Frames {}]
  Script {
    scene: scene_at(during, 0),
    show_step: u32(sequence.steps.size),
    uses: lives.uses,
    during,
  }
}

// Has `scene` be the one that this frame is in.
pub inline fn Script.go_to(edit self, frame: Size) {
  claim @uses == old @uses and @during == old @during
  claim every at in 0..@scene.steps.size {
    is_next(@during, frame, step_before(@scene.steps, at), @scene.steps[at])
  }

  claim step_before(@scene.steps, @scene.steps.size) == @show_step

  if not (@scene.start <= frame < @scene.end) { @scene = scene_at(@during, frame) }
}

fn scene_at(during: [Frames], frame: Size) -> Scene {
  proved require during.size > 0 and during[during.size - 1] == Frames {}
  claim is_scene_of(during, result) and result.start <= frame < result.end

  var scene = Scene { steps: [], start: frame, end: Int.max_value() }
  for step, frames in during {
    invariant step_before(scene.steps, scene.steps.size) < step
    invariant every later in step_before(scene.steps, scene.steps.size) + 1..step {
      not runs_in(during[later], frame)
    }

    if frames.start > frame {
      scene.end = min(scene.end, frames.start)
    } else if frames.has(frame) {
      scene.steps.push(u32(step))
      scene.end = min(scene.end, frames.end else scene.end)
    }
  }

  scene
}

pub spec fn Script.is_for(self, sequence: Sequence) -> Bool {
  @show_step == sequence.steps.size
    and every at, step in sequence.steps { @during[at] == step.during }
}

// Whether `step` is the first of a frame's steps that comes after `before`, which may be -1.
pub spec fn is_next(during: [Frames], frame: Int, before: Int, step: Int) -> Bool {
  -1 <= before < step < during.size
    and runs_in(during[step], frame)
    and every between in before + 1..step { not runs_in(during[between], frame) }
}

pub spec fn step_before(steps: [u32], at: Int) -> Int {
  if 0 < at <= steps.size { steps[at - 1] } else { -1 }
}

pub spec fn runs_in(frames: Frames, frame: Int) -> Bool {
  frames.start <= frame and not has_ended(frames, frame)
}

spec fn has_ended(frames: Frames, frame: Int) -> Bool { frames.end is some(end) and end <= frame }

spec fn is_scene_of(during: [Frames], scene: Scene) -> Bool {
  (every frames in during { is_steady(frames, scene) })
    and (every at in 0..scene.steps.size {
      is_next(during, scene.start, step_before(scene.steps, at), scene.steps[at])
    })
    and step_before(scene.steps, scene.steps.size) == during.size - 1
}

// Whether a step runs in all of a scene's frames, or in none.
spec fn is_steady(frames: Frames, scene: Scene) -> Bool {
  frames.start >= scene.end
    or has_ended(frames, scene.start)
    or (frames.start <= scene.start and not has_ended(frames, scene.end - 1))
}
