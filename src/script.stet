// What the scheduler needs of a sequence: the steps that each frame has, and what they use. Each
// frame ends with a step that shows it.

import ./lives { Lives, span_of }
import ./sequence { Frames, Sequence, Use }
import ./sweep { Sweep }

pub type Script {
  // These have an item for each step, and one for showing.
  pub readonly uses: List<List<Use>>,
  pub readonly during: ProofOnly<List<Frames>>,
  pub readonly show_step: u32,
  pub readonly sweep: Sweep,
}
  claim @uses.size == @show_step + 1
    and @during.size == @uses.size
    and @during[@show_step] == Frames {}
  claim @sweep.spans.size == @during.size
  claim every step, frames in @during { @sweep.spans[step] == span_of(frames, none) }

pub fn Script.new(sequence: Sequence, lives: Lives) -> Script {
  proved require lives.uses.size == sequence.steps.size + 1
  claim result.is_for(sequence) and result.uses == lives.uses

  during = sequence.steps.map(step => step.during) + [Frames {}]
  Script {
    sweep: Sweep.new(during.map(frames => span_of(frames, none))),
    show_step: u32(sequence.steps.size),
    uses: lives.uses,
    during: proof_only(during),
  }
}

// Has the sweep's scene be the one that this frame is in. Frames have to come in order.
pub inline fn Script.go_to(edit self, frame: Size) {
  require frame >= @sweep.scene.span.start
  claim @uses == old @uses and @during == old @during
  claim every at, step in @sweep.scene.steps {
    is_next(@during, frame, step_before(@sweep.scene.steps, at), step)
  }

  claim step_before(@sweep.scene.steps, @sweep.scene.steps.size) == @show_step

  if frame >= @sweep.scene.span.end { @sweep.go_to(frame) }
}

pub spec fn Script.is_for(self, sequence: Sequence) -> Bool {
  @show_step == sequence.steps.size
    and every at, step in sequence.steps { @during[at] == step.during }
}

// Whether `step` is the first of a frame's steps that comes after `before`, which may be -1.
pub spec fn is_next(during: [Frames], frame: Int, before: Int, step: Int) -> Bool {
  -1 <= before < step < during.size
    and runs_in(during[step], frame)
    and every between in before + 1..step { not runs_in(during[between], frame) }
}

pub spec fn step_before(steps: [Size], at: Int) -> Int {
  if 0 < at <= steps.size { steps[at - 1] } else { -1 }
}

pub spec fn runs_in(frames: Frames, frame: Int) -> Bool {
  frames.start <= frame and not has_ended(frames, frame)
}

spec fn has_ended(frames: Frames, frame: Int) -> Bool { frames.end is some(end) and end <= frame }
