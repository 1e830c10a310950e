// The terms for frames and scenes that the other modules share.
//
// A *scene* is a run of frames with the same steps, and a *cut* is where one ends and the next
// begins. A step is given by its position in its sequence.

// The frames from `start` up to, but not including, `end`.
pub data Frames { start: Int = 0, end: Int? = none }

pub fn Frames.has(self, frame: Int) -> Bool {
  frame >= @start and not (@end is some(end) and frame >= end)
}

// The frames from `start` up to, but not including, `end`. Unlike a user's `Frames`, all of them
// can be played.
pub data Span { start: Int, end: Int } where 0 <= start <= end

pub fn Span.is_empty(self) -> Bool { @start == @end }

// Returns those of a step's frames that a demo of this length has.
pub fn span_of(during: Frames, frames: Size?) -> Span {
  last = frames else Int.max_value()
  start = during.start.clamp(0, last)
  Span { start, end: (during.end else last).clamp(start, last) }
}

// Takes each step's frames, and returns the steps in the order in which they first run.
pub fn in_order(spans: [Span]) -> List<Size> {
  claim are_in_order(result, spans)

  List<Size>.filled_by(spans.size, step => step).sorted_by(step => spans[step].start)
}

// Some steps that run in each of these frames. With all of the frames' steps, it's a scene.
pub data Stretch { span: Span, steps: List<Size> }

// One step of one frame. The step after the last one shows the frame.
pub spec data Point { frame: Int, step: Int }

pub spec fn Point.is_before(self, other: Point) -> Bool {
  @frame < other.frame or (@frame == other.frame and @step < other.step)
}

pub spec fn runs_in(frames: Frames, frame: Int) -> Bool {
  frames.start <= frame and not has_ended(frames, frame)
}

spec fn has_ended(frames: Frames, frame: Int) -> Bool { frames.end is some(end) and end <= frame }

pub spec fn Span.has(self, frame: Int) -> Bool { @start <= frame < @end }

pub spec fn Span.covers(self, other: Span) -> Bool { @start <= other.start and other.end <= @end }

pub spec fn Span.overlaps(self, other: Span) -> Bool {
  @start < @end and @start < other.end and other.start < @end
}

// Whether these are all the steps, by their first frames and then as they were written.
pub spec fn are_in_order(steps: [Size], spans: [Span]) -> Bool {
  (every step in steps { step < spans.size })
    and (every step in 0..spans.size {
      any other in steps { other == step }
    })
    and every later in 0..steps.size {
      every earlier in 0..later {
        spans[steps[earlier]].start < spans[steps[later]].start
          or (spans[steps[earlier]].start == spans[steps[later]].start
            and steps[earlier] < steps[later])
      }
    }
}

pub spec fn has_step(steps: [Size], step: Int) -> Bool {
  any other in steps { other == step }
}

pub spec fn Stretch.is_in_order(self) -> Bool {
  every later in 0..@steps.size {
    every earlier in 0..later { @steps[earlier] < @steps[later] }
  }
}
