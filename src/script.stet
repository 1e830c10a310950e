// What the scheduler needs of a sequence: the steps that each frame has, and what they use. Each
// frame ends with a step that shows it.

import ./excerpt { Excerpt }
import ./frames { Frames, Point, Span, Stretch, has_step, runs_in, span_of }
import ./lives { LifeUse }
import ./roster { Roster, keeps_first_frame }
import ./sequence { Sequence }
import ./sweep { Sweep }

// A step runs in each of its frames, unless the roster skips it. The last step is the showing.
pub data Timetable { during: ProofOnly<List<Frames>>, roster: Roster }

pub type Script {
  // There's an item for each step, and one for showing.
  pub readonly uses: List<List<LifeUse>>,
  pub readonly show_step: u32,
  pub readonly timetable: Timetable,
  sweep: Sweep,
  // The steps of the last frame that it went to, and of those after it that have the same.
  pub readonly stretch: Stretch = Stretch { span: Span { start: 0, end: 0 }, steps: [] },
}
  claim @uses.size == @show_step + 1
    and @timetable.during.size == @uses.size
    and @timetable.during[@show_step] == Frames {}
  claim every step, frames in @timetable.during {
    keeps_first_frame(@timetable.roster, step, frames)
  }
  claim @timetable.roster.step_count() <= @show_step and @timetable.is_followed_by(@sweep, @stretch)

pub fn Script.new(excerpt: Excerpt) -> Script {
  proved require excerpt.is_playable()
  claim result.is_for(excerpt.sequence, excerpt.roster) and result.uses == excerpt.lives.uses

  steps = excerpt.sequence.steps
  during = steps.map(step => step.during) + [Frames {}]
  Script {
    uses: excerpt.lives.uses,
    show_step: u32(steps.size),
    timetable: Timetable { during: proof_only(during), roster: excerpt.roster },
    sweep: Sweep.new(during.map(frames => span_of(frames, none))),
  }
}

// Has `stretch` be the one that this frame is in. Frames have to come in order.
pub inline fn Script.go_to(edit self, frame: Size) {
  require frame >= @stretch.span.start
  claim @uses == old @uses and identical(@timetable, old @timetable)
  claim every at, step in @stretch.steps {
    is_next(@timetable, frame, step_before(@stretch.steps, at), step)
  }

  claim step_before(@stretch.steps, @stretch.steps.size) == @show_step

  if frame >= @stretch.span.end { @begin_stretch(frame) }
  prove @timetable.has(Point { frame, step: @show_step })
}

fn Script.begin_stretch(edit self, frame: Size) {
  proved require frame >= @stretch.span.end
  claim @uses == old @uses and identical(@timetable, old @timetable) and @stretch.span.has(frame)

  @sweep.go_to(frame)
  @stretch = @timetable.roster.narrow(@sweep.scene, frame)
}

pub spec fn Script.is_for(self, sequence: Sequence, roster: Roster) -> Bool {
  @show_step == sequence.steps.size
    and identical(@timetable.roster, roster)
    and every at, step in sequence.steps { @timetable.during[at] == step.during }
}

spec fn Timetable.has(self, point: Point) -> Bool {
  0 <= point.step < @during.size
    and runs_in(@during[point.step], point.frame)
    and not @roster.skips(point)
}

// Whether the sweep is of its steps, and the stretch has just those that run in its frames.
spec fn Timetable.is_followed_by(self, sweep: Sweep, stretch: Stretch) -> Bool {
  opaque

  sweep.spans.size == @during.size
    and (every step, frames in @during { sweep.spans[step] == span_of(frames, none) })
    and sweep.scene.span.start <= stretch.span.end
    and stretch.is_in_order()
    and every point: Point {
      if stretch.span.has(point.frame) { has_step(stretch.steps, point.step) == @has(point) }
    }
}

// Whether `step` is the first of a frame's steps that comes after `before`, which may be -1.
pub spec fn is_next(timetable: Timetable, frame: Int, before: Int, step: Int) -> Bool {
  -1 <= before < step
    and timetable.has(Point { frame, step })
    and every between in before + 1..step { not timetable.has(Point { frame, step: between }) }
}

pub spec fn step_before(steps: [Size], at: Int) -> Int {
  if 0 < at <= steps.size { steps[at - 1] } else { -1 }
}
