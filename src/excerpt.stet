// What's really played of a demo: the lead-in, and then the frames from the start on.
//
// It's a sequence of its own, whose frames count from 0 and have no gaps. So frames that are left
// out cost nothing, and those that remain overlap and share the budget as any others do.

import ./lead_in
import ./lives { Span }
import ./sequence { Cue, Frames, Sequence, Step }

pub data Excerpt { sequence: Sequence, frames: Size, numbering: Numbering }

// From this frame of an excerpt on, this many of the demo's frames have been left out.
data Jump { frame: Size, skipped: Size }

// Says which of the demo's frames each of an excerpt's is. The first `lead_in` aren't shown.
pub type Numbering { pub readonly lead_in: Size = 0, jumps: List<Jump> = [], start: Size }

pub inline fn Numbering.number_of(self, frame: Size) -> Size {
  if frame >= @lead_in { return @start + (frame - @lead_in) }
  frame + @jumps[@jumps.partition_point(jump => jump.frame <= frame) - 1].skipped
}

// Adds some of the demo's frames to the lead-in, and returns where they come in the excerpt.
fn Numbering.add(edit self, span: Span) -> Span {
  first = @lead_in
  @jumps.push(Jump { frame: first, skipped: span.start - first })
  @lead_in += span.end - span.start
  Span { start: first, end: @lead_in }
}

// With no number of frames, the demo is as long as a frame's number allows.
pub fn Excerpt.of(demo: Sequence, screen: Size, frames: Size?, start: Size) -> Excerpt {
  end = frames else Size.largest()
  first = min(start, end)

  // For each step, these are the excerpt's frames in which it runs.
  var runs = List.filled(demo.steps.size, List<Span>()), numbering = Numbering { start: first }
  for stretch in reverse lead_in.find(demo, screen, Span { start: first, end }) {
    span = numbering.add(stretch.span)
    for step in stretch.steps { add_run(edit runs[step], span) }
  }

  skipped = first - numbering.lead_in
  for at, Step { during, .. } in demo.steps {
    (from, to) = (max(during.start, first), min(during.end else end, end))
    if from < to {
      add_run(edit runs[at], Span { start: from - skipped, end: to - skipped })
    }
  }

  Excerpt { sequence: demo.recut(cues_of(runs)), frames: end - skipped, numbering }
}

// Runs that touch are joined, since each cut takes time for each of a sequence's steps.
fn add_run(edit runs: List<Span>, span: Span) {
  if runs.last() is some(last) and last.end == span.start {
    runs[runs.size - 1] = Span { ..last, end: span.end }
  } else {
    runs.push(span)
  }
}

fn cues_of(runs: [List<Span>]) -> List<Cue> {
  var cues = List<Cue>()
  for step, spans in runs {
    for Span { start, end } in spans { cues.push(Cue { step, during: Frames { start, end } }) }
  }

  cues
}
