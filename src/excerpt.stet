// What's really played of a demo: the lead-in, and then the frames from the start on.
//
// It's a sequence of its own, whose frames count from 0 and have no gaps. So frames that are left
// out cost nothing, and those that remain overlap and share the budget as any others do.

part proofs/excerpt, proofs/excerpt_budget

import ./lead_in { Point, Selection, does_at, feeds, go_back, is_in, runs_at }
import ./lives { Lives, Span }
import ./needs
import ./script { runs_in }
import ./sequence { Cue, Frames, Sequence, Step }
import ./sweep { Stretch, has_step }

pub data Excerpt {
  sequence: Sequence,
  frames: Size,
  numbering: Numbering,
  // There's one for each of its steps.
  cues: ProofOnly<List<Cue>> = proof_only([]),
}

// From this frame of an excerpt on, this many of the demo's frames have been left out.
data Jump { frame: Size, skipped: Size }

// Says which of the demo's frames each of an excerpt's is. The first `lead_in` aren't shown.
pub type Numbering {
  pub readonly lead_in: Size = 0,
  jumps: List<Jump> = [],
  start: Size,
  // The number of each frame of the lead-in.
  numbers: ProofOnly<List<Int>> = proof_only([]),
}
  claim @numbers.size == @lead_in and @lead_in <= @start
  claim every frame, number in @numbers {
    0 <= number < @start and every earlier in 0..frame { @numbers[earlier] < number }
  }
  claim every at, jump in @jumps {
    jump.frame <= @lead_in and every frame, number in @numbers {
      if jump.frame <= frame < (@jumps.get(at + 1)?.frame else @lead_in) {
        number == frame + jump.skipped
      }
    }
  }

pub inline fn Numbering.number_of(self, frame: Size) -> Size {
  claim result == @number(frame)

  if frame >= @lead_in { return @start + (frame - @lead_in) }
  frame + @jumps[@jumps.partition_point(jump => jump.frame <= frame) - 1].skipped
}

// Adds some of the demo's frames to the lead-in, and returns where they come in the excerpt.
fn Numbering.add(edit self, span: Span) -> Span {
  proved require span.end <= @start and every number in @numbers { number < span.start }
  claim result.start == old @lead_in and result.end == @lead_in and @start == old @start
  claim @numbers == old @numbers + range_list(span.start, span.end)

  first = @lead_in
  @jumps.push(Jump { frame: first, skipped: span.start - first })
  @lead_in += span.end - span.start
  @numbers = proof_only(@numbers + range_list(span.start, span.end))
  Span { start: first, end: @lead_in }
}

// With no number of frames, the demo is as long as a frame's number allows.
pub fn Excerpt.of(demo: Sequence, screen: Size, frames: Size?, start: Size) -> Excerpt {
  // The frames after the lead-in are just those from the start on, in order and once each.
  spec first = result.numbering.lead_in
  claim result.frames - first == max((frames else Size.largest()) - start, 0)
  claim every frame in first..result.frames {
    result.numbering.number(frame) == start + frame - first
  }

  claim result.numbering.number(result.frames) == (frames else Size.largest())

  // Each picture that's used or shown is drawn by the same pass as in the whole demo.
  claim result.is_part_of(demo)
  claim result.has_its_frames(demo, screen) and result.has_its_inputs(demo)

  end = frames else Size.largest()
  shown = Span { start: min(start, end), end }
  stretches = lead_in.find(demo, screen, shown)

  // For each step, these are the excerpt's frames in which it runs.
  var runs = List.filled(demo.steps.size, List<Span>())
  numbering = add_lead_in(edit runs, stretches, shown.start)
  skipped = shown.start - numbering.lead_in
  add_shown(edit runs, demo.steps, shown, skipped)
  cues = cues_of(runs)
  excerpt = Excerpt {
    sequence: demo.recut(cues),
    frames: end - skipped,
    numbering,
    cues: proof_only(cues),
  }

  proof has_selection(excerpt, demo, runs, Selection {
    steps: demo.steps,
    screen,
    shown,
    stretches,
  })

  excerpt
}

fn add_lead_in(edit runs: [List<Span>], stretches: [Stretch], start: Size) -> Numbering {
  proved require go_back(stretches, 0, start) and every spans in runs { spans.is_empty() }
  claim result.start == start and every spans in runs { are_runs(spans, result.lead_in) }
  claim every point: Point {
    has_point(runs, point) == result.leads_in_with(stretches, point)
  }

  claim every stretch in stretches {
    every number in stretch.span.start..stretch.span.end { result.has(number) }
  }

  var numbering = Numbering { start }
  for at, stretch in reverse stretches {
    invariant numbering.start == start
      and every spans in runs { are_runs(spans, numbering.lead_in) }
    invariant every number in numbering.numbers {
      at < stretches.size and number < stretches[at].span.end
    }

    invariant every point: Point {
      has_point(runs, point) == numbering.leads_in_with(stretches, point)
    }

    invariant every done in at..stretches.size {
      every number in stretches[done].span.start..stretches[done].span.end { numbering.has(number) }
    }

    add_runs(edit runs, stretch.steps, numbering.add(stretch.span))
  }

  numbering
}

fn add_runs(edit runs: [List<Span>], steps: [Size], span: Span) {
  proved require steps.all_distinct(step => step)
    and every spans in runs { are_runs(spans, span.start) }
  claim every spans in runs { are_runs(spans, span.end) }
  claim every point: Point {
    has_point(runs, point)
      == (has_point(old runs, point) or (span.has(point.frame) and has_step(steps, point.step)))
  }

  for done, step in steps {
    invariant every other, spans in runs {
      has_step(steps[..done], other) or spans == (old runs)[other]
    }

    add_run(edit runs[step], span)
  }
}

fn add_shown(edit runs: [List<Span>], steps: [Step], shown: Span, skipped: Size) {
  proved require runs.size == steps.size
    and every spans in runs { are_runs(spans, shown.start - skipped) }
  claim every spans in runs { are_runs(spans, shown.end - skipped) }
  claim every point: Point {
    frame = point.frame + skipped
    has_point(runs, point)
      == (has_point(old runs, point)
        or (shown.has(frame) and runs_at(steps, Point { ..point, frame })))
  }

  for at, Step { during, .. } in steps {
    (from, to) = (max(during.start, shown.start), min(during.end else shown.end, shown.end))
    if from < to {
      add_run(edit runs[at], Span { start: from - skipped, end: to - skipped })
    }
  }
}

// Runs that touch are joined, since each cut takes time for each of a sequence's steps.
fn add_run(edit runs: List<Span>, span: Span) {
  proved require are_runs(runs, span.start)
  claim are_runs(runs, span.end)
  claim every frame: Int {
    has_frame(runs, frame) == (has_frame(old runs, frame) or span.has(frame))
  }

  if runs.last() is some(last) and last.end == span.start {
    runs[runs.size - 1] = Span { ..last, end: span.end }
  } else {
    runs.push(span)
  }
}

fn cues_of(runs: [List<Span>]) -> List<Cue> {
  proved require every spans in runs { are_runs(spans, Int.max_value()) }
  claim are_in_order(result)
  claim every point: Point {
    has_point(runs, point) == any cue in result { is_cue_of(cue, point) }
  }

  var cues = List<Cue>()
  for step, spans in runs {
    for Span { start, end } in spans { cues.push(Cue { step, during: Frames { start, end } }) }
  }

  cues
}
