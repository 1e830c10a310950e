// What's really played of a demo: the lead-in, and then the frames from the start on.
//
// It's a sequence of its own, whose frames count from 0 and have no gaps. So frames that are left
// out cost nothing, and those that remain overlap and share the budget as any others do.
//
// Each step lasts from the first frame that needs it to the last, and is skipped in any between
// that don't. So an excerpt has no more steps than its demo, however often they come and go.

part proofs/excerpt, proofs/excerpt_budget

import ./frames { Frames, Point, Span, runs_in }
import ./lead_in { Selection, is_roster_of }
import ./lives { Lives }
import ./needs
import ./roster { Roster, keeps_first_frames }
import ./sequence { Sequence, Step, does_at, feeds, is_left_alone, runs_at }

pub data Excerpt {
  sequence: Sequence,
  screen: Size,
  frames: Size,
  lives: Lives,
  numbering: Numbering,
  // The passes of the lead-in. One that it skips doesn't run, but its buffers count.
  roster: Roster,
}

// From this frame of an excerpt on, this many of the demo's frames have been left out.
data Jump { frame: Size, skipped: Size }

// Says which of the demo's frames each of an excerpt's is. The first `lead_in` aren't shown.
pub type Numbering {
  pub readonly lead_in: Size = 0,
  jumps: List<Jump> = [],
  start: Size,
  // The number of each frame of the lead-in.
  numbers: ProofOnly<List<Int>> = proof_only([]),
}
  claim @numbers.size == @lead_in and @lead_in <= @start
  claim every frame, number in @numbers {
    0 <= number < @start and every earlier in 0..frame { @numbers[earlier] < number }
  }
  claim every at, jump in @jumps {
    jump.frame <= @lead_in and every frame, number in @numbers {
      if jump.frame <= frame < (@jumps.get(at + 1)?.frame else @lead_in) {
        number == frame + jump.skipped
      }
    }
  }

pub inline fn Numbering.number_of(self, frame: Size) -> Size {
  claim result == @number(frame)

  if frame >= @lead_in { return @start + (frame - @lead_in) }
  frame + @jumps[@jumps.partition_point(jump => jump.frame <= frame) - 1].skipped
}

// Adds some of the demo's frames to the lead-in, and returns where they come in the excerpt.
fn Numbering.add(edit self, span: Span) -> Span {
  proved require span.end <= @start and every number in @numbers { number < span.start }
  claim result.start == old @lead_in and result.end == @lead_in and @start == old @start
  claim @numbers == old @numbers + range_list(span.start, span.end)

  first = @lead_in
  @jumps.push(Jump { frame: first, skipped: span.start - first })
  @lead_in += span.end - span.start
  @numbers = proof_only(@numbers + range_list(span.start, span.end))
  Span { start: first, end: @lead_in }
}

// With no number of frames, the demo is as long as a frame's number allows.
pub fn Excerpt.of(demo: Sequence, screen: Size, frames: Size?, start: Size) -> Excerpt {
  // The frames after the lead-in are just those from the start on, in order and once each.
  spec first = result.numbering.lead_in
  claim result.frames - first == max((frames else Size.largest()) - start, 0)
  claim every frame in first..result.frames {
    result.numbering.number(frame) == start + frame - first
  }

  claim result.numbering.number(result.frames) == (frames else Size.largest())

  // Each picture that's used or shown is drawn by the same pass as in the whole demo.
  claim result.is_part_of(demo) and result.screen == screen and result.is_playable()
  claim result.has_its_frames(demo, screen) and result.has_its_inputs(demo)

  end = frames else Size.largest()
  shown = Span { start: min(start, end), end }
  var roster = lead_in.find(demo, screen, shown)
  spec selection = Selection { steps: demo.steps, screen, shown, roster }
  numbering = close_gaps(edit roster, shown.start)
  skipped = shown.start - numbering.lead_in
  during = List.filled_by(demo.steps.size, step => {
    joined(roster.frames_of(step), shown_part(demo.steps[step].during, shown, skipped))
  })

  sequence = demo.recut(during)
  lives = Lives.of(sequence, screen, end - skipped)
  excerpt = Excerpt { sequence, screen, frames: end - skipped, lives, numbering, roster }
  proof has_selection(excerpt, demo, selection)
  excerpt
}

// Moves a lead-in's stretches up against each other, from frame 0.
fn close_gaps(edit roster: Roster, start: Size) -> Numbering {
  proved require every span in roster.spans { span.end <= start }
  claim result.start == start and result.renumbers(old roster, roster)

  var numbering = Numbering { start }, moved = copy roster.spans
  for at, span in reverse roster.spans {
    invariant numbering.start == start and moved.size == roster.spans.size
    invariant every number in numbering.numbers {
      at < moved.size and number < roster.spans[at].end
    }

    invariant numbering.lead_in == (moved.get(at)?.end else 0)
    invariant every done in at..moved.size {
      moved[done].start < moved[done].end <= numbering.lead_in
        and (every later in at..done { moved[done].end <= moved[later].start })
        and numbering.moves(roster.spans[done], moved[done])
    }

    moved[at] = numbering.add(span)
  }

  roster.move_to(moved)
  numbering
}

// Returns where a step's frames from the start on come in the excerpt, if it has any.
fn shown_part(during: Frames, shown: Span, skipped: Size) -> Span? {
  (from, to) = (max(during.start, shown.start), min(during.end else shown.end, shown.end))
  if from < to { Span { start: from - skipped, end: to - skipped } } else { none }
}

fn joined(earlier: Span?, later: Span?) -> Frames {
  Frames { start: (earlier else later)?.start else 0, end: (later else earlier)?.end else 0 }
}
