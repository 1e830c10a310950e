// The terms that the claims about an excerpt use.

part of excerpt

pub spec fn Numbering.number(self, frame: Int) -> Int {
  if 0 <= frame < @numbers.size { @numbers[frame] } else { @start + frame - @lead_in }
}

// Whether this frame of the demo is one of those after the lead-in.
pub spec fn Excerpt.shows(self, number: Int) -> Bool {
  @numbering.start <= number < @numbering.number(@frames)
}

// Returns the pass of the demo that one of its own passes is.
pub spec fn Excerpt.origin(self, point: Point) -> Point {
  Point { frame: @numbering.number(point.frame), step: @cues.get(point.step)?.step else -1 }
}

// Whether it has this pass of the demo.
pub spec fn Excerpt.has(self, original: Point) -> Bool {
  any point: Point {
    runs_at(@sequence.steps, point) and @origin(point) == original
  }
}

// Whether its passes are some of the demo's, in the same order and once each.
pub spec fn Excerpt.is_part_of(self, demo: Sequence) -> Bool {
  @sequence.is_recut_from(demo, @cues)
    and (every point: Point {
      if runs_at(@sequence.steps, point) {
        point.frame < @frames and runs_at(demo.steps, @origin(point))
      }
    })
    and every earlier: Point {
      every later: Point {
        if runs_at(@sequence.steps, earlier)
            and runs_at(@sequence.steps, later)
            and earlier.is_before(later) {
          @origin(earlier).is_before(@origin(later))
        }
      }
    }
}

// Whether it has each pass that draws a picture which one of its passes reads or updates.
pub spec fn Excerpt.has_its_inputs(self, demo: Sequence) -> Bool {
  every buffer: Size {
    every reader: Point {
      every writer: Point {
        if @has(reader)
            and does_at(demo.steps, reader, buffer, :need)
            and feeds(demo.steps, buffer, writer, reader) {
          @has(writer)
        }
      }
    }
  }
}

// Whether it has all the passes of each frame that it shows, and the last to draw on the screen.
pub spec fn Excerpt.has_its_frames(self, demo: Sequence, screen: Int) -> Bool {
  every frame: Int {
    every pass: Point {
      if @shows(frame)
          and runs_at(demo.steps, pass)
          and (pass.frame == frame
            or feeds(demo.steps, screen, pass, Point { frame, step: demo.steps.size })) {
        @has(pass)
      }
    }
  }
}

// Whether they follow each other, and none goes past `end`.
spec fn are_runs(runs: [Span], end: Int) -> Bool {
  every later, run in runs {
    run.end <= end and every earlier in 0..later { runs[earlier].end <= run.start }
  }
}

spec fn has_frame(runs: [Span], frame: Int) -> Bool {
  any run in runs { run.has(frame) }
}

spec fn has_point(runs: [[Span]], point: Point) -> Bool {
  0 <= point.step < runs.size and has_frame(runs[point.step], point.frame)
}

spec fn is_cue_of(cue: Cue, point: Point) -> Bool {
  cue.step == point.step and runs_in(cue.during, point.frame)
}

// Whether the steps are in order, and no step has two cues for one frame.
spec fn are_in_order(cues: [Cue]) -> Bool {
  every later, cue in cues {
    every earlier in 0..later { precedes(cues[earlier], cue.step, cue.during.start) }
  }
}

spec fn precedes(cue: Cue, step: Int, frame: Int) -> Bool {
  cue.step < step or (cue.step == step and cue.during.end is some(end) and end <= frame)
}

// Whether the lead-in has this frame of the demo.
spec fn Numbering.has(self, number: Int) -> Bool {
  any other in @numbers { other == number }
}

// Whether this is a step of a frame of the lead-in, and one of the stretches has it.
spec fn Numbering.leads_in_with(self, stretches: [Stretch], point: Point) -> Bool {
  0 <= point.frame < @numbers.size
    and is_in(stretches, Point { ..point, frame: @numbers[point.frame] })
}

// An excerpt that's made from the runs of a selection's passes has just those passes.
proof fn has_selection(excerpt: Excerpt, demo: Sequence, runs: [[Span]], selection: Selection) {
  spec numbering = excerpt.numbering

  require excerpt.sequence.is_recut_from(demo, excerpt.cues), numbering.lead_in <= excerpt.frames
  require selection.shown.start == numbering.start,
    selection.shown.end == numbering.number(excerpt.frames)
  require every stretch in selection.stretches {
    every number in stretch.span.start..stretch.span.end { numbering.has(number) }
  }

  require every point: Point {
    has_point(runs, point) == any cue in excerpt.cues { is_cue_of(cue, point) }
  }

  require every point: Point {
    pass = Point { ..point, frame: numbering.number(point.frame) }
    has_point(runs, point)
      == (0 <= point.frame < excerpt.frames and runs_at(demo.steps, pass) and selection.has(pass))
  }

  claim every point: Point {
    if runs_at(excerpt.sequence.steps, point) {
      has_point(runs, Point { ..point, step: excerpt.cues[point.step].step })
    }
  }

  claim every pass: Point {
    excerpt.has(pass) == (runs_at(demo.steps, pass) and selection.has(pass))
  }

  prove every pass: Point {
    if runs_at(demo.steps, pass) and selection.has(pass) { excerpt.has(pass) }
  } by {
    spec frame = numbering.numbers.find_where(number => number == pass.frame)
      else (pass.frame - numbering.start + numbering.lead_in)
    prove selection.shown.has(pass.frame) or numbering.has(pass.frame)
    spec step = excerpt.cues.find_where(cue => is_cue_of(cue, Point { ..pass, frame })) else -1
    prove runs_at(excerpt.sequence.steps, Point { frame, step })
      and excerpt.origin(Point { frame, step }) == pass
  }
}
