// The terms that the claims about an excerpt use.

part of excerpt

pub spec fn Numbering.number(self, frame: Int) -> Int {
  if 0 <= frame < @numbers.size { @numbers[frame] } else { @start + frame - @lead_in }
}

// Whether its lives are its sequence's, and its roster skips no pass that begins one.
pub spec fn Excerpt.is_playable(self) -> Bool {
  @lives.is_for(@sequence, @screen, @frames)
    and @lives.keep_nothing_idle()
    and keeps_first_frames(@roster, @sequence)
}

// Whether this frame of the demo is one of those after the lead-in.
pub spec fn Excerpt.shows(self, number: Int) -> Bool {
  @numbering.start <= number < @numbering.number(@frames)
}

// Returns the pass of the demo that one of its own passes is.
pub spec fn Excerpt.origin(self, point: Point) -> Point {
  Point { ..point, frame: @numbering.number(point.frame) }
}

// Whether it has this pass of the demo.
pub spec fn Excerpt.has(self, original: Point) -> Bool {
  any point: Point {
    runs_at(@sequence.steps, point) and not @roster.skips(point) and @origin(point) == original
  }
}

// Whether its passes are some of the demo's, in the same order and once each.
pub spec fn Excerpt.is_part_of(self, demo: Sequence) -> Bool {
  @sequence.is_recut_from(demo)
    and (every point: Point {
      if runs_at(@sequence.steps, point) {
        point.frame < @frames and runs_at(demo.steps, @origin(point))
      }
    })
    and every earlier: Point {
      every later: Point {
        if runs_at(@sequence.steps, earlier)
            and runs_at(@sequence.steps, later)
            and earlier.is_before(later) {
          @origin(earlier).is_before(@origin(later))
        }
      }
    }
}

// Whether it has each pass that draws a picture which one of its passes reads or updates.
pub spec fn Excerpt.has_its_inputs(self, demo: Sequence) -> Bool {
  every buffer: Size {
    every reader: Point {
      every writer: Point {
        if @has(reader)
            and does_at(demo.steps, reader, buffer, :need)
            and feeds(demo.steps, buffer, writer, reader) {
          @has(writer)
        }
      }
    }
  }
}

// Whether it has all the passes of each frame that it shows, and the last to draw on the screen.
pub spec fn Excerpt.has_its_frames(self, demo: Sequence, screen: Int) -> Bool {
  every frame: Int {
    every pass: Point {
      if @shows(frame)
          and runs_at(demo.steps, pass)
          and (pass.frame == frame
            or feeds(demo.steps, screen, pass, Point { frame, step: demo.steps.size })) {
        @has(pass)
      }
    }
  }
}

// Whether the lead-in has this frame of the demo.
spec fn Numbering.has(self, number: Int) -> Bool {
  any other in @numbers { other == number }
}

// Whether the lead-in has all of these frames of the demo, and has them just at `to`.
spec fn Numbering.moves(self, from: Span, to: Span) -> Bool {
  (every number in from.start..from.end { @has(number) })
    and every frame, number in @numbers { to.has(frame) == from.has(number) }
}

// Whether two rosters have the same passes, by the demo's frames and by the lead-in's.
spec fn Numbering.renumbers(self, from: Roster, to: Roster) -> Bool {
  to.step_count() == from.step_count()
    and to.end() == @lead_in
    and (every pass: Point { not from.has(pass) or @has(pass.frame) })
    and every point: Point {
      to.has(point)
        == (0 <= point.frame < @lead_in
          and from.has(Point { ..point, frame: @number(point.frame) }))
    }
}

// Whether a selection has the pass that would be at this point of an excerpt.
spec fn Excerpt.selects(self, selection: Selection, point: Point) -> Bool {
  0 <= point.frame < @frames
    and runs_at(selection.steps, @origin(point))
    and selection.has(@origin(point))
}

// Whether a step lasts from the first frame in which it's selected to the last.
spec fn Excerpt.is_cut_to(self, selection: Selection, step: Int, during: Frames) -> Bool {
  end = during.end else return false
  (every frame: Int {
    runs_in(during, frame) or not @selects(selection, Point { frame, step })
  })
    and (during.start == end
      or (@selects(selection, Point { frame: during.start, step })
        and @selects(selection, Point { frame: end - 1, step })))
}

// An excerpt that's cut to a selection's passes has just those passes.
proof fn has_selection(excerpt: Excerpt, demo: Sequence, selection: Selection) {
  spec numbering = excerpt.numbering
  spec steps = excerpt.sequence.steps

  require excerpt.sequence.is_recut_from(demo), identical(selection.steps, demo.steps)
  require selection.shown.start == numbering.start,
    selection.shown.end == numbering.number(excerpt.frames),
    numbering.lead_in <= excerpt.frames
  require is_roster_of(selection.roster, demo.steps, 0, numbering.start),
    numbering.renumbers(selection.roster, excerpt.roster)
  require every at, step in steps { excerpt.is_cut_to(selection, at, step.during) }

  claim excerpt.is_part_of(demo) and keeps_first_frames(excerpt.roster, excerpt.sequence)
  claim every pass: Point {
    excerpt.has(pass) == (runs_at(demo.steps, pass) and selection.has(pass))
  }

  // Between a step's first and last frames, the roster skips just those that aren't selected.
  prove every point: Point {
    excerpt.selects(selection, point) == (runs_at(steps, point) and not excerpt.roster.skips(point))
  }

  prove every pass: Point {
    if runs_at(demo.steps, pass) and selection.has(pass) { excerpt.has(pass) }
  } by {
    spec frame = numbering.numbers.find_where(number => number == pass.frame)
      else (pass.frame - numbering.start + numbering.lead_in)
    prove excerpt.origin(Point { ..pass, frame }) == pass
      and excerpt.selects(selection, Point { ..pass, frame })
  }
}
