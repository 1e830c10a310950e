// The terms that the claims about a lead-in use, and their lemmas.

part of lead_in

// Whether it has only passes that these steps have, from the frame `start` up to `end`.
pub spec fn is_roster_of(roster: Roster, steps: [Step], start: Int, end: Int) -> Bool {
  roster.step_count() == steps.size
    and (every span in roster.spans { start <= span.start and span.end <= end })
    and every point: Point {
      if roster.has(point) { runs_at(steps, point) }
    }
}

// Whether it has all the passes of its frames, in order.
spec fn is_scene_of(stretch: Stretch, steps: [Step]) -> Bool {
  (every point: Point {
    if stretch.span.has(point.frame) {
      runs_at(steps, point) == has_step(stretch.steps, point.step)
    }
  }) and stretch.is_in_order()
}

// The passes that are to run: those of a roster, and all those of the frames that are shown.
pub spec data Selection { steps: List<Step>, screen: Int, shown: Span, roster: Roster }

// Whether it reads, updates or shows a buffer at this point.
pub spec fn Selection.needs(self, buffer: Int, reader: Point) -> Bool {
  if reader.step == @steps.size { return buffer == @screen and @shown.has(reader.frame) }
  does_at(@steps, reader, buffer, :need) and @has(reader)
}

pub spec fn Selection.has(self, point: Point) -> Bool {
  @shown.has(point.frame) or @roster.has(point)
}

// Whether it has each pass, from this frame on, that draws a picture that it needs.
pub spec fn Selection.is_complete_from(self, frame: Int) -> Bool {
  every buffer: Size {
    every reader: Point {
      every writer: Point {
        if @needs(buffer, reader)
            and feeds(@steps, buffer, writer, reader)
            and writer.frame >= frame {
          @has(writer)
        }
      }
    }
  }
}

// Whether each picture that it needs from before this frame is wanted.
spec fn Selection.wants(self, wanted: [Bool], frame: Int) -> Bool {
  every buffer: Size {
    every reader: Point {
      if @needs(buffer, reader)
          and is_left_alone(@steps, buffer, Point { frame, step: 0 }, reader) {
        is_wanted(wanted, buffer)
      }
    }
  }
}

spec fn is_wanted(wanted: [Bool], buffer: Int) -> Bool {
  0 <= buffer < wanted.size and wanted[buffer]
}

// Whether none of the first `count` steps needs a buffer in a shown frame before this one. Unless
// it's wanted or never used, one of them overwrites it in this frame before any needs it.
spec fn is_first_use(
  steps: [Step],
  count: Int,
  shown: Span,
  buffer: Int,
  frame: Int,
  wanted: Bool,
) -> Bool {
  (every point: Point {
    if point.step < count and shown.start <= point.frame < frame {
      not does_at(steps, point, buffer, :need)
    }
  })
    and shown.start <= frame
    and (wanted or frame == shown.end or any step in 0..count {
      does_at(steps, Point { frame, step }, buffer, :write) and every earlier in 0..=step {
        not does_at(steps, Point { frame, step: earlier }, buffer, :need)
      }
    })
}

// Whether no step writes a wanted buffer from the frame `start` up to, but not including, `end`.
spec fn writes_nothing_in(steps: [Step], wanted: [Bool], start: Int, end: Int) -> Bool {
  every buffer: Size {
    every point: Point {
      if start <= point.frame < end and is_wanted(wanted, buffer) {
        not does_at(steps, point, buffer, :write)
      }
    }
  }
}

spec fn is_listed_by(steps: [Step], playing: [Size], buffer: Int) -> Bool {
  any step in playing {
    step < steps.size and has_use(steps[step].uses, buffer, :list)
  }
}

spec fn goes_back_through(rewind: Sweep, steps: [Step], start: Int) -> Bool {
  rewind.spans.size == steps.size
    and every at, step in steps { is_counted_back(rewind.spans[at], step.during, start) }
}

spec fn is_counted_back(span: Span, during: Frames, start: Int) -> Bool {
  (from, to) = (max(during.start, 0), min(during.end else start, start))
  if from < to { span.start == start - to and span.end == start - from } else { span.is_empty() }
}

// A walk back through one frame of a scene, from what's wanted `after` it.
spec data FrameWalk {
  steps: List<Step>,
  playing: List<Size>,
  needed: List<Size>,
  after: List<Bool>,
}

// The step after the last one stands for the later frames.
spec fn FrameWalk.needs(self, buffer: Int, reader: Int) -> Bool {
  if reader == @steps.size { return is_wanted(@after, buffer) }
  0 <= reader < @steps.size
    and has_step(@needed, reader)
    and has_use(@steps[reader].uses, buffer, :need)
}

spec fn FrameWalk.writes(self, buffer: Int, step: Int) -> Bool {
  0 <= step < @steps.size
    and has_step(@playing, step)
    and has_use(@steps[step].uses, buffer, :write)
}

spec fn FrameWalk.leaves_alone(self, buffer: Int, from: Int, to: Int) -> Bool {
  every step in from..to { not @writes(buffer, step) }
}

// Whether each picture that it needs is drawn by a needed step from this one on, or is `wanted`.
spec fn FrameWalk.has_reached(self, step: Int, wanted: [Bool]) -> Bool {
  every buffer: Size {
    every reader in step..=@steps.size {
      if @needs(buffer, reader) {
        (is_wanted(wanted, buffer) or not @leaves_alone(buffer, step, reader))
          and every writer in step..reader {
            if @writes(buffer, writer) and @leaves_alone(buffer, writer + 1, reader) {
              has_step(@needed, writer)
            }
          }
      }
    }
  }
}

// A selection is still complete once it has the stretch before it.
proof fn add_stretch(
  later: Selection,
  all: Selection,
  scene: Stretch,
  span: Span,
  walk: FrameWalk,
  wanted: [Bool],
) {
  require later.is_complete_from(span.end), later.wants(walk.after, span.end)
  require identical(all, Selection { ..later, roster: all.roster }),
    identical(walk.steps, all.steps)
  require every point: Point {
    all.has(point)
      == (later.has(point) or (span.has(point.frame) and has_step(walk.needed, point.step)))
  }

  require every point: Point { point.frame >= span.end or not later.has(point) }
  require is_scene_of(scene, all.steps), scene.span.covers(span), walk.playing == scene.steps
  require walk.has_reached(0, wanted), span.start < span.end
  require span.start == span.end - 1 or wanted == walk.after
  claim all.is_complete_from(span.start) and all.wants(wanted, span.start)

  prove every buffer: Size {
    every reader: Point {
      if all.needs(buffer, reader) { walk.finds(buffer, reader, span, wanted) }
    }
  } by {
    walk_finds(walk, scene, span, wanted, buffer, reader)
  }
}

// Whether the picture that a reader gets is wanted if it's from before these frames, and is drawn
// by a needed step if it's from one of them.
spec fn FrameWalk.finds(self, buffer: Int, reader: Point, span: Span, wanted: [Bool]) -> Bool {
  (is_wanted(wanted, buffer)
      or not is_left_alone(@steps, buffer, Point { frame: span.start, step: 0 }, reader))
    and every writer: Point {
      if feeds(@steps, buffer, writer, reader) and span.has(writer.frame) {
        has_step(@needed, writer.step)
      }
    }
}

// One walk does for all of a stretch's frames, since a picture is drawn in its reader's frame, or
// in the one before, or else by none of them.
proof fn walk_finds(
  walk: FrameWalk,
  scene: Stretch,
  span: Span,
  wanted: [Bool],
  buffer: Size,
  reader: Point,
) {
  require is_scene_of(scene, walk.steps), scene.span.covers(span), walk.playing == scene.steps
  require walk.has_reached(0, wanted), span.start < span.end, span.start <= reader.frame
  require span.start == span.end - 1 or wanted == walk.after

  spec frame = min(reader.frame, span.end - 1)
  spec until = if reader.frame < span.end { reader.step } else { walk.steps.size }

  require walk.needs(buffer, until)

  claim walk.finds(buffer, reader, span, wanted)

  prove every step in 0..walk.steps.size {
    if walk.writes(buffer, step) {
      does_at(walk.steps, Point { frame, step }, buffer, :write)
        and (frame == span.start
          or does_at(walk.steps, Point { frame: frame - 1, step }, buffer, :write))
    }
  }

  // A picture from the frame before is wanted at this one's beginning, and so at that one's end.
  prove every writer: Point {
    if feeds(walk.steps, buffer, writer, reader) and span.has(writer.frame) {
      has_step(walk.needed, writer.step)
    }
  } by {
    // No step writes the buffer between the two, whether or not they're in one frame.
    prove walk.writes(buffer, writer.step)
    if writer.frame == frame {
      prove walk.leaves_alone(buffer, writer.step + 1, until)
    } else {
      prove walk.leaves_alone(buffer, 0, until)
      prove walk.needs(buffer, walk.steps.size)
      prove every step in writer.step + 1..walk.steps.size { not walk.writes(buffer, step) } by {
        prove not does_at(walk.steps, Point { ..writer, step }, buffer, :write)
      }
    }
  }
}
