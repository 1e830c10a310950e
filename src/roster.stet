// Says which steps run in each of some stretches of frames.
//
// Thousands of steps may come and go thousands of times. So a step takes just a bit for each
// stretch, from the first that has it to the last.

import bitset { BitSet }
import ./frames { Frames, Point, Span, Stretch, has_step, runs_in }
import ./sequence { Sequence }

// The stretches that have a step. The bits count from `first`.
type Entry { first: Size, last: Size, bits: BitSet }

fn Entry.has(self, stretch: Size) -> Bool { stretch >= @first and @bits.has(stretch - @first) }

pub type Roster {
  // Each stretch's frames, with the latest first.
  pub readonly spans: List<Span> = [],
  // There's one for each step.
  entries: List<Entry?>,
}
  claim go_back(@spans)
  claim every entry in @entries {
    if entry is some(listed) { listed.is_within(@spans.size) }
  }

pub fn Roster.new(step_count: Size) -> Roster {
  claim result.spans.is_empty() and result.step_count() == step_count

  Roster { entries: List<Entry?>.filled(step_count, none) }
}

// Adds a stretch that's earlier than all the others.
pub fn Roster.add(edit self, stretch: Stretch) {
  proved require not stretch.span.is_empty()
    and every span in @spans { stretch.span.end <= span.start }
  claim @spans == old @spans + [stretch.span] and @step_count() == old @step_count()
  claim every point: Point {
    @has(point)
      == ((old self).has(point)
        or (stretch.span.has(point.frame) and has_step(stretch.steps, point.step)))
  }

  number = @spans.size
  @spans.push(stretch.span)
  for done, step in stretch.steps {
    invariant every other: Int {
      every at in 0..@spans.size {
        @lists(at, other)
          == if at == number {
            has_step(stretch.steps[..done], other)
          } else {
            (old self).lists(at, other)
          }
      }
    }

    @add_to_last(step)
  }
}

fn Roster.add_to_last(edit self, step: Size) {
  proved require @spans.size > 0
  claim @spans == old @spans and @step_count() == old @step_count()
  claim every other: Int {
    every at in 0..@spans.size {
      @lists(at, other)
        == ((old self).lists(at, other) or (at == @spans.size - 1 and other == step))
    }
  }

  last = @spans.size - 1
  var entry = @entries[step].take() else Entry { first: last, last, bits: BitSet.new() }
  entry.bits.add(last - entry.first)
  entry.last = last
  @entries[step] = entry
}

// Gives each stretch other frames.
pub fn Roster.move_to(edit self, take spans: List<Span>) {
  proved require spans.size == @spans.size and go_back(spans)
  claim identical(self, Roster { ..old self, spans })

  @spans = spans
}

// Returns the frames from a step's first to its last, if it has any.
pub fn Roster.frames_of(self, step: Size) -> Span? {
  claim every frame: Int {
    if @has(Point { frame, step }) { result is some(span) and span.has(frame) }
  }

  claim if result is some(span) {
    @has(Point { frame: span.start, step }) and @has(Point { frame: span.end - 1, step })
  }

  Entry { first, last, .. } = try @entries[step]
  Span { start: @spans[last].start, end: @spans[first].end }
}

// Returns the steps of a scene that aren't skipped in this frame, for as long as those are the
// same.
pub fn Roster.narrow(self, scene: Stretch, frame: Size) -> Stretch {
  proved require scene.span.has(frame) and scene.is_in_order()
  claim result.is_in_order() and result.span.start == frame
  claim frame < result.span.end <= scene.span.end
  claim every point: Point {
    if result.span.has(point.frame) {
      has_step(result.steps, point.step)
        == (has_step(scene.steps, point.step) and not @skips(point))
    }
  }

  if frame >= @end() {
    return Stretch { ..scene, span: Span { ..scene.span, start: frame } }
  }

  stretch = @spans.partition_point(span => span.start > frame)
  end = min(@spans[stretch].end, scene.span.end)
  if frame >= end { panic("a roster that's played has no gaps") }
  steps = scene.steps.filter(step => {
    step >= @entries.size or (@entries[step] is some(entry) and entry.has(stretch))
  })

  Stretch { span: Span { start: frame, end }, steps }
}

// The frame after the latest stretch.
pub fn Roster.end(self) -> Int { @spans.first()?.end else 0 }

pub spec fn Roster.step_count(self) -> Int { @entries.size }

pub spec fn Roster.has(self, point: Point) -> Bool {
  any at in 0..@spans.size { @spans[at].has(point.frame) and @lists(at, point.step) }
}

// It skips nothing after its stretches, and never the showing of a frame.
pub spec fn Roster.skips(self, point: Point) -> Bool {
  opaque

  point.step < @step_count() and point.frame < @end() and not @has(point)
}

spec fn Roster.lists(self, stretch: Int, step: Int) -> Bool {
  0 <= step < @entries.size
    and 0 <= stretch < @spans.size
    and @entries[step] is some(entry)
    and entry.has(stretch)
}

spec fn Entry.is_within(self, count: Int) -> Bool {
  @last < count and @has(@first) and @has(@last) and every bit: Size {
    if @bits.has(bit) { @first + bit <= @last }
  }
}

// Whether each has frames, and is earlier than those before it.
pub spec fn go_back(spans: [Span]) -> Bool {
  every at, span in spans {
    span.start < span.end and every later in 0..at { span.end <= spans[later].start }
  }
}

// Whether it's for no other steps, and skips none in its first frame, where a buffer's life may
// begin.
pub spec fn keeps_first_frames(roster: Roster, sequence: Sequence) -> Bool {
  roster.step_count() <= sequence.steps.size
    and every at, step in sequence.steps { keeps_first_frame(roster, at, step.during) }
}

pub spec fn keeps_first_frame(roster: Roster, step: Int, during: Frames) -> Bool {
  frame = max(during.start, 0)
  not (runs_in(during, frame) and roster.skips(Point { frame, step }))
}
