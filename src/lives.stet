// Splits each buffer into its *lives*: the runs of frames in which it counts against the budget.
//
// No picture passes from one life to the next, since a later one begins with an overwrite, or
// before anything has written the buffer. So the scheduler takes each life for a buffer of its own.

import ./picture { pixel_bytes }
import ./sequence { Frames, Sequence, Use }

// The frames from `start` up to, but not including, `end`. All of them are to be played.
pub data Span { start: Int, end: Int } where 0 <= start <= end

pub fn Span.is_empty(self) -> Bool { @start == @end }

// `buffer` is a position in `Sequence.buffers`. A life that `starts_black` begins with a read or an
// update.
pub data Life { buffer: Size, bytes: Size, span: Span, starts_black: Bool }

pub type Lives {
  // A buffer's first life has the buffer's own position, and is empty if no frame uses it.
  pub readonly all: List<Life>,
  // These have an item for each step, and one for showing. Here a use's `buffer` is a life.
  pub readonly uses: List<List<Use>>,
  pub readonly spans: List<Span>,
  // The steps, in the order in which they first run.
  pub readonly arrivals: List<Size>,
}

// With no number of frames, there's no last one.
pub fn Lives.of(sequence: Sequence, screen: Size, frames: Size?) -> Lives {
  during = sequence.steps.map(step => step.during) + [Frames {}]
  spans = during.map(of_step => span_of(of_step, frames else Int.max_value()))
  arrivals = List<Size>.filled_by(spans.size, step => step).sorted_by(step => spans[step].start)

  var splitter = Splitter.new(sequence), uses = sequence.uses_by_step(screen)
  for step in arrivals {
    if spans[step].is_empty() { continue }
    for edit use in uses[step] { use.buffer = splitter.add(use, spans[step]) }
  }

  Lives { all: take splitter.lives, uses, spans, arrivals }
}

fn span_of(during: Frames, last: Int) -> Span {
  start = during.start.clamp(0, last)
  Span { start, end: (during.end else last).clamp(start, last) }
}

// For each buffer, it has the latest life so far, and whether any use so far is a write.
type Splitter { lives: List<Life>, latest: List<Size>, is_written: List<Bool> }

fn Splitter.new(sequence: Sequence) -> Splitter {
  count = sequence.buffers.size
  Splitter {
    lives: List.filled_by(count, buffer => Life {
      buffer,
      bytes: sequence.buffers[buffer].shape.area() * pixel_bytes,
      span: Span { start: 0, end: 0 },
      starts_black: false,
    }),
    latest: List.filled_by(count, buffer => buffer),
    is_written: List.filled(count, false),
  }
}

// Returns the life that a use belongs to. Uses have to be added in the order that they first run.
fn Splitter.add(edit self, use: Use, span: Span) -> Size {
  Use { buffer, access } = use
  latest = @lives[@latest[buffer]]
  is_carried = @is_written[buffer] and access is not :overwrite
  begun = Life { ..latest, span, starts_black: access is not :overwrite }
  if latest.span.is_empty() {
    @lives[@latest[buffer]] = begun
  } else if span.start <= latest.span.end or is_carried {
    @lives[@latest[buffer]].span = Span { ..latest.span, end: max(latest.span.end, span.end) }
  } else {
    @latest[buffer] = @lives.size
    @lives.push(begun)
  }

  if access is not :read { @is_written[buffer] = true }
  @latest[buffer]
}
