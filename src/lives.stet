// Splits each buffer into its *lives*: the runs of frames in which it counts against the budget.
//
// No picture passes from one life to the next, since a later one begins with an overwrite, or
// before anything has written the buffer. So memory is planned and scheduled by life.
//
// Everywhere, a `buffer` is one that was declared. A `life` is a position in `Lives.all`, which is
// called its `number` where the Life itself is at hand.

part proofs/lives

import ./frames { Frames, Span, are_in_order, in_order, span_of }
import ./picture { pixel_bytes }
import ./sequence { Access, Deed, Sequence, Use, are_allowed }

pub data Life {
  // A position in `Sequence.buffers`.
  buffer: Size,
  bytes: Size,
  span: Span = Span { start: 0, end: 0 },
  // The step that uses it first, and whether that reads or updates it.
  opener: Size = 0,
  starts_black: Bool = false,
  is_written: Bool = false,
}

// A step's use of a buffer, by the life that the buffer has in that step's frames.
pub data LifeUse { life: Size, access: Access }

pub type Lives {
  // A buffer's first life has the buffer's own position, and is empty if no frame uses it.
  pub readonly all: List<Life>,
  // These have an item for each step, and one for showing.
  pub readonly uses: List<List<LifeUse>>,
  pub readonly spans: List<Span>,
  // The steps, in the order in which they first run.
  pub readonly arrivals: List<Size>,
}
  claim @uses.size == @spans.size and are_in_order(@arrivals, @spans)
  claim every step, uses in @uses {
    may_go_together(uses) and are_within(uses, @spans[step], @all)
  }
  claim @spans.last() is some(shown)
    and shown.start == 0
    and every span in @spans { shown.covers(span) }
  claim @loses_no_picture()
  claim every number, life in @all { life.span.is_empty() or @lists(number, life.span.end - 1) }

// With no number of frames, there's no last one.
pub fn Lives.of(sequence: Sequence, screen: Size, frames: Size?) -> Lives {
  require screen < sequence.buffers.size
  claim result.is_for(sequence, screen, frames)
  claim result.loses_no_picture() and result.keep_nothing_idle()

  during = sequence.steps.map(step => step.during) + [Frames {}]
  spans = during.map(of_step => span_of(of_step, frames))
  arrivals = in_order(spans)
  listed = sequence.uses_by_step(screen)
  var splitter = Splitter.new(sequence), uses = listed.map(of_step => by_first_life(of_step))
  spec first = splitter.lives
  for done, step in arrivals {
    invariant uses.size == listed.size and have_grown(splitter.lives, first)
    invariant splitter.latest.size == sequence.buffers.size
    invariant every at, other in arrivals {
      are_lives_of(uses[other], listed[other], splitter.lives)
        and if at < done { are_placed(uses[other], other, spans[other], splitter.lives) }
    }

    invariant every number, life in splitter.lives {
      life.span.is_empty()
        or any at in 0..done { arrivals[at] == life.opener }
          and has_opener(life, number, uses, spans)
    }

    invariant every number, life in splitter.lives {
      is_accounted_for(life, number, arrivals[..done], uses, spans)
    }

    spec lives_before = splitter.lives
    spec uses_before = uses
    if not spans[step].is_empty() {
      uses[step] = splitter.add_step(step, listed[step], spans[step])
    }

    prove every number, life in splitter.lives {
      is_accounted_for(life, number, arrivals[..done + 1], uses, spans)
    } by {
      account_for_step(
        splitter.lives,
        lives_before,
        number,
        arrivals[..done + 1],
        uses,
        uses_before,
        spans,
      )
    }
  }

  prove every number, life in splitter.lives {
    life.span.is_empty() or is_listed_in(uses, spans, number, life.span.end - 1)
  } by {
    last_frame_is_listed(splitter.lives, number, arrivals, uses, spans)
  }

  Lives { all: splitter.lives, uses, spans, arrivals }
}

fn by_first_life(listed: [Use]) -> List<LifeUse> {
  listed.map(use => LifeUse { life: use.buffer, access: use.access })
}

// For each buffer, `latest` has its last life so far.
type Splitter { lives: List<Life>, latest: List<Size> }
  claim every buffer, life in @latest { life < @lives.size and @lives[life].buffer == buffer }
  claim every number, life in @lives {
    life.buffer < @latest.size
      and number <= @latest[life.buffer]
      and life.bytes == @lives[@latest[life.buffer]].bytes
  }
  claim are_apart(@lives)

fn Splitter.new(sequence: Sequence) -> Splitter {
  claim result.lives.size == sequence.buffers.size and result.latest.size == result.lives.size
  claim every buffer, life in result.lives {
    life == Life { buffer, bytes: 4 * sequence.buffers[buffer].shape.area() }
  }

  count = sequence.buffers.size
  Splitter {
    lives: List.filled_by(count, buffer => Life {
      buffer,
      bytes: sequence.buffers[buffer].shape.area() * pixel_bytes,
    }),
    latest: List.filled_by(count, buffer => buffer),
  }
}

// Returns a step's uses, by life. Steps have to be added in the order in which they first run.
fn Splitter.add_step(edit self, step: Size, listed: [Use], span: Span) -> List<LifeUse> {
  proved require not span.is_empty()
    and are_allowed(listed)
    and have_begun(@lives, step + 1, span.start)
  proved require every life in @lives { life.span.is_empty() or life.opener != step }
  claim have_grown(@lives, old @lives) and @latest.size == old @latest.size
  claim are_lives_of(result, listed, @lives) and are_placed(result, step, span, @lives)
  claim are_opened_by(@lives, old @lives, step, span, result)
  claim have_grown_for(@lives, old @lives, span, result)

  var uses = List<LifeUse>()
  for use in listed {
    invariant are_opened_by(@lives, old @lives, step, span, uses)

    uses.push(LifeUse { life: @add(step, use, span), access: use.access })
  }

  uses
}

// Returns the life that a use belongs to.
fn Splitter.add(edit self, step: Size, use: Use, span: Span) -> Size {
  proved require not span.is_empty() and have_begun(@lives, step + 1, span.start)
  claim have_grown(@lives, old @lives) and @latest.size == old @latest.size
  claim have_grown_for(@lives, old @lives, span, [LifeUse { life: result, access: use.access }])
  claim result < @lives.size and @lives[result].buffer == use.buffer
  claim @lives[result].span.covers(span) and (use.access is :read or @lives[result].is_written)
  claim every number, life in @lives {
    life.span.is_empty()
      or has_life(old @lives, number)
      or (number == result
        and life.opener == step
        and life.span.start == span.start
        and life.starts_black == (use.access is not :overwrite))
  }

  Use { buffer, access } = use
  number = @latest[buffer]
  latest = @lives[number]
  is_carried = latest.is_written and access is not :overwrite
  is_written = access is not :read
  begun = Life { ..latest, span, opener: step, starts_black: access is not :overwrite, is_written }
  if latest.span.is_empty() {
    @lives[number] = begun
  } else if span.start <= latest.span.end or is_carried {
    longer = Span { ..latest.span, end: max(latest.span.end, span.end) }
    @lives[number] = Life { ..latest, span: longer, is_written: latest.is_written or is_written }
  } else {
    @latest[buffer] = @lives.size
    @lives.push(begun)
  }

  @latest[buffer]
}
