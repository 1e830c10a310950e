// The terms that the claims about lives use.

part of lives

// Whether each step has its own frames, and uses lives of just the buffers that it lists.
pub spec fn Lives.is_for(self, sequence: Sequence, screen: Size, frames: Size?) -> Bool {
  show = sequence.steps.size
  @uses.size == show + 1
    and @spans[show] == span_of(Frames {}, frames)
    and are_lives_of(@uses[show], [Use { buffer: screen, access: :read }], @all)
    and (every at, step in sequence.steps {
      @spans[at] == span_of(step.during, frames) and are_lives_of(@uses[at], step.uses, @all)
    })
    and every life in @all {
      sequence.buffers.get(life.buffer) is some(buffer) and life.bytes == 4 * buffer.shape.area()
    }
}

// Whether each read or update has its previous write in its own life, if it has one at all. For
// that, a life that comes after a write begins with a step that overwrites it and doesn't read it.
pub spec fn Lives.loses_no_picture(self) -> Bool {
  are_apart(@all)
    and (every step, uses in @uses { are_placed(uses, step, @spans[step], @all) })
    and every number, life in @all {
      life.span.is_empty() or has_opener(life, number, @uses, @spans)
    }
}

// Whether a life has a frame only if a step lists it there, or it's carried through there.
pub spec fn Lives.keep_nothing_idle(self) -> Bool {
  every number, life in @all { is_accounted_for(life, number, @arrivals, @uses, @spans) }
}

// The first frame that isn't played.
pub spec fn Lives.end(self) -> Int { @spans.last()?.end else 0 }

pub spec fn Lives.starts_black(self, life: Int) -> Bool { @all.get(life)?.starts_black == true }

// Whether its first use is by this step of this frame, or before.
pub spec fn Life.opens_by(self, frame: Int, step: Int) -> Bool {
  not @span.is_empty() and (@span.start < frame or (@span.start == frame and @opener <= step))
}

// Whether one of a frame's steps lists a life.
pub spec fn Lives.lists(self, life: Int, frame: Int) -> Bool {
  is_listed_in(@uses, @spans, life, frame)
}

spec fn is_listed_in(uses: [[LifeUse]], spans: [Span], life: Int, frame: Int) -> Bool {
  any step in 0..min(uses.size, spans.size) {
    spans[step].has(frame) and uses_life(uses[step], life, :list)
  }
}

// It looks only at these steps, which are in the order in which they first run.
spec fn is_accounted_for(
  life: Life,
  number: Int,
  steps: [Size],
  uses: [[LifeUse]],
  spans: [Span],
) -> Bool {
  (not life.is_written or any step in steps { does(step, uses, spans, number, :write) })
    and every frame in life.span.start..life.span.end {
      (any step in steps {
        does(step, uses, spans, number, :list) and spans[step].has(frame)
      }) or any next in 0..steps.size { is_carried_to(next, number, frame, steps, uses, spans) }
    }
}

// Whether a life was written before this frame, and its next use is a read or an update by this
// step.
pub spec fn is_carried_to(
  next: Int,
  life: Int,
  frame: Int,
  steps: [Size],
  uses: [[LifeUse]],
  spans: [Span],
) -> Bool {
  0 <= next < steps.size
    and does(steps[next], uses, spans, life, :need)
    and frame < spans[steps[next]].start
    and (any at in 0..next { does(steps[at], uses, spans, life, :write) })
    and every at in 0..next {
      if does(steps[at], uses, spans, life, :list) { spans[steps[at]].end <= frame }
    }
}

spec fn does(step: Size, uses: [[LifeUse]], spans: [Span], life: Int, deed: Deed) -> Bool {
  step < uses.size
    and step < spans.size
    and not spans[step].is_empty()
    and uses_life(uses[step], life, deed)
}

pub spec fn uses_life(uses: [LifeUse], life: Int, deed: Deed) -> Bool {
  any use in uses { use.life == life and deed.is_done_by(use.access) }
}

// A step uses a life twice only as it may a buffer: to read it, and then read or overwrite it.
pub spec fn may_go_together(uses: [LifeUse]) -> Bool {
  every later in 0..uses.size {
    every earlier in 0..later {
      if uses[earlier].life == uses[later].life {
        uses[earlier].access is :read and uses[later].access is not :update
      }
    }
  }
}

// Whether a buffer's lives follow each other, and none starts black after one that was written.
spec fn are_apart(lives: [Life]) -> Bool {
  every later in 0..lives.size {
    every earlier in 0..later {
      if lives[earlier].buffer == lives[later].buffer {
        lives[earlier].span.start < lives[earlier].span.end < lives[later].span.start
          and not lives[later].span.is_empty()
          and if lives[earlier].is_written {
            lives[later].is_written and not lives[later].starts_black
          }
      }
    }
  }
}

// Whether a step that runs has each use in a life that covers its frames, and that it doesn't read
// or update before the life's opener has overwritten it, unless it starts black.
spec fn are_placed(uses: [LifeUse], step: Int, span: Span, lives: [Life]) -> Bool {
  span.is_empty() or every use in uses {
    lives.get(use.life) is some(life)
      and life.span.covers(span)
      and (use.access is :read or life.is_written)
      and (use.access is :overwrite
        or life.starts_black
        or life.span.start < span.start
        or life.opener < step)
  }
}

spec fn has_opener(life: Life, number: Int, uses: [[LifeUse]], spans: [Span]) -> Bool {
  life.opener < uses.size
    and life.opener < spans.size
    and spans[life.opener].start == life.span.start
    and not spans[life.opener].is_empty()
    and opens(uses[life.opener], life, number)
}

spec fn opens(uses: [LifeUse], life: Life, number: Int) -> Bool {
  any use in uses {
    use.life == number and life.starts_black == (use.access is not :overwrite)
  }
}

pub spec fn are_within(uses: [LifeUse], span: Span, lives: [Life]) -> Bool {
  every use in uses {
    use.life < lives.size and (span.is_empty() or lives[use.life].span.covers(span))
  }
}

spec fn are_lives_of(uses: [LifeUse], listed: [Use], lives: [Life]) -> Bool {
  uses.size == listed.size and every at, use in uses {
    use.life < lives.size
      and lives[use.life].buffer == listed[at].buffer
      and use.access == listed[at].access
  }
}

spec fn has_life(lives: [Life], number: Int) -> Bool {
  0 <= number < lives.size and not lives[number].span.is_empty()
}

// Whether each life that has frames began before this step of this frame.
spec fn have_begun(lives: [Life], step: Int, frame: Int) -> Bool {
  every life in lives {
    life.span.is_empty()
      or life.span.start < frame
      or (life.span.start == frame and life.opener < step)
  }
}

spec fn have_grown(lives: [Life], before: [Life]) -> Bool {
  lives.size >= before.size and every number, was in before {
    lives[number].buffer == was.buffer
      and lives[number].bytes == was.bytes
      and (was.span.is_empty()
        or (lives[number].span.start == was.span.start
          and lives[number].span.end >= was.span.end
          and lives[number].opener == was.opener
          and lives[number].starts_black == was.starts_black
          and (lives[number].is_written or not was.is_written)))
  }
}

// Whether this step is the opener of each life that's new.
spec fn are_opened_by(
  lives: [Life],
  before: [Life],
  step: Int,
  span: Span,
  uses: [LifeUse],
) -> Bool {
  every number, life in lives {
    life.span.is_empty()
      or has_life(before, number)
      or (life.opener == step and life.span.start == span.start and opens(uses, life, number))
  }
}

// Whether each life has gained only the frames of a step that uses it, or those that it's carried
// through to that step.
spec fn have_grown_for(lives: [Life], before: [Life], span: Span, uses: [LifeUse]) -> Bool {
  every number, life in lives {
    was = before.get(number) else Life { buffer: 0, bytes: 0 }
    (not life.is_written or was.is_written or uses_life(uses, number, :write))
      and every frame in life.span.start..life.span.end {
        was.span.has(frame)
          or (span.has(frame) and uses_life(uses, number, :list))
          or (was.is_written
            and not was.span.is_empty()
            and was.span.end <= frame < span.start
            and uses_life(uses, number, :need))
      }
  }
}

// A life is still accounted for once the last of these steps has been added.
proof fn account_for_step(
  lives: [Life],
  before: [Life],
  number: Int,
  steps: [Size],
  uses: [[LifeUse]],
  uses_before: [[LifeUse]],
  spans: [Span],
) {
  require 0 <= number < lives.size,
    steps.size > 0,
    uses.size == spans.size,
    uses_before.size == spans.size

  spec last = steps.size - 1
  spec step = steps[last]
  spec was = before.get(number) else Life { buffer: 0, bytes: 0 }

  require step < spans.size
  require every at in 0..last {
    steps[at] < spans.size
      and uses[steps[at]] == uses_before[steps[at]]
      and are_placed(uses_before[steps[at]], steps[at], spans[steps[at]], before)
  }

  require is_accounted_for(was, number, steps[..last], uses_before, spans)
  require if spans[step].is_empty() {
    lives == before
  } else {
    have_grown_for(lives, before, spans[step], uses[step])
  }

  claim is_accounted_for(lives[number], number, steps, uses, spans)

  // A frame was the life's already, or is one of the step's, or lies in the gap before the step.
  prove every frame in lives[number].span.start..lives[number].span.end {
    (any other in steps {
      does(other, uses, spans, number, :list) and spans[other].has(frame)
    }) or any next in 0..steps.size { is_carried_to(next, number, frame, steps, uses, spans) }
  } by {
    if was.span.has(frame) {
      // What carried it through this frame still does.
      prove every next in 0..last {
        if is_carried_to(next, number, frame, steps[..last], uses_before, spans) {
          is_carried_to(next, number, frame, steps, uses, spans)
        }
      }
    } else if spans[step].has(frame) {
      prove does(step, uses, spans, number, :list)
    } else {
      prove is_carried_to(last, number, frame, steps, uses, spans)
    }
  }
}

// Nothing is carried out of a life's last frame.
proof fn last_frame_is_listed(
  lives: [Life],
  number: Int,
  steps: [Size],
  uses: [[LifeUse]],
  spans: [Span],
) {
  require 0 <= number < lives.size, uses.size == spans.size
  require is_accounted_for(lives[number], number, steps, uses, spans)
  require every step, listed in uses { are_within(listed, spans[step], lives) }

  spec span = lives[number].span
  claim span.is_empty() or is_listed_in(uses, spans, number, span.end - 1)
}
