// The terms that the claims about leases use.

part of leases

// Whether each step that runs in an open scene, from this frame on, has the copies that it can't do
// without: one of each buffer that it lists, and two of one that it zooms.
pub spec fn Leases.serves(self, frame: Int) -> Bool {
  every step, span in @lives.spans {
    if span.start < span.end and span.start < @opened and frame < span.end {
      every use in @lives.uses[step] {
        @own(use.buffer) >= 1
          and if zooms(use, @lives.uses[step]) {
            @own(use.buffer) >= 2 and @second_until(use.buffer) >= span.end
          }
      }
    }
  }
}

pub spec fn Leases.own(self, buffer: Int) -> Int {
  if 0 <= buffer < @leases.size { @leases[buffer].own } else { 0 }
}

spec fn Leases.second_until(self, buffer: Int) -> Int {
  if 0 <= buffer < @leases.size { @leases[buffer].second_until } else { 0 }
}

pub spec fn Leases.size_of(self, buffer: Int) -> Int {
  if 0 <= buffer < @lives.all.size { @lives.all[buffer].bytes } else { 0 }
}

pub spec fn Leases.bytes_of(self, changes: [Change]) -> Int {
  changes.sum(change => change.copies * @size_of(change.buffer))
}

// Whether each buffer that has more copies of its own is among these changes.
pub spec fn Leases.has_gained(self, before: Leases, changes: [Change]) -> Bool {
  (every change in changes { change.buffer < @leases.size }) and every buffer in 0..@leases.size {
    @own(buffer) <= before.own(buffer) or is_raised(changes, buffer, @own(buffer))
  }
}

pub spec fn is_raised(changes: [Change], buffer: Int, own: Int) -> Bool {
  any change in changes { change.buffer == buffer and change.own >= own }
}

// Whether no change takes more than its buffer has lost, or its last copy before its life is over.
pub spec fn Leases.has_lost(self, before: Leases, changes: [Change], shown: Int) -> Bool {
  (every buffer in 0..@leases.size { @own(buffer) <= before.own(buffer) })
    and every change in changes {
      change.buffer < @lives.all.size
        and change.own >= @own(change.buffer)
        and (change.own > 0 or @lives.all[change.buffer].span.end <= shown)
    }
}

spec fn Leases.keeps_more_than(self, other: Leases) -> Bool {
  every buffer in 0..@leases.size {
    @own(buffer) >= other.own(buffer) and @second_until(buffer) >= other.second_until(buffer)
  }
}

spec fn Leases.holds(self, portion: Portion) -> Bool {
  @own(portion.buffer) >= portion.own and @second_until(portion.buffer) >= portion.second_until
}

spec fn Leases.is_playing_or_over(self, step: Size) -> Bool {
  span = @lives.spans.get(step) else return false
  span.start == span.end or span.end <= @opened or @playing.has(step)
}

// Whether a scene's portions are enough for each step that runs in it.
spec fn is_plan_for(scene: Scene, lives: Lives) -> Bool {
  every step, span in lives.spans {
    if span.overlaps(scene.span) {
      every use in lives.uses[step] {
        any portion in scene.portions {
          portion.buffer == use.buffer
            and portion.own >= 1
            and if zooms(use, lives.uses[step]) {
              portion.own >= 2 and portion.second_until >= span.end
            }
        }
      }
    }
  }
}

spec fn is_listed(lives: Lives, step: Size, listed: Map<Size, Int>) -> Bool {
  step < lives.uses.size and every use in lives.uses[step] {
    is_noted(use, lives.uses[step], lives.spans[step].end, listed)
  }
}

spec fn is_noted(use: Use, uses: [Use], end: Int, listed: Map<Size, Int>) -> Bool {
  listed.get(use.buffer) is some(until) and (until >= end or not zooms(use, uses))
}

spec fn has_risen(listed: Map<Size, Int>, before: Map<Size, Int>) -> Bool {
  every buffer, earlier in before { listed.get(buffer) is some(until) and until >= earlier }
}
