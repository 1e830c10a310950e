// The terms that the claims about needs use.

part of needs

// What a frame counts: each life that it's in, and again each that one of its passes zooms.
pub spec fn counted(lives: Lives, frame: Int) -> Int { bytes_in(lives, frame, lives.all.size) }

// What a frame counts of the first `count` lives.
pub spec fn bytes_in(lives: Lives, frame: Int, count: Int) -> Int {
  life = lives.all.get(count - 1) else return 0
  bytes_in(lives, frame, count - 1)
    + (if life.span.has(frame) { life.bytes } else { 0 })
    + if is_zoomed(lives, count - 1, frame) { life.bytes } else { 0 }
}

pub spec fn is_zoomed(lives: Lives, life: Int, frame: Int) -> Bool {
  any step in 0..lives.spans.size {
    lives.spans[step].has(frame) and step_zooms(lives, step, life)
  }
}

pub spec fn zooms(use: LifeUse, uses: [LifeUse]) -> Bool {
  use.access is :overwrite
    and any other in uses { other.life == use.life and other.access is :read }
}

spec fn zooms_among(some_uses: [LifeUse], uses: [LifeUse], life: Int) -> Bool {
  any use in some_uses { use.life == life and zooms(use, uses) }
}

pub spec fn is_played(lives: Lives, frame: Int) -> Bool {
  any span in lives.spans { span.has(frame) }
}

// Whether some frame counts more than this.
pub spec fn exceed(lives: Lives, budget: Int) -> Bool {
  any frame: Int { is_played(lives, frame) and counted(lives, frame) > budget }
}

pub spec fn fit_in(lives: Lives, budget: Int) -> Bool {
  every frame: Int { counted(lives, frame) <= budget }
}

// Whether this is the first frame that counts the most.
pub spec fn is_peak(lives: Lives, frame: Int, bytes: Int) -> Bool {
  counted(lives, frame) == bytes and every other: Int {
    if is_played(lives, other) { counted(lives, other) + Int(other < frame) <= bytes }
  }
}

// Whether the needs are in order, and say what each frame counts. Each frame that's played has one.
spec fn are_needs_of(needs: [Need], lives: Lives) -> Bool {
  (every need in needs {
    need.span.start < need.span.end
      and every frame in need.span.start..need.span.end { need.bytes == counted(lives, frame) }
  })
    and are_in_turn(needs)
    and every frame: Int { is_met(needs, frame) or not is_played(lives, frame) }
}

spec fn is_greatest(found: Need?, needs: [Need]) -> Bool {
  most = found else return needs.is_empty()
  (every need in needs { need.bytes <= most.bytes }) and any at in 0..needs.size {
    needs[at] == most and every earlier in 0..at { needs[earlier].bytes < most.bytes }
  }
}

spec fn is_met(needs: [Need], frame: Int) -> Bool {
  any need in needs { need.span.has(frame) }
}

spec fn are_in_turn(needs: [Need]) -> Bool {
  every later in 0..needs.size {
    every earlier in 0..later { needs[earlier].span.end <= needs[later].span.start }
  }
}

// Whether each starts where the one before ends.
pub spec fn are_joined(needs: [Need], start: Int) -> Bool {
  every at, need in needs {
    need.span.start == if at == 0 { start } else { needs[at - 1].span.end }
  }
}

// Whether each step runs in all of these frames, or in none.
pub spec fn is_scene(frames: Span, lives: Lives) -> Bool {
  frames.start < frames.end and every span in lives.spans {
    if span.overlaps(frames) { span.covers(frames) }
  }
}

spec fn is_uncut(span: Span, rises: [Rise]) -> Bool {
  every rise in rises { rise.frame <= span.start or rise.frame >= span.end }
}

spec fn follow_on(needs: [Need], start: Int, end: Int) -> Bool {
  are_in_turn(needs)
    and (every need in needs { start <= need.span.start < need.span.end <= end })
    and every frame in start..end { is_met(needs, frame) }
}

spec fn level(rises: [Rise], frame: Int) -> Int {
  rises.sum(rise => if rise.frame <= frame { rise.bytes } else { 0 })
}

spec fn is_level(need: Need, rises: [Rise]) -> Bool {
  every frame in need.span.start..need.span.end { need.bytes == level(rises, frame) }
}

spec fn is_cut(rises: [Rise], span: Span) -> Bool {
  span.start == span.end
    or ((any rise in rises { rise.frame == span.start })
      and any rise in rises { rise.frame == span.end })
}

spec fn extends(rises: [Rise], before: [Rise]) -> Bool {
  before.size <= rises.size and every at, rise in before { rises[at] == rise }
}

spec fn has_frame(spans: [Span], frame: Int) -> Bool {
  any span in spans { span.has(frame) }
}

spec fn start_in_order(spans: [Span]) -> Bool {
  every later in 0..spans.size {
    every earlier in 0..later { spans[earlier].start <= spans[later].start }
  }
}

// Whether these are the spans of those of the first `count` arrivals that zoom a life.
spec fn are_zooms(spans: [Span], lives: Lives, life: Int, count: Int) -> Bool {
  require 0 <= count <= lives.arrivals.size

  start_in_order(spans)
    and (every span in spans {
      any at in 0..count {
        lives.spans[lives.arrivals[at]] == span and step_zooms(lives, lives.arrivals[at], life)
      }
    })
    and every at in 0..count {
      if step_zooms(lives, lives.arrivals[at], life) { spans.has(lives.spans[lives.arrivals[at]]) }
    }
}

pub spec fn step_zooms(lives: Lives, step: Int, life: Int) -> Bool {
  lives.uses.get(step) is some(uses) and zooms_among(uses, uses, life)
}

proof fn level_between(rises: [Rise], at: Int, frame: Int) {
  require 0 <= at <= rises.size
  require every other, rise in rises { (rise.frame <= frame) == (other < at) }
  claim level(rises, frame) == rises[..at].sum(rise => rise.bytes)
}
