// The terms that the claims about leases use.

part of leases

pub spec fn Leases.own(self, life: Int) -> Int { @leases.get(life)?.own else 0 }

pub spec fn Leases.copies(self, life: Int) -> Int { @leases.get(life)?.copies() else 0 }

spec fn Lease.copies(self) -> Int { @own + @spares }

pub spec fn Leases.second_until(self, life: Int) -> Int { @leases.get(life)?.second_until else 0 }

// What's leased to the first `count` lives.
pub spec fn Leases.bytes_up_to(self, count: Int) -> Int {
  if count <= 0 { return 0 }
  @bytes_up_to(count - 1) + @copies(count - 1) * size_of(@lives, count - 1)
}

pub spec fn Leases.is_planned(self) -> Bool { @next is not none or @opened >= @lives.end() }

pub spec fn Leases.follows(self, before: Leases) -> Bool {
  @opened >= before.opened
    and (@is_planned() or not before.is_planned())
    and every life in 0..@leases.size { @second_until(life) >= before.second_until(life) }
}

pub spec fn size_of(lives: Lives, life: Int) -> Int {
  if 0 <= life < lives.all.size { lives.all[life].bytes } else { 0 }
}

pub spec fn bytes_of(lives: Lives, changes: [Change]) -> Int {
  changes.sum(change => change.copies * size_of(lives, change.life))
}

pub spec fn copies_in(changes: [Change], life: Int) -> Int {
  changes.sum(change => if change.life == life { change.copies } else { 0 })
}

pub spec fn has_change(changes: [Change], life: Int) -> Bool {
  any change in changes { change.life == life }
}

pub spec fn Leases.has_gained(self, before: Leases, changes: [Change]) -> Bool {
  end_in(changes, @leases)
    and differ_by(@leases, before.leases, changes)
    and are_enough(changes, before.leases)
}

pub spec fn Leases.has_lost(self, before: Leases, changes: [Change]) -> Bool {
  @may_lapse(changes) and differ_by(before.leases, @leases, changes)
}

pub spec fn Leases.is_result_of(self, changes: [Change]) -> Bool { end_in(changes, @leases) }

pub spec fn Leases.may_lapse(self, changes: [Change]) -> Bool {
  end_in(changes, @leases) and keep_pictures(changes, @lives, @shown)
}

// Whether each change says how many copies its life now has of its own.
spec fn end_in(changes: [Change], leases: [Lease]) -> Bool {
  every change in changes { leases.get(change.life)?.own == change.own }
}

// Whether the changes are just what one list of leases has more than another.
spec fn differ_by(more: [Lease], fewer: [Lease], changes: [Change]) -> Bool {
  more.size == fewer.size and every life in 0..more.size {
    more[life].copies() == fewer[life].copies() + copies_in(changes, life)
      and more[life].own >= fewer[life].own
      and (more[life].own == fewer[life].own or has_change(changes, life))
  }
}

spec fn are_enough(gains: [Change], before: [Lease]) -> Bool {
  every gain in gains {
    (before.get(gain.life)?.own else 0) + gain.copies >= gain.own >= 1
  }
}

// Whether no change takes a life's last copy before it's over.
spec fn keep_pictures(changes: [Change], lives: Lives, shown: Int) -> Bool {
  every change in changes {
    change.own > 0 or (lives.all.get(change.life) is some(life) and life.span.end <= shown)
  }
}

// Whether each step that runs in an open scene, and is still to be shown, has the copies that it
// can't do without: one of each life that it lists, and two of one that it zooms.
spec fn serve(leases: [Lease], lives: Lives, shown: Int, opened: Int) -> Bool {
  every step, span in lives.spans {
    if span.start < span.end and span.start < opened and shown < span.end {
      every use in lives.uses[step] {
        leases.get(use.life) is some(lease)
          and lease.own >= 1
          and if zooms(use, lives.uses[step]) { lease.own >= 2 and lease.second_until >= span.end }
      }
    }
  }
}

// Whether just the leases that these portions name have been renewed.
spec fn are_renewed(leases: [Lease], before: [Lease], portions: [Portion], scene_end: Int) -> Bool {
  leases.size == before.size
    and (every life, lease in leases { lease == before[life] or has_portion(portions, life) })
    and every portion in portions {
      leases.get(portion.life) is some(lease)
        and lease.is_renewal(before[portion.life], portion, scene_end)
    }
}

spec fn Lease.is_renewal(self, before: Lease, portion: Portion, scene_end: Int) -> Bool {
  @own == max(before.own, portion.own)
    and @second_until == max(before.second_until, portion.second_until)
    and @spares == before.spares
    and @listed_until == scene_end
}

// Whether the scenes follow each other up to `end`, and the first has the frame `start`.
spec fn lead_from(scenes: Deque<ScenePlan>, start: Int, end: Int) -> Bool {
  if scenes.size == 0 { return start == end }
  scenes[0].span.has(start) and every at in 0..scenes.size {
    scenes[at].span.end <= end
      and scenes[at].span.end == if at + 1 < scenes.size { scenes[at + 1].span.start } else { end }
  }
}

// Whether these are the scenes from `start` on, with the soonest last.
spec fn lead_back(scenes: [Need], start: Int, lives: Lives) -> Bool {
  (scenes.first()?.span.end else start) >= lives.end() and every at, scene in scenes {
    is_scene(scene.span, lives)
      and scene.span.start == if at + 1 < scenes.size { scenes[at + 1].span.end } else { start }
  }
}

// Whether a scene's portions are enough for each step that runs in it, and no more.
spec fn is_plan_for(scene: ScenePlan, lives: Lives) -> Bool {
  is_scene(scene.span, lives)
    and is_frugal(scene.portions, scene.span, lives)
    and every step, span in lives.spans {
      if span.overlaps(scene.span) {
        every use in lives.uses[step] {
          any portion in scene.portions {
            portion.life == use.life
              and portion.own >= 1
              and if zooms(use, lives.uses[step]) {
                portion.own >= 2 and portion.second_until >= span.end
              }
          }
        }
      }
    }
}

spec fn are_steps_of(steps: [Size], scene: Span, lives: Lives) -> Bool {
  (every step in steps { lives.spans.get(step) is some(span) and span.covers(scene) })
    and every step, span in lives.spans {
      if span.overlaps(scene) { steps.has(step) }
    }
}

spec fn is_listed(lives: Lives, step: Size, listed: Map<Size, Int>) -> Bool {
  step < lives.uses.size and every use in lives.uses[step] {
    is_noted(use, lives.uses[step], lives.spans[step].end, listed)
  }
}

spec fn is_noted(use: LifeUse, uses: [LifeUse], end: Int, listed: Map<Size, Int>) -> Bool {
  listed.get(use.life) is some(until) and (until >= end or not zooms(use, uses))
}

spec fn is_note_of(uses: [LifeUse], end: Int, life: Int, until: Int) -> Bool {
  any use in uses {
    use.life == life and (until == 0 or (until == end and zooms(use, uses)))
  }
}

spec fn has_risen(listed: Map<Size, Int>, before: Map<Size, Int>) -> Bool {
  every life, earlier in before { listed.get(life) is some(until) and until >= earlier }
}

pub spec fn Leases.has_frames_of(self, other: Leases) -> Bool {
  @shown == other.shown and @opened == other.opened
}

spec fn shortfall_of(portions: [Portion], leases: [Lease], lives: Lives) -> Int {
  portions.sum(portion => portion.cost(leases, lives))
}

spec fn Portion.cost(self, leases: [Lease], lives: Lives) -> Int {
  max(@own - (leases.get(@life)?.own else 0), 0) * size_of(lives, @life)
}

// Whether a life has memory for as long as an open scene lists it, and each copy only until a frame
// that lists it has been shown.
spec fn Lease.is_right_for(self, lives: Lives, number: Int, shown: Int, opened: Int) -> Bool {
  life = lives.all.get(number) else return false
  @own <= 2
    and (@own == 0
      or (life.span.start < life.span.end and life.span.start <= opened and shown < life.span.end))
    and (if shown < @second_until {
      @own == 2 and is_zoomed_until(lives, number, opened, @second_until)
    } else {
      @own < 2
    })
    and if shown < @listed_until {
      @own > 0 and @listed_until <= opened and lives.lists(number, @listed_until - 1)
    } else {
      @spares == 0
    }
}

// Whether a step that has begun by the frame `from` zooms a life, and ends at `until`.
spec fn is_zoomed_until(lives: Lives, life: Int, from: Int, until: Int) -> Bool {
  any step in 0..lives.spans.size {
    span = lives.spans[step]
    span.start <= from
      and span.start < span.end
      and span.end == until
      and step_zooms(lives, step, life)
  }
}

// Whether a scene lists a life, and it's zoomed from then until this frame, unless that's 0.
spec fn is_wanted(lives: Lives, number: Int, scene: Span, second_until: Int) -> Bool {
  lives.all.get(number) is some(life)
    and life.span.covers(scene)
    and lives.lists(number, scene.end - 1)
    and (second_until == 0 or is_zoomed_until(lives, number, scene.start, second_until))
}

// Whether a scene's portions are no more than it counts.
spec fn is_frugal(portions: [Portion], scene: Span, lives: Lives) -> Bool {
  portions.all_distinct(portion => portion.life) and every portion in portions {
    is_wanted(lives, portion.life, scene, portion.second_until)
      and portion.own == if portion.second_until > scene.start { 2 } else { 1 }
  }
}

spec fn has_portion(portions: [Portion], life: Int) -> Bool {
  any portion in portions { portion.life == life }
}

// A lease can only end with a scene that lists its life.
proof fn lease_lasts(
  lease: Lease,
  lives: Lives,
  life: Int,
  scene: ScenePlan,
  frame: Int,
  opened: Int,
) {
  require lease.is_right_for(lives, life, frame, opened)
  require is_plan_for(scene, lives), scene.span.has(frame)
  require not (scene.span.start < lease.listed_until < scene.span.end)
  claim lease.is_right_for(lives, life, frame + 1, opened)
    or (scene.span.end == frame + 1 and has_portion(scene.portions, life))
}

// Once the frames before a scene have been shown, what the first `count` lives keep and what it
// lacks of them add up to no more than its first frame counts of them.
proof fn next_scene_fits(leases: Leases, scene: ScenePlan, count: Int) {
  require leases.shown == leases.opened,
    scene.span.start == leases.opened,
    not scene.span.is_empty()
  require is_frugal(scene.portions, scene.span, leases.lives), 0 <= count <= leases.lives.all.size
  claim leases.bytes_up_to(count) + leases.cost_up_to(scene.portions, count)
    <= needs.bytes_in(leases.lives, leases.opened, count)

  if count > 0 {
    next_scene_fits(leases, scene, count - 1)
    one_portion_each(leases, scene.portions, count - 1)
  }
}

spec fn Leases.cost_up_to(self, portions: [Portion], count: Int) -> Int {
  portions.sum(portion => if portion.life < count { portion.cost(@leases, @lives) } else { 0 })
}

proof fn one_portion_each(leases: Leases, portions: [Portion], life: Int) {
  require portions.all_distinct(portion => portion.life)

  spec cost = leases.cost_up_to(portions, life + 1) - leases.cost_up_to(portions, life)
  claim cost == 0 or any portion in portions {
    portion.life == life and cost == portion.cost(leases.leases, leases.lives)
  }

  if portions.size > 0 {
    one_portion_each(leases, portions[..portions.size - 1], life)
  }
}
