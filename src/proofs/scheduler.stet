// The terms that the scheduler's claims use, and their lemmas.

part of scheduler

// This holds between one call of the scheduler and the next.
pub spec fn Scheduler.is_at_rest(self) -> Bool {
  @is_settled()
    and @is_granted()
    and @leases.shown == @frames_shown
    and (@frames_shown < @leases.opened or @is_done())
}

spec fn Scheduler.is_settled(self) -> Bool {
  @is_sound() and @is_caught_up() and @has_whole_frames() and @has_unfinished_oldest()
}

// The lives have the copies that the leases give them, and no task of an open scene is early.
spec fn Scheduler.is_granted(self) -> Bool {
  @released_until == @leases.opened and @is_granted_but([], [])
}

// The renamer may have yet to hear of these changes.
spec fn Scheduler.is_granted_but(self, gains: [Change], losses: [Change]) -> Bool {
  every life in 0..@leases.lives.all.size {
    own = @buffers.renamer.own(life)
    (own >= @leases.own(life) or has_change(gains, life))
      and (own <= @leases.own(life) or has_change(losses, life))
      and @buffers.renamer.granted(life) + copies_in(gains, life) - copies_in(losses, life)
        == @leases.copies(life)
  }
}

// Whether a gain has a copy for each one that its life lacks of its own.
spec fn Scheduler.is_enough(self, change: Change) -> Bool {
  @buffers.renamer.own(change.life) + change.copies >= change.own >= 1
}

pub spec fn Scheduler.is_for(self, excerpt: Excerpt, frames_in_flight: Size) -> Bool {
  @script.is_for(excerpt.sequence, excerpt.roster)
    and @leases.lives.is_for(excerpt.sequence, excerpt.screen, excerpt.frames)
    and @leases.lives.loses_no_picture()
    and @limits.frames == excerpt.frames
    and @limits.frames_in_flight == frames_in_flight
}

// Whether a task's scene is open, or else it needs nothing that it would have to wait for.
pub spec fn Scheduler.may_start(self, id: Int) -> Bool {
  task = @tasks.all.get(id) else return false
  task.frame < @leases.opened
    or every at in task.first_binding..task.first_binding + task.binding_count { @may_bind(at) }
}

spec fn Scheduler.may_bind(self, binding: Int) -> Bool {
  opaque

  seat = @seats().get(binding) else return false
  (frame, own) = (@tasks.all[seat.task].frame, @buffers.renamer.own(seat.life))
  own > 0
    and if seat.access is :overwrite and frame >= @leases.opened {
      not @buffers.needs_spare(seat) and (own == 1 or frame < @leases.second_until(seat.life))
    }
}

spec fn Scheduler.is_sound(self) -> Bool { @counts_waits(-1) and @starves_for_a_reason(-1) }

// A pass is waiting just if one of its bindings is. One task may not yet know of its latest turn.
spec fn Scheduler.counts_waits(self, but_one_of: Int) -> Bool {
  every id, task in @tasks.all {
    task.step == @script.show_step
      or (task.unmet == waits_of(@seats(), id) + Int(id == but_one_of)
        and (task.stage is :waiting) == (task.unmet > 0))
  }
}

// A starved pass still needs a spare. One life's idle slot may not yet have been offered.
spec fn Scheduler.starves_for_a_reason(self, but_for: Int) -> Bool {
  every id, task in @tasks.all {
    if task.stage is :starved {
      @seats().get(task.lacking) is some(seat)
        and seat.task == id
        and seat.access is :overwrite
        and (seat.life == but_for or @buffers.needs_spare(seat))
    }
  }
}

spec fn Scheduler.lacks_spare(self, id: Int, binding: Int) -> Bool {
  @seats().get(binding) is some(seat)
    and seat.task == id
    and seat.access is :overwrite
    and @buffers.needs_spare(seat)
}

spec fn Scheduler.is_short(self, id: Int, shortage: Shortage) -> Bool {
  @tasks.all.get(id) is some(task)
    and @overwrites.get(task.step) is some(overwrites)
    and overwrites.get(shortage.at) is some(use)
    and @lacks_spare(id, task.first_binding + use)
}

spec fn Scheduler.is_caught_up(self) -> Bool {
  @behind_from >= @behind_to and @buffers.lines.moving is none
}

spec fn Scheduler.has_whole_frames(self) -> Bool {
  step_ahead_of(@tasks.all, @tasks.end, @script.show_step) == -1
}

spec fn Scheduler.has_unfinished_oldest(self) -> Bool {
  not @has_tasks() or @tasks.all[@tasks.start].stage is not :finished
}

pub spec fn Scheduler.has_tasks(self) -> Bool { @tasks.start < @tasks.end }

pub spec fn Scheduler.oldest_is(self, stage: Stage) -> Bool {
  @has_tasks() and @tasks.all[@tasks.start].stage == stage
}

spec fn Scheduler.seats(self) -> [Seat] { @buffers.lines.seats }

// Whether it has the same tasks, of which the same ones have started and finished.
pub spec fn Scheduler.is_like(self, other: Scheduler) -> Bool {
  @has_shown_as(other) and @has_tasks_of(other)
}

spec fn Scheduler.has_tasks_of(self, other: Scheduler) -> Bool {
  @frames_shown == other.frames_shown
    and @tasks.start == other.tasks.start
    and @tasks.all.size == other.tasks.all.size
    and every id, task in @tasks.all {
      task.step == other.tasks.all[id].step
        and task.frame == other.tasks.all[id].frame
        and task.first_binding == other.tasks.all[id].first_binding
        and (task.stage is :running) == (other.tasks.all[id].stage is :running)
        and (task.stage is :finished) == (other.tasks.all[id].stage is :finished)
    }
}

pub spec fn Scheduler.has_shown_as(self, other: Scheduler) -> Bool {
  @frames_shown == other.frames_shown and @has_memory_of(other)
}

spec fn Scheduler.has_memory_of(self, other: Scheduler) -> Bool {
  @limits == other.limits
    and @script.uses == other.script.uses
    and identical(@script.timetable, other.script.timetable)
    and identical(@leases, other.leases)
    and @released_until == other.released_until
    and @buffers.has_plan_of(other.buffers)
}

// Whether just the lives' copies may be different, and which tasks are waiting for those.
spec fn Scheduler.has_only_replanned(self, other: Scheduler) -> Bool {
  @has_tasks_of(other)
    and identical(@leases, other.leases)
    and @released_until == other.released_until
    and @buffers.renamer.follows(other.buffers.renamer)
}

// Whether one life has been granted this many more copies, and the others are as they were.
spec fn Scheduler.has_regranted(self, before: Scheduler, life: Int, copies: Int) -> Bool {
  @buffers.renamer.has_granted(before.buffers.renamer, life, copies)
    and @buffers.renamer.has_lineages_of(before.buffers.renamer, but: life)
}

spec fn Scheduler.has_bindings_of(self, other: Scheduler) -> Bool {
  identical(@buffers, other.buffers)
    and @behind_from == other.behind_from
    and @behind_to == other.behind_to
}

// The frame that comes after the first `count` tasks.
spec fn frame_after(tasks: [Task], count: Int, show_step: Int) -> Int {
  last = tasks.get(count - 1) else return 0
  last.frame + Int(last.step == show_step)
}

// The step before a task's in its frame, or -1 if it's the first.
spec fn step_ahead_of(tasks: [Task], id: Int, show_step: Int) -> Int {
  if tasks.get(id - 1) is some(last) and last.step != show_step { last.step } else { -1 }
}

spec fn is_in_step(stage: Stage, seat: Seat, is_behind: Bool) -> Bool {
  match stage {
    :waiting => not is_behind and seat.turn is :waiting | :admitted
    :ready | :starved | :early => not is_behind and seat.turn is :admitted
    :running => if is_behind { seat.turn is :admitted } else { seat.turn is :started }
    :finished => if is_behind { seat.turn is :started } else { seat.turn is :done }
  }
}

spec fn waits_of(seats: [Seat], id: Int) -> Int {
  seats.count(seat => seat.task == id and seat.turn is :waiting)
}

// Whether all that has changed is that a task has been given bindings for these uses.
spec fn has_bound(buffers: Buffers, before: Buffers, id: Int, uses: [LifeUse]) -> Bool {
  seats = buffers.lines.seats
  first = before.lines.seats.size
  buffers.lines.moving is none
    and buffers.has_plan_of(before)
    and buffers.renamer.has_marks_of(before.renamer)
    and seats.size == first + uses.size
    and (every at in 0..first {
      seats[at] == before.lines.seats[at]
        and (buffers.needs_spare(seats[at]) or not before.needs_spare(seats[at]))
    })
    and every at in first..seats.size {
      seats[at].task == id
        and seats[at].life == uses[at - first].life
        and seats[at].access == uses[at - first].access
        and seats[at].turn is :waiting | :admitted
        and (seats[at].version > 0 or not before.renamer.is_overwritten(seats[at].life))
        and (seats[at].access is not :overwrite
          or seats[at].version > before.renamer.marks(seats[at].life).second)
    }
}

spec fn has_overwritten(buffers: Buffers, uses: [LifeUse]) -> Bool {
  every use in uses {
    use.access is not :overwrite or buffers.renamer.is_overwritten(use.life)
  }
}

// Unless the oldest task is running, it has all of its turns and needs no spare. So it's ready, or
// else it shows a frame.
pub proof fn oldest_is_free(scheduler: Scheduler) {
  require scheduler.is_at_rest(), scheduler.has_tasks()

  spec id = scheduler.tasks.start
  spec task = scheduler.tasks.all[id]
  spec seats = scheduler.seats()
  claim task.stage is :running or every at, seat in seats {
    if seat.task == id { seat.turn is :admitted and not scheduler.lacks_spare(id, at) }
  }

  claim task.stage is :running | :ready
    or (task.stage is :waiting and task.step == scheduler.script.show_step)

  if task.stage is not :running {
    prove every at, seat in seats {
      if seat.task == id { seat.turn is :admitted and not scheduler.lacks_spare(id, at) }
    } by {
      has_its_copies(scheduler, at)
      oldest_can_run(scheduler.buffers, at)
    }
  }
}

// No task is of an earlier frame than one before it.
proof fn frames_in_order(scheduler: Scheduler) {
  spec tasks = scheduler.tasks.all
  claim every later in 0..=tasks.size {
    every earlier in 0..later {
      tasks[earlier].frame + Int(tasks[earlier].step == scheduler.script.show_step)
        <= frame_after(tasks, later, scheduler.script.show_step)
    }
  }
}

// No life opens between one task and the next, which overwrites any that it opens unless it's
// black.
proof fn next_step_opens(scheduler: Scheduler, step: Int) {
  spec lives = scheduler.leases.lives
  spec frame = scheduler.frames_begun
  spec ahead = step_ahead_of(scheduler.tasks.all, scheduler.tasks.end, scheduler.script.show_step)

  require is_next(scheduler.script.timetable, frame, ahead, step)

  claim every number, life in lives.all {
    if life.opens_by(frame, step) and not life.opens_by(frame, ahead) and not life.starts_black {
      any use in lives.uses[step] { use.life == number and use.access is :overwrite }
    }
  }

  claim every life in lives.all {
    life.opens_by(frame + 1, -1) == life.opens_by(frame, scheduler.script.show_step)
  }
}

// An overwrite in a later frame than a binding's makes a later version.
proof fn versions_in_order(scheduler: Scheduler, number: Int) {
  require 0 <= number < scheduler.seats().size

  spec seat = scheduler.seats()[number]
  spec tasks = scheduler.tasks.all
  claim every other in scheduler.seats() {
    if other.life == seat.life and other.access is :overwrite {
      tasks[other.task].frame <= tasks[seat.task].frame or other.version > seat.version
    }
  }

  frames_in_order(scheduler)
}

// A task of the oldest frame has the copies that it can't do without.
proof fn has_its_copies(scheduler: Scheduler, number: Int) {
  require scheduler.is_at_rest(), scheduler.frames_shown < scheduler.leases.opened
  require 0 <= number < scheduler.seats().size

  spec seat = scheduler.seats()[number]
  spec task = scheduler.tasks.all[seat.task]

  require task.frame == scheduler.frames_shown

  claim seat.access is not :overwrite or scheduler.buffers.has_room_for(number)
}

// Once the frames of the open scenes have been shown, all of the budget that isn't leased is room.
proof fn has_all_room(scheduler: Scheduler) {
  spec leases = scheduler.leases
  spec renamer = scheduler.buffers.renamer

  require scheduler.is_settled(), scheduler.is_granted(), renamer.has_paid()
  require leases.shown == scheduler.frames_shown, leases.shown == leases.opened

  claim renamer.room + leases.bytes_up_to(leases.lives.all.size) == leases.budget

  frames_in_order(scheduler)
  prove every seat in scheduler.seats() {
    seat.task < scheduler.tasks.start or scheduler.tasks.all[seat.task].frame >= leases.opened
  }

  prove every life in 0..renamer.lineages.size { renamer.held(life) <= renamer.own(life) } by {
    holds_only_its_own(scheduler.buffers, life, scheduler.tasks.start)
  }

  owes_nothing(renamer)
  grants_add_up(scheduler, renamer.lineages.size)
}

proof fn grants_add_up(scheduler: Scheduler, count: Int) {
  spec lineages = scheduler.buffers.renamer.lineages

  require scheduler.is_granted(), 0 <= count <= lineages.size

  claim granted_bytes(lineages[..count]) == scheduler.leases.bytes_up_to(count)

  if count > 0 { grants_add_up(scheduler, count - 1) }
}
