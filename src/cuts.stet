// Passes memory from one scene to the next, as the leases say.
//
// Frames begin in their turn even if their scene isn't open. Their tasks can then use only memory
// that their lives would keep in any case. So when the earlier frames have been shown, all that
// those had is free, and the scene has room.

part of scheduler

// A frame has just been shown, or a slot that's owed has come free.
fn Scheduler.pass_memory_on(edit self) {
  proved require @is_settled() and @is_granted() and 0 <= @frames_shown - @leases.shown <= 1
  claim @is_at_rest() and @has_tasks_of(old self)
  claim @buffers.renamer.earlier_bytes == old @buffers.renamer.slot_bytes

  @buffers.forget_resized()
  @lapse_all(if @leases.shown < @frames_shown { @leases.end_frame() } else { [] })
  @supply_scenes()
}

// Gives memory to each scene whose first frame may be in flight, for as long as there's room.
fn Scheduler.supply_scenes(edit self) {
  proved require @is_settled() and @is_granted() and @leases.shown == @frames_shown
  claim @is_at_rest() and @has_tasks_of(old self) and @buffers.renamer.follows(old @buffers.renamer)

  while @leases.supplied < @horizon() {
    invariant @is_settled() and @is_granted() and @has_tasks_of(old self)
    invariant @leases.shown == @frames_shown and @buffers.renamer.follows(old @buffers.renamer)

    @lapse_all(@leases.reclaim(@buffers.renamer.room))
    if @leases.supplied == @leases.opened {
      proof if @leases.opened == @frames_shown { has_all_room(self) }
      @grant_all(@leases.open_next(@buffers.renamer.room) else break)
      @early_from = @release_early(@leases.opened)
      @released_until = proof_only(@leases.opened)
    } else {
      @deal_spares()
      @grant_all(@leases.deal_rest(@buffers.renamer.room) else break)
    }
  }
}

fn Scheduler.deal_spares(edit self) {
  proved require @is_settled() and @is_granted()
  claim @is_settled() and @is_granted() and @has_tasks_of(old self)
  claim @leases.has_frames_of(old @leases) and @buffers.renamer.follows(old @buffers.renamer)

  while @leases.deal_spare(life => @buffers.renamer.has_room_for(life)) is some(life) {
    @buffers.grant_spare(life)
    offer_spare(edit @queues, @buffers.renamer.pool_of(life))
  }
}

fn Scheduler.lapse_all(edit self, changes: [Change]) {
  proved require @is_settled() and @is_granted_but(gains: [], losses: changes)
  proved require @leases.may_lapse(changes) and @leases.shown == @frames_shown
  claim @is_settled() and @is_granted_but([], []) and @has_only_replanned(old self)
  claim @buffers.renamer.has_paid()

  for done, change in changes {
    invariant @is_settled()
      and @is_granted_but(gains: [], losses: changes[done..])
      and @has_only_replanned(old self)

    @lapse(change)
  }

  @buffers.pay_debts()
}

fn Scheduler.lapse(edit self, change: Change) {
  proved require @is_settled() and @leases.may_lapse([change]) and @leases.shown == @frames_shown
  proved require change.own <= @buffers.renamer.own(change.life)
  claim @is_settled() and @has_only_replanned(old self)
  claim @has_regranted(old self, change.life, -change.copies)
  claim @buffers.renamer.own(change.life) == change.own

  proof frames_in_order(self)
  @buffers.lapse(change.life, change.own, change.copies)
  @offer_memory(change.life)
}

fn Scheduler.grant_all(edit self, changes: [Change]) {
  proved require @is_settled()
    and @is_granted_but(gains: changes, losses: [])
    and @leases.is_result_of(changes)
  proved require bytes_of(@leases.lives, changes) <= @buffers.renamer.room
  proved require every change in changes { @is_enough(change) }
  claim @is_settled() and @is_granted_but([], []) and @has_only_replanned(old self)

  for done, change in changes {
    invariant @is_settled()
      and @is_granted_but(gains: changes[done..], losses: [])
      and @has_only_replanned(old self)
    invariant bytes_of(old @leases.lives, changes[done..]) <= @buffers.renamer.room
    invariant every later in changes { @is_enough(later) }

    @grant(change)
  }
}

fn Scheduler.grant(edit self, change: Change) {
  proved require @is_settled()
    and change.copies * size_of(@leases.lives, change.life) <= @buffers.renamer.room
  proved require @is_enough(change) and change.own <= 2
  claim @is_settled() and @has_only_replanned(old self)
  claim @buffers.renamer.room
    == old @buffers.renamer.room - change.copies * size_of(@leases.lives, change.life)
  claim @has_regranted(old self, change.life, change.copies)
  claim @buffers.renamer.own(change.life)
    == max(change.own, (old @buffers.renamer).own(change.life))

  Change { life, own, copies } = change
  Life { span, starts_black, .. } = @leases.lives.all[life]
  is_new = @buffers.renamer.lineages[life].own == 0
  @buffers.grant(life, own, copies, starts_black)
  @offer_memory(life)

  // Its readers in later scenes may have lacked nothing else.
  if is_new and starts_black { _ = @release_early(span.end) }
}

fn Scheduler.offer_memory(edit self, life: Size) {
  proved require @counts_waits(-1) and @starves_for_a_reason(but_for: life)
  claim @is_sound() and @is_like(old self) and @has_bindings_of(old self)

  @offer_idle_slot(life)
  offer_spare(edit @queues, @buffers.renamer.pool_of(life))
}

// Has the early tasks before this frame be looked at again, and returns where that frame's begin.
fn Scheduler.release_early(edit self, frame: Int) -> Size {
  proved require @is_sound()
  claim @is_sound() and @is_like(old self) and @has_bindings_of(old self) and result <= @tasks.end
  claim every id, task in @tasks.all {
    if id < result {
      task.stage is not :early and (task.frame < max(frame, @released_until) or id < @tasks.start)
    } else {
      task.frame >= frame
    }
  }

  var id = max(@early_from, @tasks.start)
  while id < @tasks.end and @tasks.at(id).frame < frame {
    invariant @is_sound() and @is_like(old self) and @has_bindings_of(old self) and id <= @tasks.end
    invariant every earlier in 0..id {
      @tasks.all[earlier].stage is not :early
        and (@tasks.all[earlier].frame < max(frame, @released_until) or earlier < @tasks.start)
    }

    @tasks.change(id, (edit task) => {
      if task.stage is :early { make_ready(edit task, id, @lengths, edit @queues) }
    })

    id += 1
  }

  proof frames_in_order(self)
  id
}

// Returns a binding that has to wait, of a task whose scene isn't open. It's one whose life has no
// memory at all, if there is one.
fn Scheduler.binding_lacking_memory(self, id: Size) -> Size? {
  proved require @is_granted()
  claim result is not none or @may_start(id)

  task = @tasks.at(id)
  var found: Size? = none
  for at in task.first_binding..task.end_binding() {
    invariant found is not none or every done in task.first_binding..at { @may_bind(done) }

    Binding { life, access, .. } = @buffers.binding(at)
    if @buffers.renamer.lineages[life].own == 0 { return at }
    if access is not :overwrite { continue }
    if @buffers.pool_needed(at) is not none or not @leases.lasts_into(life, task.frame) {
      found = found else at
    }
  }

  found
}

fn Scheduler.hold_back(edit self, id: Size, binding: Size) {
  proved require @is_at_rest() and id < @tasks.end and @tasks.all[id].frame >= @leases.opened
  claim @is_at_rest() and @is_like(old self)

  life = @buffers.binding(binding).life
  Task { stage, length, .. } = @tasks.at(id)
  if stage is not :ready { panic("a task isn't starved before its scene is open") }
  @queues[Int(length)].ready.remove(id)
  @tasks.change(id, (edit task) => (task.stage, task.holds.lacked_spare) = (:early, life))
}
