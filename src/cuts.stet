// Passes memory from one scene to the next, as the leases say.
//
// Frames begin in their turn even if their scene isn't open. Their tasks can then use only memory
// that their buffers would keep in any case. So when the earlier frames have been shown, all that
// those had is free, and the scene has room.

part of scheduler

// A frame has just been shown.
fn Scheduler.pass_memory_on(edit self) {
  @buffers.forget_resized()
  for Change { buffer, own, copies } in @leases.expire(@frames_shown) {
    @buffers.lapse(buffer, own, copies)
    if own == 0 { @buffers.end_buffer(buffer) }
    @offer_memory(buffer)
  }

  @buffers.pay_debts()
  @open_scenes()
}

// Opens each scene whose first frame may be in flight, for as long as there's room.
fn Scheduler.open_scenes(edit self) {
  while @leases.opened < @horizon() {
    grants = @leases.open_next(@frames_shown, @buffers.renamer.room) else break
    for change in grants { @grant(change) }
    @early_from = @release_early(@leases.opened)
  }

  if @leases.opened <= @frames_shown and not @is_done() {
    panic("a scene has room once the frames before it have been shown")
  }
}

fn Scheduler.grant(edit self, change: Change) {
  Change { buffer, own, copies } = change
  Life { span, starts_black, .. } = @leases.lives.all[buffer]
  is_new = @buffers.renamer.lineages[buffer].own == 0
  @buffers.grant(buffer, own, copies, starts_black)
  @offer_memory(buffer)

  // Its readers in later scenes may have lacked nothing else.
  if is_new and starts_black { _ = @release_early(span.end) }
}

fn Scheduler.offer_memory(edit self, buffer: Size) {
  @offer_idle_slot(buffer)
  offer_spare(edit @queues, @buffers.renamer.pool_of(buffer))
}

// Has the early tasks before this frame be looked at again, and returns where that frame's begin.
fn Scheduler.release_early(edit self, frame: Int) -> Size {
  var id = max(@early_from, @tasks.start)
  while id < @tasks.end and @tasks.at(id).frame < frame {
    @tasks.change(id, (edit task) => {
      if task.stage is :early { make_ready(edit task, id, @lengths, edit @queues) }
    })

    id += 1
  }

  id
}

// Returns a binding that has to wait, of a task whose scene isn't open. It's one whose buffer has
// no memory at all, if there is one.
fn Scheduler.shortage_before_opening(self, id: Size) -> Size? {
  task = @tasks.at(id)
  var found: Size? = none
  for at in task.first_binding..task.end_binding() {
    Binding { buffer, access, .. } = @buffers.binding(at)
    if @buffers.renamer.lineages[buffer].own == 0 { return at }
    if access is not :overwrite { continue }
    if @pool_needed(at) is not none or not @leases.lasts_into(buffer, task.frame) {
      found = found else at
    }
  }

  found
}

fn Scheduler.hold_back(edit self, id: Size, binding: Size) {
  buffer = @buffers.binding(binding).buffer
  Task { stage, length, .. } = @tasks.at(id)
  if stage is not :ready { panic("a task isn't starved before its scene is open") }
  @queues[Int(length)].ready.remove(id)
  @tasks.change(id, (edit task) => (task.stage, task.holds.lacked_spare) = (:early, buffer))
}
