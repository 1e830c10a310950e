// Decides what may start next. It knows nothing of threads, time or pixels, so tests can put its
// tasks in any order.
//
// A task costs about the same however many are in flight, and nothing is allocated for it.

import ./budget { Share }
import ./line { Binding }
import ./renamer { Renamer }
import ./ring { Ring }
import ./sequence { Access, Frames, Sequence, Use }
import ./task_set { TaskSet }

// A task is one step of one frame. Each frame ends with a task that shows it, whose step is one
// past the sequence's last.
pub data Task {
  frame: Size,
  step: Size,
  first_binding: Size,
  end_binding: Size,
  // How many of its bindings are waiting for their turn.
  unmet: Size = 0,
  holds: Holds = Holds {},
  // The binding that `holds.awaited` is about.
  awaited_binding: Size = 0,
  // The pool that it's in the `starved` set of.
  starved_of: Size? = none,
  is_finished: Bool = false,
}

// What held a pass back: the last task that it waited for, and a buffer that it had no spare for.
pub data Holds { awaited: Hold? = none, lacked_spare: Size? = none }
pub data Hold { frame: Size, step: Size, buffer: Size }

// Where a binding's pixels are. It's renamed if an earlier version of the buffer is still in use.
pub data Placement { buffer: Size, access: Access, slot: Size, is_renamed: Bool }

pub data Limits { frames: Size?, frames_in_flight: Size } where frames_in_flight >= 1

// The steps that each frame has, up to but not including `end`.
type Scene { steps: List<Size> = [], end: Int = 0 }

pub type Scheduler {
  // These have an item for each step, and one for showing.
  uses: List<List<Use>>,
  during: List<Frames>,
  limits: Limits,
  pub readonly renamer: Renamer,
  scene: Scene = Scene {},
  // The tasks of the frames in flight, from the oldest that hasn't finished.
  tasks: Ring<Task> = Ring.new(),
  bindings: Ring<Binding> = Ring.new(),
  // The passes that wait for no other task and haven't started. One that's found to lack a spare is
  // moved from `ready` to its pool's `starved` set, so that it isn't looked at again and again.
  ready: TaskSet = TaskSet.new(),
  starved: List<TaskSet>,
  // Each pool that has both a spare and a starved pass is among these.
  stocked: List<Size> = [],
  frames_begun: Size = 0,
  frames_shown: Size = 0,
}

pub fn Scheduler.new(
  sequence: Sequence,
  screen: Size,
  shares: [Share],
  limits: Limits,
) -> Scheduler {
  renamer = Renamer.new(shares)
  starved = List.filled(renamer.pool_count(), TaskSet.new())
  var scheduler = Scheduler {
    uses: sequence.uses_by_step(screen),
    during: sequence.steps.map(step => step.during) + [Frames {}],
    limits,
    renamer,
    starved,
  }

  scheduler.begin_frames()
  scheduler
}

pub fn Scheduler.is_done(self) -> Bool { @tasks.is_empty() }

// Call this, or `start_pass`, only for a worker that's free, since both note which passes it would
// have run if there had been a spare.
pub fn Scheduler.can_start_pass(edit self) -> Bool { @first_runnable() is not none }

// Starts the oldest pass that can run. Favoring the oldest keeps frames coming out steadily.
pub fn Scheduler.start_pass(edit self) -> Size? {
  id = try @first_runnable()
  if @tasks.at(id).starved_of.take() is some(pool) {
    @starved[pool].remove(id)
  } else {
    @ready.remove(id)
  }

  @place(id)
  id
}

// A frame is shown once everything before it has finished, which includes showing the last frame.
pub fn Scheduler.can_start_show(self) -> Bool {
  not @tasks.is_empty() and @is_show(@tasks.at(@tasks.start).step)
}

// Only one caller may show frames, and it has to finish each before it asks for the next.
pub fn Scheduler.start_show(self) -> Size? {
  if @can_start_show() { @tasks.start } else { none }
}

// The task mustn't have finished.
pub inline fn Scheduler.task(self, id: Size) -> read Task { @tasks.at(id) }

// The binding's task has to be under way.
pub inline fn Scheduler.placement(self, binding: Size) -> Placement {
  Binding { buffer, version, access, is_renamed, .. } = @bindings.at(binding)
  slot = @renamer.version(buffer, version).slot else panic("a task starts only with its memory")
  Placement { buffer, access, slot, is_renamed }
}

pub fn Scheduler.finish(edit self, id: Size) {
  @tasks.at(id).is_finished = true
  Task { frame, step, first_binding, end_binding, .. } = @tasks.at(id)
  for at in first_binding..end_binding {
    Binding { buffer, version, .. } = @bindings.at(at)
    @renamer.version(buffer, version).line.leave()
    while @renamer.version(buffer, version).line.admit_next(@bindings) is some(next) {
      @end_wait(next, Hold { frame, step, buffer })
    }

    if version < @renamer.newest(buffer) { @retire_if_unused(buffer, version) }
  }

  while not @tasks.is_empty() and @tasks.at(@tasks.start).is_finished {
    @bindings.drop_before(@tasks.at(@tasks.start).end_binding)
    @tasks.drop_before(@tasks.start + 1)
  }

  if @is_show(step) {
    @frames_shown += 1
    @begin_frames()
  }
}

fn Scheduler.is_show(self, step: Size) -> Bool { step == @uses.size - 1 }

// Showing waits for every earlier task, so it's never made ready.
inline fn Scheduler.end_wait(edit self, binding: Size, hold: Hold) {
  id = @bindings.at(binding).task
  if @is_show(@tasks.at(id).step) { return }
  edit task = @tasks.at(id)

  // Of several buffers that two tasks have in common, the trace names the later task's last.
  is_same_task =
    task.holds.awaited is some(last) and (last.frame, last.step) == (hold.frame, hold.step)
  if not is_same_task or binding > task.awaited_binding {
    task.holds.awaited = hold
    task.awaited_binding = binding
  }

  task.unmet -= 1
  if task.unmet == 0 { @ready.add(id) }
}

inline fn Scheduler.retire_if_unused(edit self, buffer: Size, version: Size) {
  if not @renamer.version(buffer, version).line.is_empty() { return }
  @renamer.retire(buffer, version)
  @offer_idle_slot(buffer)
  @note_stock(@renamer.pool_of(buffer))
}

inline fn Scheduler.offer_idle_slot(edit self, buffer: Size) {
  heir = @renamer.heir(buffer) else return
  pool = @tasks.at(heir).starved_of.take() else return
  @starved[pool].remove(heir)
  @ready.add(heir)
}

inline fn Scheduler.note_stock(edit self, pool: Size) {
  if @is_stocked(pool) { @stocked.push_unique(pool) }
}

inline fn Scheduler.is_stocked(self, pool: Size) -> Bool {
  @renamer.spares(pool) > 0 and not @starved[pool].is_empty()
}

fn Scheduler.first_runnable(edit self) -> Size? {
  var found: Size? = none
  for at in reverse 0..@stocked.size {
    pool = @stocked[at]
    if not @is_stocked(pool) {
      @stocked.swap_remove(at)
      continue
    }

    // Only a pass with several overwrites can still be short.
    var next = @starved[pool].first()
    while next is some(id) and not (found is some(best) and best < id) {
      if @shortage(id) is none {
        found = id
        break
      }

      next = @starved[pool].first_after(id)
    }
  }

  while @ready.first() is some(id) and not (found is some(best) and best < id) {
    buffer = @shortage(id) else return id
    pool = @renamer.pool_of(buffer)
    edit task = @tasks.at(id)
    task.holds.lacked_spare = buffer
    task.starved_of = pool
    @ready.remove(id)
    @starved[pool].add(id)
    @note_stock(pool)
  }

  found
}

// Returns a buffer that a task overwrites, if there's no memory for it yet.
inline fn Scheduler.shortage(self, id: Size) -> Size? {
  task = @tasks.at(id)
  for at in task.first_binding..task.end_binding {
    pool = @pool_needed(at) else continue
    var taken = 0
    for earlier in task.first_binding..at { taken += Int(@pool_needed(earlier) == pool) }
    if taken >= @renamer.spares(pool) { return @bindings.at(at).buffer }
  }

  none
}

// Returns none if the binding needs no spare.
inline fn Scheduler.pool_needed(self, binding: Size) -> Size? {
  Binding { buffer, version, access, .. } = @bindings.at(binding)
  if access is not :overwrite or not @renamer.needs_spare(buffer, version) { return none }
  @renamer.pool_of(buffer)
}

// A task gets all of its memory at once, so that it never holds some and waits for more.
inline fn Scheduler.place(edit self, id: Size) {
  Task { first_binding, end_binding, .. } = @tasks.at(id)
  for at in first_binding..end_binding {
    Binding { buffer, version, access, .. } = @bindings.at(at)
    if access is not :overwrite { continue }
    @bindings.at(at).is_renamed = @renamer.place(buffer, version)
    @offer_idle_slot(buffer)
  }
}

fn Scheduler.begin_frames(edit self) {
  horizon = @frames_shown + @limits.frames_in_flight
  end = if @limits.frames is some(frames) { min(frames, horizon) } else { horizon }
  for frame in @frames_begun..end {
    if frame >= @scene.end { @scene = scene_at(@during, frame) }
    for at in 0..@scene.steps.size { @add_task(frame, @scene.steps[at]) }
  }

  @frames_begun = end
}

fn scene_at(during: [Frames], frame: Size) -> Scene {
  var scene = Scene { end: Int.max_value() }
  for step, frames in during {
    if frames.has(frame) { scene.steps.push(step) }
    if frames.start > frame { scene.end = min(scene.end, frames.start) }
    if frames.end is some(end) and end > frame { scene.end = min(scene.end, end) }
  }

  scene
}

inline fn Scheduler.add_task(edit self, frame: Size, step: Size) {
  (id, first_binding) = (@tasks.end, @bindings.end)
  @tasks.push(Task { frame, step, first_binding, end_binding: first_binding + @uses[step].size })
  var unmet = 0
  for at in 0..@uses[step].size {
    Use { buffer, access } = @uses[step][at]
    if access is :overwrite { @renamer.add_version(buffer, id) }
    version = @renamer.newest(buffer)
    @bindings.push(Binding { task: id, buffer, version, access })
    unmet += Int(@renamer.version(buffer, version).line.join(edit @bindings, access))
    if access is :overwrite { @retire_if_unused(buffer, version - 1) }
  }

  @tasks.at(id).unmet = unmet
  if unmet == 0 and not @is_show(step) { @ready.add(id) }
}
