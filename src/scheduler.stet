// Decides what may start next. It knows nothing of threads, time or pixels, so tests can put its
// tasks in any order.
//
// A task costs about the same however many are in flight, and nothing is allocated for it.

import ./budget { Share }
import ./line { Binding }
import ./renamer { Renamer }
import ./ring { Ring }
import ./sequence { Access, Frames, Sequence, Use }
import ./task_set { TaskSet }

// A task is one step of one frame. Each frame ends with a task that shows it, whose step is one
// past the sequence's last.
pub data Task {
  frame: Size,
  step: Size,
  first_binding: Size,
  end_binding: Size,
  // How many of its bindings are waiting for their turn.
  unmet: Size = 0,
  holds: Holds = Holds {},
  // The binding that `holds.awaited` is about.
  awaited_binding: Size = 0,
  // The pool that it's in the `starved` set of.
  starved_of: Size? = none,
  // The queue that it's in, once it's ready.
  length: Length = :long,
  is_finished: Bool = false,
}

// What held a pass back: the last task that it waited for, and a buffer that it had no spare for.
pub data Holds { awaited: Hold? = none, lacked_spare: Size? = none }
pub data Hold { frame: Size, step: Size, buffer: Size }

// Where a binding's pixels are. It's renamed if an earlier version of the buffer is still in use.
pub data Placement { buffer: Size, access: Access, slot: Size, is_renamed: Bool }

// How long a step's passes are expected to take.
pub type Length = long | brief

// The passes of one length that wait for no other task and haven't started. One that's found to
// lack a spare is moved from `ready` to its pool's `starved` set, so that it isn't looked at again
// and again.
type Queue {
  ready: TaskSet = TaskSet.new(),
  starved: List<TaskSet>,
  // Each pool that has both a spare and a starved pass is among these.
  stocked: List<Size> = [],
}

pub data Limits { frames: Size?, frames_in_flight: Size } where frames_in_flight >= 1

// The steps that each frame has, up to but not including `end`.
type Scene { steps: List<Size> = [], end: Int = 0 }

pub type Scheduler {
  // These have an item for each step, and one for showing.
  uses: List<List<Use>>,
  during: List<Frames>,
  lengths: List<Length>,
  limits: Limits,
  pub readonly renamer: Renamer,
  scene: Scene = Scene {},
  // The tasks of the frames in flight, from the oldest that hasn't finished.
  tasks: Ring<Task> = Ring.new(),
  bindings: Ring<Binding> = Ring.new(),
  queues: [Queue; 2],
  frames_begun: Size = 0,
  frames_shown: Size = 0,
}

pub fn Scheduler.new(
  sequence: Sequence,
  screen: Size,
  shares: [Share],
  limits: Limits,
) -> Scheduler {
  renamer = Renamer.new(shares)
  queue = Queue { starved: List.filled(renamer.pool_count(), TaskSet.new()) }
  var scheduler = Scheduler {
    uses: sequence.uses_by_step(screen),
    during: sequence.steps.map(step => step.during) + [Frames {}],
    limits,
    renamer,
    lengths: List.filled(sequence.steps.size + 1, Length.long),
    queues: [queue, queue],
  }

  scheduler.begin_frames()
  scheduler
}

pub fn Scheduler.is_done(self) -> Bool { @limits.frames == @frames_shown }

// Each step is long until this says otherwise. It doesn't apply to passes that are ready already.
pub fn Scheduler.set_length(edit self, step: Size, length: Length) { @lengths[step] = length }

// Call this, or `start_pass`, only for a worker that's free, since both note which passes it would
// have run if there had been a spare.
pub inline fn Scheduler.can_start_pass(edit self, only_long: Bool) -> Bool {
  @first_runnable(only_long) is not none
}

// Starts the oldest pass that can run. Favoring the oldest keeps frames coming out steadily.
pub fn Scheduler.start_pass(edit self, only_long: Bool) -> Size? {
  id = try @first_runnable(only_long)
  edit queue = @queues[Int(@tasks.at(id).length)]
  if @tasks.at(id).starved_of.take() is some(pool) {
    queue.starved[pool].remove(id)
  } else {
    queue.ready.remove(id)
  }

  @place(id)
  id
}

// A frame is shown once everything before it has finished, which includes showing the last frame.
pub fn Scheduler.can_start_show(self) -> Bool {
  not @tasks.is_empty() and @is_show(@tasks.at(@tasks.start).step)
}

// Only one caller may show frames, and it has to finish each before it asks for the next.
pub fn Scheduler.start_show(self) -> Size? {
  if @can_start_show() { @tasks.start } else { none }
}

// The task mustn't have finished.
pub inline fn Scheduler.task(self, id: Size) -> read Task { @tasks.at(id) }

// The binding's task has to be under way.
pub inline fn Scheduler.placement(self, binding: Size) -> Placement {
  Binding { buffer, version, access, is_renamed, .. } = @bindings.at(binding)
  slot = @renamer.version(buffer, version).slot else panic("a task starts only with its memory")
  Placement { buffer, access, slot, is_renamed }
}

pub fn Scheduler.finish(edit self, id: Size) {
  @tasks.at(id).is_finished = true
  Task { frame, step, first_binding, end_binding, .. } = @tasks.at(id)
  for at in first_binding..end_binding {
    Binding { buffer, version, .. } = @bindings.at(at)
    @renamer.version(buffer, version).line.leave()
    while @renamer.version(buffer, version).line.admit_next(@bindings) is some(next) {
      @end_wait(next, Hold { frame, step, buffer })
    }

    if version < @renamer.newest(buffer) { @retire_if_unused(buffer, version) }
  }

  while not @tasks.is_empty() and @tasks.at(@tasks.start).is_finished {
    @bindings.drop_before(@tasks.at(@tasks.start).end_binding)
    @tasks.drop_before(@tasks.start + 1)
  }

  if @is_show(step) { @frames_shown += 1 }
}

fn Scheduler.is_show(self, step: Size) -> Bool { step == @uses.size - 1 }

// Showing waits for every earlier task, so it's never made ready.
inline fn Scheduler.end_wait(edit self, binding: Size, hold: Hold) {
  id = @bindings.at(binding).task
  if @is_show(@tasks.at(id).step) { return }
  edit task = @tasks.at(id)

  // Of several buffers that two tasks have in common, the trace names the later task's last.
  is_same_task =
    task.holds.awaited is some(last) and (last.frame, last.step) == (hold.frame, hold.step)
  if not is_same_task or binding > task.awaited_binding {
    task.holds.awaited = hold
    task.awaited_binding = binding
  }

  task.unmet -= 1
  if task.unmet == 0 { @make_ready(id) }
}

inline fn Scheduler.make_ready(edit self, id: Size) {
  edit task = @tasks.at(id)
  task.length = @lengths[task.step]
  @queues[Int(task.length)].ready.add(id)
}

inline fn Scheduler.retire_if_unused(edit self, buffer: Size, version: Size) {
  if not @renamer.version(buffer, version).line.is_empty() { return }
  @renamer.retire(buffer, version)
  @offer_idle_slot(buffer)
  pool = @renamer.pool_of(buffer)
  if @renamer.spares(pool) == 0 { return }
  for edit queue in @queues {
    if not queue.starved[pool].is_empty() { queue.stocked.push_unique(pool) }
  }
}

inline fn Scheduler.offer_idle_slot(edit self, buffer: Size) {
  heir = @renamer.heir(buffer) else return
  pool = @tasks.at(heir).starved_of.take() else return
  @queues[Int(@tasks.at(heir).length)].starved[pool].remove(heir)
  @make_ready(heir)
}

inline fn Scheduler.first_runnable(edit self, only_long: Bool) -> Size? {
  var found = @first_fed(:long)
  if not only_long { found = earlier(found, @first_fed(:brief)) }
  loop {
    var next = @queues[Int(Length.long)].ready.first()
    if not only_long {
      next = earlier(next, @queues[Int(Length.brief)].ready.first())
    }

    id = next else return found
    if found is some(fed) and fed < id { return found }
    buffer = @shortage(id) else return id
    @starve(id, buffer)
  }
}

// Returns the oldest starved pass that there are now spares for.
inline fn Scheduler.first_fed(edit self, length: Length) -> Size? {
  var found: Size? = none
  queue = Int(length)
  for at in reverse 0..@queues[queue].stocked.size {
    pool = @queues[queue].stocked[at]
    var next = @queues[queue].starved[pool].first()
    if next is none or @renamer.spares(pool) == 0 {
      @queues[queue].stocked.swap_remove(at)
      continue
    }

    // Only a pass with several overwrites can still be short.
    while next is some(id) and @shortage(id) is not none {
      next = @queues[queue].starved[pool].first_after(id)
    }

    found = earlier(found, next)
  }

  found
}

inline fn earlier(a: Size?, b: Size?) -> Size? {
  one = a else return b
  min(one, b else one)
}

fn Scheduler.starve(edit self, id: Size, buffer: Size) {
  pool = @renamer.pool_of(buffer)
  edit task = @tasks.at(id)
  task.holds.lacked_spare = buffer
  task.starved_of = pool
  edit queue = @queues[Int(task.length)]
  queue.ready.remove(id)
  queue.starved[pool].add(id)
  if @renamer.spares(pool) > 0 { queue.stocked.push_unique(pool) }
}

// Returns a buffer that a task overwrites, if there's no memory for it yet.
inline fn Scheduler.shortage(self, id: Size) -> Size? {
  task = @tasks.at(id)
  for at in task.first_binding..task.end_binding {
    pool = @pool_needed(at) else continue
    var taken = 0
    for earlier in task.first_binding..at { taken += Int(@pool_needed(earlier) == pool) }
    if taken >= @renamer.spares(pool) { return @bindings.at(at).buffer }
  }

  none
}

// Returns none if the binding needs no spare.
inline fn Scheduler.pool_needed(self, binding: Size) -> Size? {
  Binding { buffer, version, access, .. } = @bindings.at(binding)
  if access is not :overwrite or not @renamer.needs_spare(buffer, version) { return none }
  @renamer.pool_of(buffer)
}

// A task gets all of its memory at once, so that it never holds some and waits for more.
inline fn Scheduler.place(edit self, id: Size) {
  Task { first_binding, end_binding, .. } = @tasks.at(id)
  for at in first_binding..end_binding {
    Binding { buffer, version, access, .. } = @bindings.at(at)
    if access is not :overwrite { continue }
    @bindings.at(at).is_renamed = @renamer.place(buffer, version)
    @offer_idle_slot(buffer)
  }
}

// Adds the tasks of each frame whose turn has come. Call it at some time after a frame is shown.
pub inline fn Scheduler.begin_frames(edit self) {
  horizon = @frames_shown + @limits.frames_in_flight
  end = if @limits.frames is some(frames) { min(frames, horizon) } else { horizon }
  while @frames_begun < end { @begin_frame() }
}

fn Scheduler.begin_frame(edit self) {
  frame = @frames_begun
  if frame >= @scene.end { @scene = scene_at(@during, frame) }
  for at in 0..@scene.steps.size { @add_task(frame, @scene.steps[at]) }
  @frames_begun += 1
}

fn scene_at(during: [Frames], frame: Size) -> Scene {
  var scene = Scene { end: Int.max_value() }
  for step, frames in during {
    if frames.has(frame) { scene.steps.push(step) }
    if frames.start > frame { scene.end = min(scene.end, frames.start) }
    if frames.end is some(end) and end > frame { scene.end = min(scene.end, end) }
  }

  scene
}

inline fn Scheduler.add_task(edit self, frame: Size, step: Size) {
  (id, first_binding) = (@tasks.end, @bindings.end)
  @tasks.push(Task { frame, step, first_binding, end_binding: first_binding + @uses[step].size })
  var unmet = 0
  for at in 0..@uses[step].size {
    Use { buffer, access } = @uses[step][at]
    if access is :overwrite { @renamer.add_version(buffer, id) }
    version = @renamer.newest(buffer)
    @bindings.push(Binding { task: id, buffer, version, access })
    unmet += Int(@renamer.version(buffer, version).line.join(edit @bindings, access))
    if access is :overwrite { @retire_if_unused(buffer, version - 1) }
  }

  @tasks.at(id).unmet = unmet
  if unmet == 0 and not @is_show(step) { @make_ready(id) }
}
