// Decides what may start next. It knows nothing of threads, time or pixels, so tests can put its
// tasks in any order.
//
// A task costs about the same however many are in flight, and nothing is allocated for it.

import ./budget { Share }
import ./buffers { Buffers, Placement }
import ./line { Binding }
import ./ring { Ring }
import ./script { Script }
import ./sequence { Sequence, Use }
import ./shelf { Coverage }
import ./task_set { TaskSet }

// A task is one step of one frame. Each frame ends with a task that shows it, whose step is one
// past the sequence's last.
//
// Thousands are in flight, and they share the cache with the pixels. So here and in the records
// around it, a step, a buffer or a slot is a u32.
pub data Task {
  frame: Size,
  first_binding: Size,
  step: u32,
  binding_count: u32,
  // How many of its bindings are waiting for their turn.
  unmet: u32,
  holds: Holds = Holds {},
  stage: Stage = :waiting,
  // The queue that it's in, while it's ready or starved.
  length: Length = :long,
}

pub fn Task.end_binding(self) -> Size { @first_binding + @binding_count }

// A starved task is in the set of the pool that `holds.lacked_spare` belongs to.
pub type Stage = waiting | ready | starved | running | finished

// What held a pass back: the last task that it waited for, and a buffer that it had no spare for.
pub data Holds { awaited: Hold? = none, lacked_spare: u32? = none }

// `use` says which of the later task's uses is of a buffer that the two have in common.
pub data Hold { frames_back: u32, step: u32, use: u32 }

// How long a step's passes are expected to take.
pub type Length = long | brief

// The passes of one length that wait for no other task and haven't started. One that's found to
// lack a spare is moved from `ready` to its pool's `starved` set, so that it isn't looked at again
// and again.
type Queue {
  ready: TaskSet = TaskSet.new(),
  starved: List<TaskSet>,
  // Each pool that has both a spare and a starved pass is among these.
  stocked: List<Size> = [],
}

pub data Limits { frames: Size?, frames_in_flight: Size } where frames_in_flight >= 1

pub type Scheduler {
  script: Script,
  // There's one for each step, and one for showing.
  lengths: List<Length>,
  limits: Limits,
  pub readonly buffers: Buffers,
  // The tasks of the frames in flight, from the oldest that hasn't finished.
  tasks: Ring<Task> = Ring.new(),
  queues: [Queue; 2],
  frames_begun: Size = 0,
  frames_shown: Size = 0,
}

pub fn Scheduler.new(
  sequence: Sequence,
  screen: Size,
  shares: [Share],
  limits: Limits,
) -> Scheduler {
  buffers = Buffers.new(shares)
  queue = Queue { starved: List.filled(buffers.renamer.pool_count(), TaskSet.new()) }
  var scheduler = Scheduler {
    script: Script.new(sequence, screen),
    limits,
    buffers,
    lengths: List.filled(sequence.steps.size + 1, Length.long),
    queues: [queue, queue],
  }

  scheduler.begin_frames()
  scheduler
}

pub fn Scheduler.is_done(self) -> Bool { @limits.frames == @frames_shown }

// Each step is long until this says otherwise. It doesn't apply to passes that are ready already.
pub fn Scheduler.set_length(edit self, step: Size, length: Length) { @lengths[step] = length }

// Returns the oldest pass that can run. Favoring the oldest keeps frames coming out steadily.
//
// Call this only for a worker that's free, since it notes which passes that worker would have run
// if there had been a spare.
pub inline fn Scheduler.next_pass(edit self) -> Size? {
  // The oldest task of all never lacks memory.
  if not @tasks.is_empty() and @tasks.at(@tasks.start).stage is :ready { return @tasks.start }
  @search(only_long: false)
}

pub inline fn Scheduler.next_long_pass(edit self) -> Size? {
  queue = @queues[Int(Length.long)]
  if queue.ready.is_empty() and queue.stocked.is_empty() { return none }
  @search(only_long: true)
}

// A frame is shown once everything before it has finished, which includes showing the last frame.
pub inline fn Scheduler.next_show(self) -> Size? {
  if @tasks.is_empty() { return none }
  oldest = @tasks.at(@tasks.start)
  if @is_show(oldest.step) and oldest.stage is :waiting { @tasks.start } else { none }
}

// The task mustn't have finished.
pub inline fn Scheduler.task(self, id: Size) -> read Task { @tasks.at(id) }

// Starts the task that one of the `next` methods has just returned, and calls `placed` with each of
// its bindings. A task gets all of its memory at once, so that it never holds some and waits for
// more.
pub inline fn Scheduler.start(
  edit self,
  id: Size,
  coverage: Coverage,
  placed: fn(Size, Placement),
) {
  task = @tasks.at(id)
  edit queue = @queues[Int(task.length)]
  if task.stage is :ready {
    queue.ready.remove(id)
  } else if task.stage is :starved {
    queue.starved[@buffers.renamer.pool_of(task.starved_buffer())].remove(id)
  } else if @next_show() != id {
    panic("a task starts only when it's ready")
  }

  (first, end) = (task.first_binding, task.end_binding())
  @tasks.change(id, (edit started) => started.stage = :running)
  for at in first..end { placed(at, @start_binding(at, coverage)) }
}

pub inline fn Scheduler.finish(edit self, id: Size) {
  task = @tasks.at(id)
  if task.stage is not :running { panic("a task finishes once, after it has started") }
  (frame, step, first, end) = (task.frame, task.step, task.first_binding, task.end_binding())
  @tasks.change(id, (edit finished) => finished.stage = :finished)
  for at in first..end { @finish_binding(at, frame, step) }
  if @is_show(step) { @frames_shown += 1 }
  if id == @tasks.start { @forget_finished() }
}

inline fn Scheduler.start_binding(edit self, number: Size, coverage: Coverage) -> Placement {
  placement = @buffers.start(number, coverage)
  if placement.access is :overwrite { @offer_idle_slot(placement.buffer) }
  placement
}

inline fn Scheduler.finish_binding(edit self, number: Size, frame: Size, step: u32) {
  Binding { buffer, version, .. } = @buffers.binding(number)
  @buffers.leave(number)
  loop {
    match @buffers.move_on(buffer, version) {
      :admitted(later) => @end_wait(later, frame, step)
      :settled(some(:idle)) => return @offer_idle_slot(buffer)
      :settled(some(:spare)) => return @offer_spare(buffer)
      :settled(none) => return
    }
  }
}

fn Scheduler.is_show(self, step: u32) -> Bool { step == @script.show_step }

// A binding's turn has come, since a task of this frame and step has finished.
inline fn Scheduler.end_wait(edit self, binding: Size, frame: Size, step: u32) {
  id = @buffers.binding(binding).task
  @tasks.change(id, (edit task) => {
    // Showing waits for every earlier task, so it's never made ready.
    if task.step == @script.show_step { return }
    task.holds.awaited = task.hold_by(frame, step, binding)
    task.unmet -= 1
    if task.unmet == 0 { make_ready(edit task, id, @lengths, edit @queues) }
  })
}

// Of several buffers that two tasks have in common, the trace names the later task's last.
inline fn Task.hold_by(self, frame: Size, step: u32, binding: Size) -> Hold {
  var hold = Hold { frames_back: u32(@frame - frame), step, use: u32(binding - @first_binding) }
  if @holds.awaited is some(last) and last.frames_back == hold.frames_back and last.step == step {
    hold.use = max(hold.use, last.use)
  }

  hold
}

fn Task.starved_buffer(self) -> u32 { @holds.lacked_spare else panic("the task is starved") }

inline fn make_ready(edit task: Task, id: Size, lengths: [Length], edit queues: [Queue; 2]) {
  (task.stage, task.length) = (:ready, lengths[task.step])
  queues[Int(task.length)].ready.add(id)
}

inline fn Scheduler.forget_finished(edit self) {
  while not @tasks.is_empty() {
    oldest = @tasks.at(@tasks.start)
    if oldest.stage is not :finished { return }
    @buffers.forget_bindings(oldest.end_binding())
    @tasks.drop_before(@tasks.start + 1)
  }
}

inline fn Scheduler.offer_spare(edit self, buffer: Size) {
  pool = @buffers.renamer.pool_of(buffer)
  for edit queue in @queues {
    if not queue.starved[pool].is_empty() { queue.stocked.push_unique(pool) }
  }
}

inline fn Scheduler.offer_idle_slot(edit self, buffer: Size) {
  heir = @buffers.renamer.heir(buffer) else return
  task = @tasks.at(heir)
  if task.stage is not :starved { return }
  @queues[Int(task.length)].starved[@buffers.renamer.pool_of(task.starved_buffer())].remove(heir)
  @tasks.change(heir, (edit fed) => make_ready(edit fed, heir, @lengths, edit @queues))
}

fn Scheduler.search(edit self, only_long: Bool) -> Size? {
  var found = @first_fed(:long)
  if not only_long { found = earlier(found, @first_fed(:brief)) }
  loop {
    var next = @queues[Int(Length.long)].ready.first()
    if not only_long {
      next = earlier(next, @queues[Int(Length.brief)].ready.first())
    }

    id = next else return found
    if found is some(fed) and fed < id { return found }
    binding = @shortage(id) else return id
    @starve(id, binding)
  }
}

// Returns the oldest starved pass that there are now spares for.
inline fn Scheduler.first_fed(edit self, length: Length) -> Size? {
  var found: Size? = none
  queue = Int(length)
  for at in reverse 0..@queues[queue].stocked.size {
    pool = @queues[queue].stocked[at]
    var next = @queues[queue].starved[pool].first()
    if next is none or @buffers.renamer.spares(pool) == 0 {
      @queues[queue].stocked.swap_remove(at)
      continue
    }

    // Only a pass with several overwrites can still be short.
    while next is some(id) and @shortage(id) is not none {
      next = @queues[queue].starved[pool].first_after(id)
    }

    found = earlier(found, next)
  }

  found
}

inline fn earlier(a: Size?, b: Size?) -> Size? {
  one = a else return b
  min(one, b else one)
}

fn Scheduler.starve(edit self, id: Size, binding: Size) {
  buffer = @buffers.binding(binding).buffer
  pool = @buffers.renamer.pool_of(buffer)
  Task { stage, length, .. } = @tasks.at(id)
  if stage is not :ready { panic("a queue's ready set has only tasks that are ready") }
  @tasks.change(id, (edit task) => (task.stage, task.holds.lacked_spare) = (:starved, buffer))
  edit queue = @queues[Int(length)]
  queue.ready.remove(id)
  queue.starved[pool].add(id)
  if @buffers.renamer.spares(pool) > 0 { queue.stocked.push_unique(pool) }
}

// Returns a binding by which a task overwrites a buffer, if there's no memory for it yet.
inline fn Scheduler.shortage(self, id: Size) -> Size? {
  task = @tasks.at(id)
  for at in task.first_binding..task.end_binding() {
    pool = @pool_needed(at) else continue
    var taken = 0
    for earlier in task.first_binding..at { taken += Int(@pool_needed(earlier) == pool) }
    if taken >= @buffers.renamer.spares(pool) { return at }
  }

  none
}

// Returns none if the binding needs no spare.
inline fn Scheduler.pool_needed(self, binding: Size) -> Size? {
  Binding { buffer, version, access, .. } = @buffers.binding(binding)
  if access is not :overwrite or not @buffers.renamer.needs_spare(buffer, version) { return none }
  @buffers.renamer.pool_of(buffer)
}

// Adds the tasks of each frame whose turn has come. Call it at some time after a frame is shown.
pub inline fn Scheduler.begin_frames(edit self) {
  horizon = @frames_shown + @limits.frames_in_flight
  end = if @limits.frames is some(frames) { min(frames, horizon) } else { horizon }
  while @frames_begun < end { @begin_frame() }
}

fn Scheduler.begin_frame(edit self) {
  frame = @frames_begun
  while @script.next_unused(frame) is some(buffer) { @buffers.end_buffer(buffer) }
  @script.go_to(frame)
  for at in 0..@script.scene.steps.size { @add_task(frame, @script.scene.steps[at]) }
  @frames_begun += 1
}

inline fn Scheduler.add_task(edit self, frame: Size, step: u32) {
  (id, first_binding) = (@tasks.end, @buffers.lines.bindings.end)
  unmet = @bind(id, step)
  @tasks.push(Task {
    frame,
    first_binding,
    step,
    binding_count: u32(@script.uses[step].size),
    unmet,
  })

  if unmet > 0 or @is_show(step) { return }
  @tasks.change(id, (edit task) => make_ready(edit task, id, @lengths, edit @queues))
}

// Adds a new task's bindings, and returns how many have to wait.
inline fn Scheduler.bind(edit self, id: Size, step: u32) -> u32 {
  var unmet: u32 = 0
  for at in 0..@script.uses[step].size {
    Use { buffer, access } = @script.uses[step][at]
    if access is not :overwrite {
      unmet += u32(@buffers.join(id, u32(buffer), access))
    } else if @buffers.overwrite(id, u32(buffer)) is some(:spare) {
      // A slot that's kept idle needs no offer, since it can only be for this task.
      @offer_spare(buffer)
    }
  }

  unmet
}
