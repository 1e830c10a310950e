// Decides what may start next. It knows nothing of threads, time or pixels, so tests can put its
// tasks in any order.
//
// A task costs about the same however many are in flight, and nothing is allocated for it.
//
// It knows a buffer only by its lives.

part cuts, proofs/scheduler

import ./buffers { Buffers, Placement, holds_only_its_own, oldest_can_run }
import ./excerpt { Excerpt }
import ./frames { span_of }
import ./leases { Change, Leases, bytes_of, copies_in, has_change, size_of }
import ./line { Binding, Seat }
import ./lives { Life, LifeUse, may_go_together }
import ./needs
import ./renamer { Renamer, granted_bytes, owes_nothing }
import ./ring { Ring }
import ./script { Script, is_next, step_before }
import ./shelf { Coverage }
import ./shortage { Overwrites, Shortage, overwrites_by_pool }
import ./starved { Starved }
import ./task_set { TaskSet, earlier }

// A task is one step of one frame. Each frame ends with a task that shows it, whose step is one
// past the sequence's last.
//
// Thousands are in flight, and they share the cache with the pixels. So here and in the records
// around it, a step, a life or a slot is a u32.
pub data Task {
  frame: Size,
  first_binding: Size,
  step: u32,
  binding_count: u32,
  // How many of its bindings are waiting for their turn.
  unmet: u32,
  holds: Holds = Holds {},
  stage: Stage = :waiting,
  // The queue that it's in, while it's ready or starved.
  length: Length = :long,
  // What it lacked when it was last starved.
  shortage: Shortage = Shortage {},
  // While it's starved, the binding that it has no spare for.
  lacking: ProofOnly<Size> = proof_only(0),
}

pub fn Task.end_binding(self) -> Size { @first_binding + @binding_count }

inline fn Task.starved_pool(self, renamer: Renamer) -> Size {
  renamer.pool_of(@holds.lacked_spare else panic("the task is starved"))
}

// A starved task is in a set of the pool that `holds.lacked_spare` belongs to. An early one lacks
// memory too, but is in no set, since it can't take a spare until its scene is open.
pub type Stage = waiting | ready | starved | early | running | finished

// What held a pass back: the last task that it waited for, and a life that it had no spare for.
pub data Holds { awaited: Hold? = none, lacked_spare: u32? = none }

// `use` says which of the later task's uses is of a life that the two have in common.
pub data Hold { frames_back: u32, step: u32, use: u32 }

// How long a step's passes are expected to take.
pub type Length = long | brief

// The passes of one length that wait for no other task and haven't started. One that's found to
// lack a spare is moved to a `starved` set, and isn't looked at again until that pool has enough.
type Queue {
  ready: TaskSet = TaskSet.new(),
  // There's one for each pool.
  starved: List<Starved>,
  // Each pool that has spares enough for one of its starved passes is among these.
  stocked: List<Size> = [],
}

// The task has to be ready, starved or early.
inline fn Queue.remove(edit self, id: Size, task: Task, renamer: Renamer) {
  if task.stage is :ready { return @ready.remove(id) }
  if task.stage is :early { return }
  @starved[task.starved_pool(renamer)].remove(id, task.shortage.spares)
}

data Limits { frames: Size, frames_in_flight: Size } where frames_in_flight >= 1

pub type Scheduler {
  script: Script,
  // There's one for each step, and one for showing.
  lengths: List<Length>,
  // For each of those, which of its uses are overwrites, with those of one pool together.
  overwrites: List<List<u32>>,
  limits: Limits,
  pub readonly leases: Leases,
  pub readonly buffers: Buffers,
  // The tasks of the frames in flight, from the oldest that hasn't finished.
  tasks: Ring<Task> = Ring.new(),
  queues: [Queue; 2],
  // The scene of each task before this one is open.
  early_from: Size = 0,
  // No task of a frame before this one is early.
  released_until: ProofOnly<Int> = proof_only(0),
  frames_begun: Size = 0,
  pub readonly frames_shown: Size = 0,
  // While a task is being started or finished, these of its bindings have yet to catch up.
  behind_from: ProofOnly<Size> = proof_only(0),
  behind_to: ProofOnly<Size> = proof_only(0),
}
  // The tasks are the steps of frame 0, then those of frame 1 and so on, with none left out.
  claim every id, task in @tasks.all {
    task.frame == frame_after(@tasks.all, id, @script.show_step)
      and is_next(
        @script.timetable,
        task.frame,
        step_ahead_of(@tasks.all, id, @script.show_step),
        task.step,
      )
  }
  claim @frames_begun == frame_after(@tasks.all, @tasks.end, @script.show_step)
  claim @frames_shown == frame_after(@tasks.all, @tasks.start, @script.show_step)
  claim @frames_begun <= @limits.frames
  // A frame isn't shown until every task before it has finished.
  claim every id, task in @tasks.all {
    (id >= @tasks.start or task.stage is :finished)
      and if task.step == @script.show_step {
        task.stage is :waiting or (id <= @tasks.start and task.stage is :running | :finished)
      }
  }
  // A task's bindings are the uses of its step.
  claim every id, task in @tasks.all {
    task.binding_count == @script.uses[task.step].size
      and task.first_binding + task.binding_count <= @seats().size
      and every at in task.first_binding..task.first_binding + task.binding_count {
        @seats()[at].task == id
      }
  }
  claim every at, seat in @seats() {
    @tasks.all.get(seat.task) is some(task)
      and @script.uses[task.step].get(at - task.first_binding)
        == LifeUse { life: seat.life, access: seat.access }
  }
  claim @overwrites.size == @script.uses.size
  claim every step, overwrites in @overwrites {
    every use in overwrites { use < @script.uses[step].size }
  }
  // It starts only once they all have their turns, and they keep those until it finishes.
  claim every at, seat in @seats() {
    is_in_step(@tasks.all[seat.task].stage, seat, is_behind: @behind_from <= at < @behind_to)
  }
  // The script, the leases and the buffers are for the same lives.
  claim @script.uses == @leases.lives.uses
  claim every step, during in @script.timetable.during {
    @leases.lives.spans[step] == span_of(during, @limits.frames)
  }
  claim @buffers.renamer.sizes.size == @leases.lives.all.size
  claim every life, bytes in @buffers.renamer.sizes { bytes == size_of(@leases.lives, life) }
  claim every task in @tasks.all { @leases.lives.spans[task.step].has(task.frame) }
  // A life keeps its picture until it's over.
  claim every number, life in @leases.lives.all {
    if @buffers.renamer.is_over(number) { life.span.end <= @frames_shown }
  }
  // A life that's read or updated before any overwrite starts black, and so has a black slot from
  // when it first has any.
  claim every seat in @seats() { seat.version > 0 or @leases.lives.starts_black(seat.life) }
  claim every number, life in @leases.lives.all {
    if life.starts_black {
      @buffers.renamer.own(number) == 0 or not @buffers.renamer.is_absent(number)
    } else if life.opens_by(
      @frames_begun,
      step_ahead_of(@tasks.all, @tasks.end, @script.show_step),
    ) {
      @buffers.renamer.is_overwritten(number)
    }
  }
  // Until its scene is open, a task takes no slot but one that its life will still have then.
  claim every seat in @seats() {
    frame = @tasks.all[seat.task].frame
    marks = @buffers.renamer.marks(seat.life)
    if seat.access is :overwrite and frame >= @leases.opened {
      seat.version > marks.spare
        and (seat.version > marks.second or frame < @leases.second_until(seat.life))
    }
  }
  claim @leases.is_planned() and @leases.budget == @buffers.renamer.budget
  claim @released_until <= @leases.opened and @early_from <= @tasks.end
  claim every id, task in @tasks.all {
    (task.stage is not :early or task.frame >= @released_until)
      and (id >= @early_from or task.frame < @released_until or id < @tasks.start)
  }
  claim every method {
    @script.uses == old @script.uses
      and identical(@script.timetable, old @script.timetable)
      and @limits == old @limits
      and identical(@leases.lives, old @leases.lives)
      and @buffers.renamer.budget == old @buffers.renamer.budget
  }

pub fn Scheduler.new(excerpt: Excerpt, budget: Size, frames_in_flight: Size) -> Scheduler {
  proved require excerpt.is_playable() and needs.fit_in(excerpt.lives, budget)
  claim result.is_at_rest() and result.frames_shown == 0
  claim result.is_for(excerpt, frames_in_flight) and result.buffers.renamer.budget == budget

  limits = Limits { frames: excerpt.frames, frames_in_flight }
  leases = Leases.new(excerpt.lives, budget, frames_in_flight)
  buffers = Buffers.new(leases.lives.all.map(life => life.bytes), budget)
  script = Script.new(excerpt)
  queue = Queue { starved: List.filled(buffers.renamer.pool_count(), Starved.new()) }
  overwrites = script.uses.map(uses => overwrites_by_pool(uses, buffers.renamer))
  var scheduler = Scheduler {
    script,
    limits,
    leases,
    buffers,
    lengths: List.filled(excerpt.lives.uses.size, Length.long),
    overwrites,
    queues: [queue, queue],
  }

  scheduler.supply_scenes()
  scheduler.begin_frames()
  scheduler
}

pub fn Scheduler.is_done(self) -> Bool { @limits.frames == @frames_shown }

// Each step is long until this says otherwise. It doesn't apply to passes that are ready already.
pub fn Scheduler.set_length(edit self, step: Size, length: Length) {
  claim identical(self, Scheduler { ..old self, lengths: @lengths })

  @lengths[step] = length
}

// Returns the oldest pass that can run. Favoring the oldest keeps frames coming out steadily.
//
// Call this only for a worker that's free, since it notes which passes that worker would have run
// if there had been a spare.
pub inline fn Scheduler.next_pass(edit self) -> Size? {
  proved require @is_at_rest()
  claim @is_at_rest() and @is_like(old self)

  // There's no deadlock: the oldest task is running, or is returned here, or is the next to show.
  claim if @has_tasks() {
    @oldest_is(:running) or result == @tasks.start or @next_show() == @tasks.start
  }

  claim if @oldest_is(:ready) { result == @tasks.start }
  claim if result is some(id) { @may_start(id) }

  proof if @has_tasks() { oldest_is_free(self) }

  // The oldest task of all never lacks memory.
  if not @tasks.is_empty() and @tasks.at(@tasks.start).stage is :ready { return @tasks.start }
  @search(only_long: false)
}

pub inline fn Scheduler.next_long_pass(edit self) -> Size? {
  proved require @is_at_rest()
  claim @is_at_rest() and @is_like(old self)
  claim if result is some(id) { @may_start(id) }

  queue = @queues[Int(Length.long)]
  if queue.ready.is_empty() and queue.stocked.is_empty() { return none }
  @search(only_long: true)
}

// A frame is shown once everything before it has finished, which includes showing the last frame.
pub inline fn Scheduler.next_show(self) -> Size? {
  claim if @has_tasks()
      and @tasks.all[@tasks.start].step == @script.show_step
      and @tasks.all[@tasks.start].stage is :waiting {
    result == @tasks.start and @tasks.all[@tasks.start].frame == @frames_shown
  } else {
    result is none
  }

  if @tasks.is_empty() { return none }
  oldest = @tasks.at(@tasks.start)
  if @is_show(oldest.step) and oldest.stage is :waiting { @tasks.start } else { none }
}

// The task mustn't have finished.
pub inline fn Scheduler.task(self, id: Size) -> read Task { @tasks.at(id) }

// Starts the task that one of the `next` methods has just returned, and calls `placed` with each of
// its bindings. A task gets all of its memory at once, so that it never holds some and waits for
// more.
pub inline fn Scheduler.start(
  edit self,
  id: Size,
  coverage: Coverage,
  placed: fn(Size, Placement),
) {
  proved require @is_at_rest() and @may_start(id)
  claim @is_at_rest() and @has_shown_as(old self)

  proof if @next_show() == id { oldest_is_free(self) }
  task = @tasks.at(id)
  if task.stage is :ready | :starved {
    @queues[Int(task.length)].remove(id, task, @buffers.renamer)
  } else if @next_show() != id {
    panic("a task starts only when it's ready")
  }

  (first, end) = (task.first_binding, task.end_binding())
  prove every at in first..end { @may_bind(at) } by { frames_in_order(self) }

  @tasks.change(id, (edit started) => started.stage = :running)
  @behind_from = proof_only(first)
  @behind_to = proof_only(end)
  prove @is_sound() and @has_whole_frames() and @has_unfinished_oldest()
  spec before = self
  for at in first..end {
    invariant @is_sound() and @is_like(before) and @behind_from == at and @behind_to == end
    invariant @buffers.lines.moving is none
    invariant every later in at..end { @may_bind(later) }

    placed(at, @start_binding(at, coverage))
  }
}

// Returns whether memory was passed on, which may have resized some slots.
pub inline fn Scheduler.finish(edit self, id: Size) -> ignorable Bool {
  proved require @is_at_rest()
  claim @is_at_rest()
  spec is_show = (old @tasks.all)[id].step == old @script.show_step
  claim @frames_shown == old @frames_shown + Int(is_show)
  claim old @buffers.renamer.slot_bytes
    == if result { @buffers.renamer.earlier_bytes } else { @buffers.renamer.slot_bytes }

  task = @tasks.at(id)
  if task.stage is not :running { panic("a task finishes once, after it has started") }
  (frame, step, first, end) = (task.frame, task.step, task.first_binding, task.end_binding())
  @tasks.change(id, (edit finished) => finished.stage = :finished)
  @behind_from = proof_only(first)
  @behind_to = proof_only(end)
  prove @is_sound() and @has_whole_frames()
  spec before = self
  for at in first..end {
    invariant @is_sound() and @is_like(before) and @behind_from == at and @behind_to == end
    invariant @buffers.lines.moving is none

    @finish_binding(at, frame, step)
  }

  if id == @tasks.start { @forget_finished() }
  if not @is_show(step) and not @buffers.renamer.can_pay_debt() { return false }
  @pass_memory_on()
  true
}

inline fn Scheduler.start_binding(edit self, number: Size, coverage: Coverage) -> Placement {
  proved require @is_sound()
    and @buffers.lines.moving is none
    and number == @behind_from
    and number < @behind_to
  proved require number < @seats().size and @seats()[number].turn is :admitted
  proved require @may_bind(number)
  claim @is_sound() and @is_like(old self) and @buffers.lines.moving is none
  claim @behind_from == number + 1 and @behind_to == old @behind_to
  claim every later in number + 1..@seats().size {
    if @seats()[later].task == @seats()[number].task and (old self).may_bind(later) {
      @may_bind(later)
    }
  }

  proof versions_in_order(self, number)
  placement = @buffers.start(number, coverage)
  @behind_from = proof_only(number + 1)
  if placement.access is :overwrite { @offer_idle_slot(placement.life) }

  // A task doesn't use a life again once it has overwritten it.
  prove every later in number + 1..@seats().size {
    seat = @seats()[later]
    seat == (old self).seats()[later]
      and if seat.task == @seats()[number].task {
        @buffers.idle_for(seat.life) == (old @buffers).idle_for(seat.life)
      }
  }

  placement
}

inline fn Scheduler.finish_binding(edit self, number: Size, frame: Size, step: u32) {
  proved require @is_sound()
    and @buffers.lines.moving is none
    and number == @behind_from
    and number < @behind_to
  proved require number < @seats().size and @seats()[number].turn is :started
  claim @is_sound() and @is_like(old self) and @buffers.lines.moving is none
  claim @behind_from == number + 1 and @behind_to == old @behind_to

  Binding { life, version, .. } = @buffers.binding(number)
  @buffers.leave(number)
  @behind_from = proof_only(number + 1)
  loop {
    invariant @is_sound() and @is_like(old self) and @buffers.lines.is_moving(life, version)

    match @buffers.move_on(life, version) {
      :admitted(later) => @end_wait(later, frame, step)
      :settled(some(:idle)) => return @offer_idle_slot(life)
      :settled(some(:spare)) => return offer_spare(edit @queues, @buffers.renamer.pool_of(life))
      :settled(none) => return
    }
  }
}

fn Scheduler.is_show(self, step: u32) -> Bool { step == @script.show_step }

// A binding's turn has come, since a task of this frame and step has finished.
inline fn Scheduler.end_wait(edit self, binding: Size, frame: Size, step: u32) {
  proved require binding < @seats().size and @seats()[binding].turn is :admitted
  proved require @counts_waits(but_one_of: @seats()[binding].task) and @starves_for_a_reason(-1)
  claim @is_sound() and @is_like(old self) and @has_bindings_of(old self)

  id = @buffers.binding(binding).task
  @tasks.change(id, (edit task) => {
    // Showing waits for every earlier task, so it's never made ready.
    if task.step == @script.show_step { return }
    task.holds.awaited = task.hold_by(frame, step, binding)
    task.unmet -= 1
    if task.unmet == 0 { make_ready(edit task, id, @lengths, edit @queues) }
  })
}

// Of several lives that two tasks have in common, the trace names the later task's last.
inline fn Task.hold_by(self, frame: Size, step: u32, binding: Size) -> Hold {
  var hold = Hold { frames_back: u32(@frame - frame), step, use: u32(binding - @first_binding) }
  if @holds.awaited is some(last) and last.frames_back == hold.frames_back and last.step == step {
    hold.use = max(hold.use, last.use)
  }

  hold
}

inline fn make_ready(edit task: Task, id: Size, lengths: [Length], edit queues: [Queue; 2]) {
  (task.stage, task.length) = (:ready, lengths[task.step])
  queues[Int(task.length)].ready.add(id)
}

inline fn Scheduler.forget_finished(edit self) {
  proved require @is_sound() and @is_caught_up() and @has_whole_frames() and @has_tasks()
  proved require @tasks.all[@tasks.start].stage is :finished
  spec is_show = (old @tasks.all)[old @tasks.start].step == old @script.show_step
  claim @is_settled() and @has_memory_of(old self)
  claim @frames_shown == old @frames_shown + Int(is_show)

  while not @tasks.is_empty() {
    invariant @frames_shown == old @frames_shown + Int(is_show and @tasks.start > old @tasks.start)

    oldest = @tasks.at(@tasks.start)
    if oldest.stage is not :finished { return }
    if @is_show(oldest.step) { @frames_shown += 1 }
    @buffers.forget_bindings(oldest.end_binding())
    @tasks.drop_before(@tasks.start + 1)
  }
}

inline fn offer_spare(edit queues: [Queue; 2], pool: Size) {
  for edit queue in queues {
    if not queue.starved[pool].is_empty() { queue.stocked.push_unique(pool) }
  }
}

inline fn Scheduler.offer_idle_slot(edit self, life: Size) {
  proved require @counts_waits(-1) and @starves_for_a_reason(but_for: life)
  claim @is_sound() and @is_like(old self) and @has_bindings_of(old self)

  heir = @buffers.heir(life) else return
  task = @tasks.at(heir)
  if task.stage is not :starved | :early { return }
  if task.stage is :starved {
    (pool, freed_pool) = (task.starved_pool(@buffers.renamer), @buffers.renamer.pool_of(life))
    if @overwrites_of(task).shortage_left(@buffers, task.shortage, pool, freed_pool) is some(left) {
      @starve(heir, left)
      return offer_spare(edit @queues, freed_pool)
    }
  }

  @queues[Int(task.length)].remove(heir, task, @buffers.renamer)
  @tasks.change(heir, (edit fed) => make_ready(edit fed, heir, @lengths, edit @queues))
}

fn Scheduler.search(edit self, only_long: Bool) -> Size? {
  proved require @is_at_rest()
  claim @is_at_rest() and @is_like(old self)
  claim if result is some(id) { @may_start(id) }

  loop {
    invariant @is_at_rest() and @is_like(old self)

    var next = @first_candidate(:long)
    if not only_long { next = earlier(next, @first_candidate(:brief)) }
    id = try next
    task = @tasks.at(id)
    if task.frame >= @leases.opened {
      @hold_back(id, @binding_lacking_memory(id) else return id)
    } else {
      @starve(id, @overwrites_of(task).shortage(@buffers, task.shortage) else return id)
    }
  }
}

// Returns the oldest pass that's ready, or that's starved and whose pool now has as many spares as
// it wants.
inline fn Scheduler.first_candidate(edit self, length: Length) -> Size? {
  claim identical(self, Scheduler { ..old self, queues: @queues })

  edit queue = @queues[Int(length)]
  var found = queue.ready.first()
  for at in reverse 0..queue.stocked.size {
    pool = queue.stocked[at]
    fed = queue.starved[pool].first_fed_by(@buffers.renamer.spares(pool))
    if fed is none { queue.stocked.swap_remove(at) }
    found = earlier(found, fed)
  }

  found
}

fn Scheduler.starve(edit self, id: Size, shortage: Shortage) {
  proved require @counts_waits(-1) and @is_short(id, shortage)
  proved require every other, task in @tasks.all {
    other == id or task.stage is not :starved or @lacks_spare(other, task.lacking)
  }

  claim @is_sound() and @is_like(old self) and @has_bindings_of(old self)

  binding = @overwrites_of(@tasks.at(id)).binding(shortage.at)
  life = @buffers.binding(binding).life
  Task { stage, length, .. } = @tasks.at(id)
  if stage is not :ready | :starved { panic("a queue has only tasks that are ready or starved") }
  @queues[Int(length)].remove(id, @tasks.at(id), @buffers.renamer)
  lacking: ProofOnly<Size> = proof_only(binding)
  @tasks.change(id, (edit task) => {
    (task.stage, task.holds.lacked_spare, task.shortage) = (:starved, life, shortage)
    task.lacking = lacking
  })

  @queues[Int(length)].starved[@buffers.renamer.pool_of(life)].add(id, shortage.spares)
}

inline fn Scheduler.overwrites_of(self, task: Task) -> Overwrites {
  Overwrites { first_binding: task.first_binding, uses: @overwrites[task.step] }
}

// Adds the tasks of each frame whose turn has come. Call it at some time after a frame is shown.
pub inline fn Scheduler.begin_frames(edit self) {
  proved require @is_at_rest()
  claim @is_at_rest() and @has_shown_as(old self)
  claim @has_tasks() or @is_done()

  end = @horizon()
  while @frames_begun < end { @begin_frame() }
}

// The first frame whose turn hasn't come.
inline fn Scheduler.horizon(self) -> Int {
  min(@limits.frames, @frames_shown + @limits.frames_in_flight)
}

fn Scheduler.begin_frame(edit self) {
  proved require @is_at_rest() and @limits.frames != @frames_begun
  claim @is_at_rest() and @has_shown_as(old self)

  frame = @frames_begun
  @script.go_to(frame)
  spec script = @script
  for at in 0..@script.stretch.steps.size {
    invariant if at < script.stretch.steps.size {
      @frames_begun == frame
        and step_ahead_of(@tasks.all, @tasks.end, script.show_step)
          == step_before(script.stretch.steps, at)
    } else {
      @has_whole_frames()
    }

    @add_task(u32(@script.stretch.steps[at]))
  }
}

inline fn Scheduler.add_task(edit self, step: u32) {
  proved require @is_sound()
    and @is_caught_up()
    and @has_unfinished_oldest()
    and @limits.frames != @frames_begun
  proved require is_next(
    @script.timetable,
    @frames_begun,
    step_ahead_of(@tasks.all, @tasks.end, @script.show_step),
    step,
  )
  claim @is_sound() and @is_caught_up() and @has_unfinished_oldest() and @has_shown_as(old self)
  claim identical(@script, old @script)
    and @tasks.end == old @tasks.end + 1
    and @tasks.all[old @tasks.end].step == step
  claim @frames_begun == old @frames_begun + Int(step == @script.show_step)

  proof frames_in_order(self)
  proof next_step_opens(self, step)
  (id, first_binding) = (@tasks.end, @buffers.lines.bindings.end)
  is_show = @is_show(step)
  uses = @script.uses[step]

  // The step that opens a life is never skipped there, so one that isn't black has a picture.
  prove every use in uses {
    use.access is :overwrite
      or @leases.lives.starts_black(use.life)
      or @buffers.renamer.is_overwritten(use.life)
  }

  unmet = bind(edit @buffers, id, uses, edit @queues)
  var task = Task {
    frame: @frames_begun,
    first_binding,
    step,
    binding_count: u32(uses.size),
    unmet,
  }

  if unmet == 0 and not is_show { make_ready(edit task, id, @lengths, edit @queues) }
  @tasks.push(task)
  if is_show { @frames_begun += 1 }
}

// Adds a new task's bindings, and returns how many have to wait.
inline fn bind(edit buffers: Buffers, id: Size, uses: [LifeUse], edit queues: [Queue; 2]) -> u32 {
  proved require buffers.lines.moving is none and may_go_together(uses)
  proved require every seat in buffers.lines.seats { seat.task < id }
  proved require every use in uses { not buffers.renamer.is_over(use.life) }
  claim has_bound(buffers, old buffers, id, uses) and has_overwritten(buffers, uses)
  claim result == waits_of(buffers.lines.seats, id)
  claim every other in 0..id {
    waits_of(buffers.lines.seats, other) == waits_of(old buffers.lines.seats, other)
  }

  var unmet: u32 = 0
  for done, use in uses {
    invariant has_bound(buffers, old buffers, id, uses[..done])
      and has_overwritten(buffers, uses[..done])
    invariant unmet == waits_of(buffers.lines.seats, id)
    invariant every other in 0..id {
      waits_of(buffers.lines.seats, other) == waits_of(old buffers.lines.seats, other)
    }

    LifeUse { life, access } = use
    if access is not :overwrite {
      unmet += u32(buffers.join(id, u32(life), access))
    } else if buffers.add_overwrite(id, u32(life)) is some(:spare) {
      // A slot that's kept idle needs no offer, since it can only be for this task.
      offer_spare(edit queues, buffers.renamer.pool_of(life))
    }
  }

  unmet
}
