// The state that the threads share, under one lock: the scheduler, and the memory behind its slots.
// Pixels are never drawn or copied here, so nobody holds the lock for long.

import tasks { Notify }
import ./crew { Crew, Rest }
import ./excerpt { Excerpt }
import ./picture { Picture, Shape }
import ./recording { Record, Recorded, Recording }
import ./scheduler { Scheduler, Task }
import ./shelf { Coverage }
import ./slots { Memory, Slots, stays_within_plan }
import ./timings { Timings }

// The memory that a pass writes to, and the slot that it goes back to.
pub data Loan { slot: Size, memory: Memory }

// A thread has one of these for all of its tasks, so that its lists are allocated only once.
pub data Job {
  // It's none while the thread has no task.
  task: Size? = none,
  frame: Size = 0,
  step: u32 = 0,
  inputs: List<Picture> = [],
  // The pass's overwrites and updates, with the last first.
  loans: List<Loan> = [],
  // How much of its outputs the finished pass drew on.
  coverage: Coverage = :sparse,
  start: MonotonicTime,
  end: MonotonicTime,
}

pub fn Job.new(now: MonotonicTime) -> Job { Job { start: now, end: now } }

pub type Order = run | rest(Rest) | quit

// Each thread waits on its own bell, so that one job wakes one thread.
pub data Bells { workers: List<Notify>, presenter: Notify }

pub type Board {
  internal readonly scheduler: Scheduler,
  // There's one for each life.
  shapes: List<Shape>,
  slots: Slots,
  recording: Recording,
  bells: Bells,
  internal readonly timings: Timings,
  // For each step, what its last pass's was.
  coverages: List<Coverage>,
  crew: Crew,
  // Whether the presenter knows that its next frame is ready.
  is_show_announced: Bool = false,
  // The latest time that any thread has reported.
  now: MonotonicTime = MonotonicTime.distant_past(),
  is_closed: Bool = false,
}
  claim @scheduler.is_at_rest()
  // The slots follow the renamer's plan, which is within the budget.
  claim @slots.plan() == @scheduler.buffers.renamer.slot_bytes
  claim every method {
    @scheduler.buffers.renamer.budget == old @scheduler.buffers.renamer.budget
  }

pub fn Board.new(
  excerpt: Excerpt,
  take scheduler: Scheduler,
  take recording: Recording,
  bells: Bells,
  brief_limit: Duration,
) -> Board {
  proved require scheduler.is_at_rest()
  claim result.scheduler.buffers.renamer.budget == scheduler.buffers.renamer.budget

  slots = Slots.new(scheduler.buffers.renamer.slot_bytes)
  Excerpt { sequence, lives, .. } = excerpt
  shapes = lives.all.map(life => sequence.buffers[life.buffer].shape)
  Board {
    scheduler,
    shapes,
    slots,
    recording,
    bells,
    timings: Timings.new(sequence.steps.size, brief_limit),
    coverages: List.filled(sequence.steps.size + 1, Coverage.sparse),
    crew: Crew.new(brief_limit),
  }
}

// Takes back the worker's finished pass, if it has one, and puts its next one in `job`. `job.end`
// has to be the time now, which saves reading the clock again as the next pass starts.
pub fn Board.next_pass(edit self, worker: u8, edit job: Job) -> Order {
  // A worker rests only if another thread will be back: one that's running the oldest task or a
  // brief pass, or the presenter, who has been told of a frame.
  claim if result is :rest(_) {
    @scheduler.is_done()
      or @scheduler.oldest_is(:running)
      or @crew.runner is not none
      or (@scheduler.next_show() is not none and @is_show_announced)
  }

  // For that to be so, a worker is the runner only while it has a pass, and none quits early.
  claim @crew.runner is none
    or @crew.runner == old @crew.runner
    or (@crew.runner == worker and result is :run)
  claim if result is :rest(_) and old job.task is not none { @crew.runner != worker }
  claim (result is :quit) == old @is_closed

  if @is_closed { return :quit }
  @now = max(@now, job.end)
  if job.task.take() is some(task) {
    @finish_pass(task, worker, edit job)
  } else {
    @crew.end_rest(worker)
  }

  @crew.relieve_late_runner(@now)
  has_runner = @crew.has_runner(@now)
  if not has_runner { @scheduler.begin_frames() }
  @announce_show()
  task = @find_pass(has_runner) else return :rest(@crew.begin_rest(worker, @now))
  @lend(task, edit job)
  job.start = @now
  if not has_runner and @timings.runs_alone(job.step) { @crew.start_brief_pass(worker, @now) }
  @wake_a_worker()
  :run
}

// Returns none if the presenter should wait for its bell.
pub fn Board.next_show(edit self, edit job: Job) -> Order? {
  // Frames are shown in order, and each once, since showing one is what adds to the count.
  claim if result is some(:run) { job.frame == old @scheduler.frames_shown }

  // None is left out, either by quitting early or by waiting when it's ready.
  claim (result is some(:quit)) == (old @scheduler).is_done()
  claim if result is none { (old @scheduler).next_show() is none }

  if @scheduler.is_done() { return :quit }
  @lend(try @scheduler.next_show(), edit job)
  :run
}

pub fn Board.finish_show(edit self, edit job: Job) {
  // Unless a runner will be back, the next frames have begun, and if the oldest task is a pass that
  // can start, a resting worker has been summoned.
  claim @crew.runner is not none or @scheduler.is_done() or @scheduler.has_tasks()
  claim @crew.runner is not none or not (@scheduler.oldest_is(:ready) and @crew.can_summon())

  task = job.task.take() else panic("a frame is being shown")
  end_binding = @scheduler.task(task).end_binding()
  @now = max(@now, job.end)
  @finish(task, none, edit job)
  @recording.end_frame(task + 1, end_binding)
  @is_show_announced = false

  // A runner has the scheduler in its cache, and will be here in a moment.
  if not @crew.has_runner(@now) { @scheduler.begin_frames() }
  @wake_a_worker()
}

// Call this once the workers have quit. It frees the pixels first, to make room for the trace.
pub fn Board.last_frames(edit self) -> Recorded {
  @slots.free()
  @recording.last_frames()
}

// The most memory that has been set aside at any one time.
pub fn Board.most_bytes(self) -> Size { @scheduler.buffers.renamer.most_bytes() }

// Has each worker quit once its pass is finished.
pub fn Board.close(edit self) {
  @is_closed = true
  for bell in @bells.workers { bell.wake_all() }
}

inline fn Board.finish(edit self, task: Size, worker: u8?, edit job: Job) {
  while job.loans.pop() is some(loan) { @slots.give_back(loan.slot, take loan.memory) }
  Task { step, holds, .. } = @scheduler.task(task)
  Job { frame, start, end, .. } = job
  @recording.add(task, Record { frame, step, worker, start, end, holds })
  if @scheduler.finish(task) {
    renamer = @scheduler.buffers.renamer
    @slots.resize(renamer.resized, renamer.slot_bytes)
  }
}

inline fn Board.finish_pass(edit self, task: Size, worker: u8, edit job: Job) {
  @crew.finish_pass(worker)
  @coverages[job.step] = job.coverage
  took = job.end - job.start
  if @timings.is_surprise(job.step, took) { @crew.note_surprise(took, @now) }
  @timings.add(job.step, took, @now)
  @scheduler.set_length(job.step, @timings.length(job.step))
  @finish(task, worker, edit job)
}

inline fn Board.find_pass(edit self, has_runner: Bool) -> Size? {
  claim @scheduler.next_show() == (old @scheduler).next_show()

  if has_runner { @scheduler.next_long_pass() } else { @scheduler.next_pass() }
}

inline fn Board.announce_show(edit self) {
  if @is_show_announced or @scheduler.next_show() is none { return }
  @is_show_announced = true
  @bells.presenter.wake_all()
}

inline fn Board.wake_a_worker(edit self) {
  claim @scheduler.is_like(old @scheduler) and @crew.runner == old @crew.runner
  claim @crew.runner is not none or not (@scheduler.oldest_is(:ready) and @crew.can_summon())

  if not @crew.can_summon() { return }
  if @crew.needs_watcher(@now) or @find_pass(@crew.has_runner(@now)) is not none {
    @bells.workers[@crew.summon()].wake_all()
  }
}

inline fn Board.lend(edit self, id: Size, edit job: Job) {
  proved require @scheduler.may_start(id)
  claim job.frame == (old @scheduler).task(id).frame

  task = @scheduler.task(id)
  (job.task, job.frame, job.step) = (id, task.frame, task.step)
  @scheduler.start(id, @coverages[job.step], (binding, placed) => {
    if placed.is_renamed { @recording.note_renamed(binding) }
    if placed.access is :read {
      job.inputs.push(Picture.of(@shapes[placed.life], @slots.share(placed.slot)))
    } else {
      job.loans.push(Loan { slot: placed.slot, memory: @slots.lend(placed.slot) })
    }
  })

  job.loans.reverse()
}

// The sheets that the slots have never take more than the budget.
pub proof fn stays_within_budget(board: Board) {
  claim board.slots.allocated_bytes() <= board.scheduler.buffers.renamer.budget

  stays_within_plan(board.slots)
}
