// The state that the threads share, under one lock: the scheduler, and the memory behind its slots.
// Pixels are only ever moved or shared here, so nobody holds the lock for long.

import tasks { Notify }
import ./picture { Picture, Shape, Sheet, pixel_bytes }
import ./recording { Record, Recorded, Recording }
import ./scheduler { Scheduler }

pub type Memory = Frozen<Sheet>

// The memory that a pass writes to, and the slot that it goes back to.
pub data Loan { slot: Size, memory: Memory }

// A thread has one of these for all of its tasks, so that its lists are allocated only once.
pub data Job {
  // It's none while the thread has no task.
  task: Size? = none,
  frame: Size = 0,
  step: Size = 0,
  inputs: List<Picture> = [],
  // The pass's overwrites and updates, with the last first.
  loans: List<Loan> = [],
  start: MonotonicTime,
  end: MonotonicTime,
}

pub fn Job.new(now: MonotonicTime) -> Job { Job { start: now, end: now } }

pub type Order = run | quit

// Each thread waits on its own bell, so that one job wakes one thread.
pub data Bells { workers: List<Notify>, presenter: Notify }

pub type Board {
  scheduler: Scheduler,
  shapes: List<Shape>,
  // A slot is empty while a task is writing to it.
  slots: List<Memory?>,
  recording: Recording,
  bells: Bells,
  idle_workers: List<u8> = [],
  // The latest time that any thread has reported.
  now: MonotonicTime = MonotonicTime.distant_past(),
  is_closed: Bool = false,
}

pub fn Board.new(
  take scheduler: Scheduler,
  take shapes: List<Shape>,
  take recording: Recording,
  bells: Bells,
) -> Board {
  slots =
    scheduler.renamer.slot_bytes.map(bytes => some(Frozen.of(Sheet.black(bytes / pixel_bytes))))
  Board { scheduler, shapes, slots, recording, bells }
}

// Takes back the worker's finished pass, if it has one, and puts its next one in `job`. Returns
// none if the worker should wait for its bell. `job.end` has to be the time now, which saves
// reading the clock again as the next pass starts.
pub fn Board.next_pass(edit self, worker: u8, edit job: Job) -> Order? {
  if @is_closed { return :quit }
  @now = max(@now, job.end)
  if job.task.take() is some(task) {
    @finish(task, worker, edit job)
    if @scheduler.can_start_show() { @bells.presenter.wake_all() }
  } else {
    @idle_workers.retain(other => other != worker)
  }

  task = @scheduler.start_pass() else {
    @idle_workers.push(worker)
    return none
  }

  @lend(task, edit job)
  job.start = @now

  // Each worker that finds a job wakes the next, for as long as there are more.
  @wake_a_worker()
  :run
}

// Returns none if the presenter should wait for its bell.
pub fn Board.next_show(edit self, edit job: Job) -> Order? {
  if @scheduler.is_done() { return :quit }
  @lend(try @scheduler.start_show(), edit job)
  :run
}

pub fn Board.finish_show(edit self, edit job: Job) {
  task = job.task.take() else panic("a frame is being shown")
  end_binding = @scheduler.task(task).end_binding
  @now = max(@now, job.end)
  @finish(task, none, edit job)
  @recording.end_frame(task + 1, end_binding)
  @wake_a_worker()
}

pub fn Board.last_frames(self) -> Recorded { @recording.last_frames() }

// Has each worker quit once its pass is finished.
pub fn Board.close(edit self) {
  @is_closed = true
  for bell in @bells.workers { bell.wake_all() }
}

inline fn Board.finish(edit self, task: Size, worker: u8?, edit job: Job) {
  while job.loans.pop() is some(loan) { @slots[loan.slot] = take loan.memory }
  holds = @scheduler.task(task).holds
  Job { frame, step, start, end, .. } = job
  @recording.add(task, Record { frame, step, worker, start, end, holds })
  @scheduler.finish(task)
}

// The worker that slept last is woken first, since its caches are the warmest.
fn Board.wake_a_worker(edit self) {
  if @idle_workers.is_empty() or not @scheduler.can_start_pass() { return }
  if @idle_workers.pop() is some(worker) { @bells.workers[worker].wake_all() }
}

inline fn Board.lend(edit self, id: Size, edit job: Job) {
  task = @scheduler.task(id)
  (job.task, job.frame, job.step) = (id, task.frame, task.step)
  for binding in task.first_binding..task.end_binding {
    placed = @scheduler.placement(binding)
    if placed.is_renamed { @recording.note_renamed(binding) }
    if placed.access is :read {
      memory = @slots[placed.slot] else panic("no task is given a slot that another is writing to")
      job.inputs.push(Picture.of(@shapes[placed.buffer], memory))
    } else {
      memory = @slots[placed.slot].take() else panic("no slot has two writers at once")
      job.loans.push(Loan { slot: placed.slot, memory })
    }
  }

  job.loans.reverse()
}
