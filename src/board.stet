// The state that the threads share, under one lock: the scheduler, and the memory behind its slots.
// Pixels are only ever moved or shared here, so nobody holds the lock for long.

import tasks { Notify }
import ./picture { Sheet, pixel_bytes }
import ./recording { Record, Recording }
import ./scheduler { Scheduler, Started }

pub type Memory = Frozen<Sheet>

// A task, with the memory for each of its placements.
pub data Job { started: Started, memory: List<Memory> }

// What a task wrote, and the slot that it goes back to.
pub data Written { slot: Size, memory: Memory }

pub type Order = run(Job) | quit

// Each thread waits on its own bell, so that one job wakes one thread.
pub data Bells { workers: List<Notify>, presenter: Notify }

pub type Board {
  scheduler: Scheduler,
  // A slot is empty while a task is writing to it.
  slots: List<Memory?>,
  recording: Recording,
  bells: Bells,
  idle_workers: List<Size> = [],
  is_closed: Bool = false,
}

pub fn Board.new(take scheduler: Scheduler, take recording: Recording, bells: Bells) -> Board {
  slots =
    scheduler.renamer.slot_bytes.map(bytes => some(Frozen.of(Sheet.black(bytes / pixel_bytes))))
  Board { scheduler, slots, recording, bells }
}

// Returns none if the worker should wait for its bell.
pub fn Board.next_pass(edit self, worker: Size) -> Order? {
  if @is_closed { return :quit }

  started = @scheduler.start_pass() else {
    @idle_workers.push_unique(worker)
    return none
  }

  // Each worker that finds a job wakes the next, for as long as there are more.
  @idle_workers.retain(other => other != worker)
  @wake_a_worker()
  :run(@lend(started))
}

// The worker has to ask for its next pass after this, so no other needs to be woken.
pub fn Board.finish_pass(edit self, take record: Record, take written: List<Written>) {
  for Written { slot, memory } in take written { @slots[slot] = memory }
  @finish(record)
  if @scheduler.can_start_show() { @bells.presenter.wake_all() }
}

// Returns none if the presenter should wait for its bell.
pub fn Board.next_show(edit self) -> Order? {
  if @scheduler.is_done() { return :quit }
  :run(@lend(try @scheduler.start_show()))
}

pub fn Board.finish_show(edit self, take record: Record) {
  @finish(record)
  @wake_a_worker()
}

pub fn Board.last_frames(self) -> List<Record> { @recording.last_frames() }

// Has each worker quit once its pass is finished.
pub fn Board.close(edit self) {
  @is_closed = true
  for bell in @bells.workers { bell.wake_all() }
}

fn Board.finish(edit self, take record: Record) {
  @scheduler.finish(record.started.task)
  @recording.add(record)
}

// The worker that slept last is woken first, since its caches are the warmest.
fn Board.wake_a_worker(edit self) {
  if @idle_workers.is_empty() or not @scheduler.can_start_pass() { return }
  if @idle_workers.pop() is some(worker) { @bells.workers[worker].wake_all() }
}

fn Board.lend(edit self, take started: Started) -> Job {
  var memory = List<Memory>()
  for placed in started.placements {
    held = if placed.access is :read {
      copy @slots[placed.slot]
    } else {
      @slots[placed.slot].take()
    }

    memory.push(held else panic("no task is given a slot that another is writing to"))
  }

  Job { started, memory }
}
