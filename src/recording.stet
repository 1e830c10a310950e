// Keeps what happened in the last few frames, so that an endless demo needs no more and more
// memory.

import ./ring { Ring }
import ./scheduler { Holds }

// A finished task. Showing a frame has no worker.
pub data Record {
  frame: Size,
  start: MonotonicTime,
  end: MonotonicTime,
  holds: Holds,
  step: u32,
  worker: u8?,
}

// The tasks of some frames, in the order they were written. `is_renamed` has an item for each use
// of a buffer by each of them.
pub data Recorded { records: List<Record>, is_renamed: List<Bool> }

// Where a frame's tasks and their bindings end.
data Boundary { task: Size, binding: Size }

pub type Recording {
  frames_kept: Size,
  // These go by the scheduler's numbers for tasks and for bindings.
  records: Ring<Record> = Ring.new(),
  is_renamed: Ring<Bool> = Ring.new(),
  shown: Ring<Boundary> = Ring.new(),
}

pub fn Recording.new(frames_kept: Size) -> Recording { Recording { frames_kept } }

// Tasks finish out of order, so this may stand in for earlier ones until they do.
pub inline fn Recording.add(edit self, task: Size, record: Record) {
  while @records.end < task { @records.push(record) }
  if task == @records.end {
    @records.push(record)
  } else {
    @records.change(task, (edit stand_in) => stand_in = record)
  }
}

pub inline fn Recording.note_renamed(edit self, binding: Size) {
  while @is_renamed.end <= binding { @is_renamed.push(false) }
  @is_renamed.change(binding, (edit flag) => flag = true)
}

// Call this once a frame has been shown, with the numbers of the next frame's first task and
// binding.
pub fn Recording.end_frame(edit self, task: Size, binding: Size) {
  while @is_renamed.end < binding { @is_renamed.push(false) }
  @shown.push(Boundary { task, binding })
  if @shown.end - @shown.start <= @frames_kept { return }

  dropped = @shown.at(@shown.start)
  @records.drop_before(dropped.task)
  @is_renamed.drop_before(dropped.binding)
  @shown.drop_before(@shown.start + 1)
}

// Returns the last frames that were shown.
pub fn Recording.last_frames(self) -> Recorded {
  if @shown.is_empty() { return Recorded { records: [], is_renamed: [] } }
  last = @shown.at(@shown.end - 1)
  Recorded { records: @records.before(last.task), is_renamed: @is_renamed.before(last.binding) }
}
