// Keeps what happened in the last few frames, so that an endless demo needs no more and more
// memory.

import ./scheduler { Started }

// A finished task. Showing a frame has no worker.
pub data Record { started: Started, worker: Size?, start: MonotonicTime, end: MonotonicTime }

pub type Recording { frames_kept: Size, frames_shown: Size = 0, records: Deque<Record> = Deque() }

pub fn Recording.new(frames_kept: Size) -> Recording { Recording { frames_kept } }

pub fn Recording.add(edit self, take record: Record) {
  if record.worker is none { @frames_shown += 1 }
  @records.push_back(record)

  // Records arrive a little out of order, so a few old ones may stay behind a newer one for now.
  while @records.first() is some(first) and first.started.frame < @frames_shown - @frames_kept {
    decreases @records.size

    @records.pop_front()
  }
}

// Returns the records of the last frames that were shown, in the order the tasks were written.
pub fn Recording.last_frames(self) -> List<Record> {
  kept =
    @records.filter(record => @frames_shown - @frames_kept <= record.started.frame < @frames_shown)
  kept.into_list().sorted_by(record => record.started.task)
}
