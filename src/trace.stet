// What happened in the last frames that were shown, in the user's own names.

part summary, timeline

import ./excerpt { Excerpt }
import ./feedback { Feedback }
import ./lives { Lives }
import ./recording { Record, Recorded }
import ./sequence { Sequence }

// The earlier pass that a pass had to wait for longest, and the buffer that they both use.
pub data Awaited { pass: Text, frame: Size, buffer: Text }

// One pass of one frame. Showing a frame is listed as a pass too, with no worker.
pub data Event {
  frame: Size,
  pass: Text,
  worker: Size?,
  // These count from the start of playing.
  start: Duration,
  end: Duration,
  // The buffers for which it was given other memory, since theirs was still in use.
  renamed: List<Text>,
  // It's none if that pass was before the start.
  awaited: Awaited?,
  // A buffer for which it had no spare, or no memory yet, at a time when a worker was free to run
  // it.
  lacked_spare: Text?,
}

pub data Trace {
  // In the order in which the passes were written, frame by frame.
  events: List<Event>,
  // The loops that keep frames from overlapping, with the slowest first.
  feedback: List<Feedback>,
  workers: Size,
  // The most that was set aside for buffers and spares at any one time. Any that was never needed
  // wasn't allocated.
  memory_bytes: Size,
}

internal fn Trace.of(
  excerpt: Excerpt,
  recorded: Recorded,
  origin: MonotonicTime,
  workers: Size,
  memory_bytes: Size,
) -> Trace {
  Excerpt { sequence, lives, numbering, .. } = excerpt
  uses = lives.uses
  first = recorded.records.partition_point(record => record.frame < numbering.lead_in)
  (untraced, records) = (recorded.records[..first], recorded.records[first..])
  loops = feedback.find(excerpt, records)

  var events = List<Event>(), binding = untraced.sum(record => uses[record.step].size)
  events.reserve_exact(records.size)
  for record in records {
    var renamed = List<Text>()
    renamed.reserve_exact(
      recorded.is_renamed[binding..binding + uses[record.step].size].count(flag => flag)
    )
    for use in uses[record.step] {
      if recorded.is_renamed[binding] { renamed.push(name_of(sequence, lives, use.life)) }
      binding += 1
    }

    events.push(event_of(excerpt, record, renamed, origin))
  }

  Trace { events, feedback: loops, workers, memory_bytes }
}

fn event_of(
  excerpt: Excerpt,
  record: Record,
  take renamed: List<Text>,
  origin: MonotonicTime,
) -> Event {
  Excerpt { sequence, lives, numbering, .. } = excerpt
  var awaited: Awaited? = none
  if record.holds.awaited is some(hold) and record.frame - hold.frames_back >= numbering.lead_in {
    awaited = Awaited {
      pass: sequence.step_name(hold.step),
      frame: numbering.number_of(record.frame - hold.frames_back),
      buffer: name_of(sequence, lives, lives.uses[record.step][hold.use].life),
    }
  }

  Event {
    frame: numbering.number_of(record.frame),
    pass: sequence.step_name(record.step),
    worker: record.worker.map(worker => Size(worker)),
    start: record.start - origin,
    end: record.end - origin,
    renamed,
    awaited,
    lacked_spare: record.holds.lacked_spare.map(life => name_of(sequence, lives, life)),
  }
}

fn name_of(sequence: Sequence, lives: Lives, life: Size) -> Text {
  sequence.buffers[lives.all[life].buffer].name
}
