import ./scheduler { Holds }

fn record(task: Size, frame: Size, worker: Size?) -> Record {
  now = Clock.monotonic()
  started = Started { task, frame, step: 0, placements: [], holds: Holds {} }
  Record { started, worker, start: now, end: now }
}

test "a long run keeps only its last frames, and leaves out one that wasn't shown" {
  var recording = Recording.new(2)
  recording.add(record(0, 0, 0))
  for frame in 0..100 {
    recording.add(record(2 * frame + 2, frame + 1, 0))
    recording.add(record(2 * frame + 1, frame, none))
    expect recording.records.size <= 6
  }

  expect recording.last_frames().map(kept => Int(kept.started.task)) == [196, 197, 198, 199]
}
