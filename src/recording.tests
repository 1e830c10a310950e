// Frame n has a pass, which is task 2n, and its showing. Each has one binding.
fn Recording.finish(edit self, task: Size) {
  now = Clock.monotonic()
  is_show = task % 2 == 1
  worker: u8? = if is_show { none } else { 0 }
  @add(task, Record {
    frame: task / 2,
    step: u32(task % 2),
    worker,
    start: now,
    end: now,
    holds: Holds {},
  })

  if task % 4 == 0 { @note_renamed(task) }
  if is_show { @end_frame(task + 1, task + 1) }
}

test "a long run keeps only its last frames, and leaves out one that wasn't shown" {
  var recording = Recording.new(2)
  recording.finish(0)
  for frame in 0..100 {
    recording.finish(2 * frame + 2)
    recording.finish(2 * frame + 1)
    expect recording.records.end - recording.records.start <= 6
  }

  Recorded { records, is_renamed } = recording.last_frames()
  expect records.map(kept => 2 * kept.frame + kept.step) == [196, 197, 198, 199]
  expect is_renamed == [true, false, false, false]
}
