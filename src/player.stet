// Runs a sequence: passes on worker threads, and the caller's `show` on the caller's own thread.

import cores
import tasks { Notify }
import ./board { Bells, Board, Job, Memory, Written }
import ./budget
import ./picture { Canvas, Picture }
import ./recording { Record, Recording }
import ./scheduler { Limits, Scheduler, Started }
import ./sequence { Sequence }
import ./trace { Trace }

// The caller's thread is one of the 256 that a program can have.
const max_workers = 255

pub type Workers = Size where 1 <= it <= max_workers
pub type FramesInFlight = Size where it >= 1

pub data Options {
  // The buffer that's shown at the end of each frame.
  screen: Text,
  // The most memory for all buffers and spares, at four bytes a pixel.
  budget_bytes: Size,
  // With none, it plays until `show` says to stop.
  frames: Size? = none,
  // With none, there's one for each core.
  workers: Workers? = none,
  // How many frames may be begun and not yet shown. With none, it's two more than the workers.
  frames_in_flight: FramesInFlight? = none,
  // The time from one frame to the next. With 0s, each is shown as soon as it's ready.
  interval: Duration = 0s,
  // The trace covers this many of the last frames.
  traced_frames: Size = 120,
}

pub data Frame { number: Size, picture: Picture }

pub type Flow = go_on | stop

pub data Played<S> { state: S, trace: Trace }

pub type PlayError = unknown_screen(buffer: Text) | budget_too_small(needed_bytes: i128) | canceled

PlayError is Shown {
  fn text(self) -> Text {
    match self {
      :unknown_screen(buffer) => "there's no buffer named {buffer} to show"
      :budget_too_small(needed) => "budget_bytes has to be at least {needed}, to hold the buffers"
      :canceled => "playing was canceled, or passed its deadline"
    }
  }
}

locked port Shared = Board { next_pass, finish_pass, next_show, finish_show, close, last_frames }

pub fn play<S: Copy + Owned, E: Copy>(
  sequence: Sequence,
  options: Options,
  state: S,
  show: concurrent fn(edit S, Frame) -> Flow fails E,
) -> Played<S> fails PlayError | E {
  workers = options.workers else min(cores.count(), max_workers)
  scheduler = plan(sequence, options, options.frames_in_flight else workers + 2)
  bells = Bells { workers: List.filled_by(workers, _ => Notify.new()), presenter: Notify.new() }
  memory_bytes = scheduler.renamer.slot_bytes.sum()

  with Shared = Board.new(scheduler, Recording.new(options.traced_frames), bells) {
    origin = Clock.monotonic()

    // Core 0 is the caller's thread. It gets no worker, so a long pass can't make a frame late. If
    // `present` fails, that cancels the workers.
    (_, last_state) = tasks.all(
      () => cores.each(workers + 1, core => if core > 0 {
        work(sequence, core - 1, bells.workers[core - 1])
      }),
      () => present(sequence, options.interval, bells.presenter, state, show),
    )

    trace = Trace.of(sequence, Shared.last_frames(), origin, workers, memory_bytes)
    Played { state: last_state, trace }
  }
}

fn plan(sequence: Sequence, options: Options, frames_in_flight: Size) -> Scheduler fails PlayError {
  screen = sequence.find_buffer(options.screen) catch _ { fail :unknown_screen(options.screen) }
  demands = budget.demands(sequence, frames_in_flight)
  shares = budget.divide(options.budget_bytes, demands) catch e { fail :budget_too_small(e.needed) }
  Scheduler.new(sequence, screen, shares, Limits { frames: options.frames, frames_in_flight })
}

fn work(sequence: Sequence, worker: Size, bell: Notify) {
  loop {
    :ok(:run(job)) = bell.wait_for_item(() => Shared.next_pass(worker)) else return
    Job { started, memory } = take job
    start = Clock.monotonic()
    written = draw(sequence, started, memory)
    Shared.finish_pass(Record { started, worker, start, end: Clock.monotonic() }, written)
  }
}

// This takes the memory so that the inputs are dropped before the pass counts as finished.
// Otherwise their next writer could find them still shared, and would have to copy them.
fn draw(sequence: Sequence, started: Started, take memory: List<Memory>) -> List<Written> {
  var inputs = List<Picture>(), outputs = List<Canvas>()
  for at, pixels in take memory {
    placed = started.placements[at]
    shape = sequence.buffers[placed.buffer].shape
    match placed.access {
      :read => inputs.push(Picture.of(shape, pixels))
      :overwrite => outputs.push(Canvas.blank(shape, placed.slot, pixels.into_owned()))
      :update => outputs.push(Canvas.over(shape, placed.slot, pixels.into_owned()))
    }
  }

  sequence.steps[started.step].effect(started.frame, inputs, edit outputs)

  var written = List<Written>()
  for canvas in take outputs {
    slot = canvas.slot
    written.push(Written { slot, memory: Frozen.of(canvas.into_sheet()) })
  }

  written
}

fn present<S: Copy + Owned, E: Copy>(
  sequence: Sequence,
  interval: Duration,
  bell: Notify,
  first_state: S,
  show: concurrent fn(edit S, Frame) -> Flow fails E,
) -> S fails PlayError | E {
  var state = copy first_state, due = Clock.monotonic()
  loop {
    :ok(order) = bell.wait_for_item(() => Shared.next_show()) else fail PlayError.canceled
    :run(job) = take order else break
    due = wait_for_turn(due) + interval

    Job { started, memory } = take job
    start = Clock.monotonic()
    flow = show(edit state, frame_of(sequence, started, memory))
    Shared.finish_show(Record { started, worker: none, start, end: Clock.monotonic() })
    if flow is :stop { break }

    // If frames are always ready, nothing else here would let the caller's other tasks run.
    _ = tasks.yield_now()
  }

  Shared.close()
  state
}

// Returns the time from which the next interval counts. For a frame that was early that's `due`, so
// that oversleeping doesn't add up. For a late one it's now, so that no burst of frames follows.
fn wait_for_turn(due: MonotonicTime) -> MonotonicTime fails PlayError {
  now = Clock.monotonic()
  if now >= due { return now }
  if tasks.sleep(due - now) is not :woke { fail :canceled }
  due
}

fn frame_of(sequence: Sequence, started: Started, take memory: List<Memory>) -> Frame {
  shape = sequence.buffers[started.placements[0].buffer].shape
  Frame { number: started.frame, picture: Picture.of(shape, memory.remove(0)) }
}
