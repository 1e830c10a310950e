// Runs a sequence: passes on worker threads, and the caller's `show` on the caller's own thread.

import cores
import tasks { Notify }
import ./board { Bells, Board, Job, Loan }
import ./crew
import ./excerpt { Excerpt, Numbering, Pair, fits_same_budget }
import ./lives { Lives }
import ./needs
import ./picture { Canvas, Picture, Sheet }
import ./recording { Recording }
import ./scheduler { Scheduler }
import ./sequence { Sequence, Use }
import ./slots { Slots }
import ./timings
import ./trace { Trace }

// The caller's thread is one of the 256 that a program can have.
const max_workers = 255

// A sleep may last a millisecond longer than it was asked to, and then the thread has to wake.
const usual_oversleep = 2ms

pub type Workers = Size where 1 <= it <= max_workers
pub type FramesInFlight = Size where it >= 1

pub data Options {
  // The buffer that's shown at the end of each frame.
  screen: Text,
  // The most memory for all buffers and spares, at four bytes a pixel.
  budget_bytes: Size,
  // The demo's length, counted from frame 0. With none, it plays until `show` says to stop.
  frames: Size? = none,
  // The first frame to show. Earlier passes run only if their pictures are needed.
  start: Size = 0,
  // With none, there's one for each core.
  workers: Workers? = none,
  // How many frames may be begun and not yet shown. With none, it's two more than the workers.
  frames_in_flight: FramesInFlight? = none,
  // The time from one frame to the next. With 0s, each is shown as soon as it's ready.
  interval: Duration = 0s,
  // The trace covers this many of the last frames.
  traced_frames: Size = 120,
}

pub data Frame { number: Size, picture: Picture }

pub type Flow = go_on | stop

pub data Played<S> { state: S, trace: Trace }

pub type PlayError =
  | unknown_screen(buffer: Text)
  // These are the smallest budget, and the first frame that needs it.
  | budget_too_small(needed_bytes: i128, frame: Int)
  | canceled

PlayError is Shown {
  fn text(self) -> Text {
    match self {
      :unknown_screen(buffer) => "there's no buffer named {buffer} to show"
      :budget_too_small(needed, frame) =>
        "budget_bytes has to be at least {needed}, to hold the buffers of frame {frame}"
      :canceled => "playing was canceled, or passed its deadline"
    }
  }
}

locked port Shared = Board { next_pass, next_show, finish_show, close, last_frames, most_bytes }

// Tests can set `brief_limit` to 0s, since on their clock every pass would be brief.
pub fn play<S: Copy + Owned, E: Copy>(
  sequence: Sequence,
  options: Options,
  state: S,
  show: concurrent fn(edit S, Frame) -> Flow fails E,
  brief_limit: Duration = timings.default_brief_limit,
) -> Played<S> fails PlayError | E {
  // Only the slots make sheets, and their plan is within the budget.
  claim never uses Sheet.black except [Slots.allocate, show]
  claim before Slots.new(slot_bytes) { slot_bytes.sum() <= options.budget_bytes }
  claim before Board.new(_, planned, _, _, _) {
    planned.buffers.renamer.budget == options.budget_bytes
  }

  claim Slots.new.calls.size <= 1

  // What's planned is the screen and the frames that the caller asked for.
  claim before plan(_, shown, asked, _) {
    sequence.buffers.get(shown)?.name == options.screen and asked == options
  }

  workers = options.workers else min(cores.count(), max_workers)
  screen = find_screen(sequence, options.screen)
  frames_in_flight = options.frames_in_flight else workers + 2
  (excerpt, scheduler) = plan(sequence, screen, options, frames_in_flight)
  bells = Bells { workers: List.filled_by(workers, _ => Notify.new()), presenter: Notify.new() }
  recording = Recording.new(options.traced_frames)

  origin = Clock.monotonic()
  (last_state, recorded, memory_bytes) = with Shared =
      Board.new(excerpt, scheduler, recording, bells, brief_limit) {
    // Core 0 is the caller's thread. It gets no worker, so a long pass can't make a frame late.
    (_, shown) = tasks.all(
      () => cores.each(workers + 1, core => if core > 0 {
        work(excerpt, u8(core - 1), bells.workers[core - 1])
      }),
      () => {
        // A failure cancels the workers, but a busy one wouldn't notice until it next had to wait.
        final_state = present(
          excerpt.numbering, options.interval, bells.presenter, state, show,
        ) catch e {
          Shared.close()
          fail e
        }

        Shared.close()
        final_state
      },
    )

    (shown, Shared.last_frames(), Shared.most_bytes())
  }

  Played { state: last_state, trace: Trace.of(excerpt, recorded, origin, workers, memory_bytes) }
}

pub fn find_screen(sequence: Sequence, name: Str) -> Size fails PlayError {
  sequence.find_buffer(name) catch _ { fail :unknown_screen(name) }
}

// The budget has to do for the whole demo, whatever the start.
fn plan(
  demo: Sequence,
  screen: Size,
  options: Options,
  frames_in_flight: Size,
) -> (Excerpt, Scheduler) fails PlayError {
  spec lives = Lives.of(demo, screen, options.frames)
  claim if succeeds {
    not needs.exceed(lives, options.budget_bytes)
  } else {
    fails :budget_too_small(needed, frame)
      and needed > options.budget_bytes
      and needs.is_peak(lives, frame, needed)
  }

  claim if succeeds {
    identical(result.0, Excerpt.of(demo, screen, options.frames, options.start))
      and result.1.is_for(result.0, frames_in_flight)
  }

  claim if succeeds {
    result.1.is_at_rest() and result.1.buffers.renamer.budget == options.budget_bytes
  }

  Options { frames, start, budget_bytes, .. } = options
  peak = needs.peak(Lives.of(demo, screen, frames))
  if peak is some(need) and need.bytes > budget_bytes {
    fail :budget_too_small(need.bytes, need.span.start)
  }

  excerpt = Excerpt.of(demo, screen, frames, start)

  // An excerpt needs no more than its demo.
  proof fits_same_budget(Pair { demo, screen, frames, demo_lives: lives, excerpt }, budget_bytes)
  scheduler = Scheduler.new(excerpt, budget_bytes, frames_in_flight)
  (excerpt, scheduler)
}

fn work(excerpt: Excerpt, worker: u8, bell: Notify) {
  var job = Job.new(Clock.monotonic()), canvases = List<Canvas>()
  while not tasks.is_canceled() {
    job.end = Clock.monotonic()
    match Shared.next_pass(worker, edit job) {
      :run => draw(excerpt, edit job, edit canvases)
      :rest(:wait) => _ = bell.wait()
      :rest(:watch) => _ = bell.wait(crew.watch_interval)
      :quit => return
    }
  }
}

// `canvases` is empty before and after, and is passed in only to be used again.
fn draw(excerpt: Excerpt, edit job: Job, edit canvases: List<Canvas>) {
  Excerpt { sequence, numbering, .. } = excerpt
  step = sequence.steps[job.step]
  for Use { buffer, access } in step.uses[job.inputs.size..] {
    Loan { slot, memory } = job.loans.pop() else panic("a job has a loan for each of its outputs")
    shape = sequence.buffers[buffer].shape
    sheet = memory.into_owned()
    canvases.push(
      if access is :overwrite {
        Canvas.blank(shape, slot, sheet)
      } else {
        Canvas.over(shape, slot, sheet)
      }
    )
  }

  effect = step.effect.value
  effect(numbering.number_of(job.frame), job.inputs, edit canvases)

  // If the inputs outlived the pass, their next writer could find them shared, and copy them.
  job.inputs.clear()
  job.coverage = :sparse
  while canvases.pop() is some(canvas) {
    slot = canvas.slot
    sheet = canvas.into_sheet()
    if sheet.is_mostly_drawn() { job.coverage = :full }
    job.loans.push(Loan { slot, memory: Frozen.of(sheet) })
  }
}

fn present<S: Copy + Owned, E: Copy>(
  numbering: Numbering,
  interval: Duration,
  bell: Notify,
  first_state: S,
  show: concurrent fn(edit S, Frame) -> Flow fails E,
) -> S fails PlayError | E {
  var state = copy first_state, due = Clock.monotonic(), job = Job.new(due)
  loop {
    :ok(order) = bell.wait_for_item(() => Shared.next_show(edit job)) else fail PlayError.canceled
    if order is :quit { break }
    var flow = Flow.go_on
    if job.frame < numbering.lead_in {
      job.inputs.clear()
    } else {
      due = wait_for_turn(due) + interval
      number = numbering.number_of(job.frame)
      job.start = Clock.monotonic()
      flow = show(edit state, Frame { number, picture: job.inputs.remove(0) })
    }

    job.end = Clock.monotonic()
    Shared.finish_show(edit job)
    if flow is :stop { break }

    // If frames are always ready, nothing else here would let the caller's other tasks run.
    _ = tasks.yield_now()
  }

  state
}

// Returns the time from which the next interval counts. For a frame that's on time that's `due`, so
// that oversleeping doesn't add up. For a late one it's now, so that the next isn't hurried.
fn wait_for_turn(due: MonotonicTime) -> MonotonicTime fails PlayError {
  now = Clock.monotonic()
  if now >= due { return now }
  if tasks.sleep(due - now) is not :woke { fail :canceled }
  woke = Clock.monotonic()
  if woke - due <= usual_oversleep { due } else { woke }
}
