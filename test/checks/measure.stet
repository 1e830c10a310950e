// What the checks have in common: effects that touch one pixel, and ways to measure a run.

import io
import overlap { Canvas, Frames, Options, Picture, Pixel, Sequence, Trace }

pub const usual_options = Options { screen: "screen", budget_bytes: 4000, workers: 4 }

pub data Wrong { what: Text }

pub fn check(is_right: Bool, what: Str) {
  if not is_right { fail Wrong { what } }
}

// Adds its inputs and `extra` to each output.
pub fn add(_frame: Int, inputs: [Picture], edit outputs: [Canvas], extra: Pixel) {
  var sum = extra
  for input in inputs { sum = sum +% input.row(0)[0] }
  for edit output in outputs {
    edit row = output.row(0)
    row[0] = row[0] +% sum
  }
}

pub fn draw_nothing(_frame: Int, _inputs: [Picture], edit _outputs: [Canvas]) {}

pub fn with_buffers(names: [Text]) -> Sequence {
  var sequence = Sequence.new()
  for name in names { sequence.add_buffer(name, 10, 10) }
  sequence
}

pub fn only_in(frame: Int) -> Frames { Frames { start: frame, end: frame + 1 } }

// `pixel` is the first of the last frame, and `wait` is the time after that frame was shown.
pub data Run { pixel: Pixel, took: Duration, wait: Duration, trace: Trace }

pub fn play(sequence: Sequence, options: Options) -> Run {
  start = Clock.monotonic()
  played = overlap.play(sequence, options, (Pixel(0), start), (edit last, frame) => {
    last = (frame.picture.row(0)[0], Clock.monotonic())
    :go_on
  })

  end = Clock.monotonic()
  (pixel, shown) = played.state
  Run { pixel, took: end - start, wait: end - shown, trace: played.trace }
}

pub fn time_of<E>(work: fn() fails E) -> Duration fails E {
  start = Clock.monotonic()
  work()
  Clock.monotonic() - start
}

// The longest time that's "about the same" as this one.
pub fn about(usual: Duration) -> Duration { usual * 3 + 500ms }

// The best of three tries counts, since other programs may be using the cores.
pub fn check_time<E>(what: Str, limit: Duration, measure: fn() -> Duration fails E)
    fails E | Wrong {
  for _ in 0..3 {
    took = measure()
    Console.print("{what}: {took}, of {limit} allowed.")
    if took <= limit { return }
  }

  fail Wrong { what }
}

// This is for a limit that's so generous that it needs no second try.
pub fn check_once<E>(what: Str, limit: Duration, work: fn() fails E) fails E | Wrong {
  took = time_of(work)
  Console.print("{what}: {took}, of {limit} allowed.")
  check(took < limit, what)
}

// Returns none if the system doesn't report a process's peak memory.
pub fn peak_bytes() -> Int? {
  status = io.read("/proc/self/status") catch io.Error { reason: :missing, .. } { return none }
  line = try status.utf8_lossy().lines().first_where(line => line.starts_with("VmHWM:"))
  1024 * try (try line.words().get(1)).to_int()
}

// Takes the peak from before anything was played. Threads and bookkeeping may take the slack.
pub fn check_peak(before: Int?, budget_bytes: Int, slack_bytes: Int) {
  first = before else return Console.print("The system doesn't report peak memory.")
  taken = (peak_bytes() else fail Wrong { what: "the peak's report" }) - first
  Console.print("A budget of {budget_bytes} bytes took {taken}.")
  check(taken <= budget_bytes + slack_bytes, "the peak memory")
}
