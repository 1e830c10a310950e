import ./sketches { Demo }
import ./studio { trace_of }

fn event(frame: Size, pass: Str, worker: Size?, start: Duration, end: Duration) -> Event {
  Event { frame, pass, worker, start, end, renamed: [], awaited: none, lacked_spare: none }
}

fn three_frames() -> Trace {
  Trace {
    events: [
      event(0, "zoom", 0, 0ms, 2ms),
      event(0, "(show)", none, 2ms, 3ms),
      Event {
        ..event(1, "zoom", 1, 2ms, 4ms),
        renamed: ["echo"],
        awaited: Awaited { pass: "zoom", frame: 0, buffer: "echo" },
      },
      event(1, "(show)", none, 4ms, 5ms),
      Event { ..event(2, "zoom", 0, 5ms, 10ms), renamed: ["echo"], lacked_spare: "echo" },
      event(2, "(show)", none, 10ms, 11ms),
    ],
    feedback: [
      Feedback {
        first_frame: 0,
        last_frame: 2,
        passes: ["zoom"],
        buffers: ["echo"],
        time_per_frame: 3ms,
      },
    ],
    workers: 2,
    memory_bytes: 4096,
  }
}

test "the pace is measured between the showing of frames" {
  expect three_frames().pace() == Pace { mean_gap: 4ms, longest_gap: 6ms }
  expect three_frames().pace(0, 1) == Pace { mean_gap: 2ms, longest_gap: 2ms }
  expect three_frames().pace(2) is none
}

test "the summary has the pace, each pass and each feedback loop" {
  expect three_frames().summary() == """
    Frames 0 to 2, on 2 workers, in 4,096 bytes.
    A frame every 4.00 ms, with gaps of up to 6.00 ms.

    pass         runs       each    renamed   no spare
    zoom            3    3.00 ms          2          1
    (show)          3    1.00 ms          0          0

    Feedback through echo in frames 0 to 2 (zoom) needs 3.00 ms of each 4.00 ms frame.
    """
}

test "the summary says when there's nothing to report" {
  expect Trace { ..three_frames(), feedback: [] }.summary()
    .ends_with("\nNo feedback keeps these frames from overlapping.")
  expect Trace { ..three_frames(), events: [] }.summary() == "No frames were traced."
}

test "the timeline has a bar for each pass, and marks those in a feedback loop" {
  svg = three_frames().timeline_svg()
  expect svg.count("<g>") == 6 and svg.count("#d00000") == 3
  expect svg.count("</svg>") == 1 and svg.ends_with("</g>\n\n</svg>")
  expect svg.contains(
    "zoom in frame 1 took 2.00 ms. It waited for zoom in frame 0, because of echo. It renamed echo."
  )
  expect svg.contains("It had no spare for echo at first.")

  // The second zoom is on worker 1, from 2 ms to 4 ms of 11.
  expect svg.contains("<rect x='243.6' y='64' width='163.6'")
}

test "the timeline marks a pass only in the frames of the loops that name it" {
  var trace = three_frames()
  trace.events = List.filled_by(8, frame => event(frame, "zoom", 0, 1ms * frame, 1ms * frame))
  trace.feedback = [(5, 6, "zoom"), (3, 4, "blur"), (1, 2, "zoom")].map(((first, last, pass)) => {
    Feedback { ..trace.feedback[0], first_frame: first, last_frame: last, passes: [pass] }
  })

  bars = trace.timeline_svg()
    .lines()
    .filter(line => line.contains("<g>"))
    .map(line => line.contains("#d00000"))
  expect bars == [false, true, true, false, false, true, true, false]
}

test "a pass's name can't break the timeline, and nor can an empty trace" {
  odd = Trace { ..three_frames(), events: [event(0, "<b>&\u{1}", 0, 0ms, 0ms)] }
  expect odd.timeline_svg().contains("&lt;b&gt;&amp;\u{fffd}")
  expect Trace { ..odd, events: [] }.timeline_svg().contains("0 frames")
}

// The figures are close, so that they're often printed the same though they differ.
test "a loop is given as a part of the frame just if it's printed as no more than that" (
  gap_micros: u16,
  excess_micros: i8,
) {
  gap = 1us * gap_micros
  need = max(gap + 1us * excess_micros / each(1, 16), 0s)
  var trace = three_frames()
  trace.events = List.filled_by(3, frame => event(frame, "(show)", none, gap * frame, gap * frame))
  trace.feedback[0].time_per_frame = need

  ending: Text = if printed(need) > printed(gap) { "a" } else { "of each {in_ms(gap)}" }
  expect trace.summary().ends_with("needs {in_ms(need)} {ending} frame.")
}

fn printed(time: Duration) -> F64 {
  in_ms(time).trim_suffix(" ms").to_float() else panic("a number")
}

// Returns the summary of three frames of a zoomer, which takes 10 ms in the last two.
fn summary_of_zoomer(first_time: Duration, interval: Duration) -> Text {
  var demo = Demo.with_buffers([], frames: 3)
  demo.add([(demo.screen, :zoom)], 0, none)
  times = [first_time, 10ms, 10ms]
  trace_of(demo, 4000, (frame, step) => if step == 0 { times[frame] } else { 0s }, interval)
    .summary()
}

test "a loop whose first frame was slow isn't said to need more than the whole frame" {
  expect summary_of_zoomer(70ms, 0s)
    .ends_with("\nFeedback through a in frames 0 to 2 (pass 0) needs 30.00 ms a frame.")
  expect summary_of_zoomer(70ms, 100ms).ends_with("needs 30.00 ms of each 100.00 ms frame.")
  expect summary_of_zoomer(10ms, 0s).ends_with("needs 10.00 ms of each 10.00 ms frame.")
}
