// How frames overlap across a cut, and keep their pace, on a test's own clock.

import ./model
import ./sketches { Demo }
import ./studio { trace_of }
import ./trace { Event, Trace }

fn Trace.event(self, frame: Int, pass: Str) -> Event {
  @events.first_where(event => event.frame == frame and event.pass == pass) else panic("it ran")
}

// Returns the frames in which a pass is running at this time.
fn Trace.running(self, pass: Str, time: Duration) -> List<Int> {
  @events
    .filter(event => event.pass == pass and event.start <= time < event.end)
    .map(event => Int(event.frame))
}

// It's a 1080p demo on 100 MB and up, with a ten-thousandth of the pixels and of the budget.
test "a paced demo keeps to its interval at each cut" {
  var demo = Demo.with_buffers(List.filled(9, (23, 9)), frames: 90)
  demo.shapes[demo.screen] = demo.shapes[1]
  for scene in 0..3 {
    (first, start, end) = (1 + 3 * scene, 30 * scene, 30 * scene + 30)
    demo.add([(first, :overwrite)], start, end)
    for from in first..first + 2 {
      demo.add([(from, :read), (from + 1, :overwrite)], start, end)
    }

    demo.display(first + 2, start, end)
  }

  budget = each(10_000, 12_800, 16_600, 30_000, 35_000)
  trace = trace_of(demo, budget, (_, step) => if step < 12 { 9ms } else { 100us }, 16_667us)
  for frame in 1..90 {
    expect trace.event(frame, "(show)").start - trace.event(frame - 1, "(show)").start == 16_667us
  }
}

// Pass 0 draws b in frames 0 to 9, and pass 2 draws c in frames 10 to 19.
fn two_scenes(later_width: Size) -> Demo {
  var demo = Demo.with_buffers([(100, 100), (later_width, 100)], frames: 20)
  demo.draw(1, 0, 10)
  demo.draw(2, 10, 20)
  demo
}

// Whether the later of two scenes starts during a slow pass of the last frame before it.
fn overlaps_at_cut(demo: Demo, budget: Size) -> Bool {
  trace = trace_of(demo, budget, (frame, step) => if frame == 9 and step == 0 { 1s } else { 1ms })
  later = trace.event(10, "pass 2")
  overlaps = later.start < trace.event(9, "pass 0").end
  expect later.renamed.is_empty() and (overlaps or later.lacked_spare == "c")
  overlaps
}

test "a scene starts once its buffer fits beside the last frame's, whatever their sizes" {
  (width, least) = each((100, 80_400), (90, 76_400), (200, 120_400))
  expect not overlaps_at_cut(two_scenes(width), least - 1)
  expect overlaps_at_cut(two_scenes(width), each(least, least + 4000, 170_000))
}

test "a scene's spares follow as the frames before it are shown" {
  trace = trace_of(two_scenes(100), 170_000, (frame, step) => {
    if frame == 9 and step == 4 { 1s } else if step == 2 { 100ms } else { 1ms }
  })

  show = trace.event(9, "(show)")
  expect trace.running("pass 2", show.start + 50ms) == [10, 11, 12]
  expect trace.events.any(event => {
    event.start >= show.end and trace.running("pass 2", event.start).size == 4
  })
}

test "a zoomer keeps both of its copies from the next scene, and no more" {
  var demo = two_scenes(100)
  demo.passes[0].roles[1] = :zoom
  expect model.least_bytes(demo) == 80_400 and not overlaps_at_cut(demo, each(80_400, 120_399))
  expect overlaps_at_cut(demo, 120_400)
}
