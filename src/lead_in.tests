import ./generators { choppy_demo, random_demo }
import ./model
import ./scheduler { Scheduler, Task }
import ./sketches { Demo, Role }

const b = 1
const c = 2
const d = 3
const far = 1_000_000_000_000

fn three_buffers() -> Demo { Demo.with_buffers(List.filled(3, (2, 2)), frames: 2 * far) }

fn stretches_of(demo: Demo, start: Size) -> List<Stretch> {
  roster = find(demo.sequence(), demo.screen, Span { start, end: demo.frames })
  steps = List<Size>.filled_by(demo.passes.size, step => step)
  roster.spans.reversed()
    .map(span => roster.narrow(Stretch { span, steps: copy steps }, Size(span.start)))
}

fn described(demo: Demo, start: Size) -> List<Text> {
  stretches_of(demo, start).map(stretch => {
    "{stretch.span.start}..{stretch.span.end} {stretch.steps.sorted()}"
  })
}

test "frames that draw all that they use need no lead-in" {
  var demo = three_buffers()
  demo.draw(b, 0, none)
  expect described(demo, each(0, 1, far)).is_empty()
}

test "a texture needs only the last pass that loaded it, and only while it's still to be read" {
  var demo = three_buffers()
  demo.add([(b, :overwrite)], 0, 5)
  demo.display(b, 100, far)
  demo.draw(c, far, none)
  expect described(demo, each(5, 50, far - 1)) == ["4..5 [0]"]
  expect described(demo, each(4, far, 2 * far)).is_empty()
}

test "a feedback effect needs its history since it was last overwritten, and what fed it" {
  var demo = three_buffers()
  demo.add([(c, :overwrite)], 20, 21)
  demo.add([(b, :overwrite)], 0, none)
  demo.add([(b, :read), (c, each(Role.zoom, :update))], 0, none)
  demo.display(c, 0, none)
  expect described(demo, 10) == ["0..10 [1, 2]"]
  expect described(demo, 20).is_empty()
  expect described(demo, far) == ["20..21 [0, 1, 2]", "21..{far} [1, 2]"]
}

test "a screen that's left as it was needs the frame that drew it" {
  var demo = three_buffers()
  demo.draw(b, 0, 10)
  expect described(demo, far) == ["9..10 [0, 1]"]
}

test "a picture that's a few frames old needs only those frames" {
  var demo = three_buffers()
  demo.display(c, 0, none)
  demo.add([(b, :read), (c, :overwrite)], 0, none)
  demo.add([(b, :overwrite)], 0, none)
  expect described(demo, 1000) == ["998..999 [2]", "999..1000 [1, 2]"]
}

test "buffers that are swapped in each frame of a long scene take only a few stretches" {
  var demo = three_buffers()
  for (from, to) in [(b, d), (c, b), (d, c)] { demo.add([(from, :read), (to, :overwrite)], 0, far) }
  demo.display(b, far, none)
  stretches = described(demo, far)
  expect stretches.size == 6 and stretches[0] == "0..{far - 5} [0, 1, 2]"
}

// `is_unsettled` says that what's wanted still changed after as many frames as a scene has steps.
data Walk { needed: Set<(Int, Int)>, is_unsettled: Bool }

// Goes back through every pass of every frame, from the demo's end.
fn plain_walk(demo: Demo, start: Size) -> Walk {
  var walk = Walk { needed: Set(), is_unsettled: false }, wanted = Set<Int>()
  for frame in reverse 0..demo.frames {
    if frame >= start { wanted.add(demo.screen) }
    after = copy wanted
    for step, pass in reverse demo.passes {
      written = pass.buffers(role => role.overwrites or role.updates)
      is_needed = frame >= start or written.any(buffer => wanted.has(buffer))
      if not (pass.runs_in(frame) and is_needed) { continue }
      if frame < start { walk.needed.add((frame, step)) }
      wanted.retain(buffer => not written.has(buffer))
      wanted.extend(pass.buffers(role => role.reads or role.updates))
    }

    depth = min(model.scene_around(demo, frame).1, start) - frame
    if wanted != after and depth > demo.passes.count(pass => pass.runs_in(frame)) + 1 {
      walk.is_unsettled = true
    }
  }

  walk
}

// Returns the frame and step of each pass that a scheduler runs on its way to a start.
fn scheduled_before(demo: Demo, start: Size) -> Set<(Int, Int)> {
  excerpt = demo.excerpt(start)
  numbering = excerpt.numbering
  var scheduler = Scheduler.new(excerpt, model.least_bytes(demo), frames_in_flight: 3)
  var passes = Set<(Int, Int)>()
  while scheduler.frames_shown < numbering.lead_in {
    id = scheduler.next_show() else scheduler.next_pass() else panic("the oldest task can start")
    Task { frame, step, .. } = scheduler.task(id)
    if step < demo.passes.size { passes.add((numbering.number_of(frame), step)) }
    scheduler.start(id, :sparse, (_, _) => {})
    scheduler.finish(id)
    scheduler.begin_frames()
  }

  passes
}

test "the lead-in has just the passes that a plain walk back finds" (seed: u32) {
  demo = each(random_demo(seed), choppy_demo(seed))
  for start in 0..=demo.frames {
    var found = Set<(Int, Int)>()
    for Stretch { span, steps } in stretches_of(demo, start) {
      for frame in span.start..span.end { found.extend(steps.map(step => (frame, Int(step)))) }
    }

    expect scheduled_before(demo, start) == found
    walk = plain_walk(demo, start)
    expect if walk.is_unsettled { found.has_all(walk.needed) } else { found == walk.needed }
  }
}
