import ./frames { Stretch }
import ./generators { choppy_demo, random_demo }
import ./model
import ./needs
import ./sketches { Demo }

const b = 1
const c = 2

// Lists each frame's number and passes.
fn Excerpt.described(self) -> List<Text> {
  List.filled_by(@frames, frame => {
    all = List<Size>.filled_by(@sequence.steps.size, step => step)
    steps = all.filter(step => @sequence.steps[step].during.has(frame))
    scene = Stretch { span: Span { start: frame, end: frame + 1 }, steps }
    names = @roster.narrow(scene, frame).steps.map(step => @sequence.steps[step].name)
    "{@numbering.number_of(frame)}: {names.join(", ")}"
  })
}

// Pass 0 always draws b, which passes 1 and 2 add to c in a few frames. Pass 3 shows c at the end.
fn snapshots() -> Demo {
  var demo = Demo.with_buffers([(2, 2), (2, 2)], frames: 100)
  demo.add([(b, :overwrite)], 0, none)
  demo.add([(b, :read), (c, :update)], 10, 12)
  demo.add([(b, :read), (c, :update)], 50, 51)
  demo.display(c, 99, none)
  demo
}

test "an excerpt leaves out the earlier frames in which nothing is needed" {
  excerpt = snapshots().excerpt(98)
  expect excerpt.numbering.lead_in == 3
  expect excerpt.described() == [
    "10: pass 0, pass 1",
    "11: pass 0, pass 1",
    "50: pass 0, pass 2",
    "98: pass 0",
    "99: pass 0, pass 3",
  ]
}

test "a pass that runs in frame after frame of an excerpt is still one step" {
  expect snapshots().excerpt(each(0, 11, 98)).sequence.steps.size == 4
}

test "a pass that's needed now and then is still one step, and is skipped in between" {
  var demo = snapshots()
  demo.add([(c, :update)], 30, 32)
  excerpt = demo.excerpt(99)
  expect excerpt.sequence.steps.size == 5
  expect excerpt.described()[1..5]
    == ["11: pass 0, pass 1", "30: pass 4", "31: pass 4", "50: pass 0, pass 2"]
}

test "an excerpt from the end on has no frames and no passes" {
  excerpt = snapshots().excerpt(each(100, 101, Size.largest()))
  expect excerpt.frames == 0 and excerpt.sequence.steps.all(step => step.during.end == 0)
}

test "from the start on, an excerpt's frames are the demo's" (seed: u32) {
  demo = each(random_demo(seed), choppy_demo(seed))
  whole = Excerpt {
    ..demo.excerpt(),
    sequence: demo.sequence(),
    frames: demo.frames,
    numbering: Numbering { start: 0 },
    roster: Roster.new(0),
  }

  for start in 0..=demo.frames {
    excerpt = demo.excerpt(start)
    expect excerpt.described()[excerpt.numbering.lead_in..] == whole.described()[start..]
  }
}

test "an excerpt needs no more memory than the whole demo" (seed: u32) {
  demo = each(random_demo(seed), choppy_demo(seed))
  least = model.least_bytes(demo)
  for start in 0..=demo.frames {
    Excerpt { sequence, frames, .. } = demo.excerpt(start)
    expect needs.smallest_budget(sequence, demo.screen, frames).bytes <= least
  }
}
