import ./needs
import ./sketches { Demo }

const b = 1
const c = 2

fn excerpt_of(demo: Demo, start: Size) -> Excerpt {
  Excerpt.of(demo.sequence(), demo.screen, demo.frames, start)
}

// Lists each frame's number and passes.
fn Excerpt.described(self) -> List<Text> {
  List.filled_by(@frames, frame => {
    names = @sequence.steps.filter(step => step.during.has(frame)).map(step => step.name)
    "{@numbering.number_of(frame)}: {names.join(", ")}"
  })
}

// Pass 0 always draws b, which passes 1 and 2 add to c in a few frames. Pass 3 shows c at the end.
fn snapshots() -> Demo {
  var demo = Demo.with_buffers([(2, 2), (2, 2)], frames: 100)
  demo.add([(b, :overwrite)], 0, none)
  demo.add([(b, :read), (c, :update)], 10, 12)
  demo.add([(b, :read), (c, :update)], 50, 51)
  demo.display(c, 99, none)
  demo
}

test "an excerpt leaves out the earlier frames in which nothing is needed" {
  excerpt = excerpt_of(snapshots(), 98)
  expect excerpt.numbering.lead_in == 3
  expect excerpt.described() == [
    "10: pass 0, pass 1",
    "11: pass 0, pass 1",
    "50: pass 0, pass 2",
    "98: pass 0",
    "99: pass 0, pass 3",
  ]
}

test "a pass that runs in frame after frame of an excerpt is still one step" {
  expect excerpt_of(snapshots(), each(0, 11, 98)).sequence.steps.size == 4
}

test "an excerpt from the end on has no frames and no steps" {
  excerpt = excerpt_of(snapshots(), each(100, 101, Size.largest()))
  expect excerpt.frames == 0 and excerpt.sequence.steps.is_empty()
}

test "from the start on, an excerpt's frames are the demo's" (seed: u32) {
  demo = each(Demo.random(seed), Demo.choppy(seed))
  whole = Excerpt {
    sequence: demo.sequence(),
    frames: demo.frames,
    numbering: Numbering { start: 0 },
  }

  for start in 0..=demo.frames {
    excerpt = excerpt_of(demo, start)
    expect excerpt.described()[excerpt.numbering.lead_in..] == whole.described()[start..]
  }
}

test "an excerpt needs no more memory than the whole demo" (seed: u32) {
  demo = each(Demo.random(seed), Demo.choppy(seed))
  least = demo.least_bytes()
  for start in 0..=demo.frames {
    Excerpt { sequence, frames, .. } = excerpt_of(demo, start)
    expect needs.smallest_budget(sequence, demo.screen, frames).bytes <= least
  }
}
