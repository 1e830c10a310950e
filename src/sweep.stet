// Goes from one scene to a later one, in a time that depends only on the steps that it meets.

import ./frames { Span, Stretch, are_in_order, has_step, in_order }

pub type Sweep {
  // Each step's frames.
  pub readonly spans: List<Span>,
  // The steps in the order in which they first run, and how many of them have been met.
  arrivals: List<Size>,
  arrived: Size = 0,
  // At first it has no frames.
  pub readonly scene: Stretch = Stretch { span: Span { start: 0, end: 0 }, steps: [] },
}
  claim is_scene(@scene, @spans)
  claim has_met(@arrivals, @arrived, @spans, @scene)

pub fn Sweep.new(take spans: List<Span>) -> Sweep {
  claim result.spans == spans and result.scene.span.end == 0

  Sweep { arrivals: in_order(spans), spans }
}

// Has `scene` be this frame's. A scene that it comes to partway through lacks its earlier frames.
pub fn Sweep.go_to(edit self, frame: Int) {
  proved require @scene.span.start <= frame < Int.max_value()
  claim @spans == old @spans and @scene.span.has(frame)
  claim if frame >= old @scene.span.end { @scene.span.start == frame }

  if frame < @scene.span.end { return }
  var steps = replace(edit @scene.steps, []), arrived = @arrived
  while @arrivals.get(arrived) is some(step) {
    invariant every at in @arrived..arrived {
      @spans[@arrivals[at]].is_empty() or has_step(steps, @arrivals[at])
    }

    // A step with no frames makes no cut.
    if not @spans[step].is_empty() {
      if @spans[step].start > frame { break }
      steps.push(step)
    }

    arrived += 1
  }

  next_start = @arrivals.get(arrived).map(step => @spans[step].start) else Int.max_value()
  (@scene, @arrived) = (scene_of(steps, @spans, Span { start: frame, end: next_start }), arrived)
}

// Returns those of these steps that go on into a span, until the first of them ends.
fn scene_of(take steps: List<Size>, spans: [Span], span: Span) -> Stretch {
  proved require steps.all_distinct(step => step) and not span.is_empty()
  claim result.is_in_order() and result.span.start == span.start
  claim span.start < result.span.end <= span.end
  claim every step in result.steps { step < spans.size and result.span.end <= spans[step].end }
  claim every step in 0..spans.size {
    has_step(result.steps, step) == (has_step(steps, step) and spans[step].end > span.start)
  }

  steps.retain(step => spans[step].end > span.start)
  steps.sort()
  var end = span.end
  for step in steps { end = min(end, spans[step].end) }
  Stretch { span: Span { ..span, end }, steps }
}

// Returns the first frame after the scene that has a step which is sought.
pub fn Sweep.next_frame_with(self, is_sought: pure fn(Size) -> Bool) -> Int? {
  claim if result is some(frame) {
    frame >= @scene.span.end and any span in @spans { span.has(frame) }
  }

  claim every step, span in @spans {
    span.is_empty()
      or span.end <= @scene.span.end
      or (result is some(frame) and frame <= max(span.start, @scene.span.end))
      or not is_sought(step)
  }

  end = @scene.span.end
  if @scene.steps.any(step => @spans[step].end > end and is_sought(step)) { return end }
  step =
    try @arrivals[@arrived..].first_where(step => not @spans[step].is_empty() and is_sought(step))
  @spans[step].start
}

// Whether it has just the steps of each of its frames, in order.
spec fn is_scene(scene: Stretch, spans: [Span]) -> Bool {
  scene.is_in_order()
    and (every step in scene.steps { step < spans.size and spans[step].covers(scene.span) })
    and every step, span in spans { has_step(scene.steps, step) or not span.overlaps(scene.span) }
}

// Whether, of the steps that have frames, just the first `count` arrivals start before a scene's
// end.
spec fn has_met(arrivals: [Size], count: Int, spans: [Span], scene: Stretch) -> Bool {
  opaque

  are_in_order(arrivals, spans)
    and count <= arrivals.size
    and (scene.steps.is_empty() or not scene.span.is_empty())
    and every at, step in arrivals {
      spans[step].is_empty() or (at < count) == (spans[step].start < scene.span.end)
    }
}
