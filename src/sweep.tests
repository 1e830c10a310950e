type Frame = Size where it <= 12

test "each scene that a sweep jumps to has just its steps, up to the next cut" (
  bounds: List<(Frame, Frame)>,
  jumps: List<Frame>,
) {
  shortest = each(0, 1)
  spans = bounds.map(((start, length)) => Span { start, end: start + shortest + length })
  played = spans.filter(span => not span.is_empty())
  var sweep = Sweep.new(spans)
  for jump in jumps {
    frame = (Size.of(sweep.scene.span.end) else return) + jump / 4
    sweep.go_to(frame)

    cuts = played.flat_map(span => [span.start, span.end]).filter(cut => cut > frame)
    steps = List<Size>.filled_by(spans.size, step => step)
    expect sweep.scene == Stretch {
      span: Span { start: frame, end: cuts.min() else Int.max_value() },
      steps: steps.filter(step => spans[step].start <= frame < spans[step].end),
    }
  }
}
