import ./frames { Frames }
import ./generators { Choices, choppy_demo, random_demo, small_demo }
import ./model
import ./sketches { Demo, buffer_name }

fn expect_counts(demo: Demo) {
  totals = List.filled_by(demo.frames, frame => i128(model.bytes_in(demo, frame)))
  needs = of_scenes(Lives.of(demo.sequence(), demo.screen, demo.frames))
  expect needs.flat_map(need => List.filled(need.span.end - need.span.start, need.bytes)) == totals

  bytes = totals.max() else 0
  frame = totals.find(bytes)
  buffers = model.counted_in(demo, frame else 0).map(buffer_name)
  expect smallest_budget(demo.sequence(), demo.screen, demo.frames)
    == SmallestBudget { bytes, frame: frame.map(at => Int(at)), buffers }
}

test "the smallest budget is the most that any frame counts" (choices: Choices) {
  expect_counts(small_demo(choices, each(0..5)))
}

test "so it is in a long demo with many scenes" (seed: u32) {
  expect_counts(each(random_demo(seed), choppy_demo(seed)))
}

test "a pass's frames may be as far off as an Int allows" {
  (low, high) = (Int.min_value(), Int.max_value())
  var demo = Demo.one_frame_each([:overwrite, :zoom, :zoom])
  demo.passes[0].during = Frames { start: low, end: high }
  demo.passes[1].during = Frames { start: high, end: low }
  demo.passes[2].during = Frames { start: high - 1 }
  expect smallest_budget(demo.sequence(), 0, none)
    == SmallestBudget { bytes: 72, frame: high - 1, buffers: ["a", "b"] }
  expect smallest_budget(demo.sequence(), 0, Size.largest()).bytes == 48
}
