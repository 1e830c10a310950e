test "a range of frames has its start but not its end" {
  expect [1, 2, 3, 4].filter(frame => Frames { start: 2, end: 4 }.has(frame)) == [2, 3]
  expect Frames {}.has(0) and Frames {}.has(Int.max_value())
}
