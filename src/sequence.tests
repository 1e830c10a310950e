fn draw_nothing(_frame: Int, _inputs: [Picture], edit _outputs: [Canvas]) {}

fn with_buffers() -> Sequence {
  var sequence = Sequence.new()
  for name in ["a", "b", "c"] { sequence.add_buffer(name, 4, 2) }
  sequence
}

fn idle() -> Pass { Pass { name: "idle", effect: draw_nothing } }

test "a pass's uses are its reads, its overwrites and then its updates" {
  var sequence = with_buffers()
  sequence.add_pass(Pass { ..idle(), updates: ["a"], overwrites: ["b"], reads: ["c", "b"] })
  expect sequence.steps[0].uses.map(use => (use.buffer, use.access))
    == [(2, :read), (1, :read), (1, :overwrite), (0, :update)]
}

test "a buffer needs a new name and a real size" {
  var sequence = with_buffers()
  expect sequence.add_buffer("a", 1, 1) fails :buffer_exists("a")
  expect sequence.add_buffer("d", each(0, -4, Int.max_value()), 2) fails :bad_size("d")
  expect sequence.buffers.size == 3
}

test "a pass that can't be run is refused, and leaves the sequence as it was" {
  var sequence = with_buffers()
  expect sequence.add_pass(Pass { ..idle(), reads: ["x"] }) fails :unknown_buffer("x")
  expect sequence.add_pass(Pass { ..idle(), overwrites: ["a", "a"] }) fails :written_twice("a")
  expect sequence.add_pass(Pass {
    ..idle(),
    overwrites: ["a"],
    updates: ["a"],
  }) fails :written_twice("a")

  expect sequence.add_pass(Pass { ..idle(), reads: ["b"], updates: ["b"] }) fails :read_and_updated(
    "b"
  )
  expect sequence.steps.is_empty()

  sequence.add_pass(idle())
  expect sequence.add_pass(idle()) fails :pass_exists("idle")
  expect sequence.add_pass(Pass { ..idle(), name: "(show)" }) fails :pass_exists("(show)")
}

test "a range of frames has its start but not its end" {
  expect [1, 2, 3, 4].filter(frame => Frames { start: 2, end: 4 }.has(frame)) == [2, 3]
  expect Frames {}.has(0) and Frames {}.has(Int.max_value())
}
