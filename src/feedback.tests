import ./scheduler { Holds }
import ./sketches { Name, Role, Sketch, Sketches, Timing, sequence_of }

// Analyzes ten frames that show buffer a, in which step n takes n + 1 milliseconds.
fn feedback_in(sketches: [Sketch]) -> List<Feedback> {
  sequence = sequence_of(sketches)
  start = Clock.monotonic()
  var records = List<Record>()
  for frame in 0..10 {
    for step in 0..=sketches.size {
      if sketches.get(step) is some(sketch) and not sketch.runs_in(frame) { continue }
      end = start + 1ms * (step + 1)
      records.push(Record { frame, step: u32(step), worker: 0, start, end, holds: Holds {} })
    }
  }

  find(sequence, sequence.uses_by_step(0), records)
}

fn described(sketches: [Sketch]) -> List<Text> {
  feedback_in(sketches).map(found => {
    "{found.passes.join(", ")} by {found.buffers.join(", ")}: {found.time_per_frame}"
  })
}

fn pass(a: Role, b: Role, c: Role = :ignore, timing: Timing = :always) -> Sketch {
  Sketch { roles: [a, b, c, :ignore], timing }
}

test "reusing a buffer, or updating one that was drawn this frame, isn't feedback" {
  expect described([pass(:ignore, :overwrite), pass(:overwrite, :read), pass(:update, :zoom)])
    .is_empty()
}

test "reading the last frame isn't feedback, unless it leads back" {
  expect described([pass(:overwrite, :read), pass(:ignore, :overwrite)]).is_empty()
  expect described([pass(:overwrite, :read), pass(:read, :overwrite)])
    == ["pass 0, pass 1 by b: 3ms"]
}

test "a zoomer is a loop by itself, without the passes before and after it" {
  expect described([
    pass(:ignore, :ignore, :overwrite),
    pass(:ignore, :zoom, :read),
    pass(:overwrite, :read),
  ]) == ["pass 1 by b: 2ms"]
}

test "a buffer that's updated in place draws its readers into the loop" {
  expect described([pass(:ignore, :update), pass(:overwrite, :read)])
    == ["pass 0, pass 1 by b: 3ms"]
  expect described([pass(:update, :ignore)]) == ["pass 0, (show) by a: 3ms"]
}

test "separate loops are listed with the slowest first" {
  expect described([pass(:ignore, :zoom), pass(:ignore, :read, :zoom)])
    == ["pass 1 by c: 2ms", "pass 0 by b: 1ms"]
}

test "a loop that takes two frames to come round costs half as much" {
  passes = [
    pass(:overwrite, :ignore, :read),
    pass(:ignore, :read, :overwrite),
    pass(:read, :overwrite),
  ]
  expect described(passes) == ["pass 0, pass 1, pass 2 by b, c: 3ms"]
}

test "a loop is blamed only for the frames that have it" {
  // The first pass cuts the zoomer's loop, but not until the third frame.
  expect feedback_in([pass(:overwrite, :ignore, timing: :from_third), pass(:zoom, :ignore)])
    is [Feedback { first_frame: 0, last_frame: 1, passes: ["pass 1"], .. }]
}

// Whether one task has to wait for an earlier one, however many spares there are.
fn must_wait(roles: [[Role; 4]], earlier: Int, later: Int) -> Bool {
  Name.all.any(name => {
    (before, after) = (roles[earlier][Int(name)], roles[later][Int(name)])
    is_hidden = roles[earlier + 1..later].any(between => between[Int(name)].overwrites)
    writes = before.overwrites or before.updates
    not is_hidden and ((writes and after.reads) or (before is not :ignore and after.updates))
  })
}

test "the passes that are blamed are just those that wait for themselves" (drawn: Sketches) {
  sketches = drawn.map(sketch => Sketch { ..sketch, timing: :always })
  one_frame = sketches.map(sketch => sketch.roles) + [pass(:read, :ignore).roles]
  roles = List.filled_by(one_frame.size * 10, task => one_frame[task % one_frame.size])
  blamed = feedback_in(sketches).flat_map(found => found.passes)
  for step in 0..sketches.size {
    var waiting: List<Int> = [step]
    for task in step + 1..roles.size {
      if waiting.any(earlier => must_wait(roles, earlier, task)) { waiting.push(task) }
    }

    expect blamed.has("pass {step}") == waiting[1..].any(task => task % one_frame.size == step)
  }
}
