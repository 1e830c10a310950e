import bitset { BitSet }
import random
import ./frames { Frames }
import ./generators { Choices, random_demo, small_demo }
import ./hazards { Hazards }
import ./scheduler { Holds, Scheduler }
import ./sketches { Demo, Role, Sketch }

// Analyzes a demo in which step n takes n + 1 milliseconds.
fn feedback_of(demo: Demo) -> List<Feedback> {
  start = Clock.monotonic()
  var records = List<Record>()
  for frame in 0..demo.frames {
    for step in 0..=demo.passes.size {
      if demo.passes.get(step) is some(sketch) and not sketch.runs_in(frame) { continue }
      end = start + 1ms * (step + 1)
      records.push(Record { frame, step: u32(step), worker: 0, start, end, holds: Holds {} })
    }
  }

  find(demo.excerpt(), records)
}

fn feedback_in(sketches: [Sketch]) -> List<Feedback> { feedback_of(Demo.of(sketches, frames: 10)) }

fn described(sketches: [Sketch]) -> List<Text> {
  feedback_in(sketches).map(found => {
    "{found.passes.join(", ")} by {found.buffers.join(", ")}: {found.time_per_frame}"
  })
}

fn pass(a: Role, b: Role, c: Role = :ignore, during: Frames = Frames {}) -> Sketch {
  Sketch { roles: [a, b, c, :ignore], during }
}

test "reusing a buffer, or updating one that was drawn this frame, isn't feedback" {
  expect described([pass(:ignore, :overwrite), pass(:overwrite, :read), pass(:update, :zoom)])
    .is_empty()
}

test "reading the last frame isn't feedback, unless it leads back" {
  expect described([pass(:overwrite, :read), pass(:ignore, :overwrite)]).is_empty()
  expect described([pass(:overwrite, :read), pass(:read, :overwrite)])
    == ["pass 0, pass 1 by b: 3ms"]
}

test "a zoomer is a loop by itself, without the passes before and after it" {
  expect described([
    pass(:ignore, :ignore, :overwrite),
    pass(:ignore, :zoom, :read),
    pass(:overwrite, :read),
  ]) == ["pass 1 by b: 2ms"]
}

test "a buffer that's updated in place draws its readers into the loop" {
  expect described([pass(:ignore, :update), pass(:overwrite, :read)])
    == ["pass 0, pass 1 by b: 3ms"]
  expect described([pass(:update, :ignore)]) == ["pass 0, (show) by a: 3ms"]
}

test "a loop through showing has the passes that only showing waits for" {
  expect described([pass(:update, :overwrite), pass(:ignore, :read, :overwrite)])
    == ["pass 0, pass 1, (show) by a: 6ms"]
  expect described([pass(:update, :ignore), pass(:overwrite, :ignore)])
    == ["pass 0, (show) by a: 4ms"]
}

test "separate loops are listed with the slowest first" {
  expect described([pass(:ignore, :zoom), pass(:ignore, :read, :zoom)])
    == ["pass 1 by c: 2ms", "pass 0 by b: 1ms"]
}

test "a loop that takes two frames to come round costs half as much" {
  passes = [
    pass(:overwrite, :ignore, :read),
    pass(:ignore, :read, :overwrite),
    pass(:read, :overwrite),
  ]
  expect described(passes) == ["pass 0, pass 1, pass 2 by b, c: 3ms"]
}

test "a loop is blamed only for the frames that have it" {
  // The first pass cuts the zoomer's loop, but not until the third frame.
  expect feedback_in([pass(:overwrite, :ignore, during: Frames { start: 2 }), pass(:zoom, :ignore)])
    is [Feedback { first_frame: 0, last_frame: 1, passes: ["pass 1"], .. }]
}

// Whether one task has to wait for an earlier one's pixels, however many spares there are. Showing
// a frame waits for all of its passes too.
fn must_wait(roles: [List<Role>], earlier: Int, later: Int) -> Bool {
  any buffer in 0..roles[later].size {
    (before, after) = (roles[earlier][buffer], roles[later][buffer])
    is_hidden = roles[earlier + 1..later].any(between => between[buffer].overwrites)
    writes = before.overwrites or before.updates
    not is_hidden and ((writes and after.reads) or (before is not :ignore and after.updates))
  }
}

test "the passes that are blamed are just those that wait for themselves" (choices: Choices) {
  sketches = small_demo(choices).without_cuts().passes
  one_frame = (sketches + [pass(:read, :ignore)]).map(sketch => copy sketch.roles[..])
  roles = List.filled_by(one_frame.size * 10, task => one_frame[task % one_frame.size])
  blamed = feedback_in(sketches).flat_map(found => found.passes)
  for step in 0..sketches.size {
    var waiting: List<Int> = [step]
    for task in step + 1..roles.size {
      is_show = task % one_frame.size == sketches.size
      if is_show or waiting.any(earlier => must_wait(roles, earlier, task)) { waiting.push(task) }
    }

    expect blamed.has("pass {step}") == waiting[1..].any(task => task % one_frame.size == step)
  }
}

// Returns the steps that, by way of others, wait for themselves if this frame is played on and on.
fn looping_steps(demo: Demo, frame: Int) -> List<Int> {
  steps = demo.steps_in(frame)
  show =
    List.filled_by(demo.shapes.size, at => if at == demo.screen { Role.read } else { Role.ignore })
  one_frame = steps.map(step => copy demo.passes[step].roles) + [show]
  (roles, count) = (one_frame + one_frame, one_frame.size)
  followers = List.filled_by(count, at => {
    List
      .filled_by(count, gap => at + 1 + gap)
      .filter(later => later == count - 1 or must_wait(roles, at, later))
  })

  var looping = List<Int>()
  for at, step in steps {
    var reached = Set<Int>(), pending = copy followers[at]
    while pending.pop() is some(task) {
      if reached.has(task % count) { continue }
      reached.add(task % count)
      pending.extend(followers[task % count])
    }

    if reached.has(at) { looping.push(step) }
  }

  looping
}

fn Demo.steps_in(self, frame: Int) -> List<Int> {
  List.filled_by(@passes.size, step => step).filter(step => @passes[step].runs_in(frame))
}

test "each scene of a long demo blames just its own loops, as does each montage" (seed: u32) {
  demo = random_demo(seed)
  found = feedback_of(demo)
  frames = List.filled_by(demo.frames, frame => frame)
  scenes = frames.chunks_by(frame => demo.steps_in(frame)).map(scene => copy scene)
  for run in scenes.chunks_by(scene => if scene.size == 1 { -1 } else { scene[0] }) {
    (first, last) = (run[0][0], run[0][0] + run.sum(scene => scene.size) - 1)
    loops = found.filter(feedback => first <= feedback.first_frame <= last)
    expect loops.all(feedback => feedback.first_frame == first and feedback.last_frame == last)
    expected = if run[0].size == 1 {
      held_up_in(demo, first, last)
    } else {
      looping_steps(demo, first)
    }

    expect blamed_in(loops) == names_of(expected)
  }
}

test "a pass that never runs doesn't cut a scene in two" {
  var demo = Demo.of([pass(:zoom, :ignore), pass(:ignore, :overwrite)], frames: 2)
  demo.passes[1].during = Frames { start: 1, end: each(0, 1) }
  expect feedback_of(demo) is [Feedback { first_frame: 0, last_frame: 1, passes: ["pass 0"], .. }]
}

// Adds a pass for each frame, which runs in no other.
fn Demo.add_captions(edit self, roles: List<Role>) {
  for start in 0..@frames {
    @passes.push(Sketch { roles, during: Frames { start, end: start + 1 } })
  }
}

test "a zoomer is blamed even if each frame has a caption of its own" {
  var demo = Demo.of([pass(:ignore, :zoom), pass(:overwrite, :read)], frames: 6)
  demo.add_captions([:update, :ignore, :ignore, :ignore])
  expect feedback_of(demo) == [
    Feedback {
      first_frame: 0,
      last_frame: 5,
      passes: ["pass 0"],
      buffers: ["b"],
      time_per_frame: 1ms,
    },
  ]
}

// Whether the real scheduler, with every spare that it could want, keeps a later pass of this step
// from starting for as long as the one in `frame` runs.
fn holds_itself_up(demo: Demo, step: Size, frame: Size) -> Bool {
  var scheduler = Scheduler.new(demo.excerpt(), 1 << 40, frames_in_flight: demo.frames), started = 0
  while (scheduler.next_show() else scheduler.next_pass()) is some(id) {
    task = scheduler.task(id)
    is_held = task.step == step and task.frame == frame
    started += Int(task.step == step)
    scheduler.start(id, :sparse, (_, _) => {})
    if not is_held { scheduler.finish(id) }
  }

  started < List.filled_by(demo.frames, at => at).count(at => demo.passes[step].runs_in(at))
}

test "the passes that are blamed are just those that the scheduler holds up for themselves" (
  choices: Choices,
) {
  demo = small_demo(choices, frames: 10).without_cuts()
  blamed = feedback_of(demo).flat_map(found => found.passes)
  for step in 0..demo.passes.size {
    expect blamed.has("pass {step}") == holds_itself_up(demo, step, 0)
  }
}

// Returns the passes that the scheduler holds up for themselves, if only these frames are played.
fn held_up_in(whole: Demo, first: Size, last: Size) -> List<Int> {
  var demo = Demo { ..whole, frames: last + 1 }
  for edit sketch in demo.passes { sketch.during.start = max(sketch.during.start, first) }
  List.filled_by(demo.passes.size, step => step).filter(step => {
    any frame in first..last {
      demo.passes[step].runs_in(frame) and holds_itself_up(demo, step, frame)
    }
  })
}

test "where every frame has other passes, those that wait for themselves are blamed" (seed: u32) {
  var demo = random_demo(seed)
  demo.frames = min(demo.frames, 6)
  demo.add_captions(demo.passes.first()?.roles else List.filled(demo.shapes.size, Role.ignore))
  expect blamed_in(feedback_of(demo)) == names_of(held_up_in(demo, 0, demo.frames - 1))
}

// A picture may take several frames to come round, so many passes of a loop aren't blamed.
test "a montage of many passes blames just those that a plain search finds" (seed: u32) {
  var rng = random.new(seed)
  var demo = Demo.with_buffers(List.filled(40, (1, 1)), frames: 2 + rng.below(3))
  for _ in 0..150 {
    role = [Role.overwrite, :update, :zoom][rng.below(3)]
    uses = [(rng.below(41), Role.read), (rng.below(41), Role.read), (rng.below(41), role)]
    demo.add(uses, rng.below(8) / 7, 2 + rng.below(9))
  }

  demo.add_captions(List.filled(41, Role.ignore))
  expect blamed_in(feedback_of(demo)) == names_of(plainly_blamed(demo))
}

// Gives each task the set of all the steps that it waits for.
fn plainly_blamed(demo: Demo) -> List<Int> {
  lives = Lives.of(demo.sequence(), demo.screen, demo.frames)
  var hazards = Hazards.new(), behind = List<BitSet>(), blamed = Set<Int>()
  var have_run = BitSet.new()
  for frame in 0..demo.frames {
    for step in demo.steps_in(frame) {
      var awaited = BitSet.new()
      for on in hazards.add(behind.size, lives.uses[step], 0) { awaited.add_all(behind[on.task]) }
      if not awaited.add(step) { blamed.add(step) }
      have_run.add(step)
      behind.push(awaited)
    }

    _ = hazards.add(behind.size, lives.uses[demo.passes.size], 0)
    behind.push(copy have_run)
  }

  blamed.keys()
}

fn blamed_in(loops: [Feedback]) -> List<Text> {
  loops.flat_map(feedback => feedback.passes).filter(name => name != "(show)").sorted()
}

fn names_of(steps: [Int]) -> List<Text> { steps.map(step => "pass {step}").sorted() }

test "a buffer that's read black, and updated only after a gap, ties no frames together" {
  // The second pass feeds one that reads c in frame 0, and is fed by one that updates c in frame 2.
  var demo = Demo.of([], frames: 3)
  demo.passes = [
    Sketch { roles: [:ignore, :ignore, :update, :overwrite], during: Frames { start: 2 } },
    Sketch { roles: [:ignore, :overwrite, :ignore, :read], during: Frames {} },
    Sketch { roles: [:ignore, :read, :read, :ignore], during: Frames { end: 1 } },
  ]

  expect held_up_in(demo, 0, 2).is_empty() and feedback_of(demo).is_empty()
}
