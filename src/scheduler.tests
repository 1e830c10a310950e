import random
import ./frames { Frames }
import ./generators { Choices, choppy_demo, random_demo, small_demo }
import ./model
import ./plain_scheduler as plain
import ./sketches { Demo, Role, Sketch }

// A frame and a step. It also stands for the pixels which that task wrote.
type Turn = (Int, Int)

data Started { task: Size, frame: Size, step: Size, placements: List<Placement>, holds: Holds }

fn Scheduler.started(edit self, next: Size?) -> Started? {
  id = try next
  var placements = List<Placement>()
  @start(id, Coverage.all[id % 3 % 2], (_, placed) => placements.push(placed))
  Task { frame, step, holds, .. } = @task(id)
  Started { task: id, frame, step, placements, holds }
}

const black: Turn = (-1, -1)
const lost: Turn = (-2, -2)

// Stands in for the workers and the memory. It checks each task against the order it was written
// in, and each choice against the plain scheduler's.
type Rig {
  demo: Demo,
  // Every task, in the order it was written.
  turns: List<Turn>,
  frames_in_flight: Size,
  budget: Size,
  scheduler: Scheduler,
  plain: plain.Scheduler,
  memory: List<Turn>,
  running: List<Started> = [],
  started: Set<Turn> = Set(),
  finished: Set<Turn> = Set(),
  shown: Size = 0,
}

fn Rig.new(sketches: [Sketch], spare_bytes: Size, frames_in_flight: Size) -> Rig {
  Rig.of(Demo.of(sketches), spare_bytes, frames_in_flight)
}

fn Rig.of(demo: Demo, spare_bytes: Size, frames_in_flight: Size) -> Rig {
  Demo { screen, frames, .. } = demo
  sequence = demo.sequence()
  bytes = model.least_bytes(demo) + spare_bytes
  scheduler = Scheduler.new(demo.excerpt(), bytes, frames_in_flight)
  memory = List.filled(scheduler.buffers.renamer.slot_bytes.size, black)
  Rig {
    demo,
    turns: turns_of(demo),
    frames_in_flight,
    budget: bytes,
    scheduler,
    plain: plain.Scheduler.new(sequence, screen, plain.Limits { frames, frames_in_flight }, bytes),
    memory,
  }
}

fn turns_of(demo: Demo) -> List<Turn> {
  var turns = List<Turn>()
  for frame in 0..demo.frames {
    for step, pass in demo.passes {
      if pass.runs_in(frame) { turns.push((frame, step)) }
    }

    turns.push((frame, demo.passes.size))
  }

  turns
}

fn Rig.show_step(self) -> Size { @demo.passes.size }

fn Rig.role(self, turn: Turn, buffer: Int) -> Role {
  if @demo.passes.get(turn.1) is some(pass) { return pass.roles[buffer] }
  if buffer == @demo.screen { :read } else { :ignore }
}

fn Rig.turns_before(self, turn: Turn) -> [Turn] {
  @turns[..@turns.partition_point(other => other < turn)]
}

fn Rig.last_writer(self, before: Turn, buffer: Int) -> Turn {
  @turns_before(before).last_where(turn => @role(turn, buffer) is not :ignore | :read) else black
}

fn Rig.begin(edit self, take task: Started) {
  turn = (Int(task.frame), Int(task.step))
  expect not @started.has(turn) and task.frame < @shown + @frames_in_flight
  expect @has_pixels(turn)
  for at, placed in task.placements {
    buffer = @scheduler.leases.lives.all[placed.life].buffer
    expect @scheduler.buffers.renamer.slot_bytes[placed.slot] == 4 * @demo.shapes[buffer].area()
    if placed.is_renamed { expect @role(turn, buffer).overwrites }
    if placed.access is not :overwrite { expect @memory[placed.slot] == @last_writer(turn, buffer) }

    // Only readers share memory.
    for other in @running.flat_map(other => other.placements) + task.placements[..at] {
      if other.slot == placed.slot { expect other.access is :read and placed.access is :read }
    }
  }

  @started.add(turn)
  @running.push(task)
}

// They may differ in which slot they give, and in which of several buffers they say had no spare.
fn expect_same(fast: Started?, slow: plain.Started?) {
  expect fast.map(started => started.task) == slow.map(started => started.task)
  (some(one), some(other)) = (fast, slow) else return
  expect (one.frame, one.step) == (other.frame, other.step)
  expect one.placements.map(placed => (placed.life, placed.access, placed.is_renamed))
    == other.placements.map(placed => (placed.life, placed.access, placed.is_renamed))
  expect other.holds.awaited == one.holds.awaited.map(hold => plain.Hold {
    frame: one.frame - hold.frames_back,
    step: hold.step,
    life: one.placements[hold.use].life,
  })

  expect (one.holds.lacked_spare is none) == (other.holds.lacked_spare is none)
}

fn Rig.start_pass(edit self) -> Bool {
  next = @scheduler.next_pass()
  expect @scheduler.next_pass() == next
  task = @scheduler.started(next)
  expect_same(task, @plain.start_pass())
  @begin(task else return false)
  true
}

fn Rig.start_show(edit self) -> Bool {
  if @running.any(task => task.step == @show_step()) {
    expect @scheduler.next_show() is none
    return false
  }

  show = @scheduler.started(@scheduler.next_show())
  expect_same(show, @plain.start_show())
  task = show else return false
  expect task.frame == @shown
  @begin(task)
  true
}

fn Rig.finish(edit self, at: Int) {
  task = @running.remove(at)
  turn = (Int(task.frame), Int(task.step))
  for placed in task.placements {
    if placed.access is not :read { @memory[placed.slot] = turn }
  }

  if task.step == @show_step() { @shown += 1 }
  @finished.add(turn)
  @scheduler.finish(task.task)
  @scheduler.begin_frames()
  @plain.finish(task.task)
  @follow_plan()
  @expect_no_needless_wait()
}

// A scene whose turn has come waits only if it doesn't fit beside what the earlier frames can use.
fn Rig.expect_no_needless_wait(self) {
  cut = @scheduler.leases.opened
  if cut < min(@shown + @frames_in_flight, @demo.frames) {
    expect model.bytes_of(@demo, buffer => model.copies_at_cut(@demo, buffer, @shown, cut))
      > @budget
  }
}

// A slot that's given up loses its pixels, so no running task may have it.
fn Rig.follow_plan(edit self) {
  renamer = @scheduler.buffers.renamer
  expect renamer.slot_bytes.sum() <= renamer.most_bytes() <= @budget
  expect renamer.room == @plain.renamer.room
  @memory.grow_to(renamer.slot_bytes.size, black)
  for slot, bytes in renamer.slot_bytes {
    if bytes > 0 { continue }
    @memory[slot] = lost
    expect @running.all(task => task.placements.all(placed => placed.slot != slot))
  }
}

fn Rig.start_all(edit self) {
  while @start_pass() or @start_show() {}
}

// Starts and finishes tasks in an order that the seed picks, and expects never to be stuck.
fn Rig.play_at_random(edit self, workers: Size, seed: u32) {
  var rng = random.new(seed)
  while not @scheduler.is_done() {
    // Lengths make no difference to a worker that will take any pass.
    @scheduler.set_length(rng.below(@show_step() + 1), Length.all[rng.below(2)])
    if rng.below(3) > 0 and @running.size < workers and @start_pass() { continue }
    if rng.below(3) == 0 and @start_show() { continue }
    if @running.is_empty() {
      is_alive = @start_pass() or @start_show()
      expect is_alive
    } else {
      @finish(rng.below(@running.size))
    }
  }

  expect @finished.keys().sorted() == @turns
}

// Whether nothing that a pass reads or updates is still to be written, and nothing that it updates
// is still to be read.
fn Rig.has_pixels(self, turn: Turn) -> Bool {
  for buffer in 0..@demo.shapes.size {
    role = @role(turn, buffer)
    if not role.reads and not role.updates { continue }
    writer = @last_writer(turn, buffer)
    if writer != black and not @finished.has(writer) { return false }
    if not role.updates { continue }

    // Those who read it black, before a frame in which it didn't count, had other memory.
    var first = turn.0
    while first > 0 and (writer != black or model.count_of(@demo, buffer, first - 1) > 0) {
      first -= 1
    }

    readers = @turns_before(turn).filter(other => {
      writer < other and other.0 >= first and @role(other, buffer).reads
    })

    if not readers.all(reader => @finished.has(reader)) { return false }
  }

  true
}

// Starts all that it can, and expects that to be every pass that has its pixels.
fn Rig.play_eagerly(edit self, seed: u32) {
  var rng = random.new(seed)
  while not @scheduler.is_done() {
    @start_all()
    for turn in @turns {
      if turn.1 == @show_step() or turn.0 >= @shown + @frames_in_flight { continue }
      if not @started.has(turn) { expect not @has_pixels(turn) }
    }

    @finish(rng.below(@running.size))
  }
}

type Spare = Size where it <= 100
type InFlight = Size where 1 <= it <= 4
type Workers = Size where 1 <= it <= 5

test "in any order and on any budget, each task finds the right pixels and all of them finish" (
  choices: Choices,
  spare: Spare,
  in_flight: InFlight,
  workers: Workers,
  seed: u32,
) {
  var rig = Rig.of(small_demo(choices), each(0, spare), in_flight)
  rig.play_at_random(workers, seed)
}

test "passes that run ahead and take the spares can't starve one that a loop holds back" {
  // The second pass has to wait for the loop through b. The third never waits, and wants a too.
  sketches = [
    Sketch { roles: [:ignore, :update, :ignore, :ignore] },
    Sketch { roles: [:overwrite, :read, :ignore, :ignore] },
    Sketch { roles: [:overwrite, :ignore, :ignore, :ignore] },
  ]

  var rig = Rig.new(sketches, 24 * each(0..4), 4)
  rig.play_at_random(3, u32(each(0..20)))
}

test "with spares enough, a pass waits only for its pixels" (
  choices: Choices,
  in_flight: InFlight,
  seed: u32,
) {
  var rig = Rig.of(small_demo(choices), 1 << 20, in_flight)
  rig.play_eagerly(seed)
}

test "long demos with many scenes find the right pixels and finish, in any order" (
  seed: u32,
  spare: u16,
  in_flight: InFlight,
  workers: Workers,
) {
  var rig = Rig.of(random_demo(seed), each(0, spare % 2000), 2 * in_flight - seed % 2)
  rig.play_at_random(2 * workers, seed)
}

test "in a long demo with spares enough, a pass waits only for its pixels" (
  seed: u32,
  in_flight: InFlight,
) {
  var rig = Rig.of(random_demo(seed), 1 << 30, in_flight)
  rig.play_eagerly(seed)
}

test "each spare lets one more frame be drawn at once" {
  spares = each(0..4)
  var rig = Rig.new([Sketch { roles: [:overwrite, :ignore, :ignore, :ignore] }], spares * 24, 4)
  rig.start_all()
  expect rig.started.keys() == List.filled_by(spares + 1, frame => (frame, 0))
}

test "a pass that has no spare doesn't hold up a later one that needs none" {
  draw = Sketch { roles: [:overwrite, :ignore, :ignore, :ignore] }
  other = Sketch { roles: [:ignore, :update, :ignore, :ignore] }
  var rig = Rig.new([draw, draw, other], 0, 1)
  rig.start_all()
  expect rig.started.keys() == [(0, 0), (0, 2)]
}

test "a pass gets all the spares that it needs, or none" {
  reader = Sketch { roles: [:read, :read, :ignore, :ignore] }
  both = Sketch { roles: [:overwrite, :overwrite, :ignore, :ignore] }
  one = Sketch { roles: [:ignore, :overwrite, :ignore, :ignore] }
  var rig = Rig.new([reader, both, one], 24, 1)
  rig.start_all()
  expect rig.started.keys() == [(0, 0), (0, 2)]
}

test "passes that overwrite many buffers start just when the plain scheduler's do" (
  seed: u32,
  spare: u8,
  in_flight: InFlight,
) {
  var rng = random.new(seed)
  var demo = Demo.with_buffers(List.filled_by(12, _ => (1 + rng.below(3), 1)), frames: 5)
  for _ in 0..16 {
    var uses = List.filled_by(1 + rng.below(2), _ => (rng.below(13), Role.all[1 + rng.below(4)]))
    if rng.below(4) == 0 {
      uses.append(List.filled_by(12, _ => (rng.below(13), Role.overwrite)))
    }

    demo.add(uses, rng.below(8) / 6, 2 + rng.below(12))
  }

  var rig = Rig.of(demo, spare, in_flight)
  rig.play_at_random(4, seed)
}

test "a worker that wants only a long pass leaves the brief ones" {
  draw = Sketch { roles: [:overwrite, :ignore, :ignore, :ignore] }
  reader = Sketch { roles: [:read, :ignore, :ignore, :ignore] }
  var rig = Rig.new([draw, reader, reader], 0, 1)
  rig.scheduler.set_length(1, :brief)
  expect rig.start_pass()
  rig.finish(0)
  expect rig.scheduler.next_long_pass() == 2
  _ = rig.scheduler.started(2)
  expect rig.scheduler.next_long_pass() is none and rig.scheduler.next_pass() == 1
}

test "the memory of a buffer whose scene is over is used again, but isn't a spare" {
  early = Sketch { roles: [:ignore, :overwrite, :ignore, :ignore], during: Frames { end: 1 } }
  late = Sketch { roles: [:ignore, :ignore, :overwrite, :ignore], during: Frames { start: 2 } }
  var rig = Rig.new([early, late], 0, 2)
  while not rig.scheduler.is_done() {
    rig.start_all()
    expect rig.running.count(task => task.step == 1) <= 1
    rig.finish(0)
  }

  expect rig.finished.has((0, 0)) and not rig.memory.has((0, 0))
}

test "a scene that begins late and then ends hands its memory to the next, and not before" {
  once = Sketch { roles: [:ignore, :overwrite, :ignore, :ignore] }
  copier = Sketch { roles: [:update, :read, :ignore, :ignore] }
  next = Sketch { roles: [:ignore, :ignore, :overwrite, :ignore] }
  var demo = Demo.of([once, copier, next], frames: 8)
  demo.passes[0].during = Frames { start: 2, end: 3 }
  demo.passes[1].during = Frames { start: 2, end: 5 }
  demo.passes[2].during = Frames { start: each(3, 5), end: 7 }
  var rig = Rig.of(demo, each(0, 24), each(1, 3, 8))
  rig.play_at_random(3, u32(each(0..10)))
}

// Frame 0 draws b, which is still running, and frame 1 draws c. Both of them write d.
fn at_a_cut(spare_bytes: Size) -> Rig {
  draw_b = Sketch { roles: [:ignore, :overwrite, :ignore, :ignore], during: Frames { end: 1 } }
  draw_c = Sketch { roles: [:ignore, :ignore, :overwrite, :ignore] }
  write_d = Sketch { roles: [:ignore, :ignore, :ignore, each(Role.update, :overwrite, :zoom)] }
  var demo = Demo.of([draw_b, draw_c, write_d], frames: 2)
  demo.passes[1].during = Frames { start: 1 }
  var rig = Rig.of(demo, spare_bytes, 2)
  rig.start_all()
  rig.finish(1)
  rig.start_all()
  rig
}

test "with room for both scenes, a pass starts while the scene before is still running" {
  expect at_a_cut(24).running.map(task => (task.frame, task.step)) == [(0, 0), (1, 1), (1, 2)]
}

test "without, it waits until that scene is shown, but a pass that has its memory doesn't" {
  var rig = at_a_cut(0)
  expect rig.running.map(task => (task.frame, task.step)) == [(0, 0), (1, 2)]
  rig.finish(0)
  rig.start_all()
  expect not rig.started.has((1, 1))
  rig.finish(1)
  expect rig.start_pass() and rig.running[1].holds.lacked_spare == 2
}

test "with a cut at most frames, any budget from the smallest up plays to the end" (
  seed: u32,
  spare: Spare,
  in_flight: InFlight,
  workers: Workers,
) {
  var rig = Rig.of(choppy_demo(seed), each(0, spare), 2 * in_flight - seed % 2)
  rig.play_at_random(2 * workers, seed)
}

test "with just room for the scenes in flight and their spares, a pass waits only for its pixels" (
  seed: u32,
  in_flight: InFlight,
) {
  demo = each(random_demo(seed), choppy_demo(seed))
  var rig = Rig.of(demo, model.roomy_bytes(demo, in_flight) - model.least_bytes(demo), in_flight)
  rig.play_eagerly(seed)
}

fn Rig.finish_turn(edit self, turn: Turn) {
  at = @running.find_where(task => (Int(task.frame), Int(task.step)) == turn)
  @finish(at else panic("it's running"))
  @start_all()
}

test "a spare that a later scene has borrowed is passed on as soon as it's free" {
  // By itself, the later scene would have three copies each of c and d. Only c is as large as b.
  var demo = Demo.with_buffers([(20, 10), (20, 10), (19, 10)], frames: 8)
  demo.add([(1, :overwrite)], 0, 4)
  for buffer in [2, 3] { demo.add([(buffer, :overwrite)], 4, 8) }
  var rig = Rig.of(demo, 400 + 6 * 800 - model.least_bytes(demo), 8)
  rig.start_all()
  for step in [0, 3] {
    for frame in 0..4 { rig.finish_turn((frame, step)) }
  }

  expect rig.started.has((7, 1)) and rig.started.has((5, 2)) and not rig.started.has((6, 2))
  rig.finish_turn((5, 1))
  expect rig.started.has((6, 2)) and rig.shown == 4
}
