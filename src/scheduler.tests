import random
import ./budget
import ./plain_scheduler as plain
import ./sketches { Name, Role, Sketch, Sketches, least_bytes, sequence_of }

// A frame and a step. It also stands for the pixels which that task wrote.
type Turn = (Int, Int)

data Started { task: Size, frame: Size, step: Size, placements: List<Placement>, holds: Holds }

fn Scheduler.started(edit self, next: Size?) -> Started? {
  id = try next
  var placements = List<Placement>()
  @start(id, Coverage.all[id % 3 % 2], (_, placed) => placements.push(placed))
  Task { frame, step, holds, .. } = @task(id)
  Started { task: id, frame, step, placements, holds }
}

const frame_count = 5
const black: Turn = (-1, -1)

// Stands in for the workers and the memory. It checks each task against the order it was written
// in, and each choice against the plain scheduler's.
type Rig {
  sketches: List<Sketch>,
  screen: Name,
  frames_in_flight: Size,
  scheduler: Scheduler,
  plain: plain.Scheduler,
  memory: List<Turn>,
  running: List<Started> = [],
  started: List<Turn> = [],
  finished: List<Turn> = [],
  shown: Size = 0,
}

fn Rig.new(sketches: [Sketch], screen: Name, spare_bytes: Size, frames_in_flight: Size) -> Rig {
  sequence = sequence_of(sketches)
  bytes = least_bytes(sketches) + spare_bytes
  shares = budget.divide(bytes, budget.demands(sequence, frames_in_flight))
  scheduler =
    Scheduler.new(sequence, Int(screen), shares, Limits { frames: frame_count, frames_in_flight })
  expect scheduler.renamer.slot_bytes.sum() <= bytes
  memory = List.filled(scheduler.renamer.slot_bytes.size, black)
  limits = plain.Limits { frames: frame_count, frames_in_flight }
  Rig {
    sketches,
    screen,
    frames_in_flight,
    scheduler,
    plain: plain.Scheduler.new(sequence, Int(screen), shares, limits),
    memory,
  }
}

// Every task, in the order it was written.
fn Rig.turns(self) -> List<Turn> {
  var turns = List<Turn>()
  for frame in 0..frame_count {
    for step, sketch in @sketches {
      if sketch.runs_in(frame) { turns.push((frame, step)) }
    }

    turns.push((frame, @sketches.size))
  }

  turns
}

fn Rig.role(self, turn: Turn, buffer: Int) -> Role {
  if @sketches.get(turn.1) is some(sketch) { return sketch.roles[buffer] }
  if buffer == Int(@screen) { :read } else { :ignore }
}

fn Rig.last_writer(self, before: Turn, buffer: Int) -> Turn {
  @turns().last_where(turn => turn < before and @role(turn, buffer) is not :ignore | :read)
    else black
}

fn Rig.begin(edit self, take task: Started) {
  turn = (Int(task.frame), Int(task.step))
  expect not @started.has(turn) and task.frame < @shown + @frames_in_flight
  for at, placed in task.placements {
    if placed.is_renamed { expect @role(turn, placed.buffer).overwrites }
    if placed.access is not :overwrite {
      expect @memory[placed.slot] == @last_writer(turn, placed.buffer)
    }

    // Only readers share memory.
    for other in @running.flat_map(other => other.placements) + task.placements[..at] {
      if other.slot == placed.slot { expect other.access is :read and placed.access is :read }
    }
  }

  @started.push(turn)
  @running.push(task)
}

// They may differ in which slot they give, and in which of several buffers they say had no spare.
fn expect_same(fast: Started?, slow: plain.Started?) {
  expect fast.map(started => started.task) == slow.map(started => started.task)
  (some(one), some(other)) = (fast, slow) else return
  expect (one.frame, one.step) == (other.frame, other.step)
  expect one.placements.map(placed => (placed.buffer, placed.access, placed.is_renamed))
    == other.placements.map(placed => (placed.buffer, placed.access, placed.is_renamed))
  expect other.holds.awaited == one.holds.awaited.map(hold => plain.Hold {
    frame: one.frame - hold.frames_back,
    step: hold.step,
    buffer: one.placements[hold.use].buffer,
  })

  expect (one.holds.lacked_spare is none) == (other.holds.lacked_spare is none)
}

fn Rig.start_pass(edit self) -> Bool {
  next = @scheduler.next_pass()
  expect @scheduler.next_pass() == next
  task = @scheduler.started(next)
  expect_same(task, @plain.start_pass())
  @begin(task else return false)
  true
}

fn Rig.start_show(edit self) -> Bool {
  if @running.any(task => task.step == @sketches.size) {
    expect @scheduler.next_show() is none
    return false
  }

  show = @scheduler.started(@scheduler.next_show())
  expect_same(show, @plain.start_show())
  task = show else return false
  expect task.frame == @shown
  @begin(task)
  true
}

fn Rig.finish(edit self, at: Int) {
  task = @running.remove(at)
  turn = (Int(task.frame), Int(task.step))
  for placed in task.placements {
    if placed.access is not :read { @memory[placed.slot] = turn }
  }

  if task.step == @sketches.size { @shown += 1 }
  @finished.push(turn)
  @scheduler.finish(task.task)
  @scheduler.begin_frames()
  @plain.finish(task.task)
}

fn Rig.start_all(edit self) {
  while @start_pass() or @start_show() {}
}

// Starts and finishes tasks in an order that the seed picks, and expects never to be stuck.
fn Rig.play_at_random(edit self, workers: Size, seed: u32) {
  var rng = random.new(seed)
  while not @scheduler.is_done() {
    // Lengths make no difference to a worker that will take any pass.
    @scheduler.set_length(rng.below(@sketches.size + 1), Length.all[rng.below(2)])
    if rng.below(3) > 0 and @running.size < workers and @start_pass() { continue }
    if rng.below(3) == 0 and @start_show() { continue }
    if @running.is_empty() {
      is_alive = @start_pass() or @start_show()
      expect is_alive
    } else {
      @finish(rng.below(@running.size))
    }
  }

  expect @finished.sorted() == @turns()
}

// Whether nothing that a pass reads or updates is still to be written, and nothing that it updates
// is still to be read.
fn Rig.has_pixels(self, turn: Turn) -> Bool {
  for buffer in 0..4 {
    role = @role(turn, buffer)
    if not role.reads and not role.updates { continue }
    writer = @last_writer(turn, buffer)
    if writer != black and not @finished.has(writer) { return false }
    readers = @turns().filter(other => writer < other < turn and @role(other, buffer).reads)
    if role.updates and not readers.all(reader => @finished.has(reader)) { return false }
  }

  true
}

type Spare = Size where it <= 100
type InFlight = Size where 1 <= it <= 4
type Workers = Size where 1 <= it <= 5

test "in any order and on any budget, each task finds the right pixels and all of them finish" (
  sketches: Sketches,
  screen: Name,
  spare: Spare,
  in_flight: InFlight,
  workers: Workers,
  seed: u32,
) {
  var rig = Rig.new(sketches, screen, each(0, spare), in_flight)
  rig.play_at_random(workers, seed)
}

test "passes that run ahead and take the spares can't starve one that a loop holds back" {
  // The second pass has to wait for the loop through b. The third never waits, and wants a too.
  sketches = [
    Sketch { roles: [:ignore, :update, :ignore, :ignore] },
    Sketch { roles: [:overwrite, :read, :ignore, :ignore] },
    Sketch { roles: [:overwrite, :ignore, :ignore, :ignore] },
  ]

  var rig = Rig.new(sketches, :a, 24 * each(0..4), 4)
  rig.play_at_random(3, u32(each(0..20)))
}

test "with spares enough, a pass waits only for its pixels" (
  sketches: Sketches,
  screen: Name,
  in_flight: InFlight,
  seed: u32,
) {
  var rig = Rig.new(sketches, screen, 1 << 20, in_flight), rng = random.new(seed)
  while not rig.scheduler.is_done() {
    rig.start_all()
    for turn in rig.turns() {
      if turn.1 == sketches.size or turn.0 >= rig.shown + in_flight { continue }
      expect rig.started.has(turn) == rig.has_pixels(turn)
    }

    rig.finish(rng.below(rig.running.size))
  }
}

test "each spare lets one more frame be drawn at once" {
  spares = each(0..4)
  var rig = Rig.new([Sketch { roles: [:overwrite, :ignore, :ignore, :ignore] }], :a, spares * 24, 4)
  rig.start_all()
  expect rig.started == List.filled_by(spares + 1, frame => (frame, 0))
}

test "a pass that has no spare doesn't hold up a later one that needs none" {
  draw = Sketch { roles: [:overwrite, :ignore, :ignore, :ignore] }
  other = Sketch { roles: [:ignore, :update, :ignore, :ignore] }
  var rig = Rig.new([draw, draw, other], :a, 0, 1)
  rig.start_all()
  expect rig.started == [(0, 0), (0, 2)]
}

test "a pass gets all the spares that it needs, or none" {
  reader = Sketch { roles: [:read, :read, :ignore, :ignore] }
  both = Sketch { roles: [:overwrite, :overwrite, :ignore, :ignore] }
  one = Sketch { roles: [:ignore, :overwrite, :ignore, :ignore] }
  var rig = Rig.new([reader, both, one], :a, 24, 1)
  rig.start_all()
  expect rig.started == [(0, 0), (0, 2)]
}

test "a worker that wants only a long pass leaves the brief ones" {
  draw = Sketch { roles: [:overwrite, :ignore, :ignore, :ignore] }
  reader = Sketch { roles: [:read, :ignore, :ignore, :ignore] }
  var rig = Rig.new([draw, reader, reader], :a, 0, 1)
  rig.scheduler.set_length(1, :brief)
  expect rig.start_pass()
  rig.finish(0)
  expect rig.scheduler.next_long_pass() == 2
  _ = rig.scheduler.started(2)
  expect rig.scheduler.next_long_pass() is none and rig.scheduler.next_pass() == 1
}

test "the memory of a buffer whose scene is over is used again, but isn't a spare" {
  early = Sketch { roles: [:ignore, :overwrite, :ignore, :ignore], timing: :first_only }
  late = Sketch { roles: [:ignore, :ignore, :overwrite, :ignore], timing: :from_third }
  var rig = Rig.new([early, late], :a, 0, 2)
  while not rig.scheduler.is_done() {
    rig.start_all()
    expect rig.running.count(task => task.step == 1) <= 1
    rig.finish(0)
  }

  expect rig.finished.has((0, 0)) and not rig.memory.has((0, 0))
}
