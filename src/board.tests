import random
import ./crew
import ./generators { random_demo }
import ./model
import ./sketches { Demo, Sketch }
import ./trace { Event, Trace }

const writer = Sketch { roles: [:overwrite, :ignore, :ignore, :ignore] }
const reader = Sketch { roles: [:read, :ignore, :ignore, :ignore] }

// Four workers and a presenter, who take turns at a board by a clock of the test's own.
type Rig { board: Board, jobs: List<Job>, now: MonotonicTime }

fn Rig.new(sketches: [Sketch], frames: Size) -> Rig {
  excerpt = Demo.of(sketches, frames: frames).excerpt()
  scheduler = Scheduler.new(excerpt, 1000, frames_in_flight: 1)
  bells = Bells { workers: List.filled_by(4, _ => Notify.new()), presenter: Notify.new() }
  now = Clock.monotonic()
  board = Board.new(excerpt, scheduler, Recording.new(0), bells, 50us)
  Rig { board, jobs: List.filled(4, Job.new(now)), now }
}

fn Rig.call(edit self, worker: u8) -> Order {
  edit job = @jobs[worker]
  job.inputs.clear()
  job.end = @now
  @board.next_pass(worker, edit job)
}

fn Rig.show(edit self) {
  var job = Job.new(@now)
  expect @board.next_show(edit job) is :run
  job.inputs.clear()
  @board.finish_show(edit job)
}

test "when several passes become ready, a sleeping worker is woken for each, and no more" {
  var rig = Rig.new([writer, reader, reader, reader], 1)
  expect rig.call(0) is :run
  for worker in 1..4 { expect rig.call(u8(worker)) is :rest(:wait) }

  expect rig.call(0) is :run and rig.board.crew.sleepers == [1, 2]
  expect rig.call(3) is :run and rig.board.crew.sleepers == [1]
  expect rig.call(2) is :run and rig.board.crew.sleepers == [1]
}

// The first frame took no time. In the second, worker 0 has the first reader and worker 3 watches.
fn with_a_runner() -> Rig {
  var rig = Rig.new([writer, reader, reader, reader], 2)
  while rig.call(0) is :run {}
  rig.show()
  expect rig.call(0) is :run
  expect rig.call(3) is :rest(:watch)
  expect rig.call(1) is :rest(:wait) and rig.call(2) is :rest(:wait)
  expect rig.call(0) is :run and rig.jobs[0].step == 1
  rig
}

test "brief passes stay on one worker, and wake no other" {
  var rig = with_a_runner()
  rig.now += 10us
  expect rig.call(3) is :rest(:watch)
  expect rig.call(0) is :run and rig.call(0) is :run and rig.board.crew.sleepers == [1, 2]
}

test "if a brief pass turns out to be long, the watcher takes over, and wakes another" {
  var rig = with_a_runner()
  rig.now += crew.watch_interval
  expect rig.call(3) is :run and rig.jobs[3].step == 2 and rig.board.crew.sleepers == [1]
  expect rig.call(2) is :run and rig.jobs[2].step == 3
}

test "after a surprise, brief passes are spread for as long as it took, and no longer" {
  var rig = Rig.new([writer, reader, reader, reader, reader], 7)
  for _ in 0..6 {
    while rig.call(0) is :run {}
    rig.show()
  }

  expect rig.call(0) is :run
  rig.now += 60us
  expect rig.call(0) is :run and rig.call(1) is :run

  rig.now += 40us
  expect rig.call(1) is :run and not rig.board.crew.has_runner(rig.now)
  rig.now += 20us
  expect rig.call(1) is :run and rig.board.crew.has_runner(rig.now)
}

test "the watch ends when there have been no brief passes for a while" {
  var rig = with_a_runner()
  while rig.call(0) is :run {}
  rig.now += crew.watch_interval
  expect rig.call(3) is :rest(:wait)
}

// What a thread is doing. One that's `coming` is on its way to the lock, with or without a job.
type Doing = coming(MonotonicTime) | watching(MonotonicTime) | asleep

fn Doing.due(self) -> MonotonicTime? {
  match self {
    :coming(time) | :watching(time) => time
    :asleep => none
  }
}

// Plays a demo as the threads would, on a clock that gives each pass any time that the test likes.
// A thread that sleeps goes on only if its bell rings. The last thread is the presenter.
type Studio {
  board: Board,
  bells: List<Notify>,
  threads: List<Doing>,
  jobs: List<Job>,
  now: MonotonicTime,
  // How long a thread takes to get to the lock once its bell rings.
  wake_time: Duration,
  // The time from one frame to the next, and the soonest that the next may be shown.
  interval: Duration = 0s,
  due: MonotonicTime = MonotonicTime.distant_past(),
  // When each frame was shown.
  shown: List<MonotonicTime> = [],
  // Whether brief passes were ever run alone, and ever spread.
  ways: Set<Bool> = Set(),
}

fn Studio.new(
  demo: Demo,
  spare: Size,
  workers: Size,
  in_flight: Size,
  wake_time: Duration,
) -> Studio {
  excerpt = demo.excerpt()
  scheduler = Scheduler.new(excerpt, model.least_bytes(demo) + spare, in_flight)
  all = List.filled_by(workers + 1, _ => Notify.new())
  bells = Bells { workers: all[..workers], presenter: all[workers] }
  now = Clock.monotonic()
  Studio {
    board: Board.new(excerpt, scheduler, Recording.new(demo.frames), bells, 50us),
    bells: all,
    threads: List.filled(workers + 1, Doing.coming(now)),
    jobs: List.filled(workers + 1, Job.new(now)),
    now,
    wake_time,
  }
}

fn Studio.presenter(self) -> Size { @threads.size - 1 }

// `time_of` is given a task's frame and step.
fn Studio.play(edit self, time_of: fn(Size, Size) -> Duration) {
  while not @board.scheduler.is_done() {
    thread =
      @threads.find_min_by(doing => doing.due() else @now + 1000h) else panic("it has threads")
    @now = @threads[thread].due() else panic("every thread is asleep, with frames still to show")
    var order: Order? = none
    for rung in rung_by(copy @bells, () => order = @call(thread)) {
      if @threads[rung] is not :coming(_) { @threads[rung] = :coming(@now + @wake_time) }
    }

    Job { frame, step, start, .. } = @jobs[thread]
    @threads[thread] = match order {
      some(:run) => :coming(start + time_of(frame, step))
      some(:rest(:watch)) => :watching(@now + crew.watch_interval)
      else => :asleep
    }

    @expect_nothing_is_left_waiting()
  }
}

fn Studio.call(edit self, thread: Size) -> Order? {
  is_presenter = thread == @presenter()
  edit job = @jobs[thread]
  job.inputs.clear()
  job.end = @now
  if not is_presenter {
    order = @board.next_pass(u8(thread), edit job)
    if order is :run and @board.timings.length(job.step) is :brief {
      @ways.add(@board.timings.runs_alone(job.step))
    }

    return order
  }

  if job.task is not none {
    expect job.frame == @shown.size
    @shown.push(@now)
    @due = job.start + @interval
    @board.finish_show(edit job)
  }

  job.start = max(@now, @due)
  @board.next_show(edit job)
}

// Returns the bells that ring during `act`.
fn rung_by(bells: [Notify], act: fn()) -> List<Size> {
  last = bells.last() else {
    act()
    return []
  }

  last.watch(watch => {
    var rung = rung_by(bells[..bells.size - 1], act)
    if watch.was_woken() { rung.push(bells.size - 1) }
    rung
  })
}

// A frame that's ready has its presenter awake. If a worker is resting, a long pass that could run
// has one on its way, and any other work has at least one that will look in by itself.
fn Studio.expect_nothing_is_left_waiting(self) {
  if @board.scheduler.next_show() is not none { expect @threads[@presenter()] is :coming(_) }
  workers = @threads[..@presenter()]
  if workers.all(doing => doing is :coming(_)) { return }
  for worker, doing in workers {
    if doing is :coming(_) and @jobs[worker].task is none { return }
  }

  var scheduler = copy @board.scheduler
  expect scheduler.next_long_pass() is none
  scheduler.begin_frames()
  if scheduler.next_pass() is not none { expect workers.any(doing => doing is :watching(_)) }
}

// These fall on each side of the limit for a brief pass, and of the time between a watcher's looks.
const pass_times: List<Duration> = [0s, 3us, 30us, 49us, 50us, 51us, 200us, 999us, 1ms, 7ms]

type Few = Size where 1 <= it <= 5

test "whatever the passes take, no wake-up is lost and no work is left to a sleeping thread" (
  seed: u32,
  spare: u8,
  workers: Few,
  in_flight: Few,
) {
  var rng = random.new(seed)
  demo = random_demo(seed)
  usual = List.filled_by(demo.passes.size + 1, _ => pass_times[rng.below(1 + seed % 10)])
  wake_time = pass_times[rng.below(pass_times.size)]
  var studio = Studio.new(demo, each(0, 8 * Int(spare)), workers, in_flight, wake_time)
  studio.play((_, step) => {
    if rng.below(10) == 0 { pass_times[rng.below(pass_times.size)] } else { usual[step] }
  })

  expect studio.shown.size == demo.frames
}

test "no wake-up is lost as brief passes switch between running alone and spreading" (
  seed: u32,
  workers: Few,
  in_flight: Few,
) {
  // That's enough for several rounds of each way.
  var rng = random.new(seed)
  demo = Demo.of([writer, reader, reader, reader, reader], frames: 80)
  var studio = Studio.new(demo, 24 * (seed % 3), workers, in_flight, 1us * rng.below(100))
  studio.play((_, _) => 1us * if rng.below(50) == 0 { rng.below(2000) } else { 35 + rng.below(15) })
  expect studio.shown.size == 80 and studio.ways.size == 2
}

// Returns how long a frame takes in which 40 passes that have been brief take `time_of` their step.
fn surprising_frame(workers: Size, frame: Size, time_of: fn(Size) -> Duration) -> Duration {
  demo = Demo.of(List.filled(40, reader), frames: frame + 1)
  var studio = Studio.new(demo, 0, workers, 1, 50us)
  studio.play((number, step) => if number == frame and step < 40 { time_of(step) } else { 1us })
  studio.shown[frame] - studio.shown[frame - 1]
}

test "when brief passes turn slow, all of the workers share them within a watcher's look" {
  (workers, slow) = (each(2, 4, 8), each(100us, 200us, 900us, 5ms))
  took = surprising_frame(workers, each(3, 11), _ => slow)

  // One worker finds out by finishing a pass, unless the watcher does first. Each wakes the next.
  expect took <= min(slow, crew.watch_interval) + 50us * (workers + 1) + slow * (40 / workers)
}

test "slow passes are shared even if brief ones come between them" {
  took = surprising_frame(4, 3, step => if step % 2 == 0 { 400us } else { 1us })
  expect took <= 400us + 50us * 5 + 400us * 5
}

// Plays a demo with four workers and six frames in flight.
fn trace_of(
  demo: Demo,
  budget: Size,
  time_of: fn(Size, Size) -> Duration,
  interval: Duration = 0s,
) -> Trace {
  var studio = Studio.new(demo, budget - model.least_bytes(demo), 4, 6, 50us)
  origin = studio.now
  studio.interval = interval
  studio.play(time_of)
  edit board = studio.board
  expect board.most_bytes() <= budget
  recorded = board.last_frames()
  Trace.of(demo.excerpt(), recorded, origin, 4, board.most_bytes())
}

fn Trace.event(self, frame: Int, pass: Str) -> Event {
  @events.first_where(event => event.frame == frame and event.pass == pass) else panic("it ran")
}

// Returns the frames in which a pass is running at this time.
fn Trace.running(self, pass: Str, time: Duration) -> List<Int> {
  @events
    .filter(event => event.pass == pass and event.start <= time < event.end)
    .map(event => Int(event.frame))
}

// It's a 1080p demo on 100 MB and up, with a ten-thousandth of the pixels and of the budget.
test "a paced demo keeps to its interval at each cut" {
  var demo = Demo.with_buffers(List.filled(9, (23, 9)), frames: 90)
  demo.shapes[demo.screen] = demo.shapes[1]
  for scene in 0..3 {
    (first, start, end) = (1 + 3 * scene, 30 * scene, 30 * scene + 30)
    demo.add([(first, :overwrite)], start, end)
    for from in first..first + 2 {
      demo.add([(from, :read), (from + 1, :overwrite)], start, end)
    }

    demo.display(first + 2, start, end)
  }

  budget = each(10_000, 12_800, 16_600, 30_000, 35_000)
  trace = trace_of(demo, budget, (_, step) => if step < 12 { 9ms } else { 100us }, 16_667us)
  for frame in 1..90 {
    expect trace.event(frame, "(show)").start - trace.event(frame - 1, "(show)").start == 16_667us
  }
}

// It's a 1080p demo, with a 3,600th of the pixels and of the budget.
test "a slow half-size effect keeps to its interval on any budget with room for one spare" {
  var demo = Demo.with_buffers([(16, 9)], frames: 60)
  demo.shapes[demo.screen] = Shape { width: 32, height: 18 }
  demo.draw(1, 0, none)
  budget = each(12_441_600, 18_662_399, 18_662_400, 20_736_000) / 3600
  trace = trace_of(demo, budget, (_, step) => if step == 0 { 22ms } else { 100us }, 16_667us)
  expect trace.pace()?.longest_gap == 16_667us
}

// Pass 0 draws b in frames 0 to 9, and pass 2 draws c in frames 10 to 19.
fn two_scenes(later_width: Size) -> Demo {
  var demo = Demo.with_buffers([(100, 100), (later_width, 100)], frames: 20)
  demo.draw(1, 0, 10)
  demo.draw(2, 10, 20)
  demo
}

// Whether the later of two scenes starts during a slow pass of the last frame before it.
fn overlaps_at_cut(demo: Demo, budget: Size) -> Bool {
  trace = trace_of(demo, budget, (frame, step) => if frame == 9 and step == 0 { 1s } else { 1ms })
  later = trace.event(10, "pass 2")
  overlaps = later.start < trace.event(9, "pass 0").end
  expect later.renamed.is_empty() and (overlaps or later.lacked_spare == "c")
  overlaps
}

test "a scene starts once its buffer fits beside the last frame's, whatever their sizes" {
  (width, least) = each((100, 80_400), (90, 76_400), (200, 120_400))
  expect not overlaps_at_cut(two_scenes(width), least - 1)
  expect overlaps_at_cut(two_scenes(width), each(least, least + 4000, 170_000))
}

test "a scene's spares follow as the frames before it are shown" {
  trace = trace_of(two_scenes(100), 170_000, (frame, step) => {
    if frame == 9 and step == 4 { 1s } else if step == 2 { 100ms } else { 1ms }
  })

  show = trace.event(9, "(show)")
  expect trace.running("pass 2", show.start + 50ms) == [10, 11, 12]
  expect trace.events.any(event => {
    event.start >= show.end and trace.running("pass 2", event.start).size == 4
  })
}

test "a zoomer keeps both of its copies from the next scene, and no more" {
  var demo = two_scenes(100)
  demo.passes[0].roles[1] = :zoom
  expect model.least_bytes(demo) == 80_400 and not overlaps_at_cut(demo, each(80_400, 120_399))
  expect overlaps_at_cut(demo, 120_400)
}

// Returns the summary of three frames of a zoomer, which takes 10 ms in the last two.
fn summary_of_zoomer(first_time: Duration, interval: Duration) -> Text {
  var demo = Demo.with_buffers([], frames: 3)
  demo.add([(demo.screen, :zoom)], 0, none)
  times = [first_time, 10ms, 10ms]
  trace_of(demo, 4000, (frame, step) => if step == 0 { times[frame] } else { 0s }, interval)
    .summary()
}

test "a loop whose first frame was slow isn't said to need more than the whole frame" {
  expect summary_of_zoomer(70ms, 0s)
    .ends_with("\nFeedback through a in frames 0 to 2 (pass 0) needs 30.00 ms a frame.")
  expect summary_of_zoomer(70ms, 100ms).ends_with("needs 30.00 ms of each 100.00 ms frame.")
  expect summary_of_zoomer(10ms, 0s).ends_with("needs 10.00 ms of each 10.00 ms frame.")
}
