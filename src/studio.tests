// Plays a demo as the threads would, on a clock that gives each pass any time that the test likes.

import tasks { Notify }
import ./board { Bells, Board, Job, Order }
import ./crew
import ./recording { Recording }
import ./scheduler { Scheduler }
import ./sketches { Demo }
import ./trace { Trace }

// What a thread is doing. One that's `coming` is on its way to the lock, with or without a job.
type Doing = coming(MonotonicTime) | watching(MonotonicTime) | asleep

fn Doing.due(self) -> MonotonicTime? {
  match self {
    :coming(time) | :watching(time) => time
    :asleep => none
  }
}

// A thread that sleeps goes on only if its bell rings. The last thread is the presenter.
pub type Studio {
  pub readonly board: Board,
  bells: List<Notify>,
  threads: List<Doing>,
  pub readonly jobs: List<Job>,
  pub now: MonotonicTime,
  // How long a thread takes to get to the lock once its bell rings.
  wake_time: Duration,
  // The time from one frame to the next, and the soonest that the next may be shown.
  interval: Duration = 0s,
  due: MonotonicTime = MonotonicTime.distant_past(),
  // When each frame was shown.
  pub readonly shown: List<MonotonicTime> = [],
  // Whether brief passes were ever run alone, and ever spread.
  pub readonly ways: Set<Bool> = Set(),
}

pub fn Studio.new(
  demo: Demo,
  budget: Size,
  workers: Size,
  in_flight: Size,
  wake_time: Duration,
) -> Studio {
  excerpt = demo.excerpt()
  scheduler = Scheduler.new(excerpt, budget, in_flight)
  all = List.filled_by(workers + 1, _ => Notify.new())
  bells = Bells { workers: all[..workers], presenter: all[workers] }
  now = Clock.monotonic()
  Studio {
    board: Board.new(excerpt, scheduler, Recording.new(demo.frames), bells, 50us),
    bells: all,
    threads: List.filled(workers + 1, Doing.coming(now)),
    jobs: List.filled(workers + 1, Job.new(now)),
    now,
    wake_time,
  }
}

fn Studio.presenter(self) -> Size { @threads.size - 1 }

// `time_of` is given a task's frame and step.
pub fn Studio.play(edit self, time_of: fn(Size, Size) -> Duration) {
  while not @board.scheduler.is_done() {
    thread =
      @threads.find_min_by(doing => doing.due() else @now + 1000h) else panic("it has threads")
    @now = @threads[thread].due() else panic("every thread is asleep, with frames still to show")
    var order: Order? = none
    for rung in rung_by(copy @bells, () => order = @call(thread)) {
      if @threads[rung] is not :coming(_) { @threads[rung] = :coming(@now + @wake_time) }
    }

    Job { frame, step, start, .. } = @jobs[thread]
    @threads[thread] = match order {
      some(:run) => :coming(start + time_of(frame, step))
      some(:rest(:watch)) => :watching(@now + crew.watch_interval)
      else => :asleep
    }

    @expect_nothing_is_left_waiting()
  }
}

// Has one thread come to the board. A test can call this in place of `play`, to choose each move.
pub fn Studio.call(edit self, thread: Size) -> Order? {
  is_presenter = thread == @presenter()
  edit job = @jobs[thread]
  job.inputs.clear()
  job.end = @now
  if not is_presenter {
    order = @board.next_pass(u8(thread), edit job)
    if order is :run and @board.timings.length(job.step) is :brief {
      @ways.add(@board.timings.runs_alone(job.step))
    }

    return order
  }

  if job.task is not none {
    expect job.frame == @shown.size
    @shown.push(@now)
    @due = job.start + @interval
    @board.finish_show(edit job)
  }

  job.start = max(@now, @due)
  @board.next_show(edit job)
}

// Has the presenter show the next frame, which has to be ready, in no time.
pub fn Studio.show(edit self) {
  expect @call(@presenter()) is :run
  _ = @call(@presenter())
}

// Returns the bells that ring during `act`.
fn rung_by(bells: [Notify], act: fn()) -> List<Size> {
  last = bells.last() else {
    act()
    return []
  }

  last.watch(watch => {
    var rung = rung_by(bells[..bells.size - 1], act)
    if watch.was_woken() { rung.push(bells.size - 1) }
    rung
  })
}

// A frame that's ready has its presenter awake. If a worker is resting, a long pass that could run
// has one on its way, and any other work has at least one that will look in by itself.
fn Studio.expect_nothing_is_left_waiting(self) {
  if @board.scheduler.next_show() is not none { expect @threads[@presenter()] is :coming(_) }
  workers = @threads[..@presenter()]
  if workers.all(doing => doing is :coming(_)) { return }
  for worker, doing in workers {
    if doing is :coming(_) and @jobs[worker].task is none { return }
  }

  var scheduler = copy @board.scheduler
  expect scheduler.next_long_pass() is none
  scheduler.begin_frames()
  if scheduler.next_pass() is not none { expect workers.any(doing => doing is :watching(_)) }
}

// Plays a demo with four workers and six frames in flight.
pub fn trace_of(
  demo: Demo,
  budget: Size,
  time_of: fn(Size, Size) -> Duration,
  interval: Duration = 0s,
) -> Trace {
  var studio = Studio.new(demo, budget, 4, 6, 50us)
  origin = studio.now
  studio.interval = interval
  studio.play(time_of)
  edit board = studio.board
  expect board.most_bytes() <= budget
  recorded = board.last_frames()
  Trace.of(demo.excerpt(), recorded, origin, 4, board.most_bytes())
}
