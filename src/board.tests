import ./budget
import ./crew
import ./scheduler { Limits }
import ./sketches { Sketch, sequence_of }

const writer = Sketch { roles: [:overwrite, :ignore, :ignore, :ignore] }
const reader = Sketch { roles: [:read, :ignore, :ignore, :ignore] }

// Four workers and a presenter, who take turns at a board by a clock of the test's own.
type Rig { board: Board, jobs: List<Job>, now: MonotonicTime }

fn Rig.new(sketches: [Sketch], frames: Size) -> Rig {
  sequence = sequence_of(sketches)
  shares = budget.divide(1000, budget.demands(sequence, 1))
  scheduler = Scheduler.new(sequence, 0, shares, Limits { frames, frames_in_flight: 1 })
  bells = Bells { workers: List.filled_by(4, _ => Notify.new()), presenter: Notify.new() }
  now = Clock.monotonic()
  board = Board.new(sequence, scheduler, Recording.new(0), bells, 50us)
  Rig { board, jobs: List.filled(4, Job.new(now)), now }
}

fn Rig.call(edit self, worker: u8) -> Order {
  edit job = @jobs[worker]
  job.inputs.clear()
  job.end = @now
  @board.next_pass(worker, edit job)
}

fn Rig.show(edit self) {
  var job = Job.new(@now)
  expect @board.next_show(edit job) is :run
  job.inputs.clear()
  @board.finish_show(edit job)
}

test "when several passes become ready, a sleeping worker is woken for each, and no more" {
  var rig = Rig.new([writer, reader, reader, reader], 1)
  expect rig.call(0) is :run
  for worker in 1..4 { expect rig.call(u8(worker)) is :rest(:wait) }

  expect rig.call(0) is :run and rig.board.crew.sleepers == [1, 2]
  expect rig.call(3) is :run and rig.board.crew.sleepers == [1]
  expect rig.call(2) is :run and rig.board.crew.sleepers == [1]
}

// The first frame took no time. In the second, worker 0 has the first reader and worker 3 watches.
fn with_a_runner() -> Rig {
  var rig = Rig.new([writer, reader, reader, reader], 2)
  while rig.call(0) is :run {}
  rig.show()
  expect rig.call(0) is :run
  expect rig.call(3) is :rest(:watch)
  expect rig.call(1) is :rest(:wait) and rig.call(2) is :rest(:wait)
  expect rig.call(0) is :run and rig.jobs[0].step == 1
  rig
}

test "brief passes stay on one worker, and wake no other" {
  var rig = with_a_runner()
  rig.now += 10us
  expect rig.call(3) is :rest(:watch)
  expect rig.call(0) is :run and rig.call(0) is :run and rig.board.crew.sleepers == [1, 2]
}

test "if a brief pass turns out to be long, the watcher takes over, and has another watch" {
  var rig = with_a_runner()
  rig.now += crew.watch_interval
  expect rig.call(3) is :run and rig.jobs[3].step == 2 and rig.board.crew.sleepers == [1]
  expect rig.call(2) is :rest(:watch)

  rig.now += crew.watch_interval
  expect rig.call(2) is :run and rig.jobs[2].step == 3
}

test "the watch ends when there have been no brief passes for a while" {
  var rig = with_a_runner()
  while rig.call(0) is :run {}
  rig.now += crew.watch_interval
  expect rig.call(3) is :rest(:wait)
}
