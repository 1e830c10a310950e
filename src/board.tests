import ./budget
import ./scheduler { Limits }
import ./sketches { Sketch, sequence_of }

test "when several passes become ready, a sleeping worker is woken for each, and no more" {
  reader = Sketch { roles: [:read, :ignore, :ignore, :ignore] }
  sequence =
    sequence_of([Sketch { roles: [:overwrite, :ignore, :ignore, :ignore] }, reader, reader, reader])
  shares = budget.divide(1000, budget.demands(sequence, 1))
  scheduler = Scheduler.new(sequence, 0, shares, Limits { frames: 1, frames_in_flight: 1 })
  bells = Bells { workers: List.filled_by(4, _ => Notify.new()), presenter: Notify.new() }
  shapes = sequence.buffers.map(buffer => buffer.shape)
  var board = Board.new(scheduler, shapes, Recording.new(0), bells)
  var jobs = List.filled(4, Job.new(Clock.monotonic()))

  expect board.next_pass(0, edit jobs[0]) is :run
  for worker in 1..4 {
    expect board.next_pass(u8(worker), edit jobs[worker]) is none
  }

  expect board.next_pass(0, edit jobs[0]) is :run and board.idle_workers == [1, 2]
  expect board.next_pass(3, edit jobs[3]) is :run and board.idle_workers == [1]
  expect board.next_pass(2, edit jobs[2]) is :run and board.idle_workers == [1]
}
