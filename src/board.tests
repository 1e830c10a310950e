import ./budget
import ./scheduler { Limits }
import ./sketches { Sketch, sequence_of }

test "when several passes become ready, a sleeping worker is woken for each, and no more" {
  reader = Sketch { roles: [:read, :ignore, :ignore, :ignore] }
  sequence =
    sequence_of([Sketch { roles: [:overwrite, :ignore, :ignore, :ignore] }, reader, reader, reader])
  shares = budget.divide(1000, budget.demands(sequence, 1))
  scheduler = Scheduler.new(sequence, 0, shares, Limits { frames: 1, frames_in_flight: 1 })
  bells = Bells { workers: List.filled_by(4, _ => Notify.new()), presenter: Notify.new() }
  var board = Board.new(scheduler, Recording.new(0), bells)

  :run(job) = board.next_pass(0) else panic("the writer is ready")
  for worker in 1..4 { expect board.next_pass(worker) is none }
  now = Clock.monotonic()
  written = Written { slot: job.started.placements[0].slot, memory: job.memory[0] }
  board.finish_pass(Record { started: job.started, worker: 0, start: now, end: now }, [written])

  expect board.next_pass(0) is :run(_) and board.idle_workers == [1, 2]
  expect board.next_pass(3) is :run(_) and board.idle_workers == [1]
  expect board.next_pass(2) is :run(_) and board.idle_workers == [1]
}
