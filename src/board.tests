import random
import ./crew
import ./generators { random_demo }
import ./model
import ./sketches { Demo, Sketch }
import ./studio { Studio }

const writer = Sketch { roles: [:overwrite, :ignore, :ignore, :ignore] }
const reader = Sketch { roles: [:read, :ignore, :ignore, :ignore] }

fn with_four_workers(passes: [Sketch], frames: Size) -> Studio {
  Studio.new(Demo.of(passes, frames: frames), 1000, workers: 4, in_flight: 1, wake_time: 0s)
}

test "when several passes become ready, a sleeping worker is woken for each, and no more" {
  var studio = with_four_workers([writer, reader, reader, reader], 1)
  expect studio.call(0) is :run
  for worker in 1..4 { expect studio.call(u8(worker)) is :rest(:wait) }

  expect studio.call(0) is :run and studio.board.crew.sleepers == [1, 2]
  expect studio.call(3) is :run and studio.board.crew.sleepers == [1]
  expect studio.call(2) is :run and studio.board.crew.sleepers == [1]
}

// The first frame took no time. In the second, worker 0 has the first reader and worker 3 watches.
fn with_a_runner() -> Studio {
  var studio = with_four_workers([writer, reader, reader, reader], 2)
  while studio.call(0) is :run {}
  studio.show()
  expect studio.call(0) is :run
  expect studio.call(3) is :rest(:watch)
  expect studio.call(1) is :rest(:wait) and studio.call(2) is :rest(:wait)
  expect studio.call(0) is :run and studio.jobs[0].step == 1
  studio
}

test "brief passes stay on one worker, and wake no other" {
  var studio = with_a_runner()
  studio.now += 10us
  expect studio.call(3) is :rest(:watch)
  expect studio.call(0) is :run and studio.call(0) is :run and studio.board.crew.sleepers == [1, 2]
}

test "if a brief pass turns out to be long, the watcher takes over, and wakes another" {
  var studio = with_a_runner()
  studio.now += crew.watch_interval
  expect studio.call(3) is :run and studio.jobs[3].step == 2 and studio.board.crew.sleepers == [1]
  expect studio.call(2) is :run and studio.jobs[2].step == 3
}

test "after a surprise, brief passes are spread for as long as it took, and no longer" {
  var studio = with_four_workers([writer, reader, reader, reader, reader], 7)
  for _ in 0..6 {
    while studio.call(0) is :run {}
    studio.show()
  }

  expect studio.call(0) is :run
  studio.now += 60us
  expect studio.call(0) is :run and studio.call(1) is :run

  studio.now += 40us
  expect studio.call(1) is :run and not studio.board.crew.has_runner(studio.now)
  studio.now += 20us
  expect studio.call(1) is :run and studio.board.crew.has_runner(studio.now)
}

test "the watch ends when there have been no brief passes for a while" {
  var studio = with_a_runner()
  while studio.call(0) is :run {}
  studio.now += crew.watch_interval
  expect studio.call(3) is :rest(:wait)
}

// These fall on each side of the limit for a brief pass, and of the time between a watcher's looks.
const pass_times: List<Duration> = [0s, 3us, 30us, 49us, 50us, 51us, 200us, 999us, 1ms, 7ms]

type Few = Size where 1 <= it <= 5

test "whatever the passes take, no wake-up is lost and no work is left to a sleeping thread" (
  seed: u32,
  spare: u8,
  workers: Few,
  in_flight: Few,
) {
  var rng = random.new(seed)
  demo = random_demo(seed)
  usual = List.filled_by(demo.passes.size + 1, _ => pass_times[rng.below(1 + seed % 10)])
  wake_time = pass_times[rng.below(pass_times.size)]
  budget = model.least_bytes(demo) + each(0, 8 * Int(spare))
  var studio = Studio.new(demo, budget, workers, in_flight, wake_time)
  studio.play((_, step) => {
    if rng.below(10) == 0 { pass_times[rng.below(pass_times.size)] } else { usual[step] }
  })

  expect studio.shown.size == demo.frames
}

test "no wake-up is lost as brief passes switch between running alone and spreading" (
  seed: u32,
  workers: Few,
  in_flight: Few,
) {
  // That's enough for several rounds of each way.
  var rng = random.new(seed)
  demo = Demo.of([writer, reader, reader, reader, reader], frames: 80)
  budget = model.least_bytes(demo) + 24 * (seed % 3)
  var studio = Studio.new(demo, budget, workers, in_flight, 1us * rng.below(100))
  studio.play((_, _) => 1us * if rng.below(50) == 0 { rng.below(2000) } else { 35 + rng.below(15) })
  expect studio.shown.size == 80 and studio.ways.size == 2
}

// Returns how long a frame takes in which 40 passes that have been brief take `time_of` their step.
fn surprising_frame(workers: Size, frame: Size, time_of: fn(Size) -> Duration) -> Duration {
  demo = Demo.of(List.filled(40, reader), frames: frame + 1)
  var studio = Studio.new(demo, model.least_bytes(demo), workers, 1, 50us)
  studio.play((number, step) => if number == frame and step < 40 { time_of(step) } else { 1us })
  studio.shown[frame] - studio.shown[frame - 1]
}

test "when brief passes turn slow, all of the workers share them within a watcher's look" {
  (workers, slow) = (each(2, 4, 8), each(100us, 200us, 900us, 5ms))
  took = surprising_frame(workers, each(3, 11), _ => slow)

  // One worker finds out by finishing a pass, unless the watcher does first. Each wakes the next.
  expect took <= min(slow, crew.watch_interval) + 50us * (workers + 1) + slow * (40 / workers)
}

test "slow passes are shared even if brief ones come between them" {
  took = surprising_frame(4, 3, step => if step % 2 == 0 { 400us } else { 1us })
  expect took <= 400us + 50us * 5 + 400us * 5
}
